// Cuts a cell of replies, meals or notes into clauses.
import ./mentions { Directory }
import ./words { Word }

// A range of the cell's words. Two neighbors can be joined, with the mark that was between them.
pub data Span { start: Size, end: Size }

pub fn Span.of(self, cell: [Word]) -> [Word] { cell[@start..@end] }

pub spec fn Span.holds(self, at: Int) -> Bool { @start <= at < @end }

// Whether the spans come one after another in the cell, and leave out only the marks between them.
pub spec fn divide(spans: [Span], cell: [Word]) -> Bool {
  are_in_order(spans, cell.size) and cover(spans, cell, cell.size)
}

pub spec fn are_in_order(spans: [Span], end: Int) -> Bool {
  (every span in spans { span.start < span.end <= end }) and every later in 0..spans.size {
    every earlier in 0..later { spans[earlier].end <= spans[later].start }
  }
}

spec fn cover(spans: [Span], cell: [Word], end: Int) -> Bool {
  every at, word in cell {
    at >= end or is_separator(word) or any span in spans { span.holds(at) }
  }
}

pub spec fn is_separator(word: Word) -> Bool { word.key is "," | ";" | "!" }

// Cuts at commas and at the ends of sentences, but not inside brackets or a list of names.
pub fn split(cell: [Word], directory: Directory) -> List<Span> {
  // Every word is in a clause.
  claim divide(result, cell)

  pieces = cut(cell, directory)
  var clauses = List<Span>(), joins_next = false
  for at, piece in pieces {
    invariant if at == 0 { clauses.is_empty() } else { are_in_order(clauses, pieces[at - 1].end) }
    invariant every done in pieces[..at] {
      any clause in clauses { clause.start <= done.start and done.end <= clause.end }
    }

    is_only_names = directory.read(piece.of(cell))?.size == piece.end - piece.start
    leads_list = pieces.get(at + 1) is some(next) and directory.starts_mention(next.of(cell))
    ends_list =
      clauses.last() is some(last) and directory.starts_mention(cell[last.end - 1..last.end])

    // In "no nuts for Ana, Luis, Mia vegan", Luis could go either way, so it's all one clause.
    joins_previous = joins_next or (is_only_names and (ends_list or not leads_list))
    if joins_previous and edit clauses.last() is some(last) {
      last.end = piece.end
    } else {
      clauses.push(piece)
    }

    joins_next = is_only_names and (at == 0 or leads_list)
  }

  clauses
}

// Cuts wherever a new thought may start, which includes dashes, brackets and "but".
pub fn fragments(cell: [Word], directory: Directory) -> List<List<Word>> {
  var found = List<List<Word>>()
  for piece in cut(cell, directory) {
    parts = piece.of(cell)
      .split_where(word => word.key is "," | ";" | "!" | "." | "-" | "(" | ")" | ":" | "but")
    for part in parts {
      if not part.is_empty() { found.push(copy part) }
    }
  }

  found
}

fn cut(cell: [Word], directory: Directory) -> List<Span> {
  claim divide(result, cell)

  var pieces = List<Span>(), start: Size = 0, is_in_brackets = false
  for at, word in cell {
    invariant start <= at and are_in_order(pieces, start) and cover(pieces, cell, start)

    if word.key is "(" | ")" { is_in_brackets = word.key == "(" }
    is_mark = word.key is "," | ";" | "!"
    if is_in_brackets or not (is_mark or directory.ends_sentence(word)) { continue }
    end = if is_mark { at } else { at + 1 }
    if start < end { pieces.push(Span { start, end }) }
    start = at + 1
  }

  if start < cell.size { pieces.push(Span { start, end: cell.size }) }
  pieces
}
