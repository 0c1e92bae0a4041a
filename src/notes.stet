// Keeps notes in the couple's own words. Whatever isn't understood as something else is a note.
import ./clauses { Span }
import ./diet
import ./mentions { Directory }
import ./owners { Owners }
import ./special/colon { words_of }
import ./statements { Statement }
import ./vocabulary { Vocabulary }
import ./words { Word }

// `owners` holds positions in the party. If it's empty, the note is flagged on the whole party.
// `request` is the part of the text that isn't an order or a reply, and `is_unread` says that it
// stood where one was expected. `diet_orders` are the orders by diet in the rest of the text.
pub data Note {
  text: Text,
  owners: List<Size>,
  request: Text,
  is_unread: Bool = false,
  diet_orders: List<Statement> = [],
}

pub fn Note.new(text: Str, take owners: List<Size> = []) -> Note {
  Note { text, owners, request: text }
}

pub fn Note.is_flagged(self) -> Bool { @owners.is_empty() }

pub fn Note.applies_to(self, person: Int) -> Bool {
  @is_flagged() or @owners.any(owner => owner == person)
}

// Whether the couple is asked what the note means. A note can't change a reply, but "Luis can't
// come" in one shouldn't go unseen.
pub fn Note.needs_explaining(self, vocabulary: Vocabulary) -> Bool {
  @is_unread or vocabulary.in_meals.find_all(words_of(@request)).has(:reply(:no))
}

// A note that's still a part of its cell.
pub data Draft {
  span: Span,
  request_start: Size,
  owners: Owners,
  diet_orders: List<Statement> = [],
}

pub fn Draft.new(cell: [Word], span: Span, directory: Directory) -> Draft {
  Draft {
    span,
    request_start: span.start,
    owners: owners.find(span.of(cell), :by_itself, directory),
  }
}

pub fn Draft.note(self, cell: [Word]) -> Note {
  Note {
    text: words.quote(@span.of(cell)),
    owners: @owners.positions(),
    request: words.quote(cell[@request_start..@span.end]),
    diet_orders: @diet_orders,
  }
}

// Adds the next clause to a note that ends in names, and flags it, if that may be the end of the
// list, as "Luis (mild)" may after "Allergic to fish: Ana". Returns whether it did.
pub fn Draft.end_list(edit self, cell: [Word], clause: Span, directory: Directory) -> Bool {
  claim @span.start == old @span.start
  claim @span.end == if result { clause.end } else { old @span.end }

  follows_comma = words.key_at(cell, @span.end) == ","
  if clause.start > @span.end + 1
      or not owners.may_end_list(@span.of(cell), clause.of(cell), follows_comma, directory) {
    return false
  }

  // "Vegetarian: Ana" may have been an order, but Luis hasn't ordered by it.
  if @request_start == @span.end { @request_start = @span.start }
  @span.end = clause.end
  @owners = :not_stated
  true
}

// Adds the next clause to this note if it makes no sense by itself, as "eggs" doesn't after "Ana no
// nuts". Returns whether it did.
pub fn Draft.absorb(edit self, cell: [Word], clause: Span, directory: Directory) -> Bool {
  claim @span.start == old @span.start
  claim @span.end == if result { clause.end } else { old @span.end }

  phrase = clause.of(cell)
  follows_food = diet.is_avoided_food(cell[@span.end - 1])

  // Vic's note would be turned around without the start of "no nuts, eggs for Vic", or of
  // "Allergies: Ana nuts, Vic eggs".
  may_end_list = (follows_food and diet.is_avoided_food(phrase[0]))
    or (diet.starts_with_heading(@span.of(cell)) and phrase.any(word => diet.is_avoided_food(word)))
  if (owners.tells_guests_apart(phrase, directory) and not may_end_list)
      or phrase[0].count() is not none
      or diet.is_dietary(phrase) {
    return false
  }

  // The nuts in "Ana no eggs, Honey nuts" may be Honey's, if she's in the party.
  may_change_owner =
    directory.read(phrase) is some(mention) and diet.food_size(phrase[mention.size..]) is not none
  continues_list = follows_food and diet.is_avoided_food_list(phrase) and not may_change_owner
  @span.end = clause.end
  if not continues_list { @owners = owners.find(@span.of(cell), :run_on, directory) }

  true
}

// Whether every word of the cell is in one of the notes, apart from the marks between them.
pub spec fn keep_every_word(found: [Note], cell: [Word]) -> Bool {
  every word in cell {
    clauses.is_separator(word) or any note in found { note.text.contains(word.text) }
  }
}

// Reads a cell that holds only notes.
pub fn read(text: Str, directory: Directory) -> List<Note> {
  claim keep_every_word(result, words_of(text))

  cell = words_of(text)
  var drafts = List<Draft>()
  spans = clauses.split(cell, directory)
  for at, clause in spans {
    invariant every draft in drafts { at > 0 and draft.span.end <= spans[at - 1].end }
    invariant every done in spans[..at] {
      any draft in drafts {
        draft.span.start <= done.start and done.end <= draft.span.end
      }
    }

    if edit drafts.last() is some(last)
        and (last.end_list(cell, clause, directory) or last.absorb(cell, clause, directory)) {
      continue
    }

    drafts.push(Draft(cell, clause, directory))
  }

  drafts.map(draft => draft.note(cell))
}
