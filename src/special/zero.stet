// The 0 in "No (0)" is a head count. It counts those who are coming, and not those who have
// declined.
import /src/clauses
import /src/mentions { Directory }
import /src/statements { Run, Statement }
import /src/vocabulary { Choice, Kind }
import /src/words { Phrasebook, Word }
import ./label

// If the cell has such a 0, returns its words with the 0 folded into the one before. "No (0)" is
// then read as "No" is, and is still quoted as written.
pub fn fold_head_count(
  cell: [Word],
  kind: Kind,
  choices: Phrasebook<Choice>,
  directory: Directory,
) -> List<Word>? {
  claim if result is some(folded) { keeps_all_but_zeros(folded, cell) }

  // What a 0 counts depends on what the cell says without it.
  (before, after) = try fold_first(cell)
  if not ends_in_reply_for_all(before, kind, choices, directory) { return none }
  folded = before + after
  if is_tally(folded, kind, choices, directory) { none } else { folded }
}

// Finds the first 0 that doesn't count what follows it, as the one in "0 fish" does. Folds it and
// its marks into the word before. Returns the words up to that one, and the rest.
fn fold_first(cell: [Word]) -> (List<Word>, [Word])? {
  claim if result is some((before, after)) { keeps_all_but_zeros(before + after, cell) }

  for at, word in cell {
    if not word.key.ends_with("-0") and (at == 0 or word.count() != 0) { continue }
    var end = at + 1
    while end < cell.size and is_after_zero(cell[end]) { end += 1 }
    is_closed = end > at + 1
      or word.text.ends_with(".")
      or words.key_at(cell, end) is "" | "," | ";" | "-" | ":" | "(" | "and"
    if not is_closed { continue }

    last = cell[..at + 1].find_last_where(each => not is_part_of_zero(each)) else 0
    folded = Word { ..words.fold(cell[last..end]), key: cell[last].key.trim_suffix("-0") }
    return (cell[..last] + [folded], cell[end..])
  }

  none
}

// Whether each word of the cell is still there to be read and quoted, unless it's a 0 or a mark.
pub spec fn keeps_all_but_zeros(kept: [Word], cell: [Word]) -> Bool {
  every word in cell {
    is_part_of_zero(word) or is_after_zero(word) or any each in kept {
      each == word or (each.key == word.key.trim_suffix("-0") and each.text.contains(word.text))
    }
  }
}

fn is_after_zero(word: Word) -> Bool { word.key is ")" | "." | "!" }

fn is_part_of_zero(word: Word) -> Bool {
  word.count() == 0 or word.key is "(" | "-" | ":" | "," | ";" | "/" | "x" | "×"
}

// Whether the last clause, courtesies aside, is only a reply for the whole party.
fn ends_in_reply_for_all(
  phrase: [Word],
  kind: Kind,
  choices: Phrasebook<Choice>,
  directory: Directory,
) -> Bool {
  last = clauses.split(phrase, directory)
      .last_where(clause => not vocabulary.is_courtesy(clause.of(phrase)))
    else return false
  run = leading_statements(last.of(phrase), kind, choices, directory)
  run.size == last.end - last.start
    and run.statements is [only]
    and only.choice is :reply(_)
    and only.count is none
    and (only.subject?.people.size else directory.party_size) == directory.party_size
}

// Whether the cell accepts or counts other replies, as "Yes (2), No (0)" does. Its 0 then counts
// the reply that it's beside.
fn is_tally(cell: [Word], kind: Kind, choices: Phrasebook<Choice>, directory: Directory) -> Bool {
  clauses.split(cell, directory).any(clause => {
    leading_statements(clause.of(cell), kind, choices, directory).statements.any(statement => {
      statement.choice is :reply(reply) and (reply == :yes or (statement.count else 0) > 0)
    })
  })
}

// Returns the statements that the clause begins with, whatever follows them. The label in
// "Attending: no (0)" mustn't pass for an acceptance.
fn leading_statements(
  phrase: [Word],
  kind: Kind,
  choices: Phrasebook<Choice>,
  directory: Directory,
) -> Run {
  if label.answer(phrase) is some(reply) {
    return Run { statements: [Statement { choice: :reply(reply) }], size: phrase.size }
  }

  statements.understand(phrase, kind, choices, directory)
    else statements.read(phrase, choices, directory)
}
