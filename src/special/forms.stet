// Finds which form a cell of replies or meals is written in. Three forms can't be read word by
// word, and each has a file in this folder:
//   colon.stet  "Sue no: nuts" is a note, and no refusal.
//   label.stet  "Attending: no" is a refusal, and no acceptance.
//   zero.stet   "No (0)" refuses for everyone, and not for nobody.
import /src/mentions { Directory }
import /src/vocabulary { Choice, Kind, Reply }
import /src/words { Phrasebook, Word }
import ./colon { words_of }
import ./label
import ./zero

// A cell of any form may have "no: nuts" among its words.
pub type Form =
  | ordinary
  | labeled(Reply)         // it's only "Attending: no", with or without a 0
  | reply_and_zero(Reply)  // it's only "No (0)"
  | zero_among_words       // it has more, as "No (0), Ana no nuts" does

pub data Cell { words: List<Word>, form: Form }

pub fn read(text: Str, kind: Kind, choices: Phrasebook<Choice>, directory: Directory) -> Cell {
  claim zero.keeps_all_but_zeros(result.words, words_of(text))

  written = words_of(text)
  folded = zero.fold_head_count(written, kind, choices, directory)
  has_zero = folded is not none
  cell = folded else written
  Cell { form: form_of(cell, has_zero, kind, choices), words: cell }
}

fn form_of(cell: [Word], has_zero: Bool, kind: Kind, choices: Phrasebook<Choice>) -> Form {
  if kind == :replies and label.answer(cell) is some(reply) { return :labeled(reply) }
  if not has_zero { return :ordinary }
  if choices.get(cell) is some(:reply(reply)) { :reply_and_zero(reply) } else { :zero_among_words }
}

// Returns the reply, if the cell is that alone and can't be a note as well. "No response" could be
// a note, as "no nuts" is, but not with a 0 after it.
pub fn Form.sole_reply(self) -> Reply? {
  match self {
    :labeled(reply) | :reply_and_zero(reply) => reply
    :ordinary | :zero_among_words => none
  }
}
