// "Sue no: nuts" looks like a refusal and its reason, but is a note. It may be written in any cell.
import /src/diet
import /src/words { Word }

// Splits text that a user wrote. A colon between "no" and a food is folded into the "no", so
// whatever reads the words takes them for "no nuts".
pub fn words_of(text: Str) -> List<Word> {
  var cell = words.split(text), at = 1
  while at < cell.size {
    is_colon_after_no = cell[at].key == ":" and cell[at - 1].key == "no"
    if is_colon_after_no and diet.food_size(cell[at + 1..]) is not none {
      cell[at - 1] = words.fold(cell[at - 1..at + 1])
      _ = cell.remove(at)
    }

    at += 1
  }

  cell
}

fn keys(text: Str) -> Text { words_of(text).map(word => word.key).join("|") }

expect keys("Sue no: nuts") == "sue|no|nuts"
expect keys("Sue no: abroad") == "sue|no|:|abroad"
expect words.quote(words_of("Sue no: nuts")) == "Sue no: nuts"
