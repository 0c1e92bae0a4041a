// "Attending: no" begins as an acceptance does, but its first word only labels the answer.
import /src/vocabulary { Reply }
import /src/words { Word }

// Returns the answer, if the words are only "Attending: no", "Coming (yes)" or the like.
pub fn answer(phrase: [Word]) -> Reply? {
  (label, joined) = words.key_at(phrase, 0).cut('-')
  if label is not "attending" | "coming" { return none }
  at = try phrase.find_last_where(word => word.key is not ")" | "!")
  if joined is some(key) {
    return if at == 0 { plain_reply(key) } else { none }
  }

  has_only_marks = at > 1 and phrase[1..at].all(word => word.key is ":" | "-" | "?" | "(")
  if has_only_marks { plain_reply(phrase[at].key) } else { none }
}

table plain_reply(key: Str) -> Reply? {
  "yes"   => :yes
  "no"    => :no
  "maybe" => :unsure
  else    => none
}
