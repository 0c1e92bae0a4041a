// Decides whose a note is. A wrong owner would leave someone unprotected, so this only accepts
// forms that it knows, and anything else has no clear owner.
import ./diet
import ./groups
import ./mentions { Directory, Subject }
import ./vocabulary
import ./words { Word }

const verbs = words.word_set(
  "is isnt are has have needs requires wants eats avoids cant cannot doesnt dont does"
)

// These bring in another person or an earlier clause, or turn the note around.
const distractions = words.word_set("""
  i im me my we our us he him his she her they them their rest except apart unless too also same so
  ditto likewise neither either ?
  """)

// Returns the positions of the note's owners, or none if it isn't clear who they are. They're empty
// if it says who, but may mean more people than were found.
pub fn find(note: [Word], directory: Directory) -> List<Size>? {
  if directory.party_size == 1 and groups.nouns.find_all(note).is_empty() { return [0] }
  leading_owners(note, directory) else trailing_owners(note, directory)
}

// Reads "Ana no nuts", "Ana: kiwi" or "the kids are vegan".
fn leading_owners(note: [Word], directory: Directory) -> List<Size>? {
  mention = try directory.read(note)
  rest = note[mention.size..]
  first = try rest.first()

  // "Olive allergy" needn't be about Olive.
  if diet.is_reaction(first) { return none }
  is_about_them = first.key is ":" | "-" | "(" | ","
    or verbs.has(first.key)
    or diet.starts_note_or_avoided_food(rest)
  if is_about_them and is_about_nobody_else(rest, directory) {
    mention.subject.owners()
  } else {
    none
  }
}

// Reads "no nuts for Ana" or "vegan (Luis)".
fn trailing_owners(note: [Word], directory: Directory) -> List<Size>? {
  end = if words.key_at(note, note.size - 1) == ")" { note.size - 1 } else { note.size }
  (said, subject) = try cut_last_names(note[..end], directory)
  if said.any(word => word.key is "not" | "but") or vocabulary.has_cancellation(said) {
    return none
  }

  if is_about_nobody_else(said, directory) { subject.owners() } else { none }
}

// If the words end in names after "for" or a mark, returns the words before that, and who is named.
pub fn cut_last_names(phrase: [Word], directory: Directory) -> ([Word], Subject)? {
  mark = try phrase.find_last_where(word => word.key is "for" | ":" | "-" | "(")
  mention = try directory.read(phrase[mark + 1..])
  if mark + 1 + mention.size == phrase.size { (phrase[..mark], mention.subject) } else { none }
}

pub fn is_about_nobody_else(phrase: [Word], directory: Directory) -> Bool {
  for at, word in phrase {
    rest = phrase[at..]
    if starts_with_someone(rest, directory) { return false }

    // An unknown word here may be the name of an unnamed guest.
    may_be_name = word.is_capitalized() or words.key_at(phrase, at - 1) is "and" | "plus"
    if may_be_name
        and word.key != "all"
        and not diet.starts_note_or_avoided_food(rest)
        and not diet.is_reaction(word)
        and not verbs.has(word.key) {
      return false
    }
  }

  true
}

// Whether a note in brackets after this guest's name is theirs, as it isn't in "Sue (both vegan)".
pub fn is_for_name_before(note: [Word], guest: Size, directory: Directory) -> Bool {
  if directory.party_size == 1 { return find(note, directory) is not none }
  mention = directory.read(note)
  if mention?.subject.may_be_more == true { return false }
  start = if mention is some(found) and found.subject.people == [guest] { found.size } else { 0 }
  for at in start..note.size {
    if starts_with_someone(note[at..], directory) { return false }
  }

  true
}

// Whether the words begin with a person, a group or a count of people, as "one vegan" does.
fn starts_with_someone(phrase: [Word], directory: Directory) -> Bool {
  first = phrase[0]
  if first.key == "all"
      and diet.starts_note_or_avoided_food(phrase[1..])
      and not diet.starts_request(phrase[1..]) {
    return false  // as in "all nuts"
  }

  distractions.has(first.key)
    or directory.starts_mention(phrase)
    or groups.nouns.match_start(phrase) is not none
    or (first.count() is not none and diet.starts_note(phrase[1..]))
    or starts_with_counted_diet(phrase)
    or starts_with_subject(phrase)
}

// These may come before a verb without being its subject, as in "Ana is vegan and can't eat nuts".
const leads = words.word_set("and but or it this that which who now still only never strictly")

// Whether the words begin with a subject of their own, as "hubby is vegan" and "Zed no nuts" do.
// No list has every way to call someone, so any word counts unless it's known to be something else.
fn starts_with_subject(phrase: [Word]) -> Bool {
  first = phrase[0]
  if leads.has(first.key.trim_suffix("s")) or leads.has(first.key) { return false }
  if first.is_possessive() { return diet.is_dietary(phrase[1..]) }
  (verbs.has(words.key_at(phrase, 1)) or diet.starts_request(phrase[1..]))
    and first.starts_with_letter()
    and not verbs.has(first.key)
    and not diet.is_plain_at(phrase, 0)
}

// Whether the words begin with a diet and a count, as "vegan x2" does. "EpiPen x2" counts pens.
fn starts_with_counted_diet(phrase: [Word]) -> Bool {
  if not (diet.starts_note([phrase[0]]) or diet.is_reaction(phrase[0])) { return false }
  count = phrase.get(if words.key_at(phrase, 1) is "x" | "×" { 2 } else { 1 })?.count()
  phrase[0].key != "epipen" and (count else 1) > 1
}
