// Decides whose a note is. A wrong owner would leave someone unprotected, so this only accepts
// forms that it knows, and anything else has no clear owner.
import ./diet
import ./groups
import ./mentions { Directory, Subject }
import ./statements { Statement }
import ./vocabulary
import ./words { Word }

// Only `known` keeps a note from being flagged on the party. The others differ in what they let the
// words beside the note mean: "kids no nuts" is complete as it stands, and "no nuts" may run on.
pub type Owners =
  | known(List<Size>)  // their positions in the party
  | not_all_found      // it says who, but may mean more people than were found
  | not_stated         // it doesn't say who, in any form that's accepted

// Returns the positions of the owners, of whom a flagged note has none.
pub fn Owners.positions(self) -> List<Size> {
  match self {
    :known(people) => people
    :not_all_found | :not_stated => []
  }
}

// Where a note stands in its cell.
pub type Place =
  | by_itself
  | run_on                      // it's several clauses, which may be about different people
  | after_name(Size)            // in brackets after this guest's name
  | after_choices([Statement])  // in the same clause as these replies or orders

const verbs = words.word_set(
  "is isnt are has have needs requires wants eats avoids cant cannot doesnt dont does"
)

// These bring in another person or an earlier clause, or turn the note around.
const distractions = words.word_set("""
  i im me my we our us he him his she her they them their rest except apart unless too also same so
  ditto likewise neither either ?
  """)

pub fn find(note: [Word], place: Place, directory: Directory) -> Owners {
  if has_one_guest(directory) {
    owners_in_party_of_one(note, place, directory)
  } else {
    owners_among_several(note, place, directory)
  }
}

// In a party of one, a name can't tell one guest from another.
fn has_one_guest(directory: Directory) -> Bool { directory.party_size == 1 }

// Whether the words say which of several guests they're about.
pub fn tells_guests_apart(phrase: [Word], directory: Directory) -> Bool {
  not has_one_guest(directory) and named_owners(phrase, directory) != :not_stated
}

// Whether the note ends in a list of names, and the next clause may add another guest's to it.
pub fn may_end_list(note: [Word], next: [Word], follows_comma: Bool, directory: Directory) -> Bool {
  not has_one_guest(directory)
    and may_be_last_name(next, follows_comma, directory)
    and cut_last_names(note, directory) is not none
}

// Whether the words may be a name and an aside. Any aside will do in brackets after a comma, but
// "Luis - no eggs" is a note by itself.
fn may_be_last_name(phrase: [Word], follows_comma: Bool, directory: Directory) -> Bool {
  mark = phrase.find_where(word => word.key is "(" | "-" | ":") else return false
  (name, aside) = (phrase[..mark], phrase[mark..])
  if diet.says_what_to_avoid(aside) and not (follows_comma and aside[0].key == "(") { return false }
  if directory.read(name)?.size == mark { return true }

  // An unknown word may be the name of an unnamed guest.
  mark > 0
    and name[0].count() is none
    and not diet.is_dietary(name)
    and not name.any(word => diet.is_dietary_word_or_hint(word))
    and named_owners(phrase, directory) == :not_stated
}

fn owners_among_several(note: [Word], place: Place, directory: Directory) -> Owners {
  match place {
    :by_itself => named_owners(note, directory)
    :run_on => :not_stated
    :after_name(guest) if is_only_about(guest, note, directory) => :known([guest])
    :after_name(_) => :not_stated

    // The order itself may be dietary, and be for someone other than the note's owner.
    :after_choices(said) => {
      if is_about_nobody_else(note, directory) and chooser(said, directory) is some(subject) {
        owners_from(subject)
      } else {
        :not_stated
      }
    }
  }
}

// The only guest owns any note, unless it may speak of someone who isn't listed.
fn owners_in_party_of_one(note: [Word], place: Place, directory: Directory) -> Owners {
  guest = Owners.known([0])
  if place is :after_choices(said) and is_about_nobody_else(note, directory) {
    return if chooser(said, directory) is none { :not_stated } else { guest }
  }

  if groups.nouns.find_all(note).is_empty() { return guest }
  named = named_owners(note, directory)
  if place is :after_name(_) and named == :not_all_found { guest } else { named }
}

// Returns whom the replies or orders are for, if there's just one and that's clear.
fn chooser(said: [Statement], directory: Directory) -> Subject? {
  [statement] = said else return none
  if statement.subject is some(subject) { return subject }
  if (statement.count else 1) == directory.party_size { directory.everyone() } else { none }
}

// Returns the owners of a note that's said of this subject. A food may be no person at all.
fn owners_from(subject: Subject) -> Owners {
  if subject.may_be_food { return :not_stated }
  if subject.may_be_more or subject.people.is_empty() { return :not_all_found }
  :known(subject.people)
}

fn named_owners(note: [Word], directory: Directory) -> Owners {
  leading = leading_owners(note, directory)
  if leading == :not_stated { trailing_owners(note, directory) } else { leading }
}

// Reads "Ana no nuts", "Ana: kiwi" or "the kids are vegan".
fn leading_owners(note: [Word], directory: Directory) -> Owners {
  mention = directory.read(note) else return :not_stated
  rest = note[mention.size..]
  first = rest.first() else return :not_stated

  // "Olive allergy" needn't be about Olive.
  if diet.is_reaction(first) { return :not_stated }
  is_about_them = first.key is ":" | "-" | "(" | ","
    or verbs.has(first.key)
    or diet.starts_note_or_avoided_food(rest)
  if is_about_them and is_about_nobody_else(rest, directory) {
    owners_from(mention.subject)
  } else {
    :not_stated
  }
}

// Reads "no nuts for Ana" or "vegan (Luis)".
fn trailing_owners(note: [Word], directory: Directory) -> Owners {
  end = if words.key_at(note, note.size - 1) == ")" { note.size - 1 } else { note.size }
  (said, subject) = cut_last_names(note[..end], directory) else return :not_stated
  if said.any(word => word.key is "not" | "but") or vocabulary.has_cancellation(said) {
    return :not_stated
  }

  if is_about_nobody_else(said, directory) { owners_from(subject) } else { :not_stated }
}

// If the words end in names after "for" or a mark, returns the words before that, and who is named.
fn cut_last_names(phrase: [Word], directory: Directory) -> ([Word], Subject)? {
  mark = try phrase.find_last_where(word => word.key is "for" | ":" | "-" | "(")
  mention = try directory.read(phrase[mark + 1..])
  if mark + 1 + mention.size == phrase.size { (phrase[..mark], mention.subject) } else { none }
}

fn is_about_nobody_else(phrase: [Word], directory: Directory) -> Bool {
  for at, word in phrase {
    rest = phrase[at..]
    if starts_with_someone(rest, directory) { return false }

    // An unknown word here may be the name of an unnamed guest.
    may_be_name = word.is_capitalized() or words.key_at(phrase, at - 1) is "and" | "plus"
    if may_be_name
        and word.key != "all"
        and not diet.starts_note_or_avoided_food(rest)
        and not diet.is_reaction(word)
        and not verbs.has(word.key) {
      return false
    }
  }

  true
}

// Whether a note in brackets after this guest's name is theirs, as it isn't in "Sue (both vegan)".
fn is_only_about(guest: Size, note: [Word], directory: Directory) -> Bool {
  mention = directory.read(note)
  if mention?.subject.may_be_more == true { return false }
  start = if mention is some(found) and found.subject.people == [guest] { found.size } else { 0 }
  for at in start..note.size {
    if starts_with_someone(note[at..], directory) { return false }
  }

  true
}

// Whether the words begin with a person, a group or a count of people, as "one vegan" does.
fn starts_with_someone(phrase: [Word], directory: Directory) -> Bool {
  first = phrase[0]
  if first.key == "all"
      and diet.starts_note_or_avoided_food(phrase[1..])
      and not diet.starts_request(phrase[1..]) {
    return false  // as in "all nuts"
  }

  distractions.has(first.key)
    or directory.starts_mention(phrase)
    or groups.nouns.match_start(phrase) is not none
    or (first.count() is not none and diet.starts_note(phrase[1..]))
    or starts_with_counted_diet(phrase)
    or starts_with_subject(phrase)
}

// These may come before a verb without being its subject, as in "Ana is vegan and can't eat nuts".
const leads = words.word_set("and but or it this that which who now still only never strictly")

// Whether the words begin with a subject of their own, as "hubby is vegan" and "Zed no nuts" do.
// No list has every way to call someone, so any word counts unless it's known to be something else.
fn starts_with_subject(phrase: [Word]) -> Bool {
  first = phrase[0]
  if leads.has(first.key.trim_suffix("s")) or leads.has(first.key) { return false }
  if first.is_possessive() { return diet.is_dietary(phrase[1..]) }
  (verbs.has(words.key_at(phrase, 1)) or diet.starts_request(phrase[1..]))
    and first.starts_with_letter()
    and not verbs.has(first.key)
    and not diet.is_plain_at(phrase, 0)
}

// Whether the words begin with a diet and a count, as "vegan x2" does. "EpiPen x2" counts pens.
fn starts_with_counted_diet(phrase: [Word]) -> Bool {
  if not (diet.starts_note([phrase[0]]) or diet.is_reaction(phrase[0])) { return false }
  count = phrase.get(if words.key_at(phrase, 1) is "x" | "×" { 2 } else { 1 })?.count()
  phrase[0].key != "epipen" and (count else 1) > 1
}
