// Reads the ways that a list mentions people without naming them, as in "two kids" or "and guest".
import ./words { Count, Phrasebook, Word }

// Someone who's simply named is taken to be an adult. A relative is an unnamed member of a family.
pub table Role | noun: Str       | is_young: Bool {
  adult        | "Adult"         | false
  companion    | "Guest"         | false
  relative     | "Family member" | false
  child        | "Child"         | true
  baby         | "Baby"          | true
}

// `count` is none if the list doesn't say how many, as in "and kids". `surname` is the one in "the
// Ortega family", and is otherwise empty. `size` is the number of words that were read, and
// `known_by` has those of them that were taken for a name, as "Ortega" is, or "Sue" in "Sue Hill's
// guest". `may_be_name` says that the word for the group may be a first name, as "Son" may.
pub data Group {
  role: Role,
  count: Count?,
  surname: Text = "",
  size: Size,
  known_by: List<Word> = [],
  may_be_name: Bool = false,
}

pub data Noun { role: Role, is_plural: Bool }

const no_name_yet =
  "tbc, tbd, tba, unknown, name tbc, name unknown, to be confirmed, name to follow"

const placeholders = words.phrase_set(no_name_yet)

pub fn is_placeholder(phrase: [Word]) -> Bool { placeholders.has(phrase) }

pub const nouns: Phrasebook<Noun> = Phrasebook.of([
  (
    Noun { role: :companion, is_plural: false },
    "guest, plus one, partner, spouse, wife, husband, date, friend, girlfriend, boyfriend, fiance, "
      + "fiancee, companion, carer, nanny, other, other half, significant other, mum, mom, dad, "
      + "mother, father, sister, brother, nephew, niece, cousin, grandchild, grandson, granddaughter",
  ),
  (Noun { role: :companion, is_plural: false }, no_name_yet),
  (
    Noun { role: :companion, is_plural: true },
    "guests, friends, others, partners, parents, nephews, nieces, cousins, grandchildren, grandkids",
  ),
  (Noun { role: :adult, is_plural: false }, "adult"),
  (Noun { role: :adult, is_plural: true }, "adults, grown ups"),
  (Noun { role: :relative, is_plural: true }, "family, household, family members"),
  (Noun { role: :child, is_plural: false }, "child, kid, son, daughter, boy, girl, toddler"),
  (
    Noun { role: :child, is_plural: true },
    "children, kids, sons, daughters, boys, girls, toddlers, little ones, twins",
  ),
  (Noun { role: :baby, is_plural: false }, "baby, infant, newborn"),
  (Noun { role: :baby, is_plural: true }, "babies, infants"),
])

const adjectives =
  words.word_set("young small little teenage more extra additional unnamed invited")

// If the words begin with one that describes people, as "extra" or "plus one" does, returns its
// size.
pub fn description_size(phrase: [Word]) -> Size? {
  if adjectives.has(words.key_at(phrase, 0)) { 1 } else { nouns.match_start(phrase)?.size }
}

// Reads the group that the words begin with. Any words after it are names, as in "their son Leo".
pub fn read(phrase: [Word]) -> Group? {
  var at = determiner_size(phrase)
  known_by = phrase[..max(at - 1, 0)]
  var count = phrase.get(at)?.count()
  if count is not none { at += 1 }
  if adjectives.has(words.key_at(phrase, at)) and nouns.match_start(phrase[at + 1..]) is not none {
    at += 1
  }

  if nouns.match_start(phrase[at..]) is some(noun) {
    if words.key_at(phrase, at) == "twins" { count = count else 2 }
    if not noun.meaning.is_plural { count = count else 1 }
    may_be_name = phrase[at].key == "son" and phrase[at].is_capitalized()
    at += noun.size
    at += placeholders.size_at_start(phrase[at..]) else 0  // as in "guest TBC"
    if count is none
        and words.key_at(phrase, at) == "of"
        and phrase.get(at + 1)?.count() is some(total) {
      // "family of four"
      return Group { role: noun.meaning.role, count: total, size: at + 2, known_by }
    }

    return Group { role: noun.meaning.role, count, size: at, known_by, may_be_name }
  }

  // A number alone is what's left of "plus one" or "+2".
  if count is not none and at == phrase.size {
    return Group { role: :companion, count, size: at, known_by }
  }

  if count is none { read_family(phrase) } else { none }
}

// Returns the number of words in "her" or "Sue Hill's", at the start of a group.
fn determiner_size(phrase: [Word]) -> Size {
  if words.key_at(phrase, 0) is "a" | "an" | "the" | "his" | "her" | "their" { return 1 }
  owner = phrase.find_where(word => word.is_possessive()) else return 0
  owner + 1
}

// Reads "the Ortega family" or "the Ortegas". The second gives no surname, since "the Williams" may
// be one or a plural.
fn read_family(phrase: [Word]) -> Group? {
  start = if words.key_at(phrase, 0) == "the" { 1 } else { 0 }
  if phrase.find_where(word => word.key is "family" | "household") is some(end) and end > start {
    total = if words.key_at(phrase, end + 1) == "of" { phrase.get(end + 2)?.count() } else { none }
    size = if total is none { end + 1 } else { end + 3 }
    known_by = phrase[start..end]
    return Group { role: :relative, count: total, surname: words.quote(known_by), size, known_by }
  }

  if start == 1 and phrase.size == 2 {
    Group { role: :relative, count: none, size: 2, known_by: phrase[1..] }
  } else {
    none
  }
}

fn group(text: Str) -> Group? { read(words.split(text)) }

expect words.quote(group("Sue Hill's guest")?.known_by else []) == "Sue"

expect group("two kids") == Group { role: :child, count: 2, size: 2 }
expect group("their twins") == Group { role: :child, count: 2, size: 2 }
expect group("children") == Group { role: :child, count: none, size: 1 }
expect group("his wife Ana") == Group { role: :companion, count: 1, size: 2 }
expect group("1") == Group { role: :companion, count: 1, size: 1 }

expect group("The Ortegas")
  == Group { role: :relative, count: none, size: 2, known_by: words.split("Ortegas") }

expect group("The de la Cruz family of 4") == Group {
  role: :relative,
  count: 4,
  surname: "de la Cruz",
  size: 7,
  known_by: words.split("de la Cruz"),
}

expect group("Ana Child") is none
expect group("2 vegans") is none
