// Reads the words in a cell of names that aren't people. In brackets after a name they may say who
// that guest is, as "(age 7)" and "(child)" do. Any others are kept as remarks.
import ./groups { Role }
import ./guests { Guest }
import ./words { Word }

// `guest` is the position of the name that the words are in brackets after, if they are.
pub data Extra { words: List<Word>, guest: Size? = none, follows_first_name: Bool = false }

// `guest` is the position of the one whom the words clearly follow.
pub data Remark { words: List<Word>, guest: Size? }

// Gives the people the roles and the ages that are stated, and returns the rest. `has_bare_ages`
// says that the 7 in "Olivia (7)" is an age.
pub fn read(
  take extras: List<Extra>,
  edit people: List<Guest>,
  has_bare_ages: Bool,
) -> List<Remark> {
  var found = List<Remark>()
  for extra in take extras {
    if extra.guest is some(at)
        and stated_role(extra, at, people[at].role, has_bare_ages) is some(role) {
      people[at].role = role
      if is_ages(extra.words) { people[at].has_age = true }
      continue
    }

    // The note in "Ana and Luis (vegan)" may be for both, unless Ana has one of her own.
    is_clear =
      extra.guest is some(at) and (at == 0 or found.last()?.guest is some(last) and last >= at - 1)
    found.push(Remark { guest: if is_clear { extra.guest } else { none }, words: extra.words })
  }

  found
}

// Returns the role that the words give the guest in this seat, who has `role` so far.
fn stated_role(extra: Extra, seat: Size, role: Role, has_bare_ages: Bool) -> Role? {
  is_bare_age =
    has_bare_ages and extra.follows_first_name and extra.words is [word] and word.is_plain_number()
  stated = try role_in(extra.words, role, is_bare_age)
  if stated != :companion or role == :companion or is_description(extra.words, seat) {
    stated
  } else {
    none
  }
}

// Whether a word such as "guest" in brackets says who the person in this seat is. The first has
// nobody to be the guest of, and "plus one" or "tbc" may be about someone or something else.
fn is_description(aside: [Word], seat: Size) -> Bool {
  seat > 0 and not groups.is_placeholder(aside) and not aside[0].key.starts_with("plus")
}

const age_words = words.word_set("age aged ages year years yr yrs month months")

pub fn is_ages(aside: [Word]) -> Bool {
  aside.all(
    word => word.count() is not none or age_words.has(word.key) or word.key is "old" | "and" | ","
  )
}

// Reads "(child)" or "(age 7)". A bare number may be a party size, so it's only an age for a child,
// or if `is_bare_age` says so. For a baby it may be in months.
fn role_in(aside: [Word], role: Role, is_bare_age: Bool) -> Role? {
  if groups.nouns.get(aside) is some(noun) and not noun.is_plural { return noun.role }
  if not is_ages(aside) { return none }
  has_age_word = aside.any(word => age_words.has(word.key))
  if not (role.is_young or is_bare_age or has_age_word) { return none }
  if role == :baby and not has_age_word { return role }
  [age] = aside.filter(word => word.is_plain_number()).filter_map(word => word.count())
    else return if role.is_young { role } else { none }
  years = if aside.any(word => word.key.starts_with("month")) { age / 12 } else { age }
  if years < 2 {
    :baby
  } else if years < 13 {
    :child
  } else if role.is_young {
    :adult
  } else {
    role
  }
}
