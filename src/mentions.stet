// Finds who is meant by "Ana", "Mr and Mrs Hill", "the kids" or "everyone" within one party.
import ./diet
import ./guests { Guest, Spouse }
import ./names { Name }
import ./special/colon { words_of }
import ./words { Phrasebook, Word }

// A higher rank is more specific.
pub table Reach | rank: Int {
  everyone      | 0
  group         | 1
  named         | 2
}

// `people` holds positions in the party.
// `may_be_food` says that one of the names spells a food, as in "lamb" and "Hazel nut".
// `may_be_more` says that a plural found just one person, as "the kids" may.
pub data Subject {
  people: List<Size>,
  reach: Reach,
  may_be_food: Bool = false,
  may_be_more: Bool = false,
}

// A subject, and the number of words that spelled it.
pub data Mention { subject: Subject, size: Size }

// What a name or a word for a group means in one party.
type Meaning =
  | clear(Subject)
  | unclear  // it could mean several of the guests, or fits none

// `titles` has the keys of the party's titles, whose periods don't end a sentence.
pub type Directory { pub readonly party_size: Size, forms: Phrasebook<Meaning>, titles: Set<Text> }

// Each guest can also be called by their label, such as "Child 2 with Ana Ortega".
pub fn Directory.new(guests: [Guest], labels: [Text]) -> Directory {
  var directory = Directory { party_size: guests.size, forms: Phrasebook(), titles: Set() }
  directory.add_groups(guests)
  for at, guest in guests {
    directory.add_form(labels[at], at)
    name = guest.name else continue
    for form in forms_of(name) { directory.add_form(form, at) }
    directory.titles.add_all(words.word_set("{name.title} {name.suffix}"))
  }

  directory
}

fn forms_of(name: Name) -> List<Text> {
  var forms = List<Text>()
  for title in ["", name.title] {
    for given in ["", name.given, name.given.cut(' ').0] {
      for surname in ["", name.surname] {
        form = Name { title, given, surname }.printed()
        if form != "" { forms.push_unique(form) }
      }
    }
  }

  forms
}

fn Directory.add_form(edit self, form: Str, person: Size) {
  phrase = words_of(form)
  own = Meaning.clear(Subject { people: [person], reach: :named })
  is_shared = @forms.get(phrase) is some(other) and not other.is_only(person)
  @forms.put(phrase, if is_shared { :unclear } else { own })
}

fn Meaning.is_only(self, person: Size) -> Bool {
  self is :clear(subject) and subject.people == [person]
}

fn Directory.add_groups(edit self, guests: [Guest]) {
  young = positions(guests, guest => guest.role.is_young)
  adults = positions(guests, guest => not guest.role.is_young)
  babies = positions(guests, guest => guest.role == :baby)
  companions = positions(guests, guest => guest.role == :companion)
  everyone = positions(guests, _ => true)

  // A family member may be one of the children, and so may an adult whose age is given. Beyond two
  // parents, so may someone who is simply named.
  are_ages_known = not young.is_empty()
    and guests.all(guest => guest.role != :relative and (guest.role.is_young or not guest.has_age))
    and (adults.size <= 2 or guests.all(guest => guest.role != :adult))
  @add_group("everyone, everybody, all, all of us, we", everyone, :everyone, true)
  @add_group("both, both of us", everyone, :everyone, guests.size == 2)
  @add_group("kids, children", young, :group, are_ages_known, may_be_more: young.size == 1)
  @add_group("both kids, both children", young, :group, are_ages_known and young.size == 2)
  @add_group("adults, parents", adults, :group, are_ages_known)
  @add_group("kid, child", young, :named, are_ages_known and young.size == 1)
  @add_group("baby", babies, :named, babies.size == 1)
  @add_group("guest, plus one, +1", companions, :named, companions.size == 1)

  is_couple = companions.size == 1 and guests.size == 2
  @add_group("partner", companions, :named, is_couple)
  for spouse in Spouse.all {
    fits = is_couple and (guests[companions[0]].called else spouse) == spouse
    @add_group(spouse.name, companions, :named, fits)
  }
}

fn Directory.add_group(
  edit self,
  forms: Str,
  people: [Size],
  reach: Reach,
  is_clear: Bool,
  may_be_more: Bool = false,
) {
  meaning: Meaning = if is_clear and not people.is_empty() {
    :clear(Subject { people, reach, may_be_more })
  } else {
    :unclear
  }

  for form in forms.split(',') { @forms.put(words.split(form), meaning) }
}

fn positions(guests: [Guest], is_wanted: fn(Guest) -> Bool) -> List<Size> {
  var found = List<Size>()
  for at, guest in guests {
    if is_wanted(guest) { found.push(at) }
  }

  found
}

pub fn Directory.everyone(self) -> Subject {
  Subject { people: List.filled_by(@party_size, at => at), reach: :everyone }
}

// Reads the people whom the words begin with, as in "Ana, Luis and the baby". It stops before
// anyone who is unknown or ambiguous.
pub fn Directory.read(self, phrase: [Word]) -> Mention? {
  var mention = try @read_one(phrase)
  while @read_next(phrase[mention.size..]) is some(next) {
    for person in next.subject.people { mention.subject.people.push_unique(person) }
    if next.subject.may_be_food { mention.subject.may_be_food = true }
    if next.subject.may_be_more { mention.subject.may_be_more = true }
    if next.subject.reach.rank < mention.subject.reach.rank {
      mention.subject.reach = next.subject.reach
    }

    mention.size += next.size
  }

  mention
}

// Reads the same words as `read`, but keeps each name or group apart, with its own reach.
pub fn Directory.read_each(self, phrase: [Word]) -> List<Mention> {
  first = @read_one(phrase) else return []
  var found: List<Mention> = [first], at = first.size
  while @read_next(phrase[at..]) is some(next) {
    found.push(next)
    at += next.size
  }

  found
}

// Reads the next in a list of people, with the comma or the "and" before them.
fn Directory.read_next(self, phrase: [Word]) -> Mention? {
  var at = 0
  while words.key_at(phrase, at) is "," | "and" | "plus" { at += 1 }
  if at == 0 { return none }
  next = try @read_one(phrase[at..])
  Mention { ..next, size: at + next.size }
}

fn Directory.read_one(self, phrase: [Word]) -> Mention? {
  start = if words.key_at(phrase, 0) is "the" | "his" | "her" | "their" | "our" { 1 } else { 0 }
  found = try @forms.match_start(phrase[start..])
  :clear(subject) = found.meaning else return none
  may_be_food = diet.food_size(phrase[start..]) is some(size) and size >= found.size
  Mention { subject: Subject { ..subject, may_be_food }, size: start + found.size }
}

// Whether the words begin with a way to refer to someone, even an ambiguous one.
pub fn Directory.starts_mention(self, phrase: [Word]) -> Bool {
  @forms.match_start(phrase) is not none
}

// Whether the word's period ends a sentence, unlike those in "Dr. J. Hill".
pub fn Directory.ends_sentence(self, word: Word) -> Bool {
  word.text.ends_with(".")
    and not @titles.has(word.key)
    and not (word.key.size == 1 and word.is_capitalized())
}
