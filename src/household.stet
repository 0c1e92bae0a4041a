// Separates a cell such as "Ana and Luis Ortega plus two kids" into its people.
import unicode
import ./diet
import ./groups { Group, Role }
import ./guests { Doubt, Guest, Spouse }
import ./name_finder { NameFinder }
import ./names { Name, Written }
import ./roster { Roster, Seat }
import ./segments { Aside, Link, Segment }
import ./special/colon { words_of }
import ./surnames
import ./titles { Title, Titles }
import ./words { Count, Word }

// Words in the cell that aren't people. `guest` is the position of the one whom they clearly
// follow.
pub data Remark { words: List<Word>, guest: Size? }

// `is_couple_by_size` says that the guests would be three people if the stated size weren't 2.
pub data Household {
  guests: List<Guest>,
  remarks: List<Remark>,
  doubts: List<Doubt>,
  is_couple_by_size: Bool = false,
}

// A size of 2 may leave out someone who has declined, so "Mr and Mrs Hill and Jane Smith" may be
// three people after all.
pub fn Household.doubts_given(self, declined: Int) -> List<Doubt> {
  if @is_couple_by_size and declined == 1 { @doubts + [:guessed_name(0)] } else { @doubts }
}

// `has_bare_ages` says that the 7 in "Olivia (7)" is an age.
type Reader {
  finder: NameFinder,
  has_bare_ages: Bool,
  roster: Roster = Roster(),
  remarks: List<Remark> = [],
}

// The stated size is only used to size a group that has no count, as in "the Ortega family", and to
// tell "Mr and Mrs John and Jane Smith" from "Mr and Mrs Hill and Jane Smith".
pub fn read(cell: Str, stated_size: Count?, titles: Titles) -> Household {
  all_words = words_of(cell)
  if stated_size == 2 and read_couple(all_words, titles) is some(couple) { return couple }
  household = read_with_ages(segments.split(all_words, titles), all_words, stated_size, titles)
  comma = find_spouse_comma(all_words, household.guests, titles) else return household
  joined = all_words[..comma] + all_words[comma + 1..]
  read_with_ages(segments.split(joined, titles), all_words, stated_size, titles)
}

// Returns the position of the comma in "Sue Hill and her husband, Tom Hill". `guests` are those
// found with the comma in, so an unnamed one stands between the two Hills.
fn find_spouse_comma(cell: [Word], guests: [Guest], titles: Titles) -> Int? {
  var found: Int? = none
  for at, word in cell {
    if word.key == "," and words.key_at(cell, at - 1) is "husband" | "wife" { found = at }
  }

  comma = try found
  [only] = segments.split(cell[comma + 1..], titles) else return none
  if only.words.first() != cell[comma + 1] { return none }
  written = names.read(only.words, titles)

  last = try guests.find_last_where(guest => guest.name is not none)
  [host, spouse, named] = guests[..last + 1].last_items(3) else return none
  if spouse.name is not none or named.name != written.name() or named.role.is_young { return none }

  // With its title, all of "Dr Al Hill" would be a surname.
  name = Written { ..written, titles: [] }.name()
  is_full = name.given != "" and name.surname != ""
  shares_surname = unicode.name_key(try host.name?.surname) == unicode.name_key(name.surname)
  if is_full and shares_surname { comma } else { none }
}

// Reads "Mr and Mrs John and Jane Smith" as "John and Jane Smith", who take the titles in order.
fn read_couple(all_words: [Word], titles: Titles) -> Household? {
  (pair, rest) = try paired_titles(all_words, titles)
  parts = segments.split(rest, titles)
  [first, second] = parts else return none
  if first.words != rest.first_items(1) or second.mark != "and" { return none }

  var couple = read_with_ages(parts, all_words, 2, titles)
  if couple.guests.size != 2 or not couple.doubts.is_empty() { return none }
  for at, title in pair {
    edit name = couple.guests[at].name else return none
    starts_with_name = parts[at].words.first()?.text == name.given
    if not starts_with_name or name.surname == "" or name.suffix != "" { return none }
    name.title = title.printed
    if title.kind == :child and not couple.guests[at].role.is_young {
      couple.guests[at].role = :child
    }
  }

  Household { ..couple, is_couple_by_size: true }
}

// Returns the titles in "Mr and Mrs" or "The Rev and Mrs", and the words after them.
fn paired_titles(cell: [Word], titles: Titles) -> ([Title; 2], [Word])? {
  start = if words.key_at(cell, 0) == "the" { 1 } else { 0 }
  first = try titles.match_start(cell[start..])
  link = start + first.size
  if words.key_at(cell, link) != "and" { return none }
  second = try titles.match_start(cell[link + 1..])
  if first.meaning.kind == :suffix or second.meaning.kind == :suffix { return none }
  ([first.meaning, second.meaning], cell[link + 1 + second.size..])
}

// What a number in brackets means depends on who is on the row, so this may read it twice.
fn read_with_ages(
  parts: [Segment],
  all_words: [Word],
  stated_size: Count?,
  titles: Titles,
) -> Household {
  household = read_segments(parts, all_words, stated_size, titles, has_bare_ages: false)
  if not may_give_ages(parts, household.guests) { return household }
  read_segments(parts, all_words, stated_size, titles, has_bare_ages: true)
}

// The 2 in "Tom Marsh and Sue (2)" may be a head count.
fn may_give_ages(parts: [Segment], guests: [Guest]) -> Bool {
  numbers = parts.flat_map(part => part.asides.filter_map(aside => aside.number()))
  if numbers.is_empty() or (numbers is [only] and only == guests.size) { return false }
  guests.any(guest => guest.name is some(name) and name.surname != "")
    or parts.any(part => groups.read(part.words) is some(group) and group.surname != "")
}

fn read_segments(
  parts: [Segment],
  all_words: [Word],
  stated_size: Count?,
  titles: Titles,
  has_bare_ages: Bool,
) -> Household {
  var reader = Reader { finder: NameFinder(all_words, titles), has_bare_ages }
  for at, segment in parts {
    reader.add_segment(segment, parts[at + 1..], is_whole_cell: parts.size == 1)
    if spouse_in(segment) is some(spouse) { reader.roster.call_latest(spouse) }
  }

  reader.roster.finish(stated_size)

  // It isn't clear where stray words start and end, so the whole cell is kept.
  if reader.roster.doubts.has(:stray_words) {
    reader.remarks.push(Remark { words: copy all_words, guest: none })
  }

  var people = surnames.share(reader.roster.seats, edit reader.roster.doubts)
  surnames.inherit(reader.roster.seats, edit people)
  Household { guests: people, remarks: reader.remarks, doubts: reader.roster.doubts }
}

fn Reader.add_segment(edit self, segment: Segment, later: [Segment], is_whole_cell: Bool) {
  @roster.pass_link(segment.link)

  var rest = if @is_all_note(segment) {
    segment.words[..0]
  } else {
    name_finder.before_note(segment.words)
  }

  var has_stray_words = rest.size < segment.words.size
  if not @finder.is_titled(rest)
      and groups.read(rest) is some(group)
      and not @is_first_name(group, rest) {
    @roster.open_group(group, segment.link)
    rest = rest[group.size..]

    // The capital in "The nguyen family" may be a spreadsheet's doing.
    has_capitals = if is_whole_cell {
      name_finder.capitalizes_names(group.known_by)
    } else {
      @finder.has_capitals
    }

    if not name_finder.could_name_group(group.known_by, has_capitals) { has_stray_words = true }
  }

  found = @finder.leading_name(rest)
  if found.has_stray_words { has_stray_words = true }
  var written = found.name
  if written?.as_one_of_pair() is some(one) and not @continues_names(later) {
    @roster.doubts.push(:guessed_name(@roster.seats.size))
    @roster.add_name(one, segment.link)
    written = one
  }

  seat: Size? = if written is none { none } else { @roster.seats.size }
  if written is some(name) { @roster.add_name(name, segment.link) }
  if written is some(name) and seat is some(at) and may_hold_note(name, at) {
    @roster.doubt(:guessed_name(at))
    @remarks.push(Remark { words: name.words, guest: none })
  }

  if has_stray_words { @roster.doubt(:stray_words) }
  if is_whole_cell
      and seat is none
      and not has_stray_words
      and segment.asides is [only]
      and only.number() is some(count)
      and @roster.count_family(count) {
    return
  }

  (start, end) = if written is some(name) { first_name_range(name, segment) } else { (0, 0) }
  for aside in segment.asides {
    is_bare_age = @has_bare_ages
      and aside.words is [word]
      and word.is_plain_number()
      and aside.follows is some(at)
      and start <= at < end
    @add_aside(aside.words, seat, is_bare_age)
  }
}

// Returns the first "husband" or "wife" in the segment, which is taken to describe its guest.
fn spouse_in(segment: Segment) -> Spouse? {
  said = segment.words + segment.asides.flat_map(aside => aside.words)
  said.filter_map(word => Spouse.from_name(word.key)).first()
}

// Whether a word that notes use comes where the name before it may have ended, as in "Sue Hill Low
// Carb" and "Sue Hill, Raw Okra". If so it's read both ways, since "Priya Devi Jain" looks the
// same.
fn may_hold_note(name: Written, seat: Size) -> Bool {
  starts_like_note = name.titles.is_empty() and diet.is_dietary_word_or_hint(name.words[0])
  (seat > 0 and starts_like_note)
    or (name.words.size > 2 and name.words[2..].any(word => diet.is_dietary_word_or_hint(word)))
}

// Whether the next segment is a name that could share a plural title, as in "Drs Ana and Luis".
fn Reader.continues_names(self, later: [Segment]) -> Bool {
  later.first() is some(next)
    and next.link == :and_also
    and groups.read(next.words) is none
    and @finder.titles.match_start(next.words) is none
}

// Returns the positions in the segment at which the first name starts and ends.
fn first_name_range(name: Written, segment: Segment) -> (Int, Int) {
  first = name.words.first() else return (0, 0)
  start = segment.words.find(first) else panic("a name is read from its segment's words")
  (start, start + name.surname_start())
}

// At the start of a cell, "Son Nguyen" is a name, since there's nobody for him to be the son of.
fn Reader.is_first_name(self, group: Group, phrase: [Word]) -> Bool {
  @roster.seats.is_empty()
    and @roster.group is none
    and group.count == 1
    and group.size == 1
    and phrase.size > 1
    and phrase[0].key != "guest"
}

// What follows "Ana -" is about Ana, and a food or a diet after a name or a note is unlikely to be
// a guest.
fn Reader.is_all_note(self, segment: Segment) -> Bool {
  if segment.link == :introduces and @roster.group is none { return true }
  if @roster.doubts.has(:stray_words) {
    return segment.words.first() is some(first) and diet.is_avoided_food(first)
  }

  not @roster.seats.is_empty() and segment.words.all(word => diet.is_dietary_word_or_hint(word))
}

// `seat` is the position of the name that the brackets follow, if they follow one.
fn Reader.add_aside(edit self, aside: [Word], seat: Size?, is_bare_age: Bool) {
  if seat is some(at)
      and role_in(aside, @roster.seats[at].role, is_bare_age) is some(role)
      and (role != :companion
        or @roster.seats[at].role == :companion
        or is_description(aside, at)) {
    @roster.seats[at].role = role
    if is_ages(aside) { @roster.seats[at].has_age = true }
  } else if seat is none and @roster.group?.role.is_young == true and is_ages(aside) {
    return
  } else if seat is none
      and @roster.group is some(group)
      and @finder.names_in(aside) is some(members) {
    if may_be_note(aside, members, group) { @remarks.push(Remark { words: aside, guest: none }) }

    for member in members {
      @roster.doubts.push(:guessed_name(@roster.seats.size))
      @roster.add_name(member, :and_also)
    }

    @roster.close_group()
  } else {
    // The note in "Ana and Luis (vegan)" may be for both, unless Ana has one of her own.
    is_clear =
      seat is some(at) and (at == 0 or @remarks.last()?.guest is some(last) and last >= at - 1)
    @remarks.push(Remark { words: aside, guest: if is_clear { seat } else { none } })
  }
}

// Whether a word such as "guest" in brackets says who the person in this seat is. The first has
// nobody to be the guest of, and "plus one" or "tbc" may be about someone or something else.
fn is_description(aside: [Word], seat: Size) -> Bool {
  seat > 0 and not groups.is_placeholder(aside) and not aside[0].key.starts_with("plus")
}

// Whether the names in brackets after a group could as well be a note that we don't know. If so
// they're read both ways, so that the kitchen sees them before the couple answers.
fn may_be_note(aside: [Word], members: [Written], group: Group) -> Bool {
  (members is [only] and only.titles.is_empty() and only.words.size == 1)
    or (group.count is some(count) and members.size > count)
    or aside.any(word => diet.is_dietary_word_or_hint(word))
}

const age_words = words.word_set("age aged ages year years yr yrs month months")

fn is_ages(aside: [Word]) -> Bool {
  aside.all(
    word => word.count() is not none or age_words.has(word.key) or word.key is "old" | "and" | ","
  )
}

// Reads "(child)" or "(age 7)". A bare number may be a party size, so it's only an age for a child,
// or if `is_bare_age` says so. For a baby it may be in months.
fn role_in(aside: [Word], role: Role, is_bare_age: Bool) -> Role? {
  if groups.nouns.get(aside) is some(noun) and not noun.is_plural { return noun.role }
  if not is_ages(aside) { return none }
  has_age_word = aside.any(word => age_words.has(word.key))
  if not (role.is_young or is_bare_age or has_age_word) { return none }
  if role == :baby and not has_age_word { return role }
  [age] = aside.filter(word => word.is_plain_number()).filter_map(word => word.count())
    else return if role.is_young { role } else { none }
  years = if aside.any(word => word.key.starts_with("month")) { age / 12 } else { age }
  if years < 2 {
    :baby
  } else if years < 13 {
    :child
  } else if role.is_young {
    :adult
  } else {
    role
  }
}
