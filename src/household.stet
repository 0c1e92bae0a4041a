// Separates a cell such as "Ana and Luis Ortega plus two kids" into its people.
import ./couples
import ./diet
import ./groups { Group }
import ./guests { Doubt, Guest, Spouse }
import ./name_finder { NameFinder }
import ./names { Written }
import ./remarks { Extra, Remark }
import ./roster { Roster, Seat }
import ./segments { Aside, Segment }
import ./special/colon { words_of }
import ./surnames
import ./titles { Titles }
import ./words { Count, Word }

// `is_couple_by_size` says that the guests would be three people if the stated size weren't 2.
pub data Household {
  guests: List<Guest>,
  remarks: List<Remark>,
  doubts: List<Doubt>,
  is_couple_by_size: Bool = false,
}

// A size of 2 may leave out someone who has declined, so "Mr and Mrs Hill and Jane Smith" may be
// three people after all.
pub fn Household.doubts_given(self, declined: Int) -> List<Doubt> {
  if @is_couple_by_size and declined == 1 { @doubts + [:guessed_name(0)] } else { @doubts }
}

// The stated size is only used to size a group that has no count, as in "the Ortega family", and to
// tell "Mr and Mrs John and Jane Smith" from "Mr and Mrs Hill and Jane Smith".
pub fn read(cell: Str, stated_size: Count?, titles: Titles) -> Household {
  written = words_of(cell)
  if stated_size == 2 and couples.find_titled_pair(written, titles) is some(pair) {
    untitled = read_segments(pair.parts, written, stated_size, titles)
    if untitled.doubts.is_empty() and pair.give_titles(untitled.guests) is some(couple) {
      return Household { ..untitled, guests: couple, is_couple_by_size: true }
    }
  }

  plain = read_segments(segments.split(written, titles), written, stated_size, titles)
  joined = couples.without_spouse_comma(written, plain.guests, titles) else return plain
  read_segments(segments.split(joined, titles), written, stated_size, titles)
}

// Reads these segments of the cell.
fn read_segments(parts: [Segment], cell: [Word], stated_size: Count?, titles: Titles) -> Household {
  var reader = Reader { finder: NameFinder(cell, titles) }
  for at, segment in parts {
    reader.add_segment(segment, parts[at + 1..], is_whole_cell: parts.size == 1)
  }

  var extras = take reader.extras
  (seats, seating_doubts) = (take reader.roster).finish(stated_size)
  var doubts = seating_doubts

  // It isn't clear where stray words start and end, so the whole cell is kept.
  if doubts.has(:stray_words) { extras.push(Extra { words: cell }) }

  // What a number in brackets means depends on who is on the row, and a child's surname on that.
  var people = surnames.share(seats, edit doubts)
  has_bare_ages = may_give_ages(parts, seats, people)
  kept = remarks.read(extras, edit people, has_bare_ages)
  surnames.inherit(seats, edit people)
  Household { guests: people, remarks: kept, doubts }
}

// The 2 in "Tom Marsh and Sue (2)" may be a head count.
fn may_give_ages(parts: [Segment], seats: [Seat], people: [Guest]) -> Bool {
  numbers = parts.flat_map(part => part.asides.filter_map(aside => aside.number()))
  if numbers.is_empty() or (numbers is [only] and only == people.size) { return false }
  surnames.has_any(seats, people)
    or parts.any(part => groups.read(part.words) is some(group) and group.surname != "")
}

// Goes through the segments in order. `extras` are read once everyone has a seat.
type Reader { finder: NameFinder, roster: Roster = Roster(), extras: List<Extra> = [] }

// What a segment has outside its brackets. "Their son Leo" has both a group and a name.
data Contents { group: Group?, name: Written?, has_stray_words: Bool }

fn Reader.add_segment(edit self, segment: Segment, later: [Segment], is_whole_cell: Bool) {
  @roster.pass_link(segment.link)
  contents = @contents_of(segment, is_whole_cell)
  if contents.group is some(group) { @roster.open_group(group, segment.link) }
  if contents.name is some(name) { @add_named(name, segment, later) }
  if contents.has_stray_words { @roster.doubt(:stray_words) }
  if contents.name is none {
    @add_loose_asides(segment.asides, may_be_count: is_whole_cell and not contents.has_stray_words)
  }

  if spouse_in(segment) is some(spouse) { @roster.call_latest(spouse) }
}

fn Reader.contents_of(self, segment: Segment, is_whole_cell: Bool) -> Contents {
  phrase = if @is_all_note(segment) {
    segment.words[..0]
  } else {
    name_finder.before_note(segment.words)
  }

  group = @leading_group(phrase)
  found = @finder.leading_name(phrase[(group?.size else 0)..])
  has_stray_words = phrase.size < segment.words.size
    or found.has_stray_words
    or (group is some(known) and not @finder.could_name_group(known.known_by, is_whole_cell))
  Contents { group, name: found.name, has_stray_words }
}

fn Reader.leading_group(self, phrase: [Word]) -> Group? {
  if @finder.is_titled(phrase) { return none }
  group = try groups.read(phrase)
  if @is_first_name(group, phrase) { none } else { group }
}

// Seats the guest who has this name, or the two of "The Drs Hill", and keeps their brackets.
fn Reader.add_named(edit self, written: Written, segment: Segment, later: [Segment]) {
  if written.as_one_of_pair() is some(one) and not @continues_names(later) {
    @roster.add_guess(one, segment.link)
    @add_guest(one, segment)
  } else {
    @add_guest(written, segment)
  }
}

fn Reader.add_guest(edit self, name: Written, segment: Segment) {
  seat = @roster.seats.size
  @roster.add_name(name, segment.link)
  if may_hold_note(name, seat) {
    @roster.doubt(:guessed_name(seat))
    @extras.push(Extra { words: name.words })
  }

  (start, end) = first_name_range(name, segment)
  for aside in segment.asides {
    follows_first_name = aside.follows is some(at) and start <= at < end
    @extras.push(Extra { words: aside.words, guest: seat, follows_first_name })
  }
}

// Returns the first "husband" or "wife" in the segment, which is taken to describe its guest.
fn spouse_in(segment: Segment) -> Spouse? {
  said = segment.words + segment.asides.flat_map(aside => aside.words)
  said.filter_map(word => Spouse.from_name(word.key)).first()
}

// Whether a word that notes use comes where the name before it may have ended, as in "Sue Hill Low
// Carb" and "Sue Hill, Raw Okra". If so it's read both ways, since "Priya Devi Jain" looks the
// same.
fn may_hold_note(name: Written, seat: Size) -> Bool {
  starts_like_note = name.titles.is_empty() and diet.is_dietary_word_or_hint(name.words[0])
  (seat > 0 and starts_like_note)
    or (name.words.size > 2 and name.words[2..].any(word => diet.is_dietary_word_or_hint(word)))
}

// Whether the next segment is a name that could share a plural title, as in "Drs Ana and Luis".
fn Reader.continues_names(self, later: [Segment]) -> Bool {
  later.first() is some(next)
    and next.link == :and_also
    and groups.read(next.words) is none
    and @finder.titles.match_start(next.words) is none
}

// Returns the positions in the segment at which the first name starts and ends.
fn first_name_range(name: Written, segment: Segment) -> (Int, Int) {
  first = name.words.first() else return (0, 0)
  start = segment.words.find(first) else panic("a name is read from its segment's words")
  (start, start + name.surname_start())
}

// At the start of a cell, "Son Nguyen" is a name, since there's nobody for him to be the son of.
fn Reader.is_first_name(self, group: Group, phrase: [Word]) -> Bool {
  @roster.seats.is_empty()
    and @roster.group is none
    and group.count == 1
    and group.size == 1
    and phrase.size > 1
    and phrase[0].key != "guest"
}

// What follows "Ana -" is about Ana, and a food or a diet after a name or a note is unlikely to be
// a guest.
fn Reader.is_all_note(self, segment: Segment) -> Bool {
  if segment.link == :introduces and @roster.group is none { return true }
  if @roster.doubts.has(:stray_words) {
    return segment.words.first() is some(first) and diet.is_avoided_food(first)
  }

  not @roster.seats.is_empty() and segment.words.all(word => diet.is_dietary_word_or_hint(word))
}

// Reads brackets that follow no name. After a group they may give its count, its ages or its
// members' names.
fn Reader.add_loose_asides(edit self, asides: [Aside], may_be_count: Bool) {
  if may_be_count
      and asides is [only]
      and only.number() is some(count)
      and @roster.count_family(count) {
    return
  }

  for aside in asides {
    if @roster.group?.role.is_young == true and remarks.is_ages(aside.words) { continue }
    if @roster.group is some(group) and @finder.names_in(aside.words) is some(members) {
      if may_be_note(aside.words, members, group) { @extras.push(Extra { words: aside.words }) }
      for member in members { @roster.add_guess(member, :and_also) }
      @roster.close_group()
    } else {
      @extras.push(Extra { words: aside.words })
    }
  }
}

// Whether the names in brackets after a group could as well be a note that we don't know. If so
// they're read both ways, so that the kitchen sees them before the couple answers.
fn may_be_note(aside: [Word], members: [Written], group: Group) -> Bool {
  (members is [only] and only.titles.is_empty() and only.words.size == 1)
    or (group.count is some(count) and members.size > count)
    or aside.any(word => diet.is_dietary_word_or_hint(word))
}
