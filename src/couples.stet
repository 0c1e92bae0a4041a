// Two ways to write a couple that would otherwise be read as three people. Each gives simpler words
// to read in place of the cell, and only applies if the right people are found.
import unicode
import ./guests { Guest }
import ./names { Written }
import ./segments { Segment }
import ./titles { Title, Titles }
import ./words { Word }

// "Mr and Mrs John and Jane Smith", as its two titles and the segments of "John and Jane Smith".
pub data TitledPair { titles: [Title; 2], parts: List<Segment> }

pub fn find_titled_pair(cell: [Word], titles: Titles) -> TitledPair? {
  (pair, rest) = try paired_titles(cell, titles)
  parts = segments.split(rest, titles)
  [first, second] = parts else return none
  if first.words != rest.first_items(1) or second.mark != "and" { return none }
  TitledPair { titles: pair, parts }
}

// Returns the titles in "Mr and Mrs" or "The Rev and Mrs", and the words after them.
fn paired_titles(cell: [Word], titles: Titles) -> ([Title; 2], [Word])? {
  start = if words.key_at(cell, 0) == "the" { 1 } else { 0 }
  first = try titles.match_start(cell[start..])
  link = start + first.size
  if words.key_at(cell, link) != "and" { return none }
  second = try titles.match_start(cell[link + 1..])
  if first.meaning.kind == :suffix or second.meaning.kind == :suffix { return none }
  ([first.meaning, second.meaning], cell[link + 1 + second.size..])
}

// Gives the titles in order to the people who were read from the parts, if they're two full names.
pub fn TitledPair.give_titles(self, people: [Guest]) -> List<Guest>? {
  if people.size != 2 { return none }
  var couple = copy people
  for at, title in @titles {
    edit name = couple[at].name else return none
    starts_with_name = @parts[at].words.first()?.text == name.given
    if not starts_with_name or name.surname == "" or name.suffix != "" { return none }
    name.title = title.printed
    if title.kind == :child and not couple[at].role.is_young { couple[at].role = :child }
  }

  couple
}

// Returns "Sue Hill and her husband, Tom Hill" without its comma. `people` are those found with the
// comma in, so an unnamed one stands between the two Hills.
pub fn without_spouse_comma(cell: [Word], people: [Guest], titles: Titles) -> List<Word>? {
  var found: Int? = none
  for at, word in cell {
    if word.key == "," and words.key_at(cell, at - 1) is "husband" | "wife" { found = at }
  }

  comma = try found
  [only] = segments.split(cell[comma + 1..], titles) else return none
  if only.words.first() != cell[comma + 1] { return none }
  written = names.read(only.words, titles)

  last = try people.find_last_where(guest => guest.name is not none)
  [host, spouse, named] = people[..last + 1].last_items(3) else return none
  if spouse.name is not none or named.name != written.name() or named.role.is_young { return none }

  // With its title, all of "Dr Al Hill" would be a surname.
  name = Written { ..written, titles: [] }.name()
  is_full = name.given != "" and name.surname != ""
  shares_surname = unicode.name_key(try host.name?.surname) == unicode.name_key(name.surname)
  if is_full and shares_surname { cell[..comma] + cell[comma + 1..] } else { none }
}
