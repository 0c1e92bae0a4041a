import ./guest_list
import ./samples

// Gives the position of the row that replaces each of these cells of names, or "-" for none.
fn replacements(cells: [Str]) -> Text {
  rows = cells.map(cell => "\"{cell}\",yes\n").join("")
  list = guest_list.parse("Guests,RSVP\n{rows}".bytes, []) catch e { panic("{e.message}") }
  find(list.entries, samples.sample_titles())
    .map(found => found.map(last => "{last}") else "-")
    .join(" ")
}

expect replacements([]) == ""

test "each earlier row is replaced by its household's last" {
  expect replacements(["Sue Hill", "Tom Reed", "Sue Hill", "Eve Lee", "Tom Reed", "Sue Hill"])
    == "5 4 5 - - -"
}

test "case and extra spaces are ignored" {
  again = each("ZOË HILL", "zoë hill", "  Zoë \t Hill ", "Zoë\u{a0}Hill\n", "Zoe\u{308} Hill")
  expect replacements(["Zoë Hill", again]) == "1 -"
}

test "any other difference keeps two rows apart" {
  other = each(
    "Ana & José O'Neil",
    "José and Ana O'Neil",
    "Ana and Jose O'Neil",
    "Ana and José ONeil",
    "Ana and José O'Neil.",
    "Ana and JoséO'Neil",
    "Ana and José O'Neil (vegan)",
  )
  expect replacements(["Ana and José O'Neil", other]) == "- -"
}

test "blank cells never match" {
  expect replacements(["", "Sue Hill", "", " ", "\u{a0}"]) == "- - - - -"
}

table Nameless | text: Str {
  guest        | "Guest"
  placeholder  | "TBC"
  both         | "Guest TBC"
  reversed     | "Unknown Guest"
  worded       | "Name to follow"
  plus_one     | "+1"
  numbered     | "Guest 2"
  lettered     | "Guest B"
  counted      | "two young kids"
  family       | "Family of 4"
  described    | "Mum's friend"
  hosted       | "Guest of the Bride"
  side         | "The groom's family"
  titled       | "Mr and Mrs TBC"
  title        | "Grandma"
  question     | "?"
  dash         | "-"
  slashed      | "N/A"
  nothing      | "None"
  noted        | "Guest (Vegan)"
  unknown      | "Guest (wheelchair)"
  dietary      | "Guest - No Nuts"
  hinted       | "Guest, Low Carb"
}

// Some of these are spelled with words that needn't be names.
table Named  | text: Str {
  full       | "Sue Hill"
  first      | "Sue"
  careless   | "sue Hill"
  foreign    | "李"
  family     | "The Lee family"
  lower      | "The lee family (3)"
  plural     | "The Nguyens"
  adjective  | "The Young family"
  titled     | "Mr Guest"
  food       | "Mrs Lamb"
  half_known | "Tom TBC"
  bracketed  | "Guest (Tom Lee)"
  possessive | "Sue's guest"
  hosted     | "Guest of Sue Hill"
}

type Pieces = List<Nameless> where 1 <= it.size <= 3

test "a repeated cell is one household just when there's a name in it" (
  pieces: Pieces,
  named: Named?,
  position: u8,
) {
  var parts = pieces.map(piece => piece.text)
  if named is some(name) { parts.insert(position % (parts.size + 1), name.text) }
  cell = parts.join(each(" and ", "; "))
  expect replacements([cell, cell]) == if named is none { "- -" } else { "1 -" }
}

test "a cell with a name in it matches in any capitals" {
  name = each(Named.all).text
  expect replacements([name.upper_ascii(), name.lower_ascii(), name]) == "2 2 -"
}
