import ./guest_list

// Gives the position of the row that replaces each of these cells of names, or "-" for none.
fn replacements(cells: [Str]) -> Text {
  rows = cells.map(cell => "\"{cell}\",yes\n").join("")
  list = guest_list.parse("Guests,RSVP\n{rows}".bytes, []) catch e { panic("{e.message}") }
  find(list.entries).map(found => found.map(last => "{last}") else "-").join(" ")
}

expect replacements([]) == ""

test "each earlier row is replaced by its household's last" {
  expect replacements(["Sue Hill", "Tom Reed", "Sue Hill", "Eve Lee", "Tom Reed", "Sue Hill"])
    == "5 4 5 - - -"
}

test "case and extra spaces are ignored" {
  again = each("ZOË HILL", "zoë hill", "  Zoë \t Hill ", "Zoë\u{a0}Hill\n", "Zoe\u{308} Hill")
  expect replacements(["Zoë Hill", again]) == "1 -"
}

test "any other difference keeps two rows apart" {
  other = each(
    "Ana & José O'Neil",
    "José and Ana O'Neil",
    "Ana and Jose O'Neil",
    "Ana and José ONeil",
    "Ana and José O'Neil.",
    "Ana and JoséO'Neil",
    "Ana and José O'Neil (vegan)",
  )
  expect replacements(["Ana and José O'Neil", other]) == "- -"
}

test "blank cells never match" {
  expect replacements(["", "Sue Hill", "", " ", "\u{a0}"]) == "- - - - -"
}
