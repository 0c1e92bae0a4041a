import ./samples

fn shown(text: Str) -> Text {
  cell = words.split(text)
  directory = samples.directory_of("Dr Ana Ortega, Luis and Mia Ruiz")
  split(cell, directory).map(clause => words.quote(clause.of(cell))).join(" | ")
}

expect shown("two fish,, one beef\nAna no nuts!") == "two fish | one beef | Ana no nuts"

expect shown("Dr. Ortega fish. Mia beef (rare, no salt)")
  == "Dr. Ortega fish. | Mia beef (rare, no salt)"

expect shown("Ana, Luis and Mia fish") == "Ana, Luis and Mia fish"
expect shown("beef, fish for Ana, Luis, no nuts") == "beef | fish for Ana, Luis | no nuts"
expect shown("Ana, no nuts") == "Ana, no nuts"
expect shown("no nuts for Ana, Luis, Mia vegan") == "no nuts for Ana, Luis, Mia vegan"
