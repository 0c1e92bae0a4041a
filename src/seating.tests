import ./samples

const marshes = "Tom and Sue Marsh, Olivia (7), Jack (4)"

// Gives each guest's table, or "-" for none, and then any note.
fn seated(cell: Str, names: Str = marshes, tables: [u8] = samples.tables_file) -> Text {
  plan = floor_plan.parse(tables) catch e { panic("{e.message}") }
  found = read(cell, plan, samples.directory_of(names))
  expect found.notes.all(note => note.is_flagged() and note.is_unread)
  (found.tables.map(table => copy table?.name else "-") + found.notes.map(note => note.text)).join(
    " "
  )
}

test "a table alone is for the whole party" {
  expect seated(each("4", "Table 4", "4,", "4; 4", "everyone at 4")) == "4 4 4 4"
  expect seated("top table") == "Top Top Top Top"
}

test "people are named as in the cell of meals" {
  link = each(" ", ": ", " at ", " at table ")
  expect seated("Sue{link}4") == "- 4 - -"
  expect seated("Mr Hill{link}4", "Mr and Mrs Hill") == "4 -"
  expect seated("Tom & Sue Marsh{link}Top; the kids{link}7") == "Top Top 7 7"
  expect seated("Tom, Sue, and Jack{link}4, Olivia 7") == "4 4 7 4"
  expect seated("her guest{link}7", "Sue Hill +1") == "- 7"
}

test "a person's table outranks their group's, which outranks the party's" {
  expect seated("4, kids 7, Tom and Sue: Top") == "Top Top 7 7"
  expect seated("Jack Top, kids 7, 4") == "4 4 7 Top"
  expect seated("Tom and the kids 7, adults 4, Jack Top") == "7 4 7 Top"
}

test "two tables of the rank that decides leave that person without one" {
  expect seated(each("4, 7", "4, 7, 4", "4, all 7")) == "- - - -"
  expect seated("4, 7, Sue Top") == "- Top - -"
  expect seated("4, Sue 7, Sue Top") == "4 - 4 4"
  expect seated("4, kids 7, children Top, Jack 7") == "4 4 - 7"
}

test "a blank, a dash, \"tbc\", \"n/a\" or \"none\" gives no table and no note" {
  expect seated(each("", "-", "–", "tbc", "TBC", "n/a", "N/A", "none", "None")) == "- - - -"
}

test "a cell with a part that isn't understood seats nobody, and is kept whole" {
  cell = each("", "4, ") + each(
    "9",
    "Sue 9",
    "Sue",
    "Sue, 7",
    "Sue; Tom 7",
    "Sue at",
    "Zed 7",
    "Sue and Zed 7",
    "child 7",
    "Sue vegan",
    "Sue tbc",
    "7 (no nuts)",
    "Sue 7 Tom Top",
    "not 7",
    "7?",
  )
  expect seated(cell) == "- - - - Table: {cell}"
}

test "\"n/a\" and \"none\" aren't understood beside anything else" {
  cell = each("4, n/a", "4, none", "Sue n/a", "none, Sue vegan")
  expect seated(cell) == "- - - - Table: {cell}"
}

test "a name that fits two guests isn't understood" {
  expect seated("4, Ana 7", "Ana Ruiz and Ana Hill") == "- - Table: 4, Ana 7"
  expect seated("4, Ana Hill 7", "Ana Ruiz and Ana Hill") == "4 7"
}

test "a table may have a name that people go by" {
  tables = "Table,Seats\nKids,8\nKids 1,8\n1,8\nSue,8\nMarsh,8".bytes
  expect seated("Kids, adults 1", tables: tables) == "1 1 Kids Kids"
  expect seated("1, kids at kids table", tables: tables) == "1 1 Kids Kids"
  expect seated("Sue, Tom 1", tables: tables) == "1 Sue Sue Sue"
  expect seated("Tom Marsh", tables: tables) == "- - - - Table: Tom Marsh"
  expect seated("kids 1", tables: tables) == "- - - - Table: kids 1"
  expect seated("kids 1", "Eve Reed", tables) == "Kids 1"
}

// Who a part is for among the Marshes. `people` has their initials.
table Who | text: Str        | rank: Int | people: Str {
  party   | ""               | 0         | "TSOJ"
  kids    | "kids"           | 1         | "OJ"
  adults  | "adults"         | 1         | "TS"
  sue     | "Sue"            | 2         | "S"
  jack    | "Jack"           | 2         | "J"
  pair    | "Tom and Olivia" | 2         | "TO"
}

table Spelling | text: Str   | printed: Str {
  top          | "top table" | "Top"
  four         | "4"         | "4"
  long         | "Table 4"   | "4"
  seven        | "7"         | "7"
}

data Given { who: Who, spelling: Spelling }

test "each guest has the one table of the highest rank that's given for them" (parts: List<Given>) {
  expected = "TSOJ".bytes.map(initial => {
    own = parts.filter(part => part.who.people.bytes.has(initial))
    rank = own.map(part => part.who.rank).max() else return "-"
    deciding = own.filter(part => part.who.rank == rank).map(part => part.spelling.printed)
    if deciding.all(name => name == deciding[0]) { deciding[0] } else { "-" }
  })

  cell = parts.map(part => "{part.who.text} {part.spelling.text}").join(each(",", ";"))
  expect seated(cell) == expected.join(" ")
}
