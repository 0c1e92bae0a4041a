// Reads the couple's spreadsheet, and works out what each column holds from its heading.
import ./diet
import ./replies
import ./sheet { Problem }
import ./special/colon { words_of }
import ./words { Phrasebook }

// `heading` is kept where the cell would mean less without it, as "nuts" does under "Allergies".
pub data NoteCell { heading: Text = "", text: Text }

// One row. `replies` is none if the list has no column for them.
pub data Entry {
  row: Int,
  names: Text,
  size: Text = "",
  replies: Text? = none,
  meals: Text = "",
  table: Text = "",
  notes: List<NoteCell> = [],
  has_extra_cells: Bool = false,
}

// `unknown_headings` are those of the columns that were read as notes for want of anything better.
pub data GuestList { entries: List<Entry>, unknown_headings: List<Text> }

type Column = names | size | replies | meals | table | notes | headed_notes | unknown | ignored

const columns: Phrasebook<Column> = Phrasebook.of([
  (Column.names, "guests, guest, guest name, guest names, name, names, household, party, invitees"),
  (Column.size, "party size, size, number, number in party, no in party, count, seats, headcount"),
  (Column.replies, "reply, replies, rsvp, response, attending, attending?, coming, coming?"),
  (Column.replies, "rsvp?, rsvp status, rsvp (y/n), attending (y/n), attending (yes/no)"),
  (Column.meals, "meal, meals, meal choice, meal choices, menu, menu choice, food, main, entree"),
  (Column.table, "table, tables, table number, table no, seating"),
  (Column.notes, "notes, note, comments, dietary, dietary notes, dietary requirements, diet"),
  (Column.headed_notes, "allergies, allergy, intolerances, dietary restrictions, restrictions"),
  (Column.ignored, "address, email, e-mail, phone, telephone, mobile, postcode, zip"),
])

// Any column may hold a dietary note, so one that isn't known is read as notes unless it's
// `ignored`. The column of tables is only known if there's a plan of them.
pub fn parse(bytes: [u8], ignored: [Text], has_plan: Bool = false) -> GuestList {
  file = sheet.parse(bytes)
  var kinds = List<Column>(), unknown_headings = List<Text>(), name_headings = List<Text>()
  var table_headings = List<Text>()
  for heading in file.headings {
    known = columns.get(words_of(heading))
    if ignored.any(each => each.equals_no_case_ascii(heading)) {
      kinds.push(:ignored)
    } else if known == :names {
      kinds.push(:names)
      name_headings.push(heading)
    } else if known == :table and has_plan {
      kinds.push(:table)
      table_headings.push(heading)
    } else if known is some(kind)
        and kind != :table
        and (kind is :notes | :headed_notes | :ignored or not kinds.has(kind)) {
      kinds.push(kind)
    } else {
      kinds.push(:unknown)
      if heading != "" { unknown_headings.push(heading) }
    }
  }

  if not kinds.has(:names) {
    fail Problem { message: "its first row has no \"Guests\" or \"Names\" heading" }
  }

  // A column of households such as "The Ortegas" would seat fewer people than one of their names.
  if name_headings.size > 1 { fail several_columns(name_headings, "names") }
  if table_headings.size > 1 { fail several_columns(table_headings, "tables") }
  if has_plan and table_headings.is_empty() {
    fail Problem {
      message: "--tables needs a column that's headed \"Table\" or \"Seating\", and isn't ignored",
    }
  }

  // With no column of replies, everyone would be taken to be coming.
  if not kinds.has(:replies) {
    for at, heading in file.headings {
      if kinds[at] != :unknown or not may_hold_replies(file, at) { continue }
      column = if heading == "" { "with no heading" } else { "\"{heading}\"" }
      fail Problem {
        message: "the column {column} may hold the replies, "
          + "so head it \"RSVP\", or leave it out with --ignore",
      }
    }
  }

  entries = file.rows.map(row => read_entry(row, file.headings, kinds))
  GuestList { entries, unknown_headings }
}

fn several_columns(headings: [Text], contents: Str) -> Problem {
  listed = headings.map(heading => "\"{heading}\"").join(" and ")
  Problem {
    message: "the columns {listed} could each hold the {contents}, "
      + "so keep one, and rename the rest or leave them out with --ignore",
  }
}

const reply_words = words.word_set("""
  accept accepted accepts attend attendance attending coming confirmed decline declined replied replies
  reply responded response responses rsvp rsvpd rsvps
  """)

// No list of headings is complete, so this goes by the cells too. A "no" under "Vegan?" isn't a
// reply, and "none" answers too many other questions to be taken for one.
fn may_hold_replies(file: sheet.Sheet, column: Size) -> Bool {
  heading = words_of(file.headings[column])
  if heading.any(word => reply_words.has(word.key)) { return true }
  not diet.is_heading_about_catering(heading) and file.rows.any(row => {
    cell = row.cell(column)
    replies.is_only_refusal(cell) and words.key_at(words_of(cell), 0) != "none"
  })
}

const empty_answers =
  words.phrase_set("-, n/a, na, no, none, nil, nothing, no allergies, no restrictions, none known")

fn says_nothing(cell: Str) -> Bool { empty_answers.has(words_of(cell)) }

fn read_entry(row: sheet.Row, headings: [Text], kinds: [Column]) -> Entry {
  var entry = Entry {
    row: row.number,
    names: "",
    replies: if kinds.has(:replies) { "" } else { none },
  }

  for at in 0..row.cells.size {
    text = row.cell(at)
    if text.is_empty() { continue }
    if at >= kinds.size { entry.has_extra_cells = true }
    kind = kinds.get(at) else :notes

    // Under an unknown heading such as "Nuts", even "none" may be a note.
    if kind is not :names | :replies | :table | :unknown and says_nothing(text) { continue }
    match kind {
      :names => entry.names = text
      :size => entry.size = text
      :replies => entry.replies = text
      :meals => entry.meals = text
      :table => entry.table = text
      :notes => entry.notes.push(NoteCell { text })
      :headed_notes | :unknown => entry.notes.push(NoteCell { heading: headings[at], text })
      :ignored => {}
    }
  }

  entry
}

test "finds the columns by their headings" {
  list = parse("RSVP,Email,Names,Allergies,Meal choice,Size\nyes,a@b,Ana,nuts,fish,1\n,,Luis", [])
  expect list.unknown_headings.is_empty()
  expect list.entries == [
    Entry {
      row: 2,
      names: "Ana",
      size: "1",
      replies: "yes",
      meals: "fish",
      notes: [NoteCell { heading: "Allergies", text: "nuts" }],
    },
    Entry { row: 3, names: "Luis", replies: "" },
  ]
}

test "unknown and repeated columns, and extra cells, are notes" {
  list = parse("Guests,Vegan?,Side,Meal,Meal\nAna,yes,bride,fish,soup,no nuts", ["side"])
  expect list.unknown_headings == ["Vegan?", "Meal"]
  expect list.entries[0].notes.map(cell => "{cell.heading}={cell.text}")
    == ["Vegan?=yes", "Meal=soup", "=no nuts"]
  expect list.entries[0].has_extra_cells
}

expect parse("Ana Ortega,2", []) fails Problem { .. }

test "\"none\" isn't a note, except under an unknown heading" {
  list = parse("Guests,Allergies,Notes,Nuts\nNa,None.,N/A,none", [])
  expect list.entries[0].names == "Na"
  expect list.entries[0].notes == [NoteCell { heading: "Nuts", text: "none" }]
}

test "a list with a heading that speaks of replies is never taken to have none" {
  heading = each("", "Are you ", "Number ")
    + each(
      "RSVP",
      "R.S.V.P.",
      "attending",
      "Attendance",
      "coming",
      "Reply",
      "responded",
      "Accepted",
    )
    + each("", "?", " (Y/N)", " status", " - ceremony")
  list = parse("Guests,{heading}\nSue Hill,no".bytes, []) catch e {
    expect e.message.contains(heading)
    expect parse("Guests,{heading}\nSue Hill,no".bytes, [heading]).entries[0].replies is none
    expect parse("Guests,{heading},RSVP\nSue Hill,,no".bytes, []).entries[0].replies == "no"
    return
  }

  expect list.entries[0].replies == "no"
}

test "the names are only read from a column if no other could hold them" (are_ignored: [Bool; 3]) {
  headings: List<Text> = [each("Household", "party"), each("Names", "Guest name"), "INVITEES"]
  var ignored = List<Text>(), kept = List<Text>()
  for at, heading in headings {
    if are_ignored[at] { ignored.push(heading) } else { kept.push(heading) }
  }

  // Each cell of the row repeats its heading.
  line = headings.join(",Notes,")
  list = parse("{line}\n{line}".bytes, ignored) catch e {
    expect kept.size != 1
    expect kept.all(heading => e.message.contains("\"{heading}\""))
    return
  }

  expect kept == [list.entries[0].names]
}

test "a column of tables is only read as one if there's a plan" {
  heading = each("Table", "TABLES", "Table number", "Table No.", "Seating")
  cell = each("4", "n/a")
  file = "Guests,{heading}\nSue Hill,{cell}".bytes
  expect parse(file, [], has_plan: true) == GuestList {
    entries: [Entry { row: 2, names: "Sue Hill", table: cell }],
    unknown_headings: [],
  }

  expect parse(file, []) == GuestList {
    entries: [Entry { row: 2, names: "Sue Hill", notes: [NoteCell { heading, text: cell }] }],
    unknown_headings: [heading],
  }
}

test "a plan needs just one column of tables that isn't ignored" {
  file = "Guests,Table,Seating\nSue Hill,4,7".bytes
  expect parse(file, [], has_plan: true) fails Problem { .. }
  expect parse(file, ["table"], has_plan: true).entries[0].table == "7"
  expect parse(file, ["table", "seating"], has_plan: true) fails Problem { .. }
  expect parse("Guests,Table,Table", [], has_plan: true) fails Problem { .. }
}

table Answer | text: Str               | is_refusal: Bool {
  no         | "no"                    | true
  initial    | "N"                     | true
  regrets    | "Regrets."              | true
  cancelled  | "cancelled"             | true
  polite     | "No thanks"             | true
  sorry      | "Sorry; we can't come!" | true
  counted    | "No (0)"                | true
  labeled    | "Attending: no"         | true
  blank      | ""                      | false
  yes        | "yes"                   | false
  maybe      | "maybe"                 | false
  nothing    | "none"                  | false
  number     | "0"                     | false
  dietary    | "no nuts"               | false
  explained  | "no - we'll walk"       | false
}

table Heading | text: Str                 | is_about_food: Bool {
  make_it     | "Can you make it?"        | false
  going       | "Going? (yes or no)"      | false
  free        | "Are you free?"           | false
  parking     | "Needs parking"           | false
  foreign     | "¿Vienes?"                | false
  blank       | ""                        | false
  vegan       | "Vegan?"                  | true
  allergies   | "Any allergies?"          | true
  allergens   | "Allergens"               | true
  free_from   | "Gluten-free"             | true
  food        | "Salmon"                  | true
  eats        | "Anything you can't eat?" | true
  meal        | "Child's meal?"           | true
  course      | "Dessert"                 | true
}

test "a refusal in a column that isn't known is never taken for a list with no replies" (
  heading: Heading,
  answers: List<Answer>,
) {
  rows = answers.map(answer => "Sue Hill,{answer.text},no\n").join("")
  file = "Guests,{heading.text},Notes\n{rows}".bytes
  may_hold_replies = not heading.is_about_food and answers.any(answer => answer.is_refusal)
  if may_hold_replies {
    expect parse(file, []) fails Problem { .. }
  } else {
    expect parse(file, []).entries.size == answers.size
  }

  expect parse(file, [heading.text]).entries.size == answers.size
  expect parse("Guests,{heading.text},RSVP\n{rows}".bytes, []).entries.size == answers.size
}
