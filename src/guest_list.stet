// Reads the couple's spreadsheet, and works out what each column holds from its heading.
import ./sheet { Problem }
import ./words { Phrasebook }

// `heading` is kept where the cell would mean less without it, as "nuts" does under "Allergies".
pub data NoteCell { heading: Text = "", text: Text }

// One row. `replies` is none if the list has no column for them.
pub data Entry {
  row: Int,
  names: Text,
  size: Text = "",
  replies: Text? = none,
  meals: Text = "",
  notes: List<NoteCell> = [],
  has_extra_cells: Bool = false,
}

// `unknown_headings` are those of the columns that were read as notes for want of anything better.
pub data GuestList { entries: List<Entry>, unknown_headings: List<Text> }

type Column = names | size | replies | meals | notes | headed_notes | unknown | ignored

const columns: Phrasebook<Column> = Phrasebook.of([
  (Column.names, "guests, guest, guest name, guest names, name, names, household, party, invitees"),
  (Column.size, "party size, size, number, number in party, no in party, count, seats, headcount"),
  (Column.replies, "reply, replies, rsvp, response, attending, attending?, coming, coming?"),
  (Column.replies, "rsvp?, rsvp status, rsvp (y/n), attending (y/n), attending (yes/no)"),
  (Column.meals, "meal, meals, meal choice, meal choices, menu, menu choice, food, main, entree"),
  (Column.notes, "notes, note, comments, dietary, dietary notes, dietary requirements, diet"),
  (Column.headed_notes, "allergies, allergy, intolerances, dietary restrictions, restrictions"),
  (Column.ignored, "address, email, e-mail, phone, telephone, mobile, postcode, zip"),
])

// Any column may hold a dietary note, so one that isn't known is read as notes unless it's
// `ignored`.
pub fn parse(bytes: [u8], ignored: [Text]) -> GuestList {
  file = sheet.parse(bytes)
  var kinds = List<Column>(), unknown_headings = List<Text>(), name_headings = List<Text>()
  for heading in file.headings {
    known = columns.get(words.split(heading))
    if ignored.any(each => each.equals_no_case_ascii(heading)) {
      kinds.push(:ignored)
    } else if known == :names {
      kinds.push(:names)
      name_headings.push(heading)
    } else if known is some(kind)
        and (kind is :notes | :headed_notes | :ignored or not kinds.has(kind)) {
      kinds.push(kind)
    } else {
      kinds.push(:unknown)
      if heading != "" { unknown_headings.push(heading) }
    }
  }

  if not kinds.has(:names) {
    fail Problem { message: "its first row has no \"Guests\" or \"Names\" heading" }
  }

  // A column of households such as "The Ortegas" would seat fewer people than one of their names.
  if name_headings.size > 1 {
    listed = name_headings.map(heading => "\"{heading}\"").join(" and ")
    fail Problem {
      message: "the columns {listed} could each hold the names, "
        + "so keep one, and rename the rest or leave them out with --ignore",
    }
  }

  // With no column of replies, everyone would be taken to be coming.
  if not kinds.has(:replies)
      and unknown_headings.first_where(heading => speaks_of_replies(heading)) is some(heading) {
    fail Problem {
      message: "the column \"{heading}\" may hold the replies, "
        + "so head it \"RSVP\", or leave it out with --ignore",
    }
  }

  entries = file.rows.map(row => read_entry(row, file.headings, kinds))
  GuestList { entries, unknown_headings }
}

const reply_words = words.word_set("""
  accept accepted accepts attend attendance attending coming confirmed decline declined replied replies
  reply responded response responses rsvp rsvpd rsvps
  """)

fn speaks_of_replies(heading: Str) -> Bool {
  words.split(heading).any(word => reply_words.has(word.key))
}

const empty_answers: Phrasebook<Bool> = Phrasebook.of([
  (true, "-, n/a, na, no, none, nil, nothing, no allergies, no restrictions, none known"),
])

fn says_nothing(cell: Str) -> Bool { empty_answers.get(words.split(cell)) is not none }

fn read_entry(row: sheet.Row, headings: [Text], kinds: [Column]) -> Entry {
  var entry = Entry {
    row: row.number,
    names: "",
    replies: if kinds.has(:replies) { "" } else { none },
  }

  for at in 0..row.cells.size {
    text = row.cell(at)
    if text.is_empty() { continue }
    if at >= kinds.size { entry.has_extra_cells = true }
    kind = kinds.get(at) else :notes

    // Under an unknown heading such as "Nuts", even "none" may be a note.
    if kind is not :names | :replies | :unknown and says_nothing(text) { continue }
    match kind {
      :names => entry.names = text
      :size => entry.size = text
      :replies => entry.replies = text
      :meals => entry.meals = text
      :notes => entry.notes.push(NoteCell { text })
      :headed_notes | :unknown => entry.notes.push(NoteCell { heading: headings[at], text })
      :ignored => {}
    }
  }

  entry
}

test "finds the columns by their headings" {
  list = parse("RSVP,Email,Names,Allergies,Meal choice,Size\nyes,a@b,Ana,nuts,fish,1\n,,Luis", [])
  expect list.unknown_headings.is_empty()
  expect list.entries == [
    Entry {
      row: 2,
      names: "Ana",
      size: "1",
      replies: "yes",
      meals: "fish",
      notes: [NoteCell { heading: "Allergies", text: "nuts" }],
    },
    Entry { row: 3, names: "Luis", replies: "" },
  ]
}

test "unknown and repeated columns, and extra cells, are notes" {
  list = parse("Guests,Vegan?,Side,Meal,Meal\nAna,yes,bride,fish,soup,no nuts", ["side"])
  expect list.unknown_headings == ["Vegan?", "Meal"]
  expect list.entries[0].notes.map(cell => "{cell.heading}={cell.text}")
    == ["Vegan?=yes", "Meal=soup", "=no nuts"]
  expect list.entries[0].has_extra_cells
}

expect parse("Ana Ortega,2", []) fails Problem { .. }

test "\"none\" isn't a note, except under an unknown heading" {
  list = parse("Guests,Allergies,Notes,Nuts\nNa,None.,N/A,none", [])
  expect list.entries[0].names == "Na"
  expect list.entries[0].notes == [NoteCell { heading: "Nuts", text: "none" }]
}

test "a list with a heading that speaks of replies is never taken to have none" {
  heading = each("", "Are you ", "Number ")
    + each(
      "RSVP",
      "R.S.V.P.",
      "attending",
      "Attendance",
      "coming",
      "Reply",
      "responded",
      "Accepted",
    )
    + each("", "?", " (Y/N)", " status", " - ceremony")
  list = parse("Guests,{heading}\nSue Hill,no".bytes, []) catch e {
    expect e.message.contains(heading)
    expect parse("Guests,{heading}\nSue Hill,no".bytes, [heading]).entries[0].replies is none
    expect parse("Guests,{heading},RSVP\nSue Hill,,no".bytes, []).entries[0].replies == "no"
    return
  }

  expect list.entries[0].replies == "no"
}

test "the names are only read from a column if no other could hold them" (are_ignored: [Bool; 3]) {
  headings: List<Text> = [each("Household", "party"), each("Names", "Guest name"), "INVITEES"]
  var ignored = List<Text>(), kept = List<Text>()
  for at, heading in headings {
    if are_ignored[at] { ignored.push(heading) } else { kept.push(heading) }
  }

  // Each cell of the row repeats its heading.
  line = headings.join(",Notes,")
  list = parse("{line}\n{line}".bytes, ignored) catch e {
    expect kept.size != 1
    expect kept.all(heading => e.message.contains("\"{heading}\""))
    return
  }

  expect kept == [list.entries[0].names]
}
