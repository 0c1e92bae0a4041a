// The forms that src/special reads, from the row to the records.
import server/scenarios
import /src/guest_list { Entry }
import /src/main { unpacked }
import /src/party {
  CellPiece, Diners, Place, Portion, attendance_of, family, note_column, notes_of, party_of,
}
import /src/questions
import /src/samples

// --- "Sue no: nuts" ---

// The last is only known from the foods that rule out dishes.
table Avoided | text: Str {
  nuts        | "nuts"
  capital     | "EGGS"
  dish        | "fish"
  listed      | "milk, soya or kumquats"
  joined      | "pea nuts"
  red_meat    | "red meat"
  salmon      | "salmon"
}

// What the kitchen and the couple are told of a row, apart from how its notes are spelled.
fn outcome(entry: Entry) -> Text {
  party = party_of(entry)
  asked = questions.for_party(party, samples.sample_menu(), samples.sample_vocabulary())
  people = party.people.map(person => (copy person.label, person.status))
  "{people} {notes_of(entry)} {asked}".replace(":", "").replace(" ", "")
}

fn entry_with(cell: Str, place: Place) -> Entry {
  Entry {
    row: 2,
    names: if place == :in_names { "Ana Ortega {cell}" } else { family },
    replies: if place == :in_replies { copy cell } else { "" },
    meals: if place == :in_meals { cell } else { "4 fish" },
    notes: if place == :in_notes { note_column(cell) } else { [] },
  }
}

test "\"no:\" before a food means what \"no\" does, wherever it's written, and is kept as written" (
  before: List<CellPiece>,
  avoided: Avoided,
  after: List<CellPiece>,
) {
  start = before.map(piece => piece.text).join(" ")
  end = after.map(piece => piece.text).join(" ")
  plain = "{start} no {avoided.text} {end}"
  for no in ["no: ", "no : ", "no:"] {
    cell = "{start} {no}{avoided.text} {end}"
    for place in [Place.in_names, Place.in_replies, Place.in_meals, Place.in_notes] {
      expect outcome(entry_with(cell, place)) == outcome(entry_with(plain, place))
    }

    note = "Ana {no}{avoided.text}"
    expect party_of(entry_with(note, :in_replies)).notes.map(kept => kept.text) == [note]
  }
}

test "a colon in \"no: nuts\" doesn't take a seat away" with scenarios {
  expect unpacked([
    "Ana and Luis Ortega,2,Attending: no,,",
    "Eve Reed,1,Coming - yes,beef,",
    "Sam Lee,1,Attending (maybe),,",
    "Sue and Tom Hill,2,Sue no: nuts,2 fish,",
  ])[0] == "6 people, 3 attending, 1 note, 1 question"
  expect unpacked(["Sue and Tom Hill,2,Sue no: nuts,2 fish,"])[1..] == [
    "Sue Hill,,Sue,Hill,,adult,attending,Sea bass,Sue no: nuts,",
    "Tom Hill,,Tom,Hill,,adult,attending,Sea bass,,",
  ]
}

test "\"no:\" before anything else still declines" {
  expect attendance_of("Ana no:" + each(" abroad", " kumquats", "\nabroad", ""), "4 fish")[0]
    == "not coming"
}

test "a food after \"no\" and a dash or a bracket declines, and is queried" with scenarios {
  for reply in ["Sue no - nuts", "Sue no (nuts)"] {
    expect unpacked(["Sue Hill,1,{reply},,"])[0] == "1 person, 0 attending, 1 note, 1 question"
  }
}

// --- "Attending: no" ---

test "a reply after a label such as \"Attending:\" is that reply" with scenarios {
  expect unpacked([
    "Ana and Luis Ortega,2,Attending: no,,",
    "Eve Reed,1,Coming - yes,beef,",
    "Sam Lee,1,Attending (maybe),,",
  ])
    == [
      "4 people, 1 attending, 0 notes, 1 question",
      "Ana Ortega,,Ana,Ortega,,adult,not coming,,,",
      "Luis Ortega,,Luis,Ortega,,adult,not coming,,,",
      "Eve Reed,,Eve,Reed,,adult,attending,Roast beef,,",
      "Sam Lee,,Sam,Lee,,adult,awaiting reply,,,",
    ]
}

// --- "No (0)" ---

table NotYes | text: Str {
  no         | "No"
  declined   | "Declined"
  worded     | "can't make it"
  polite     | "No thanks"
  sorry      | "Sorry, not attending"
  thanks     | "no, thank you"
  everyone   | "we have cancelled"
  named      | "Ana, Luis and the kids can't come"
  labeled    | "Attending: no"
  maybe      | "Maybe"
  silent     | "No response"
  question   | "?"
  slashed    | "n/a"
}

table Zero | text: Str {
  round    | " (0)"
  square   | "[0]."
  dash     | " - 0"
  hyphen   | "-0"
  colon    | ": 0"
  equals   | " = zero"
  comma    | ", 0"
  times    | " x 0"
  bare     | " 0"
}

test "a refusal or a maybe is read the same with a 0 after it, which is no note" (
  reply: NotYes,
  zero: Zero,
  orders: List<(Diners, Portion)>,
) {
  meal_cell = orders.map(((diners, portion)) => "{diners.text} {portion}").join(", ")
  plain = party_of(Entry { row: 2, names: family, replies: copy reply.text, meals: meal_cell })
  party = party_of(Entry { ..plain.entry, replies: reply.text + zero.text })
  expect party.people.all(person => not person.is_attending())
  expect party.people == plain.people and party.has_unclear_replies == plain.has_unclear_replies
  expect party.notes.is_empty()
}

test "a refusal with a 0 isn't undone by other words beside it, which are kept" {
  (before, after) = each(("", " - away"), ("", ", Ana no nuts"), ("Ana no nuts, ", ""))
  cell = before + each("No", "Declined") + each(" (0)", " - 0") + after
  expect attendance_of(cell, "4 fish").all(reply => reply == "not coming")
  expect party_of(Entry { row: 2, names: family, replies: cell }).notes.size == 1
  expect attendance_of("", "Declined (0)").all(reply => reply == "not coming")
}

test "any other 0 in a reply counts what it's beside" {
  for cell in [
    "0 not coming",
    "4 attending, 0 declined",
    "Yes (4), No (0)",
    "Declined: 0, Attending: 4",
    "yes, declined 0",
  ] {
    expect attendance_of(cell, "").all(reply => reply == "attending")
  }

  for cell in ["Yes (0)", "yes - 0", "Luis can't come, 0", "No (4), Maybe (0)", "no, 0 fish"] {
    expect attendance_of(cell, "4 fish").all(reply => reply == "not coming")
  }
}

test "a refusal or a maybe with a head count of 0 isn't cooked for" with scenarios {
  lines = unpacked([
    "Ana and Luis Ortega,,No (0),,",
    "Sue and Tom Hill,,Declined - 0,2 fish,",
    "Eve Reed,,Not attending (0),,",
    "Sam Lee,,Pending (0),,",
    `Jo and Wei Cho,,"2 attending, 0 declined",2 beef,`,
    "Omar and Priya Shah,,Yes (2),2 fish,",
  ])
  expect lines[..7] == [
    "10 people, 4 attending, 0 notes, 2 questions",
    "Ana Ortega,,Ana,Ortega,,adult,not coming,,,",
    "Luis Ortega,,Luis,Ortega,,adult,not coming,,,",
    "Sue Hill,,Sue,Hill,,adult,not coming,,,",
    "Tom Hill,,Tom,Hill,,adult,not coming,,,",
    "Eve Reed,,Eve,Reed,,adult,not coming,,,",
    "Sam Lee,,Sam,Lee,,adult,awaiting reply,,,",
  ]
}
