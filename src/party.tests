// These tests unpack a whole row. Each rule's own are in rules/, and share the helpers here.
import ./guest_list { NoteCell }
import ./letter
import ./records
import ./samples { sea_bass }

// --- Helpers ---

pub fn party_of(entry: Entry) -> Party {
  unpack(entry, samples.sample_titles(), samples.sample_vocabulary())
}

// A row's columns of notes, if it has just the one.
pub fn note_column(text: Str) -> List<NoteCell> { [NoteCell { text }] }

pub fn notes_of(entry: Entry) -> List<Text> {
  party_of(entry).notes.map(note => "{note.text} {note.owners}")
}

// Generated rows are made of these, in any order, so most are nonsense that nearly parses.
pub table NamePiece | text: Str {
  ana               | "Ana"
  luis              | "Luis Ortega"
  mr                | "Mr"
  mrs               | "Mrs"
  drs               | "Drs"
  junior            | "Jr."
  link              | "and"
  comma             | ","
  colon             | ":"
  guest             | "+1"
  two               | "two"
  kids              | "kids"
  baby              | "baby"
  the               | "the"
  family            | "family"
  possessive        | "Ana's"
  mother            | "mother"
  open              | "("
  close             | ")"
}

pub table CellPiece | text: Str {
  ana               | "Ana"
  luis              | "Luis"
  kids              | "kids"
  all               | "all"
  fish              | "fish"
  beef              | "beef"
  small             | "child's meal"
  one               | "1"
  two               | "two"
  yes               | "yes"
  no                | "no"
  nuts              | "nuts"
  only              | "only"
  link              | "and"
  to                | "for"
  comma             | ","
  dash              | "-"
  open              | "("
  close             | ")"
}

pub type Place = in_names | in_size | in_replies | in_meals | in_notes

pub const family = "Ana and Luis Ortega plus two kids"

pub fn with_note(pieces: [Text], position: u8, note: Str) -> Text {
  var all = copy pieces
  all.insert(position % (pieces.size + 1), note)
  all.join(" ")
}

pub type Portion = fish | beef | child

pub table Diners | text: Str  | size: Int {
  one            | "1"        | 1
  two            | "2"        | 2
  ana            | "Ana"      | 1
  luis           | "Luis"     | 1
  kids           | "the kids" | 2
}

pub fn attendance_of(reply_cell: Str, meal_cell: Str) -> List<Text> {
  party = party_of(Entry { row: 2, names: family, replies: copy reply_cell, meals: meal_cell })
  party.people.map(person => copy records.reply_text(person.status))
}

// --- Tests ---

test "replies and meals reach each person" {
  party = party_of(Entry {
    row: 2,
    names: "Ana, Luis, Mia and Leo Ortega",
    replies: "yes, Mia no, Leo maybe",
    meals: "Ana fish, Luis no nuts",
  })

  expect party.people.map(person => person.status)
    == [:attending(sea_bass), :attending(none), :declined, :awaiting]
  expect party.notes == [Note("Luis no nuts", [1])]
}

data Card { has_declined: Bool, wants_fish: Bool, avoids_nuts: Bool, is_name_last: Bool }

test "a row that names everyone reads back as it was meant" (cards: [Card; 3]) {
  first_names = ["Ana", "Luis", "Mia"]
  var reply_cell = "yes", meal_cell = ""
  for at, card in cards {
    who = first_names[at]
    dish = if card.wants_fish { "fish" } else { "beef" }
    if card.has_declined { reply_cell.add(", {who} can't come") }
    meal_cell.add(if card.is_name_last { "{dish} for {who}, " } else { "{who} {dish}, " })
    if card.avoids_nuts {
      meal_cell.add(if card.is_name_last { "no nuts for {who}, " } else { "{who} no nuts, " })
    }
  }

  party = party_of(Entry {
    row: 2,
    names: "Ana, Luis and Mia Ortega",
    replies: reply_cell,
    meals: meal_cell,
  })

  for at, record in records.for_everyone(party) {
    card = cards[at]
    expect record.card == "{first_names[at]} Ortega"
    expect record.meal
      == if card.has_declined { "" } else if card.wants_fish { "Sea bass" } else { "Roast beef" }
    expect record.notes.contains("no nuts") == card.avoids_nuts
    expect record.party_notes == ""
  }
}

test "any row can be unpacked and queried" (
  names: List<NamePiece>,
  replies_said: List<CellPiece>,
  meals_said: List<CellPiece>,
  noise: Text,
) {
  party = party_of(Entry {
    row: 2,
    names: names.map(piece => piece.text).join(" ") + noise,
    replies: replies_said.map(piece => piece.text).join(" "),
    meals: meals_said.map(piece => piece.text).join(" ") + noise,
  })

  _ = letter.write([party], samples.sample_menu(), samples.sample_vocabulary())
  expect party.notes.all(note => note.owners.all(owner => owner < party.people.size))
  expect meals.total(party.unplaced)
    <= party.people.count(person => person.status is :attending(none))
}
