// One record for each person, for the place cards.
import csv
import ./names { Name }
import ./notes { Note }
import ./party { Party, Person }

// `row` is the row of the couple's list that the person came from. `notes` are their own, and
// `party_notes` are those with no clear owner.
pub data Record {
  row: Int,
  card: Text,
  title: Text,
  first_name: Text,
  surname: Text,
  suffix: Text,
  kind: Text,
  notes: Text,
  party_notes: Text,
}

Record is csv.Csv {
  row as "Row",
  card as "Card",
  title as "Title",
  first_name as "First name",
  surname as "Surname",
  suffix as "Suffix",
  kind as "Kind",
  notes as "Notes",
  party_notes as "Flagged on party"
}

fn record_of(party: Party, at: Size) -> Record {
  person = party.people[at]
  name = person.name else Name {}
  Record {
    row: party.row,
    card: person.label,
    title: name.title,
    first_name: name.given,
    surname: name.surname,
    suffix: name.suffix,
    kind: person.role.name,
    notes: joined(party.notes.filter(note => not note.is_flagged() and note.applies_to(at))),
    party_notes: joined(party.notes.filter(note => note.is_flagged())),
  }
}

fn joined(notes: [Note]) -> Text { notes.map(note => note.text).join(" | ") }

pub fn for_party(party: Party) -> List<Record> {
  List.filled_by(party.people.size, at => record_of(party, at))
}

// Starts with a byte-order mark, which Excel needs to show accents.
pub fn to_csv(records: [Record]) -> Text {
  var sheet = csv.Writer.for_people(',')
  sheet.write_header<Record>()
  for record in records {
    sheet.write_record(record) catch e { panic("a record has only text and whole numbers: {e}") }
  }

  "\u{feff}" + sheet.take_text()
}
