// One record for each person, for the place cards.
import csv
import ./chart { Group }
import ./names { Name }
import ./party { Party, Status }

// `row` is the row of the couple's list that the person came from. `notes` are their own, and
// `party_notes` are those with no clear owner.
pub data Record {
  row: Int,
  card: Text,
  title: Text,
  first_name: Text,
  surname: Text,
  suffix: Text,
  kind: Text,
  reply: Text,
  meal: Text,
  notes: Text,
  party_notes: Text,
  table: Text = "",
}

Record is csv.Csv {
  row as "Row",
  card as "Card",
  title as "Title",
  first_name as "First name",
  surname as "Surname",
  suffix as "Suffix",
  kind as "Kind",
  reply as "Reply",
  meal as "Meal",
  notes as "Notes",
  party_notes as "Flagged on party",
  table as "Table"
}

// These are in the order of the columns. `write_record` can't leave out the last one.
fn Record.cells(self) -> List<Text> {
  [
    "{@row}",
    @card,
    @title,
    @first_name,
    @surname,
    @suffix,
    @kind,
    @reply,
    @meal,
    @notes,
    @party_notes,
    @table,
  ]
}

fn record_of(party: Party, at: Size) -> Record {
  // An unnamed guest is given no name.
  claim if party.people[at].name is none {
    result.title == "" and result.first_name == "" and result.surname == "" and result.suffix == ""
  }

  // It shows the person's own dish, and only someone attending has one.
  claim match party.people[at].status {
    :attending(some(dish)) => result.reply == "attending" and result.meal == dish.name
    :attending(none) => result.reply == "attending" and result.meal == "UNDECIDED"
    :declined => result.reply == "not coming" and result.meal == ""
    :awaiting => result.reply == "awaiting reply" and result.meal == ""
  }

  claim result.table == (party.people[at].table?.name else "")

  // It has the notes that they own, and those that nobody does.
  claim result.notes == joined(own_notes(party, at))
  claim result.party_notes == joined(flagged_notes(party))
  claim every note in party.notes {
    if note.owners.has(at) { result.notes.contains(note.text) }
  }

  claim every note in party.notes {
    if note.owners.is_empty() { result.party_notes.contains(note.text) }
  }

  person = party.people[at]
  name = person.name else Name {}
  Record {
    row: party.entry.row,
    card: person.label,
    title: name.title,
    first_name: name.given,
    surname: name.surname,
    suffix: name.suffix,
    kind: person.role.name,
    reply: reply_text(person.status),
    meal: if person.status is :attending(dish) { dish?.name else "UNDECIDED" } else { "" },
    notes: joined(own_notes(party, at)),
    party_notes: joined(flagged_notes(party)),
    table: person.table?.name else "",
  }
}

fn own_notes(party: Party, person: Size) -> List<Text> {
  claim every note in party.notes {
    if note.owners.has(person) { result.has(note.text) }
  }

  party.notes.filter(note => note.owners.has(person)).map(note => note.text)
}

fn flagged_notes(party: Party) -> List<Text> {
  claim every note in party.notes {
    if note.owners.is_empty() { result.has(note.text) }
  }

  party.notes.filter(note => note.is_flagged()).map(note => note.text)
}

pub table reply_text(status: Status) -> Str {
  :attending(_) => "attending"
  :declined     => "not coming"
  :awaiting     => "awaiting reply"
}

fn joined(notes: [Text]) -> Text {
  claim every note in notes { result.contains(note) }

  notes.join(" | ")
}

pub fn for_everyone(party: Party) -> List<Record> {
  // Each person has one record.
  claim result.size == party.people.size
  claim every at in 0..result.size { result[at] == record_of(party, at) }

  // Every note is on the record of each of its owners, or else on everyone's.
  claim every note in party.notes {
    if note.owners.is_empty() {
      every record in result { record.party_notes.contains(note.text) }
    } else {
      every owner in note.owners {
        owner < result.size and result[owner].notes.contains(note.text)
      }
    }
  }

  List.filled_by(party.people.size, at => record_of(party, at))
}

pub fn place_cards(party: Party) -> List<Record> {
  // Everyone who is attending has a card, named or not, and there are no others.
  claim every at, person in party.people {
    if person.status is :attending(_) { result.has(record_of(party, at)) }
  }

  claim result.size == party.people.count(person => person.status is :attending(_))

  var cards = List<Record>()
  for at, person in party.people {
    if person.is_attending() { cards.push(record_of(party, at)) }
  }

  cards
}

pub fn cards_by_table(groups: [Group]) -> List<Record> {
  // Everyone in the groups who is attending has a card, and there are no others.
  claim every group in groups {
    every guest in group.guests {
      if guest.person().status is :attending(_) { result.has(record_of(guest.party, guest.at)) }
    }
  }

  claim result.size
    == groups.sum(group => group.guests.count(guest => guest.person().status is :attending(_)))

  var cards = List<Record>()
  for group in groups {
    for guest in group.guests {
      if guest.person().is_attending() { cards.push(record_of(guest.party, guest.at)) }
    }
  }

  cards
}

// Starts with a byte-order mark, which Excel needs to show accents.
pub fn to_csv(records: [Record], has_tables: Bool = false) -> Text {
  columns = csv.column_names<Record>().filter(name => has_tables or name != "Table")

  // As words, a table such as "01" would be printed with an apostrophe before it.
  formats: List<csv.ColumnFormat> =
    columns.map(name => if name is "Row" | "Table" { :general } else { :words })
  var sheet = csv.Writer.for_people(',', formats)
  sheet.write_row(columns)
  for record in records { sheet.write_row(record.cells()[..columns.size]) }
  "\u{feff}" + sheet.take_text()
}
