// Turns one row of the guest list into a party of people.
import ./groups { Role }
import ./guest_list { Entry }
import ./household { Guest }
import ./mentions { Directory }
import ./names { Name }
import ./notes { Note }
import ./titles { Titles }
import ./words { Count }

// `label` is what the place card says. For someone unnamed, it's a description such as "Guest of
// Sue Hill".
pub data Person { name: Name?, role: Role, label: Text }

// `written` is the cell of names.
pub data Party { row: Int, written: Text, people: List<Person>, notes: List<Note> }

pub fn unpack(entry: Entry, titles: Titles) -> Party {
  found = household.read(entry.names, read_size(entry.size), titles)
  labels = label_guests(found.guests, entry.names)
  var people = List<Person>()
  for at, guest in found.guests {
    people.push(Person { name: guest.name, role: guest.role, label: labels[at] })
  }

  directory = Directory(found.guests, labels)
  all_notes = found.remarks.map(remark => remark_note(remark)) + column_notes(entry, directory)
  Party { row: entry.row, written: entry.names, people, notes: all_notes }
}

fn remark_note(remark: household.Remark) -> Note {
  owners: List<Size> = if remark.guest is some(guest) { [guest] } else { [] }
  Note(words.quote(remark.words), owners)
}

fn column_notes(entry: Entry, directory: Directory) -> List<Note> {
  var found = List<Note>()
  for cell in entry.notes {
    for note in notes.read(cell.text, directory) {
      found.push(Note {
        ..note,
        text: if cell.heading == "" { note.text } else { "{cell.heading}: {note.text}" },
      })
    }
  }

  // A size such as "2 (1 vegan)" isn't a number.
  if entry.size != "" and read_size(entry.size) is none {
    found.push(Note { ..Note("Party size: {entry.size}"), is_unread: true })
  }

  found
}

fn read_size(cell: Str) -> Count? {
  [word] = words.split(cell) else return none
  word.count()
}

// Unnamed guests who would have the same label are numbered.
fn label_guests(guests: [Guest], written: Str) -> List<Text> {
  var totals = Map<(Text, Text), Int>(), seen = Map<(Text, Text), Int>()
  descriptions = List.filled_by(guests.size, at => describe(guests, at, written))
  for description in descriptions { totals.increment(description) }

  List.filled_by(guests.size, at => {
    if guests[at].name is some(name) { return name.printed() }
    (noun, host) = descriptions[at]
    seen.increment(descriptions[at])
    if totals[descriptions[at]] == 1 {
      "{noun} {host}"
    } else {
      "{noun} {seen[descriptions[at]]} {host}"
    }
  })
}

// Returns the two halves of a label such as "Guest" "of Sue Hill". A companion belongs to the name
// before them, and anyone else to the first name in the party.
fn describe(guests: [Guest], at: Size, written: Str) -> (Text, Text) {
  role = guests[at].role
  if role == :companion
      and guests[..at].last_where(guest => guest.name is not none)?.name is some(host) {
    return (role.noun, "of {host.printed()}")
  }

  host =
    guests.first_where(guest => guest.name is not none)?.name else return (role.noun, "({written})")
  (role.noun, "with {host.printed()}")
}
