import ./samples

fn party_of(entry: Entry) -> Party {
  unpack(entry, samples.sample_titles(), samples.sample_vocabulary())
}

fn labels(names: Str, size: Str = "") -> Text {
  party_of(Entry { row: 2, names, size }).people.map(person => person.label).join(", ")
}

expect labels("Ana and Luis Ortega plus two kids")
  == "Ana Ortega, Luis Ortega, Child 1 with Ana Ortega, Child 2 with Ana Ortega"

expect labels("Sue Hill +1, Tom Lee +1") == "Sue Hill, Guest of Sue Hill, Tom Lee, Guest of Tom Lee"
expect labels("The Lees", "two") == "Family member 1 (The Lees), Family member 2 (The Lees)"

fn notes_of(entry: Entry) -> List<Text> {
  party_of(entry).notes.map(note => "{note.text} {note.owners}")
}

test "notes are gathered from the names, the size and each column of notes" {
  cells: List<guest_list.NoteCell> = [
    guest_list.NoteCell { heading: "Allergies", text: "Luis eggs" },
    guest_list.NoteCell { text: "no pork" },
  ]
  expect notes_of(Entry {
    row: 2,
    names: "Ana (vegan) and Luis Ortega",
    size: "2 (1 GF)",
    notes: cells,
  }) == ["vegan [0]", "Allergies: Luis eggs [1]", "no pork []", "Party size: 2 (1 GF) []"]
}

test "replies and meals reach each person" {
  party = party_of(Entry {
    row: 2,
    names: "Ana, Luis, Mia and Leo Ortega",
    replies: "yes, Mia no, Leo maybe",
    meals: "Ana fish, Luis no nuts",
  })

  expect party.people.map(person => person.status)
    == [:attending(samples.sample_menu().dishes[0]), :attending(none), :declined, :awaiting]
  expect party.notes == [Note("Luis no nuts", [1])]
}
