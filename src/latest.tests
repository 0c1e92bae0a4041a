import ./guest_list
import ./samples

fn parties_of(rows: [Str]) -> List<Party> {
  file = "Guests,Party size,RSVP,Meals,Notes,Table,Allergies\n" + rows.join("\n")
  list = guest_list.parse(file.bytes, [], has_plan: true) catch e { panic("{e.message}") }
  unpack_all(
    list.entries,
    samples.sample_titles(),
    samples.sample_vocabulary(),
    samples.sample_plan(),
  )
}

// Gives each note of the one household on these rows, and the positions of its owners.
fn notes_of(rows: [Str]) -> List<Text> {
  [only] = parties_of(rows) else panic("the rows are of one household")
  only.notes.map(note => "{note.text} {note.owners}")
}

test "a household is as its last row says, even where that's blank" {
  parties = parties_of(["Sue Hill and kids,4,yes,4 fish,,Top", "Tom Reed", "SUE HILL and kids"])
  expect parties.map(each => each.entry.row) == [3, 4]
  expect parties[1].stated_size is none
  expect parties[1].people.size == 3 and parties[1].people[0].label == "SUE HILL"
  expect parties[1].people.all(person => person.status == :awaiting and person.table is none)
}

test "a note in any cell of a replaced row is kept" {
  earlier = `Ana and Luis Ortega,2 (1 vegan),"yes, Luis no eggs","2 fish, Ana no nuts",`
    + `one coeliac,"4, Ana halal",Luis no soya,Okra`
  expect notes_of([earlier, "Ana and Luis Ortega,2,no,,Luis diabetic"]) == [
    "Luis diabetic [1]",
    "Luis no eggs [1]",
    "Ana no nuts [0]",
    "one coeliac []",
    "Allergies: Luis no soya [1]",
    "Okra []",
    "Table: 4, Ana halal []",
    "Party size: 2 (1 vegan) []",
  ]
}

test "the notes of every earlier row are kept, and only for their own household" {
  parties = parties_of([
    "Sue Hill,,,,no nuts",
    "Tom Reed,,,,halal",
    "Sue Hill,,,,no eggs",
    "Sue Hill",
    "Tom Reed",
    "Eve Lee",
  ])
  expect parties.map(each => each.notes.map(note => note.text).join(", "))
    == ["no nuts, no eggs", "halal", ""]
}

test "a note that's repeated is shown once" {
  expect notes_of(["Sue Hill,,,no nuts", "Sue Hill,,,,NO NUTS", "Sue Hill,,,,No nuts"])
    == ["No nuts [0]"]
  expect notes_of(["Sue (vegan) and Tom Hill", "SUE (VEGAN) AND TOM HILL"]) == ["VEGAN [0]"]
}

test "a note isn't taken for a repeat if it has other owners, or rules out more" {
  expect notes_of(["Sue (vegan) and Tom Hill,,,,vegan", "Sue (vegan) and Tom Hill"])
    == ["vegan [0]", "vegan []"]
  parties = parties_of(["Sue Hill,,,,vegetarian", "Sue Hill,,,vegetarian"])
  expect parties[0].notes.map(note => note.request) == ["", "vegetarian"]
}

test "a note's owners are found among the last row's people" {
  expect notes_of(["Sue Hill and kids,3,,,kids no nuts; Sue vegan", "Sue Hill and kids,4"])
    == ["kids no nuts [1, 2, 3]", "Sue vegan [0]"]
  expect notes_of(["Sue Hill and kids,5,,,kids no nuts", "Sue Hill and kids,2"])
    == ["kids no nuts []"]
  expect notes_of(["Sue Hill and kids,5,,,kids no nuts", "Sue Hill and kids,3"])
    == ["kids no nuts [1, 2]"]

  // In a party of three, Jane comes after Mr and Mrs John.
  smiths = "Mr and Mrs John and Jane Smith"
  expect notes_of(["{smiths},2,,,Jane no nuts", "{smiths},3"]) == ["Jane no nuts [2]"]
  expect notes_of(["{smiths},3,,,Jane no nuts", "{smiths},2"]) == ["Jane no nuts [1]"]
}

test "a note whose owner is no longer clear is flagged on the party" {
  expect notes_of(["The Lee family,1,,,no nuts", "The Lee family,3"]) == ["no nuts []"]
  expect notes_of(["Sue Hill and kids,2,,,child no nuts", "Sue Hill and kids,3"])
    == ["child no nuts []"]
}

test "a note isn't lost when other capitals make a name of it" {
  expect notes_of(["Sue Hill okra", "Sue Hill Okra"]) == ["Sue Hill okra []"]
}

test "an order or a table for someone who is gone doesn't become a note" {
  expect notes_of(["Sue Hill and kids,2,yes,child fish,,child 7", "Sue Hill and kids,3"]).is_empty()
}

test "an earlier reply that wasn't understood is a note, and holds nobody back" {
  rows = ["Sue Hill,1,sadly not", "Sue Hill,1,,fish"]
  expect notes_of(rows) == ["sadly not [0]"]
  expect parties_of(rows)[0].people[0].is_attending()
}
