import ./guest_list
import ./questions
import ./samples

fn parties_of(rows: [Str]) -> List<Party> {
  file = "Guests,Party size,RSVP,Meals,Notes,Table,Allergies\n" + rows.join("\n")
  list = guest_list.parse(file.bytes, [], has_plan: true) catch e { panic("{e.message}") }
  unpack_all(
    list.entries,
    samples.sample_titles(),
    samples.sample_vocabulary(),
    samples.sample_plan(),
  )
}

// Gives each note of the one household on these rows, and the positions of its owners.
fn notes_of(rows: [Str]) -> List<Text> {
  [only] = parties_of(rows) else panic("the rows are of one household")
  only.notes.map(note => "{note.text} {note.owners}")
}

test "a household is as its last row says, even where that's blank" {
  parties = parties_of(["Sue Hill and kids,4,yes,4 fish,,Top", "Tom Reed", "SUE HILL and kids"])
  expect parties.map(each => each.entry.row) == [3, 4]
  expect parties[1].stated_size is none
  expect parties[1].people.size == 3 and parties[1].people[0].label == "SUE HILL"
  expect parties[1].people.all(person => person.status == :awaiting and person.table is none)
}

test "a note in any cell of a replaced row is kept" {
  earlier = `Ana and Luis Ortega,2 (1 vegan),"yes, Luis no eggs","2 fish, Ana no nuts",`
    + `one coeliac,"4, Ana halal",Luis no soya,Okra`
  expect notes_of([earlier, "Ana and Luis Ortega,2,no,,Luis diabetic"]) == [
    "Luis diabetic [1]",
    "Luis no eggs [1]",
    "Ana no nuts [0]",
    "one coeliac []",
    "Allergies: Luis no soya [1]",
    "Okra []",
    "Table: 4, Ana halal []",
    "Party size: 2 (1 vegan) []",
  ]
}

test "the notes of every earlier row are kept, and only for their own household" {
  parties = parties_of([
    "Sue Hill,,,,no nuts",
    "Tom Reed,,,,halal",
    "Sue Hill,,,,no eggs",
    "Sue Hill",
    "Tom Reed",
    "Eve Lee",
  ])
  expect parties.map(each => each.notes.map(note => note.text).join(", "))
    == ["no nuts, no eggs", "halal", ""]
}

test "a note that's repeated is shown once" {
  expect notes_of(["Sue Hill,,,no nuts", "Sue Hill,,,,NO NUTS", "Sue Hill,,,,No nuts"])
    == ["No nuts [0]"]
  expect notes_of(["Sue (vegan) and Tom Hill", "SUE (VEGAN) AND TOM HILL"]) == ["VEGAN [0]"]
}

test "a note isn't taken for a repeat if it has other owners, or rules out more" {
  expect notes_of(["Sue (vegan) and Tom Hill,,,,vegan", "Sue (vegan) and Tom Hill"])
    == ["vegan [0]", "vegan []"]
  parties = parties_of(["Sue Hill,,,,vegetarian", "Sue Hill,,,vegetarian"])
  expect parties[0].notes.map(note => note.request) == ["", "vegetarian"]
}

test "a note's owners are found among the last row's people" {
  expect notes_of(["Sue Hill and kids,3,,,kids no nuts; Sue vegan", "Sue Hill and kids,4"])
    == ["kids no nuts [1, 2, 3]", "Sue vegan [0]"]
  expect notes_of(["Sue Hill and kids,5,,,kids no nuts", "Sue Hill and kids,2"])
    == ["kids no nuts []"]
  expect notes_of(["Sue Hill and kids,5,,,kids no nuts", "Sue Hill and kids,3"])
    == ["kids no nuts [1, 2]"]

  // In a party of three, Jane comes after Mr and Mrs John.
  smiths = "Mr and Mrs John and Jane Smith"
  expect notes_of(["{smiths},2,,,Jane no nuts", "{smiths},3"]) == ["Jane no nuts [2]"]
  expect notes_of(["{smiths},3,,,Jane no nuts", "{smiths},2"]) == ["Jane no nuts [1]"]
}

test "a note whose owner is no longer clear is flagged on the party" {
  expect notes_of(["The Lee family,1,,,no nuts", "The Lee family,3"]) == ["no nuts []"]
  expect notes_of(["Sue Hill and kids,2,,,child no nuts", "Sue Hill and kids,3"])
    == ["child no nuts []"]
}

test "a note isn't lost when other capitals make a name of it" {
  expect notes_of(["Sue Hill okra", "Sue Hill Okra"]) == ["Sue Hill okra []"]
}

test "an order or a table for someone who is gone doesn't become a note" {
  expect notes_of(["Sue Hill and kids,2,yes,child fish,,child 7", "Sue Hill and kids,3"]).is_empty()
}

test "an earlier reply that wasn't understood is a note, and holds nobody back" {
  rows = ["Sue Hill,1,sadly not", "Sue Hill,1,,fish"]
  expect notes_of(rows) == ["sadly not [0]"]
  expect parties_of(rows)[0].people[0].is_attending()
}

// Returns the positions of those in the one household whose dishes are queried.
fn queried(rows: [Str]) -> List<Size> {
  [only] = parties_of(rows) else panic("the rows are of one household")
  questions.for_party(only, samples.sample_menu(), samples.sample_vocabulary())
    .filter_map(question => if question is :clash(at, _) { at } else { none })
}

// `again` is the same order in other words.
table ByDiet | text: Str                      | again: Str {
  named      | "Ana vegetarian"               | "veggie for Ana"
  trailing   | "veg (Luis)"                   | "LUIS VEG"
  counted    | "1 vegetarian"                 | "one veggie"
  bare       | "veggie"                       | "Vegetarian."
  requested  | "Ana vegetarian (no nuts)"     | "Ana vegetarian"
  joined     | "Ana vegetarian and Luis fish" | "Ana vegetarian and Luis beef"
}

table NewOrder | text: Str {
  nothing      | ""
  beef         | "3 beef"
  fish         | "fish each"
  mixed        | "all beef; Luis fish"
  by_name      | "Ana fish; Mia beef"
}

const trio = "Ana and Luis and Mia Ortega"

test "a replaced order by diet is queried just as it would be in a column of notes" (
  order: ByDiet,
  later: List<NewOrder>,
  last: NewOrder,
) {
  rest = (later + [last]).map(each => "{trio},,yes,{each.text}")
  first = each("{trio},,yes,{order.text}", "{trio},,yes; {order.text}")
  expect queried([first] + rest) == queried(["{trio},,yes,,{order.text}"] + rest)
}

test "an order by diet that the last row repeats, in any words, rules out no dish" (order: ByDiet) {
  last = "{trio},,yes,all beef; {each(order.text, order.again)}"
  expect queried(["{trio},,yes,{order.text}", "{trio},,yes,3 fish", last]).is_empty()
}

test "an order by diet isn't repeated by someone else's, or by a row that's replaced too" {
  first = "{trio},,yes,Ana vegetarian"
  expect queried([first, "{trio},,yes,all beef; Luis vegetarian"]) == [0]
  expect queried([first, first, "{trio},,yes,3 beef"]) == [0]
}

test "a replaced order that isn't by diet doesn't rule out its own dish" {
  expect queried(["{trio},,yes,Luis fish (no sauce)", "{trio},,yes,3 fish"]).is_empty()
}
