import ./samples

fn shown(text: Str, names: Str = "Ana and Luis Ortega") -> Text {
  read(text, samples.directory_of(names)).map(note => "{note.text} {note.owners}").join(" | ")
}

expect shown("Ana no nuts; Luis: kumquats, one vegan")
  == "Ana no nuts [0] | Luis: kumquats [1] | one vegan []"

test "a list of foods stays with its owner" {
  expect shown("Ana no nuts, eggs or fish") == "Ana no nuts, eggs or fish [0]"
  expect shown("no nuts, kumquats", "Sue Hill") == "no nuts, kumquats [0]"
}

test "anything else that follows a note is flagged, along with what it may refer to" {
  expect shown("Ana is vegan, Luis too") == "Ana is vegan, Luis too []"
  expect shown("Ana no nuts, kumquats") == "Ana no nuts, kumquats []"
  expect shown("no nuts, eggs for Luis") == "no nuts, eggs for Luis []"
  expect shown("Ana no nuts, vegan") == "Ana no nuts [0] | vegan []"
  expect shown("vegan\nAna\nno nuts\nLuis") == "vegan; Ana [] | no nuts; Luis []"
}

test "a list of foods doesn't stay with its owner if it may go on to someone else's" {
  (names, rest) = each(("Ana and Honey Lee", "Honey"), ("Ana Lee and Sue Lamb", "lamb"))
  cell = "Ana no eggs, {rest} " + each("nuts", "milk or fish")
  expect shown(cell, names) == "{cell} []"
  expect shown("Ana no eggs, {rest} or nuts", names) == "Ana no eggs, {rest} or nuts [0]"
}
