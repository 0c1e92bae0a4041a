import ./samples

fn party_of(entry: Entry) -> Party { unpack(entry, samples.sample_titles()) }

fn labels(names: Str, size: Str = "") -> Text {
  party_of(Entry { row: 2, names, size }).people.map(person => person.label).join(", ")
}

expect labels("Ana and Luis Ortega plus two kids")
  == "Ana Ortega, Luis Ortega, Child 1 with Ana Ortega, Child 2 with Ana Ortega"

expect labels("Sue Hill +1, Tom Lee +1") == "Sue Hill, Guest of Sue Hill, Tom Lee, Guest of Tom Lee"
expect labels("The Lees", "two") == "Family member 1 (The Lees), Family member 2 (The Lees)"
