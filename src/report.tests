// Checks the rules of NOTES.md on the text of the four files, for generated lists.
import csv
import ./guest_list { NoteCell }
import ./samples

table Names | text: Str                             | seats: Int | unnamed: Int {
  nobody    | ""                                    | 0          | 0
  alone     | "Ana Ortega"                          | 1          | 0
  couple    | "Ana and Luis Ortega"                 | 2          | 0
  plus_one  | "Ana Ortega +1"                       | 2          | 1
  kids      | "Ana and Luis Ortega plus two kids"   | 4          | 2
  ages      | "Ana and Luis Ortega, Mia (7)"        | 3          | 0
  surnames  | "Ana Ruiz and Luis Ortega and a baby" | 3          | 1
  family    | "The Ortega family of 3"              | 3          | 3
}

table Answer | text: Str              | may_attend: Bool {
  blank      | ""                     | true
  yes        | "yes"                  | true
  partly     | "yes, Luis can't come" | true
  counted    | "2 attending"          | true
  no         | "Regrets"              | false
  cancelled  | "cancelled"            | false
  unknown    | "sadly not"            | false
  excused    | "too pregnant to fly"  | false
  dietary    | "Ana no nuts, away"    | false
}

table Orders | text: Str                 | fish: Int | beef: Int | small: Int {
  nothing    | ""                        | 0         | 0         | 0
  counted    | "2 fish"                  | 2         | 0         | 0
  mixed      | "1 fish, 1 beef"          | 1         | 1         | 0
  named      | "beef for Ana"            | 0         | 1         | 0
  family     | "two beef, one kids meal" | 0         | 2         | 1
  avoided    | "Ana no fish"             | 0         | 0         | 0
}

// Some of these are awkward in a CSV file.
table Need  | text: Str                | is_ownerless: Bool {
  owned     | "Ana allergic to sesame" | false
  ownerless | "one of us is coeliac"   | true
  listed    | "no eggs, milk or soya"  | true
  quoted    | `"strictly" halal`       | true
  formula   | "@bar kosher wine"       | true
  unknown   | "Crème Brûlée"           | true
}

type Stated = Int where 0 <= it <= 5
data Line { names: Names, size: Stated?, answer: Answer, orders: Orders, need: Need? }
type Lines = List<Line> where it.size <= 6

fn entry_of(line: Line, row: Int) -> Entry {
  Entry {
    row,
    names: line.names.text,
    size: line.size.map(size => "{size}") else "",
    replies: copy line.answer.text,
    meals: line.orders.text,
    notes: if line.need is some(need) { [NoteCell { text: need.text }] } else { [] },
  }
}

fn Report.file(self, name: Str) -> Text {
  output = @outputs.first_where(each => each.name == name) else panic("there's no {name}")
  output.contents.trim_prefix("\u{feff}")
}

fn Report.records(self, name: Str) -> List<records.Record> {
  csv.decode<records.Record>(@file(name), ',', csv.RecordOptions {
    allow_missing: ["Table"],  // as it is with no plan
    unescape_formulas: true,
  }) catch e {
    panic("{e}")
  }
}

// Returns the lines that are indented under each heading for this row, each after its heading.
fn under_row(text: Str, row: Int) -> List<Text> {
  var found = List<Text>(), heading = ""
  for line in text.lines() {
    if not line.starts_with(" ") {
      heading = line
    } else if heading.starts_with("Row {row},") or heading.starts_with("Row {row}:") {
      found.push(heading + line)
    }
  }

  found
}

fn check_row(made: Report, line: Line, row: Int) {
  people = made.records("people.csv").filter(record => record.row == row)
  asked = under_row(made.file("questions.txt"), row)

  // Rules 1 and 2
  if line.need is some(need) {
    listed = under_row(made.file("kitchen.txt"), row).filter(each => each.ends_with(need.text))
    expect listed.size == 1
    expect people.is_empty()
      or people.any(record => (record.notes + record.party_notes).contains(need.text))
    if need.is_ownerless and people.size != 1 {
      expect listed[0].contains("WHOLE PARTY")
      expect people.all(
        record => record.party_notes.contains(need.text) and listed[0].contains(record.card)
      )
      expect asked.any(question => question.contains(need.text))
    } else if line.names.text.starts_with("Ana") {
      expect people[0].notes.contains(need.text) and not listed[0].contains("WHOLE PARTY")
    }
  }

  // Rule 3
  expect people.size == line.names.seats
  expect people.count(record => record.first_name + record.surname == "") == line.names.unnamed

  // Rule 5
  expect people.count(record => record.meal == "Sea bass") <= line.orders.fish
  expect people.count(record => record.meal == "Roast beef") <= line.orders.beef
  expect people.count(record => record.meal == "Child's meal") <= line.orders.small
  expect people.all(record => record.meal != "Mushroom risotto")

  // Rule 6
  remaining = people.count(record => record.reply != "not coming")
  expect asked.any(question => question.contains("The party size is"))
    == (line.size is some(size) and size != people.size and size != remaining)

  // Rule 7
  expect line.answer.may_attend or people.all(record => record.reply != "attending")
  expect line.answer != :yes or people.all(record => record.reply == "attending")
}

// Rule 4
fn check_totals(made: Report) {
  cards = made.records("place-cards.csv")
  expect cards == made.records("people.csv").filter(record => record.reply == "attending")

  table = made.file("kitchen.txt").cut_text("\n\n").0.lines()[1..].map(line => {
    (label, number) = line.cut_last(' ')
    (copy label.trim(), number?.to_int() else panic("a row ends in a number"))
  })

  (total_label, total) = table[table.size - 1]
  expect total_label == "Total attending" and total == cards.size
  expect table[..table.size - 1].sum(row => row.1) == total
  for (label, number) in table[..table.size - 1] {
    expect number == cards.count(record => record.meal.equals_no_case_ascii(label))
  }
}

test "the four files keep every rule, and agree with each other" (lines: Lines) {
  entries = List.filled_by(lines.size, at => entry_of(lines[at], at + 2))
  made = make(entries, samples.sample_titles(), samples.sample_menu())
  for at, line in lines { check_row(made, line, at + 2) }
  check_totals(made)

  // The questions are numbered from 1, and the summary counts them.
  numbers = made.file("questions.txt").lines().filter_map(line => line.trim().cut('.').0.to_int())
  expect numbers == List.filled_by(numbers.size, at => at + 1)
  expect made.summary.ends_with(", " + numbers.size.with_noun("question", "questions"))
}
