// Checks the rules of NOTES.md on the text of the four files, for generated lists.
import csv
import ./guest_list { NoteCell }
import ./samples

table Names | text: Str                             | seats: Int | unnamed: Int {
  nobody    | ""                                    | 0          | 0
  alone     | "Ana Ortega"                          | 1          | 0
  couple    | "Ana and Luis Ortega"                 | 2          | 0
  plus_one  | "Ana Ortega +1"                       | 2          | 1
  kids      | "Ana and Luis Ortega plus two kids"   | 4          | 2
  ages      | "Ana and Luis Ortega, Mia (7)"        | 3          | 0
  surnames  | "Ana Ruiz and Luis Ortega and a baby" | 3          | 1
  family    | "The Ortega family of 3"              | 3          | 3
}

table Answer | text: Str              | may_attend: Bool {
  blank      | ""                     | true
  yes        | "yes"                  | true
  partly     | "yes, Luis can't come" | true
  counted    | "2 attending"          | true
  no         | "Regrets"              | false
  cancelled  | "cancelled"            | false
  unknown    | "sadly not"            | false
  excused    | "too pregnant to fly"  | false
  dietary    | "Ana no nuts, away"    | false
}

table Orders | text: Str                 | fish: Int | beef: Int | small: Int {
  nothing    | ""                        | 0         | 0         | 0
  counted    | "2 fish"                  | 2         | 0         | 0
  mixed      | "1 fish, 1 beef"          | 1         | 1         | 0
  named      | "beef for Ana"            | 0         | 1         | 0
  family     | "two beef, one kids meal" | 0         | 2         | 1
  avoided    | "Ana no fish"             | 0         | 0         | 0
}

// Some of these are awkward in a CSV file.
table Need  | text: Str                | is_ownerless: Bool {
  owned     | "Ana allergic to sesame" | false
  ownerless | "one of us is coeliac"   | true
  listed    | "no eggs, milk or soya"  | true
  quoted    | `"strictly" halal`       | true
  formula   | "@bar kosher wine"       | true
  unknown   | "Crème Brûlée"           | true
}

type Stated = Int where 0 <= it <= 5
data Line { names: Names, size: Stated?, answer: Answer, orders: Orders, need: Need? }
type Lines = List<Line> where it.size <= 6

fn entry_of(line: Line, row: Int) -> Entry {
  Entry {
    row,
    names: line.names.text,
    size: line.size.map(size => "{size}") else "",
    replies: copy line.answer.text,
    meals: line.orders.text,
    notes: if line.need is some(need) { [NoteCell { text: need.text }] } else { [] },
  }
}

fn Report.file(self, name: Str) -> Text {
  output = @outputs.first_where(each => each.name == name) else panic("there's no {name}")
  output.contents.trim_prefix("\u{feff}")
}

fn Report.records(self, name: Str) -> List<records.Record> {
  csv.decode<records.Record>(@file(name), ',', csv.RecordOptions {
    allow_missing: ["Table"],  // as it is with no plan
    unescape_formulas: true,
  }) catch e {
    panic("{e}")
  }
}

// Returns the lines that are indented under each heading for this row, each after its heading.
fn under_row(text: Str, row: Int) -> List<Text> {
  var found = List<Text>(), heading = ""
  for line in text.lines() {
    if not line.starts_with(" ") {
      heading = line
    } else if heading.starts_with("Row {row},") or heading.starts_with("Row {row}:") {
      found.push(heading + line)
    }
  }

  found
}

fn check_row(made: Report, line: Line, row: Int) {
  people = made.records("people.csv").filter(record => record.row == row)
  asked = under_row(made.file("questions.txt"), row)

  // Rules 1 and 2
  if line.need is some(need) {
    listed = under_row(made.file("kitchen.txt"), row).filter(each => each.ends_with(need.text))
    expect listed.size == 1
    expect people.is_empty()
      or people.any(record => (record.notes + record.party_notes).contains(need.text))
    if need.is_ownerless and people.size != 1 {
      expect listed[0].contains("WHOLE PARTY")
      expect people.all(
        record => record.party_notes.contains(need.text) and listed[0].contains(record.card)
      )
      expect asked.any(question => question.contains(need.text))
    } else if line.names.text.starts_with("Ana") {
      expect people[0].notes.contains(need.text) and not listed[0].contains("WHOLE PARTY")
    }
  }

  // Rule 3
  expect people.size == line.names.seats
  expect people.count(record => record.first_name + record.surname == "") == line.names.unnamed

  // Rule 5
  expect people.count(record => record.meal == "Sea bass") <= line.orders.fish
  expect people.count(record => record.meal == "Roast beef") <= line.orders.beef
  expect people.count(record => record.meal == "Child's meal") <= line.orders.small
  expect people.all(record => record.meal != "Mushroom risotto")

  // Rule 6
  remaining = people.count(record => record.reply != "not coming")
  expect asked.any(question => question.contains("The party size is"))
    == (line.size is some(size) and size != people.size and size != remaining)

  // Rule 7
  expect line.answer.may_attend or people.all(record => record.reply != "attending")
  expect line.answer != :yes or people.all(record => record.reply == "attending")
}

// Rule 4
fn check_totals(made: Report) {
  cards = made.records("place-cards.csv")
  expect cards == made.records("people.csv").filter(record => record.reply == "attending")

  table = made.file("kitchen.txt").cut_text("\n\n").0.lines()[1..].map(line => {
    (label, number) = line.cut_last(' ')
    (copy label.trim(), number?.to_int() else panic("a row ends in a number"))
  })

  (total_label, total) = table[table.size - 1]
  expect total_label == "Total attending" and total == cards.size
  expect table[..table.size - 1].sum(row => row.1) == total
  for (label, number) in table[..table.size - 1] {
    expect number == cards.count(record => record.meal.equals_no_case_ascii(label))
  }
}

test "the four files keep every rule, and agree with each other" (lines: Lines) {
  entries = List.filled_by(lines.size, at => entry_of(lines[at], at + 2))
  made = make(entries, samples.sample_titles(), samples.sample_menu())
  for at, line in lines { check_row(made, line, at + 2) }
  check_totals(made)

  // The questions are numbered from 1, and the summary counts them.
  numbers = made.file("questions.txt").lines().filter_map(line => line.trim().cut('.').0.to_int())
  expect numbers == List.filled_by(numbers.size, at => at + 1)
  expect made.summary.ends_with(", " + numbers.size.with_noun("question", "questions"))
}

// `ana` and `others` are the only tables that those guests may be given.
table Placing | text: Str        | ana: Str | others: Str {
  blank       | ""               | ""       | ""
  top         | "top table"      | "Top"    | "Top"
  four        | "Table 4"        | "4"      | "4"
  split       | "4, Ana at 7"    | "7"      | "4"
  partly      | "Ana: Top"       | "Top"    | ""
  disputed    | "4; 7"           | ""       | ""
  unknown     | "4, 9"           | ""       | ""
  dietary     | "4, Ana no beef" | ""       | ""
}

type PlacedLines = List<(Line, Placing)> where it.size <= 6

// Rule 10
fn check_tables(people: [records.Record], line: Line, placing: Placing) {
  is_understood = line.names.text.starts_with("Ana") or not placing.text.contains("Ana")
  for record in people {
    given = if record.first_name == "Ana" { placing.ana } else { placing.others }
    expect record.table == if is_understood and record.reply != "not coming" { given } else { "" }
    if placing is :unknown | :dietary { expect record.party_notes.contains(placing.text) }
  }
}

// Checks one part of BY TABLE against the records of those who belong in it, for rules 1 and 4.
fn check_section(section: Str, people: [records.Record]) {
  lines = section.lines()[1..]
  listed = section.trim_end().split_text("\n  - ").list()[1..]
  in_order = people.filter(record => record.reply == "attending")
    + people.filter(record => record.reply == "awaiting reply")
  expect listed.size == in_order.size
  for at, record in in_order {
    shown = listed[at].lines().map(line => copy line.trim())
    meal = if record.meal == "" { "awaiting reply" } else { record.meal }
    expect shown[0].equals_no_case_ascii("{record.card} ({meal})")
    expect shown[1..].filter(line => not line.starts_with("WHOLE PARTY")).join(" | ")
      == record.notes
    expect shown[1..].filter_map(line => line.strip_prefix("WHOLE PARTY: ")).join(" | ")
      == record.party_notes
  }

  var total = 0
  for line in lines.filter(line => not line.starts_with("  -") and not line.starts_with("   ")) {
    (label, number) = line.cut_last(' ')
    count = people.count(record => record.meal.equals_no_case_ascii(label.trim()))
    expect number?.to_int() == count
    total += count
  }

  expect total == people.count(record => record.reply == "attending")
}

test "with a plan, the four files keep the rules for tables, and no reply or meal changes" (
  lines: PlacedLines,
) {
  entries = List.filled_by(lines.size, at => Entry {
    ..entry_of(lines[at].0, at + 2),
    table: lines[at].1.text,
  })

  made = make(entries, samples.sample_titles(), samples.sample_menu(), samples.sample_plan())
  people = made.records("people.csv")
  for at, (line, placing) in lines {
    check_tables(people.filter(record => record.row == at + 2), line, placing)
  }

  plain = make(entries, samples.sample_titles(), samples.sample_menu())
  expect people.map(record => (record.card, record.reply, record.meal))
    == plain.records("people.csv").map(record => (record.card, record.reply, record.meal))
  expect made.file("kitchen.txt").cut_text("DIETARY").0
    == plain.file("kitchen.txt").cut_text("DIETARY").0

  kitchen_text = made.file("kitchen.txt")
  sections = (kitchen_text.cut_text("\nBY TABLE\n\n").1 else "").split_text("\n\n").list()
  unseated = people.filter(record => record.reply == "attending" and record.table == "")
  expect sections.size == if unseated.is_empty() { 3 } else { 4 }
  var cards = List<records.Record>()
  for at, (name, seats) in [("Top", 2), ("4", 4), ("7", 6)] {
    here = people.filter(record => record.table == name)
    check_section(sections[at], here)
    expect sections[at].starts_with("{name} ({here.size} of {seats} seats taken")
    expect sections[at].contains("OVERFULL") == (here.size > seats)
    expect made.file("questions.txt").contains("The table \"{name}\"") == (here.size > seats)
    cards.extend(here.filter(record => record.reply == "attending"))
  }

  if not unseated.is_empty() {
    expect sections[3].starts_with("NO TABLE YET\n")
    check_section(sections[3], people.filter(record => record.table == ""))
  }

  expect made.records("place-cards.csv") == cards + unseated
  expect made.summary.contains(" attending, {cards.size} seated, ")
}

// Few enough that most lists repeat one. Any number of rows may have no names.
type Repeated = Names where it is :nobody | :couple | :plus_one | :family
type Answers = List<(Repeated, Line, Placing)> where it.size <= 6

// Rules 1 and 2, for a note that was written on any row of the household that ends on `row`.
fn check_note_is_kept(made: Report, need: Need, row: Int) {
  people = made.records("people.csv").filter(record => record.row == row)
  expect under_row(made.file("kitchen.txt"), row).count(each => each.ends_with(need.text)) == 1
  if need.is_ownerless or people.all(record => record.first_name != "Ana") {
    expect people.all(record => record.party_notes.contains(need.text))
    expect under_row(made.file("questions.txt"), row).any(asked => asked.contains(need.text))
  } else {
    expect people.all(record => record.notes.contains(need.text) == (record.first_name == "Ana"))
  }
}

fn Report.records_without_notes(self, name: Str) -> List<records.Record> {
  @records(name).map(record => records.Record { ..record, notes: "", party_notes: "" })
}

test "with --latest, it's as if the earlier rows were deleted, but for their notes" (
  answers: Answers,
  has_plan: Bool,
) {
  plan: FloorPlan? = if has_plan { samples.sample_plan() } else { none }
  entries = List.filled_by(answers.size, at => Entry {
    ..entry_of(answers[at].1, at + 2),
    names: answers[at].0.text,
    table: answers[at].2.text,
  })

  made = make(entries, samples.sample_titles(), samples.sample_menu(), plan, keeps_latest: true)
  var kept = List<Entry>(), replaced = List<Replaced>()
  for at, entry in entries {
    last = entries.last_where(other => entry.names != "" and other.names == entry.names) else entry
    if last.row == entry.row {
      kept.push(entry)
    } else {
      replaced.push(Replaced { row: entry.row, last_row: last.row })
    }

    if answers[at].1.need is some(need) { check_note_is_kept(made, need, last.row) }
  }

  // Rule 11
  plain = make(kept, samples.sample_titles(), samples.sample_menu(), plan)
  for name in ["people.csv", "place-cards.csv"] {
    expect made.records_without_notes(name) == plain.records_without_notes(name)
  }

  expect made.file("kitchen.txt").cut_text("DIETARY").0
    == plain.file("kitchen.txt").cut_text("DIETARY").0
  expect made.replaced == replaced

  // Rule 11, for a list with no repeats
  again = make(kept, samples.sample_titles(), samples.sample_menu(), plan, keeps_latest: true)
  expect again.outputs == plain.outputs
  expect again.summary == "{plain.summary}, 0 rows replaced"
}
