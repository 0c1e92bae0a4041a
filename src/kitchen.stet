// The kitchen's sheet: how many of each dish, and every note.
import unicode
import ./menu { Menu }
import ./notes { Note }
import ./party { Party, Person }
import ./records

// `assigned` has the number of people who have each dish.
pub data Totals { assigned: Map<Text, Int>, undecided: Int }

pub fn count_meals(people: [Person]) -> Totals {
  // Assigned and undecided meals add up to the number attending.
  claim result.assigned.values().sum() + result.undecided
    == people.count(person => person.is_attending())
  claim result.undecided == people.count(person => person.status is :attending(none))
  claim every name: Text {
    (result.assigned.get(name) else 0)
      == people.count(person => person.status is :attending(some(dish)) and dish.name == name)
  }

  var assigned = Map<Text, Int>(), undecided = 0
  for person in people {
    match person.status {
      :attending(some(dish)) => assigned.increment(dish.name)
      :attending(none) => undecided += 1
      :declined | :awaiting => {}
    }
  }

  Totals { assigned, undecided }
}

pub fn sheet(parties: [Party], menu: Menu) -> Text {
  people = parties.flat_map(party => party.people)
  var text = "MEALS\n" + meal_table(people, menu)
  text.add(unplaced_section(parties, menu))
  text.add(
    "\nNOT COUNTED ABOVE\n" + number_table([
      ("Awaiting reply", people.count(person => person.status == :awaiting)),
      ("Not coming", people.count(person => person.status == :declined)),
    ])
  )

  lines = note_lines(parties)
  listed = if lines.is_empty() { "None" } else { lines.join("\n") }
  "{text}\nDIETARY AND OTHER NOTES\n{listed}\n"
}

fn meal_table(people: [Person], menu: Menu) -> Text {
  totals = count_meals(people)
  var rows = menu.dishes.map(dish => (dish.name, totals.assigned.get(dish.name) else 0))
  rows.push(("Undecided", totals.undecided))
  rows.push(("Total attending", people.count(person => person.is_attending())))
  number_table(rows)
}

fn unplaced_section(parties: [Party], menu: Menu) -> Text {
  orders = parties.flat_map(party => party.unplaced)
  if orders.is_empty() { return "" }
  rows = menu.dishes.map(
    dish => (dish.name, orders.filter(order => order.dish == dish).sum(order => order.count))
  )
  "\nAMONG THE UNDECIDED: ORDERED, BUT WE DON'T KNOW FOR WHOM\n"
    + number_table(rows.filter(row => row.1 > 0))
}

fn number_table(rows: [(Text, Int)]) -> Text {
  unicode.format_table(rows.map(((label, number)) => [label, "{number}"]), [:left, :right])
}

// A note is listed even if its owner isn't coming, since replies change.
pub fn note_lines(parties: [Party]) -> List<Text> {
  // No note is left off the sheet.
  claim every party in parties {
    every note in party.notes { result.has(note_line(party, note)) }
  }

  var lines = List<Text>()
  for party in parties {
    for note in party.notes { lines.push(note_line(party, note)) }
  }

  lines
}

fn note_line(party: Party, note: Note) -> Text {
  claim result.ends_with(note.text)

  heading(party, note) + note.text
}

fn heading(party: Party, note: Note) -> Text {
  var people = List<Text>()
  for at, person in party.people {
    if note.applies_to(at) { people.push("{person.label} ({serving(person)})") }
  }

  who = if people.is_empty() { "nobody named" } else { people.join(", ") }
  "Row {party.entry.row}, {if note.is_flagged() { "WHOLE PARTY, " } else { "" }}{who}\n    "
}

fn serving(person: Person) -> Text {
  if person.status is :attending(dish) {
    dish?.name else "undecided"
  } else {
    records.reply_text(person.status)
  }
}
