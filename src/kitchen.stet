// The kitchen's sheet: how many of each dish, every note, and what goes to each table.
import unicode
import ./chart { Group, Guest }
import ./floor_plan { FloorPlan }
import ./menu { Dish, Menu }
import ./notes { Note }
import ./party { Party, Person }
import ./records

// `assigned` has the number of people who have each dish.
pub data Totals { assigned: Map<Text, Int>, undecided: Int }

pub fn count_meals(people: [Person]) -> Totals {
  // Assigned and undecided meals add up to the number attending.
  claim result.assigned.values().sum() + result.undecided
    == people.count(person => person.is_attending())
  claim result.undecided == people.count(person => person.status is :attending(none))
  claim every name: Text {
    (result.assigned.get(name) else 0)
      == people.count(person => person.status is :attending(some(dish)) and dish.name == name)
  }

  var assigned = Map<Text, Int>(), undecided = 0
  for person in people {
    match person.status {
      :attending(some(dish)) => assigned.increment(dish.name)
      :attending(none) => undecided += 1
      :declined | :awaiting => {}
    }
  }

  Totals { assigned, undecided }
}

pub fn sheet(parties: [Party], menu: Menu, plan: FloorPlan? = none) -> Text {
  claim result.starts_with(meal_table(everyone(parties), menu))

  // Every note is on the sheet, under its heading.
  claim every party in parties {
    every note in party.notes { result.contains(note_line(party, note)) }
  }

  // With a plan, so is each table, and the group with no table if any of them are attending.
  claim if plan is some(known) {
    every group in chart.draw(parties, known) {
      if needs_section(group) { result.contains(group_section(group, menu)) }
    }
  }

  people = everyone(parties)
  var text = meal_table(people, menu)
  text.add(unplaced_section(parties, menu))
  text.add(
    "\nNOT COUNTED ABOVE\n" + number_table([
      ("Awaiting reply", people.count(person => person.status == :awaiting)),
      ("Not coming", people.count(person => person.status == :declined)),
    ])
  )

  lines = note_lines(parties)
  listed = if lines.is_empty() { "None" } else { lines.join("\n") }
  tables = if plan is some(known) { by_table(chart.draw(parties, known), menu) } else { "" }
  "{text}\nDIETARY AND OTHER NOTES\n{listed}\n{tables}"
}

fn everyone(parties: [Party]) -> List<Person> { parties.flat_map(party => party.people) }

fn meal_table(people: [Person], menu: Menu) -> Text {
  "MEALS\n" + number_table(meal_rows(people, menu))
}

fn meal_rows(people: [Person], menu: Menu) -> List<(Text, Int)> {
  // A dish that isn't on the menu would have no row.
  require people.all(person => person.status is not :attending(some(dish)) or menu.has(dish))

  // Each dish has a row with the number who have it. Then come the undecided, and the total.
  spec last = menu.dishes.size + 1
  claim result.size == last + 1
  claim every at, dish in menu.dishes {
    result[at].0 == dish.name
      and result[at].1 == people.count(person => has_dish(person, dish.name))
  }

  claim result[last - 1].0 == "Undecided"
    and result[last - 1].1 == people.count(person => person.status is :attending(none))
  claim result[last].0 == "Total attending"
    and result[last].1 == people.count(person => person.status is :attending(_))

  // The rows add up to that total.
  claim result[..last].sum(row => row.1) == result[last].1

  totals = count_meals(people)
  var rows = menu.dishes.map(dish => (dish.name, totals.assigned.get(dish.name) else 0))
  proof dishes_add_up(people, menu.dishes)
  prove rows.sum(row => row.1)
    == menu.dishes.sum(dish => people.count(person => has_dish(person, dish.name)))
  rows.push(("Undecided", totals.undecided))
  rows.push(("Total attending", people.count(person => person.is_attending())))
  rows
}

spec fn has_dish(person: Person, name: Text) -> Bool {
  person.status is :attending(some(dish)) and dish.name == name
}

// Counting dish by dish counts each person who has one of the dishes once.
proof fn dishes_add_up(people: [Person], dishes: [Dish]) {
  require menu.have_own_names(dishes)
  claim dishes.sum(dish => people.count(person => has_dish(person, dish.name)))
    == people.count(person => dishes.any(dish => has_dish(person, dish.name)))

  if dishes.size > 0 { dishes_add_up(people, dishes[..dishes.size - 1]) }
}

fn unplaced_section(parties: [Party], menu: Menu) -> Text {
  orders = parties.flat_map(party => party.unplaced)
  if orders.is_empty() { return "" }
  rows = menu.dishes.map(
    dish => (dish.name, orders.filter(order => order.dish == dish).sum(order => order.count))
  )
  "\nAMONG THE UNDECIDED: ORDERED, BUT WE DON'T KNOW FOR WHOM\n"
    + number_table(rows.filter(row => row.1 > 0))
}

fn number_table(rows: [(Text, Int)]) -> Text {
  unicode.format_table(rows.map(((label, number)) => [label, "{number}"]), [:left, :right])
}

// A note is listed even if its owner isn't coming, since replies change.
pub fn note_lines(parties: [Party]) -> List<Text> {
  // No note is left off the sheet.
  claim every party in parties {
    every note in party.notes { result.has(note_line(party, note)) }
  }

  var lines = List<Text>()
  for party in parties {
    for note in party.notes { lines.push(note_line(party, note)) }
  }

  lines
}

fn note_line(party: Party, note: Note) -> Text {
  claim result.ends_with(note.text)

  // It lists its owners. With none, it's marked as the whole party's, and lists everyone in it.
  claim if note.owners.is_empty() { result.starts_with("Row {party.entry.row}, WHOLE PARTY, ") }
  claim every at, person in party.people {
    if note.owners.is_empty() or note.owners.has(at) { result.contains(with_meal(person)) }
  }

  heading(party, note) + note.text
}

fn heading(party: Party, note: Note) -> Text {
  claim every at, person in party.people {
    if note.applies_to(at) { result.contains(with_meal(person)) }
  }

  var people = List<Text>()
  for at, person in party.people {
    if note.applies_to(at) { people.push(with_meal(person)) }
  }

  prove every at, person in party.people {
    if note.applies_to(at) { people.has(with_meal(person)) }
  }

  who = if people.is_empty() { "nobody named" } else { people.join(", ") }
  "Row {party.entry.row}, {if note.is_flagged() { "WHOLE PARTY, " } else { "" }}{who}\n    "
}

fn with_meal(person: Person) -> Text {
  claim result.starts_with(person.label)

  "{person.label} ({serving(person)})"
}

fn serving(person: Person) -> Text {
  if person.status is :attending(dish) {
    dish?.name else "undecided"
  } else {
    records.reply_text(person.status)
  }
}

spec fn needs_section(group: Group) -> Bool {
  group.table is not none or any guest in group.guests { guest.person().status is :attending(_) }
}

fn by_table(groups: [Group], menu: Menu) -> Text {
  claim every group in groups {
    if needs_section(group) { result.contains(group_section(group, menu)) }
  }

  var text = "\nBY TABLE\n"
  for group in groups {
    if group.table is not none or group.guests.any(guest => guest.person().is_attending()) {
      text.add(group_section(group, menu))
    }
  }

  text
}

fn group_section(group: Group, menu: Menu) -> Text {
  claim every guest in group.guests { result.contains(guest_lines(guest)) }

  meals = number_table(served_rows(group, menu).map(((label, count)) => ("  {label}", count)))
  "\n{group_heading(group)}\n{meals}{list_guests(group.guests)}"
}

// Those awaiting a reply come last.
fn list_guests(guests: [Guest]) -> Text {
  claim every guest in guests { result.contains(guest_lines(guest)) }

  var attending = "", awaiting = ""
  for at, guest in guests {
    invariant every done in guests[..at] {
      attending.contains(guest_lines(done)) or awaiting.contains(guest_lines(done))
    }

    if guest.person().is_attending() {
      attending.add(guest_lines(guest))
    } else {
      awaiting.add(guest_lines(guest))
    }
  }

  attending + awaiting
}

fn group_heading(group: Group) -> Text {
  table = group.table else return "NO TABLE YET"
  taken = group.guests.size
  seats = "{taken} of {table.seats.with_noun("seat", "seats")} taken"
  if group.is_overfull() {
    "{table.name} ({seats}, 0 available) OVERFULL"
  } else {
    "{table.name} ({seats}, {table.seats - taken} available)"
  }
}

// Returns a row for each dish that someone in the group has, and then one for the undecided.
fn served_rows(group: Group, menu: Menu) -> List<(Text, Int)> {
  spec undecided = chart.count_having(group.guests, none)
  claim result.size > 0
    and result[result.size - 1].0 == "Undecided"
    and result[result.size - 1].1 == undecided
  claim every row in result[..result.size - 1] { row.1 == chart.count_having(group.guests, row.0) }
  claim every dish in menu.dishes {
    if chart.count_having(group.guests, dish.name) > 0 {
      any row in result[..result.size - 1] { row.0 == dish.name }
    }
  }

  rows = meal_rows(group.guests.map(guest => copy guest.person()), menu)
  rows[..menu.dishes.size].filter(row => row.1 > 0) + [rows[menu.dishes.size]]
}

fn guest_lines(guest: Guest) -> Text {
  // Every note that's on them is beside their name and meal.
  claim result.starts_with("  - {with_meal(guest.person())}\n")
  claim every note in guest.party.notes {
    if note.owners.has(guest.at) { result.contains(note.text) }
  }

  claim every note in guest.party.notes {
    if note.owners.is_empty() { result.contains("WHOLE PARTY: {note.text}") }
  }

  var text = "  - {with_meal(guest.person())}\n"
  for note in guest.party.notes {
    if note.applies_to(guest.at) {
      text.add("      {if note.is_flagged() { "WHOLE PARTY: " } else { "" }}{note.text}\n")
    }
  }

  text
}
