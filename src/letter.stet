// Words the questions, so that they can be sent to the couple as they are.
import unicode
import ./chart
import ./floor_plan { FloorPlan }
import ./guests
import ./meals
import ./menu { Menu }
import ./party { Party }
import ./questions { Question }
import ./vocabulary { Vocabulary }

pub data Letter { text: Text, question_count: Int }

pub fn write(
  parties: [Party],
  menu: Menu,
  vocabulary: Vocabulary,
  plan: FloorPlan? = none,
) -> Letter {
  // Every question is in the letter, and so is the heading that says which row it's about.
  claim every party in parties {
    every question in questions.for_party(party, menu, vocabulary, plan is not none) {
      result.text.contains(word(question, party)) and result.text.contains(heading(party))
    }
  }

  // So is a question for each table that has more guests than seats.
  claim if plan is some(known) {
    every group in chart.draw(parties, known) {
      if group.table is some(table) and group.guests.size > table.seats {
        result.text.contains(word_overfull(table, group.guests.size))
      }
    }
  }

  var body = "", number = 0, first_rows = Map<Text, Int>()
  for at, party in parties {
    invariant every done in parties[..at] {
      every question in questions.for_party(done, menu, vocabulary, plan is not none) {
        number > 0 and body.contains(word(question, done)) and body.contains(heading(done))
      }
    }

    asked = questions.for_party(party, menu, vocabulary, plan is not none)
        .map(question => word(question, party))
      + repeated_names(party, edit first_rows)

    body.add(section(heading(party), asked, number))
    number += asked.size
  }

  if plan is some(known) {
    asked = overfull_tables(chart.draw(parties, known))
    body.add(section("Tables\n", asked, number))
    number += asked.size
  }

  if number == 0 {
    return Letter { text: "We have no questions about your guest list.\n", question_count: 0 }
  }

  dishes = menu.dishes.map(dish => dish.name).join(", ")
  Letter {
    text: "Questions about your guest list\nThe menu: {dishes}\n{body}",
    question_count: number,
  }
}

// Numbers the questions, which come after `earlier` others.
fn section(title: Str, asked: [Text], earlier: Int) -> Text {
  claim every question in asked { result.contains(question) and result.contains(title) }

  if asked.is_empty() { return "" }
  var text = "\n" + title
  for at, question in asked { text.add("  {earlier + at + 1}. {question}\n") }
  text
}

fn heading(party: Party) -> Text {
  entry = party.entry
  var text = "Row {entry.row}: {if entry.names == "" { "(no names)" } else { entry.names }}\n"
  if entry.replies is some(cell) and cell != "" { text.add("  Reply: {cell}\n") }
  if entry.meals != "" { text.add("  Meals: {entry.meals}\n") }
  text
}

// `first_rows` has the row on which each full name was first seen.
fn repeated_names(party: Party, edit first_rows: Map<Text, Int>) -> List<Text> {
  var asked = List<Text>()
  for person in party.people {
    name = person.name else continue
    if name.given == "" or name.surname == "" { continue }
    key = unicode.name_key("{name.given} {name.surname} {name.suffix}")
    if first_rows.get(key) is some(row) {
      asked.push("{person.label} is already on row {row}. Are these two different people?")
    } else {
      first_rows[key] = party.entry.row
    }
  }

  asked
}

fn overfull_tables(groups: [chart.Group]) -> List<Text> {
  groups.filter_map(group => {
    if group.is_overfull() { word_overfull(try group.table, group.guests.size) } else { none }
  })
}

fn word_overfull(table: floor_plan.Table, count: Int) -> Text {
  "The table \"{table.name}\" has {table.seats.with_noun("seat", "seats")}, "
    + "but we count {count.with_noun("person", "people")}. Who should move?"
}

fn word(question: Question, party: Party) -> Text {
  claim if question is :wrong_size(size) { result.starts_with("The party size is {size}, but") }
  claim if question is :unread(note) | :whose_note(note) { result.contains(note) }

  match question {
    :nobody_named => "We found no guests on this row. Who is it for?"
    :extra_cells => "This row has more cells than there are headings. Is each in the right column?"
    :wrong_size(size) => {
      found = party.people.size.with_noun("person", "people")
      "The party size is {size}, but we count {found}. Which is right?"
    }
    :names(doubt) => word_name_doubt(doubt, party)
    :no_surname(people) => "What surname should we print for {labels(party, people)}?"
    :unnamed(people) =>
      "We've kept a seat for {labels(party, people)}. Do you have a name for each card?"
    :unclear_replies => "We couldn't tell from the reply who is coming. Could you say, by name?"
    :awaiting(people) => "We have no firm reply for {labels(party, people)}. Are they coming?"
    :meals(doubt) => word_meal_doubt(doubt, party)
    :undecided(people) => {
      if party.unplaced.is_empty() {
        return "Which meal should we serve to {labels(party, people)}?"
      }

      orders = in_words(party.unplaced.map(order => "{order.count} × {order.dish.name}"))
      "We have {orders} between {labels(party, people)}. Who is having what?"
    }
    :unseated(people) => "Which table is for {labels(party, people)}?"
    :unread(text) =>
      "We weren't sure what \"{text}\" means, and have kept it as a note. Could you explain?"
    :whose_note(text) =>
      "Who is \"{text}\" about? Until we know, it's flagged for everyone in this party."
    :clash(at, text) => "We have a note \"{text}\", which may rule out the meal for {party.people[at].label}. Is that meal safe?"
  }
}

fn word_name_doubt(doubt: guests.Doubt, party: Party) -> Text {
  match doubt {
    :guessed_name(at) => "We've written \"{party.people[at].label}\". Is that name right?"
    :group_size(role) => {
      count = party.people.count(person => person.name is none and person.role == role)
      "The row doesn't say how many are in the group, so we've allowed for {count}. How many are there?"
    }
    :stray_words => "Some of this doesn't look like a name. Have we missed anyone?"
  }
}

fn word_meal_doubt(doubt: meals.Doubt, party: Party) -> Text {
  match doubt {
    :two_dishes(at) =>
      "There's more than one choice of meal for {party.people[at].label}. Which is right?"
    :not_attending(at) =>
      "There's a meal for {party.people[at].label}, who isn't down as coming. Should we count it?"
    :too_many_meals => {
      attending = party.people.count(person => person.is_attending())
      "There are more meals than the {attending} we have attending. Which should we count?"
    }
  }
}

fn labels(party: Party, people: [Size]) -> Text {
  in_words(people.map(at => party.people[at].label))
}

// Joins items as in "Ana, Luis and Mia".
fn in_words(items: [Text]) -> Text {
  if items.size < 2 { return items.join("") }
  "{items[..items.size - 1].join(", ")} and {items[items.size - 1]}"
}
