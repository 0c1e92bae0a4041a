// Decides what to ask the couple about a party.
import ./diet
import ./guests
import ./meals
import ./menu { Dish, Menu }
import ./notes { Note }
import ./party { Party, Person }
import ./special/colon { words_of }
import ./vocabulary { Vocabulary }

// A Size is a position in the party, and a Text is the text of a note.
pub type Question =
  | nobody_named
  | extra_cells
  | wrong_size(Int)
  | names(guests.Doubt)
  | no_surname(List<Size>)
  | unnamed(List<Size>)
  | unclear_replies
  | awaiting(List<Size>)
  | meals(meals.Doubt)
  | undecided(List<Size>)
  | unseated(List<Size>)
  | unread(Text)
  | whose_note(Text)
  | clash(Size, Text)

// Whether it asks about everyone attending who has no name or no surname. Someone with a title and
// a first name doesn't need one.
spec fn asks_for_names(asked: [Question], party: Party) -> Bool {
  every at, person in party.people {
    if person.status is :attending(_) {
      if person.name is some(name) {
        name.surname != ""
          or (name.title != "" and name.given != "")
          or any question in asked { question is :no_surname(people) and people.has(at) }
      } else {
        any question in asked { question is :unnamed(people) and people.has(at) }
      }
    }
  }
}

// Whether it asks about everyone who has no reply, or is attending and has no meal.
spec fn asks_for_replies_and_meals(asked: [Question], party: Party) -> Bool {
  every at, person in party.people {
    match person.status {
      :attending(none) => any question in asked {
        question is :undecided(people) and people.has(at)
      }
      :awaiting => asked.has(:unclear_replies)
        or any question in asked { question is :awaiting(people) and people.has(at) }
      :attending(some(_)) | :declined => true
    }
  }
}

// Whether it asks about everyone attending who has no table.
spec fn asks_for_tables(asked: [Question], party: Party) -> Bool {
  every at, person in party.people {
    if person.status is :attending(_) and person.table is none {
      any question in asked { question is :unseated(people) and people.has(at) }
    }
  }
}

// Whether it asks about each dish that the note rules out, for everyone whose record has the note.
spec fn asks_about_clashes(asked: [Question], note: Note, party: Party, menu: Menu) -> Bool {
  every at, person in party.people {
    if (note.owners.is_empty() or note.owners.has(at))
        and person.status is :attending(some(dish))
        and has_any_food(dish, menu, diet.foods_to_avoid(words_of(note.request))) {
      asked.has(:clash(at, note.text))
    }
  }
}

pub fn for_party(
  party: Party,
  menu: Menu,
  vocabulary: Vocabulary,
  has_plan: Bool = false,
) -> List<Question> {
  // A row that doesn't match its stated size is always queried.
  claim if party.stated_size is some(size)
      and size != party.people.size
      and size != party.people.count(person => person.status != :declined) {
    result.has(:wrong_size(size))
  }

  // So is a note with no owner, or one that stood where a reply or an order was expected.
  claim every note in party.notes {
    if note.is_unread {
      result.has(:unread(note.text))
    } else if note.owners.is_empty() {
      result.has(:whose_note(note.text)) or result.has(:unread(note.text))
    }
  }

  claim asks_for_names(result, party)
  claim asks_for_replies_and_meals(result, party)
  claim if has_plan { asks_for_tables(result, party) }
  claim every note in party.notes { asks_about_clashes(result, note, party, menu) }

  about_size(party)
    + about_names(party)
    + about_replies_and_meals(party)
    + (if has_plan { about_tables(party) } else { [] })
    + about_notes(party, menu, vocabulary)
}

// The stated size may count those invited, or leave out those who have declined.
fn about_size(party: Party) -> List<Question> {
  var questions = List<Question>()
  if party.entry.has_extra_cells { questions.push(:extra_cells) }
  if party.people.is_empty() { questions.push(:nobody_named) }
  remaining = party.people.count(person => person.status != :declined)
  if party.stated_size is some(size) and size != party.people.size and size != remaining {
    questions.push(:wrong_size(size))
  }

  questions
}

fn about_names(party: Party) -> List<Question> {
  claim asks_for_names(result, party)

  var questions = party.name_doubts.map(doubt => Question.names(doubt))

  // "Aunt Sue" is enough for a card.
  lacking = attending_where(party, person => {
    person.name is some(name) and name.surname == "" and (name.title == "" or name.given == "")
  })

  if not lacking.is_empty() { questions.push(:no_surname(lacking)) }

  unnamed = attending_where(party, person => person.name is none)
  if not unnamed.is_empty() { questions.push(:unnamed(unnamed)) }
  questions
}

fn about_replies_and_meals(party: Party) -> List<Question> {
  claim asks_for_replies_and_meals(result, party)

  var questions = List<Question>()
  awaiting = people_where(party, person => person.status == :awaiting)
  if party.has_unclear_replies {
    questions.push(:unclear_replies)
  } else if not awaiting.is_empty() {
    questions.push(:awaiting(awaiting))
  }

  for doubt in party.meal_doubts { questions.push(:meals(doubt)) }
  undecided = people_where(party, person => person.status is :attending(none))
  if not undecided.is_empty() { questions.push(:undecided(undecided)) }
  questions
}

fn about_tables(party: Party) -> List<Question> {
  claim asks_for_tables(result, party)

  unseated = attending_where(party, person => person.table is none)
  if unseated.is_empty() { [] } else { [:unseated(unseated)] }
}

fn about_notes(party: Party, menu: Menu, vocabulary: Vocabulary) -> List<Question> {
  var questions = List<Question>()
  for at, note in party.notes {
    invariant every done in party.notes[..at] { asks_about_clashes(questions, done, party, menu) }

    if note.needs_explaining(vocabulary) {
      questions.push(:unread(note.text))
    } else if note.is_flagged() {
      questions.push(:whose_note(note.text))
    }

    questions.append(clashes_with(note, party, menu))
  }

  questions
}

fn clashes_with(note: Note, party: Party, menu: Menu) -> List<Question> {
  claim asks_about_clashes(result, note, party, menu)

  var questions = List<Question>()
  foods = diet.foods_to_avoid(words_of(note.request))
  for at, person in party.people {
    if note.applies_to(at)
        and person.status is :attending(some(dish))
        and has_any_food(dish, menu, foods) {
      questions.push(:clash(at, note.text))
    }
  }

  questions
}

// Whether any of the dish's names has one of the foods in it.
fn has_any_food(dish: Dish, menu: Menu, foods: [Text]) -> Bool {
  menu.spellings.any(((spelling, spelled)) => {
    spelled == dish and diet.foods_in_dish(words_of(spelling)).any(food => foods.has(food))
  })
}

fn attending_where(party: Party, is_wanted: fn(Person) -> Bool) -> List<Size> {
  people_where(party, person => person.is_attending() and is_wanted(person))
}

fn people_where(party: Party, is_wanted: fn(Person) -> Bool) -> List<Size> {
  claim every at, person in party.people {
    if is_wanted(person) { result.has(at) }
  }

  var found = List<Size>()
  for at, person in party.people {
    if is_wanted(person) { found.push(at) }
  }

  found
}
