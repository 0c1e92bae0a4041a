// Decides what to ask the couple about a party.
import ./diet
import ./household
import ./meals
import ./menu { Dish, Menu }
import ./party { Party, Person }
import ./vocabulary { Vocabulary }
import ./words

// A Size is a position in the party, and a Text is the text of a note.
pub type Question =
  | nobody_named
  | extra_cells
  | wrong_size(Int)
  | names(household.Doubt)
  | no_surname(List<Size>)
  | unnamed(List<Size>)
  | unclear_replies
  | awaiting(List<Size>)
  | meals(meals.Doubt)
  | undecided(List<Size>)
  | unread(Text)
  | whose_note(Text)
  | clash(Size, Text)

pub fn for_party(party: Party, menu: Menu, vocabulary: Vocabulary) -> List<Question> {
  // A row that doesn't match its stated size is always queried.
  claim if party.stated_size is some(size)
      and size != party.people.size
      and size != party.people.count(person => person.status != :declined) {
    result.has(:wrong_size(size))
  }

  about_size(party)
    + about_names(party)
    + about_replies_and_meals(party)
    + about_notes(party, menu, vocabulary)
}

// The stated size may count those invited, or leave out those who have declined.
fn about_size(party: Party) -> List<Question> {
  var questions = List<Question>()
  if party.entry.has_extra_cells { questions.push(:extra_cells) }
  if party.people.is_empty() { questions.push(:nobody_named) }
  remaining = party.people.count(person => person.status != :declined)
  if party.stated_size is some(size) and size != party.people.size and size != remaining {
    questions.push(:wrong_size(size))
  }

  questions
}

fn about_names(party: Party) -> List<Question> {
  var questions = party.name_doubts.map(doubt => Question.names(doubt))

  // "Aunt Sue" is enough for a card.
  lacking = attending_where(party, person => {
    person.name is some(name) and name.surname == "" and (name.title == "" or name.given == "")
  })

  if not lacking.is_empty() { questions.push(:no_surname(lacking)) }

  unnamed = attending_where(party, person => person.name is none)
  if not unnamed.is_empty() { questions.push(:unnamed(unnamed)) }
  questions
}

fn about_replies_and_meals(party: Party) -> List<Question> {
  var questions = List<Question>()
  awaiting = people_where(party, person => person.status == :awaiting)
  if party.has_unclear_replies {
    questions.push(:unclear_replies)
  } else if not awaiting.is_empty() {
    questions.push(:awaiting(awaiting))
  }

  for doubt in party.meal_doubts { questions.push(:meals(doubt)) }
  undecided = people_where(party, person => person.status is :attending(none))
  if not undecided.is_empty() { questions.push(:undecided(undecided)) }
  questions
}

fn about_notes(party: Party, menu: Menu, vocabulary: Vocabulary) -> List<Question> {
  var questions = List<Question>()
  for note in party.notes {
    if note.needs_explaining(vocabulary) {
      questions.push(:unread(note.text))
    } else if note.is_flagged() {
      questions.push(:whose_note(note.text))
    }

    foods = diet.foods_to_avoid(words.split(note.request))
    for at, person in party.people {
      if note.applies_to(at)
          and person.status is :attending(some(dish))
          and mentions(dish, menu, foods) {
        questions.push(:clash(at, note.text))
      }
    }
  }

  questions
}

// Whether any of the dish's names has one of the foods in it.
fn mentions(dish: Dish, menu: Menu, foods: [Text]) -> Bool {
  not foods.is_empty() and menu.spellings.any(((spelling, spelled)) => {
    spelled == dish and diet.foods_in(words.split(spelling)).any(food => foods.has(food))
  })
}

fn attending_where(party: Party, is_wanted: fn(Person) -> Bool) -> List<Size> {
  people_where(party, person => person.is_attending() and is_wanted(person))
}

fn people_where(party: Party, is_wanted: fn(Person) -> Bool) -> List<Size> {
  var found = List<Size>()
  for at, person in party.people {
    if is_wanted(person) { found.push(at) }
  }

  found
}
