// The phrases that give a reply or order a dish.
import ./menu { Dish, Menu }
import ./special/colon { words_of }
import ./words { Phrasebook, Word }

pub type Reply = yes | no | unsure
pub type Choice = dish(Dish) | no_dish_yet | reply(Reply)

// Either cell may hold both replies and dishes, but a word such as "no" or "tbc" depends on the
// cell.
pub data Vocabulary { in_replies: Phrasebook<Choice>, in_meals: Phrasebook<Choice> }

// Which of those cells is being read.
pub type Kind = replies | meals

pub fn Vocabulary.choices_for(self, kind: Kind) -> read Phrasebook<Choice> {
  if kind == :replies { @in_replies } else { @in_meals }
}

const accepting = "attending, coming, accept, accepts, accepted, confirmed, will attend, can come, "
  + "can attend, can make it, will be there, accepts with pleasure, accept with pleasure"

const cancelling = "cancelled, canceled, dropped out"

const declining = "not attending, not coming, decline, declines, declined, regrets, with regrets, "
  + "cant come, cannot come, cant attend, cannot attend, cant make it, cannot make it, wont be there, "
  + "wont be coming, isnt coming, arent coming, will not attend, will not be attending, "
  + "unable to attend, unable to come, no longer coming, declines with regret, regretfully declines, "
  + cancelling

const waiting = "tbc, tbd, tba, ?, undecided, not sure, unsure, unknown, pending, to follow"

const cancellations = words.phrase_set(cancelling)

// A cancellation turns a clause around, as the "not" in "not coming" does.
pub fn has_cancellation(phrase: [Word]) -> Bool { cancellations.occurs_in(phrase) }

const refusals = words.phrase_set("{declining}, no, n, no thanks")

pub fn is_refusal(phrase: [Word]) -> Bool { refusals.has(phrase) }

const courtesies = words.phrase_set("please, thanks, thank you, sorry")

pub fn is_courtesy(phrase: [Word]) -> Bool { courtesies.has(phrase) }

pub const without_menu = Vocabulary {
  in_replies: Phrasebook.of([
    (Choice.reply(:yes), accepting),
    (Choice.reply(:yes), "yes, y, ✓, ✔"),
    (Choice.reply(:no), declining),
    (Choice.reply(:no), "no, n, no thanks, cant, cannot, none"),
    (Choice.reply(:unsure), waiting),
    (Choice.reply(:unsure), "maybe, awaiting, no reply, no response, not yet, n/a, -"),
  ]),
  in_meals: Phrasebook.of([
    (Choice.reply(:yes), accepting),
    (Choice.reply(:no), declining),
    (Choice.no_dish_yet, waiting),
  ]),
}

pub fn for_menu(menu: Menu) -> Vocabulary {
  var known = without_menu

  // The plurals go in first, so that a spelling on the menu takes the place of one.
  for ending in ["s", ""] {
    for (spelling, dish) in menu.spellings {
      phrase = words_of(spelling + ending)
      known.in_replies.put(phrase, :dish(dish))
      known.in_meals.put(phrase, :dish(dish))
    }
  }

  known
}
