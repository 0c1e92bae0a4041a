import ./cells
import ./household
import ./samples

// Shows the last word of each guest's dish, then the unplaced orders, and then the doubts.
fn shown(names: Str, cell: Str, absent: [Int] = []) -> Text {
  guests = household.read(names, none, samples.sample_titles()).guests
  diners = List.filled_by(guests.size, at => Diner {
    role: guests[at].role,
    is_attending: not absent.has(at),
    is_anonymous: guests[at].name is none and guests[at].role != :companion,
  })

  said = cells.read(cell, :meals, samples.sample_vocabulary(), samples.directory_of(names))
  plan = assign(said.statements, diners)
  dishes = plan.dishes.map(dish => if dish is some(given) { last_word(given) } else { "?" })
  unplaced = plan.unplaced.map(order => "+{order.count} {last_word(order.dish)}")
  (dishes + unplaced + plan.doubts.map(doubt => "{doubt}")).join(" ")
}

fn last_word(dish: Dish) -> Text { dish.name.cut_last(' ').1 else "" }

const couple = "Ana and Luis Ortega"
const family = "Ana and Luis Ortega plus two kids"

test "counted dishes are handed out when it can't matter who gets which" {
  expect shown(family, "two fish, one child's meal") == "bass bass meal ?"
  expect shown(family, "3 fish, 1 kids meal") == "bass bass meal bass"
  expect shown(family, "4 beef") == "beef beef beef beef"
  expect shown(couple, "Ana fish, one beef") == "bass beef"
  expect shown("The Lee family of 3", "2 fish, 1 beef") == "bass bass beef"
  expect shown("Sue Hill, a child and a baby", "beef, child's meal") == "beef meal ?"
  expect shown("Sue Hill and a baby", "child's meal") == "? meal"
}

test "otherwise they're left unplaced" {
  expect shown(couple, "fish, beef") == "? ? +1 bass +1 beef"
  expect shown(couple, "fish") == "? ? +1 bass"
  expect shown(family, "fish, beef, 2 kids meals") == "? ? meal meal +1 bass +1 beef"
  expect shown("Ana, Luis and Mia Ortega", "2 fish, 1 child") == "? ? ? +2 bass +1 meal"
  expect shown("Sue Hill, kids Mia and Leo", "1 beef, 1 child") == "beef ? ? +1 meal"
  expect shown("Sue Hill +1, Tom Lee +1", "Sue and Tom fish, 1 beef") == "bass ? bass ? +1 beef"
}

test "the most specific order wins" {
  expect shown(family, "all fish, Luis beef, kids child's meal") == "bass beef meal meal"
  expect shown(family, "all fish, two kids meals") == "bass bass meal meal"
  expect shown(couple, "both fish, 1 beef") == "? ? +1 beef"
  expect shown(couple, "both fish, Luis tbc") == "bass ?"
  expect shown(couple, "1 fish, 1 beef, Luis beef") == "bass beef"
}

test "orders that don't fit the party are doubted" {
  expect shown(couple, "3 fish") == "? ? too_many_meals"
  expect shown(couple, "Ana fish, Ana beef, Luis beef") == "? beef two_dishes(0)"
  expect shown(couple, "Ana fish, Luis beef", [1]) == "bass ? not_attending(1)"
  expect shown(couple, "all fish", [1]) == "bass ?"
}
