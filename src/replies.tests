import ./cells
import ./samples

// Shows the replies of Ana, Luis and two children, with a ? if they're unclear.
fn shown(reply_cell: Str?, meal_cell: Str = "") -> Text {
  directory = samples.directory_of("Ana and Luis Ortega plus two kids")
  phrases = samples.sample_vocabulary()
  said = cells.read(reply_cell else "", :replies, phrases, directory).statements
    + cells.read(meal_cell, :meals, phrases, directory).statements
  attendance = assign(said, directory.everyone(), reply_cell is not none)
  attendance.replies.map(reply => "{reply}").join(" ")
    + if attendance.is_unclear { "?" } else { "" }
}

test "the most specific reply wins" {
  expect shown("yes") == "yes yes yes yes"
  expect shown("Regrets") == "no no no no"
  expect shown("Luis can't come, yes") == "yes no yes yes"
  expect shown("yes, kids no") == "yes yes no no"
  expect shown("yes, Ana only") == "yes no no no"
  expect shown("yes", "Luis not coming") == "yes no yes yes"
  expect shown("yes, except Luis") == "yes unsure yes yes"
}

test "a count settles who is coming only if there's one way to meet it" {
  expect shown("4") == "yes yes yes yes"
  expect shown("0") == "no no no no"
  expect shown("3 attending, Luis no") == "yes no yes yes"
  expect shown("2 yes, 2 no") == "unsure unsure unsure unsure?"
  expect shown("yes, 3") == "unsure unsure unsure unsure?"
  expect shown("1 no") == "unsure unsure unsure unsure?"
  expect shown("5") == "unsure unsure unsure unsure?"
}

test "a contradiction isn't settled by guessing" {
  expect shown("yes, no") == "unsure unsure unsure unsure?"
  expect shown("yes, Ana yes, Ana no") == "unsure yes yes yes?"
}

test "an order stands in for a missing reply" {
  expect shown("") == "unsure unsure unsure unsure"
  expect shown(none) == "yes yes yes yes"
  expect shown("", "two fish") == "yes yes yes yes"
  expect shown("", "Ana fish") == "yes unsure unsure unsure"
  expect shown("Ana yes", "two fish") == "yes unsure unsure unsure"
  expect shown("maybe", "Ana fish") == "unsure unsure unsure unsure"
  expect shown("no", "Ana fish") == "no no no no"
}
