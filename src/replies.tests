import ./samples

// Shows the replies of Ana, Luis and two children, with a ? if they're unclear.
fn shown(reply_cell: Str?, meal_cell: Str = "") -> Text {
  directory = samples.directory_of("Ana and Luis Ortega plus two kids")
  phrases = samples.sample_vocabulary()
  reading = cells.read(reply_cell else "", :replies, phrases, directory)
  said = reading.statements + cells.read(meal_cell, :meals, phrases, directory).statements
  described(assign(said, directory.everyone(), judge(reply_cell, reading, phrases, directory)))
}

fn described(attendance: Attendance) -> Text {
  attendance.replies.map(reply => "{reply}").join(" ")
    + if attendance.is_unclear { "?" } else { "" }
}

test "the most specific reply wins" {
  expect shown("yes") == "yes yes yes yes"
  expect shown("Regrets") == "no no no no"
  expect shown("Luis can't come, yes") == "yes no yes yes"
  expect shown("yes, kids no") == "yes yes no no"
  expect shown("yes, Ana only") == "yes no no no"
  expect shown("yes", "Luis not coming") == "yes no yes yes"
  expect shown("yes, except Luis") == "yes unsure yes yes"
}

test "a count settles who is coming only if there's one way to meet it" {
  expect shown("4") == "yes yes yes yes"
  expect shown("0") == "no no no no"
  expect shown("3 attending, Luis no") == "yes no yes yes"
  expect shown("2 yes, 2 no") == "unsure unsure unsure unsure?"
  expect shown("yes, 3") == "unsure unsure unsure unsure?"
  expect shown("1 no") == "unsure unsure unsure unsure?"
  expect shown("5") == "unsure unsure unsure unsure?"
}

test "a contradiction isn't settled by guessing" {
  expect shown("yes, no") == "unsure unsure unsure unsure?"
  expect shown("yes, Ana yes, Ana no") == "unsure yes yes yes?"
}

test "an order stands in for a missing reply" {
  expect shown("") == "unsure unsure unsure unsure"
  expect shown(none) == "yes yes yes yes"
  expect shown("", "two fish") == "yes yes yes yes"
  expect shown("", "Ana fish") == "yes unsure unsure unsure"
  expect shown("Ana yes", "two fish") == "yes unsure unsure unsure"
  expect shown("maybe", "Ana fish") == "unsure unsure unsure unsure"
  expect shown("no", "Ana fish") == "no no no no"
}

test "words that aren't understood stop an order standing in, and leave other replies alone" {
  expect shown(each("Sorry!", "Apologies - Ana no nuts", "Ana vegan but cancelled"), "two fish")
    == "unsure unsure unsure unsure"
  expect shown("Ana (no nuts; sadly not)", "two fish") == "unsure unsure unsure unsure"
  expect shown("Luis can't come (work)", "Ana fish") == "unsure no unsure unsure"
  expect shown("Ana yes, the rest are away", "Luis fish") == "yes unsure unsure unsure"
  expect shown("Sorry, Luis can't come", "two fish") == "yes no yes yes"
  expect shown(each("thanks", "Ana no nuts, sorry", "Ana vegan - thank you"), "two fish")
    == "yes yes yes yes"
  expect shown("Ana no eggs, figs - Luis is vegan", "two fish") == "yes yes yes yes"
  expect shown("", "two fish, one chicken") == "yes yes yes yes"
}

test "a dietary word doesn't make the rest of a reply understood" {
  reply = each(
    "Ana is vegan and away",
    "no Ana is pregnant",
    "no thanks vegan",
    "Ana is pregnant so we can't",
    "Sorry, Ana is pregnant",
    "Ana is pregnant - sorry",
    "Ana no nuts - 2 of us",
    "Ana vegan, not free",
    "child-free, sorry",
    "Ana no nuts, kumquats",
  )
  expect shown(reply, "two fish") == "unsure unsure unsure unsure"
}

test "an order stands in for an everyday dietary note" {
  reply = each(
    "Ana is pregnant",
    "Ana is vegan and can't eat nuts",
    "Luis has a severe peanut allergy (EpiPen)",
    "we are both gluten-free, thanks",
    "2 vegans and one dairy free please",
    "Sorry, Ana is coeliac",
    "no shellfish for the kids",
    "Ana no red meat or raw fish",
    "no allergies",
    "vegan (Ana and Luis). one of us is coeliac",
    "no dietary requirements",
  )
  expect shown(reply, "two fish") == "yes yes yes yes"
}

test "a cancellation that isn't fully understood puts those whom it names in doubt" {
  phrase = each("not coming", "cancelled", "dropped out")
  expect shown("yes (Luis {phrase})") == "yes unsure yes yes"
  expect shown("yes, sadly Luis, now {phrase} - kids") == "yes unsure unsure unsure"
}

// Shows what's decided for Sue and Tom from both cells, in the same way.
fn decided(reply_cell: Str, meal_cell: Str) -> Text {
  directory = samples.directory_of("Sue and Tom Hill")
  phrases = samples.sample_vocabulary()
  reading = cells.read(reply_cell, :replies, phrases, directory)
  said = reading.statements + cells.read(meal_cell, :meals, phrases, directory).statements
  cell = judge(reply_cell, reading, phrases, directory)
  described(decide(reading.statements, said, directory.everyone(), cell))
}

test "the corrections for the cell of meals are made in an order that matters" {
  // Sue's yes was contradicted, so it doesn't stand just because Tom's is now in doubt too.
  expect decided("Sue and Tom yes, cancelled", "Tom not coming") == "unsure unsure?"

  // The contradiction is still reported, although "away" would have held them back.
  expect decided("Sue and Tom yes, cancelled, away", "") == "unsure unsure?"

  // Tom's yes is taken back before the refusal could count against Sue.
  expect decided("no, Sue only", "Tom confirmed") == "yes unsure"
}
