import ./guest_list
import ./samples

// Returns the questions about a list with these rows, without their numbers.
fn asked(rows: Str) -> List<Text> {
  list = guest_list.parse("Guests,Party size,RSVP,Meals\n{rows}".bytes, []) catch e {
    panic("{e.message}")
  }

  phrases = samples.sample_vocabulary()
  parties = list.entries.map(entry => party.unpack(entry, samples.sample_titles(), phrases))
  write(parties, samples.sample_menu(), phrases).text.lines().filter_map(line => {
    (number, question) = line.trim().cut_text(". ")
    if number.to_int() is none { none } else { copy try question }
  })
}

test "questions about the row say what was found" {
  expect asked("Sue Hill,3,yes,fish")
    == ["The party size is 3, but we count 1 person. Which is right?"]
  expect asked(",,yes,") == ["We found no guests on this row. Who is it for?"]
  expect asked("Sue Hill,,yes,fish,no nuts")
    == ["This row has more cells than there are headings. Is each in the right column?"]
}

test "questions about names say whose" {
  expect asked("Tom Marsh and Sue Lee and kids Mia and Leo,4,yes,all fish")
    == ["What surname should we print for Mia and Leo?"]
  expect asked("Sue Hill and guest (Okra),2,yes,2 fish") == [
    `We've written "Okra". Is that name right?`,
    "What surname should we print for Okra?",
    `Who is "Okra" about? Until we know, it's flagged for everyone in this party.`,
  ]
  expect asked("Sue Hill and kids,,no,") == [
    "The row doesn't say how many are in the group, so we've allowed for 2. How many are there?",
  ]
}

test "questions about replies and meals say whose" {
  expect asked("Sue and Tom Hill,,Sue yes,Sue fish")
    == ["We have no firm reply for Tom Hill. Are they coming?"]
  expect asked("Sue and Tom Hill,,Sue only,Sue fish Tom beef")
    == ["There's a meal for Tom Hill, who isn't down as coming. Should we count it?"]
  expect asked("Sue and Tom Hill,,yes,fish and beef") == [
    "We have 1 × Sea bass and 1 × Roast beef between Sue Hill and Tom Hill. Who is having what?",
  ]
  expect asked("Sue and Tom Hill,,yes,2 beef; Tom is vegan") == [
    `We have a note "Tom is vegan", which may rule out the meal for Tom Hill. Is that meal safe?`,
  ]
}
