import ./samples

// Shows the statements, and then any words that are left.
fn shown(text: Str) -> Text {
  phrase = words.split(text)
  directory = samples.directory_of("Ana and Luis Ortega plus two kids")
  run = read(phrase, samples.sample_vocabulary().in_replies, directory)
  rest = if run.size < phrase.size { " … {words.quote(phrase[run.size..])}" } else { "" }
  run.statements.map(statement => samples.summary(statement)).join(", ") + rest
}

test "counted orders" {
  expect shown(each("two fish", "2x Sea Bass", "2 x fish", "fish x 2", "fish (2)", "2 fish meals"))
    == "2 Sea bass"
  expect shown("a child’s meal") == "1 Child's meal"
  expect shown("2 steaks 1 veggie & 2 kids") == "2 Roast beef, 1 Mushroom risotto, 2 Child's meal"
  expect shown("fish and beef") == "Sea bass, Roast beef"
}

test "orders for someone" {
  expect shown(
    each(
      "Ana fish",
      "Ana - fish",
      "Ana (fish)",
      "Ana will have the fish please",
      "fish for Ana",
      "1 fish (Ana)",
      "fish: Ana",
    )
  ) == "[0] Sea bass"
  expect shown("Ana fish Luis beef") == "[0] Sea bass, [1] Roast beef"
  expect shown("fish for Ana and beef for Luis") == "[0] Sea bass, [1] Roast beef"
  expect shown("kids meals for the kids") == "[2, 3] Child's meal"
  expect shown(each("all beef", "beef each")) == "[0, 1, 2, 3] Roast beef"
}

test "replies" {
  expect shown("Yes") == "yes"
  expect shown("Ana yes Luis can't come") == "[0] yes, [1] no"
  expect shown("Luis will not be attending") == "[1] no"
  expect shown(each("3 attending", "3 of 4 coming", "yes for 3")) == "3 yes"
}

test "stops where it's unsure" {
  expect shown("no fish") == "no … fish"
  expect shown("Ana 2 fish") == " … Ana 2 fish"
  expect shown("kids no nuts") == "[2, 3] no … nuts"
  expect shown("kids gluten free") == " … kids gluten free"
  expect shown("2 fish Ana allergic to nuts") == "2 Sea bass … Ana allergic to nuts"
}
