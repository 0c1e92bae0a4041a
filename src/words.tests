fn keys(cell: Str) -> Text { split(cell).map(word => word.key).join("|") }

expect keys("José & Mary-Jane O’Neil +1") == "jose|and|mary-jane|oneil|plus|1"
expect keys("Dr. Wu- fish (no nuts)") == "dr|wu|-|fish|(|no|nuts|)"
expect keys("fish\r\n\r\nbeef\n") == "fish|;|beef"
expect keys("🥜\u{a0}...") == "🥜|..."
expect tidy("  Ana:\tno   nuts,\u{1b} please\nLuis ") == "Ana: no nuts, please; Luis"

test "counts are words or up to three digits" {
  counts = split("two 2 2x x2 ×2 999 1000 1.5 x Max").map(word => word.count())
  expect counts == [2, 2, 2, 2, 2, 999, none, none, none, none]
}

test "the longest phrase wins" {
  book = Phrasebook.of([(1, "sea, fish"), (2, "sea bass")])
  expect book.match_start(split("Sea bass for Ana")) == Match { meaning: 2, size: 2 }
  expect book.match_start(split("sea-bass")) == Match { meaning: 2, size: 1 }
  expect book.match_start(split("no fish")) is none
  expect book.find_all(split("no fish or sea bass")) == [1, 2]
}

test "a set of phrases finds one as all of the words, at their start or anywhere" {
  phrases = phrase_set("tbc, to be confirmed")
  expect phrases.has(split("To be confirmed")) and not phrases.has(split("tbc soon"))
  expect phrases.size_at_start(split("to be confirmed soon")) == 3
  expect phrases.size_at_start(split("Ana tbc")) is none
  expect phrases.occurs_in(split("Ana tbc")) and not phrases.occurs_in(split("to be"))
}

test "splitting a cell loses only its spaces and control characters" (cell: Text) {
  expect visible(tidy(cell)) == visible(cell)
}

// Leaves out semicolons too, since line breaks turn into them.
fn visible(text: Str) -> List<Char> { text.char_list().filter(c => not is_gap(c) and c != ';') }
