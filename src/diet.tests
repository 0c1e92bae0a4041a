fn word_of(text: Str) -> Word { words.split(text)[0] }

test "a food that's only served is a food, but doesn't make a note" {
  expect is_avoided_food(word_of("eggs")) and is_avoided_or_served_food("eggs")
  expect not is_avoided_food(word_of("salmon")) and is_avoided_or_served_food("salmon")
}

// From the narrowest test of a word to the widest.
fn kinds_of(text: Str) -> List<Bool> {
  word = word_of(text)
  [
    is_avoided_food(word),
    is_dietary_word_but_no_excuse(word),
    is_dietary_word(word),
    is_dietary_word_or_hint(word),
    is_heading_about_catering([word]),
  ]
}

test kinds_of {
  "eggs"     => [true, true, true, true, true]
  "coeliac"  => [false, true, true, true, true]
  "pregnant" => [false, false, true, true, true]
  "Low"      => [false, false, false, true, true]
  "salmon"   => [false, false, false, false, true]
  "dessert"  => [false, false, false, false, true]
  "kumquats" => [false, false, false, false, false]
}
