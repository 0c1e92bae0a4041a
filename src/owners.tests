import ./samples

fn owners_of(note: Str, names: Str = "Ana, Luis and Olive Ortega and guest") -> Owners {
  find(words.split(note), :by_itself, samples.directory_of(names))
}

test "a note that begins or ends with its owners is theirs" {
  expect owners_of(
    each(
      "Ana no nuts",
      "Ana: kumquats",
      "ana is allergic to all nuts and eggs",
      "Ana - Gluten Free",
      "Ana Ortega (coeliac)",
      "Ana is vegan and can't eat nuts, which is new",
      "Ana no nuts - it's an allergy",
      "Ana no cow's milk",
      "no nuts for Ana",
      "Vegan (Ana)",
    )
  ) == :known([0])
  expect owners_of("Luis & Ana are vegan") == :known([1, 0])
  expect owners_of("guest nut allergy") == :known([3])
  expect owners_of("everyone halal") == :known([0, 1, 2, 3])
}

test "a note that may be someone else's has no clear owner" {
  expect owners_of(
    each(
      "no nuts",
      "one vegan",
      "Ana",
      "Ana or Luis no nuts",
      "Ana and Bob no nuts",
      "Ana Smith no nuts",
      "Ana's mum is vegan",
      "Ana has a friend who is vegan",
      "Ana vegan and bob no nuts",
      "Ana is vegan and so is Luis",
      "Ana no nuts Luis no fish",
      "Ana is too",
      "Ana no nuts?",
      "Olive allergy",
      "no nuts except for Ana",
      "no nuts but not for Ana",
      "no nuts for Ana or Luis",
      "no nuts for Ana's guest",
    )
  ) == :not_stated
}

test "a lone guest owns a note unless it speaks of someone else" {
  expect owners_of("Kumquats", "Sue Hill") == :known([0])
  expect owners_of("her husband is vegan", "Sue Hill") == :not_stated
  expect owners_of("vegan", "") == :not_stated
}

test "a name that's only like a food, or is part of a longer one, makes an owner" {
  expect owners_of(each("Hazel no nuts", "Hazel: nut allergy"), "Hazel and Tom Hill") == :known([0])
  expect owners_of(each("Sue Lamb no nuts", "Mrs Lamb no nuts"), "Mrs Sue Lamb, Tom Hill")
    == :known([0])
}

test "a note about the kids says who, but may mean more than the only one that's known" {
  expect owners_of("kids no nuts", "Sue and Mia Hill and baby Leo") == :not_all_found
  expect owners_of("kids no nuts", "Sue Hill and 2 kids") == :known([1, 2])
}

test "a note that runs on has an owner only in a party of one" {
  note = words.split("Sue no nuts, kumquats")
  expect find(note, :run_on, samples.directory_of("Sue Hill")) == :known([0])
  expect find(note, :run_on, samples.directory_of("Sue and Tom Hill")) == :not_stated
}
