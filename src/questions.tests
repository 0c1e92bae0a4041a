import ./guest_list { Entry, NoteCell }
import ./samples

fn asked(
  names: Str,
  meals: Str = "all fish",
  size: Str = "",
  replies: Str = "yes",
  note: Str = "",
) -> List<Question> {
  phrases = samples.sample_vocabulary()
  entry = Entry {
    row: 2,
    names,
    size,
    replies: copy replies,
    meals,
    notes: [NoteCell { text: note }],
  }

  for_party(party.unpack(entry, samples.sample_titles(), phrases), samples.sample_menu(), phrases)
}

const couple = "Ana and Luis Ortega"

test "a clear row raises no questions" {
  expect asked(couple, "Ana fish no nuts, Luis beef", "2") == []
  expect asked("Aunt Sue", "vegetarian") == []
  expect asked("Sue Hill +1", "", "0", "no") == []
}

test "the party size is checked" {
  expect asked(couple, size: "3") == [:wrong_size(3)]
  expect asked(couple, size: "1") == [:wrong_size(1)]
  expect asked(couple, size: "1", replies: "Ana only") == []
  expect asked(couple, size: "2 or 3") == [:unread("Party size: 2 or 3")]
  expect asked("", "", "2") == [:nobody_named, :wrong_size(2)]
}

test "missing and guessed names are asked for" {
  expect asked("Luis Ortega and Ana + 1") == [:no_surname([1]), :unnamed([2])]
  expect asked("Mr and Mrs Tom Hill") == [:names(:guessed_name(0))]
}

test "a child who isn't given a surname is asked about" {
  expect asked("Tom Marsh and Sue Lee and kids Mia and Leo") == [:no_surname([2, 3])]
  expect asked("Tom Marsh, Olivia (15), Jack (4)") == [:no_surname([1, 2])]
  expect asked("Tom and Sue Marsh and kids Mia and Leo") == []
}

test "missing replies and meals are asked for" {
  expect asked(couple, "Ana fish", replies: "Ana yes") == [:awaiting([1])]
  expect asked(couple, "", replies: "1") == [:unclear_replies]
  expect asked(couple, "3 fish") == [:meals(:too_many_meals), :undecided([0, 1])]
}

test "a note is queried if it has no owner, may be a reply, or rules out its owner's dish" {
  expect asked(couple, note: "no nuts") == [:whose_note("no nuts")]
  expect asked(couple, note: "Luis can't come") == [:unread("Luis can't come")]
  expect asked(couple, "two fish, Ana no fish") == [:clash(0, "Ana no fish")]
  expect asked("Sue Hill (vegan)", "beef") == [:clash(0, "vegan")]
  expect asked("Sue Hill (pescatarian)", "fish") == []
  expect asked("Sue Hill", "risotto", note: "no mushrooms") == [:clash(0, "no mushrooms")]
}

// The food is in the dish's name, or is the kind of thing that it's made of.
table Plate | dish: Str               | food: Str   | has_meat: Bool {
  named     | "Roast beef"            | "beef"      | true
  plural    | "Tomato tart"           | "tomatoes"  | false
  unlisted  | "Stuffed aubergine"     | "aubergine" | false
  poultry   | "Duck with plums"       | "meat"      | true
  fish      | "Poached salmon"        | "fish"      | true
  seafood   | "Fish pie"              | "seafood"   | true
  crusted   | "Walnut-crusted turkey" | "nuts"      | true
}

fn is_queried(dish: Str, cell: NoteCell) -> Bool {
  dishes = menu.parse("Dish,Also called\n{dish},main".bytes) catch e { panic("{e.message}") }
  phrases = vocabulary.for_menu(dishes)
  entry = Entry { row: 2, names: "Sue Hill", meals: "main", notes: [cell] }
  for_party(party.unpack(entry, samples.sample_titles(), phrases), dishes, phrases)
    .any(question => question is :clash(_, _))
}

test "a dish is queried just when a note rules out its food, however that's written" (
  plate: Plate,
  is_in_dish: Bool,
) {
  food = if is_in_dish { plate.food } else { "kumquats" }
  for text in ["no {food}", "{food}-free", "{food} allergy", "NO \"{food}\"", "no *{food}*"] {
    expect is_queried(plate.dish, NoteCell { text }) == is_in_dish
  }

  expect is_queried(plate.dish, NoteCell { heading: "{food} allergy", text: "yes" }) == is_in_dish
  expect not is_queried(plate.dish, NoteCell { heading: "{food} allergy", text: "No" })
}

test "a dish with meat or fish is queried for any diet that has neither" (plate: Plate) {
  diet_name = each("vegan", "vg", "Vegetarian", "veg", "veggie", "plant-based", "plant based")
  expect is_queried(plate.dish, NoteCell { text: diet_name }) == plate.has_meat
  expect is_queried(plate.dish, NoteCell { heading: "{diet_name}?", text: "Y" }) == plate.has_meat
  expect not is_queried(plate.dish, NoteCell { heading: "{diet_name}?", text: "N" })
}

test "a word that a note shares with a dish isn't always a food" {
  expect asked("Sue Hill", "risotto", note: "vegetarian meal") == []
  expect not asked("Sue Hill and a child", "fish, kids meal", note: "child no nuts")
    .any(question => question is :clash(_, _))
  expect not is_queried("Duck with plums", NoteCell { text: "nothing with nuts" })
}

// Returns the positions of those whose meals are queried.
fn clashes(found: [Question]) -> List<Size> {
  found.filter_map(question => if question is :clash(at, _) { at } else { none })
}

test "a dish is queried for each guest whom the note is on, and for no other" {
  (note, people) = each(
    ("one of us is vegan", "[0, 1]"),
    ("beef makes me ill", "[0, 1]"),
    ("Luis no beef", "[1]"),
    ("Ana: beef disagrees", "[0]"),
  )

  // In a reply, the second and the last are kept as words that weren't understood.
  expect "{clashes(asked(couple, "2 beef", note: note))}" == people
  expect "{clashes(asked(couple, "2 beef", replies: "yes, {note}"))}" == people
}

// `unsafe` and `safe` are foods that the diet does and doesn't rule out.
table Regime  | notes: Str                 | unsafe: Str                         | safe: Str {
  vegan       | "vegan,vg,plant-based"     | "pork cod prawn cheese egg honey"   | "walnut"
  vegetarian  | "vegetarian,veggie,veg"    | "pork chicken cod prawn"            | "cheese egg"
  pescatarian | "pescatarian,pescetarian"  | "pork beef duck"                    | "cod prawn"
  halal       | "halal"                    | "pork ham bacon"                    | "beef prawn"
  kosher      | "kosher"                   | "pork ham bacon prawn crab"         | "beef cod"
  meat        | "no meat"                  | "pork lamb venison"                 | "cod cheese"
  fish        | "fish allergy"             | "cod salmon tuna seafood"           | "beef prawn"
  shellfish   | "shellfish allergy"        | "prawn shrimp crab lobster scallop" | "cod pork"
  seafood     | "no seafood"               | "cod prawn mussel"                  | "pork"
  dairy       | "dairy free,DF,no lactose" | "cheese cream butter milk"          | "egg beef"
  nuts        | "nut allergy"              | "almond peanut walnut hazelnut"     | "cheese"
}

test "each diet is queried against the foods that it rules out, and no others" {
  regime = each(Regime.all)
  for text in regime.notes.split(',') {
    for food in regime.unsafe.words() { expect is_queried("Baked {food}", NoteCell { text }) }
    for food in regime.safe.words() { expect not is_queried("Baked {food}", NoteCell { text }) }
  }
}
