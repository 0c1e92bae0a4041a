// The words that dietary notes are made of. They help to tell a note from a name or an order, and
// to find its owner. A note doesn't need any of them to be kept.
import ./groups
import ./words { Word }

// The foods that notes often name. `served_foods` has those that only dishes tend to.
const avoided_foods = words.word_set("""
  alcohol almond apple avocado banana beef cashew celery cheese chicken chickpea chili chilli
  chocolate citrus coconut coriander corn crab cream crustacean dairy egg fig fish fruit garlic
  gelatin gelatine gluten hazelnut honey kiwi lactose lamb lentil lupin mango meat milk mollusc
  mushroom mustard nut oat onion peanut pecan pineapple pistachio pork prawn salt seafood seed sesame
  shellfish shrimp sodium soy soya spice strawberries strawberry sugar sulphite tomato tomatoes tree
  walnut wheat
  """)

// Each of these is a whole note by itself.
const diets = words.word_set("""
  celiac coeliac df diabetes diabetic epipen fodmap gf halal keto kosher paleo pescatarian pescetarian
  pregnant pureed teetotal vegan vegetarian veg veggie vg
  """)

// Each of these makes a note of the word before it, as in "nut allergy".
const reactions = words.word_set("allergy allergies intolerance intolerances intolerant")

const warnings = words.word_set("allergic anaphylactic anaphylaxis diet dietary")

const severities = words.word_set("mild serious severe strict")

// Capitalized notes such as "Jain" and "Low Carb" are made of these, but so are some names.
const hints = words.word_set("""
  based blended buddhist carb carbs fat food foods hindu jain liquidised liquidized low meal meals
  minced muslim plant plant-based portion portions puree raw small soft
  """)

pub fn is_avoided_food(word: Word) -> Bool {
  avoided_foods.has(word.key) or avoided_foods.has(word.key.trim_suffix("s"))
}

// Whether the word has its place in a dietary note, as "eggs", "coeliac" and "severe" do.
pub fn is_dietary_word(word: Word) -> Bool {
  is_avoided_food(word) or starts_note([word]) or severities.has(word.key)
}

// A hint such as "Low" is enough to suspect that what looks like a name is a note.
pub fn is_dietary_word_or_hint(word: Word) -> Bool { is_dietary_word(word) or hints.has(word.key) }

// "Pregnant" may say why someone can't come, as well as what they can't eat.
pub fn is_dietary_word_but_no_excuse(word: Word) -> Bool {
  is_dietary_word(word) and word.key != "pregnant"
}

// Returns each part of each word in the singular, so that "Tomatoes" and "tomato-free" share one.
fn stems(phrase: [Word]) -> List<Text> {
  runs = phrase.flat_map(word => word.key.split_in(ascii_set("-\"*")).map(run => copy run))
  runs.map(run => {
    bare = run.trim_prefix("“").trim_suffix("”")
    if bare.strip_suffix("ies") is some(start) { return "{start}y" }
    copy if bare.ends_with("oes") { bare.trim_suffix("es") } else { bare.trim_suffix("s") }
  })
}

// Returns the words in a dish's name that could be foods, whether or not they're listed as foods.
pub fn foods_in_dish(name: [Word]) -> List<Text> {
  stems(name.filter(word => word.starts_with_letter() and not is_plain_english(word)))
}

fn is_plain_english(word: Word) -> Bool {
  fillers.has(word.key)
    or diets.has(word.key)
    or hints.has(word.key)
    or word.key is "in" | "on" | "no" | "free"
    or groups.nouns.get([Word { ..word, key: word.key.trim_suffix("s") }]) is not none
}

const meats = "bacon beef chicken duck ham lamb meat pork steak turkey veal venison"
const fish = "bass cod fish haddock hake halibut salmon trout tuna"
const shellfish = "crab lobster mussel prawn scallop seafood shellfish shrimp"
const dairy = "butter cheese cream dairy milk"

table excluded_by(stem: Str) -> Text {
  "vegan" or "vg" or "plant"        => "{meats} {fish} {shellfish} {dairy} egg honey"
  "vegetarian" or "veggie" or "veg" => "{meats} {fish} {shellfish}"
  "pescatarian" or "pescetarian"    => meats
  "halal"                           => "bacon ham pork"
  "kosher"                          => "bacon ham pork {shellfish}"
  "meat"                            => meats
  "fish"                            => "{fish} seafood"
  "shellfish"                       => shellfish
  "seafood"                         => "{fish} {shellfish}"
  "dairy" or "df" or "lactose"      => dairy
  "nut"                             => "almond cashew hazelnut peanut pecan pistachio walnut"
  else                              => ""
}

// The foods that a diet can rule out of a dish, such as salmon.
const served_foods = words.word_set("{meats} {fish} {shellfish} {dairy}")

fn is_avoided_or_served_food(key: Str) -> Bool {
  [key, key.trim_suffix("s")].any(form => avoided_foods.has(form) or served_foods.has(form))
}

// If the words begin with a food that's in any list here, returns how many of them spell it. That's
// two for "hazel nuts", "hazel nut-free" and "red meat".
pub fn food_size(phrase: [Word]) -> Size? {
  first = try phrase.first()
  if not first.starts_with_letter() { return none }
  if is_avoided_or_served_food(first.key) { return 1 }
  second = try phrase.get(1)
  if not second.starts_with_letter() { return none }
  start = if first.key is "raw" | "red" { "" } else { first.key }
  if is_avoided_or_served_food(start + second.key.cut('-').0) { 2 } else { none }
}

// Returns the words of a note, any of which may be a food, and the foods that those take in.
pub fn foods_to_avoid(note: [Word]) -> List<Text> {
  named = stems(note)
  named + named.flat_map(stem => stems(words.split(excluded_by(stem))))
}

pub fn is_avoided_food_list(phrase: [Word]) -> Bool {
  phrase.all(word => is_avoided_food(word) or word.key is "and" | "or" | "/")
}

pub fn is_reaction(word: Word) -> Bool { reactions.has(word.key) or word.key == "free" }

// Returns the position of the word that makes foods to avoid of those before it, as in "nut
// allergies" or "nuts (allergic)". The one in "allergic to nuts" speaks of those after it.
pub fn find_list_end(phrase: [Word]) -> Int? {
  if phrase.find_where(word => reactions.has(word.key)) is some(at) { return at }
  last = try phrase.find_last_where(word => word.key != ")")
  if phrase[last].key is "allergic" | "anaphylactic" | "anaphylaxis" { last } else { none }
}

const heading_words = words.word_set("and eat food have notes requirements restrictions to")

// Whether the words begin with a heading for foods to avoid, as "Allergies:" and "Can't eat -" do.
pub fn starts_with_heading(phrase: [Word]) -> Bool {
  end = phrase.find_where(word => word.key is ":" | "-") else return false
  rest = phrase[..end].filter(word => not heading_words.has(word.key))
  not rest.is_empty() and rest.all(word => {
    reactions.has(word.key) or warnings.has(word.key) or word.key is "avoid" | "cant" | "cannot"
  })
}

// Whether the words begin with a request such as "vegan", "gluten free" or "no nuts".
pub fn starts_request(phrase: [Word]) -> Bool {
  first = phrase.first() else return false
  if first.key is "no" | "without" { return phrase.size > 1 }
  if first.key == "low" { return phrase.get(1) is some(food) and is_avoided_food(food) }
  diets.has(first.key)
    or diets.has(first.key.trim_suffix("s"))
    or first.key.ends_with("-free")
    or (is_avoided_food(first) and words.key_at(phrase, 1) == "free")
}

// Whether the words begin with something dietary. A food alone isn't, since it may be a dish or a
// surname.
pub fn starts_note(phrase: [Word]) -> Bool {
  first = phrase.first() else return false
  starts_request(phrase)
    or first.key.split('-').any(part => reactions.has(part) or warnings.has(part))
}

pub fn starts_note_or_avoided_food(phrase: [Word]) -> Bool {
  starts_note(phrase) or (phrase.first() is some(first) and is_avoided_food(first))
}

pub fn is_dietary(phrase: [Word]) -> Bool { find_note(phrase) is not none }

// Whether the words are dietary for a better reason than a "no", which "no longer coming" has too.
pub fn is_surely_dietary(phrase: [Word]) -> Bool {
  is_dietary(phrase) and phrase.any(word => is_avoided_food(word) or starts_note([word]))
}

// Whether the words say what to avoid, as "no eggs" and "vegan" do, and "severe allergy" doesn't.
pub fn says_what_to_avoid(phrase: [Word]) -> Bool {
  for at, word in phrase {
    if is_avoided_food(word) or (starts_request(phrase[at..]) and word.key != "epipen") {
      return true
    }
  }

  false
}

const catering_words = words.word_set("""
  allergen allergens course dessert diets dish dishes drink drinks eat eating eats entree mains
  menu restriction restrictions starter wine
  """)

// Whether any of the words is about food or diet, as in "Vegan?" and "Any allergies?".
pub fn is_heading_about_catering(phrase: [Word]) -> Bool {
  phrase.any(
    word => is_dietary_word_or_hint(word)
      or is_avoided_or_served_food(word.key)
      or catering_words.has(word.key)
  )
}

// None of these can turn a dietary note into a refusal.
const fillers = words.word_set("""
  / a all also am an and any are avoid avoids both drink eat eats for has have highly i im is need
  needs of or please plus raw red requirements requires restrictions severely sorry strictly thank
  thanks the to us very we with you
  """)

// Whether the word at this position is one that plain dietary notes are made of, where it stands.
// The "no" in "no nuts" is, and the one in "no, vegan" isn't.
pub fn is_plain_at(note: [Word], at: Size) -> Bool {
  word = note[at]
  match word.key {
    "no" | "without" => note.get(at + 1) is some(next) and can_go_without(next)
    "cant" | "cannot" | "doesnt" | "dont" => words.key_at(note, at + 1) is "eat" | "have" | "drink"
    "free" => at > 0 and is_avoided_food(note[at - 1])
    else => fillers.has(word.key)
      or (is_dietary_word_or_hint(word) and not has_unrelated_prefix(word))
      or (word.count() else 0) > 0
  }
}

fn can_go_without(word: Word) -> Bool {
  is_avoided_food(word) or reactions.has(word.key) or word.key is "dietary" | "raw" | "red"
}

// "Child-free" does, and "nut-free" doesn't.
fn has_unrelated_prefix(word: Word) -> Bool {
  (first, rest) = word.key.cut('-')
  rest is not none and not is_dietary_word_or_hint(Word { ..word, key: first })
}

// Returns the position at which the first dietary words start.
pub fn find_note(phrase: [Word]) -> Int? {
  for at in 0..phrase.size {
    if starts_note(phrase[at..]) { return at }
  }

  none
}

fn found_at(text: Str) -> Int? { find_note(words.split(text)) }

expect found_at("Ana no nuts") == 1
expect found_at("Ana Ortega Gluten Free") == 2
expect found_at("two vegans") == 1
expect found_at("severe nut-allergy") == 1
expect found_at("Tom Free, Sue Fish and Dr No") is none
