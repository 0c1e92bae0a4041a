import ./samples

// Shows the statements, and then each note with its owners, and a ? if it's unread.
fn shown(kind: Kind, text: Str, names: Str = "Ana and Luis Ortega plus two kids") -> Text {
  reading = read(text, kind, samples.sample_vocabulary(), samples.directory_of(names))
  shown_notes = reading.notes.map(note => {
    "<{note.text}> {note.owners}" + if note.is_unread { "?" } else { "" }
  })

  (reading.statements.map(statement => samples.summary(statement)) + shown_notes).join(", ")
}

expect shown(:meals, "two fish, one child's meal, Ana no nuts")
  == "2 Sea bass, 1 Child's meal, <Ana no nuts> [0]"

test "a food to avoid is never an order" {
  text = each(
    "Ana no fish",
    "Ana fish allergy",
    "Ana has a fish allergy",
    "Ana fish (allergic)",
    "Ana allergic to nuts, fish",
    "Ana can't have:\nnuts\nfish",
    "fish and shellfish allergy",
    "Ana: fish, egg, nut allergies",
    "fish - Ana is allergic",
    "Ana fish free",
    "no nuts, fish for Ana",
    "anything but fish",
  )
  reading = read(text, :meals, samples.sample_vocabulary(), samples.directory_of("Ana and Luis"))
  expect reading.statements.is_empty()
  expect reading.notes.map(note => note.text) == [words.tidy(text)]
}

test "a dish to avoid in a reply is neither a refusal nor an order" {
  text =
    each("no fish for Ana", "Ana no fish for Luis", "no fish (Ana)", "no beef x2", "no beef each")
  reading = read(text, :replies, samples.sample_vocabulary(), samples.directory_of("Ana and Luis"))
  expect reading.statements.is_empty()
  expect reading.notes.map(note => note.text) == [text]
}

expect shown(:replies, "Luis not coming fish for Ana") == "[1] no, [0] Sea bass"

// "Kids" is a dish too, but not here. As after any "no", the words are kept in case they're a note.
expect shown(:replies, "Luis no kids yes") == "[1] no, [2, 3] yes, <Luis no kids yes> []"

test "an order may have a note with it" {
  expect shown(:meals, "Ana fish no nuts") == "[0] Sea bass, <Ana fish no nuts> [0]"
  expect shown(:meals, "Luis beef (well done)") == "[1] Roast beef, <Luis beef (well done)> [1]"
  expect shown(:meals, "2 fish no sauce") == "2 Sea bass, <2 fish no sauce> []"
  expect shown(:meals, "Ana fish Luis no nuts") == "[0] Sea bass, <Ana fish Luis no nuts> []"
  expect shown(:meals, "fish, gluten free, thanks!", "Sue Hill") == "Sea bass, <gluten free> [0]"
  expect shown(:meals, "Ana no nuts, 2 fish") == "2 Sea bass, <Ana no nuts> [0]"
}

test "an order by diet is a note too" {
  expect shown(:meals, "Ana vegetarian") == "[0] Mushroom risotto, <Ana vegetarian> [0]"
  expect shown(:meals, "1 vegetarian") == "1 Mushroom risotto, <1 vegetarian> []"
  expect shown(:meals, "2 veggie", "Ana and Luis") == "2 Mushroom risotto, <2 veggie> [0, 1]"
}

test "what isn't on the menu is kept, and marked as unread" {
  expect shown(:meals, "two chicken, Luis beef wellington")
    == "<two chicken> []?, <Luis beef wellington> [1]?"
  expect shown(:meals, "fish or beef") == "<fish or beef> []?"
  expect shown(:meals, "Luis tbc, Ana not coming") == "[1] undecided, [0] no"
}

test "replies" {
  expect shown(:replies, "Yes, 2 fish") == "yes, 2 Sea bass"
  expect shown(:replies, "3") == "3 yes"
  expect shown(:replies, "just Ana") == "[0] yes, [1, 2, 3] no"
  expect shown(:replies, "Luis can't come (work)") == "[1] no, <Luis can't come (work)> [1]?"
  expect shown(:replies, "yes, except Luis") == "yes, [1] unsure, <except Luis> []?"
}

test "a note isn't a refusal" {
  expect shown(:replies, "yes, no nuts") == "yes, <no nuts> []"
  expect shown(:replies, "Ana no meat") == "<Ana no meat> [0]"
  expect shown(:replies, "Ana no gluten free bread") == "<Ana no gluten free bread> [0]"
}

table Food | text: Str {
  fish     | "fish"
  beef     | "beef"
  nuts     | "nuts"
  eggs     | "eggs"
}

type Foods = List<Food> where 1 <= it.size <= 4

// The ways to say that a list is of foods to avoid.
table Warning | before: Str       | after: Str         | names_owners: Bool {
  headed      | "Allergies: "     | ""                 | true
  dashed      | "allergic to - "  | ""                 | true
  lined       | "Intolerances:\n" | ""                 | true
  dietary     | "Dietary notes: " | ""                 | true
  avoided     | "Can't eat: "     | ""                 | true
  unowned     | "allergic to "    | ""                 | false
  noun        | ""                | " allergy"         | false
  bracketed   | ""                | " (allergic)"      | false
  adjective   | ""                | ", allergic"       | false
  stressed    | ""                | " - very allergic" | false
  severe      | ""                | " (anaphylactic)"  | false
}

test "a list of foods to avoid orders nothing, and all of it is kept" (foods: Foods, kind: Kind) {
  for warning in Warning.all {
    items = List.filled_by(foods.size, at => {
      owner = if warning.names_owners { ["Ana ", "Luis "][at % 2] } else { "" }
      owner + foods[at].text
    })

    text = warning.before + items.join(", ") + warning.after
    reading = read(text, kind, samples.sample_vocabulary(), samples.directory_of("Ana and Luis"))
    expect not reading.statements.any(statement => statement.choice is :dish(_))
    expect items.all(item => reading.notes.any(note => note.text.contains(item)))
  }
}

test "a dish that's turned down isn't ordered" {
  text = each("", "Ana ")
    + each("fish", "beef")
    + each(" no", " (no)", " no thanks", " - no thank you", " (no thanks)", " - no way")
  reading = read(text, :meals, samples.sample_vocabulary(), samples.directory_of("Ana and Luis"))
  expect reading.statements.is_empty()
  expect reading.notes.map(note => note.text) == [text]
}

// What comes before and after the answer to a label.
table Labeling | before: Str | after: Str {
  colon        | ": "        | ""
  tight        | ":"         | "."
  dash         | " - "       | ""
  long_dash    | "—"         | "!"
  hyphen       | "-"         | ""
  equals       | " = "       | ""
  question     | "? "        | ""
  two_marks    | "?: "       | ""
  round        | " ("        | ")"
  square       | "? ["       | "]"
}

test "a reply that's only a label and an answer means what the answer does alone" (
  labeling: Labeling,
) {
  answer = each("yes", "No", "MAYBE")
  cell = each("Attending", "coming") + labeling.before + answer + labeling.after
  expect shown(:replies, cell) == shown(:replies, answer)
}

test "a label and an answer among other words aren't read as the answer" {
  expect shown(:replies, "Attending: no nuts") == "yes, <Attending: no nuts> []"
  cell = each("Attending no", "Attending: no?", "Ana attending: no", "Attending: no, sorry")
  reading = read(cell, :replies, samples.sample_vocabulary(), samples.directory_of("Ana and Luis"))
  expect not reading.statements.any(statement => statement.choice == :reply(:no))
  expect reading.notes.any(note => note.is_unread)
}
