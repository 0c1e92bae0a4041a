// Who is in a party, what their cards say, and which names are queried (rules 3 and 6).
import server/scenarios { CommandResult, run_command }
import /src/guest_list { Entry }
import /src/main { headings, lines_of, unpack_list, unpacked, with_list }
import /src/party { NamePiece, party_of }
import /src/questions
import /src/records
import /src/samples
import /src/words { Count }

// --- Cards and seats ---

fn labels(names: Str, size: Str = "") -> Text {
  party_of(Entry { row: 2, names, size }).people.map(person => person.label).join(", ")
}

expect labels("Ana and Luis Ortega plus two kids")
  == "Ana Ortega, Luis Ortega, Child 1 with Ana Ortega, Child 2 with Ana Ortega"

expect labels("Sue Hill +1, Tom Lee +1") == "Sue Hill, Guest of Sue Hill, Tom Lee, Guest of Tom Lee"
expect labels("The Lees", "two") == "Family member 1 (The Lees), Family member 2 (The Lees)"

test "every word of a name comes from the cell" (pieces: List<NamePiece>, size: u8) {
  written = pieces.map(piece => piece.text).join(" ")
  for person in party_of(Entry { row: 2, names: written, size: "{size % 8}" }).people {
    name = person.name else continue
    expect name.printed() != ""
    expect name.printed().words().all(word => written.contains(word))
  }
}

test "a description of a guest isn't printed as their name" with scenarios {
  for names in ["Sue Hill and Invited Guest", "Nephew and Sue Hill", "Sue Hill and Mr TBC"] {
    lines = unpacked(["{names},2,yes,2 fish,"])
    expect lines[0] == "2 people, 2 attending, 0 notes, 1 question"
    expect lines[1..].count(line => line.contains(",,,,,companion,") or line.starts_with("Mr,"))
      == 1
  }
}

test "a companion in brackets, or under a plural title, has a seat" with scenarios {
  expect unpacked(["Sue Hill (plus one),,yes,fish each,", "The Drs Lee,,yes,beef each,"])[1..] == [
    "Sue Hill,,Sue,Hill,,adult,attending,Sea bass,,",
    "Guest of Sue Hill,,,,,companion,attending,Sea bass,,",
    "Dr Lee,Dr,,Lee,,adult,attending,Roast beef,,",
    "Dr Lee,Dr,,Lee,,adult,attending,Roast beef,,",
  ]
}

test "nobody gets one seat as a member of a group, and another by name" with scenarios {
  for names in [
    "Sue and Tom Hill and their two kids, Mia and Leo",
    "The Hill family of 4: Tom, Sue and 2 kids",
    "The Hill family: 2 adults, 2 kids",
  ] {
    expect unpacked(["\"{names}\",,yes,fish each,"])[0].starts_with("4 people, 4 attending,")
  }
}

test "someone who is listed twice is queried" with scenarios {
  with_list("Guests,Meals\nSue and Tom Hill,2 fish\nDr TOM HILL,beef", () => {
    expect run_command(unpack_list).exit_code == 0
    expect lines_of("questions.txt").last()
      == "  1. Dr TOM HILL is already on row 2. Are these two different people?"
  })
}

test "a plural title, a suffix, a familiar title and a wife's each make the right cards"
    with scenarios {
  expect unpacked([
    "The Drs Lee,2,yes,beef each,",
    `"John Smith, Jr.",1,yes,fish,`,
    "Aunt Sue,1,yes,fish,",
    "Mr and Mrs Tom Hill,2,yes,2 fish,",
  ])
    == [
      "6 people, 6 attending, 0 notes, 2 questions",
      "Dr Lee,Dr,,Lee,,adult,attending,Roast beef,,",
      "Dr Lee,Dr,,Lee,,adult,attending,Roast beef,,",
      "John Smith Jr.,,John,Smith,Jr.,adult,attending,Sea bass,,",
      "Aunt Sue,Aunt,Sue,,,adult,attending,Sea bass,,",
      "Mr Tom Hill,Mr,Tom,Hill,,adult,attending,Sea bass,,",
      "Mrs Hill,Mrs,,Hill,,adult,attending,Sea bass,,",
    ]
}

// --- Families and ages ---

table Family | text: Str {
  plural     | "The Nguyens"
  singular   | "The Nguyen family"
  bare       | "Nguyen family"
  household  | "the de la Cruz household"
}

type Members = Int where 1 <= it <= 999

test "a counted family gets that many seats and no names, and another size is queried" (
  wording: Family,
  members: Members,
  size: Count?,
) {
  for cell in ["{wording.text} ({members})", "{wording.text} [{members}]"] {
    party = party_of(Entry { row: 2, names: cell, size: size.map(it => "{it}") else "" })
    cards = records.place_cards(party)
    expect cards.size == members
    expect Set.of(cards.map(record => record.card)).size == members
    expect cards.all(record => record.title + record.first_name + record.surname == "")
    expect party.notes.is_empty() and party.name_doubts.is_empty()

    asked = questions.for_party(party, samples.sample_menu(), samples.sample_vocabulary())
    expect asked.any(question => question is :wrong_size(_)) == ((size else members) != members)
  }
}

test "a number in brackets counts a family, whatever the party size" with scenarios {
  nguyens = List.filled_by(
    4,
    at => "Family member {at + 1} (The Nguyens (4)),,,,,relative,attending,Sea bass,,",
  )
  lees = List.filled_by(
    3,
    at => "Family member {at + 1} (The Lee family (3)),,,,,relative,attending,Roast beef,,",
  )
  lines = unpacked(["The Nguyens (4),,yes,4 fish,", "The Lee family (3),5,yes,3 beef,"])
  expect lines[0] == "7 people, 7 attending, 0 notes, 3 questions"
  expect lines[1..] == nguyens + lees
}

test "children with ages in brackets are children" with scenarios {
  expect unpacked([`"Tom and Becky Marsh, Olivia (7), Jack (4)",4,yes,"2 beef, 2 kids",`]) == [
    "4 people, 4 attending, 0 notes, 0 questions",
    "Tom Marsh,,Tom,Marsh,,adult,attending,Roast beef,,",
    "Becky Marsh,,Becky,Marsh,,adult,attending,Roast beef,,",
    "Olivia Marsh,,Olivia,Marsh,,child,attending,Child's meal,,",
    "Jack Marsh,,Jack,Marsh,,child,attending,Child's meal,,",
  ]
}

test "a baby with an age in brackets keeps its note" with scenarios {
  row = `"Tom and Becky Marsh, Olivia (7), Jack (1)",4,yes,"2 beef, 1 kids meal",Jack no eggs`
  expect unpacked([row]) == [
    "4 people, 4 attending, 1 note, 1 question",
    "Tom Marsh,,Tom,Marsh,,adult,attending,Roast beef,,",
    "Becky Marsh,,Becky,Marsh,,adult,attending,Roast beef,,",
    "Olivia Marsh,,Olivia,Marsh,,child,attending,Child's meal,,",
    "Jack Marsh,,Jack,Marsh,,baby,attending,UNDECIDED,Jack no eggs,",
  ]
}

test "a number that may be a head count isn't an age" with scenarios {
  expect unpacked(["Tom Marsh and Sue (2),,yes,2 beef,"]) == [
    "2 people, 2 attending, 1 note, 2 questions",
    "Tom Marsh,,Tom,Marsh,,adult,attending,Roast beef,,2",
    "Sue,,Sue,,,adult,attending,Roast beef,,2",
  ]
}

test "a daughter of 25 isn't a child, and a son of 1 is a baby" with scenarios {
  rows = [
    "Tom Hill and daughter Mia Hill (age 25),2,yes,2 fish,",
    "Sue Lee and son Leo (age 1),2,yes,,",
  ]
  lines = unpacked(rows)
  expect lines[2].starts_with("Mia Hill,,Mia,Hill,,adult,")
  expect lines[4].starts_with("Leo Lee,,Leo,Lee,,baby,")
}

// --- Couples ---

// Returns the labels of those of whom the couple is asked "Is that name right?".
fn queried_names(entry: Entry) -> List<Text> {
  party = party_of(entry)
  questions.for_party(party, samples.sample_menu(), samples.sample_vocabulary())
    .filter_map(question => {
      :names(:guessed_name(at)) = question else return none
      copy party.people[at].label
    })
}

test "a couple that's made by its size is queried just when one of them has declined" {
  reply_cell = "John {each("yes", "no", "maybe")}, Jane {each("yes", "no", "maybe")}"
  entry = Entry { row: 2, names: "Mr and Mrs John and Jane Smith", size: "2", replies: reply_cell }
  declined = party_of(entry).people.count(person => person.status == :declined)
  expect queried_names(entry) == if declined == 1 { ["Mr John Smith"] } else { [] }
  expect queried_names(Entry { ..entry, names: "John and Jane Smith" }) == []
}

test "two titles and two first names are a couple in a party of two" with scenarios {
  rows = [
    `Mr and Mrs John and Jane Smith,2,yes,"John beef, Jane fish",`,
    "Mr and Mrs Hill and Eve Reed,3,yes,3 fish,",
  ]
  expect unpacked(rows) == [
    "5 people, 5 attending, 0 notes, 1 question",
    "Mr John Smith,Mr,John,Smith,,adult,attending,Roast beef,,",
    "Mrs Jane Smith,Mrs,Jane,Smith,,adult,attending,Sea bass,,",
    "Mr Hill,Mr,,Hill,,adult,attending,Sea bass,,",
    "Mrs Hill,Mrs,,Hill,,adult,attending,Sea bass,,",
    "Eve Reed,,Eve,Reed,,adult,attending,Sea bass,,",
  ]
}

test "a husband or a wife who is named after a comma gets one seat" with scenarios {
  expect unpacked([
    `"Sue Hill and her husband, Tom Hill",2,yes,2 fish,`,
    `"Luis Ortega and his wife, Ana Ortega",,yes,"Luis beef, Ana fish",`,
  ])
    == [
      "4 people, 4 attending, 0 notes, 0 questions",
      "Sue Hill,,Sue,Hill,,adult,attending,Sea bass,,",
      "Tom Hill,,Tom,Hill,,companion,attending,Sea bass,,",
      "Luis Ortega,,Luis,Ortega,,adult,attending,Roast beef,,",
      "Ana Ortega,,Ana,Ortega,,companion,attending,Sea bass,,",
    ]
}

// --- Guesses at a name ---

table Bracketed | text: Str {
  full          | "Bell Peppers"
  first_name    | "Mia"
  titled        | "Dr Okra"
  hinted        | "Priya Jain"
}

type BracketedNames = List<Bracketed> where 1 <= it.size <= 3

test "each name that comes from brackets after a group is queried once" (listed: BracketedNames) {
  group = each("+1", "and guest", "and 2 kids", "and kids", "and 4 friends", "and the Lee family")
  inside = listed.map(name => name.text).join(each(", ", " and "))
  entry = Entry { row: 2, names: "Sue Hill {group} ({inside})" }
  named = party_of(entry).people[1..].filter(person => person.name is not none)
  expect named.size == listed.size
  expect queried_names(entry).sorted() == named.map(person => person.label).sorted()
}

test "a name after \"son\" is queried just when that has a capital" {
  son = each("son", "Son", "SON")
  start = each("Tom Hill and", "Tom Hill,", "Tom Hill with his", "The Hill family: Tom and")
  entry = Entry { row: 2, names: "{start} {son}" + each(" Nguyen", " Van Lee", ": Leo") }
  child = party_of(entry).people[1]
  expect child.role == :child
  expect queried_names(entry) == if son == "son" { [] } else { [child.label] }
}

test "a guess at a name doesn't reach a card unasked" with scenarios {
  list = """
    {headings}
    Sue Hill +1 (Bell Peppers),2,yes,2 fish,
    Tom Reed and Son Nguyen,2,yes,2 fish,
    Mr and Mrs Hill and Jane Smith,2,"yes, Jane can't come",fish,
    Sam Lee and son Leo,2,yes,2 fish,
    """
  with_list(list, () => {
    expect run_command(unpack_list)
      == CommandResult { stdout: "8 people, 7 attending, 0 notes, 3 questions\n" }
    guessed = lines_of("questions.txt").filter_map(line => copy try line.cut_text("written ").1)
    expect guessed == ["Bell Peppers", "Nguyen Reed", "Mr Hill Smith"].map(
      name => "\"{name}\". Is that name right?"
    )
  })
}
