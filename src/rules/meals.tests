// Whose meal is whose, and that only what was ordered is served (rule 5).
import server/scenarios
import /src/guest_list { Entry }
import /src/main { unpacked }
import /src/meals
import /src/party { Diners, Portion, family, party_of }
import /src/records
import /src/samples { childs_meal, roast_beef, sea_bass }

// --- Orders ---

test "nobody is served a dish that wasn't ordered, and no more are cooked than there are guests" (
  orders: List<(Diners, Portion)>,
  is_luis_coming: Bool,
) {
  cell = orders.map(((diners, portion)) => "{diners.text} {portion}").join(", ")
  party = party_of(Entry {
    row: 2,
    names: family,
    replies: if is_luis_coming { "yes" } else { "yes, Luis no" },
    meals: cell,
  })

  expect party.notes.is_empty()
  expect meals.total(party.unplaced)
    <= party.people.count(person => person.status is :attending(none))

  for (portion, dish) in [
    (Portion.fish, sea_bass),
    (Portion.beef, roast_beef),
    (Portion.child, childs_meal),
  ] {
    ordered = orders.filter(order => order.1 == portion).sum(order => order.0.size)
    served = party.people.count(person => person.status == :attending(dish))
    expect served + meals.total(party.unplaced.filter(order => order.dish == dish)) <= ordered
  }
}

table Wording | is_name_first: Bool | between: Str {
  name_first  | true                | " "
  name_dash   | true                | " - "
  name_last   | false               | " "
  for_name    | false               | " for "
  colon       | false               | ": "
}

table Gap | text: Str {
  space   | " "
  link    | " and "
  comma   | ", "
}

test "whoever is written beside a dish gets that one, or is asked about" (wants_fish: [Bool; 3]) {
  wording = each(Wording.all)
  count = each("", "1 ")
  first_names = ["Ana", "Luis", "Mia"]
  cell = List
    .filled_by(3, at => {
      dish = count + if wants_fish[at] { "fish" } else { "beef" }
      pair = if wording.is_name_first { [first_names[at], dish] } else { [dish, first_names[at]] }
      pair.join(wording.between)
    })
    .join(each(Gap.all).text)

  party = party_of(Entry { row: 2, names: "Ana, Luis and Mia Ortega", meals: cell })
  for at, record in records.for_everyone(party) {
    ordered = if wants_fish[at] { "Sea bass" } else { "Roast beef" }
    expect record.meal == ordered or (record.meal == "UNDECIDED" and record.party_notes == cell)
  }
}

test "two guests aren't given each other's meals" with scenarios {
  expect unpacked(["Sue and Tom Hill,2,yes,fish Sue beef Tom,"]) == [
    "2 people, 2 attending, 1 note, 2 questions",
    "Sue Hill,,Sue,Hill,,adult,attending,UNDECIDED,,fish Sue beef Tom",
    "Tom Hill,,Tom,Hill,,adult,attending,UNDECIDED,,fish Sue beef Tom",
  ]
}

test "counts of dishes or replies that don't say whose they are leave that open" with scenarios {
  lines = unpacked([
    `Sue and Tom Hill,2,yes,"one fish, one beef",`,
    `"Ana, Luis and Mia Ortega",3,2 attending,,`,
    "Eve Reed and kids,4,yes,fish each,",
  ])
  expect lines[0] == "9 people, 6 attending, 0 notes, 3 questions"
  expect lines[1..3].all(line => line.contains(",attending,UNDECIDED,"))
  expect lines[3..6].all(line => line.contains(",awaiting reply,"))
  expect lines[6..].all(line => line.contains(",attending,Sea bass,"))
}

// --- Dishes that may be allergies ---

test "nobody is served the dish that their reply rules out" with scenarios {
  expect unpacked([`Ana and Luis Ortega,2,"Ana yes, Luis yes, no fish for Ana",Luis beef,`]) == [
    "2 people, 2 attending, 1 note, 1 question",
    "Ana Ortega,,Ana,Ortega,,adult,attending,UNDECIDED,no fish for Ana,",
    "Luis Ortega,,Luis,Ortega,,adult,attending,Roast beef,,",
  ]
}

test "nobody is served a dish that the cell of meals lists as their allergy" with scenarios {
  expect unpacked([`Sue and Tom Hill,2,yes,"Allergies: Sue nuts, Tom fish",`])[2]
    == "Tom Hill,,Tom,Hill,,adult,attending,UNDECIDED,,Allergies: Sue nuts, Tom fish"
  for meals in ["fish, nuts (allergic)", "fish, allergic", "fish - no thanks"] {
    expect unpacked(["Sue Hill,1,yes,\"{meals}\","])[1].contains(",attending,UNDECIDED,")
  }
}

test "a dish before a list that ends in \"allergy\" may be one of its foods, so isn't ordered" {
  cell = "all beef, Can't eat beef: Ana, Mia, Luis - severe allergy"
  party = party_of(Entry { row: 2, names: "Ana, Luis and Mia Ortega", meals: cell })
  expect party.notes.map(kept => (copy kept.text, kept.is_flagged())) == [(cell, true)]
  expect party.people.all(person => person.status == :attending(none))
}
