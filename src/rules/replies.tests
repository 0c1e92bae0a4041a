// Who attends, by the cells of replies and meals (rules 7 and 8).
import server/scenarios { CommandResult, run_command }
import /src/guest_list { Entry }
import /src/kitchen
import /src/main { lines_of, unpack_list, unpacked, with_list }
import /src/party { CellPiece, Diners, Portion, attendance_of, family, party_of, with_note }
import /src/questions
import /src/samples

// --- Acceptances and cancellations ---

test "a yes with a plus-one after it means what it does alone, for a party that has one" {
  names = each("Sue Hill +1", "Sue and Tom Hill and guest")
  accepted = each("yes", "Attending", "will be there")
  plus_one = each(" +1", "+1", " plus one", " (+1)", " - plus one")
  party = party_of(Entry { row: 2, names, replies: accepted + plus_one })
  expect party.people.all(person => person.is_attending()) and party.notes.is_empty()

  // Other replies may be for the companion alone.
  other = party_of(Entry { row: 2, names, replies: copy each("yes for +1", "no +1") })
  expect other.people[0].status == :awaiting
}

test "\"yes +1\" accepts for the guest who was invited, too" with scenarios {
  expect unpacked(["Sue Hill +1,2,yes +1,2 fish,"])[1..] == [
    "Sue Hill,,Sue,Hill,,adult,attending,Sea bass,,",
    "Guest of Sue Hill,,,,,companion,attending,Sea bass,,",
  ]
}

// A capital may start a name, so `plain` has one if `text` does.
table Cancellation | text: Str     | plain: Str {
  british          | "Cancelled"   | "Not coming"
  american         | "canceled"    | "not coming"
  dropped_out      | "dropped out" | "not coming"
}

test "a cancellation means what \"not coming\" does, wherever it's written" (
  before: List<CellPiece>,
  cancellation: Cancellation,
  after: List<CellPiece>,
) {
  start = before.map(piece => piece.text).join(" ")
  end = after.map(piece => piece.text).join(" ")
  for lead in ["", "yes,", "yes, Luis", "yes, sadly Luis"] {
    cell = "{lead} {start} {cancellation.text} {end}"
    plain = "{lead} {start} {cancellation.plain} {end}"
    expect attendance_of(cell, "2 fish") == attendance_of(plain, "2 fish")
    expect attendance_of("yes", cell) == attendance_of("yes", plain)
  }
}

test "those who have cancelled aren't cooked for, and keep their notes" with scenarios {
  expect unpacked([
    "Ana and Luis Ortega,2,Cancelled,2 fish,Ana no nuts",
    `Sue and Tom Hill,2,"yes, Tom dropped out",Sue fish,`,
  ])
    == [
      "4 people, 1 attending, 1 note, 1 question",
      "Ana Ortega,,Ana,Ortega,,adult,not coming,,Ana no nuts,",
      "Luis Ortega,,Luis,Ortega,,adult,not coming,,,",
      "Sue Hill,,Sue,Hill,,adult,attending,Sea bass,,",
      "Tom Hill,,Tom,Hill,,adult,not coming,,,",
    ]
}

test "\"yes, sadly cancelled\" is attending, and is queried" with scenarios {
  expect unpacked([`Sue Hill,1,"yes, sadly cancelled",fish,`])[0]
    == "1 person, 1 attending, 1 note, 1 question"
}

test "a name beside \"no\" and an unknown word is awaiting a reply, despite a yes for all"
    with scenarios {
  list = "\u{feff}Names;Email;Side;RSVP;Meal choice\r\n"
    + "Ana and Luis Ortega;ana at home;bride;yes, Ana no kumquats;Luis beef\r\n"
  with_list(list, () => {
    expect run_command("{unpack_list} --ignore Side")
      == CommandResult { stdout: "2 people, 1 attending, 1 note, 2 questions\n" }
    expect lines_of("people.csv")[1..] == [
      "2,Ana Ortega,,Ana,Ortega,,adult,awaiting reply,,Ana no kumquats,",
      "2,Luis Ortega,,Luis,Ortega,,adult,attending,Roast beef,,",
    ]
  })
}

// --- An order in place of a reply ---

table Remark | text: Str                         | is_dietary: Bool {
  owned      | "Ana no nuts"                     | true
  ownerless  | "one of us is coeliac"            | true
  bracketed  | "vegan (Ana and Luis)"            | true
  listed     | "Luis allergic to eggs, figs"     | true
  stressed   | "Ana: nut allergy - very severe"  | true
  regretful  | "sadly not"                       | false
  away       | "away that weekend"               | false
  foreign    | "no podemos ir"                   | false
  mixed      | "Luis is vegan but is not coming" | false
}

table Mark | text: Str {
  comma    | ", "
  period   | ". "
  dash     | " - "
}

test "an order stands in for a reply that has only dietary notes, and for no other" (
  remarks: List<Remark>,
  mark: Mark,
  is_order_in_reply: Bool,
) {
  written = remarks.map(remark => remark.text).join(mark.text)
  party = party_of(Entry {
    row: 2,
    names: family,
    replies: if is_order_in_reply { "2 fish, {written}" } else { written },
    meals: if is_order_in_reply { "" } else { "2 fish" },
  })

  is_only_dietary = remarks.all(remark => remark.is_dietary)
  for person in party.people {
    expect if is_only_dietary { person.is_attending() } else { person.status == :awaiting }
  }

  sheet = kitchen.sheet([party], samples.sample_menu())
  expect remarks.all(remark => remark.text.split(',').all(part => sheet.contains(part.trim())))
}

test "a blank reply, a dietary note or a remark after a yes leaves a party attending"
    with scenarios {
  expect unpacked([
    "Ana and Luis Ortega,2,,2 fish,",
    "Sue and Tom Hill,2,Sue no nuts,2 fish,",
    `Eve and Sam Reed,2,"yes, arriving late",2 beef,`,
  ])
    == [
      "6 people, 6 attending, 2 notes, 1 question",
      "Ana Ortega,,Ana,Ortega,,adult,attending,Sea bass,,",
      "Luis Ortega,,Luis,Ortega,,adult,attending,Sea bass,,",
      "Sue Hill,,Sue,Hill,,adult,attending,Sea bass,Sue no nuts,",
      "Tom Hill,,Tom,Hill,,adult,attending,Sea bass,,",
      "Eve Reed,,Eve,Reed,,adult,attending,Roast beef,,arriving late",
      "Sam Reed,,Sam,Reed,,adult,attending,Roast beef,,arriving late",
    ]
}

test "orders don't change who attends, if the couple is asked to explain the reply" (
  pieces: List<CellPiece>,
  orders: List<(Diners, Portion)>,
) {
  reply_cell = pieces.map(piece => piece.text).join(" ")
  meal_cell = orders.map(((diners, portion)) => "{diners.text} {portion}").join(", ")
  party = party_of(Entry { row: 2, names: family, replies: reply_cell })
  asked = questions.for_party(party, samples.sample_menu(), samples.sample_vocabulary())
  if asked.any(question => question is :unread(_)) {
    expect attendance_of(reply_cell, meal_cell) == attendance_of(reply_cell, "")
  }
}

test "an order doesn't stand in for a reply that wasn't understood" with scenarios {
  expect unpacked(["Ana and Luis Ortega,2,Sadly not,2 fish,"]) == [
    "2 people, 0 attending, 1 note, 3 questions",
    "Ana Ortega,,Ana,Ortega,,adult,awaiting reply,,,Sadly not",
    "Luis Ortega,,Luis,Ortega,,adult,awaiting reply,,,Sadly not",
  ]
}

test "a confirmed order doesn't stand in for a reply that wasn't understood" with scenarios {
  expect unpacked([`Ana and Luis Ortega,2,Sadly not,"2 fish, confirmed",`])[1..] == [
    "Ana Ortega,,Ana,Ortega,,adult,awaiting reply,,,Sadly not",
    "Luis Ortega,,Luis,Ortega,,adult,awaiting reply,,,Sadly not",
  ]
}

table Excuse | text: Str {
  away       | "away"
  capital    | "Abroad"
  foreign    | "imposible"
  cross      | "✗"
  hyphenated | "double-booked"
}

test "one unknown word anywhere among dietary notes stops an order standing in for a reply" (
  remarks: List<Remark>,
  mark: Mark,
  excuse: Excuse,
  position: u8,
) {
  written = remarks.filter(remark => remark.is_dietary).map(remark => remark.text).join(mark.text)
  cell = with_note(written.words().map(word => copy word), position, excuse.text)
  for meal_cell in ["2 fish", "all beef", "Ana fish"] {
    expect not attendance_of(cell, meal_cell).has("attending")
  }
}

test "an order doesn't stand in for a refusal that has a dietary word in it" with scenarios {
  for reply in ["too pregnant to fly", "Ana no nuts, away"] {
    lines = unpacked(["Ana and Luis Ortega,2,\"{reply}\",2 fish,"])
    expect lines[0].starts_with("2 people, 0 attending, 1 note,")
    expect lines[1..].all(line => line.contains(",awaiting reply,") and line.contains(reply))
  }
}

// --- A yes against a refusal ---

// Each accepts for all of `family`.
table Acceptance | text: Str {
  plain          | "yes"
  listed         | "Ana, Luis and the kids yes"
  one_by_one     | "Ana yes, Luis coming, kids confirmed"
  only           | "only Ana and Luis and the kids"
  counted        | "4 attending"
}

table Refusal | text: Str {
  cancelled   | "cancelled"
  declined    | "not coming"
  everyone    | "we have dropped out"
  explained   | "regrets (illness)"
  counted     | "4 cancelled"
  nobody      | "0 attending"
}

test "a party that both accepts and refuses as a whole has nobody attending, and is queried" (
  acceptance: Acceptance,
  refusal: Refusal,
) {
  (yes, no) = (acceptance.text, refusal.text)
  for (reply_cell, meal_cell) in [
    ("{yes}, {no}", "4 fish"),
    ("{no}; {yes}", ""),
    ("{yes}, {no}", "Ana confirmed"),
    (copy yes, no),
  ] {
    party = party_of(Entry { row: 2, names: family, replies: reply_cell, meals: meal_cell })
    expect party.people.all(person => person.status == :awaiting)
    expect party.has_unclear_replies
  }
}

test "a yes isn't enough when a refusal follows it after a mark" {
  accepted = each("yes", "Ana, Luis and the kids coming")
  refused = each("cancelled", "all not coming", "no")
  cell = accepted + each(" - {refused}", ": {refused}", " ({refused})")
  expect attendance_of(cell, "4 fish").all(reply => reply == "awaiting reply")
}

test "a yes among the meals leaves someone awaiting a reply if the reply refused for them" {
  reply_cell = each("no", "0", "4 declined", "Ana only", "no, Ana yes", "Ana yes, 1 attending")
  without = attendance_of(reply_cell, "")
  expect without[1] == "not coming"
  meal_cell = each("Luis confirmed", "fish, Luis is coming")
  expect attendance_of(reply_cell, meal_cell)[1] == "awaiting reply"
  expect (attendance_of(reply_cell, meal_cell)[0] == "attending") == (without[0] == "attending")
}

test "a yes by name still counts where it undoes no refusal, or only a part of one" {
  expect attendance_of("no, Ana only", each("", "Ana confirmed", "Luis confirmed"))[0]
    == "attending"
  expect attendance_of("no, Ana only", "")[1..].all(reply => reply == "not coming")
  expect attendance_of(each("", "maybe", "kids no"), "Ana confirmed")[0] == "attending"
  expect attendance_of(each("yes - no nuts", "yes (none)", "yes - can't come early"), "")
    .all(reply => reply == "attending")
}

test "a yes by name doesn't quietly undo a refusal" with scenarios {
  expect unpacked([
    `Sue and Tom Hill,2,"Sue and Tom yes, cancelled",2 fish,`,
    "Eve Reed,1,no,Eve confirmed,",
    `Ana and Luis Ortega,2,"no, Ana only",fish,`,
  ])
    == [
      "5 people, 1 attending, 0 notes, 3 questions",
      "Sue Hill,,Sue,Hill,,adult,awaiting reply,,,",
      "Tom Hill,,Tom,Hill,,adult,awaiting reply,,,",
      "Eve Reed,,Eve,Reed,,adult,awaiting reply,,,",
      "Ana Ortega,,Ana,Ortega,,adult,attending,Sea bass,,",
      "Luis Ortega,,Luis,Ortega,,adult,not coming,,,",
    ]
}
