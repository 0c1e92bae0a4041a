// Whose a note is, and that one with no clear owner is flagged on the party (rule 2).
import server/scenarios { run_command }
import /src/guest_list { Entry }
import /src/kitchen
import /src/main { lines_of, unpack_list, unpacked, with_list }
import /src/party { Party, attendance_of, family, note_column, notes_of, party_of, unpack }
import /src/questions
import /src/records
import /src/samples { roast_beef, sea_bass }

// --- Notes that may be someone else's ---

test "a note with no clear owner is on everyone's record" with scenarios {
  with_list("Guests,Dietary\nSue Hill +1,Sue vegan; no nuts", () => {
    expect run_command(unpack_list).exit_code == 0
    expect lines_of("people.csv")[1].ends_with(",Sue vegan,no nuts")
    expect lines_of("people.csv")[2].ends_with(",,no nuts")
  })
}

test "a note in brackets that's about nobody else belongs to the name before it" {
  note = each("Jain", "no nuts and kumquats", "allergic to all nuts", "Sue is vegan", "EpiPen x2")
  expect notes_of(Entry { row: 2, names: "Sue ({note}) and Tom Hill" }) == ["{note} [0]"]
  expect notes_of(Entry { row: 2, names: "Sue Hill (she is vegan)" }) == ["she is vegan [0]"]
}

// Each speaks of someone besides Sue, or doesn't say who.
table Shared | text: Str {
  named      | "Tom no nuts"
  pair       | "Sue and Tom are vegan"
  both       | "both vegan"
  everyone   | "all coeliac"
  spouse     | "husband is vegan"
  pronoun    | "he has a nut allergy"
  one        | "one vegan"
  counted    | "2 gluten free"
  times      | "vegan x2"
  free_times | "gluten free x 2"
}

test "a note that may be someone else's isn't only on the record of the name beside it" {
  note = each(Shared.all).text
  couple = "Sue and Tom Hill"
  for entry in [
    Entry { row: 2, names: "Sue ({note}) and Tom Hill" },
    Entry { row: 2, names: couple, meals: "Sue fish ({note})" },
    Entry { row: 2, names: couple, replies: "Sue yes ({note})" },
    Entry { row: 2, names: couple, notes: note_column("Sue - {note}") },
  ] {
    party = party_of(entry)
    expect party.people.size == 2
    expect records.for_everyone(party).all(record => record.party_notes.contains(note))
    expect kitchen.sheet([party], samples.sample_menu()).contains("WHOLE PARTY")
  }
}

// Only the first two are words that the program knows for a person.
table Other | text: Str {
  named     | "Tom"
  spouse    | "husband"
  stranger  | "Zed"
  nickname  | "hubby"
  described | "the youngest"
}

table Predicate | text: Str {
  plain         | " is coeliac"
  owning        | " has a nut allergy"
  negative      | " can't eat kumquats"
  terse         | " no nuts"
  diet          | " gluten free"
  contracted    | "'s allergic to nuts"
  curly         | "’s vegan"
  possessive    | "'s nut allergy is severe"
}

test "what's said of anyone else is flagged, whatever they're called and whatever comes before" (
  other: Other,
  predicate: Predicate,
) {
  note = each("", "vegan - ", "no eggs / ", "no eggs but ") + other.text + predicate.text
  three = "Sue and Tom Hill +1"
  for entry in [
    Entry { row: 2, names: "Sue ({note}) and Tom Hill +1" },
    Entry { row: 2, names: three, meals: "Sue fish (no salt - {note})" },
    Entry { row: 2, names: three, notes: note_column("Sue: {note}") },
  ] {
    expect records.for_everyone(party_of(entry)).all(record => record.party_notes.contains(note))
  }
}

test "someone else's allergy isn't put on one guest alone" with scenarios {
  for row in [
    "Sue (Tom's allergic to nuts) and Tom Hill,2,yes,2 fish,",
    "Sue Hill (Tom has a nut allergy) +1,2,yes,2 fish,",
    "Sue Hill and 2 kids,3,yes,3 fish,Sue is vegan / youngest has a nut allergy",
    "The Hill family of 4 and a baby,5,yes,4 fish,kids no nuts",
  ] {
    expect unpacked([row])[1..].all(line => line.cut_last(',').1?.contains("nut") == true)
  }
}

// --- Names that are foods ---

// `food` is spelled with one of the guest's names.
table Namesake | guest: Str     | food: Str {
  surname      | "Mrs Sue Lamb" | "lamb"
  first_name   | "Honey Lee"    | "Honey"
  plural       | "Sue Oats"     | "oats"
  in_dishes    | "Sue Salmon"   | "salmon"
  joined       | "Hazel Lee"    | "Hazel nut"
  joined_many  | "Coco Lee"     | "coco nuts"
  hyphenated   | "Shell Lee"    | "Shell fish-free"
  two_words    | "Red Lee"      | "red meat"
}

table Mentioning | before: Str     | after: Str {
  allergy        | ""              | " allergy"
  listed         | ""              | " or egg allergy"
  bracketed      | ""              | " (allergic)"
  warned         | ""              | " - anaphylactic"
  headed         | "allergy: "     | ""
  determined     | "allergy: the " | ""
  dashed         | "can't eat - "  | ""
  explained      | "EpiPen for "   | ""
  aside          | "allergic ("    | ")"
  with_owner     | "Tom and "      | " - allergic"
}

test "a note about a food is flagged on the party, even if a guest is called that" (
  namesake: Namesake,
  mentioning: Mentioning,
) {
  names = "Tom Hill, {namesake.guest} and Sam Reed"
  note = mentioning.before + namesake.food + mentioning.after
  for entry in [
    Entry { row: 2, names, replies: "yes, {note}" },
    Entry { row: 2, names, meals: note },
    Entry { row: 2, names, notes: note_column(note) },
  ] {
    expect records.for_everyone(party_of(entry)).all(record => record.party_notes.contains(note))
  }
}

test "a name that's a food doesn't own the note in an order" {
  cell = each("lamb, fish (nut allergy)", "vegetarian - lamb")
  expect notes_of(Entry { row: 2, names: "Sue Lamb and Tom Hill", meals: cell }) == ["{cell} []"]
}

test "a guest who is called after a food owns a note that can only mean them" (namesake: Namesake) {
  names = "{namesake.guest} and Tom Hill"
  note =
    each("{namesake.guest} no nuts", "{namesake.guest}: nut allergy", "GF for {namesake.guest}")
  cells = note_column(note)
  expect notes_of(Entry { row: 2, names, notes: cells }) == ["{note} [0]"]

  // With nobody else in the party, it can't be anyone else's.
  for cell in ["{namesake.food} allergy", "{namesake.food} vegetarian"] {
    expect notes_of(Entry { row: 2, names: namesake.guest, meals: cell }) == ["{cell} [0]"]
  }
}

test "an allergy isn't put on one guest because their name is the food" with scenarios {
  expect unpacked([
    "Hazel and Tom Hill,2,yes,2 fish,Hazel nut allergy",
    "Sue Lamb and Sam Reed,2,yes,2 fish,allergy: lamb",
    "Hazel and Luis Ortega,2,yes,2 fish,Hazel no nuts",
  ])
    == [
      "6 people, 6 attending, 3 notes, 2 questions",
      "Hazel Hill,,Hazel,Hill,,adult,attending,Sea bass,,Hazel nut allergy",
      "Tom Hill,,Tom,Hill,,adult,attending,Sea bass,,Hazel nut allergy",
      "Sue Lamb,,Sue,Lamb,,adult,attending,Sea bass,,allergy: lamb",
      "Sam Reed,,Sam,Reed,,adult,attending,Sea bass,,allergy: lamb",
      "Hazel Ortega,,Hazel,Ortega,,adult,attending,Sea bass,Hazel no nuts,",
      "Luis Ortega,,Luis,Ortega,,adult,attending,Sea bass,,",
    ]
}

// --- Husbands and wives ---

// The ways for the names to call the second guest a husband or a wife.
table Introduction | before: Str                 | after: Str {
  unnamed          | "and her "                  | ""
  possessive       | "& Jo's "                   | ""
  named            | "and her "                  | " Pat Hill"
  first_name       | "with "                     | " Pat"
  comma            | "and his "                  | ", Pat Hill"
  colon            | "and "                      | ": Pat Hill"
  name_in_brackets | "and "                      | " (Pat Hill)"
  added            | "(and "                     | ")"
  after_name       | "and Pat Hill ("            | ")"
  after_guest      | "and guest ("               | ")"
  after_plus_one   | "+1 (her "                  | ")"
  after_both       | "and partner Pat Hill (my " | ")"
  dashed           | "and guest Pat Hill - "     | ""
}

// Gives what a row does with a note, a reply, an order and a table for `who`, one at a time.
fn outcomes_for(who: Str, names: Str) -> List<Party> {
  plain = Entry { row: 2, names, replies: "yes", meals: "all fish", table: "4" }
  [
    Entry { ..plain, notes: note_column("{who} is allergic to fish") },
    Entry { ..plain, replies: "yes, {who} can't come" },
    Entry { ..plain, meals: "all fish, {who} beef" },
    Entry { ..plain, table: "4, {who} 7" },
  ].map(entry => {
    unpack(entry, samples.sample_titles(), samples.sample_vocabulary(), samples.sample_plan())
  })
}

test "a spouse is meant by the word that the names have for them, and never by the other" {
  (own, other) = each(("husband", "wife"), ("Wife", "husband"))
  way = each(Introduction.all)
  names = "Jo Hill{each("", " ({other})")} {way.before}{own}{way.after}"

  [noted, replied, ordered, seated] = outcomes_for(own, names) else panic("there are four")
  expect noted.notes.last()?.owners == [1]
  expect replied.people.map(person => person.is_attending()) == [true, false]
  expect ordered.people[1].status == :attending(roast_beef)
  expect seated.people[1].table?.name == "7"

  for party in outcomes_for(other, names) {
    expect party.people.all(person => person.status == :attending(sea_bass))
    expect party.people.all(person => person.table?.name != "7")
    expect party.notes.last() is some(note) and note.text.contains(other) and note.is_flagged()
  }
}

test "either word means a companion whom the names call neither" {
  names = each("Jo Hill +1", "Jo Hill and partner Pat Hill", "Jo Hill and spouse")
  expect outcomes_for(each("husband", "wife", "partner"), names)[0].notes[0].owners == [1]
  expect outcomes_for("partner", "Jo Hill and her husband")[0].notes[0].owners == [1]
}

test "what's said of a wife isn't taken for her husband's, nor the reverse" with scenarios {
  lines = unpacked([
    "Sue Hill and her husband Tom Hill,,yes,2 fish,wife is allergic to fish",
    `Sam Reed and his wife Eve Reed,,"yes, husband can't come",fish,`,
    `Luis Ortega and his wife Ana Ortega,,yes,"1 fish, husband beef",`,
    "Jo Cho and her husband Wei Cho,,yes,2 fish,husband is allergic to fish",
  ])
  expect lines == [
    "8 people, 8 attending, 4 notes, 8 questions",
    "Sue Hill,,Sue,Hill,,adult,attending,Sea bass,,wife is allergic to fish",
    "Tom Hill,,Tom,Hill,,companion,attending,Sea bass,,wife is allergic to fish",
    "Sam Reed,,Sam,Reed,,adult,attending,UNDECIDED,,husband can't come",
    "Eve Reed,,Eve,Reed,,companion,attending,UNDECIDED,,husband can't come",
    "Luis Ortega,,Luis,Ortega,,adult,attending,UNDECIDED,,husband beef",
    "Ana Ortega,,Ana,Ortega,,companion,attending,UNDECIDED,,husband beef",
    "Jo Cho,,Jo,Cho,,adult,attending,Sea bass,,",
    "Wei Cho,,Wei,Cho,,companion,attending,Sea bass,husband is allergic to fish,",
  ]
}

test "\"wife\" means a companion whom the names call something else" with scenarios {
  expect unpacked(["Sue Hill and her mother,2,yes,2 fish,wife is allergic to fish"]) == [
    "2 people, 2 attending, 1 note, 2 questions",
    "Sue Hill,,Sue,Hill,,adult,attending,Sea bass,,",
    "Guest of Sue Hill,,,,,companion,attending,Sea bass,wife is allergic to fish,",
  ]
}

// --- Lists of names ---

// Each rules out beef for the people after it.
table Listing | text: Str {
  allergy     | "Allergic to beef: "
  diet        | "Vegetarian: "
  dashed      | "vegan - "
  worded      | "no beef for "
  unable      | "Can't eat beef: "
}

// The party doesn't know the last two, which may mean its unnamed guest.
table Listed | text: Str {
  first_name | "Luis"
  full_name  | "Luis Ortega"
  linked     | "and Luis"
  pair       | "Luis and Mia"
  three      | "Mia, Luis"
  companion  | "the guest"
  stranger   | "Zed"
  spouse     | "wife"
}

table Afterword | text: Str {
  severity      | " (mild)"
  other_food    | " (no eggs)"
  other_diet    | " [gluten free]"
  unknown       | " (since May)."
  dashed        | " - severe allergy"
  labeled       | ": EpiPen"
}

test "everyone in a list has its note, and their dish is queried, whatever follows the last" {
  note = "{each(Listing.all).text}Ana, {each(Listed.all).text}{each(Afterword.all).text}"
  names = "Ana, Luis and Mia Ortega +1"
  plain = Entry { row: 2, names, replies: "yes", meals: "all beef" }
  for entry in [
    Entry { ..plain, notes: note_column(note) },
    Entry { ..plain, replies: "yes, all beef", meals: note },
    Entry { ..plain, replies: "yes, {note}" },
  ] {
    party = party_of(entry)
    expect party.notes.map(kept => (copy kept.text, kept.is_flagged())) == [(note, true)]
    asked = questions.for_party(party, samples.sample_menu(), samples.sample_vocabulary())
    for at, person in party.people {
      has_beef = person.status == :attending(roast_beef)
      expect asked.has(:clash(at, note)) == has_beef
    }
  }
}

test "a name and brackets are a note of their own if no list of names comes before" {
  first = each("Ana vegan", "vegan (Ana)", "Ana: no nuts at all", "Ana - lamb")
  cells = note_column("{first}, Luis (no eggs)")
  expect notes_of(Entry { row: 2, names: family, notes: cells })[1..] == ["Luis (no eggs) [1]"]
}

test "what can stand alone after a list of names is still its own note, order or reply" {
  for next in [", Luis: vegan", ", Luis - no eggs", "; Luis (no eggs)", ", vegan (Luis)"] {
    cells = note_column("no nuts for Ana{next}")
    expect notes_of(Entry { row: 2, names: family, notes: cells })
      == ["no nuts for Ana [0]", "{next[2..]} [1]"]
  }

  for first in ["fish for Ana", "Vegetarian: Ana", "no nuts for Ana"] {
    party = party_of(Entry { row: 2, names: family, meals: "{first}, Luis (beef)" })
    expect party.people[1].status == :attending(roast_beef)
    expect party.notes.all(note => note.owners == [0])
  }

  expect attendance_of("yes, no nuts for Ana, Luis (not coming)", "")[1] == "not coming"
  expect attendance_of("yes, no nuts for Ana, Luis (sadly not)", "")[1] == "awaiting reply"
  expect attendance_of("yes, except for Ana, Luis (no eggs)", "")[0] == "awaiting reply"
}

test "the last name in a list keeps the list's note if brackets follow it" with scenarios {
  lines = unpacked([
    `Ana and Luis Ortega,,yes,2 fish,"Allergic to fish: Ana, Luis (mild)"`,
    `Sue and Tom Hill,,yes,2 beef,"Vegetarian: Sue, Tom (no eggs)"`,
    `Eve and Sam Reed,,yes,2 beef,"Eve vegan, Sam (no eggs)"`,
  ])
  expect lines == [
    "6 people, 6 attending, 4 notes, 7 questions",
    "Ana Ortega,,Ana,Ortega,,adult,attending,Sea bass,,Allergic to fish: Ana, Luis (mild)",
    "Luis Ortega,,Luis,Ortega,,adult,attending,Sea bass,,Allergic to fish: Ana, Luis (mild)",
    "Sue Hill,,Sue,Hill,,adult,attending,Roast beef,,Vegetarian: Sue, Tom (no eggs)",
    "Tom Hill,,Tom,Hill,,adult,attending,Roast beef,,Vegetarian: Sue, Tom (no eggs)",
    "Eve Reed,,Eve,Reed,,adult,attending,Roast beef,Eve vegan,",
    "Sam Reed,,Sam,Reed,,adult,attending,Roast beef,Sam (no eggs),",
  ]
}

// --- The kids ---

test "a note about the kids reaches every unnamed guest who may be one" {
  party = party_of(Entry {
    row: 2,
    names: each("The Hill family of 2", "Sue Hill and family", "Sue Hill and 2 kids")
      + each("", " and a baby", " and son Leo"),
    notes: note_column(each("kids no nuts", "no nuts for the children")),
  })

  for record in records.for_everyone(party) {
    expect record.kind == "adult" or (record.notes + record.party_notes).contains("no nuts")
  }
}

test "a note about the kids reaches one who has grown up" {
  party = party_of(Entry {
    row: 2,
    names: "Sue Hill and {each("", "kids")} Leo (16) and Mia (4)",
    notes: note_column("kids no nuts"),
  })

  for record in records.for_everyone(party)[1..] {
    expect (record.notes + record.party_notes).contains("no nuts")
  }
}

table Parents | text: Str {
  lone        | "Sue Hill"
  pair        | "Sue and Mia Hill"
  nephew      | "Sue Hill (halal) and nephew Zak"
}

table Offspring | text: Str           | count: Int {
  baby          | "baby Leo"          | 1
  daughter      | "daughter Eve Hill" | 1
  titled        | "Master Sam"        | 1
  aged          | "Ben (age 7)"       | 1
  unnamed       | "a child"           | 1
  twins         | "twins"             | 2
}

type Brood = List<Offspring> where 1 <= it.size <= 2

table AboutKids | before: Str    | after: Str {
  leading       | "the "         | " are vegan"
  terse         | ""             | " no beef"
  labeled       | ""             | ": kumquats"
  trailing      | "no beef for " | ""
  bracketed     | "vegan ("      | ")"
  with_adult    | "Sue and our " | " are vegan"
  by_diet       | ""             | " vegetarian"
  with_order    | ""             | " fish (no nuts)"
}

test "a note about several children is theirs if there are several, and is otherwise flagged" (
  parents: Parents,
  brood: Brood,
  about: AboutKids,
) {
  names = "{parents.text}; {brood.map(child => child.text).join("; ")}"
  note = about.before + each("kids", "Children") + about.after
  is_one = brood.sum(child => child.count) == 1
  for entry in [
    Entry { row: 2, names, notes: note_column(note) },
    Entry { row: 2, names, meals: note },
    Entry { row: 2, names, replies: "yes, {note}" },
  ] {
    party = party_of(entry)
    kept = party.notes.first_where(found => found.text == note) else panic("{note} is lost")
    expect kept.is_flagged() == is_one
    for at, person in party.people {
      expect kept.applies_to(at)
        == (is_one or person.role.is_young or (at == 0 and about == :with_adult))
    }
  }
}

test "a note about several children isn't owned by the one whose name it follows" {
  expect notes_of(Entry { row: 2, names: "Leo Hill (child) (kids no nuts), Sue and Mia Hill" })
    == ["kids no nuts []"]
}

test "a plural still gives the only child a reply, a meal or a table, and changes nobody else's" {
  names = "Sue and Mia Hill and baby Leo"
  [_, replied, ordered, seated] = outcomes_for("the kids", names) else panic("there are four")
  expect replied.people.map(person => person.is_attending()) == [true, true, false]
  expect ordered.people[2].status == :attending(roast_beef)
  expect seated.people.map(person => copy person.table?.name else "-") == ["4", "4", "7"]

  meal_cell = "kids no nuts, fish for Sue, Leo kids meal (no eggs)"
  party = party_of(Entry { row: 2, names, meals: meal_cell })
  expect party.people[0].status == :attending(sea_bass)
  expect party.notes[1].owners == [2]

  cells = note_column("Sue vegan, kids: kumquats")
  expect notes_of(Entry { row: 2, names, notes: cells })[0] == "Sue vegan [0]"
}

test "a note about the children doesn't go to the only one who is known to be one" with scenarios {
  note = "the children are allergic to fish"
  lines = unpacked([
    "Sue and Mia Hill and baby Leo,,yes,3 fish,{note}",
    "Tom Reed and 2 kids,,yes,3 fish,{note}",
  ])
  expect lines == [
    "6 people, 6 attending, 2 notes, 7 questions",
    "Sue Hill,,Sue,Hill,,adult,attending,Sea bass,,{note}",
    "Mia Hill,,Mia,Hill,,adult,attending,Sea bass,,{note}",
    "Leo Hill,,Leo,Hill,,baby,attending,Sea bass,,{note}",
    "Tom Reed,,Tom,Reed,,adult,attending,Sea bass,,",
    "Child 1 with Tom Reed,,,,,child,attending,Sea bass,{note},",
    "Child 2 with Tom Reed,,,,,child,attending,Sea bass,{note},",
  ]
}
