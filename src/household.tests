import ./groups { Role }
import ./names { Name }
import ./samples

// Shows the guests, then the remarks with their owners, and then the doubts.
fn shown(cell: Str, size: Count? = none) -> Text {
  household = read(cell, size, samples.sample_titles())
  guests = household.guests.map(guest => {
    name = guest.name else return "<{guest.role.name}>"
    name.printed() + if guest.role == :adult { "" } else { " <{guest.role.name}>" }
  })

  remarks = household.remarks.map(remark => {
    "\"{words.quote(remark.words)}\"" + if remark.guest is some(at) { " of {at}" } else { "" }
  })

  (guests + remarks + household.doubts.map(doubt => "{doubt}")).join(", ")
}

test "unnamed companions get a seat and no name" {
  expect shown("Ana and Luis Ortega plus two kids") == "Ana Ortega, Luis Ortega, <child>, <child>"
  expect shown("Sue Hill +1") == "Sue Hill, <companion>"
  expect shown("Sue Hill & Guest") == "Sue Hill, <companion>"
  expect shown("Sue Hill plus-one") == "Sue Hill, <companion>"
  expect shown("Sue Hill and TBC") == "Sue Hill, <companion>"
  expect shown("sue hill with her husband and a baby") == "sue hill, <companion>, <baby>"
  expect shown("Sue Hill and Baby Hill") == "Sue Hill, <baby>"
  expect shown("Sue Hill + 2 kids (ages 5 and 7)") == "Sue Hill, <child>, <child>"
}

test "a description or a placeholder isn't a name" {
  companion = each("guest TBC", "To Be Confirmed", "Sue's Mother", "One Extra Guest")
  expect shown("Sue Hill and {companion}") == "Sue Hill, <companion>"
  expect shown("Sue Hill and her 2 young children") == "Sue Hill, <child>, <child>"
  expect shown("Guest Of Honour") == `<companion>, "Guest Of Honour", stray_words`
  expect shown("The nut allergy table") == `"The nut allergy table", stray_words`
}

expect shown("Son Nguyen and son Minh") == "Son Nguyen, Minh Nguyen <child>"

test "a group's members may be named" {
  expect shown("Sue Hill and kids Mia and Leo") == "Sue Hill, Mia Hill <child>, Leo Hill <child>"
  expect shown("Sue Hill, 3 kids (Mia, Leo)")
    == "Sue Hill, Mia Hill <child>, Leo Hill <child>, <child>, guessed_name(1), guessed_name(2)"
  expect shown("Sue Hill, son Leo and Tom Lee") == "Sue Hill, Leo <child>, Tom Lee"
  expect shown("Tom Hill and wife Sue") == "Tom Hill, Sue <companion>"
  expect shown("The Ortega family: Ana, Luis") == "Ana Ortega, Luis Ortega"
  expect shown("Sue Hill and guest (Tom Lee)") == "Sue Hill, Tom Lee <companion>, guessed_name(1)"
}

test "brackets after a group that may be a name or a note are both, and are queried" {
  expect shown("Sue Hill and guest (Tom)") == `Sue Hill, Tom <companion>, "Tom", guessed_name(1)`
  expect shown("Sue Hill +1 (Priya Jain)")
    == `Sue Hill, Priya Jain <companion>, "Priya Jain", guessed_name(1)`
  expect shown("Sue Hill +1 (Yams, Okra)")
    == `Sue Hill, Yams <companion>, Okra, "Yams, Okra", guessed_name(1), guessed_name(2)`
}

test "Jain is still a surname" {
  expect shown("Priya and Raj Jain") == "Priya Jain, Raj Jain"
  expect shown("Mr and Mrs Jain") == "Mr Jain, Mrs Jain"
  expect shown("The Jain family: Priya") == "Priya Jain"
}

test "a child doesn't take one of two surnames" {
  expect shown("Sue Hill, Tom Lee and Mia (age 7)") == "Sue Hill, Tom Lee, Mia <child>"
  expect shown("Sue Hill and Master Leo") == "Sue Hill, Master Leo Hill <child>"
}

test "the stated size only sizes a group that has no count" {
  expect shown("The Ortega family", 3) == "<relative>, <relative>, <relative>"
  expect shown("Sue Hill and kids", 4) == "Sue Hill, <child>, <child>, <child>"
  expect shown("Sue Hill and kids") == "Sue Hill, <child>, <child>, group_size(child)"
  expect shown("Sue Hill and family", 1) == "Sue Hill, <relative>, group_size(relative)"
  expect shown("Sue Hill", 3) == "Sue Hill"
}

test "a surname isn't shared across a new line or an unnamed guest" {
  expect shown("Ana\nLuis Ortega") == "Ana, Luis Ortega"
  expect shown("Ana and guest, Luis Ortega") == "Ana, <companion>, Luis Ortega"
  expect shown("The Rev Tom Hill, Jr.") == "Rev Tom Hill Jr."
}

test "words in brackets are kept" {
  expect shown("Ana (vegan) and Luis (no nuts) Ortega")
    == `Ana Ortega, Luis Ortega, "vegan" of 0, "no nuts" of 1`
  expect shown("Ana and Luis Ortega (vegan)") == `Ana Ortega, Luis Ortega, "vegan"`
  expect shown("Sue Hill and guest (Nuts)") == `Sue Hill, <companion>, "Nuts"`
  expect shown("2 kids: Mia, baby Leo (no milk)") == `Mia <child>, <child>, Leo <baby>, "no milk"`
}

test "a note isn't lost in the name of a family, or of whoever a guest comes with" {
  for cell in ["Sue Hill and kumquats for Sue's mother", "Sue Hill and Kumquats For Sue's Mother"] {
    expect shown(cell) == "Sue Hill, <companion>, \"{cell}\", stray_words"
  }

  for cell in ["Sue Hill, kumquats for the family", "sue hill, kumquats for the family"] {
    expect shown(cell, 2).ends_with("<relative>, \"{cell}\", stray_words")
  }

  expect shown("Sue Hill's guest") == "<companion>"
  expect shown("Sue Hill and bride's mother") == "Sue Hill, <companion>"
  expect shown(each("The Ortega Ruiz family", "The ortegas", "The Jain family"), 2)
    == "<relative>, <relative>"
  expect shown("Low Carb family", 2) == `<relative>, <relative>, "Low Carb family", stray_words`
}

test "capitals in brackets don't take the seats of names that have none" {
  expect shown("sue hill (GF)") == `sue hill, "GF" of 0`
  expect shown("ana and luis ortega (No Nuts)") == `ana ortega, luis ortega, "No Nuts"`
  expect shown("sue hill and guest (Tom Lee)") == "sue hill, Tom Lee <companion>, guessed_name(1)"
  expect shown("sue hill +1 (Tom hates soup)") == `sue hill, <companion>, "Tom hates soup"`
}

test "a note among the names is kept, and isn't a guest" {
  for cell in [
    "Sue Hill no nuts",
    "Sue Hill - Kiwi",
    "Sue Hill, GF",
    "Sue Hill, Low Sodium",
    "Sue Hill, Shellfish",
    "Sue Hill, Soft Foods",
    "Sue Hill, Jain",
    "Sue Hill Pureed",
    "Sue Hill, Kiwi Allergy",
    "Sue Hill Gluten Free",
    "Sue Hill, No Nuts, Eggs and Fish",
    "Sue Hill needs soft food",
    "Sue Hill 🥜",
  ] {
    expect shown(cell) == "Sue Hill, \"{cell}\", stray_words"
  }
}

expect shown("") == ""
expect shown("Total") == `"Total", stray_words`

type Age = Int where 0 <= it <= 20
data Relative { age: Age?, is_vegan: Bool }
type Relatives = List<Relative> where 1 <= it.size <= 4

// The ways that a cell may give a surname, around a list of first names.
table Frame | start: Str              | end: Str         | others: Int {
  parents   | "Tom and Becky Marsh, " | ""               | 2
  titled    | "Dr Marsh with "        | " + 1"           | 2
  family    | "The Marsh family: "    | ""               | 0
  last      | ""                      | " and Tom Marsh" | 1
  trailing  | ""                      | " Marsh"         | 0
}

fn cell_of(frame: Frame, relatives: [Relative], age_word: Str) -> Text {
  listed = List.filled_by(relatives.size, at => {
    ["Olivia", "Jack", "Aunt Mia", "Leo"][at]
      + (if relatives[at].age is some(age) { " ({age_word}{age})" } else { "" })
      + (if relatives[at].is_vegan { " (vegan)" } else { "" })
  })

  frame.start + listed.join(", ") + frame.end
}

test "a number after a first name is an age, unless it may count the row" (
  frame: Frame,
  relatives: Relatives,
) {
  cell = cell_of(frame, relatives, "")
  ages = relatives.filter_map(relative => relative.age)
  household = read(cell, none, samples.sample_titles())
  expect household.guests.size == frame.others + relatives.size
  if ages is [only] and only == household.guests.size {
    expect household.guests.all(guest => not guest.role.is_young)
    expect household.remarks.any(remark => words.quote(remark.words) == "{only}")
    return
  }

  expect shown(cell) == shown(cell_of(frame, relatives, "age "))
  expect household.guests.count(guest => guest.role == :baby) == ages.count(age => age < 2)
  expect household.guests.count(guest => guest.role == :child) == ages.count(age => 2 <= age < 13)
  expect household.remarks.map(remark => words.quote(remark.words))
    == relatives.filter(relative => relative.is_vegan).map(_ => copy "vegan")
}

test "a number is only an age when it's alone, straight after a first name, beside a surname" {
  expect shown("Olivia Marsh (7)") == `Olivia Marsh, "7" of 0`
  expect shown("Tom and Olivia (7)") == `Tom, Olivia, "7"`
  expect shown("Tom Marsh, Miss Marsh (7)") == `Tom Marsh, Miss Marsh, "7"`
  expect shown("Tom Marsh, Olivia (vegan) (7)") == `Tom Marsh, Olivia, "vegan", "7"`
  aside = each("x3", "1.5", "1000", "7 nuts")
  expect shown("Tom Marsh, Olivia ({aside})") == "Tom Marsh, Olivia, \"{aside}\""
}

test "ages among other numbers and names" {
  expect shown("Tom Marsh, Olivia (2), Jack (2)")
    == "Tom Marsh, Olivia Marsh <child>, Jack Marsh <child>"
  expect shown("Tom Marsh (40) and Olivia (2)") == `Tom Marsh, Olivia Marsh <child>, "40" of 0`
  expect shown("Tom Marsh, Olivia (4) and kids", 4) == `Tom Marsh, Olivia, <child>, <child>, "4"`
  expect shown("Mary Jane [seven] Marsh") == "Mary Jane Marsh <child>"
  expect shown("The Marsh family, Olivia (7)", 3) == "Olivia <child>, <relative>, <relative>"
}

test "a number only counts a family that has the cell to itself, and no other count" {
  pair = "<relative>, <relative>"
  aside = each("0", "1000", "2 vegan")
  expect shown("The Lees ({aside})") == "{pair}, \"{aside}\", group_size(relative)"
  expect shown("The Lees (3) (vegan)") == "{pair}, \"3\", \"vegan\", group_size(relative)"
  expect shown("The Lees vegan (3)")
    == "{pair}, \"3\", \"The Lees vegan (3)\", stray_words, group_size(relative)"
  expect shown("The Lee family of 2 (3)") == "{pair}, \"3\""
  expect shown("Sue Lee and family (3)") == `Sue Lee, <relative>, "3", group_size(relative)`
  expect shown("The kids (3)") == "<child>, <child>, group_size(child)"
}

table Honorific | text: Str | printed: Str {
  mr            | "Mr"      | "Mr"
  mrs           | "MRS."    | "Mrs"
  doctor        | "Doctor"  | "Dr"
  colonel       | "Lt Col"  | "Lt Col"
  aunt          | "Auntie"  | "Aunt"
}

table FirstName   | text: Str {
  john            | "John"
  hyphenated      | "Mary-Jane"
  like_a_particle | "Al"
}

table Surname | text: Str {
  smith       | "Smith"
  small_words | "de la Cruz"
  two_words   | "Van Dyke"
}

data Partner { title: Honorific, given: FirstName }
type SmallParty = Int where 0 <= it <= 4

test "a party of two take their titles in order and share the surname, and no other party does" (
  first: Partner,
  second: Partner,
  surname: Surname,
  size: SmallParty?,
) {
  for link in ["and", "&"] {
    cell = "{first.title.text} {link} {second.title.text} "
      + "{first.given.text} {link} {second.given.text} {surname.text}"
    couple = read(cell, 2, samples.sample_titles())
    expect couple.remarks.is_empty() and couple.doubts.is_empty()
    expect couple.guests.filter_map(guest => guest.name) == [first, second].map(partner => {
      Name { title: partner.title.printed, given: partner.given.text, surname: surname.text }
    })

    if size != 2 {
      expect read(cell, size.map(it => it), samples.sample_titles()).guests.size == 3
    }
  }
}

test "a couple with two titles keep their notes, ages and kinds" {
  expect shown("Mr and Mrs John (vegan) and Jane (no nuts) Smith", 2)
    == `Mr John Smith, Mrs Jane Smith, "vegan" of 0, "no nuts" of 1`
  expect shown("The Rev and Mrs John and Jane Smith (vegan)", 2)
    == `Rev John Smith, Mrs Jane Smith, "vegan"`
  expect shown("Master and Miss Leo and Mia (1) Hill", 2)
    == "Master Leo Hill <child>, Miss Mia Hill <baby>"
}

test "a party size of 2 changes no cell of another shape" {
  cell = each(
    "Mr and Mrs",
    "Mr and Mrs Hill",
    "Mr, Mrs John and Jane Smith",
    "Mr and Mrs Hill, Jane Smith",
    "Mr and Mrs Hill + Jane Smith",
    "Mr and Mrs Tom Hill and Jane Smith",
    "Mr and Mrs Hill and Jane",
    "Mr and Mrs Hill and Mary Jane Smith",
    "Mr and Mrs Hill and Jane Smith Jr.",
    "Mr and Mrs Hill and Aunt Sue",
    "Mr and Mrs Hill and Dr Jane Smith",
    "Mr and Mrs Hill and son Leo Hill",
    "Mr and Mrs Hill and Baby Hill",
    "Mr and Mrs Hill and Guest TBC",
    "Mr and Mrs Hill and elderly neighbour",
    "Mr and Mrs Hill and Jane Smith no nuts",
    "Mr and Mrs Hill and (vegan)",
    "Mr and Mrs (vegan) John and Jane Smith",
    "Mr and Mrs John and Jane Smith + 1",
    "Jr. and Sr. John and Jane Smith",
  )
  expect shown(cell, 2) == shown(cell)
}

table Addition | text: Str       | seats: Int {
  sign         | "+1"            | 1
  spelled      | "plus one"      | 1
  hyphenated   | "Plus-One"      | 1
  guest        | "& guest"       | 1
  partner      | "with her wife" | 1
  kids         | "and 2 kids"    | 2
  several      | "+3"            | 3
}

test "those who come with a guest get the same seats in brackets as outside them" (
  partner: Partner,
  surname: Surname,
  addition: Addition,
) {
  host = "{each("", partner.title.text)} {partner.given.text} {surname.text}"
  end = each("", " (vegan)", ", Tom Lee")
  expect shown("{host} ({addition.text}){end}") == shown("{host} {addition.text}{end}")
  guests = read("{host} ({addition.text})", none, samples.sample_titles()).guests
  expect guests.count(guest => guest.name is none) == addition.seats
}

test "brackets that may hold another guest, or a reply, are kept" {
  aside = each("guest", "Partner", "tbc")
  expect shown("Sue Hill ({aside})") == "Sue Hill, \"{aside}\" of 0"
  later = each("plus one", "+1", "tbc")
  expect shown("Sue Hill and Tom Lee ({later})") == "Sue Hill, Tom Lee, \"{later}\""
  expect shown("Sue Hill and guest (+1)") == `Sue Hill, <companion>, "+1"`
  expect shown("Sue Hill and Tom Lee (guest)") == "Sue Hill, Tom Lee <companion>"
}

test "a plural title before a surname is two people" (surname: Surname) {
  (plural, title) = each(("Drs", "Dr"), ("The Misses", "Miss"), ("Messrs.", "Mr"))
  cell = "{plural} {surname.text}" + each("", " +1", " and Mr Tom Lee", "; Tom Lee")
  guests = read(cell, none, samples.sample_titles()).guests
  expect guests.count(guest => guest.name == Name { title, surname: surname.text }) == 2
}

type Few = Int where 1 <= it <= 3

test "children who are counted and then named get one seat each" (count: Few) {
  listed = ["Mia", "Mia and Leo", "Mia, Jack and Leo"][count - 1]
  group = if count == 1 { each("their son", "a child") } else { each("{count} kids", "the kids") }
  cell = "Sue and Tom Hill {each("and", "plus", "with")} {group}{each("", ",", ":", " -")} {listed}"
  household = read(cell, none, samples.sample_titles())
  expect household.guests.size == 2 + count
  expect household.guests[2..].all(guest => guest.role == :child and guest.name?.surname == "Hill")
}

test "a name after a group and a comma may be someone else" {
  expect shown("Sue Hill and 2 kids, Tom Lee") == "Sue Hill, <child>, <child>, Tom Lee"
  expect shown("Sue Hill and 2 kids, Tom") == "Sue Hill, <child>, <child>, Tom"
  expect shown("Sue Hill and her son, Grandma") == "Sue Hill, <child>, Grandma"
  expect shown("Sue Hill {each("+1", "and guest")}, Tom") == "Sue Hill, <companion>, Tom"
  expect shown("Sue Hill, a baby, Tom") == "Sue Hill, <baby>, Tom"
}

test "those who are listed under a family are among its number" (kids: Few, unlisted: Few?) {
  total = 2 + kids + (unlisted else 0)
  family = if unlisted is none { each("", " of {total}") } else { " of {total}" }
  cell = "The Hill family{family}: {each("Tom, Sue", "2 adults")}{each(",", " and")} {kids} kids"
  (end, others) = each(("", 0), ("; Ana Ruiz", 1), (" and the Lee family of 2", 2))
  household = read(cell + end, none, samples.sample_titles())
  expect household.guests.size == total + others
  expect household.guests.count(guest => guest.role == :child) == kids
  expect household.doubts.is_empty()
}

expect shown("The Hill family of 4: Tom and kids") == "Tom Hill, <child>, <child>, <child>"
expect shown("The Hill family: 2 kids") == "<child>, <child>, <relative>, group_size(relative)"

table Describing | text: Str {
  plain          | ""
  invited        | "Invited "
  lady           | "Lady "
  unknown        | "Mysterious "
  possessed      | "Her Dashing "
}

table Relation | text: Str {
  guest        | "Guest"
  friend       | "Friend"
  boyfriend    | "Boyfriend"
  nephew       | "Nephew"
  cousin       | "Cousin"
  grandchild   | "Granddaughter"
  child        | "Child"
}

test "a guest who is only described has no name, or one that's queried" (
  describing: Describing,
  relation: Relation,
) {
  cell = "Sue Hill and {describing.text}{relation.text}" + each("", " and Tom Lee")
  household = read(cell, none, samples.sample_titles())
  expect household.guests[1].name is none or household.doubts.has(:guessed_name(1))
}

test "a placeholder is no part of a name" {
  placeholder = each("TBC", "TBD", "Unknown", "To Be Confirmed")
  start = each("Mr", "Tom")
  expect shown("Sue Hill and {start} {placeholder}") == "Sue Hill, {start}"
  cell = "Mr Tom Lee {placeholder}"
  expect shown(cell) == "Mr Tom Lee, \"{cell}\", stray_words"
}

expect shown("Julia Child") == "Julia Child"
expect shown("Tom and Julia Child") == "Tom Child, Julia Child, guessed_name(1)"
expect shown("Sue Hill and Cousin Tom Lee") == "Sue Hill, Tom Lee <companion>"

type Years = Int where 0 <= it <= 40

test "an age says who is a baby, a child or an adult, whatever they're called" (years: Years) {
  called = each("", "daughter", "kids", "baby", "Master")
  age = each("age {years}", "{years} years old", "{years * 12 + 6} months")
  guests = read("Tom Hill and {called} Mia ({age})", none, samples.sample_titles()).guests
  expect guests[1].role == if years < 2 { Role.baby } else if years < 13 { :child } else { :adult }
}

expect shown("Sue Hill and her husband, Tom") == "Sue Hill, Tom <companion>"
expect shown("Sue Hill and son Leo (x1)") == "Sue Hill, Leo Hill <child>"

// Each ends with a guest who has the surname, which stands for the *.
table Hosting | text: Str {
  plain       | "Sue *"
  titled      | "Mrs *"
  second      | "Eve Reed, Sue *"
  noted       | "Sue * (vegan)"
  inherited   | "Ana * and daughter Sue"
  listed      | "The * family: Sue"
}

test "a spouse with the surname before theirs is read the same with a comma as without" (
  hosting: Hosting,
  partner: Partner,
  surname: Surname,
  size: SmallParty?,
) {
  host = hosting.text.replace("*", surname.text)
  start = host + each(" and her husband", " with his Wife", " & husband", ", wife")

  // All of "Dr Al Smith" is a surname, so beside him the daughter has no one surname to inherit.
  can_have_title = hosting != :inherited or partner.given != :like_a_particle
  title = if can_have_title { each("", partner.title.text) } else { "" }
  name = "{title} {partner.given.text} {surname.text}"
  for end in ["", ".", ", Jr.", " (no nuts)"] {
    stated: Count? = size.map(it => it)
    expect shown("{start}, {name}{end}", stated) == shown("{start} {name}{end}", stated)
  }
}

expect shown("Sue Hill and her husband, Dr Al Hill") == "Sue Hill, Dr Al Hill <companion>"

expect shown("Ana Hill and daughter Sue and her husband, Dr Al Hill")
  == "Ana Hill, Sue <child>, <companion>, Dr Al Hill"

expect shown("Sue Hill and her husband, TOM HILL") == "Sue Hill, TOM HILL <companion>"
expect shown("sue hill and her husband, tom hill") == "sue hill, tom hill <companion>"
expect shown("Tom Hill and wife, Sue Hill (wife GF)") == `Tom Hill, Sue Hill <companion>, "wife GF"`

test "anyone else after a spouse and a comma has a seat of their own" {
  cell = each(
    "Sue Hill and her husband, Tom Lee",
    "Sue and her husband, Tom Hill",
    "Sue Hill and her husband, Mr Hill",
    "Sue Van Dyke and her husband, Mr Van Dyke",
    "Sue Hill and her husband, and Tom Hill",
    "Sue Hill and her husband, son Tom Hill",
    "Sue Hill and her husband, Tom Hill (age 7)",
    "Sue Hill and her husband, Tom Hill, Mia Hill",
    "Sue Hill and her husband, Tom Hill no nuts",
    "Sue Hill and her partner, Tom Hill",
    "Sue Hill +1 and her husband, Tom Hill",
  )
  guests = read(cell, none, samples.sample_titles()).guests
  called: Spouse? = if cell.contains("+1") or cell.contains("partner") { none } else { :husband }
  expect guests[1] == Guest { name: none, role: :companion, called }
  expect guests.count(guest => guest.name is none) == 1 + cell.count("+1")
}
