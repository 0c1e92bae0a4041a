// These tests run the real main on a simulated machine. Each rule's own are in rules/, and share
// the helpers here.
import csv
import server/scenarios { CommandResult, read_file, run_command, write_file }
import ./samples

const brief = """
  Guests,Party size,Meals
  Ana and Luis Ortega plus two kids,4,"two fish, one child's meal, Ana no nuts"
  """

const menu_and_titles = "--menu menu.csv --titles titles.csv"
pub const unpack_list = "list.csv {menu_and_titles} --out out"

pub const headings = "Guests,Party size,RSVP,Meals,Dietary notes"

// Returns a list with these rows, under `headings` and any more.
fn list_of(rows: [Str], more_headings: Str = "") -> Text {
  "{headings}{more_headings}\n" + rows.join("\n")
}

pub fn with_list(list: Str, scene: fn()) {
  scenarios.run(
    main,
    autostart: false,
    files: [
      ("list.csv", list),
      ("menu.csv", samples.menu_file),
      ("titles.csv", samples.titles_file),
      ("tables.csv", samples.tables_file),
    ],
    scene,
  )
}

pub fn lines_of(name: Str) -> List<Text> {
  text = read_file("out/{name}") else panic("{name} wasn't written")
  text.trim_prefix("\u{feff}").lines().map(line => copy line)
}

test "the brief's example" with scenarios {
  with_list(brief, () => {
    expect run_command(unpack_list)
      == CommandResult { stdout: "4 people, 4 attending, 1 note, 2 questions\n" }
    expect lines_of("place-cards.csv") == [
      "Row,Card,Title,First name,Surname,Suffix,Kind,Reply,Meal,Notes,Flagged on party",
      "2,Ana Ortega,,Ana,Ortega,,adult,attending,Sea bass,Ana no nuts,",
      "2,Luis Ortega,,Luis,Ortega,,adult,attending,Sea bass,,",
      "2,Child 1 with Ana Ortega,,,,,child,attending,Child's meal,,",
      "2,Child 2 with Ana Ortega,,,,,child,attending,UNDECIDED,,",
    ]
    expect lines_of("questions.txt")[3..] == [
      "Row 2: Ana and Luis Ortega plus two kids",
      "  Meals: two fish, one child's meal, Ana no nuts",
      "  1. We've kept a seat for Child 1 with Ana Ortega and Child 2 with Ana Ortega. "
        + "Do you have a name for each card?",
      "  2. Which meal should we serve to Child 2 with Ana Ortega?",
    ]
  })
}

test "everyone has a record, and those attending have a card" with scenarios {
  with_list("Guests,RSVP\nSue and Tom Hill,Sue only\nMia Lee,", () => {
    expect run_command(unpack_list).exit_code == 0
    expect lines_of("people.csv")[1..] == [
      "2,Sue Hill,,Sue,Hill,,adult,attending,UNDECIDED,,",
      "2,Tom Hill,,Tom,Hill,,adult,not coming,,,",
      "3,Mia Lee,,Mia,Lee,,adult,awaiting reply,,,",
    ]
    expect lines_of("place-cards.csv") == lines_of("people.csv")[..2]
  })
}

test "a clear list raises no questions" with scenarios {
  with_list("Guests,Meals\nSue and Tom Hill,2 fish", () => {
    expect run_command(unpack_list).exit_code == 0
    expect lines_of("questions.txt") == ["We have no questions about your guest list."]
  })
}

// Returns each record from its card on, without the quotes that the file has around some cells.
fn records_of(name: Str) -> List<Text> {
  text = lines_of(name)[1..].join("\n")
  var reader = csv.reader(text, ','), found = List<Text>()
  while reader.next() { found.push(reader.row[1..].join(",")) }
  found
}

// Returns the summary, and then each person's record.
pub fn unpacked(rows: [Str]) -> List<Text> {
  var lines = List<Text>()
  with_list(list_of(rows), () => {
    run = run_command(unpack_list)
    expect run.exit_code == 0
    lines.push(run.stdout.trim())
    people = records_of("people.csv")
    lines.extend(people)
    expect records_of("place-cards.csv") == people.filter(line => line.contains(",attending,"))
  })

  lines
}

pub fn refusal(message: Str) -> CommandResult {
  CommandResult { exit_code: 2, stderr: "unpack-guests: {message}\n" }
}

test "an unusable input is refused, and nothing is written" with scenarios {
  with_list("Who\nAna", () => {
    expect run_command("none.csv {menu_and_titles} --out out")
      == refusal("none.csv: no such file or folder")
    expect run_command(unpack_list)
      == refusal(`list.csv: its first row has no "Guests" or "Names" heading`)
    expect run_command("list.csv --menu titles.csv --titles titles.csv --out out")
      == refusal(`titles.csv: its first row has no "Dish" heading`)
    expect run_command("list.csv --out out").exit_code == 2
    expect read_file("out/people.csv") is none
  })
}

test "an input is never overwritten" with scenarios {
  with_list(brief, () => {
    write_file("people.csv", brief)
    expect run_command("people.csv {menu_and_titles} --out .")
      == refusal("people.csv would be overwritten, so choose another --out")
    expect read_file("people.csv") == brief
  })
}

test "a folder that can't be made is reported" with scenarios {
  with_list(brief, () => {
    expect run_command("list.csv {menu_and_titles} --out menu.csv/x").exit_code == 3
  })
}

test "a run only exits with 0 if it has saved all four files, and never leaves part of one"
    with scenarios {
  names = ["people.csv", "place-cards.csv", "kitchen.txt", "questions.txt"]
  var whole = List<Text?>(), counts_left = Set<Int>()
  with_list(brief, () => {
    expect run_command(unpack_list).exit_code == 0
    whole = names.map(name => read_file("out/{name}"))
  })

  for failing_change in 0..30 {
    with_list(brief, () => {
      scenarios.main_host().edit_disk(disk => disk.failing_changes = [failing_change])
      exit_code = run_command(unpack_list).exit_code
      saved = names.map(name => read_file("out/{name}"))
      expect exit_code == 3 or (exit_code == 0 and saved == whole)
      for at, contents in saved { expect contents is none or contents == whole[at] }
      counts_left.add(saved.count(contents => contents is not none))
    })
  }

  // The disk did fail during each file.
  expect counts_left == Set.of([0, 1, 2, 3, 4])
}

const seat_guests = "{unpack_list} --tables tables.csv"

const three_parties = """
  {headings},Table
  Ana and Luis Ortega,2,yes,2 fish,Ana no nuts,4
  Sue Hill,1,yes,beef,,top table
  Tom Reed,1,yes,beef,,Table 4
  """

test "guests are seated at the tables of the plan" with scenarios {
  with_list(three_parties, () => {
    expect run_command(seat_guests)
      == CommandResult { stdout: "4 people, 4 attending, 4 seated, 1 note, 0 questions\n" }
  })
}

test "with no plan, a column of tables is read as notes" with scenarios {
  with_list(three_parties, () => {
    expect run_command(unpack_list) == CommandResult {
      stdout: "4 people, 4 attending, 4 notes, 1 question\n",
      stderr: "unpack-guests: reading the column \"Table\" as notes. --ignore leaves it out.\n",
    }
  })
}

test "an unusable plan, or a list without one column for it, is refused" with scenarios {
  with_list(list_of(["Sue Hill,1,yes,beef,"]), () => {
    expect run_command(seat_guests) == refusal(
      `list.csv: --tables needs a column that's headed "Table" or "Seating", and isn't ignored`
    )

    write_file("list.csv", "Guests,Table,Seating\nSue Hill,4,7")
    expect run_command(seat_guests) == refusal(
      `list.csv: the columns "Table" and "Seating" could each hold the tables, `
        + `so keep one, and rename the rest or leave them out with --ignore`
    )

    write_file("list.csv", three_parties)
    write_file("tables.csv", "Table,Seats\nTop,2\n4,4\nTable 4,6\n")
    expect run_command(seat_guests)
      == refusal(`tables.csv: row 4: "Table 4" is already listed, as "4"`)
    for name in ["people.csv", "place-cards.csv", "kitchen.txt", "questions.txt"] {
      expect read_file("out/{name}") is none
    }
  })
}

test "the plan is never overwritten" with scenarios {
  with_list(three_parties, () => {
    write_file("kitchen.txt", samples.tables_file)
    expect run_command("list.csv {menu_and_titles} --out . --tables kitchen.txt")
      == refusal("kitchen.txt would be overwritten, so choose another --out")
    expect read_file("kitchen.txt") == samples.tables_file.utf8()
  })
}

// Gives each record's card and its last cell, starting with the headings.
fn last_column(name: Str) -> List<Text> {
  rows = csv.rows(lines_of(name).join("\n"), ',') catch e { panic("{e}") }
  rows.map(row => "{row[1]}={row[row.size - 1]}")
}

test "the cards go by table, and the other records keep the list's order" with scenarios {
  list = """
    Guests,RSVP,Table
    Eve Reed,yes,
    "Tom and Sue Hill, Mia (7), Leo (4)",yes,"4, kids 7, Sue top table"
    "Ana, Luis and Zoe Ortega","yes, Luis no, Zoe maybe",Table 4
    """
  with_list(list, () => {
    expect run_command(seat_guests).stdout.starts_with("8 people, 6 attending, 5 seated,")
    expect last_column("place-cards.csv").join(", ")
      == "Card=Table, Sue Hill=Top, Tom Hill=4, Ana Ortega=4, Mia Hill=7, Leo Hill=7, Eve Reed="
    expect last_column("people.csv").join(", ")
      == "Card=Table, Eve Reed=, Tom Hill=4, Sue Hill=Top, Mia Hill=7, Leo Hill=7, "
        + "Ana Ortega=4, Luis Ortega=, Zoe Ortega=4"
  })
}

test "a table is printed as the plan spells it, unless it would run as a formula" with scenarios {
  with_list("Guests,Table\nSue Hill,01\nTom Lee,3-4\nEve Reed,@bar", () => {
    write_file("tables.csv", "Table,Seats\n01,8\n3-4,8\n@Bar,8")
    expect run_command(seat_guests).exit_code == 0
    expect last_column("place-cards.csv")[1..] == ["Sue Hill=01", "Tom Lee=3-4", "Eve Reed='@Bar"]
  })
}

// Returns the summary, and then each line of the letter that's a heading or a question.
fn asked_when_seated(rows: [Str], plan: Str = "Table,Seats\nTop,2\n4,4\n7,6") -> List<Text> {
  var lines = List<Text>()
  with_list(list_of(rows, ",Table"), () => {
    write_file("tables.csv", plan)
    run = run_command(seat_guests)
    expect run.exit_code == 0
    lines.push(run.stdout.trim())
    lines.extend(lines_of("questions.txt")[2..].filter(line => {
      line != "" and not line.starts_with("  Reply:") and not line.starts_with("  Meals:")
    }))
  })

  lines
}

test "a party that's split across tables raises no question about them" with scenarios {
  expect asked_when_seated([
    `"Tom and Becky Marsh, Olivia (7), Jack (4)",4,yes,"2 beef, 2 kids meal",one of us is coeliac,`
      + `"4, kids 7, Tom: Top"`,
  ])[0] == "4 people, 4 attending, 4 seated, 1 note, 1 question"
}

test "each party is asked once about those attending with no table" with scenarios {
  expect asked_when_seated([
    `Sue and Tom Hill,2,yes,2 fish,,"4, 7"`,
    "Eve Reed,1,yes,fish,,tbc",
    "Ana and Luis Ortega,2,yes,2 fish,,Ana at 4",
    "Sam Cho,1,no,,,",
  ])
    == [
      "6 people, 5 attending, 1 seated, 0 notes, 3 questions",
      "Row 2: Sue and Tom Hill",
      "  1. Which table is for Sue Hill and Tom Hill?",
      "Row 3: Eve Reed",
      "  2. Which table is for Eve Reed?",
      "Row 4: Ana and Luis Ortega",
      "  3. Which table is for Luis Ortega?",
    ]
}

test "a table cell that isn't understood is queried, and so is a dish that it rules out"
    with scenarios {
  lines =
    asked_when_seated([`Sue and Tom Hill,2,yes,2 beef,,"4, Sue vegan"`, "Eve Reed,1,yes,fish,,9"])
  expect lines[0] == "3 people, 3 attending, 0 seated, 2 notes, 6 questions"
  expect lines[3].starts_with(`  2. We weren't sure what "Table: 4, Sue vegan" means`)
  expect lines.count(line => line.ends_with("Is that meal safe?")) == 2
}

test "those awaiting a reply can make a table overfull, and those who declined can't"
    with scenarios {
  expect asked_when_seated([
    "Sue and Tom Hill,2,yes,2 fish,,Top",
    "Eve Reed,1,tbc,,,Top",
    `"Ana, Luis and Mia Ortega",3,yes,3 fish,,4`,
    `Sam and Pat Cho,2,"yes, Pat can't come",fish,,4`,
  ])
    == [
      "8 people, 6 attending, 6 seated, 0 notes, 2 questions",
      "Row 3: Eve Reed",
      "  1. We have no firm reply for Eve Reed. Are they coming?",
      "Tables",
      `  2. The table "Top" has 2 seats, but we count 3 people. Who should move?`,
    ]
}

test "a baby takes a seat, and overfull tables are queried in the plan's order" with scenarios {
  rows = [`"Sue Hill, Leo (1)",2,yes,fish each,,A`, "Ana and Luis Ortega,2,yes,2 fish,,B"]
  expect asked_when_seated(rows, "Table,Seats\nB,1\nA,1")[1..] == [
    "Tables",
    `  1. The table "B" has 1 seat, but we count 2 people. Who should move?`,
    `  2. The table "A" has 1 seat, but we count 2 people. Who should move?`,
  ]
}

test "a table cell that's only \"n/a\" or \"none\" is no note" with scenarios {
  expect asked_when_seated(["Sue Hill,1,no,,,n/a", "Tom Reed,1,yes,fish,,None"]) == [
    "2 people, 1 attending, 0 seated, 0 notes, 1 question",
    "Row 3: Tom Reed",
    "  1. Which table is for Tom Reed?",
  ]
}

const keep_latest = "{unpack_list} --latest"

fn replacing(summary: Str, rows: [(Int, Int)]) -> CommandResult {
  lines = rows.map(((row, last)) => "unpack-guests: row {row} is replaced by row {last}\n")
  CommandResult { stdout: "{summary}\n", stderr: lines.join("") }
}

test "a household that answers again is counted once, but only with --latest" with scenarios {
  list = list_of([
    "Ana and Luis Ortega,2,yes,2 fish,",
    "Sue Hill,1,yes,beef,",
    "Ana and Luis Ortega,2,yes,2 beef,",
  ])
  with_list(list, () => {
    expect run_command(keep_latest)
      == replacing("3 people, 3 attending, 0 notes, 0 questions, 1 row replaced", [(2, 4)])
    expect lines_of("place-cards.csv")[1..] == [
      "3,Sue Hill,,Sue,Hill,,adult,attending,Roast beef,,",
      "4,Ana Ortega,,Ana,Ortega,,adult,attending,Roast beef,,",
      "4,Luis Ortega,,Luis,Ortega,,adult,attending,Roast beef,,",
    ]
    expect lines_of("kitchen.txt")[1..3] == ["Sea bass          0", "Roast beef        3"]

    expect run_command(unpack_list)
      == CommandResult { stdout: "5 people, 5 attending, 0 notes, 2 questions\n" }
  })
}

test "each replaced row names its household's last, whose spelling is used" with scenarios {
  with_list(list_of(["Sue  Hill,1,yes,beef,", "SUE HILL,1,maybe,,", "Sue Hill,1,no,,"]), () => {
    expect run_command(keep_latest)
      == replacing("1 person, 0 attending, 0 notes, 0 questions, 2 rows replaced", [(2, 4), (3, 4)])
    expect lines_of("people.csv")[1..] == ["4,Sue Hill,,Sue,Hill,,adult,not coming,,,"]
  })
}

test "a blank meal on the last row replaces an order" with scenarios {
  rows = ["Sue Hill,1,no,,", "Tom Reed,1,yes,beef,", "Sue Hill,1,yes,fish,", "Tom Reed,1,yes,,"]
  with_list(list_of(rows), () => {
    expect run_command(keep_latest)
      == replacing("2 people, 2 attending, 0 notes, 1 question, 2 rows replaced", [(2, 4), (3, 5)])
    expect lines_of("questions.txt").last() == "  1. Which meal should we serve to Tom Reed?"
  })
}

test "names that are written another way, or are blank, replace nothing" with scenarios {
  with_list(
    list_of(["Ana and Luis Ortega,2,yes,2 fish,", "Ana & Luis Ortega,2,yes,2 beef,"]),
    () => {
      expect run_command(keep_latest)
        == replacing("4 people, 4 attending, 0 notes, 2 questions, 0 rows replaced", [])

      write_file("list.csv", list_of([",,yes,,", "Sue Hill,1,yes,beef,", ",,yes,,"]))
      expect run_command(keep_latest)
        == replacing("1 person, 1 attending, 0 notes, 2 questions, 0 rows replaced", [])
    },
  )
}

test "someone in two households is queried by the rows that count" with scenarios {
  rows = ["Sue Hill,,yes,fish,", "", "Sue and Tom Hill,,yes,2 fish,", "Sue Hill,,yes,beef,"]
  with_list(list_of(rows), () => {
    expect run_command(keep_latest)
      == replacing("3 people, 3 attending, 0 notes, 1 question, 1 row replaced", [(2, 5)])
    expect lines_of("questions.txt").last()
      == "  1. Sue Hill is already on row 4. Are these two different people?"
  })
}

test "a household sits at its last row's table" with scenarios {
  list = """
    {headings},Table
    Ana and Luis Ortega,2,yes,2 fish,,Top
    Sue Hill,1,yes,beef,,Top
    Ana and Luis Ortega,2,yes,2 beef,Ana no nuts,4
    """
  with_list(list, () => {
    expect run_command("{seat_guests} --latest")
      == replacing("3 people, 3 attending, 3 seated, 1 note, 0 questions, 1 row replaced", [(2, 4)])
    expect last_column("place-cards.csv")[1..] == ["Sue Hill=Top", "Ana Ortega=4", "Luis Ortega=4"]
  })
}

test "an allergy on a replaced row reaches the new table, and the new dish is queried against it"
    with scenarios {
  list = """
    Guests,RSVP,Meals,Dietary notes,Table
    Ana and Luis Ortega,yes,2 beef,Ana allergic to fish,Top
    Ana and Luis Ortega,yes,2 fish,,4
    """
  with_list(list, () => {
    expect run_command("{seat_guests} --latest")
      == replacing("2 people, 2 attending, 2 seated, 1 note, 1 question, 1 row replaced", [(2, 3)])
    expect lines_of("place-cards.csv")[1]
      == "3,Ana Ortega,,Ana,Ortega,,adult,attending,Sea bass,Ana allergic to fish,,4"
    kitchen = lines_of("kitchen.txt").join("\n")
    expect kitchen.contains("Row 3, Ana Ortega (Sea bass)\n    Ana allergic to fish")
    expect kitchen.contains("  - Ana Ortega (Sea bass)\n      Ana allergic to fish")
    expect lines_of("questions.txt").last()?.ends_with("Ana Ortega. Is that meal safe?") == true
  })
}

test "an earlier order by diet is checked against the new dish, unless it's repeated"
    with scenarios {
  list = list_of([
    `Ana and Luis Ortega,,yes,"Ana vegetarian, Luis fish",`,
    `Sue and Tom Hill,,yes,"Sue vegetarian, Tom fish",`,
    "Ana and Luis Ortega,,yes,2 beef,",
    `Sue and Tom Hill,,yes,"Sue vegetarian, Tom beef",`,
  ])
  with_list(list, () => {
    expect run_command(keep_latest)
      == replacing("4 people, 4 attending, 2 notes, 1 question, 2 rows replaced", [(2, 4), (3, 5)])
    expect lines_of("questions.txt").last()?.ends_with("Ana Ortega. Is that meal safe?") == true

    write_file("list.csv", list_of(["Sue Hill,1,yes,vegetarian,", "Sue Hill,1,yes,beef,"]))
    expect run_command(keep_latest)
      == replacing("1 person, 1 attending, 1 note, 1 question, 1 row replaced", [(2, 3)])
    expect lines_of("people.csv")[1].ends_with(",Roast beef,vegetarian,")

    write_file("list.csv", list_of(["Sue Hill,1,yes,,vegetarian", "Sue Hill,1,yes,beef,"]))
    expect run_command(keep_latest)
      == replacing("1 person, 1 attending, 1 note, 1 question, 1 row replaced", [(2, 3)])
  })
}

test "two unnamed guests keep a seat each, and a family still counts once" with scenarios {
  list = list_of([
    "TBC,,yes,fish,",
    "Guest,,yes,fish,",
    "The Lee family (3),,yes,3 fish,",
    "TBC,,yes,beef,",
    "Guest,,yes,beef,",
    "The Lee family (3),,yes,3 beef,",
  ])
  with_list(list, () => {
    expect run_command(keep_latest)
      == replacing("7 people, 7 attending, 0 notes, 5 questions, 1 row replaced", [(4, 7)])
  })
}
