// Seating the guests with --tables (rules 1, 4 and 10).
import server/scenarios { CommandResult, read_file, run_command, write_file }
import /src/guest_list { Entry }
import /src/main {
  headings, last_column, lines_of, list_of, menu_and_titles, refusal, seat_guests, unpack_list,
  with_list,
}
import /src/party { unpack }
import /src/samples

// --- The plan and its column ---

const three_parties = """
  {headings},Table
  Ana and Luis Ortega,2,yes,2 fish,Ana no nuts,4
  Sue Hill,1,yes,beef,,top table
  Tom Reed,1,yes,beef,,Table 4
  """

test "guests are seated at the tables of the plan" with scenarios {
  with_list(three_parties, () => {
    expect run_command(seat_guests)
      == CommandResult { stdout: "4 people, 4 attending, 4 seated, 1 note, 0 questions\n" }
  })
}

test "with no plan, a column of tables is read as notes" with scenarios {
  with_list(three_parties, () => {
    expect run_command(unpack_list) == CommandResult {
      stdout: "4 people, 4 attending, 4 notes, 1 question\n",
      stderr: "unpack-guests: reading the column \"Table\" as notes. --ignore leaves it out.\n",
    }
  })
}

test "an unusable plan, or a list without one column for it, is refused" with scenarios {
  with_list(list_of(["Sue Hill,1,yes,beef,"]), () => {
    expect run_command(seat_guests) == refusal(
      `list.csv: --tables needs a column that's headed "Table" or "Seating", and isn't ignored`
    )

    write_file("list.csv", "Guests,Table,Seating\nSue Hill,4,7")
    expect run_command(seat_guests) == refusal(
      `list.csv: the columns "Table" and "Seating" could each hold the tables, `
        + `so keep one, and rename the rest or leave them out with --ignore`
    )

    write_file("list.csv", three_parties)
    write_file("tables.csv", "Table,Seats\nTop,2\n4,4\nTable 4,6\n")
    expect run_command(seat_guests)
      == refusal(`tables.csv: row 4: "Table 4" is already listed, as "4"`)
    for name in ["people.csv", "place-cards.csv", "kitchen.txt", "questions.txt"] {
      expect read_file("out/{name}") is none
    }
  })
}

test "the plan is never overwritten" with scenarios {
  with_list(three_parties, () => {
    write_file("kitchen.txt", samples.tables_file)
    expect run_command("list.csv {menu_and_titles} --out . --tables kitchen.txt")
      == refusal("kitchen.txt would be overwritten, so choose another --out")
    expect read_file("kitchen.txt") == samples.tables_file.utf8()
  })
}

// --- Who sits where ---

test "everyone has their table, apart from those who declined" {
  entry = Entry {
    row: 2,
    names: "Ana, Luis and Mia Ortega",
    replies: "yes, Luis no, Mia maybe",
    table: "4, Luis 7",
  }

  party = unpack(entry, samples.sample_titles(), samples.sample_vocabulary(), samples.sample_plan())
  expect party.people.map(person => copy person.table?.name else "-") == ["4", "-", "4"]
}

test "the cards go by table, and the other records keep the list's order" with scenarios {
  list = """
    Guests,RSVP,Table
    Eve Reed,yes,
    "Tom and Sue Hill, Mia (7), Leo (4)",yes,"4, kids 7, Sue top table"
    "Ana, Luis and Zoe Ortega","yes, Luis no, Zoe maybe",Table 4
    """
  with_list(list, () => {
    expect run_command(seat_guests).stdout.starts_with("8 people, 6 attending, 5 seated,")
    expect last_column("place-cards.csv").join(", ")
      == "Card=Table, Sue Hill=Top, Tom Hill=4, Ana Ortega=4, Mia Hill=7, Leo Hill=7, Eve Reed="
    expect last_column("people.csv").join(", ")
      == "Card=Table, Eve Reed=, Tom Hill=4, Sue Hill=Top, Mia Hill=7, Leo Hill=7, "
        + "Ana Ortega=4, Luis Ortega=, Zoe Ortega=4"
  })
}

test "a table is printed as the plan spells it, unless it would run as a formula" with scenarios {
  with_list("Guests,Table\nSue Hill,01\nTom Lee,3-4\nEve Reed,@bar", () => {
    write_file("tables.csv", "Table,Seats\n01,8\n3-4,8\n@Bar,8")
    expect run_command(seat_guests).exit_code == 0
    expect last_column("place-cards.csv")[1..] == ["Sue Hill=01", "Tom Lee=3-4", "Eve Reed='@Bar"]
  })
}

// Returns the summary, and then each line of the letter that's a heading or a question.
fn asked_when_seated(rows: [Str], plan: Str = "Table,Seats\nTop,2\n4,4\n7,6") -> List<Text> {
  var lines = List<Text>()
  with_list(list_of(rows, ",Table"), () => {
    write_file("tables.csv", plan)
    run = run_command(seat_guests)
    expect run.exit_code == 0
    lines.push(run.stdout.trim())
    lines.extend(lines_of("questions.txt")[2..].filter(line => {
      line != "" and not line.starts_with("  Reply:") and not line.starts_with("  Meals:")
    }))
  })

  lines
}

test "a table cell that's only \"n/a\" or \"none\" is no note" with scenarios {
  expect asked_when_seated(["Sue Hill,1,no,,,n/a", "Tom Reed,1,yes,fish,,None"]) == [
    "2 people, 1 attending, 0 seated, 0 notes, 1 question",
    "Row 3: Tom Reed",
    "  1. Which table is for Tom Reed?",
  ]
}

// --- Questions about tables ---

test "a party that's split across tables raises no question about them" with scenarios {
  expect asked_when_seated([
    `"Tom and Becky Marsh, Olivia (7), Jack (4)",4,yes,"2 beef, 2 kids meal",one of us is coeliac,`
      + `"4, kids 7, Tom: Top"`,
  ])[0] == "4 people, 4 attending, 4 seated, 1 note, 1 question"
}

test "each party is asked once about those attending with no table" with scenarios {
  expect asked_when_seated([
    `Sue and Tom Hill,2,yes,2 fish,,"4, 7"`,
    "Eve Reed,1,yes,fish,,tbc",
    "Ana and Luis Ortega,2,yes,2 fish,,Ana at 4",
    "Sam Cho,1,no,,,",
  ])
    == [
      "6 people, 5 attending, 1 seated, 0 notes, 3 questions",
      "Row 2: Sue and Tom Hill",
      "  1. Which table is for Sue Hill and Tom Hill?",
      "Row 3: Eve Reed",
      "  2. Which table is for Eve Reed?",
      "Row 4: Ana and Luis Ortega",
      "  3. Which table is for Luis Ortega?",
    ]
}

test "a table cell that isn't understood is queried, and so is a dish that it rules out"
    with scenarios {
  lines =
    asked_when_seated([`Sue and Tom Hill,2,yes,2 beef,,"4, Sue vegan"`, "Eve Reed,1,yes,fish,,9"])
  expect lines[0] == "3 people, 3 attending, 0 seated, 2 notes, 6 questions"
  expect lines[3].starts_with(`  2. We weren't sure what "Table: 4, Sue vegan" means`)
  expect lines.count(line => line.ends_with("Is that meal safe?")) == 2
}

test "those awaiting a reply can make a table overfull, and those who declined can't"
    with scenarios {
  expect asked_when_seated([
    "Sue and Tom Hill,2,yes,2 fish,,Top",
    "Eve Reed,1,tbc,,,Top",
    `"Ana, Luis and Mia Ortega",3,yes,3 fish,,4`,
    `Sam and Pat Cho,2,"yes, Pat can't come",fish,,4`,
  ])
    == [
      "8 people, 6 attending, 6 seated, 0 notes, 2 questions",
      "Row 3: Eve Reed",
      "  1. We have no firm reply for Eve Reed. Are they coming?",
      "Tables",
      `  2. The table "Top" has 2 seats, but we count 3 people. Who should move?`,
    ]
}

test "a baby takes a seat, and overfull tables are queried in the plan's order" with scenarios {
  rows = [`"Sue Hill, Leo (1)",2,yes,fish each,,A`, "Ana and Luis Ortega,2,yes,2 fish,,B"]
  expect asked_when_seated(rows, "Table,Seats\nB,1\nA,1")[1..] == [
    "Tables",
    `  1. The table "B" has 1 seat, but we count 2 people. Who should move?`,
    `  2. The table "A" has 1 seat, but we count 2 people. Who should move?`,
  ]
}
