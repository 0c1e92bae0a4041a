// These tests run the real main on a simulated machine. Each rule's own are in rules/, and share
// the helpers here.
import csv
import server/scenarios { CommandResult, read_file, run_command, write_file }
import ./samples

const brief = """
  Guests,Party size,Meals
  Ana and Luis Ortega plus two kids,4,"two fish, one child's meal, Ana no nuts"
  """

pub const menu_and_titles = "--menu menu.csv --titles titles.csv"
pub const unpack_list = "list.csv {menu_and_titles} --out out"

pub const headings = "Guests,Party size,RSVP,Meals,Dietary notes"

// Returns a list with these rows, under `headings` and any more.
pub fn list_of(rows: [Str], more_headings: Str = "") -> Text {
  "{headings}{more_headings}\n" + rows.join("\n")
}

pub fn with_list(list: Str, scene: fn()) {
  scenarios.run(
    main,
    autostart: false,
    files: [
      ("list.csv", list),
      ("menu.csv", samples.menu_file),
      ("titles.csv", samples.titles_file),
      ("tables.csv", samples.tables_file),
    ],
    scene,
  )
}

pub fn lines_of(name: Str) -> List<Text> {
  text = read_file("out/{name}") else panic("{name} wasn't written")
  text.trim_prefix("\u{feff}").lines().map(line => copy line)
}

test "the brief's example" with scenarios {
  with_list(brief, () => {
    expect run_command(unpack_list)
      == CommandResult { stdout: "4 people, 4 attending, 1 note, 2 questions\n" }
    expect lines_of("place-cards.csv") == [
      "Row,Card,Title,First name,Surname,Suffix,Kind,Reply,Meal,Notes,Flagged on party",
      "2,Ana Ortega,,Ana,Ortega,,adult,attending,Sea bass,Ana no nuts,",
      "2,Luis Ortega,,Luis,Ortega,,adult,attending,Sea bass,,",
      "2,Child 1 with Ana Ortega,,,,,child,attending,Child's meal,,",
      "2,Child 2 with Ana Ortega,,,,,child,attending,UNDECIDED,,",
    ]
    expect lines_of("questions.txt")[3..] == [
      "Row 2: Ana and Luis Ortega plus two kids",
      "  Meals: two fish, one child's meal, Ana no nuts",
      "  1. We've kept a seat for Child 1 with Ana Ortega and Child 2 with Ana Ortega. "
        + "Do you have a name for each card?",
      "  2. Which meal should we serve to Child 2 with Ana Ortega?",
    ]
  })
}

test "everyone has a record, and those attending have a card" with scenarios {
  with_list("Guests,RSVP\nSue and Tom Hill,Sue only\nMia Lee,", () => {
    expect run_command(unpack_list).exit_code == 0
    expect lines_of("people.csv")[1..] == [
      "2,Sue Hill,,Sue,Hill,,adult,attending,UNDECIDED,,",
      "2,Tom Hill,,Tom,Hill,,adult,not coming,,,",
      "3,Mia Lee,,Mia,Lee,,adult,awaiting reply,,,",
    ]
    expect lines_of("place-cards.csv") == lines_of("people.csv")[..2]
  })
}

test "a clear list raises no questions" with scenarios {
  with_list("Guests,Meals\nSue and Tom Hill,2 fish", () => {
    expect run_command(unpack_list).exit_code == 0
    expect lines_of("questions.txt") == ["We have no questions about your guest list."]
  })
}

// Returns each record from its card on, without the quotes that the file has around some cells.
fn records_of(name: Str) -> List<Text> {
  text = lines_of(name)[1..].join("\n")
  var reader = csv.reader(text, ','), found = List<Text>()
  while reader.next() { found.push(reader.row[1..].join(",")) }
  found
}

// Returns the summary, and then each person's record.
pub fn unpacked(rows: [Str]) -> List<Text> {
  var lines = List<Text>()
  with_list(list_of(rows), () => {
    run = run_command(unpack_list)
    expect run.exit_code == 0
    lines.push(run.stdout.trim())
    people = records_of("people.csv")
    lines.extend(people)
    expect records_of("place-cards.csv") == people.filter(line => line.contains(",attending,"))
  })

  lines
}

pub fn refusal(message: Str) -> CommandResult {
  CommandResult { exit_code: 2, stderr: "unpack-guests: {message}\n" }
}

test "an unusable input is refused, and nothing is written" with scenarios {
  with_list("Who\nAna", () => {
    expect run_command("none.csv {menu_and_titles} --out out")
      == refusal("none.csv: no such file or folder")
    expect run_command(unpack_list)
      == refusal(`list.csv: its first row has no "Guests" or "Names" heading`)
    expect run_command("list.csv --menu titles.csv --titles titles.csv --out out")
      == refusal(`titles.csv: its first row has no "Dish" heading`)
    expect run_command("list.csv --out out").exit_code == 2
    expect read_file("out/people.csv") is none
  })
}

test "an input is never overwritten" with scenarios {
  with_list(brief, () => {
    write_file("people.csv", brief)
    expect run_command("people.csv {menu_and_titles} --out .")
      == refusal("people.csv would be overwritten, so choose another --out")
    expect read_file("people.csv") == brief
  })
}

test "a folder that can't be made is reported" with scenarios {
  with_list(brief, () => {
    expect run_command("list.csv {menu_and_titles} --out menu.csv/x").exit_code == 3
  })
}

test "a run only exits with 0 if it has saved all four files, and never leaves part of one"
    with scenarios {
  names = ["people.csv", "place-cards.csv", "kitchen.txt", "questions.txt"]
  var whole = List<Text?>(), counts_left = Set<Int>()
  with_list(brief, () => {
    expect run_command(unpack_list).exit_code == 0
    whole = names.map(name => read_file("out/{name}"))
  })

  for failing_change in 0..30 {
    with_list(brief, () => {
      scenarios.main_host().edit_disk(disk => disk.failing_changes = [failing_change])
      exit_code = run_command(unpack_list).exit_code
      saved = names.map(name => read_file("out/{name}"))
      expect exit_code == 3 or (exit_code == 0 and saved == whole)
      for at, contents in saved { expect contents is none or contents == whole[at] }
      counts_left.add(saved.count(contents => contents is not none))
    })
  }

  // The disk did fail during each file.
  expect counts_left == Set.of([0, 1, 2, 3, 4])
}

pub const seat_guests = "{unpack_list} --tables tables.csv"

// Gives each record's card and its last cell, starting with the headings.
pub fn last_column(name: Str) -> List<Text> {
  rows = csv.rows(lines_of(name).join("\n"), ',') catch e { panic("{e}") }
  rows.map(row => "{row[1]}={row[row.size - 1]}")
}

const keep_latest = "{unpack_list} --latest"

fn replacing(summary: Str, rows: [(Int, Int)]) -> CommandResult {
  lines = rows.map(((row, last)) => "unpack-guests: row {row} is replaced by row {last}\n")
  CommandResult { stdout: "{summary}\n", stderr: lines.join("") }
}

test "a household that answers again is counted once, but only with --latest" with scenarios {
  list = list_of([
    "Ana and Luis Ortega,2,yes,2 fish,",
    "Sue Hill,1,yes,beef,",
    "Ana and Luis Ortega,2,yes,2 beef,",
  ])
  with_list(list, () => {
    expect run_command(keep_latest)
      == replacing("3 people, 3 attending, 0 notes, 0 questions, 1 row replaced", [(2, 4)])
    expect lines_of("place-cards.csv")[1..] == [
      "3,Sue Hill,,Sue,Hill,,adult,attending,Roast beef,,",
      "4,Ana Ortega,,Ana,Ortega,,adult,attending,Roast beef,,",
      "4,Luis Ortega,,Luis,Ortega,,adult,attending,Roast beef,,",
    ]
    expect lines_of("kitchen.txt")[1..3] == ["Sea bass          0", "Roast beef        3"]

    expect run_command(unpack_list)
      == CommandResult { stdout: "5 people, 5 attending, 0 notes, 2 questions\n" }
  })
}

test "each replaced row names its household's last, whose spelling is used" with scenarios {
  with_list(list_of(["Sue  Hill,1,yes,beef,", "SUE HILL,1,maybe,,", "Sue Hill,1,no,,"]), () => {
    expect run_command(keep_latest)
      == replacing("1 person, 0 attending, 0 notes, 0 questions, 2 rows replaced", [(2, 4), (3, 4)])
    expect lines_of("people.csv")[1..] == ["4,Sue Hill,,Sue,Hill,,adult,not coming,,,"]
  })
}

test "a blank meal on the last row replaces an order" with scenarios {
  rows = ["Sue Hill,1,no,,", "Tom Reed,1,yes,beef,", "Sue Hill,1,yes,fish,", "Tom Reed,1,yes,,"]
  with_list(list_of(rows), () => {
    expect run_command(keep_latest)
      == replacing("2 people, 2 attending, 0 notes, 1 question, 2 rows replaced", [(2, 4), (3, 5)])
    expect lines_of("questions.txt").last() == "  1. Which meal should we serve to Tom Reed?"
  })
}

test "names that are written another way, or are blank, replace nothing" with scenarios {
  with_list(
    list_of(["Ana and Luis Ortega,2,yes,2 fish,", "Ana & Luis Ortega,2,yes,2 beef,"]),
    () => {
      expect run_command(keep_latest)
        == replacing("4 people, 4 attending, 0 notes, 2 questions, 0 rows replaced", [])

      write_file("list.csv", list_of([",,yes,,", "Sue Hill,1,yes,beef,", ",,yes,,"]))
      expect run_command(keep_latest)
        == replacing("1 person, 1 attending, 0 notes, 2 questions, 0 rows replaced", [])
    },
  )
}

test "someone in two households is queried by the rows that count" with scenarios {
  rows = ["Sue Hill,,yes,fish,", "", "Sue and Tom Hill,,yes,2 fish,", "Sue Hill,,yes,beef,"]
  with_list(list_of(rows), () => {
    expect run_command(keep_latest)
      == replacing("3 people, 3 attending, 0 notes, 1 question, 1 row replaced", [(2, 5)])
    expect lines_of("questions.txt").last()
      == "  1. Sue Hill is already on row 4. Are these two different people?"
  })
}

test "a household sits at its last row's table" with scenarios {
  list = """
    {headings},Table
    Ana and Luis Ortega,2,yes,2 fish,,Top
    Sue Hill,1,yes,beef,,Top
    Ana and Luis Ortega,2,yes,2 beef,Ana no nuts,4
    """
  with_list(list, () => {
    expect run_command("{seat_guests} --latest")
      == replacing("3 people, 3 attending, 3 seated, 1 note, 0 questions, 1 row replaced", [(2, 4)])
    expect last_column("place-cards.csv")[1..] == ["Sue Hill=Top", "Ana Ortega=4", "Luis Ortega=4"]
  })
}

test "an allergy on a replaced row reaches the new table, and the new dish is queried against it"
    with scenarios {
  list = """
    Guests,RSVP,Meals,Dietary notes,Table
    Ana and Luis Ortega,yes,2 beef,Ana allergic to fish,Top
    Ana and Luis Ortega,yes,2 fish,,4
    """
  with_list(list, () => {
    expect run_command("{seat_guests} --latest")
      == replacing("2 people, 2 attending, 2 seated, 1 note, 1 question, 1 row replaced", [(2, 3)])
    expect lines_of("place-cards.csv")[1]
      == "3,Ana Ortega,,Ana,Ortega,,adult,attending,Sea bass,Ana allergic to fish,,4"
    kitchen = lines_of("kitchen.txt").join("\n")
    expect kitchen.contains("Row 3, Ana Ortega (Sea bass)\n    Ana allergic to fish")
    expect kitchen.contains("  - Ana Ortega (Sea bass)\n      Ana allergic to fish")
    expect lines_of("questions.txt").last()?.ends_with("Ana Ortega. Is that meal safe?") == true
  })
}

test "an earlier order by diet is checked against the new dish, unless it's repeated"
    with scenarios {
  list = list_of([
    `Ana and Luis Ortega,,yes,"Ana vegetarian, Luis fish",`,
    `Sue and Tom Hill,,yes,"Sue vegetarian, Tom fish",`,
    "Ana and Luis Ortega,,yes,2 beef,",
    `Sue and Tom Hill,,yes,"Sue vegetarian, Tom beef",`,
  ])
  with_list(list, () => {
    expect run_command(keep_latest)
      == replacing("4 people, 4 attending, 2 notes, 1 question, 2 rows replaced", [(2, 4), (3, 5)])
    expect lines_of("questions.txt").last()?.ends_with("Ana Ortega. Is that meal safe?") == true

    write_file("list.csv", list_of(["Sue Hill,1,yes,vegetarian,", "Sue Hill,1,yes,beef,"]))
    expect run_command(keep_latest)
      == replacing("1 person, 1 attending, 1 note, 1 question, 1 row replaced", [(2, 3)])
    expect lines_of("people.csv")[1].ends_with(",Roast beef,vegetarian,")

    write_file("list.csv", list_of(["Sue Hill,1,yes,,vegetarian", "Sue Hill,1,yes,beef,"]))
    expect run_command(keep_latest)
      == replacing("1 person, 1 attending, 1 note, 1 question, 1 row replaced", [(2, 3)])
  })
}

test "two unnamed guests keep a seat each, and a family still counts once" with scenarios {
  list = list_of([
    "TBC,,yes,fish,",
    "Guest,,yes,fish,",
    "The Lee family (3),,yes,3 fish,",
    "TBC,,yes,beef,",
    "Guest,,yes,beef,",
    "The Lee family (3),,yes,3 beef,",
  ])
  with_list(list, () => {
    expect run_command(keep_latest)
      == replacing("7 people, 7 attending, 0 notes, 5 questions, 1 row replaced", [(4, 7)])
  })
}
