// These tests run the real main on a simulated machine. Each rule's own are in rules/, and share
// the helpers here.
import csv
import server/scenarios { CommandResult, read_file, run_command, write_file }
import ./samples

// --- Helpers ---

pub const menu_and_titles = "--menu menu.csv --titles titles.csv"
pub const unpack_list = "list.csv {menu_and_titles} --out out"

pub const headings = "Guests,Party size,RSVP,Meals,Dietary notes"

// Returns a list with these rows, under `headings` and any more.
pub fn list_of(rows: [Str], more_headings: Str = "") -> Text {
  "{headings}{more_headings}\n" + rows.join("\n")
}

pub fn with_list(list: Str, scene: fn()) {
  scenarios.run(
    main,
    autostart: false,
    files: [
      ("list.csv", list),
      ("menu.csv", samples.menu_file),
      ("titles.csv", samples.titles_file),
      ("tables.csv", samples.tables_file),
    ],
    scene,
  )
}

pub fn lines_of(name: Str) -> List<Text> {
  text = read_file("out/{name}") else panic("{name} wasn't written")
  text.trim_prefix("\u{feff}").lines().map(line => copy line)
}

// Returns each record from its card on, without the quotes that the file has around some cells.
fn records_of(name: Str) -> List<Text> {
  text = lines_of(name)[1..].join("\n")
  var reader = csv.reader(text, ','), found = List<Text>()
  while reader.next() { found.push(reader.row[1..].join(",")) }
  found
}

// Returns the summary, and then each person's record.
pub fn unpacked(rows: [Str]) -> List<Text> {
  var lines = List<Text>()
  with_list(list_of(rows), () => {
    run = run_command(unpack_list)
    expect run.exit_code == 0
    lines.push(run.stdout.trim())
    people = records_of("people.csv")
    lines.extend(people)
    expect records_of("place-cards.csv") == people.filter(line => line.contains(",attending,"))
  })

  lines
}

pub fn refusal(message: Str) -> CommandResult {
  CommandResult { exit_code: 2, stderr: "unpack-guests: {message}\n" }
}

pub const seat_guests = "{unpack_list} --tables tables.csv"

// Gives each record's card and its last cell, starting with the headings.
pub fn last_column(name: Str) -> List<Text> {
  rows = csv.rows(lines_of(name).join("\n"), ',') catch e { panic("{e}") }
  rows.map(row => "{row[1]}={row[row.size - 1]}")
}

// --- Tests ---

const brief = """
  Guests,Party size,Meals
  Ana and Luis Ortega plus two kids,4,"two fish, one child's meal, Ana no nuts"
  """

test "the brief's example" with scenarios {
  with_list(brief, () => {
    expect run_command(unpack_list)
      == CommandResult { stdout: "4 people, 4 attending, 1 note, 2 questions\n" }
    expect lines_of("place-cards.csv") == [
      "Row,Card,Title,First name,Surname,Suffix,Kind,Reply,Meal,Notes,Flagged on party",
      "2,Ana Ortega,,Ana,Ortega,,adult,attending,Sea bass,Ana no nuts,",
      "2,Luis Ortega,,Luis,Ortega,,adult,attending,Sea bass,,",
      "2,Child 1 with Ana Ortega,,,,,child,attending,Child's meal,,",
      "2,Child 2 with Ana Ortega,,,,,child,attending,UNDECIDED,,",
    ]
    expect lines_of("questions.txt")[3..] == [
      "Row 2: Ana and Luis Ortega plus two kids",
      "  Meals: two fish, one child's meal, Ana no nuts",
      "  1. We've kept a seat for Child 1 with Ana Ortega and Child 2 with Ana Ortega. "
        + "Do you have a name for each card?",
      "  2. Which meal should we serve to Child 2 with Ana Ortega?",
    ]
  })
}

test "everyone has a record, and those attending have a card" with scenarios {
  with_list("Guests,RSVP\nSue and Tom Hill,Sue only\nMia Lee,", () => {
    expect run_command(unpack_list).exit_code == 0
    expect lines_of("people.csv")[1..] == [
      "2,Sue Hill,,Sue,Hill,,adult,attending,UNDECIDED,,",
      "2,Tom Hill,,Tom,Hill,,adult,not coming,,,",
      "3,Mia Lee,,Mia,Lee,,adult,awaiting reply,,,",
    ]
    expect lines_of("place-cards.csv") == lines_of("people.csv")[..2]
  })
}

test "a clear list raises no questions" with scenarios {
  with_list("Guests,Meals\nSue and Tom Hill,2 fish", () => {
    expect run_command(unpack_list).exit_code == 0
    expect lines_of("questions.txt") == ["We have no questions about your guest list."]
  })
}

test "an unusable input is refused, and nothing is written" with scenarios {
  with_list("Who\nAna", () => {
    expect run_command("none.csv {menu_and_titles} --out out")
      == refusal("none.csv: no such file or folder")
    expect run_command(unpack_list)
      == refusal(`list.csv: its first row has no "Guests" or "Names" heading`)
    expect run_command("list.csv --menu titles.csv --titles titles.csv --out out")
      == refusal(`titles.csv: its first row has no "Dish" heading`)
    expect run_command("list.csv --out out").exit_code == 2
    expect read_file("out/people.csv") is none
  })
}

test "a menu on which one name means two dishes is refused" with scenarios {
  with_list(list_of(["Sue Hill,1,yes,fish,"]), () => {
    write_file("menu.csv", "Dish,Also called\nSea bass,fish\nCod,fish\n")
    expect run_command(unpack_list) == refusal(`menu.csv: row 3: "fish" already means Sea bass`)
    expect read_file("out/people.csv") is none
  })
}

test "an input is never overwritten" with scenarios {
  with_list(brief, () => {
    write_file("people.csv", brief)
    expect run_command("people.csv {menu_and_titles} --out .")
      == refusal("people.csv would be overwritten, so choose another --out")
    expect read_file("people.csv") == brief
  })
}

test "a folder that can't be made is reported" with scenarios {
  with_list(brief, () => {
    expect run_command("list.csv {menu_and_titles} --out menu.csv/x").exit_code == 3
  })
}

test "a run only exits with 0 if it has saved all four files, and never leaves part of one"
    with scenarios {
  names = ["people.csv", "place-cards.csv", "kitchen.txt", "questions.txt"]
  var whole = List<Text?>(), counts_left = Set<Int>()
  with_list(brief, () => {
    expect run_command(unpack_list).exit_code == 0
    whole = names.map(name => read_file("out/{name}"))
  })

  for failing_change in 0..30 {
    with_list(brief, () => {
      scenarios.main_host().edit_disk(disk => disk.failing_changes = [failing_change])
      exit_code = run_command(unpack_list).exit_code
      saved = names.map(name => read_file("out/{name}"))
      expect exit_code == 3 or (exit_code == 0 and saved == whole)
      for at, contents in saved { expect contents is none or contents == whole[at] }
      counts_left.add(saved.count(contents => contents is not none))
    })
  }

  // The disk did fail during each file.
  expect counts_left == Set.of([0, 1, 2, 3, 4])
}
