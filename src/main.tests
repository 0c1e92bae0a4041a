// These tests run the real main on a simulated machine.
import server/scenarios { CommandResult, read_file, run_command, write_file }
import ./samples

const brief = """
  Guests,Party size,Meals
  Ana and Luis Ortega plus two kids,4,"two fish, one child's meal, Ana no nuts"
  """

const tables = "--menu menu.csv --titles titles.csv"

fn with_list(list: Str, scene: fn()) {
  scenarios.run(
    main,
    autostart: false,
    files: [
      ("list.csv", list),
      ("menu.csv", samples.menu_file),
      ("titles.csv", samples.titles_file),
    ],
    scene,
  )
}

fn lines_of(name: Str) -> List<Text> {
  text = read_file("out/{name}") else panic("{name} wasn't written")
  text.trim_prefix("\u{feff}").lines().map(line => copy line)
}

test "the brief's example" with scenarios {
  with_list(brief, () => {
    expect run_command("list.csv {tables} --out out")
      == CommandResult { stdout: "4 people, 4 attending, 1 note, 2 questions\n" }
    expect lines_of("place-cards.csv") == [
      "Row,Card,Title,First name,Surname,Suffix,Kind,Reply,Meal,Notes,Flagged on party",
      "2,Ana Ortega,,Ana,Ortega,,adult,attending,Sea bass,Ana no nuts,",
      "2,Luis Ortega,,Luis,Ortega,,adult,attending,Sea bass,,",
      "2,Child 1 with Ana Ortega,,,,,child,attending,Child's meal,,",
      "2,Child 2 with Ana Ortega,,,,,child,attending,UNDECIDED,,",
    ]
    expect lines_of("questions.txt")[3..] == [
      "Row 2: Ana and Luis Ortega plus two kids",
      "  Meals: two fish, one child's meal, Ana no nuts",
      "  1. We've kept a seat for Child 1 with Ana Ortega and Child 2 with Ana Ortega. "
        + "Do you have a name for each card?",
      "  2. Which meal should we serve to Child 2 with Ana Ortega?",
    ]
  })
}

test "everyone has a record, and those attending have a card" with scenarios {
  with_list("Guests,RSVP\nSue and Tom Hill,Sue only\nMia Lee,", () => {
    expect run_command("list.csv {tables} --out out").exit_code == 0
    expect lines_of("people.csv")[1..] == [
      "2,Sue Hill,,Sue,Hill,,adult,attending,UNDECIDED,,",
      "2,Tom Hill,,Tom,Hill,,adult,not coming,,,",
      "3,Mia Lee,,Mia,Lee,,adult,awaiting reply,,,",
    ]
    expect lines_of("place-cards.csv") == lines_of("people.csv")[..2]
  })
}

test "a note with no clear owner is on everyone's record" with scenarios {
  with_list("Guests,Dietary\nSue Hill +1,Sue vegan; no nuts", () => {
    expect run_command("list.csv {tables} --out out").exit_code == 0
    expect lines_of("people.csv")[1].ends_with(",Sue vegan,no nuts")
    expect lines_of("people.csv")[2].ends_with(",,no nuts")
  })
}

test "someone who is listed twice is queried" with scenarios {
  with_list("Guests,Meals\nSue and Tom Hill,2 fish\nDr TOM HILL,beef", () => {
    expect run_command("list.csv {tables} --out out").exit_code == 0
    expect lines_of("questions.txt").last()
      == "  1. Dr TOM HILL is already on row 2. Are these two different people?"
  })
}

test "a clear list raises no questions" with scenarios {
  with_list("Guests,Meals\nSue and Tom Hill,2 fish", () => {
    expect run_command("list.csv {tables} --out out").exit_code == 0
    expect lines_of("questions.txt") == ["We have no questions about your guest list."]
  })
}

fn refusal(message: Str) -> CommandResult {
  CommandResult { exit_code: 2, stderr: "unpack-guests: {message}\n" }
}

test "an unusable input is refused, and nothing is written" with scenarios {
  with_list("Who\nAna", () => {
    expect run_command("none.csv {tables} --out out") == refusal("none.csv: no such file or folder")
    expect run_command("list.csv {tables} --out out")
      == refusal(`list.csv: its first row has no "Guests" or "Names" heading`)
    expect run_command("list.csv --menu titles.csv --titles titles.csv --out out")
      == refusal(`titles.csv: its first row has no "Dish" heading`)
    expect run_command("list.csv --out out").exit_code == 2
    expect read_file("out/people.csv") is none
  })
}

test "an input is never overwritten" with scenarios {
  with_list(brief, () => {
    write_file("people.csv", brief)
    expect run_command("people.csv {tables} --out .")
      == refusal("people.csv would be overwritten, so choose another --out")
    expect read_file("people.csv") == brief
  })
}

test "a folder that can't be made is reported" with scenarios {
  with_list(brief, () => {
    expect run_command("list.csv {tables} --out menu.csv/x").exit_code == 3
  })
}

test "an unknown column is reported unless it's ignored" with scenarios {
  with_list("Guests,Side\nSue Hill,bride", () => {
    expect run_command("list.csv {tables} --out out").stderr
      == "unpack-guests: reading the column \"Side\" as notes. --ignore leaves it out.\n"
    expect run_command("list.csv {tables} --out out --ignore side").stderr == ""
  })
}
