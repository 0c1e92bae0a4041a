// Counting a household once with --latest (rules 1 and 11).
import server/scenarios { CommandResult, run_command, write_file }
import /src/kitchen
import /src/main { headings, last_column, lines_of, list_of, seat_guests, unpack_list, with_list }

// --- Which rows are one household ---

const keep_latest = "{unpack_list} --latest"

fn replacing(summary: Str, rows: [(Int, Int)]) -> CommandResult {
  lines = rows.map(((row, last)) => "unpack-guests: row {row} is replaced by row {last}\n")
  CommandResult { stdout: "{summary}\n", stderr: lines.join("") }
}

test "a household that answers again is counted once, but only with --latest" with scenarios {
  list = list_of([
    "Ana and Luis Ortega,2,yes,2 fish,",
    "Sue Hill,1,yes,beef,",
    "Ana and Luis Ortega,2,yes,2 beef,",
  ])
  with_list(list, () => {
    expect run_command(keep_latest)
      == replacing("3 people, 3 attending, 0 notes, 0 questions, 1 row replaced", [(2, 4)])
    expect lines_of("place-cards.csv")[1..] == [
      "3,Sue Hill,,Sue,Hill,,adult,attending,Roast beef,,",
      "4,Ana Ortega,,Ana,Ortega,,adult,attending,Roast beef,,",
      "4,Luis Ortega,,Luis,Ortega,,adult,attending,Roast beef,,",
    ]
    expect lines_of("kitchen.txt")[1..3] == ["Sea bass          0", "Roast beef        3"]

    expect run_command(unpack_list)
      == CommandResult { stdout: "5 people, 5 attending, 0 notes, 2 questions\n" }
  })
}

test "each replaced row names its household's last, whose spelling is used" with scenarios {
  with_list(list_of(["Sue  Hill,1,yes,beef,", "SUE HILL,1,maybe,,", "Sue Hill,1,no,,"]), () => {
    expect run_command(keep_latest)
      == replacing("1 person, 0 attending, 0 notes, 0 questions, 2 rows replaced", [(2, 4), (3, 4)])
    expect lines_of("people.csv")[1..] == ["4,Sue Hill,,Sue,Hill,,adult,not coming,,,"]
  })
}

test "names that are written another way, or are blank, replace nothing" with scenarios {
  with_list(
    list_of(["Ana and Luis Ortega,2,yes,2 fish,", "Ana & Luis Ortega,2,yes,2 beef,"]),
    () => {
      expect run_command(keep_latest)
        == replacing("4 people, 4 attending, 0 notes, 2 questions, 0 rows replaced", [])

      write_file("list.csv", list_of([",,yes,,", "Sue Hill,1,yes,beef,", ",,yes,,"]))
      expect run_command(keep_latest)
        == replacing("1 person, 1 attending, 0 notes, 2 questions, 0 rows replaced", [])
    },
  )
}

test "two unnamed guests keep a seat each, and a family still counts once" with scenarios {
  list = list_of([
    "TBC,,yes,fish,",
    "Guest,,yes,fish,",
    "The Lee family (3),,yes,3 fish,",
    "TBC,,yes,beef,",
    "Guest,,yes,beef,",
    "The Lee family (3),,yes,3 beef,",
  ])
  with_list(list, () => {
    expect run_command(keep_latest)
      == replacing("7 people, 7 attending, 0 notes, 5 questions, 1 row replaced", [(4, 7)])
  })
}

test "someone in two households is queried by the rows that count" with scenarios {
  rows = ["Sue Hill,,yes,fish,", "", "Sue and Tom Hill,,yes,2 fish,", "Sue Hill,,yes,beef,"]
  with_list(list_of(rows), () => {
    expect run_command(keep_latest)
      == replacing("3 people, 3 attending, 0 notes, 1 question, 1 row replaced", [(2, 5)])
    expect lines_of("questions.txt").last()
      == "  1. Sue Hill is already on row 4. Are these two different people?"
  })
}

// --- What the last row replaces ---

test "a blank meal on the last row replaces an order" with scenarios {
  rows = ["Sue Hill,1,no,,", "Tom Reed,1,yes,beef,", "Sue Hill,1,yes,fish,", "Tom Reed,1,yes,,"]
  with_list(list_of(rows), () => {
    expect run_command(keep_latest)
      == replacing("2 people, 2 attending, 0 notes, 1 question, 2 rows replaced", [(2, 4), (3, 5)])
    expect lines_of("questions.txt").last() == "  1. Which meal should we serve to Tom Reed?"
  })
}

test "a household sits at its last row's table" with scenarios {
  list = """
    {headings},Table
    Ana and Luis Ortega,2,yes,2 fish,,Top
    Sue Hill,1,yes,beef,,Top
    Ana and Luis Ortega,2,yes,2 beef,Ana no nuts,4
    """
  with_list(list, () => {
    expect run_command("{seat_guests} --latest")
      == replacing("3 people, 3 attending, 3 seated, 1 note, 0 questions, 1 row replaced", [(2, 4)])
    expect last_column("place-cards.csv")[1..] == ["Sue Hill=Top", "Ana Ortega=4", "Luis Ortega=4"]
  })
}

// --- Notes on a replaced row ---

test "a new dish is queried against a note on a replaced row" with scenarios {
  rows = [
    "Ana and Luis Ortega,2,yes,2 beef,Ana allergic to fish",
    "Ana and Luis Ortega,2,yes,2 fish,",
  ]
  with_list(list_of(rows), () => {
    expect run_command(keep_latest)
      == replacing("2 people, 2 attending, 1 note, 1 question, 1 row replaced", [(2, 3)])
    expect lines_of("questions.txt").last()?.ends_with("Ana Ortega. Is that meal safe?") == true
  })
}

test "an allergy on a replaced row reaches the new table, and the new dish is queried against it"
    with scenarios {
  list = """
    Guests,RSVP,Meals,Dietary notes,Table
    Ana and Luis Ortega,yes,2 beef,Ana allergic to fish,Top
    Ana and Luis Ortega,yes,2 fish,,4
    """
  with_list(list, () => {
    expect run_command("{seat_guests} --latest")
      == replacing("2 people, 2 attending, 2 seated, 1 note, 1 question, 1 row replaced", [(2, 3)])
    expect lines_of("place-cards.csv")[1]
      == "3,Ana Ortega,,Ana,Ortega,,adult,attending,Sea bass,Ana allergic to fish,,4"
    kitchen = lines_of("kitchen.txt").join("\n")
    expect kitchen.contains("Row 3, Ana Ortega (Sea bass)\n    Ana allergic to fish")
    expect kitchen.contains("  - Ana Ortega (Sea bass)\n      Ana allergic to fish")
    expect lines_of("questions.txt").last()?.ends_with("Ana Ortega. Is that meal safe?") == true
  })
}

test "an earlier order by diet is checked against the new dish, unless it's repeated"
    with scenarios {
  list = list_of([
    `Ana and Luis Ortega,,yes,"Ana vegetarian, Luis fish",`,
    `Sue and Tom Hill,,yes,"Sue vegetarian, Tom fish",`,
    "Ana and Luis Ortega,,yes,2 beef,",
    `Sue and Tom Hill,,yes,"Sue vegetarian, Tom beef",`,
  ])
  with_list(list, () => {
    expect run_command(keep_latest)
      == replacing("4 people, 4 attending, 2 notes, 1 question, 2 rows replaced", [(2, 4), (3, 5)])
    expect lines_of("questions.txt").last()?.ends_with("Ana Ortega. Is that meal safe?") == true

    write_file("list.csv", list_of(["Sue Hill,1,yes,vegetarian,", "Sue Hill,1,yes,beef,"]))
    expect run_command(keep_latest)
      == replacing("1 person, 1 attending, 1 note, 1 question, 1 row replaced", [(2, 3)])
    expect lines_of("people.csv")[1].ends_with(",Roast beef,vegetarian,")

    write_file("list.csv", list_of(["Sue Hill,1,yes,,vegetarian", "Sue Hill,1,yes,beef,"]))
    expect run_command(keep_latest)
      == replacing("1 person, 1 attending, 1 note, 1 question, 1 row replaced", [(2, 3)])
  })
}
