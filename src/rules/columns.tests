// Which column of the guest list is which, and when a list is refused for its headings.
import server/scenarios { CommandResult, read_file, run_command, write_file }
import /src/main { refusal, unpack_list, with_list }

test "an unknown column is reported unless it's ignored" with scenarios {
  with_list("Guests,Side\nSue Hill,bride", () => {
    expect run_command(unpack_list).stderr
      == "unpack-guests: reading the column \"Side\" as notes. --ignore leaves it out.\n"
    expect run_command("{unpack_list} --ignore side").stderr == ""
  })
}

test "a list with two columns of names is refused, unless one is ignored" with scenarios {
  list = """
    Household,Names,RSVP,Meals
    The Ortegas,Ana and Luis Ortega plus two kids,yes,4 fish
    Hill,Sue and Tom Hill,yes,2 beef
    """
  with_list(list, () => {
    expect run_command(unpack_list) == refusal(
      `list.csv: the columns "Household" and "Names" could each hold the names, `
        + `so keep one, and rename the rest or leave them out with --ignore`
    )
    for name in ["people.csv", "place-cards.csv", "kitchen.txt", "questions.txt"] {
      expect read_file("out/{name}") is none
    }

    expect run_command("{unpack_list} --ignore household")
      == CommandResult { stdout: "6 people, 6 attending, 0 notes, 1 question\n" }
  })
}

test "those who said no aren't cooked for because of their column's heading" with scenarios {
  with_list("Guests,Attending (Y/N),Meals\nSue Hill,N,fish", () => {
    expect run_command(unpack_list).stdout.starts_with("1 person, 0 attending,")
  })

  with_list("Guests,Will you be attending our wedding?\nSue Hill,No", () => {
    expect run_command(unpack_list) == refusal(
      `list.csv: the column "Will you be attending our wedding?" may hold the replies, `
        + `so head it "RSVP", or leave it out with --ignore`
    )
  })
}

test "those who said no aren't cooked for under a heading that isn't known" with scenarios {
  with_list("Guests,Can you make it?,Meals\nSue Hill,no,\nTom Lee,yes,fish", () => {
    expect run_command(unpack_list) == refusal(
      `list.csv: the column "Can you make it?" may hold the replies, `
        + `so head it "RSVP", or leave it out with --ignore`
    )

    write_file("list.csv", "Guests,Vegan?,Any allergies?,Going?,Meals\nSue Hill,no,no,no,fish")
    run = run_command("{unpack_list} --ignore Going?")
    expect run.exit_code == 0 and run.stdout == "1 person, 1 attending, 2 notes, 0 questions\n"
  })
}
