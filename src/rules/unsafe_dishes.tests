// A dish that a note rules out is queried (rule 9). questions.tests tries each diet and food.
import server/scenarios { CommandResult, run_command, write_file }
import /src/main { headings, lines_of, unpack_list, unpacked, with_list }

test "a dish that its guest's note rules out is queried" with scenarios {
  list = """
    Guests,Meals,Notes,Vegetarian?
    Sue Hill,fish,seafood allergy,no
    Tom Lee,beef,meat-free,no
    Ana Ruiz,beef,no steak,no
    Eve Reed,beef,,yes
    Sam Reed,beef,,no
    """
  with_list(list, () => {
    expect run_command(unpack_list).exit_code == 0
    unsafe = lines_of("questions.txt").filter_map(line => copy try line.cut_text("meal for ").1)
    expect unsafe
      == ["Sue Hill", "Tom Lee", "Ana Ruiz", "Eve Reed"].map(name => "{name}. Is that meal safe?")
  })
}

test "a dish is queried against a note with no owner, or one that wasn't understood"
    with scenarios {
  rows = [
    "Sue and Tom Hill,2,yes,2 beef,one of us is vegan",
    `Eve Reed,1,"yes, beef makes me ill",beef,`,
  ]
  expect unpacked(rows)[0] == "3 people, 3 attending, 2 notes, 5 questions"
}

test "halal, kosher, shellfish and dairy notes are queried beside what they rule out"
    with scenarios {
  list = """
    {headings}
    Sue Hill,1,yes,pork,halal
    Tom Reed,1,yes,pork,kosher
    Ana Ortega,1,yes,curry,shellfish allergy
    Sam Lee,1,yes,tart,dairy free
    """
  with_list(list, () => {
    write_file("menu.csv", "Dish,Also called\nRoast pork,pork\nPrawn curry,curry\nCheese tart,tart")
    expect run_command(unpack_list)
      == CommandResult { stdout: "4 people, 4 attending, 4 notes, 4 questions\n" }
    expect lines_of("questions.txt").count(line => line.ends_with("Is that meal safe?")) == 4
  })
}

test "an order by diet in a reply is an extra meal, and doesn't rule out the dish by name"
    with scenarios {
  with_list("Guests,RSVP,Meals\nSue Hill,\"yes, vegetarian\",Sue beef", () => {
    expect run_command(unpack_list).stdout.ends_with(" 1 question\n")
    expect lines_of("people.csv")[1].contains(",Roast beef,")
    expect lines_of("questions.txt").last()?.contains("There are more meals than") == true
  })
}
