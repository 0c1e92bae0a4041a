import ./guest_list { Entry }
import ./samples

fn sheet_for(entries: [Entry]) -> Text {
  parties =
    entries.map(entry => party.unpack(entry, samples.sample_titles(), samples.sample_vocabulary()))
  sheet(parties, samples.sample_menu())
}

test "the sheet has the totals and every note" {
  expect sheet_for([
    Entry { row: 2, names: "Ana and Luis Ortega + 2 kids", meals: "2 fish, 1 child, Ana no nuts" },
    Entry { row: 3, names: "Sue Hill +1", meals: "fish, beef, one coeliac" },
    Entry { row: 4, names: "Tom Lee (vegan), Mia Lee", replies: "Tom no" },
    Entry { row: 5, names: "", meals: "no shellfish" },
  ]) == """
    MEALS
    Sea bass          2
    Roast beef        0
    Mushroom risotto  0
    Child's meal      1
    Undecided         3
    Total attending   6

    AMONG THE UNDECIDED: ORDERED, BUT WE DON'T KNOW FOR WHOM
    Sea bass    1
    Roast beef  1

    NOT COUNTED ABOVE
    Awaiting reply  1
    Not coming      1

    DIETARY AND OTHER NOTES
    Row 2, Ana Ortega (Sea bass)
        Ana no nuts
    Row 3, WHOLE PARTY, Sue Hill (undecided), Guest of Sue Hill (undecided)
        one coeliac
    Row 4, Tom Lee (not coming)
        vegan
    Row 5, WHOLE PARTY, nobody named
        no shellfish

    """
}

expect sheet_for([]).ends_with("DIETARY AND OTHER NOTES\nNone\n")

// Returns what the plan adds to the sheet.
fn by_table_for(entries: [Entry]) -> Text {
  plan = samples.sample_plan()
  parties = entries.map(
    entry => party.unpack(entry, samples.sample_titles(), samples.sample_vocabulary(), plan)
  )
  whole = sheet(parties, samples.sample_menu(), plan)
  copy whole.strip_prefix(sheet(parties, samples.sample_menu())) else panic("the start changed")
}

test "each table has its seats, its meals, and its guests with their notes" {
  expect by_table_for([
    Entry { row: 2, names: "Eve Reed (vegan)", replies: "tbc", table: "Top" },
    Entry {
      row: 3,
      names: "Tom and Sue Marsh, Mia (7), Jack (1)",
      meals: "2 beef, 1 child, Mia no nuts, one coeliac",
      table: "Top, kids 7",
    },
    Entry { row: 4, names: "Sam Cho", replies: "no", table: "4" },
    Entry { row: 5, names: "Pat Lee", replies: "tbc" },
    Entry { row: 6, names: "Ana Ruiz", meals: "fish", table: "4, no eggs" },
  ]) == """

    BY TABLE

    Top (3 of 2 seats taken, 0 available) OVERFULL
      Roast beef  2
      Undecided   0
      - Tom Marsh (Roast beef)
          WHOLE PARTY: one coeliac
      - Sue Marsh (Roast beef)
          WHOLE PARTY: one coeliac
      - Eve Reed (awaiting reply)
          vegan

    4 (0 of 4 seats taken, 4 available)
      Undecided  0

    7 (2 of 6 seats taken, 4 available)
      Child's meal  1
      Undecided     1
      - Mia Marsh (Child's meal)
          Mia no nuts
          WHOLE PARTY: one coeliac
      - Jack Marsh (undecided)
          WHOLE PARTY: one coeliac

    NO TABLE YET
      Sea bass   1
      Undecided  0
      - Ana Ruiz (Sea bass)
          WHOLE PARTY: Table: 4, no eggs
      - Pat Lee (awaiting reply)

    """
}

test "a full table isn't overfull, and NO TABLE YET needs someone attending" {
  text = by_table_for([
    Entry { row: 2, names: "Sue and Tom Hill", table: "Top" },
    Entry { row: 3, names: "Pat Lee", replies: "tbc" },
  ])
  expect text.contains("\nTop (2 of 2 seats taken, 0 available)\n")
  expect not text.contains("NO TABLE YET")
}
