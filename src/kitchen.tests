import ./guest_list { Entry }
import ./samples

fn sheet_for(entries: [Entry]) -> Text {
  parties =
    entries.map(entry => party.unpack(entry, samples.sample_titles(), samples.sample_vocabulary()))
  sheet(parties, samples.sample_menu())
}

test "the sheet has the totals and every note" {
  expect sheet_for([
    Entry { row: 2, names: "Ana and Luis Ortega + 2 kids", meals: "2 fish, 1 child, Ana no nuts" },
    Entry { row: 3, names: "Sue Hill +1", meals: "fish, beef, one coeliac" },
    Entry { row: 4, names: "Tom Lee (vegan), Mia Lee", replies: "Tom no" },
    Entry { row: 5, names: "", meals: "no shellfish" },
  ]) == """
    MEALS
    Sea bass          2
    Roast beef        0
    Mushroom risotto  0
    Child's meal      1
    Undecided         3
    Total attending   6

    AMONG THE UNDECIDED: ORDERED, BUT WE DON'T KNOW FOR WHOM
    Sea bass    1
    Roast beef  1

    NOT COUNTED ABOVE
    Awaiting reply  1
    Not coming      1

    DIETARY AND OTHER NOTES
    Row 2, Ana Ortega (Sea bass)
        Ana no nuts
    Row 3, WHOLE PARTY, Sue Hill (undecided), Guest of Sue Hill (undecided)
        one coeliac
    Row 4, Tom Lee (not coming)
        vegan
    Row 5, WHOLE PARTY, nobody named
        no shellfish

    """
}

expect sheet_for([]).ends_with("DIETARY AND OTHER NOTES\nNone\n")
