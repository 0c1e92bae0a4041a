# Wedding Guest List Unpacker

Turns a couple's household-style guest list into one record per person. It separates cells such as
"Ana and Luis Ortega plus two kids", assigns replies and meals from cells such as "two fish, one
child's meal, Ana no nuts", and checks the party size. What it can't settle, it asks.

    stet build
    tmp/main example/guests.csv --menu example/menu.csv --titles example/titles.csv --out tmp/wedding

That prints `17 people, 13 attending, 5 notes, 10 questions`, and writes or replaces four files:

| File | What it holds |
|-|-|
| place-cards.csv | A record for each person attending: name, meal, own notes and notes flagged on the party |
| people.csv | The same for everyone, including those who declined or haven't replied |
| kitchen.txt | The total of each dish, the undecided meals, and every note |
| questions.txt | Numbered questions for the couple, by row |

When the couple answers, edit their list and run it again. It exits with 0 even if there are
questions, with 2 for a wrong option or an unusable input, and with 3 if it couldn't write.

## The inputs
All three are UTF-8 CSV, with headings in the first row. example/ has one of each.

**The guest list** needs a column headed Guests or Names. It may also have Party size, RSVP, Meals,
and any number of columns of notes. Common variants of those headings work too. Contact details
(Address, Email, Phone, Postcode) are left out. Any other column might hold an allergy, so it's read
as notes unless you pass `--ignore HEADING`. It understands English such as this:

| Column | Examples |
|-|-|
| Guests | Ana, Luis and Mia Ortega · Mr and Mrs John Hill · Sue Hill +1 · The Lee family · Sue Hill (vegan) and kids Mia and Leo |
| RSVP | yes · regrets · 3 attending · Ana only · yes, Luis can't come |
| Meals | 2 fish 1 beef · fish for Ana · all beef, kids child's meal · Luis beef (well done) · Mia tbc |
| Notes | Ana no nuts · vegan (Luis) · one of us is coeliac |

**The menu** has Dish, and optionally Also called (separated by semicolons) and For (`children`).

**The titles** have Title, and optionally Also written, Plural and Kind. The kinds are blank or
`formal` (Dr Hill), `wife` (the Mrs in Mr and Mrs John Hill), `familiar` (Aunt Sue), `child` (Master
Leo) and `suffix` (Jr.).

## Rules with limits
**Replies.** "Cancelled", "canceled" and "dropped out" mean "not coming", for a party or a person. An
order stands in for a reply that's blank or only a dietary note. If the reply has words that the couple
is asked to explain, such as "sadly not", anyone without an understood reply is awaiting one.
- A note is only dietary if it knows every word of it. So "too pregnant to fly" and "Ana no nuts,
  away" leave a party awaiting a reply, and so does an unknown food, as in "Ana no kumquats".
- So does "Sorry", unless it's beside a reply, an order or something that a guest can't eat.
- Unknown words don't undo an understood reply: "yes, now away" is attending, and is queried.

**Ages.** In a cell that gives a surname, a number alone in brackets straight after a first name is an
age, as in "Tom and Becky Marsh, Olivia (7)". Write "(age 7)" in these cases, where it's kept as a note:
- It's the cell's only number alone in brackets, and equals the number of people on the row, as in
  "Tom Marsh and Sue (2)". That may be a head count.
- It follows a surname, as in "Olivia Marsh (7)". "Mary Jane (7)" and "Miss Olivia (7)" look the same.
- The cell gives no surname. "The Marsh family" gives one, but "The Marshes" doesn't.

Someone of 13 or over is an adult, and takes no surname from the names before them. If that leaves them
without one, the children beside them aren't given one either, and the couple is asked for them all.

**Families.** If a cell is only a family and a number from 1 to 999 in brackets, as in "The Nguyens (4)"
or "The Nguyen family (4)", that's how many seats they get. A different party size is queried, unless
it's the number who haven't declined, and changes no seat.
- With anything else in the cell, even a note, the number is kept as a note. Write "family of 4".
- A surname of several words needs the word "family", as in "The Van Dyke family (4)".

**Couples.** With a party size of 2, "Mr and Mrs John and Jane Smith" is Mr John Smith and Mrs Jane
Smith. That takes two titles, two single names and a surname, with "and" or "&" in each pair. Brackets
may follow the names.
- It goes by the size alone, so "Mr and Mrs Hill and Jane Smith" in a party of 2 is Mr Hill Smith and
  Mrs Jane Smith, with no question. If that's three people, write "Mr and Mrs Hill, Jane Smith".
- With any other size or none, it's three people. So it is with a comma, a middle name, a third title
  or a suffix. Write "Mr John Smith and Mrs Jane Smith" for those.

## What's proved, and what's tested
Once a row has been read into people and notes, these are proved:
- The counts of assigned and undecided meals add up to the number attending, and each dish's count
  is the number of people who have it.
- Every note is in the kitchen's list of notes, and on the record of each of its owners. A note with
  no owner is on the record of everyone in the party.
- Each person has one record, and each person attending has a place card. The name fields of an
  unnamed guest are empty.
- A question is raised if the stated size is neither the number of people on the row nor the number
  who haven't declined.

Reading the rows is only tested, on examples and on generated rows. That covers separating people,
sharing surnames, finding notes and their owners, assigning replies, serving nobody a dish that wasn't
ordered, and the four rules with limits above. Laying out and saving the four files is only tested too.

It goes by word lists, so read the cards before you print them. A capitalized note that it doesn't
know, put among the names as in "Sue Hill, Soft Foods", is taken for a guest. "Ortega, Ana" is taken
for two people. Either shows up as a wrong party size, if the list gives one.
