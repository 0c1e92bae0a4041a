# Wedding Guest List Unpacker

Couples send a wedding venue a guest list with one row for each household, written in their own words.
This command is for the events manager who has to work from that list. It separates each row into people,
works out who is coming and whose meal is whose, and checks the party size. It then writes place cards,
totals for the kitchen, and questions for the couple about whatever it couldn't settle.

## Running it
Give it the guest list, the venue's menu and a table of titles, all saved as CSV, and a folder to write to.
These two commands, run from the top of this project, build it and try it on the files in example/:

    stet build
    tmp/main example/guests.csv --menu example/menu.csv --titles example/titles.csv --out tmp/wedding

That prints `17 people, 13 attending, 5 notes, 10 questions`. The list begins with these headings and
this row:

    Guests,Party size,RSVP,Meals,Dietary notes
    Ana and Luis Ortega plus two kids,4,yes,"two fish, one child's meal, Ana no nuts",

The row becomes four records in tmp/wedding/place-cards.csv. These are their main columns:

| Card | Kind | Reply | Meal | Notes |
|-|-|-|-|-|
| Ana Ortega | adult | attending | Sea bass | Ana no nuts |
| Luis Ortega | adult | attending | Sea bass | |
| Child 1 with Ana Ortega | child | attending | Child's meal | |
| Child 2 with Ana Ortega | child | attending | UNDECIDED | |

Ana shares Luis's surname, and the note is hers alone. The children get seats, but no invented names. Only
three meals were ordered, so the couple is asked for the children's names, and "Which meal should we serve
to Child 2 with Ana Ortega?"

Each run writes or replaces four files:

| File | What it holds |
|-|-|
| place-cards.csv | A record for each person attending: name, meal, own notes and notes flagged on the party |
| people.csv | The same for everyone, including those who declined or haven't replied |
| kitchen.txt | The total of each dish, the undecided meals, and every note |
| questions.txt | Numbered questions for the couple, by row |

A note that has no clear owner is *flagged on the party*, which means that it's shown for everyone on its
row. When the couple answers the questions, edit their list and run the command again. It exits with 0
even if there are questions, with 2 for a wrong option or an unusable input, and with 3 if it couldn't
write.

With `--tables FILE` it also seats the guests, as described under Tables below. With `--latest` it
counts a household once, however often it has answered, as described under Answering again.

## What's proved, and what's only tested
The proofs are about what happens to a row once it has been read. They show that:
- Every note that was found reaches the kitchen's sheet. It's on its owners' records, or is flagged on the
  party if no owner was found.
- Every guest who was found has one record, and the assigned and undecided meals add up to the number
  attending.
- Nobody is served a dish that their row wasn't read as ordering, or seated at a table that it wasn't read
  as giving them.
- A party whose cells are read as a refusal is never all counted as attending.
- The couple is asked about a wrong party size, and about each dish that's found to clash with a note.

**Understanding the couple's English is only tested.** That includes which column is which, who is in a
party, what a phrase means, who is meant by a name or by a word such as "wife" or "kids", and which dishes
a note rules out. So a misread row can put an allergy on the wrong guest, or serve it as an order, with no
question and no proof broken. **Read the notes on the kitchen's sheet yourself, and read the cards before
you print them.** An extra guest shows up as a wrong party size, if the list gives one.

The rest of this page is the fine print. It starts with the known limits, and ends with just what each
proof covers.

## Limits
These cases are known to be misread. The couple isn't asked about the mistake, unless it says so here.

### An allergy or a diet may go unqueried
- **A note about two people may reach only one.** "Allergic to fish (Ana), Luis (mild)" leaves Luis without
  the allergy. "Ana is vegan, Luis is as well" doesn't query his beef, and "Sue Hill (vegetarians) and Tom
  Hill" doesn't query Tom's. A note about "the kids" can miss a child who is listed as an adult would be.
- **A note may go to the wrong guest.** "Wife" or "husband" may mean a companion whom the names call
  something else. So for "Sue Hill and her mother", "wife is allergic to fish" is on the mother alone, and
  Sue's fish isn't queried. A name that looks like another word can take a note too: "Robert's allergic to
  fish" goes to Sue Roberts and not Robert Lee, "will have vegetarian meals" goes to Will alone, and "the
  Williams are vegetarian" goes to Sue Williams and not her unnamed husband.
- **What a note rules out goes by short lists of words,** and by the dish's names on the menu, since its
  ingredients aren't known. The note is kept, but beef isn't queried for "veggies", "meatless", "V" or a
  "no" under "Do you eat meat?". Nor is a cheese tart for "milk allergy", a nut roast for "walnut allergy"
  or a cheeseburger for "vegan". Some marks hide a food that they touch, as in "Allergic to fish…", "no
  fish...thanks" and "•fish".
- **An allergy may be read as an order.** In the cell of meals, "Ana allergic to nuts, Luis fish" orders
  fish for Luis. If it's his allergy, write "Luis no fish", or put "Allergies:" before the list.
- **A note may miss the kitchen's sheet.** A capitalized one with no known word may be taken for a name, as
  in "Sue Hill Okra" and "Sue Hill, Bell Peppers". In "Sue Hill +1 (Bell Peppers)" that name is at least
  queried. In a file that's typed by hand, a comma without quotes can push the rest of a note into a column
  that's left out, such as Email.

### The count of those attending may be wrong
- **A refusal may be only a note.** That happens in a second column of replies, and under a heading about
  food. In a party of one, it also happens after a yes if it has a dietary word, as in "yes, now too
  pregnant to fly".
- **A reply may be misread.** "Yes, baby no meal" takes away the baby's seat. For Ana, Luis and Mia, the
  reply "Attending: Ana, Luis" with "fish each" has Mia attending.
- **A guest may have no seat.** A companion in a column of their own, such as "Plus one", is only a note. A
  name that starts like a suffix joins the one before, so "Sue Hill, Junior Lee" is one person.
- **A household may be counted twice, or two as one.** Only the very same full name is queried as a repeat,
  so two rows of "Mr and Mrs Hill" aren't, and nor are "Sue O'Neil" and "Sue O’Neil". With `--latest`, one
  John Smith replaces another and takes his notes.

### A meal or a card may be wrong
- **An order may be misread.** For Sue and Tom Bass, "Sue bass, Tom beef" gives both of them beef. "Fish -
  no / Beef - yes" orders the fish. Children's meals go to the adults if no child is coming. A dish whose
  name starts with a number, such as "Three bean chilli", can't be ordered by that name, and is queried.
- **An adult who is listed after named children becomes a child,** as Grandma does in "Sue Hill, kids Mia
  and Leo, and Grandma Rose Lee". The children also take her surname.
- **Some guesses at a name aren't queried.** "Mary Ann and John Smith" gives her the surname Ann, and "Mr
  and Ms John Hill" gives her the first name John. See Couples below for "Mr and Mrs Hill and Jane Smith".

## The inputs
All the inputs are UTF-8 CSV, with headings in the first row. The folder example/ has one of each.

**The guest list** needs a column headed Guests or Names. It may also have Party size, RSVP, Meals, and
any number of columns of notes. Common variants of those headings work too. Contact details (Address,
Email, Phone, Postcode) are left out. If two columns could hold the names, as Household and Names
could, the list is refused unless `--ignore HEADING` leaves just one. Any other column might hold an
allergy, so it's read as notes unless it's ignored. With no column of replies everyone is attending, so
such a list is refused if another heading speaks of replies, as "Are you coming?" does.

It's also refused if a column with an unknown or blank heading has a cell that's only a refusal, such as
"no", "regrets" or "No (0)", but not "none". Ignored columns don't count, nor do headings that speak of
food or diet, such as "Vegan?" or "Any allergies?". So "Needs parking" may be refused too, and so may a
food that isn't known, such as "Risotto?". Add a column of replies, or `--ignore` one that holds no notes.
Replies under a heading that speaks of food, such as "Joining us for the meal?", are only notes.

The party size may be the number invited or the number coming. The other cells may hold English such as
this:

| Column | Examples |
|-|-|
| Guests | Ana, Luis and Mia Ortega · Mr and Mrs John Hill · Sue Hill +1 · The Lee family · Sue Hill (vegan) and kids Mia and Leo |
| RSVP | yes · yes +1 · regrets · 3 attending · Ana only · yes, Luis can't come |
| Meals | 2 fish 1 beef · fish for Ana · all beef, kids child's meal · Luis beef (well done) · Mia tbc |
| Notes | Ana no nuts · vegan (Luis) · one of us is coeliac |

**The menu** has Dish, and optionally Also called (separated by semicolons) and For (`children`).

**The titles** have Title, and optionally Also written, Plural and Kind. The kinds are blank or
`formal` (Dr Hill), `wife` (the Mrs in Mr and Mrs John Hill), `familiar` (Aunt Sue), `child` (Master
Leo) and `suffix` (Jr.).

## Tables
To seat the guests, give the list a column of tables, and give the command a plan of the room:

    tmp/main example/guests-with-tables.csv --menu example/menu.csv --titles example/titles.csv \
      --tables example/tables.csv --out tmp/wedding

That prints `8 people, 7 attending, 6 seated, 2 notes, 4 questions`. The seated are those attending who
have a table. Without `--tables`, a column of tables is read as notes.

**The plan** has Table and Seats (1 to 999), in serving order. Names match ignoring case and the word
"table" before or after, so "Table 4" is "4". It's refused if it's empty, or has a blank or repeated
table, or bad Seats. The guest list is refused unless it has just one column headed Table, Tables, Table
number, Table no or Seating, after `--ignore`.

**The cell** has parts, separated by commas or semicolons, as in "4, kids 7, Tom and Sue: Top". A part is
a table for the whole party, or people and then a table, perhaps with ":" or "at" between.
- A person's table outranks their group's, which outranks the party's. Two different tables of the rank
  that decides, as in "4, 7", leave that person without one.
- Commas may also join names, so "Ana, Luis and Mia: 4" seats all three.
- A cell that's blank, or only "-", "tbc", "n/a" or "none" in any case, gives no table and no note. Those
  words aren't understood as a part of a cell, so "4, Sue tbc" seats nobody, and is queried.
- If any part isn't understood, as in "4, Sue vegan", the cell seats nobody. It's kept whole as a note,
  flagged on the party, and queried.
- Everyone attending or awaiting a reply takes a seat, babies too. Anyone who declined has no table. A
  table never changes a reply or a meal, and an overfull table keeps everyone.

| File | What it gains |
|-|-|
| place-cards.csv | A last column, Table. The cards go in the plan's order, then the list's, with the unseated last |
| people.csv | The same column |
| kitchen.txt | BY TABLE, with each table's seats, meals, guests and their notes, and then NO TABLE YET |
| questions.txt | A question for each party with someone attending who has no table, and for each overfull table |

## Answering again
A form adds a row each time a household answers. With `--latest`, rows whose cells of names are the same,
ignoring case and extra spaces, are one household. Any other difference keeps them apart, so "Ana & Luis
Ortega" isn't "Ana and Luis Ortega". It works with or without `--tables`.
- A cell with no name in it never matches. That's one that's blank, or has only placeholders, titles,
  notes and words for people, as "TBC", "Guest (vegan)", "Mr and Mrs TBC" and "Grandma" do. "The Lee
  family" and "Sue's guest" match. So does an unknown word that looks like a name, such as "Photographer".
- The last row replaces the earlier ones. Its people appear once, with its spelling, number and place in
  the list. Its party size, reply, meals and table count, even where they're blank.
- **Notes aren't replaced.** Someone who changes their meal may not mention their allergy again, so every
  note on an earlier row stays with the household, and a repeated one is shown once. It's as written, so
  "Luis fish (no sauce)" may stand beside his new dish. To be rid of one, delete it from the earlier row.
  Use `--ignore` for a column such as Timestamp, or each row's will be a note.
- An earlier order by diet is checked against the new dishes, as it would be in a column of notes, unless
  the last row repeats it. So after "Ana vegetarian, Luis fish" and then "2 beef", Ana's beef is queried.
- Standard error gets a line for each replaced row, such as `unpack-guests: row 2 is replaced by row 4`,
  and the summary ends with their number, as in `3 people, 3 attending, 0 notes, 0 questions, 1 row
  replaced`.

Without `--latest`, every row is a party, and a full name that's listed twice is queried.

## How cells are read
**Replies.** "Cancelled", "canceled" and "dropped out" mean "not coming", for a party or a person. An
order stands in for a reply that's blank or only a dietary note. If the reply has words that the couple
is asked to explain, such as "sadly not", anyone without an understood reply is awaiting one.
- A note is only dietary if it knows every word of it. So "too pregnant to fly" and "Ana no nuts,
  away" leave a party awaiting a reply, and so does an unknown food, as in "Ana no kumquats".
- So does "Sorry", unless it's beside a reply, an order or something that a guest can't eat.
- Unknown words after a reply are kept as a note, and can undo it for the guests whom they name. That
  takes a word such as "no", "not", "except" or "cancelled". So "yes, Ana no kumquats" leaves Ana awaiting
  a reply and the rest of her party attending, and the couple is asked what it means. She's attending if
  she has a yes by name, or if the words are plainly dietary, as "Ana no nuts or kumquats" is.
- Other unknown words leave the reply as it is, so "yes, now away" is attending, and is queried. So is
  "yes, sadly cancelled", since nothing tells it from "yes, babysitter cancelled". But "yes - cancelled"
  and "yes (cancelled)" leave the party waiting.
- A reply that's only "Attending" or "Coming" and then yes, no or maybe means that last word, and is no
  note. That word has to follow ":", "-", "=" or "?", or be in brackets.
- A refusal or a "maybe" for the whole party means the same with a 0 after it, and that's no note. So "No
  (0)" and "Declined - 0" decline, and "Pending (0)" waits. The 0 counts those who have declined if it
  comes first, as in "0 not coming", or if the cell accepts or counts other replies, as "Yes (2), No (0)"
  does.
- "No:" before a known food is read as if there were no colon, so "Sue no: nuts" is a note. "Sue no:
  abroad", "Sue no: kumquats", "Sue no - nuts" and "Sue no (nuts)" decline, and are queried.
- If a refusal for the whole party would leave everyone attending, as in "Sue and Tom yes, cancelled",
  they're all awaiting a reply, and it's queried. "no, Sue only" seats Sue and declines Tom.
- A yes in the cell of meals can't overrule a refusal in the reply. With the reply "no" and the meals
  "Sue confirmed", Sue is awaiting a reply.

**Orders.** An order by diet rules out no other dish on its own row, so "2 beef and 1 veggie" queries
neither beef. With the reply "yes, vegetarian" and beef for everyone, the couple is asked about the extra
meal, but not whether the beef is safe.

**Notes.** A name that's a known food, by itself or joined to the next word, doesn't make an owner. So
"Hazel nut allergy", "allergy: lamb" and "Honey no nuts" are flagged on the party, unless it's a party of
one. "Hazel no nuts", "Hazel: nut allergy", "Sue Lamb no nuts" and "Mrs Lamb no nuts" have their owners.
- A name and brackets after a note that ends in names, and a comma, may be the end of the list. So
  "Allergic to fish: Ana, Luis (mild)" and "no nuts for Ana, Luis (vegan)" are each one note, flagged on
  the party. "Ana vegan, Luis (no eggs)" is two.
- With other marks, that only holds if the last words name no food or diet, as in "Luis - mild". So Luis
  isn't in the list in "Vegetarian: Ana, Luis - no eggs" or "Vegetarian: Ana; Luis (no eggs)". Nor is he
  if his brackets are read as an order or a reply, as "Luis (beef)" is in the cell of meals.
- A note about "the children" or "the kids" is flagged on the party if the row has only one known child.
  With two or more it's theirs alone, so it misses a child who is listed as an adult would be, as Mia is
  in "Sue and Mia Hill and 2 kids". Write "daughter Mia" or "Mia (age 9)". A reply, an order or a table
  for "the kids" goes to the known children, even if there's only one.

**Names.** "Ortega, Ana" is two people. Anyone attending without a surname is asked about, children
included, unless they have a title and a first name, as "Aunt Sue" does. The brackets in "guest (Tom Lee)"
are a name and no note, and those in "guest (Tom)" are both. Either name is queried.

**Ages.** In a cell that gives a surname, a number alone in brackets straight after a first name is an
age, as in "Tom and Becky Marsh, Olivia (7)". Write "(age 7)" in these cases, where it's kept as a note:
- It's the cell's only number alone in brackets, and equals the number of people on the row, as in
  "Tom Marsh and Sue (2)". That may be a head count.
- It follows a surname, as in "Olivia Marsh (7)". "Mary Jane (7)" and "Miss Olivia (7)" look the same.
- The cell gives no surname. "The Marsh family" gives one, but "The Marshes" doesn't.

Someone of 13 or over is an adult, and takes no surname from the names before them. If that leaves them
without one, the children beside them aren't given one either, and the couple is asked for them all.

**Families.** If a cell is only a family and a number from 1 to 999 in brackets, as in "The Nguyens (4)"
or "The Nguyen family (4)", that's how many seats they get. A different party size is queried, unless
it's the number who haven't declined, and changes no seat.
- With anything else in the cell, even a note, the number is kept as a note. Write "family of 4".
- A surname of several words needs the word "family", as in "The Van Dyke family (4)".

**Couples.** With a party size of 2, "Mr and Mrs John and Jane Smith" is Mr John Smith and Mrs Jane
Smith. That takes two titles, two single names and a surname, with "and" or "&" in each pair. Brackets
may follow the names.
- It goes by the size alone, so "Mr and Mrs Hill and Jane Smith" in a party of 2 is Mr Hill Smith and
  Mrs Jane Smith. The first card is queried if just one of the two has declined, and otherwise isn't.
  If that's three people, write "Mr and Mrs Hill, Jane Smith".
- With any other size or none, it's three people. So it is with a comma, a middle name, a third title
  or a suffix. Write "Mr John Smith and Mrs Jane Smith" for those.

"Sue Hill and her husband, Tom Hill" is two people. That takes "husband," or "wife," and then one full
name that ends the cell, apart from brackets, and has the previous guest's surname. With another
surname, or a child's age or title, it's three.

## The proofs in detail
The proofs cover runs that finish. With `--latest`, they're about the rows that aren't replaced, unless
they say otherwise. The numbers are those of the rules in NOTES.md.

**Proved.** Each of these holds for every list:
- **Notes are kept (1).** Every word in a column of notes is in a note. So is every phrase of a reply or
  an order, unless it's a courtesy such as "thanks", or was fully understood and not taken for dietary,
  or the cell is only a reply with a label or a 0. Those notes, any found among the names, and a size
  that isn't a number, are all in kitchen.txt. Each is on the record of whoever was found to own it,
  whether or not they're coming.
- **A note for which no owner was found is flagged (2).** It's on the record of everyone in the party.
  The kitchen's sheet marks it WHOLE PARTY and lists them all, and the couple is asked about it. That a
  doubtful note is left without an owner is only tested.
- **One record each (3).** Each guest found in the cell of names has one record, and a place card if
  they're attending. One who was found with no name has empty name fields.
- **The meals add up (4).** The kitchen's total for each dish is the number of people who have it. Those
  totals and the undecided add up to the number attending. A record shows its person's dish.
- **Only what was ordered is served (5).** Whoever has a dish is attending, and their row ordered it for
  them or with no name on it. Someone attending who is named for just one choice of dish gets it. Serving
  no more of a dish than were ordered is only tested.
- **A wrong size is queried (6).** questions.txt asks if the stated size is neither the number of people
  on the row nor the number who haven't declined. It also asks about everyone awaiting a reply, and
  everyone attending without a meal, a name or a surname ("Aunt Sue" needs none).
- **An order can't outvote a reply (7).** If a reply is judged not to be understood, nothing in the cell
  of meals can make anyone attending, even "confirmed". That judgment is only partly proved: it's only
  tested for a reply with a dietary word or a "sorry" in it.
- **A party whose cells are read as a refusal isn't all attending (8),** whether that's in words or by a
  count. Nor can the cell of meals bring back anyone who is declined by the cell of replies. Reading
  "no" or "No (0)" as a refusal, and so seating nobody, is only tested. So is refusing a list whose
  replies are under an unknown heading.
- **A reply by name reaches its person,** unless another by name contradicts it. A yes may still leave
  them awaiting a reply in two cases. One is that everyone would be attending although the whole party
  has refused. The other is that the yes is only in the cell of meals, and the cell of replies refuses for
  them or wasn't understood.
- **A dish that's found to clash with a note is queried (9),** for each owner of the note, or for the
  whole party if it's flagged. Finding the clash is only tested, and goes by short lists of foods. So a
  dish that has no question isn't known to be safe.
- **The tables add up (4).** Everyone who hasn't declined is put with their own table, or with the
  unseated, and nowhere else. Those groups' meals add up to the number who have each dish, and to the
  undecided. kitchen.txt has a section for each table, and for the unseated if any of them are attending.
  Everyone attending has a place card, and their record shows their table.
- **Notes go to the table (1).** Each guest is listed in their table's section, with their meal and
  every note that's on them. A flagged one is marked WHOLE PARTY.
- **Nobody is seated at a table that their row didn't give them (10).** Anyone who hasn't declined has
  the table that their cell gives them, by the ranks under Tables above, and nobody else has one. A cell
  that wasn't understood seats nobody, and is kept whole, flagged and queried.
- **Seating problems are queried.** questions.txt asks about everyone attending who has no table, and
  about each table with more guests than seats.
- **A household counts once (11).** With `--latest`, each household is one party, in its last row's
  place. Its people, size, replies, meals and tables are just what that row alone would give.
- **A replaced row's notes are kept (1).** For each note that the row would have had, its household has
  one with the same words, ignoring case, which reaches kitchen.txt and the records as any other does.
- **A row in which no name is found is never replaced (11).** Telling whether a cell has a name in it is
  only tested, and rows are only one household if it does.
- **`--latest` changes nothing else (11).** If no household is repeated, the four files are the same.
- **The files are saved.** Each of the four is made from every row that isn't replaced. A run only
  succeeds after it has saved all four.

**Checked on every run.** Each run checks that a note's owners are in its party, that every dish that's
served is on the menu, and that every guest's table is on the plan. If not, it stops and saves nothing.

**Only tested.** Besides what's named above, these jobs are only tested, on examples and on generated rows:
- Reading the CSV files, leaving out a cell such as "none", and cutting a cell into words.
- The cell of names: separating people, sharing surnames, inventing no name, querying a guess, and
  finding its notes.
- That a card and a record show their guest's name.
- Whether a phrase is dietary, and what's under How cells are read.
- Sharing out counted dishes, and the kitchen's count of those that are ordered for nobody in particular.
- Replies and orders for a group or for everyone, such as a plain "yes" or "all beef", and an order
  standing in for a blank reply.
- Matching a table's name, and which people and tables a cell names. So are the order of the cards, the
  count of the seated, the seats shown for each table, and that a table changes no reply or meal.
- Removing extra spaces from a cell of names, and the lines and the count of replaced rows. So are who
  owns a replaced row's note, which dishes it or an earlier order by diet rules out, and showing a
  repeated note once.
- Laying out the CSV files and the kitchen's tables, the wording of the questions, and saving each file
  under its own name. A test reads all four back and checks rules 1 to 7 on them, and others check
  rules 1, 4, 10 and 11 with `--tables` and `--latest`.

## For programmers
`stet test` runs the tests, and `stet prove` proves the claims. NOTES.md has the rules that must always
hold, and src/rules/ has their tests, by subject. A module's own tests are in it or beside it.

A row goes from guest_list.stet to party.stet, which has these modules read and settle it:

| Job | Where it starts | What it calls on |
|-|-|-|
| Who is in the party | household.stet | segments, name_finder, roster, remarks, surnames and couples |
| What the replies and meals say | cells.stet | clauses, statements, and special/ for "No (0)" and the like |
| Whose a note is | notes.stet | owners, mentions and diet |
| Who attends, eats what and sits where | replies.stet, meals.stet and seating.stet | verdicts |

Then report.stet makes the four files from the parties, and main.stet saves them.
