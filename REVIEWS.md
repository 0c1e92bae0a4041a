# Reviews

Bugs 1, 3 and 6 of the first review and 1 and 2 of the second have since been mended, and an earlier
order by diet is now queried. The rest still stand.

## 2027-01-09, at bc1800d
I ran about 400 hand-written rows through the built program: names, replies, orders, owners of notes,
headings, tables and `--latest`. I also tried a file cut short, stray quotes, other separators, a list
pasted twice, the output as input, and an input reached through a link. 150,000 random rows gave no
panic. 50,000 answers from one household took 2 s, and a party of 3,000 took under 1 s. I found no note
that was lost, beyond the limits in README.md, and no fault in `--tables` or `--latest` themselves.

The rows below are under the headings `Guests,RSVP,Meals,Notes`, unless others are given, and were run
alone with example/menu.csv and example/titles.csv.

### Bugs, worst first
1. **"Husband" and "wife" can mean the wrong spouse, for notes, replies and meals.**
   - `Sue Hill and her husband Tom Hill,yes,2 fish,wife is allergic to fish`. The note is Sue's, or else
     is flagged on the party (rule 2). It's put on Tom alone, and his fish is queried. Sue has Sea bass,
     with no note and no question.
   - `Tom Hill and his wife Sue Hill,"yes, husband can't come",fish,`. Tom has declined and Sue is
     coming. The program has Tom attending and Sue not coming, with 0 notes and 0 questions.
   - `Tom Hill and his wife Sue Hill,yes,"1 fish, husband beef",`. Tom ordered the beef. He gets Sea bass
     and Sue gets Roast beef, with 0 questions.
2. **A note that starts with one guest's name and "'s" can go to another guest.**
   `Sue Roberts and Robert Lee,yes,"Sue beef, Robert fish",Robert's allergic to fish`. The note is
   Robert's, or else is flagged, and his fish is queried (rules 2 and 9). It's put on Sue alone. Robert
   has Sea bass with no note, and there are 0 questions. "Sue Adams and Adam Lee" does the same.
3. **A note about "the children" can reach only one of them.**
   `Sue and Mia Hill and baby Leo,yes,3 fish,the children are allergic to fish`. The note speaks of more
   than one child, so it's Mia's too, or has no clear owner and is flagged (rule 2). It's put on Leo
   alone. Mia has Sea bass, with no note and no question. Likewise
   `"Sue Hill, grandson Leo Hill and daughter Mia Hill",yes,3 beef,kids no nuts` puts it on Mia alone,
   with 0 questions.
4. **A note that's plainly about two people can protect only one.** By rules 2 and 9, both beefs in each
   of these should be queried.
   - `Sue Hill (vegetarians) and Tom Hill,yes,2 beef,`. The note is put on Sue alone. Tom has Roast beef,
     with no note and no question.
   - `Ana and Luis Ortega,yes,2 beef,"Ana is vegan, Luis is as well"`. Luis's card has Roast beef and
     only "Luis is as well", and his dish isn't queried. "Luis too" and "Luis: same" are flagged.
5. **A dish that a note rules out isn't queried if certain marks touch the food.**
   `Sue Hill,yes,fish,Allergic to fish…`, with the one character that a phone or a word processor makes
   of three dots. Rule 9 asks about her Sea bass, as the program does for "Allergic to fish...". It keeps
   the note, serves Sea bass, and has 0 questions. So it does for "no fish...thanks" and "•fish".
6. **Those who have declined are counted as attending under some headings of replies.** Under
   `Guests,Can you make it?,Meals`, give `Sue Hill,no,` and `Tom Lee,yes,fish`. README.md says that a list
   is refused if an unknown heading speaks of replies, and rule 8 that a refusal is never counted as
   attending. The program exits with 0 and "2 attending", prints Sue's card, and asks which meal to serve
   her. The only signs are her note and the usual line on standard error about reading a column as notes.
   "Will you be there?" and "Going?" do the same.
7. **A refusal after a yes isn't queried if it has a dietary word, in a party of one.**
   `Sue Hill,"yes, now too pregnant to fly",beef,`. README.md says that unknown words after a reply are
   queried, as "yes, now away" is. She's attending with Roast beef, the words are a note, and there are 0
   questions. "yes, pregnant and won't make it" does the same.
8. **Some guesses at a name aren't queried,** though NOTES.md says that every guess is. Each of these has
   0 questions.
   - `Mary Ann and John Smith,yes,2 fish,` should be Mary Ann Smith, or be queried. Her card is "Mary
     Ann", with Ann as her surname.
   - `Mr and Ms John Hill,yes,2 fish,` should be Mr John Hill and Ms Hill, or be queried. The cards are
     "Mr Hill" and "Ms John Hill". "Dr and Mr Sarah Hill" gives "Dr Hill" and "Mr Sarah Hill".

### For the owner to decide
README.md or NOTES.md gives each of these as a limit, but each could hurt a guest. None gets a question.
- **An allergy that's read as an order.** The meals "Ana allergic to nuts, Luis fish" serve Luis the
  fish, with no note on him.
- **A note that's read as a name.** "Sue Hill Okra" is one card, and "Sue Hill, Bell Peppers" is two
  guests. The kitchen has no note of either, which is an exception to SPEC.md's "never dropped".
- **An earlier order by diet.** With `--latest`, Sue's meals "vegetarian" and then "beef" give her Roast
  beef, with "vegetarian" beside it. This is an open question in NOTES.md.
- **Two households with one name.** With `--latest`, a John Smith who declines replaces another who had
  accepted, and takes his notes. Only standard error says which row was replaced. The ticket asks for this.
- **What a note rules out goes by word lists.** The note is kept, but the dish isn't queried, for "milk
  allergy" with Goat's cheese tart, "walnut allergy" with Nut roast, "vegan" with Cheeseburger, "meatless"
  or "V" with beef, or "no" under "Do you eat meat?" with beef.
- **A couple by size.** "Mr and Mrs Hill and Jane Smith" in a party of 2 prints "Mr Hill Smith".

## 2027-01-09, at fdf726c
The program is the same as in the review above, whose bugs aren't repeated here. I read the code, and ran
about 200 rows where that review didn't look: counts beside a reply, names that are also dishes or other
words, where a group or a list of names ends, other menus, and columns that compete. I also tried odd
table names, piped input, six runs at once into one folder, an output that can't be written, and cells of
32,000 characters (1.5 s at worst). I found no panic, and no fault in `--tables` or `--latest` themselves.

The rows below were run as those above were, under `Guests,RSVP,Meals,Notes` unless others are given.

### Bugs, worst first
1. **The last name in a list loses the list's allergy or diet if brackets follow it.**
   `Ana and Luis Ortega,yes,2 fish,"Allergic to fish: Ana, Luis (mild)"`. Both are allergic, so both have
   the note, or it's flagged, and both dishes are queried (rules 2 and 9). Only Ana's is. Luis has Sea
   bass, with just "Luis (mild)" beside it and no question. "Vegetarian: Ana, Luis (no eggs)" leaves his
   beef unqueried in the same way. Without the brackets it's right.
2. **A refusal with a head count of 0 is counted as attending.** `Ana and Luis Ortega,No (0),,`, as on a
   list where others have "Yes (2)". They've declined, or at least aren't attending (rule 8). The program
   has 2 attending, prints both cards, and asks which meal to serve them and who "No (0)" is about. It
   never asks whether they're coming. `Ana and Luis Ortega,Declined - 0,2 fish,` cooks two Sea bass with
   0 notes and 0 questions. "Not attending (0)" and "Pending (0)" are attending too.
3. **"No meal" in a reply takes away the guest's seat.**
   `Ana and Luis Ortega and baby Leo,"yes, baby no meal",2 fish,`. Leo is coming and needs no meal, so he
   has a seat and a card, or the couple is asked. He's "not coming", with no card and no table, and there
   are 0 questions. "yes, kids no meal" does that to all the children.
4. **Adults who are listed after named children become children.**
   `"Sue Hill, kids Mia and Leo, and Grandma Rose Lee",yes,"adults beef, kids child's meal",`. Grandma is
   an adult and has beef, or the couple is asked. She's a child, with a Child's meal, and the children's
   cards are "Mia Lee" and "Leo Lee". With the reply "yes, kids can't come" she's not coming either, and
   with the table cell "4, kids 7" she's at 7. None of these gets a question. "and Mr Tom Lee" and "plus
   Grandma Rose Lee" do the same.
5. **A guest whose surname is a dish can be served someone else's order.**
   `Sue and Tom Bass,yes,"Sue bass, Tom beef",`. Sue ordered Sea bass. Both get Roast beef, with 0 notes
   and 0 questions. So do Sue and Tom Lamb with "Sue lamb, Tom beef", if lamb is on the menu.
6. **Of two columns of replies, the first wins even when the second refuses.** Under
   `Guests,RSVP,Attending,Meals`, where the first says that a reply came in, give `Sue Hill,yes,no,fish`.
   The list should be refused, as one with two columns of names or tables is, or the row queried. Sue is
   attending with Sea bass and the note "Attending: no", and there are 0 questions. Standard error has
   only the usual line about reading a column as notes. `Guests,Response,RSVP,Meals` does the same.
7. **"Veggies" rules out no dish.** `Ana and Luis Ortega,yes,2 beef,both veggies`. Both beefs should be
   queried (rule 9), as they are for "both veggie". The note is kept, and there are 0 questions.
8. **Children's meals go to the adults when the children aren't coming.**
   `Ana and Luis Ortega plus two kids,"yes, kids can't come",2 kids meals,`. NOTES.md says that children's
   dishes go to children, so the adults are undecided and the couple is asked. Ana and Luis each get a
   Child's meal, with 0 questions.
9. **A first name that's also an ordinary word takes what's said of the party.**
   `Will and Sue Hill,yes,2 beef,will have vegetarian meals`. It could be about both, so it's flagged
   (rule 2). It's put on Will alone, and Sue has Roast beef with no note and no question. "may have a fish
   allergy" goes on May alone. A surname does it too: for "Sue Williams and husband", "the Williams are
   vegetarian" is only Sue's.
10. **A guest whose name starts like a suffix is merged into the one before.**
    `"Sue Hill, Junior Lee and Tom Ng",yes,fish each,` is three people (rule 3). The program has two, "Sue
    Hill Lee Jr." and "Tom Ng", and asks nothing unless there's a party size. "Sue Hill, Sr. Mary Jones" is
    one person, "Sue Hill Mary Jones Sr.".
11. **A dish whose name starts with a number can't be ordered by that name.** With "Three bean chilli" on
    the menu, `Sue Hill,yes,Three bean chilli,` should order it. She's undecided, and the couple is asked
    what "Three bean chilli" means, in a letter that lists it on the menu. "Five spice duck" is the same.

### For the owner to decide
README.md or NOTES.md allows each of these, but each could hurt a guest or a total. None gets a question.
- **A companion in a column of their own has no seat.** "Tom Lee" under "Plus one", or "2" under
  "Children", is only a note on a party of one, since unknown columns are notes.
- **A household that's listed twice can be cooked for twice.** Only the very same full name is queried.
  Two rows of "Mr and Mrs Hill" aren't. Nor are "Sue O'Neil" and "Sue O’Neil", which a phone and a
  computer make of the same keys, and `--latest` keeps those two apart as well.
- **An order for everyone seats someone whom the reply leaves out.** For Ana, Luis and Mia, the reply
  "Attending: Ana, Luis" with "fish each" has Mia attending.
- **Words after "no" beside a dish are taken for a request.** The meals "Fish - no / Beef - yes" serve
  Sea bass, with the cell as a note.
- **A note can be lost in a column of contact details.** In a file typed by hand, under
  `Guests,RSVP,Meals,Notes,Email`, the unquoted `Sue Hill,yes,beef,no nuts, no beef` puts "no beef" under
  Email. It's in none of the four files.
