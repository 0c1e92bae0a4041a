# Reviews

## 2027-01-09, at bc1800d
I ran about 400 hand-written rows through the built program: names, replies, orders, owners of notes,
headings, tables and `--latest`. I also tried a file cut short, stray quotes, other separators, a list
pasted twice, the output as input, and an input reached through a link. 150,000 random rows gave no
panic. 50,000 answers from one household took 2 s, and a party of 3,000 took under 1 s. I found no note
that was lost, beyond the limits in README.md, and no fault in `--tables` or `--latest` themselves.

The rows below are under the headings `Guests,RSVP,Meals,Notes`, unless others are given, and were run
alone with example/menu.csv and example/titles.csv.

### Bugs, worst first
1. **"Husband" and "wife" can mean the wrong spouse, for notes, replies and meals.**
   - `Sue Hill and her husband Tom Hill,yes,2 fish,wife is allergic to fish`. The note is Sue's, or else
     is flagged on the party (rule 2). It's put on Tom alone, and his fish is queried. Sue has Sea bass,
     with no note and no question.
   - `Tom Hill and his wife Sue Hill,"yes, husband can't come",fish,`. Tom has declined and Sue is
     coming. The program has Tom attending and Sue not coming, with 0 notes and 0 questions.
   - `Tom Hill and his wife Sue Hill,yes,"1 fish, husband beef",`. Tom ordered the beef. He gets Sea bass
     and Sue gets Roast beef, with 0 questions.
2. **A note that starts with one guest's name and "'s" can go to another guest.**
   `Sue Roberts and Robert Lee,yes,"Sue beef, Robert fish",Robert's allergic to fish`. The note is
   Robert's, or else is flagged, and his fish is queried (rules 2 and 9). It's put on Sue alone. Robert
   has Sea bass with no note, and there are 0 questions. "Sue Adams and Adam Lee" does the same.
3. **A note about "the children" can reach only one of them.**
   `Sue and Mia Hill and baby Leo,yes,3 fish,the children are allergic to fish`. The note speaks of more
   than one child, so it's Mia's too, or has no clear owner and is flagged (rule 2). It's put on Leo
   alone. Mia has Sea bass, with no note and no question. Likewise
   `"Sue Hill, grandson Leo Hill and daughter Mia Hill",yes,3 beef,kids no nuts` puts it on Mia alone,
   with 0 questions.
4. **A note that's plainly about two people can protect only one.** By rules 2 and 9, both beefs in each
   of these should be queried.
   - `Sue Hill (vegetarians) and Tom Hill,yes,2 beef,`. The note is put on Sue alone. Tom has Roast beef,
     with no note and no question.
   - `Ana and Luis Ortega,yes,2 beef,"Ana is vegan, Luis is as well"`. Luis's card has Roast beef and
     only "Luis is as well", and his dish isn't queried. "Luis too" and "Luis: same" are flagged.
5. **A dish that a note rules out isn't queried if certain marks touch the food.**
   `Sue Hill,yes,fish,Allergic to fish…`, with the one character that a phone or a word processor makes
   of three dots. Rule 9 asks about her Sea bass, as the program does for "Allergic to fish...". It keeps
   the note, serves Sea bass, and has 0 questions. So it does for "no fish...thanks" and "•fish".
6. **Those who have declined are counted as attending under some headings of replies.** Under
   `Guests,Can you make it?,Meals`, give `Sue Hill,no,` and `Tom Lee,yes,fish`. README.md says that a list
   is refused if an unknown heading speaks of replies, and rule 8 that a refusal is never counted as
   attending. The program exits with 0 and "2 attending", prints Sue's card, and asks which meal to serve
   her. The only signs are her note and the usual line on standard error about reading a column as notes.
   "Will you be there?" and "Going?" do the same.
7. **A refusal after a yes isn't queried if it has a dietary word, in a party of one.**
   `Sue Hill,"yes, now too pregnant to fly",beef,`. README.md says that unknown words after a reply are
   queried, as "yes, now away" is. She's attending with Roast beef, the words are a note, and there are 0
   questions. "yes, pregnant and won't make it" does the same.
8. **Some guesses at a name aren't queried,** though NOTES.md says that every guess is. Each of these has
   0 questions.
   - `Mary Ann and John Smith,yes,2 fish,` should be Mary Ann Smith, or be queried. Her card is "Mary
     Ann", with Ann as her surname.
   - `Mr and Ms John Hill,yes,2 fish,` should be Mr John Hill and Ms Hill, or be queried. The cards are
     "Mr Hill" and "Ms John Hill". "Dr and Mr Sarah Hill" gives "Dr Hill" and "Mr Sarah Hill".

### For the owner to decide
README.md or NOTES.md gives each of these as a limit, but each could hurt a guest. None gets a question.
- **An allergy that's read as an order.** The meals "Ana allergic to nuts, Luis fish" serve Luis the
  fish, with no note on him.
- **A note that's read as a name.** "Sue Hill Okra" is one card, and "Sue Hill, Bell Peppers" is two
  guests. The kitchen has no note of either, which is an exception to SPEC.md's "never dropped".
- **An earlier order by diet.** With `--latest`, Sue's meals "vegetarian" and then "beef" give her Roast
  beef, with "vegetarian" beside it. This is an open question in NOTES.md.
- **Two households with one name.** With `--latest`, a John Smith who declines replaces another who had
  accepted, and takes his notes. Only standard error says which row was replaced. The ticket asks for this.
- **What a note rules out goes by word lists.** The note is kept, but the dish isn't queried, for "milk
  allergy" with Goat's cheese tart, "walnut allergy" with Nut roast, "vegan" with Cheeseburger, "meatless"
  or "V" with beef, or "no" under "Do you eat meat?" with beef.
- **A couple by size.** "Mr and Mrs Hill and Jane Smith" in a party of 2 prints "Mr Hill Smith".
