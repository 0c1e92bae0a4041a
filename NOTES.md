# Notes

## Rules that must always hold
1. A dietary note is never dropped, even when its owner has cancelled or its row is replaced. It's on the
   kitchen's sheet, and is shown beside every attending guest whom it's on, at whichever table they sit.
   The one exception is a capitalized note with no known word, which may be taken for a name (see
   Limits in README.md).
2. A note with no clear owner stays flagged on the whole party. That includes one that could be about
   either of two guests.
3. Everyone on the list gets one record. An unnamed companion or family member gets a seat, and no
   invented name.
4. Assigned and undecided meals add up to the number attending. With --tables, everyone attending is
   listed at exactly one table or under NO TABLE YET, so those meals add up to the kitchen's totals, dish
   by dish.
5. Nobody is served a dish that their party didn't order.
6. If a row doesn't match its stated party size, the couple is asked, unless the row is replaced.
7. An order never makes someone attending when their party's reply wasn't understood.
8. A party that has refused as a whole is never all counted as attending. If its reply is only a
   refusal, with or without a 0 after it, nobody in it is.
9. A dish that a note rules out is queried for every guest whom that note is on.
10. Nobody is seated at a table that their row didn't give them.
11. With --latest, a household is counted once, with the replies and meals of its last row. A row that
    names nobody is never replaced, and a list in which no household is repeated gives the same four files
    as it does without --latest.

## Other rules
Names
- A first name alone takes the next surname in its run of names. A child otherwise takes the one that
  all the party's adults share, and someone listed under a family takes the family's. Nobody else is given
  one.
- "Mr and Mrs John Hill" are Mr John Hill and Mrs Hill, and "The Drs Hill" is two people. Both guesses
  are queried.
- Names in brackets after a group, as in "kids (Mia, Leo)", are its members, and each is queried.
  They're kept as a note too if they're one word, outnumber the group, or have a word that notes use
  ("Priya Jain"). Brackets with only such words, as in "+1 (Jain)" or "guest (Soft Foods)", name nobody.
- "Tom Hill and Son Nguyen" is Tom and his child, Nguyen Hill. A name after a capitalized "Son" is
  queried, unless "Son" starts the cell, where it's a first name.
- After "and 2 kids" or "and her husband" and a comma, first names that end the cell are the group's
  members, if they're as many.
- Groups that are listed under a family, as in "family of 4: Tom, Sue and 2 kids", are among its number.
- Any name but the first is queried if it ends in a word for a person, as "Lady Friend" does. "TBC" is
  no part of a name.
- "Sue Hill (+1)" and "(and 2 kids)" add seats. "Sue Hill (guest)" is only queried, and so is "(+1)"
  after any name but the first, since they may describe that person.
- The list can give an unnamed guest a meal or a note by the words on their card, such as "Guest of Sue
  Hill" or "Child 2 with Ana Ortega".
- A wrong party size never adds or removes a seat, except where it decides that a cell is a couple
  (see README.md). But a group with no count, as in "and kids", gets the seats that the size leaves.
  Failing that it gets the fewest it can have, and is queried.
- A number above 999 isn't read as a count. It's kept as a note.
- A guest whose age is given as under 2 is a baby, and from 2 to 12 a child, whatever they're called.
- A full name that's listed twice keeps both seats. A replaced row doesn't count as listing it.

Replies and meals
- "No thanks" and "No response" alone are kept as notes too, since they begin as "no nuts" does.
- What's said of a person outranks what's said of a group, and that outranks what's said of everyone,
  within rule 8 and the fine print in README.md. A contradiction leaves the reply or the meal open, and
  is queried.
- "2 attending" in a party of three leaves all three awaiting a reply, until the row says who.
- A baby's meal counts as undecided, so put "No meal" on the menu if that's a choice.
- A dish with no name or count is one meal. Counted dishes are handed out only if everyone left gets
  the same, or if the guests can't be told apart. So "one fish, one beef" for two named people is
  undecided, and the kitchen is told of those dishes beside its totals. In a party that has both,
  children's dishes go to children, and the others to adults first.
- Counted dishes are in addition to named ones, unless that would be more meals than guests. If there
  are still too many, none of the counted dishes is assigned.
- A name between two dishes that could go with either, as in "fish Ana beef Luis", orders neither, and
  is queried.

Notes
- Words that aren't fully understood as a name, a reply or an order are kept as a note, as written. So
  is an order by diet, such as "Ana vegetarian". A dish that may be an allergy is a note and not an order,
  as in "Ana no nuts, fish", "fish, nuts (allergic)" or "Allergies: Ana nuts, Luis fish".
- After a name, words that only notes use, as in "Sue Hill, Soft Foods" or "Sue Hill, Jain", aren't a
  guest. The whole cell is kept as a note, and the couple is asked whether anyone was missed. A name is
  both kept as a note and queried if such a word is its third or later, as in "Sue Hill Low Carb", or
  begins any name but the first, as in "Sue Hill, Raw Okra".
- A note beside a name is flagged on the party if it speaks of someone else or counts people, as in
  "Sue (husband is vegan) +1" or "Sue fish (one vegan)". Any unknown word may be someone else if
  something is said of it, as in "hubby is vegan", "Zed's allergic" or "Zed no nuts".
- "The kids" means nobody in particular if the party has unnamed family members, or someone whose age is
  given as 13 or over.
- "Husband", "wife" and "partner" mean the companion in a party of two, in any cell, and never the other
  guest. But a companion whom the names call "husband" isn't meant by "wife", nor the reverse. The word
  then means nobody, so it's flagged and queried.
- A column of notes never orders a meal or changes a reply.
- A cell that only says "none" or "n/a" isn't a note, except under a heading that isn't known.
- A "yes" under a heading such as "Vegan?" rules out dishes as the note "vegan" does. A dish that's
  queried against a note stays assigned.

Tables
- Accents and punctuation count in a table's name, so "1.2" isn't "12". A name that's only "Table" is
  blank. One with a comma or a semicolon can't be given in a cell, and "n/a", "none" or "tbc" can't be
  given as the whole cell. Seats are written in digits.
- Words before a comma that are a table's name always mean that table, so "Rose, Tom 4" puts the party
  at Rose even if she's a guest.
- A part that can be read two ways isn't understood, as "kids 1" isn't if the party has children and the
  plan has both "Kids 1" and "1".
- In "Tom and the kids 7", Tom's table is a person's and the children's is a group's. "Everyone 4" is
  the party's.
- The note for a cell that wasn't understood starts with "Table:", whatever the column's heading.
- Under BY TABLE, the seats available are those still free. Someone awaiting a reply has their notes
  too. If they have no table they're listed under NO TABLE YET, but only if someone attending is.

Answering again (--latest)
- Extra spaces are those at either end of the cell, or after another space. So "Sue Hill +1" isn't "Sue
  Hill+1". A line break reads as "; ".
- A note from any cell of a replaced row is shown under the last row's number, after that row's own
  notes. It's flagged and queried as any other, and never changes a reply or a meal, even if it's an old
  "sadly not". It only counts as a repeat if it has the same words, ignoring case, was read the same way
  and has the same owners.
- The last row repeats an order by diet if it orders the same dish by a diet's name, for the same people
  or the same number. So "veggie for Ana" repeats "Ana vegetarian", and "1 vegetarian" doesn't.
- An earlier note's owners are found among the last row's people, so "kids no nuts" covers a child who
  was added. If the words wouldn't have been a note on the last row, they're flagged on the party. So is
  a cell of names such as "Sue hill", which was kept as a note for its stray word.
- The lines about replaced rows come in the order of those rows.
