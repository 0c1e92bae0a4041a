# Notes

## Open questions
- **Does a meal order count as a reply?** The brief's example has meals and no reply. For now, a party
  that has ordered is attending, apart from anyone whom the row says isn't. So is everyone on a list
  that has no reply column.
- **Is the party size those invited or those coming?** For now, either is accepted.
- **Is "one fish, one beef" for Ana and Luis assigned or undecided?** For now it's undecided, since
  the cards can't say whose is whose. The kitchen is told of those dishes beside its totals.

## Rules that must always hold
1. A dietary note is never dropped.
2. A note with no clear owner stays flagged on the whole party.
3. Everyone on the list gets one record. An unnamed companion gets a seat, and no invented name.
4. Assigned and undecided meals add up to the number attending.
5. Nobody is served a dish that their party didn't order.
6. If a row doesn't match its stated party size, the couple is asked.
