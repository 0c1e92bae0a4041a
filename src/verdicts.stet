// Settles what a row says about each person, when it may say several things.
import ./mentions { Reach, Subject }
import ./vocabulary { Choice }

// `choice` is none if the row contradicts itself.
pub data Verdict { choice: Choice?, reach: Reach }

// The most specific statement wins, so "all fish, Luis beef" gives Luis beef. A person's verdict is
// none if nothing is said of them.
pub fn settle(said: [(Subject, Choice)], party_size: Size) -> List<Verdict?> {
  var verdicts = List<Verdict?>()
  verdicts.grow_to(party_size, none)
  for (subject, choice) in said {
    for person in subject.people {
      verdicts[person] = combine(verdicts[person], Verdict { choice, reach: subject.reach })
    }
  }

  verdicts
}

fn combine(earlier: Verdict?, later: Verdict) -> Verdict {
  first = earlier else return later
  if later.reach.rank > first.reach.rank { return later }
  if later.reach.rank < first.reach.rank or later.choice == first.choice { return first }
  Verdict { choice: none, reach: first.reach }
}
