// Settles what a row says about each person, when it may say several things.
import ./mentions { Reach, Subject }

// `choice` is none if the row contradicts itself.
pub data Verdict<T> { choice: T?, reach: Reach }

spec fn was_said<T: Equal + Copy>(
  said: [(Subject, T)],
  person: Size,
  reach: Reach,
  choice: T,
) -> Bool {
  any item in said {
    item.0.people.has(person) and item.0.reach == reach and item.1 == choice
  }
}

// Whether each verdict was said of its person, or has no choice because two things were.
spec fn are_founded<T: Equal + Copy>(verdicts: [Verdict<T>?], said: [(Subject, T)]) -> Bool {
  every person, verdict in verdicts {
    if verdict is some(found) {
      if found.choice is some(choice) {
        was_said(said, person, found.reach, choice)
      } else {
        any a in said {
          was_said(said, person, found.reach, a.1)
            and any b in said { a.1 != b.1 and was_said(said, person, found.reach, b.1) }
        }
      }
    }
  }
}

// The most specific statement wins, so "all fish, Luis beef" gives Luis beef. A person's verdict is
// none if nothing is said of them.
pub fn settle<T: Equal + Copy>(said: [(Subject, T)], party_size: Size) -> List<Verdict<T>?> {
  claim result.size == party_size
  claim are_founded(result, said)

  // Nothing that was said of a person is overruled, except by something more specific.
  claim every person, verdict in result {
    every item in said {
      if item.0.people.has(person) {
        verdict is some(found)
          and (item.0.reach.rank < found.reach.rank
            or (item.0.reach == found.reach and (found.choice is none or found.choice == item.1)))
      }
    }
  }

  var verdicts = List<Verdict<T>?>()
  verdicts.grow_to(party_size, none)
  for (subject, choice) in said {
    for person in subject.people {
      prove was_said(said, person, subject.reach, choice)
      verdicts[person] = combine(verdicts[person], Verdict { choice, reach: subject.reach })
    }
  }

  verdicts
}

fn combine<T: Equal + Copy>(earlier: Verdict<T>?, later: Verdict<T>) -> Verdict<T> {
  first = earlier else return later
  if later.reach.rank > first.reach.rank { return later }
  if later.reach.rank < first.reach.rank or later.choice == first.choice { return first }
  Verdict { choice: none, reach: first.reach }
}
