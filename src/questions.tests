import ./guest_list { Entry, NoteCell }
import ./samples

fn asked(
  names: Str,
  meals: Str = "all fish",
  size: Str = "",
  replies: Str = "yes",
  note: Str = "",
) -> List<Question> {
  phrases = samples.sample_vocabulary()
  entry = Entry {
    row: 2,
    names,
    size,
    replies: copy replies,
    meals,
    notes: [NoteCell { text: note }],
  }

  for_party(party.unpack(entry, samples.sample_titles(), phrases), samples.sample_menu(), phrases)
}

const couple = "Ana and Luis Ortega"

test "a clear row raises no questions" {
  expect asked(couple, "Ana fish no nuts, Luis beef", "2") == []
  expect asked("Aunt Sue", "vegetarian") == []
  expect asked("Sue Hill +1", "", "0", "no") == []
}

test "the party size is checked" {
  expect asked(couple, size: "3") == [:wrong_size(3)]
  expect asked(couple, size: "1") == [:wrong_size(1)]
  expect asked(couple, size: "1", replies: "Ana only") == []
  expect asked(couple, size: "2 or 3") == [:unread("Party size: 2 or 3")]
  expect asked("", "", "2") == [:nobody_named, :wrong_size(2)]
}

test "missing and guessed names are asked for" {
  expect asked("Luis Ortega and Ana + 1") == [:no_surname([1]), :unnamed([2])]
  expect asked("Mr and Mrs Tom Hill") == [:names(:guessed_name(0))]
}

test "a child who isn't given a surname is asked about" {
  expect asked("Tom Marsh and Sue Lee and kids Mia and Leo") == [:no_surname([2, 3])]
  expect asked("Tom Marsh, Olivia (15), Jack (4)") == [:no_surname([1, 2])]
  expect asked("Tom and Sue Marsh and kids Mia and Leo") == []
}

test "missing replies and meals are asked for" {
  expect asked(couple, "Ana fish", replies: "Ana yes") == [:awaiting([1])]
  expect asked(couple, "", replies: "1") == [:unclear_replies]
  expect asked(couple, "3 fish") == [:meals(:too_many_meals), :undecided([0, 1])]
}

test "a note is queried if it has no owner, may be a reply, or rules out its owner's dish" {
  expect asked(couple, note: "no nuts") == [:whose_note("no nuts")]
  expect asked(couple, note: "Luis can't come") == [:unread("Luis can't come")]
  expect asked(couple, "two fish, Ana no fish") == [:clash(0, "Ana no fish")]
  expect asked("Sue Hill (vegan)", "beef") == [:clash(0, "vegan")]
  expect asked("Sue Hill (pescatarian)", "fish") == []
  expect asked("Sue Hill", "risotto", note: "no mushrooms") == [:clash(0, "no mushrooms")]
}
