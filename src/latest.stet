// Makes one party of a household's rows. All that's kept of a replaced row is its notes, since
// someone who only changes their meal may not mention their allergy again.
import unicode
import ./floor_plan { FloorPlan }
import ./guest_list { Entry }
import ./notes { Note }
import ./party { Party }
import ./repeats
import ./statements { Statement }
import ./titles { Titles }
import ./vocabulary { Vocabulary }

// Whether the party is just what its own row says, apart from having more notes.
spec fn adds_only_notes(whole: Party, own: Party) -> Bool {
  whole.entry == own.entry
    and whole.stated_size == own.stated_size
    and whole.people == own.people
    and whole.unplaced == own.unplaced
    and whole.name_doubts == own.name_doubts
    and whole.has_unclear_replies == own.has_unclear_replies
    and whole.meal_doubts == own.meal_doubts
    and every note in own.notes { whole.notes.has(note) }
}

// Whether one of the notes has this one's words, ignoring case.
spec fn has_words(found: [Note], note: Note) -> Bool {
  any each in found { unicode.name_key(each.text) == unicode.name_key(note.text) }
}

// Returns a party for each row that isn't replaced, in the list's order.
pub fn unpack_all(
  entries: [Entry],
  titles: Titles,
  vocabulary: Vocabulary,
  plan: FloorPlan?,
) -> List<Party> {
  // Each household's last row is one party, in its place, with that row's people, replies, meals
  // and tables. There are no others.
  spec lasts = repeats.last_rows(entries, titles)
  claim result.size == lasts.size
  claim every place, at in lasts {
    adds_only_notes(result[place], party.unpack(entries[at], titles, vocabulary, plan))
  }

  // No household is cooked for twice.
  claim every later in 0..result.size {
    every earlier in 0..later {
      not repeats.is_same_household(result[earlier].entry, result[later].entry, titles)
    }
  }

  // No household is left out, and none loses a note from any of its rows.
  claim every entry in entries {
    any whole in result {
      (whole.entry == entry or repeats.is_same_household(entry, whole.entry, titles))
        and every note in party.unpack(entry, titles, vocabulary, plan).notes {
          has_words(whole.notes, note)
        }
    }
  }

  // A row that names nobody is never replaced.
  claim every entry in entries {
    if not repeats.has_name(entry.names, titles) {
      any whole in result { whole.entry == entry }
    }
  }

  claim if repeats.has_no_repeats(entries, titles) {
    result.size == entries.size and every at, entry in entries {
      identical(result[at], party.unpack(entry, titles, vocabulary, plan))
    }
  }

  replacements = repeats.find(entries, titles)
  carried = gather_notes(entries, replacements, titles, vocabulary, plan)
  var parties = List<Party>()
  for place, at in repeats.last_rows(entries, titles) {
    invariant parties.size == place
    invariant every done in 0..place { parties[done].entry == entries[lasts[done]] }
    invariant every done in 0..place {
      adds_only_notes(parties[done], party.unpack(entries[lasts[done]], titles, vocabulary, plan))
    }

    invariant every done in 0..place {
      every note in carried[lasts[done]] { has_words(parties[done].notes, note) }
    }

    invariant if repeats.has_no_repeats(entries, titles) {
      every done in 0..place {
        identical(parties[done], party.unpack(entries[done], titles, vocabulary, plan))
      }
    }

    parties.push(with_notes(party.unpack(entries[at], titles, vocabulary, plan), carried[at]))
  }

  // Each row leads to the party of its last row, which has its notes and is of its household.
  prove every at, replacement in replacements { lasts.has(replacement else at) }
  prove every at, replacement in replacements {
    every place in 0..lasts.size {
      if lasts[place] == (replacement else at) {
        every note in party.unpack(entries[at], titles, vocabulary, plan).notes {
          has_words(parties[place].notes, note)
        }
      }
    }
  }

  prove every at, entry in entries {
    entries[replacements[at] else at] == entry
      or repeats.is_same_household(entry, entries[replacements[at] else at], titles)
  }

  parties
}

// Returns, for each row, the notes of the rows that it replaces.
fn gather_notes(
  entries: [Entry],
  replacements: [Size?],
  titles: Titles,
  vocabulary: Vocabulary,
  plan: FloorPlan?,
) -> List<List<Note>> {
  require replacements.size == entries.size
  claim result.size == entries.size
  claim every at, replacement in replacements {
    if replacement is some(last) {
      every note in party.unpack(entries[at], titles, vocabulary, plan).notes {
        has_words(result[last], note)
      }
    }
  }

  claim if replacements.all(replacement => replacement is none) {
    every found in result { found.is_empty() }
  }

  var carried = List.filled(entries.size, List<Note>())
  for at, replacement in replacements {
    last = replacement else continue
    carried[last].append(carry_notes(entries[at], entries[last], titles, vocabulary, plan))
  }

  carried
}

// Returns the notes of the `earlier` row, with their owners among the people of the `last`.
fn carry_notes(
  earlier: Entry,
  last: Entry,
  titles: Titles,
  vocabulary: Vocabulary,
  plan: FloorPlan?,
) -> List<Note> {
  claim every note in party.unpack(earlier, titles, vocabulary, plan).notes {
    has_words(result, note)
  }

  written = party.unpack(earlier, titles, vocabulary, plan).notes

  // Another size, or other capitals, can put other people in the owners' positions.
  moved = Entry { ..earlier, names: last.names, size: last.size }
  reread = party.unpack(moved, titles, vocabulary, plan).notes

  written_keys = Set.of(written.map(note => text_key(note)))
  reread_keys = Set.of(reread.map(note => text_key(note)))
  matched = reread.filter(note => written_keys.has(text_key(note)))
  unmatched = written.filter(note => not reread_keys.has(text_key(note)))
  flagged = unmatched.map(note => Note { ..note, owners: [] })

  // The words of each note are among the matched if they were read again, and else the flagged.
  prove every note in written {
    if reread_keys.has(text_key(note)) { has_words(reread, note) }
  }

  prove every note in written {
    if has_words(reread, note) { has_words(matched, note) }
  }

  prove every note in unmatched { has_words(flagged, note) }
  prove every note in written { has_words(matched, note) or has_words(flagged, note) }
  matched + flagged
}

fn text_key(note: Note) -> Text { unicode.name_key(note.text) }

// Adds the notes that the party doesn't already have.
fn with_notes(take own: Party, earlier: [Note]) -> Party {
  claim adds_only_notes(result, own)
  claim every note in earlier { has_words(result.notes, note) }
  claim if earlier.is_empty() { identical(result, own) }

  var kept = own.notes, seen = Set.of(own.notes.map(note => without_case(note)))
  standing = Set.of(own.notes.flat_map(note => note.diet_orders))
  for at, note in earlier {
    invariant every key in seen {
      any each in kept { text_key(each) == key.text }
    }

    invariant every done in earlier[..at] { has_words(kept, done) }

    carried = without_replaced_orders(note, standing)
    if seen.add(without_case(carried)) { kept.push(carried) }
  }

  Party { ..own, notes: kept }
}

// An order by diet rules out no dish while it stands. Once it's replaced, it's a note like any
// other.
fn without_replaced_orders(note: Note, standing: Set<Statement>) -> Note {
  if note.diet_orders.all(order => standing.has(order)) { return note }
  Note { ..note, request: note.text, diet_orders: [] }
}

fn without_case(note: Note) -> Note {
  Note { ..note, text: text_key(note), request: unicode.name_key(note.request) }
}
