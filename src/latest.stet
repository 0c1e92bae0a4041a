// Makes one party of a household's rows. All that's kept of a replaced row is its notes, since
// someone who only changes their meal may not mention their allergy again.
import unicode
import ./floor_plan { FloorPlan }
import ./guest_list { Entry }
import ./notes { Note }
import ./party { Party }
import ./repeats
import ./titles { Titles }
import ./vocabulary { Vocabulary }

// Returns a party for each row that isn't replaced, in the list's order.
pub fn unpack_all(
  entries: [Entry],
  titles: Titles,
  vocabulary: Vocabulary,
  plan: FloorPlan?,
) -> List<Party> {
  var parties = List<Party>(), carried = Map<Size, List<Note>>()
  for at, replacement in repeats.find(entries) {
    if replacement is some(last) {
      found = carry_notes(entries[at], entries[last], titles, vocabulary, plan)
      carried.get_or_insert(last, []).append(found)
    } else {
      own = party.unpack(entries[at], titles, vocabulary, plan)
      parties.push(if carried.get(at) is some(earlier) { with_notes(own, earlier) } else { own })
    }
  }

  parties
}

// Returns the notes of the `earlier` row, with their owners among the people of the `last`.
fn carry_notes(
  earlier: Entry,
  last: Entry,
  titles: Titles,
  vocabulary: Vocabulary,
  plan: FloorPlan?,
) -> List<Note> {
  written = party.unpack(earlier, titles, vocabulary, plan).notes

  // Another size, or other capitals, can put other people in the owners' positions.
  moved = Entry { ..earlier, names: last.names, size: last.size }
  reread = party.unpack(moved, titles, vocabulary, plan).notes

  written_keys = Set.of(written.map(note => text_key(note)))
  reread_keys = Set.of(reread.map(note => text_key(note)))
  matched = reread.filter(note => written_keys.has(text_key(note)))
  unmatched = written.filter(note => not reread_keys.has(text_key(note)))
  matched + unmatched.map(note => Note { ..note, owners: [] })
}

fn text_key(note: Note) -> Text { unicode.name_key(note.text) }

// Adds the notes that the party doesn't already have.
fn with_notes(take own: Party, earlier: [Note]) -> Party {
  var kept = own.notes, seen = Set.of(own.notes.map(note => without_case(note)))
  for note in earlier {
    if seen.add(without_case(note)) { kept.push(note) }
  }

  Party { ..own, notes: kept }
}

fn without_case(note: Note) -> Note {
  Note { ..note, text: text_key(note), request: unicode.name_key(note.request) }
}
