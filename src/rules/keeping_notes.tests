// A note is never dropped, whichever cell it's in (rule 1).
import server/scenarios { run_command }
import /src/guest_list { NoteCell, Entry }
import /src/kitchen
import /src/main { lines_of, unpack_list, with_list }
import /src/party { CellPiece, NamePiece, Party, Place, family, notes_of, party_of, with_note }
import /src/records
import /src/samples

// --- In any cell ---

test "notes are gathered from the names, the size and each column of notes" {
  cells: List<NoteCell> = [
    NoteCell { heading: "Allergies", text: "Luis eggs" },
    NoteCell { text: "no pork" },
  ]
  expect notes_of(Entry {
    row: 2,
    names: "Ana (vegan) and Luis Ortega",
    size: "2 (1 GF)",
    notes: cells,
  }) == ["vegan [0]", "Allergies: Luis eggs [1]", "no pork []", "Party size: 2 (1 GF) []"]
}

// The note is in none of the lists of words.
table Casing | note: Str {
  lower      | "kumquats"
  capital    | "Kumquats"
  upper      | "KUMQUATS"
}

test "a note is kept wherever it's written" (
  names: List<NamePiece>,
  pieces: List<CellPiece>,
  place: Place,
  position: u8,
  casing: Casing,
) {
  cell = with_note(pieces.map(piece => copy piece.text), position, casing.note)
  var entry = Entry { row: 2, names: family }
  match place {
    :in_names =>
      entry.names = with_note(names.map(piece => copy piece.text), position, "no {casing.note}")
    :in_size => entry.size = cell
    :in_replies => entry.replies = cell
    :in_meals => entry.meals = cell
    :in_notes => entry.notes.push(NoteCell { text: cell })
  }

  party = party_of(entry)
  expect party.notes.any(note => note.text.contains(casing.note))
  expect kitchen.sheet([party], samples.sample_menu()).contains(casing.note)
  expect party.people.is_empty()
    or records.to_csv(records.for_everyone(party)).contains(casing.note)
}

// --- Among the names ---

table Host  | text: Str {
  lone      | "Sue Hill"
  small     | "sue hill and guest"
  plus_one  | "Sue Hill +1"
  guest     | "Sue Hill and guest"
  son       | "Sue Hill and her son"
  counted   | "Sue Hill and 2 kids"
  uncounted | "Sue Hill and kids"
  family    | "The Hill family"
  couple    | "Mr and Mrs Tom and Sue Hill"
}

// Whether it's a note on the kitchen's sheet and on a record. A card that only quotes it isn't
// enough.
fn is_kept(party: Party, note: Str) -> Bool {
  sheet = kitchen.sheet([party], samples.sample_menu())
  sheet.lines().any(line => line.starts_with("    ") and line.contains(note))
    and records.for_everyone(party)
      .any(record => (record.notes + record.party_notes).contains(note))
}

test "a word in brackets is kept as a note, whatever its capitals and whomever it follows" {
  note = each(Casing.all).note
  party = party_of(Entry { row: 2, names: "{each(Host.all).text} ({note})", size: each("", "2") })
  expect is_kept(party, note)
}

test "a diet in brackets names nobody and changes no seat" {
  host = each(Host.all).text
  plain = party_of(Entry { row: 2, names: host })
  for note in ["Jain", "Pureed", "Soft Foods", "Low Carb", "Strict Jain", "Jain, Small Portions"] {
    party = party_of(Entry { row: 2, names: "{host} ({note})" })
    expect party.people.map(person => person.name) == plain.people.map(person => person.name)
    expect is_kept(party, note)
  }
}

test "a capitalized note in brackets is kept among any names" (
  before: List<NamePiece>,
  casing: Casing,
  after: List<NamePiece>,
) {
  start = before.filter(piece => piece != :open).map(piece => piece.text).join(" ")
  end = after.map(piece => piece.text).join(" ")
  party = party_of(Entry { row: 2, names: "{start} ({casing.note}) {end}" })
  expect party.notes.any(note => note.text.contains(casing.note))
}

test "an unknown word without a capital is kept, wherever it is among capitalized names" (
  before: List<NamePiece>,
  after: List<NamePiece>,
) {
  start = before.map(piece => piece.text).join(" ")
  end = after.map(piece => piece.text).join(" ")
  for next in ["", "family", "Ana's mother"] {
    party = party_of(Entry { row: 2, names: "Sue Hill {start} kumquats {next} {end}" })
    expect party.notes.any(note => note.text.contains("kumquats"))
  }
}

// Each begins with a word that notes use, and that isn't enough to make one.
table Hinted | text: Str {
  single     | "Jain"
  food       | "Shellfish"
  known      | "Soft Foods"
  half_known | "Low Histamine"
  raw        | "Raw Kumquats"
  long       | "Small Kumquat Portions"
}

test "words that begin like a note are kept after any whole name, in any capitals" (
  hinted: Hinted,
) {
  name = each("Sue Hill", "Dr Sue Ann Hill", "Tom and Sue Hill", "Sue Hill and son Leo Hill")
  cell = name + each(" ", ", ", " and ", "\n") + hinted.text
  for names in [cell, cell.upper_ascii(), cell.lower_ascii()] {
    party = party_of(Entry { row: 2, names })
    expect party.notes.any(note => note.text.lower_ascii().contains(hinted.text.lower_ascii()))
  }
}

test "a note that runs on from a name reaches the kitchen" with scenarios {
  for names in ["Sue Hill Low Carb", "sue hill hates mushrooms", "Sue Hill, Raw Okra"] {
    with_list("Guests,Meals\n\"{names}\",fish each", () => {
      expect run_command(unpack_list).stdout.contains(" 1 note,")
      expect lines_of("questions.txt").any(line => line.ends_with("Is that name right?"))
    })
  }
}
