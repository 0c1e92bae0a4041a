// Reads the cell that says who sits where, such as "4, kids 7, Tom and Sue: Top". It's understood
// in full or not at all, since the words that weren't may change the rest.
import ./floor_plan { FloorPlan, Table }
import ./mentions { Directory, Subject }
import ./notes { Note }
import ./special/colon { words_of }
import ./verdicts
import ./words { Word }

// `tables` has an item for each guest, whatever their reply.
pub data Seating { tables: List<Table?>, notes: List<Note> = [] }

// Whether the cell is understood to give the person this table, and outranks any other that it
// gives them.
pub spec fn gives(said: [(Subject, Table)], person: Int, table: Table) -> Bool {
  any item in said {
    item.1 == table and is_for(item.0, person) and every other in said {
      if is_for(other.0, person) and other.1 != table { other.0.reach.rank < item.0.reach.rank }
    }
  }
}

spec fn is_for(subject: Subject, person: Int) -> Bool {
  any each in subject.people { each == person }
}

// With no plan, nobody has a table.
pub fn read(text: Str, plan: FloorPlan?, directory: Directory) -> Seating {
  claim result.tables.size == directory.party_size
  claim if plan is some(known) and understand(words_of(text), known, directory) is some(said) {
    result.notes.is_empty() and every person, given in result.tables {
      every table: Table { (given == table) == gives(said, person, table) }
    }
  } else {
    every given in result.tables { given is none }
  }

  // A cell that isn't understood is kept whole, and flagged.
  claim if plan is some(known) and understand(words_of(text), known, directory) is none {
    any note in result.notes {
      note.text.ends_with(text) and note.owners.is_empty() and note.is_unread
    }
  }

  unseated: List<Table?> = List.filled(directory.party_size, none)
  some(known) = plan else return Seating { tables: unseated }
  said = understand(words_of(text), known, directory) else {
    note = Note { text: "Table: {text}", owners: [], request: text, is_unread: true }
    return Seating { tables: unseated, notes: [note] }
  }

  Seating { tables: verdicts.settle(said, directory.party_size).map(verdict => verdict?.choice) }
}

const no_table = words.phrase_set("-, tbc, n/a, none")

// Returns each table that the cell gives, and who it's for.
pub fn understand(cell: [Word], plan: FloorPlan, directory: Directory) -> List<(Subject, Table)>? {
  var said = List<(Subject, Table)>(), at = 0
  if no_table.has(cell) { return said }
  while at < cell.size {
    if is_separator(cell[at]) {
      at += 1
      continue
    }

    part = try read_part(cell[at..], plan, directory)
    for subject in part.subjects { said.push((subject, part.table)) }
    at += part.size
  }

  said
}

// `size` is the number of words that spelled it.
data Part { subjects: List<Subject>, table: Table, size: Size }

// Reads the part that the words begin with.
fn read_part(rest: [Word], plan: FloorPlan, directory: Directory) -> Part? {
  phrase = up_to_separator(rest)
  table = plan.find(phrase) else return read_with_people(rest, plan, directory)

  // "Kids 1" may be a table's name, or send the kids to table 1.
  if read_with_people(phrase, plan, directory) is not none { return none }
  Part { subjects: [directory.everyone()], table, size: phrase.size }
}

// Reads "kids 7", "Ana at 4" or "Ana, Luis and Mia: Top".
fn read_with_people(rest: [Word], plan: FloorPlan, directory: Directory) -> Part? {
  people = directory.read_each(rest)
  if people.is_empty() { return none }
  start = people.sum(mention => mention.size)
  after = up_to_separator(rest[start..])
  has_link = words.key_at(after, 0) is ":" | "at"
  table = try (plan.find(after) else if has_link { plan.find(after[1..]) } else { none })
  Part { subjects: people.map(mention => mention.subject), table, size: start + after.size }
}

fn is_separator(word: Word) -> Bool { word.key is "," | ";" }

fn up_to_separator(rest: [Word]) -> [Word] {
  rest[..rest.find_where(word => is_separator(word)) else rest.size]
}
