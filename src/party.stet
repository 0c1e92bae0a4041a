// Turns one row of the guest list into a party of people.
import ./cells { Reading }
import ./diet
import ./floor_plan { FloorPlan, Table }
import ./groups { Role }
import ./guest_list { Entry }
import ./guests { Guest }
import ./household { Household }
import ./meals { Diner, Order }
import ./mentions { Directory }
import ./menu { Dish }
import ./names { Name }
import ./notes { Note }
import ./owners
import ./remarks
import ./replies
import ./seating
import ./special/colon { words_of }
import ./statements { Statement }
import ./titles { Titles }
import ./vocabulary { Reply, Vocabulary }
import ./words { Count }

// Only someone who is attending can have a dish, and their meal is undecided until they do.
pub type Status = attending(Dish?) | declined | awaiting

// `label` is what the place card says. For someone unnamed, it's a description such as "Guest of
// Sue Hill". Someone who is awaiting a reply may have a table too.
pub data Person { name: Name?, role: Role, label: Text, status: Status, table: Table? }

pub fn Person.is_attending(self) -> Bool { @status is :attending(_) }

// `unplaced` holds the dishes that were ordered for some of those whose meals are undecided.
pub data Party {
  entry: Entry,
  stated_size: Count?,
  people: List<Person>,
  notes: List<Note>,
  unplaced: List<Order>,
  name_doubts: List<guests.Doubt>,
  has_unclear_replies: Bool,
  meal_doubts: List<meals.Doubt>,
}
  // A note whose owner wasn't in the party would be on nobody's record.
  where notes.all(note => note.owners.all(owner => owner < people.size))

// What was read from the cells of names, replies and meals.
data Row {
  household: Household,
  labels: List<Text>,
  directory: Directory,
  reply_cell: Reading,
  meal_cell: Reading,
}

fn read_row(entry: Entry, titles: Titles, vocabulary: Vocabulary) -> Row {
  claim result.directory.party_size == result.household.guests.size

  found = household.read(entry.names, read_size(entry.size), titles)
  labels = label_guests(found.guests, entry.names)
  directory = Directory(found.guests, labels)
  Row {
    reply_cell: cells.read(entry.replies else "", :replies, vocabulary, directory),
    meal_cell: cells.read(entry.meals, :meals, vocabulary, directory),
    household: found,
    labels,
    directory,
  }
}

fn Row.statements(self) -> List<Statement> { @reply_cell.statements + @meal_cell.statements }

spec fn reply_of(status: Status) -> Reply {
  match status {
    :attending(_) => :yes
    :declined => :no
    :awaiting => :unsure
  }
}

pub fn unpack(
  entry: Entry,
  titles: Titles,
  vocabulary: Vocabulary,
  floor: FloorPlan? = none,
) -> Party {
  spec read = read_row(entry, titles, vocabulary)
  spec judgment = replies.judge(entry.replies, read.reply_cell, vocabulary, read.directory)
  spec by_reply_cell =
    replies.assign(read.reply_cell.statements, read.directory.everyone(), judgment)
  spec by_both_cells = replies.assign(read.statements(), read.directory.everyone(), judgment)

  claim result.entry == entry

  // Each guest who was found is one person, with the name that they were found with or none.
  claim result.people.size == read.household.guests.size
  claim every at, guest in read.household.guests { result.people[at].name == guest.name }
  claim result.stated_size == read_size(entry.size)

  // No note is lost, from any cell.
  claim every remark in read.household.remarks { cells.is_noted(remark.words, result.notes) }
  claim every note in read.reply_cell.notes { result.notes.has(note) }
  claim every note in read.meal_cell.notes { result.notes.has(note) }
  claim every cell in entry.notes { notes.keep_every_word(result.notes, words_of(cell.text)) }
  claim if entry.size != "" and result.stated_size is none {
    any note in result.notes { note.is_unread and note.text.contains(entry.size) }
  }

  // Nobody is served a dish that their party didn't order.
  claim every at, person in result.people {
    if person.status is :attending(some(dish)) { meals.is_ordered_for(read.statements(), dish, at) }
  }

  // If the reply has words that weren't understood, nothing in another cell is enough to attend.
  claim if entry.replies is some(text)
      and (read.reply_cell.notes.any(note => note.is_unread)
        or read.reply_cell.may_miss_reply(text, vocabulary, read.directory)) {
    judgment == :not_understood
  }

  claim if judgment == :not_understood {
    every at, person in result.people {
      if person.is_attending() {
        replies.may_accept(read.reply_cell.statements, at)
          and by_reply_cell.replies[at] == :yes
          and by_both_cells.replies[at] == :yes
      }
    }
  }

  // A party that has refused as a whole is never all attending.
  claim if not result.people.is_empty()
      and replies.is_refused_for_all(read.statements(), result.people.size) {
    any person in result.people { not person.is_attending() }
  }

  // Someone for whom the cell of replies refuses only attends if that cell also accepts for them.
  claim every at, person in result.people {
    if person.is_attending()
        and replies.is_refused_for(read.reply_cell.statements, at, result.people.size) {
      replies.may_accept(read.reply_cell.statements, at)
    }
  }

  // Nor does anyone attend whom that cell alone would have declined, even by a count.
  claim every at, person in result.people {
    if by_reply_cell.replies[at] == :no { not person.is_attending() }
  }

  // A dish by name reaches its person.
  claim every at, person in result.people {
    every dish: Dish {
      if person.is_attending() and meals.is_own_choice(read.statements(), dish, at) {
        person.status == :attending(dish)
      }
    }
  }

  // So does a reply by name, unless it's a "yes" that the claims above rule out.
  claim every at, person in result.people {
    every own: Reply {
      if replies.is_own_reply(read.statements(), own, at) {
        reply_of(person.status) == own
          or (own == :yes
            and person.status == :awaiting
            and (by_both_cells.defies_refusal(read.statements())
              or by_reply_cell.defies_refusal(read.reply_cell.statements)
              or (not replies.is_own_reply(read.reply_cell.statements, own, at)
                and (judgment == :not_understood
                  or by_reply_cell.replies[at] == :no
                  or replies.is_refused_for(read.reply_cell.statements, at, result.people.size)))))
      }
    }
  }

  // Nobody is seated at a table that their row didn't give them, or after they've declined. Anyone
  // else has the table that it gives them.
  claim if floor is some(known)
      and seating.understand(words_of(entry.table), known, read.directory) is some(given) {
    every at, person in result.people {
      every table: Table {
        (person.table == table) == (person.status != :declined and seating.gives(given, at, table))
      }
    }
  } else {
    every person in result.people { person.table is none }
  }

  claim if floor is some(known)
      and seating.understand(words_of(entry.table), known, read.directory) is none {
    any note in result.notes {
      note.text.ends_with(entry.table) and note.owners.is_empty() and note.is_unread
    }
  }

  row = read_row(entry, titles, vocabulary)
  guests = row.household.guests
  said = row.statements()
  judged = replies.judge(entry.replies, row.reply_cell, vocabulary, row.directory)
  attendance = replies.decide(row.reply_cell.statements, said, row.directory.everyone(), judged)
  plan =
    meals.assign(said, List.filled_by(guests.size, at => diner(guests[at], attendance.replies[at])))
  seats = seating.read(entry.table, floor, row.directory)

  Party {
    entry,
    stated_size: read_size(entry.size),
    people: List.filled_by(guests.size, at => Person {
      name: guests[at].name,
      role: guests[at].role,
      label: row.labels[at],
      status: status(attendance.replies[at], plan.dishes[at]),
      table: if attendance.replies[at] == :no { none } else { seats.tables[at] },
    }),
    notes: row.household.remarks.map(remark => remark_note(remark, row.directory))
      + row.reply_cell.notes
      + row.meal_cell.notes
      + column_notes(entry, row.directory)
      + seats.notes,
    unplaced: plan.unplaced,
    name_doubts: row.household.doubts_given(
      declined: attendance.replies.count(reply => reply == :no)
    ),
    has_unclear_replies: attendance.is_unclear,
    meal_doubts: plan.doubts,
  }
}

// A companion has no name, but is known by whom they come with.
fn diner(guest: Guest, reply: Reply) -> Diner {
  is_anonymous = guest.name is none and guest.role != :companion
  Diner { role: guest.role, is_attending: reply == :yes, is_anonymous }
}

fn status(reply: Reply, dish: Dish?) -> Status {
  match reply {
    :yes => :attending(dish)
    :no => :declined
    :unsure => :awaiting
  }
}

fn remark_note(remark: remarks.Remark, directory: Directory) -> Note {
  claim every word in remark.words { result.text.contains(word.text) }

  text = words.quote(remark.words)
  guest = remark.guest else return Note(text)
  Note(text, owners.find(remark.words, :after_name(guest), directory).positions())
}

fn column_notes(entry: Entry, directory: Directory) -> List<Note> {
  claim every cell in entry.notes { notes.keep_every_word(result, words_of(cell.text)) }
  claim if entry.size != "" and read_size(entry.size) is none {
    any note in result { note.is_unread and note.text.contains(entry.size) }
  }

  var found = List<Note>()
  for cell in entry.notes {
    for note in notes.read(cell.text, directory) {
      found.push(Note {
        ..note,
        text: if cell.heading == "" { note.text } else { "{cell.heading}: {note.text}" },
        request: if is_heading_meant(cell) { "{cell.heading}: {note.text}" } else { note.request },
      })
    }
  }

  // A size such as "2 (1 vegan)" isn't a number.
  if entry.size != "" and read_size(entry.size) is none {
    found.push(Note { ..Note("Party size: {entry.size}"), is_unread: true })
  }

  found
}

// A "yes" under "Vegan?" asks for a diet, and a "no" doesn't. But a "no" under "Nuts" may.
fn is_heading_meant(cell: guest_list.NoteCell) -> Bool {
  heading = words_of(cell.heading)
  is_denied = words_of(cell.text) is [word] and word.key is "no" | "n" | "false" | "none" | "0"
  not heading.is_empty() and (not is_denied or diet.is_avoided_food_list(heading))
}

fn read_size(cell: Str) -> Count? {
  [word] = words_of(cell) else return none
  word.count()
}

// Unnamed guests who would have the same label are numbered.
fn label_guests(guests: [Guest], written: Str) -> List<Text> {
  var totals = Map<(Text, Text), Int>(), seen = Map<(Text, Text), Int>()
  descriptions = List.filled_by(guests.size, at => describe(guests, at, written))
  for description in descriptions { totals.increment(description) }

  List.filled_by(guests.size, at => {
    if guests[at].name is some(name) { return name.printed() }
    (noun, host) = descriptions[at]
    seen.increment(descriptions[at])
    if totals[descriptions[at]] == 1 {
      "{noun} {host}"
    } else {
      "{noun} {seen[descriptions[at]]} {host}"
    }
  })
}

// Returns the two halves of a label such as "Guest" "of Sue Hill". A companion belongs to the name
// before them, and anyone else to the first name in the party.
fn describe(guests: [Guest], at: Size, written: Str) -> (Text, Text) {
  role = guests[at].role
  if role == :companion
      and guests[..at].last_where(guest => guest.name is not none)?.name is some(host) {
    return (role.noun, "of {host.printed()}")
  }

  host =
    guests.first_where(guest => guest.name is not none)?.name else return (role.noun, "({written})")
  (role.noun, "with {host.printed()}")
}
