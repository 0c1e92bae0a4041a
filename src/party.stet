// Turns one row of the guest list into a party of people.
import ./cells
import ./groups { Role }
import ./guest_list { Entry }
import ./household { Guest }
import ./meals { Diner, Order }
import ./mentions { Directory }
import ./menu { Dish }
import ./names { Name }
import ./notes { Note }
import ./owners
import ./replies
import ./titles { Titles }
import ./vocabulary { Reply, Vocabulary }
import ./words { Count }

// Only someone who is attending can have a dish, and their meal is undecided until they do.
pub type Status = attending(Dish?) | declined | awaiting

// `label` is what the place card says. For someone unnamed, it's a description such as "Guest of
// Sue Hill".
pub data Person { name: Name?, role: Role, label: Text, status: Status }

pub fn Person.is_attending(self) -> Bool { @status is :attending(_) }

// `unplaced` holds the dishes that were ordered for some of those whose meals are undecided.
pub data Party {
  entry: Entry,
  stated_size: Count?,
  people: List<Person>,
  notes: List<Note>,
  unplaced: List<Order>,
  name_doubts: List<household.Doubt>,
  has_unclear_replies: Bool,
  meal_doubts: List<meals.Doubt>,
}

pub fn unpack(entry: Entry, titles: Titles, vocabulary: Vocabulary) -> Party {
  stated_size = read_size(entry.size)
  found = household.read(entry.names, stated_size, titles)
  guests = found.guests
  labels = label_guests(guests, entry.names)
  directory = Directory(guests, labels)

  reply_cell = cells.read(entry.replies else "", :replies, vocabulary, directory)
  meal_cell = cells.read(entry.meals, :meals, vocabulary, directory)
  said = reply_cell.statements + meal_cell.statements
  judged = replies.judge(entry.replies, reply_cell, vocabulary, directory)
  attendance = replies.assign(said, directory.everyone(), judged)
  plan =
    meals.assign(said, List.filled_by(guests.size, at => diner(guests[at], attendance.replies[at])))

  Party {
    entry,
    stated_size,
    people: List.filled_by(guests.size, at => Person {
      name: guests[at].name,
      role: guests[at].role,
      label: labels[at],
      status: status(attendance.replies[at], plan.dishes[at]),
    }),
    notes: found.remarks.map(remark => remark_note(remark, directory))
      + reply_cell.notes
      + meal_cell.notes
      + column_notes(entry, directory),
    unplaced: plan.unplaced,
    name_doubts: found.doubts,
    has_unclear_replies: attendance.is_unclear,
    meal_doubts: plan.doubts,
  }
}

// A companion has no name, but is known by whom they come with.
fn diner(guest: Guest, reply: Reply) -> Diner {
  is_anonymous = guest.name is none and guest.role != :companion
  Diner { role: guest.role, is_attending: reply == :yes, is_anonymous }
}

fn status(reply: Reply, dish: Dish?) -> Status {
  match reply {
    :yes => :attending(dish)
    :no => :declined
    :unsure => :awaiting
  }
}

fn remark_note(remark: household.Remark, directory: Directory) -> Note {
  text = words.quote(remark.words)
  if remark.guest is some(guest) and owners.is_for_name_before(remark.words, guest, directory) {
    Note(text, [guest])
  } else {
    Note(text)
  }
}

fn column_notes(entry: Entry, directory: Directory) -> List<Note> {
  var found = List<Note>()
  for cell in entry.notes {
    for note in notes.read(cell.text, directory) {
      found.push(Note {
        ..note,
        text: if cell.heading == "" { note.text } else { "{cell.heading}: {note.text}" },
      })
    }
  }

  // A size such as "2 (1 vegan)" isn't a number.
  if entry.size != "" and read_size(entry.size) is none {
    found.push(Note { ..Note("Party size: {entry.size}"), is_unread: true })
  }

  found
}

fn read_size(cell: Str) -> Count? {
  [word] = words.split(cell) else return none
  word.count()
}

// Unnamed guests who would have the same label are numbered.
fn label_guests(guests: [Guest], written: Str) -> List<Text> {
  var totals = Map<(Text, Text), Int>(), seen = Map<(Text, Text), Int>()
  descriptions = List.filled_by(guests.size, at => describe(guests, at, written))
  for description in descriptions { totals.increment(description) }

  List.filled_by(guests.size, at => {
    if guests[at].name is some(name) { return name.printed() }
    (noun, host) = descriptions[at]
    seen.increment(descriptions[at])
    if totals[descriptions[at]] == 1 {
      "{noun} {host}"
    } else {
      "{noun} {seen[descriptions[at]]} {host}"
    }
  })
}

// Returns the two halves of a label such as "Guest" "of Sue Hill". A companion belongs to the name
// before them, and anyone else to the first name in the party.
fn describe(guests: [Guest], at: Size, written: Str) -> (Text, Text) {
  role = guests[at].role
  if role == :companion
      and guests[..at].last_where(guest => guest.name is not none)?.name is some(host) {
    return (role.noun, "of {host.printed()}")
  }

  host =
    guests.first_where(guest => guest.name is not none)?.name else return (role.noun, "({written})")
  (role.noun, "with {host.printed()}")
}
