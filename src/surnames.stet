// Gives a surname to those in a party who are listed without one.
import ./guests { Doubt, Guest }
import ./names { Name }
import ./roster { Seat }

// Returns the guest in each seat, with the surnames that are shared within each run of names.
pub fn share(seats: [Seat], edit doubts: List<Doubt>) -> List<Guest> {
  var found = List<Guest>()
  while found.size < seats.size {
    rest = seats[found.size..]
    if rest[0].written is none {
      found.push(Guest { name: none, role: rest[0].role, called: rest[0].called })
      continue
    }

    more = rest[1..].find_where(seat => seat.written is none or seat.link != :and_also)
      else rest.size - 1
    for at, resolved in names.resolve(rest[..more + 1].filter_map(seat => seat.written)) {
      if resolved.is_guess { doubts.push_unique(:guessed_name(found.size)) }
      found.push(Guest { name: resolved.name, role: rest[at].role, called: rest[at].called })
    }
  }

  found
}

// Someone who is listed under a family has its surname, and a child has the one that all the adults
// share. So this has to wait until their ages are known.
pub fn inherit(seats: [Seat], edit people: List<Guest>) {
  adults = people.filter(guest => not guest.role.is_young)
  surnames = Set.of(adults.filter_map(guest => guest.name?.surname)).keys()
  for at, edit guest in people {
    name = guest.name else continue
    if name.surname != "" { continue }
    family = seats[at].family
    guest.name = if family == "" and guest.role.is_young and surnames is [shared] {
      with_surname(name, shared)
    } else {
      with_surname(name, family)
    }
  }
}

// "Baby Ortega" has no first name, and so no name at all.
fn with_surname(name: Name, surname: Str) -> Name? {
  if name.given == surname and name.title == "" { none } else { Name { ..name, surname } }
}

// Whether anyone has a surname, or will inherit their family's.
pub fn has_any(seats: [Seat], people: [Guest]) -> Bool {
  for at, guest in people {
    name = guest.name else continue
    family = seats[at].family
    if name.surname != "" or (family != "" and with_surname(name, family) is not none) {
      return true
    }
  }

  false
}
