// The seating chart: who is at each table, whatever their party.
import ./floor_plan { FloorPlan, Table }
import ./party { Party, Person }

// Someone who needs a seat. `at` is their position in the party.
pub data Guest { party: read Party, at: Size } where at < party.people.size

pub fn Guest.person(self) -> read Person { @party.people[@at] }

// Those at one table, or those with none, in the list's order.
pub data Group { table: Table?, guests: List<Guest> }

pub fn Group.is_overfull(self) -> Bool { @table is some(table) and @guests.size > table.seats }

// Returns a group for each table in the plan's order, and then one for those with no table.
pub fn draw(parties: [Party], plan: FloorPlan) -> List<Group> {
  // Someone whose table isn't on the plan would be in no group.
  require parties.all(
    party => party.people.all(person => person.table is not some(table) or plan.has(table))
  )

  claim result.size == plan.tables.size + 1
  claim every at, group in result { group.table == plan.tables.get(at) }

  // Whoever hasn't declined is in the group for their table, and in no other.
  claim every party in parties {
    every at, person in party.people {
      if person.status != :declined {
        any group in result {
          any guest in group.guests { identical(guest.party, party) and guest.at == at }
        }
      }
    }
  }

  claim every group in result {
    every guest in group.guests {
      guest.person().table == group.table and guest.person().status != :declined
    }
  }

  // So the groups' meals add up to everyone's, dish by dish.
  claim every meal: Text? {
    result.sum(group => count_having(group.guests, meal))
      == parties.flat_map(party => party.people).count(person => has_meal(person, meal))
  }

  guests = needing_seats(parties)
  by_table = guests.group_by(guest => guest.person().table)
  var groups = plan.tables.map(table => Group { table, guests: by_table.get(table) else [] })
  groups.push(Group { table: none, guests: by_table.get(none) else [] })

  // Each group has just the guests with its table, so each guest is found in theirs, and only once.
  prove every at, group in groups {
    group.table == plan.tables.get(at)
      and identical(
        group.guests[..],
        guests.filter(guest => guest.person().table == group.table)[..],
      )
  }

  prove every guest in guests {
    any each in groups[guest.person().table?.position else plan.tables.size].guests {
      identical(each, guest)
    }
  }

  prove every meal: Text? {
    groups.sum(group => count_having(group.guests, meal)) == count_having(guests, meal)
  } by {
    groups_add_up(groups, guests, plan, meal)
  }

  groups
}

// `meal` is a dish's name, or none for an undecided meal.
pub spec fn has_meal(person: Person, meal: Text?) -> Bool {
  person.status is :attending(dish) and dish?.name == meal
}

pub spec fn count_having(guests: [Guest], meal: Text?) -> Int {
  guests.count(guest => has_meal(guest.person(), meal))
}

// Counting group by group counts each guest who belongs in one of the groups once.
proof fn groups_add_up(groups: [Group], guests: [Guest], plan: FloorPlan, meal: Text?) {
  require groups.size <= plan.tables.size + 1
  require every guest in guests { guest.person().table is not some(table) or plan.has(table) }
  require every at, group in groups {
    group.table == plan.tables.get(at)
      and identical(
        group.guests[..],
        guests.filter(guest => guest.person().table == group.table)[..],
      )
  }

  claim groups.sum(group => count_having(group.guests, meal)) == guests.count(
    guest => has_meal(guest.person(), meal)
      and (guest.person().table?.position else plan.tables.size) < groups.size
  )

  if groups.size > 0 { groups_add_up(groups[..groups.size - 1], guests, plan, meal) }
}

fn needing_seats(parties: [Party]) -> List<Guest> {
  claim every guest in result {
    guest.person().status != :declined and any party in parties { identical(guest.party, party) }
  }

  claim every party in parties {
    every at, person in party.people {
      if person.status != :declined {
        any guest in result { identical(guest.party, party) and guest.at == at }
      }
    }
  }

  claim every meal: Text? {
    count_having(result, meal)
      == parties.flat_map(party => party.people).count(person => has_meal(person, meal))
  }

  var guests = List<Guest>()
  for party in parties {
    spec earlier = guests
    for at, person in party.people {
      invariant every meal: Text? {
        count_having(guests, meal)
          == count_having(earlier, meal) + party.people[..at].count(each => has_meal(each, meal))
      }

      if person.status != :declined { guests.push(Guest { party, at }) }
    }
  }

  guests
}
