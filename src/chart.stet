// The seating chart: who is at each table, whatever their party.
import ./floor_plan { FloorPlan, Table }
import ./party { Party, Person }

// Someone who needs a seat. `at` is their position in the party.
pub data Guest { party: read Party, at: Size } where at < party.people.size

pub fn Guest.person(self) -> read Person { @party.people[@at] }

// Those at one table, or those with none, in the list's order.
pub data Group { table: Table?, guests: List<Guest> }

pub fn Group.is_overfull(self) -> Bool { @table is some(table) and @guests.size > table.seats }

// Returns a group for each table in the plan's order, and then one for those with no table.
pub fn draw(parties: [Party], plan: FloorPlan) -> List<Group> {
  by_table = needing_seats(parties).group_by(guest => guest.person().table)
  var groups = plan.tables.map(table => Group { table, guests: by_table.get(table) else [] })
  groups.push(Group { table: none, guests: by_table.get(none) else [] })
  groups
}

fn needing_seats(parties: [Party]) -> List<Guest> {
  var guests = List<Guest>()
  for party in parties {
    for at, person in party.people {
      if person.status != :declined { guests.push(Guest { party, at }) }
    }
  }

  guests
}
