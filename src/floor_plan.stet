// The venue's tables, in the order in which they're served.
import unicode
import ./sheet { Problem }
import ./special/colon { words_of }
import ./words { Word }

pub type Seats = Int where 1 <= it <= 999

// `name` is as the plan spells it, and `position` is its place in the plan.
pub data Table { position: Size, name: Text, seats: Seats }

// `positions` has each table's position, by the key of its name.
pub type FloorPlan { pub readonly tables: List<Table>, positions: Map<Text, Size> }
  // So no two tables are equal, and nobody is listed at both.
  claim every at, table in @tables { table.position == at }

// Ignores case, and the word "table" before or after. A Word's own key won't do, since it would
// take table 1.2 for table 12.
fn key_of(name: [Word]) -> Text {
  var rest = name
  while words.key_at(rest, 0) == "table" { rest = rest[1..] }
  while words.key_at(rest, rest.size - 1) == "table" { rest = rest[..rest.size - 1] }
  rest.map(word => unicode.name_key(word.text)).join(" ")
}

pub fn FloorPlan.has(self, table: Table) -> Bool { @tables.get(table.position) == table }

// Returns the table, if all of the words together are its name.
pub fn FloorPlan.find(self, name: [Word]) -> Table? { @tables[try @positions.get(key_of(name))] }

pub fn parse(bytes: [u8]) -> FloorPlan {
  file = sheet.parse(bytes)
  name_column = file.required_column("Table")
  seats_column = file.required_column("Seats")
  var tables = List<Table>(), positions = Map<Text, Size>()
  for row in file.rows {
    name = row.cell(name_column)
    key = key_of(words_of(name))
    if key.is_empty() { fail row.problem("the table has no name") }
    if positions.get(key) is some(earlier) {
      fail row.problem("\"{name}\" is already listed, as \"{tables[earlier].name}\"")
    }

    seats = read_seats(row.cell(seats_column))
      else fail row.problem("\"Seats\" has to be a number from 1 to 999")
    positions[key] = tables.size
    tables.push(Table { position: tables.size, name, seats })
  }

  if tables.is_empty() { fail Problem { message: "it lists no tables" } }
  FloorPlan { tables, positions }
}

fn read_seats(cell: Str) -> Seats? { Seats.of(try cell.parse_digits(10)) }
