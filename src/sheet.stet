// Reads a CSV file as a spreadsheet saves it: a row of headings, and then the other rows.
import csv
import ./words

// `number` is the one that the spreadsheet shows beside the row.
pub data Row { number: Int, cells: List<Text> }
pub data Sheet { headings: List<Text>, rows: List<Row> }

// Something that makes a whole file unusable.
pub data Problem { message: Text }

// Leaves out blank rows. A row may be longer or shorter than the headings.
pub fn parse(bytes: [u8]) -> Sheet {
  text = bytes.utf8() else fail Problem { message: "it isn't UTF-8, so save it as \"CSV UTF-8\"" }
  var rows = filled_rows(text) catch e { fail Problem { message: "{e}" } }
  if rows.is_empty() { fail Problem { message: "it's empty" } }
  headings = rows.remove(0).cells.map(cell => words.tidy(cell))
  Sheet { headings, rows }
}

fn filled_rows(text: Str) -> List<Row> {
  separator = csv.guess_separator(text)
  leniency = csv.Leniency { quotes: :allow_bare, trim_around_quotes: true, allow_lone_cr: true }
  repaired = csv.repair(text, separator, leniency)
  var reader = csv.reader(repaired, separator), rows = List<Row>()
  while reader.next() {
    if reader.row.any(cell => not cell.is_blank()) {
      rows.push(Row { number: reader.row_number, cells: reader.row })
    }
  }

  rows
}

// Returns the position of the column with this heading, however it's capitalized.
pub fn Sheet.column(self, heading: Str) -> Int? {
  @headings.find_where(each => each.equals_no_case_ascii(heading))
}

pub fn Sheet.required_column(self, heading: Str) -> Int {
  @column(heading) else fail Problem { message: "its first row has no \"{heading}\" heading" }
}

// Returns the cell on one line, or "" if the sheet or the row doesn't have that column.
pub fn Row.cell(self, column: Int?) -> Text {
  if column is some(at) and @cells.get(at) is some(cell) { words.tidy(cell) } else { "" }
}

// Returns the items of a cell such as "fish; sea bass".
pub fn Row.items(self, column: Int?) -> List<Text> {
  @cell(column).split_in(ascii_set(";,")).map(item => words.tidy(item)).filter(item => item != "")
}

pub fn Row.problem(self, message: Str) -> Problem {
  Problem { message: "row {@number}: {message}" }
}

test "reads a sheet from Excel, with its row numbers" {
  sheet = parse("\u{feff} Name ;Size\r\n;\r\n\"Ana\nLuis\";2\r\nRobert \"Bob\" Hill\r\n")
  expect sheet.column("name") == 0
  expect sheet.rows.map(row => row.number) == [3, 4]
  expect sheet.rows.map(row => row.cell(0)) == ["Ana; Luis", "Robert \"Bob\" Hill"]
  expect sheet.rows.map(row => row.cell(1)) == ["2", ""]
}

expect parse("\n,\n") fails Problem { message: "it's empty" }
expect parse([0x4a, 0x6f, 0x73, 0xe9]) fails Problem { .. }
expect parse("Name,Notes\nAna,\"no nuts\nLuis,vegan\n") fails Problem { .. }
