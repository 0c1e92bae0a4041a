// Finds the households that have answered more than once, on a form that adds a row each time.
import unicode
import ./guest_list { Entry }

// The names were tidied as they were read, so they have no extra spaces.
fn household_key(entry: Entry) -> Text { unicode.name_key(entry.names) }

// Returns, for each row, the position of the row that replaces it. That's its household's last.
pub fn find(entries: [Entry]) -> List<Size?> {
  var lasts = Map<Text, Size>()
  for at, entry in entries { lasts[household_key(entry)] = at }

  List.filled_by(entries.size, at => {
    last = lasts[household_key(entries[at])]
    if last == at or entries[at].names == "" { none } else { last }
  })
}

// These are the numbers that the spreadsheet shows.
pub data Replaced { row: Int, last_row: Int }

pub fn replaced_rows(entries: [Entry]) -> List<Replaced> {
  var found = List<Replaced>()
  for at, replacement in find(entries) {
    if replacement is some(last) {
      found.push(Replaced { row: entries[at].row, last_row: entries[last].row })
    }
  }

  found
}
