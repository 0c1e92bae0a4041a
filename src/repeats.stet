// Finds the households that have answered more than once, on a form that adds a row each time.
import unicode
import ./guest_list { Entry }

pub spec fn is_same_household(one: Entry, other: Entry) -> Bool {
  one.names != ""
    and other.names != ""
    and unicode.name_key(one.names) == unicode.name_key(other.names)
}

// Whether no later row is of this one's household.
pub spec fn is_last(entries: [Entry], at: Int) -> Bool {
  0 <= at < entries.size
    and every later in at + 1..entries.size { not is_same_household(entries[at], entries[later]) }
}

pub spec fn has_no_repeats(entries: [Entry]) -> Bool {
  every at in 0..entries.size { is_last(entries, at) }
}

// The names were tidied as they were read, so they have no extra spaces.
fn household_key(entry: Entry) -> Text { unicode.name_key(entry.names) }

// Returns, for each row, the position of the row that replaces it. That's its household's last.
pub fn find(entries: [Entry]) -> List<Size?> {
  claim result.size == entries.size
  claim every at, replacement in result {
    if replacement is some(last) {
      at < last and is_last(entries, last) and is_same_household(entries[at], entries[last])
    } else {
      is_last(entries, at)
    }
  }

  var lasts = Map<Text, Size>()
  for at, entry in entries {
    invariant every done in 0..at {
      if entries[done].names != "" {
        lasts.get(household_key(entries[done])) is some(last)
          and done <= last < at
          and is_same_household(entries[done], entries[last])
      }
    }

    if entry.names != "" { lasts[household_key(entry)] = at }
  }

  List.filled_by(entries.size, at => {
    if entries[at].names == "" { return none }
    last = lasts[household_key(entries[at])]
    if last == at { none } else { last }
  })
}

// Returns the positions of the rows that aren't replaced, in order.
pub fn last_rows(entries: [Entry]) -> List<Size> {
  claim every at in result { is_last(entries, at) }
  claim every at in 0..entries.size {
    if is_last(entries, at) { result.has(at) }
  }

  claim every later in 0..result.size {
    every earlier in 0..later { result[earlier] < result[later] }
  }

  claim if has_no_repeats(entries) {
    result.size == entries.size and every place, at in result { at == place }
  }

  var found = List<Size>()
  for at, replacement in find(entries) {
    invariant every done in found { done < at }
    invariant if has_no_repeats(entries) { found.size == at }

    if replacement is none { found.push(at) }
  }

  found
}

// These are the numbers that the spreadsheet shows.
pub data Replaced { row: Int, last_row: Int }

pub fn replaced_rows(entries: [Entry]) -> List<Replaced> {
  var found = List<Replaced>()
  for at, replacement in find(entries) {
    if replacement is some(last) {
      found.push(Replaced { row: entries[at].row, last_row: entries[last].row })
    }
  }

  found
}
