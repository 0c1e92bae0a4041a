// Finds the households that have answered more than once, on a form that adds a row each time.
import unicode
import ./diet
import ./groups
import ./guest_list { Entry }
import ./name_finder { NameFinder }
import ./segments
import ./special/colon { words_of }
import ./titles { Titles }
import ./words { Word }

// Two rows that are only "Guest" may be two people.
pub spec fn is_same_household(one: Entry, other: Entry, titles: Titles) -> Bool {
  has_name(one.names, titles)
    and has_name(other.names, titles)
    and unicode.name_key(one.names) == unicode.name_key(other.names)
}

// Whether no later row is of this one's household.
pub spec fn is_last(entries: [Entry], at: Int, titles: Titles) -> Bool {
  0 <= at < entries.size and every later in at + 1..entries.size {
    not is_same_household(entries[at], entries[later], titles)
  }
}

pub spec fn has_no_repeats(entries: [Entry], titles: Titles) -> Bool {
  every at in 0..entries.size { is_last(entries, at, titles) }
}

// The names were tidied as they were read, so they have no extra spaces.
fn household_key(entry: Entry) -> Text { unicode.name_key(entry.names) }

// Returns, for each row, the position of the row that replaces it. That's its household's last.
pub fn find(entries: [Entry], titles: Titles) -> List<Size?> {
  claim result.size == entries.size
  claim every at, replacement in result {
    if replacement is some(last) {
      at < last
        and is_last(entries, last, titles)
        and is_same_household(entries[at], entries[last], titles)
    } else {
      is_last(entries, at, titles)
    }
  }

  are_named = entries.map(entry => has_name(entry.names, titles))
  var lasts = Map<Text, Size>()
  for at, entry in entries {
    invariant every done in 0..at {
      if are_named[done] {
        lasts.get(household_key(entries[done])) is some(last)
          and done <= last < at
          and is_same_household(entries[done], entries[last], titles)
      }
    }

    if are_named[at] { lasts[household_key(entry)] = at }
  }

  List.filled_by(entries.size, at => {
    if not are_named[at] { return none }
    last = lasts[household_key(entries[at])]
    if last == at { none } else { last }
  })
}

// Returns the positions of the rows that aren't replaced, in order.
pub fn last_rows(entries: [Entry], titles: Titles) -> List<Size> {
  claim every at in result { is_last(entries, at, titles) }
  claim every at in 0..entries.size {
    if is_last(entries, at, titles) { result.has(at) }
  }

  claim every later in 0..result.size {
    every earlier in 0..later { result[earlier] < result[later] }
  }

  claim if has_no_repeats(entries, titles) {
    result.size == entries.size and every place, at in result { at == place }
  }

  var found = List<Size>()
  for at, replacement in find(entries, titles) {
    invariant every done in found { done < at }
    invariant if has_no_repeats(entries, titles) { found.size == at }

    if replacement is none { found.push(at) }
  }

  found
}

// These are the numbers that the spreadsheet shows.
pub data Replaced { row: Int, last_row: Int }

pub fn replaced_rows(entries: [Entry], titles: Titles) -> List<Replaced> {
  var found = List<Replaced>()
  for at, replacement in find(entries, titles) {
    if replacement is some(last) {
      found.push(Replaced { row: entries[at].row, last_row: entries[last].row })
    }
  }

  found
}

// Whether the cell has the name of a person or a family in it. "Sue's guest" and "The Lees" do,
// although they're for guests who have none.
pub fn has_name(cell: Str, titles: Titles) -> Bool {
  all_words = words_of(cell)
  finder = NameFinder(all_words, titles)
  for at, segment in segments.split(all_words, titles) {
    is_note = at > 0 and segment.words.all(word => diet.is_dietary_word_or_hint(word))
    if not is_note and holds_name(name_finder.before_note(segment.words), finder) { return true }
    for aside in segment.asides {
      if finder.names_in(aside.words) is not none and holds_name(aside.words, finder) {
        return true
      }
    }
  }

  false
}

const never_names =
  words.word_set("an anonymous bride for groom her his my name none not of our the their")

// Whether any of the words could be a name, and isn't a title or a way to describe someone.
fn holds_name(written: [Word], finder: NameFinder) -> Bool {
  phrase = written.map(word => if word.is_possessive() {
    Word { ..word, key: word.key.trim_suffix("s") }
  } else {
    word
  })

  has_capitals = finder.has_capitals and groups.read(written)?.role != :relative
  var at = 0, follows_title = false
  while at < phrase.size and not groups.is_placeholder(phrase[at..]) {
    word = phrase[at]
    if finder.titles.match_start(phrase[at..]) is some(title) {
      follows_title = not word.is_possessive()
      at += title.size
      continue
    }

    // "Mr Guest" and "the Young family" have surnames.
    is_surname = follows_title or words.key_at(phrase, at + 1) is "family" | "household"
    description = if is_surname and not groups.is_placeholder([word]) {
      none
    } else {
      groups.description_size(phrase[at..])
    }

    if description is none
        and name_finder.could_be_name(word, has_capitals and not is_surname)
        and word.key.size > 1
        and word.count() is none
        and not never_names.has(word.key) {
      return true
    }

    at += description else 1
  }

  false
}
