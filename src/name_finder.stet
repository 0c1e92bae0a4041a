// Tells which words in a cell of names could be names, whoever has been seated so far.
import unicode
import ./diet
import ./groups
import ./names { Written }
import ./segments
import ./titles { Titles }
import ./words { Word }

// `has_capitals` says that the cell capitalizes its names.
pub data NameFinder { titles: read Titles, has_capitals: Bool }

pub fn NameFinder.new(cell: [Word], titles: Titles) -> NameFinder {
  NameFinder { titles, has_capitals: capitalizes_names(cell) }
}

// The capitals in "sue hill (GF)" say nothing of how its names are written.
fn capitalizes_names(cell: [Word]) -> Bool {
  var is_in_brackets = false
  for word in cell {
    if word.key is "(" | ")" { is_in_brackets = word.key == "(" }
    if word.is_capitalized() and not is_in_brackets { return true }
  }

  false
}

// Where a cell capitalizes its names, a word without a capital isn't one, unless it's like "de".
pub fn could_be_name(word: Word, has_capitals: Bool) -> Bool {
  is_ordinary = word.is_lower_case() and unicode.lower(word.text) == word.text
  word.starts_with_letter()
    and word.key is not "the" | "of" | "total" | "totals"
    and not (has_capitals and is_ordinary and not names.is_particle(word))
}

// No record holds these words, so they'd be lost if they were a note, as in "soup for the family".
pub fn NameFinder.could_name_group(self, known_by: [Word], is_whole_cell: Bool) -> Bool {
  // The capital in "The nguyen family" may be a spreadsheet's doing.
  has_capitals = if is_whole_cell { capitalizes_names(known_by) } else { @has_capitals }
  known_by.all(word => could_be_name(word, has_capitals) and word.key != "for")
    and (known_by.size < 2 or not known_by.all(word => diet.is_dietary_word_or_hint(word)))
}

// Returns the words that come before a dietary note.
pub fn before_note(phrase: [Word]) -> [Word] {
  start = diet.find_note(phrase) else return phrase
  names_its_cause = start > 0 and diet.is_reaction(phrase[start])  // as in "Kiwi Allergy"
  phrase[..if names_its_cause { start - 1 } else { start }]
}

// Whether the words begin with a title, as "Dr Hill" and "The Reverend" do.
pub fn NameFinder.is_titled(self, phrase: [Word]) -> Bool {
  @titles.match_start(phrase) is not none or @has_title_after_the(phrase)
}

fn NameFinder.has_title_after_the(self, phrase: [Word]) -> Bool {
  words.key_at(phrase, 0) == "the" and @titles.match_start(phrase[1..]) is not none
}

// `has_stray_words` says that some words were left over.
pub data Found { name: Written?, has_stray_words: Bool }

// Reads the name that the words begin with.
pub fn NameFinder.leading_name(self, phrase: [Word]) -> Found {
  var written = names.read(if @has_title_after_the(phrase) { phrase[1..] } else { phrase }, @titles)
  var has_stray_words = false
  if written.words.find_where(word => not could_be_name(word, @has_capitals)) is some(end) {
    written.words.truncate(end)
    has_stray_words = true
  }

  for end in 0..written.words.size {
    if groups.is_placeholder(written.words[end..]) {
      // It stands for a surname in "Tom TBC", but may be a reply in "Tom Lee TBC".
      written.words.truncate(end)
      if end > 1 { has_stray_words = true }
      break
    }
  }

  is_empty = written.words.is_empty() and written.titles.is_empty()
  Found { name: if is_empty { none } else { written }, has_stray_words }
}

// Returns the names in brackets, if that's all they hold.
pub fn NameFinder.names_in(self, aside: [Word]) -> List<Written>? {
  if diet.is_dietary(aside) or aside.any(word => diet.is_avoided_food(word)) { return none }
  has_capitals = @has_capitals or aside.any(word => word.is_capitalized())
  inner = NameFinder { titles: @titles, has_capitals }
  var members = List<Written>()
  for segment in segments.split(aside, @titles) {
    if not segment.asides.is_empty() or groups.read(segment.words) is not none { return none }
    found = inner.leading_name(segment.words)
    if found.has_stray_words { return none }
    members.push(try found.name)
  }

  has_name = members.any(member => {
    not member.titles.is_empty() or member.words.any(word => not diet.is_dietary_word_or_hint(word))
  })

  if has_name { members } else { none }
}
