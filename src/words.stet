// Splits a cell into words and marks, and reads the counts and phrases that they spell.
import unicode

// `text` is as the couple wrote it, and `key` is the form in which words are compared.
pub data Word { text: Text, key: Text, follows_space: Bool }

// A longer number is more likely a year or a phone number than a count of guests.
pub type Count = Int where 0 <= it <= 999

// Ignores case, accents, apostrophes and periods, so "Childs" finds "child's" and "Jose" "José".
fn key_of(text: Str) -> Text {
  var key = ""
  for c in unicode.nfd(unicode.fold_full(text)).chars {
    if c is not '\'' | '’' | '.' | '\u{300}'..='\u{36f}' { key.push_char(c) }
  }

  if key.is_empty() { text } else { key }
}

fn is_gap(c: Char) -> Bool {
  c.is_space() or c.is_unsafe_to_print() or c is '\u{a0}' | '\u{200b}' | '\u{feff}'
}

// Returns the key of a character that is a word by itself.
table mark_key(c: Char) -> Str? {
  ','               => ","
  ';'               => ";"
  '!'               => "!"
  '?'               => "?"
  '&'               => "and"
  '+'               => "plus"
  '/'               => "/"
  '(' or '['        => "("
  ')' or ']'        => ")"
  ':' or '='        => ":"
  '-' or '–' or '—' => "-"
  else              => none
}

fn is_in_word(c: Char) -> Bool { not is_gap(c) and mark_key(c) is none }

// A line break between two lines becomes a semicolon. A hyphen inside a word stays in it. This
// knows nothing of what words mean, so read a user's text by `words_of` in special/colon.stet.
pub fn split(cell: Str) -> List<Word> {
  var words = List<Word>()
  for line in cell.split_in(ascii_set("\r\n")) {
    found = split_line(line.char_list())
    if not words.is_empty() and not found.is_empty() {
      words.push(Word { text: ";", key: ";", follows_space: false })
    }

    words.append(found)
  }

  words
}

fn split_line(chars: [Char]) -> List<Word> {
  var words = List<Word>(), at = 0
  while at < chars.size {
    if is_gap(chars[at]) {
      at += 1
      continue
    }

    follows_space = at == 0 or is_gap(chars[at - 1])
    if mark_key(chars[at]) is some(key) {
      words.push(Word { text: "{chars[at]}", key, follows_space })
      at += 1
      continue
    }

    var text = ""
    while at < chars.size and continues_word(chars[at..]) {
      text.push_char(chars[at])
      at += 1
    }

    words.push(Word { key: key_of(text), text, follows_space })
  }

  words
}

fn continues_word(rest: [Char]) -> Bool {
  if rest is ['-', next, ..] { is_in_word(next) } else { is_in_word(rest[0]) }
}

// Returns the words as they were written, on one line.
pub fn quote(words: [Word]) -> Text {
  claim every word in words { result.contains(word.text) }

  var text = ""
  for at, word in words {
    if at > 0 and word.follows_space { text.add(" ") }
    text.add(word.text)
  }

  text
}

// Makes one word of several. It's read as the first of them alone, and is quoted as all of them.
pub fn fold(words: [Word]) -> Word { Word { ..words[0], text: quote(words) } }

// Returns the cell on one line, without control characters or runs of spaces.
pub fn tidy(cell: Str) -> Text { quote(split(cell)) }

// Returns the key of the word at this position, or "" if there's none.
pub fn key_at(words: [Word], at: Int) -> Str { words.get(at)?.key else "" }

pub fn Word.is_capitalized(self) -> Bool { @starts_with(c => unicode.is_upper(c)) }
pub fn Word.is_lower_case(self) -> Bool { @starts_with(c => unicode.is_lower(c)) }
pub fn Word.starts_with_letter(self) -> Bool { @starts_with(c => unicode.is_letter(c)) }
pub fn Word.is_possessive(self) -> Bool { @text.ends_with("'s") or @text.ends_with("’s") }

fn Word.starts_with(self, is_wanted: fn(Char) -> Bool) -> Bool {
  var rest: Str = @text.trim_prefix("\"").trim_prefix("“")
  rest.next_char() is some(first) and is_wanted(first)
}

const number_words: List<Text> = [
  "zero", "one", "two", "three", "four", "five", "six", "seven", "eight", "nine", "ten", "eleven",
  "twelve",
]

// Reads "2", "two", "2x" or "x2".
pub fn Word.count(self) -> Count? {
  if number_words.find(@key) is some(number) { return Count.of(number) }

  // This reads the text, since the key of "1.5" is "15".
  digits = @text.trim_suffix(".").trim_chars(ascii_set("xX")).trim_prefix("×").trim_suffix("×")
  Count.of(try digits.parse_digits(10))
}

// Whether the word is a count without an "x", so that it could be an age.
pub fn Word.is_plain_number(self) -> Bool {
  number_words.has(@key) or (@count() is not none and @key.parse_digits(10) is not none)
}

// Phrases of one or more words, each with a meaning. They're kept as a tree of numbered nodes, so
// that a search stops at the first word that no phrase continues with. The root is 0.
pub type Phrasebook<T: Copy> { children: Map<(Int, Text), Int>, meanings: Map<Int, T> }

// A meaning, and the number of words that spelled it.
pub data Match<T> { meaning: T, size: Size }

// A hyphen counts as a space, so "sea-bass" finds "sea bass".
fn Word.parts(self) -> List<Str> { @key.split('-').list() }

pub fn Phrasebook.new() -> Phrasebook<T> { Phrasebook { children: Map(), meanings: Map() } }

// Returns a phrasebook in which each of the phrases has the meaning beside them.
pub fn Phrasebook.of(entries: [(T, Str)]) -> Phrasebook<T> {
  var book = Phrasebook<T>()
  for (meaning, phrases) in entries {
    for phrase in phrases.split(',') { book.put(split(phrase), meaning) }
  }

  book
}

pub fn Phrasebook.put(edit self, phrase: [Word], take meaning: T) {
  var node = 0
  for word in phrase {
    for part in word.parts() {
      unused = @children.size + 1
      node = @children.get_or_insert((node, copy part), unused)
    }
  }

  @meanings[node] = meaning
}

// Returns the meaning of the words, if all of them together are a phrase.
pub fn Phrasebook.get(self, words: [Word]) -> T? {
  found = try @match_start(words)
  if found.size == words.size { found.meaning } else { none }
}

// Finds the longest phrase that the words begin with.
pub fn Phrasebook.match_start(self, words: [Word]) -> Match<T>? {
  var longest: Match<T>? = none, node = 0
  for at, word in words {
    for part in word.parts() { node = @children.get((node, copy part)) else return longest }
    if @meanings.get(node) is some(meaning) { longest = Match { meaning, size: at + 1 } }
  }

  longest
}

// Returns the meaning of each phrase that occurs anywhere in the words.
pub fn Phrasebook.find_all(self, words: [Word]) -> List<T> {
  var found = List<T>()
  for at in 0..words.size {
    if @match_start(words[at..]) is some(phrase) { found.push(phrase.meaning) }
  }

  found
}

// Phrases that are only looked for, and have no meanings to tell them apart.
pub type PhraseSet { book: Phrasebook<Listed> }
data Listed {}

// Returns a set of the phrases in a list that's separated by commas.
pub fn phrase_set(list: Str) -> PhraseSet { PhraseSet { book: Phrasebook.of([(Listed {}, list)]) } }

// Whether all of the words together are a phrase.
pub fn PhraseSet.has(self, words: [Word]) -> Bool { @book.get(words) is not none }

// Returns the size of the longest phrase that the words begin with.
pub fn PhraseSet.size_at_start(self, words: [Word]) -> Size? { @book.match_start(words)?.size }

pub fn PhraseSet.occurs_in(self, words: [Word]) -> Bool { not @book.find_all(words).is_empty() }

// Returns a set of the words in a list that's separated by spaces.
pub fn word_set(list: Str) -> Set<Text> { Set.of(split(list).map(word => word.key)) }
