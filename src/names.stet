// Works out each person's name from those written side by side, as in "Ana and Luis Ortega".
import ./titles { Kind, Title, Titles }
import ./words { Word }

// A part that the list doesn't give is empty.
pub data Name { title: Text = "", given: Text = "", surname: Text = "", suffix: Text = "" }

pub fn Name.printed(self) -> Text {
  [@title, @given, @surname, @suffix].filter(part => part != "").join(" ")
}

// A name as it was written, before anything is shared.
pub data Written { titles: List<Title>, words: List<Word>, suffixes: List<Text> }

// Separates the titles before and after a name.
pub fn read(phrase: [Word], titles: Titles) -> Written {
  var written = Written { titles: [], words: [], suffixes: [] }, at = 0
  while at < phrase.size {
    is_at_start = written.words.is_empty()
    if titles.match_start(phrase[at..]) is some(found)
        and is_at_start == (found.meaning.kind != :suffix) {
      if is_at_start {
        written.titles.push(found.meaning)
      } else {
        written.suffixes.push(found.meaning.printed)
      }

      at += found.size
    } else {
      written.words.push(phrase[at])
      at += 1
    }
  }

  written
}

pub fn Written.has_title(self, kind: Kind) -> Bool { @titles.any(title => title.kind == kind) }
fn Written.has_plural_title(self) -> Bool { @titles.any(title => title.is_plural) }

// Reads "Drs Hill" as "Dr Hill", or returns none if it isn't a plural title and a surname.
pub fn Written.as_one_of_pair(self) -> Written? {
  one = Written { ..self, titles: @titles.map(title => Title { ..title, is_plural: false }) }
  if @has_plural_title() and one.surname_start() == 0 { one } else { none }
}

const particles = words.word_set(
  "al bin bint da das de degli dei del della den der di do dos du el la las le los st ten ter van von y"
)

// Whether this is a small word of a surname, as in "de la Cruz".
pub fn is_particle(word: Word) -> Bool { particles.has(word.key) }

// Returns the position at which the surname starts, which is the end if there is no surname.
pub fn Written.surname_start(self) -> Int {
  if @words.size == 0 { return 0 }
  wants_surname =
    @titles.last() is some(title) and title.kind is :formal | :wife and not title.is_plural
  if @words.size == 1 {
    return if wants_surname { 0 } else { 1 }
  }

  // At the start, "Van" and "Al" may be first names.
  if is_particle(@words[0]) and (wants_surname or @words[0].is_lower_case()) { return 0 }
  particle = @words[1..].find_where(word => is_particle(word)) else return @words.size - 1
  if @words[particle + 1].key == "y" and particle > 0 { particle } else { particle + 1 }
}

pub fn Written.name(self) -> Name {
  start = @surname_start()
  Name {
    title: @titles.map(title => title.printed).join(" "),
    given: words.quote(@words[..start]),
    surname: without_period(words.quote(@words[start..])),
    suffix: @suffixes.join(" "),
  }
}

// Drops a period that ends the sentence, but not an initial's.
fn without_period(surname: Str) -> Text {
  if surname.char_count() > 2 { surname.trim_suffix(".") } else { surname }
}

// In "Luis Ortega Ruiz", Ortega may be a middle name or half of the surname.
fn Written.has_unclear_surname(self) -> Bool {
  @words.size > 2 and @surname_start() == @words.size - 1 and @words[@words.size - 2].key.size > 1
}

// `is_guess` says that the list could be read another way, so the couple should confirm the name.
pub data Resolved { name: Name, is_guess: Bool = false }

// Returns the names in a run such as "Ana, Luis and Mia Ortega". A surname is only ever shared with
// those who come before it.
pub fn resolve(run: [Written]) -> List<Resolved> {
  var written = copy run
  if run is [first, second, ..] and first.has_plural_title() and second.titles.is_empty() {
    written[1].titles = first.titles  // Both are doctors in "Drs Ana and Luis Ortega".
  }

  var resolved = written.map(each => Resolved { name: each.name() })
  for at in reverse 1..written.size {
    resolved.edit_two(at - 1, at, (edit first, edit second) => {
      share(written[at - 1], written[at], edit first, edit second)
    })
  }

  resolved
}

fn share(written: Written, next: Written, edit first: Resolved, edit second: Resolved) {
  surname = second.name.surname
  if surname == "" { return }

  if written.words.is_empty() {
    // "Grandma and Luis Ortega" doesn't say that she's an Ortega.
    if next.titles.is_empty() { return }
    first.name.surname = surname
    if next.has_title(:wife) and not written.has_title(:wife) and second.name.given != "" {
      // "Mr and Mrs John Smith" gives only his first name.
      first.name.given = replace(edit second.name.given, "")
      first.name.suffix = replace(edit second.name.suffix, "")
      first.is_guess = true
    }
  } else if first.name.surname == "" {
    first.name.surname = surname
    first.is_guess = second.is_guess or second.name.given == "" or next.has_unclear_surname()
  } else if written.words.size == 1 and second.name.given != "" {
    // The John in "Mr John and Mrs Jane Smith" is likely a first name, but the Lee in
    // "Mr Lee and Ms Jane Smith" may be either.
    first.is_guess = true
    if next.has_title(:wife) and not written.has_title(:wife) {
      first.name.given = replace(edit first.name.surname, surname)
    }
  }
}
