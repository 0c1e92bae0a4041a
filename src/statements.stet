// Reads replies and orders, such as "two fish", "beef for Luis" or "Ana can't come".
import ./diet
import ./mentions { Directory, Subject }
import ./vocabulary { Choice, Kind }
import ./words { Count, Phrasebook, Word }

// `count` is none if there's a subject. `is_by_diet` says that it orders as "Ana vegetarian" does.
pub data Statement {
  choice: Choice,
  subject: Subject? = none,
  count: Count? = none,
  is_by_diet: Bool = false,
}

// Whether it says neither who nor how many.
pub fn Statement.is_bare(self) -> Bool { @subject is none and @count is none }

// Whether it's an order with no name on it, and no count that rules these people out.
fn Statement.could_be_for(self, subject: Subject) -> Bool {
  @choice is :dish(_) and @subject is none and (@count is none or @count == subject.people.size)
}

// Whether its subject is this person, or a group that they're in.
pub spec fn Statement.is_about(self, person: Int) -> Bool {
  @subject is some(subject) and any each in subject.people { each == person }
}

pub spec fn Statement.names(self, person: Int) -> Bool {
  @is_about(person) and @subject?.reach == :named
}

// `size` is the number of words that the statements took up.
pub data Run { statements: List<Statement>, size: Size }

// Reads as many statements as the words begin with, as in "Ana fish and Luis beef".
pub fn read(phrase: [Word], choices: Phrasebook<Choice>, directory: Directory) -> Run {
  var run = Run { statements: [], size: 0 }
  loop {
    is_first = run.statements.is_empty()
    has_link = not is_first and words.key_at(phrase, run.size) is "and" | "plus"
    var cursor = Cursor { phrase, at: if has_link { run.size + 1 } else { run.size } }
    statement = cursor.read_statement(choices, directory) else return run

    // Otherwise "no fish" and "no fish for Ana" would each be a refusal and an order.
    if statement.is_bare() and not is_first and not has_link { return run }
    if rules_out_dish(phrase, run.size, choices) and statement.choice is :dish(_) { return run }

    // The Ana in "fish Ana beef Luis" may go with either dish.
    if not has_link
        and statement.choice is :dish(_)
        and run.statements.last() is some(last)
        and directory.read(phrase[run.size..]) is some(mention)
        and last.could_be_for(mention.subject) {
      return Run { statements: [], size: 0 }
    }

    is_by_diet = statement.choice is :dish(_) and diet.is_dietary(phrase[run.size..cursor.at])
    run.statements.push(Statement { ..statement, is_by_diet })
    run.size = cursor.at
  }
}

// Returns the clause's statements, unless the words after them could change what they mean.
pub fn understand(
  phrase: [Word],
  kind: Kind,
  choices: Phrasebook<Choice>,
  directory: Directory,
) -> Run? {
  if kind == :replies and short_reply(phrase, directory) is some(found) {
    return Run { statements: found, size: phrase.size }
  }

  run = read(phrase, choices, directory)
  last = try run.statements.last()
  rest = phrase[run.size..]
  if rest.is_empty() { return run }

  has_mark = rest[0].key is "(" | "-" | ":"
  is_safe = match last.choice {
    :reply(:no) => has_mark
    :reply(:yes) if has_mark => not is_refusal_for_all(rest[1..], directory)
    :reply(_) => has_mark or starts_request(rest)
    else => starts_request(rest) or (not last.is_bare() and directory.starts_mention(rest))
  }

  if is_safe { run } else { none }
}

// Whether the words only take back the yes before them, as in "yes (both cancelled)".
fn is_refusal_for_all(phrase: [Word], directory: Directory) -> Bool {
  rest = phrase.filter(word => word.key != ")")
  mention = directory.read(rest) else return vocabulary.is_refusal(rest)
  mention.subject.reach == :everyone and vocabulary.is_refusal(rest[mention.size..])
}

// Reads "2", "just Ana" or "Ana only".
fn short_reply(phrase: [Word], directory: Directory) -> List<Statement>? {
  if phrase is [word] and word.count() is some(count) {
    return [Statement { choice: :reply(:yes), count }]
  }

  names = if phrase[0].key is "only" | "just" {
    phrase[1..]
  } else if phrase[phrase.size - 1].key == "only" {
    phrase[..phrase.size - 1]
  } else {
    return none
  }

  mention = try directory.read(names)
  if mention.size < names.size { return none }

  // As a group, the others outrank a plain "yes" in the same cell.
  others = directory.everyone().people.filter(person => not mention.subject.people.has(person))
  [
    Statement { choice: :reply(:yes), subject: mention.subject },
    Statement { choice: :reply(:no), subject: Subject { people: others, reach: :group } },
  ]
}

// Whether these words after a dish ask for something with it, as "no sauce" and "(nut allergy)" do.
fn starts_request(rest: [Word]) -> Bool {
  request = if rest[0].key is "(" | "-" | "but" { rest[1..] } else { rest }
  first = request.first() else return false

  // "Fish - no thanks" turns the dish itself down.
  if first.key == "no" and words.key_at(request, 1) is ")" | "thanks" | "thank" | "way" {
    return false
  }

  diet.starts_request(request)
    or first.key is "with" | "rare" | "medium" | "well" | "well-done" | "medium-rare"
    or (rest[0].key == "(" and diet.is_avoided_food(first))
}

// Whether the words at this position are the "fish" of "no fish".
fn rules_out_dish(phrase: [Word], at: Size, choices: Phrasebook<Choice>) -> Bool {
  words.key_at(phrase, at - 1) is "no" | "cant" | "cannot"
    and choices.match_start(phrase[at..])?.meaning is some(:dish(_))
}

type Cursor { phrase: [Word], at: Size }

const linking_words = words.word_set(
  ": - ( , is are will would be like have has having want wants gets the a an both all each"
)

const trailing_words = words.word_set("meal meals dish dishes option options dinner please")

fn Cursor.rest(self) -> [Word] { @phrase[@at..] }
fn Cursor.key(self) -> Str { words.key_at(@phrase, @at) }

fn Cursor.skip(edit self, key: Str) -> Bool {
  if @key() != key { return false }
  @at += 1
  true
}

fn Cursor.read_statement(
  edit self,
  choices: Phrasebook<Choice>,
  directory: Directory,
) -> Statement? {
  start = @at
  if @read_with_subject(choices, directory) is some(statement) { return statement }
  @at = start
  @read_without_subject(choices, directory)
}

// Reads "Ana will have the fish" or "Luis (beef)".
fn Cursor.read_with_subject(
  edit self,
  choices: Phrasebook<Choice>,
  directory: Directory,
) -> Statement? {
  mention = try directory.read(@rest())
  @at += mention.size
  is_in_brackets = @key() == "("
  while linking_words.has(@key()) and not @is_at_choice(choices) { @at += 1 }
  if @read_count() is some(count) and count != mention.subject.people.size { return none }
  choice = try @read_choice(choices)
  _ = @skip("each")
  if is_in_brackets { _ = @skip(")") }
  Statement { choice, subject: mention.subject }
}

// A dash alone is a reply, but after a name it only leads to one.
fn Cursor.is_at_choice(self, choices: Phrasebook<Choice>) -> Bool {
  @key() != "-" and choices.match_start(@rest()) is not none
}

// Reads "2 fish", "fish x2", "fish each" or "fish for Ana".
fn Cursor.read_without_subject(
  edit self,
  choices: Phrasebook<Choice>,
  directory: Directory,
) -> Statement? {
  var count: Count? = if @skip("a") or @skip("an") { 1 } else { @read_count() }
  if count is not none and @skip("of") { _ = try @read_count() }  // "2 of 4 attending"

  // "Kids" may be a name for a dish, but not in "kids no nuts".
  may_be_people = count is none and directory.starts_mention(@rest())
  start = @at
  choice = try @read_choice(choices)
  if may_be_people and @at == start + 1 and @at < @phrase.size { return none }

  if @skip("each") {
    return if (count else 1) == 1 {
      Statement { choice, subject: directory.everyone() }
    } else {
      none
    }
  }

  if count is none { count = @read_after(cursor => cursor.read_count()) }
  adds_guest = words.key_at(@phrase, if @key() is "(" | "-" { @at + 1 } else { @at }) == "plus"
  subject = @read_after(cursor => cursor.read_trailing_subject(directory))
    else return Statement { choice, count }

  // "Yes +1" accepts for a companion as well, and not instead.
  if adds_guest and choice == :reply(:yes) and count is none { return Statement { choice } }
  if count is some(number) and number != subject.people.size { return none }
  Statement { choice, subject }
}

// Reads something that may follow "for" or a mark, or stays put if it isn't there.
fn Cursor.read_after<T: Owned>(edit self, read: fn(edit Cursor) -> T?) -> T? {
  var ahead = copy self
  is_in_brackets = ahead.skip("(")
  _ = is_in_brackets or ahead.skip("for") or ahead.skip(":") or ahead.skip("-")
  found = try read(edit ahead)
  if is_in_brackets and not ahead.skip(")") { return none }
  @at = ahead.at
  found
}

// Without "for", a name has to come last, or it may start the next statement.
fn Cursor.read_trailing_subject(edit self, directory: Directory) -> Subject? {
  follows_for = words.key_at(@phrase, @at - 1) == "for"
  mention = try directory.read(@rest())
  @at += mention.size
  if follows_for or @key() is "" | ")" { mention.subject } else { none }
}

fn Cursor.read_count(edit self) -> Count? {
  start = if @key() is "x" | "×" { @at + 1 } else { @at }
  count = try @phrase.get(start)?.count()
  @at = start + 1
  _ = @skip("x") or @skip("×")
  count
}

fn Cursor.read_choice(edit self, choices: Phrasebook<Choice>) -> Choice? {
  found = try choices.match_start(@rest())
  @at += found.size
  while trailing_words.has(@key()) { @at += 1 }
  found.meaning
}
