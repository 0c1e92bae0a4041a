// Cuts the cell of names into segments, each of which is one name or one group.
import ./groups
import ./titles { Titles }
import ./words { Count, Word }

// What comes between a segment and the one before it.
pub type Link =
  | and_also    // a comma, "and" or "plus", across which a surname may be shared
  | apart       // a new line, a semicolon or "with"
  | introduces  // a colon or a dash

// Whatever was in brackets. `follows` is the position in its segment of the word straight before
// it.
pub data Aside { words: List<Word>, follows: Int? }

pub fn Aside.number(self) -> Count? {
  if @words is [word] { word.count() } else { none }
}

// `mark` is the key of the word that made the link.
pub data Segment { link: Link, mark: Text = "", words: List<Word> = [], asides: List<Aside> = [] }

table link_for(key: Str) -> Link? {
  "," or "and" or "plus" or "/" => :and_also
  ";" or "with"                 => :apart
  ":" or "-"                    => :introduces
  else                          => none
}

pub fn split(cell: [Word], titles: Titles) -> List<Segment> {
  var segments = List<Segment>(), current = Segment { link: :apart }, at = 0
  while at < cell.size {
    word = cell[at]
    at += 1
    if word.key == "(" {
      size = cell[at..].find_where(each => each.key == ")") else cell.size - at
      follows_word = not current.words.is_empty() and cell[at - 2].key != ")"
      follows: Int? = if follows_word { current.words.size - 1 } else { none }
      inside = cell[at..at + size]
      if added_group(inside, current, is_first: segments.is_empty()) is some(group) {
        segments.push(replace(edit current, Segment { link: :and_also, words: group }))
      } else if size > 0 {
        current.asides.push(Aside { words: inside, follows })
      }

      at += size + 1
    } else if word.key == "," and titles.match_start(cell[at..])?.meaning.kind == :suffix {
      continue  // "John Smith, Jr." is one name.
    } else if link_for(word.key) is some(link) {
      if not current.is_empty() {
        segments.push(replace(edit current, Segment { link, mark: word.key }))
      }
    } else if word.key == "plus-one" and not current.is_empty() {
      segments.push(replace(edit current, Segment { link: :and_also, words: [word] }))
    } else {
      current.words.push(word)
    }
  }

  if not current.is_empty() { segments.push(current) }
  if find_members(segments, titles) is some(first) { segments[first].link = :introduces }
  segments
}

// Returns the position of Mia in "and their two kids, Mia and Leo", where the comma does what a
// colon would. The cell has to end in first names alone, and in as many as the group has.
fn find_members(segments: [Segment], titles: Titles) -> Int? {
  at = try segments.find_last_where(segment => groups.read(segment.words) is not none)
  group = try groups.read(segments[at].words)
  members = segments[at + 1..]

  // Tom is as likely another guest in "Sue Hill +1, Tom", but not in "and her husband, Tom".
  is_someones = segments[at].words[0].key is "his" | "her" | "their"
  are_members = (group.role.is_young or (group.role == :companion and is_someones))
    and group.size == segments[at].words.size
    and segments[at].mark is "and" | "plus" | "with"
    and members.first()?.mark == ","
    and (if group.count is some(count) { members.size == count } else { members.size > 1 })
    and members.all(member => member.words.size == 1 and titles.get(member.words) is none)
  if are_members { at + 1 } else { none }
}

// Returns the group in the brackets of "Sue Hill (and 2 kids)". After any name but the first,
// "(+1)" may as well describe that person.
fn added_group(inside: [Word], host: Segment, is_first: Bool) -> [Word]? {
  if host.words.is_empty() or groups.read(host.words) is not none { return none }
  rest = match words.key_at(inside, 0) {
    "and" | "plus" | "with" => inside[1..]
    "plus-one" => inside
    else => return none
  }

  group = try groups.read(rest)
  may_be_host = not is_first and group.count == 1 and inside[0].key.starts_with("plus")
  if group.size == rest.size and not may_be_host { rest } else { none }
}

fn Segment.is_empty(self) -> Bool { @words.is_empty() and @asides.is_empty() }
