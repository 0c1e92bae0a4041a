// Reads a cell of replies or meals. Each clause is either understood in full or kept as a note,
// since "fish" may be an order or an allergy.
import ./clauses { Span }
import ./diet
import ./mentions { Directory, Subject }
import ./notes { Draft, Note }
import ./owners
import ./special/colon { words_of }
import ./special/forms
import ./statements { Run, Statement }
import ./vocabulary { Choice, Kind, Vocabulary, is_courtesy }
import ./words { Phrasebook, Word }

pub data Reading { statements: List<Statement>, notes: List<Note> }

// `is_in_note` says that the last clause ended in a note, which the next may continue.
type Reader {
  cell: [Word],
  kind: Kind,
  choices: read Phrasebook<Choice>,
  directory: read Directory,
  statements: List<Statement> = [],
  drafts: List<Draft> = [],
  is_in_note: Bool = false,
}

// Whether all of the clause was understood, as a courtesy or as some of these statements.
pub spec fn is_stated(
  phrase: [Word],
  said: [Statement],
  kind: Kind,
  choices: Phrasebook<Choice>,
  directory: Directory,
) -> Bool {
  is_courtesy(phrase)
    or (statements.understand(phrase, kind, choices, directory) is some(run)
      and run.size >= phrase.size
      and not diet.is_dietary(phrase)
      and every statement in run.statements { said.has(statement) })
}

pub spec fn is_noted(phrase: [Word], found: [Note]) -> Bool {
  any note in found {
    every word in phrase { note.text.contains(word.text) }
  }
}

spec fn Reader.has_dealt_with(self, clause: Span) -> Bool {
  is_stated(clause.of(@cell), @statements, @kind, @choices, @directory) or any draft in @drafts {
    draft.span.start <= clause.start and clause.end <= draft.span.end
  }
}

spec fn Reader.ends_by(self, end: Int) -> Bool {
  every draft in @drafts { draft.span.start <= draft.span.end <= end }
}

pub fn read(text: Str, kind: Kind, vocabulary: Vocabulary, directory: Directory) -> Reading {
  // A cell that's only a reply with a label or a 0 is that reply. In any other, each clause ends as
  // a note, unless it's a courtesy or ends as statements with nothing dietary.
  spec known = vocabulary.choices_for(kind)
  spec written = forms.read(text, kind, known, directory)
  spec all = written.words
  claim if written.form.sole_reply() is some(reply) {
    result.statements is [only] and only == Statement { choice: :reply(reply) }
  } else {
    every clause in clauses.split(all, directory) {
      is_stated(clause.of(all), result.statements, kind, known, directory)
        or is_noted(clause.of(all), result.notes)
    }
  }

  choices = vocabulary.choices_for(kind)
  forms.Cell { words: cell, form } = forms.read(text, kind, choices, directory)
  if form.sole_reply() is some(reply) {
    return Reading { statements: [Statement { choice: :reply(reply) }], notes: [] }
  }

  var reader = Reader { cell, kind, choices, directory }
  spans = clauses.split(cell, directory)
  var at = 0
  while at < spans.size {
    invariant identical(reader.cell, cell)
      and reader.kind == kind
      and identical(reader.choices, choices)
      and identical(reader.directory, directory)
    invariant reader.ends_by(if at == 0 { 0 } else { spans[at - 1].end })
    invariant every done in 0..at { reader.has_dealt_with(spans[done]) }

    at += reader.add(spans[at..])
  }

  spec stated = reader.statements
  drafts = take reader.drafts
  var reading = Reading { statements: reader.statements, notes: [] }
  for done, draft in drafts {
    invariant every statement in stated { reading.statements.has(statement) }
    invariant reading.notes.size == done
    invariant every earlier in 0..done {
      every word in drafts[earlier].span.of(cell) {
        reading.notes[earlier].text.contains(word.text)
      }
    }

    request = cell[draft.request_start..draft.span.end]
    is_beside_order = kind == :meals and draft.request_start > draft.span.start
    is_unread = not (request.is_empty() or is_beside_order or diet.is_surely_dietary(request))
    reading.notes.push(Note { ..draft.note(cell), is_unread })
    if kind == :replies and is_unread { reading.statements.append(doubted(request, directory)) }
  }

  reading
}

// Whether the cell of replies that gave this reading may hold a reply that it missed.
pub fn Reading.may_miss_reply(
  self,
  text: Str,
  vocabulary: Vocabulary,
  directory: Directory,
) -> Bool {
  // "Sorry" is only a courtesy if there's something beside it to be sorry for.
  cell = words_of(text)
  if cell.any(word => word.key == "sorry")
      and @statements.is_empty()
      and not cell.any(word => diet.is_dietary_word_but_no_excuse(word)) {
    return true
  }

  @notes.any(note => note.needs_explaining(vocabulary) or not is_only_dietary(note, directory))
}

// No list of refusals is complete, so every word has to be known to be something else. "Ana no
// nuts, away" is kept as one note, but only a part of it is dietary.
fn is_only_dietary(note: Note, directory: Directory) -> Bool {
  clauses.fragments(words_of(note.request), directory).all(part => {
    if directory.read(part)?.size == part.size or is_courtesy(part) { return true }
    part.any(word => diet.is_dietary_word_or_hint(word)) and has_only_plain_words(part, directory)
  })
}

fn has_only_plain_words(phrase: [Word], directory: Directory) -> Bool {
  var at = 0
  while at < phrase.size {
    if directory.read(phrase[at..]) is some(mention) {
      at += mention.size
    } else if diet.is_plain_at(phrase, at) {
      at += 1
    } else {
      return false
    }
  }

  true
}

// Reads the first of the clauses, and returns how many it used.
fn Reader.add(edit self, spans: [Span]) -> Int {
  proved require clauses.are_in_order(spans, @cell.size)
  proved require spans.size > 0 and @ends_by(spans[0].start)

  claim 1 <= result <= spans.size
  claim @ends_by(spans[result - 1].end)
  claim every done in 0..result { @has_dealt_with(spans[done]) }
  claim every statement in old @statements { @statements.has(statement) }
  claim every earlier in old @drafts {
    any draft in @drafts {
      draft.span.start == earlier.span.start and earlier.span.end <= draft.span.end
    }
  }

  span = spans[0]
  phrase = span.of(@cell)
  if is_courtesy(phrase) { return 1 }

  run = statements.understand(phrase, @kind, @choices, @directory)
  if run is none and @end_list(span) { return 1 }

  is_uncounted_dish = run is some(found)
    and found.statements[0].choice is :dish(_)
    and found.statements[0].count is none

  // The fish may be something to avoid in "Ana no nuts, fish" and in "no nuts, fish for Ana".
  follows_ownerless_note = @drafts.last() is some(draft) and draft.owners == :not_stated
  may_continue_note = run is none
    or (is_uncounted_dish and (run?.statements[0].subject is none or follows_ownerless_note))
  if @is_in_note
      and may_continue_note
      and edit @drafts.last() is some(last)
      and last.absorb(@cell, span, @directory) {
    return 1
  }

  if is_uncounted_dish and @allergy_list_size(spans) is some(size) {
    @add_note(Span { start: span.start, end: spans[size - 1].end })
    return size
  }

  if run is some(found) { @add_run(span, found) } else { @add_note(span) }
  1
}

// Adds the clause to the last note if it may end that note's list of names. Returns whether it did.
fn Reader.end_list(edit self, span: Span) -> Bool {
  edit last = @drafts.last() else return false
  request = @cell[last.request_start..last.span.end]
  if not last.end_list(@cell, span, @directory) { return false }
  @is_in_note = true

  // The allergy in "no nuts for Ana, Luis (sadly not)" mustn't hide the doubt about Luis.
  if @kind == :replies {
    @statements.append(doubted(request, @directory) + doubted(span.of(@cell), @directory))
  }

  true
}

// If the clauses begin with a list such as "fish, egg and nut allergies", returns its length.
fn Reader.allergy_list_size(self, spans: [Span]) -> Int? {
  for at in 1..spans.size {
    phrase = spans[at].of(@cell)
    end = diet.find_list_end(phrase)
    if end is none and diet.is_avoided_food_list(phrase) { continue }
    causes = phrase[..try end]
    is_someone_elses = @directory.starts_mention(phrase) or phrase[0].count() is not none
    return if is_someone_elses or diet.is_dietary(causes) { none } else { at + 1 }
  }

  none
}

fn Reader.add_note(edit self, span: Span) {
  @drafts.push(Draft(@cell, span, @directory))
  @is_in_note = true
}

// The clause is a note too if more words follow, or if it orders by diet, as "Ana vegetarian" does.
fn Reader.add_run(edit self, span: Span, run: Run) {
  @statements.extend(run.statements)
  request_start = span.start + run.size
  @is_in_note = request_start < span.end
  if not @is_in_note and not diet.is_dietary(span.of(@cell)) { return }
  @drafts.push(Draft {
    span,
    request_start,
    owners: owners.find(@cell[request_start..span.end], :after_choices(run.statements), @directory),
    diet_orders: run.statements.filter(statement => statement.is_by_diet),
  })
}

// After "yes, except Luis", Luis can't be counted as coming.
fn doubted(unread: [Word], directory: Directory) -> List<Statement> {
  var found = List<Statement>()
  is_negative = unread.any(word => negatives.has(word.key)) or vocabulary.has_cancellation(unread)
  if not is_negative or diet.is_surely_dietary(unread) { return found }
  for at in 0..unread.size {
    if directory.read(unread[at..]) is some(mention) and mention.subject.reach != :everyone {
      subject = Subject { people: mention.subject.people, reach: :group }
      found.push(Statement { choice: :reply(:unsure), subject })
    }
  }

  found
}

const negatives = words.word_set("no not except but without cant cannot wont isnt arent unable")
