// Decides who in a party is coming.
import ./cells { Reading }
import ./mentions { Directory, Subject }
import ./statements { Statement }
import ./verdicts { Verdict }
import ./vocabulary { Choice, Reply, Vocabulary }

// `is_unclear` says that the row contradicts itself, or counts replies without saying whose they
// are.
pub data Attendance { replies: List<Reply>, is_unclear: Bool }

pub type ReplyCell =
  | missing         // the list has no column of replies, so it's of those who are coming
  | understood      // which a blank cell is too
  | not_understood  // it may be a refusal, so an order can't stand in for it

// `reading` is what was made of the cell.
pub fn judge(
  cell: Str?,
  reading: Reading,
  vocabulary: Vocabulary,
  directory: Directory,
) -> ReplyCell {
  text = cell else return :missing
  if reading.may_miss_reply(text, vocabulary, directory) { :not_understood } else { :understood }
}

// `everyone` is the whole party.
pub fn assign(said: [Statement], everyone: Subject, cell: ReplyCell) -> Attendance {
  party_size = everyone.people.size
  var stated = said.filter_map(statement => {
    if statement.choice is not :reply(_) or statement.count is not none { return none }
    (statement.subject else everyone, statement.choice)
  })

  var is_unclear = false
  if said.any(statement => statement.choice is :reply(_) and statement.count is not none) {
    rest = reply_of_rest(said, verdicts.settle(stated, party_size))
    is_unclear = rest is none
    stated.push((everyone, :reply(rest else :unsure)))
  }

  var replies = List<Reply>()
  for person, verdict in verdicts.settle(stated, party_size) {
    if verdict is none {
      replies.push(match cell {
        :missing => :yes
        :understood if has_ordered(said, person) => :yes
        :understood | :not_understood => :unsure
      })
    } else if verdict?.choice is some(:reply(reply)) {
      replies.push(reply)
    } else {
      replies.push(:unsure)
      is_unclear = true
    }
  }

  Attendance { replies, is_unclear }
}

// Returns the one reply that makes counts such as "3 attending" come out right, if it's given to
// everyone who has none of their own.
fn reply_of_rest(said: [Statement], settled: [Verdict?]) -> Reply? {
  Reply.all.first_where(rest => Reply.all.all(reply => {
    counts = said
      .filter(statement => statement.choice == :reply(reply))
      .filter_map(statement => statement.count)
    counts.is_empty()
      or counts.sum(count => Int(count))
        == settled.count(verdict => own_reply(verdict, rest) == reply)
  }))
}

fn own_reply(verdict: Verdict?, otherwise: Reply) -> Reply {
  found = verdict else return otherwise
  if found.reach == :everyone { return otherwise }
  if found.choice is some(:reply(reply)) { reply } else { :unsure }
}

// An order with no name on it speaks for the whole party, unless the row says who has accepted.
fn has_ordered(said: [Statement], person: Size) -> Bool {
  names_who_accepts = said.any(statement => statement.choice == :reply(:yes))
  said.any(statement => {
    if statement.choice is not :dish(_) or statement.count == 0 { return false }
    if statement.subject is some(subject) {
      subject.people.has(person)
    } else {
      not names_who_accepts
    }
  })
}
