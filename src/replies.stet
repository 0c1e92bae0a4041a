// Decides who in a party is coming.
import ./cells { Reading }
import ./guests { Guest }
import ./mentions { Directory, Subject }
import ./statements { Statement }
import ./verdicts { Verdict }
import ./vocabulary { Choice, Reply, Vocabulary }

// `is_unclear` says that the row contradicts itself, or counts replies without saying whose they
// are.
pub data Attendance { replies: List<Reply>, is_unclear: Bool }

pub type ReplyCell =
  | missing         // the list has no column of replies, so it's of those who are coming
  | understood      // which a blank cell is too
  | not_understood  // it may be a refusal, so an order can't stand in for it

// `reading` is what was made of the cell.
pub fn judge(
  cell: Str?,
  reading: Reading,
  vocabulary: Vocabulary,
  directory: Directory,
) -> ReplyCell {
  text = cell else return :missing
  if reading.may_miss_reply(text, vocabulary, directory) { :not_understood } else { :understood }
}

// Two guests are enough for "we" and "both" to mean someone.
const any_couple = Directory(List.filled(2, Guest { name: none, role: :adult }), ["1st", "2nd"])

// Whether the cell would decline for any party, and say nothing else, if it were their reply.
pub fn is_only_refusal(cell: Str) -> Bool {
  reading = cells.read(cell, :replies, vocabulary.without_menu, any_couple)
  not reading.statements.is_empty()
    and reading.statements.all(said => said.choice == :reply(:no) and said.count is none)
    and reading.notes.all(note => note.request == "")
}

pub spec fn may_accept(said: [Statement], person: Int) -> Bool {
  any statement in said {
    statement.choice is :reply(reply)
      and (statement.count is not none
        or (reply == :yes and (statement.subject is none or statement.is_about(person))))
  }
}

pub spec fn is_own_reply(said: [Statement], reply: Reply, person: Int) -> Bool {
  (any statement in said {
    statement.names(person) and statement.count is none and statement.choice == :reply(reply)
  })
    and every statement in said {
      if statement.names(person) and statement.choice is :reply(other) { other == reply }
    }
}

// Whether a refusal takes in this person, as "no" and "kids can't come" may. A count does if it
// leaves nobody, as "0 attending" does.
pub spec fn is_refused_for(said: [Statement], person: Int, party_size: Int) -> Bool {
  any statement in said {
    if statement.count is some(count) {
      (statement.choice == :reply(:yes) and count == 0)
        or (statement.choice == :reply(:no) and count >= party_size)
    } else {
      statement.choice == :reply(:no) and (statement.subject is none or statement.is_about(person))
    }
  }
}

pub spec fn is_refused_for_all(said: [Statement], party_size: Int) -> Bool {
  every person in 0..party_size { is_refused_for(said, person, party_size) }
}

// `in_reply` is what the cell of replies says, and `said` is that and what the cell of meals says.
// `everyone` is the whole party. The cell of meals may add to the reply, but can't overrule it.
pub fn decide(
  in_reply: [Statement],
  said: [Statement],
  everyone: Subject,
  cell: ReplyCell,
) -> Attendance {
  // Someone's reply is what both cells come to, unless it's a yes that's held back.
  claim result.replies.size == everyone.people.size
  claim every person, reply in assign(said, everyone, cell).replies {
    result.replies[person] == reply or (reply == :yes and result.replies[person] == :unsure)
  }

  // If the reply wasn't understood, it takes a yes in that cell to attend.
  claim every person, reply in assign(in_reply, everyone, cell).replies {
    if cell == :not_understood and result.replies[person] == :yes {
      reply == :yes and may_accept(in_reply, person)
    }
  }

  // A party that has refused as a whole is never all attending.
  claim if not everyone.people.is_empty() and is_refused_for_all(said, everyone.people.size) {
    any at in 0..everyone.people.size { result.replies[at] != :yes }
  }

  // This is what the reply would give with no cell of meals. It's corrected first, so that a yes
  // which it contradicts can't vouch for anyone below.
  var by_reply = assign(in_reply, everyone, cell)
  by_reply.heed_refusal(in_reply)

  // A yes by name in the cell of replies stands, unless it goes against a refusal for everyone.
  prove every at in 0..everyone.people.size {
    if everyone.reach == :everyone and is_own_reply(in_reply, :yes, at) {
      by_reply.replies[at] == :yes or assign(in_reply, everyone, cell).defies_refusal(in_reply)
    }
  }

  // This comes before `limit_to`, which would hold back the same people without passing on that
  // the reply contradicts itself.
  var attendance = assign(said, everyone, cell)
  attendance.keep_refusals(by_reply, in_reply)

  // The "confirmed" in "2 fish, confirmed" may be older than a refusal that we couldn't read.
  if cell == :not_understood { attendance.limit_to(by_reply) }

  // This comes last, since it holds back everyone, and is only needed if they're all still
  // attending. Any earlier, "Tom confirmed" among the meals would unseat Sue after "no, Sue only".
  attendance.heed_refusal(said)
  attendance
}

// Gives each person the reply that the statements come to, whichever cell they're from.
pub fn assign(said: [Statement], everyone: Subject, cell: ReplyCell) -> Attendance {
  claim result.replies.size == everyone.people.size

  // If the reply wasn't understood, who attends is settled without looking at any order.
  claim if cell == :not_understood {
    every person, reply in result.replies {
      (reply == :yes)
        == (settle(only_replies(said), everyone).verdicts[person]?.choice == :reply(:yes))
    }
  }

  // So it takes a "yes" or a count of replies to make someone attending.
  claim if cell == :not_understood {
    every person, reply in result.replies {
      if reply == :yes { may_accept(said, person) }
    }
  }

  // It takes one to outrank a refusal, too.
  claim every person, reply in result.replies {
    if reply == :yes
        and everyone.people[person] == person
        and is_refused_for(said, person, everyone.people.size) {
      may_accept(said, person)
    }
  }

  // Whatever was ordered, someone whose only reply by name is "no" isn't attending, and someone
  // whose only one is "yes" is.
  claim every person, reply in result.replies {
    every own: Reply {
      if everyone.reach == :everyone and is_own_reply(said, own, person) { reply == own }
    }
  }

  answers = settle(only_replies(said), everyone)
  var replies = List<Reply>(), is_unclear = answers.is_unclear
  for person, verdict in answers.verdicts {
    if verdict is none {
      replies.push(match cell {
        :missing => :yes
        :understood if has_ordered(said, person) => :yes
        :understood | :not_understood => :unsure
      })
    } else if verdict?.choice is some(:reply(reply)) {
      replies.push(reply)
    } else {
      replies.push(:unsure)
      is_unclear = true
    }
  }

  Attendance { replies, is_unclear }
}

// Leaves anyone awaiting a reply who isn't attending by the other account too.
fn Attendance.limit_to(edit self, other: Attendance) {
  require other.replies.size == @replies.size
  claim @replies.size == (old @replies).size
  claim every person, reply in old @replies {
    @replies[person]
      == if reply == :yes and other.replies[person] != :yes { :unsure } else { reply }
  }

  for person, reply in other.replies {
    if @replies[person] == :yes and reply != :yes { @replies[person] = :unsure }
  }
}

// Leaves anyone awaiting a reply whom only the cell of meals has seated, against a refusal.
// `by_reply` is what came of the statements `in_reply`, which are those in the cell of replies.
fn Attendance.keep_refusals(edit self, by_reply: Attendance, in_reply: [Statement]) {
  require by_reply.replies.size == @replies.size
  claim @replies.size == (old @replies).size
  claim every person, reply in old @replies {
    @replies[person]
      == if reply == :yes
          and by_reply.replies[person] != :yes
          and (by_reply.replies[person] == :no or is_refused_for(in_reply, person, @replies.size)) {
            :unsure
          } else {
            reply
          }
  }

  for person, reply in by_reply.replies {
    if @replies[person] != :yes or reply == :yes { continue }
    if reply == :no or has_refusal(in_reply, person, @replies.size) {
      @replies[person] = :unsure
      if by_reply.is_unclear { @is_unclear = true }
    }
  }
}

// Whether everyone is attending, although the party has refused as a whole.
pub spec fn Attendance.defies_refusal(self, said: [Statement]) -> Bool {
  (every reply in @replies { reply == :yes }) and is_refused_for_all(said, @replies.size)
}

// Names outrank "cancelled" in "Sue and Tom yes, cancelled", but that would leave it refusing for
// nobody. So it's a contradiction, as "yes, cancelled" is.
fn Attendance.heed_refusal(edit self, said: [Statement]) {
  claim @replies.size == (old @replies).size
  claim every person, reply in old @replies {
    @replies[person] == if (old self).defies_refusal(said) { :unsure } else { reply }
  }

  for person, reply in @replies {
    if reply != :yes or not has_refusal(said, person, @replies.size) { return }
  }

  @replies = @replies.map(_ => Reply.unsure)
  if not @replies.is_empty() { @is_unclear = true }
}

fn has_refusal(said: [Statement], person: Size, party_size: Size) -> Bool {
  claim result == is_refused_for(said, person, party_size)

  said.any(statement => match (statement.choice, statement.count) {
    (:reply(:yes), some(count)) => count == 0
    (:reply(:no), some(count)) => count >= party_size
    (:reply(:no), none) => statement.subject?.people.has(person) else true
    else => false
  })
}

fn only_replies(said: [Statement]) -> List<Statement> {
  said.filter(statement => statement.choice is :reply(_))
}

// A person's verdict is none if no reply covers them.
data Answers { verdicts: List<Verdict<Choice>?>, is_unclear: Bool }

// `said` has only replies.
fn settle(said: [Statement], everyone: Subject) -> Answers {
  proved require every statement in said { statement.choice is :reply(_) }
  claim result.verdicts.size == everyone.people.size
  claim every person, verdict in result.verdicts {
    if verdict?.choice is some(:reply(:yes)) { may_accept(said, person) }
  }

  claim every person, verdict in result.verdicts {
    every own: Reply {
      if everyone.reach == :everyone and is_own_reply(said, own, person) {
        verdict?.choice == :reply(own)
      }
    }
  }

  claim every person, verdict in result.verdicts {
    if everyone.people[person] == person and is_refused_for(said, person, everyone.people.size) {
      verdict is not none
    }
  }

  party_size = everyone.people.size
  var stated = said.filter_map(statement => {
    if statement.count is not none { return none }
    (statement.subject else everyone, statement.choice)
  })

  var is_unclear = false
  if said.any(statement => statement.count is not none) {
    rest = reply_of_rest(said, verdicts.settle(stated, party_size))
    is_unclear = rest is none
    stated.push((everyone, :reply(rest else :unsure)))
  }

  Answers { verdicts: verdicts.settle(stated, party_size), is_unclear }
}

// Returns the one reply that makes counts such as "3 attending" come out right, if it's given to
// everyone who has none of their own.
fn reply_of_rest(said: [Statement], settled: [Verdict<Choice>?]) -> Reply? {
  Reply.all.first_where(rest => Reply.all.all(reply => {
    counts = said
      .filter(statement => statement.choice == :reply(reply))
      .filter_map(statement => statement.count)
    counts.is_empty()
      or counts.sum(count => Int(count))
        == settled.count(verdict => own_reply(verdict, rest) == reply)
  }))
}

fn own_reply(verdict: Verdict<Choice>?, otherwise: Reply) -> Reply {
  found = verdict else return otherwise
  if found.reach == :everyone { return otherwise }
  if found.choice is some(:reply(reply)) { reply } else { :unsure }
}

// An order with no name on it speaks for the whole party, unless the row says who has accepted.
fn has_ordered(said: [Statement], person: Size) -> Bool {
  names_who_accepts = said.any(statement => statement.choice == :reply(:yes))
  said.any(statement => {
    if statement.choice is not :dish(_) or statement.count == 0 { return false }
    if statement.subject is some(subject) {
      subject.people.has(person)
    } else {
      not names_who_accepts
    }
  })
}
