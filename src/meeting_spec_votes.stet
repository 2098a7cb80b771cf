// Definitions for the claims on who counts at a vote, and what it carries.
part of meeting

spec fn present_in(room: Set<Text>, recused: Set<Text>) -> Int {
  room.keys().count(key => not recused.has(key))
}

// The number who count at a vote below these entries, on the motion or an amendment to it.
spec fn present_for(entries: [Entry], motion: Str, rules: Rules) -> Int {
  members = rules.roll else return head_count(entries)
  members.keys()
    .count(member => is_in_room(entries, member) and not is_recused(entries, motion, member))
}

spec fn majority_for(entries: [Entry], motion: Str, question: Int, rules: Rules) -> Majority {
  if question == main_question and threshold_of(entries, motion) is some(own) {
    own
  } else {
    rules.majority
  }
}

// Whether this is a vote on the label that has the quorum and the majority, with so many present.
spec fn carries(
  statement: Statement,
  label: Str,
  present: Int,
  majority: Majority,
  rules: Rules,
) -> Bool {
  statement is :vote(named, poll)
    and named == label
    and Size.of(present) is some(in_room)
    and in_room >= rules.quorum
    and not Vote { poll, present: in_room }.is_overcounted()
    and majority.is_reached_by(Vote { poll, present: in_room }, rules.roll)
}

// Whether this entry carries the question, by what the entries above it say.
spec fn is_carried_at(
  entries: [Entry],
  at: Int,
  motion: Str,
  question: Int,
  label: Str,
  rules: Rules,
) -> Bool {
  opaque
  0 <= at < entries.size
    and carries(
      entries[at].statement,
      label,
      present_for(entries[..at], motion, rules),
      majority_for(entries[..at], motion, question, rules),
      rules,
    )
}

// Whether each adopted question, at any depth, was carried by one of the first `count` entries.
spec fn are_carried(motions: [Motion], entries: [Entry], count: Int, rules: Rules) -> Bool {
  0 <= count <= entries.size and every motion in motions {
    has_doubtful_conditions(motion, entries[..count]) or every q, question in motion.questions {
      if question.status == :adopted {
        any at in 0..count {
          is_carried_at(entries, at, motion.main().label, q, question.label, rules)
        }
      }
    }
  }
}

// Whether each question that's newly adopted was carried by the statement, in a room that's known.
spec fn Meeting.adopts_by(self, after: [Motion], statement: Statement) -> Bool {
  every m, motion in after {
    every q, question in motion.questions {
      if question.status == :adopted {
        @motions.get(m) is some(was)
          and was.questions.get(q) is some(before)
          and before.label == question.label
          and (before.status == :adopted
            or (@room_error is none
              and carries(
                statement,
                question.label,
                present_in(@room, was.recused),
                was.majority_for(q, @rules),
                @rules,
              )))
      }
    }
  }
}

// Lets a claim name what a vote makes of a motion, which the claims of `Motion.vote` describe.
fn after_vote(take motion: Motion, question: Size, line: Int, vote: Vote, rules: Rules) -> Motion {
  motion.vote(question, line, vote, rules)
  motion
}

// Whether the entry is a vote on this line, with just this count or without objection.
spec fn gives_poll(entry: Entry, line: Int, poll: Poll) -> Bool {
  entry.line == line and entry.statement is :vote(_, given) and given == poll
}

// Whether each vote in a history is as one of the entries gives it.
spec fn has_given_polls(motion: Motion, entries: [Entry]) -> Bool {
  every event in motion.history {
    if event.kind is :voted(vote, _) {
      any entry in entries { gives_poll(entry, event.line, vote.poll) }
    }
  }
}

// Whether each vote in a history was there before, or is the one that the entry gives.
spec fn adds_given_poll(before: [Motion], after: [Motion], entry: Entry) -> Bool {
  every m, each in after {
    every i, event in each.history {
      if event.kind is :voted(vote, _) {
        (before.get(m) is some(was) and was.history.get(i) == event)
          or gives_poll(entry, event.line, vote.poll)
      }
    }
  }
}
