// The definitions that the claims in meeting.stet are written in. The program never runs them.
part of meeting

spec fn is_settled(motion: Motion) -> Bool {
  motion.is_withheld or motion.questions[main_question].status != :open
}

// Whether every motion but this one is as it was.
spec fn only_changes(before: [Motion], after: [Motion], motion: Int) -> Bool {
  after.size == before.size and every i, was in before { i == motion or identical(after[i], was) }
}

spec fn is_member(rules: Rules, key: Str) -> Bool {
  if rules.roll is some(members) { members.has(key) } else { true }
}

// The number of arrivals, less the number of departures.
spec fn head_count(entries: [Entry]) -> Int { entries.sum(entry => net_arrivals(entry.statement)) }

spec fn net_arrivals(statement: Statement) -> Int {
  match statement {
    :arrive(names) => names.size
    :leave(names) => -names.size
    else => 0
  }
}

spec fn present_in(room: Set<Text>, recused: Set<Text>) -> Int {
  room.keys().count(key => not recused.has(key))
}

// Whether this is a vote on the label that has the quorum and the majority, with so many present.
spec fn carries(
  statement: Statement,
  label: Str,
  present: Int,
  majority: Majority,
  rules: Rules,
) -> Bool {
  statement is :vote(named, poll)
    and named == label
    and Size.of(present) is some(in_room)
    and in_room >= rules.quorum
    and not Vote { poll, present: in_room }.is_overcounted()
    and majority.is_reached_by(Vote { poll, present: in_room }, rules.roll)
}

// With a roll, whether the last arrival or departure that names the member is an arrival.
spec fn is_in_room(entries: [Entry], member: Str) -> Bool {
  last = entries.last() else return false
  is_in_room_after(last.statement, member, is_in_room(entries[..entries.size - 1], member))
}

spec fn is_in_room_after(statement: Statement, member: Str, was_in_room: Bool) -> Bool {
  match statement {
    :arrive(names) => was_in_room or roll.lists(names, member)
    :leave(names) => was_in_room and not roll.lists(names, member)
    else => was_in_room
  }
}

// A motion's conditions are its recusals and its threshold.
spec fn sets_conditions(statement: Statement, label: Str) -> Bool {
  statement is :recuse(named, _, _) | :threshold(named, _, _) and named == label
}

spec fn has_conditions(entries: [Entry], label: Str) -> Bool {
  last = entries.last() else return false
  sets_conditions(last.statement, label) or has_conditions(entries[..entries.size - 1], label)
}

spec fn recuses(statement: Statement, label: Str, member: Str) -> Bool {
  statement is :recuse(named, names, _) and named == label and roll.lists(names, member)
}

spec fn is_recused(entries: [Entry], label: Str, member: Str) -> Bool {
  claim if result { has_conditions(entries, label) }

  last = entries.last() else return false
  recuses(last.statement, label, member) or is_recused(entries[..entries.size - 1], label, member)
}

spec fn threshold_after(statement: Statement, label: Str, was: Majority?) -> Majority? {
  if statement is :threshold(named, majority, _) and named == label { majority } else { was }
}

spec fn threshold_of(entries: [Entry], label: Str) -> Majority? {
  claim if result is not none { has_conditions(entries, label) }

  last = entries.last() else return none
  threshold_after(last.statement, label, threshold_of(entries[..entries.size - 1], label))
}

// The number who count at a vote below these entries, on the motion or an amendment to it.
spec fn present_for(entries: [Entry], motion: Str, rules: Rules) -> Int {
  members = rules.roll else return head_count(entries)
  members.keys()
    .count(member => is_in_room(entries, member) and not is_recused(entries, motion, member))
}

spec fn majority_for(entries: [Entry], motion: Str, question: Int, rules: Rules) -> Majority {
  if question == main_question and threshold_of(entries, motion) is some(own) {
    own
  } else {
    rules.majority
  }
}

// A recusal or a threshold that's in error has no effect, except to withhold its motion.
spec fn has_doubtful_conditions(motion: Motion, entries: [Entry]) -> Bool {
  motion.is_withheld and has_conditions(entries, motion.main().label)
}

// Whether this entry carries the question, by what the entries above it say.
spec fn is_carried_at(
  entries: [Entry],
  at: Int,
  motion: Str,
  question: Int,
  label: Str,
  rules: Rules,
) -> Bool {
  opaque
  0 <= at < entries.size
    and carries(
      entries[at].statement,
      label,
      present_for(entries[..at], motion, rules),
      majority_for(entries[..at], motion, question, rules),
      rules,
    )
}

// Whether each adopted question, at any depth, was carried by one of the first `count` entries.
spec fn are_carried(motions: [Motion], entries: [Entry], count: Int, rules: Rules) -> Bool {
  0 <= count <= entries.size and every motion in motions {
    has_doubtful_conditions(motion, entries[..count]) or every q, question in motion.questions {
      if question.status == :adopted {
        any at in 0..count {
          is_carried_at(entries, at, motion.main().label, q, question.label, rules)
        }
      }
    }
  }
}

// Whether the room is as these entries leave it, unless an error has put it in doubt.
spec fn Meeting.has_room_of(self, entries: [Entry]) -> Bool {
  @room_error is not none
    or (@room.size == head_count(entries)
      and (@rules.roll is none
        or every member: Text { @room.has(member) == is_in_room(entries, member) }))
}

// Whether each motion has just the recusals and the threshold that these entries give it.
spec fn Meeting.has_conditions_of(self, entries: [Entry]) -> Bool {
  every label: Text {
    if has_conditions(entries, label) { @knows(label) }
  }
    and every motion in @motions {
      has_doubtful_conditions(motion, entries)
        or (motion.threshold == threshold_of(entries, motion.main().label) and every member: Text {
          motion.recused.has(member) == is_recused(entries, motion.main().label, member)
        })
    }
}

spec fn same_conditions(before: [Motion], after: [Motion]) -> Bool {
  after.size >= before.size and every m, was in before {
    identical(after[m].recused, was.recused) and after[m].threshold == was.threshold
  }
}

spec fn Meeting.allows_recusal(self, label: Str, names: [Text]) -> Bool {
  @open_motion(label) is some(motion)
    and @rules.roll is not none
    and can_recuse(names, @rules, motion.recused)
}

spec fn Meeting.allows_threshold(self, label: Str, majority: Majority) -> Bool {
  @open_motion(label) is some(motion)
    and motion.threshold is none
    and (majority.base != :all_members or @rules.roll is not none)
}

// Whether each name is a different member's, and none of them is recused yet.
spec fn can_recuse(names: [Text], rules: Rules, recused: Set<Text>) -> Bool {
  every i, name in names {
    key = roll.member_key(name, has_roll: true)
    is_member(rules, key)
      and not recused.has(key)
      and every j in 0..i { roll.member_key(names[j], has_roll: true) != key }
  }
}

// Returns the motion that the label plainly names, if it's open.
spec fn Meeting.open_motion(self, label: Str) -> Motion? {
  place = try @places.get(label)
  motion = try @motions.get(place.motion)
  is_plain = place.question == main_question and not @spoiled_labels.has(label)
  if is_plain and motion.main().status == :open { motion } else { none }
}

spec fn Meeting.knows(self, label: Str) -> Bool { @places.has(label) or @spoiled_labels.has(label) }

// Whether the room has changed as the statement says, or is now in doubt.
spec fn Meeting.updates_room(self, after: Meeting, statement: Statement) -> Bool {
  after.room_error is not none
    or (@room_error is none
      and after.room.size == @room.size + net_arrivals(statement)
      and (@rules.roll is none or every member: Text {
        after.room.has(member) == is_in_room_after(statement, member, @room.has(member))
      }))
}

// Whether the conditions have changed as the statement says, or the motions that it names are
// withheld.
spec fn Meeting.updates_conditions(self, after: Meeting, statement: Statement) -> Bool {
  every label: Text {
    if @knows(label) or sets_conditions(statement, label) { after.knows(label) }
  }
    and every m, motion in after.motions {
      if @motions.get(m) is some(was) {
        (motion.is_withheld and sets_conditions(statement, was.main().label))
          or (motion.threshold == threshold_after(statement, was.main().label, was.threshold)
            and every member: Text {
              motion.recused.has(member)
                == (was.recused.has(member) or recuses(statement, was.main().label, member))
            })
      } else {
        statement is :motion(_, _)
          and motion.recused.is_empty()
          and motion.threshold is none
          and (motion.is_withheld or not @knows(motion.main().label))
      }
    }
}

// Whether each question that's newly adopted was carried by the statement, in a room that's known.
spec fn Meeting.adopts_by(self, after: [Motion], statement: Statement) -> Bool {
  every m, motion in after {
    every q, question in motion.questions {
      if question.status == :adopted {
        @motions.get(m) is some(was)
          and was.questions.get(q) is some(before)
          and before.label == question.label
          and (before.status == :adopted
            or (@room_error is none
              and carries(
                statement,
                question.label,
                present_in(@room, was.recused),
                was.majority_for(q, @rules),
                @rules,
              )))
      }
    }
  }
}

// Whether the entry is a vote on this line, with just this count or without objection.
spec fn gives_poll(entry: Entry, line: Int, poll: Poll) -> Bool {
  entry.line == line and entry.statement is :vote(_, given) and given == poll
}

// Whether each vote in a history is as one of the entries gives it.
spec fn has_given_polls(motion: Motion, entries: [Entry]) -> Bool {
  every event in motion.history {
    if event.kind is :voted(vote, _) {
      any entry in entries { gives_poll(entry, event.line, vote.poll) }
    }
  }
}

// Whether each vote in a history was there before, or is the one that the entry gives.
spec fn adds_given_poll(before: [Motion], after: [Motion], entry: Entry) -> Bool {
  every m, each in after {
    every i, event in each.history {
      if event.kind is :voted(vote, _) {
        (before.get(m) is some(was) and was.history.get(i) == event)
          or gives_poll(entry, event.line, vote.poll)
      }
    }
  }
}

// Whether each motion that was read is there, by its label and its line.
spec fn has_each_motion(motions: [Motion], entries: [Entry]) -> Bool {
  every entry in entries {
    if entry.statement is :motion(label, _) {
      any motion in motions {
        motion.main().label == label and motion.main().line == entry.line
      }
    }
  }
}

spec fn reports_malformed(problems: [Problem], entries: [Entry]) -> Bool {
  every entry in entries {
    if entry.statement is :malformed(_) { problem.has_error_at(problems, entry.line) }
  }
}

spec fn reports_unapplied(problems: [Problem], motion: Motion) -> Bool {
  every question in motion.questions {
    if question.status == :unapplied { problem.has_error_at(problems, question.line) }
  }
}

// Whether a motion is withheld only for an error that's among these, or that its history will give.
spec fn is_explained(motion: Motion, problems: [Problem]) -> Bool {
  not motion.is_withheld
    or has_error(problems)
    or any each in motion.questions { each.status == :unapplied }
}

// Whether the questions and the earlier votes are as they were.
spec fn only_adds_conditions(before: Motion, after: Motion) -> Bool {
  after.questions == before.questions
    and after.is_withheld == before.is_withheld
    and after.history.size == before.history.size + 1
    and before.history.is_prefix_of(after.history)
}

// Whether an entry has had its effect on the question that it names, and on no other motion.
spec fn Meeting.plays_into(self, after: [Motion], entry: Entry) -> Bool {
  match entry.statement {
    :quorum(_) | :majority(_) | :members(_) | :arrive(_) | :leave(_) =>
      identical(after, @motions[..])
    :motion(label, wording) => after.size == @motions.size + 1
      and identical(after[..@motions.size], @motions[..])
      and after[@motions.size].questions.size == 1
      and after[@motions.size].questions[main_question].is_moved(label, entry.line, wording)
    :amend(label, parent, change) => @places.get(parent) is some(place)
      and only_changes(@motions, after, place.motion)
      and after[place.motion].questions.last() is some(moved)
      and moved.is_moved(label, entry.line, change.wording)
      and moved.amends == Amends { parent: place.question, action: change.action }
    :vote(label, _) =>
      @places.get(label) is some(place) and only_changes(@motions, after, place.motion)
    :withdraw(label) => @places.get(label) is some(place)
      and only_changes(@motions, after, place.motion)
      and after[place.motion].questions[place.question].status == :withdrawn
    :recuse(label, _, _) | :threshold(label, _, _) => @places.get(label) is some(place)
      and only_changes(@motions, after, place.motion)
      and only_adds_conditions(@motions[place.motion], after[place.motion])
    :malformed(_) => false
  }
}

// Lets a claim name what a vote makes of a motion, which the claims of `Motion.vote` describe.
fn after_vote(take motion: Motion, question: Size, line: Int, vote: Vote, rules: Rules) -> Motion {
  motion.vote(question, line, vote, rules)
  motion
}
