// The terms that the claims in meeting.stet are written in. The program never runs them.
part of meeting

spec fn is_settled(motion: Motion) -> Bool {
  motion.is_withheld or motion.questions[main_question].status != :open
}

// Whether every motion but this one is as it was.
spec fn only_changes(before: [Motion], after: [Motion], motion: Int) -> Bool {
  after.size == before.size and every i, was in before { i == motion or after[i] == was }
}

spec fn is_member(rules: Rules, key: Str) -> Bool {
  if rules.roll is some(members) { members.has(key) } else { true }
}

// The number of arrivals, less the number of departures.
spec fn head_count(entries: [Entry]) -> Int { entries.sum(entry => net_arrivals(entry.statement)) }

spec fn net_arrivals(statement: Statement) -> Int {
  match statement {
    :arrive(names) => names.size
    :leave(names) => -names.size
    else => 0
  }
}

// Whether this is a vote on the label that has the quorum and the majority, with so many present.
spec fn carries(statement: Statement, label: Str, present: Int, rules: Rules) -> Bool {
  statement is :vote(named, tally)
    and named == label
    and Size.of(present) is some(in_room)
    and in_room >= rules.quorum
    and in_room >= tally.total()
    and rules.majority.is_reached_by(Vote { tally, present: in_room }, rules.roll)
}

// Whether each adopted question, at any depth, was carried by one of the first `count` entries.
spec fn are_carried(motions: [Motion], entries: [Entry], count: Int, rules: Rules) -> Bool {
  0 <= count <= entries.size and every motion in motions {
    every question in motion.questions {
      if question.status == :adopted {
        any at in 0..count {
          carries(entries[at].statement, question.label, head_count(entries[..at]), rules)
        }
      }
    }
  }
}

// Whether each motion that was read is there, by its label and its line.
spec fn has_each_motion(motions: [Motion], entries: [Entry]) -> Bool {
  every entry in entries {
    if entry.statement is :motion(label, _) {
      any motion in motions {
        motion.main().label == label and motion.main().line == entry.line
      }
    }
  }
}

spec fn has_error(problems: [Problem]) -> Bool {
  any each in problems { each.severity == :error }
}

spec fn reports_malformed(problems: [Problem], entries: [Entry]) -> Bool {
  every entry in entries {
    if entry.statement is :malformed(_) { problem.has_error_at(problems, entry.line) }
  }
}

spec fn reports_unapplied(problems: [Problem], motion: Motion) -> Bool {
  every question in motion.questions {
    if question.status == :unapplied { problem.has_error_at(problems, question.line) }
  }
}

// Whether a motion is withheld only for an error that's among these, or that its history will give.
spec fn is_explained(motion: Motion, problems: [Problem]) -> Bool {
  not motion.is_withheld
    or has_error(problems)
    or any each in motion.questions { each.status == :unapplied }
}

// Whether an entry has had its effect on the question that it names, and on no other motion.
spec fn Meeting.plays_into(self, after: [Motion], entry: Entry) -> Bool {
  match entry.statement {
    :quorum(_) | :majority(_) | :members(_) | :arrive(_) | :leave(_) => after == @motions
    :motion(label, wording) => after.size == @motions.size + 1
      and after[..@motions.size] == @motions
      and after[@motions.size].questions.size == 1
      and after[@motions.size].questions[main_question].is_moved(label, entry.line, wording)
    :amend(label, parent, change) => @places.get(parent) is some(place)
      and only_changes(@motions, after, place.motion)
      and after[place.motion].questions.last() is some(moved)
      and moved.is_moved(label, entry.line, change.wording)
      and moved.amends == Amends { parent: place.question, action: change.action }
    :vote(label, _) =>
      @places.get(label) is some(place) and only_changes(@motions, after, place.motion)
    :withdraw(label) => @places.get(label) is some(place)
      and only_changes(@motions, after, place.motion)
      and after[place.motion].questions[place.question].status == :withdrawn
    :recuse(label, _, _) =>
      @places.get(label) is some(place) and only_changes(@motions, after, place.motion)
    :threshold(label, majority, _) => @places.get(label) is some(place)
      and only_changes(@motions, after, place.motion)
      and after[place.motion].threshold == majority
    :malformed(_) => false
  }
}

// Lets a claim name what a vote makes of a motion, which the claims of `Motion.vote` describe.
fn after_vote(take motion: Motion, question: Size, line: Int, vote: Vote, rules: Rules) -> Motion {
  motion.vote(question, line, vote, rules)
  motion
}
