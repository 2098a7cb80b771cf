// Definitions for the claims on a motion's conditions, which are its recusals and its threshold.
part of meeting

spec fn sets_conditions(statement: Statement, label: Str) -> Bool {
  statement is :recuse(named, _, _) | :threshold(named, _, _) and named == label
}

spec fn has_conditions(entries: [Entry], label: Str) -> Bool {
  last = entries.last() else return false
  sets_conditions(last.statement, label) or has_conditions(entries[..entries.size - 1], label)
}

// A recusal or a threshold that's in error has no effect, except to withhold its motion.
spec fn has_doubtful_conditions(motion: Motion, entries: [Entry]) -> Bool {
  motion.is_withheld and has_conditions(entries, motion.main().label)
}

spec fn recuses(statement: Statement, label: Str, member: Str) -> Bool {
  statement is :recuse(named, names, _) and named == label and roll.lists(names, member)
}

spec fn is_recused(entries: [Entry], label: Str, member: Str) -> Bool {
  claim if result { has_conditions(entries, label) }

  last = entries.last() else return false
  recuses(last.statement, label, member) or is_recused(entries[..entries.size - 1], label, member)
}

// Whether each name is a different member's, and none of them is recused yet.
spec fn can_recuse(names: [Text], rules: Rules, recused: Set<Text>) -> Bool {
  every i, name in names {
    key = roll.member_key(name, has_roll: true)
    is_member(rules, key)
      and not recused.has(key)
      and every j in 0..i { roll.member_key(names[j], has_roll: true) != key }
  }
}

spec fn Meeting.allows_recusal(self, label: Str, names: [Text]) -> Bool {
  @open_motion(label) is some(motion)
    and @rules.roll is not none
    and can_recuse(names, @rules, motion.recused)
}

spec fn threshold_after(statement: Statement, label: Str, was: Majority?) -> Majority? {
  if statement is :threshold(named, majority, _) and named == label { majority } else { was }
}

spec fn threshold_of(entries: [Entry], label: Str) -> Majority? {
  claim if result is not none { has_conditions(entries, label) }

  last = entries.last() else return none
  threshold_after(last.statement, label, threshold_of(entries[..entries.size - 1], label))
}

spec fn Meeting.allows_threshold(self, label: Str, majority: Majority) -> Bool {
  @open_motion(label) is some(motion)
    and motion.threshold is none
    and (majority.base != :all_members or @rules.roll is not none)
}

spec fn same_conditions(before: [Motion], after: [Motion]) -> Bool {
  after.size >= before.size and every m, was in before {
    identical(after[m].recused, was.recused) and after[m].threshold == was.threshold
  }
}

// Whether the questions and the earlier votes are as they were.
spec fn only_adds_conditions(before: Motion, after: Motion) -> Bool {
  after.questions == before.questions
    and after.is_withheld == before.is_withheld
    and after.history.size == before.history.size + 1
    and before.history.is_prefix_of(after.history)
}

// Whether each motion has just the recusals and the threshold that these entries give it.
spec fn Meeting.has_conditions_of(self, entries: [Entry]) -> Bool {
  every label: Text {
    if has_conditions(entries, label) { @knows(label) }
  }
    and every motion in @motions {
      has_doubtful_conditions(motion, entries)
        or (motion.threshold == threshold_of(entries, motion.main().label) and every member: Text {
          motion.recused.has(member) == is_recused(entries, motion.main().label, member)
        })
    }
}

// Whether the conditions have changed as the statement says, or the motions that it names are
// withheld.
spec fn Meeting.updates_conditions(self, after: Meeting, statement: Statement) -> Bool {
  every label: Text {
    if @knows(label) or sets_conditions(statement, label) { after.knows(label) }
  }
    and every m, motion in after.motions {
      if @motions.get(m) is some(was) {
        (motion.is_withheld and sets_conditions(statement, was.main().label))
          or (motion.threshold == threshold_after(statement, was.main().label, was.threshold)
            and every member: Text {
              motion.recused.has(member)
                == (was.recused.has(member) or recuses(statement, was.main().label, member))
            })
      } else {
        statement is :motion(_, _)
          and motion.recused.is_empty()
          and motion.threshold is none
          and (motion.is_withheld or not @knows(motion.main().label))
      }
    }
}
