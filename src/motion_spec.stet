// The definitions that the claims in motion.stet are written in. The program never runs them.
part of motion

// Whether each question but the first has an earlier parent, which lists just its own amendments.
spec fn is_tree(questions: [Question]) -> Bool {
  questions.size > main_question
    and every i, each in questions {
      if each.amends is some(amends) {
        amends.parent < i and questions[amends.parent].amendments.has(i)
      } else {
        i == main_question
      }
    }
    and every i, each in questions {
      every inner in each.amendments {
        inner < questions.size and questions[inner].amends is some(amends) and amends.parent == i
      }
    }
}

spec fn has_closed_parent(questions: [Question], question: Question) -> Bool {
  question.amends is some(amends)
    and amends.parent < questions.size
    and questions[amends.parent].status != :open
}

spec fn lapses_are_due(questions: [Question]) -> Bool {
  every each in questions {
    if each.status == :lapsed { has_closed_parent(questions, each) }
  }
}

spec fn has_misfit(history: [Event], question: Int) -> Bool {
  any event in history { event.question == question and event.kind is :misfit(_) }
}

pub spec fn adds_no_vote(before: [Event], after: [Event]) -> Bool {
  every i, event in after {
    if event.kind is :voted(_, _) { before.get(i) == event }
  }
}

pub spec fn adds_only_vote(before: [Event], after: [Event], line: Int, poll: Poll) -> Bool {
  every i, event in after {
    if event.kind is :voted(vote, _) {
      before.get(i) == event or (event.line == line and vote.poll == poll)
    }
  }
}

// Whether this is an open question, just as it was moved.
pub spec fn Question.is_moved(self, label: Str, line: Int, wording: [Word]) -> Bool {
  @status == :open and @label == label and @line == line and @wording == wording
}

// A threshold holds for the motion itself, and not for its amendments.
pub spec fn Motion.majority_for(self, question: Int, rules: Rules) -> Majority {
  if question == main_question and @threshold is some(own) { own } else { rules.majority }
}

spec fn same_questions(before: [Question], after: [Question]) -> Bool {
  after.size >= before.size and every i, was in before {
    after[i].label == was.label and after[i].line == was.line and after[i].amends == was.amends
  }
}

spec fn same_wording(before: [Question], after: [Question]) -> Bool {
  after.size >= before.size and every i in 0..before.size { after[i].wording == before[i].wording }
}

spec fn adopts_nothing(before: [Question], after: [Question]) -> Bool {
  every i in 0..after.size {
    if after[i].status == :adopted { i < before.size and before[i].status == :adopted }
  }
}

// Whether one question was given a status, and no other's changed except by lapsing.
spec fn closes_one(before: [Question], after: [Question], question: Size, status: Status) -> Bool {
  question < after.size == before.size
    and after[question].status == status
    and every i, was in before {
      i == question
        or after[i].status == was.status
        or (was.status == :open and after[i].status == :lapsed)
    }
}

// Whether `after` is `before` with the change made at the one place that it names.
spec fn is_amended(before: [Word], change: Change, after: [Word]) -> Bool {
  any span: Span {
    change.names(before, span.start, span.end) and change.gives(before, span, after)
  }
}

// Whether `closed` lists closed questions, among them all that still have an open amendment.
spec fn lapses_left(questions: [Question], closed: [Size]) -> Bool {
  every i in closed { i < questions.size and questions[i].status != :open }
    and every each in questions {
      if each.status == :open and each.amends is some(amends) {
        amends.parent < questions.size
          and (questions[amends.parent].status == :open or closed.has(amends.parent))
      }
    }
}
