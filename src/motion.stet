// One motion with all of its amendments, and the history of what happened to them.
part motion_spec

import ./change { Action, Change, Misfit, Span }
import ./voting { Majority, Poll, Rules, Verdict, Vote }
import ./words { Word }

// A question is anything that can be voted on: the motion, or an amendment at any depth.
pub data Question {
  label: Text,
  line: Int,
  wording: List<Word>,
  amends: Amends? = none,
  status: Status = :open,
  amendments: List<Size> = [],
}

pub data Amends { parent: Size, action: Action }

// A question lapses if its parent is closed first. A motion is undecided if the minutes end first.
// An amendment is unapplied if it was carried, but didn't fit its parent.
pub type Status = open | adopted | defeated | withdrawn | lapsed | undecided | unapplied

pub data Event { line: Int, question: Size, kind: EventKind }

pub type EventKind =
  | moved(List<Word>)
  | voted(Vote, Verdict)
  | rewritten(Excerpt)
  | withdrawn
  | lapsed
  | undecided
  | fell_with_parent  // It was adopted, but its parent wasn't.
  | misfit(Misfit)    // It couldn't be applied, or couldn't have been if it were carried.
  | withheld(error_line: Int)
  | recused(typed: Text)
  | given_threshold(typed: Text)

// A change with a few words on each side. Whole copies would make a long history quadratic.
pub data Excerpt {
  before: List<Word>,
  removed: List<Word>,
  added: List<Word>,
  after: List<Word>,
  is_cut_before: Bool,
  is_cut_after: Bool,
}

const context_words = 8

// The motion itself is the first question, and each amendment comes after its parent.
pub const main_question = 0

pub type Motion {
  pub readonly questions: List<Question>,
  pub readonly history: List<Event>,

  // The keys of the members who take no part in votes on the motion or its amendments.
  pub readonly recused: Set<Text> = Set(),

  // The majority that the motion itself needs, in place of the file's.
  pub readonly threshold: Majority? = none,

  // An error may have changed the outcome. Later entries are still played, to find more errors.
  pub readonly is_withheld: Bool = false,
}
  claim is_tree(@questions)

  // An amendment can't stay open once its parent is closed, and doesn't lapse until then.
  claim every each in @questions {
    if each.status == :open { not has_closed_parent(@questions, each) }
  }
  claim lapses_are_due(@questions)

  // A carried amendment that didn't fit is in the history, from which it's reported.
  claim every i, each in @questions {
    if each.status == :unapplied { has_misfit(@history, i) }
  }

  // What has been decided is never reworded, reopened or decided again.
  claim every method {
    every i, was in old @questions {
      if was.status != :open {
        @questions[i].status == was.status and @questions[i].wording == was.wording
      }
    }
  }

  // Nothing that happens later makes a withheld motion trusted again.
  claim every method {
    if old @is_withheld { @is_withheld }
  }

  // A question keeps its label, its line, its parent and its action.
  claim every method { same_questions(old @questions, @questions) }

  // A vote that has been recorded is never changed.
  claim every method { (old @history).is_prefix_of(@history) }

pub fn Motion.new(label: Str, line: Int, wording: [Word]) -> Motion {
  claim result.questions.size == 1 and not result.is_withheld
  claim result.main().is_moved(label, line, wording) and result.main().amends is none
  claim result.recused.is_empty() and result.threshold is none
  claim adds_no_vote([], result.history)

  Motion {
    questions: [Question { label, line, wording }],
    history: [Event { line, question: main_question, kind: :moved(wording) }],
  }
}

pub fn Motion.main(self) -> read Question { @questions[main_question] }

pub fn Motion.parent_of(self, amendment: Size) -> read Question {
  amends = @questions[amendment].amends else panic("this is only asked of an amendment")
  @questions[amends.parent]
}

pub fn Motion.is_open(self, question: Size) -> Bool {
  question < @questions.size and @questions[question].status == :open
}

// Moves an amendment, and returns its index. Its words aren't looked for until it's decided, since
// other amendments may change the parent first.
pub fn Motion.amend(edit self, parent: Size, label: Str, line: Int, change: Change) -> Size {
  require @is_open(parent)
  claim same_wording(old @questions, @questions) and adopts_nothing(old @questions, @questions)
  claim every i, was in old @questions { @questions[i].status == was.status }
  claim @is_withheld == old @is_withheld and adds_no_vote(old @history, @history)

  // There's one new question, with the parent, the action and the wording that were given.
  claim result == (old @questions).size and @questions.size == result + 1
  claim @questions[result].is_moved(label, line, change.wording)
  claim @questions[result].amends == Amends { parent, action: change.action }

  question = @questions.size
  amends = Amends { parent, action: change.action }
  @questions.push(Question { label, line, wording: change.wording, amends })
  @questions[parent].amendments.push(question)
  @history.push(Event { line, question, kind: :moved(change.wording) })
  question
}

pub fn Motion.vote(edit self, question: Size, line: Int, vote: Vote, rules: Rules) {
  require @is_open(question)
  spec before = old @questions
  spec needed = (old self).majority_for(question, rules)
  spec is_carried = vote.present >= rules.quorum and needed.is_reached_by(vote, rules.roll)

  claim @questions.size == before.size
  claim if vote.present < rules.quorum { @questions == before }
  claim if not is_carried {
    same_wording(before, @questions) and adopts_nothing(before, @questions)
  }

  claim if vote.present >= rules.quorum and not is_carried {
    closes_one(before, @questions, question, :defeated)
  }

  // A motion that's carried is adopted as it stands.
  claim if is_carried and before[question].amends is none {
    closes_one(before, @questions, question, :adopted) and same_wording(before, @questions)
  }

  // An amendment that's carried rewrites its parent as it stands now, and nothing else.
  claim if is_carried and before[question].proposal() is some((parent, change)) {
    if change.fits(before[parent].wording) {
      closes_one(before, @questions, question, :adopted)
        and is_amended(before[parent].wording, change, @questions[parent].wording)
        and every i in 0..before.size { i == parent or @questions[i].wording == before[i].wording }
    } else {
      closes_one(before, @questions, question, :unapplied)
        and @is_withheld
        and same_wording(before, @questions)
    }
  }

  // The history gains no vote but this one.
  claim adds_only_vote(old @history, @history, line, vote.poll)

  // No other vote withholds the motion.
  claim @is_withheld == (old @is_withheld or @questions[question].status == :unapplied)

  verdict = rules.judge(vote, if question == main_question { @threshold } else { none })
  @history.push(Event { line, question, kind: :voted(vote, verdict) })
  match verdict {
    :no_quorum => {}
    :lost => @close(question, line, :defeated)
    :carried if find_misfit(@questions, question) is not none => {
      @close(question, line, :unapplied)
      @withhold(line, error_line: @questions[question].line)
    }
    :carried => {
      @rewrite_parent(question, line)
      @close(question, line, :adopted)
    }
  }
}

pub fn Motion.withdraw(edit self, question: Size, line: Int) {
  require @is_open(question)
  claim same_wording(old @questions, @questions) and adopts_nothing(old @questions, @questions)
  claim closes_one(old @questions, @questions, question, :withdrawn)
  claim @is_withheld == old @is_withheld and adds_no_vote(old @history, @history)

  @history.push(Event { line, question, kind: :withdrawn })
  @close(question, line, :withdrawn)
}

pub fn Motion.recuse(edit self, line: Int, members: Set<Text>, typed: Str) {
  require @is_open(main_question)
  claim every key: Text {
    @recused.has(key) == ((old @recused).has(key) or members.has(key))
  }

  @recused.add_all(members)
  @history.push(Event { line, question: main_question, kind: :recused(typed) })
}

pub fn Motion.set_threshold(edit self, line: Int, majority: Majority, typed: Str) {
  require @is_open(main_question) and @threshold is none

  @threshold = majority
  @history.push(Event { line, question: main_question, kind: :given_threshold(typed) })
}

pub fn Motion.withhold(edit self, line: Int, error_line: Int) {
  claim @is_withheld and @questions == old @questions and adds_no_vote(old @history, @history)

  if @is_withheld { return }

  @is_withheld = true
  @history.push(Event { line, question: main_question, kind: :withheld(error_line) })
}

// Closes the motion if it's still open when the minutes end.
pub fn Motion.adjourn(edit self, line: Int) {
  claim same_wording(old @questions, @questions) and adopts_nothing(old @questions, @questions)
  claim @is_withheld == old @is_withheld and adds_no_vote(old @history, @history)
  claim if not (old self).is_open(main_question) { self == old self }

  if @is_withheld or not @is_open(main_question) { return }

  @history.push(Event { line, question: main_question, kind: :undecided })
  @close(main_question, line, :undecided)
}

// Returns an amendment's parent, and the change that it now proposes.
pub fn Question.proposal(self) -> (Size, Change)? {
  claim (result is none) == (@amends is none)
  claim if result is some((parent, change)) and @amends is some(stated) {
    parent == stated.parent and change.action == stated.action and change.wording == @wording
  }

  amends = try @amends
  (amends.parent, Change { action: amends.action, wording: @wording })
}

fn Motion.rewrite_parent(edit self, question: Size, line: Int) {
  proved require @is_open(question)

  (parent, change) = @questions[question].proposal() else return
  before = copy @questions[parent].wording
  span = change.apply(edit @questions[parent].wording) catch _ { panic("the change fits") }
  @history.push(Event { line, question: parent, kind: :rewritten(excerpt(before, span, change)) })
}

fn excerpt(text: [Word], span: Span, change: Change) -> Excerpt {
  Excerpt {
    before: text[..span.start].last_items(context_words),
    removed: text[span.start..span.end],
    added: change.added(),
    after: text[span.end..].first_items(context_words),
    is_cut_before: span.start > context_words,
    is_cut_after: text.size - span.end > context_words,
  }
}

// Closes a question, and lapses all that's still open below it. Amendments nest to any depth, so
// this doesn't recurse.
fn Motion.close(edit self, question: Size, line: Int, status: Status) {
  require status != :open
  proved require @is_open(question) and status != :lapsed
  proved require if status == :unapplied { find_misfit(@questions, question) is not none }
  claim @questions.size == (old @questions).size and same_wording(old @questions, @questions)
  claim closes_one(old @questions, @questions, question, status)
  claim if status != :adopted { adopts_nothing(old @questions, @questions) }
  claim adds_no_vote(old @history, @history)

  @questions[question].status = status
  var closed: List<Size> = [question]
  while closed.pop() is some(parent) {
    invariant is_tree(@questions) and lapses_are_due(@questions)

    // Any other question that has changed has lapsed.
    invariant closes_one(old @questions, @questions, question, status)

    // Whatever has yet to lapse is below a question on the list.
    invariant lapses_left(@questions, closed)
    invariant every i, each in @questions {
      if each.status == :unapplied and not has_misfit(@history, i) {
        i == question and closed == [question] and find_misfit(@questions, i) is not none
      }
    }

    is_adopted = @questions[parent].status == :adopted
    if not is_adopted and find_misfit(@questions, parent) is some(misfit) {
      @history.push(Event { line, question: parent, kind: :misfit(misfit) })
    }

    for at, inner in copy @questions[parent].amendments {
      invariant lapses_left(@questions, closed + [parent])

      // The misfit was recorded above, so no carried amendment is left without its report.
      invariant every i, each in @questions {
        if each.status == :unapplied { has_misfit(@history, i) }
      }

      invariant every done in @questions[parent].amendments[..at] {
        @questions[done].status != :open
      }

      if @questions[inner].status == :open {
        @questions[inner].status = :lapsed
        @history.push(Event { line, question: inner, kind: :lapsed })
        closed.push(inner)
      } else if @questions[inner].status == :adopted and not is_adopted {
        @history.push(Event { line, question: inner, kind: :fell_with_parent })
      }
    }
  }
}

fn find_misfit(questions: [Question], question: Size) -> Misfit? {
  (parent, change) = try questions[question].proposal()
  _ = change.locate(questions[parent].wording) catch misfit { return misfit }
  none
}
