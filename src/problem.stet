// What the clerk is told about a line.
import ./change { Misfit }
import ./inseparable { Inseparable }
import ./motion { Event, Motion }
import ./voting { Rules }
import ./words

// An error is a fault in the minutes. A warning is something odd that they record clearly.
pub type Severity = error | warning

pub data Problem { line: Int, severity: Severity = :error, message: Text }

pub spec fn has_error(problems: [Problem]) -> Bool {
  any each in problems { each.severity == :error }
}

pub spec fn has_error_at(problems: [Problem], line: Int) -> Bool {
  any each in problems { each.severity == :error and each.line == line }
}

// Returns the problems that a motion's history shows.
pub fn in_history(motion: Motion, rules: Rules) -> List<Problem> {
  claim every question in motion.questions {
    if question.status == :unapplied { has_error_at(result, question.line) }
  }

  var problems = List<Problem>()
  var earlier_error: Int? = none
  for at, event in motion.history {
    invariant every done in motion.history[..at] {
      if done.kind is :misfit(_)
          and motion.questions.get(done.question) is some(amendment)
          and amendment.status == :unapplied {
        has_error_at(problems, amendment.line)
      }
    }

    question = motion.questions[event.question]
    match event.kind {
      :withheld(error_line) => earlier_error = error_line
      :misfit(why) => problems.push(misfit(motion, event, why, earlier_error))
      :voted(vote, :no_quorum) => {
        reason = "{vote.attendance()}, and the quorum is {rules.quorum}"
        problems.push(warning(event.line, "the vote on {question.label} is rejected: {reason}"))
      }
      // The clerk probably took this as passed, and no count shows why it wasn't.
      :voted(vote, :lost) if vote.poll is :without_objection and earlier_error is none => {
        reason = "{vote.attendance()}, and it needs more of all members"
        problems.push(
          warning(event.line, "{question.label} is defeated, though unopposed: {reason}")
        )
      }
      :undecided => problems.push(warning(question.line, "{question.label} was never decided"))
      :lapsed => {
        parent = motion.parent_of(event.question)
        if parent.status == :adopted and earlier_error is none {
          reason = "{parent.label} was adopted without it at line {event.line}"
          problems.push(warning(question.line, "{question.label} lapsed: {reason}"))
        }
      }
      :moved(_) | :voted(_, _) | :rewritten(_) | :withdrawn | :fell_with_parent => {}
      :recused(_) | :given_threshold(_) => {}
    }
  }

  problems
}

// The problem is put on the amendment's own line, since that's where its words are.
fn misfit(motion: Motion, event: Event, why: Misfit, earlier_error: Int?) -> Problem {
  amendment = motion.questions[event.question]
  var reason = describe_misfit(why, motion.parent_of(event.question).label)
  if earlier_error is some(line) {
    reason.add(" (this may follow from the error at line {line})")
  }

  if amendment.status == :unapplied {
    outcome = "was carried at line {event.line}, but can't be applied"
    return Problem { line: amendment.line, message: "{amendment.label} {outcome}: {reason}" }
  }

  outcome = "wasn't adopted, and at line {event.line} couldn't have been applied"
  warning(amendment.line, "{amendment.label} {outcome}: {reason}")
}

pub fn describe_misfit(why: Misfit, parent: Str) -> Text {
  match why {
    :missing(phrase) => "\"{words.join(phrase)}\" isn't in {parent}"
    :ambiguous(phrase) => "\"{words.join(phrase)}\" is in {parent} more than once"
    :cuts(kind, phrase) => "\"{words.join(phrase)}\" {describe_cut(kind, parent)}"
    :leaves_nothing => "it would strike every word of {parent}"
  }
}

fn describe_cut(kind: Inseparable, parent: Str) -> Text {
  match kind {
    :possessive => "has an apostrophe after it in {parent}, so quote the apostrophe too"
    :abbreviation => "would cut an abbreviation in {parent}, so quote the whole abbreviation"
    :number => "would cut a number in {parent}, so quote the whole number"
  }
}

fn warning(line: Int, message: Str) -> Problem { Problem { line, severity: :warning, message } }
