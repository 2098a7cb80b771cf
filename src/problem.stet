// What the clerk is told about a line.
import ./change { Misfit }
import ./motion { Event, Motion }
import ./voting { Rules }
import ./words

// An error is a fault in the minutes. A warning is something odd that they record clearly.
pub type Severity = error | warning

pub data Problem { line: Int, severity: Severity = :error, message: Text }

// The problem is put on the amendment's own line, since that's where its words are.
pub fn misfit(
  motion: Motion,
  question: Size,
  closed_at: Int,
  why: Misfit,
  severity: Severity,
) -> Problem {
  amendment = motion.questions[question]
  amends = amendment.amends else panic("only an amendment has words to find")
  parent = motion.questions[amends.parent].label
  reason = match why {
    :missing(phrase) => "\"{words.join(phrase)}\" isn't in {parent}"
    :ambiguous(phrase) => "\"{words.join(phrase)}\" is in {parent} more than once"
    :leaves_nothing => "it would strike every word of {parent}"
  }

  outcome = match severity {
    :error => "was carried at line {closed_at}, but can't be applied"
    :warning => "wasn't adopted, and at line {closed_at} couldn't have been applied"
  }

  Problem { line: amendment.line, severity, message: "{amendment.label} {outcome}: {reason}" }
}

pub fn warnings(motion: Motion, rules: Rules) -> List<Problem> {
  motion.history.filter_map(event => warning(motion, event, rules))
}

fn warning(motion: Motion, event: Event, rules: Rules) -> Problem? {
  question = motion.questions[event.question]
  match event.kind {
    :voted(vote, :no_quorum) => warn(
      event.line,
      "the vote on {question.label} is rejected: {vote.present} present, "
        + "and the quorum is {rules.quorum}",
    )
    :undecided => warn(question.line, "{question.label} was never decided")
    :misfit(why) => misfit(motion, event.question, event.line, why, :warning)
    :lapsed => {
      parent = motion.questions[(try question.amends).parent]
      if parent.status != :adopted { return none }
      warn(
        question.line,
        "{question.label} lapsed: {parent.label} was adopted without it at line {event.line}",
      )
    }
    :moved(_) | :voted(_, _) | :rewritten(_) | :withdrawn | :fell_with_parent => none
  }
}

fn warn(line: Int, message: Str) -> Problem { Problem { line, severity: :warning, message } }
