// Words the resolutions for standard output.
import ./meeting { Outcome }
import ./motion { Motion, main_question }
import ./problem { has_error }
import ./voting { Vote }
import ./words

pub data Resolution { label: Text, wording: Text, line: Int, vote: Vote }

spec fn stands(motion: Motion) -> Bool {
  motion.questions[main_question].status == :adopted and not motion.is_withheld
}

// Whether this gives the motion's label and final wording, and the vote that carried it.
spec fn Resolution.states(self, motion: Motion) -> Bool {
  @label == motion.questions[main_question].label
    and @wording == words.spelled(motion.questions[main_question].wording)
    and any event in motion.history {
      event.question == main_question
        and event.line == @line
        and event.kind == :voted(@vote, :carried)
    }
}

// Returns the adopted motions, in the order of their adoption.
pub fn resolutions(outcome: Outcome) -> List<Resolution> {
  claim result.size == outcome.motions.count(stands)
  claim every each in result {
    any motion in outcome.motions { stands(motion) and each.states(motion) }
  }

  claim every motion in outcome.motions {
    if stands(motion) {
      any each in result { each.states(motion) }
    }
  }

  claim every i in 1..result.size { result[i - 1].line <= result[i].line }

  outcome.motions.filter_map(resolution).sorted_by(each => each.line)
}

fn resolution(motion: Motion) -> Resolution? {
  claim (result is not none) == stands(motion)
  claim if result is some(found) { found.states(motion) }

  main = motion.main()
  if motion.is_withheld or main.status != :adopted { return none }

  for event in reverse motion.history {
    if event.question == main_question and event.kind is :voted(vote, :carried) {
      return Resolution {
        label: main.label,
        wording: words.join(main.wording),
        line: event.line,
        vote,
      }
    }
  }

  panic("a motion is only adopted by a vote")
}

pub fn describe_vote(vote: Vote) -> Text {
  // No count is made up for a vote that had none.
  claim if vote.poll is :without_objection { result == "without objection; {vote.attendance()}" }

  :counted(tally) = vote.poll else return "without objection; {vote.attendance()}"
  abstaining = if tally.abstaining > 0 { ", {tally.abstaining} abstaining" } else { "" }
  "{tally.in_favor} for, {tally.against} against{abstaining}; {vote.attendance()}"
}

spec fn Resolution.block(self) -> [u8] {
  "Resolution {@label} (line {@line}: {describe_vote(@vote)})\n  {@wording}\n".bytes
}

pub fn render(outcome: Outcome) -> Text {
  // The report has the resolutions and at most one closing line, which tells of any error.
  spec listed = resolutions(outcome).map(each => each.block())
  claim result
    == if has_error(outcome.problems) {
      (listed + [incomplete_notice(outcome).bytes]).join("\n")
    } else if listed.is_empty() {
      "No resolutions were adopted.\n".bytes
    } else {
      listed.join("\n")
    }

  var blocks = resolutions(outcome).map(each => {
    "Resolution {each.label} (line {each.line}: {describe_vote(each.vote)})\n  {each.wording}\n"
  })

  if outcome.error_count() > 0 {
    blocks.push(incomplete_notice(outcome))
  } else if blocks.is_empty() {
    blocks.push("No resolutions were adopted.\n")
  }

  blocks.join("\n")
}

// This goes with the resolutions, so that a saved copy of them can't pass for the whole list.
fn incomplete_notice(outcome: Outcome) -> Text {
  claim result.starts_with("INCOMPLETE")

  errors = outcome.error_count().with_noun("error", "errors")
  labels = outcome.motions.filter_map(motion => if motion.is_withheld {
    motion.main().label
  } else {
    none
  })

  withheld = if labels.is_empty() { "" } else { " Withheld: {labels.join(", ")}." }
  "INCOMPLETE: the minutes have {errors}.{withheld}\n"
}
