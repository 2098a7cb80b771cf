// Words the resolutions for standard output.
import ./meeting { Outcome }
import ./motion { Motion, main_question }
import ./voting { Vote }
import ./words

pub data Resolution { label: Text, wording: Text, line: Int, vote: Vote }

// Returns the adopted motions, in the order of their adoption.
pub fn resolutions(outcome: Outcome) -> List<Resolution> {
  outcome.motions.filter_map(resolution).sorted_by(each => each.line)
}

fn resolution(motion: Motion) -> Resolution? {
  main = motion.main()
  if motion.is_withheld or main.status != :adopted { return none }

  for event in reverse motion.history {
    if event.question == main_question and event.kind is :voted(vote, :carried) {
      return Resolution {
        label: main.label,
        wording: words.join(main.wording),
        line: event.line,
        vote,
      }
    }
  }

  panic("a motion is only adopted by a vote")
}

pub fn describe_vote(vote: Vote) -> Text {
  tally = vote.tally
  abstaining = if tally.abstaining > 0 { ", {tally.abstaining} abstaining" } else { "" }
  "{tally.in_favor} for, {tally.against} against{abstaining}; {vote.present} present"
}

pub fn render(outcome: Outcome) -> Text {
  var blocks = resolutions(outcome).map(each => {
    "Resolution {each.label} (line {each.line}: {describe_vote(each.vote)})\n  {each.wording}\n"
  })

  if outcome.error_count() > 0 {
    blocks.push(incomplete_notice(outcome))
  } else if blocks.is_empty() {
    blocks.push("No resolutions were adopted.\n")
  }

  blocks.join("\n")
}

// This goes with the resolutions, so that a saved copy of them can't pass for the whole list.
fn incomplete_notice(outcome: Outcome) -> Text {
  errors = outcome.error_count().with_noun("error", "errors")
  labels = outcome.motions.filter_map(motion => if motion.is_withheld {
    motion.main().label
  } else {
    none
  })

  withheld = if labels.is_empty() { "" } else { " Withheld: {labels.join(", ")}." }
  "INCOMPLETE: the minutes have {errors}.{withheld}\n"
}
