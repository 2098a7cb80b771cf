// Tells the story of each motion, a line for each thing that happened to it.
import ./change { Action }
import ./motion { Event, Excerpt, Motion }
import ./problem
import ./report
import ./voting { Verdict }
import ./words { Word }

// The story of a withheld motion stops at the error, since the rest of it would be a guess.
pub fn render(motion: Motion) -> Text {
  status = if motion.is_withheld { "withheld" } else { motion.main().status.name }
  width = "{motion.history[motion.history.size - 1].line}".size
  var text = "Trace of {motion.main().label} ({status})\n"
  for event in motion.history {
    text.add("  line {"{event.line}".pad_start(width)}  {describe(motion, event)}\n")
    if event.kind is :withheld(_) { break }
  }

  text
}

fn describe(motion: Motion, event: Event) -> Text {
  question = motion.questions[event.question]
  parent = if question.amends is none { "" } else { motion.parent_of(event.question).label[..] }
  story = match event.kind {
    :moved(wording) => match question.amends {
      some(amends) => "moved to amend {parent}: {describe_change(amends.action, wording)}"
      none => "moved: {words.join(wording)}"
    }
    :voted(vote, verdict) => "{describe_verdict(verdict)} ({report.describe_vote(vote)})"
    :rewritten(excerpt) => "changed: {describe_excerpt(excerpt)}"
    :withdrawn => "withdrawn"
    :lapsed => "lapsed, as {parent} is closed"
    :undecided => "was still open when the minutes ended"
    :fell_with_parent => "has no effect, as {parent} wasn't adopted"
    :misfit(why) => "doesn't fit: {problem.describe_misfit(why, parent)}"
    :withheld(error_line) => "withheld, because of the error at line {error_line}"
    :recused(typed) => "recused: {typed}"
    :given_threshold(typed) => "needs: {typed}"
  }

  "{question.label} {story}"
}

table describe_verdict(verdict: Verdict) -> Str {
  :carried   => "carried"
  :lost      => "defeated"
  :no_quorum => "vote rejected, no quorum"
}

fn describe_change(action: Action, wording: [Word]) -> Text {
  match action {
    :insert_at_start => "insert {quoted(wording)} at start"
    :insert_at_end => "insert {quoted(wording)} at end"
    :insert_before(anchor) => "insert {quoted(wording)} before {quoted(anchor)}"
    :insert_after(anchor) => "insert {quoted(wording)} after {quoted(anchor)}"
    :strike => "strike {quoted(wording)}"
    :replace(target) => "replace {quoted(target)} with {quoted(wording)}"
  }
}

fn quoted(phrase: [Word]) -> Text {
  "\"{words.join(phrase).replace("\\", "\\\\").replace("\"", "\\\"")}\""
}

// Marks the change as a word diff does: "Buy a [-shed-] {+barn+}."
fn describe_excerpt(excerpt: Excerpt) -> Text {
  runs: List<(Str, [Word], Str)> = [
    (if excerpt.is_cut_before { "... " } else { "" }, excerpt.before, ""),
    ("[-", excerpt.removed, "-]"),
    ("\{+", excerpt.added, "+}"),
    ("", excerpt.after, if excerpt.is_cut_after { " ..." } else { "" }),
  ]
  shown = runs.filter(run => not run.1.is_empty())
  var text = ""
  for at, (opening, run, closing) in shown {
    if at > 0 { text.add(words.gap(shown[at - 1].1, run)) }
    text.add("{opening}{words.join(run)}{closing}")
  }

  text
}
