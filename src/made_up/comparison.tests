// Compares the program with the model, and checks that the made-up meetings are varied enough.
import random
import server/scenarios { run_command }
import ../helpers { error_lines, outcome_of }
import ../main
import ../report
import ./drawing { MadeUp, made_up_meeting }
import ./model { Fate, Rule }

test "a meeting's resolutions and errors are the model's" (seed: u64) {
  var rng = random.new(seed)
  made = made_up_meeting(edit rng)
  model = made.model
  outcome = outcome_of(made.file())
  expect report.render(outcome) == model.report()
  expect error_lines(outcome)
    == model.problems.filter(each => each.1.starts_with("error")).map(each => each.0).sorted()
}

test "a meeting's traces, report, warnings and exit code are the model's" (seed: u64)
    with scenarios {
  var rng = random.new(seed)
  made = made_up_meeting(edit rng)
  model = made.model
  file = made.lines.join(if rng.below(4) == 0 { "\r\n" } else { "\n" })
  scenarios.run(main.main, autostart: false, files: [("in", file)], () => {
    result = run_command("--trace in")
    expect result.stdout == model.traces() + model.report()
    expect result.stderr == model.messages("in")
    expect result.exit_code == if model.error_count() > 0 { 1 } else { 0 }
  })
}

// The same meetings on every run.
fn usual_meetings(count: Int) -> List<MadeUp> {
  var rng = random.new(1)
  List.filled_by(count, _ => made_up_meeting(edit rng))
}

test "the made-up meetings reach nested amendments, rejected votes and errors" {
  meetings = usual_meetings(100)
  models = meetings.map(made => made.model)
  is_nested = models.map(model => model.carried.any(id => {
    model.items[id].parent is some(up)
      and model.items[up].parent is not none
      and [up, model.root(id)].all(outer => model.carried.has(outer))
      and not model.is_withheld(id)
  }))

  expect is_nested.count(it_is => it_is) >= 10
  expect models.count(model => model.error_count() > 0) >= 10
  expect meetings.count(
    made => outcome_of(made.file()).problems.any(each => each.message.contains("quorum"))
  ) >= 10
}

test "the made-up meetings adopt and defeat motions under every majority" {
  meetings = usual_meetings(100)
  for rule in Rule.all {
    under_rule = meetings.filter(made => made.model.rule == rule)
    expect under_rule.any(made => made.model.resolutions().any(each => each.contains("abstaining")))
    expect under_rule.any(
      made => outcome_of(made.file()).motions.any(each => each.main().status == :defeated)
    )
  }
}

test "the made-up meetings reach every kind of warning and step" {
  told = usual_meetings(100).map(made => made.model.messages("in") + made.model.traces())
  for part in [
    "adds up to",
    "can't be applied",
    "couldn't have been applied",
    "isn't in",
    "more than once",
    "every word",
    "quote the apostrophe",
    "quote the whole abbreviation",
    "quote the whole number",
    "may follow",
    "never decided",
    " recused: ",
    " recused, and the quorum",
    " recused)",
    " needs: ",
    "carried (without objection",
    "no quorum (without objection",
    "though unopposed",
    "adopted without it",
    "has no effect",
    "changed: ... ",
    " ...\n",
    "[-,",
    "\{+(",
    `\"`,
  ] {
    expect told.any(text => text.contains(part))
  }
}

test "the made-up meetings adopt and defeat motions with thresholds and recusals" {
  items = usual_meetings(1000).flat_map(made => made.model.items)
  for fate in [Fate.adopted, Fate.defeated] {
    decided = items.filter(item => item.fate == fate)
    for rule in Rule.all { expect decided.any(item => item.threshold == rule) }
    expect decided.count(item => not item.recused.is_empty()) >= 10
  }
}
