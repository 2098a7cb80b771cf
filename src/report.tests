import random
import ./helpers { error_lines, outcome_of }
import ./made_up { Fate, Rule, made_up_meeting }

fn printed(outcome: Outcome) -> List<Text> {
  blocks = render(outcome).split_text("\n\n").map(block => "{block.trim_end()}\n")
  blocks.filter(block => block.starts_with("Resolution "))
}

test "a meeting's resolutions and errors are the model's" (seed: u64) {
  var rng = random.new(seed)
  model = made_up_meeting(edit rng)
  outcome = outcome_of(model.lines.join("\n"))
  expect render(outcome) == model.report()
  expect error_lines(outcome)
    == model.problems.filter(each => each.1.starts_with("error")).map(each => each.0).sorted()
}

test "a motion that's passed over because of an earlier error is named as withheld" {
  minutes = """
    quorum: 3
    majority: simple
    arrive: Ann, Bo, Cy
    motion 1: Buy a shed.
    vote 1 3 for, 0 against
    motion 3: Thank Ann.
    vote 3: 3 for, 0 against
    """
  expect render(outcome_of(minutes)) == "INCOMPLETE: the minutes have 1 error. Withheld: 1, 3.\n"
}

// Returns an entry that's well formed, but contradicts the rest. Other kinds just get a stray mark.
fn slip(entry: Str) -> Text {
  if entry.strip_prefix("arrive") is some(rest) { return "leave{rest}" }
  if entry.strip_prefix("leave") is some(rest) { return "arrive{rest}" }
  if entry.starts_with("amend") { return entry.replace(" to Q", " to Z") }
  if entry.cut(' ').0 is "vote" | "withdraw" | "recuse" | "threshold" {
    return entry.replace("Q", "Z")
  }

  if entry.starts_with("members") { return "{entry}, o'neill 0 (again)" }
  "-{entry}"
}

test "a garbled line is reported, and never leads to a wrong resolution" (seed: u64) {
  var rng = random.new(seed)
  model = made_up_meeting(edit rng)
  var lines = copy model.lines
  entry = model.entries[rng.below(model.entries.size)]
  for at in entry.first_line..entry.last_line { lines[at] = "" }
  lines[entry.first_line - 1] = match rng.below(6) {
    0 => "x{entry.text}"
    1 => "{entry.text}\u{7}"
    2 => entry.text.replace(" ", "").replace(":", "")
    3 => "# a note\r{entry.text}"
    4 => slip(entry.text)
    else => "{entry.text.cut(':').0}:"
  }

  outcome = outcome_of(lines.join("\n"))
  expect error_lines(outcome).has(entry.first_line)
  for each in printed(outcome) { expect model.resolutions().has(each) }

  // Nor is everything thrown away: what was adopted above it stands, if the rules can still be
  // read.
  is_rule = entry.text.cut(':').0 is "quorum" | "majority" | "members"
  earlier =
    resolutions(outcome_of(model.lines.join("\n"))).count(each => each.line < entry.first_line)
  if is_rule {
    expect printed(outcome).is_empty()
  } else {
    expect printed(outcome).first_items(earlier) == model.resolutions()[..earlier]
  }
}

test "two entries that are run together never lead to a wrong resolution" (seed: u64) {
  var rng = random.new(seed)
  model = made_up_meeting(edit rng)
  between = each(" ", "")
  for _ in 0..8 {
    at = rng.below(model.entries.size - 1)
    (first, second) = (model.entries[at], model.entries[at + 1])

    is_continued = rng.below(2) == 0
    is_stray = is_continued and not second.text.starts_with("withdraw")

    // Any other entry is good markup in a wording, and nearly any on the line of a name.
    has_names = first.text.starts_with("arrive") or first.text.starts_with("leave")
    if first.text.starts_with("motion") and not is_stray { continue }
    if has_names and not is_continued { continue }

    var lines = copy model.lines
    for line in first.first_line..second.last_line { lines[line] = "" }
    lines[first.first_line - 1] = first.text
    if is_continued {
      lines[first.first_line] = "| {second.text}"
    } else {
      lines[first.first_line - 1].add("{between}{second.text}")
    }

    outcome = outcome_of(lines.join("\n"))
    expect error_lines(outcome).has(first.first_line + if is_stray { 1 } else { 0 })
    for each in printed(outcome) { expect model.resolutions().has(each) }
  }
}

test "the made-up meetings reach nested amendments, rejected votes and errors" {
  var rng = random.new(1)
  models = List.filled_by(100, _ => made_up_meeting(edit rng))
  is_nested = models.map(model => model.carried.any(id => {
    model.items[id].parent is some(up)
      and model.items[up].parent is not none
      and [up, model.root(id)].all(outer => model.carried.has(outer))
      and not model.is_withheld(id)
  }))

  expect is_nested.count(it_is => it_is) >= 10
  expect models.count(model => model.error_count() > 0) >= 10
  expect models.count(
    model => outcome_of(model.lines.join("\n")).problems
      .any(each => each.message.contains("quorum"))
  ) >= 10
}

test "the made-up meetings adopt and defeat motions under every majority" {
  var rng = random.new(1)
  models = List.filled_by(100, _ => made_up_meeting(edit rng))
  for rule in Rule.all {
    under_rule = models.filter(model => model.rule == rule)
    expect under_rule.any(model => model.resolutions().any(each => each.contains("abstaining")))
    expect under_rule.any(
      model => outcome_of(model.lines.join("\n")).motions
        .any(each => each.main().status == :defeated)
    )
  }
}

test "the made-up meetings reach every kind of warning and step" {
  var rng = random.new(1)
  models = List.filled_by(100, _ => made_up_meeting(edit rng))
  told = models.map(model => model.messages("in") + model.traces())
  for part in [
    "adds up to",
    "can't be applied",
    "couldn't have been applied",
    "isn't in",
    "more than once",
    "every word",
    "quote the apostrophe",
    "quote the whole abbreviation",
    "quote the whole number",
    "may follow",
    "never decided",
    " recused: ",
    " recused, and the quorum",
    " recused)",
    " needs: ",
    "carried (without objection",
    "no quorum (without objection",
    "though unopposed",
    "adopted without it",
    "has no effect",
    "changed: ... ",
    " ...\n",
    "[-,",
    "\{+(",
    `\"`,
  ] {
    expect told.any(text => text.contains(part))
  }
}

test "the made-up meetings adopt and defeat motions with thresholds and recusals" {
  var rng = random.new(1)
  items = List.filled_by(1000, _ => made_up_meeting(edit rng)).flat_map(model => model.items)
  for fate in [Fate.adopted, Fate.defeated] {
    decided = items.filter(item => item.fate == fate)
    for rule in Rule.all { expect decided.any(item => item.threshold == rule) }
    expect decided.count(item => not item.recused.is_empty()) >= 10
  }
}
