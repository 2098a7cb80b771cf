// Damages sound minutes, and checks that the damage is reported and leads to no wrong resolution.
import random
import ./helpers { error_lines, outcome_of }
import ./made_up/drawing { made_up_meeting }
import ./meeting { Outcome }
import ./report
import ./tracing

fn printed(outcome: Outcome) -> List<Text> {
  blocks = report.render(outcome).split_text("\n\n").map(block => "{block.trim_end()}\n")
  blocks.filter(block => block.starts_with("Resolution "))
}

// Returns an entry that's well formed, but contradicts the rest. Other kinds just get a stray mark.
fn slip(entry: Str) -> Text {
  if entry.strip_prefix("arrive") is some(rest) { return "leave{rest}" }
  if entry.strip_prefix("leave") is some(rest) { return "arrive{rest}" }
  if entry.starts_with("amend") { return entry.replace(" to Q", " to Z") }
  if entry.cut(' ').0 is "vote" | "withdraw" | "recuse" | "threshold" {
    return entry.replace("Q", "Z")
  }

  if entry.starts_with("members") { return "{entry}, o'neill 0 (again)" }
  "-{entry}"
}

test "a garbled line is reported, and never leads to a wrong resolution" (seed: u64) {
  var rng = random.new(seed)
  made = made_up_meeting(edit rng)
  var lines = copy made.lines
  entry = made.entries[rng.below(made.entries.size)]
  for at in entry.first_line..entry.last_line { lines[at] = "" }
  lines[entry.first_line - 1] = match rng.below(6) {
    0 => "x{entry.text}"
    1 => "{entry.text}\u{7}"
    2 => entry.text.replace(" ", "").replace(":", "")
    3 => "# a note\r{entry.text}"
    4 => slip(entry.text)
    else => "{entry.text.cut(':').0}:"
  }

  outcome = outcome_of(lines.join("\n"))
  expect error_lines(outcome).has(entry.first_line)
  for each in printed(outcome) { expect made.model.resolutions().has(each) }

  // Nor is everything thrown away: what was adopted above it stands, if the rules can still be
  // read.
  is_rule = entry.text.cut(':').0 is "quorum" | "majority" | "members"
  sound = outcome_of(made.file())
  earlier = report.resolutions(sound).count(each => each.line < entry.first_line)
  if is_rule {
    expect printed(outcome).is_empty()
  } else {
    expect printed(outcome).first_items(earlier) == made.model.resolutions()[..earlier]
  }
}

test "two entries that are run together never lead to a wrong resolution" (seed: u64) {
  var rng = random.new(seed)
  made = made_up_meeting(edit rng)
  between = each(" ", "")
  for _ in 0..8 {
    at = rng.below(made.entries.size - 1)
    (first, second) = (made.entries[at], made.entries[at + 1])

    is_continued = rng.below(2) == 0
    is_stray = is_continued and not second.text.starts_with("withdraw")

    // Any other entry is good markup in a wording, and nearly any on the line of a name.
    has_names = first.text.starts_with("arrive") or first.text.starts_with("leave")
    if first.text.starts_with("motion") and not is_stray { continue }
    if has_names and not is_continued { continue }

    var lines = copy made.lines
    for line in first.first_line..second.last_line { lines[line] = "" }
    lines[first.first_line - 1] = first.text
    if is_continued {
      lines[first.first_line] = "| {second.text}"
    } else {
      lines[first.first_line - 1].add("{between}{second.text}")
    }

    outcome = outcome_of(lines.join("\n"))
    expect error_lines(outcome).has(first.first_line + if is_stray { 1 } else { 0 })
    for each in printed(outcome) { expect made.model.resolutions().has(each) }
  }
}

const sample: [u8] = embed "../examples/allotments.txt"
const sample_with_roll: [u8] = embed "../examples/bylaws.txt"

test "no damage to a file makes the program panic" (seed: u64, bytes: List<u8>) {
  var rng = random.new(seed)
  var file = copy each(sample, sample_with_roll)
  for byte in bytes.first_items(4) {
    at = rng.below(file.size)
    match rng.below(3) {
      0 => file[at] = byte
      1 => file[at] = file[rng.below(file.size)]
      else => _ = file.remove(at)
    }
  }

  outcome = outcome_of(file)
  for motion in outcome.motions { expect tracing.render(motion).starts_with("Trace of ") }
  expect report.render(outcome).contains("INCOMPLETE") == (outcome.error_count() > 0)
}
