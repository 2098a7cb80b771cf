// Makes up whole meetings, and compares their resolutions with a slow model of the spec. The model
// calls none of the program's code, and works each wording out afresh from the decisions.
import random
import ./markup

type Kind = before | after | start | end | strike | replace

data Item {
  line: Int,
  parent: Int?,
  original: List<Text>,
  kind: Kind = :strike,
  target: List<Text> = [],
  is_closed: Bool = false,
}

data Model {
  lines: List<Text> = ["quorum: 3", "majority: simple", "arrive: P0, P1, P2, P3"],
  is_present: List<Bool> = [true, true, true, true, false],
  items: List<Item> = [],
  carried: List<Int> = [],  // These are in the order of their votes.
  spoiled: List<Int> = [],
  error_lines: List<Int> = [],
}

fn applied(text: [Text], item: Item, wording: [Text]) -> List<Text>? {
  if item.kind == :start { return wording + text }
  if item.kind == :end { return text + wording }

  sought = if item.kind == :strike { wording } else { item.target[..] }
  var results = List<List<Text>>()
  for at in 0..text.size {
    if text[at..].first_items(sought.size) != sought { continue }
    var result = copy text[..at]
    if item.kind == :after { result.extend(sought) }
    if item.kind != :strike { result.extend(wording) }
    if item.kind == :before { result.extend(sought) }
    results.push(result + text[at + sought.size..])
  }

  if results.size == 1 and not results[0].is_empty() { results[0] } else { none }
}

fn Model.wording(self, id: Int) -> List<Text> {
  var text = copy @items[id].original
  for inner in @carried {
    if @items[inner].parent == id {
      text =
        applied(text, @items[inner], @wording(inner)) else panic("it fitted when it was carried")
    }
  }

  text
}

fn Model.root(self, id: Int) -> Int {
  if @items[id].parent is some(up) { @root(up) } else { id }
}

fn Model.is_open(self, id: Int) -> Bool {
  not @items[id].is_closed and (if @items[id].parent is some(up) { @is_open(up) } else { true })
}

fn Model.resolutions(self) -> List<Text> {
  @carried
    .filter(id => @items[id].parent is none and not @spoiled.has(id))
    .map(id => "Q{id}: {@wording(id).join(" ")}")
}

fn phrase(edit rng: random.Rng, most: Int) -> List<Text> {
  List.filled_by(1 + rng.below(most), _ => "w{rng.below(25)}")
}

fn Model.amend(edit self, parent: Int, edit rng: random.Rng) {
  text = @wording(parent)
  target = if rng.below(12) == 0 {
    phrase(edit rng, 2)
  } else {
    copy text[rng.below(text.size)..].first_items(1 + rng.below(2))
  }

  kind = Kind.all[rng.below(Kind.all.size)]
  original = if kind == :strike { target } else { phrase(edit rng, 3) }
  (ours, theirs) = ("\"{original.join(" ")}\"", "\"{target.join(" ")}\"")
  change = match kind {
    :before | :after => "insert {ours} {kind.name} {theirs}"
    :start | :end => "insert {ours} at {kind.name}"
    :strike => "strike {ours}"
    :replace => "replace {theirs} with {ours}"
  }

  @lines.push("amend Q{@items.size} to Q{parent}: {change}")
  @items.push(Item { line: @lines.size, parent, original, kind, target })
}

fn Model.vote(edit self, id: Int, edit rng: random.Rng) {
  present = @is_present.count(is_here => is_here)
  against = rng.below(present / 2 + 1)
  in_favor = max(present - against - rng.below(2), 0)
  @lines.push("vote Q{id}: {in_favor} for, {against} against")
  if present < 3 { return }

  @items[id].is_closed = true
  if in_favor <= against { return }

  if @items[id].parent is some(up) and applied(@wording(up), @items[id], @wording(id)) is none {
    @spoiled.push(@root(id))
    @error_lines.push(@items[id].line)
  } else {
    @carried.push(id)
  }
}

fn made_up_meeting(edit rng: random.Rng) -> Model {
  var model = Model {}
  for _ in 0..60 {
    open = List.filled_by(model.items.size, id => id).filter(id => model.is_open(id))
    roll = rng.below(20)
    if open.is_empty() or roll == 0 {
      original = phrase(edit rng, 6)
      model.lines.push("motion Q{model.items.size}: {original.join(" ")}")
      model.items.push(Item { line: model.lines.size, parent: none, original })
      continue
    }

    // The latest open question is the usual one, but any of them may be taken up.
    id = open[if rng.below(3) == 0 { rng.below(open.size) } else { open.size - 1 }]
    match roll {
      1 | 2 => {
        person = rng.below(5)
        model.lines.push("{if model.is_present[person] { "leave" } else { "arrive" }}: P{person}")
        model.is_present[person] = not model.is_present[person]
      }
      3 => {
        model.lines.push("withdraw Q{id}")
        model.items[id].is_closed = true
      }
      4..=11 => model.amend(id, edit rng)
      else => model.vote(id, edit rng)
    }
  }

  model
}

fn held(lines: [Text]) -> Outcome { meeting.hold(markup.parse(lines.join("\n"))) }

fn printed(outcome: Outcome) -> List<Text> {
  resolutions(outcome).map(each => "{each.label}: {each.wording}")
}

fn error_lines(outcome: Outcome) -> List<Int> {
  outcome.problems.filter(each => each.severity == :error).map(each => each.line)
}

test "a meeting's resolutions and errors are the model's" (seed: u64) {
  var rng = random.new(seed)
  model = made_up_meeting(edit rng)
  outcome = held(model.lines)
  expect printed(outcome) == model.resolutions()
  expect error_lines(outcome) == model.error_lines.sorted()
}

test "a garbled line is reported, and never leads to a wrong resolution" (seed: u64) {
  var rng = random.new(seed)
  model = made_up_meeting(edit rng)
  var lines = copy model.lines
  at = rng.below(lines.size)
  lines[at] = match rng.below(4) {
    0 => "x{lines[at]}"
    1 => "{lines[at]}\u{7}"
    2 => lines[at].replace(" ", "").replace(":", "")
    else => "{lines[at].cut(':').0}:"
  }

  outcome = held(lines)
  expect error_lines(outcome).has(at + 1)
  for each in printed(outcome) { expect model.resolutions().has(each) }
}

test "the made-up meetings reach nested amendments, rejected votes and errors" {
  var rng = random.new(1)
  models = List.filled_by(100, _ => made_up_meeting(edit rng))
  is_nested = models.map(model => model.carried.any(id => {
    model.items[id].parent is some(up)
      and model.items[up].parent is not none
      and [up, model.root(id)].all(outer => model.carried.has(outer))
      and not model.spoiled.has(model.root(id))
  }))

  expect is_nested.count(it_is => it_is) >= 10
  expect models.count(model => not model.error_lines.is_empty()) >= 10
  expect models.count(
    model => held(model.lines).problems.any(each => each.message.contains("quorum"))
  ) >= 10
}
