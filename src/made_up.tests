// Makes up whole meetings, with a slow model of what the spec says about them. The model calls none
// of the program's code, and works each wording out afresh from the decisions.
import random

pub type Kind = before | after | start | end | strike | replace

pub data Item {
  line: Int,
  parent: Int?,
  original: List<Text>,
  kind: Kind = :strike,
  target: List<Text> = [],
  is_closed: Bool = false,
  last_vote: Text = "",
}

pub table Rule         | text: Str {
  simple               | "simple"
  two_thirds           | "two-thirds"
  unanimous            | "unanimous"
  half_cast            | "at least 1/2 of votes cast"
  over_half_present    | "more than 1/2 of members present"
  three_fifths_present | "at least 3/5 of members present"
}

fn Rule.passes(self, in_favor: Int, against: Int, present: Int) -> Bool {
  in_favor > 0 and match self {
    :simple => in_favor > against
    :two_thirds => in_favor >= 2 * against
    :unanimous => against == 0
    :half_cast => in_favor >= against
    :over_half_present => in_favor > present - in_favor
    :three_fifths_present => 2 * in_favor >= 3 * (present - in_favor)
  }
}

// An entry as it would read on one line, and the lines that it was typed on.
pub data Typed { text: Text, first_line: Int, last_line: Int }

pub data Model {
  quorum: Int,
  rule: Rule,
  is_present: List<Bool>,
  lines: List<Text> = [],
  entries: List<Typed> = [],
  items: List<Item> = [],
  carried: List<Int> = [],  // These are in the order of their votes.
  spoiled: List<Int> = [],
  error_lines: List<Int> = [],
}

// Wording is a list of tokens, each of which is a word or a mark.
fn gap(left: Str, right: Str) -> Str {
  if left == "(" or right is "," | "." | ")" { "" } else { " " }
}

fn spell(tokens: [Text]) -> Text {
  var text = ""
  for at, token in tokens {
    if at > 0 { text.add(gap(tokens[at - 1], token)) }
    text.add(token)
  }

  text
}

fn quoted(tokens: [Text]) -> Text { "\"{spell(tokens).replace(`\`, `\\`).replace(`"`, `\"`)}\"" }

fn applied(text: [Text], item: Item, wording: [Text]) -> List<Text>? {
  if item.kind == :start { return wording + text }
  if item.kind == :end { return text + wording }

  sought = if item.kind == :strike { wording } else { item.target[..] }
  var results = List<List<Text>>()
  for at in 0..text.size {
    if text[at..].first_items(sought.size) != sought { continue }
    var result = copy text[..at]
    if item.kind == :after { result.extend(sought) }
    if item.kind != :strike { result.extend(wording) }
    if item.kind == :before { result.extend(sought) }
    results.push(result + text[at + sought.size..])
  }

  if results.size == 1 and not results[0].is_empty() { results[0] } else { none }
}

fn Model.wording(self, id: Int) -> List<Text> {
  var text = copy @items[id].original
  for inner in @carried {
    if @items[inner].parent == id {
      text =
        applied(text, @items[inner], @wording(inner)) else panic("it fitted when it was carried")
    }
  }

  text
}

pub fn Model.root(self, id: Int) -> Int {
  if @items[id].parent is some(up) { @root(up) } else { id }
}

fn Model.is_open(self, id: Int) -> Bool {
  not @items[id].is_closed and (if @items[id].parent is some(up) { @is_open(up) } else { true })
}

pub fn Model.resolutions(self) -> List<Text> {
  @carried
    .filter(id => @items[id].parent is none and not @spoiled.has(id))
    .map(id => "Resolution Q{id} ({@items[id].last_vote})\n  {spell(@wording(id))}\n")
}

pub fn Model.report(self) -> Text {
  blocks = @resolutions()
  if @error_lines.is_empty() {
    return if blocks.is_empty() { "No resolutions were adopted.\n" } else { blocks.join("\n") }
  }

  errors = @error_lines.size.with_noun("error", "errors")
  withheld = Set.of(@spoiled).keys().sorted().map(id => "Q{id}").join(", ")
  (blocks + ["INCOMPLETE: the minutes have {errors}. Withheld: {withheld}.\n"]).join("\n")
}

// Words that look like markup, like punctuation or like part of another word.
const odd_words: List<Text> = [
  "W1",
  "w1's",
  "$1,500.50",
  "500",
  "café",
  "9:30",
  "#2",
  "|",
  `a\b`,
  `6"x4`,
]

// Whoever reads the phrase alone can tell what each of its marks leans on.
fn phrase(edit rng: random.Rng, most: Int) -> List<Text> {
  var tokens: List<Text> = if rng.below(10) == 0 { [","] } else { [] }
  for _ in 0..=rng.below(most) {
    word = if rng.below(6) == 0 { odd_words[rng.below(odd_words.size)] } else { "w{rng.below(40)}" }
    match rng.below(16) {
      0 => tokens.append(["(", word, ")"])
      1 => tokens.append([word, ","])
      2 => tokens.append([word, "."])
      else => tokens.push(word)
    }
  }

  tokens
}

// Types an entry, and returns its line. It may be continued at any of its separators.
fn Model.write(edit self, text: Str, edit rng: random.Rng, separator: Str = " ") -> Int {
  if rng.below(10) == 0 {
    @lines.push(if rng.below(2) == 0 { "" } else { "  # leave: Member 0" })
  }

  @lines.push(" ".repeat(rng.below(3)))
  first_line = @lines.size
  spelling = if rng.below(2) == 0 { text.replace("é", "e\u{301}") } else { "{text}" }
  for at, part in spelling.split_text(separator).list() {
    if at > 0 and rng.below(20) == 0 {
      @lines.push(if rng.below(2) == 0 { "|" } else { "\t| " })
    } else if at > 0 {
      @lines[@lines.size - 1].add(separator)
    }

    @lines[@lines.size - 1].add(part)
  }

  @entries.push(Typed { text, first_line, last_line: @lines.size })
  first_line
}

fn Model.amend(edit self, parent: Int, edit rng: random.Rng) {
  text = @wording(parent)
  var target = if rng.below(12) == 0 {
    phrase(edit rng, 2)
  } else {
    copy text[rng.below(text.size)..].first_items(1 + rng.below(2))
  }

  // A bracket that's quoted with only another mark can't show which way it leans.
  if target is ["(", "," | "." | ")"] { target.truncate(1) }

  kind = Kind.all[rng.below(Kind.all.size)]
  original = if kind == :strike { target } else { phrase(edit rng, 3) }
  (ours, theirs) = (quoted(original), quoted(target))
  change = match kind {
    :before | :after => "insert {ours} {kind.name} {theirs}"
    :start | :end => "insert {ours} at {kind.name}"
    :strike => "strike {ours}"
    :replace => "replace {theirs} with {ours}"
  }

  line = @write("amend Q{@items.size} to Q{parent}: {change}", edit rng)
  @items.push(Item { line, parent, original, kind, target })
}

fn Model.vote(edit self, id: Int, edit rng: random.Rng) {
  present = @is_present.count(is_here => is_here)
  var in_favor = 0, against = 0, abstaining = 0
  dissent = 1 + rng.below(5)
  for _ in 0..present {
    if rng.below(8) >= dissent {
      in_favor += 1
      continue
    }

    match rng.below(3) {
      0 => against += 1
      1 => abstaining += 1
      else => {}  // This member is in the room, but isn't counted.
    }
  }

  is_overcounted = rng.below(80) == 0
  if is_overcounted { abstaining = present + 1 - in_favor - against }

  var counts: List<Text> = ["{in_favor} for", "{against} against"]
  if abstaining > 0 { counts.push("{abstaining} abstaining") }
  shown = "{counts.join(", ")}; {present} present"
  rng.shuffle(edit counts)
  line = @write("vote Q{id}: {counts.join(", ")}", edit rng)
  if is_overcounted {
    @spoiled.push(@root(id))
    @error_lines.push(line)
    return
  }

  if present < @quorum { return }

  @items[id].is_closed = true
  @items[id].last_vote = "line {line}: {shown}"
  if not @rule.passes(in_favor, against, present) { return }

  if @items[id].parent is some(up) and applied(@wording(up), @items[id], @wording(id)) is none {
    @spoiled.push(@root(id))
    @error_lines.push(@items[id].line)
  } else {
    @carried.push(id)
  }
}

// Up to three members come in or go out together, and a name isn't always typed the same way.
fn Model.come_or_go(edit self, edit rng: random.Rng) {
  is_arrival = not @is_present[rng.below(@is_present.size)]
  var people = List.filled_by(@is_present.size, person => person)
  people.retain(person => @is_present[person] != is_arrival)
  rng.shuffle(edit people)
  people.truncate(1 + rng.below(3))
  for person in people { @is_present[person] = is_arrival }

  names =
    people.map(person => if rng.below(3) == 0 { "MEMBER  {person}" } else { "Member {person}" })
  _ = @write("{if is_arrival { "arrive" } else { "leave" }}: {names.join(", ")}", edit rng, ", ")
}

pub fn made_up_meeting(edit rng: random.Rng) -> Model {
  members = 1 + rng.below(12)
  var model = Model {
    quorum: 1 + rng.below(members * 2 / 3 + 1),
    rule: Rule.all[rng.below(Rule.all.size)],
    is_present: List.filled(members, true),
  }

  names = List.filled_by(members, person => "Member {person}")
  _ = model.write("arrive: {names.join(", ")}", edit rng, ", ")

  // The rules are usually at the top, but hold for the whole file wherever they are.
  rules_at = List.filled_by(2, _ => if rng.below(4) == 0 { rng.below(60) } else { 0 })
  for step in 0..60 {
    if step == rules_at[0] { _ = model.write("quorum: {model.quorum}", edit rng) }
    if step == rules_at[1] { _ = model.write("majority: {model.rule.text}", edit rng) }

    open = List.filled_by(model.items.size, id => id).filter(id => model.is_open(id))
    roll = rng.below(20)
    if open.is_empty() or roll == 0 {
      original = phrase(edit rng, if rng.below(4) == 0 { 20 } else { 6 })
      line = model.write("motion Q{model.items.size}: {spell(original)}", edit rng)
      model.items.push(Item { line, parent: none, original })
      continue
    }

    // The latest open question is the usual one, but any of them may be taken up.
    id = open[if rng.below(3) == 0 { rng.below(open.size) } else { open.size - 1 }]
    match roll {
      1 | 2 => model.come_or_go(edit rng)
      3 => {
        _ = model.write("withdraw Q{id}", edit rng)
        model.items[id].is_closed = true
      }
      4..=11 => model.amend(id, edit rng)
      else => model.vote(id, edit rng)
    }
  }

  model
}
