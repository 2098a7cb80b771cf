// Makes up whole meetings, with a slow model of what the spec says about them. The model calls none
// of the program's code, and works each wording out afresh from the decisions.
import random

pub type Kind = before | after | start | end | strike | replace

pub type Fate = open | adopted | defeated | withdrawn | lapsed | undecided | unapplied

// One place where a change could be made: what's kept before it, what goes, and the rest.
data Placement { before: List<Text>, removed: List<Text>, after: List<Text> }

pub data Item {
  line: Int,
  parent: Int?,
  original: List<Text>,
  kind: Kind = :strike,
  target: List<Text> = [],
  fate: Fate = :open,
  last_vote: Text = "",

  // Only a motion has these. Its story goes on after it's withheld, though its trace doesn't.
  story: List<(Int, Text)> = [],
  error_line: Int? = none,
  recused: List<Int> = [],
  threshold: Rule? = none,
}

pub table Rule         | text: Str {
  simple               | "simple"
  two_thirds           | "two-thirds"
  unanimous            | "unanimous"
  half_cast            | "at least 1/2 of votes cast"
  over_half_present    | "more than 1/2 of members present"
  three_fifths_present | "at least 3/5 of members present"
  over_half_of_all     | "more than 1/2 of all members"
  third_of_all         | "at least 1/3 of all members"
}

fn some_rule(has_roll: Bool, edit rng: random.Rng) -> Rule {
  allowed = Rule.all.filter(rule => has_roll or not rule.text.ends_with("all members"))
  allowed[rng.below(allowed.size)]
}

fn Rule.passes(self, in_favor: Int, against: Int, present: Int, members: Int) -> Bool {
  in_favor > 0 and match self {
    :simple => in_favor > against
    :two_thirds => in_favor >= 2 * against
    :unanimous => against == 0
    :half_cast => in_favor >= against
    :over_half_present => in_favor > present - in_favor
    :three_fifths_present => 2 * in_favor >= 3 * (present - in_favor)
    :over_half_of_all => in_favor > members - in_favor
    :third_of_all => 2 * in_favor >= members - in_favor
  }
}

// An entry as it would read on one line, and the lines that it was typed on.
pub data Typed { text: Text, first_line: Int, last_line: Int }

pub data Model {
  quorum: Int,
  rule: Rule,
  has_roll: Bool,
  is_present: List<Bool>,
  lines: List<Text> = [],
  entries: List<Typed> = [],
  items: List<Item> = [],
  carried: List<Int> = [],  // These are in the order of their votes.
  problems: List<(Int, Text)> = [],
}

// Wording is a list of tokens, each of which is a word or a mark.
fn gap(left: Str, right: Str) -> Str {
  if left == "(" or right is "," | "." | ")" | "'" | "’" { "" } else { " " }
}

fn spell(tokens: [Text]) -> Text {
  var text = ""
  for at, token in tokens {
    if at > 0 { text.add(gap(tokens[at - 1], token)) }
    text.add(token)
  }

  text
}

fn quoted(tokens: [Text]) -> Text { "\"{spell(tokens).replace(`\`, `\\`).replace(`"`, `\"`)}\"" }

fn Item.sought(self, wording: [Text]) -> List<Text> {
  if @kind == :strike { wording } else { @target }
}

fn curled(tokens: [Text]) -> List<Text> { tokens.map(token => token.replace("'", "’")) }

// Returns each index at which the sought tokens begin.
fn occurrences(text: [Text], sought: [Text]) -> List<Int> {
  List
    .filled_by(text.size, at => at)
    .filter(at => curled(text[at..].first_items(sought.size)) == curled(sought))
}

fn placements(text: [Text], item: Item, wording: [Text]) -> List<Placement> {
  if item.kind == :start { return [Placement { before: [], removed: [], after: text }] }
  if item.kind == :end { return [Placement { before: text, removed: [], after: [] }] }

  sought = item.sought(wording)
  occurrences(text, sought).map(start => {
    end = start + sought.size
    match item.kind {
      :before => Placement { before: text[..start], removed: [], after: text[start..] }
      :after => Placement { before: text[..end], removed: [], after: text[end..] }
      else => Placement { before: text[..start], removed: text[start..end], after: text[end..] }
    }
  })
}

fn Model.added(self, id: Int) -> List<Text> {
  if @items[id].kind == :strike { [] } else { @wording(id) }
}

fn is_all_marks(tokens: [Text]) -> Bool {
  tokens.all(token => token is "(" | ")" | "," | "." | "'" | "’" | "|")
}

fn Placement.takes_every_word(self) -> Bool {
  kept = @before + @after
  kept.is_empty() or (is_all_marks(kept) and not is_all_marks(@removed))
}

// What no amendment may cut, with the words of the message about one that would.
table Inseparable | fault: Str                   | remedy: Str {
  possessive      | "has an apostrophe after it" | "the apostrophe too"
  abbreviation    | "would cut an abbreviation"  | "the whole abbreviation"
  number          | "would cut a number"         | "the whole number"
}

// Returns what the place before `text[at]` is inside. The number is typed with a no-break space.
fn inseparable_at(text: [Text], at: Int) -> Inseparable? {
  match (try text.get(at - 1), try text.get(at)) {
    (owner, "'" | "’") if owner.lower_ascii().ends_with("s") => :possessive
    ("a.m" | "U.S.A", ".") => :abbreviation
    ("12", "000") => :number
    else => none
  }
}

// Returns what naming `start..end` would cut. A possessive only counts at the end, and comes first.
fn cut_by(text: [Text], start: Int, end: Int) -> Inseparable? {
  (first, last) = (inseparable_at(text, start), inseparable_at(text, end))
  if first is none | some(:possessive) or last is some(:possessive) { last } else { first }
}

// Says why an amendment couldn't be applied to its parent as they both stand.
fn Model.misfit(self, id: Int) -> Text? {
  item = @items[id]
  up = try item.parent
  if item.kind is :start | :end { return none }

  text = @wording(up)
  sought = item.sought(@wording(id))
  named = "\"{spell(sought)}\""
  match occurrences(text, sought) {
    [] => "{named} isn't in Q{up}"
    [start] if cut_by(text, start, start + sought.size) is some(cut) =>
      "{named} {cut.fault} in Q{up}, so quote {cut.remedy}"
    [_] if item.kind == :strike and placements(text, item, sought)[0].takes_every_word() =>
      "it would strike every word of Q{up}"
    [_] => none
    else => "{named} is in Q{up} more than once"
  }
}

fn Model.wording(self, id: Int) -> List<Text> {
  var text = copy @items[id].original
  for inner in @carried {
    if @items[inner].parent == id {
      [place] =
        placements(text, @items[inner], @wording(inner)) else panic("it fitted when it was carried")
      text = place.before + @added(inner) + place.after
    }
  }

  text
}

pub fn Model.root(self, id: Int) -> Int {
  if @items[id].parent is some(up) { @root(up) } else { id }
}

fn Model.ids(self) -> List<Int> { List.filled_by(@items.size, id => id) }

fn Model.people(self) -> List<Int> { List.filled_by(@is_present.size, person => person) }

pub fn Model.is_withheld(self, id: Int) -> Bool { @items[@root(id)].error_line is not none }

pub fn Model.error_count(self) -> Int { @problems.count(each => each.1.starts_with("error")) }

pub fn Model.resolutions(self) -> List<Text> {
  @carried
    .filter(id => @items[id].parent is none and not @is_withheld(id))
    .map(id => "Resolution Q{id} ({@items[id].last_vote})\n  {spell(@wording(id))}\n")
}

pub fn Model.report(self) -> Text {
  blocks = @resolutions()
  if @error_count() == 0 {
    return if blocks.is_empty() { "No resolutions were adopted.\n" } else { blocks.join("\n") }
  }

  errors = @error_count().with_noun("error", "errors")
  withheld = @ids().filter(id => @items[id].error_line is not none).map(id => "Q{id}").join(", ")
  (blocks + ["INCOMPLETE: the minutes have {errors}. Withheld: {withheld}.\n"]).join("\n")
}

pub fn Model.messages(self, file: Str) -> Text {
  @problems.sorted_by(each => each.0).map(((line, text)) => "{file}:{line}: {text}\n").join("")
}

// Each motion's trace is followed by a blank line.
pub fn Model.traces(self) -> Text {
  var text = ""
  for id, item in @items {
    (last_line, _) = item.story.last() else continue
    text.add("Trace of Q{id} ({if @is_withheld(id) { "withheld" } else { item.fate.name }})\n")
    for (line, told) in item.story {
      text.add("  line {"{line}".pad_start("{last_line}".size)}  {told}\n")
      if told.contains(" withheld, ") { break }
    }

    text.add("\n")
  }

  text
}

fn Model.tell(edit self, id: Int, line: Int, text: Str) {
  root = @root(id)
  @items[root].story.push((line, "Q{id} {text}"))
}

fn Model.complain(edit self, line: Int, text: Str) { @problems.push((line, text)) }

fn Model.withhold(edit self, id: Int, line: Int, error_line: Int) {
  if @is_withheld(id) { return }

  root = @root(id)
  @items[root].error_line = error_line
  @tell(root, line, "withheld, because of the error at line {error_line}")
}

fn Model.carry(edit self, id: Int, line: Int) {
  if @misfit(id) is not none {
    @close(id, line, :unapplied)
    @withhold(id, line, error_line: @items[id].line)
    return
  }

  if @items[id].parent is some(up) {
    place = placements(@wording(up), @items[id], @wording(id))[0]
    @tell(up, line, "changed: {marked(place, @added(id))}")
  }

  @carried.push(id)
  @close(id, line, :adopted)
}

fn marked(place: Placement, added: [Text]) -> Text {
  var shown = List<(Text, Text)>()  // Each token, bare and with its marks.
  for (run, opening, closing) in [
    (copy place.before.last_items(8), "", ""),
    (copy place.removed, "[-", "-]"),
    (copy added, "\{+", "+}"),
    (copy place.after.first_items(8), "", ""),
  ] {
    for at, token in run {
      shown.push(
        (
          token,
          "{if at == 0 { opening } else { "" }}{token}{if at == run.size - 1 { closing } else { "" }}",
        )
      )
    }
  }

  var text = if place.before.size > 8 { "... " } else { "" }
  for at, (token, with_marks) in shown {
    text.add("{if at > 0 { gap(shown[at - 1].0, token) } else { "" }}{with_marks}")
  }

  if place.after.size > 8 { "{text} ..." } else { text }
}

fn Model.close(edit self, id: Int, line: Int, fate: Fate) {
  @items[id].fate = fate
  if fate != :adopted and @misfit(id) is some(why) {
    @tell(id, line, "doesn't fit: {why}")
    start = if fate == :unapplied {
      "error: Q{id} was carried at line {line}, but can't be applied"
    } else {
      "warning: Q{id} wasn't adopted, and at line {line} couldn't have been applied"
    }

    hint = @items[@root(id)].error_line.map(at => " (this may follow from the error at line {at})")
    @complain(@items[id].line, "{start}: {why}{hint else ""}")
  }

  amendments = @ids().filter(inner => @items[inner].parent == id)
  for inner in amendments {
    if @items[inner].fate == :open {
      @tell(inner, line, "lapsed, as Q{id} is closed")
      if fate == :adopted and not @is_withheld(id) {
        reason = "Q{id} was adopted without it at line {line}"
        @complain(@items[inner].line, "warning: Q{inner} lapsed: {reason}")
      }
    } else if @items[inner].fate == :adopted and fate != :adopted {
      @tell(inner, line, "has no effect, as Q{id} wasn't adopted")
    }
  }

  for inner in reverse amendments {
    if @items[inner].fate == :open { @close(inner, line, :lapsed) }
  }
}

fn Model.adjourn(edit self, line: Int) {
  for id in @ids() {
    if @items[id].parent is none and @items[id].fate == :open and not @is_withheld(id) {
      @tell(id, line, "was still open when the minutes ended")
      @complain(@items[id].line, "warning: Q{id} was never decided")
      @close(id, line, :undecided)
    }
  }
}

// Words that look like markup, like punctuation or like part of another word.
const odd_words: List<Text> = [
  "W1",
  "w1's",
  "ws",
  "$1,500.50",
  "500",
  "café",
  "9:30",
  "#2",
  "|",
  `1\2`,
  `6"4`,
]

// Each apostrophe may have been typed or pasted.
fn retyped(text: Str, edit rng: random.Rng) -> Text {
  var typed = ""
  for c in text.chars {
    if c is '\'' | '’' { typed.add(["'", "’"][rng.below(2)]) } else { typed.push_char(c) }
  }

  typed
}

// Whoever reads the phrase alone can tell what each of its marks leans on.
fn phrase(edit rng: random.Rng, most: Int) -> List<Text> {
  var tokens: List<Text> = if rng.below(10) == 0 { [","] } else { [] }
  for _ in 0..=rng.below(most) {
    word = if rng.below(6) == 0 { odd_words[rng.below(odd_words.size)] } else { "w{rng.below(40)}" }
    match rng.below(16) {
      0 => tokens.append(["(", word, ")"])
      1 => tokens.append([word, ","])
      2 => tokens.append([word, "."])
      3 => tokens.push(retyped("o'w{rng.below(2)}'s", edit rng))
      4 => tokens.append([["ws", "WS"][rng.below(2)], retyped("'", edit rng)])
      5 => tokens.append(["a.m .", "U.S.A .", "12 000"][rng.below(3)].words().map(t => "{t}"))
      else => tokens.push(word)
    }
  }

  tokens
}

// Types an entry, and returns its line. It may be continued at any of its separators.
fn Model.write(edit self, text: Str, edit rng: random.Rng, separator: Str = " ") -> Int {
  if rng.below(10) == 0 {
    @lines.push(if rng.below(2) == 0 { "" } else { "  # leave: O'Neill 0" })
  }

  @lines.push(" ".repeat(rng.below(3)))
  first_line = @lines.size
  spelling = if rng.below(2) == 0 { text.replace("é", "e\u{301}") } else { "{text}" }
  grouped = spelling.replace("12 000", ["12\u{a0}000", "12\u{202f}000"][rng.below(2)])
  for at, part in grouped.split_text(separator).list() {
    if at > 0 and rng.below(20) == 0 {
      @lines[@lines.size - 1].add(separator.trim())
      @lines.push(if rng.below(2) == 0 { "|" } else { "\t| " })
    } else if at > 0 {
      @lines[@lines.size - 1].add(separator)
    }

    @lines[@lines.size - 1].add(part)
  }

  @entries.push(Typed { text, first_line, last_line: @lines.size })
  first_line
}

fn Model.amend(edit self, parent: Int, edit rng: random.Rng) {
  text = @wording(parent)
  var target = if rng.below(12) == 0 {
    phrase(edit rng, 2)
  } else {
    // An apostrophe that's quoted without its word can't show which way it leans.
    var start = rng.below(text.size)
    if text[start] is "'" | "’" { start -= 1 }
    copy text[start..].first_items(1 + rng.below(2))
  }

  // A bracket that's quoted with only another mark can't show which way it leans.
  if target is ["(", "," | "." | ")"] { target.truncate(1) }

  for edit token in target { token = retyped(token, edit rng) }

  kind = Kind.all[rng.below(Kind.all.size)]
  original = if kind == :strike { target } else { phrase(edit rng, 3) }
  (ours, theirs) = (quoted(original), quoted(target))
  change = match kind {
    :before | :after => "insert {ours} {kind.name} {theirs}"
    :start | :end => "insert {ours} at {kind.name}"
    :strike => "strike {ours}"
    :replace => "replace {theirs} with {ours}"
  }

  line = @write("amend Q{@items.size} to Q{parent}: {change}", edit rng)
  @items.push(Item { line, parent, original, kind, target })
  @tell(@items.size - 1, line, "moved to amend Q{parent}: {change}")
}

fn Model.vote(edit self, id: Int, edit rng: random.Rng) {
  in_room = @people().filter(person => @is_present[person])
  present = in_room.count(person => not @items[@root(id)].recused.has(person))
  aside = if present < in_room.size {
    ", not counting {in_room.size - present} recused"
  } else {
    ""
  }

  // Without objection, everyone taking part agrees.
  is_unopposed = rng.below(6) == 0
  var in_favor = 0, against = 0, abstaining = 0
  dissent = if is_unopposed { 0 } else { 1 + rng.below(5) }
  for _ in 0..present {
    if rng.below(8) >= dissent {
      in_favor += 1
      continue
    }

    match rng.below(3) {
      0 => against += 1
      1 => abstaining += 1
      else => {}  // This member is in the room, but isn't counted.
    }
  }

  is_overcounted = not is_unopposed and rng.below(80) == 0
  if is_overcounted { abstaining = present + 1 - in_favor - against }

  var counts: List<Text> = ["{in_favor} for", "{against} against"]
  if abstaining > 0 { counts.push("{abstaining} abstaining") }
  if is_unopposed { counts = ["without objection"] }
  shown = "{counts.join(", ")}; {present} present{aside}"
  rng.shuffle(edit counts)
  line = @write("vote Q{id}: {counts.join(", ")}", edit rng)
  if is_overcounted {
    @complain(line, "error: the count adds up to {present + 1}, with only {present} present{aside}")
    @withhold(id, line, error_line: line)
  } else if present < @quorum {
    @tell(id, line, "vote rejected, no quorum ({shown})")
    reason = "{present} present{aside}, and the quorum is {@quorum}"
    @complain(line, "warning: the vote on Q{id} is rejected: {reason}")
  } else if (@items[id].threshold else @rule).passes(in_favor, against, present, @is_present.size) {
    @tell(id, line, "carried ({shown})")
    @items[id].last_vote = "line {line}: {shown}"
    @carry(id, line)
  } else {
    @tell(id, line, "defeated ({shown})")
    if is_unopposed and not @is_withheld(id) {
      reason = "{present} present{aside}, and it needs more of all members"
      @complain(line, "warning: Q{id} is defeated, though unopposed: {reason}")
    }

    @close(id, line, :defeated)
  }
}

// A name isn't always typed the same way, and with a roll it may have a remark in brackets.
fn Model.names(self, people: [Int], edit rng: random.Rng) -> Text {
  var names = List<Text>()
  for person in people {
    name = match rng.below(6) {
      0 | 1 => "O'NEILL  {person}"
      2 if @has_roll => "O'Neill {person} (7:4{rng.below(10)})"
      3 if @has_roll => "O'Neill (Pat (chair)) {person}"
      4 => "O'{" ".repeat(rng.below(2))}Neill{person}"
      else => "O'Neill {person}"
    }

    names.push(retyped(name, edit rng))
  }

  names.join(", ")
}

// One or two members are recused, whether or not they're in the room.
fn Model.recuse(edit self, id: Int, edit rng: random.Rng) {
  var people = @people().filter(person => not @items[id].recused.has(person))
  if not @has_roll or people.is_empty() { return }

  rng.shuffle(edit people)
  people.truncate(1 + rng.below(2))
  list = @names(people, edit rng)
  line = @write("recuse Q{id}: {list}", edit rng, ", ")
  @items[id].recused.append(people)
  @tell(id, line, "recused: {list.replace("  ", " ")}")
}

fn Model.set_threshold(edit self, id: Int, edit rng: random.Rng) {
  if @items[id].threshold is not none { return }

  rule = some_rule(@has_roll, edit rng)
  line = @write("threshold Q{id}: {rule.text}", edit rng)
  @items[id].threshold = rule
  @tell(id, line, "needs: {rule.text}")
}

// Up to three members come in or go out together.
fn Model.come_or_go(edit self, edit rng: random.Rng) {
  is_arrival = not @is_present[rng.below(@is_present.size)]
  var people = @people().filter(person => @is_present[person] != is_arrival)
  rng.shuffle(edit people)
  people.truncate(1 + rng.below(3))
  for person in people { @is_present[person] = is_arrival }

  list = @names(people, edit rng)
  _ = @write("{if is_arrival { "arrive" } else { "leave" }}: {list}", edit rng, ", ")
}

// Returns a quorum, and how the minutes state it.
fn some_quorum(members: Int, has_roll: Bool, edit rng: random.Rng) -> (Int, Text) {
  if not has_roll or rng.below(2) == 0 {
    quorum = 1 + rng.below(members * 2 / 3 + 1)
    return (quorum, "{quorum}")
  }

  parts = 2 + rng.below(3)
  is_strict = rng.below(2) == 0
  var quorum = 0
  while quorum * parts < members or (is_strict and quorum * parts == members) { quorum += 1 }
  (quorum, "{if is_strict { "more than" } else { "at least" }} 1/{parts} of all members")
}

pub fn made_up_meeting(edit rng: random.Rng) -> Model {
  members = 1 + rng.below(12)
  has_roll = rng.below(2) == 0
  (quorum, stated_quorum) = some_quorum(members, has_roll, edit rng)
  rule = some_rule(has_roll, edit rng)
  var model = Model { quorum, rule, has_roll, is_present: List.filled(members, true) }
  if has_roll {
    _ = model.write("members: {model.names(model.people(), edit rng)}", edit rng, ", ")
  }

  _ = model.write("arrive: {model.names(model.people(), edit rng)}", edit rng, ", ")

  // The rules are usually at the top, but hold for the whole file wherever they are.
  rules_at = List.filled_by(2, _ => if rng.below(4) == 0 { rng.below(60) } else { 0 })
  for step in 0..60 {
    if step == rules_at[0] { _ = model.write("quorum: {stated_quorum}", edit rng) }
    if step == rules_at[1] { _ = model.write("majority: {model.rule.text}", edit rng) }

    open = model.ids().filter(id => model.items[id].fate == :open)
    choice = rng.below(22)
    if open.is_empty() or choice == 0 {
      original = phrase(edit rng, if rng.below(4) == 0 { 20 } else { 6 })
      line = model.write("motion Q{model.items.size}: {spell(original)}", edit rng)
      model.items.push(Item { line, parent: none, original })
      model.tell(model.items.size - 1, line, "moved: {spell(original)}")
      continue
    }

    // The latest open question is the usual one, but any of them may be taken up.
    id = open[if rng.below(3) == 0 { rng.below(open.size) } else { open.size - 1 }]
    match choice {
      1 | 2 => model.come_or_go(edit rng)
      3 => {
        line = model.write("withdraw Q{id}", edit rng)
        model.tell(id, line, "withdrawn")
        model.close(id, line, :withdrawn)
      }
      4..=11 => model.amend(id, edit rng)
      20 => model.recuse(model.root(id), edit rng)
      21 => model.set_threshold(model.root(id), edit rng)
      else => model.vote(id, edit rng)
    }
  }

  model.adjourn(model.entries[model.entries.size - 1].first_line)
  model
}
