// A slow model of what the spec says about a meeting. It calls none of the program's code, draws
// nothing at random, and works each wording out afresh from the decisions. Question n is "Qn".

pub type Kind = before | after | start | end | strike | replace

pub type Fate = open | adopted | defeated | withdrawn | lapsed | undecided | unapplied

// One place where a change could be made: what's kept before it, what goes, and the rest.
data Placement { before: List<Text>, removed: List<Text>, after: List<Text> }

pub data Item {
  line: Int,
  parent: Int?,
  original: List<Text>,
  kind: Kind = :strike,
  target: List<Text> = [],
  fate: Fate = :open,
  last_vote: Text = "",

  // Only a motion has these. Its story goes on after it's withheld, though its trace doesn't.
  story: List<(Int, Text)> = [],
  error_line: Int? = none,
  recused: List<Int> = [],
  threshold: Rule? = none,
}

pub table Rule         | text: Str {
  simple               | "simple"
  two_thirds           | "two-thirds"
  unanimous            | "unanimous"
  half_cast            | "at least 1/2 of votes cast"
  over_half_present    | "more than 1/2 of members present"
  three_fifths_present | "at least 3/5 of members present"
  over_half_of_all     | "more than 1/2 of all members"
  third_of_all         | "at least 1/3 of all members"
}

// Returns the fewest members who are at least one part in so many of them all, or more than that.
pub fn quorum_of(members: Int, parts: Int, is_strict: Bool) -> Int {
  var quorum = 0
  while quorum * parts < members or (is_strict and quorum * parts == members) { quorum += 1 }
  quorum
}

fn Rule.passes(self, in_favor: Int, against: Int, present: Int, members: Int) -> Bool {
  in_favor > 0 and match self {
    :simple => in_favor > against
    :two_thirds => in_favor >= 2 * against
    :unanimous => against == 0
    :half_cast => in_favor >= against
    :over_half_present => in_favor > present - in_favor
    :three_fifths_present => 2 * in_favor >= 3 * (present - in_favor)
    :over_half_of_all => in_favor > members - in_favor
    :third_of_all => 2 * in_favor >= members - in_favor
  }
}

pub data Count { in_favor: Int = 0, against: Int = 0, abstaining: Int = 0 }

// The parts of a vote's entry, in the order that they're shown. With no count, it had no objection.
pub fn parts_of(count: Count?) -> List<Text> {
  given = count else return ["without objection"]
  var parts: List<Text> = ["{given.in_favor} for", "{given.against} against"]
  if given.abstaining > 0 { parts.push("{given.abstaining} abstaining") }
  parts
}

pub data Model {
  quorum: Int,
  rule: Rule,
  is_present: List<Bool>,
  items: List<Item> = [],
  carried: List<Int> = [],  // These are in the order of their votes.
  problems: List<(Int, Text)> = [],
}

// Wording is a list of tokens, each of which is a word or a mark.
fn gap(left: Str, right: Str) -> Str {
  if left == "(" or right is "," | "." | ")" | "'" | "’" { "" } else { " " }
}

pub fn spell(tokens: [Text]) -> Text {
  var text = ""
  for at, token in tokens {
    if at > 0 { text.add(gap(tokens[at - 1], token)) }
    text.add(token)
  }

  text
}

fn quoted(tokens: [Text]) -> Text { "\"{spell(tokens).replace(`\`, `\\`).replace(`"`, `\"`)}\"" }

pub fn spell_change(kind: Kind, wording: [Text], target: [Text]) -> Text {
  (ours, theirs) = (quoted(wording), quoted(target))
  match kind {
    :before | :after => "insert {ours} {kind.name} {theirs}"
    :start | :end => "insert {ours} at {kind.name}"
    :strike => "strike {ours}"
    :replace => "replace {theirs} with {ours}"
  }
}

fn Item.sought(self, wording: [Text]) -> List<Text> {
  if @kind == :strike { wording } else { @target }
}

fn curled(tokens: [Text]) -> List<Text> { tokens.map(token => token.replace("'", "’")) }

// Returns each index at which the sought tokens begin.
fn occurrences(text: [Text], sought: [Text]) -> List<Int> {
  List
    .filled_by(text.size, at => at)
    .filter(at => curled(text[at..].first_items(sought.size)) == curled(sought))
}

fn placements(text: [Text], item: Item, wording: [Text]) -> List<Placement> {
  if item.kind == :start { return [Placement { before: [], removed: [], after: text }] }
  if item.kind == :end { return [Placement { before: text, removed: [], after: [] }] }

  sought = item.sought(wording)
  occurrences(text, sought).map(start => {
    end = start + sought.size
    match item.kind {
      :before => Placement { before: text[..start], removed: [], after: text[start..] }
      :after => Placement { before: text[..end], removed: [], after: text[end..] }
      else => Placement { before: text[..start], removed: text[start..end], after: text[end..] }
    }
  })
}

fn Model.added(self, id: Int) -> List<Text> {
  if @items[id].kind == :strike { [] } else { @wording(id) }
}

fn is_all_marks(tokens: [Text]) -> Bool {
  tokens.all(token => token is "(" | ")" | "," | "." | "'" | "’" | "|")
}

fn Placement.takes_every_word(self) -> Bool {
  kept = @before + @after
  kept.is_empty() or (is_all_marks(kept) and not is_all_marks(@removed))
}

// What no amendment may cut, with the words of the message about one that would.
table Inseparable | fault: Str                   | remedy: Str {
  possessive      | "has an apostrophe after it" | "the apostrophe too"
  abbreviation    | "would cut an abbreviation"  | "the whole abbreviation"
  number          | "would cut a number"         | "the whole number"
}

// Returns what the place before `text[at]` is inside. The number is typed with a no-break space.
fn inseparable_at(text: [Text], at: Int) -> Inseparable? {
  match (try text.get(at - 1), try text.get(at)) {
    (owner, "'" | "’") if owner.lower_ascii().ends_with("s") => :possessive
    ("a.m" | "U.S.A", ".") => :abbreviation
    ("12", "000") => :number
    else => none
  }
}

// Returns what naming `start..end` would cut. A possessive only counts at the end, and comes first.
fn cut_by(text: [Text], start: Int, end: Int) -> Inseparable? {
  (first, last) = (inseparable_at(text, start), inseparable_at(text, end))
  if first is none | some(:possessive) or last is some(:possessive) { last } else { first }
}

// Says why an amendment couldn't be applied to its parent as they both stand.
fn Model.misfit(self, id: Int) -> Text? {
  item = @items[id]
  up = try item.parent
  if item.kind is :start | :end { return none }

  text = @wording(up)
  sought = item.sought(@wording(id))
  named = "\"{spell(sought)}\""
  match occurrences(text, sought) {
    [] => "{named} isn't in Q{up}"
    [start] if cut_by(text, start, start + sought.size) is some(cut) =>
      "{named} {cut.fault} in Q{up}, so quote {cut.remedy}"
    [_] if item.kind == :strike and placements(text, item, sought)[0].takes_every_word() =>
      "it would strike every word of Q{up}"
    [_] => none
    else => "{named} is in Q{up} more than once"
  }
}

pub fn Model.wording(self, id: Int) -> List<Text> {
  var text = copy @items[id].original
  for inner in @carried {
    if @items[inner].parent == id {
      [place] =
        placements(text, @items[inner], @wording(inner)) else panic("it fitted when it was carried")
      text = place.before + @added(inner) + place.after
    }
  }

  text
}

pub fn Model.root(self, id: Int) -> Int {
  if @items[id].parent is some(up) { @root(up) } else { id }
}

pub fn Model.ids(self) -> List<Int> { List.filled_by(@items.size, id => id) }

pub fn Model.people(self) -> List<Int> { List.filled_by(@is_present.size, person => person) }

pub fn Model.is_withheld(self, id: Int) -> Bool { @items[@root(id)].error_line is not none }

pub fn Model.error_count(self) -> Int { @problems.count(each => each.1.starts_with("error")) }

pub fn Model.resolutions(self) -> List<Text> {
  @carried
    .filter(id => @items[id].parent is none and not @is_withheld(id))
    .map(id => "Resolution Q{id} ({@items[id].last_vote})\n  {spell(@wording(id))}\n")
}

pub fn Model.report(self) -> Text {
  blocks = @resolutions()
  if @error_count() == 0 {
    return if blocks.is_empty() { "No resolutions were adopted.\n" } else { blocks.join("\n") }
  }

  errors = @error_count().with_noun("error", "errors")
  withheld = @ids().filter(id => @items[id].error_line is not none).map(id => "Q{id}").join(", ")
  (blocks + ["INCOMPLETE: the minutes have {errors}. Withheld: {withheld}.\n"]).join("\n")
}

pub fn Model.messages(self, file: Str) -> Text {
  @problems.sorted_by(each => each.0).map(((line, text)) => "{file}:{line}: {text}\n").join("")
}

// Each motion's trace is followed by a blank line.
pub fn Model.traces(self) -> Text {
  var text = ""
  for id, item in @items {
    (last_line, _) = item.story.last() else continue
    text.add("Trace of Q{id} ({if @is_withheld(id) { "withheld" } else { item.fate.name }})\n")
    for (line, told) in item.story {
      text.add("  line {"{line}".pad_start("{last_line}".size)}  {told}\n")
      if told.contains(" withheld, ") { break }
    }

    text.add("\n")
  }

  text
}

fn Model.tell(edit self, id: Int, line: Int, text: Str) {
  root = @root(id)
  @items[root].story.push((line, "Q{id} {text}"))
}

fn Model.complain(edit self, line: Int, text: Str) { @problems.push((line, text)) }

fn Model.withhold(edit self, id: Int, line: Int, error_line: Int) {
  if @is_withheld(id) { return }

  root = @root(id)
  @items[root].error_line = error_line
  @tell(root, line, "withheld, because of the error at line {error_line}")
}

pub fn Model.move(edit self, line: Int, original: [Text]) {
  @items.push(Item { line, parent: none, original })
  @tell(@items.size - 1, line, "moved: {spell(original)}")
}

pub fn Model.amend(
  edit self,
  parent: Int,
  line: Int,
  kind: Kind,
  original: [Text],
  target: [Text],
) {
  @items.push(Item { line, parent, original, kind, target })
  change = spell_change(kind, original, target)
  @tell(@items.size - 1, line, "moved to amend Q{parent}: {change}")
}

pub fn Model.withdraw(edit self, id: Int, line: Int) {
  @tell(id, line, "withdrawn")
  @close(id, line, :withdrawn)
}

pub fn Model.recuse(edit self, id: Int, line: Int, people: [Int], typed: Str) {
  @items[id].recused.extend(people)
  @tell(id, line, "recused: {typed.replace("  ", " ")}")
}

pub fn Model.set_threshold(edit self, id: Int, line: Int, rule: Rule) {
  @items[id].threshold = rule
  @tell(id, line, "needs: {rule.text}")
}

// The number who are in the room, and aren't recused from the question's motion.
pub fn Model.present_for(self, id: Int) -> Int {
  @people().count(person => @is_present[person] and not @items[@root(id)].recused.has(person))
}

pub fn Model.vote(edit self, id: Int, line: Int, count: Count?) {
  present = @present_for(id)
  recused = @is_present.count(is_in => is_in) - present
  attendance =
    "{present} present{if recused > 0 { ", not counting {recused} recused" } else { "" }}"
  shown = "{parts_of(count).join(", ")}; {attendance}"

  // Without objection, everyone taking part agrees.
  Count { in_favor, against, abstaining } = (count else Count { in_favor: present })
  total = in_favor + against + abstaining
  if total > present {
    @complain(line, "error: the count adds up to {total}, with only {attendance}")
    @withhold(id, line, error_line: line)
  } else if present < @quorum {
    @tell(id, line, "vote rejected, no quorum ({shown})")
    reason = "{attendance}, and the quorum is {@quorum}"
    @complain(line, "warning: the vote on Q{id} is rejected: {reason}")
  } else if (@items[id].threshold else @rule).passes(in_favor, against, present, @is_present.size) {
    @tell(id, line, "carried ({shown})")
    @items[id].last_vote = "line {line}: {shown}"
    @carry(id, line)
  } else {
    @tell(id, line, "defeated ({shown})")
    if count is none and not @is_withheld(id) {
      reason = "{attendance}, and it needs more of all members"
      @complain(line, "warning: Q{id} is defeated, though unopposed: {reason}")
    }

    @close(id, line, :defeated)
  }
}

fn Model.carry(edit self, id: Int, line: Int) {
  if @misfit(id) is not none {
    @close(id, line, :unapplied)
    @withhold(id, line, error_line: @items[id].line)
    return
  }

  if @items[id].parent is some(up) {
    place = placements(@wording(up), @items[id], @wording(id))[0]
    @tell(up, line, "changed: {marked(place, @added(id))}")
  }

  @carried.push(id)
  @close(id, line, :adopted)
}

fn marked(place: Placement, added: [Text]) -> Text {
  var shown = List<(Text, Text)>()  // Each token, bare and with its marks.
  for (run, opening, closing) in [
    (copy place.before.last_items(8), "", ""),
    (copy place.removed, "[-", "-]"),
    (copy added, "\{+", "+}"),
    (copy place.after.first_items(8), "", ""),
  ] {
    for at, token in run {
      shown.push(
        (
          token,
          "{if at == 0 { opening } else { "" }}{token}{if at == run.size - 1 { closing } else { "" }}",
        )
      )
    }
  }

  var text = if place.before.size > 8 { "... " } else { "" }
  for at, (token, with_marks) in shown {
    text.add("{if at > 0 { gap(shown[at - 1].0, token) } else { "" }}{with_marks}")
  }

  if place.after.size > 8 { "{text} ..." } else { text }
}

fn Model.close(edit self, id: Int, line: Int, fate: Fate) {
  @items[id].fate = fate
  if fate != :adopted and @misfit(id) is some(why) {
    @tell(id, line, "doesn't fit: {why}")
    start = if fate == :unapplied {
      "error: Q{id} was carried at line {line}, but can't be applied"
    } else {
      "warning: Q{id} wasn't adopted, and at line {line} couldn't have been applied"
    }

    hint = @items[@root(id)].error_line.map(at => " (this may follow from the error at line {at})")
    @complain(@items[id].line, "{start}: {why}{hint else ""}")
  }

  amendments = @ids().filter(inner => @items[inner].parent == id)
  for inner in amendments {
    if @items[inner].fate == :open {
      @tell(inner, line, "lapsed, as Q{id} is closed")
      if fate == :adopted and not @is_withheld(id) {
        reason = "Q{id} was adopted without it at line {line}"
        @complain(@items[inner].line, "warning: Q{inner} lapsed: {reason}")
      }
    } else if @items[inner].fate == :adopted and fate != :adopted {
      @tell(inner, line, "has no effect, as Q{id} wasn't adopted")
    }
  }

  for inner in reverse amendments {
    if @items[inner].fate == :open { @close(inner, line, :lapsed) }
  }
}

pub fn Model.adjourn(edit self, line: Int) {
  for id in @ids() {
    if @items[id].parent is none and @items[id].fate == :open and not @is_withheld(id) {
      @tell(id, line, "was still open when the minutes ended")
      @complain(@items[id].line, "warning: Q{id} was never decided")
      @close(id, line, :undecided)
    }
  }
}
