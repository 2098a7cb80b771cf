// Makes up whole meetings at random. Each entry is typed as a clerk might type it, and then given
// to the model, which judges it.
import random
import ./model { Count, Kind, Model, Rule, parts_of, quorum_of, spell, spell_change }

// An entry as it would read on one line, and the lines that it was typed on.
pub data Typed { text: Text, first_line: Int, last_line: Int }

pub data MadeUp { model: Model, has_roll: Bool, lines: List<Text> = [], entries: List<Typed> = [] }

pub fn MadeUp.file(self) -> Text { @lines.join("\n") }

pub fn made_up_meeting(edit rng: random.Rng) -> MadeUp {
  members = 1 + rng.below(12)
  has_roll = rng.below(2) == 0
  (quorum, stated_quorum) = some_quorum(members, has_roll, edit rng)
  rule = some_rule(has_roll, edit rng)
  model = Model { quorum, rule, is_present: List.filled(members, true) }
  everyone = model.people()
  var made = MadeUp { model, has_roll }
  if has_roll {
    _ = made.write("members: {made.names(everyone, edit rng)}", edit rng, ", ")
  }

  _ = made.write("arrive: {made.names(everyone, edit rng)}", edit rng, ", ")

  // The rules are usually at the top, but hold for the whole file wherever they are.
  rules_at = List.filled_by(2, _ => if rng.below(4) == 0 { rng.below(60) } else { 0 })
  for step in 0..60 {
    if step == rules_at[0] { _ = made.write("quorum: {stated_quorum}", edit rng) }
    if step == rules_at[1] { _ = made.write("majority: {rule.text}", edit rng) }
    made.add_business(edit rng)
  }

  made.model.adjourn(made.entries[made.entries.size - 1].first_line)
  made
}

// Returns a quorum, and how the minutes state it.
fn some_quorum(members: Int, has_roll: Bool, edit rng: random.Rng) -> (Int, Text) {
  if not has_roll or rng.below(2) == 0 {
    quorum = 1 + rng.below(members * 2 / 3 + 1)
    return (quorum, "{quorum}")
  }

  parts = 2 + rng.below(3)
  is_strict = rng.below(2) == 0
  quorum = quorum_of(members, parts, is_strict)
  (quorum, "{if is_strict { "more than" } else { "at least" }} 1/{parts} of all members")
}

fn some_rule(has_roll: Bool, edit rng: random.Rng) -> Rule {
  allowed = Rule.all.filter(rule => has_roll or not rule.text.ends_with("all members"))
  allowed[rng.below(allowed.size)]
}

fn MadeUp.add_business(edit self, edit rng: random.Rng) {
  open = @model.ids().filter(id => @model.items[id].fate == :open)
  choice = rng.below(22)
  if open.is_empty() or choice == 0 {
    @move(edit rng)
    return
  }

  // The latest open question is the usual one, but any of them may be taken up.
  id = open[if rng.below(3) == 0 { rng.below(open.size) } else { open.size - 1 }]
  match choice {
    1 | 2 => @come_or_go(edit rng)
    3 => @withdraw(id, edit rng)
    4..=11 => @amend(id, edit rng)
    20 => @recuse(@model.root(id), edit rng)
    21 => @set_threshold(@model.root(id), edit rng)
    else => @vote(id, edit rng)
  }
}

// Up to three members come in or go out together.
fn MadeUp.come_or_go(edit self, edit rng: random.Rng) {
  is_arrival = not @model.is_present[rng.below(@model.is_present.size)]
  var people = @model.people().filter(person => @model.is_present[person] != is_arrival)
  rng.shuffle(edit people)
  people.truncate(1 + rng.below(3))
  list = @names(people, edit rng)
  _ = @write("{if is_arrival { "arrive" } else { "leave" }}: {list}", edit rng, ", ")
  for person in people { @model.is_present[person] = is_arrival }
}

fn MadeUp.move(edit self, edit rng: random.Rng) {
  original = phrase(edit rng, if rng.below(4) == 0 { 20 } else { 6 })
  line = @write("motion Q{@model.items.size}: {spell(original)}", edit rng)
  @model.move(line, original)
}

fn MadeUp.amend(edit self, parent: Int, edit rng: random.Rng) {
  text = @model.wording(parent)
  var target = if rng.below(12) == 0 {
    phrase(edit rng, 2)
  } else {
    // An apostrophe that's quoted without its word can't show which way it leans.
    var start = rng.below(text.size)
    if text[start] is "'" | "’" { start -= 1 }
    copy text[start..].first_items(1 + rng.below(2))
  }

  // A bracket that's quoted with only another mark can't show which way it leans.
  if target is ["(", "," | "." | ")"] { target.truncate(1) }

  for edit token in target { token = retyped(token, edit rng) }

  kind = Kind.all[rng.below(Kind.all.size)]
  original = if kind == :strike { target } else { phrase(edit rng, 3) }
  change = spell_change(kind, original, target)
  line = @write("amend Q{@model.items.size} to Q{parent}: {change}", edit rng)
  @model.amend(parent, line, kind, original, target)
}

fn MadeUp.withdraw(edit self, id: Int, edit rng: random.Rng) {
  line = @write("withdraw Q{id}", edit rng)
  @model.withdraw(id, line)
}

// One or two members are recused, whether or not they're in the room.
fn MadeUp.recuse(edit self, id: Int, edit rng: random.Rng) {
  var people = @model.people().filter(person => not @model.items[id].recused.has(person))
  if not @has_roll or people.is_empty() { return }

  rng.shuffle(edit people)
  people.truncate(1 + rng.below(2))
  list = @names(people, edit rng)
  line = @write("recuse Q{id}: {list}", edit rng, ", ")
  @model.recuse(id, line, people, list)
}

fn MadeUp.set_threshold(edit self, id: Int, edit rng: random.Rng) {
  if @model.items[id].threshold is not none { return }

  rule = some_rule(@has_roll, edit rng)
  line = @write("threshold Q{id}: {rule.text}", edit rng)
  @model.set_threshold(id, line, rule)
}

fn MadeUp.vote(edit self, id: Int, edit rng: random.Rng) {
  count = some_count(@model.present_for(id), edit rng)
  var parts = parts_of(count)
  rng.shuffle(edit parts)
  line = @write("vote Q{id}: {parts.join(", ")}", edit rng)
  @model.vote(id, line, count)
}

// Returns none for a vote without objection. Now and then, a count adds up to one too many.
fn some_count(present: Int, edit rng: random.Rng) -> Count? {
  if rng.below(6) == 0 { return none }

  var count = Count {}
  dissent = 1 + rng.below(5)
  for _ in 0..present {
    if rng.below(8) >= dissent {
      count.in_favor += 1
      continue
    }

    match rng.below(3) {
      0 => count.against += 1
      1 => count.abstaining += 1
      else => {}  // This member is in the room, but isn't counted.
    }
  }

  if rng.below(80) == 0 {
    count.abstaining = present + 1 - count.in_favor - count.against
  }

  count
}

// A name isn't always typed the same way, and with a roll it may have a remark in brackets.
fn MadeUp.names(self, people: [Int], edit rng: random.Rng) -> Text {
  var names = List<Text>()
  for person in people {
    name = match rng.below(6) {
      0 | 1 => "O'NEILL  {person}"
      2 if @has_roll => "O'Neill {person} (7:4{rng.below(10)})"
      3 if @has_roll => "O'Neill (Pat (chair)) {person}"
      4 => "O'{" ".repeat(rng.below(2))}Neill{person}"
      else => "O'Neill {person}"
    }

    names.push(retyped(name, edit rng))
  }

  names.join(", ")
}

// Words that look like markup, like punctuation or like part of another word.
const odd_words: List<Text> = [
  "W1",
  "w1's",
  "ws",
  "$1,500.50",
  "500",
  "café",
  "9:30",
  "#2",
  "|",
  `1\2`,
  `6"4`,
]

// Each apostrophe may have been typed or pasted.
fn retyped(text: Str, edit rng: random.Rng) -> Text {
  var typed = ""
  for c in text.chars {
    if c is '\'' | '’' { typed.add(["'", "’"][rng.below(2)]) } else { typed.push_char(c) }
  }

  typed
}

// Whoever reads the phrase alone can tell what each of its marks leans on.
fn phrase(edit rng: random.Rng, most: Int) -> List<Text> {
  var tokens: List<Text> = if rng.below(10) == 0 { [","] } else { [] }
  for _ in 0..=rng.below(most) {
    word = if rng.below(6) == 0 { odd_words[rng.below(odd_words.size)] } else { "w{rng.below(40)}" }
    match rng.below(16) {
      0 => tokens.append(["(", word, ")"])
      1 => tokens.append([word, ","])
      2 => tokens.append([word, "."])
      3 => tokens.push(retyped("o'w{rng.below(2)}'s", edit rng))
      4 => tokens.append([["ws", "WS"][rng.below(2)], retyped("'", edit rng)])
      5 => tokens.append(["a.m .", "U.S.A .", "12 000"][rng.below(3)].words().map(t => "{t}"))
      else => tokens.push(word)
    }
  }

  tokens
}

// Types an entry, and returns its line. It may be continued at any of its separators.
fn MadeUp.write(edit self, text: Str, edit rng: random.Rng, separator: Str = " ") -> Int {
  if rng.below(10) == 0 {
    @lines.push(if rng.below(2) == 0 { "" } else { "  # leave: O'Neill 0" })
  }

  @lines.push(" ".repeat(rng.below(3)))
  first_line = @lines.size
  spelling = if rng.below(2) == 0 { text.replace("é", "e\u{301}") } else { "{text}" }
  grouped = spelling.replace("12 000", ["12\u{a0}000", "12\u{202f}000"][rng.below(2)])
  for at, part in grouped.split_text(separator).list() {
    if at > 0 and rng.below(20) == 0 {
      @lines[@lines.size - 1].add(separator.trim())
      @lines.push(if rng.below(2) == 0 { "|" } else { "\t| " })
    } else if at > 0 {
      @lines[@lines.size - 1].add(separator)
    }

    @lines[@lines.size - 1].add(part)
  }

  @entries.push(Typed { text, first_line, last_line: @lines.size })
  first_line
}
