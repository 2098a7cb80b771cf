import unicode
import ./words { split }

fn applied(take text: List<Word>, action: Action, wording: Str) -> List<Word> {
  _ = Change { action, wording: split(wording) }.apply(edit text)
  text
}

fn amended(text: Str, action: Action, wording: Str) -> Text {
  words.join(applied(split(text), action, wording))
}

test "words are inserted, struck and replaced" {
  expect amended("Buy a shed.", :insert_before(split("shed")), "red") == "Buy a red shed."
  expect amended("Buy a shed.", :insert_after(split("a shed")), ", now") == "Buy a shed, now."
  expect amended("Buy a shed.", :insert_at_start, "In May:") == "In May: Buy a shed."
  expect amended("Buy a shed.", :insert_at_end, "Paint it.") == "Buy a shed. Paint it."
  expect amended("Buy a shed (red).", :strike, "(red)") == "Buy a shed."
  expect amended("Spend $500.", :replace(split("$500")), "$750") == "Spend $750."
}

test "of several marks between two words, the dash keeps them together" {
  expect amended(`A (red)—"big" shed`, :strike, "(red)") == `A—"big" shed`
  expect amended(`A (red)—"big" shed`, :strike, `"big"`) == "A (red)—shed"
  expect amended(`A (red)—"big" shed`, :strike, "—") == `A (red) "big" shed`
}

expect amended("Mark it (+) now", :insert_before(split("+")), "x") == "Mark it (x +) now"
expect amended("A ❤\u{fe0f}'shed'", :replace(split("shed")), "barn") == "A ❤\u{fe0f}'barn'"

test "only whole words match, in the same case" {
  target = each("cat", "500", "member", "the", "The category of")
  expect amended("The category: $1,500 a non-member", :strike, target) fails :missing(_)
}

test "words that appear twice are ambiguous, even if they overlap" {
  expect amended("the shed, the gate", :strike, "the") fails :ambiguous(_)
  expect amended("a shed, or no shed.", :insert_after(split("shed")), "x") fails :ambiguous(_)
  expect amended("very very very big", :strike, "very very") fails :ambiguous(_)
}

test "a word that touches a dash or a single quote is still a second place" {
  text = each("Paint the shed—not the gate—and lock the shed.", "Paint ‘shed’ on the shed.")
  expect amended(text, :replace(split("shed")), "barn") fails :ambiguous(_)
}

// The word is changed in its place if it's there once, and no place is picked if it's there twice.
fn expect_found(before: Str, after: Str) {
  text = "Paint {before}shed{after} now"
  expect amended(text, :replace(split("shed")), "barn") == "Paint {before}barn{after} now"
  expect amended("{text} by the shed", :replace(split("shed")), "barn") fails :ambiguous(_)
}

// Unicode's punctuation and symbols, less the units that belong to an amount.
fn all_marks() -> List<Text> {
  var marks = List<Text>()
  for code in 0..0x20000 {
    mark = Char.of(u32(code)) else continue
    is_unit = unicode.category(mark) == :currency_symbol or mark is '%' | '‰' | '°'
    if unicode.is_punctuation_or_symbol(mark) and not is_unit { marks.push(unicode.nfc("{mark}")) }
  }

  marks
}

test "no mark hides the word that it touches, unless it makes one word of two" {
  for mark in all_marks() {
    expect_found(mark, "")
    expect_found("", mark)
    expect_found("the{mark}{mark}", "{mark}{mark}door")
    if not "'’-‐‑._·&@".contains(mark) { expect_found("the{mark}", "{mark}door") }
  }
}

table Mark | text: Str {
  dash     | "—"
  hyphen   | "-"
  stop     | "."
  comma    | ","
  slash    | "/"
  open     | "("
  close    | ")"
  quote    | "\""
  single   | "'"
  emoji    | "❤\u{fe0f}"
}

fn typed(marks: [Mark]) -> Text { marks.map(mark => mark.text).join("") }

test "no run of marks hides the word that it touches" (before: List<Mark>, after: List<Mark>) {
  left = typed(before)
  right = typed(after)
  expect_found(left, right)
  expect_found("the—{left}", "{right}—door")
}

// Every kind of change that names these words, each with its wording.
fn changes_naming(named: Str) -> List<(Action, Text)> {
  [
    (:strike, named),
    (:replace(split(named)), "x"),
    (:insert_before(split(named)), "x"),
    (:insert_after(split(named)), "x"),
  ]
}

test "a possessive is only amended with its apostrophe" (before: List<Mark>, after: List<Mark>) {
  left = typed(before)
  right = typed(after)
  owners = each("members", "MEMBERS", "the non-members", "the 1990s")
  text = "Raise {left}{owners}{each("'", "’")}{right}"
  for (action, wording) in changes_naming(owners) {
    for rest in ["", " dues", "—dues"] {
      expect amended(text + rest, action, wording) fails :cuts(:possessive, _)
    }

    expect amended("{text} for {owners}", action, wording) fails :ambiguous(_)
    expect amended("{text} {text}", action, wording) fails :ambiguous(_)
  }

  for (action, wording) in changes_naming("{owners}'") {
    expect amended(text, action, wording) != text
  }
}

test "an apostrophe that isn't joined to a final s stops no amendment" {
  (text, named) = each(
    ("Tell members 'no' now", "members"),
    ("Tell members ' no", "members"),
    ("Say 'the members,' now", "members"),
    ("Say 'members only' now", "members"),
    (`Say "members" now`, "members"),
    ("Say ‘the Barn’ now", "Barn"),
    ("Raise all members' dues", "all"),
    ("Raise all members' dues", "dues"),
  )
  expect amended(text, :replace(split(named)), "x") == text.replace(named, "x")
}

test "a possessive that an earlier amendment made isn't cut either" {
  text = applied(split("Name it 'The Barn'"), :replace(split("Barn")), "Barns")
  expect Change { action: :strike, wording: split("Barns") }.locate(text) fails :cuts(
    :possessive, _,
  )
}

// No change can name either part, from near or far, though each makes another use of it ambiguous.
fn expect_whole(first: Str, space: Str, second: Str, before: [Mark], after: [Mark]) {
  left = "Go {typed(before)}{first}"
  right = "{second}{typed(after)} on"
  text = "{left}{space}{right}"
  for named in [first, second, left[..], right[..]] {
    for (action, wording) in changes_naming(named) { expect amended(text, action, wording) fails _ }
  }

  for (action, wording) in changes_naming(left) {
    expect amended("{text} {left}", action, wording) fails :ambiguous(_)
  }

  whole = unicode.words(text).join(" ")
  expect amended(text, :insert_after(split(whole)), "x") == "{unicode.nfc(whole)} x"
}

test "no amendment parts letters from their last full stop" (
  before: List<Mark>,
  after: List<Mark>,
) {
  letters = each("a.m", "U.S.A", "9a.m", "non-U.S", "т.е", "E\u{301}.U", "ई.पू")
  expect_whole(letters, "", ".", before, after)
}

test "no amendment parts digits at a no-break space" (before: List<Mark>, after: List<Mark>) {
  (first, second) = each(("1", "500"), ("£12", "000,50"), ("1\u{a0}234", "567€"), ("١", "٥٠٠"))
  expect_whole(first, each("\u{a0}", "\u{202f}"), second, before, after)
}

test "other full stops and spaces stop no amendment" {
  (text, named, expected) = each(
    ("Buy hoes etc.", "etc", "Buy hoes x."),
    ("Fund a Ph.D.", "Ph.D", "Fund a x."),
    ("Fund a B.Sc.", "B.Sc", "Fund a x."),
    ("See 4.a.", "4.a", "See x."),
    ("See a.4.", "a.4", "See x."),
    ("At 9 a.m, go", "a.m", "At 9 x, go"),
    ("At 9 a.m . Go", "a.m", "At 9 x . Go"),
    ("Pay 1 500", "500", "Pay 1 x"),
    ("Pay 1\u{a0} 500", "500", "Pay 1 x"),
    ("Plot\u{a0}5", "5", "Plot x"),
    ("5\u{202f}kg", "5", "x kg"),
    ("\u{a0}5 kg", "5", "x kg"),
  )
  expect amended(text, :replace(split(named)), "x") == expected
}

test "an abbreviation or a number that an earlier amendment brought isn't cut either" {
  (added, part) = each(("9 a.m", "a.m"), ("1\u{a0}500", "500"))
  text = applied(split("Say noon."), :replace(split("noon")), added)
  expect Change { action: :strike, wording: split(part) }.locate(text) fails :cuts(
    :abbreviation | :number,
    _,
  )
}

test "of two cuts, a possessive is reported first, and then the one at the start" {
  text = "At 9 a.m. pay 1\u{a0}500 members' dues"
  expect amended(text, :strike, ". pay 1") fails :cuts(:abbreviation, _)
  expect amended(text, :strike, "500 members") fails :cuts(:possessive, _)
  expect amended("Pay 1\u{a0}500 at 9 a.m.", :strike, "500 at 9 a.m") fails :cuts(:number, _)
}

test "part of a number or of a compound word is never changed" {
  (text, part) = each(
    ("1,500", "500"),
    ("3.5", "3"),
    ("9:30", "30"),
    ("1/2", "2"),
    ("-5", "5"),
    ("-£5", "£5"),
    (".5%", "5%"),
    ("5%", "5"),
    ("#4", "4"),
    ("a.m.", "a"),
    ("Q&A", "A"),
    ("don’t", "don"),
    ("ann_lee@example.org", "lee"),
  )
  expect amended("Note ({text}) here", :strike, part) fails :missing(_)
}

expect amended("Wait ... and see", :strike, "... and see") == "Wait"
expect amended("shed", :strike, "a big shed") fails :missing(_)
expect amended("Buy it.", :strike, "Buy it.") fails :leaves_nothing

test "a strike has to leave a letter or a digit" (before: List<Mark>, after: List<Mark>) {
  left = typed(before)
  right = typed(after)
  word = each("shed", "7", "小屋", "٤")
  text = "{left} {word} {right} {each("", "£", "%")}"
  expect amended(text, :strike, word) fails :leaves_nothing
  expect amended("{text} x", :strike, "x") == words.join(split(text))
}

test "words may be replaced with a mark, and wording that's only marks may be amended" {
  expect amended("and", :replace(split("and")), ",") == ","
  expect amended("?!", :strike, "!") == "?"
  expect amended("?!", :strike, "?!") fails :leaves_nothing
}

const closers = [")", "]", "}", "）", "s'", "S’", ".", ",", ";", ":", "!", "?"]
const openers = ["(", "[", "\{", "（"]

test "a strike keeps the space after a closing mark, and before a bracket" (marks: List<Mark>) {
  inner = typed(marks)
  for struck in ["x", "(x)", "{inner}x", "x{inner}"] {
    for closer in closers {
      if closer is "s'" | "S’" | "." and struck.starts_with("x") { continue }  // That's one word.
      expect amended("Go a{closer}{struck} on", :strike, struck) == "Go a{closer} on"
    }

    for opener in openers {
      expect amended("Go {struck}{opener}a on", :strike, struck) == "Go {opener}a on"
    }
  }
}

test "a strike adds no space where there was none on either side" {
  (left, right) = (each(")", ",", "/", "(", "\""), each("(", ",", "/", ")", "\""))
  expect amended("a{left}x{right}b", :strike, "x") == "a{left}{right}b"
}

test "a strike closes up beside any other mark" {
  mark = each("/", "—", "\"", "+", "“", "”")
  expect amended("a{mark}x b", :strike, "x") == "a{mark}b"
  expect amended("a x{mark}b", :strike, "x") == "a{mark}b"
}

expect amended("Members 'x b'", :strike, "x") == "Members 'b'"
expect amended("a x,b", :strike, "x") == "a,b"

test "what a strike leaves isn't run into words that are put beside it later" {
  for closer in closers {
    at_end = applied(split("a{closer}(x)"), :strike, "(x)")
    expect words.join(at_end + split("on")) == "a{closer} on"

    in_quotes = applied(split("a{closer}(x)”"), :strike, "(x)")
    expect words.join(applied(in_quotes, :insert_before(split("”")), "on")) == "a{closer} on”"
  }

  for opener in openers {
    expect words.join(split("Go") + applied(split("x{opener}a"), :strike, "x")) == "Go {opener}a"
  }
}
