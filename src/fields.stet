// Reads what follows the colon on each kind of line.
import unicode
import ./change { Action, Change }
import ./voting { Base, Comparison, Majority, Poll, Quorum, Share, StatedQuorum, Tally }
import ./words { Word }

pub data SyntaxError { message: Text }

fn number(text: Str) -> Size {
  if text.is_empty() or not text.bytes.all(byte => byte.is_digit()) {
    fail SyntaxError { message: "expected a whole number in digits, but found \"{text}\"" }
  }

  too_large = SyntaxError { message: "the number {text} is too large" }
  Size.of(text.to_int() else fail too_large) else fail too_large
}

pub fn quorum(text: Str) -> StatedQuorum {
  parts = unicode.words(text)
  out_of_range = "a quorum is more than none of the members, and no more than all"
  if share_of(parts, out_of_range) is some((share, whole)) {
    if whole != "all members" { fail SyntaxError { message: "expected \"of all members\"" } }
    return :of_all_members(share)
  }

  :fixed(Quorum.of(number(parts.join(" ")))
    else fail SyntaxError { message: "a quorum is at least 1" })
}

pub fn majority(text: Str) -> Majority {
  parts = unicode.words(text)
  match parts {
    ["simple"] => return majority("more than 1/2 of votes cast")
    ["two-thirds"] => return majority("at least 2/3 of votes cast")
    ["unanimous"] => return majority("at least 1/1 of votes cast")
    else => {}
  }

  out_of_range = "a majority is more than none of the votes, and no more than all"
  (share, whole) = share_of(parts, out_of_range) else fail SyntaxError {
    message: "expected simple, two-thirds, unanimous, or a share that begins \"more than\" or "
      + "\"at least\", as in \"at least 3/4 of members present\"",
  }

  base: Base = match whole {
    "votes cast" => :votes_cast
    "members present" => :members_present
    "all members" => :all_members
    else => fail SyntaxError {
      message: `expected "of votes cast" or "of members present", or with a roll "of all members"`,
    }
  }

  Majority { share, base }
}

// Reads "at least 2/3 of WHOLE" as a share and its whole. Returns none for words of another shape,
// and fails with the message `out_of_range` for a share of none, or of more than all.
fn share_of(parts: [Str], out_of_range: Str) -> (Share, Text)? {
  comparison: Comparison = match parts {
    ["more", "than", _, "of", ..] => :more_than
    ["at", "least", _, "of", ..] => :at_least
    else => return none
  }

  fraction = parts[2]
  (above, some(below)) = fraction.cut('/')
    else fail SyntaxError { message: "expected a fraction such as 2/3, but found \"{fraction}\"" }
  numerator = number(above)
  denominator = number(below)
  if not 0 < numerator <= denominator or (comparison == :more_than and numerator == denominator) {
    fail SyntaxError { message: out_of_range }
  }

  (Share { comparison, numerator, denominator }, parts[4..].join(" "))
}

// Each name counts toward the quorum, so a list is refused if it might hold more or fewer members
// than it seems to.
pub fn names(text: Str) -> List<Text> {
  unicode.trim(text).trim_suffix(",").split(',').map(typed => name(unicode.trim(typed)))
}

fn name(typed: Str) -> Text {
  if typed.is_empty() { fail SyntaxError { message: "a name is missing" } }

  // This could be one name that wraps, or two with their comma forgotten.
  if typed.has('\n') {
    fail SyntaxError { message: "put a comma between names, and keep each name on one line" }
  }

  parts = unicode.words(typed)
  if parts.any(is_separator) {
    fail SyntaxError { message: "separate names with commas alone" }
  }

  if parts.first_where(has_stray_markup) is some(word) {
    fail SyntaxError { message: "\"{word}\" isn't part of a name, and may belong on another line" }
  }

  found = parts.join(" ")
  if not is_whole_name(found) {
    fail SyntaxError { message: "{found} isn't a whole name, and every comma separates members" }
  }

  found
}

fn is_separator(word: Str) -> Bool {
  word.equals_no_case_ascii("and")
    or word.char_list().any(c => c is '&' | ';' | '，' | '、' | '；' | '،')
}

// Whether a comment or an entry has strayed into the list, anywhere in this word. "#4" and "19:05"
// are numbers, but only with the digits 0 to 9, so this refuses more than `begins_comment` does.
fn has_stray_markup(word: Str) -> Bool {
  for at, byte in word.bytes {
    is_before_ascii_digit = word.get(at + 1) is some(next) and next.is_digit()
    if byte is '#' | ':' and not is_before_ascii_digit { return true }
  }

  false
}

// A name closes its brackets and quotes, and has a letter or a digit outside the brackets.
fn is_whole_name(text: Str) -> Bool {
  if text.trim_suffix(".") is "Jr" | "Sr" { return false }

  var depth = 0, quotes = 0, names_someone = false
  for c in text.chars {
    if c is '"' | '“' | '”' | '„' | '«' | '»' {
      quotes += 1
    } else if unicode.category(c) == :open_punctuation {
      depth += 1
    } else if unicode.category(c) == :close_punctuation {
      depth -= 1
    } else if depth == 0 and (unicode.is_letter(c) or unicode.is_digit(c)) {
      names_someone = true
    }
  }

  depth == 0 and quotes % 2 == 0 and names_someone
}

pub fn poll(text: Str) -> Poll {
  // A count has a comma, so it isn't split into words twice.
  if not text.has(',') and unicode.words(text) is ["without", "objection"] {
    return :without_objection
  }

  :counted(tally(text))
}

// Reads counts such as "5 for, 2 against, 1 abstaining", in any order.
fn tally(text: Str) -> Tally {
  expected = SyntaxError {
    message: "expected a count such as \"5 for, 2 against\" or \"5 for, 2 against, 1 abstaining\", "
      + "or the words \"without objection\" alone",
  }

  var counts = Map<Text, Size>()
  for part in text.split(',') {
    [digits, side] = unicode.words(part) else fail expected
    if side is not "for" | "against" | "abstaining" or counts.has(side) { fail expected }
    counts[side] = number(digits)
  }

  Tally {
    in_favor: counts.get("for") else fail expected,
    against: counts.get("against") else fail expected,
    abstaining: counts.get("abstaining") else 0,
  }
}

pub fn motion(text: Str) -> List<Word> {
  if text.has('#') and unicode.words(text).any(begins_comment) {
    fail SyntaxError {
      message: "a # in this motion looks like a comment, and a comment needs its own line",
    }
  }

  wording(text)
}

// "#4" is a number. In wording, unlike in a name, its digit may be of any script.
fn begins_comment(word: Str) -> Bool {
  match word.char_list() {
    ['#'] => true
    ['#', next, ..] => not unicode.is_digit(next)
    else => false
  }
}

fn wording(text: Str) -> List<Word> {
  found = words.split(text)
  if found.is_empty() { fail SyntaxError { message: "the wording is empty" } }
  found
}

pub fn amendment(text: Str) -> Change {
  (shape, phrases) = lift_quotes(text)
  (action, proposed): (Action, Int) = match unicode.words(shape).join(" ") {
    `insert "" before ""` => (:insert_before(wording(phrases[1])), 0)
    `insert "" after ""` => (:insert_after(wording(phrases[1])), 0)
    `insert "" at start` => (:insert_at_start, 0)
    `insert "" at end` => (:insert_at_end, 0)
    `strike ""` => (:strike, 0)
    `replace "" with ""` => (:replace(wording(phrases[0])), 1)
    else => fail SyntaxError {
      message: `expected strike "...", replace "..." with "...", or insert "..." and then `
        + `before "...", after "...", at start or at end`,
    }
  }

  Change { action, wording: wording(phrases[proposed]) }
}

// Returns the text with its quotes emptied, and the phrases that were in them.
fn lift_quotes(text: Str) -> (Text, List<Text>) {
  var shape = "", phrases = List<Text>(), phrase = ""
  var is_quoted = false, is_escaped = false
  for c in text.chars {
    if is_escaped {
      if c is not '"' | '\\' {
        fail SyntaxError { message: `in quotes, write \" for a quote mark and \\ for a backslash` }
      }

      phrase.push_char(c)
      is_escaped = false
    } else if c == '"' {
      if is_quoted { phrases.push(replace(edit phrase, "")) }
      shape.push_char(c)
      is_quoted = not is_quoted
    } else if not is_quoted {
      if c is '“' | '”' {
        fail SyntaxError { message: `put the words in straight quotes: "..."` }
      }

      shape.push_char(c)
    } else if c == '\\' {
      is_escaped = true
    } else {
      phrase.push_char(c)
    }
  }

  if is_quoted { fail SyntaxError { message: "a quote isn't closed" } }
  (shape, phrases)
}
