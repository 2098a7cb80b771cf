// Wording as a list of words, so that an amendment can never match part of a word.
import unicode
import ./inseparable

// A mark of punctuation is a Word of its own, which leans on what it was typed against.
pub type Spacing = apart | joins_next | joins_previous | joins_both

fn Spacing.leans_on_next(self) -> Bool { self is :joins_next | :joins_both }
fn Spacing.leans_on_previous(self) -> Bool { self is :joins_previous | :joins_both }

// Pasted text has ’ where typed text has ', so words and names are compared in this form.
pub fn straighten(text: Str) -> Text { text.replace("’", "'") }

pub type Word {
  pub readonly text: Text,
  pub readonly spacing: Spacing,

  // Whether it was typed after a no-break space between digits, as the "500" of "1 500" may be.
  pub readonly continues_number: Bool,

  // Each amendment compares every word, so this is worked out once. Few words need it.
  straightened: Box<Text>?,
}
  claim @key() == straighten(@text)

fn Word.new(text: Str, spacing: Spacing = :apart, continues_number: Bool = false) -> Word {
  straightened = if text.contains("’") { Box.of(straighten(text)) } else { none }
  Word { text, spacing, continues_number, straightened }
}

// Two words match if they have the same key.
pub fn Word.key(self) -> Str {
  if @straightened is some(text) { text } else { @text }
}

pub fn Word.has_letter_or_digit(self) -> Bool {
  @key().chars.any(c => unicode.is_letter(c) or unicode.is_digit(c))
}

// Splits text into words and marks. A word that stayed stuck to a mark would be overlooked, and an
// amendment would take some other use of it for the only one.
pub fn split(text: Str) -> List<Word> {
  normalized = unicode.nfc(text)
  pieces = unicode.words(normalized)
  var words = List<Word>(), rest = normalized[..]
  for at, piece in pieces {
    (space, after_space) = unicode.split_prefix_where(rest, c => c.is_space())
    rest = after_space[piece.size..]
    is_grouped = at > 0 and groups_digits(pieces[at - 1], space, piece)
    runs = runs_in(piece)
    for i, run in runs {
      if run.is_word {
        words.push(Word(run.text, continues_number: i == 0 and is_grouped))
        continue
      }

      marks = run.text.char_list()
      center = find_center(marks)
      begins_phrase = at == 0 and marks.all(is_closing)
      ends_phrase = at == pieces.size - 1 and marks.all(is_opening)
      for place, mark in marks {
        spacing: Spacing = match (i > 0, i < runs.size - 1) {
          (true, false) => :joins_previous
          (false, true) => :joins_next
          (true, true) if place == center => :joins_both
          (true, true) => if place < center { :joins_previous } else { :joins_next }

          // Marks that were typed between spaces keep them. At the edge of a phrase, as in
          // ", and rakes", their neighbor is in the text that the phrase will join.
          _ if begins_phrase => :joins_previous
          _ if ends_phrase => :joins_next
          _ if place == center => :apart
          else => if place < center { :joins_next } else { :joins_previous }
        }

        words.push(Word("{mark}", spacing))
      }
    }
  }

  words
}

fn groups_digits(left: Str, space: Str, right: Str) -> Bool {
  space is "\u{a0}" | "\u{202f}"
    and left.char_list().last() is some(last)
    and right.char_list().first() is some(first)
    and unicode.is_digit(last)
    and unicode.is_digit(first)
}

// A word, or the marks beside one. The two kinds alternate.
data Run { text: Text, is_word: Bool }

fn runs_in(piece: Str) -> List<Run> {
  chars = piece.char_list()
  var runs = List<Run>(), previous: Char = ' '
  for at, c in chars {
    if at == 0 or not is_combining(c) {
      is_word = is_in_word(previous, c, chars.get(at + 1) else ' ')
      if runs.last()?.is_word != is_word { runs.push(Run { text: "", is_word }) }
      previous = c
    }

    runs[runs.size - 1].text.push_char(c)
  }

  runs
}

// An accent, or a part of an emoji, goes with what's before it.
pub fn is_combining(c: Char) -> Bool {
  unicode.category(c) is :nonspacing_mark | :spacing_mark | :enclosing_mark | :format
}

fn is_in_word(previous: Char, c: Char, next: Char) -> Bool {
  if is_word_part(c) { return true }

  // As in "don't", "non-member" and "a.m."
  if is_word_part(previous) and is_word_part(next) and "'’-‐‑._·&@".contains("{c}") { return true }

  // As in "1,500" and "9:30". A dash or a bracket comes between two numbers.
  if unicode.is_digit(previous) and unicode.is_digit(next) {
    return unicode.category(c) is not :dash_punctuation | :open_punctuation | :close_punctuation
  }

  // As in "-5", ".5" and "#4", but not "wait--5" or "wait...5".
  starts_amount = unicode.is_digit(next) or unicode.category(next) == :currency_symbol
  starts_amount
    and c is '-' | '−' | '+' | '.' | '#'
    and previous != c
    and not is_word_part(previous)
}

fn is_word_part(c: Char) -> Bool {
  unicode.category(c) == :currency_symbol
    or c is '%' | '‰' | '°'
    or not (c.is_space() or unicode.is_punctuation_or_symbol(c))
}

fn is_opening(c: Char) -> Bool { c is '(' | '[' | '“' | '«' | '¿' | '¡' }

fn is_closing(c: Char) -> Bool {
  c is ')' | ']' | '”' | '»' | '.' | ',' | ';' | ':' | '!' | '?'
}

// Returns the mark that the others stand around, such as the dash in `(red)—"blue"` or in `(—)`.
fn find_center(marks: [Char]) -> Int {
  marks.find_where(mark => not (is_opening(mark) or is_closing(mark) or mark == '"')) else 0
}

// Returns what goes between two runs of words: a space, or nothing.
pub fn gap(left: [Word], right: [Word]) -> Str {
  last = left.last() else return ""
  first = right.first() else return ""
  if last.spacing.leans_on_next() or first.spacing.leans_on_previous() { "" } else { " " }
}

fn Word.is_opening_bracket(self) -> Bool {
  @text.char_list() is [mark] and unicode.category(mark) == :open_punctuation
}

// Whether `words[at]` is a closing bracket, a possessive's apostrophe or a mark that ends a clause.
fn closes_at(words: [Word], at: Int) -> Bool {
  [mark] = words[at].text.char_list() else return false
  unicode.category(mark) == :close_punctuation
    or mark is '.' | ',' | ';' | ':' | '!' | '?'
    or inseparable.is_inside(:possessive, words, at)
}

pub spec fn has_space_at(words: [Word], at: Int) -> Bool {
  0 < at < words.size and gap(words[..at], words[at..]) == " "
}

// Whether there's a space beside `start..end` that has to stay when those words are struck.
pub spec fn needs_space(words: [Word], start: Int, end: Int) -> Bool {
  0 < start < end < words.size and match (has_space_at(words, start), has_space_at(words, end)) {
    (true, true) => true
    (false, true) => closes_at(words, start - 1)
    (true, false) => words[end].is_opening_bracket()
    (false, false) => false
  }
}

// Whether `after` is `before` without `start..end`. Only the words on each side may lean otherwise.
pub spec fn is_struck(before: [Word], start: Int, end: Int, after: [Word]) -> Bool {
  0 <= start <= end <= before.size
    and after.size == before.size - (end - start)
    and every i, word in after {
      was = before[if i < start { i } else { i + end - start }]
      word == was or (start - 1 <= i <= start and word.text == was.text)
    }
}

// Takes out `start..end`. A closing mark before it, or an opening bracket after it, would go on to
// lean on its new neighbor, so it lets go unless the struck words leaned on that neighbor too.
pub fn strike(edit words: List<Word>, start: Size, end: Size) {
  require start < end <= words.size
  claim is_struck(old words, start, end, words)
  claim if needs_space(old words, start, end) { has_space_at(words, start) }

  if start > 0
      and words[start - 1].spacing.leans_on_next()
      and not words[end - 1].spacing.leans_on_next()
      and closes_at(words, start - 1) {
    edit mark = words[start - 1]
    mark.spacing = if mark.spacing == :joins_both { :joins_previous } else { :apart }
  } else if end < words.size
      and words[end].spacing.leans_on_previous()
      and not words[start].spacing.leans_on_previous()
      and words[end].is_opening_bracket() {
    edit bracket = words[end]
    bracket.spacing = if bracket.spacing == :joins_both { :joins_next } else { :apart }
  }

  words.remove_range(start, end)
}

// Every word in order, with one space between two unless either leans on the other.
pub spec fn spelled(words: [Word]) -> [u8] {
  last = words.last() else return []
  rest = words[..words.size - 1]
  previous = rest.last() else return last.text.bytes
  is_apart = previous.spacing is :apart | :joins_previous and last.spacing is :apart | :joins_next
  spelled(rest) + (if is_apart { [' '] } else { [] }) + last.text.bytes
}

pub fn join(words: [Word]) -> Text {
  claim result == spelled(words)

  var text = ""
  for at, word in words {
    text.add(gap(words[..at], words[at..]))
    text.add(word.text)
  }

  text
}
