// Wording as a list of words, so that an amendment can never match part of a word.
part words_splitting, words_striking

import unicode
import ./inseparable

// A mark of punctuation is a Word of its own, which leans on what it was typed against.
pub type Spacing = apart | joins_next | joins_previous | joins_both

fn Spacing.leans_on_next(self) -> Bool { self is :joins_next | :joins_both }
fn Spacing.leans_on_previous(self) -> Bool { self is :joins_previous | :joins_both }

// Pasted text has ’ where typed text has ', so words and names are compared in this form.
pub fn straighten(text: Str) -> Text { text.replace("’", "'") }

pub type Word {
  pub readonly text: Text,
  pub readonly spacing: Spacing,

  // Whether it was typed after a no-break space between digits, as the "500" of "1 500" may be.
  pub readonly continues_number: Bool,

  // Each amendment compares every word, so this is worked out once. Few words need it.
  straightened: Box<Text>?,
}
  claim @key() == straighten(@text)

fn Word.new(text: Str, spacing: Spacing = :apart, continues_number: Bool = false) -> Word {
  straightened = if text.contains("’") { Box.of(straighten(text)) } else { none }
  Word { text, spacing, continues_number, straightened }
}

// Two words match if they have the same key.
pub fn Word.key(self) -> Str {
  if @straightened is some(text) { text } else { @text }
}

pub fn Word.has_letter_or_digit(self) -> Bool {
  @key().chars.any(c => unicode.is_letter(c) or unicode.is_digit(c))
}

// Returns what goes between two runs of words: a space, or nothing.
pub fn gap(left: [Word], right: [Word]) -> Str {
  last = left.last() else return ""
  first = right.first() else return ""
  if last.spacing.leans_on_next() or first.spacing.leans_on_previous() { "" } else { " " }
}

// Every word in order, with one space between two unless either leans on the other.
pub spec fn spelled(words: [Word]) -> [u8] {
  last = words.last() else return []
  rest = words[..words.size - 1]
  previous = rest.last() else return last.text.bytes
  is_apart = previous.spacing is :apart | :joins_previous and last.spacing is :apart | :joins_next
  spelled(rest) + (if is_apart { [' '] } else { [] }) + last.text.bytes
}

pub fn join(words: [Word]) -> Text {
  claim result == spelled(words)

  var text = ""
  for at, word in words {
    text.add(gap(words[..at], words[at..]))
    text.add(word.text)
  }

  text
}
