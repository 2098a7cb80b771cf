// Wording as a list of words, so that an amendment can never match part of a word.
import unicode

// Punctuation at the edge of a word is a Word of its own, which leans on its neighbor.
pub type Spacing = apart | joins_next | joins_previous

pub data Word { text: Text, spacing: Spacing = :apart }

// Apostrophes, hyphens and currency signs are left out on purpose: they belong to their word.
fn is_opening(c: Char) -> Bool { c is '(' | '[' | '“' | '«' | '¿' | '¡' }

fn is_closing(c: Char) -> Bool {
  c is ')' | ']' | '”' | '»' | '.' | ',' | ';' | ':' | '!' | '?'
}

// Splits text at its spaces, and takes the punctuation off each end of each piece.
pub fn split(text: Str) -> List<Word> {
  normalized = unicode.nfc(text)
  pieces = unicode.words(normalized)
  var words = List<Word>()
  for at, piece in pieces {
    (opening, rest) = unicode.split_prefix_where(piece, c => is_opening(c) or c == '"')
    (core, closing) = unicode.split_suffix_where(rest, c => is_closing(c) or c == '"')

    // Punctuation that was typed between spaces keeps them. At the edge of a phrase, as in
    // ", and rakes", its neighbor is in the text that the phrase will join.
    has_neighbor = not core.is_empty()
      or (at == 0 and piece.chars.all(is_closing))
      or (at == pieces.size - 1 and piece.chars.all(is_opening))
    if not has_neighbor {
      for i, mark in piece.char_list() {
        words.push(Word { text: "{mark}", spacing: if i == 0 { :apart } else { :joins_previous } })
      }

      continue
    }

    for mark in opening.chars { words.push(Word { text: "{mark}", spacing: :joins_next }) }
    if not core.is_empty() { words.push(Word { text: core }) }
    for mark in closing.chars {
      words.push(Word { text: "{mark}", spacing: :joins_previous })
    }
  }

  words
}

// Returns what goes between two runs of words: a space, or nothing.
pub fn gap(left: [Word], right: [Word]) -> Str {
  last = left.last() else return ""
  first = right.first() else return ""
  if last.spacing == :joins_next or first.spacing == :joins_previous { "" } else { " " }
}

// Every word in order, with one space between two unless either leans on the other.
pub spec fn spelled(words: [Word]) -> [u8] {
  last = words.last() else return []
  rest = words[..words.size - 1]
  previous = rest.last() else return last.text.bytes
  is_apart = previous.spacing != :joins_next and last.spacing != :joins_previous
  spelled(rest) + (if is_apart { [' '] } else { [] }) + last.text.bytes
}

pub fn join(words: [Word]) -> Text {
  claim result == spelled(words)

  var text = ""
  for at, word in words {
    text.add(gap(words[..at], words[at..]))
    text.add(word.text)
  }

  text
}
