// Splits typed text into words and marks, and works out what each mark leans on.
part of words

// A word that stayed stuck to a mark would be overlooked, and an amendment would take some other
// use of it for the only one.
pub fn split(text: Str) -> List<Word> {
  normalized = unicode.nfc(text)
  pieces = unicode.words(normalized)
  var words = List<Word>(), rest = normalized[..]
  for at, piece in pieces {
    (space, after_space) = unicode.split_prefix_where(rest, c => c.is_space())
    rest = after_space[piece.size..]
    is_grouped = at > 0 and groups_digits(pieces[at - 1], space, piece)
    runs = runs_in(piece)
    for i, run in runs {
      if run.is_word {
        words.push(Word(run.text, continues_number: i == 0 and is_grouped))
        continue
      }

      marks = run.text.char_list()
      center = find_center(marks)
      begins_phrase = at == 0 and marks.all(leans_back)
      ends_phrase = at == pieces.size - 1 and marks.all(leans_forward)
      for place, mark in marks {
        spacing: Spacing = match (i > 0, i < runs.size - 1) {
          (true, false) => :joins_previous
          (false, true) => :joins_next
          (true, true) if place == center => :joins_both
          (true, true) => if place < center { :joins_previous } else { :joins_next }

          // Marks that were typed between spaces keep them. At the edge of a phrase, as in
          // ", and rakes", their neighbor is in the text that the phrase will join.
          _ if begins_phrase => :joins_previous
          _ if ends_phrase => :joins_next
          _ if place == center => :apart
          else => if place < center { :joins_next } else { :joins_previous }
        }

        words.push(Word("{mark}", spacing))
      }
    }
  }

  words
}

fn groups_digits(left: Str, space: Str, right: Str) -> Bool {
  space is "\u{a0}" | "\u{202f}"
    and left.char_list().last() is some(last)
    and right.char_list().first() is some(first)
    and unicode.is_digit(last)
    and unicode.is_digit(first)
}

// A word, or the marks beside one. The two kinds alternate.
data Run { text: Text, is_word: Bool }

fn runs_in(piece: Str) -> List<Run> {
  chars = piece.char_list()
  var runs = List<Run>(), previous: Char = ' '
  for at, c in chars {
    if at == 0 or not is_combining(c) {
      is_word = is_in_word(previous, c, chars.get(at + 1) else ' ')
      if runs.last()?.is_word != is_word { runs.push(Run { text: "", is_word }) }
      previous = c
    }

    runs[runs.size - 1].text.push_char(c)
  }

  runs
}

// An accent, or a part of an emoji, goes with what's before it.
pub fn is_combining(c: Char) -> Bool {
  unicode.category(c) is :nonspacing_mark | :spacing_mark | :enclosing_mark | :format
}

fn is_in_word(previous: Char, c: Char, next: Char) -> Bool {
  if is_word_part(c) { return true }

  // As in "don't", "non-member" and "a.m."
  if is_word_part(previous) and is_word_part(next) and "'’-‐‑._·&@".contains("{c}") { return true }

  // As in "1,500" and "9:30". A dash or a bracket comes between two numbers.
  if unicode.is_digit(previous) and unicode.is_digit(next) {
    return unicode.category(c) is not :dash_punctuation | :open_punctuation | :close_punctuation
  }

  // As in "-5", ".5" and "#4", but not "wait--5" or "wait...5".
  starts_amount = unicode.is_digit(next) or unicode.category(next) == :currency_symbol
  starts_amount
    and c is '-' | '−' | '+' | '.' | '#'
    and previous != c
    and not is_word_part(previous)
}

fn is_word_part(c: Char) -> Bool {
  unicode.category(c) == :currency_symbol
    or c is '%' | '‰' | '°'
    or not (c.is_space() or unicode.is_punctuation_or_symbol(c))
}

// These two lists guess which way a mark leans when the typing doesn't show it, as at the edge of a
// phrase. So they have the quotes that face one way, unlike the marks in words_striking.stet, which
// answer another question: whether a space that was typed has to outlast a strike.
fn leans_forward(c: Char) -> Bool { c is '(' | '[' | '“' | '«' | '¿' | '¡' }

fn leans_back(c: Char) -> Bool {
  c is ')' | ']' | '”' | '»' | '.' | ',' | ';' | ':' | '!' | '?'
}

// Returns the mark that the others stand around, such as the dash in `(red)—"blue"` or in `(—)`.
fn find_center(marks: [Char]) -> Int {
  marks.find_where(mark => not (leans_forward(mark) or leans_back(mark) or mark == '"')) else 0
}
