// Finds the places between two words where an amendment may not cut a wording.
import unicode
import ./words { Word, gap, is_combining }

// What a reader takes for one word, though it's split into several.
pub type Inseparable = possessive | abbreviation | number

// Whether the place before `text[at]` is inside something of this kind.
pub fn is_inside(kind: Inseparable, text: [Word], at: Int) -> Bool {
  if not 0 < at < text.size { return false }

  (left, right) = (text[at - 1].key(), text[at].key())
  is_joined = gap(text[..at], text[at..]).is_empty()
  match kind {
    // As in "members'". A closing single quote can't be told from such an apostrophe.
    :possessive => is_joined and right == "'" and left.bytes.last() is some('s' | 'S')
    :abbreviation => is_joined and right == "." and ends_in_single_letters(left)
    :number => text[at].continues_number
  }
}

// As "a.m" and "non-U.S" do, but not "Ph.D".
fn ends_in_single_letters(word: Str) -> Bool {
  chars = word.chars.filter(c => not is_combining(c))
  [first, '.', second] = chars.last_items(3) else return false
  follows_letter = chars.size > 3 and unicode.is_letter(chars[chars.size - 4])
  unicode.is_letter(first) and unicode.is_letter(second) and not follows_letter
}

pub spec fn is_inside_abbreviation_or_number(text: [Word], at: Int) -> Bool {
  is_inside(:abbreviation, text, at) or is_inside(:number, text, at)
}

// Whether an amendment may name `start..end`. That may begin at a possessive's apostrophe, which is
// a limit that README.md gives.
pub spec fn cuts_nothing(text: [Word], start: Int, end: Int) -> Bool {
  not is_inside_abbreviation_or_number(text, start)
    and every kind: Inseparable { not is_inside(kind, text, end) }
}

// Returns what an amendment would cut if it named `start..end`. Where it would cut two things, the
// order here says which is reported.
pub fn find_cut(text: [Word], start: Int, end: Int) -> Inseparable? {
  claim (result is none) == cuts_nothing(text, start, end)
  claim if result is some(kind) { is_inside(kind, text, start) or is_inside(kind, text, end) }

  if is_inside(:possessive, text, end) { return :possessive }
  for edge in [start, end] {
    if is_inside(:abbreviation, text, edge) { return :abbreviation }
    if is_inside(:number, text, edge) { return :number }
  }

  none
}
