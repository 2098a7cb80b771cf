// Finds the words that an amendment names, and changes them.
import ./inseparable { Inseparable }
import ./words { Word, straighten }

// What an amendment does with its wording. The wording is kept apart, since it's what an inner
// amendment rewrites.
pub type Action =
  | insert_at_start
  | insert_at_end
  | insert_before(List<Word>)
  | insert_after(List<Word>)
  | strike
  | replace(List<Word>)

pub data Change { action: Action, wording: List<Word> }

// Why a change can't be made to a text.
pub type Misfit =
  | missing(List<Word>)
  | ambiguous(List<Word>)
  | cuts(Inseparable, List<Word>)
  | leaves_nothing

// The words from start up to end. An insertion's span is empty.
pub data Span { start: Size, end: Size } where start <= end

// Spacing is ignored, since a phrase that's quoted alone can't show what it leaned on.
pub spec fn occurs_at(text: [Word], phrase: [Word], at: Int) -> Bool {
  0 <= at <= text.size - phrase.size
    and every i in 0..phrase.size { straighten(text[at + i].text) == straighten(phrase[i].text) }
}

pub spec fn occurs_only_at(text: [Word], phrase: [Word], at: Int) -> Bool {
  occurs_at(text, phrase, at)
    and every other in 0..=text.size { other == at or not occurs_at(text, phrase, other) }
}

pub spec fn can_be_named(text: [Word], phrase: [Word]) -> Bool {
  any at in 0..=text.size {
    occurs_only_at(text, phrase, at) and inseparable.cuts_nothing(text, at, at + phrase.size)
  }
}

pub spec fn can_be_struck(text: [Word], phrase: [Word]) -> Bool {
  can_be_named(text, phrase) and every at in 0..=text.size {
    if occurs_at(text, phrase, at) { not is_every_word(text, at, at + phrase.size) }
  }
}

// Whether `start..end` has all of the text's letters and digits, or with none, all of its marks.
fn is_every_word(text: [Word], start: Int, end: Int) -> Bool {
  claim if text.any(word => word.has_letter_or_digit()) {
    result == every i, word in text { start <= i < end or not word.has_letter_or_digit() }
  } else {
    result == (start <= 0 and end >= text.size)
  }

  first = text.find_where(word => word.has_letter_or_digit()) else 0
  last = text.find_last_where(word => word.has_letter_or_digit()) else (text.size - 1)
  start <= first and last < end
}

fn matches_at(text: [Word], phrase: [Word], at: Size) -> Bool {
  require at <= text.size - phrase.size
  claim result == occurs_at(text, phrase, at)

  for i, word in phrase {
    if text[at + i].key() != word.key() { return false }
  }

  true
}

// Occurrences that overlap count as two, so "very very" is ambiguous in "very very very".
fn find_only(text: [Word], phrase: [Word]) -> Span {
  claim if succeeds {
    occurs_only_at(text, phrase, result.start) and result.end == result.start + phrase.size
  }

  claim succeeds == any at in 0..=text.size { occurs_only_at(text, phrase, at) }

  var found: Size? = none
  for at in 0..text.size - phrase.size + 1 {
    // `found` is the one place so far, if there has been any.
    invariant if found is some(first) { first < at and occurs_at(text, phrase, first) }
    invariant every earlier in 0..at { found == earlier or not occurs_at(text, phrase, earlier) }

    if not matches_at(text, phrase, at) { continue }
    if found is not none { fail Misfit.ambiguous(phrase) }
    found = at
  }

  start = found else fail Misfit.missing(phrase)
  Span { start, end: start + phrase.size }
}

// Returns the words that an amendment names, if it may.
fn find_named(text: [Word], phrase: [Word]) -> Span {
  claim succeeds == can_be_named(text, phrase)
  claim if succeeds {
    occurs_only_at(text, phrase, result.start) and result.end == result.start + phrase.size
  }

  span = find_only(text, phrase)
  if inseparable.find_cut(text, span.start, span.end) is some(kind) {
    fail Misfit.cuts(kind, phrase)
  }

  span
}

// Whether `start..end` is the one part of the text that the change names.
pub spec fn Change.names(self, text: [Word], start: Int, end: Int) -> Bool {
  match @action {
    :insert_at_start => start == 0 and end == 0
    :insert_at_end => start == text.size and end == start
    :insert_before(anchor) => occurs_only_at(text, anchor, start) and end == start
    :insert_after(anchor) => occurs_only_at(text, anchor, start - anchor.size) and end == start
    :strike => occurs_only_at(text, @wording, start) and end == start + @wording.size
    :replace(target) => occurs_only_at(text, target, start) and end == start + target.size
  }
}

// A change fits if the words that it names appear exactly once and cut no possessive, abbreviation
// or number, and it doesn't strike every word.
pub spec fn Change.fits(self, text: [Word]) -> Bool {
  match @action {
    :insert_at_start | :insert_at_end => true
    :insert_before(named) | :insert_after(named) | :replace(named) => can_be_named(text, named)
    :strike => can_be_struck(text, @wording)
  }
}

// Whether two wordings differ at most in their kinds of apostrophe.
pub spec fn read_alike(a: [Word], b: [Word]) -> Bool {
  a.size == b.size and every i in 0..a.size {
    straighten(a[i].text) == straighten(b[i].text)
      and a[i].spacing == b[i].spacing
      and a[i].continues_number == b[i].continues_number
  }
}

// Swapping apostrophes never changes whether an amendment can name some words, or where they are.
pub proof fn apostrophes_are_alike(text: [Word], named: [Word], retyped: [Word], renamed: [Word]) {
  require read_alike(text, retyped) and read_alike(named, renamed)
  claim every at in 0..=text.size {
    occurs_at(text, named, at) == occurs_at(retyped, renamed, at)
  }

  claim can_be_named(text, named) == can_be_named(retyped, renamed)
  claim can_be_struck(text, named) == can_be_struck(retyped, renamed)

  prove every i in 0..text.size {
    text[i].has_letter_or_digit() == retyped[i].has_letter_or_digit()
  }
}

// Returns the part of the text that the change would take out, or the place where it would insert.
pub fn Change.locate(self, text: [Word]) -> Span {
  claim if succeeds {
    result.end <= text.size and @names(text, result.start, result.end)
  }

  match @action {
    :insert_at_start => empty_span(0)
    :insert_at_end => empty_span(text.size)
    :insert_before(anchor) => empty_span(find_named(text, anchor).start)
    :insert_after(anchor) => empty_span(find_named(text, anchor).end)
    :replace(target) => find_named(text, target)
    :strike => {
      span = find_named(text, @wording)
      if is_every_word(text, span.start, span.end) { fail Misfit.leaves_nothing }
      span
    }
  }
}

fn empty_span(at: Size) -> Span { Span { start: at, end: at } }

pub fn Change.added(self) -> [Word] {
  if @action is :strike { @wording[..0] } else { @wording }
}

// Whether `after` is `before` with the change made at the span.
pub spec fn Change.gives(self, before: [Word], span: Span, after: [Word]) -> Bool {
  if @action is :strike { return words.is_struck(before, span.start, span.end, after) }
  span.end <= before.size and after == before[..span.start] + @wording + before[span.end..]
}

// Makes the change, and returns the span of the old text that it replaced.
pub fn Change.apply(self, edit text: List<Word>) -> Span {
  claim succeeds == @fits(old text)
  claim if fails { text == old text }
  claim if succeeds { @names(old text, result.start, result.end) }
  claim if succeeds { @gives(old text, result, text) }

  // No change cuts an abbreviation or a number in two.
  claim if succeeds {
    not inseparable.is_inside_abbreviation_or_number(old text, result.start)
      and not inseparable.is_inside_abbreviation_or_number(old text, result.end)
  }

  // A strike never leaves just punctuation where there were words.
  claim if @action is :strike and (old text).any(word => word.has_letter_or_digit()) {
    text.any(word => word.has_letter_or_digit())
  }

  // Nor does it lose the space that keeps the remaining words apart.
  claim if succeeds
      and @action is :strike
      and words.needs_space(old text, result.start, result.end) {
    words.has_space_at(text, result.start)
  }

  span = @locate(text)
  if @action is :strike {
    words.strike(edit text, span.start, span.end)
    return span
  }

  tail = text.split_off(span.end)
  text.truncate(span.start)
  text.extend(@wording)
  text.append(tail)
  span
}
