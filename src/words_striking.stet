// Takes words out of a wording, and keeps the space that parts those that remain.
part of words

// The owner chose the marks that keep a space, here and below: brackets of any script do, and
// quotes and symbols don't. So they aren't the marks that `leans_forward` and `leans_back` list.
fn Word.keeps_space_before(self) -> Bool {
  @text.char_list() is [mark] and unicode.category(mark) == :open_punctuation
}

// Whether `words[at]` is a closing bracket, a possessive's apostrophe or a mark that ends a clause.
fn keeps_space_after(words: [Word], at: Int) -> Bool {
  [mark] = words[at].text.char_list() else return false
  unicode.category(mark) == :close_punctuation
    or mark is '.' | ',' | ';' | ':' | '!' | '?'
    or inseparable.is_inside(:possessive, words, at)
}

pub spec fn has_space_at(words: [Word], at: Int) -> Bool {
  0 < at < words.size and gap(words[..at], words[at..]) == " "
}

// Whether there's a space beside `start..end` that has to stay when those words are struck.
pub spec fn needs_space(words: [Word], start: Int, end: Int) -> Bool {
  0 < start < end < words.size and match (has_space_at(words, start), has_space_at(words, end)) {
    (true, true) => true
    (false, true) => keeps_space_after(words, start - 1)
    (true, false) => words[end].keeps_space_before()
    (false, false) => false
  }
}

// Whether `after` is `before` without `start..end`. Only the words on each side may lean otherwise.
pub spec fn is_struck(before: [Word], start: Int, end: Int, after: [Word]) -> Bool {
  0 <= start <= end <= before.size
    and after.size == before.size - (end - start)
    and every i, word in after {
      was = before[if i < start { i } else { i + end - start }]
      word == was or (start - 1 <= i <= start and word.text == was.text)
    }
}

// Takes out `start..end`. A closing mark before it, or an opening bracket after it, would go on to
// lean on its new neighbor, so it lets go unless the struck words leaned on that neighbor too.
pub fn strike(edit words: List<Word>, start: Size, end: Size) {
  require start < end <= words.size
  claim is_struck(old words, start, end, words)
  claim if needs_space(old words, start, end) { has_space_at(words, start) }

  if start > 0
      and words[start - 1].spacing.leans_on_next()
      and not words[end - 1].spacing.leans_on_next()
      and keeps_space_after(words, start - 1) {
    edit mark = words[start - 1]
    mark.spacing = if mark.spacing == :joins_both { :joins_previous } else { :apart }
  } else if end < words.size
      and words[end].spacing.leans_on_previous()
      and not words[start].spacing.leans_on_previous()
      and words[end].keeps_space_before() {
    edit bracket = words[end]
    bracket.spacing = if bracket.spacing == :joins_both { :joins_next } else { :apart }
  }

  words.remove_range(start, end)
}
