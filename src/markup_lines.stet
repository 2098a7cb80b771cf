// Decodes a file's lines, and joins each to the lines that continue it.
part of markup

// A line that has a flaw couldn't be read as text, or has an entry after a stray bar.
type Line { text: Str, flaw: Text? }

// A line with the lines that continue it. Each flaw is given with the number of its own line.
type Paragraph { line: Int, text: Text, flaws: List<(Int, Text)> = [] }

fn paragraphs(file: [u8]) -> List<Paragraph> {
  var found = List<Paragraph>(), number = 0, can_continue = false
  for raw in (file.strip_prefix("\u{feff}") else file).split('\n') {
    number += 1
    bytes = raw.strip_suffix("\r") else raw
    decoded = bytes.utf8_lossy()
    Line { text, flaw } = without_stray_bar(read_line(bytes, decoded))
    if flaw is none and (text.is_empty() or is_comment(text)) {
      can_continue = false
      continue
    }

    if can_continue and text.strip_prefix("|") is some(rest) {
      found[found.size - 1].text.add("\n{rest}")
    } else {
      found.push(Paragraph { line: number, text })
    }

    if flaw is some(message) { found[found.size - 1].flaws.push((number, message)) }
    can_continue = true
  }

  found
}

fn is_comment(text: Str) -> Bool { text.starts_with("#") }

// The caller keeps the decoded text, so that the line can borrow it and isn't copied again.
fn read_line(bytes: [u8], decoded: Str) -> Line {
  text = unicode.trim(decoded)
  Line { text, flaw: flaw_in(bytes) else if is_comment(text) { none } else { invisible_in(text) } }
}

// An entry after a bar is a flaw. It loses the bar, so that the entry above doesn't swallow it.
fn without_stray_bar(take line: Line) -> Line {
  rest = line.text.strip_prefix("|") else return line
  if not begins_with_head(rest) { return line }

  advice = "this looks like an entry, so remove the bar or break the line elsewhere"
  Line { text: rest, flaw: line.flaw else advice }
}

// Wording is printed to a terminal, so it mustn't be able to hide or rearrange what's shown.
fn flaw_in(line: [u8]) -> Text? {
  text = line.utf8() else return "this line isn't UTF-8"
  for c in text.chars {
    if c != '\t' and c.is_unsafe_to_print() {
      return "this line has the control character {code_point(c)}"
    }
  }

  none
}

// Words or names that look the same would be taken for different ones. But some scripts, and emoji,
// are spelled with joiners and selectors.
fn invisible_in(text: Str) -> Text? {
  var follows_ascii = true
  for c in text.chars {
    if unicode.is_default_ignorable(c) {
      is_joiner = c is '\u{200c}' | '\u{200d}' or unicode.category(c) == :nonspacing_mark
      if follows_ascii or not is_joiner {
        return "this line has the invisible character {code_point(c)}"
      }
    }

    follows_ascii = Int(c) < 128 or c == '’'  // A curly apostrophe counts as a straight one.
  }

  none
}

fn code_point(c: Char) -> Text { "U+{Int(c).hex(4).upper_ascii()}" }
