fn texts(text: Str) -> Text { split(text).map(word => word.text).join("|") }

test "punctuation comes off a word, but not out of a number or a compound" {
  expect texts("Spend $1,500.50 (at most).") == "Spend|$1,500.50|(|at|most|)|."
  expect texts("the non-members' \"fee\", .5%") == "the|non-members|'|\"|fee|\"|,|.5%"
  expect split(" \t ").is_empty()
}

test "brackets, double quotes and sentence punctuation can be amended apart from a word" {
  for mark in `([“«¿¡"`.chars { expect texts("{mark}a") == "{mark}|a" }
  for mark in `)]”».,;:!?"`.chars { expect texts("a{mark}") == "a|{mark}" }
}

test "currency signs belong to their word, and so do apostrophes and hyphens inside it" {
  for mark in "$£€".chars { expect texts("{mark}a{mark}") == "{mark}a{mark}" }
  for mark in "'’-".chars {
    expect texts("{mark}a{mark}b{mark}") == "{mark}|a{mark}b|{mark}"
  }
}

test "a dash parts two numbers" {
  expect texts("5–10 4(1) 5--10 wait...5") == "5|–|10|4|(|1|)|5|-|-|10|wait|.|.|.|5"
}

test "an accent is the same however it was typed" {
  expect split("cafe\u{301}") == split("caf\u{e9}")
}

test "punctuation at the edge of a phrase joins the text beside it" {
  expect join(split("spades") + split(", rakes (") + split("two") + split(")."))
    == "spades, rakes (two)."
}

table Piece | text: Str {
  letter    | "a"
  space     | " "
  newline   | "\n"
  comma     | ","
  open      | "("
  close     | ")"
  quote     | "\""
  curly     | "“"
  dash      | "—"
  hyphen    | "-"
  digit     | "1"
  emoji     | "❤\u{fe0f}"
}

test "splitting and joining changes nothing but runs of spaces" (pieces: List<Piece>) {
  text = pieces.map(piece => piece.text).join("")
  expect join(split(text)) == text.words().list().join(" ")
}
