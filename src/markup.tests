import unicode
import ./words { split }

fn malformed_lines(file: [u8]) -> List<Int> {
  parse(file).filter(entry => entry.statement is :malformed(_)).map(entry => entry.line)
}

test "entries keep their lines, past comments, indentation and continuations" {
  file = "\u{feff}# Minutes\r\nquorum: 3\r\n\r\nmotion M1: Note:\r\n  | item #2.\r\n\twithdraw M1"
  expect parse(file) == [
    Entry { line: 2, statement: :quorum(:fixed(3)) },
    Entry { line: 4, statement: :motion("M1", split("Note: item #2.")) },
    Entry { line: 6, statement: :withdraw("M1") },
  ]
}

test "an amendment names itself and then its parent" {
  expect parse(`amend A2 to A1: strike "x"`)[0].statement
    == :amend("A2", "A1", Change { action: :strike, wording: split("x") })
}

test "a malformed line is reported, and the next is still read" {
  line = each(
    "lunch",
    ":",
    "Vote M1: 1 for, 0 against",
    "leave Bo",
    "motion: x",
    "motion M1:",
    "motion M 1: x",
    `amend A1: strike "x"`,
    "withdraw",
    "withdraw A1: sorry",
    "| stray",
    `amend A2 of A1: strike "x"`,
    `amend A2 to A1 M1: strike "x"`,
    "vote A1 M1: 1 for, 0 against",
    "withdraw A1 M1",
    "arrive later: Bo",
    "leave later: Bo",
    "quorum not: 3",
    "majority not: simple",
    "members present: Ann",
    "members:",
    "recuse: Ann",
    "recuse M1 M2: Ann",
    "recuse M1: Ann and Bo",
    "threshold: simple",
    "threshold M1 M2: simple",
    "threshold M1: 2/3",
  )
  file = "\n{line}\nquorum: 3"
  expect malformed_lines(file) == [2]
  expect parse(file)[1] == Entry { line: 3, statement: :quorum(:fixed(3)) }
}

test "a continuation can't reach across a comment or a blank line" {
  expect malformed_lines("motion M1: a\n{each("", "# note")}\n| b") == [3]
}

table sample(keyword: Keyword) -> Str {
  :quorum    => "quorum: 3"
  :majority  => "majority: simple"
  :members   => "members: Ann, Bo"
  :arrive    => "arrive: Ann,"
  :leave     => "leave: Bo"
  :motion    => "motion M: Go."
  :amend     => `amend A to M: strike "Go"`
  :vote      => "vote M: 2 for, 0 against"
  :withdraw  => "withdraw M"
  :recuse    => "recuse M: Ann"
  :threshold => "threshold M: two-thirds"
}

test "no entry swallows a line that begins with a head and its colon, however it's spaced" {
  above = sample(each(Keyword.all))
  space = each(" ", "  ", "\t", "\u{a0}")
  for keyword in Keyword.all {
    (head, some(body)) = sample(keyword).cut(':') else continue
    spaced = " | {head} :{body}".replace(" ", space)
    for stray in ["|{head}:", "| {head}:{body}", spaced, "{spaced}\n| and more"] {
      entries = parse("{above}\n{stray}")
      expect entries.map(entry => entry.line) == [1, 2]
      expect entries[0] == parse(above)[0]
      expect entries[1].statement is :malformed(malformed)
        and malformed.keyword is none
        and malformed.labels.join(" ") == (head.cut(' ').1 else "")
        and malformed.message.contains("remove the bar")
    }
  }
}

test "a malformed entry never hides an arrival or a departure that's run into it" (stray: Char) {
  for keyword in Keyword.all {
    above = sample(keyword)
    for kept in 1..=above.size {
      for between in ["", " ", ",", "-", "\"", "\n|x", "{stray}"] {
        for lost in ["arrive: Di", "leave: Cy", "leave\u{a0} :Cy", "leave\n|: Cy"] {
          statement = parse("{above[..kept]}{between}{lost}").last()?.statement else panic("empty")
          if statement is :malformed(_) { expect statement.may_change_attendance() }
        }
      }
    }
  }
}

test "other malformed entries leave the attendance alone, unless they end in its keyword" {
  (line, is_doubted) = each(
    ("motion M Grant sick-leave", false),
    ("motion M Rake the leaves: all", false),
    ("vote M: 2 for, 1 on leave today: Cy", false),
    ("vote M: 2 for, 0 against leave", true),
  )
  statement = parse(line)[0].statement
  expect statement is :malformed(_) and statement.may_change_attendance() == is_doubted
}

test "a sound motion or amendment may have arrive or leave before a colon" {
  line = each("motion M: On sick-leave: pay.", `amend A to M: insert "all arrive: go" at end`)
  expect not parse(line)[0].statement.may_change_attendance()
}

test "each stray bar is reported, even in quotes or beside another fault" {
  expect malformed_lines("amend A to M: insert \"annual\n| leave: 20 days\" at end") == [1, 2]
  expect malformed_lines("motion M: Go.\n| leave: Bo\n| arrive: Di") == [2, 3]
  expect malformed_lines("motion M: Go.\n| leave: Bo,\n| Cy\u{7}") == [2, 3]
  expect parse("motion M: Go.\n| leave: Bo\u{7}").map(entry => entry.line) == [1, 2]
  expect parse("\n| leave: Bo") == parse("motion M: Go.\n| leave: Bo")[1..]
}

test "a continued line that doesn't begin with a whole head is wording" {
  text = each(
    "annual leave: 20 days",
    "leave Bo",
    "leave early: no",
    "Leave: 20 days",
    "leaves: raked",
    "members present: all",
    "recuse the chair: no",
    "threshold: £500",
    "vote: yes",
    "vote at 9:30",
    "motion: carried",
    "amend rule 4: no dogs",
    "amend A of M: no",
    "withdraw funds",
    "withdraw funds: £5",
  )
  expect parse("motion M: Note\n| {text}")
    == [Entry { line: 1, statement: :motion("M", split("Note {text}")) }]
}

test "a comment without a line of its own makes any entry malformed" {
  entry = sample(each(Keyword.all))
  for space in [" ", "\t", "\u{a0}", "\n|", "\n  | "] {
    for note in ["#", "# Bo objects", "#Bo objects", "# 4 object", "##4", "#-4", "#é", "#\n|4"] {
      expect malformed_lines("{entry}{space}{note}") == [1]
      (head, some(body)) = entry.cut(':') else continue
      expect malformed_lines("{head}:{note}\n|{body}") == [1]
      expect malformed_lines("{head}:{space}{note}\n|{body}") == [1]
    }
  }
}

test "a # is wording before a digit, or against what's before it" {
  text = each("#4", "#4b", "#٤", "C#", "C# minor", `"#SaveOurShed"`, "(# of plots)")
  expect parse("motion M:{text} and {text}\n|{text}")
    == [Entry { line: 1, statement: :motion("M", split("{text} and {text} {text}")) }]
}

test "any # is wording inside an amendment's quotes" {
  expect parse("amend A to M: replace \"# of\" with \"the #\n|#Compost\"")[0].statement
    == :amend("A", "M", Change {
      action: :replace(split("# of")),
      wording: split("the # #Compost"),
    })
}

test "bad bytes and control characters are reported on their own lines" {
  expect malformed_lines(concat(["motion M1: a\n| ", [u8(0xa3)], "\n| \u{1b}[2J"])) == [2, 3]
  expect malformed_lines("# note\rleave: Bo\n\u{202e}") == [1, 2]
}

test "an entry with any invisible character in a plain word is an error on that line" {
  for code in 0..0x110000 {
    c = Char.of(u32(code)) else continue
    if not unicode.is_default_ignorable(c) { continue }

    file = "arrive: Bo{c}\nmotion M{c}1: Go.\nmotion M2: Buy a {c}shed\n| and a g{c}ate."
    expect malformed_lines(file) == [1, 2, 3, 4]
  }
}

test "joiners that a script or an emoji needs are read, and a comment may hide a hyphen" {
  wording = each("می\u{200c}شود", "क्\u{200d}ष", "❤\u{fe0f}", "👩\u{200d}🌾")
  expect parse("# soft\u{ad}ly\nmotion M: {wording}")
    == [Entry { line: 2, statement: :motion("M", split(wording)) }]
}

// What's read from a file of motions and arrivals, with its apostrophes made straight afterward.
fn straight_reading(file: Str) -> List<Text> {
  parts: List<Text> = parse(file).flat_map(entry => match entry.statement {
    :motion(_, wording) => wording.map(word => "{word.text} {word.spacing} {word.continues_number}")
    :arrive(names) => names
    :malformed(malformed) => [malformed.message]
    else => panic("the file has no other entries")
  })

  parts.map(part => part.replace("’", "'"))
}

test "no character is read differently beside one apostrophe than beside the other" {
  for code in 0..0x10000 {
    c = Char.of(u32(code)) else continue
    if code > 0x400 and unicode.category(c) is :other_letter | :private_use { continue }

    file = "motion M: {c}'{c} a'{c} {c}'a\narrive: O'{c}"
    expect straight_reading(file.replace("'", "’")) == straight_reading(file)
  }
}

fn labels_kept(file: [u8]) -> Int { parse(file).sum(entry => entry.statement.labels().size) }

test "a long entry in the wrong encoding doesn't keep its words again for each bad line" {
  var file = copy "motion M Buy".bytes
  for _ in 0..100 { file.extend(concat(["\n| caf", [u8(0xe9)]])) }
  expect malformed_lines(file).size == 100
  expect labels_kept(file) == 102
}

table Shape   | text: Str {
  motion      | "motion M: a b"
  no_colon    | "motion M a b"
  continued   | "| a b"
  flawed      | "| a \u{7}"
  flawed_head | "vote M \u{7}"
  blank       | ""
}

test "the entries never hold more labels than the file has words" (lines: List<Shape>) {
  file = lines.map(line => line.text).join("\n")
  expect labels_kept(file) <= file.words().count()
}
