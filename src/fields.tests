import ./helpers { expected_vote }
import ./words { split }

test "a quorum is a whole number from 1" {
  expect quorum(" 12 ") == :fixed(12)
  expect quorum(
    each("", "0", "-1", "+3", "five", "5 6", "100000000000000000", "99999999999999999999")
  ) fails SyntaxError { .. }
}

const three_quarters = Share { comparison: :at_least, numerator: 3, denominator: 4 }

test "a quorum may be a share of all members, and of nothing else" {
  expect quorum(" at least  3/4 of all\nmembers") == :of_all_members(three_quarters)
  expect quorum(
    each("simple", "at least 3", "at least 3/4 of members present", "more than 1/2 of votes cast")
  ) fails SyntaxError { .. }
}

test "a majority is named, or given as a share" {
  expect majority("simple") == majority("more than 1/2 of votes cast")
  expect majority("two-thirds") == majority("at least 2/3 of votes cast")
  expect majority("unanimous") == majority("at least 1/1 of votes cast")
  expect majority(" at  least 3/4 of members present")
    == Majority { share: three_quarters, base: :members_present }
  expect majority("at least 3/4 of all members")
    == Majority { share: three_quarters, base: :all_members }
}

test "a majority that's vague or impossible is refused" {
  vague = ["", "2/3", "at least 2/3", "at least 2/3 of members", "at least 60% of votes cast"]
  impossible = ["at least 0/3", "at least 4/3", "at least 1/0", "more than 3/3"]
  for text in vague { expect majority(text) fails SyntaxError { .. } }
  for text in impossible {
    expect majority("{text} of votes cast") fails SyntaxError { .. }
    expect majority("{text} of all members") fails SyntaxError { .. }
    expect quorum("{text} of all members") fails SyntaxError { .. }
  }
}

test "a share that's out of range is refused in the words for its rule" {
  expect quorum("at least 0/3 of all members") fails SyntaxError {
    message: "a quorum is more than none of the members, and no more than all",
  }

  expect majority("at least 4/3 of votes cast") fails SyntaxError {
    message: "a majority is more than none of the votes, and no more than all",
  }
}

test "names are separated by commas, even at a line break" {
  expect names(" Ann  Lee, Bo,\n Cy\n , Di,") == ["Ann Lee", "Bo", "Cy", "Di"]
  expect names(" Ann  Lee, Bo,\n Cy\n Di") fails SyntaxError { .. }
  expect names(each("", "Ann,,Bo", "Ann and Bo", "Ann & Bo", "Ann; Bo")) fails SyntaxError { .. }
}

expect names("Plot #4, Ann (19:05)") == ["Plot #4", "Ann (19:05)"]

test "a # may stand before a digit of any script in wording, but only 0 to 9 in a name" {
  expect motion("Plot #٤") == split("Plot #٤")
  expect names("Plot #٤") fails SyntaxError { .. }
}

// Ways to type a member, in which % stands for the member's number. The clear ones have to be read.
table Typing    | text: Str                  | members: Int | is_clear: Bool {
  plain         | "Ann %"                    | 1            | true
  on_a_new_line | "\n Ann %"                 | 1            | true
  punctuated    | "Dr. % O'Neil-Ruiz Jr."    | 1            | true
  particle      | "'t Hooft %"               | 1            | true
  not_latin     | "王%"                      | 1            | true
  number        | "#%"                       | 1            | true
  nickname      | "Robert \"Bob\" %"         | 1            | true
  office        | "Ann % (chair)"            | 1            | true
  time          | "Ann % [19:05]"            | 1            | true
  offices       | "Ann % (chair, treasurer)" | 1            | false
  remarks       | "Ann % [late, wet, sorry]" | 1            | false
  loose_office  | "Ann %, (chair)"           | 1            | false
  quoted        | "\"Lee, Ann %\""           | 1            | false
  curly_quoted  | "“Lee, Ann %”"             | 1            | false
  wrapped       | "Ann %\n Lee"              | 1            | false
  junior        | "Ann %, Jr."               | 1            | false
  senior        | "Ann %, Sr"                | 1            | false
  comment       | "Ann %# late, sorry"       | 1            | false
  dots          | "..."                      | 0            | false
  dash          | "—"                        | 0            | false
  entry         | "\n leave:Bo"              | 0            | false
  no_comma      | "Ann %\n Bo %"             | 2            | false
  conjunction   | "Ann % AND Bo %"           | 2            | false
  ampersand     | "Ann %&Bo %"               | 2            | false
  wide_comma    | "王%，李%"                 | 2            | false
  listing_comma | "王%、李%"                 | 2            | false
  arabic_comma  | "Ali %، Bo %"              | 2            | false
}

test "a list is read as just the members who are in it, or else refused" (others: List<Typing>) {
  list = others.first_items(2) + [each(Typing.all)]
  typed = List.filled_by(list.size, at => list[at].text.replace("%", "{at}")).join(", ")
  found = names(typed) catch _ {
    expect list.any(typing => not typing.is_clear)
    return
  }

  expect found.size == list.sum(typing => typing.members)
}

test "a count gives for and against once each, in any order" {
  expect tally("5 for, 2 against") == Tally { in_favor: 5, against: 2 }
  expect tally("1 abstaining,2 against,5 for") == Tally { in_favor: 5, against: 2, abstaining: 1 }
  expect tally("2 against, 1 abstaining") fails SyntaxError { .. }
  for text in ["", "5 for", "5-2", "5 for, 2 against, 1 for", "5 for, -2 against", "5 for, 2 no"] {
    expect tally(text) fails SyntaxError { .. }
  }
}

test "a vote is a count, or the words without objection with any spacing" {
  expect poll(" 5 for, 2 against") == :counted(Tally { in_favor: 5, against: 2 })
  expect poll(each("without objection", "  without \t objection ", "\nwithout\u{a0}\n objection"))
    == :without_objection
}

test "any other words are refused, and the message offers both kinds of vote" {
  text = each(
    "",
    "without",
    "withoutobjection",
    "Without objection",
    "without objections",
    "without objection.",
    "without objection,",
    "without, objection",
    "carried without objection",
    "without objection # all agreed",
    "without objection, 1 abstaining",
    "5 for, 0 against, without objection",
  )
  expect poll(text) fails SyntaxError { message: expected_vote }
}

test "each kind of amendment is read" {
  (text, action): (Str, Action) = each(
    (`insert "a" before "b"`, :insert_before(split("b"))),
    (`insert "a" after "b"`, :insert_after(split("b"))),
    (`insert "a" at start`, :insert_at_start),
    (`insert "a"  at end `, :insert_at_end),
    (`strike "a"`, :strike),
    (`replace "b" with "a"`, :replace(split("b"))),
  )
  expect amendment(text) == Change { action, wording: split("a") }
}

expect amendment(`strike "the \"A\\B\" “plan”"`).wording == split(`the "A\B" “plan”`)

test "a malformed amendment is refused" {
  text = each(
    `strike a`,
    `strike "a`,
    `strike " "`,
    `strike "a" "b"`,
    `strike "a".`,
    `strike “a”`,
    `strike "\n"`,
    `insert "a"`,
    `replace "" with "a"`,
    `delete "a"`,
  )
  expect amendment(text) fails SyntaxError { .. }
}
