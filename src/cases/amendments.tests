// Which words an amendment can name, and the wording that it leaves.
import server/scenarios { CommandResult }
import ../helpers { expect_run, opening }

// Four lines, which move the wording as Mn and the change as An, and carry both.
fn carried(n: Int, wording: Str, change: Str) -> Text {
  "motion M{n}: {wording}\namend A{n} to M{n}: {change}\n"
    + "vote A{n}: 3 for, 0 against\nvote M{n}: 3 for, 0 against\n"
}

// Each motion is given as its wording, an amendment, and the wording that's adopted.
fn expect_amended(motions: [(Str, Str, Str)]) {
  var business = "", resolutions = List<Text>()
  for at, (wording, change, adopted) in motions {
    business.add(carried(at + 1, wording, change))
    heading = "Resolution M{at + 1} (line {4 * at + 7}: 3 for, 0 against; 3 present)"
    resolutions.push("{heading}\n  {adopted}\n")
  }

  expect_run("in", opening + business, CommandResult { stdout: resolutions.join("\n") })
}

test "either apostrophe finds a word, and each is printed as it was typed" with scenarios {
  business = """
    motion M: Pay the clerk’s fee from the club's funds.
    amend A to M: insert "annual" after "clerk's"
    vote A: 3 for, 0 against
    amend B to M: replace "club’s" with "society’s"
    vote B: 3 for, 0 against
    vote M: 3 for, 0 against
    """
  stdout = """
    Resolution M (line 9: 3 for, 0 against; 3 present)
      Pay the clerk’s annual fee from the society’s funds.

    """
  expect_run("in", opening + business, CommandResult { stdout })
}

test "a word that's there with each apostrophe is ambiguous" with scenarios {
  business = """
    motion M: Pay the clerk’s fee and the clerk's fare.
    amend A to M: replace "clerk's" with "chair's"
    vote A: 3 for, 0 against
    vote M: 3 for, 0 against
    """
  expect_run("in", opening + business, CommandResult {
    exit_code: 1,
    stdout: "INCOMPLETE: the minutes have 1 error. Withheld: M.\n",
    stderr: "in:5: error: A was carried at line 6, but can't be applied: "
      + "\"clerk's\" is in M more than once\n",
  })
}

test "an amendment can't cut a possessive in two, or overlook one" with scenarios {
  business = """
    motion M1: Raise the members' dues.
    amend A1 to M1: replace "members" with "committee"
    vote A1: 3 for, 0 against
    vote M1: 3 for, 0 against
    motion M2: Tell members of the members’ dues.
    amend A2 to M2: replace "members" with "tenants"
    vote A2: 3 for, 0 against
    vote M2: 3 for, 0 against
    """
  expect_run("in", opening + business, CommandResult {
    exit_code: 1,
    stdout: "INCOMPLETE: the minutes have 2 errors. Withheld: M1, M2.\n",
    stderr: "in:5: error: A1 was carried at line 6, but can't be applied: "
      + "\"members\" has an apostrophe after it in M1, so quote the apostrophe too\n"
      + "in:9: error: A2 was carried at line 10, but can't be applied: "
      + "\"members\" is in M2 more than once\n",
  })
}

test "a whole possessive can be amended, and so can a word in single quotes" with scenarios {
  business = """
    motion M: Name the members’ hut 'The Barn' today.
    amend A1 to M: replace "members'" with "committee's"
    vote A1: 3 for, 0 against
    amend A2 to M: replace "Barn" with "Den"
    vote A2: 3 for, 0 against
    vote M: 3 for, 0 against
    """
  stdout = """
    Resolution M (line 9: 3 for, 0 against; 3 present)
      Name the committee's hut 'The Den' today.

    """
  expect_run("in", opening + business, CommandResult { stdout })
}

test "an amendment can't cut an abbreviation or a number in two" with scenarios {
  motions = [
    (
      "The gate opens at 9 a.m.",
      `insert "on Sundays" before "."`,
      `"." would cut an abbreviation in M1, so quote the whole abbreviation`,
    ),
    (
      "The gate opens at 9 a.m. on Sundays.",
      `insert "sharp" after "9 a.m"`,
      `"9 a.m" would cut an abbreviation in M2, so quote the whole abbreviation`,
    ),
    ("Open at 9 a.m. Close at noon.", `insert "daily" before "."`, `"." is in M3 more than once`),
    (
      "Pay 1\u{a0}500 euros.",
      `replace "500" with "600"`,
      `"500" would cut a number in M4, so quote the whole number`,
    ),
    (
      "Pay 1\u{202f}500 euros.",
      `strike "1"`,
      `"1" would cut a number in M5, so quote the whole number`,
    ),
  ]
  var business = "", stderr = ""
  for at, (wording, change, reason) in motions {
    business.add(carried(at + 1, wording, change))
    outcome = "A{at + 1} was carried at line {4 * at + 6}, but can't be applied"
    stderr.add("in:{4 * at + 5}: error: {outcome}: {reason}\n")
  }

  stdout = "INCOMPLETE: the minutes have 5 errors. Withheld: M1, M2, M3, M4, M5.\n"
  expect_run("in", opening + business, CommandResult { exit_code: 1, stdout, stderr })
}

test "a cut only gets a warning if its amendment isn't adopted" with scenarios {
  business = """
    motion M1: Open at 9a.m.
    amend A1 to M1: insert "daily" before "."
    vote A1: 1 for, 2 against
    vote M1: 3 for, 0 against
    motion M2: Pay 1\u{a0}500 euros.
    amend A2 to M2: strike "500"
    withdraw A2
    vote M2: 3 for, 0 against
    """
  stdout = """
    Trace of M1 (adopted)
      line 4  M1 moved: Open at 9a.m.
      line 5  A1 moved to amend M1: insert "daily" before "."
      line 6  A1 defeated (1 for, 2 against; 3 present)
      line 6  A1 doesn't fit: "." would cut an abbreviation in M1, so quote the whole abbreviation
      line 7  M1 carried (3 for, 0 against; 3 present)

    Trace of M2 (adopted)
      line  8  M2 moved: Pay 1 500 euros.
      line  9  A2 moved to amend M2: strike "500"
      line 10  A2 withdrawn
      line 10  A2 doesn't fit: "500" would cut a number in M2, so quote the whole number
      line 11  M2 carried (3 for, 0 against; 3 present)

    Resolution M1 (line 7: 3 for, 0 against; 3 present)
      Open at 9a.m.

    Resolution M2 (line 11: 3 for, 0 against; 3 present)
      Pay 1 500 euros.

    """
  stderr = "in:5: warning: A1 wasn't adopted, and at line 6 couldn't have been applied: "
    + "\".\" would cut an abbreviation in M1, so quote the whole abbreviation\n"
    + "in:9: warning: A2 wasn't adopted, and at line 10 couldn't have been applied: "
    + "\"500\" would cut a number in M2, so quote the whole number\n"
  expect_run("--trace in", opening + business, CommandResult { stdout, stderr })
}

test "a whole abbreviation or number can be named, and so can another full stop" with scenarios {
  expect_amended([
    (
      "The gate opens at 9 a.m. on Sundays.",
      `insert "sharp" after "9 a.m."`,
      "The gate opens at 9 a.m. sharp on Sundays.",
    ),
    ("Adopt plan B.", `insert "in May" before "."`, "Adopt plan B in May."),
    ("Renew example.org.", `insert "in May" before "."`, "Renew example.org in May."),
    ("Pay 1\u{a0}500 euros.", `replace "1 500" with "900"`, "Pay 900 euros."),
    ("Pay 1\u{a0}500\u{a0}euros.", `replace "euros" with "francs"`, "Pay 1 500 francs."),
  ])
}

test "a strike can't leave just punctuation, though a replacement can" with scenarios {
  business = """
    motion M1: Bonfires are banned.
    amend A1 to M1: strike "Bonfires are banned"
    vote A1: 3 for, 0 against
    vote M1: 3 for, 0 against
    motion M2: Buy a mower.
    amend A2 to M2: replace "a mower." with "two rakes."
    amend B2 to A2: strike "two rakes"
    vote B2: 3 for, 0 against
    vote A2: 3 for, 0 against
    vote M2: 3 for, 0 against
    motion M3: Buy rakes hoes and twine.
    amend A3 to M3: insert "and" after "rakes"
    amend B3 to A3: replace "and" with ","
    vote B3: 3 for, 0 against
    vote A3: 3 for, 0 against
    vote M3: 3 for, 0 against
    motion M4: Mend the gate.
    amend A4 to M4: strike "Mend the gate"
    vote A4: 0 for, 3 against
    vote M4: 3 for, 0 against
    """
  stdout = """
    Resolution M3 (line 19: 3 for, 0 against; 3 present)
      Buy rakes, hoes and twine.

    Resolution M4 (line 23: 3 for, 0 against; 3 present)
      Mend the gate.

    INCOMPLETE: the minutes have 2 errors. Withheld: M1, M2.

    """
  stderr = "in:5: error: A1 was carried at line 6, but can't be applied: "
    + "it would strike every word of M1\n"
    + "in:10: error: B2 was carried at line 11, but can't be applied: "
    + "it would strike every word of A2\n"
    + "in:21: warning: A4 wasn't adopted, and at line 22 couldn't have been applied: "
    + "it would strike every word of M4\n"
  expect_run("in", opening + business, CommandResult { exit_code: 1, stdout, stderr })
}

test "a strike doesn't run together the words that remain" with scenarios {
  expect_amended([
    ("Rule 4(a)(i) is repealed.", `strike "(i)"`, "Rule 4(a) is repealed."),
    ("Rules 4(a),(b) are repealed.", `strike ",(b)"`, "Rules 4(a) are repealed."),
    ("Raise the members'/tenants' dues.", `strike "/tenants'"`, "Raise the members' dues."),
    ("Rule 4(a)(i) is repealed.", `strike "4"`, "Rule (a)(i) is repealed."),
    ("Rule 4(a)(i) is repealed.", `replace "(i)" with "(ii)"`, "Rule 4(a)(ii) is repealed."),
    ("Buy tools (two rakes).", `strike "two"`, "Buy tools (rakes)."),
    ("Buy rakes/old hoes.", `strike "old"`, "Buy rakes/hoes."),
  ])
}

test "a space or a mark parts the words on each side of a change" with scenarios {
  expect_amended([
    ("Say “yes”(twice) today.", `strike "(twice)"`, "Say “yes”today."),
    ("Fund C++(new) code.", `strike "(new)"`, "Fund C++code."),
    ("Repeal rule 5\{c}(i) today.", `strike "(i)"`, "Repeal rule 5\{c} today."),
    ("Buy garden/hand tools.", `strike "/"`, "Buy garden hand tools."),
    (
      "Buy a mower today.",
      `insert ", a rake and twine" after "mower"`,
      "Buy a mower, a rake and twine today.",
    ),
    ("Fund a Ph.D.", `replace "Ph.D" with "course"`, "Fund a course."),
  ])
}
