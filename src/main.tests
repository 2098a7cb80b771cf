import random
import server/scenarios { CommandResult, run_command, start_command }
import ./made_up { made_up_meeting }

const opening = "quorum: 3\nmajority: simple\narrive: Ann, Bo, Cy\n"

// Runs the command on a file named "in", in which `business` begins at line 4.
fn expect_run(arguments: Str, business: Str, expected: CommandResult, top: Str = opening) {
  scenarios.run(main, autostart: false, files: [("in", top + business)], () => {
    expect run_command(arguments) == expected
  })
}

test "resolutions are printed as amended, in the order of their adoption" with scenarios {
  business = """
    motion M1: Buy a shed.
    motion M2: Thank Ann.
    motion M3: Raise the dues.
    amend A1 to M1: insert "red" before "shed"
    amend A2 to A1: replace "red" with "blue"
    vote A2: 2 for, 1 against
    vote A1: 2 for, 1 against
    vote M3: 1 for, 1 against
    vote M2: 2 for, 0 against, 1 abstaining
    vote M1: 3 for, 0 against
    """
  stdout = """
    Resolution M2 (line 12: 2 for, 0 against, 1 abstaining; 3 present)
      Thank Ann.

    Resolution M1 (line 13: 3 for, 0 against; 3 present)
      Buy a blue shed.

    """
  expect_run("in", business, CommandResult { stdout })
}

test "a vote without a quorum is a warning" with scenarios {
  stderr = """
    in:4: warning: M was never decided
    in:6: warning: the vote on M is rejected: 2 present, and the quorum is 3

    """
  business = "motion M: Go.\nleave: Bo\nvote M: 2 for, 0 against"
  expect_run("in", business, CommandResult { stdout: "No resolutions were adopted.\n", stderr })
}

test "an error exits with 1, and the output says that it's incomplete" with scenarios {
  business = """
    motion M: Go to the hall or the pub.
    amend A to M: strike "the"
    vote A: 3 for, 0 against
    vote M: 3 for, 0 against
    """
  expect_run("in", business, CommandResult {
    exit_code: 1,
    stdout: "INCOMPLETE: the minutes have 1 error. Withheld: M.\n",
    stderr: "in:5: error: A was carried at line 6, but can't be applied: "
      + "\"the\" is in M more than once\n",
  })
}

test "a departure after a stray bar is an error, and not wording" with scenarios {
  business = """
    motion M1: Buy a mower.
    vote M1: 3 for, 0 against
    motion M2: Go.
      | leave: Bo
    vote M2: 2 for, 0 against
    motion M3: Stay.
    vote M3: 2 for, 0 against
    """
  stdout = """
    Resolution M1 (line 5: 3 for, 0 against; 3 present)
      Buy a mower.

    INCOMPLETE: the minutes have 1 error. Withheld: M2, M3.

    """
  stderr = "in:7: error: this looks like an entry, so remove the bar or break the line elsewhere\n"
  expect_run("in", business, CommandResult { exit_code: 1, stdout, stderr })
}

test "a note after a motion is an error, and isn't published" with scenarios {
  business = """
    motion M1: Go. # Bo objects
    vote M1: 2 for, 0 against
    motion M2: Buy a mower.
    vote M2: 3 for, 0 against
    """
  stdout = """
    Resolution M2 (line 7: 3 for, 0 against; 3 present)
      Buy a mower.

    INCOMPLETE: the minutes have 1 error.

    """
  stderr =
    "in:4: error: a # in this motion looks like a comment, and a comment needs its own line\n"
  expect_run("in", business, CommandResult { exit_code: 1, stdout, stderr })
}

test "wording that only resembles a comment or an entry is printed" with scenarios {
  business = """
    motion M: The warden of plot #4 gets annual leave: 20 days, and may
      | vote on the "#SaveOurShed" appeal, and
      | withdraw funds.
    amend A to M: insert "and the #Compost drive" after "appeal"
    vote A: 3 for, 0 against
    vote M: 3 for, 0 against
    """
  stdout = "Resolution M (line 9: 3 for, 0 against; 3 present)\n"
    + "  The warden of plot #4 gets annual leave: 20 days, and may vote on the \"#SaveOurShed\" "
    + "appeal and the #Compost drive, and withdraw funds.\n"
  expect_run("in", business, CommandResult { stdout })
}

test "either apostrophe finds a word, and each is printed as it was typed" with scenarios {
  business = """
    motion M: Pay the clerk’s fee from the club's funds.
    amend A to M: insert "annual" after "clerk's"
    vote A: 3 for, 0 against
    amend B to M: replace "club’s" with "society’s"
    vote B: 3 for, 0 against
    vote M: 3 for, 0 against
    """
  stdout = """
    Resolution M (line 9: 3 for, 0 against; 3 present)
      Pay the clerk’s annual fee from the society’s funds.

    """
  expect_run("in", business, CommandResult { stdout })
}

test "a word that's there with each apostrophe is ambiguous" with scenarios {
  business = """
    motion M: Pay the clerk’s fee and the clerk's fare.
    amend A to M: replace "clerk's" with "chair's"
    vote A: 3 for, 0 against
    vote M: 3 for, 0 against
    """
  expect_run("in", business, CommandResult {
    exit_code: 1,
    stdout: "INCOMPLETE: the minutes have 1 error. Withheld: M.\n",
    stderr: "in:5: error: A was carried at line 6, but can't be applied: "
      + "\"clerk's\" is in M more than once\n",
  })
}

test "a name that's typed with each apostrophe is one member" with scenarios {
  top = "quorum: 3\nmajority: simple\narrive: Ann, Pat O’Neill\n"
  expected = CommandResult {
    exit_code: 1,
    stdout: "INCOMPLETE: the minutes have 1 error. Withheld: M.\n",
    stderr: "in:4: error: Pat O'Neill arrives, but is already in the room\n",
  }

  expect_run("in", "arrive: Pat O'Neill\nmotion M: Go.\nvote M: 2 for, 0 against", expected, top)
}

test "an amendment can't cut a possessive in two, or overlook one" with scenarios {
  business = """
    motion M1: Raise the members' dues.
    amend A1 to M1: replace "members" with "committee"
    vote A1: 3 for, 0 against
    vote M1: 3 for, 0 against
    motion M2: Tell members of the members’ dues.
    amend A2 to M2: replace "members" with "tenants"
    vote A2: 3 for, 0 against
    vote M2: 3 for, 0 against
    """
  expect_run("in", business, CommandResult {
    exit_code: 1,
    stdout: "INCOMPLETE: the minutes have 2 errors. Withheld: M1, M2.\n",
    stderr: "in:5: error: A1 was carried at line 6, but can't be applied: "
      + "\"members\" has an apostrophe after it in M1, so quote the apostrophe too\n"
      + "in:9: error: A2 was carried at line 10, but can't be applied: "
      + "\"members\" is in M2 more than once\n",
  })
}

test "a whole possessive can be amended, and so can a word in single quotes" with scenarios {
  business = """
    motion M: Name the members’ hut 'The Barn' today.
    amend A1 to M: replace "members'" with "committee's"
    vote A1: 3 for, 0 against
    amend A2 to M: replace "Barn" with "Den"
    vote A2: 3 for, 0 against
    vote M: 3 for, 0 against
    """
  stdout = """
    Resolution M (line 9: 3 for, 0 against; 3 present)
      Name the committee's hut 'The Den' today.

    """
  expect_run("in", business, CommandResult { stdout })
}

test "a name that isn't on the roll can't make up a quorum" with scenarios {
  minutes = """
    quorum: 3
    majority: simple
    members: Ann Lee (chair), Bo Okafor,
      | Cy Marsh, Pat O’Neill
    arrive: Ann Lee, bo okafor (treasurer), Pat O'Neill (7:45)
    motion M1: Buy a mower.
    vote M1: 2 for, 1 against
    leave: Bo Okafor (8:10), Pat O'Neill
    arrive: Cy Marsh, Secretary
    motion M2: Sell the shed.
    vote M2: 2 for, 0 against
    """
  stdout = """
    Resolution M1 (line 7: 2 for, 1 against; 3 present)
      Buy a mower.

    INCOMPLETE: the minutes have 1 error. Withheld: M2.

    """
  stderr = "in:9: error: Secretary isn't on the roll\n"
  expect_run("in", minutes, CommandResult { exit_code: 1, stdout, stderr }, top: "")
}

test "a roll that lists a member twice withholds everything" with scenarios {
  minutes = """
    quorum: 2
    majority: simple
    members: Ann Lee (chair), Bo, Cy, ann lee
    arrive: Bo, Cy
    motion M1: Buy a mower.
    vote M1: 2 for, 0 against
    """
  stdout = "INCOMPLETE: the minutes have 1 error.\n"
  stderr = "in:3: error: ann lee is on the roll twice\n"
  expect_run("in", minutes, CommandResult { exit_code: 1, stdout, stderr }, top: "")
}

test "a quorum and a majority may be shares of the roll" with scenarios {
  minutes = """
    quorum: more than 1/2 of all members
    majority: at least 1/2 of all members
    members: Ann, Bo, Cy, Di, Ed, Flo
    arrive: Ann, Bo, Cy
    motion M1: Buy a mower.
    vote M1: 3 for, 0 against
    arrive: Di
    vote M1: 3 for, 1 against
    motion M2: Sell the shed.
    vote M2: 2 for, 0 against, 2 abstaining
    """
  stdout = "Resolution M1 (line 8: 3 for, 1 against; 4 present)\n  Buy a mower.\n"
  stderr = "in:6: warning: the vote on M1 is rejected: 3 present, and the quorum is 4\n"
  expect_run("in", minutes, CommandResult { stdout, stderr }, top: "")
}

test "a share of all members withholds everything if there's no roll" with scenarios {
  top = "quorum: at least 1/2 of all members\nmajority: simple\narrive: Ann, Bo, Cy\n"
  expected = CommandResult {
    exit_code: 1,
    stdout: "INCOMPLETE: the minutes have 1 error.\n",
    stderr: "in:1: error: a share of all members needs a roll, in a line \"members: NAME, NAME\"\n",
  }

  expect_run("in", "motion M1: Buy a mower.\nvote M1: 3 for, 0 against", expected, top)
}

test "a threshold, higher or lower, holds for its motion and not for an amendment" with scenarios {
  minutes = """
    quorum: 3
    majority: simple
    arrive: Ann, Bo, Cy, Di, Ed
    motion M1: Set the dues at £30.
    threshold M1: two-thirds
    amend A1 to M1: replace "£30" with "£40"
    vote A1: 3 for, 2 against
    vote M1: 4 for, 1 against
    motion M2: Abolish bylaw 4.
    threshold M2: two-thirds
    vote M2: 3 for, 2 against
    motion M3: Hold a ballot.
    threshold M3: at least 1/3 of members present
    vote M3: 2 for, 3 against
    motion M4: Buy a mower.
    vote M4: 3 for, 2 against
    """
  stdout = """
    Resolution M1 (line 8: 4 for, 1 against; 5 present)
      Set the dues at £40.

    Resolution M3 (line 14: 2 for, 3 against; 5 present)
      Hold a ballot.

    Resolution M4 (line 16: 3 for, 2 against; 5 present)
      Buy a mower.

    """
  expect_run("in", minutes, CommandResult { stdout }, top: "")
}

test "a recusal holds for amendments at any depth, and for no other motion" with scenarios {
  minutes = """
    quorum: 4
    majority: simple
    members: Ann, Bo, Cy, Di, Ed, Flo
    arrive: Ann, Bo, Cy, Ed
    motion M1: Pay Ed for a fence.
    amend A1 to M1: replace "a fence" with "two fences"
    amend A2 to A1: replace "two" with "three"
    recuse M1: Ed, Flo
    vote A2: 3 for, 0 against
    motion M2: Buy a mower.
    vote M2: 4 for, 0 against
    leave: Ed
    arrive: Di, Ed
    vote A1: 3 for, 1 against
    vote M1: 4 for, 0 against
    """
  stdout = """
    Resolution M2 (line 11: 4 for, 0 against; 4 present)
      Buy a mower.

    Resolution M1 (line 15: 4 for, 0 against; 4 present, not counting 1 recused)
      Pay Ed for two fences.

    """
  stderr = """
    in:7: warning: A2 lapsed: A1 was adopted without it at line 14
    in:9: warning: the vote on A2 is rejected: 3 present, not counting 1 recused, and the quorum is 4

    """
  expect_run("in", minutes, CommandResult { stdout, stderr }, top: "")
}

test "recusals and thresholds are traced, and the recused are among all members" with scenarios {
  minutes = """
    quorum: at least 1/3 of all members
    majority: more than 1/2 of members present
    members: Ann, Bo, Cy, Di, Ed, Flo, Gil
    arrive: Ann, Bo, Cy, Di, Ed, Flo
    motion M1: Hire Ed.
    recuse M1: Ed,  Flo (his wife)
    vote M1: 3 for, 1 against
    motion M2: Sell Ed the shed.
    threshold M2: at least  2/3 of all members
    recuse M2: Ed
    vote M2: 4 for, 1 against
    """
  stdout = """
    Trace of M1 (adopted)
      line 5  M1 moved: Hire Ed.
      line 6  M1 recused: Ed, Flo (his wife)
      line 7  M1 carried (3 for, 1 against; 4 present, not counting 2 recused)

    Trace of M2 (defeated)
      line  8  M2 moved: Sell Ed the shed.
      line  9  M2 needs: at least 2/3 of all members
      line 10  M2 recused: Ed
      line 11  M2 defeated (4 for, 1 against; 5 present, not counting 1 recused)

    Resolution M1 (line 7: 3 for, 1 against; 4 present, not counting 2 recused)
      Hire Ed.

    """
  expect_run("--trace in", minutes, CommandResult { stdout }, top: "")
}

test "a faulty recusal or threshold withholds what a malformed vote would" with scenarios {
  minutes = """
    quorum: 2
    majority: simple
    members: Ann, Bo, Cy, Ed
    arrive: Ann, Bo, Cy, Ed
    motion M1: Hire Ed.
    recuse M1: Ed
    vote M1: 4 for, 0 against
    motion M2: Pay Ed.
    recuse M2: Edd
    vote M2: 3 for, 0 against
    motion M3: Abolish bylaw 4.
    vote M3: 2 for, 1 against
    threshold M3: unanimous
    motion M4: Paint the shed.
    amend A1 to M4: insert "red" after "shed"
    threshold A1: two-thirds
    vote A1: 4 for, 0 against
    vote M4: 4 for, 0 against
    motion M5: Buy a mower.
    vote M5: 4 for, 0 against
    motion M6: Thank Ed.
      | recuse M6: Ed
    vote M6: 3 for, 0 against
    """
  stdout = """
    Resolution M5 (line 20: 4 for, 0 against; 4 present)
      Buy a mower.

    INCOMPLETE: the minutes have 5 errors. Withheld: M1, M2, M3, M4, M6.

    """
  stderr = """
    in:7: error: the count adds up to 4, with only 3 present, not counting 1 recused
    in:9: error: Edd isn't on the roll
    in:13: error: M3 is no longer open (adopted)
    in:16: error: A1 is an amendment, and this has to name a motion
    in:22: error: this looks like an entry, so remove the bar or break the line elsewhere

    """
  expect_run("in", minutes, CommandResult { exit_code: 1, stdout, stderr }, top: "")
}

test "a motion is adopted without objection, and shown with no count" with scenarios {
  minutes = """
    quorum: 3
    majority: simple
    arrive: Ann, Bo, Cy, Di, Ed
    motion M1: The minutes of 1 December are approved.
    vote M1: without objection
    motion M2: Buy a mower.
    vote M2: 3 for, 2 against
    """
  stdout = """
    Resolution M1 (line 5: without objection; 5 present)
      The minutes of 1 December are approved.

    Resolution M2 (line 7: 3 for, 2 against; 5 present)
      Buy a mower.

    """
  expect_run("in", minutes, CommandResult { stdout }, top: "")
}

test "an inner amendment is carried without objection, and traced" with scenarios {
  minutes = """
    quorum: 3
    majority: simple
    arrive: Ann, Bo, Cy, Di, Ed
    motion M1: Buy a mower.
    amend A1 to M1: replace "a mower" with "two mowers"
    amend A2 to A1: insert "electric" after "two"
    vote A2: without objection
    vote A1: 3 for, 2 against
    vote M1:   without   objection
    """
  stdout = """
    Trace of M1 (adopted)
      line 4  M1 moved: Buy a mower.
      line 5  A1 moved to amend M1: replace "a mower" with "two mowers"
      line 6  A2 moved to amend A1: insert "electric" after "two"
      line 7  A2 carried (without objection; 5 present)
      line 7  A1 changed: two \{+electric+} mowers
      line 8  A1 carried (3 for, 2 against; 5 present)
      line 8  M1 changed: Buy [-a mower-] \{+two electric mowers+}.
      line 9  M1 carried (without objection; 5 present)

    Resolution M1 (line 9: without objection; 5 present)
      Buy two electric mowers.

    """
  expect_run("--trace in", minutes, CommandResult { stdout }, top: "")
}

test "a vote without objection shows who is present, and open amendments lapse" with scenarios {
  minutes = """
    quorum: 3
    majority: two-thirds
    arrive: Ann, Bo, Cy, Di
    motion M1: Paint the shed.
    motion M2: Mend the gate.
    arrive: Ed, Flo
    vote M2: without objection
    leave: Bo
    amend A1 to M1: insert "green" after "shed"
    vote M1: without objection
    """
  stdout = """
    Resolution M2 (line 7: without objection; 6 present)
      Mend the gate.

    Resolution M1 (line 10: without objection; 5 present)
      Paint the shed.

    """
  stderr = "in:9: warning: A1 lapsed: M1 was adopted without it at line 10\n"
  expect_run("in", minutes, CommandResult { stdout, stderr }, top: "")
}

test "without objection is ordinary wording in a motion or in quotes" with scenarios {
  minutes = """
    quorum: 3
    majority: simple
    arrive: Ann, Bo, Cy, Di, Ed
    motion M1: Renew the lease without objection to its terms.
    amend A1 to M1: replace "without objection to" with "on"
    vote A1: without objection
    vote M1: 4 for, 1 against
    """
  stdout = """
    Resolution M1 (line 7: 4 for, 1 against; 5 present)
      Renew the lease on its terms.

    """
  expect_run("in", minutes, CommandResult { stdout }, top: "")
}

test "too few for a share of all members can't carry anything without objection" with scenarios {
  minutes = """
    quorum: 3
    majority: at least 2/3 of all members
    members: Ann, Bo, Cy, Di, Ed, Flo
    arrive: Ann, Bo, Cy, Ed
    motion M1: Pay Ed.
    recuse M1: Ed
    threshold M1: simple
    amend A1 to M1: insert "double" after "Ed"
    vote A1: without objection
    vote M1: without objection
    """
  stdout = """
    Trace of M1 (adopted)
      line  5  M1 moved: Pay Ed.
      line  6  M1 recused: Ed
      line  7  M1 needs: simple
      line  8  A1 moved to amend M1: insert "double" after "Ed"
      line  9  A1 defeated (without objection; 3 present, not counting 1 recused)
      line 10  M1 carried (without objection; 3 present, not counting 1 recused)

    Resolution M1 (line 10: without objection; 3 present, not counting 1 recused)
      Pay Ed.

    """
  stderr = "in:9: warning: A1 is defeated, though unopposed: "
    + "3 present, not counting 1 recused, and it needs more of all members\n"
  expect_run("--trace in", minutes, CommandResult { stdout, stderr }, top: "")
}

const expected_vote = `expected a count such as "5 for, 2 against" or `
  + `"5 for, 2 against, 1 abstaining", or the words "without objection" alone`

test "without objection has to stand alone" with scenarios {
  minutes = """
    quorum: 3
    majority: simple
    arrive: Ann, Bo, Cy, Di, Ed
    motion M1: Mend the gate.
    vote M1: without objection
    motion M2: Buy a mower.
    vote M2: without objection, 1 abstaining
    motion M3: Paint the shed.
    vote M3: without objection
    """
  stdout = """
    Resolution M1 (line 5: without objection; 5 present)
      Mend the gate.

    Resolution M3 (line 9: without objection; 5 present)
      Paint the shed.

    INCOMPLETE: the minutes have 1 error. Withheld: M2.

    """
  stderr = "in:7: error: {expected_vote}\n"
  expect_run("in", minutes, CommandResult { exit_code: 1, stdout, stderr }, top: "")
}

test "no other words stand for a count" with scenarios {
  minutes = """
    quorum: 3
    majority: simple
    arrive: Ann, Bo, Cy, Di, Ed
    motion M1: Mend the gate.
    vote M1: carried
    motion M2: Buy a mower.
    vote M2: no objection
    motion M3: Paint the shed.
    vote M3: Without Objection
    """
  stdout = "INCOMPLETE: the minutes have 3 errors. Withheld: M1, M2, M3.\n"
  stderr = [5, 7, 9].map(line => "in:{line}: error: {expected_vote}\n").join("")
  expect_run("in", minutes, CommandResult { exit_code: 1, stdout, stderr }, top: "")
}

test "a lost line break doesn't hide a departure" with scenarios {
  business = """
    motion M1: Grant sick-leave: 20 days.
    vote M1: 3 for, 0 against
    motion M2: Buy a mower.
    vote M2: 3 for, 0 againstleave: Cy
    motion M3: Sell the shed.
    vote M3: 2 for, 0 against
    """
  stdout = """
    Resolution M1 (line 5: 3 for, 0 against; 3 present)
      Grant sick-leave: 20 days.

    INCOMPLETE: the minutes have 1 error. Withheld: M2, M3.

    """
  stderr = "in:7: error: {expected_vote}\n"
  expect_run("in", business, CommandResult { exit_code: 1, stdout, stderr })
}

test "a name that's spaced in two ways can't make up a quorum" with scenarios {
  top = "quorum: 3\nmajority: simple\narrive: J.R. Lee, Bo\n"
  business = "arrive: J. R. Lee\nmotion M1: Sell the shed.\nvote M1: 2 for, 0 against"
  stdout = "INCOMPLETE: the minutes have 1 error. Withheld: M1.\n"
  stderr = "in:4: error: J. R. Lee arrives, but is already in the room\n"
  expect_run("in", business, CommandResult { exit_code: 1, stdout, stderr }, top)
}

test "a name is found on the roll however it's spaced" with scenarios {
  minutes = """
    quorum: 3
    majority: simple
    members: J.R. Lee, 山田 太郎, Bo, Cy
    arrive: J. R. Lee (chair), 山田太郎, Bo, Cy
    motion M1: Pay Lee £50.
    recuse M1: J.R.Lee
    vote M1: 3 for, 0 against
    leave: 山田 太郎
    motion M2: Sell the shed.
    vote M2: 3 for, 0 against
    """
  stdout = """
    Resolution M1 (line 7: 3 for, 0 against; 3 present, not counting 1 recused)
      Pay Lee £50.

    Resolution M2 (line 10: 3 for, 0 against; 3 present)
      Sell the shed.

    """
  expect_run("in", minutes, CommandResult { stdout }, top: "")
}

test "a strike can't leave just punctuation, though a replacement can" with scenarios {
  business = """
    motion M1: Bonfires are banned.
    amend A1 to M1: strike "Bonfires are banned"
    vote A1: 3 for, 0 against
    vote M1: 3 for, 0 against
    motion M2: Buy a mower.
    amend A2 to M2: replace "a mower." with "two rakes."
    amend B2 to A2: strike "two rakes"
    vote B2: 3 for, 0 against
    vote A2: 3 for, 0 against
    vote M2: 3 for, 0 against
    motion M3: Buy rakes hoes and twine.
    amend A3 to M3: insert "and" after "rakes"
    amend B3 to A3: replace "and" with ","
    vote B3: 3 for, 0 against
    vote A3: 3 for, 0 against
    vote M3: 3 for, 0 against
    motion M4: Mend the gate.
    amend A4 to M4: strike "Mend the gate"
    vote A4: 0 for, 3 against
    vote M4: 3 for, 0 against
    """
  stdout = """
    Resolution M3 (line 19: 3 for, 0 against; 3 present)
      Buy rakes, hoes and twine.

    Resolution M4 (line 23: 3 for, 0 against; 3 present)
      Mend the gate.

    INCOMPLETE: the minutes have 2 errors. Withheld: M1, M2.

    """
  stderr = "in:5: error: A1 was carried at line 6, but can't be applied: "
    + "it would strike every word of M1\n"
    + "in:10: error: B2 was carried at line 11, but can't be applied: "
    + "it would strike every word of A2\n"
    + "in:21: warning: A4 wasn't adopted, and at line 22 couldn't have been applied: "
    + "it would strike every word of M4\n"
  expect_run("in", business, CommandResult { exit_code: 1, stdout, stderr })
}

// Moves each wording with its one amendment, and carries both.
fn all_carried(motions: [(Str, Str, Str)]) -> Text {
  var business = ""
  for at, (wording, change, _) in motions {
    n = at + 1
    business.add("motion M{n}: {wording}\namend A{n} to M{n}: {change}\n")
    business.add("vote A{n}: 3 for, 0 against\nvote M{n}: 3 for, 0 against\n")
  }

  business
}

// Each motion is given as its wording, an amendment, and the wording that's adopted.
fn expect_amended(motions: [(Str, Str, Str)]) {
  resolutions = List.filled_by(motions.size, at => {
    "Resolution M{at + 1} (line {4 * at + 7}: 3 for, 0 against; 3 present)\n  {motions[at].2}\n"
  })

  expect_run("in", all_carried(motions), CommandResult { stdout: resolutions.join("\n") })
}

test "a strike doesn't run together the words that remain" with scenarios {
  expect_amended([
    ("Rule 4(a)(i) is repealed.", `strike "(i)"`, "Rule 4(a) is repealed."),
    ("Rules 4(a),(b) are repealed.", `strike ",(b)"`, "Rules 4(a) are repealed."),
    ("Raise the members'/tenants' dues.", `strike "/tenants'"`, "Raise the members' dues."),
    ("Rule 4(a)(i) is repealed.", `strike "4"`, "Rule (a)(i) is repealed."),
    ("Rule 4(a)(i) is repealed.", `replace "(i)" with "(ii)"`, "Rule 4(a)(ii) is repealed."),
    ("Buy tools (two rakes).", `strike "two"`, "Buy tools (rakes)."),
    ("Buy rakes/old hoes.", `strike "old"`, "Buy rakes/hoes."),
  ])
}

test "an amendment can't cut an abbreviation or a number in two" with scenarios {
  motions = [
    (
      "The gate opens at 9 a.m.",
      `insert "on Sundays" before "."`,
      `"." would cut an abbreviation in M1, so quote the whole abbreviation`,
    ),
    (
      "The gate opens at 9 a.m. on Sundays.",
      `insert "sharp" after "9 a.m"`,
      `"9 a.m" would cut an abbreviation in M2, so quote the whole abbreviation`,
    ),
    ("Open at 9 a.m. Close at noon.", `insert "daily" before "."`, `"." is in M3 more than once`),
    (
      "Pay 1\u{a0}500 euros.",
      `replace "500" with "600"`,
      `"500" would cut a number in M4, so quote the whole number`,
    ),
    (
      "Pay 1\u{202f}500 euros.",
      `strike "1"`,
      `"1" would cut a number in M5, so quote the whole number`,
    ),
  ]
  errors = List.filled_by(motions.size, at => {
    carried = "A{at + 1} was carried at line {4 * at + 6}"
    "in:{4 * at + 5}: error: {carried}, but can't be applied: {motions[at].2}\n"
  })

  stdout = "INCOMPLETE: the minutes have 5 errors. Withheld: M1, M2, M3, M4, M5.\n"
  stderr = errors.join("")
  expect_run("in", all_carried(motions), CommandResult { exit_code: 1, stdout, stderr })
}

test "a whole abbreviation or number can be named, and so can another full stop" with scenarios {
  expect_amended([
    (
      "The gate opens at 9 a.m. on Sundays.",
      `insert "sharp" after "9 a.m."`,
      "The gate opens at 9 a.m. sharp on Sundays.",
    ),
    ("Adopt plan B.", `insert "in May" before "."`, "Adopt plan B in May."),
    ("Renew example.org.", `insert "in May" before "."`, "Renew example.org in May."),
    ("Pay 1\u{a0}500 euros.", `replace "1 500" with "900"`, "Pay 900 euros."),
    ("Pay 1\u{a0}500\u{a0}euros.", `replace "euros" with "francs"`, "Pay 1 500 francs."),
  ])
}

test "the trace comes before the resolutions" with scenarios {
  stdout = """
    Trace of M (adopted)
      line 4  M moved: Go.
      line 5  M carried (3 for, 0 against; 3 present)

    Resolution M (line 5: 3 for, 0 against; 3 present)
      Go.

    """
  expect_run("--trace in", "motion M: Go.\nvote M: 3 for, 0 against", CommandResult { stdout })
}

test "a file that can't be read exits with 2" with scenarios {
  stderr = "minutes: \"x\": no such file or folder\n"
  expect_run("x", "", CommandResult { exit_code: 2, stderr })
}

test "a problem takes one line, even if its entry or the file's name has a line break"
    with scenarios {
  scenarios.run(
    main,
    autostart: false,
    files: [("a\nb", "quorum: 3\n| 4\nmajority: simple")],
    () => {
      expect run_command("'a\nb'").stderr
        == "a\u{fffd}b:1: error: expected a whole number in digits, but found \"3 4\"\n"
    },
  )
}

test "a bad command line exits with 2, and prints no report" with scenarios {
  scenarios.run(main, autostart: false, files: [("in", opening)], () => {
    result = run_command(each("", "--nonsense in", "in in"))
    expect result.exit_code == 2 and result.stdout == ""
  })
}

test "a reader that goes away ends the command with 141" with scenarios {
  scenarios.run(main, autostart: false, files: [("in", opening)], () => {
    process = start_command("in")
    process.close_output()
    expect process.wait_for_exit(1m) == 141
  })
}

test "a dash reads standard input" with scenarios {
  scenarios.run(main, autostart: false, () => {
    result = run_command("-", input: "{opening}leave: Di")
    expect result.exit_code == 1
    expect result.stderr == "<stdin>:4: error: Di leaves, but isn't in the room\n"
  })
}

test "a meeting's traces, report, warnings and exit code are the model's" (seed: u64)
    with scenarios {
  var rng = random.new(seed)
  model = made_up_meeting(edit rng)
  file = model.lines.join(if rng.below(4) == 0 { "\r\n" } else { "\n" })
  scenarios.run(main, autostart: false, files: [("in", file)], () => {
    result = run_command("--trace in")
    expect result.stdout == model.traces() + model.report()
    expect result.stderr == model.messages("in")
    expect result.exit_code == if model.error_count() > 0 { 1 } else { 0 }
  })
}
