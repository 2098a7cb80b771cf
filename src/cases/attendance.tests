// Who is in the room, with or without a roll, and whether they make a quorum.
import server/scenarios { CommandResult }
import ../helpers { expect_run, opening }

test "a vote without a quorum is a warning" with scenarios {
  stderr = """
    in:4: warning: M was never decided
    in:6: warning: the vote on M is rejected: 2 present, and the quorum is 3

    """
  business = "motion M: Go.\nleave: Bo\nvote M: 2 for, 0 against"
  expect_run("in", opening + business, CommandResult {
    stdout: "No resolutions were adopted.\n",
    stderr,
  })
}

test "a name that's typed with each apostrophe is one member" with scenarios {
  minutes = """
    quorum: 3
    majority: simple
    arrive: Ann, Pat O’Neill
    arrive: Pat O'Neill
    motion M: Go.
    vote M: 2 for, 0 against
    """
  expected = CommandResult {
    exit_code: 1,
    stdout: "INCOMPLETE: the minutes have 1 error. Withheld: M.\n",
    stderr: "in:4: error: Pat O'Neill arrives, but is already in the room\n",
  }

  expect_run("in", minutes, expected)
}

test "a name that's spaced in two ways can't make up a quorum" with scenarios {
  minutes = """
    quorum: 3
    majority: simple
    arrive: J.R. Lee, Bo
    arrive: J. R. Lee
    motion M1: Sell the shed.
    vote M1: 2 for, 0 against
    """
  stdout = "INCOMPLETE: the minutes have 1 error. Withheld: M1.\n"
  stderr = "in:4: error: J. R. Lee arrives, but is already in the room\n"
  expect_run("in", minutes, CommandResult { exit_code: 1, stdout, stderr })
}

test "a name is found on the roll however it's spaced" with scenarios {
  minutes = """
    quorum: 3
    majority: simple
    members: J.R. Lee, 山田 太郎, Bo, Cy
    arrive: J. R. Lee (chair), 山田太郎, Bo, Cy
    motion M1: Pay Lee £50.
    recuse M1: J.R.Lee
    vote M1: 3 for, 0 against
    leave: 山田 太郎
    motion M2: Sell the shed.
    vote M2: 3 for, 0 against
    """
  stdout = """
    Resolution M1 (line 7: 3 for, 0 against; 3 present, not counting 1 recused)
      Pay Lee £50.

    Resolution M2 (line 10: 3 for, 0 against; 3 present)
      Sell the shed.

    """
  expect_run("in", minutes, CommandResult { stdout })
}

test "a name that isn't on the roll can't make up a quorum" with scenarios {
  minutes = """
    quorum: 3
    majority: simple
    members: Ann Lee (chair), Bo Okafor,
      | Cy Marsh, Pat O’Neill
    arrive: Ann Lee, bo okafor (treasurer), Pat O'Neill (7:45)
    motion M1: Buy a mower.
    vote M1: 2 for, 1 against
    leave: Bo Okafor (8:10), Pat O'Neill
    arrive: Cy Marsh, Secretary
    motion M2: Sell the shed.
    vote M2: 2 for, 0 against
    """
  stdout = """
    Resolution M1 (line 7: 2 for, 1 against; 3 present)
      Buy a mower.

    INCOMPLETE: the minutes have 1 error. Withheld: M2.

    """
  stderr = "in:9: error: Secretary isn't on the roll\n"
  expect_run("in", minutes, CommandResult { exit_code: 1, stdout, stderr })
}

test "a roll that lists a member twice withholds everything" with scenarios {
  minutes = """
    quorum: 2
    majority: simple
    members: Ann Lee (chair), Bo, Cy, ann lee
    arrive: Bo, Cy
    motion M1: Buy a mower.
    vote M1: 2 for, 0 against
    """
  stdout = "INCOMPLETE: the minutes have 1 error.\n"
  stderr = "in:3: error: ann lee is on the roll twice\n"
  expect_run("in", minutes, CommandResult { exit_code: 1, stdout, stderr })
}

test "a quorum and a majority may be shares of the roll" with scenarios {
  minutes = """
    quorum: more than 1/2 of all members
    majority: at least 1/2 of all members
    members: Ann, Bo, Cy, Di, Ed, Flo
    arrive: Ann, Bo, Cy
    motion M1: Buy a mower.
    vote M1: 3 for, 0 against
    arrive: Di
    vote M1: 3 for, 1 against
    motion M2: Sell the shed.
    vote M2: 2 for, 0 against, 2 abstaining
    """
  stdout = "Resolution M1 (line 8: 3 for, 1 against; 4 present)\n  Buy a mower.\n"
  stderr = "in:6: warning: the vote on M1 is rejected: 3 present, and the quorum is 4\n"
  expect_run("in", minutes, CommandResult { stdout, stderr })
}

test "a share of all members withholds everything if there's no roll" with scenarios {
  minutes = """
    quorum: at least 1/2 of all members
    majority: simple
    arrive: Ann, Bo, Cy
    motion M1: Buy a mower.
    vote M1: 3 for, 0 against
    """
  expected = CommandResult {
    exit_code: 1,
    stdout: "INCOMPLETE: the minutes have 1 error.\n",
    stderr: "in:1: error: a share of all members needs a roll, in a line \"members: NAME, NAME\"\n",
  }

  expect_run("in", minutes, expected)
}
