// Votes that have no count.
import server/scenarios { CommandResult }
import ../helpers { expect_run, expected_vote }

test "a motion is adopted without objection, and shown with no count" with scenarios {
  minutes = """
    quorum: 3
    majority: simple
    arrive: Ann, Bo, Cy, Di, Ed
    motion M1: The minutes of 1 December are approved.
    vote M1: without objection
    motion M2: Buy a mower.
    vote M2: 3 for, 2 against
    """
  stdout = """
    Resolution M1 (line 5: without objection; 5 present)
      The minutes of 1 December are approved.

    Resolution M2 (line 7: 3 for, 2 against; 5 present)
      Buy a mower.

    """
  expect_run("in", minutes, CommandResult { stdout })
}

test "an inner amendment is carried without objection, and traced" with scenarios {
  minutes = """
    quorum: 3
    majority: simple
    arrive: Ann, Bo, Cy, Di, Ed
    motion M1: Buy a mower.
    amend A1 to M1: replace "a mower" with "two mowers"
    amend A2 to A1: insert "electric" after "two"
    vote A2: without objection
    vote A1: 3 for, 2 against
    vote M1:   without   objection
    """
  stdout = """
    Trace of M1 (adopted)
      line 4  M1 moved: Buy a mower.
      line 5  A1 moved to amend M1: replace "a mower" with "two mowers"
      line 6  A2 moved to amend A1: insert "electric" after "two"
      line 7  A2 carried (without objection; 5 present)
      line 7  A1 changed: two \{+electric+} mowers
      line 8  A1 carried (3 for, 2 against; 5 present)
      line 8  M1 changed: Buy [-a mower-] \{+two electric mowers+}.
      line 9  M1 carried (without objection; 5 present)

    Resolution M1 (line 9: without objection; 5 present)
      Buy two electric mowers.

    """
  expect_run("--trace in", minutes, CommandResult { stdout })
}

test "a vote without objection shows who is present, and open amendments lapse" with scenarios {
  minutes = """
    quorum: 3
    majority: two-thirds
    arrive: Ann, Bo, Cy, Di
    motion M1: Paint the shed.
    motion M2: Mend the gate.
    arrive: Ed, Flo
    vote M2: without objection
    leave: Bo
    amend A1 to M1: insert "green" after "shed"
    vote M1: without objection
    """
  stdout = """
    Resolution M2 (line 7: without objection; 6 present)
      Mend the gate.

    Resolution M1 (line 10: without objection; 5 present)
      Paint the shed.

    """
  stderr = "in:9: warning: A1 lapsed: M1 was adopted without it at line 10\n"
  expect_run("in", minutes, CommandResult { stdout, stderr })
}

test "too few for a share of all members can't carry anything without objection" with scenarios {
  minutes = """
    quorum: 3
    majority: at least 2/3 of all members
    members: Ann, Bo, Cy, Di, Ed, Flo
    arrive: Ann, Bo, Cy, Ed
    motion M1: Pay Ed.
    recuse M1: Ed
    threshold M1: simple
    amend A1 to M1: insert "double" after "Ed"
    vote A1: without objection
    vote M1: without objection
    """
  stdout = """
    Trace of M1 (adopted)
      line  5  M1 moved: Pay Ed.
      line  6  M1 recused: Ed
      line  7  M1 needs: simple
      line  8  A1 moved to amend M1: insert "double" after "Ed"
      line  9  A1 defeated (without objection; 3 present, not counting 1 recused)
      line 10  M1 carried (without objection; 3 present, not counting 1 recused)

    Resolution M1 (line 10: without objection; 3 present, not counting 1 recused)
      Pay Ed.

    """
  stderr = "in:9: warning: A1 is defeated, though unopposed: "
    + "3 present, not counting 1 recused, and it needs more of all members\n"
  expect_run("--trace in", minutes, CommandResult { stdout, stderr })
}

test "without objection has to stand alone" with scenarios {
  minutes = """
    quorum: 3
    majority: simple
    arrive: Ann, Bo, Cy, Di, Ed
    motion M1: Mend the gate.
    vote M1: without objection
    motion M2: Buy a mower.
    vote M2: without objection, 1 abstaining
    motion M3: Paint the shed.
    vote M3: without objection
    """
  stdout = """
    Resolution M1 (line 5: without objection; 5 present)
      Mend the gate.

    Resolution M3 (line 9: without objection; 5 present)
      Paint the shed.

    INCOMPLETE: the minutes have 1 error. Withheld: M2.

    """
  stderr = "in:7: error: {expected_vote}\n"
  expect_run("in", minutes, CommandResult { exit_code: 1, stdout, stderr })
}

test "no other words stand for a count" with scenarios {
  minutes = """
    quorum: 3
    majority: simple
    arrive: Ann, Bo, Cy, Di, Ed
    motion M1: Mend the gate.
    vote M1: carried
    motion M2: Buy a mower.
    vote M2: no objection
    motion M3: Paint the shed.
    vote M3: Without Objection
    """
  stdout = "INCOMPLETE: the minutes have 3 errors. Withheld: M1, M2, M3.\n"
  stderr = [5, 7, 9].map(line => "in:{line}: error: {expected_vote}\n").join("")
  expect_run("in", minutes, CommandResult { exit_code: 1, stdout, stderr })
}

test "without objection is ordinary wording in a motion or in quotes" with scenarios {
  minutes = """
    quorum: 3
    majority: simple
    arrive: Ann, Bo, Cy, Di, Ed
    motion M1: Renew the lease without objection to its terms.
    amend A1 to M1: replace "without objection to" with "on"
    vote A1: without objection
    vote M1: 4 for, 1 against
    """
  stdout = """
    Resolution M1 (line 7: 4 for, 1 against; 5 present)
      Renew the lease on its terms.

    """
  expect_run("in", minutes, CommandResult { stdout })
}
