// The recusals and the threshold that a motion may have.
import server/scenarios { CommandResult }
import ../helpers { expect_run, opening }

test "a recusal holds for amendments at any depth, and for no other motion" with scenarios {
  minutes = """
    quorum: 4
    majority: simple
    members: Ann, Bo, Cy, Di, Ed, Flo
    arrive: Ann, Bo, Cy, Ed
    motion M1: Pay Ed for a fence.
    amend A1 to M1: replace "a fence" with "two fences"
    amend A2 to A1: replace "two" with "three"
    recuse M1: Ed, Flo
    vote A2: 3 for, 0 against
    motion M2: Buy a mower.
    vote M2: 4 for, 0 against
    leave: Ed
    arrive: Di, Ed
    vote A1: 3 for, 1 against
    vote M1: 4 for, 0 against
    """
  stdout = """
    Resolution M2 (line 11: 4 for, 0 against; 4 present)
      Buy a mower.

    Resolution M1 (line 15: 4 for, 0 against; 4 present, not counting 1 recused)
      Pay Ed for two fences.

    """
  stderr = """
    in:7: warning: A2 lapsed: A1 was adopted without it at line 14
    in:9: warning: the vote on A2 is rejected: 3 present, not counting 1 recused, and the quorum is 4

    """
  expect_run("in", minutes, CommandResult { stdout, stderr })
}

test "a threshold, higher or lower, holds for its motion and not for an amendment" with scenarios {
  minutes = """
    quorum: 3
    majority: simple
    arrive: Ann, Bo, Cy, Di, Ed
    motion M1: Set the dues at £30.
    threshold M1: two-thirds
    amend A1 to M1: replace "£30" with "£40"
    vote A1: 3 for, 2 against
    vote M1: 4 for, 1 against
    motion M2: Abolish bylaw 4.
    threshold M2: two-thirds
    vote M2: 3 for, 2 against
    motion M3: Hold a ballot.
    threshold M3: at least 1/3 of members present
    vote M3: 2 for, 3 against
    motion M4: Buy a mower.
    vote M4: 3 for, 2 against
    """
  stdout = """
    Resolution M1 (line 8: 4 for, 1 against; 5 present)
      Set the dues at £40.

    Resolution M3 (line 14: 2 for, 3 against; 5 present)
      Hold a ballot.

    Resolution M4 (line 16: 3 for, 2 against; 5 present)
      Buy a mower.

    """
  expect_run("in", minutes, CommandResult { stdout })
}

test "recusals and thresholds are traced, and the recused are among all members" with scenarios {
  minutes = """
    quorum: at least 1/3 of all members
    majority: more than 1/2 of members present
    members: Ann, Bo, Cy, Di, Ed, Flo, Gil
    arrive: Ann, Bo, Cy, Di, Ed, Flo
    motion M1: Hire Ed.
    recuse M1: Ed,  Flo (his wife)
    vote M1: 3 for, 1 against
    motion M2: Sell Ed the shed.
    threshold M2: at least  2/3 of all members
    recuse M2: Ed
    vote M2: 4 for, 1 against
    """
  stdout = """
    Trace of M1 (adopted)
      line 5  M1 moved: Hire Ed.
      line 6  M1 recused: Ed, Flo (his wife)
      line 7  M1 carried (3 for, 1 against; 4 present, not counting 2 recused)

    Trace of M2 (defeated)
      line  8  M2 moved: Sell Ed the shed.
      line  9  M2 needs: at least 2/3 of all members
      line 10  M2 recused: Ed
      line 11  M2 defeated (4 for, 1 against; 5 present, not counting 1 recused)

    Resolution M1 (line 7: 3 for, 1 against; 4 present, not counting 2 recused)
      Hire Ed.

    """
  expect_run("--trace in", minutes, CommandResult { stdout })
}

test "a faulty recusal or threshold withholds what a malformed vote would" with scenarios {
  minutes = """
    quorum: 2
    majority: simple
    members: Ann, Bo, Cy, Ed
    arrive: Ann, Bo, Cy, Ed
    motion M1: Hire Ed.
    recuse M1: Ed
    vote M1: 4 for, 0 against
    motion M2: Pay Ed.
    recuse M2: Edd
    vote M2: 3 for, 0 against
    motion M3: Abolish bylaw 4.
    vote M3: 2 for, 1 against
    threshold M3: unanimous
    motion M4: Paint the shed.
    amend A1 to M4: insert "red" after "shed"
    threshold A1: two-thirds
    vote A1: 4 for, 0 against
    vote M4: 4 for, 0 against
    motion M5: Buy a mower.
    vote M5: 4 for, 0 against
    motion M6: Thank Ed.
      | recuse M6: Ed
    vote M6: 3 for, 0 against
    """
  stdout = """
    Resolution M5 (line 20: 4 for, 0 against; 4 present)
      Buy a mower.

    INCOMPLETE: the minutes have 5 errors. Withheld: M1, M2, M3, M4, M6.

    """
  stderr = """
    in:7: error: the count adds up to 4, with only 3 present, not counting 1 recused
    in:9: error: Edd isn't on the roll
    in:13: error: M3 is no longer open (adopted)
    in:16: error: A1 is an amendment, and this has to name a motion
    in:22: error: this looks like an entry, so remove the bar or break the line elsewhere

    """
  expect_run("in", minutes, CommandResult { exit_code: 1, stdout, stderr })
}

test "a recusal needs a roll, and so does a threshold of all members" with scenarios {
  business = """
    motion M1: Abolish bylaw 4.
    threshold M1: at least 2/3 of all members
    vote M1: 3 for, 0 against
    motion M2: Pay Bo.
    recuse M2: Bo
    vote M2: 2 for, 0 against
    motion M3: Buy a mower.
    vote M3: 3 for, 0 against
    """
  stdout = """
    Resolution M3 (line 11: 3 for, 0 against; 3 present)
      Buy a mower.

    INCOMPLETE: the minutes have 2 errors. Withheld: M1, M2.

    """
  stderr = """
    in:5: error: a share of all members needs a roll, in a line "members: NAME, NAME"
    in:8: error: a recusal needs a roll, in a line "members: NAME, NAME"

    """
  expect_run("in", opening + business, CommandResult { exit_code: 1, stdout, stderr })
}
