// Entries and comments that are out of place, and wording that only looks like them.
import server/scenarios { CommandResult }
import ../helpers { expect_run, expected_vote, opening }

test "a departure after a stray bar is an error, and not wording" with scenarios {
  business = """
    motion M1: Buy a mower.
    vote M1: 3 for, 0 against
    motion M2: Go.
      | leave: Bo
    vote M2: 2 for, 0 against
    motion M3: Stay.
    vote M3: 2 for, 0 against
    """
  stdout = """
    Resolution M1 (line 5: 3 for, 0 against; 3 present)
      Buy a mower.

    INCOMPLETE: the minutes have 1 error. Withheld: M2, M3.

    """
  stderr = "in:7: error: this looks like an entry, so remove the bar or break the line elsewhere\n"
  expect_run("in", opening + business, CommandResult { exit_code: 1, stdout, stderr })
}

test "a lost line break doesn't hide a departure" with scenarios {
  business = """
    motion M1: Grant sick-leave: 20 days.
    vote M1: 3 for, 0 against
    motion M2: Buy a mower.
    vote M2: 3 for, 0 againstleave: Cy
    motion M3: Sell the shed.
    vote M3: 2 for, 0 against
    """
  stdout = """
    Resolution M1 (line 5: 3 for, 0 against; 3 present)
      Grant sick-leave: 20 days.

    INCOMPLETE: the minutes have 1 error. Withheld: M2, M3.

    """
  stderr = "in:7: error: {expected_vote}\n"
  expect_run("in", opening + business, CommandResult { exit_code: 1, stdout, stderr })
}

test "a malformed entry that ends in leave puts later votes in doubt, but not sick-leave"
    with scenarios {
  business = """
    motion M1 Grant sick-leave
    motion M2: Buy a mower.
    vote M2: 3 for, 0 against
    motion M3: Sell the shed.
    vote M3: 3 for, 0 against leave
    motion M4: Mend the gate.
    vote M4: 2 for, 0 against
    """
  stdout = """
    Resolution M2 (line 6: 3 for, 0 against; 3 present)
      Buy a mower.

    INCOMPLETE: the minutes have 2 errors. Withheld: M3, M4.

    """
  stderr = "in:4: error: expected \"motion LABEL: WORDING\"\nin:8: error: {expected_vote}\n"
  expect_run("in", opening + business, CommandResult { exit_code: 1, stdout, stderr })
}

test "a note after a motion is an error, and isn't published" with scenarios {
  business = """
    motion M1: Go. # Bo objects
    vote M1: 2 for, 0 against
    motion M2: Buy a mower.
    vote M2: 3 for, 0 against
    """
  stdout = """
    Resolution M2 (line 7: 3 for, 0 against; 3 present)
      Buy a mower.

    INCOMPLETE: the minutes have 1 error.

    """
  stderr =
    "in:4: error: a # in this motion looks like a comment, and a comment needs its own line\n"
  expect_run("in", opening + business, CommandResult { exit_code: 1, stdout, stderr })
}

test "wording that only resembles a comment or an entry is printed" with scenarios {
  business = """
    motion M: The warden of plot #4 gets annual leave: 20 days, and may
      | vote on the "#SaveOurShed" appeal, and
      | withdraw funds.
    amend A to M: insert "and the #Compost drive" after "appeal"
    vote A: 3 for, 0 against
    vote M: 3 for, 0 against
    """
  stdout = "Resolution M (line 9: 3 for, 0 against; 3 present)\n"
    + "  The warden of plot #4 gets annual leave: 20 days, and may vote on the \"#SaveOurShed\" "
    + "appeal and the #Compost drive, and withdraw funds.\n"
  expect_run("in", opening + business, CommandResult { stdout })
}
