// The command's arguments, streams and exit codes. The rules of a meeting are tested in cases/.
import server/scenarios { CommandResult, run_command, start_command }
import ./helpers { expect_run, opening }

test "resolutions are printed as amended, in the order of their adoption" with scenarios {
  business = """
    motion M1: Buy a shed.
    motion M2: Thank Ann.
    motion M3: Raise the dues.
    amend A1 to M1: insert "red" before "shed"
    amend A2 to A1: replace "red" with "blue"
    vote A2: 2 for, 1 against
    vote A1: 2 for, 1 against
    vote M3: 1 for, 1 against
    vote M2: 2 for, 0 against, 1 abstaining
    vote M1: 3 for, 0 against
    """
  stdout = """
    Resolution M2 (line 12: 2 for, 0 against, 1 abstaining; 3 present)
      Thank Ann.

    Resolution M1 (line 13: 3 for, 0 against; 3 present)
      Buy a blue shed.

    """
  expect_run("in", opening + business, CommandResult { stdout })
}

test "the trace comes before the resolutions" with scenarios {
  stdout = """
    Trace of M (adopted)
      line 4  M moved: Go.
      line 5  M carried (3 for, 0 against; 3 present)

    Resolution M (line 5: 3 for, 0 against; 3 present)
      Go.

    """
  business = "motion M: Go.\nvote M: 3 for, 0 against"
  expect_run("--trace in", opening + business, CommandResult { stdout })
}

test "-t traces the amendments in the order that they were decided" with scenarios {
  business = """
    motion M1: Buy a shed.
    amend A1 to M1: replace "barn" with "stable"
    amend A2 to M1: replace "shed" with "barn"
    vote A2: 2 for, 1 against
    vote A1: 2 for, 1 against
    amend A3 to M1: insert "Paint it red." at end
    amend A4 to A3: replace "red" with "green"
    vote A4: 3 for, 0 against
    vote A3: 1 for, 2 against
    amend A5 to M1: insert "In May:" at start
    withdraw A5
    vote M1: 2 for, 0 against, 1 abstaining
    """
  stdout = """
    Trace of M1 (adopted)
      line  4  M1 moved: Buy a shed.
      line  5  A1 moved to amend M1: replace "barn" with "stable"
      line  6  A2 moved to amend M1: replace "shed" with "barn"
      line  7  A2 carried (2 for, 1 against; 3 present)
      line  7  M1 changed: Buy a [-shed-] \{+barn+}.
      line  8  A1 carried (2 for, 1 against; 3 present)
      line  8  M1 changed: Buy a [-barn-] \{+stable+}.
      line  9  A3 moved to amend M1: insert "Paint it red." at end
      line 10  A4 moved to amend A3: replace "red" with "green"
      line 11  A4 carried (3 for, 0 against; 3 present)
      line 11  A3 changed: Paint it [-red-] \{+green+}.
      line 12  A3 defeated (1 for, 2 against; 3 present)
      line 12  A4 has no effect, as A3 wasn't adopted
      line 13  A5 moved to amend M1: insert "In May:" at start
      line 14  A5 withdrawn
      line 15  M1 carried (2 for, 0 against, 1 abstaining; 3 present)

    Resolution M1 (line 15: 2 for, 0 against, 1 abstaining; 3 present)
      Buy a stable.

    """
  expect_run("-t in", opening + business, CommandResult { stdout })
}

test "a dash reads standard input" with scenarios {
  scenarios.run(main, autostart: false, () => {
    result = run_command("-", input: "{opening}leave: Di")
    expect result.exit_code == 1
    expect result.stderr == "<stdin>:4: error: Di leaves, but isn't in the room\n"
  })
}

test "standard input may have a byte-order mark, CR LF and its rules at the end" with scenarios {
  lines = [
    "\u{feff}# The rules are at the end.",
    "arrive: Ann, Bo, Cy, Di",
    "motion M1: Buy a mower.",
    "vote M1: 2 against, 2 for",
    "motion M2: Sell the shed.",
    "withdraw M2",
    "",
    "motion M3: Mend",
    "  | the gate.",
    "quorum: 3",
    "majority: simple",
  ]
  scenarios.run(main, autostart: false, () => {
    expect run_command("-", input: lines.join("\r\n") + "\r\n") == CommandResult {
      stdout: "No resolutions were adopted.\n",
      stderr: "<stdin>:8: warning: M3 was never decided\n",
    }
  })
}

test "a problem takes one line, even if its entry or the file's name has a line break"
    with scenarios {
  scenarios.run(
    main,
    autostart: false,
    files: [("a\nb", "quorum: 3\n| 4\nmajority: simple")],
    () => {
      expect run_command("'a\nb'").stderr
        == "a\u{fffd}b:1: error: expected a whole number in digits, but found \"3 4\"\n"
    },
  )
}

test "an error exits with 1, and the output says that it's incomplete" with scenarios {
  business = """
    motion M: Go to the hall or the pub.
    amend A to M: strike "the"
    vote A: 3 for, 0 against
    vote M: 3 for, 0 against
    """
  expect_run("in", opening + business, CommandResult {
    exit_code: 1,
    stdout: "INCOMPLETE: the minutes have 1 error. Withheld: M.\n",
    stderr: "in:5: error: A was carried at line 6, but can't be applied: "
      + "\"the\" is in M more than once\n",
  })
}

test "a label that's moved twice is named twice among those withheld" with scenarios {
  business = """
    motion M1: Buy a mower.
    vote M1: 3 for, 0 against
    motion M2: Thank Ann.
    vote M2: 3 for, 0 against
    motion M1: Sell the shed.
    vote M1: 3 for, 0 against
    """
  stdout = """
    Resolution M2 (line 7: 3 for, 0 against; 3 present)
      Thank Ann.

    INCOMPLETE: the minutes have 1 error. Withheld: M1, M1.

    """
  stderr = """
    in:8: error: the label M1 was already used at line 4

    """
  expect_run("in", opening + business, CommandResult { exit_code: 1, stdout, stderr })
}

test "a file that can't be read exits with 2" with scenarios {
  stderr = "minutes: \"x\": no such file or folder\n"
  expect_run("x", opening, CommandResult { exit_code: 2, stderr })
}

test "a bad command line exits with 2, and prints no report" with scenarios {
  scenarios.run(main, autostart: false, files: [("in", opening)], () => {
    result = run_command(each("", "--nonsense in", "in in"))
    expect result.exit_code == 2 and result.stdout == ""
  })
}

test "a reader that goes away ends the command with 141" with scenarios {
  scenarios.run(main, autostart: false, files: [("in", opening)], () => {
    process = start_command("in")
    process.close_output()
    expect process.wait_for_exit(1m) == 141
  })
}
