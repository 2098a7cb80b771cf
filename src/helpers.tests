// What the tests of several files have in common.
import server/scenarios { CommandResult, run_command }
import ./main
import ./markup
import ./meeting { Outcome }

// The usual top of a file. What's added to it begins at line 4.
pub const opening = "quorum: 3\nmajority: simple\narrive: Ann, Bo, Cy\n"

pub const expected_vote = `expected a count such as "5 for, 2 against" or `
  + `"5 for, 2 against, 1 abstaining", or the words "without objection" alone`

pub fn outcome_of(minutes: [u8]) -> Outcome { meeting.hold(markup.parse(minutes)) }

pub fn error_lines(outcome: Outcome) -> List<Int> {
  outcome.problems.filter(each => each.severity == :error).map(each => each.line)
}

// Runs the command, with the minutes in a file named "in".
pub fn expect_run(arguments: Str, minutes: Str, expected: CommandResult) {
  scenarios.run(main.main, autostart: false, files: [("in", minutes)], () => {
    expect run_command(arguments) == expected
  })
}
