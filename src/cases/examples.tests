// The files in examples/, which README.md shows.
import server/scenarios { CommandResult }
import ../helpers { expect_run, outcome_of }
import ../report

const sample: Str = embed "../../examples/allotments.txt"
const sample_with_roll: [u8] = embed "../../examples/bylaws.txt"

test "the first example runs as README.md says" with scenarios {
  stdout = """
    Resolution M1 (line 15: 4 for, 1 against; 5 present)
      The society shall buy two electric mowers for at most £300.

    """
  stderr = "in:19: warning: the vote on M2 is rejected: 3 present, and the quorum is 4\n"
  expect_run("in", sample, CommandResult { stdout, stderr })
}

test "the example with a roll reads as README.md says" {
  outcome = outcome_of(sample_with_roll)
  expect outcome.motions.map(motion => motion.main().status) == [:adopted, :defeated]
  expect report.render(outcome) == """
    Resolution M1 (line 12: 3 for, 1 against; 4 present, not counting 1 recused)
      Pay Ed Ruiz £200 for the fence.

    """
}
