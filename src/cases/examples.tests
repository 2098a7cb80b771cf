// The files in examples/, which README.md shows.
import ../helpers { outcome_of }
import ../report

const sample_with_roll: [u8] = embed "../../examples/bylaws.txt"

test "the example with a roll reads as README.md says" {
  outcome = outcome_of(sample_with_roll)
  expect outcome.motions.map(motion => motion.main().status) == [:adopted, :defeated]
  expect report.render(outcome) == """
    Resolution M1 (line 12: 3 for, 1 against; 4 present, not counting 1 recused)
      Pay Ed Ruiz £200 for the fence.

    """
}
