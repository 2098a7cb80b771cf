import ./helpers { outcome_of }

// The lines that are given begin at line 4.
fn traced(business: Str) -> Text {
  outcome = outcome_of("quorum: 2\nmajority: simple\narrive: Ann, Bo\n{business}")
  render(outcome.motions[0])
}

test "a trace shows each change, and what became of every amendment" {
  business = """
    motion M: Buy a shed.
    amend A to M: replace "shed" with "barn"
    amend B to A: insert "red" before "barn"
    vote B: 2 for, 0 against
    vote A: 2 for, 0 against
    amend C to M: insert "Now, please." at end
    amend D to C: strike ", please"
    amend E to C: insert "Go." at start
    vote D: 2 for, 0 against
    vote C: 1 for, 1 against
    leave: Bo
    vote M: 1 for, 0 against
    withdraw M
    """
  expect traced(business) == """
    Trace of M (withdrawn)
      line  4  M moved: Buy a shed.
      line  5  A moved to amend M: replace "shed" with "barn"
      line  6  B moved to amend A: insert "red" before "barn"
      line  7  B carried (2 for, 0 against; 2 present)
      line  7  A changed: \{+red+} barn
      line  8  A carried (2 for, 0 against; 2 present)
      line  8  M changed: Buy a [-shed-] \{+red barn+}.
      line  9  C moved to amend M: insert "Now, please." at end
      line 10  D moved to amend C: strike ", please"
      line 11  E moved to amend C: insert "Go." at start
      line 12  D carried (2 for, 0 against; 2 present)
      line 12  C changed: Now[-, please-].
      line 13  C defeated (1 for, 1 against; 2 present)
      line 13  D has no effect, as C wasn't adopted
      line 13  E lapsed, as C is closed
      line 15  M vote rejected, no quorum (1 for, 0 against; 1 present)
      line 16  M withdrawn
      line 16  A has no effect, as M wasn't adopted

    """
}

expect traced("motion M: Go.\nthreshold M:at least  02/3\n| of votes cast ")
  .contains("  line 5  M needs: at least 02/3 of votes cast\n")

test "a recusal is traced as it was typed, with single spaces" {
  top = "quorum: 1\nmajority: simple\nmembers: Ann, Bo, Cy\nmotion M: Go.\n"
  outcome = outcome_of("{top}recuse M:ann,BO\t(late) ,\n|Cy, ")
  expect render(outcome.motions[0]).contains("  line 5  M recused: ann,BO (late) , Cy,\n")
}

test "a change in a long text is shown with eight words on each side" {
  business = """
    motion M: a b c d e f g h i j k l m n o p q r s
    amend A to M: strike "j"
    vote A: 2 for, 0 against
    """
  expect traced(business).contains("M changed: ... b c d e f g h i [-j-] k l m n o p q r ...\n")
}

test "a withheld motion's trace stops at the error" {
  business = """
    motion M: Buy a shed.
    amend A to M: strike "hut"
    vote A: 2 for, 0 against
    vote M: 2 for, 0 against
    """
  expect traced(business) == """
    Trace of M (withheld)
      line 4  M moved: Buy a shed.
      line 5  A moved to amend M: strike "hut"
      line 6  A carried (2 for, 0 against; 2 present)
      line 6  A doesn't fit: "hut" isn't in M
      line 6  M withheld, because of the error at line 5

    """
}
