import ./helpers { outcome_of }

test "a motion that's passed over because of an earlier error is named as withheld" {
  minutes = """
    quorum: 3
    majority: simple
    arrive: Ann, Bo, Cy
    motion 1: Buy a shed.
    vote 1 3 for, 0 against
    motion 3: Thank Ann.
    vote 3: 3 for, 0 against
    """
  expect render(outcome_of(minutes)) == "INCOMPLETE: the minutes have 1 error. Withheld: 1, 3.\n"
}
