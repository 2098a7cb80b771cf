# Riverside Allotment Society, 4 March 2027
quorum: 4
majority: simple

arrive: Ann Lee, Bo Okafor, Cy Marsh, Di Novak, Ed Ruiz

motion M1: The society shall buy a mower
  | for at most £300.
  amend A1 to M1: replace "a mower" with "two mowers"
    amend A2 to A1: insert "electric" after "two"
    vote A2: 4 for, 1 against
  vote A1: 3 for, 1 against, 1 abstaining
  amend A3 to M1: strike "for at most £300"
  withdraw A3
vote M1: 4 for, 1 against

leave: Di Novak, Ed Ruiz
motion M2: Bonfires are banned.
vote M2: 3 for, 0 against
arrive: Ed Ruiz
vote M2: 2 for, 2 against
