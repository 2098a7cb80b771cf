# Riverside Allotment Society, 1 April 2027
members: Ann Lee (chair), Bo Okafor, Cy Marsh,
  | Di Novak, Ed Ruiz, Flo Adeyemi
quorum: more than 1/2 of all members
majority: simple

arrive: Ann Lee, Bo Okafor, Cy Marsh, Di Novak, Ed Ruiz (7:45)
# Guest: Gil Shaw, from the council

motion M1: Pay Ed Ruiz £200 for the fence.
recuse M1: Ed Ruiz
vote M1: 3 for, 1 against

motion M2: Bylaw 4 is repealed.
threshold M2: at least 2/3 of all members
vote M2: 3 for, 2 against
