import ./helpers { error_lines, opening, outcome_of }
import ./words

// The lines that are given begin at line 5.
fn held(lines: [Str]) -> Outcome {
  outcome_of(opening + "motion M: Buy a shed.\n" + lines.join("\n"))
}

fn Outcome.adopted(self) -> List<Text> {
  @motions
    .filter(motion => motion.main().status == :adopted and not motion.is_withheld)
    .map(motion => words.join(motion.main().wording))
}

fn Outcome.told(self) -> List<Text> {
  @problems.map(each => "{each.line} {each.severity.name}: {each.message}")
}

const to_barn = `amend A to M: replace "shed" with "barn"`
const carry_a = "vote A: 2 for, 0 against"
const carry_m = "vote M: 2 for, 0 against"

test "the quorum is judged by who is in the room at each vote" {
  outcome = held([to_barn, "leave: BO", carry_a, "arrive: Di", carry_m])
  expect outcome.adopted() == ["Buy a shed."]
  expect outcome.told() == [
    "5 warning: A lapsed: M was adopted without it at line 9",
    "7 warning: the vote on A is rejected: 2 present, and the quorum is 3",
  ]
}

test "a majority of members present is judged by all who are in the room" {
  (in_favor, expected): (Int, List<Text>) = each((3, []), (4, ["Go."]))
  minutes = """
    quorum: 3
    majority: more than 1/2 of members present
    arrive: Ann, Bo, Cy, Di, Ed, Flo, Gus
    motion M: Go.
    vote M: {in_favor} for, 0 against
    """
  outcome = outcome_of(minutes)
  expect outcome.adopted() == expected and outcome.problems.is_empty()
}

test "a comment or an entry that strays into a list of names can't make up a quorum" {
  (arrival, line) = each(
    ("arrive: Bo  # late, sorry", 6),
    ("arrive: Bo #late, sorry", 6),
    ("arrive: Bo\n| leave: Bo", 7),
  )
  outcome = held(["leave: Bo, Cy", arrival, carry_m])
  expect outcome.adopted().is_empty() and error_lines(outcome) == [line]
}

test "one member who is typed in two pieces can't make up a quorum" {
  arrival = each("Bo (chair, treasurer)", "Bo\n| Okafor", "Bo Okafor, Jr.", "Bo, ...")
  outcome = held(["leave: Bo, Cy", "arrive: {arrival}", carry_m])
  expect outcome.adopted().is_empty() and error_lines(outcome) == [6]
}

test "an invisible character can't hide a word from an amendment, or make one member two" {
  hidden = "amend B to M: insert \"Lock the sh\u{ad}ed.\" at end"
  outcome = held([
    each("{hidden}\nvote B: 2 for, 0 against", "arrive: Bo\u{200b}\nleave: Cy"),
    to_barn,
    carry_a,
    carry_m,
  ])
  expect outcome.adopted().is_empty() and error_lines(outcome) == [5]
}

test "labels that differ in their apostrophe are different labels" {
  outcome = held([carry_m, "motion N': Go.", "motion N’: Stay.", "vote N’: 2 for, 0 against"])
  expect outcome.adopted() == ["Buy a shed.", "Stay."]
  expect outcome.told() == ["6 warning: N' was never decided"]
}

test "a rejected vote can be taken again" {
  outcome = held([to_barn, "leave: Bo", carry_a, "arrive: Bo", carry_a, carry_m])
  expect outcome.adopted() == ["Buy a barn."]
}

test "the loser of two rival amendments only gets a warning" {
  rival = `amend B to M: replace "shed" with "hut"`
  outcome = held([to_barn, rival, carry_a, "withdraw B", carry_m])
  expect outcome.adopted() == ["Buy a barn."]
  expect outcome.told()
    == [`6 warning: B wasn't adopted, and at line 8 couldn't have been applied: "shed" isn't in M`]
}

test "each carried amendment that doesn't fit is an error, and other motions stand" {
  outcome = held([
    "motion N: Thank Ann.",
    `amend A to M: strike "hut"`,
    carry_a,
    `amend B to M: insert "Paint a gate." at end`,
    "vote B: 2 for, 0 against",
    `amend C to M: strike "a"`,
    "vote C: 2 for, 0 against",
    carry_m,
    "vote N: 2 for, 0 against",
  ])
  expect outcome.adopted() == ["Thank Ann."]
  expect outcome.told() == [
    `6 error: A was carried at line 7, but can't be applied: "hut" isn't in M`,
    `10 error: C was carried at line 11, but can't be applied: "a" is in M more than once `
      + "(this may follow from the error at line 6)",
  ]
}

expect held([to_barn]).told() == ["4 warning: M was never decided"]

test "a record that contradicts itself is an error" {
  (line, message) = each(
    ("arrive: ann", "ann arrives, but is already in the room"),
    ("leave: Di", "Di leaves, but isn't in the room"),
    ("vote M: 2 for, 1 against, 1 abstaining", "the count adds up to 4, with only 3 present"),
    ("withdraw A", "A hasn't been moved"),
    ("motion M: Again.", "the label M was already used at line 4"),
    ("quorum: 2", "the quorum was already stated at line 1"),
  )
  outcome = held([line, carry_m])
  expect outcome.told() == ["5 error: {message}"] and outcome.adopted().is_empty()
}

const next_motion = "motion N: Thank Ann.\nvote N: 2 for, 0 against"

test "a malformed amendment is reported once, and withholds only what was open" {
  inner = `amend B to A: strike "x"`
  outcome = held([`amend A to M: strike "shed`, inner, "withdraw B", carry_a, carry_m, next_motion])
  expect outcome.told() == ["5 error: a quote isn't closed"]
  expect outcome.adopted() == ["Thank Ann."]
}

test "once it's unknown who is in the room, no later vote is trusted" {
  hidden = "withdraw A\rleave: Bo"
  unclear = each("leve: Bo", "leave Bo", "leave: Bob", "arrive Di", "arrive: Di and Ed", hidden)
  outcome = held([carry_m, unclear, next_motion, "vote Z: 1"])
  expect outcome.adopted() == ["Buy a shed."] and error_lines(outcome) == [6, 9]
}

test "a departure that's run into another entry puts later votes in doubt" {
  outcome = held(["{carry_m} leave: Cy", next_motion])
  expect outcome.adopted().is_empty() and error_lines(outcome) == [5]
}

test "a stray bar puts later votes in doubt, but not the one above it" {
  outcome = held([carry_m, "| leave: Cy", next_motion])
  expect outcome.adopted() == ["Buy a shed."] and error_lines(outcome) == [6]
}

test "a late entry withholds a motion that was already adopted" {
  outcome = held([to_barn, carry_m, each(carry_a, "withdraw M", `amend B to M: strike "a"`)])
  expect outcome.adopted().is_empty() and error_lines(outcome) == [7]
}

test "a malformed line withholds an adopted motion that it names" {
  outcome = held([carry_m, each("amend B to M: strike", "withdraw M \u{7}", "vote M 0 for")])
  expect outcome.adopted().is_empty() and error_lines(outcome) == [6]
}

test "a label that's moved twice is an error, and neither use of it is judged" {
  again = each(`amend A to M: strike "a"`, "amend A to M: strike", "motion A: Go.", "motion A:")
  outcome = held([to_barn, again, carry_a, carry_a, carry_m])
  expect outcome.adopted().is_empty() and error_lines(outcome) == [6]
  expect outcome.motions[0].questions.map(question => question.status) == [:adopted, :lapsed]
}

test "a motion whose label was named by an earlier error is withheld" {
  outcome = held([carry_m, "withdraw N", next_motion])
  expect outcome.motions.map(motion => motion.is_withheld) == [false, true]
  expect error_lines(outcome) == [6]
}

test "a motion is withheld because of the first error that reaches it" {
  outcome =
    held([carry_m, each("leave: Di\nlunch\n{next_motion}", "withdraw A\nmotion N: Go.\n{carry_a}")])
  expect outcome.motions[1].history.last()?.kind == :withheld(6)
}

test "an amendment that's written above its motion isn't silently left out" {
  outcome = held([carry_m, `amend A to N: strike "Ann"`, carry_a, next_motion])
  expect outcome.adopted() == ["Buy a shed."] and error_lines(outcome) == [6]
}

test "each reuse of a label is reported, and its votes aren't" {
  outcome = held([carry_m, "motion M: Two.", carry_m, "motion M: Three.", carry_m, next_motion])
  expect outcome.adopted() == ["Thank Ann."] and error_lines(outcome) == [6, 8]
}

test "nothing is judged without both rules, but malformed lines are still reported" {
  outcome = outcome_of("#\nquorum: none\narrive: Ann, Bo\n{next_motion}\nlunch")
  expect outcome.motions.is_empty() and error_lines(outcome) == [1, 2, 6]
  expect outcome.told()[0] == `1 error: the minutes need a line "majority: SHARE"`
  expect error_lines(hold([])) == [1, 1]
}

// The lines that are given begin at line 6. Di is a member, but isn't in the room.
fn held_with_roll(lines: [Str]) -> Outcome {
  top = "quorum: 3\nmajority: simple\nmembers: Ann, Bo, Cy, Di, Ed\narrive: Ann, Bo, Cy, Ed\n"
  outcome_of(top + "motion M: Buy a shed.\n" + lines.join("\n"))
}

test "with a roll, only a member comes or goes, and only once" {
  (line, message) = each(
    ("arrive: Di, Chair", "Chair isn't on the roll"),
    ("leave: Edd (8:10)", "Edd (8:10) isn't on the roll"),
    ("arrive: Ann (chair)", "Ann (chair) arrives, but is already in the room"),
    ("leave: Di (8:10)", "Di (8:10) leaves, but isn't in the room"),
  )
  outcome = held_with_roll([carry_m, line, next_motion])
  expect outcome.told() == ["7 error: {message}"] and outcome.adopted() == ["Buy a shed."]
}

test "without a roll, brackets still tell members apart" {
  outcome = held(["leave: Bo", "arrive: Ann (the younger)", carry_m])
  expect outcome.adopted() == ["Buy a shed."] and outcome.problems.is_empty()
}

test "a roll at the end gets one error, however much is wrong with it, and withholds everything" {
  lines: List<Str> = [carry_m, each("members: Ann, Bo, Cy", "members: Bo, Bo", "members Ann")]
  (outcome, line) = each((held(lines), 6), (held_with_roll(lines), 7))
  expect outcome.motions.is_empty() and error_lines(outcome) == [line]
}

test "a share of all members is an error of its own only if no line is a roll" {
  shares = "quorum: at least 1/2 of all members\nmajority: at least 1/2 of all members"
  (members, lines): (Str, List<Int>) = each(("", [1, 2]), ("members:", [3]), ("members: A, a", [3]))
  outcome = outcome_of("{shares}\n{members}\narrive: Ann, Bo\n{next_motion}")
  expect outcome.motions.is_empty() and error_lines(outcome) == lines
}

test "a threshold that can't be set gets one error, and withholds what's open" {
  (above, line, message) = each(
    ("", "threshold Z: simple", "Z hasn't been moved"),
    (to_barn, "threshold A: simple", "A is an amendment, and this has to name a motion"),
    (carry_m, "threshold M: simple", "M is no longer open (adopted)"),
    ("threshold M: simple", "threshold M: simple", "M already has a threshold"),
    ("", "threshold M simple", `expected "threshold LABEL: SHARE"`),
    (
      "",
      "threshold M: at least 1/3 of all members",
      `a share of all members needs a roll, in a line "members: NAME, NAME"`,
    ),
  )
  outcome = held([above, "motion O: Go.", line, "vote O: 2 for, 0 against", next_motion])
  expect outcome.told() == ["7 error: {message}"] and outcome.adopted() == ["Thank Ann."]
}

test "a threshold doesn't stand in for the quorum, and holds for a vote that's taken again" {
  outcome =
    held(["threshold M: unanimous", "leave: Bo", carry_m, "arrive: Bo", "vote M: 2 for, 1 against"])
  expect outcome.motions[0].main().status == :defeated
  expect outcome.told() == ["7 warning: the vote on M is rejected: 2 present, and the quorum is 3"]
}

test "a recusal that can't be made gets one error, and withholds what's open" {
  (above, line, message) = each(
    ("", "recuse Z: Ed", "Z hasn't been moved"),
    (to_barn, "recuse A: Ed", "A is an amendment, and this has to name a motion"),
    (carry_m, "recuse M: Ed", "M is no longer open (adopted)"),
    ("", "recuse M: Ed, Edd, Guest", "Edd isn't on the roll"),
    ("recuse M: Di", "recuse M: Ed, di (away)", "di (away) is already recused from M"),
    ("", "recuse M: Ed, ED", "ED is already recused from M"),
    ("", "recuse M:", "a name is missing"),
  )
  outcome = held_with_roll([above, "motion O: Go.", line, "vote O: 2 for, 0 against", next_motion])
  expect outcome.told() == ["8 error: {message}"] and outcome.adopted() == ["Thank Ann."]
}

expect held(["recuse M: Bo", carry_m]).told()
  == [`5 error: a recusal needs a roll, in a line "members: NAME, NAME"`]

test "a recusal or a threshold above its motion isn't silently left out" {
  outcome = held_with_roll([carry_m, each("recuse N: Ed", "threshold N: unanimous"), next_motion])
  expect outcome.adopted() == ["Buy a shed."] and error_lines(outcome) == [7]
}

test "a recusal that's in error recuses nobody" {
  outcome = held_with_roll(["recuse M: Ed, Edd", "recuse M: Ed", "vote M: 3 for, 0 against"])
  expect error_lines(outcome) == [6]
}

test "a recusal leaves an earlier vote alone, and holds for one who arrives later" {
  outcome = held_with_roll([
    to_barn,
    "vote A: 4 for, 0 against",
    "recuse M: Di",
    "recuse M: Ed",
    "arrive: Di",
    "threshold M: more than 1/2 of members present",
    carry_m,
  ])
  expect outcome.adopted() == ["Buy a barn."] and outcome.problems.is_empty()
  expect outcome.motions[0].history.last()?.kind == :voted(
    Vote { poll: :counted(voting.Tally { in_favor: 2, against: 0 }), present: 3, recused: 2 },
    :carried,
  )
}

const agree_a = "vote A: without objection"
const agree_m = "vote M: without objection"

test "a vote without objection needs a quorum, to which the recused don't count" {
  (too_few, attendance) =
    each(("leave: Cy, Ed", "2 present"), ("recuse M: Cy, Ed", "2 present, not counting 2 recused"))
  outcome = held_with_roll([to_barn, too_few, agree_a, agree_m, "arrive: Di", agree_m])
  expect outcome.adopted() == ["Buy a shed."]
  expect outcome.told() == [
    "6 warning: A lapsed: M was adopted without it at line 11",
    "8 warning: the vote on A is rejected: {attendance}, and the quorum is 3",
    "9 warning: the vote on M is rejected: {attendance}, and the quorum is 3",
  ]
}

test "a vote without objection meets any share of the votes cast or of those present" {
  share = each("unanimous", "at least 1/1 of members present")
  outcome = held_with_roll(["recuse M: Ed", "threshold M: {share}", agree_m])
  expect outcome.adopted() == ["Buy a shed."] and outcome.problems.is_empty()
}

test "a vote without objection meets a share of all members only if enough take part" {
  (above, status): (Str, motion.Status) =
    each(("", :adopted), ("leave: Ed", :defeated), ("recuse M: Ed", :defeated))
  outcome = held_with_roll(["threshold M: at least 4/5 of all members", above, agree_m])
  expect outcome.motions[0].main().status == status and error_lines(outcome).is_empty()
}

test "a vote without objection isn't trusted where a count wouldn't be" {
  misfit = "amend A to M: strike \"hut\"\n{agree_a}"
  (above, line): (Str, Int) = each(("leave: Di", 5), (agree_m, 6), (misfit, 5))
  outcome = held([above, agree_m])
  expect outcome.adopted().is_empty() and error_lines(outcome) == [line]
}

test "a defeat without objection gets no warning if an error has put its majority in doubt" {
  thresholds = "threshold M: at least 1/1 of all members\nthreshold M: simple"
  expect held_with_roll([thresholds, agree_m]).told() == ["7 error: M already has a threshold"]
}
