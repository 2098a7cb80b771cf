import ./voting { Majority, Share, Tally }
import ./words { split }

const rules = Rules {
  quorum: 3,
  majority: Majority {
    share: Share { comparison: :more_than, numerator: 1, denominator: 2 },
    base: :votes_cast,
  },
}

const yes = Vote { poll: :counted(Tally { in_favor: 3, against: 0 }), present: 3 }
const no = Vote { poll: :counted(Tally { in_favor: 0, against: 3 }), present: 3 }
const too_few = Vote { poll: :counted(Tally { in_favor: 2, against: 0 }), present: 2 }

fn shed() -> Motion { Motion("M", 1, split("Buy a shed.")) }

fn Motion.replace(edit self, parent: Size, target: Str, wording: Str) -> Size {
  @amend(parent, "A", 1, Change { action: :replace(split(target)), wording: split(wording) })
}

fn Motion.put(edit self, question: Size, vote: Vote) { @vote(question, 1, vote, rules) }
fn Motion.reads(self) -> Text { words.join(@main().wording) }

test "an inner amendment rewrites its parent, and reaches the motion only through it" {
  var motion = shed()
  outer = motion.replace(0, "shed", "red barn")
  motion.put(motion.replace(outer, "red", "blue"), yes)
  expect motion.reads() == "Buy a shed."

  (vote, expected) = each((yes, "Buy a blue barn."), (no, "Buy a shed."))
  motion.put(outer, vote)
  expect motion.reads() == expected
}

test "amendments take effect in the order they're decided, and not moved" {
  var motion = shed()
  first = motion.replace(0, "barn", "stable")
  second = motion.replace(0, "shed", "barn")
  motion.put(second, yes)
  motion.put(first, yes)
  expect motion.reads() == "Buy a stable."
}

test "amending a strike changes which words are struck" {
  var motion = Motion("M", 1, split("Buy a big red shed."))
  strike = motion.amend(0, "A", 1, Change { action: :strike, wording: split("big red") })
  motion.put(motion.amend(strike, "B", 1, Change { action: :strike, wording: split("red") }), yes)
  motion.put(strike, yes)
  expect motion.reads() == "Buy a red shed."
}

test "a vote without a quorum leaves the question open" {
  var motion = shed()
  amendment = motion.replace(0, "shed", "barn")
  motion.put(amendment, too_few)
  expect motion.reads() == "Buy a shed." and motion.is_open(amendment)
}

test "open amendments lapse with their parent, at any depth" {
  var motion = shed()
  outer = motion.replace(0, "shed", "barn")
  _ = motion.replace(motion.replace(outer, "barn", "hut"), "hut", "tent")
  motion.withdraw(outer, 2)
  expect motion.questions.map(question => question.status) == [:open, :withdrawn, :lapsed, :lapsed]
}

test "an amendment that doesn't fit is noted, and withholds the motion only if it's carried" {
  var motion = shed()
  vote = each(yes, no)
  motion.put(motion.replace(0, "hut", "barn"), vote)
  expect motion.reads() == "Buy a shed." and motion.is_withheld == (vote == yes)
  expect motion.history.any(event => event.kind is :misfit(:missing(_)))
}
