const over_half = Share { comparison: :more_than, numerator: 1, denominator: 2 }
const simple = Majority { share: over_half, base: :votes_cast }

const two_thirds = Majority {
  ..simple,
  share: Share { comparison: :at_least, numerator: 2, denominator: 3 },
}

fn verdict(majority: Majority, in_favor: Size, against: Size, present: Size) -> Verdict {
  Rules { quorum: 5, majority }.judge(Vote { poll: :counted(Tally { in_favor, against }), present })
}

test "the quorum counts those present, whether or not they vote" {
  expect verdict(simple, 4, 0, present: 4) == :no_quorum
  expect verdict(simple, 0, 4, present: 4) == :no_quorum
  expect verdict(simple, 1, 0, present: 5) == :carried
}

test "a tie isn't more than half, but exactly two thirds is at least two thirds" {
  expect verdict(simple, 3, 3, present: 6) == :lost
  expect verdict(two_thirds, 4, 2, present: 6) == :carried
  expect verdict(two_thirds, 66, 34, present: 100) == :lost
}

test "a majority of members present counts those who don't vote" {
  of_present = Majority { ..simple, base: :members_present }
  expect verdict(of_present, 3, 0, present: 6) == :lost
  expect verdict(of_present, 4, 0, present: 6) == :carried
}

test "a vote in which nobody takes a side is lost" {
  expect verdict(each(simple, two_thirds), 0, 0, present: 9) == :lost
}

test "the largest numbers don't overflow" {
  most = 1 << 56
  all = Majority {
    ..simple,
    share: Share { ..two_thirds.share, numerator: most, denominator: most },
  }

  expect verdict(all, most, most, present: most) == :lost
}

test "a share comes to the smallest whole number that meets it" {
  expect [1, 6, 7].map(whole => over_half.fewest_of(whole)) == [1, 4, 4]
  expect [1, 6, 7].map(whole => two_thirds.share.fewest_of(whole)) == [1, 4, 5]
}
