// Judges one vote by the quorum and the majority that the minutes state.

pub type Comparison = more_than | at_least
pub type Base = votes_cast | members_present

// As in "at least 2/3 of members present".
pub data Majority { comparison: Comparison, numerator: Size, denominator: Size, base: Base }
  where 0 < numerator <= denominator

pub type Quorum = Size where it >= 1

// The keys of the members' names.
pub type Roll = Set<Text>

pub data Rules { quorum: Quorum, majority: Majority, roll: Roll? = none }

pub data Tally { in_favor: Size, against: Size, abstaining: Size = 0 }

pub fn Tally.total(self) -> Int {
  claim result == @in_favor + @against + @abstaining  // The claims on a meeting rely on this.

  @in_favor + @against + @abstaining
}

// A count, with the number of members who were in the room when it was taken.
pub data Vote { tally: Tally, present: Size }

pub type Verdict = carried | lost | no_quorum

pub spec fn Majority.is_reached_by(self, vote: Vote) -> Bool {
  whole = match @base {
    :votes_cast => vote.tally.in_favor + vote.tally.against
    :members_present => vote.present
  }

  match @comparison {
    :more_than => vote.tally.in_favor * @denominator > whole * @numerator
    :at_least =>
      vote.tally.in_favor > 0 and vote.tally.in_favor * @denominator >= whole * @numerator
  }
}

pub fn Rules.judge(self, vote: Vote) -> Verdict {
  claim (result == :no_quorum) == (vote.present < @quorum)
  claim (result == :carried) == (vote.present >= @quorum and @majority.is_reached_by(vote))

  // Whatever the file asks for, nothing passes that nobody voted for.
  claim if result == :carried { vote.tally.in_favor > 0 }

  if vote.present < @quorum { return :no_quorum }
  if vote.tally.in_favor >= @majority.votes_needed(vote) { :carried } else { :lost }
}

// Returns the fewest votes in favor that would be this majority of the vote's base.
pub fn Majority.votes_needed(self, vote: Vote) -> i128 {
  base = if @base == :votes_cast { vote.tally.in_favor + vote.tally.against } else { vote.present }
  share = i128(base) * @numerator
  is_exact = share > 0 and share % @denominator == 0
  share / @denominator + if @comparison == :at_least and is_exact { 0 } else { 1 }
}

// A majority of more than half never lets the smaller side win, or a tie pass.
pub proof fn the_larger_side_wins(rules: Rules, vote: Vote) {
  require vote.tally.total() <= vote.present
  require rules.majority.numerator * 2 > rules.majority.denominator
    or (rules.majority.numerator * 2 == rules.majority.denominator
      and rules.majority.comparison == :more_than)
  claim if rules.judge(vote) == :carried { vote.tally.in_favor > vote.tally.against }
}
