// Judges one vote by the quorum and the majority that the minutes state.

pub type Comparison = more_than | at_least
pub type Base = votes_cast | members_present | all_members

// As in "at least 2/3".
pub data Share { comparison: Comparison, numerator: Size, denominator: Size }
  where 0 < numerator <= denominator

// As in "at least 2/3 of members present".
pub data Majority { share: Share, base: Base }

pub type Quorum = Size where it >= 1
pub type StatedQuorum = fixed(Quorum) | of_all_members(Share)

// The keys of the members' names.
pub type Roll = Set<Text>

pub data Rules { quorum: Quorum, majority: Majority, roll: Roll? = none }

pub data Tally { in_favor: Size, against: Size, abstaining: Size = 0 }

pub fn Tally.total(self) -> Int {
  claim result == @in_favor + @against + @abstaining  // The claims on a meeting rely on this.

  @in_favor + @against + @abstaining
}

// What the minutes record of a vote. Without objection, everyone taking part agreed.
pub type Poll = counted(Tally) | without_objection

// A poll, with the members who were in the room when it was taken. Those who were recused aren't
// among the present.
pub data Vote { poll: Poll, present: Size, recused: Size = 0 }

pub spec fn Vote.in_favor(self) -> Int {
  if @poll is :counted(tally) { tally.in_favor } else { @present }
}

pub spec fn Vote.against(self) -> Int {
  if @poll is :counted(tally) { tally.against } else { 0 }
}

pub spec fn Vote.is_overcounted(self) -> Bool {
  @poll is :counted(tally) and tally.total() > @present
}

pub fn Vote.attendance(self) -> Text {
  if @recused == 0 {
    "{@present} present"
  } else {
    "{@present} present, not counting {@recused} recused"
  }
}

pub type Verdict = carried | lost | no_quorum

pub spec fn Share.is_met_by(self, part: Int, whole: Int) -> Bool {
  match @comparison {
    :more_than => part * @denominator > whole * @numerator
    :at_least => part > 0 and part * @denominator >= whole * @numerator
  }
}

pub spec fn Majority.is_reached_by(self, vote: Vote, roll: Roll?) -> Bool {
  in_favor = vote.in_favor()
  match @base {
    :votes_cast => @share.is_met_by(in_favor, in_favor + vote.against())
    :members_present => @share.is_met_by(in_favor, vote.present)
    :all_members => roll is some(members) and @share.is_met_by(in_favor, members.size)
  }
}

// A threshold takes the place of the file's majority.
pub fn Rules.judge(self, vote: Vote, threshold: Majority? = none) -> Verdict {
  claim (result == :no_quorum) == (vote.present < @quorum)
  claim (result == :carried)
    == (vote.present >= @quorum and (threshold else @majority).is_reached_by(vote, @roll))

  // Whatever the file asks for, nothing passes that nobody voted for.
  claim if result == :carried { vote.in_favor() > 0 }

  if vote.present < @quorum { return :no_quorum }

  // Those who are absent or recused haven't agreed, so a share of all members may still be missed.
  (in_favor, against): (Size, Size) = match vote.poll {
    :counted(tally) => (tally.in_favor, tally.against)
    :without_objection => (vote.present, 0)
  }

  majority = threshold else @majority
  whole = match majority.base {
    :votes_cast => in_favor + against
    :members_present => vote.present
    :all_members => @roll?.size else panic("a share of all members is refused without a roll")
  }

  if in_favor >= majority.share.fewest_of(whole) { :carried } else { :lost }
}

// Returns the smallest number that's this share of the whole.
pub fn Share.fewest_of(self, whole: Int) -> i128 {
  require whole >= 0
  claim @is_met_by(result, whole) and not @is_met_by(result - 1, whole)

  product = i128(whole) * @numerator
  is_exact = product > 0 and product % @denominator == 0
  product / @denominator + if @comparison == :at_least and is_exact { 0 } else { 1 }
}

// A majority of more than half never lets the smaller side win, or a tie pass.
pub proof fn the_larger_side_wins(rules: Rules, vote: Vote, threshold: Majority?) {
  spec majority = threshold else rules.majority
  spec share = majority.share

  require not vote.is_overcounted()
  require if majority.base == :all_members {
    rules.roll is some(members) and vote.present <= members.size
  }

  require share.numerator * 2 > share.denominator
    or (share.numerator * 2 == share.denominator and share.comparison == :more_than)

  claim if rules.judge(vote, threshold) == :carried { vote.in_favor() > vote.against() }
}

// With a quorum, a vote without objection can only fail for want of the members who take no part.
pub proof fn only_absence_defeats_agreement(rules: Rules, vote: Vote, threshold: Majority?) {
  spec majority = threshold else rules.majority
  spec share = majority.share

  require vote.poll is :without_objection and vote.present >= rules.quorum

  // The minutes can't ask for "more than 1/1", or for a share of all members without a roll.
  require majority.base != :all_members or rules.roll is not none
  require share.comparison == :at_least or share.numerator < share.denominator

  claim (rules.judge(vote, threshold) == :carried)
    == (majority.base != :all_members
      or (rules.roll is some(members) and share.is_met_by(vote.present, members.size)))
}
