// Plays the entries in order: who is in the room, and what is moved and decided.
//
// The parts hold only what the claims and their proofs need, and the program never runs them.
part meeting_spec_questions, meeting_spec_room, meeting_spec_conditions, meeting_spec_votes
part meeting_spec_errors, meeting_lemmas

import ./change { Change }
import ./markup { Entry, Statement }
import ./motion { Amends, Motion, main_question }
import ./problem { Problem, has_error }
import ./roll
import ./stated_rules
import ./voting { Majority, Poll, Rules, Vote }
import ./words { Word }

pub data Outcome { motions: List<Motion>, problems: List<Problem> }

pub fn Outcome.error_count(self) -> Int { @problems.count(each => each.severity == :error) }

// Where the question with a label is kept.
data Place { motion: Size, question: Size }

type Meeting {
  rules: Rules,
  room: Set<Text> = Set(),
  motions: List<Motion> = [],
  places: Map<Text, Place> = Map(),
  problems: List<Problem> = [],

  // The first error that left it unknown who is in the room.
  room_error: Int? = none,

  // Labels that an error left without one clear meaning, each with that error's line.
  spoiled_labels: Map<Text, Int> = Map(),

  // The motions before this index are all closed or withheld.
  settled_count: Size = 0,
}
  claim @settled_count <= @motions.size
  claim every i in 0..@settled_count { is_settled(@motions[i]) }

  // A label leads to the question that was moved under it.
  claim every label, place in @places {
    place.motion < @motions.size
      and place.question < @motions[place.motion].questions.size
      and @motions[place.motion].questions[place.question].label == label
  }

  // And a motion that isn't withheld is the one that its label leads to.
  claim every m, motion in @motions {
    motion.is_withheld
      or @places.get(motion.main().label) == Place { motion: m, question: main_question }
  }

  // Without a roll, nobody is recused.
  claim every motion in @motions { @rules.roll is not none or motion.recused.is_empty() }

  // With a roll, nobody else is ever in the room.
  claim every key in @room { is_member(@rules, key) }

  // Whatever is held back goes back to an error.
  claim has_error(@problems) or (@room_error is none and @spoiled_labels.is_empty())
  claim every motion in @motions { is_explained(motion, @problems) }

  claim every method { (old @problems).is_prefix_of(@problems) }
  claim every method { identical(@rules, old @rules) }

  // No motion is lost, and one that's withheld stays so.
  claim every method {
    @motions.size >= (old @motions).size and every i, was in old @motions {
      if was.is_withheld { @motions[i].is_withheld }
    }
  }

  claim every method {
    every i, was in old @motions {
      @motions[i].main().label == was.main().label and @motions[i].main().line == was.main().line
    }
  }

// Why an entry can't be played: a fault of its own, or an error that has been reported already.
type Mistake = new_error(message: Text) | follows(error_line: Int)

pub fn hold(entries: [Entry]) -> Outcome {
  // Nothing is adopted unless the minutes record a vote that passes by their own rules.
  claim result.motions.is_empty() or any rules: Rules {
    stated_rules.are_stated(entries, rules)
      and are_carried(result.motions, entries, entries.size, rules)
  }

  // No count is made up: each vote that a heading or a trace can show is as its line gives it.
  claim every motion in result.motions { has_given_polls(motion, entries) }

  // A malformed line is reported, and so is a carried amendment that doesn't fit.
  claim reports_malformed(result.problems, entries)
  claim every motion in result.motions { reports_unapplied(result.problems, motion) }

  // No motion goes missing, unless the rules do, and then there's an error.
  claim has_each_motion(result.motions, entries)
    or (result.motions.is_empty() and has_error(result.problems))

  // A motion is never withheld in silence.
  claim every motion in result.motions {
    if motion.is_withheld { has_error(result.problems) }
  }

  var problems = List<Problem>()
  rules = stated_rules.find(entries, edit problems) else {
    for at, entry in entries {
      invariant reports_malformed(problems, entries[..at])

      if entry.statement is :malformed(malformed) {
        problems.push(Problem { line: entry.line, message: malformed.message })
      }
    }

    return Outcome { motions: [], problems: problems.sorted_by(each => each.line) }
  }

  var meeting = Meeting { rules }
  for at, entry in entries {
    // The room, the recusals and the thresholds are what the entries so far make them.
    invariant meeting.has_room_of(entries[..at]) and meeting.has_conditions_of(entries[..at])

    // So whatever has been adopted was judged by the right members and the right majority.
    invariant are_carried(meeting.motions, entries, at, rules)
    invariant reports_malformed(meeting.problems, entries[..at])
    invariant has_each_motion(meeting.motions, entries[..at])

    spec before = meeting
    meeting.play(entry)
    proof room_follows(before, meeting, entries, at)
    proof conditions_follow(before, meeting, entries, at)
    proof votes_follow(before, meeting, entries, at)
  }

  problems.append(meeting.problems)
  var motions = take meeting.motions
  for edit motion in motions {
    invariant reports_malformed(problems, entries)

    // A motion that's withheld for its own amendment only gets its error in this loop.
    invariant every each in motions { is_explained(each, problems) }

    motion.adjourn(entries[entries.size - 1].line)
    problems.append(problem.in_history(motion, rules))
  }

  Outcome { motions, problems: problems.sorted_by(each => each.line) }
}

fn Meeting.play(edit self, entry: Entry) {
  claim (old self).updates_room(self, entry.statement)
  claim (old self).updates_conditions(self, entry.statement)
  claim (old self).adopts_by(@motions, entry.statement)
  claim if entry.statement is :malformed(_) { problem.has_error_at(@problems, entry.line) }
  claim has_each_motion(@motions, [entry])
  claim adds_given_poll(old @motions, @motions, entry)

  @enter(entry) catch mistake { @recover(entry, mistake) }
}

// Hands the entry to the method for its kind. It fails if the entry can't be played.
fn Meeting.enter(edit self, entry: Entry) {
  // A vote, a withdrawal, a recusal or a threshold is refused only for a fault of its own, or a
  // label that's in doubt.
  claim match entry.statement {
    :vote(label, _) | :withdraw(label) => succeeds == (old self).is_plainly_open(label)
    :recuse(label, names, _) => succeeds == (old self).allows_recusal(label, names)
    :threshold(label, majority, _) => succeeds == (old self).allows_threshold(label, majority)
    else => true
  }

  // A refusal changes no motion and no label, and only blames an earlier error if there is one.
  claim if fails {
    identical(@motions, old @motions) and identical(@places, old @places)
  }

  claim if fails Mistake.follows(_) {
    has_error(@problems) and entry.statement is not :malformed(_)
  }

  // An entry that's played reaches the question that it names, and gives no label a second meaning.
  claim if succeeds { (old self).plays_into(@motions, entry) }
  claim if succeeds { (old self).updates_conditions(self, entry.statement) }
  claim if succeeds and entry.statement is :motion(label, _) | :amend(label, _, _) {
    not (old self).knows(label)
  }

  // Only an arrival or a departure changes the room. Putting it in doubt is left to `recover`.
  claim @room_error == old @room_error
    and if entry.statement is :arrive(_) | :leave(_) {
      fails or (old self).has_room_after(self, entry.statement)
    } else {
      identical(@room, old @room)
    }

  // A vote is taken on the question that it names, just as its entry records it.
  claim if succeeds and entry.statement is :vote(_, _) { Meeting.vote called }
  claim before Meeting.vote(_, place, poll, line) {
    entry.statement is :vote(label, recorded)
      and (old @places).get(label) == place
      and poll == recorded
      and line == entry.line
  }

  claim adds_given_poll(old @motions, @motions, entry)

  // Only such a vote adopts a question, and only while it's known who is in the room.
  claim (old self).adopts_by(@motions, entry.statement)

  line = entry.line
  match entry.statement {
    :quorum(_) | :majority(_) | :members(_) => {}  // These were read before the meeting began.
    :arrive(names) => @arrive_all(names)
    :leave(names) => @leave_all(names)
    :motion(label, wording) => @move(label, wording, line)
    :amend(label, parent, change) => @amend(label, parent, change, line)
    :vote(label, poll) => @vote(@find_open(label), poll, line)
    :withdraw(label) => @withdraw(@find_open(label), line)
    :recuse(label, names, typed) => @recuse(label, names, typed, line)
    :threshold(label, majority, typed) => @set_threshold(label, majority, typed, line)
    :malformed(malformed) => fail Mistake.new_error(malformed.message)
  }
}

fn Meeting.arrive_all(edit self, names: [Text]) {
  claim if succeeds { @room.size == (old @room).size + names.size }

  for at, name in names {
    invariant @rules.roll is none or every key: Text {
      @room.has(key) == ((old @room).has(key) or roll.lists(names[..at], key))
    }

    @arrive(name)
  }
}

fn Meeting.leave_all(edit self, names: [Text]) {
  claim if succeeds { @room.size == (old @room).size - names.size }

  for at, name in names {
    invariant @rules.roll is none or every key: Text {
      @room.has(key) == ((old @room).has(key) and not roll.lists(names[..at], key))
    }

    @leave(name)
  }
}

fn Meeting.arrive(edit self, name: Str) {
  spec key = roll.member_key(name, has_roll: (old @rules).roll is not none)
  claim succeeds == (@room_error is none and is_member(@rules, key) and not (old @room).has(key))
  claim if succeeds {
    @room.has(key) and @room.has_all(old @room) and @room.size == (old @room).size + 1
  }

  claim every other: Text { other == key or @room.has(other) == (old @room).has(other) }

  if @room_error is some(line) { fail Mistake.follows(line) }
  if not @room.add(@member(name)) {
    fail Mistake.new_error("{name} arrives, but is already in the room")
  }
}

fn Meeting.leave(edit self, name: Str) {
  spec key = roll.member_key(name, has_roll: (old @rules).roll is not none)
  claim succeeds == (@room_error is none and (old @room).has(key))
  claim if succeeds {
    not @room.has(key) and (old @room).has_all(@room) and @room.size == (old @room).size - 1
  }

  claim every other: Text { other == key or @room.has(other) == (old @room).has(other) }

  if @room_error is some(line) { fail Mistake.follows(line) }
  if not @room.swap_remove(@member(name)) {
    fail Mistake.new_error("{name} leaves, but isn't in the room")
  }
}

// Returns the key of the member with this name. Without a roll, any name is a member's.
fn Meeting.member(self, name: Str) -> Text {
  key = roll.member_key(name, has_roll: @rules.roll is not none)
  if @rules.roll is some(members) and not members.has(key) {
    fail Mistake.new_error("{name} isn't on the roll")
  }

  key
}

fn Meeting.move(edit self, label: Str, wording: [Word], line: Int) {
  @check_unused(label)
  @places[label] = Place { motion: @motions.size, question: main_question }
  @motions.push(Motion(label, line, wording))
}

fn Meeting.amend(edit self, label: Str, parent: Str, change: Change, line: Int) {
  @check_unused(label)
  place = @find_open(parent)
  question = @motions[place.motion].amend(place.question, label, line, change)
  @places[label] = Place { ..place, question }
}

fn Meeting.withdraw(edit self, place: Place, line: Int) {
  @motions[place.motion].withdraw(place.question, line)
}

fn Meeting.vote(edit self, place: Place, poll: Poll, line: Int) {
  spec before = (old @motions)[place.motion]
  spec present = present_in(old @room, before.recused)
  spec taken = Vote { poll, present, recused: (old @room).size - present }

  // Whatever the count says, it's those in the room who aren't recused that make a quorum.
  claim if present < @rules.quorum {
    every i, motion in old @motions { @motions[i].questions == motion.questions }
  }

  // The majority is judged by them too. A count that can't be judged decides nothing.
  claim if @room_error is none and not taken.is_overcounted() {
    identical(@motions[place.motion], after_vote(before, place.question, line, taken, old @rules))
  } else {
    @motions[place.motion].is_withheld and @motions[place.motion].questions == before.questions
  }

  edit motion = @motions[place.motion]
  recused = count_recused(@room, motion.recused)
  vote = Vote { poll, present: @room.size - recused, recused }
  if @room_error is some(error_line) {
    motion.withhold(line, error_line)
  } else if poll is :counted(tally) and tally.total() > vote.present {
    message = "the count adds up to {tally.total()}, with only {vote.attendance()}"
    @problems.push(Problem { line, message })
    motion.withhold(line, error_line: line)
  } else {
    motion.vote(place.question, line, vote, @rules)
  }
}

// Goes through the recused and not the room, so that a vote without them takes no time.
fn count_recused(room: Set<Text>, recused: Set<Text>) -> Size {
  claim result == room.size - present_in(room, recused)

  proof counts_agree(room, key => recused.has(key), recused, key => room.has(key))
  recused.count(key => room.has(key))
}

fn Meeting.recuse(edit self, label: Str, names: [Text], typed: Str, line: Int) {
  claim succeeds == (old self).allows_recusal(label, names)

  at = @find_open_motion(label)
  if @rules.roll is none { fail Mistake.new_error(roll.needed_by("a recusal")) }

  var members = Set<Text>()
  for i, name in names {
    invariant every key: Text { members.has(key) == roll.lists(names[..i], key) }
    invariant can_recuse(names[..i], @rules, @motions[at].recused)

    key = @member(name)
    if @motions[at].recused.has(key) or not members.add(key) {
      fail Mistake.new_error("{name} is already recused from {label}")
    }
  }

  @motions[at].recuse(line, members, typed)
}

fn Meeting.set_threshold(edit self, label: Str, majority: Majority, typed: Str, line: Int) {
  claim succeeds == (old self).allows_threshold(label, majority)

  at = @find_open_motion(label)
  if majority.base == :all_members and @rules.roll is none {
    fail Mistake.new_error(roll.needed_by("a share of all members"))
  }

  edit motion = @motions[at]
  if motion.threshold is not none { fail Mistake.new_error("{label} already has a threshold") }
  motion.set_threshold(line, majority, typed)
}

fn Meeting.check_unused(self, label: Str) {
  if @places.get(label) is some(place) {
    first = @motions[place.motion].questions[place.question].line
    fail Mistake.new_error("the label {label} was already used at line {first}")
  }

  if @spoiled_labels.get(label) is some(line) { fail Mistake.follows(line) }
}

fn Meeting.find_open(self, label: Str) -> Place {
  if @spoiled_labels.get(label) is some(line) { fail Mistake.follows(line) }
  place = @places.get(label) else fail Mistake.new_error("{label} hasn't been moved")
  status = @motions[place.motion].questions[place.question].status
  if status != :open {
    fail Mistake.new_error("{label} is no longer open ({status.name})")
  }

  place
}

fn Meeting.find_open_motion(self, label: Str) -> Size {
  place = @find_open(label)
  if place.question != main_question {
    fail Mistake.new_error("{label} is an amendment, and this has to name a motion")
  }

  place.motion
}

// Reports an entry that couldn't be played, and withholds all that it could have been meant for.
fn Meeting.recover(edit self, entry: Entry, mistake: Mistake) {
  proved require mistake is :new_error(_) or has_error(@problems)
  claim every i, was in old @motions { @motions[i].questions == was.questions }
  claim (old self).updates_conditions(self, entry.statement)
  claim adds_given_poll(old @motions, @motions, entry)

  // The only new motion is the entry's own, as it was moved.
  claim if entry.statement is :motion(label, wording) {
    @motions.size == (old @motions).size + 1
      and @motions[@motions.size - 1].questions.size == 1
      and @motions[@motions.size - 1].main().is_moved(label, entry.line, wording)
  } else {
    @motions.size == (old @motions).size
  }

  claim if mistake is :new_error(message) {
    @problems == old @problems + [Problem { line: entry.line, severity: :error, message }]
  }

  claim identical(@room, old @room)
  claim (@room_error is none)
    == (old @room_error is none and not entry.statement.may_change_attendance())
  claim every motion in @motions { is_settled(motion) }
  claim every label in entry.statement.labels() {
    if @places.get(label) is some(place) { @motions[place.motion].is_withheld }
  }

  error_line = match mistake {
    :follows(line) => line
    :new_error(message) => {
      @problems.push(Problem { line: entry.line, message })
      entry.line
    }
  }

  statement = entry.statement
  if @room_error is none and statement.may_change_attendance() { @room_error = error_line }

  // No label leads to this motion, but it's kept so that the report can name it.
  if statement is :motion(label, wording) { @motions.push(Motion(label, entry.line, wording)) }

  // Even a label that's known may be a slip for another.
  for edit motion in @motions[@settled_count..] {
    if motion.is_open(main_question) { motion.withhold(entry.line, error_line) }
  }

  @settled_count = @motions.size

  labels = statement.labels()
  for at, label in labels {
    // Each label ends up known or spoiled, and no recusal or threshold changes.
    invariant every done in labels[..at] { @knows(done) }
    invariant every known, _ in old @spoiled_labels { @spoiled_labels.has(known) }
    invariant same_conditions(old @motions, @motions)

    place = @places.get(label)
    if place is some(known) { @motions[known.motion].withhold(entry.line, error_line) }
    if place is none or statement.new_label() == label {
      _ = @spoiled_labels.get_or_insert(label, error_line)
    }
  }
}
