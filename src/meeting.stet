// Plays the entries in order: who is in the room, and what is moved and decided.
import unicode
import ./change { Change }
import ./markup { Entry }
import ./motion { Motion, main_question }
import ./problem { Problem }
import ./voting { Majority, Quorum, Rules, Tally, Vote }

pub data Outcome { motions: List<Motion>, problems: List<Problem> }

pub fn Outcome.error_count(self) -> Int { @problems.count(each => each.severity == :error) }

// Where the question with a label is kept.
data Place { motion: Size, question: Size }

type Meeting {
  rules: Rules,
  room: Set<Text> = Set(),
  motions: List<Motion> = [],
  places: Map<Text, Place> = Map(),
}

pub fn hold(entries: [Entry]) -> Outcome {
  var meeting = Meeting { rules: stated_rules(entries) }
  for entry in entries { meeting.enter(entry) }

  var problems = List<Problem>()
  for edit motion in meeting.motions {
    motion.adjourn(entries.last()?.line else panic("a motion comes from an entry"))
    problems.append(problem.in_history(motion, meeting.rules))
  }

  Outcome { motions: meeting.motions, problems: problems.sorted_by(each => each.line) }
}

fn stated_rules(entries: [Entry]) -> Rules {
  var quorum: Quorum? = none
  var majority: Majority? = none
  for entry in entries {
    match entry.statement {
      :quorum(stated) if quorum is none => quorum = stated
      :majority(stated) if majority is none => majority = stated
      :quorum(_) | :majority(_) => fail Problem {
        line: entry.line,
        message: "this rule is stated twice",
      }
      else => {}
    }
  }

  Rules {
    quorum: quorum else fail Problem { line: 1, message: "the minutes don't state a quorum" },
    majority: majority else fail Problem { line: 1, message: "the minutes don't state a majority" },
  }
}

fn Meeting.enter(edit self, entry: Entry) {
  line = entry.line
  match entry.statement {
    :quorum(_) | :majority(_) => {}
    :arrive(names) => for name in names { @arrive(name, line) }
    :leave(names) => for name in names { @leave(name, line) }
    :motion(label, wording) => {
      @check_unused(label, line)
      @places[label] = Place { motion: @motions.size, question: main_question }
      @motions.push(Motion(label, line, wording))
    }
    :amend(label, parent, change) => @amend(label, parent, change, line)
    :vote(label, tally) => @vote(@find_open(label, line), tally, line)
    :withdraw(label) => {
      place = @find_open(label, line)
      @motions[place.motion].withdraw(place.question, line)
    }
    :malformed(malformed) => fail Problem { line, message: malformed.message }
  }
}

fn Meeting.arrive(edit self, name: Str, line: Int) {
  if not @room.add(unicode.name_key(name)) {
    fail Problem { line, message: "{name} arrives, but is already in the room" }
  }
}

fn Meeting.leave(edit self, name: Str, line: Int) {
  if not @room.swap_remove(unicode.name_key(name)) {
    fail Problem { line, message: "{name} leaves, but isn't in the room" }
  }
}

fn Meeting.amend(edit self, label: Str, parent: Str, change: Change, line: Int) {
  @check_unused(label, line)
  place = @find_open(parent, line)
  question = @motions[place.motion].amend(place.question, label, line, change)
  @places[label] = Place { ..place, question }
}

fn Meeting.vote(edit self, place: Place, tally: Tally, line: Int) {
  present = @room.size
  if tally.total() > present {
    fail Problem { line, message: "the count adds up to {tally.total()}, with {present} present" }
  }

  @motions[place.motion].vote(place.question, line, Vote { tally, present }, @rules)
}

fn Meeting.check_unused(self, label: Str, line: Int) {
  place = @places.get(label) else return
  first = @motions[place.motion].questions[place.question].line
  fail Problem { line, message: "the label {label} was already used at line {first}" }
}

fn Meeting.find_open(self, label: Str, line: Int) -> Place {
  place = @places.get(label) else fail Problem { line, message: "{label} hasn't been moved" }
  status = @motions[place.motion].questions[place.question].status
  if status != :open {
    fail Problem { line, message: "{label} is no longer open ({status.name})" }
  }

  place
}
