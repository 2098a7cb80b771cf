// Tells members apart by their names, and finds the roll that lists them.
import unicode
import ./markup { Entry, Keyword }
import ./problem { Problem, has_error }
import ./voting { Roll }
import ./words

// Two names are one member's if they have the same key.
pub fn member_key(name: Str, has_roll: Bool) -> Text {
  unspaced = unicode.words(name).join("")
  unicode.name_key(words.straighten(if has_roll { without_brackets(unspaced) } else { unspaced }))
}

// Drops each pair of round brackets, with all that's between them.
fn without_brackets(name: Str) -> Text {
  var kept = "", openings = List<Int>()
  for c in name.chars {
    if c is '(' | '（' { openings.push(kept.size) }
    kept.push_char(c)
    if c is ')' | '）' and openings.pop() is some(start) { kept.truncate(start) }
  }

  kept
}

pub spec fn lists(names: [Text], member: Str) -> Bool {
  any name in names { member_key(name, has_roll: true) == member }
}

// Whether the entries have one roll, above any arrival, which lists just these members, once each.
pub spec fn is_stated(entries: [Entry], members: Roll) -> Bool {
  any at, entry in entries {
    entry.statement is :members(names)
      and is_roll_of(names, members)
      and every i, other in entries {
        (i == at or other.statement.keyword() != Keyword.members)
          and (i > at or other.statement.keyword() != Keyword.arrive)
      }
  }
}

spec fn is_roll_of(names: [Text], members: Roll) -> Bool {
  members.size == names.size and every key: Text { members.has(key) == lists(names, key) }
}

pub spec fn is_absent(entries: [Entry]) -> Bool {
  every entry in entries { entry.statement.keyword() != Keyword.members }
}

pub fn needed_by(what: Str) -> Text { "{what} needs a roll, in a line \"{Keyword.members.form}\"" }

pub type Search = found(Roll) | absent | faulty

// Each roll that's at fault gets one error. A malformed one isn't added to the problems here, since
// it's reported with the other malformed lines.
pub fn find(entries: [Entry], edit problems: List<Problem>) -> Search {
  claim if result is :found(members) { is_stated(entries, members) }
  claim (result is :absent) == is_absent(entries)
  claim if result is :faulty {
    has_error(problems) or entries.any(entry => entry.statement is :malformed(_))
  }

  var search: Search = :absent
  var first_roll: Int? = none, first_arrival: Int? = none
  for at, entry in entries {
    invariant if search is :found(members) { is_stated(entries[..at], members) }
    invariant (search is :absent) == is_absent(entries[..at])
    invariant (search is :absent) == (first_roll is none)
    invariant if first_arrival is none {
      every above in entries[..at] { above.statement.keyword() != Keyword.arrive }
    }

    keyword = entry.statement.keyword()
    if keyword == Keyword.arrive and first_arrival is none { first_arrival = entry.line }
    if keyword != Keyword.members { continue }

    search = :faulty
    if entry.statement is :members(names) {
      search = :found(read(names, first_roll, first_arrival)) catch Fault { message } {
        problems.push(Problem { line: entry.line, message })
        :faulty
      }
    }

    if first_roll is none { first_roll = entry.line }
  }

  search
}

data Fault { message: Text }

fn read(names: [Text], earlier_roll: Int?, earlier_arrival: Int?) -> Roll {
  claim if succeeds {
    is_roll_of(names, result) and earlier_roll is none and earlier_arrival is none
  }

  if earlier_roll is some(line) {
    fail Fault { message: "the roll was already stated at line {line}" }
  }

  if earlier_arrival is some(line) {
    fail Fault { message: "the roll goes above the first arrival, which is at line {line}" }
  }

  var members = Set<Text>()
  for name in names {
    if not members.add(member_key(name, has_roll: true)) {
      fail Fault { message: "{name} is on the roll twice" }
    }
  }

  members
}
