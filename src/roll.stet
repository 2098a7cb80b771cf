// Tells members apart by their names, and finds the roll that lists them.
import unicode
import ./markup { Entry, Keyword }
import ./problem { Problem }
import ./voting { Roll }
import ./words

// Two names are one member's if they have the same key.
pub fn member_key(name: Str, has_roll: Bool) -> Text {
  unicode.name_key(words.straighten(if has_roll { without_brackets(name) } else { name }))
}

// Drops each pair of round brackets, with all that's between them.
fn without_brackets(name: Str) -> Text {
  var kept = "", openings = List<Int>()
  for c in name.chars {
    if c is '(' | '（' { openings.push(kept.size) }
    kept.push_char(c)
    if c is ')' | '）' and openings.pop() is some(start) { kept.truncate(start) }
  }

  unicode.words(kept).join(" ")
}

pub fn needed_by(what: Str) -> Text { "{what} needs a roll, in a line \"{Keyword.members.form}\"" }

pub type Search = found(Roll) | absent | faulty

// Each roll that's at fault gets one error. A malformed one isn't added to the problems here, since
// it's reported with the other malformed lines.
pub fn find(entries: [Entry], edit problems: List<Problem>) -> Search {
  var search: Search = :absent
  var first_roll: Int? = none, first_arrival: Int? = none
  for entry in entries {
    keyword = entry.statement.keyword()
    if keyword == Keyword.arrive and first_arrival is none { first_arrival = entry.line }
    if keyword != Keyword.members { continue }

    search = :faulty
    if entry.statement is :members(names) {
      search = :found(read(names, first_roll, first_arrival)) catch Fault { message } {
        problems.push(Problem { line: entry.line, message })
        :faulty
      }
    }

    if first_roll is none { first_roll = entry.line }
  }

  search
}

data Fault { message: Text }

fn read(names: [Text], earlier_roll: Int?, earlier_arrival: Int?) -> Roll {
  if earlier_roll is some(line) {
    fail Fault { message: "the roll was already stated at line {line}" }
  }

  if earlier_arrival is some(line) {
    fail Fault { message: "the roll goes above the first arrival, which is at line {line}" }
  }

  var members = Set<Text>()
  for name in names {
    if not members.add(member_key(name, has_roll: true)) {
      fail Fault { message: "{name} is on the roll twice" }
    }
  }

  members
}
