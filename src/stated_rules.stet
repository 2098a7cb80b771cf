// Finds the quorum, the majority and the roll, which hold for the whole file.
import ./markup { Entry, Keyword, Statement }
import ./problem { Problem, has_error }
import ./roll
import ./voting { Quorum, Roll, Rules }

// Whether the entries give these rules, and no others.
pub spec fn are_stated(entries: [Entry], rules: Rules) -> Bool {
  any entry in entries { entry.statement is :quorum(_) }
    and any entry in entries { entry.statement is :majority(_) }
    and (if rules.roll is some(members) {
      roll.is_stated(entries, members)
    } else {
      roll.is_absent(entries)
    })
    and every entry in entries {
      match entry.statement {
        :quorum(:fixed(quorum)) => quorum == rules.quorum
        :quorum(:of_all_members(share)) => rules.roll is some(members)
          and share.is_met_by(rules.quorum, members.size)
          and not share.is_met_by(rules.quorum - 1, members.size)
        :majority(majority) => majority == rules.majority
        :malformed(malformed) => malformed.keyword is not some(:quorum | :majority)
        else => true
      }
    }
}

// Returns none unless each rule is stated once, and can be read, and any roll is sound. A malformed
// line isn't added to the problems here, since it's reported with the others.
pub fn find(entries: [Entry], edit problems: List<Problem>) -> Rules? {
  claim if result is some(rules) { are_stated(entries, rules) }
  claim if result is none {
    has_error(problems) or entries.any(entry => entry.statement is :malformed(_))
  }

  search = roll.find(entries, edit problems)
  has_roll = search is not :absent
  quorum = only_statement(entries, :quorum, has_roll, edit problems)
  majority = only_statement(entries, :majority, has_roll, edit problems)
  (some(:quorum(stated)), some(:majority(needed))) = (quorum, majority) else return none
  members: Roll? = match take search {
    :found(found) => found
    :absent => none
    :faulty => return none
  }

  fewest: Quorum = match stated {
    :fixed(number) => number
    :of_all_members(share) => Int(share.fewest_of(members?.size else panic("a share has a roll")))
  }

  Rules { quorum: fewest, majority: needed, roll: members }
}

fn only_statement(
  entries: [Entry],
  rule: Keyword,
  has_roll: Bool,
  edit problems: List<Problem>,
) -> Statement? {
  claim (old problems).is_prefix_of(problems)
  claim if result is none { has_error(problems) }

  stated = entries.filter(entry => entry.statement.keyword() == rule)
  first = stated.first() else {
    problems.push(Problem { line: 1, message: "the minutes need a line \"{rule.form}\"" })
    return none
  }

  for again in stated[1..] {
    message = "the {rule.name} was already stated at line {first.line}"
    problems.push(Problem { line: again.line, message })
  }

  if is_share_of_all_members(first.statement) and not has_roll {
    problems.push(Problem { line: first.line, message: roll.needed_by("a share of all members") })
    return none
  }

  if stated.size == 1 { first.statement } else { none }
}

fn is_share_of_all_members(rule: Statement) -> Bool {
  rule is :quorum(:of_all_members(_)) or (rule is :majority(needed) and needed.base == :all_members)
}
