// Finds the quorum, the majority and the roll, which hold for the whole file.
import ./markup { Entry, Keyword, Statement }
import ./problem { Problem }
import ./roll
import ./voting { Roll, Rules }

// Whether the entries give these rules, and no others.
pub spec fn are_stated(entries: [Entry], rules: Rules) -> Bool {
  any entry in entries { entry.statement is :quorum(_) }
    and any entry in entries { entry.statement is :majority(_) }
    and every entry in entries {
      match entry.statement {
        :quorum(quorum) => quorum == rules.quorum
        :majority(majority) => majority == rules.majority
        :malformed(malformed) => malformed.keyword is not some(:quorum | :majority)
        else => true
      }
    }
}

// Returns none unless each rule is stated once, and can be read, and any roll is sound. A malformed
// line isn't added to the problems here, since it's reported with the others.
pub fn find(entries: [Entry], edit problems: List<Problem>) -> Rules? {
  claim if result is some(rules) { are_stated(entries, rules) }
  claim if result is none {
    problems.any(each => each.severity == :error)
      or entries.any(entry => entry.statement is :malformed(_))
  }

  quorum = only_statement(entries, :quorum, edit problems)
  majority = only_statement(entries, :majority, edit problems)
  members: Roll? = match roll.find(entries, edit problems) {
    :found(found) => found
    :absent => none
    :faulty => return none
  }

  (some(:quorum(fewest)), some(:majority(needed))) = (quorum, majority) else return none
  Rules { quorum: fewest, majority: needed, roll: members }
}

fn only_statement(entries: [Entry], rule: Keyword, edit problems: List<Problem>) -> Statement? {
  claim (old problems).is_prefix_of(problems)
  claim if result is none { problems.any(each => each.severity == :error) }

  stated = entries.filter(entry => entry.statement.keyword() == rule)
  first = stated.first() else {
    problems.push(Problem { line: 1, message: "the minutes need a line \"{rule.form}\"" })
    return none
  }

  for again in stated[1..] {
    message = "the {rule.name} was already stated at line {first.line}"
    problems.push(Problem { line: again.line, message })
  }

  if stated.size == 1 { first.statement } else { none }
}
