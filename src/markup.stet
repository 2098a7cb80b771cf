// Turns a file into entries. An entry that's malformed is kept, and reading goes on after it.
part markup_lines

import unicode
import ./change { Change }
import ./fields { SyntaxError }
import ./voting { Majority, Poll, StatedQuorum }
import ./words { Word }

pub table Keyword | form: Str {
  quorum          | "quorum: NUMBER"
  majority        | "majority: SHARE"
  members         | "members: NAME, NAME"
  arrive          | "arrive: NAME, NAME"
  leave           | "leave: NAME, NAME"
  motion          | "motion LABEL: WORDING"
  amend           | "amend LABEL to PARENT: CHANGE"
  vote            | "vote LABEL: N for, N against"
  withdraw        | "withdraw LABEL"
  recuse          | "recuse LABEL: NAME, NAME"
  threshold       | "threshold LABEL: SHARE"
}

pub data Entry { line: Int, statement: Statement }

pub type Statement =
  | quorum(StatedQuorum)
  | majority(Majority)
  | members(names: List<Text>)
  | arrive(names: List<Text>)
  | leave(names: List<Text>)
  | motion(label: Text, wording: List<Word>)
  | amend(label: Text, parent: Text, change: Change)
  | vote(label: Text, poll: Poll)
  | withdraw(label: Text)
  | recuse(label: Text, names: List<Text>, typed: Text)
  | threshold(label: Text, majority: Majority, typed: Text)
  | malformed(Malformed)

// What could be made out of a malformed entry, which says how far the damage may reach. The labels
// are all the words between the first one and the colon.
pub data Malformed {
  message: Text,
  keyword: Keyword? = none,
  labels: List<Text> = [],
  mentions_attendance: Bool = false,
}

pub fn Statement.keyword(self) -> Keyword? {
  match self {
    :quorum(_) => :quorum
    :majority(_) => :majority
    :members(_) => :members
    :arrive(_) => :arrive
    :leave(_) => :leave
    :motion(_, _) => :motion
    :amend(_, _, _) => :amend
    :vote(_, _) => :vote
    :withdraw(_) => :withdraw
    :recuse(_, _, _) => :recuse
    :threshold(_, _, _) => :threshold
    :malformed(malformed) => malformed.keyword
  }
}

pub fn Statement.labels(self) -> List<Text> {
  match self {
    :quorum(_) | :majority(_) | :members(_) | :arrive(_) | :leave(_) => []
    :motion(label, _) | :vote(label, _) | :withdraw(label) => [label]
    :recuse(label, _, _) | :threshold(label, _, _) => [label]
    :amend(label, parent, _) => [label, parent]
    :malformed(malformed) => malformed.labels
  }
}

// Returns the label that the statement gives to a new question.
pub fn Statement.new_label(self) -> Text? {
  match self {
    :motion(label, _) | :amend(label, _, _) => label
    :malformed(malformed) if malformed.keyword is some(:motion | :amend) => malformed.labels.first()
    else => none
  }
}

pub fn Statement.may_change_attendance(self) -> Bool {
  match self {
    :arrive(_) | :leave(_) => true
    :malformed(malformed) =>
      malformed.keyword is none | some(:arrive | :leave) or malformed.mentions_attendance
    :quorum(_) | :majority(_) | :members(_) => false
    :motion(_, _) | :amend(_, _, _) | :vote(_, _) | :withdraw(_) => false
    :recuse(_, _, _) | :threshold(_, _, _) => false
  }
}

pub fn parse(file: [u8]) -> List<Entry> {
  var entries = List<Entry>()
  for paragraph in paragraphs(file) {
    (head, body) = paragraph.text.cut(':')
    head_words = unicode.words(head)
    keyword = keyword_of(head_words)
    labels: List<Text> = head_words[min(1, head_words.size)..].map(word => "{word}")

    // Such a line may hide another, as after a bare carriage return, so its keyword isn't trusted.
    // The labels may be a whole wording, so only the first flaw carries them.
    for at, (line, message) in paragraph.flaws {
      malformed = Malformed { message, labels: if at == 0 { labels } else { [] } }
      entries.push(Entry { line, statement: :malformed(malformed) })
    }

    if not paragraph.flaws.is_empty() { continue }

    statement = parse_statement(keyword, head_words, body) catch error {
      :malformed(Malformed {
        message: error.message,
        keyword,
        labels,
        mentions_attendance: mentions_attendance(paragraph.text),
      })
    }

    entries.push(Entry { line: paragraph.line, statement })
  }

  entries
}

// Whether an arrival or a departure may have been run into the text, as by a lost line break.
fn mentions_attendance(text: Str) -> Bool {
  last_words = text.split(':').map(part => unicode.words(part).last() else "")

  // Before a colon, its keyword may be joined to the end of anything, as in "0 againstleave: Cy".
  has_head = last_words[..last_words.size - 1].any(
    word => word.ends_with("arrive") or word.ends_with("leave")
  )

  // At the end of the text, its colon and its names may have been cut off. With no colon to go by,
  // the keyword has to stand alone, so "0 against leave" counts and "Grant sick-leave" doesn't.
  ends_in_keyword = last_words.last() is some("arrive" | "leave")
  has_head or ends_in_keyword
}

// Whether these words, of which the keyword is the first, are the head of its entry.
fn Keyword.fits(self, head: [Str]) -> Bool {
  match self {
    :quorum | :majority | :members | :arrive | :leave => head is [_]
    :motion | :vote | :withdraw | :recuse | :threshold => head is [_, _]
    :amend => head is [_, _, "to", _]
  }
}

fn Keyword.has_colon(self) -> Bool { self != :withdraw }

// A head with no colon doesn't count, since it can't be told from wording such as "withdraw funds".
fn begins_with_head(text: Str) -> Bool {
  (before_colon, some(_)) = text.cut(':') else return false
  head = unicode.words(before_colon)
  keyword_of(head) is some(keyword) and keyword.has_colon() and keyword.fits(head)
}

fn keyword_of(head: [Str]) -> Keyword? { Keyword.from_name(try head.first()) }

fn parse_statement(keyword: Keyword?, head: [Str], body: Str?) -> Statement {
  known = keyword else fail unknown_line(head.first() else "")
  if not known.fits(head) or known.has_colon() != (body is not none) {
    fail SyntaxError { message: "expected \"{known.form}\"" }
  }

  text = body else ""
  match known {
    :quorum => :quorum(fields.quorum(text))
    :majority => :majority(fields.majority(text))
    :members => :members(fields.names(text))
    :arrive => :arrive(fields.names(text))
    :leave => :leave(fields.names(text))
    :motion => :motion(label: head[1], wording: fields.motion(text))
    :amend => :amend(label: head[1], parent: head[3], change: fields.amendment(text))
    :vote => :vote(label: head[1], poll: fields.poll(text))
    :withdraw => :withdraw(label: head[1])
    :recuse => :recuse(label: head[1], names: fields.names(text), typed: single_spaced(text))
    :threshold =>
      :threshold(label: head[1], majority: fields.majority(text), typed: single_spaced(text))
  }
}

fn single_spaced(text: Str) -> Text { unicode.words(text).join(" ") }

fn unknown_line(first_word: Str) -> SyntaxError {
  if first_word.starts_with("|") {
    return SyntaxError {
      message: "a line that begins with | goes directly below the one it continues",
    }
  }

  keywords = Keyword.all.map(keyword => keyword.name).join(", ")
  SyntaxError { message: "a line begins with {keywords}, # for a comment or | to continue" }
}
