// Facts that the proofs in meeting.stet rely on. The program never runs them.
part of meeting

// The same members come to the same number, whichever set they're picked from.
proof fn counts_agree(a: Set<Text>, f: fn(Text) -> Bool, b: Set<Text>, g: fn(Text) -> Bool) {
  require every key in a {
    if f(key) { b.has(key) and g(key) }
  }

  require every key in b {
    if g(key) { a.has(key) and f(key) }
  }

  claim a.keys().count(f) == b.keys().count(g)

  pigeonhole(a.keys().filter(f), key => key, b.keys().filter(g))
  pigeonhole(b.keys().filter(g), key => key, a.keys().filter(f))
}

// What the claims on every method of a meeting say about its rules and its motions.
spec fn Meeting.grows_into(self, after: Meeting) -> Bool {
  identical(after.rules, @rules)
    and after.motions.size >= @motions.size
    and every m, was in @motions {
      after.motions[m].main().label == was.main().label
        and (after.motions[m].is_withheld or not was.is_withheld)
    }
}

proof fn room_follows(before: Meeting, after: Meeting, entries: [Entry], at: Int) {
  require 0 <= at < entries.size and identical(after.rules, before.rules)
  require before.has_room_of(entries[..at]) and before.updates_room(after, entries[at].statement)
  claim after.has_room_of(entries[..at + 1])
}

proof fn conditions_follow(before: Meeting, after: Meeting, entries: [Entry], at: Int) {
  require 0 <= at < entries.size and before.grows_into(after)
  require before.has_conditions_of(entries[..at])
    and before.updates_conditions(after, entries[at].statement)
  claim after.has_conditions_of(entries[..at + 1])
}

// A vote counts exactly the members who are on the roll, in the room and not recused, each once.
proof fn counts_the_right_members(meeting: Meeting, entries: [Entry], m: Int) {
  require 0 <= m < meeting.motions.size and not has_doubtful_conditions(meeting.motions[m], entries)
  require meeting.room_error is none
    and meeting.has_room_of(entries)
    and meeting.has_conditions_of(entries)
  claim present_in(meeting.room, meeting.motions[m].recused)
    == present_for(entries, meeting.motions[m].main().label, meeting.rules)

  motion = meeting.motions[m]
  label = motion.main().label
  if meeting.rules.roll is some(members) {
    counts_agree(
      meeting.room,
      key => not motion.recused.has(key),
      members,
      member => is_in_room(entries, member) and not is_recused(entries, label, member),
    )
  }
}

proof fn votes_follow(before: Meeting, after: Meeting, entries: [Entry], at: Int) {
  require 0 <= at < entries.size and before.grows_into(after)
  require before.has_room_of(entries[..at]) and before.has_conditions_of(entries[..at])
  require are_carried(before.motions, entries, at, before.rules)
  require before.adopts_by(after.motions, entries[at].statement)
  claim are_carried(after.motions, entries, at + 1, before.rules)

  prove every m, was in before.motions {
    if before.room_error is none and not has_doubtful_conditions(was, entries[..at]) {
      present_in(before.room, was.recused)
        == present_for(entries[..at], was.main().label, before.rules)
    }
  } by {
    counts_the_right_members(before, entries[..at], m)
  }
}
