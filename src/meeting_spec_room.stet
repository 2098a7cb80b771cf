// Definitions for the claims on who is in the room.
part of meeting

spec fn is_member(rules: Rules, key: Str) -> Bool {
  if rules.roll is some(members) { members.has(key) } else { true }
}

// The number of arrivals, less the number of departures.
spec fn head_count(entries: [Entry]) -> Int { entries.sum(entry => net_arrivals(entry.statement)) }

spec fn net_arrivals(statement: Statement) -> Int {
  match statement {
    :arrive(names) => names.size
    :leave(names) => -names.size
    else => 0
  }
}

// With a roll, whether the last arrival or departure that names the member is an arrival.
spec fn is_in_room(entries: [Entry], member: Str) -> Bool {
  last = entries.last() else return false
  is_in_room_after(last.statement, member, is_in_room(entries[..entries.size - 1], member))
}

spec fn is_in_room_after(statement: Statement, member: Str, was_in_room: Bool) -> Bool {
  match statement {
    :arrive(names) => was_in_room or roll.lists(names, member)
    :leave(names) => was_in_room and not roll.lists(names, member)
    else => was_in_room
  }
}

// Whether the room is as these entries leave it, unless an error has put it in doubt.
spec fn Meeting.has_room_of(self, entries: [Entry]) -> Bool {
  @room_error is not none
    or (@room.size == head_count(entries)
      and (@rules.roll is none
        or every member: Text { @room.has(member) == is_in_room(entries, member) }))
}

// Whether `after` has this room, changed as the statement says.
spec fn Meeting.has_room_after(self, after: Meeting, statement: Statement) -> Bool {
  after.room.size == @room.size + net_arrivals(statement)
    and (@rules.roll is none or every member: Text {
      after.room.has(member) == is_in_room_after(statement, member, @room.has(member))
    })
}

// Whether the room has changed as the statement says, or is now in doubt.
spec fn Meeting.updates_room(self, after: Meeting, statement: Statement) -> Bool {
  after.room_error is not none or (@room_error is none and @has_room_after(after, statement))
}
