// Definitions for the claims on which question an entry reaches.
part of meeting

spec fn Meeting.knows(self, label: Str) -> Bool { @places.has(label) or @spoiled_labels.has(label) }

// Whether the label is an open question's, and no error has put it in doubt.
spec fn Meeting.is_plainly_open(self, label: Str) -> Bool {
  @places.get(label) is some(place)
    and @motions[place.motion].questions[place.question].status == :open
    and not @spoiled_labels.has(label)
}

// Returns the motion that the label plainly names, if it's open.
spec fn Meeting.open_motion(self, label: Str) -> Motion? {
  place = try @places.get(label)
  motion = try @motions.get(place.motion)
  is_plain = place.question == main_question and not @spoiled_labels.has(label)
  if is_plain and motion.main().status == :open { motion } else { none }
}

// Whether each motion that was read is there, by its label and its line.
spec fn has_each_motion(motions: [Motion], entries: [Entry]) -> Bool {
  every entry in entries {
    if entry.statement is :motion(label, _) {
      any motion in motions {
        motion.main().label == label and motion.main().line == entry.line
      }
    }
  }
}

// Whether every motion but this one is as it was.
spec fn only_changes(before: [Motion], after: [Motion], motion: Int) -> Bool {
  after.size == before.size and every i, was in before { i == motion or identical(after[i], was) }
}

// Whether an entry has had its effect on the question that it names, and on no other motion.
spec fn Meeting.plays_into(self, after: [Motion], entry: Entry) -> Bool {
  match entry.statement {
    :quorum(_) | :majority(_) | :members(_) | :arrive(_) | :leave(_) =>
      identical(after, @motions[..])
    :motion(label, wording) => after.size == @motions.size + 1
      and identical(after[..@motions.size], @motions[..])
      and after[@motions.size].questions.size == 1
      and after[@motions.size].questions[main_question].is_moved(label, entry.line, wording)
    :amend(label, parent, change) => @places.get(parent) is some(place)
      and only_changes(@motions, after, place.motion)
      and after[place.motion].questions.last() is some(moved)
      and moved.is_moved(label, entry.line, change.wording)
      and moved.amends == Amends { parent: place.question, action: change.action }
    :vote(label, _) =>
      @places.get(label) is some(place) and only_changes(@motions, after, place.motion)
    :withdraw(label) => @places.get(label) is some(place)
      and only_changes(@motions, after, place.motion)
      and after[place.motion].questions[place.question].status == :withdrawn
    :recuse(label, _, _) | :threshold(label, _, _) => @places.get(label) is some(place)
      and only_changes(@motions, after, place.motion)
      and only_adds_conditions(@motions[place.motion], after[place.motion])
    :malformed(_) => false
  }
}
