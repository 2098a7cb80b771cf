// Definitions for the claims on what's reported and what's withheld.
part of meeting

spec fn reports_malformed(problems: [Problem], entries: [Entry]) -> Bool {
  every entry in entries {
    if entry.statement is :malformed(_) { problem.has_error_at(problems, entry.line) }
  }
}

spec fn reports_unapplied(problems: [Problem], motion: Motion) -> Bool {
  every question in motion.questions {
    if question.status == :unapplied { problem.has_error_at(problems, question.line) }
  }
}

spec fn is_settled(motion: Motion) -> Bool {
  motion.is_withheld or motion.questions[main_question].status != :open
}

// Whether a motion is withheld only for an error that's among these, or that its history will give.
spec fn is_explained(motion: Motion, problems: [Problem]) -> Bool {
  not motion.is_withheld
    or has_error(problems)
    or any each in motion.questions { each.status == :unapplied }
}
