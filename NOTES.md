# Notes

## Open questions about the spec
- **Does a vote without a quorum end the matter?** We take "rejected" to mean the vote and not the
  motion. The question stays open, and can be put again when enough members are in the room.
- **Which of an amendment's words does an inner amendment rewrite?** Those that it proposes: the
  words to insert, the words to strike, or the new words of a replacement. It can't move the place
  of an insertion, or change which words are replaced.
- **What if a question is decided while an amendment to it is still open?** The amendment lapses and
  changes nothing. If the question was adopted, there's a warning.
- **Is a bad target an error if the amendment wasn't adopted?** It's reported as a warning, since no
  wording depends on it. That's normal for the loser of two rival amendments to the same words.

## Rules that must always hold
1. A vote taken without a quorum in the room adopts nothing, defeats nothing and changes no text.
2. Nothing is adopted without the majority that the file states, and whatever has it is adopted.
3. An amendment changes only the words that it names. If they're missing, or appear more than once,
   its line is reported and no place is guessed.
4. Amendments take effect in the order they were decided, and each rewrites only its parent.
5. An amendment that fails or is withdrawn leaves no mark on the resolution, and nor do the
   amendments to it.
6. A malformed line is reported by its number, and no resolution that it could have changed is
   printed.
