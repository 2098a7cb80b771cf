# Notes

## Rules that must always hold
1. A vote taken without a quorum in the room adopts nothing, defeats nothing and changes no text.
2. Nothing is adopted without a quorum and the majority that it needs, and whatever has both is
   adopted. A motion with a threshold needs that in place of the file's majority.
3. With a roll, those counted as present at a vote are exactly the members who are on it, in the
   room and not recused from that motion, each once. With or without one, no resolution is printed
   whose quorum rests on one name spaced in two ways.
4. A valid recusal or threshold never changes an earlier vote, or a vote on another motion.
5. A vote without objection is never shown with a count that the minutes don't give.
6. An amendment changes only the words that it names. If they're missing, or appear more than once,
   its line is reported and no place is guessed. One that names "members" never changes "members'",
   and none cuts "a.m." or the like in two.
7. A strike never leaves just punctuation where there were words, and never runs together the words
   that remain: a space or a mark always parts them.
8. Amendments take effect in the order they were decided, and each rewrites only its parent. One that
   fails or is withdrawn leaves no mark on the resolution, and nor do the amendments to it.
9. A malformed line is reported by its number, and no resolution that it could have changed is
   printed. That includes one whose quorum rests on a departure lost in a malformed entry.
10. A line that begins with an entry's head and colon is never swallowed by the entry above it.
11. Swapping `'` for `’` in wording or in a name never changes what's adopted, where an amendment
    lands, or how many are present.

## Other rules

### Motions and votes
- Moving and withdrawing need no quorum, and open questions may be decided in any order.
- Members who are present but don't vote count toward the quorum. A count may add up to fewer than
  are present. One that adds up to more is an error, even if there's no quorum. There's no casting
  vote.
- A motion that's still open when the minutes end gets a warning, and isn't adopted. An amendment
  that lapses gets one if its parent was adopted. Neither gets one if the motion is already withheld,
  and nor does a defeat without objection.
- An amendment that doesn't fit only gets a warning if it wasn't carried. A carried inner one is an
  error and withholds the motion even if its parent then fails, since the parent's label may be the
  slip.

### The quorum, the majority and the roll
- The quorum and the majority hold for the whole file, wherever they're stated. A missing one is
  reported at line 1.
- A quorum, a majority or a roll that counts as a line that can't be recognized, as after a stray
  `|`, isn't stated at all, so it isn't stated twice.
- Any line whose first word is "members" is taken for a roll, so `members thanked the chair` is a
  malformed one, and withholds everything. A roll is late below any arrival, even a malformed one.
- A share of all members isn't a second error if the roll is there, but is at fault.
- A recusal that names a member twice is an error, since the second time they're already recused.
- A recusal or a threshold that's in error has no effect at all, so a later one doesn't repeat it.

### Names
- Two members with one name need telling apart. With a roll, round brackets can't do that, but square
  ones can. The brackets that a roll ignores are `( )` and the wide `（ ）`, at any depth, and one that
  has no partner is part of the name.
- A list of names is an error if it could be miscounted: if a name runs over a line break, has
  "and", "&" or ";" in it, leaves a bracket or a double quote open, has no letter or digit outside
  its brackets, or is just "Jr." or "Sr.". So is a ":" or a "#" that isn't followed by a digit from 0
  to 9, since an entry or a comment may have strayed into the list. That goes for what's inside
  brackets too, so `Ann (chair, treasurer)` is an error.
- Only the first impossible arrival or departure is reported, by the first name at fault, and that
  goes for names that aren't on the roll too.

### Words
- Spaces and marks separate words, and each mark can be amended apart from its word. That includes
  an apostrophe at a word's edge, which can't be told from a single quote. But these are one word
  each: "don't", "non-member", "Q&A", "1,500", "9:30", "1/2", "£5", "5%", "-5" and "#4". So "shed's",
  "shed-door" and "shed.Then" don't make "shed" ambiguous.
- The letter or digit that a strike has to leave may be of any script, but "£", "%" and "½" are
  neither.
- The brackets that keep a space in a strike are those of any script, round, square or curly. One
  that a strike leaves at the edge of an amendment's words gets a space from the text that it joins.
- A resolution is printed as one paragraph, with single spaces and composed accents (NFC).

### Malformed lines
- The `|` lines directly below a stray one go with it, and not with the entry above.
- A comment in a motion is reported at the motion's first line. A digit of any script keeps the `#`
  before it as wording.
- A control character other than a tab, or a mark that changes the direction of text, is an error,
  even in a comment. Its line counts as one that can't be recognized, whatever its keyword.
  Outside a comment, so is an invisible character such as a soft hyphen, unless it's a joiner or a
  selector that follows a character outside ASCII. Here too, `’` counts as `'`.
- The message for a malformed vote offers `without objection`, unless the fault is in the vote's head
  or in a number, as in `five for, 2 against`.
- A motion whose own line is malformed has no trace, and isn't named in the list of those withheld.
  A label that's moved twice is named there twice.
