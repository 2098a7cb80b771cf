# Reviews

## 2027-01-06, of e5c17b2

Two bugs, both about what counts as a word. None was found in votes without objection.

**Tried:** votes without objection in odd spellings, and with quorums, recusals, thresholds and
nested amendments. 10,000 random meetings agreed with a separate model in their resolutions and exit
codes, and a damaged copy of each gave no panic. Also punctuation, apostrophes and numbers at the
edges of amendments; entries run together; odd names, line endings and encodings; a file cut at every
byte, doubled, linked, and piped from the program's own output; and a full disk. 200,000 motions,
100,000 errors, or 10,000 amendments to one motion each took about a second.

### Bugs

**1. Striking every word of a sentence adopts a resolution that reads `.`**

    quorum: 3
    majority: simple
    arrive: Ann, Bo, Cy, Di, Ed
    motion M1: Bonfires are banned.
    amend A1 to M1: strike "Bonfires are banned"
    vote A1: without objection
    vote M1: without objection

- Right answer: an error for line 5, M1 withheld, and exit code 1. NOTES.md says that "an amendment
  that would strike every word of its parent is reported", and that marks separate words. The
  program does so if the full stop is inside the quotes, or if the motion has none.
- It printed this, with no warning and exit code 0:

      Resolution M1 (line 7: without objection; 5 present)
        .

- An inner amendment does the same, with counted votes too. On `Buy a mower.`, with A1
  `replace "a mower." with "two rakes."` and A2 to A1 `strike "two rakes"`, all carried, it printed
  `Buy.` and reported nothing.

**2. An amendment can cut "a.m." in two.** This one is minor. Use the minutes above, with:

    motion M1: The gate opens at 9 a.m.
    amend A1 to M1: insert "on Sundays" before "."

- Right answer: an error that `"."` isn't in M1. NOTES.md lists "a.m." as one word, and README.md
  says that an amendment's words match whole words.
- It printed `The gate opens at 9 a.m on Sundays.`, with exit code 0.
- Likewise, on `The gate opens at 9 a.m. on Sundays.`, `insert "sharp" after "9 a.m"` printed
  `9 a.m sharp. on Sundays.`, and `insert "and holidays" before "."` was refused as ambiguous.

### For the owner to decide

These aren't counted as bugs, and most are in README.md or NOTES.md, but each could hurt a user.
Each was seen, with exit code 0 and no warning unless it says otherwise.

1. **An unopposed amendment can be defeated, and the old wording adopted.** This is the open question
   in NOTES.md. With a roll of 9, `majority: more than 1/2 of all members` and 4 present, replacing
   `£500` with `£50` passes without objection. A fifth member arrives, the motion passes, and the
   resolution says `Pay £500.` The only sign is a warning on standard error, which a saved copy
   lacks. Putting such a question again, once more have arrived, is an error.
2. **An entry can become wording.** `motion M1: Go. leave: Ann, Bo, Cy` is adopted with those three
   counted toward the quorum. So is a motion with `| Leave: Ann, Bo, Cy` below it. One with
   `| withdraw M1` below it, and then a vote, is adopted as `Go. withdraw M1`. `Go.# note` publishes
   the note.
3. **Without a roll, two people can make a quorum of 3,** as with `arrive: Ann Lee, Chair, Bo`,
   `arrive: Ann, Bo, 7:45` or `arrive: Ann (chair), Bo, Ann`.
4. **A second use of a word can go unseen,** so that an amendment isn't called ambiguous. In
   `Open 9:30-10:30 and close 10:30.`, replacing `"10:30"` changes just the last one. With an en dash
   in the range, it's refused. `£5-£10` and `1,2,3` hide their numbers too, and "non-member" doesn't
   match the same word with a non-breaking hyphen.
5. **A number that's grouped by a no-break space can be cut.** In `Pay 1 500 €.`, replacing `"500"`
   with `"600"` gives `1 600`, where `1,500` would be refused.
6. **A later error leaves an earlier resolution standing.** If Cy makes the quorum and "arrives"
   again after the vote, a departure may be missing above the vote. That's an error, with exit code
   1, but the resolution is printed. So it is with a second, higher quorum after a stray `|`.
7. **Minutes that are cut short between entries look complete.** If no motion is open at the cut,
   nothing is reported.
8. **`vote M1: all for` and `vote M1: nobody against` aren't offered `without objection`.** They get
   the error about digits, though the ticket asks for the offer on any vote that's neither a count
   nor those words.

### What README.md calls proved

Each of these slips was made in a scratch copy, and `stet prove` still passed. README.md now says
that these things are only tested.
- Printing `5 for, 0 against` in place of `5 present`, in the heading of a vote without objection.
- Showing every vote with 99 present.
- No longer matching `’` with `'`.
- Refusing every file, with an error about its quorum.

## 2027-01-06, a second review, of 53a5a74

Three more bugs. The code is as it was in the review above, so that review's two still stand.

**Tried,** where that review didn't look: about 25,000 copies of two meetings, each with one slip of
a character or a line, to see if a wrong resolution is printed beside an error. Striking each run of
words and marks from ten heavily punctuated sentences, to see how the rest is joined. Traces and
warnings for amendments that lapse, numbers as labels, names in other cases and scripts, line
separators inside comments, counts and fractions of up to 41 digits, odd command lines and file
names, and closed streams. Nothing panicked. 50,000 open amendments or motions, 5,000 recusals from
one motion, and a target of 10,000 repeated words each took under a second.

### Bugs

**1. A lost line break hides a departure, and a resolution without a quorum is printed.** Line 5 is
what's left when the break before `leave: Cy` is deleted.

    quorum: 3
    majority: simple
    arrive: Ann, Bo, Cy
    motion M1: Buy a mower.
    vote M1: 3 for, 0 againstleave: Cy
    motion M2: Sell the shed.
    vote M2: 2 for, 0 against

- Right answer: an error for line 5, with M1 and M2 both withheld. README.md says that a departure
  that's "run into another malformed entry" withholds all that are voted on later, and rule 6 of
  NOTES.md forbids printing what a malformed line could have changed. The program does so if there's
  a space before `leave`. With the break put back, it rejects the vote on M2, as 2 are present.
- It reported line 5 and gave exit code 1, but printed M2 as sound:

      Resolution M2 (line 7: 2 for, 0 against; 3 present)
        Sell the shed.

      INCOMPLETE: the minutes have 1 error. Withheld: M1.

- It does the same with `against,leave: Cy`, `without objectionleave: Cy`, `withdraw M1leave: Cy`
  and `amend A1 to M1: strike "a"leave: Cy`.

**2. An amendment joins two words that it didn't name.**

    quorum: 3
    majority: simple
    arrive: Ann, Bo, Cy
    motion M1: Rule 4(a)(i) is repealed.
    amend A1 to M1: strike "(i)"
    vote A1: 3 for, 0 against
    vote M1: 3 for, 0 against

- Right answer: `Rule 4(a) is repealed.` By rule 3 of NOTES.md, an amendment changes only the words
  that it names. NOTES.md allows an extra space beside some marks, but never a lost one.
- It printed `Rule 4(a)is repealed.`, with no warning and exit code 0. The trace doesn't show the
  loss: `Rule 4(a)[-(i)-] is repealed.`
- Likewise, `strike ",(b)"` on `Rules 4(a),(b) are repealed.` printed `Rules 4(a)are repealed.`, and
  `strike "/tenants'"` on `Raise the members'/tenants' dues.` printed `Raise the members'dues.`

**3. Spacing does tell two names apart.** This one is minor, and the fault may be in the notes.

    quorum: 3
    majority: simple
    arrive: J.R. Lee, Bo
    arrive: J. R. Lee
    motion M1: Sell the shed.
    vote M1: 2 for, 0 against

- Right answer: an error for line 4, as Lee is already in the room, and M1 withheld. NOTES.md says
  that "names are compared without regard to case or spacing".
- It adopted M1 with `3 present`, no warning and exit code 0. `山田 太郎` and `山田太郎` are two
  members as well.
- With `J.R. Lee` on a roll, `J. R. Lee` is refused as not on it, and later motions are withheld.

### For the owner to decide

These add to the list above. Each was seen, with exit code 0 and no warning unless it says otherwise.

1. **A count that's too high leaves later votes trusted,** though it may mean that an arrival was
   left out. With 3 recorded in the room and `more than 1/2 of members present`, `4 for, 1 against`
   on M1 is an error. `2 for, 1 against` on M2 is then printed as adopted, and with 5 there it lost.
2. **A possessive can be cut from its other side.** On `Raise the members' dues.`,
   `insert "own" before "' dues"` gives `Raise the members own' dues.` README.md says that a
   possessive can't be cut in two, but its rule covers only words that end in `s`.
3. **Curly quotes still hide words and make members,** since only `’` is matched with a straight
   mark. In `Put “Closed” on the gate and "Closed" on the shed.`, a replacement that names
   `"\"Closed\""` changes just the second. Without a roll, `O‘Neill` and `O'Neill` are two members.
4. **With numbers as labels, a missing colon withholds other motions.** `vote 2 2 for, 1 against`
   withholds the earlier resolution 1. `motion 2 Buy 1 rake and 3 hoes.` withholds 1, and the later
   motion 3 too. The error is reported and the exit code is 1, so nothing is lost in silence.
5. **`Ann Lee, jr.` and `Ann Lee, JR` are two members each,** though `Ann Lee, Jr.` is refused.
6. **A doubled bar hides a departure.** `|| leave: Cy` below a motion becomes its wording, and Cy
   still counts toward the quorum.
