# minutes

This command is for the clerk of a council or a club. You write a meeting's minutes in a plain-text
markup, and it prints the resolutions that were adopted, in their final wording. It applies
amendments in the order that they were decided, and rejects any vote that lacked a quorum. If a line
is malformed or an amendment is ambiguous, it reports the line and doesn't guess.

## Running it

The file examples/allotments.txt records a short meeting:

    # Riverside Allotment Society, 4 March 2027
    quorum: 4
    majority: simple

    arrive: Ann Lee, Bo Okafor, Cy Marsh, Di Novak, Ed Ruiz

    motion M1: The society shall buy a mower
      | for at most £300.
      amend A1 to M1: replace "a mower" with "two mowers"
        amend A2 to A1: insert "electric" after "two"
        vote A2: 4 for, 1 against
      vote A1: 3 for, 1 against, 1 abstaining
      amend A3 to M1: strike "for at most £300"
      withdraw A3
    vote M1: 4 for, 1 against

    leave: Di Novak, Ed Ruiz
    motion M2: Bonfires are banned.
    vote M2: 3 for, 0 against
    arrive: Ed Ruiz
    vote M2: 2 for, 2 against

From the top of this project, build the command and run it on that file:

    stet release -o out/minutes
    out/minutes examples/allotments.txt

It prints a warning on standard error, and one resolution:

    examples/allotments.txt:19: warning: the vote on M2 is rejected: 3 present, and the quorum is 4
    Resolution M1 (line 15: 4 for, 1 against; 5 present)
      The society shall buy two electric mowers for at most £300.

M2 isn't printed, because its first vote had no quorum and its second was a tie.

To see how each motion changed, run `out/minutes --trace examples/allotments.txt`. The trace comes
before the resolutions. It has a line for each step, and marks what was `[-struck-]` and
`{+inserted+}`, as in these three:

    line 11  A1 changed: two {+electric+} mowers
    line 12  A1 carried (3 for, 1 against, 1 abstaining; 5 present)
    line 12  M1 changed: The society shall buy [-a mower-] {+two electric mowers+} for at most £300.

To read standard input, give `-` in place of the file's name.

The exit code is 0 if there are no errors (warnings are allowed), 1 for errors in the minutes, 2 for
a bad command line or a file that can't be read, and 3 if the output couldn't be written. Some slips
get no error, so read [the limits](#limits) before you rely on the result.

## The markup

A file is UTF-8, with one entry on each line, in the order that things happened. Indentation and
blank lines mean nothing. A line that begins with `#` is a comment, and one that begins with `|`
continues the line directly above it. Keywords are in lower case.

| Entry | Meaning |
|-|-|
| `quorum: 4` | The fewest members who must be in the room for a vote to count. State it once. |
| `majority: simple` | What a vote needs. State it once. |
| `members: Ann, Bo` | The roll, which lists every member. It's optional. State it once, above the first arrival. |
| `arrive: Ann, Bo` | These members come in. The room starts empty. Each comma separates two members, so write `Ann (chair)` and never `Ann, chair`. |
| `leave: Bo` | These members go out. |
| `motion M1: WORDING` | A motion. Its label is any one word that the file hasn't used as a label. |
| `amend A1 to M1: CHANGE` | An amendment to an open motion, or to an open amendment at any depth. |
| `vote A1: 3 for, 1 against, 1 abstaining` | A vote. `abstaining` may be left out. |
| `vote A1: without objection` | A vote with no count, in which everyone taking part agreed. |
| `withdraw A1` | The motion or amendment is dropped. |
| `recuse M1: Ann, Bo` | These members take no part in later votes on an open motion, or on its amendments. It needs a roll. |
| `threshold M1: two-thirds` | An open motion's own majority, higher or lower than the file's. State it once for a motion. |

A majority is `more than N/D` or `at least N/D`, and then `of votes cast` (for and against),
`of members present` or, with a roll, `of all members`. `simple` is more than 1/2 of votes cast,
`two-thirds` is at least 2/3 of them, and `unanimous` is all of them. A quorum may be a share
`of all members` too, and is then the smallest whole number that meets it.

A vote without a quorum leaves its motion or amendment open, to be put again when enough are in the
room. One that has been decided or withdrawn can't be reopened, so move it again under a new label.

An amendment makes one of these changes to its parent, which is the motion or amendment that it names:

| CHANGE | What an amendment to it rewrites |
|-|-|
| `insert "new" before "old"`, or `after "old"`, `at start` or `at end` | `new` |
| `strike "old"` | `old`, the words to be struck |
| `replace "old" with "new"` | `new` |

The `old` words have to appear exactly once in the parent, as it reads when the amendment is decided.
They match whole words, in the same case, so `"500"` isn't in `$1,500`. If they're ambiguous, quote
more, as in `replace "the shed" with "shed"`. Inside quotes, write `\"` for `"` and `\\` for `\`.

## The roll, recusals and thresholds

This is examples/bylaws.txt:

    # Riverside Allotment Society, 1 April 2027
    members: Ann Lee (chair), Bo Okafor, Cy Marsh,
      | Di Novak, Ed Ruiz, Flo Adeyemi
    quorum: more than 1/2 of all members
    majority: simple

    arrive: Ann Lee, Bo Okafor, Cy Marsh, Di Novak, Ed Ruiz (7:45)
    # Guest: Gil Shaw, from the council

    motion M1: Pay Ed Ruiz £200 for the fence.
    recuse M1: Ed Ruiz
    vote M1: 3 for, 1 against

    motion M2: Bylaw 4 is repealed.
    threshold M2: at least 2/3 of all members
    vote M2: 3 for, 2 against

The quorum comes to 4. M2 needs 4 of the 6 members and is defeated, so there's one resolution:

    Resolution M1 (line 12: 3 for, 1 against; 4 present, not counting 1 recused)
      Pay Ed Ruiz £200 for the fence.

With a roll, only those on it can arrive or leave, so guests go in a comment. Anything in round
brackets is ignored when names are compared.

A recused member doesn't count toward the quorum, toward `members present` or toward the most that a
count may add up to, but still counts among `all members` and for other motions. They needn't be in
the room, and leaving doesn't end a recusal. In `4 present, not counting 1 recused`, both numbers
are of people in the room.

A threshold holds for later votes on the motion itself. Its amendments go by the file's majority,
and the quorum is unchanged. The trace shows both kinds of entry:

    line 11  M1 recused: Ed Ruiz
    line 15  M2 needs: at least 2/3 of all members

## Business that passes without objection

If the chair asks for objections and there are none, write that in place of a count, for a motion or
for an amendment at any depth:

    motion M1: The minutes of 1 December are approved.
    vote M1: without objection

Headings and traces show the two words where the count would be:

    Resolution M1 (line 7: without objection; 5 present)
      line 7  M1 carried (without objection; 5 present)

They're in lower case, and stand alone. `without objection, 1 abstaining`, `no objection` and
`carried` are malformed votes.

Such a vote still needs a quorum. It has the support of all who are present and not recused, which
meets any share of the votes cast or of members present. But those who are absent or recused haven't
agreed, so **it can fall short of a share `of all members`.** The question is then defeated, with a
warning.

## Errors

Each error is reported with its line, and reading goes on. A motion that an error could have changed
is *withheld*: it isn't printed, and the output ends with a line that begins `INCOMPLETE`.

| Error | What's withheld |
|-|-|
| A carried amendment's words are missing or ambiguous, or would cut a possessive, an abbreviation or a number; it strikes every word; or a count is more than those present | That motion |
| A motion, amendment, vote or withdrawal is malformed, or its label is unknown, reused or closed | The motions that it names, and all that are open at that line |
| A recusal or threshold is malformed, doesn't name an open motion or needs a roll that isn't there; it recuses someone who isn't on the roll or is already recused; or it's a motion's second threshold | The same |
| An arrival or departure is malformed, impossible (as for a name that isn't on the roll) or run into another malformed entry, or a line can't be recognized | The same, and all that are voted on later |
| The quorum or the majority is missing, malformed or stated twice, or is a share of all members with no roll | Everything |
| The roll is malformed, late or a second one, or lists a member twice | Everything |

Votes that come after an error in attendance aren't judged, and nor are lines about a motion or an
amendment that couldn't be read. So mending one error may uncover another.

## Fine points

### Comments and entries that are out of place

A comment needs a line of its own. So a motion is malformed if it has a `#` that isn't followed by a
digit, and that follows a space or begins the wording or a continued line. That refuses
`the # of plots` too. `#4`, `C#` and `"#SaveOurShed"` are wording, and so is any `#` inside an
amendment's quotes.

A `|` line is an error if it begins with the whole head of an entry, colon included, as `| leave: Bo`
and `| vote M1: ...` do, even inside an amendment's quotes. It counts as a line that can't be
recognized, and the entry above is read without it. Remove the bar, or break the line elsewhere.

A malformed entry with `arrive` or `leave` before a colon is an error in attendance, whatever is
joined to the front of that word, as in `0 againstleave: Cy`. So is one whose last word is `arrive`
or `leave`. In a sound motion or amendment, such words are wording, as in `annual leave: 20 days`.

### Apostrophes and names

`'` and `’` match each other in an amendment's `old` words and in names, and each word is printed as
it was typed. Names are compared without regard to case or spacing, so `J. R. Lee` and `j.r.lee` are
one member. Labels are compared exactly.

### Possessives, abbreviations and numbers

An amendment of any kind doesn't fit if its `old` words would cut one of these:
- They can't end in `s` or `S` if an apostrophe is joined to their end. Quote the apostrophe too, as
  in `replace "members'" with "committee's"`. That goes for the closing quote of `'The Barns'` too.
- They can't begin or end just before the last full stop of two or more single letters that each
  have one, as in `a.m.`, `9a.m.` and `non-U.S.` Quote the whole, as in
  `insert "sharp" after "9 a.m."`.
- They can't begin or end at a no-break space (U+00A0 or U+202F) that stands alone between two
  digits. A plain space matches a no-break one, and is printed for it.

Such a place still counts toward making the words ambiguous.

### What a strike leaves

At any depth, a strike doesn't fit if it takes the whole of its parent, or if its parent has a letter
or a digit and would be left with none. Words can still be replaced with a mark, and wording that's
only marks can still be amended.

A space or a mark always parts the words that remain. A space after the struck words stays if they
directly follow a closing bracket, a possessive's apostrophe or one of `. , ; : ! ?`. A space before
them stays if an opening bracket directly follows them. So in `Rule 4(a)(i) is`, striking `"(i)"`
gives `Rule 4(a) is`, and striking `"4"` gives `Rule (a)(i) is`. Any other mark that was joined to the
struck words closes up, as when `"old"` is struck from `rakes/old hoes`.

## Limits

The program can't see every slip. Unless it says otherwise below, these get no error or warning.

**An amendment can spoil the wording.**
- A possessive can be cut from its other side. In `the members' dues`, `insert "own" before "' dues"`
  gives `the members own' dues`.
- `etc.`, `Ph.D.` and `J. R.` can be parted from their last full stop, and a number that's grouped by
  plain spaces can be cut.
- A strike closes up beside a quote or a symbol. Striking `"(twice)"` from `“yes”(twice) today` gives
  `“yes”today`, and striking `"(new)"` from `C++(new) code` gives `C++code`.
- A straight quote, a dash, a slash or the like at the edge of an amendment's words gets a space
  between it and the text that it joins, as in `and /or`. Replacing `"members'"` in
  `members'/tenants'` leaves a space before the slash in the same way. To avoid that, replace the word
  beside the mark too.

**A second use of a word can go unseen,** so that an amendment isn't called ambiguous.
- `9:30-10:30` is one word, so `"10:30"` isn't found inside it. The same goes for `£5-£10` and `1,2,3`.
- Curly double quotes don't match plain ones, and non-breaking hyphens don't match plain ones.

**An entry or a comment can be read as part of a motion's wording.**
- A departure is wording in `motion M1: Go. leave: Cy`, and in `| Leave: Cy` or `|| leave: Cy` below a
  motion. Cy then still counts toward the quorum.
- `| withdraw A1` is wording, since it has no colon.
- A note with no space before it, as in `Go.# note`, is printed as wording.

**The number present can be wrong.**
- Without a roll, whatever looks like a name is counted. `arrive: Ann Lee, Chair` and
  `arrive: Lee, Ann` are two members each, and so is one who arrives twice under two spellings.
- The roll itself is taken on trust, so check it. `members: Ann Lee, Chair` lists two members, and one
  too many or too few changes every share of all members.
- A count that's too high is an error, but it leaves later votes trusted, though it may mean that an
  arrival was left out.
- An impossible arrival or departure is an error, but it leaves earlier votes trusted.

**Minutes that are cut short between entries can look complete.** If no motion is open where they
stop, nothing is reported.

## What's proved and what's tested

A rule that's proved holds for every input, and one that's tested holds for the inputs that were
tried. `stet prove --thorough` checks the proofs, and `stet test --thorough --scripts` runs the tests.

The proofs start from the entries that were read from the file, and end at standard output. They
don't rule out a crash. The rules below share three gaps, which are only tested:
- **Reading.** The proofs take it on trust that each line was read rightly, that each name is one
  member, which names are the same member's, and how the text was split into words. They count a
  mark of punctuation as a word.
- **Order.** Most rules say what one entry does. It isn't proved that every entry takes effect, in
  the order of the file.
- **False alarms.** It isn't proved that sound minutes get no error, or that an error withholds no
  more than the table above says.

These rules about **votes** are proved:
- Every resolution, and every amendment adopted in it, has a vote in the minutes that meets the
  quorum and the majority. Once a motion has a threshold, it needs that in place of the majority.
- Without a roll, that vote is judged by the arrivals above it, less the departures. With one, it's
  judged by the members who are on the roll, in the room and not recused from that motion, each once.
- A vote on an open motion or amendment is rejected exactly when fewer than the quorum are present.
  It's carried exactly when it has the quorum and the majority that it needs. But it isn't judged at
  all if it counts more than are present, or an error has put its label or the attendance in doubt.
- Nothing passes that nobody voted for.
- A vote without objection is judged as if all who are present were in favor. With a quorum it's
  carried, unless they're too few for a share of all members that it needs.
- Each vote keeps the count that its line gives, or none if the line says `without objection`. A
  resolution's heading then has those two words. The numbers that headings and traces print,
  including the number present, are only tested.
- A vote that's taken with too few present changes no wording, and closes no question.
- A question that's lost or withdrawn is closed, with no wording changed and nothing adopted. One
  that's carried adopts no other. The open amendments below a closed question lapse, and no others.
- A closed question is never reworded, reopened or decided again.

These rules about **the roll, recusals and thresholds** are proved:
- A roll is used only if it's the only one, is above every arrival and lists each member once. Then
  nobody else is ever in the room.
- A quorum that's a share of all members is the smallest whole number that meets it.
- A recusal or a threshold that was read is accepted exactly when it has none of the faults in the
  table above, and no earlier error has put its label in doubt.
- One that's accepted changes no earlier vote, no wording, nobody's place in the room, and nothing
  about any other motion.

These rules about **amendments** are proved:
- An amendment is recorded with the parent, the action and the words that its entry gives, under a
  label that hasn't been used. Moving it changes no wording and adopts nothing.
- A change is made exactly when the words that it names appear once, unless they end inside a
  possessive, they begin or end inside an abbreviation or a number, or it strikes everything, or all
  that has a letter or a digit. Which places are inside those, and what's a letter or a digit, is
  only tested.
- All other words stay as they were, except for the spacing of the two beside a strike.
- A strike leaves a letter or a digit if there was one. Between the words that remain, it keeps a
  space that was on both sides, or that the rules above say stays. Which marks those rules cover,
  the other joins, and strikes at the edge of a wording are only tested.
- Swapping a word for one that matches it never changes where an amendment lands, or whether it
  fits. That `'` matches `’`, and that words must otherwise be the same, is only tested.
- A carried amendment rewrites its parent as it stands at that vote, and no other wording. If it
  doesn't fit, no wording changes, the motion is withheld, and there's an error for its line.

These rules about **errors** are proved:
- Every entry that was found to be malformed gets an error for its line.
- An entry that's refused changes no wording and decides nothing. It withholds every motion that's
  open or that it names. After an error in attendance, each motion that's voted on is withheld.
  Which labels an entry names, and whether it could be about attendance, is only tested.
- No well-formed motion goes missing, unless an error withholds everything. That a withheld one is
  named in the notice is only tested.
- A withheld motion stays withheld, and none is withheld unless there's an error.

These rules about **the output** are proved:
- The resolutions are exactly the motions that were adopted and not withheld, once each, with their
  labels and final wording, in the order of the lines that they show.
- Standard output gets those for the file that was named, after the traces if they're asked for. It
  ends with an `INCOMPLETE` notice exactly when there's an error. Otherwise it has nothing more,
  unless to say that none were adopted.
- Once the file is read, the exit code is 0 only if it has no errors and the report was written.

The rest of error recovery is **only tested,** and so are the line number in a resolution's heading,
the traces, the messages, the rest of the `INCOMPLETE` notice, and the other exit codes. These are
the main tests:
- Worked cases for each rule are run through the command (src/cases/).
- Made-up meetings are run through the command, and its traces, report, messages and exit code are
  compared with an independent model (src/made_up/). They vary the quorum and the majority, and
  have rolls, recusals, thresholds, abstentions, votes without objection, punctuation, both kinds of
  apostrophe, possessives, abbreviations, grouped numbers, respaced names, comments and continued
  lines.
- With one entry garbled, such a meeting has to report that line, print no wrong resolution, and
  keep those that were adopted above it, unless the entry was a rule or the roll. Nor may it print a
  wrong one when two entries are run together, with or without a space, unless the second becomes
  part of a wording or a name. Each kind of head is tried after a stray `|`, below each kind of entry.
  The tests of garbled meetings and damaged files are in src/recovery.tests.
- Lists of names that are typed in many ways have to give the true head count or an error. Every mark
  in Unicode is tried against a word, and every invisible character inside one.
- Scripts run the built program on 50,000 motions, on amendments nested 100,000 deep, on a roll of
  50,000, and on a full disk.

A few things are **checked at run time,** and the program stops if one fails. It checks the indexes
and arithmetic that aren't proved safe, that an adopted motion has a vote to show in its heading,
and that a share of all members is only worked out when there's a roll.
