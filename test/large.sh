#!/bin/sh
# Runs the built program on minutes that are far longer, deeper and wordier than any real ones.
set -e

opening() { printf 'quorum: 2\nmajority: simple\narrive: Ann, Bo\n'; }

# Many motions, each amended.
{
  opening
  awk 'BEGIN { for (i = 1; i <= 50000; i++) {
    print "motion M" i ": Buy a shed."
    print "amend A" i " to M" i ": replace \"a shed\" with \"barn " i "\""
    print "vote A" i ": 2 for, 0 against"
    print "vote M" i ": 2 for, 0 against"
  } }'
} > long.txt
"$PROGRAM" --trace long.txt > out
test "$(grep -c '^Resolution' out)" = 50000
test "$(tail -n 1 out)" = '  Buy barn 50000.'

# Amendments nested 100,000 deep. The innermost word has to rise through all of them.
nested() {
  opening
  echo 'motion A0: Buy w0.'
  awk 'BEGIN { for (i = 1; i <= 100000; i++)
    print "amend A" i " to A" i - 1 ": replace \"w" i - 1 "\" with \"w" i "\"" }'
}
{ nested; awk 'BEGIN { for (i = 100000; i >= 0; i--) print "vote A" i ": 2 for, 0 against" }'; } |
  "$PROGRAM" - > out
test "$(tail -n 1 out)" = '  Buy w100000.'

# The same, with each one carried without objection.
{ nested; awk 'BEGIN { for (i = 100000; i >= 0; i--) print "vote A" i ": without objection" }'; } |
  "$PROGRAM" --trace - > out
test "$(grep -c ' carried (without objection; 2 present)$' out)" = 100001
test "$(tail -n 1 out)" = '  Buy w100000.'

# The same, but they all lapse.
{ nested; echo 'vote A0: 2 for, 0 against'; } | "$PROGRAM" - > out 2> err
test "$(tail -n 1 out)" = '  Buy w0.'
test "$(wc -l < err)" -eq 1

# One motion of 5,000 words, each of which is replaced.
{
  opening
  echo 'motion M:'
  awk 'BEGIN {
    for (i = 1; i <= 5000; i++) print "| old" i
    for (i = 1; i <= 5000; i++) {
      print "amend A" i " to M: replace \"old" i "\" with \"new" i "\""
      print "vote A" i ": 2 for, 0 against"
    }
  }'
  echo 'vote M: 2 for, 0 against'
} | "$PROGRAM" --trace - > out
test "$(tail -n 1 out)" = "$(awk 'BEGIN { printf " "; for (i = 1; i <= 5000; i++) printf " new" i }')"

# An error after every motion, each reported once.
{
  opening
  awk 'BEGIN { for (i = 1; i <= 50000; i++) print "motion M" i ": Go.\nvote M" i ": lots" }'
} > errors.txt
status=0
"$PROGRAM" errors.txt > out 2> err || status=$?
test "$status" = 1
test "$(grep -c ': error: ' err)" = 50000

# A roll of 50,000, all in the room, each of whom is recused from one motion that needs all the rest.
everyone() { awk -v head="$1" 'BEGIN { print head; for (i = 1; i <= 50000; i++) print "| P" i "," }'; }
{
  printf 'quorum: more than 1/2 of all members\nmajority: simple\n'
  everyone members:
  everyone arrive:
  awk 'BEGIN { for (i = 1; i <= 50000; i++) {
    print "motion M" i ": Go."
    print "recuse M" i ": p" i " (an interest)"
    print "threshold M" i ": at least 49999/50000 of all members"
    print "vote M" i ": " 49998 + i % 2 " for, 0 against"
  } }'
} | "$PROGRAM" - > out
test "$(grep -c '^Resolution.*49999 for.*; 49999 present, not counting 1 recused)$' out)" = 25000
test "$(grep -c '^Resolution' out)" = 25000
