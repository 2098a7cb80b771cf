#!/bin/sh
# A report that couldn't be written mustn't pass for one that was.
set -e

if [ ! -w /dev/full ]; then
  echo 'there is no /dev/full' > "$SKIP_FILE"
  exit 0
fi

status=0
printf 'quorum: 1\nmajority: simple\n' | "$PROGRAM" - > /dev/full 2> err || status=$?
test "$status" = 3
grep -q '^minutes: output was lost' err
