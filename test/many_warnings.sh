#!/bin/sh
# The built program, $PROGRAM, prints all of its warnings.
# This runs in an empty folder.
set -eu

# None of 100,000 warnings is dropped, and the count still comes last.
awk 'BEGIN {
  print "board x\nallow typos\noverlay typos"
  for (i = 0; i < 200000; i++) print "delete /n" (i % 100000)
}' > typos
awk 'BEGIN {
  for (i = 0; i < 100000; i++)
    print "overlay-check: warning: typos deletes /n" i ", but nothing has that node"
  print "overlay-check: 2 combinations, 0 conflicts"
}' > expected

"$PROGRAM" typos 2>&1 > out | cmp - expected
