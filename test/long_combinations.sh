#!/bin/sh
# The built program, $PROGRAM, checks combinations of up to 1,000 overlays.
# This runs in an empty folder.
set -eu

# Each of 1,000 overlays needs the one before it, so the combinations are few but long.
awk 'BEGIN {
  print "board deep\nnode /n0"
  for (i = 1; i <= 1000; i++) print "allow o" i
  for (i = 1; i <= 1000; i++) {
    print "overlay o" i "\npatch /n" (i - 1) "\nadd /n" i
    if (i > 1) print "needs o" (i - 1)
  }
}' > deep

"$PROGRAM" deep > out
test "$(grep -c ': clean$' out)" -eq 1001
