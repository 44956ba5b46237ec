#!/bin/sh
# The built program, $PROGRAM, gives the right verdicts on real threads, and the same on one.
# They're worked out from the overlays' names. This runs in an empty folder.
set -eu

# 18 overlays make 262,144 combinations. o3 and o11 disagree, and o7 may not delete o3's value.
# o15 patches that node, so it conflicts after o7, unless o11 has added the node again.
awk 'BEGIN {
  print "board big\nnode /shared\nnode /soc"
  for (i = 0; i < 2000; i++) print "node /soc/device" i "\nstatus = disabled"
  for (i = 0; i < 18; i++) print "allow o" i
  for (i = 0; i < 18; i++) {
    print "overlay o" i "\npatch /soc/device" i "\nstatus = okay"
    if (i == 3 || i == 11) print "add /shared\nclock = " i
    if (i == 7) print "delete /shared"
    if (i == 15) print "patch /shared\nmode = fast"
  }
}' > wide

code=0
"$PROGRAM" wide > parallel || code=$?
test "$code" = 1
code=0
"$PROGRAM" --jobs 1 wide > alone || code=$?
test "$code" = 1
cmp parallel alone
test "$(wc -l < parallel)" -eq 262144
test "$(cut -d: -f1 parallel | sort -u | wc -l)" -eq 262144
awk '{
  expected = "clean"
  if (/ o3[ :]/ && !/ o7[ :]/ && / o11[ :]/)
    expected = "conflict at /shared:clock: o3 set 3, but o11 sets 11"
  if (/ o7[ :]/ && !/ o11[ :]/ && / o15[ :]/)
    expected = "conflict at /shared:mode: o7 deleted /shared, but o15 needs it"
  if (/ o3[ :]/ && / o7[ :]/)
    expected = "conflict at /shared:clock: o3 set 3, but o7 deletes /shared"
  if (substr($0, index($0, ": ") + 2) != expected) { print "wrong verdict: " $0; exit 1 }
}' parallel
