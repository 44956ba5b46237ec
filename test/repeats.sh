#!/bin/sh
# Runs the built program, $PROGRAM, on two million combinations with large overlays. Each takes a
# few seconds, and far longer if the same work is done again and again. It runs in an empty folder.
set -eu

# Checks the file that it reads, and expects this count in good time.
expect_prompt() {
  cat > in
  timeout 30 "$PROGRAM" in > /dev/null 2> err || test $? = 1 || { echo "$1: no end"; exit 1; }
  test "$(cat err)" = "overlay-check: $2" || { echo "$1: expected $2: $(tail -n 3 err)"; exit 1; }
}

# The first overlay adds 100,000 nodes, and conflicts at its last line.
for last in 'uses gpio0' 'patch /nope'; do
  awk -v last="$last" 'BEGIN {
    print "board x\nallow big\nnode /bus\nuses gpio0"
    for (o = 0; o < 20; o++) print "allow o" o
    for (o = 0; o < 20; o++) print "overlay o" o "\nadd /extra" o
    print "overlay big"
    for (i = 0; i < 100000; i++) print "add /bus/d" i "\nstatus = okay"
    print last
  }' | expect_prompt "ending with $last" '2,097,152 combinations, 1,048,576 conflicts'
done

# Of 21 overlays, the last two each switch 300 of a board's 600 devices on, one by one.
awk 'BEGIN {
  print "board x\nnode /bus"
  for (i = 0; i < 600; i++) print "node /bus/d@" i "\nuses gpio" i "\nstatus = disabled"
  for (o = 0; o < 21; o++) print "allow o" o
  for (o = 0; o < 21; o++) {
    print "overlay o" o
    if (o < 19) print "add /extra" o
    else for (i = 0; i < 300; i++) print "patch /bus/d@" (o % 2 * 300 + i) "\nunset status"
  }
}' | expect_prompt 'two large overlays, late in `allow`' '2,097,152 combinations, 0 conflicts'
