#!/bin/sh
# Runs the built program, $PROGRAM, on large overlays of several shapes that come late in `allow`.
# Each run takes under a second, and minutes if an overlay is applied line by line in every
# combination. It runs in an empty folder.
set -eu

# A board has 6,000 devices that are off. It allows 16 small overlays, whose lines are $1, and then
# `one` and `two`. Each of those has the lines $2, then $3 for 3,000 devices, and then $4. A #
# stands for a device's number, and `two` begins at device $5. There should be $6 conflicts.
expect_prompt() {
  awk -v small="$1" -v first="$2" -v each="$3" -v last="$4" -v second="$5" '
    function show(text, number,    pieces, count, at, line) {
      count = split(text, pieces, "#")
      line = pieces[1]
      for (at = 2; at <= count; at++) line = line number pieces[at]
      print line
    }

    function large(name, from,    i) {
      print "overlay " name "\n" first
      for (i = from; i < from + 3000; i++) show(each, i)
      print last
    }

    BEGIN {
      print "board x\nnode /bus\nuses irq\nnode /spare"
      for (i = 0; i < 6000; i++) show("node /bus/d@#\nuses gpio#\nstatus = disabled", i)
      for (i = 0; i < 6000; i += 375) show("allow o#", i)
      print "allow one two"
      for (i = 0; i < 6000; i += 375) show("overlay o#\n" small, i)
      large("one", 0)
      large("two", second)
    }' > in
  timeout 20 "$PROGRAM" in > /dev/null 2> err || test $? = 1 ||
    { echo "$1 | $3 | $4: no end"; exit 1; }
  test "$(cat err)" = "overlay-check: 262,144 combinations, $6 conflicts" ||
    { echo "$1 | $3 | $4: $(tail -n 3 err)"; exit 1; }
}

bus_on='patch /bus\nstatus = okay'
switch_on='patch /bus/d@#\nstatus = okay'

# The small overlays keep away, all change the bus as the large ones do, or each change a device.
for small in 'add /extra#' "$bus_on\nadd /bus/e@x#" 'patch /bus/d@#\nclock = 1'; do
  for each in "$switch_on" 'patch /bus/d@#\nunset status' \
      'add /bus/n@y#\nuses dma#' 'add /bus/d@#/port'; do
    expect_prompt "$small" "$bus_on" "$each" '' 3000 0
  done
done

# The large overlays change the same devices, delete a node, or conflict at their last line.
expect_prompt 'add /extra#' '' "$switch_on" '' 0 0
expect_prompt 'add /extra#' 'delete /spare' "$switch_on" 'delete /spare' 3000 0
expect_prompt 'add /extra#' '' "$switch_on" 'patch /nope' 3000 196,608
expect_prompt 'add /extra#' '' "$switch_on" 'uses irq' 3000 196,608
