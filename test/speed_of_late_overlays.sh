#!/bin/sh
# Large overlays of several shapes that come late in `allow` stay quick. Each run takes a few
# seconds at most, and minutes if an overlay is applied line by line in every combination.
. "$(dirname "$0")/helpers.sh"

# Of 21 overlays, the last two each switch 300 of a board's 600 devices on, one by one.
awk 'BEGIN {
  print "board x\nnode /bus"
  for (i = 0; i < 600; i++) print "node /bus/d@" i "\nuses gpio" i "\nstatus = disabled"
  for (o = 0; o < 21; o++) print "allow o" o
  for (o = 0; o < 21; o++) {
    print "overlay o" o
    if (o < 19) print "add /extra" o
    else for (i = 0; i < 300; i++) print "patch /bus/d@" (o % 2 * 300 + i) "\nunset status"
  }
}' | expect_prompt 'two large overlays, late in `allow`' '2,097,152 combinations, 0 conflicts'

seconds=20

# A board has 6,000 devices that are off. It allows 16 small overlays, whose lines are $1, and then
# `one` and `two`. Each of those has the lines $2, then $3 for 3,000 devices, and then $4. A #
# stands for a device's number, and `two` begins at device $5. There should be $6 conflicts.
check_shape() {
  {
    printf 'board x\nnode /bus\nuses irq\nnode /spare\n'
    numbered 'node /bus/d@#\nuses gpio#\nstatus = disabled' 6000
    numbered 'allow o#' 16 0 375
    echo 'allow one two'
    numbered "overlay o#\n$1" 16 0 375
    printf 'overlay one\n%b\n%s\n%b\n' "$2" "$(numbered "$3" 3000)" "$4"
    printf 'overlay two\n%b\n%s\n%b\n' "$2" "$(numbered "$3" 3000 "$5")" "$4"
  } | expect_prompt "$1 | $3 | $4" "262,144 combinations, $6 conflicts"
}

bus_on='patch /bus\nstatus = okay'
switch_on='patch /bus/d@#\nstatus = okay'

# The small overlays keep away, all change the bus as the large ones do, or each change a device.
for small in 'add /extra#' "$bus_on\nadd /bus/e@x#" 'patch /bus/d@#\nclock = 1'; do
  for each in "$switch_on" 'patch /bus/d@#\nunset status' \
      'add /bus/n@y#\nuses dma#' 'add /bus/d@#/port'; do
    check_shape "$small" "$bus_on" "$each" '' 3000 0
  done
done

# The large overlays change the same devices, delete a node, or conflict at their last line.
check_shape 'add /extra#' '' "$switch_on" '' 0 0
check_shape 'add /extra#' 'delete /spare' "$switch_on" 'delete /spare' 3000 0
check_shape 'add /extra#' '' "$switch_on" 'patch /nope' 3000 196,608
check_shape 'add /extra#' '' "$switch_on" 'uses irq' 3000 196,608
