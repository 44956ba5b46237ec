#!/bin/sh
# Large boards whose nodes have addresses and pins stay quick. Each run takes a few seconds, and far
# longer if a combination goes through the board's nodes one by one.
. "$(dirname "$0")/helpers.sh"
seconds=60

# Prints a board with 600 devices. Those on /b are off, and want the pins of those on /a. Each of
# its first $1 overlays adds a device, and then come `one` and `two`, whose lines are $2 and $3.
board() {
  awk -v small="$1" -v one="$2" -v two="$3" 'BEGIN {
    print "board x\nnode /a\nnode /b\nstatus = disabled\nnode /c"
    for (i = 0; i < 300; i++) {
      print "node /a/device@" i "\nuses gpio" i " irq" i
      print "node /b/device@" i "\nuses gpio" i " irq" i
    }
    for (i = 0; i < small; i++) print "allow o" i
    print "allow one two"
    for (i = 0; i < small; i++) print "overlay o" i "\nadd /c/device@" i "\nuses dma" i
    print "overlay one\n" one "\noverlay two\n" two
  }'
}

swap='patch /b\nstatus = okay\npatch /a\nstatus = disabled'

board 19 'add /c/other@7' 'patch /a/device@299\nstatus = disabled' |
  expect_prompt 'a device at a time' '2,097,152 combinations, 524,288 conflicts'

board 19 "$swap" 'delete /b' |
  expect_prompt 'a bus at a time' '2,097,152 combinations, 524,288 conflicts'

board 14 "$swap" 'add /c/late@3\nuses irq299' |
  expect_prompt 'the words of each verdict' '65,536 combinations, 32,768 conflicts' out
awk '{
  expected = "clean"
  if (/ two:/) {
    cause = "the board took irq299 for /a/device@299"
    if (/ one /) cause = "one took irq299 for /b/device@299"
    if (/ o3 /) cause = "o3 took address 3 for /c/device@3"
    expected = "conflict at /c/late@3: " cause ", but two needs it"
  }
  if (substr($0, index($0, ": ") + 2) != expected) { print "wrong verdict: " $0; exit 1 }
}' out

# Each of 100,000 devices is replaced, and then all are switched off and on again, one by one.
awk 'BEGIN {
  print "board x\nallow swap off on"
  for (i = 0; i < 100000; i++) print "node /old@" i "\nuses gpio" i
  print "overlay swap"
  for (i = 0; i < 100000; i++) print "add /new@" i "\nuses gpio" i "\ndelete /old@" i
  print "overlay off\nneeds swap"
  for (i = 0; i < 100000; i++) print "patch /new@" i "\nstatus = disabled"
  print "overlay on\nneeds off"
  for (i = 0; i < 100000; i++) print "delete /new@" i "\nadd /new@" i "\nuses gpio" i
}' | expect_prompt 'each device replaced' '4 combinations, 0 conflicts'

# All 100,000 devices want one address and one pin, and are switched on together.
awk 'BEGIN {
  print "board x\nallow on\nnode /bus\nstatus = disabled"
  for (i = 0; i < 100000; i++) print "node /bus/device" i "@0\nuses gpio0"
  print "overlay on\npatch /bus\nstatus = okay"
}' | expect_prompt 'every device on one pin' '2 combinations, 1 conflict'
