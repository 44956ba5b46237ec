#!/bin/sh
# Overlays that unset 100,000 properties stay quick. Each run takes a second or two, and far longer
# if a deletion goes through what was unset.
. "$(dirname "$0")/helpers.sh"

# `strip` switches 100,000 devices on. After it come any of 14 small overlays, and then `cut`, which
# deletes the devices. It has to name `strip` in `needs` to free their addresses, if they have any.
devices() {
  awk -v name="$1" -v needs="$2" 'BEGIN {
    print "board x\nallow strip\nnode /bus"
    for (i = 0; i < 100000; i++) print "node /bus/" name i "\nstatus = disabled\ndma = 1"
    for (i = 0; i < 14; i++) print "allow s" i
    print "allow cut\noverlay strip"
    for (i = 0; i < 100000; i++) print "patch /bus/" name i "\nunset status dma"
    for (i = 0; i < 14; i++) print "overlay s" i "\nneeds strip\npatch /\nunset key" i
    print "overlay cut\n" needs "\ndelete /bus\nadd /bus\nadd /bus/" name "7\ndma = 2"
  }'
}

devices n '' | expect_prompt 'what was unset, deleted' '32,770 combinations, 0 conflicts'
devices n@ '' | expect_prompt 'what was taken, deleted' '32,770 combinations, 16,384 conflicts'
devices n@ 'needs strip' | expect_prompt 'deleted on purpose' '32,769 combinations, 0 conflicts'

# One line unsets all of a node's 100,000 properties.
awk 'BEGIN {
  print "board x\nallow strip late\nnode /a"
  for (i = 0; i < 100000; i++) print "p" i " = 1"
  printf "overlay strip\npatch /a\nunset"
  for (i = 0; i < 100000; i++) printf " p%d", i
  print "\noverlay late\npatch /a\np99999 = 2"
}' | expect_prompt 'one long line' '4 combinations, 1 conflict' out
grep -qxF 'x + strip + late: conflict at /a:p99999: strip unset it, but late sets 2' out
