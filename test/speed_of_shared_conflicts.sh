#!/bin/sh
# A conflict that a million combinations share is found once. Each run takes a few seconds, and far
# longer if the overlay that conflicts is applied again and again.
. "$(dirname "$0")/helpers.sh"

# The first overlay adds 100,000 nodes, and conflicts at its last line.
for last in 'uses gpio0' 'patch /nope'; do
  awk -v last="$last" 'BEGIN {
    print "board x\nallow big\nnode /bus\nuses gpio0"
    for (o = 0; o < 20; o++) print "allow o" o
    for (o = 0; o < 20; o++) print "overlay o" o "\nadd /extra" o
    print "overlay big"
    for (i = 0; i < 100000; i++) print "add /bus/d" i "\nstatus = okay"
    print last
  }' | expect_prompt "ending with $last" '2,097,152 combinations, 1,048,576 conflicts'
done
