#!/bin/sh
# Overlays with 100,000 changes stay quick. Each run takes a second or two, and far longer if a
# change goes through those before it.
. "$(dirname "$0")/helpers.sh"

# An overlay replaces each of a board's 100,000 nodes.
awk 'BEGIN {
  print "board x\nallow swap"
  for (i = 0; i < 100000; i++) print "node /n" i
  print "overlay swap"
  for (i = 0; i < 100000; i++) print "delete /n" i "\nadd /n" i
}' | expect_prompt 'each node replaced' '2 combinations, 0 conflicts'

# Any two kinds of change, made to each of a board's 100,000 nodes. Whether they come in turns, one
# kind after the other, or in two overlays, none may slow the rest down.
for first in 'add /n%d/new' 'patch /n%d' 'delete /n%d/old'; do
  for second in 'add /n%d/old' 'patch /n%d' 'delete /n%d/new'; do
    for layout in turns runs overlays; do
      awk -v first="$first\n" -v second="$second\n" -v layout="$layout" 'BEGIN {
        print "board x\nallow a b"
        for (i = 0; i < 100000; i++) print "node /n" i "\nnode /n" i "/old"
        print "overlay b\nneeds a"
        if (layout == "overlays") for (i = 0; i < 100000; i++) printf second, i
        print "overlay a"
        for (i = 0; i < 100000; i++) {
          printf first, i
          if (layout == "turns") printf second, i
        }
        if (layout == "runs") for (i = 0; i < 100000; i++) printf second, i
      }' > changes
      awk -v first="$first" -v second="$second" -v layout="$layout" 'BEGIN {
        if (first ~ /new/ || second !~ /new/) exit
        start = "overlay-check: warning: " (layout == "overlays" ? "b" : "a") " deletes /n"
        for (i = 0; i < 100000; i++) print start i "/new, but nothing has that node"
      }' > warnings
      expect_prompt "$first, $second, in $layout" '3 combinations, 0 conflicts' \
        /dev/null warnings < changes
    done
  done
done
