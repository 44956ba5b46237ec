#!/bin/sh
# Hundreds of overlays that exclude each other stay quick. Each run takes a second or two, and far
# longer if listing a combination goes through all that an overlay excludes.
. "$(dirname "$0")/helpers.sh"

# A board takes any of 10 overlays, and at most one of 500 panels. The panels come first, last or
# in between, and each excludes all the others, those before it or those after it.
for place in 0 5 10; do
  for excluded in others earlier later; do
    awk -v place="$place" -v excluded="$excluded" 'BEGIN {
      print "board x"
      for (i = 0; i < place; i++) print "allow o" i
      for (i = 0; i < 500; i++) print "allow panel" i
      for (i = place; i < 10; i++) print "allow o" i
      for (i = 0; i < 10; i++) print "overlay o" i
      for (i = 0; i < 500; i++) {
        print "overlay panel" i
        if (excluded != "later") for (j = 0; j < i; j++) print "excludes panel" j
        if (excluded != "earlier") for (j = i + 1; j < 500; j++) print "excludes panel" j
      }
    }' | expect_prompt "after $place, excluding $excluded" '513,024 combinations, 0 conflicts'
  done
done
