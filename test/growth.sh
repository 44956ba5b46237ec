#!/bin/sh
# Runs the built program, $PROGRAM, on inputs where careless work would grow much faster than the
# input and the verdicts do. Each takes a second or two, and would then take far longer. It runs in
# an empty folder.
set -eu

# Checks a file, all of whose combinations are clean, and expects this many of them in good time. A
# third argument names a file with the warnings to expect.
expect_prompt() {
  { cat "${3:-/dev/null}"; echo "overlay-check: $2 combinations, 0 conflicts"; } > expected
  code=0
  timeout 30 "$PROGRAM" "$1" > /dev/null 2> err || code=$?
  if [ "$code" != 0 ] || ! cmp expected err; then
    echo "$1: expected $2 clean combinations within 30 s, but got exit code $code: $(tail -n 3 err)"
    exit 1
  fi
}

# A board takes any of 10 overlays, and at most one of 500 panels. The panels come first, last or
# in between, and each excludes all the others, those before it or those after it.
for place in 0 5 10; do
  for excluded in others earlier later; do
    awk -v place="$place" -v excluded="$excluded" 'BEGIN {
      print "board x"
      for (i = 0; i < place; i++) print "allow o" i
      for (i = 0; i < 500; i++) print "allow panel" i
      for (i = place; i < 10; i++) print "allow o" i
      for (i = 0; i < 10; i++) print "overlay o" i
      for (i = 0; i < 500; i++) {
        print "overlay panel" i
        if (excluded != "later") for (j = 0; j < i; j++) print "excludes panel" j
        if (excluded != "earlier") for (j = i + 1; j < 500; j++) print "excludes panel" j
      }
    }' > panels
    echo "panels after $place overlays, excluding $excluded"
    expect_prompt panels 513,024
  done
done

# An overlay replaces each of a board's 100,000 nodes.
awk 'BEGIN {
  print "board x\nallow swap"
  for (i = 0; i < 100000; i++) print "node /n" i
  print "overlay swap"
  for (i = 0; i < 100000; i++) print "delete /n" i "\nadd /n" i
}' > replacements
expect_prompt replacements 2

# Any two kinds of change, made to each of a board's 100,000 nodes. Whether they come in turns, one
# kind after the other, or in two overlays, none may slow the rest down.
for first in 'add /n%d/new' 'patch /n%d' 'delete /n%d/old'; do
  for second in 'add /n%d/old' 'patch /n%d' 'delete /n%d/new'; do
    for layout in turns runs overlays; do
      awk -v first="$first\n" -v second="$second\n" -v layout="$layout" 'BEGIN {
        print "board x\nallow a b"
        for (i = 0; i < 100000; i++) print "node /n" i "\nnode /n" i "/old"
        print "overlay b\nneeds a"
        if (layout == "overlays") for (i = 0; i < 100000; i++) printf second, i
        print "overlay a"
        for (i = 0; i < 100000; i++) {
          printf first, i
          if (layout == "turns") printf second, i
        }
        if (layout == "runs") for (i = 0; i < 100000; i++) printf second, i
      }' > changes
      awk -v first="$first" -v second="$second" -v layout="$layout" 'BEGIN {
        if (first ~ /new/ || second !~ /new/) exit
        start = "overlay-check: warning: " (layout == "overlays" ? "b" : "a") " deletes /n"
        for (i = 0; i < 100000; i++) print start i "/new, but nothing has that node"
      }' > warnings
      echo "$first, $second, in $layout"
      expect_prompt changes 3 warnings
    done
  done
done
