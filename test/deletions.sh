#!/bin/sh
# Runs the built program, $PROGRAM, on deletions among 100,000 of an overlay's values. Each takes a
# second or two, and far longer if a deletion goes through those values. It runs in an empty folder.
set -eu

# Prints its first argument 100,000 times, or as often as the second says, with a number for each #.
repeat() {
  awk -v text="$1" -v times="${2:-100000}" 'BEGIN {
    count = split(text, pieces, "#")
    for (i = 0; i < times; i++) {
      line = pieces[1]
      for (at = 2; at <= count; at++) line = line i pieces[at]
      print line
    }
  }'
}

# Checks the overlays b and c, which it reads, and expects this count in good time. Before them, a
# sets the values. Between them come as many small overlays as the second argument says.
expect_prompt() {
  {
    printf 'board x\nallow a b\n'
    repeat 'allow s#' "$2"
    printf 'allow c\nnode /bus\nnode /bus/a\n'
    repeat 'overlay s#\nneeds b\npatch /\nkey# = 1' "$2"
    echo 'overlay a'
    repeat 'add /bus/a/n#\nvalue = 1'
    cat
  } > in
  timeout 30 "$PROGRAM" in > /dev/null 2> err || test $? = 1 || { echo "$1: no end"; exit 1; }
  test "$(cat err)" = "overlay-check: $3" || { echo "$1: expected $3: $(tail -n 3 err)"; exit 1; }
}

{
  printf 'overlay b\nneeds a\n'
  repeat 'delete /bus/a/n#\nadd /bus/a/n#\nvalue = 2'
  printf 'overlay c\nneeds b\ndelete /bus\n'
} | expect_prompt 'each value replaced, and then all deleted' 12 '8,194 combinations, 0 conflicts'

printf 'overlay b\nneeds a\ndelete /bus/a\noverlay c\nneeds b\ndelete /bus\n' |
  expect_prompt 'the values deleted at once, and then their parent' 14 '32,770 combinations, 0 conflicts'

printf 'overlay b\nneeds a\noverlay c\nneeds a b\ndelete /bus\n' |
  expect_prompt 'the values deleted in many combinations' 14 '32,770 combinations, 0 conflicts'

printf 'overlay b\nneeds a\noverlay c\nneeds b\ndelete /bus\n' |
  expect_prompt 'the values kept in many combinations' 14 '32,770 combinations, 16,384 conflicts'

{
  printf 'overlay b\nneeds a\n'
  repeat 'delete /bus\nadd /bus\nadd /bus/n#\nvalue = 2'
  printf 'overlay c\nneeds b\n'
  repeat 'delete /bus\nadd /bus'
} | expect_prompt 'one node replaced again and again' 0 '4 combinations, 0 conflicts'

{
  printf 'overlay b\n'
  repeat 'add /bus/a/m#\nvalue = 1\ndelete /bus/a/m#'
  printf 'overlay c\n'
} | expect_prompt 'nodes deleted beside the values' 0 '8 combinations, 0 conflicts'
