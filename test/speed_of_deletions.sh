#!/bin/sh
# Deletions among 100,000 of an overlay's values stay quick. Each run takes a second or two, and far
# longer if a deletion goes through those values.
. "$(dirname "$0")/helpers.sh"

# Prints a board and its overlays, of which it reads b and c. Before them, a sets the values.
# Between them come $1 small overlays.
among_values() {
  printf 'board x\nallow a b\n'
  numbered 'allow s#' "$1"
  printf 'allow c\nnode /bus\nnode /bus/a\n'
  numbered 'overlay s#\nneeds b\npatch /\nkey# = 1' "$1"
  echo 'overlay a'
  numbered 'add /bus/a/n#\nvalue = 1' 100000
  cat
}

{
  printf 'overlay b\nneeds a\n'
  numbered 'delete /bus/a/n#\nadd /bus/a/n#\nvalue = 2' 100000
  printf 'overlay c\nneeds b\ndelete /bus\n'
} | among_values 12 |
  expect_prompt 'each value replaced, and then all deleted' '8,194 combinations, 0 conflicts'

printf 'overlay b\nneeds a\ndelete /bus/a\noverlay c\nneeds b\ndelete /bus\n' | among_values 14 |
  expect_prompt 'the values deleted at once, then their parent' '32,770 combinations, 0 conflicts'

printf 'overlay b\nneeds a\noverlay c\nneeds a b\ndelete /bus\n' | among_values 14 |
  expect_prompt 'the values deleted in many combinations' '32,770 combinations, 0 conflicts'

printf 'overlay b\nneeds a\noverlay c\nneeds b\ndelete /bus\n' | among_values 14 |
  expect_prompt 'the values kept in many combinations' '32,770 combinations, 16,384 conflicts'

{
  printf 'overlay b\nneeds a\n'
  numbered 'delete /bus\nadd /bus\nadd /bus/n#\nvalue = 2' 100000
  printf 'overlay c\nneeds b\n'
  numbered 'delete /bus\nadd /bus' 100000
} | among_values 0 |
  expect_prompt 'one node replaced again and again' '4 combinations, 0 conflicts'

{
  printf 'overlay b\n'
  numbered 'add /bus/a/m#\nvalue = 1\ndelete /bus/a/m#' 100000
  printf 'overlay c\n'
} | among_values 0 |
  expect_prompt 'nodes deleted beside the values' '8 combinations, 0 conflicts'
