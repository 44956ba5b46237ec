#!/bin/sh
# Overlays that come early in `allow`, and mix deletions with rows of additions, don't slow those
# after them. Each run takes a few seconds, and far longer if each row is a layer of its own.
. "$(dirname "$0")/helpers.sh"

ports=
for port in 1 2 3 4 5 6 7; do ports="$ports\nadd /bus/d@#/port$port"; done

# Prints a board with 600 devices and $1 overlays. Those from the fifth up to number $2 each replace
# 16 devices, with a `delete` and eight `add`s for each. The others each patch five. If there's a
# $3, each of the replacing overlays but the first needs the one before it.
board() {
  printf 'board x\nnode /bus\n'
  numbered 'node /bus/d@#\nuses gpio#' 600
  numbered 'allow o#' "$1" 1
  device=0
  for overlay in $(seq "$1"); do
    echo "overlay o$overlay"
    if [ "$overlay" -lt 5 ] || [ "$overlay" -gt "$2" ]; then
      numbered 'patch /bus/d@#\nclock = 1' 5 "$device"
      device=$((device + 5))
    else
      if [ -n "${3:-}" ] && [ "$overlay" -gt 5 ]; then echo "needs o$((overlay - 1))"; fi
      numbered "delete /bus/d@#\nadd /bus/d@#$ports" 16 "$device"
      device=$((device + 16))
    fi
  done
}

board 46 36 chained |
  expect_prompt '32 overlays replace devices' '540,672 combinations, 0 conflicts'

seconds=60
board 21 10 | expect_prompt 'six overlays replace devices' '2,097,152 combinations, 0 conflicts'
