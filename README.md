# overlay-check

Checks every permitted combination of a board and its overlays, on all cores, and prints one verdict
for each: clean, or the first conflicting property and the overlays that disagree. Workers start
from partly applied trees that they share, and the output is the same on any number of cores.

    $ stet build -o tmp/overlay-check
    $ tmp/overlay-check example/boards.txt example/overlays.txt
    sparrow: clean
    sparrow + sensor: clean
    sparrow + sensor + display: conflict at /i2c:clock: sensor set 100000, but display sets 400000
    sparrow + sensor + radio: clean
    sparrow + display: clean
    sparrow + display + radio: conflict at /spi/radio:band: display deleted /spi, but radio needs it
    sparrow + radio: clean
    wren: clean
    wren + radio: conflict at /spi/radio:band: the board has no /spi, but radio needs it
    overlay-check: 9 combinations, 3 conflicts

The last line goes to standard error. `--jobs N` uses at most N cores. It exits with 0 if all is
clean, 1 if anything conflicts, 2 for a wrong command line or description, and 3 if output was lost.

## Descriptions

A file holds any number of boards and overlays, with one statement on each line. Indentation means
nothing, and a word that begins with `//` starts a comment, unless it's in double quotes.

    board sparrow
      allow sensor display
      node /i2c
        status = disabled

    overlay sensor
      patch /i2c
        status = okay
      add /i2c/thermometer
        address = 0x76

    overlay display
      excludes sensor
      delete /i2c

| After `board NAME` | |
|-|-|
| `allow NAME...` | Overlays that may go on this board. They always apply in this order. |
| `max-overlays N` | No combination has more than N overlays. |
| `node PATH` | A node, whose parent has to be declared first. The root, `/`, is always there. |

| After `overlay NAME` | |
|-|-|
| `needs NAME...` | It's only permitted with all of these, which a board has to allow before it. |
| `excludes NAME...` | It's never permitted with any of these. |
| `add PATH` | Creates the node if it's missing. Its parent has to be there. |
| `patch PATH` | Changes a node, which has to be there. |
| `delete PATH` | Removes the node and all that's beneath it. |

Properties, as `NAME = VALUE`, follow a `node`, an `add` or a `patch`. Names are made of ASCII
letters, digits and `_-.,+@#?`. Values are compared as text, so `0x10` and `16` differ.

An overlay may replace a value of the board's. It conflicts if an earlier overlay gave the property
a different value, or if a node that it needs isn't there.

## What's proved, and what's tested

Proved:
- If the trees that a worker gets from the shared table are right, its verdict is that of applying
  the overlays in order to the bare board. Each tree that it stores is then right too: its whole
  prefix applied, and gave that tree.
- A tree never changes while it's in the table.
- A deletion removes the node and every property beneath it, and changes nothing else.
- An overlay that applies cleanly overwrites no value that an earlier overlay set, unless it deletes
  the node.
- The list of combinations is in strict order, skips none that a board permits, and has no others.

Only tested:
- Reading the descriptions, which conflict an overlay meets first, and the printed lines. These are
  compared with a plain model on generated boards.
- That the parts work together on several cores, so that the table returns only right trees and each
  listed combination is printed once. The tests vary the workers' order, and a script checks 262,144
  verdicts from real threads.
