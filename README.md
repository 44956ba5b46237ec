# overlay-check

A hardware team often ships one description of a board, and many optional *overlays* that add to it
or change it, such as a sensor, a display or a second radio. Before a release, someone has to know
which of those overlays work together.

overlay-check tries every permitted combination of a board and its overlays, and prints one verdict
for each. The verdict is either clean, or it names the first property, pin or bus address that
conflicts, and the overlays that disagree. The program uses all of the machine's cores, and prints
the same on any number of them.

## Running it

Build it from the top of this project, and give it the files that describe your boards and overlays.
This example has two boards and three overlays:

    $ stet build -o tmp/overlay-check
    $ tmp/overlay-check example/boards.txt example/overlays.txt
    sparrow: clean
    sparrow + sensor: clean
    sparrow + sensor + display: conflict at /i2c:clock: sensor set 100000, but display sets 400000
    sparrow + sensor + radio: clean
    sparrow + display: clean
    sparrow + display + radio: conflict at /spi/radio:band: display deleted /spi, but radio needs it
    sparrow + radio: clean
    wren: clean
    wren + radio: conflict at /spi/radio:band: the board has no /spi, but radio needs it
    overlay-check: 9 combinations, 3 conflicts

The third verdict says that `sensor` and `display` can't both go on `sparrow`, since they want
different values for the `clock` property of the node `/i2c`.

The last line goes to standard error. With `--jobs N`, the program uses at most N cores. It exits
with 0 if all is clean, 1 if anything conflicts, 2 for a wrong command line or description, and 3 if
output was lost.

## Descriptions

A board is a tree of *nodes*, such as buses and devices, and each node has *properties*. A file
holds any number of boards and overlays, with one statement on each line. Indentation means nothing,
and a word that begins with `//` starts a comment, unless it's in double quotes.

    board sparrow
      allow sensor display
      node /i2c
        status = disabled

    overlay sensor
      patch /i2c
        status = okay
      add /i2c/thermometer
        address = 0x76

    overlay display
      excludes sensor
      delete /i2c

| After `board NAME` | |
|-|-|
| `allow NAME...` | Overlays that may go on this board. They always apply in this order. |
| `max-overlays N` | No combination has more than N overlays. |
| `node PATH` | A node, whose parent has to be declared first. The root, `/`, is always there. |

| After `overlay NAME` | |
|-|-|
| `needs NAME...` | It's only permitted with all of these, which a board has to allow before it. |
| `excludes NAME...` | It's never permitted with any of these. |
| `add PATH` | Creates the node if it's missing. Its parent has to be there. |
| `patch PATH` | Changes a node, which has to be there. |
| `delete PATH` | Removes the node and all that's beneath it. |

Boards and overlays share one set of names across all the files, and each is described once. The
names after `allow`, `needs` and `excludes` have to be overlays. A board can't allow an overlay
twice, and an overlay can't need or exclude itself.

Properties, as `NAME = VALUE`, follow a `node`, an `add` or a `patch`. Names are made of ASCII
letters, digits and `_-.,+@#?`. Values are compared as text, so `0x10` and `16` differ. A
property can't be named `board`, `allow`, `max-overlays`, `node`, `overlay`, `needs`, `excludes`,
`add`, `patch`, `delete`, `unset` or `uses`, since those are keywords. A node can, and `Board` and
`board-id` are fine for either.

Names in a list are separated by spaces. So a name after `uses` can't have a comma, and a property's
name can't begin or end with one. A property such as `ti,dma` is valid, which means that
`unset dma,irq` isn't refused: it unsets one property, named `dma,irq`.

An overlay may replace a value of the board's. It conflicts if an earlier overlay gave the property
a different value, or if a node that it needs isn't there. A `delete` conflicts if the node, or one
beneath it, has a value that another overlay set:

    sparrow + radio + display: conflict at /spi/radio:band: radio set 868MHz, but display deletes /spi

To replace another overlay's part on purpose, name that overlay in `needs`, delete the node and add
it again. A value that several overlays set needs them all, and what they need in turn doesn't
count.

## Taking a property away

`unset NAME...` removes those properties from a node, and leaves all else alone:

    overlay display
      patch /spi
        unset dma

It goes anywhere among the properties of an `add` or a `patch`, and applies in order with them. It's
refused elsewhere, even under `node`, and so is a name that no property could have. One `add` or
`patch` can't name a property twice, whether to set it or to unset it.

Unsetting a property that isn't there is fine, and still counts. Several overlays may unset the same
one, and a later line that sets it conflicts, even in the same overlay. An overlay may unset a value
of the board's, but not one that an overlay set, even its own or that of one it `needs`:

    sparrow + display + camera + audio: conflict at /spi:dma: display and camera unset it, but audio sets 3
    wren + audio + display: conflict at /spi:dma: audio set 3, but display unsets it

Deleting a node forgets that anything was unset on it or beneath it, and that's no conflict. A
conflict over a missing node names the change's first property, whether set or unset.

## Pins and addresses

Two nodes can't hold one resource. In example/resources.txt, the serial port shares its pins with
Bluetooth, so `gps` only works once `no-bt` has freed them:

    board finch
      allow no-bt gps
      node /bluetooth
        uses gpio14 gpio15
      node /uart
        status = disabled
        uses gpio14 gpio15

    overlay no-bt
      patch /bluetooth
        status = disabled

    overlay gps
      patch /uart
        status = okay

Its verdicts are:

    finch: clean
    finch + no-bt: clean
    finch + no-bt + gps: clean
    finch + gps: conflict at /uart: the board took gpio14 for /bluetooth, but gps needs it

A node *uses* two kinds of resource:
- The names on its `uses NAME...` lines, such as pins and interrupts. These lines go anywhere among
  the properties of a `node`, an `add` or a `patch`, and nowhere else, but they aren't properties.
  They add up, from the board and every overlay, and repeats are harmless. They go when the node is
  deleted, and adding it again brings none back. A name applies across the whole tree, and has
  nothing to do with the names of boards and overlays.
- Its address, which is the text after the first `@` in its own name, if there's any, so `eeprom@`
  has no address. Addresses compare as text, and only among nodes with the same parent. So
  `/i2c/thermometer@76` competes with `/i2c/barometer@76`, but not with `/i2c/probe@0x76` or
  `/i2c2/probe@76`.

A `status` has to be exactly `okay`, `ok`, `reserved`, `fail` or `disabled`, bare or in double
quotes, and any other is refused. Like all values they compare as text, so `ok` and `okay` differ.

A node is off if its `status`, or that of any node above it, is `disabled` or `"disabled"`.
One that's off holds nothing, and any other *holds* all that it uses. A node with no `status` is on,
unless one above it is off, so unsetting the board's `status = disabled` can take pins and
addresses. If two nodes of a bare board hold one resource, the files are refused, at the line of the
later `node`.

Resources are judged after each overlay's last line, if none of its lines conflicted. The overlay
*took* what a path holds now and didn't before, and *freed* what a path held and no longer does.
What's the same keeps its taker, even if the node was deleted and added again, and the board took
all that the bare board holds. So one overlay can move a pin between nodes with its lines in either
order, but a later overlay can't repair a conflict.

An overlay may free only what the board took, or an overlay that it directly names in `needs`. And
it may not take what another node still holds:

    sparrow + radio + display: conflict at /spi/radio: radio took gpio25, but display frees it
    sparrow + sensor + weather: conflict at /i2c/barometer@76: sensor took address 76 for /i2c/thermometer@76, but weather needs it

The first conflict is reported, among all that it freed and then all that it took. Each goes by
path, part by part, and within a node has the address first and then the names in ASCII order. If an
overlay takes one free resource for two nodes, the first gets it, and the overlay conflicts with
itself at the second.

## Warnings

These go to standard error, after the verdicts and before the count, and don't change the exit code.

| Warning | When |
|-|-|
| `no board allows camera` | The overlay is never checked. |
| `wren allows gps, but no permitted combination has it` | `needs`, `excludes` and `max-overlays` leave it out of all that board's combinations. |
| `display deletes /sip, but nothing has that node` | No `node` or `add` in any file has that path, so it's probably misspelled. Deleting a missing node does nothing. |

## What it doesn't catch

Each of these is accepted without a warning:
- `#` starts no comment, so `uses g1 # LED` uses three names. Write `//` for a comment.
- A misspelled `unset`, such as `unset dam`, leaves the property that you meant in place.
- A device on a bus that's off holds nothing, so it's clean even though it can't work.
- Switching off a bus is clean if the board took its devices' resources, even if an overlay set
  their `status`.
- Addresses compare as text, so `t@4a` and `u@4A` don't clash.
- If two overlays add one device, only the first takes its resources. An overlay that `needs` just
  the first may then free them.
- Any overlay may undo an `unset` by replacing the node, which means deleting it and adding it again
  with the property.

## What's proved, and what's tested

What's *proved* holds for every input, unless the program crashes or runs out of memory. What's
*tested* has been tried on examples and on generated files.

These are proved of your files:
- No line is accepted with a comma in a name after `uses`, a comma at either end of a property's
  name, or a `status` other than the five.
- Once its lines are read, a board or an overlay is refused just when it breaks a rule above for
  their names, or when two nodes of a bare board hold one resource. Each board then has just the
  nodes, properties, resources and overlays that its lines gave it.
- Each combination that `needs`, `excludes` and `max-overlays` permit is listed once, in order, and
  no other is.

These are proved of the verdicts, with one assumption. To save time, the cores reuse each other's
results. It's proved that they save only right results if they're given right ones, and that a saved
result never changes. That this all fits together in a running program is only tested.
- Each listed combination gets one verdict, which is that of applying its overlays in order to the
  bare board.
- An overlay does just what its lines ask for. A `delete` removes the node with all that's beneath
  it, an `unset` removes one property, and all else stays as it was.
- A conflict is real, it's the first, and it names just the overlays that are to blame.
- At the end of a clean combination, each value that an overlay set is there, unless that overlay,
  or one that names it in `needs`, deleted the node. A property that an overlay unset is absent,
  unless its node was deleted afterward.
- At the end of a clean combination, no two nodes hold one resource. What an overlay took is still
  held by that node, unless an overlay that names it in `needs` freed it.

These are only tested:
- The rest of reading the files is right, so a valid line is accepted and understood, and no
  statement is read from both sides of a line break.
- The verdicts, the warnings, the refusals and the closing count are printed in the right words and
  order, with the right exit code.
- The output is the same on any number of cores, with no verdict lost or repeated.
- Large runs are quick. Two million combinations on a board of 600 devices take seconds, and so does
  an overlay with 100,000 changes.

## What's still slow

Each overlay that may go with any other doubles the number of combinations. One that's late in
`allow` goes on top of every combination of those before it, so a large overlay is usually quickest
near the start.

With two million combinations, a run can take a minute or more if a late overlay has hundreds of:
- Deletions, or changes that come in rows of fewer than 8 between deletions. Longer rows are slow
  too if the 16 longest aren't half of the overlay.
- Changes to nodes that more than three earlier overlays also add, patch or delete, or additions
  under a parent that more than three of them add or delete. An example is 21 overlays that each
  patch the same 300 devices.

A run is also slower, or takes more memory, in these cases:
- Early overlays replace many devices, each with a `delete` and eight or more `add`s, and either the
  board has a low `max-overlays` or most later overlays need or exclude others. That can take a few
  times as long as usual.
- Hundreds of overlays come late in `allow` and seldom have their `needs` met. After two million
  combinations, 1,000 such overlays add about 20 s.
- An overlay late in `allow` takes thousands of pins or addresses that other nodes could hold too.
- One overlay patches the same node thousands of times, many overlays patch a node that has hundreds
  of properties, set or unset, or a combination has thousands of overlays.
- A deletion is above thousands of values that an earlier overlay set and then deleted itself, or a
  million deletions are among a million of another overlay's values.
- There are thousands of large boards.
- A late overlay is very large. One of 100,000 nodes took about 500 MB, when three earlier overlays
  changed some of the same nodes.

## Working on it

`stet prove --thorough` checks the proofs, and `stet test --thorough --scripts` runs all the tests.
NOTES.md has the rules that a change has to keep.

The proofs judge a verdict by src/steps.stet and src/holding_rules.stet, and the tests by the slow,
plain checker in src/model.tests. None of those calls the code that applies an overlay, and they
have to stay apart from it. The tests of the whole command are in src/main.tests and
src/end_to_end/, and the scripts in test/ try the built program on large inputs.
