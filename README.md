# overlay-check

Checks every permitted combination of a board and its overlays, on all cores, and prints one verdict
for each: clean, or the first conflicting property, pin or bus address and the overlays that
disagree. Workers start from partly applied trees that they share, and the output is the same on any
number of cores.

    $ stet build -o tmp/overlay-check
    $ tmp/overlay-check example/boards.txt example/overlays.txt
    sparrow: clean
    sparrow + sensor: clean
    sparrow + sensor + display: conflict at /i2c:clock: sensor set 100000, but display sets 400000
    sparrow + sensor + radio: clean
    sparrow + display: clean
    sparrow + display + radio: conflict at /spi/radio:band: display deleted /spi, but radio needs it
    sparrow + radio: clean
    wren: clean
    wren + radio: conflict at /spi/radio:band: the board has no /spi, but radio needs it
    overlay-check: 9 combinations, 3 conflicts

The last line goes to standard error. `--jobs N` uses at most N cores. It exits with 0 if all is
clean, 1 if anything conflicts, 2 for a wrong command line or description, and 3 if output was lost.

## Descriptions

A file holds any number of boards and overlays, with one statement on each line. Indentation means
nothing, and a word that begins with `//` starts a comment, unless it's in double quotes.

    board sparrow
      allow sensor display
      node /i2c
        status = disabled

    overlay sensor
      patch /i2c
        status = okay
      add /i2c/thermometer
        address = 0x76

    overlay display
      excludes sensor
      delete /i2c

| After `board NAME` | |
|-|-|
| `allow NAME...` | Overlays that may go on this board. They always apply in this order. |
| `max-overlays N` | No combination has more than N overlays. |
| `node PATH` | A node, whose parent has to be declared first. The root, `/`, is always there. |

| After `overlay NAME` | |
|-|-|
| `needs NAME...` | It's only permitted with all of these, which a board has to allow before it. |
| `excludes NAME...` | It's never permitted with any of these. |
| `add PATH` | Creates the node if it's missing. Its parent has to be there. |
| `patch PATH` | Changes a node, which has to be there. |
| `delete PATH` | Removes the node and all that's beneath it. |

Boards and overlays share one set of names across all the files, and each is described once. The
names after `allow`, `needs` and `excludes` have to be overlays. A board can't allow an overlay
twice, and an overlay can't need or exclude itself.

Properties, as `NAME = VALUE`, follow a `node`, an `add` or a `patch`. Names are made of ASCII
letters, digits and `_-.,+@#?`. Values are compared as text, so `0x10` and `16` differ. A
property can't be named `board`, `allow`, `max-overlays`, `node`, `overlay`, `needs`, `excludes`,
`add`, `patch`, `delete`, `unset` or `uses`, since those are keywords. A node can, and `Board` and
`board-id` are fine for either.

Names in a list are separated by spaces. So a name after `uses` can't have a comma, and a property's
name can't begin or end with one. A property such as `ti,dma` is valid, which means that
`unset dma,irq` isn't refused: it unsets one property, named `dma,irq`.

An overlay may replace a value of the board's. It conflicts if an earlier overlay gave the property
a different value, or if a node that it needs isn't there. A `delete` conflicts if the node, or one
beneath it, has a value that another overlay set:

    sparrow + radio + display: conflict at /spi/radio:band: radio set 868MHz, but display deletes /spi

To replace another overlay's part on purpose, name that overlay in `needs`, delete the node and add
it again. A value that several overlays set needs them all, and what they need in turn doesn't
count.

## Taking a property away

`unset NAME...` removes those properties from a node, and leaves all else alone:

    overlay display
      patch /spi
        unset dma

It goes anywhere among the properties of an `add` or a `patch`, and applies in order with them. It's
refused elsewhere, even under `node`, and so is a name that no property could have. One `add` or
`patch` can't name a property twice, whether to set it or to unset it.

Unsetting a property that isn't there is fine, and still counts. Several overlays may unset the same
one, and a later line that sets it conflicts, even in the same overlay. An overlay may unset a value
of the board's, but not one that an overlay set, even its own or that of one it `needs`:

    sparrow + display + camera + audio: conflict at /spi:dma: display and camera unset it, but audio sets 3
    wren + audio + display: conflict at /spi:dma: audio set 3, but display unsets it

Deleting a node forgets that anything was unset on it or beneath it, and that's no conflict. A
conflict over a missing node names the change's first property, whether set or unset.

## Pins and addresses

Two nodes can't hold one resource. In example/resources.txt, the serial port shares its pins with
Bluetooth, so `gps` only works once `no-bt` has freed them:

    board finch
      allow no-bt gps
      node /bluetooth
        uses gpio14 gpio15
      node /uart
        status = disabled
        uses gpio14 gpio15

    overlay no-bt
      patch /bluetooth
        status = disabled

    overlay gps
      patch /uart
        status = okay

Its verdicts are:

    finch: clean
    finch + no-bt: clean
    finch + no-bt + gps: clean
    finch + gps: conflict at /uart: the board took gpio14 for /bluetooth, but gps needs it

A node *uses* two kinds of resource:
- The names on its `uses NAME...` lines, such as pins and interrupts. These lines go anywhere among
  the properties of a `node`, an `add` or a `patch`, and nowhere else, but they aren't properties.
  They add up, from the board and every overlay, and repeats are harmless. They go when the node is
  deleted, and adding it again brings none back. A name applies across the whole tree, and has
  nothing to do with the names of boards and overlays.
- Its address, which is the text after the first `@` in its own name, if there's any, so `eeprom@`
  has no address. Addresses compare as text, and only among nodes with the same parent. So
  `/i2c/thermometer@76` competes with `/i2c/barometer@76`, but not with `/i2c/probe@0x76` or
  `/i2c2/probe@76`.

A `status` has to be exactly `okay`, `ok`, `reserved`, `fail` or `disabled`, bare or in double
quotes, and any other is refused. Like all values they compare as text, so `ok` and `okay` differ.

A node is off if its `status`, or that of any node above it, is `disabled` or `"disabled"`.
One that's off holds nothing, and any other *holds* all that it uses. A node with no `status` is on,
unless one above it is off, so unsetting the board's `status = disabled` can take pins and
addresses. If two nodes of a bare board hold one resource, the files are refused, at the line of the
later `node`.

Resources are judged after each overlay's last line, if none of its lines conflicted. The overlay
*took* what a path holds now and didn't before, and *freed* what a path held and no longer does.
What's the same keeps its taker, even if the node was deleted and added again, and the board took
all that the bare board holds. So one overlay can move a pin between nodes with its lines in either
order, but a later overlay can't repair a conflict.

An overlay may free only what the board took, or an overlay that it directly names in `needs`. And
it may not take what another node still holds:

    sparrow + radio + display: conflict at /spi/radio: radio took gpio25, but display frees it
    sparrow + sensor + weather: conflict at /i2c/barometer@76: sensor took address 76 for /i2c/thermometer@76, but weather needs it

The first conflict is reported, among all that it freed and then all that it took. Each goes by
path, part by part, and within a node has the address first and then the names in ASCII order. If an
overlay takes one free resource for two nodes, the first gets it, and the overlay conflicts with
itself at the second.

## Warnings

These go to standard error, after the verdicts and before the count, and don't change the exit code.

| Warning | When |
|-|-|
| `no board allows camera` | The overlay is never checked. |
| `wren allows gps, but no permitted combination has it` | `needs`, `excludes` and `max-overlays` leave it out of all that board's combinations. |
| `display deletes /sip, but nothing has that node` | No `node` or `add` in any file has that path, so it's probably misspelled. Deleting a missing node does nothing. |

## What it doesn't catch

Each of these is accepted without a warning:
- `#` starts no comment, so `uses g1 # LED` uses three names. Write `//` for a comment.
- A misspelled `unset`, such as `unset dam`, leaves the property that you meant in place.
- A device on a bus that's off holds nothing, so it's clean even though it can't work.
- Switching off a bus is clean if the board took its devices' resources, even if an overlay set
  their `status`.
- Addresses compare as text, so `t@4a` and `u@4A` don't clash.
- If two overlays add one device, only the first takes its resources. An overlay that `needs` just
  the first may then free them.
- Any overlay may undo an `unset` by replacing the node, which means deleting it and adding it again
  with the property.

## What's proved, and what's tested

The checker hands out the combinations in *batches*, and its workers share two *tables*. One has the
partly applied tree, or the conflict, of each prefix. The other has what each *stretch* does. That's
a row of at least 8 `add`s and `patch`es in one overlay, whose nodes depend on at most three earlier
overlays, its *rivals*.

Apart from the first rule below, the proofs start from the descriptions once they're read, and end
at each batch's verdicts. They judge a verdict by src/steps.stet, which says what each line of an
overlay does, and by src/holding_rules.stet, which says what it may free and take. Neither calls the
checker's code. They don't rule out a panic, or running out of memory.

Proved, of what gets checked:
- No line is accepted with a comma in a name after `uses`, a comma at either end of a property's
  name, or a `status` other than the five. That the rest are accepted is only tested.
- Names are refused just when they break one of these rules. Each is described once. Only overlays
  are allowed, needed or excluded, and none needs or excludes itself. A board allows an overlay
  once, and after all that it needs.
- A board has just its declared nodes, properties and resources, and its overlays in its own order.
- A bare board is refused just when two of its nodes hold one resource.
- Each combination that `needs`, `excludes` and `max-overlays` permit is listed once, in order, and
  no other is. The batches follow that list without a gap.
- An overlay that a board allows is picked for the "no permitted combination has it" warning just
  when it's in none of that board's combinations. Gathering those from all the batches is only
  tested.

Proved, of verdicts:
- Each combination in a batch gets one verdict: that of applying its overlays in order to the bare
  board. This assumes that the tables give right answers, as explained below.
- An overlay does exactly what its lines ask for, or else gives their first conflict. If they have
  none, it conflicts just when it frees or takes what it may not. The verdict then has the first
  such resource, with the right nodes and taker.
- A deletion removes the node, and all that was set or unset on it or beneath it. Adding the node
  again brings none of that back. All else stays as it was.
- Unsetting a property changes no other property, and removes no node.
- A conflict over a property names just the overlays whose different value or `unset` still stands.
- A conflict over a deletion gives the first value that may not go, and never an `unset`. It names
  just those who set that value, other than the deleting overlay and those that it needs.
- A conflict over a missing node names an overlay that deleted it, or none if it was never there.

Proved, of the end of a clean combination:
- Each value that an overlay set is there, unless that overlay, or one that names it in `needs`,
  then deleted the node.
- A property that an overlay unset is absent, unless its node was deleted afterward.
- No two nodes hold one resource.
- What an overlay took is still held by that node, unless an overlay that names it in `needs` freed
  it.

Proved, of the tables:
- Only batches store anything. If a batch is given right answers, it stores only right ones, and a
  tree only after all of its overlays have applied.
- What's stored for a stretch is what its lines would do in any combination with the same rivals.
- A table gives no wrong answer unless one was stored, and nothing changes while it's there.
- A worker that searches for a prefix gets the one that covers the most of its combination. That
  table forgets only prefixes that no combination later in the list can start from.

So the tables are right as long as the batches are, and they're right as long as the tables are. The
prover can't follow a table through its lock, so joining the two is only tested.

Only tested:
- The rest of reading the descriptions, such as that no statement is read from both sides of a line
  break.
- All that's printed: the verdicts' words, the warnings and their order, the closing count, and
  which line and nodes a refusal names. So are the exit codes.
- That the parts work together on several cores, so that each batch is printed once, in order, and
  a search for a prefix is one step. The tests vary the workers' order, and a script checks 262,144
  verdicts from real threads.
- That a run really starts from the trees that it has made, and forgets them as it goes. So is that
  it finds a conflict once for all the combinations that share it, and applies a stretch once for
  each set of its rivals. Workers that get there at the same moment may each do that work.
- That a run stays quick with hundreds of overlays that exclude each other, 100,000 changes to
  different nodes, or deletions among 100,000 properties that another overlay set or unset.
- That two million combinations take only seconds on a board with 600 devices that have addresses
  and pins. That's tested with overlays late in `allow` that switch 300 devices, through their bus
  or one by one, and with a first overlay of 100,000 nodes that conflicts at its end.

## What's still slow

Some lines are applied again in every combination that ends with their overlay. If an overlay late
in `allow` has hundreds of these, two million combinations can take a minute or more:
- Deletions, and rows of fewer than 8 changes between them.
- Changes to nodes that more than three earlier overlays also add, patch or delete, and additions
  under a parent that more than three of them add or delete. An example is 21 overlays that each
  patch the same 300 devices.
- All but the 16 longest of an overlay's stretches, or all of its lines if those 16 aren't at least
  half of it.

It also slows down in these cases:
- Hundreds of overlays come late in `allow` and seldom have their `needs` met. After two million
  combinations, 1,000 such overlays add about 20 s.
- An overlay late in `allow` takes thousands of pins or addresses that other nodes could hold too.
- One overlay patches the same node thousands of times, many overlays patch a node that has hundreds
  of properties, set or unset, or a combination has thousands of overlays.
- A deletion is above thousands of values that an earlier overlay set and then deleted itself, or a
  million deletions are among a million of another overlay's values.
- There are thousands of large boards. Each keeps its own index of all that its nodes and overlays
  use, which takes memory too.

While a board is being checked, up to eight copies of what each stretch writes are kept. With a
stretch of 100,000 nodes, that run took about 500 MB.
