# Reviews

Bugs 1 to 3 have since been fixed, and the owner has answered the questions below. Lists with commas
and a `status` that's nearly right are now refused, and all else stays as it was.

## 2027-01-07, of 5ecb60e

I found two bugs: a slow run, and a hidden line. Once the descriptions were read rightly, no verdict
was wrong.

### What I tried
- A separate model, written from README.md and NOTES.md, on 65,000 generated files with `unset`,
  deletions, resources, `needs` and `excludes`, on 1 to 4 cores. All 2.1 million verdicts, the
  warnings and the exit codes agreed.
- Misplaced and misspelled `unset` lines, keywords as values and as nodes, `//` in quotes, odd line
  ends, a byte order mark, and limits that are very large.
- A file given twice, empty, cut short, through a link or through a pipe, the program's own output
  as input, and a full or closed output.
- Two million combinations in several shapes, 100,000 overlays, 1,000 boards of 600 nodes, a chain
  of 2,000 `needs`, and nodes 2,000 deep. Apart from bug 1, none took more than 14 s.

### Bug 1: two million combinations take a minute or more if an overlay has 300 `patch` lines
This board has 600 devices and 21 overlays. The last two each switch 300 devices on:

    awk 'BEGIN {
      print "board x\nnode /bus"
      for (i = 0; i < 600; i++) print "node /bus/d@" i "\nuses gpio" i "\nstatus = disabled"
      for (o = 0; o < 21; o++) print "allow o" o
      for (o = 0; o < 21; o++) {
        print "overlay o" o
        if (o < 19) print "add /extra" o
        else for (i = 0; i < 300; i++) print "patch /bus/d@" (o % 2 * 300 + i) "\nunset status"
      }
    }' > in.txt
    tmp/main in.txt > /dev/null

It should take seconds. The ticket for resources says that "two million combinations, on boards with
600 nodes that have addresses and pins, must still take only seconds", and README.md promised that
"even if overlays switch 300 at a time". None of the slow cases that it listed applies.

It gave the right count, but took 63 s on 4 cores, and 175 s with `--jobs 1`. It took 67 s with
`status = okay` in place of `unset status`, and 87 s with all 21 overlays that large. With `o19` and
`o20` allowed first, the same file takes 0.9 s.

### Bug 2: a lone CR after `uses` hides the next line, and a conflict passes as clean
It needs a file with mixed line ends, so it should be rare.

    printf 'board b\nallow x y\nnode /s\noverlay x\npatch /s\nuses g1\runset dma\n' > in.txt
    printf 'overlay y\npatch /s\ndma = 3\n' >> in.txt
    tmp/main in.txt

The file should be refused at line 6. NOTES.md says that lines end with LF or CR LF, and refuses a
lone CR in a comment "since it would hide the next line". One in a value is refused too. If the CR
did end the line, `b + x + y` would be `conflict at /s:dma: x unset it, but y sets 3`.

It printed `b + x + y: clean`, gave no warning and exited with 0. A form feed does the same, and an
`excludes` line is lost in the same way.

### For the owner to decide
Each of these follows the rules as they're written. I saw each happen with no warning.
- **Should a list with commas be refused?** A comma is part of a name. So `unset dma, irq` leaves
  `dma` alone, and a later `dma = 3` is clean. `uses gpio14, gpio15` is clean beside another node's
  `uses gpio14`.
- **Should a lone `#` be refused as a name?** It starts no comment. So `unset irq # dma stays`
  unsets `dma` too, and `uses g1 # LED` conflicts with `uses g2 # fan` over `#`.
- **Should a misspelled `unset` get a warning, as a misspelled `delete` does?** `unset dam` passes,
  though no file has such a property.
- **Should near misses be caught?** Addresses compare as text, so `t@4a` and `u@4A` are clean on one
  bus. `status = "disabled";`, with a device tree's semicolon, leaves a node on, and so hides the
  conflict over freeing another overlay's address.
- **Is it a conflict to switch off the bus above a device that another overlay enabled?** It's clean
  if the board already held that device's resources, even though the overlay's `status = okay` no
  longer does anything.
- **May any overlay undo an `unset` by replacing the node?** After `x` unsets `dma`, an overlay that
  doesn't need `x` can delete the node and add it again with `dma = 3`. That's clean, as the ticket
  asks, but `x` then runs with DMA.
- **May an overlay unset a value of one that it `needs`?** That's the open question in NOTES.md.
  It's a conflict now, so the only way is still to delete the node and write the rest out again.

## 2027-01-07, of 3ef08b9

This is a second review of the same code, so bugs 1 and 2 still stand. I found one more slow run,
and no wrong verdict.

### What I tried
- A new model on larger runs: boards of up to 600 nodes and 140 overlays, two boards that share
  overlays, one description in each file, and the files shuffled. All 480,000 verdicts of 158 such
  runs agreed, on 1 and 4 cores.
- The ticket's "keep their verdicts and their speed", against a build of 1a22861, on three large
  inputs without `unset`. The output was the same, and the times were within 10%.
- Signals in mid-run, a reader that waits 70 s, a writer that waits 65 s, a terminal, a non-blocking
  pipe, both outputs in one pipe or file, and a limit on the output's size.
- Odd command lines and file names, 10,000 files with only 64 open at once, Latin-1, UTF-16,
  invisible characters, and lines of 10 MB.
- Two million combinations with a large overlay that conflicts, with many properties or pins on a
  node, and with many overlays whose `needs` aren't met. I also timed three of the slow cases that
  README.md lists.

### Bug 3: one conflict in a very large overlay turns a run of a second into minutes
`big` comes first, and its last line wants a pin that the board holds:

    awk 'BEGIN {
      print "board x\nallow big\nnode /bus\nuses gpio0"
      for (o = 0; o < 20; o++) print "allow o" o
      for (o = 0; o < 20; o++) print "overlay o" o "\nadd /extra" o
      print "overlay big"
      for (i = 0; i < 100000; i++) print "add /bus/d" i "\nstatus = okay"
      print "uses gpio0"
    }' > in.txt
    tmp/main in.txt > /dev/null

It should take seconds. All 1,048,576 combinations with `big` have the same conflict, which takes
0.2 s to find with `max-overlays 1`. With `gpio1` on the last line, all is clean and the whole run
takes 1.4 s. README.md says that a run stays quick with "100,000 changes to different nodes", and
none of the slow cases that it lists applies. Unlike in bug 1, the large overlay is first in
`allow`, and is slow only if it conflicts.

It gave the right count, but took 98 s on 4 cores, and 257 s with `--jobs 1`. It takes a very large
overlay to hurt: with 20,000 nodes it took 21 s, with 5,000 it took 5 s, and with 600 just 1 s. A
last line of `patch /nope` was as slow at those three sizes.

### For the owner to decide
The first three follow the rules as they're written, and each gave a clean verdict with no warning.
- **Should a value with an invisible character be refused?** A no-break space, as in text that's
  pasted from a web page, or a zero-width space is part of the value. With one after
  `status = disabled`, the node stays on, though the line looks right in an editor. That hid the
  conflict `x took address 76, but y frees it`. The same character in a name is refused.
- **If two overlays add the same device, do both own it?** `x` and `y` each have `add /i2c/rtc@68`
  and `uses gpio4`, with no values. `z` needs only `x`, and deletes that node. `x + y + z` is clean
  and `y` has lost its device, since only `x` took the address and the pin. A value that both had
  set would have needed both.
- **Should a device that's added to a bus that's off get a warning?** If the board disables `/i2c`,
  overlays that add `/i2c/t@76` and `/i2c/u@76` with `status = okay` are clean, alone and together,
  though neither device can work. Forgetting to switch the bus on is an easy slip.
- **Are these runs quick enough?** I didn't count them as bugs, since the slowest inputs are
  unlikely or README.md lists them. Times are on 4 cores, and the first three have two million
  combinations.
  - After 21 small overlays, a board allows `lcd`, which excludes them all, and panels that need
    `lcd` and exclude each other. The panels add only one combination each, but 500 took 11 s, 1,000
    took 23 s and 3,000 took 72 s. With `lcd` and 1,000 panels first in `allow`, it took 0.7 s.
    README.md doesn't list this.
  - Each overlay adds a property to one node, such as `/aliases`. If that has 200 properties it took
    6 s, with 600 it took 14 s, and with 3,000 it took 77 s. README.md lists only thousands.
  - The last overlay switches between two buses of 300 devices. With 2 pins for each device it took
    4 s, with 8 it took 9 s, and with 24 it took 18 s.
  - 5,000 boards of 600 devices, with 505,000 combinations, took 9 s and 2.9 GB. README.md lists
    this.
