# Reviews

## 2027-01-07, of 5ecb60e

I found two bugs: a slow run, and a hidden line. Once the descriptions were read rightly, no verdict
was wrong.

### What I tried
- A separate model, written from README.md and NOTES.md, on 65,000 generated files with `unset`,
  deletions, resources, `needs` and `excludes`, on 1 to 4 cores. All 2.1 million verdicts, the
  warnings and the exit codes agreed.
- Misplaced and misspelled `unset` lines, keywords as values and as nodes, `//` in quotes, odd line
  ends, a byte order mark, and limits that are very large.
- A file given twice, empty, cut short, through a link or through a pipe, the program's own output
  as input, and a full or closed output.
- Two million combinations in several shapes, 100,000 overlays, 1,000 boards of 600 nodes, a chain
  of 2,000 `needs`, and nodes 2,000 deep. Apart from bug 1, none took more than 14 s.

### Bug 1: two million combinations take a minute or more if an overlay has 300 `patch` lines
This board has 600 devices and 21 overlays. The last two each switch 300 devices on:

    awk 'BEGIN {
      print "board x\nnode /bus"
      for (i = 0; i < 600; i++) print "node /bus/d@" i "\nuses gpio" i "\nstatus = disabled"
      for (o = 0; o < 21; o++) print "allow o" o
      for (o = 0; o < 21; o++) {
        print "overlay o" o
        if (o < 19) print "add /extra" o
        else for (i = 0; i < 300; i++) print "patch /bus/d@" (o % 2 * 300 + i) "\nunset status"
      }
    }' > in.txt
    tmp/main in.txt > /dev/null

It should take seconds. The ticket for resources says that "two million combinations, on boards with
600 nodes that have addresses and pins, must still take only seconds", and README.md promised that
"even if overlays switch 300 at a time". None of the slow cases that it listed applies.

It gave the right count, but took 63 s on 4 cores, and 175 s with `--jobs 1`. It took 67 s with
`status = okay` in place of `unset status`, and 87 s with all 21 overlays that large. With `o19` and
`o20` allowed first, the same file takes 0.9 s.

### Bug 2: a lone CR after `uses` hides the next line, and a conflict passes as clean
It needs a file with mixed line ends, so it should be rare.

    printf 'board b\nallow x y\nnode /s\noverlay x\npatch /s\nuses g1\runset dma\n' > in.txt
    printf 'overlay y\npatch /s\ndma = 3\n' >> in.txt
    tmp/main in.txt

The file should be refused at line 6. NOTES.md says that lines end with LF or CR LF, and refuses a
lone CR in a comment "since it would hide the next line". One in a value is refused too. If the CR
did end the line, `b + x + y` would be `conflict at /s:dma: x unset it, but y sets 3`.

It printed `b + x + y: clean`, gave no warning and exited with 0. A form feed does the same, and an
`excludes` line is lost in the same way.

### For the owner to decide
Each of these follows the rules as they're written. I saw each happen with no warning.
- **Should a list with commas be refused?** A comma is part of a name. So `unset dma, irq` leaves
  `dma` alone, and a later `dma = 3` is clean. `uses gpio14, gpio15` is clean beside another node's
  `uses gpio14`.
- **Should a lone `#` be refused as a name?** It starts no comment. So `unset irq # dma stays`
  unsets `dma` too, and `uses g1 # LED` conflicts with `uses g2 # fan` over `#`.
- **Should a misspelled `unset` get a warning, as a misspelled `delete` does?** `unset dam` passes,
  though no file has such a property.
- **Should near misses be caught?** Addresses compare as text, so `t@4a` and `u@4A` are clean on one
  bus. `status = "disabled";`, with a device tree's semicolon, leaves a node on, and so hides the
  conflict over freeing another overlay's address.
- **Is it a conflict to switch off the bus above a device that another overlay enabled?** It's clean
  if the board already held that device's resources, even though the overlay's `status = okay` no
  longer does anything.
- **May any overlay undo an `unset` by replacing the node?** After `x` unsets `dma`, an overlay that
  doesn't need `x` can delete the node and add it again with `dma = 3`. That's clean, as the ticket
  asks, but `x` then runs with DMA.
- **May an overlay unset a value of one that it `needs`?** That's the open question in NOTES.md.
  It's a conflict now, so the only way is still to delete the node and write the rest out again.
