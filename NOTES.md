# Notes

## Open questions
None.

## Rules that must always hold
1. Every permitted combination gets exactly one verdict, and no other combination gets one.
2. Each verdict is the result of applying the combination's overlays in order to the bare board,
   however the work was shared out.
3. A partly applied tree is stored only after its whole prefix has applied, and then never changes.
4. Deleting a node removes every property beneath it, and no other.
5. Unsetting a property changes no other property, and removes no node.
6. At the end of a clean combination:
   - Every value that an overlay set is there, unless that overlay, or one that names it in `needs`,
     deleted the node.
   - A property that an overlay unset is absent, unless its node was deleted afterward.
   - No two nodes hold one resource.
   - What an overlay took is still held by that node, unless an overlay that names it in `needs`
     freed it.
7. Every overlay that a board allows is in one of that board's verdicts or gets a warning for that
   board, and never both.
8. No statement is read from both sides of a line break.

## Other rules
Neither SPEC.md nor README.md gives these.

- Verdicts come board by board, in the order of the files. A board comes bare first, and each
  combination is followed by those that begin with it. If it conflicts, they repeat its conflict.
- An overlay's lines apply in the order that they're written, and that decides which conflict is
  first. An overlay can conflict with its own earlier lines.
- An overlay that sets a property to the board's own value has still set it.
- A `delete` reports the first value that it may not remove, by path and then by name. Paths compare
  part by part, and parts and names in ASCII order.
- A conflict over a property names every earlier overlay that set or unset it, once each, in the
  order that they applied. For a deletion, it leaves out the deleting overlay and those that it
  needs. A conflict over a missing node names the overlay that last removed it.
- An address and a name are different resources, even if they're spelled alike.
- The root can't be deleted. It has no address, but may use names, and its `status` can switch the
  whole board off.
- Warnings come kind by kind, in the order of README.md's table. Each kind follows the order of the
  files, and for one board that of its `allow`. A path is given once for each overlay. There are no
  warnings if the files are refused, or if output was lost.
- A board can't declare a node twice, or give one node a property twice.
- A value can't be empty, or have an unclosed quote or a control character other than a tab.
  Inside double quotes, a backslash keeps the next character from closing them.
- Lines end with LF or CR LF, and are counted by LF. The other line breaks are a lone CR, a form
  feed, a vertical tab, U+0085, U+2028 and U+2029. A line with text on both sides of one is refused,
  even if that text is a comment. With only white space before or after it, a CR or a form feed
  counts as a space, and the rest are still refused.
- One mistake in the descriptions is reported with its file and line, and no verdict is printed.
  Lines that can't be read come first, then names that are described twice, and then the names that
  a board or an overlay refers to, though not always the earliest of those. Last comes a bare
  board's first `node` that holds what an earlier one does, for its first such resource. Files that
  describe no board are refused too.
