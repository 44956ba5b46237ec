# Notes

## Open questions
None.

## Rules that must always hold
1. Each verdict is the one that I'd get by applying the combination's overlays in order to the bare
   board, however the work was shared out.
2. A partly applied tree is stored only after its whole prefix has applied.
3. A stored tree never changes.
4. Deleting a node removes every property beneath it, and no other.
5. Every permitted combination gets exactly one verdict, and no other combination gets one.
6. In a clean combination, every value that an overlay set is there at the end, unless that overlay,
   or one that names it in `needs`, deleted the node.
7. Every overlay that a board allows is in one of that board's verdicts or gets a warning for that
   board, and never both.
8. At the end of a clean combination, no two nodes hold one resource.
9. In a clean combination, what an overlay took is still held by that node at the end, unless an
   overlay that names it in `needs` freed it.
10. In a clean combination, a property that an overlay unset is absent at the end, unless its node
    was deleted afterward.
11. Unsetting a property changes no other property, and removes no node.
12. No statement is read from both sides of a line break.

## Other rules
- Verdicts come board by board, in the order of the files. A board comes bare first, and each
  combination is followed by those that begin with it.
- A combination that begins with a conflicting one gets its own line, with the same conflict.
- An overlay's changes and properties apply in the order that they're written, and that decides
  which conflict is first. An overlay can conflict with itself.
- An overlay that sets a property to the board's own value has still set it, so a later overlay
  can't change or unset it, and has to name it in `needs` to delete it.
- A `delete` conflicts at its own line if it would remove a value that another overlay set, and the
  deleting overlay doesn't itself name that one in `needs`. The first such value is reported, by
  path and then by name. Paths compare part by part, and parts and names in ASCII order.
- A conflict over a property names every earlier overlay that set or unset it, once each, in the
  order that they applied. For a deletion, it leaves out the deleting overlay and those that it
  needs. A conflict over a missing node names the overlay that last removed it, and the first
  property that the change sets or unsets, if there's any.
- Resources are judged after each overlay's last line, if no line conflicted. All that it freed
  comes first, and then all that it took. Each goes by path, and within a node has the address first
  and then the names in ASCII order. Of two nodes that take one free resource, the first gets it.
- An address and a name are different resources, even if they're spelled alike. The root has no
  address, but may use names, and its `status` can switch the whole board off.
- A bare board in which two nodes hold one resource is refused at the first `node` line that holds
  what an earlier one does, for its first such resource.
- There are warnings for an overlay that no board allows, then for one that a board allows but has
  in no combination, and then for a deleted path that no `node` or `add` has. Each kind follows the
  order of the files, and for one board that of its `allow`. A path is given once for each overlay.
- Warnings come after the last verdict and before the count, and change no verdict or exit code.
  There are none if the files are refused, or if output was lost.
- The root can't be deleted.
- None of the twelve keywords can name a property, even after `unset`. `Board` and `board-id` aren't
  keywords.
- Boards and overlays share one set of names across all the files, and each is described once.
- A board can't declare a node twice. One `node`, `add` or `patch` can't name a property twice,
  whether to set it or to unset it, so `unset dma dma` is refused too.
- A value can't be empty, or have an unclosed quote or a control character other than a tab.
  Inside double quotes, a backslash keeps the next character from closing them.
- Lines end with LF or CR LF, and are counted by LF. The other line breaks are a lone CR, a form
  feed, a vertical tab, U+0085, U+2028 and U+2029. A line with text on both sides of one is refused,
  even if that text is a comment. With only white space before or after it, a CR or a form feed
  counts as a space, and the rest are still refused.
- One mistake in the descriptions is reported with its file and line, and no verdict is printed.
  Lines that can't be read come first, then names that are described twice, then the names that a
  board or an overlay refers to, though not always the earliest of those, and then a bare board's
  resources. Files that describe no board are refused too.
