# Notes

## Open questions
- **Is it a conflict to delete a node that an earlier overlay has changed?** SPEC.md says that a
  deletion removes every property beneath the node, and makes no exception. So it isn't: the earlier
  overlay's properties go too, and the combination can be clean. It only conflicts if a later
  overlay needs the node. This lets an overlay replace another's value unreported, by deleting the
  node and adding it again. The alternative is to call such a deletion a conflict.
- **What if an overlay needs a node that isn't there?** SPEC.md has only two verdicts, and that
  overlay can't apply, so it's a conflict. It names the overlay that deleted the node, if one did.
- **Which combinations are permitted, and in what order do they apply?** SPEC.md doesn't say. Each
  board lists the overlays that it allows, and a set of them is checked in that one order.
- **Should an overlay that's in no combination be reported?** Today it's silently never checked, and
  the run can exit with 0. That happens if no board allows it, or if its `needs` can't be met within
  `excludes` and `max-overlays`. The alternative is a warning, or refusing the files.
- **Should a keyword be refused as a property's name?** Today `allow = radio` or `excludes = radio`
  after a `node`, an `add` or a `patch` is a property, so that slip silently changes what's checked.
  Refusing it would also rule out a real property with such a name.
- **Should deleting a node that was never there be a conflict?** Today deleting a missing node does
  nothing, so one overlay can suit several boards, but a misspelled path goes unnoticed.

## Rules that must always hold
1. Each verdict is the one that I'd get by applying the combination's overlays in order to the bare
   board, however the work was shared out.
2. A partly applied tree is stored only after its whole prefix has applied.
3. A stored tree never changes.
4. Deleting a node removes every property beneath it, and no other.
5. Every permitted combination gets exactly one verdict, and no other combination gets one.
6. No overlay overwrites another overlay's value without a conflict being reported, unless the node
   was deleted in between.

## Other rules
- Verdicts come board by board, in the order of the files. A board comes bare first, and each
  combination is followed by those that begin with it.
- A combination that begins with a conflicting one gets its own line, with the same conflict.
- An overlay's changes and properties apply in the order that they're written, and that decides
  which conflict is first. An overlay can conflict with itself.
- An overlay that sets a property to the board's own value has still set it, so a later overlay
  can't change it.
- A conflict over a value names every earlier overlay that set it. One over a missing node names the
  overlay that last removed it, and the first property that the change sets, if it sets any.
- The root can't be deleted.
- Boards and overlays share one set of names across all the files, and each is described once.
- A board can't declare a node twice, and one `node`, `add` or `patch` can't set a property twice.
- A value can't be empty, or have an unclosed quote or a control character other than a tab.
  Inside double quotes, a backslash keeps the next character from closing them.
- Lines end with LF or CR LF. A comment with any other line break in it, such as a lone CR, is
  refused, since it would hide the next line.
- One mistake in the descriptions is reported with its file and line, and no verdict is printed.
  Lines that can't be read come first, then names that are described twice, and then the names that
  a board or an overlay refers to, though not always the earliest of those. Files that describe no
  board are refused too.
