# Notes

## Open questions
- **Is it a conflict to delete a node that an earlier overlay has changed?** SPEC.md says that a
  deletion removes every property beneath the node, and makes no exception. So it isn't: the earlier
  overlay's properties go too, and the combination can be clean. It only conflicts if a later
  overlay needs the node.
- **What if an overlay needs a node that isn't there?** SPEC.md has only two verdicts, and that
  overlay can't apply, so it's a conflict. It names the overlay that deleted the node, if one did.
- **Which combinations are permitted, and in what order do they apply?** SPEC.md doesn't say. Each
  board lists the overlays that it allows, and a set of them is checked in that one order.

## Rules that must always hold
1. Each verdict is the one that I'd get by applying the combination's overlays in order to the bare
   board, however the work was shared out.
2. A partly applied tree is stored only after its whole prefix has applied.
3. A stored tree never changes.
4. Deleting a node removes every property beneath it, and no other.
5. Every permitted combination gets exactly one verdict, and no other combination gets one.
6. No overlay overwrites another overlay's value without a conflict being reported.
