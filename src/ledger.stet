// Who took each resource that a node holds, and when an overlay may not free or take one.
import bitset { BitSet }
import ./overlays { Cause, Conflict, Overlay }
import ./resources { HoldingIndex }
import ./usage { Edit, Usage }

// The sets have numbers in a board's HoldingIndex. Like a tree, a ledger is a stack, with the bare
// board at the bottom, where `turn` is none.
pub type Ledger { pub readonly usage: Usage, held: BitSet, turn: Turn? }

// The latest overlay, and the ledger from before it.
data Turn { overlay: Text, below: Frozen<Ledger> }

pub fn Ledger.bare(take usage: Usage) -> Ledger { Ledger { held: usage.held(), usage, turn: none } }

pub fn Ledger.holds(self, number: Int) -> Bool { @held.has(number) }

// Returns `below` after the overlay, whose lines come to `edits`, or fails with its first conflict.
pub fn Ledger.above(
  below: Frozen<Ledger>,
  index: HoldingIndex,
  overlay: Overlay,
  edits: [Edit],
) -> Frozen<Ledger> {
  var usage = copy below.usage
  for next in edits { usage.apply(next) }
  after = Ledger { held: usage.held(), usage, turn: Turn { overlay: overlay.name, below } }

  if below.first_wrongly_freed(after, overlay.needs) is some(number) {
    freed = index.holdings[number]
    taker = below.taker(number) else panic("anyone may free what the board took")
    cause = Cause.frees(freed.resource, taker)
    fail Conflict { overlay: overlay.name, path: freed.path, property: none, cause }
  }

  if below.first_clash(after, index) is some((number, other)) {
    cause = Cause.already_held(index.holdings[other], after.taker(other))
    fail Conflict {
      overlay: overlay.name,
      path: index.holdings[number].path,
      property: none,
      cause,
    }
  }

  Frozen.of(after)
}

// Returns the overlay that last took this holding, or none for the board.
fn Ledger.taker(self, number: Size) -> Text? {
  turn = try @turn
  if @held.has(number) and not turn.below.held.has(number) { return turn.overlay }
  turn.below.taker(number)
}

// Returns all that's held here and not in `other`.
fn Ledger.held_beyond(self, other: Ledger) -> BitSet {
  var extra = copy @held
  extra.remove_all(other.held)
  extra
}

fn Ledger.first_wrongly_freed(self, after: Ledger, needs: [Text]) -> Size? {
  var freed = @held_beyond(after)
  if freed.is_empty() { return none }
  freed.retain_all(@taken_by_strangers(needs))
  freed.first_from(0)
}

// Returns the holdings that were last taken by an overlay that isn't in `needs`.
fn Ledger.taken_by_strangers(self, needs: [Text]) -> BitSet {
  turn = @turn else return BitSet.new()
  var taken = turn.below.taken_by_strangers(needs)
  took = @held_beyond(turn.below.value)
  if needs.has(turn.overlay) { taken.remove_all(took) } else { taken.add_all(took) }
  taken
}

// Returns the first holding that's new in `after`, though another node has kept its resource or an
// earlier node has just taken it. With it comes that node's holding.
fn Ledger.first_clash(self, after: Ledger, index: HoldingIndex) -> (Size, Size)? {
  for number in after.held_beyond(self).list() {
    for other in index.sharing(number) {
      if after.held.has(other) and (other < number or @held.has(other)) { return (number, other) }
    }
  }

  none
}
