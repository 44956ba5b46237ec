// Who took each resource that a node holds, and which ones an overlay may not free or take.
import bitset { BitSet }
import ./resources { HoldingIndex }
import ./usage { Edit, Usage }

// The sets have numbers in a board's HoldingIndex. Like a tree, a ledger is a stack, with the bare
// board at the bottom, where `turn` is none.
pub type Ledger { pub readonly usage: Usage, held: BitSet, turn: Turn? }
  claim every number: Size { @held.has(number) == @usage.holds(number) }

// The latest overlay, and the ledger from before it.
data Turn { overlay: Text, below: Frozen<Ledger> }

// The overlay that last took this holding, or none for the board.
pub spec fn Ledger.taker(self, number: Size) -> Text? {
  turn = try @turn
  if @holds(number) and not turn.below.holds(number) { return turn.overlay }
  turn.below.taker(number)
}

pub spec fn Ledger.is_taken_by_stranger(self, number: Size, needs: [Text]) -> Bool {
  @taker(number) is some(overlay) and not needs.has(overlay)
}

pub spec fn Ledger.is_wrongly_freed(self, after: Ledger, needs: [Text], number: Size) -> Bool {
  @holds(number) and not after.holds(number) and @is_taken_by_stranger(number, needs)
}

// `number` is new in `after`, though `rival` has kept its resource, or has just taken it first.
pub spec fn Ledger.is_clash(
  self,
  after: Ledger,
  index: HoldingIndex,
  number: Size,
  rival: Size,
) -> Bool {
  number < index.holdings.size
    and rival < index.holdings.size
    and index.holdings[rival].resource == index.holdings[number].resource
    and after.holds(number)
    and not @holds(number)
    and after.holds(rival)
    and (rival < number or @holds(rival))
}

// This is what an overlay's edits make of `below`.
pub spec fn Ledger.is_above(self, below: Ledger, overlay: Str, edits: [Edit]) -> Bool {
  @usage.follows(below.usage, edits) and every number: Size {
    if @holds(number) and not below.holds(number) {
      @taker(number) == overlay
    } else {
      @taker(number) == below.taker(number)
    }
  }
}

pub fn Ledger.bare(take usage: Usage) -> Ledger { Ledger { held: usage.held(), usage, turn: none } }

pub fn Ledger.above(take below: Frozen<Ledger>, overlay: Str, edits: [Edit]) -> Ledger {
  claim result.is_above((old below).value, overlay, edits)

  var usage = copy below.usage
  for next in edits { usage.apply(next) }
  Ledger { held: usage.held(), usage, turn: Turn { overlay, below } }
}

pub fn Ledger.holds(self, number: Size) -> Bool { @held.has(number) }

pub fn Ledger.find_taker(self, number: Size) -> Text? {
  claim result == @taker(number)

  turn = try @turn
  if @held.has(number) and not turn.below.held.has(number) { return turn.overlay }
  turn.below.find_taker(number)
}

// Returns all that's held here and not in `other`.
fn Ledger.held_beyond(self, other: Ledger) -> BitSet {
  var extra = copy @held
  extra.remove_all(other.held)
  extra
}

// Returns the first holding that's gone in `after`, and that an overlay outside `needs` took.
pub fn Ledger.first_wrongly_freed(self, after: Ledger, needs: [Text]) -> Size? {
  claim if result is some(first) { @is_wrongly_freed(after, needs, first) }
  claim every number: Size {
    if @is_wrongly_freed(after, needs, number) { result is some(first) and first <= number }
  }

  var freed = @held_beyond(after)
  if freed.is_empty() { return none }
  freed.retain_all(@taken_by_strangers(needs))
  freed.first_from(0)
}

fn Ledger.taken_by_strangers(self, needs: [Text]) -> BitSet {
  claim every number: Size { result.has(number) == @is_taken_by_stranger(number, needs) }

  turn = @turn else return BitSet.new()
  var taken = turn.below.taken_by_strangers(needs)
  took = @held_beyond(turn.below.value)
  if needs.has(turn.overlay) { taken.remove_all(took) } else { taken.add_all(took) }
  taken
}

// Returns the first holding that's new in `after` though another node has its resource, and that
// node's holding.
pub fn Ledger.first_clash(self, after: Ledger, index: HoldingIndex) -> (Size, Size)? {
  claim if result is some((first, rival)) { @is_clash(after, index, first, rival) }
  claim every number: Size, rival: Size {
    if @is_clash(after, index, number, rival) { result is some((first, _)) and first <= number }
  }

  var contested = after.held_beyond(self)
  contested.retain_all(index.contested)
  taken = contested.list()
  for done, number in taken {
    invariant every seen in taken[..done] {
      every rival: Size { not @is_clash(after, index, seen, rival) }
    }

    for rival in index.sharing(number) {
      if after.held.has(rival) and (rival < number or @held.has(rival)) { return (number, rival) }
    }
  }

  none
}
