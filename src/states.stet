// A board with some of its overlays applied.
import ./combinations { Board }
import ./ledger { Ledger }
import ./tree { Tree }

// `ledger` is none while it's still the bare board's. Otherwise, on a board without resources, the
// cores would take turns to count their references to that one ledger.
pub data State { tree: Frozen<Tree>, ledger: Frozen<Ledger>? = none }

pub fn State.bare(board: Board) -> State { State { tree: board.bare } }

// Returns the state after the board's choice at `pick`, or fails with that overlay's first
// conflict. Resources are judged only if none of its lines conflicted.
pub fn State.after(self, board: Board, pick: Size) -> State {
  overlay = board.choices[pick].overlay
  tree = match overlay.applied_to(@tree) {
    :applied(next) => next
    :conflict(conflict) => fail conflict
  }

  edits = board.inventory.edits[pick]
  if edits.is_empty() { return State { tree, ledger: @ledger } }
  below = @ledger else board.inventory.bare
  State { tree, ledger: Ledger.above(below, board.inventory.index, overlay.value, edits) }
}
