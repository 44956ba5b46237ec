// A board with some of its overlays applied.
import ./combinations { Board }
import ./ledger { Ledger }
import ./tree { Tree }

pub data State { tree: Frozen<Tree>, ledger: Frozen<Ledger> }

pub fn State.bare(board: Board) -> State {
  State { tree: board.bare, ledger: board.inventory.bare }
}

// Returns the state after the board's choice at `pick`, or fails with that overlay's first
// conflict. Resources are judged only if none of its lines conflicted.
pub fn State.after(self, board: Board, pick: Size) -> State {
  overlay = board.choices[pick].overlay
  tree = match overlay.applied_to(@tree) {
    :applied(next) => next
    :conflict(conflict) => fail conflict
  }

  inventory = board.inventory
  State {
    tree,
    ledger: Ledger.above(@ledger, inventory.index, overlay.value, inventory.edits[pick]),
  }
}
