// A board with some of its overlays applied.
part states_proof

import ./combinations { Board, Combination }
import ./holding_rules
import ./ledger { Ledger }
import ./overlays { Cause, Conflict }
import ./resources { Holding }
import ./setters { Setters }
import ./shared_stretches { Stretches }
import ./steps
import ./tree { Tree }
import ./usage

// `ledger` is none while it's still the bare board's. Otherwise, on a board without resources, the
// cores would take turns to count their references to that one ledger.
pub data State {
  tree: Frozen<Tree>,
  setters: Setters = Setters.new(),
  ledger: Frozen<Ledger>? = none,
}

// All of `picks` apply cleanly to the bare board, and give this tree and this ledger.
pub spec fn State.is_right(self, board: Board, picks: [Size]) -> Bool {
  holding_rules.are_clean(board, picks)
    and steps.give(board.bare.value, steps.of_picks(board, picks), @tree.value)
    and @setters.cover(@tree.value)
    and is_ledger_for((@ledger else board.inventory.bare).value, board, picks)
}

pub fn State.bare(board: Board) -> State {
  claim result.is_right(board, [])

  proof bare_ledger_is_right(board)
  State { tree: board.bare }
}

// Applies the prefix's last pick to the state that the others gave, or fails with its first
// conflict. Its resources are judged only if none of its lines conflicted.
pub fn State.after(self, boards: [Board], prefix: Combination) -> State {
  require prefix.board < boards.size

  spec own = boards[prefix.board]
  spec is_given = @is_right(own, holding_rules.earlier(prefix.picks))
  claim if is_given and shared_stretches.answers_were_right(boards) and succeeds {
    result.is_right(own, prefix.picks)
  }

  claim if is_given and shared_stretches.answers_were_right(boards) and fails conflict {
    holding_rules.stop_at(own, prefix.picks, conflict)
  }

  claim before Stretches.publish(occasion, outcome) {
    if is_given and shared_stretches.answers_were_right(boards) {
      shared_stretches.is_right(outcome, boards, occasion)
    }
  }

  board = boards[prefix.board]
  picks = prefix.picks
  pick = picks[picks.size - 1]
  overlay = board.choices[pick].overlay
  var setters = @setters
  tree = shared_stretches.apply_last(boards, prefix, @tree, edit setters)
  setters.add(overlay.setter)

  edits = board.inventory.edits[pick]
  below = if @ledger is some(own) { own } else { board.inventory.bare }
  if edits.is_empty() {
    proof if is_given { nothing_changes(below.value, board, picks) }
    return State { tree, setters, ledger: @ledger }
  }

  ledger = Ledger.above(below, overlay.name, edits)
  proof if is_given { ledger_follows(below.value, ledger, board, picks) }
  if resource_conflict(below.value, ledger, board, picks) is some(conflict) { fail conflict }
  State { tree, setters, ledger: Frozen.of(ledger) }
}

// Returns the first thing that the last of `picks` wrongly freed, or else wrongly took.
fn resource_conflict(before: Ledger, after: Ledger, board: Board, picks: [Size]) -> Conflict? {
  claim if are_ledgers_around(before, after, board, picks) {
    if result is some(conflict) {
      holding_rules.reports(board, picks, conflict) and not holding_rules.is_fair(board, picks)
    } else {
      holding_rules.is_fair(board, picks)
    }
  }

  overlay = board.choices[picks[picks.size - 1]].overlay
  holdings = board.inventory.index.holdings
  freed = before.first_wrongly_freed(after, overlay.needs)
  proof if are_ledgers_around(before, after, board, picks) {
    freed_first(before, after, board, picks, overlay.needs, freed)
  }

  if freed is some(number) {
    taker = before.find_taker(number) else panic("anyone may free what the board took")
    cause = Cause.frees(holdings[number].resource, taker)
    return Conflict { overlay: overlay.name, path: holdings[number].path, property: none, cause }
  }

  clash = before.first_clash(after, board.inventory.index)
  proof if are_ledgers_around(before, after, board, picks) {
    clashed_first(before, after, board, picks, clash)
  }

  (number, rival) = try clash
  cause = Cause.already_held(holdings[rival], after.find_taker(rival))
  Conflict { overlay: overlay.name, path: holdings[number].path, property: none, cause }
}
