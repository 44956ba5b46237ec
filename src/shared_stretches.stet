// Applies an overlay's lines to a tree. The workers share what each of its stretches does, so one
// that's late in `allow` isn't applied again for every combination of the overlays before it.
part shared_stretches_proof

import ./combinations { Board, Combination }
import ./holding_rules
import ./likeness
import ./outcomes { Outcome }
import ./overlays { Change, Conflict, Overlay }
import ./setters { Setters }
import ./steps { Step }
import ./stretches { Stretch }
import ./tree { Layer, NodePath, Tree }

pub locked port Stretches = StretchTable { get, publish, forget_passed }

// The stretch with this number in a board's choice, after just these of its influences.
pub data Occasion { board: Size, pick: Size, number: Size, influences: List<Size> }

// What a stretch did on an occasion, and so does whenever that comes again. `board` is the first
// one that the run may still need.
pub type StretchTable { known: Map<Occasion, Outcome<Frozen<Layer>>> = Map(), board: Size = 0 }
  // An outcome never changes while it's in the table.
  claim every method {
    every occasion, outcome in old @known {
      if @known.get(occasion) is some(now) { identical(now, outcome) }
    }
  }

  // Only publishing a wrong outcome could put one in the table.
  claim every method except [publish] {
    every boards: List<Board> {
      if (old self).is_right(boards) { @is_right(boards) }
    }
  }

spec fn StretchTable.is_right(self, boards: [Board]) -> Bool {
  every occasion, outcome in @known { is_right(outcome, boards, occasion) }
}

// What a worker relies on, for the same reasons as with the table of prefixes.
pub spec fn answers_were_right(boards: [Board]) -> Bool {
  every Stretches.get(occasion) returned found {
    if found is some(outcome) { is_right(outcome, boards, occasion) }
  }
}

pub fn StretchTable.new() -> StretchTable {
  claim every boards: List<Board> { result.is_right(boards) }

  StretchTable {}
}

fn StretchTable.get(self, occasion: Occasion) -> Outcome<Frozen<Layer>>? {
  claim every boards: List<Board> {
    if @is_right(boards) and result is some(outcome) { is_right(outcome, boards, occasion) }
  }

  @known.get(occasion)
}

fn StretchTable.publish(edit self, take occasion: Occasion, take outcome: Outcome<Frozen<Layer>>) {
  claim every boards: List<Board> {
    if (old self).is_right(boards) and is_right(old outcome, boards, old occasion) {
      @is_right(boards)
    }
  }

  if not @known.has(occasion) { @known[occasion] = outcome }
}

// Drops all that belongs to the boards before `board`.
fn StretchTable.forget_passed(edit self, board: Size) {
  if board == @board { return }
  @board = board
  @known.retain((occasion, _) => occasion.board >= board)
}

// Applies the prefix's last pick to the tree that the others gave, or fails with the first conflict
// of its lines.
pub fn apply_last(
  boards: [Board],
  prefix: Combination,
  below: Frozen<Tree>,
  edit setters: Setters,
) -> Frozen<Tree> {
  require prefix.board < boards.size

  spec own = boards[prefix.board]
  spec lines = steps.of_picks(own, prefix.picks)
  spec is_given = has_reached(below.value, old setters, own, prefix.picks, 0)
  claim if is_given and answers_were_right(boards) and succeeds {
    steps.give(own.bare.value, lines, result.value)
      and own.choices.get(prefix.picks.last() else 0) is some(choice)
      and setters.cover_with(choice.overlay.setter.value, result.value)
  }

  claim if is_given and answers_were_right(boards) and fails conflict {
    steps.stop_at(own.bare.value, lines, conflict)
  }

  claim before Stretches.publish(occasion, outcome) {
    if is_given and answers_were_right(boards) { is_right(outcome, boards, occasion) }
  }

  board = boards[prefix.board]
  picks = prefix.picks
  pick = picks[picks.size - 1]
  var tree = below, done = 0
  for number, stretch in board.stretches[pick] {
    invariant if is_given and answers_were_right(boards) {
      has_reached(tree.value, setters, board, picks, done)
    }

    tree = apply_afresh(board, picks, done, stretch.start, tree, edit setters)
    tree = apply_shared(boards, prefix, number, tree, setters)
    done = stretch.end
  }

  apply_afresh(board, picks, done, board.choices[pick].overlay.changes.size, tree, edit setters)
}

// Applies the last pick's changes from `start` up to `end`, line by line.
fn apply_afresh(
  board: Board,
  picks: [Size],
  start: Size,
  end: Size,
  below: Frozen<Tree>,
  edit setters: Setters,
) -> Frozen<Tree> {
  spec is_given = has_reached(below.value, old setters, board, picks, start)
  claim if is_given and succeeds { has_reached(result.value, setters, board, picks, end) }
  claim if is_given and fails conflict {
    steps.stop_at(board.bare.value, steps.of_picks(board, picks), conflict)
  }

  if start == end { return below }
  overlay = board.choices[picks[picks.size - 1]].overlay
  proof if is_given and start <= end <= overlay.changes.size {
    carry_on(below.value, setters, board, picks, start, end)
  }

  Frozen.of(overlay.applied_to(below, edit setters, start, end))
}

// Applies the last pick's stretch with this number, as the table says it went before.
fn apply_shared(
  boards: [Board],
  prefix: Combination,
  number: Size,
  below: Frozen<Tree>,
  setters: Setters,
) -> Frozen<Tree> {
  require prefix.board < boards.size

  spec own = boards[prefix.board]
  spec given = stretch_of(own, prefix.picks.last() else 0, number)
  spec is_given =
    given is some(it) and has_reached(below.value, setters, own, prefix.picks, it.start)
  claim if is_given and answers_were_right(boards) and succeeds {
    given is some(it) and has_reached(result.value, setters, own, prefix.picks, it.end)
  }

  claim if is_given and answers_were_right(boards) and fails conflict {
    steps.stop_at(own.bare.value, steps.of_picks(own, prefix.picks), conflict)
  }

  claim before Stretches.publish(occasion, outcome) {
    if is_given { is_right(outcome, boards, occasion) }
  }

  board = boards[prefix.board]
  picks = prefix.picks
  pick = picks[picks.size - 1]
  overlay = board.choices[pick].overlay
  stretch = board.stretches[pick][number]
  influences = stretch.influences_among(picks[..picks.size - 1], pick)
  occasion = Occasion { board: prefix.board, pick, number, influences }
  proof if is_given {
    occasion_has_come(below.value, setters, board, picks, stretch)
    carry_on(below.value, setters, board, picks, stretch.start, stretch.end)
  }

  outcome = Stretches.get(occasion) else {
    found = outcome_of(overlay.value, stretch, below, setters)
    proof if is_given {
      fits_all_alike(found, below.value, board, occasion.influences, overlay.value, stretch)
    }

    Stretches.publish(occasion, found)
    found
  }

  prove if is_given and answers_were_right(boards) {
    fits(outcome, below.value, overlay.value, stretch)
  }

  Frozen.of(lay(overlay.value, stretch, outcome.or_fail(), below))
}

fn outcome_of(
  overlay: Overlay,
  stretch: Stretch,
  below: Frozen<Tree>,
  take setters: Setters,
) -> Outcome<Frozen<Layer>> {
  claim if stretch.is_in(overlay) and (old setters).cover_with(overlay.setter.value, below.value) {
    fits(result, below.value, overlay, stretch)
  }

  outcomes.of(
    () => overlay.applied_to(below, edit setters, stretch.start, stretch.end).into_layer()
  )
}

fn lay(overlay: Overlay, stretch: Stretch, layer: Frozen<Layer>, below: Frozen<Tree>) -> Tree {
  spec is_given = stretch.is_in(overlay) and fits(:clean(layer), below.value, overlay, stretch)
  claim if is_given {
    steps.give(below.value, lines_of(overlay, stretch.start, stretch.end), result)
      and has_no_other_values(result, below.value, overlay)
  }

  next = Tree.with_layer(below, layer)
  proof if is_given {
    layer_can_be_laid(layer, below.value, next, overlay, stretch)
  }

  next
}
