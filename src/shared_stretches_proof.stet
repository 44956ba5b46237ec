// What it means for a shared outcome to be right, and how the proofs get from one tree to another.
part of shared_stretches

spec fn changes_of(overlay: Overlay, start: Int, end: Int) -> [Change] {
  if 0 <= start <= end <= overlay.changes.size { overlay.changes[start..end] } else { [] }
}

spec fn lines_of(overlay: Overlay, start: Int, end: Int) -> [Step] {
  steps.of_changes(overlay.name, overlay.needs, changes_of(overlay, start, end))
}

spec fn stretch_of(board: Board, pick: Int, number: Int) -> Stretch? {
  all = try board.stretches.get(pick)
  all.get(number)
}

// `tree` has all of `picks` but the last, and that one's first `done` changes. `setters` is
// its index.
pub spec fn has_reached(
  tree: Tree,
  setters: Setters,
  board: Board,
  picks: [Size],
  done: Int,
) -> Bool {
  pick = picks.last() else return false
  choice = board.choices.get(pick) else return false
  earlier = steps.of_picks(board, holding_rules.earlier(picks))
  0 <= done <= choice.overlay.changes.size
    and steps.give(board.bare.value, earlier + lines_of(choice.overlay.value, 0, done), tree)
    and setters.cover_with(choice.overlay.setter.value, tree)
}

// This is what the stretch's lines do to `below`.
spec fn fits(
  outcome: Outcome<Frozen<Layer>>,
  below: Tree,
  overlay: Overlay,
  stretch: Stretch,
) -> Bool {
  changes = changes_of(overlay, stretch.start, stretch.end)
  lines = lines_of(overlay, stretch.start, stretch.end)
  match outcome {
    :clean(layer) => steps.are_clean(below, lines)
      and layer.deletes_nothing()
      and (every path: NodePath {
        (layer.written_at(path) is not none) == likeness.write(changes, path)
          and (layer.written_at(path) is none or steps.presence(below, lines, path) is :present)
      })
      and every path: NodePath, name: Text {
        if layer.written_at(path) is some(properties) {
          steps.held_as(properties.get(name)) == steps.held(below, lines, path, name)
        }
      }
    :conflict(conflict) => steps.stop_at(below, lines, conflict)
  }
}

// The stretch can't tell `tree` from the one that it would meet after just `influences`.
spec fn is_as_after(
  tree: Tree,
  board: Board,
  influences: [Size],
  overlay: Overlay,
  stretch: Stretch,
) -> Bool {
  earlier = steps.of_picks(board, influences) + lines_of(overlay, 0, stretch.start)
  changes = changes_of(overlay, stretch.start, stretch.end)
  likeness.are_alike(tree, [], board.bare.value, earlier, changes)
}

// It fits every tree that the stretch could meet on this occasion.
pub spec fn is_right(outcome: Outcome<Frozen<Layer>>, boards: [Board], occasion: Occasion) -> Bool {
  board = boards.get(occasion.board) else return false
  choice = board.choices.get(occasion.pick) else return false
  stretch = stretch_of(board, occasion.pick, occasion.number) else return false
  every below: Tree {
    if is_as_after(below, board, occasion.influences, choice.overlay.value, stretch) {
      fits(outcome, below, choice.overlay.value, stretch)
    }
  }
}

// What some more of the last pick's changes do to `below` is what they do to the combination.
proof fn carry_on(
  below: Tree,
  setters: Setters,
  board: Board,
  picks: [Size],
  start: Int,
  end: Int,
) {
  require has_reached(below, setters, board, picks, start)

  spec overlay = board.choices[picks[picks.size - 1]].overlay.value

  require start <= end <= overlay.changes.size

  spec earlier = steps.of_picks(board, holding_rules.earlier(picks))
  spec taken = earlier + lines_of(overlay, 0, start)
  spec more = lines_of(overlay, start, end)
  spec later = lines_of(overlay, end, overlay.changes.size)
  claim every next: Tree, index: Setters {
    if steps.give(below, more, next) and index.cover_with(overlay.setter.value, next) {
      has_reached(next, index, board, picks, end)
    }
  }

  claim every conflict: Conflict {
    if steps.stop_at(below, more, conflict) {
      steps.stop_at(board.bare.value, steps.of_picks(board, picks), conflict)
    }
  } by {
    if steps.stop_at(below, more, conflict) {
      steps.conflict_stands(board.bare.value, taken + more, later, conflict)
    }
  }

  prove taken + more == earlier + lines_of(overlay, 0, end)
  prove steps.of_picks(board, picks) == earlier + steps.of_overlay(overlay)
  prove overlay.changes == overlay.changes[..end] + overlay.changes[end..]
  prove steps.of_overlay(overlay) == lines_of(overlay, 0, end) + later
  prove taken + more + later == steps.of_picks(board, picks)
  steps.carry_on(board.bare.value, taken, below, more)
}

proof fn occasion_has_come(
  below: Tree,
  setters: Setters,
  board: Board,
  picks: [Size],
  stretch: Stretch,
) {
  require has_reached(below, setters, board, picks, stretch.start)

  spec pick = picks[picks.size - 1]

  require stretch.is_right(board.choices, pick)

  spec overlay = board.choices[pick].overlay.value
  spec influences = likeness.influences_among(picks[..picks.size - 1], stretch.influences, pick)
  claim is_as_after(below, board, influences, overlay, stretch)

  bare = board.bare.value
  earlier = steps.of_picks(board, picks[..picks.size - 1])
  own = lines_of(overlay, 0, stretch.start)
  changes = changes_of(overlay, stretch.start, stretch.end)
  likeness.begin_clean(bare, earlier, own)
  likeness.only_influences_matter(board, picks[..picks.size - 1], stretch.influences, pick, changes)
  likeness.stay_alike(bare, earlier, steps.of_picks(board, influences), own, changes)
}

proof fn fits_all_alike(
  outcome: Outcome<Frozen<Layer>>,
  below: Tree,
  board: Board,
  influences: [Size],
  overlay: Overlay,
  stretch: Stretch,
) {
  require stretch.is_in(overlay) and fits(outcome, below, overlay, stretch)
  require is_as_after(below, board, influences, overlay, stretch)

  spec changes = changes_of(overlay, stretch.start, stretch.end)
  claim every other: Tree {
    if is_as_after(other, board, influences, overlay, stretch) {
      fits(outcome, other, overlay, stretch)
    }
  } by {
    if is_as_after(other, board, influences, overlay, stretch) {
      likeness.outcome_is_same(below, other, lines_of(overlay, stretch.start, stretch.end), changes)
    }
  }

  likeness.own_lines_stay_within(overlay.name, overlay.needs, changes)
}

// Each value in `next` is in `below` too, or is one that this overlay's setter lists.
spec fn has_no_other_values(next: Tree, below: Tree, overlay: Overlay) -> Bool {
  every setter: Text, path: NodePath, name: Text {
    if next.is_set_by(setter, path, name) {
      below.is_set_by(setter, path, name) or overlay.setter.lists(setter, path)
    }
  }
}

proof fn layer_can_be_laid(
  layer: Frozen<Layer>,
  below: Tree,
  next: Tree,
  overlay: Overlay,
  stretch: Stretch,
) {
  require stretch.is_in(overlay) and fits(:clean(layer), below, overlay, stretch)
  require next.is_made_of(layer.value, below)

  spec lines = lines_of(overlay, stretch.start, stretch.end)
  claim steps.give(below, lines, next) and has_no_other_values(next, below, overlay)

  changes = changes_of(overlay, stretch.start, stretch.end)
  likeness.own_lines_stay_within(overlay.name, overlay.needs, changes)
  likeness.other_nodes_stay(below, lines, changes)
  prove every step in lines {
    step.overlay == overlay.name
      and if step.action is :decide(path, _, :set(_)) { overlay.setter.valued.has(path) }
  }

  prove every setter: Text, path: NodePath, name: Text {
    if next.is_set_by(setter, path, name) {
      below.is_set_by(setter, path, name) or overlay.setter.lists(setter, path)
    }
  } by {
    likeness.values_have_a_source(below, lines, setter, path, name)
  }
}
