// Why a stretch of changes does the same after any overlays, as long as those that bear on it are
// the same. This is only for claims. `changes` are always the stretch's.
import ./combinations { Board }
import ./overlays { Change, Conflict }
import ./steps { Step, are_clean, held, held_in, presence, presence_in, stop_at }
import ./stretches
import ./tree { NodePath, Tree }

pub spec fn write(changes: [Change], path: [Text]) -> Bool {
  any change in changes { change.writes(path) }
}

// The changes write the node at `path`, or add a child to it.
spec fn look_at(changes: [Change], path: [Text]) -> Bool {
  any change in changes {
    change.writes(path) or (change is :add(at, _, _) and path == at[..max(at.size - 1, 0)])
  }
}

// The changes can't tell what these steps make of one tree from what those make of the other.
pub spec fn are_alike(a: Tree, these: [Step], b: Tree, those: [Step], changes: [Change]) -> Bool {
  (every path: NodePath {
    if look_at(changes, path) { presence(a, these, path) == presence(b, those, path) }
  })
    and every path: NodePath, name: Text {
      if write(changes, path) { held(a, these, path, name) == held(b, those, path, name) }
    }
}

spec fn stays_within(step: Step, changes: [Change]) -> Bool {
  match step.action {
    :open(path, needed, _) => write(changes, path) and look_at(changes, needed)
    :decide(path, _, _) => write(changes, path)
    :delete(_, _) => false
  }
}

pub spec fn stay_within(lines: [Step], changes: [Change]) -> Bool {
  every step in lines { stays_within(step, changes) }
}

pub proof fn own_lines_stay_within(overlay: Text, needs: [Text], changes: [Change]) {
  require every change in changes { change is not :delete(_) }
  claim stay_within(steps.of_changes(overlay, needs, changes), changes)
}

// The stretch's lines have the same outcome on two trees that are alike.
pub proof fn outcome_is_same(a: Tree, b: Tree, lines: [Step], changes: [Change]) {
  require are_alike(a, [], b, [], changes) and stay_within(lines, changes)
  claim are_alike(a, lines, b, lines, changes)
  claim are_clean(a, lines) == are_clean(b, lines)
  claim every conflict: Conflict { stop_at(a, lines, conflict) == stop_at(b, lines, conflict) }

  if lines.size > 0 { outcome_is_same(a, b, lines[..lines.size - 1], changes) }
}

pub proof fn other_nodes_stay(start: Tree, lines: [Step], changes: [Change]) {
  require stay_within(lines, changes)
  claim every path: NodePath {
    write(changes, path) or presence(start, lines, path) == presence_in(start, path)
  }

  claim every path: NodePath, name: Text {
    write(changes, path) or held(start, lines, path, name) == held_in(start, path, name)
  }

  if lines.size > 0 { other_nodes_stay(start, lines[..lines.size - 1], changes) }
}

// An overlay has a value after clean lines only if it had one before, or one of them gave it.
pub proof fn values_have_a_source(
  start: Tree,
  lines: [Step],
  overlay: Text,
  path: NodePath,
  name: Text,
) {
  require are_clean(start, lines)

  spec now = held(start, lines, path, name)
  claim if now.value is not none and now.decided_by.has(overlay) {
    start.is_set_by(overlay, path, name) or any step in lines {
      step.overlay == overlay and step.action is :decide(at, _, :set(_)) and at == path
    }
  }

  if lines.size > 0 {
    values_have_a_source(start, lines[..lines.size - 1], overlay, path, name)
  }
}

pub proof fn stay_alike(
  start: Tree,
  these: [Step],
  those: [Step],
  more: [Step],
  changes: [Change],
) {
  require are_alike(start, these, start, those, changes)
  claim are_alike(start, these + more, start, those + more, changes)

  if more.size > 0 {
    stay_alike(start, these, those, more[..more.size - 1], changes)
  }
}

pub proof fn begin_clean(start: Tree, lines: [Step], more: [Step]) {
  require are_clean(start, lines + more)
  claim are_clean(start, lines)

  if more.size > 0 { begin_clean(start, lines, more[..more.size - 1]) }
}

spec fn keeps_away(step: Step, changes: [Change]) -> Bool {
  match step.action {
    :open(path, needed, _) => path == needed or not look_at(changes, path)
    :decide(path, _, _) => not write(changes, path)
    :delete(top, _) => every path: NodePath {
      not (look_at(changes, path) and top.is_prefix_of(path))
    }
  }
}

proof fn go_unnoticed(start: Tree, lines: [Step], more: [Step], changes: [Change]) {
  require are_clean(start, lines + more)
  require every step in more { keeps_away(step, changes) }
  claim are_alike(start, lines + more, start, lines, changes)

  if more.size > 0 { go_unnoticed(start, lines, more[..more.size - 1], changes) }
}

pub spec fn bear_on(others: [Change], changes: [Change]) -> Bool {
  any other in others {
    any change in changes { stretches.bears_on(other, change) }
  }
}

proof fn lines_keep_away(overlay: Text, needs: [Text], others: [Change], changes: [Change]) {
  require not bear_on(others, changes)
  claim every step in steps.of_changes(overlay, needs, others) { keeps_away(step, changes) }
}

// A pick that isn't before `position` counts too, though no permitted combination has one.
pub spec fn influences_among(picks: [Size], influences: [Size], position: Int) -> [Size] {
  picks.filter(pick => pick >= position or influences.has(pick))
}

// Leaving out the overlays that aren't influences makes no difference to the stretch.
pub proof fn only_influences_matter(
  board: Board,
  picks: [Size],
  influences: [Size],
  position: Size,
  changes: [Change],
) {
  spec bare = board.bare.value

  require are_clean(bare, steps.of_picks(board, picks))
  require every change in changes {
    stretches.has_only(influences, change, board.choices, position)
  }

  claim are_alike(
    bare,
    steps.of_picks(board, picks),
    bare,
    steps.of_picks(board, influences_among(picks, influences, position)),
    changes,
  )

  if picks.last() is some(pick) {
    rest = picks[..picks.size - 1]
    earlier = steps.of_picks(board, rest)
    kept = influences_among(rest, influences, position)
    more = steps.of_picks(board, [pick])
    begin_clean(bare, earlier, more)
    only_influences_matter(board, rest, influences, position, changes)
    if pick >= position or influences.has(pick) {
      stay_alike(bare, earlier, steps.of_picks(board, kept), more, changes)
    } else {
      if board.choices.get(pick) is some(choice) {
        lines_keep_away(choice.overlay.name, choice.overlay.needs, choice.overlay.changes, changes)
      }

      go_unnoticed(bare, earlier, more, changes)
    }
  }
}
