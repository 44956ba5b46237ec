// The terms that the claims in overlays.stet use, beyond those of steps.stet.
part of overlays

// This is an `add` or a `patch` of the node at `path`.
pub spec fn Change.writes(self, path: [Text]) -> Bool {
  self is :add(at, _, _) | :patch(at, _, _) and at == path
}

// Unless one of the changes is a deletion, the top layer has just the nodes that they write.
spec fn has_written_just(next: Tree, changes: [Change]) -> Bool {
  if any change in changes { change is :delete(_) } { return true }
  next.layer().deletes_nothing() and every path: NodePath {
    next.has_written(path) == any change in changes { change.writes(path) }
  }
}

// A value that's new in `after` is its author's, from these properties of the node at `path`.
spec fn gains_only(before: Tree, after: Tree, path: [Text], properties: [Property]) -> Bool {
  every overlay: Text, other: NodePath, name: Text {
    if after.is_set_by(overlay, other, name) and not before.is_set_by(overlay, other, name) {
      overlay == before.layer().author and other == path and has_value(properties)
    }
  }
}

// The same, of the `states` that are about to be put at `path`.
spec fn would_gain_only(
  before: Tree,
  states: Properties,
  path: [Text],
  properties: [Property],
) -> Bool {
  every name, state in states {
    state.decision is :unset or every overlay in state.decided_by {
      before.is_set_by(overlay, path, name)
        or (overlay == before.layer().author and has_value(properties))
    }
  }
}

// These steps are clean, and putting `states` at `path` would give the tree that they give.
spec fn would_give(before: Tree, taken: [steps.Step], path: [Text], states: Properties) -> Bool {
  steps.are_clean(before, taken)
    and (every other: NodePath {
      steps.presence(before, taken, other)
        == if other == path { :present } else { steps.presence_in(before, other) }
    })
    and every other: NodePath, name: Text {
      steps.held(before, taken, other, name)
        == if other == path {
          steps.held_as(states.get(name))
        } else {
          steps.held_in(before, other, name)
        }
    }
}
