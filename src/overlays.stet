// What an overlay does to a tree, and when it conflicts with the ones before it.
part overlays_proof

import ./path_index { PathIndex }
import ./resources { Holding, Resource }
import ./setters { Deleter, Setter, Setters }
import ./steps
import ./tree { Decision, NodePath, Properties, PropertyState, Tree }

// `setter` has each node where it sets a value, so that a later deletion needn't search for them.
pub type Overlay {
  pub readonly name: Text,
  pub readonly needs: List<Text>,
  pub readonly changes: List<Change>,
  pub readonly setter: Frozen<Setter>,
}
  claim @setter.name == @name
  claim every change in @changes {
    if change.valued_path() is some(path) { @setter.valued.has(path) }
  }

// An `add` needs the node's parent to exist, and a `patch` needs the node itself.
pub type Change =
  | add(path: NodePath, properties: List<Property>, uses: List<Text>)
  | patch(path: NodePath, properties: List<Property>, uses: List<Text>)
  | delete(path: PathBelowRoot)

pub type PathBelowRoot = NodePath where not it.is_empty()

pub data Property { name: Text, decision: Decision }

// The first thing that `overlay` couldn't do. `property` is none for a change that names none,
// and for a conflict over a resource.
pub data Conflict { overlay: Text, path: NodePath, property: Text?, cause: Cause }

pub type Cause =
  | already_decided(earlier: PropertyState, wanted: Decision)
  | missing_node(needed: NodePath, deleted_by: Text?)
  | deletes_value(value: Text, set_by: List<Text>, top: NodePath)  // Only those that object.
  | frees(resource: Resource, taken_by: Text)
  | already_held(holder: Holding, taken_by: Text?)  // `taken_by` is none for the board.

pub fn Overlay.new(name: Str, take needs: List<Text>, take changes: List<Change>) -> Overlay {
  valued = PathIndex.new(changes.filter_map(change => change.valued_path()))
  Overlay { name, needs, changes, setter: Frozen.of(Setter { name, valued }) }
}

fn Change.valued_path(self) -> NodePath? {
  match self {
    :add(path, properties, _) | :patch(path, properties, _) if has_value(properties) => path
    else => none
  }
}

fn has_value(properties: [Property]) -> Bool {
  properties.any(property => property.decision is :set(_))
}

// Returns `below` with the changes from `start` up to `end` applied, or fails with their first
// conflict. `setters` is the index of the earlier overlays' values.
pub fn Overlay.applied_to(
  self,
  below: Frozen<Tree>,
  edit setters: Setters,
  start: Size,
  end: Size,
) -> Tree {
  require start <= end <= @changes.size

  spec lines = steps.of_changes(@name, @needs, @changes[start..end])
  spec is_given = (old setters).cover_with(@setter.value, below.value)
  claim if is_given and succeeds {
    steps.give(below.value, lines, result) and setters.cover_with(@setter.value, result)
  }

  claim if is_given and fails conflict { steps.stop_at(below.value, lines, conflict) }
  claim if succeeds { has_written_just(result, @changes[start..end]) }

  var next = Tree.above(below, @name)
  changes = @changes[start..end]
  for done, change in changes {
    spec earlier = steps.of_changes(@name, @needs, changes[..done])

    invariant next.layer().author == @name and has_written_just(next, changes[..done])
    invariant if is_given {
      steps.give(below.value, earlier, next) and setters.cover_with(@setter.value, next)
    }

    spec taken = steps.of_change(@name, @needs, change)
    proof if is_given { steps.carry_on(below.value, earlier, next, taken) }
    @apply(change, edit next, edit setters) catch conflict {
      spec later = steps.of_changes(@name, @needs, changes[done + 1..])
      proof if is_given {
        steps.conflict_stands(below.value, earlier + taken, later, conflict)
      }

      prove earlier + taken + later == lines
      fail conflict
    }
  }

  next
}

fn Overlay.apply(self, change: Change, edit next: Tree, edit setters: Setters) {
  proved require next.layer().author == @name and @changes.has(change)

  spec taken = steps.of_change(@name, @needs, change)
  spec is_given = (old setters).cover_with(@setter.value, old next)
  claim if is_given and succeeds {
    steps.give(old next, taken, next) and setters.cover_with(@setter.value, next)
  }

  claim if is_given and fails conflict { steps.stop_at(old next, taken, conflict) }
  claim if change is :add(path, _, _) | :patch(path, _, _) and succeeds {
    next.has_written_also(path, old next)
  }

  match change {
    :add(path, properties, _) => write(edit next, path, properties, needed: tree.parent(path))
    :patch(path, properties, _) => write(edit next, path, properties, needed: path)
    :delete(top) => {
      if @deletion_conflict(top, next, setters) is some(conflict) { fail conflict }
      next.remove(top)
      if not @needs.is_empty() { setters.forget(top) }  // Otherwise it took no overlay's values.
    }
  }
}

// Returns the conflict over the first value that this overlay may not delete with `top`.
fn Overlay.deletion_conflict(self, top: [Text], next: Tree, setters: Setters) -> Conflict? {
  spec step = steps.Step { overlay: @name, action: :delete(top, @needs) }
  spec is_given = setters.cover_with(@setter.value, next)
  claim if is_given { (result is none) == steps.can_follow(next, [], step) }
  claim if is_given and result is some(conflict) { steps.reports(next, [], step, conflict) }

  deleter = Deleter { name: @name, needs: @needs }
  prove every at: NodePath, name: Text {
    if steps.wrongly_deletes(next, [], step, at, name) { deleter.is_blocked_at(next, at) }
  }

  path = try setters.first_blocking(deleter, next, top)
  properties = next.properties_at(path) else panic("a node that has a value is there")
  kept = properties.filter((_, state) => deleter.is_blocked_by(state))
  name = kept.keys().min() else panic("a stranger set one of this node's values")
  prove every other: Text {
    if steps.wrongly_deletes(next, [], step, path, other) { kept.has(other) }
  }

  prove every other, _ in kept { name <= other }
  prove steps.wrongly_deletes(next, [], step, path, name)
  state = properties[name]
  :set(value) = state.decision else panic("only a value stands in the way of a deletion")
  set_by = state.decided_by.filter(overlay => deleter.is_stranger(overlay))
  Conflict { overlay: @name, path, property: name, cause: :deletes_value(value, set_by, top) }
}

// Sets or unsets the properties of the node at `path`, as long as there's a node at `needed`.
fn write(edit next: Tree, path: [Text], properties: [Property], needed: [Text]) {
  spec taken = steps.of_block((old next).layer().author, path, properties, needed)
  claim if succeeds { steps.give(old next, taken, next) }
  claim if fails conflict { steps.stop_at(old next, taken, conflict) }
  claim gains_only(old next, next, path, properties)
  claim if succeeds { next.has_written_also(path, old next) }

  found = next.find(needed)
  if found is not :present(_) {
    cause = Cause.missing_node(needed, if found is :deleted(by) { by } else { none })
    conflict = Conflict {
      overlay: next.layer().author,
      path,
      property: properties.first()?.name,
      cause,
    }

    proof steps.conflict_stands(next, taken[..1], taken[1..], conflict)
    fail conflict
  }

  own = if needed == path { found } else { next.find(path) }
  var states: Properties = if own is :present(had) { had } else { Map() }
  for done, property in properties {
    invariant would_give(next, taken[..done + 1], path, states)
    invariant would_gain_only(next, states, path, properties)

    if decide(edit states, property, next.layer().author) is some(earlier) {
      cause = Cause.already_decided(earlier, property.decision)
      conflict = Conflict { overlay: next.layer().author, path, property: property.name, cause }
      proof steps.conflict_stands(next, taken[..done + 2], taken[done + 2..], conflict)
      fail conflict
    }
  }

  next.put(path, states)
}

// Sets or unsets a property, unless an overlay has decided otherwise, and then returns what stands.
fn decide(edit states: Properties, property: Property, overlay: Str) -> PropertyState? {
  decision = property.decision
  edit state = states.get_or_insert_by(property.name, () => PropertyState { decision })
  if state.decision != decision {
    if not state.decided_by.is_empty() { return state }
    state.decision = decision
  }

  state.decided_by.push_unique(overlay)
  none
}
