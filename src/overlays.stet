// What an overlay does to a tree, and when it conflicts with the ones before it.
import ./path_index { PathIndex }
import ./resources { Holding, Resource }
import ./steps
import ./tree { Decision, Layer, NodePath, Properties, PropertyState, Setter, Tree }

// `setter` has each node where it sets a value, so that a later deletion needn't search for them.
pub type Overlay {
  pub readonly name: Text,
  pub readonly needs: List<Text>,
  pub readonly changes: List<Change>,
  setter: Frozen<Setter>,
}
  claim @setter.name == @name
  claim every change in @changes {
    if change.valued_path() is some(path) { @setter.valued.has(path) }
  }

// An `add` needs the node's parent to exist, and a `patch` needs the node itself.
pub type Change =
  | add(path: NodePath, properties: List<Property>, uses: List<Text>)
  | patch(path: NodePath, properties: List<Property>, uses: List<Text>)
  | delete(path: PathBelowRoot)

pub type PathBelowRoot = NodePath where not it.is_empty()

pub data Property { name: Text, decision: Decision }

// The first thing that `overlay` couldn't do. `property` is none for a change that names none,
// and for a conflict over a resource.
pub data Conflict { overlay: Text, path: NodePath, property: Text?, cause: Cause }

pub type Cause =
  | already_decided(earlier: PropertyState, wanted: Decision)
  | missing_node(needed: NodePath, deleted_by: Text?)
  | deletes_value(value: Text, set_by: List<Text>, top: NodePath)  // Only those that object.
  | frees(resource: Resource, taken_by: Text)
  | already_held(holder: Holding, taken_by: Text?)  // `taken_by` is none for the board.

pub fn Overlay.new(name: Str, take needs: List<Text>, take changes: List<Change>) -> Overlay {
  valued = PathIndex.new(changes.filter_map(change => change.valued_path()))
  Overlay { name, needs, changes, setter: Frozen.of(Setter { name, valued }) }
}

fn Change.valued_path(self) -> NodePath? {
  match self {
    :add(path, properties, _) | :patch(path, properties, _) if has_value(properties) => path
    else => none
  }
}

fn has_value(properties: [Property]) -> Bool {
  properties.any(property => property.decision is :set(_))
}

// This is an `add` or a `patch` of the node at `path`.
pub spec fn Change.writes(self, path: [Text]) -> Bool {
  self is :add(at, _, _) | :patch(at, _, _) and at == path
}

pub spec fn Overlay.has_value_at(self, path: [Text]) -> Bool {
  any change in @changes { change.valued_path() == path }
}

// The changes from `start` on may be applied to this tree.
pub spec fn Overlay.may_go_on(self, below: Tree, start: Int) -> Bool {
  below.is_ready_for(@setter, start > 0)
}

// Returns `below` with the changes from `start` up to `end` applied, or fails with their first
// conflict. `below` already has those before `start`.
pub fn Overlay.applied_to(self, below: Frozen<Tree>, start: Size, end: Size) -> Tree {
  require start <= end <= @changes.size

  spec lines = steps.of_changes(@name, @needs, @changes[start..end])
  claim if @may_go_on(below.value, start) and succeeds {
    steps.give(below.value, lines, result) and @may_go_on(result, end)
  }

  claim if @may_go_on(below.value, start) and fails conflict {
    steps.stop_at(below.value, lines, conflict)
  }

  claim if succeeds and every change in @changes[start..end] { change is not :delete(_) } {
    every path: NodePath {
      result.has_written(path) == any change in @changes[start..end] { change.writes(path) }
    }
  }

  var next = Tree.above(below, @setter, continues: start > 0)
  changes = @changes[start..end]
  for done, change in changes {
    invariant next.author == @name and identical(next.own, @setter)
    invariant if @may_go_on(below.value, start) {
      steps.give(below.value, steps.of_changes(@name, @needs, changes[..done]), next)
        and next.is_indexed()
    }

    invariant if every seen in changes[..done] { seen is not :delete(_) } {
      every path: NodePath {
        next.has_written(path) == any seen in changes[..done] { seen.writes(path) }
      }
    }

    spec earlier = steps.of_changes(@name, @needs, changes[..done])
    spec taken = steps.of_change(@name, @needs, change)
    proof if @may_go_on(below.value, start) { steps.carry_on(below.value, earlier, next, taken) }
    apply(edit next, change, @needs) catch conflict {
      spec later = steps.of_changes(@name, @needs, changes[done + 1..])
      proof if @may_go_on(below.value, start) {
        steps.conflict_stands(below.value, earlier + taken, later, conflict)
      }

      prove earlier + taken + later == lines
      fail conflict
    }
  }

  next
}

// Each value in the layer is this overlay's, or is in `below` too.
pub spec fn Overlay.accounts_for(self, layer: Layer, below: Tree) -> Bool {
  every overlay: Text, path: NodePath, name: Text {
    if layer.is_set_by(overlay, path, name) {
      (overlay == @name and @has_value_at(path)) or below.is_set_by(overlay, path, name)
    }
  }
}

// Returns `below` with `layer` on top, which holds what some changes from `start` on once wrote.
pub fn Overlay.laid_on(self, take below: Frozen<Tree>, start: Size, take layer: Layer) -> Tree {
  claim every path: NodePath {
    if (old layer).node(path) is none {
      result.agrees_at((old below).value, path)
    } else {
      identical(result.node(path), (old layer).node(path))
    }
  }

  claim if @may_go_on((old below).value, start) and @accounts_for(old layer, (old below).value) {
    every end: Int { @may_go_on(result, end) }
  }

  Tree.with_layer(below, @setter, start > 0, layer)
}

fn apply(edit next: Tree, change: Change, needs: [Text]) {
  proved require if change.valued_path() is some(path) { next.own.valued.has(path) }

  spec taken = steps.of_change((old next).author, needs, change)
  claim if (old next).is_indexed() and succeeds {
    steps.give(old next, taken, next) and next.is_indexed()
  }

  claim if (old next).is_indexed() and fails conflict { steps.stop_at(old next, taken, conflict) }
  claim if change is not :delete(_) and succeeds {
    every path: NodePath {
      next.has_written(path) == (change.writes(path) or (old next).has_written(path))
    }
  }

  match change {
    :add(path, properties, _) => write(edit next, path, properties, needed: tree.parent(path))
    :patch(path, properties, _) => write(edit next, path, properties, needed: path)
    :delete(top) => {
      if deletion_conflict(next, top, needs) is some(conflict) { fail conflict }
      next.remove(top)
      if not needs.is_empty() { next.forget_values(top) }  // Otherwise it took no overlay's values.
    }
  }
}

// Returns the conflict over the first value that the tree's author may not delete with `top`.
fn deletion_conflict(next: Tree, top: [Text], needs: [Text]) -> Conflict? {
  spec step = steps.Step { overlay: next.author, action: :delete(top, needs) }
  claim if next.is_indexed() { (result is none) == steps.can_follow(next, [], step) }
  claim if next.is_indexed() and result is some(conflict) {
    steps.reports(next, [], step, conflict)
  }

  prove every at: NodePath, name: Text {
    if steps.wrongly_deletes(next, [], step, at, name) { next.has_strangers_value(at, needs) }
  }

  path = try next.first_with_strangers_value(top, needs)
  properties = next.properties_at(path) else panic("a node that has a value is there")
  kept = properties.filter((_, state) => next.is_set_by_stranger(state, needs))
  name = kept.keys().min() else panic("a stranger set one of this node's values")
  prove every other: Text {
    if steps.wrongly_deletes(next, [], step, path, other) { kept.has(other) }
  }

  prove every other, _ in kept { name <= other }
  prove steps.wrongly_deletes(next, [], step, path, name)
  state = properties[name]
  :set(value) = state.decision else panic("only a value stands in the way of a deletion")
  set_by = state.decided_by.filter(overlay => next.is_stranger(overlay, needs))
  cause = Cause.deletes_value(value, set_by, top)
  Conflict { overlay: next.author, path, property: name, cause }
}

// Sets or unsets the properties of the node at `path`, as long as there's a node at `needed`.
fn write(edit next: Tree, path: [Text], properties: [Property], needed: [Text]) {
  proved require not has_value(properties) or next.own.valued.has(path)

  spec taken = steps.of_block((old next).author, path, properties, needed)
  claim if succeeds { steps.give(old next, taken, next) }
  claim if fails conflict { steps.stop_at(old next, taken, conflict) }
  claim if (old next).is_indexed() { next.is_indexed() }
  claim if succeeds {
    every other: NodePath {
      next.has_written(other) == (other == path or (old next).has_written(other))
    }
  }

  found = next.find(needed)
  if found is not :present(_) {
    cause = Cause.missing_node(needed, if found is :deleted(by) { by } else { none })
    conflict = Conflict { overlay: next.author, path, property: properties.first()?.name, cause }
    proof steps.conflict_stands(next, taken[..1], taken[1..], conflict)
    fail conflict
  }

  var states: Properties = if next.properties_at(path) is some(had) { had } else { Map() }
  for done, property in properties {
    invariant steps.are_clean(next, taken[..done + 1])
    invariant every other: NodePath {
      steps.presence(next, taken[..done + 1], other)
        == if other == path { :present } else { steps.presence_in(next, other) }
    }

    invariant every other: NodePath, name: Text {
      steps.held(next, taken[..done + 1], other, name)
        == if other == path {
          steps.held_as(states.get(name))
        } else {
          steps.held_in(next, other, name)
        }
    }

    if decide(edit states, property, next.author) is some(earlier) {
      cause = Cause.already_decided(earlier, property.decision)
      conflict = Conflict { overlay: next.author, path, property: property.name, cause }
      proof steps.conflict_stands(next, taken[..done + 2], taken[done + 2..], conflict)
      fail conflict
    }
  }

  next.put(path, states)
}

// Sets or unsets a property, unless an overlay has decided otherwise, and then returns what stands.
fn decide(edit states: Properties, property: Property, overlay: Str) -> PropertyState? {
  decision = property.decision
  edit state = states.get_or_insert_by(property.name, () => PropertyState { decision })
  if state.decision != decision {
    if not state.decided_by.is_empty() { return state }
    state.decision = decision
  }

  state.decided_by.push_unique(overlay)
  none
}
