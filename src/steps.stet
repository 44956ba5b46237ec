// What it means to apply overlays in order, one line of their descriptions at a time. This is only
// for claims. It calls none of the code that applies an overlay, and mustn't, since it judges that.
//
// Each function looks at a tree `start`, and the steps that have been taken on it since.
part guarantees

import ./combinations { Board }
import ./overlays { Change, Conflict, Overlay, Property }
import ./tree { Decision, NodePath, PropertyState, Tree }

pub data Step { overlay: Text, action: Action }

// An `add` or a `patch` opens a node, and then sets or unsets each of its properties.
pub type Action =
  | open(path: NodePath, needed: NodePath, first_property: Text?)
  | decide(path: NodePath, name: Text, decision: Decision)
  | delete(top: NodePath, needs: List<Text>)  // `needs` is the deleting overlay's.

pub spec fn of_picks(board: Board, picks: [Size]) -> [Step] {
  picks.flat_map(pick => if board.choices.get(pick) is some(choice) {
    of_overlay(choice.overlay.value)
  } else {
    []
  })
}

pub spec fn of_overlay(overlay: Overlay) -> [Step] {
  of_changes(overlay.name, overlay.needs, overlay.changes)
}

pub spec fn of_changes(overlay: Str, needs: [Text], changes: [Change]) -> [Step] {
  changes.flat_map(change => of_change(overlay, needs, change))
}

pub spec fn of_change(overlay: Str, needs: [Text], change: Change) -> [Step] {
  match change {
    :add(path, properties, _) => of_block(overlay, path, properties, path[..max(path.size - 1, 0)])
    :patch(path, properties, _) => of_block(overlay, path, properties, path)
    :delete(top) => [Step { overlay, action: :delete(top, needs) }]
  }
}

pub spec fn of_block(overlay: Str, path: [Text], properties: [Property], needed: [Text]) -> [Step] {
  [Step { overlay, action: :open(path, needed, properties.first()?.name) }]
    + properties.map(property => Step {
      overlay,
      action: :decide(path, property.name, property.decision),
    })
}

pub spec fn Step.deletes(self, path: [Text]) -> Bool {
  @action is :delete(top, _) and top.is_prefix_of(path)
}

// This is a deletion by `setter` itself, or by an overlay that names it in `needs`.
pub spec fn Step.may_delete_from(self, setter: Str) -> Bool {
  @action is :delete(_, needs) and (setter == @overlay or needs.has(setter))
}

pub spec type Presence = present | deleted(by: Text) | absent

pub spec fn presence_in(tree: Tree, path: [Text]) -> Presence {
  if tree.node(path) is not none { return :present }
  if tree.deleter(path) is some(by) { :deleted(by) } else { :absent }
}

pub spec fn presence(start: Tree, steps: [Step], path: [Text]) -> Presence {
  last = steps.last() else return presence_in(start, path)
  before = presence(start, steps[..steps.size - 1], path)
  if last.action is :open(opened, _, _) and opened == path { return :present }
  if last.deletes(path) and before is :present { :deleted(last.overlay) } else { before }
}

// A property's value, if it has one, and the overlays that set it, or else that unset it.
pub spec data Held { value: Text? = none, decided_by: List<Text> = [] }

// The value that a property is left with.
pub spec fn value_of(decision: Decision) -> Text? {
  if decision is :set(value) { value } else { none }
}

pub spec fn held_as(state: PropertyState?) -> Held {
  if state is some(it) {
    Held { value: value_of(it.decision), decided_by: it.decided_by }
  } else {
    Held {}
  }
}

pub spec fn held_in(tree: Tree, path: [Text], name: Str) -> Held {
  if tree.node(path) is some(properties) { held_as(properties.get(name)) } else { Held {} }
}

pub spec fn held(start: Tree, steps: [Step], path: [Text], name: Str) -> Held {
  last = steps.last() else return held_in(start, path, name)
  before = held(start, steps[..steps.size - 1], path, name)
  if last.action is :decide(at, named, decision) and at == path and named == name {
    added: [Text] = if before.decided_by.has(last.overlay) { [] } else { [last.overlay] }
    return Held { value: value_of(decision), decided_by: before.decided_by + added }
  }

  if last.deletes(path) { Held {} } else { before }
}

// `step` would delete this property's value, which an overlay whose values it may not delete set.
pub spec fn wrongly_deletes(
  start: Tree,
  earlier: [Step],
  step: Step,
  path: [Text],
  name: Str,
) -> Bool {
  step.deletes(path)
    and held(start, earlier, path, name).value is not none
    and any setter in held(start, earlier, path, name).decided_by {
      not step.may_delete_from(setter)
    }
}

spec fn is_first_wrongly_deleted(
  start: Tree,
  earlier: [Step],
  step: Step,
  path: [Text],
  name: Str,
) -> Bool {
  wrongly_deletes(start, earlier, step, path, name)
    and every other_path: NodePath, other_name: Text {
      if wrongly_deletes(start, earlier, step, other_path, other_name) {
        path < other_path or (path == other_path and name <= other_name)
      }
    }
}

pub spec fn can_follow(start: Tree, earlier: [Step], step: Step) -> Bool {
  match step.action {
    :open(_, needed, _) => presence(start, earlier, needed) is :present
    :decide(path, name, decision) => {
      before = held(start, earlier, path, name)
      before.decided_by.is_empty() or before.value == value_of(decision)
    }
    :delete(_, _) => every path: NodePath, name: Text {
      not wrongly_deletes(start, earlier, step, path, name)
    }
  }
}

// `conflict` is how to report that `step` can't follow the earlier ones.
pub spec fn reports(start: Tree, earlier: [Step], step: Step, conflict: Conflict) -> Bool {
  conflict.overlay == step.overlay and match (step.action, conflict.cause) {
    (:open(path, needed, first_property), :missing_node(missing, deleter)) => conflict.path == path
      and conflict.property == first_property
      and missing == needed
      and presence(start, earlier, needed)
        == if deleter is some(by) { :deleted(by) } else { :absent }
    (:decide(path, name, decision), :already_decided(state, wanted)) => conflict.path == path
      and conflict.property == name
      and wanted == decision
      and held(start, earlier, path, name) == held_as(state)
    (:delete(top, _), :deletes_value(value, set_by, deleted)) => conflict.property is some(name)
      and deleted == top
      and is_first_wrongly_deleted(start, earlier, step, conflict.path, name)
      and held(start, earlier, conflict.path, name).value == value
      and set_by == held(start, earlier, conflict.path, name).decided_by
        .filter(setter => not step.may_delete_from(setter))
    else => false
  }
}

pub spec fn are_clean(start: Tree, steps: [Step]) -> Bool {
  last = steps.last() else return true
  earlier = steps[..steps.size - 1]
  are_clean(start, earlier) and can_follow(start, earlier, last)
}

// All the steps apply, and `end` is the tree that they give.
pub spec fn give(start: Tree, steps: [Step], end: Tree) -> Bool {
  are_clean(start, steps)
    and (every path: NodePath { presence_in(end, path) == presence(start, steps, path) })
    and every path: NodePath, name: Text {
      held_in(end, path, name) == held(start, steps, path, name)
    }
}

// One of the steps can't be taken, and `conflict` reports the first such.
pub spec fn stop_at(start: Tree, steps: [Step], conflict: Conflict) -> Bool {
  claim not (result and are_clean(start, steps))

  last = steps.last() else return false
  earlier = steps[..steps.size - 1]
  if not are_clean(start, earlier) { return stop_at(start, earlier, conflict) }
  not can_follow(start, earlier, last) and reports(start, earlier, last, conflict)
}

// Later steps don't change the first conflict.
pub proof fn conflict_stands(start: Tree, steps: [Step], more: [Step], conflict: Conflict) {
  require stop_at(start, steps, conflict)
  claim stop_at(start, steps + more, conflict)

  if more.size > 0 {
    conflict_stands(start, steps, more[..more.size - 1], conflict)
  }
}

// Starting from the tree that some steps gave is the same as taking them again.
pub proof fn carry_on(start: Tree, steps: [Step], middle: Tree, more: [Step]) {
  require give(start, steps, middle)
  claim are_clean(start, steps + more) == are_clean(middle, more)
  claim every path: NodePath {
    presence(start, steps + more, path) == presence(middle, more, path)
  }

  claim every path: NodePath, name: Text {
    held(start, steps + more, path, name) == held(middle, more, path, name)
  }

  claim every conflict: Conflict {
    stop_at(start, steps + more, conflict) == stop_at(middle, more, conflict)
  }

  if more.size > 0 { carry_on(start, steps, middle, more[..more.size - 1]) }
}
