// What an engineer relies on in a verdict, said without looking at the rules for steps, so that a
// wrong rule would show up here. The steps may be one overlay's, or a whole combination's.
part of steps

spec fn Step.opens(self, path: [Text]) -> Bool { @action is :open(at, _, _) and at == path }

// This step sets the property, or unsets it.
spec fn Step.decides(self, path: [Text], name: Str) -> Bool {
  @action is :decide(at, named, _) and at == path and named == name
}

// The value that this step gives the property, if it sets it.
spec fn Step.value_for(self, path: [Text], name: Str) -> Text? {
  if @action is :decide(at, named, :set(value)) and at == path and named == name {
    value
  } else {
    none
  }
}

// Step `at` sets or unsets this property, and no later step deletes it.
spec fn stands(steps: [Step], at: Int, path: [Text], name: Str) -> Bool {
  0 <= at < steps.size
    and steps[at].decides(path, name)
    and every later in at + 1..steps.size { not steps[later].deletes(path) }
}

// If all is clean, each overlay has the value that it asked for, or none if it unset the property,
// unless the node was then deleted.
pub proof fn decisions_stand(start: Tree, steps: [Step], path: [Text], name: Str) {
  require are_clean(start, steps)

  spec now = held(start, steps, path, name)
  claim every at in 0..steps.size {
    if stands(steps, at, path, name) {
      now.value == steps[at].value_for(path, name) and now.decided_by.has(steps[at].overlay)
    }
  }

  if steps.size > 0 { decisions_stand(start, steps[..steps.size - 1], path, name) }
}

// After step `at`, its own overlay deletes the node, or one that names that overlay in `needs`
// does.
spec fn is_deleted_on_purpose(steps: [Step], at: Int, path: [Text]) -> Bool {
  0 <= at and any later in at + 1..steps.size {
    steps[later].action is :delete(top, needs)
      and top.is_prefix_of(path)
      and (steps[later].overlay == steps[at].overlay or needs.has(steps[at].overlay))
  }
}

// If all is clean, each value that an overlay set is there at the end, or was deleted on purpose.
pub proof fn no_value_is_lost(start: Tree, steps: [Step], path: NodePath, name: Text) {
  require are_clean(start, steps)

  spec now = held(start, steps, path, name)
  claim every at in 0..steps.size {
    if steps[at].value_for(path, name) is some(value)
        and not is_deleted_on_purpose(steps, at, path) {
      now.value == value and now.decided_by.has(steps[at].overlay)
    }
  }

  if steps.size > 0 { no_value_is_lost(start, steps[..steps.size - 1], path, name) }
}

// If all is clean, a property that step `at` unset is absent at the end, unless its node was
// deleted afterward.
pub proof fn unset_stays_absent(
  start: Tree,
  steps: [Step],
  end: Tree,
  at: Int,
  path: NodePath,
  name: Text,
) {
  require give(start, steps, end)
  require 0 <= at < steps.size and steps[at].action == :decide(path, name, :unset)
  claim held_in(end, path, name).value is none
    or any later in at + 1..steps.size { steps[later].deletes(path) }

  decisions_stand(start, steps, path, name)
}

// Unsetting a property changes no other, and adds or removes no node.
pub proof fn unset_changes_nothing_else(
  start: Tree,
  earlier: [Step],
  step: Step,
  path: NodePath,
  name: Text,
) {
  require step.action == :decide(path, name, :unset)
  claim every node: NodePath {
    presence(start, earlier + [step], node) == presence(start, earlier, node)
  }

  claim every node: NodePath, other: Text {
    (node == path and other == name)
      or held(start, earlier + [step], node, other) == held(start, earlier, node, other)
  }
}

// Nothing from before a deletion is left beneath the node, even if the node is added again.
pub proof fn deletion_lasts(start: Tree, steps: [Step], at: Int, path: [Text], name: Str) {
  require 0 <= at < steps.size and steps[at].deletes(path)
  claim if every step in steps[at + 1..] { not step.opens(path) } {
    presence(start, steps, path) is not :present
  }

  claim if every step in steps[at + 1..] { step.value_for(path, name) is none } {
    held(start, steps, path, name).value is none
  }

  // Even an `unset` is forgotten.
  claim if every step in steps[at + 1..] { not step.decides(path, name) } {
    held(start, steps, path, name) == Held {}
  }

  if at + 1 < steps.size {
    deletion_lasts(start, steps[..steps.size - 1], at, path, name)
  }
}

// A node stays unless it's deleted, none appears unasked, and other properties are left alone.
pub proof fn all_else_stays(start: Tree, steps: [Step], path: [Text], name: Str) {
  require every step in steps { not step.deletes(path) }
  claim (presence(start, steps, path) is :present)
    == (start.node(path) is not none or any step in steps { step.opens(path) })
  claim if every step in steps { not step.decides(path, name) } {
    held(start, steps, path, name) == held_in(start, path, name)
  }

  if steps.size > 0 { all_else_stays(start, steps[..steps.size - 1], path, name) }
}

// A board's tree before any overlay: nothing has been set, unset or deleted by one.
pub spec fn is_bare(tree: Tree) -> Bool {
  every path: NodePath, name: Text {
    tree.deleter(path) is none and held_in(tree, path, name).decided_by.is_empty()
  }
}

// The overlay set or unset this property, and no later step deletes it.
spec fn is_decided_by(steps: [Step], overlay: Str, path: [Text], name: Str) -> Bool {
  any at in 0..steps.size {
    stands(steps, at, path, name) and steps[at].overlay == overlay
  }
}

spec fn was_deleted_by(steps: [Step], overlay: Str, path: [Text]) -> Bool {
  any at in 0..steps.size {
    steps[at].overlay == overlay
      and steps[at].deletes(path)
      and every later in at + 1..steps.size { not steps[later].opens(path) }
  }
}

spec fn was_never_there(start: Tree, steps: [Step], path: [Text]) -> Bool {
  start.node(path) is none and every step in steps { not step.opens(path) }
}

// All that `conflict` says of `step`, and of the steps before it, is true.
spec fn is_real(start: Tree, earlier: [Step], step: Step, conflict: Conflict) -> Bool {
  step.overlay == conflict.overlay and match conflict.cause {
    :already_decided(state, wanted) => conflict.property is some(name)
      and step.decides(conflict.path, name)
      and step.value_for(conflict.path, name) == value_of(wanted)
      and wanted != state.decision
      and not state.decided_by.is_empty()
      and (every overlay in state.decided_by {
        is_decided_by(earlier, overlay, conflict.path, name)
      })
      and every at in 0..earlier.size {
        if stands(earlier, at, conflict.path, name) {
          state.decided_by.has(earlier[at].overlay)
            and earlier[at].value_for(conflict.path, name) == value_of(state.decision)
        }
      }
    :missing_node(needed, deleter) => step.action == :open(conflict.path, needed, conflict.property)
      and match deleter {
        some(overlay) => was_deleted_by(earlier, overlay, needed)
        none => was_never_there(start, earlier, needed)
      }
    :deletes_value(value, set_by, top) => conflict.property is some(name)
      and step.action is :delete(deleted, needs)
      and deleted == top
      and top.is_prefix_of(conflict.path)
      and not set_by.is_empty()
      and (every overlay in set_by {
        is_decided_by(earlier, overlay, conflict.path, name)
          and overlay != step.overlay
          and not needs.has(overlay)
      })
      and every at in 0..earlier.size {
        setter = earlier[at].overlay
        if stands(earlier, at, conflict.path, name) {
          (set_by.has(setter) or setter == step.overlay or needs.has(setter))
            and earlier[at].value_for(conflict.path, name) == value
        }
      }
    :frees(_, _) | :already_held(_, _) => false  // No single line causes these.
  }
}

// No conflict is made up, none comes before it, and it blames just the overlays that are to blame.
pub proof fn conflicts_are_real(start: Tree, steps: [Step], conflict: Conflict) {
  require is_bare(start) and stop_at(start, steps, conflict)
  claim any at in 0..steps.size {
    are_clean(start, steps[..at]) and is_real(start, steps[..at], steps[at], conflict)
  }

  earlier = steps[..steps.size - 1]
  if not are_clean(start, earlier) {
    conflicts_are_real(start, earlier, conflict)
  } else {
    report_is_real(start, earlier, steps[earlier.size], conflict)
  }
}

proof fn report_is_real(start: Tree, earlier: [Step], step: Step, conflict: Conflict) {
  require is_bare(start) and are_clean(start, earlier)
  require not can_follow(start, earlier, step) and reports(start, earlier, step, conflict)
  claim is_real(start, earlier, step, conflict)

  if step.action is :open(_, needed, _) { deleter_deleted_it(start, earlier, needed) }
  if conflict.property is some(name) {
    decisions_stand(start, earlier, conflict.path, name)
    deciders_decided_it(start, earlier, conflict.path, name)
  }
}

proof fn deciders_decided_it(start: Tree, steps: [Step], path: NodePath, name: Text) {
  require is_bare(start)
  claim every overlay in held(start, steps, path, name).decided_by {
    is_decided_by(steps, overlay, path, name)
  }

  if steps.size > 0 {
    deciders_decided_it(start, steps[..steps.size - 1], path, name)
  }
}

proof fn deleter_deleted_it(start: Tree, steps: [Step], path: NodePath) {
  require is_bare(start)
  claim match presence(start, steps, path) {
    :present => true
    :deleted(overlay) => was_deleted_by(steps, overlay, path)
    :absent => was_never_there(start, steps, path)
  }

  if steps.size > 0 { deleter_deleted_it(start, steps[..steps.size - 1], path) }
}
