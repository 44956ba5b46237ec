// How the proofs get from edits, which have numbers, to the changes that they stand for.
part of usage

// Whether a holding is used after this edit, given whether it `was` before.
pub spec fn Edit.used_after(self, was: Bool, number: Size) -> Bool {
  match self {
    :write(_, used, _) => was or used.has(number)
    :delete(node) => was and not node.span.has(number)
    :merged(added, _, deleted) =>
      added.is_used(number) or (was and not has_up_to(deleted, deleted.size, number))
  }
}

// The same, for whether the node at `depth` on the way to the holding is disabled.
pub spec fn Edit.off_after(self, was: Bool, depth: Int, number: Int) -> Bool {
  match self {
    :write(node, _, is_disabled) => if depth == node.depth and node.span.has(number) {
      is_disabled else was
    } else {
      was
    }
    :delete(node) => was and not (depth >= node.depth and node.span.has(number))
    :merged(added, switched, deleted) => added.is_off(depth, number)
      or (was and not has_at(switched, depth, number) and not has_up_to(deleted, depth, number))
  }
}

spec fn has_up_to(sets: [BitSet], deepest: Int, number: Int) -> Bool {
  any depth in 0..deepest + 1 { has_at(sets, depth, number) }
}

// It does what these edits would, one after another.
spec fn Edit.stands_for(self, edits: [Edit]) -> Bool {
  (every was: Bool, number: Size { @used_after(was, number) == used_after(was, edits, number) })
    and every was: Bool, depth: Size, number: Size {
      @off_after(was, depth, number) == off_after(was, edits, depth, number)
    }
}

pub spec fn used_after(was: Bool, edits: [Edit], number: Size) -> Bool {
  last = edits.last() else return was
  last.used_after(used_after(was, edits[..edits.size - 1], number), number)
}

pub spec fn off_after(was: Bool, edits: [Edit], depth: Int, number: Int) -> Bool {
  last = edits.last() else return was
  last.off_after(off_after(was, edits[..edits.size - 1], depth, number), depth, number)
}

// This is what the edits make of `before`.
pub spec fn Usage.follows(self, before: Usage, edits: [Edit]) -> Bool {
  (every number: Size {
    @is_used(number) == used_after(before.is_used(number), edits, number)
  })
    and every depth: Size, number: Size {
      @is_off(depth, number) == off_after(before.is_off(depth, number), edits, depth, number)
    }
}

spec fn switch_in(properties: [Property]) -> Bool? {
  last = properties.last() else return none
  if last.name == "status" {
    return holding_rules.is_disabling(steps.value_of(last.decision))
  }

  switch_in(properties[..properties.size - 1])
}

// Whether the node at `path` is disabled after these changes, given whether it `was` before.
pub spec fn disabled_after(was: Bool, changes: [Change], path: [Text]) -> Bool {
  last = changes.last() else return was
  before = disabled_after(was, changes[..changes.size - 1], path)
  match last {
    :add(at, properties, _) | :patch(at, properties, _) => if at == path {
      switch_in(properties) else before
    } else {
      before
    }
    :delete(top) => before and not top.is_prefix_of(path)
  }
}

spec fn Subtree.is_at(self, index: HoldingIndex, path: [Text]) -> Bool {
  @depth == path.size and every number, holding in index.holdings {
    @span.has(number) == path.is_prefix_of(holding.path)
  }
}

pub spec fn Edit.writes(
  self,
  index: HoldingIndex,
  path: [Text],
  names: [Text],
  switch: Bool?,
) -> Bool {
  self is :write(node, used, is_disabled)
    and node.is_at(index, path)
    and is_disabled == switch
    and (every number, holding in index.holdings {
      used.has(number) == holding_rules.is_listed(holding, path, names)
    })
    and every holding: Holding {
      if holding_rules.is_listed(holding, path, names) { index.holdings.has(holding) }
    }
}

spec fn Edit.acts_as(self, index: HoldingIndex, change: Change) -> Bool {
  match change {
    :add(path, properties, names) | :patch(path, properties, names) =>
      @writes(index, path, names, switch_in(properties))
    :delete(top) => self is :delete(node) and node.is_at(index, top)
  }
}

// The edits do to each number what the changes do to its holding, and the changes use no others.
pub spec fn act_as(edits: [Edit], index: HoldingIndex, changes: [Change]) -> Bool {
  (every number, holding in index.holdings { act_on(edits, number, changes, holding) })
    and every holding: Holding {
      if holding_rules.uses_after(false, changes, holding) { index.holdings.has(holding) }
    }
}

pub spec fn act_on(edits: [Edit], number: Size, changes: [Change], holding: Holding) -> Bool {
  (every was: Bool {
    used_after(was, edits, number) == holding_rules.uses_after(was, changes, holding)
  })
    and every was: Bool, depth: Size {
      if depth <= holding.path.size {
        off_after(was, edits, depth, number) == disabled_after(was, changes, holding.path[..depth])
      } else {
        not off_after(false, edits, depth, number)
      }
    }
}

proof fn acts_the_same(merged: Edit, edits: [Edit], index: HoldingIndex, changes: [Change]) {
  require merged.stands_for(edits) and act_as(edits, index, changes)
  claim act_as([merged], index, changes)

  prove every was: Bool, depth: Size, number: Size {
    off_after(was, [merged], depth, number) == off_after(was, edits, depth, number)
  }
}

pub spec fn is_disabled_after(start: Tree, taken: [Step], path: [Text]) -> Bool {
  holding_rules.is_disabling(steps.held(start, taken, path, "status").value)
}

// `disabled_after` follows the `status` that the tree has.
pub proof fn status_follows(
  start: Tree,
  earlier: [Step],
  overlay: Text,
  needs: [Text],
  changes: [Change],
  path: [Text],
) {
  claim is_disabled_after(start, earlier + steps.of_changes(overlay, needs, changes), path)
    == disabled_after(is_disabled_after(start, earlier, path), changes, path)

  if changes.last() is some(last) {
    rest = changes[..changes.size - 1]
    status_follows(start, earlier, overlay, needs, rest, path)
    before = earlier + steps.of_changes(overlay, needs, rest)
    match last {
      :add(at, properties, _) => status_in_block(
        start,
        before,
        overlay,
        at,
        properties,
        at[..max(at.size - 1, 0)],
        properties.size,
        path,
      )
      :patch(at, properties, _) =>
        status_in_block(start, before, overlay, at, properties, at, properties.size, path)
      :delete(_) => {}
    }
  }
}

proof fn status_in_block(
  start: Tree,
  earlier: [Step],
  overlay: Text,
  at: [Text],
  properties: [Property],
  needed: [Text],
  done: Int,
  path: [Text],
) {
  require 0 <= done <= properties.size

  spec was = is_disabled_after(start, earlier, path)
  spec block = steps.of_block(overlay, at, properties, needed)
  claim is_disabled_after(start, earlier + block[..done + 1], path)
    == if at == path { switch_in(properties[..done]) else was } else { was }

  if done > 0 {
    status_in_block(start, earlier, overlay, at, properties, needed, done - 1, path)
  }
}
