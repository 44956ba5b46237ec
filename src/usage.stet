// What each node uses, and which nodes are off, as sets of the numbers in a board's HoldingIndex.
// So switching off a bus with hundreds of devices changes a few words, and visits none of them.
part usage_proof

import bitset { BitSet }
import ./holding_rules
import ./overlays { Change, Overlay, Property }
import ./resources { Holding, HoldingIndex, Span }
import ./steps { Step }
import ./tree { Decision, NodePath, Tree }

// What one `node`, `add`, `patch` or `delete` does, with its names already looked up. `span` has
// the holdings of its node and of those beneath it, and `depth` is the size of the node's path.
pub data Edit { span: Span, depth: Size, action: Action }

// `is_disabled` is none if the node's `status` is neither set nor unset.
pub type Action = write(used: List<Size>, is_disabled: Bool?) | delete

// Many writes in a row, as what they add up to. Applying them changes a few words, and visits none
// of their nodes. `added` is what they'd make of an empty usage, and `switched[depth]` has the
// holdings at or beneath a node of that depth whose `status` they set or unset.
pub type Writes { added: Usage = Usage {}, switched: List<BitSet> = [] }

pub type Update = one(Edit) | many(Writes)

// `off[depth]` has the holdings that are at or beneath a disabled node of that depth. Each depth
// has its own set, so that switching a bus on leaves its disabled devices off.
pub type Usage { used: BitSet = BitSet.new(), off: List<BitSet> = [] }

pub spec fn Usage.is_used(self, number: Int) -> Bool { @used.has(number) }

pub spec fn Usage.is_off(self, depth: Int, number: Int) -> Bool { has_at(@off, depth, number) }

spec fn has_at(sets: [BitSet], depth: Int, number: Int) -> Bool {
  sets.get(depth) is some(numbers) and numbers.has(number)
}

pub spec fn Usage.holds(self, number: Int) -> Bool {
  @is_used(number) and every depth: Size { not @is_off(depth, number) }
}

pub fn disables(status: Decision) -> Bool { status is :set("disabled" | `"disabled"`) }

// Leaves out the changes that can't affect any resource.
pub fn edits_for(index: HoldingIndex, changes: [Change]) -> List<Update> {
  claim act_as(result, index, changes)

  // Up to this many writes take less time and memory than the sets that would stand for them.
  max_streak = 4 + index.holdings.size / 256
  var edits = List<Update>(), streak = 0
  for done, change in changes {
    invariant act_as(edits, index, changes[..done])

    next = edit_for(index, change)
    if next.span.start >= next.span.end { continue }
    if next.action is :delete { streak = 0 } else { streak += 1 }
    append(edit edits, next, starts_many: streak == max_streak)
  }

  edits
}

// A write joins the `many` that the edits end with, if there's one.
fn append(edit edits: List<Update>, take next: Edit, starts_many: Bool) {
  claim every was: Bool, number: Size {
    used_after(was, edits, number)
      == (old next).used_after(used_after(was, old edits, number), number)
  }

  claim every was: Bool, depth: Size, number: Size {
    off_after(was, edits, depth, number)
      == (old next).off_after(off_after(was, old edits, depth, number), depth, number)
  }

  if starts_many { edits.push(:many(Writes {})) }
  if next.action is :write(_, _) and edit edits.last() is some(:many(writes)) {
    writes.add(next)
  } else {
    edits.push(:one(next))
  }
}

fn Writes.add(edit self, next: Edit) {
  proved require next.action is :write(_, _)

  claim every was: Bool, number: Size {
    @used_after(was, number) == next.used_after((old self).used_after(was, number), number)
  }

  claim every was: Bool, depth: Size, number: Size {
    @off_after(was, depth, number)
      == next.off_after((old self).off_after(was, depth, number), depth, number)
  }

  @added.apply(next)
  if next.action is :write(_, some(_)) { add_span(edit @switched, next.depth, next.span) }
}

fn edit_for(index: HoldingIndex, change: Change) -> Edit {
  claim result.acts_as(index, change)

  match change {
    :add(path, properties, uses) | :patch(path, properties, uses) => {
      Edit.write(index, path, uses, is_disabled_by(properties))
    }
    :delete(top) => Edit { span: index.within(top), depth: top.size, action: :delete }
  }
}

// Returns none if these properties neither set nor unset `status`.
fn is_disabled_by(properties: [Property]) -> Bool? {
  claim result == switch_in(properties)

  var is_disabled: Bool? = none
  for done, property in properties {
    invariant is_disabled == switch_in(properties[..done])

    if property.name == "status" { is_disabled = disables(property.decision) }
  }

  is_disabled
}

pub fn Edit.write(index: HoldingIndex, path: [Text], uses: [Text], is_disabled: Bool?) -> Edit {
  claim result.writes(index, path, uses, is_disabled)

  used = resources.used_by(path, uses).map(holding => index.number_of(holding))
  proof resources.are_distinct(index)
  Edit { span: index.within(path), depth: path.size, action: :write(used, is_disabled) }
}

pub fn Usage.new() -> Usage { Usage {} }

pub fn Usage.apply(edit self, next: Edit) {
  claim every number: Size {
    @is_used(number) == next.used_after((old self).is_used(number), number)
  }

  claim every depth: Size, number: Size {
    @is_off(depth, number) == next.off_after((old self).is_off(depth, number), depth, number)
  }

  match next.action {
    :write(used, is_disabled) => {
      for done, number in used {
        invariant every other: Size {
          @used.has(other) == ((old self).is_used(other) or used[..done].has(other))
        }

        @used.add(number)
      }

      if is_disabled == true {
        add_span(edit @off, next.depth, next.span)
      } else if is_disabled == false and next.depth < @off.size {
        remove_span(edit @off[next.depth], next.span)
      }
    }
    :delete => {
      remove_span(edit @used, next.span)
      for depth in next.depth..@off.size { remove_span(edit @off[depth], next.span) }
    }
  }
}

pub fn Usage.update(edit self, next: Update) {
  claim every number: Size {
    @is_used(number) == next.used_after((old self).is_used(number), number)
  }

  claim every depth: Size, number: Size {
    @is_off(depth, number) == next.off_after((old self).is_off(depth, number), depth, number)
  }

  match next {
    :one(single) => @apply(single)
    :many(writes) => @apply_writes(writes)
  }
}

fn Usage.apply_writes(edit self, writes: Writes) {
  claim every number: Size {
    @is_used(number) == writes.used_after((old self).is_used(number), number)
  }

  claim every depth: Size, number: Size {
    @is_off(depth, number) == writes.off_after((old self).is_off(depth, number), depth, number)
  }

  @used.add_all(writes.added.used)
  for depth in 0..min(@off.size, writes.switched.size) {
    @off[depth].remove_all(writes.switched[depth])
  }

  @off.grow_to(writes.added.off.size, BitSet.new())
  for depth, numbers in writes.added.off { @off[depth].add_all(numbers) }
}

// Returns all that's used by nodes that aren't off.
pub fn Usage.held(self) -> BitSet {
  claim every number: Size { result.has(number) == @holds(number) }

  var held = copy @used
  for numbers in @off { held.remove_all(numbers) }
  held
}

fn add_span(edit sets: List<BitSet>, depth: Size, span: Span) {
  claim every other: Size, number: Size {
    has_at(sets, other, number)
      == (has_at(old sets, other, number) or (other == depth and span.has(number)))
  }

  sets.grow_to(depth + 1, BitSet.new())
  _ = sets[depth].add_range(span.start, span.end)
}

// A set that has the span takes a word for each 64 numbers up to its end. So on a very large board,
// it's quicker to remove a device's few numbers one by one.
fn remove_span(edit numbers: BitSet, span: Span) {
  claim every number: Size {
    numbers.has(number) == ((old numbers).has(number) and not span.has(number))
  }

  if span.end - span.start <= span.end / 64 {
    for number in span.start..span.end { numbers.remove(number) }
    return
  }

  var removed = BitSet.new()
  _ = removed.add_range(span.start, span.end)
  numbers.remove_all(removed)
}
