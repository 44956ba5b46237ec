// What each node uses, and which nodes are off, as sets of the numbers in a board's HoldingIndex.
// So switching off a bus with hundreds of devices changes a few words, and visits none of them.
part usage_proof

import bitset { BitSet }
import ./holding_rules
import ./overlays { Change, Overlay, Property }
import ./resources { Holding, HoldingIndex, Span }
import ./steps { Step }
import ./tree { Decision, NodePath, Tree }

// A change to a usage, with its names already looked up.
//
// A `write` is one `node`, `add` or `patch`, and `is_disabled` is none if it neither sets nor
// unsets `status`. A `merged` edit stands for many, and visits none of their nodes. Its `added` is
// what they'd make of an empty usage. `switched[depth]` has the holdings at or beneath a node of
// that depth whose `status` they set or unset, and `deleted[depth]` those of one that they delete.
pub type Edit =
  | write(node: Subtree, used: List<Size>, is_disabled: Bool?)
  | delete(node: Subtree)
  | merged(added: Usage, switched: List<BitSet>, deleted: List<BitSet>)

// `span` has the holdings of a node and of those beneath it, and `depth` is the size of its path.
pub data Subtree { span: Span, depth: Size }

// `off[depth]` has the holdings that are at or beneath a disabled node of that depth. Each depth
// has its own set, so that switching a bus on leaves its disabled devices off.
pub type Usage { used: BitSet = BitSet.new(), off: List<BitSet> = [] }

pub spec fn Usage.is_used(self, number: Int) -> Bool { @used.has(number) }

pub spec fn Usage.is_off(self, depth: Int, number: Int) -> Bool { has_at(@off, depth, number) }

spec fn has_at(sets: [BitSet], depth: Int, number: Int) -> Bool {
  sets.get(depth) is some(numbers) and numbers.has(number)
}

pub spec fn Usage.holds(self, number: Int) -> Bool {
  @is_used(number) and every depth: Size { not @is_off(depth, number) }
}

pub fn disables(status: Decision) -> Bool { status is :set("disabled" | `"disabled"`) }

// Leaves out the changes that can't affect any resource.
pub fn edits_for(index: HoldingIndex, changes: [Change]) -> List<Edit> {
  claim act_as(result, index, changes)

  var edits = List<Edit>()
  for done, change in changes {
    invariant act_as(edits, index, changes[..done])

    next = edit_for(index, change)
    if next is :write(node, _, _) | :delete(node) and node.span.start >= node.span.end { continue }
    edits.push(next)
  }

  // A few edits take less time and memory than the sets that would stand for them.
  if edits.size < 4 + index.holdings.size / 256 { return edits }
  merged = merge(edits)
  proof acts_the_same(merged, edits, index, changes)
  [merged]
}

// Returns one edit that does what all of these would, one after another.
fn merge(edits: [Edit]) -> Edit {
  proved require every next in edits { next is not :merged(_, _, _) }

  claim result.stands_for(edits)

  var added = Usage.new(), switched = List<BitSet>(), deleted = List<BitSet>()
  for done, next in edits {
    invariant Edit.merged(added, switched, deleted).stands_for(edits[..done])

    added.apply(next)
    if next is :write(node, _, some(_)) { add_subtree(edit switched, node) }
    if next is :delete(node) { add_subtree(edit deleted, node) }
  }

  :merged(added, switched, deleted)
}

fn edit_for(index: HoldingIndex, change: Change) -> Edit {
  claim result.acts_as(index, change)

  match change {
    :add(path, properties, uses) | :patch(path, properties, uses) =>
      edit_for_write(index, path, uses, is_disabled_by(properties))
    :delete(top) => :delete(subtree_at(index, top))
  }
}

// Returns none if these properties neither set nor unset `status`.
fn is_disabled_by(properties: [Property]) -> Bool? {
  claim result == switch_in(properties)

  var is_disabled: Bool? = none
  for done, property in properties {
    invariant is_disabled == switch_in(properties[..done])

    if property.name == "status" { is_disabled = disables(property.decision) }
  }

  is_disabled
}

pub fn edit_for_write(index: HoldingIndex, path: [Text], uses: [Text], is_disabled: Bool?) -> Edit {
  claim result.writes(index, path, uses, is_disabled)

  used = resources.used_by(path, uses).map(holding => index.number_of(holding))
  proof resources.are_distinct(index)
  :write(subtree_at(index, path), used, is_disabled)
}

fn subtree_at(index: HoldingIndex, path: [Text]) -> Subtree {
  Subtree { span: index.within(path), depth: path.size }
}

pub fn Usage.new() -> Usage { Usage {} }

pub fn Usage.apply(edit self, next: Edit) {
  claim every number: Size {
    @is_used(number) == next.used_after((old self).is_used(number), number)
  }

  claim every depth: Size, number: Size {
    @is_off(depth, number) == next.off_after((old self).is_off(depth, number), depth, number)
  }

  match next {
    :write(node, used, is_disabled) => {
      for done, number in used {
        invariant every other: Size {
          @used.has(other) == ((old self).is_used(other) or used[..done].has(other))
        }

        @used.add(number)
      }

      if is_disabled == true {
        add_subtree(edit @off, node)
      } else if is_disabled == false and node.depth < @off.size {
        remove_span(edit @off[node.depth], node.span)
      }
    }
    :delete(node) => {
      remove_span(edit @used, node.span)
      for depth in node.depth..@off.size { remove_span(edit @off[depth], node.span) }
    }
    :merged(added, switched, deleted) => {
      @remove_deleted(deleted)
      for depth in 0..min(@off.size, switched.size) { @off[depth].remove_all(switched[depth]) }
      @add_all(added)
    }
  }
}

// The nodes above a deleted one stay as they are, so only its own depth and those below are
// cleared.
fn Usage.remove_deleted(edit self, deleted: [BitSet]) {
  claim every number: Size {
    @is_used(number)
      == ((old self).is_used(number) and not has_up_to(deleted, deleted.size, number))
  }

  claim every depth: Size, number: Size {
    @is_off(depth, number)
      == ((old self).is_off(depth, number) and not has_up_to(deleted, depth, number))
  }

  for top, numbers in deleted {
    if numbers.is_empty() { continue }
    @used.remove_all(numbers)
    for depth in top..@off.size { @off[depth].remove_all(numbers) }
  }
}

fn Usage.add_all(edit self, other: Usage) {
  claim every number: Size {
    @is_used(number) == ((old self).is_used(number) or other.is_used(number))
  }

  claim every depth: Size, number: Size {
    @is_off(depth, number) == ((old self).is_off(depth, number) or other.is_off(depth, number))
  }

  @used.add_all(other.used)
  @off.grow_to(other.off.size, BitSet.new())
  for depth, numbers in other.off { @off[depth].add_all(numbers) }
}

// Returns all that's used by nodes that aren't off.
pub fn Usage.held(self) -> BitSet {
  claim every number: Size { result.has(number) == @holds(number) }

  var held = copy @used
  for numbers in @off { held.remove_all(numbers) }
  held
}

fn add_subtree(edit sets: List<BitSet>, node: Subtree) {
  claim every depth: Size, number: Size {
    has_at(sets, depth, number)
      == (has_at(old sets, depth, number) or (depth == node.depth and node.span.has(number)))
  }

  sets.grow_to(node.depth + 1, BitSet.new())
  _ = sets[node.depth].add_range(node.span.start, node.span.end)
}

// A set that has the span takes a word for each 64 numbers up to its end. So on a very large board,
// it's quicker to remove a device's few numbers one by one.
fn remove_span(edit numbers: BitSet, span: Span) {
  claim every number: Size {
    numbers.has(number) == ((old numbers).has(number) and not span.has(number))
  }

  if span.end - span.start <= span.end / 64 {
    for number in span.start..span.end { numbers.remove(number) }
    return
  }

  var removed = BitSet.new()
  _ = removed.add_range(span.start, span.end)
  numbers.remove_all(removed)
}
