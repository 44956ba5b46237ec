// A hardware description: nodes, named by their paths, each with properties.
//
// A tree is a stack of layers, with the board at the bottom and one or more for each overlay. Only
// the top one can be edited, so starting from a stored tree copies nothing, and can't change it.
import ./path_index { PathIndex }

// The names on the way from the root to a node. The root's path is empty.
pub type NodePath = List<Text>

// What a line says of a property: `NAME = VALUE`, or `unset NAME`.
pub type Decision = set(value: Text) | unset

// What stands for a property, and the overlays that decided so. There are none for the board's own
// value.
pub data PropertyState { decision: Decision, decided_by: List<Text> = [] }

pub type Properties = Map<Text, PropertyState>

// `nodes` has each node that this layer wrote. Its deletions are numbered from 1, and `deleted` has
// the latest for each path. One hides all that was written before it, at that path and beneath it.
//
// `own` has the nodes where the author may set values, and `earlier` those of the overlays below.
// That's none, and is read from the layers below, until this one deletes some of those nodes.
//
// A layer that `continues` the overlay of the one below has the same `own`. `laid` has nodes that
// were written for another tree, and count as this layer's too.
pub type Tree {
  pub readonly author: Text,
  pub readonly own: Frozen<Setter>,
  earlier: List<Frozen<Setter>>? = none,
  continues: Bool = false,
  below: Frozen<Tree>?,
  nodes: Map<NodePath, Written> = Map(),
  laid: Layer? = none,
  deleted: Map<NodePath, Size> = Map(),
  deletions: Size = 0,
}
  claim every _, written in @nodes { written.deletions_before <= @deletions }
  claim every _, number in @deleted { number <= @deletions }
  claim @own.name == @author

// A deletion can find every value that an overlay has set. That's so of a tree with a shared layer
// only if the layer was written for one like it, so this can't be a claim on the type.
pub spec fn Tree.is_indexed(self) -> Bool {
  every overlay: Text, path: NodePath, name: Text {
    if @is_set_by(overlay, path, name) {
      @own.lists(overlay, path) or @lists_earlier(overlay, path)
    }
  }
}

// A layer of the overlay `own` may go on this tree.
pub spec fn Tree.is_ready_for(self, own: Frozen<Setter>, continues: Bool) -> Bool {
  @is_indexed() and (not continues or identical(@own, own))
}

data Written { properties: Properties, deletions_before: Size }

// The nodes that one layer wrote, without the tree below it, so that many trees can share them.
pub type Layer { nodes: Frozen<Map<NodePath, Written>> }
  claim every _, written in @nodes.value { written.deletions_before == 0 }

pub spec fn Layer.node(self, path: [Text]) -> Properties? { @nodes.get(path)?.properties }

pub spec fn Layer.is_set_by(self, overlay: Str, path: [Text], name: Str) -> Bool {
  has_value_of(@node(path), overlay, name)
}

// An overlay, and the nodes where it sets values, less any that later overlays have deleted.
pub data Setter { name: Text, valued: PathIndex }

pub spec fn Setter.lists(self, overlay: Str, path: [Text]) -> Bool {
  @name == overlay and @valued.has(path)
}

spec fn Tree.lists_earlier(self, overlay: Str, path: [Text]) -> Bool {
  if @earlier is some(setters) {
    return any setter in setters { setter.lists(overlay, path) }
  }

  below = @below else return false
  (not @continues and below.own.lists(overlay, path)) or below.lists_earlier(overlay, path)
}

// A node that's `absent` has never been there.
pub type Lookup = present(read Properties) | deleted(by: Str) | absent

spec fn Tree.written_at(self, path: [Text]) -> Written? {
  if @nodes.has(path) { return @nodes.get(path) }
  if @laid is some(layer) { layer.nodes.get(path) } else { none }
}

// The top layer has written the node at `path`.
pub spec fn Tree.has_written(self, path: [Text]) -> Bool { @written_at(path) is not none }

// What the layers add up to: the properties of the node at `path`, if there's one.
pub spec fn Tree.node(self, path: [Text]) -> Properties? {
  if @written_at(path) is some(written) {
    return if @hides(path, written.deletions_before) { none } else { written.properties }
  }

  if @hides(path, 0) { return none }
  if @below is some(below) { below.node(path) } else { none }
}

// The property has a value, which this overlay set. An `unset` doesn't count.
pub spec fn Tree.is_set_by(self, overlay: Str, path: [Text], name: Str) -> Bool {
  has_value_of(@node(path), overlay, name)
}

spec fn has_value_of(node: Properties?, overlay: Str, name: Str) -> Bool {
  node is some(properties)
    and properties.get(name) is some(state)
    and state.decision is :set(_)
    and state.decided_by.has(overlay)
}

// One of this layer's deletions, other than the first `skipped`, is of `path` or a node above it.
spec fn Tree.hides(self, path: [Text], skipped: Int) -> Bool {
  any top, number in @deleted { top.is_prefix_of(path) and number > skipped }
}

// The author who last removed the node at `path`, if it's missing and was once there.
pub spec fn Tree.deleter(self, path: [Text]) -> Text? {
  claim result is none or @node(path) is none

  if @node(path) is not none { return none }
  if @has_written(path) { return @author }
  below = try @below
  if below.node(path) is not none { @author } else { below.deleter(path) }
}

// The node at `path` has the same properties in both trees, or is missing for the same reason.
pub spec fn Tree.agrees_at(self, other: Tree, path: [Text]) -> Bool {
  identical(@node(path), other.node(path)) and @deleter(path) == other.deleter(path)
}

// Returns a tree that has only a root.
pub fn Tree.new(author: Str) -> Tree {
  claim result.node([]) is some(properties) and properties.is_empty()
  claim result.is_indexed()
  claim every path: NodePath {
    path.is_empty() or (result.node(path) is none and result.deleter(path) is none)
  }

  own = Frozen.of(Setter { name: author, valued: PathIndex.new([]) })
  var tree = Tree { author, own, below: none }
  tree.put([], Map())
  tree
}

// Returns a tree with the same contents as `below`, for the overlay `own` to change.
pub fn Tree.above(
  take below: Frozen<Tree>,
  take own: Frozen<Setter>,
  continues: Bool = false,
) -> Tree {
  claim result.author == (old own).name and identical(result.own, old own)
  claim every path: NodePath {
    result.agrees_at((old below).value, path) and not result.has_written(path)
  }

  claim if (old below).is_ready_for(old own, continues) { result.is_indexed() }

  Tree { author: own.name, own, continues, below }
}

pub fn Tree.into_layer(take self) -> Layer {
  require @deletions == 0 and @laid is none
  claim every path: NodePath {
    (result.node(path) is not none) == (old self).has_written(path)
      and (result.node(path) is none or identical(result.node(path), (old self).node(path)))
  }

  Layer { nodes: Frozen.of(take @nodes) }
}

// Returns a tree that has the nodes of `layer`, and is otherwise the same as `below`.
pub fn Tree.with_layer(
  take below: Frozen<Tree>,
  take own: Frozen<Setter>,
  continues: Bool,
  take layer: Layer,
) -> Tree {
  claim identical(result.own, old own)
  claim every path: NodePath {
    if (old layer).node(path) is none {
      result.agrees_at((old below).value, path)
    } else {
      identical(result.node(path), (old layer).node(path))
    }
  }

  spec has_known_values = every overlay: Text, path: NodePath, name: Text {
    if (old layer).is_set_by(overlay, path, name) {
      (old own).lists(overlay, path) or (old below).is_set_by(overlay, path, name)
    }
  }

  claim if (old below).is_ready_for(old own, continues) and has_known_values { result.is_indexed() }

  Tree { author: own.name, own, continues, below, laid: layer }
}

fn Tree.find_written(self, path: [Text]) -> read Written? {
  claim (result is none) == (@written_at(path) is none)
  claim if result is some(written) { identical(@written_at(path), some(written)) }

  if @nodes.get(path) is some(written) { return written }
  if @laid is some(layer) { layer.nodes.get(path) } else { none }
}

pub fn Tree.find(self, path: [Text]) -> Lookup {
  claim (result is :present(_)) == (@node(path) is not none)
  claim if result is :present(properties) { identical(@node(path), some(properties)) }
  claim if result is :deleted(by) { @deleter(path) == by } else { @deleter(path) is none }

  if @find_written(path) is some(written) {
    if @is_deleted(path, written.deletions_before) { return :deleted(@author) }
    return :present(written.properties)
  }

  below = @below else return :absent
  found = below.find(path)
  if found is :present(_) and @is_deleted(path, 0) { return :deleted(@author) }
  found
}

fn Tree.is_deleted(self, path: [Text], skipped: Size) -> Bool {
  claim result == @hides(path, skipped)

  if skipped >= @deletions { return false }
  for size in 0..path.size + 1 {
    if @deleted.get(path[..size]) is some(number) and number > skipped { return true }
  }

  false
}

// Returns the properties of the node at `path`, or none if there's no such node.
pub fn Tree.properties_at(self, path: [Text]) -> read Properties? {
  if @find(path) is :present(properties) { properties } else { none }
}

// An overlay is a stranger if it's neither the author nor one of those that the author `needs`.
pub fn Tree.is_stranger(self, overlay: Str, needs: [Text]) -> Bool {
  overlay != @author and not needs.has(overlay)
}

pub fn Tree.is_set_by_stranger(self, state: PropertyState, needs: [Text]) -> Bool {
  state.decision is :set(_) and state.decided_by.any(overlay => @is_stranger(overlay, needs))
}

pub fn Tree.has_strangers_value(self, path: [Text], needs: [Text]) -> Bool {
  @properties_at(path) is some(properties)
    and properties.any((_, state) => @is_set_by_stranger(state, needs))
}

// Returns the first node, at `top` or beneath it, that has a value that a stranger set. It looks
// only where strangers have set values, however many nodes the board and the others have there.
pub fn Tree.first_with_strangers_value(self, top: [Text], needs: [Text]) -> [Text]? {
  claim if result is some(first) {
    top.is_prefix_of(first) and @has_strangers_value(first, needs)
  }

  claim every path: NodePath {
    if @is_indexed() and top.is_prefix_of(path) and @has_strangers_value(path, needs) {
      result is some(first) and first <= path
    }
  }

  var first: [Text]? = none
  setters = @earlier_setters()
  for done, setter in setters {
    invariant if first is some(best) {
      top.is_prefix_of(best) and @has_strangers_value(best, needs)
    }

    invariant every seen in setters[..done] {
      every path: NodePath {
        if seen.valued.has(path)
            and @is_stranger(seen.name, needs)
            and top.is_prefix_of(path)
            and @has_strangers_value(path, needs) {
          first is some(best) and best <= path
        }
      }
    }

    if not setter.valued.has_any_within(top) or not @is_stranger(setter.name, needs) { continue }
    found = setter.valued.first_within(top, path => @has_strangers_value(path, needs)) else continue
    if not (first is some(best) and best <= found) { first = found }
  }

  first
}

fn Tree.earlier_setters(self) -> List<read Frozen<Setter>> {
  claim every overlay: Text, path: NodePath {
    @lists_earlier(overlay, path) == any setter in result { setter.lists(overlay, path) }
  }

  var found = List<read Frozen<Setter>>()
  if @earlier is some(setters) {
    for setter in setters { found.push(setter) }
  } else if @below is some(below) {
    found = below.earlier_setters()
    if not @continues { found.push(below.own) }
  }

  found
}

// Gives the node at `path` these properties in place of its own, and creates it if it's missing.
pub fn Tree.put(edit self, path: [Text], take properties: Properties) {
  proved require every name, state in properties {
    state.decision is :unset or every overlay in state.decided_by {
      @own.lists(overlay, path) or @is_set_by(overlay, path, name)
    }
  }

  claim identical(@node(path), some(old properties))
  claim every other: NodePath { other == path or @agrees_at(old self, other) }
  claim every other: NodePath {
    @has_written(other) == (other == path or (old self).has_written(other))
  }

  claim if (old self).is_indexed() { @is_indexed() }

  @nodes[path] = Written { properties, deletions_before: @deletions }
}

// Removes the node at `top`, with all that's beneath it.
pub fn Tree.remove(edit self, top: [Text]) {
  claim every path: NodePath {
    if top.is_prefix_of(path) and (old self).node(path) is not none {
      @node(path) is none and @deleter(path) == @author
    } else {
      @agrees_at(old self, path)
    }
  }

  claim if (old self).is_indexed() { @is_indexed() }

  @deletions += 1
  @deleted[top] = @deletions
}

// Takes a removed node out of the earlier overlays' indexes. That changes no answer, but otherwise
// each later deletion above it would go through all the values that are gone.
pub fn Tree.forget_values(edit self, top: [Text]) {
  proved require every path: NodePath {
    if top.is_prefix_of(path) { @node(path) is none }
  }

  claim every path: NodePath { @agrees_at(old self, path) }
  claim if (old self).is_indexed() { @is_indexed() }

  if not @earlier_setters().any(setter => setter.valued.has_any_within(top)) { return }
  var setters = @earlier.take() else @earlier_setters().map(setter => copy setter)
  for edit setter in setters {
    if setter.valued.has_any_within(top) { setter.edit_value(it => it.valued.remove(top)) }
  }

  @earlier = setters
}

// The root counts as its own parent.
pub fn parent(path: [Text]) -> [Text] {
  if path.is_empty() { path } else { path[..path.size - 1] }
}

pub fn path_text(path: [Text]) -> Text { "/{path.join("/")}" }
