// A hardware description: nodes, named by their paths, each with properties.
//
// A tree is a stack of layers, with the board at the bottom and one or more for each overlay. Only
// the top one can be edited, so starting from a stored tree copies nothing, and can't change it.

// The names on the way from the root to a node. The root's path is empty.
pub type NodePath = List<Text>

// What a line says of a property: `NAME = VALUE`, or `unset NAME`.
pub type Decision = set(value: Text) | unset

// What stands for a property, and the overlays that decided so. There are none for the board's own
// value.
pub data PropertyState { decision: Decision, decided_by: List<Text> = [] }

pub type Properties = Map<Text, PropertyState>

// `nodes` has each node that this layer wrote. Its deletions are numbered from 1, and `deleted` has
// the latest for each path. One hides all that was written before it, at that path and beneath it.
//
// `laid` has nodes that were written for another tree, and count as this layer's too.
pub type Tree {
  pub readonly author: Text,
  below: Frozen<Tree>?,
  nodes: Map<NodePath, Written> = Map(),
  laid: Layer? = none,
  deleted: Map<NodePath, Size> = Map(),
  deletions: Size = 0,
}
  claim every _, written in @nodes { written.deletions_before <= @deletions }
  claim every _, number in @deleted { number <= @deletions }

data Written { properties: Properties, deletions_before: Size }

// The nodes that one layer wrote, without the tree below it, so that many trees can share them.
pub type Layer { nodes: Frozen<Map<NodePath, Written>> }
  claim every _, written in @nodes.value { written.deletions_before == 0 }

pub spec fn Layer.node(self, path: [Text]) -> Properties? { @nodes.get(path)?.properties }

// A node that's `absent` has never been there.
pub type Lookup = present(read Properties) | deleted(by: Str) | absent

spec fn Tree.written_at(self, path: [Text]) -> Written? {
  if @nodes.has(path) { return @nodes.get(path) }
  if @laid is some(layer) { layer.nodes.get(path) } else { none }
}

// The top layer has written the node at `path`.
pub spec fn Tree.has_written(self, path: [Text]) -> Bool { @written_at(path) is not none }

// What the layers add up to: the properties of the node at `path`, if there's one.
pub spec fn Tree.node(self, path: [Text]) -> Properties? {
  if @written_at(path) is some(written) {
    return if @hides(path, written.deletions_before) { none } else { written.properties }
  }

  if @hides(path, 0) { return none }
  if @below is some(below) { below.node(path) } else { none }
}

// The property has a value, which this overlay set. An `unset` doesn't count.
pub spec fn Tree.is_set_by(self, overlay: Str, path: [Text], name: Str) -> Bool {
  @node(path) is some(properties)
    and properties.get(name) is some(state)
    and state.decision is :set(_)
    and state.decided_by.has(overlay)
}

// One of this layer's deletions, other than the first `skipped`, is of `path` or a node above it.
spec fn Tree.hides(self, path: [Text], skipped: Int) -> Bool {
  any top, number in @deleted { top.is_prefix_of(path) and number > skipped }
}

// The author who last removed the node at `path`, if it's missing and was once there.
pub spec fn Tree.deleter(self, path: [Text]) -> Text? {
  claim result is none or @node(path) is none

  if @node(path) is not none { return none }
  if @has_written(path) { return @author }
  below = try @below
  if below.node(path) is not none { @author } else { below.deleter(path) }
}

// The node at `path` has the same properties in both trees, or is missing for the same reason.
pub spec fn Tree.agrees_at(self, other: Tree, path: [Text]) -> Bool {
  identical(@node(path), other.node(path)) and @deleter(path) == other.deleter(path)
}

// Returns a tree that has only a root.
pub fn Tree.new(author: Str) -> Tree {
  claim result.node([]) is some(properties) and properties.is_empty()
  claim every path: NodePath {
    path.is_empty() or (result.node(path) is none and result.deleter(path) is none)
  }

  var tree = Tree { author, below: none }
  tree.put([], Map())
  tree
}

// Returns a tree with the same contents as `below`, for `author` to change.
pub fn Tree.above(take below: Frozen<Tree>, author: Str) -> Tree {
  claim result.author == author
  claim every path: NodePath {
    result.agrees_at((old below).value, path) and not result.has_written(path)
  }

  Tree { author, below }
}

pub fn Tree.into_layer(take self) -> Layer {
  require @deletions == 0 and @laid is none
  claim every path: NodePath {
    (result.node(path) is not none) == (old self).has_written(path)
      and (result.node(path) is none or identical(result.node(path), (old self).node(path)))
  }

  Layer { nodes: Frozen.of(take @nodes) }
}

// It has the nodes of `layer`, and is otherwise the same as `below`.
pub spec fn Tree.is_made_of(self, layer: Layer, below: Tree) -> Bool {
  every path: NodePath {
    if layer.node(path) is none {
      @agrees_at(below, path)
    } else {
      identical(@node(path), layer.node(path))
    }
  }
}

pub fn Tree.with_layer(take below: Frozen<Tree>, author: Str, take layer: Layer) -> Tree {
  claim result.is_made_of(old layer, (old below).value)

  Tree { author, below, laid: layer }
}

fn Tree.find_written(self, path: [Text]) -> read Written? {
  claim (result is none) == (@written_at(path) is none)
  claim if result is some(written) { identical(@written_at(path), some(written)) }

  if @nodes.get(path) is some(written) { return written }
  if @laid is some(layer) { layer.nodes.get(path) } else { none }
}

pub fn Tree.find(self, path: [Text]) -> Lookup {
  claim (result is :present(_)) == (@node(path) is not none)
  claim if result is :present(properties) { identical(@node(path), some(properties)) }
  claim if result is :deleted(by) { @deleter(path) == by } else { @deleter(path) is none }

  if @find_written(path) is some(written) {
    if @is_deleted(path, written.deletions_before) { return :deleted(@author) }
    return :present(written.properties)
  }

  below = @below else return :absent
  found = below.find(path)
  if found is :present(_) and @is_deleted(path, 0) { return :deleted(@author) }
  found
}

fn Tree.is_deleted(self, path: [Text], skipped: Size) -> Bool {
  claim result == @hides(path, skipped)

  if skipped >= @deletions { return false }
  for size in 0..path.size + 1 {
    if @deleted.get(path[..size]) is some(number) and number > skipped { return true }
  }

  false
}

// Returns the properties of the node at `path`, or none if there's no such node.
pub fn Tree.properties_at(self, path: [Text]) -> read Properties? {
  if @find(path) is :present(properties) { properties } else { none }
}

// Gives the node at `path` these properties in place of its own, and creates it if it's missing.
pub fn Tree.put(edit self, path: [Text], take properties: Properties) {
  claim identical(@node(path), some(old properties))
  claim every other: NodePath { other == path or @agrees_at(old self, other) }
  claim every other: NodePath {
    @has_written(other) == (other == path or (old self).has_written(other))
  }

  @nodes[path] = Written { properties, deletions_before: @deletions }
}

// Removes the node at `top`, with all that's beneath it.
pub fn Tree.remove(edit self, top: [Text]) {
  claim every path: NodePath {
    if top.is_prefix_of(path) and (old self).node(path) is not none {
      @node(path) is none and @deleter(path) == @author
    } else {
      @agrees_at(old self, path)
    }
  }

  @deletions += 1
  @deleted[top] = @deletions
}

// The root counts as its own parent.
pub fn parent(path: [Text]) -> [Text] {
  if path.is_empty() { path } else { path[..path.size - 1] }
}

pub fn path_text(path: [Text]) -> Text { "/{path.join("/")}" }
