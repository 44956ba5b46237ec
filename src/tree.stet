// A hardware description: nodes, named by their paths, each with properties.
//
// A tree is a stack of layers, with the board at the bottom and one or more for each overlay. Only
// the top one can be edited, so starting from a stored tree copies nothing, and can't change it. A
// layer doesn't refer to the tree below it, so many trees can share one.

// The names on the way from the root to a node. The root's path is empty.
pub type NodePath = List<Text>

// What a line says of a property: `NAME = VALUE`, or `unset NAME`.
pub type Decision = set(value: Text) | unset

// What stands for a property, and the overlays that decided so. There are none for the board's own
// value.
pub data PropertyState { decision: Decision, decided_by: List<Text> = [] }

pub type Properties = Map<Text, PropertyState>

pub type Tree { top: Top, below: Frozen<Tree>? }

// Most layers are only ever in one tree, which saves time by holding them itself.
type Top = own(Layer) | shared(Frozen<Layer>)

// `nodes` has each node that this layer wrote. Its deletions are numbered from 1, and `deleted` has
// the latest for each path. One hides all that was written before it, at that path and beneath it.
pub type Layer {
  pub readonly author: Text,
  nodes: Map<NodePath, Written> = Map(),
  deleted: Map<NodePath, Size> = Map(),
  deletions: Size = 0,
}
  claim every _, written in @nodes { written.deletions_before <= @deletions }
  claim every _, number in @deleted { number <= @deletions }

data Written { properties: Properties, deletions_before: Size }

// A node that's `absent` has never been there.
pub type Lookup = present(read Properties) | deleted(by: Str) | absent

// The properties that this layer last wrote at `path`, even if it then deleted the node.
pub spec fn Layer.written_at(self, path: [Text]) -> Properties? { @nodes.get(path)?.properties }

pub spec fn Layer.deletes_nothing(self) -> Bool { @deletions == 0 }

// One of its deletions, other than the first `skipped`, is of `path` or a node above it.
spec fn Layer.hides(self, path: [Text], skipped: Int) -> Bool {
  any top, number in @deleted { top.is_prefix_of(path) and number > skipped }
}

// The top layer has written the node at `path`.
pub spec fn Tree.has_written(self, path: [Text]) -> Bool { @layer().nodes.has(path) }

// The top layer is that of `before`, except that it has written the node at `path` too.
pub spec fn Tree.has_written_also(self, path: [Text], before: Tree) -> Bool {
  @layer().author == before.layer().author
    and @layer().deletions == before.layer().deletions
    and every other: NodePath {
      @has_written(other) == (other == path or before.has_written(other))
    }
}

// What the layers add up to: the properties of the node at `path`, if there's one.
pub spec fn Tree.node(self, path: [Text]) -> Properties? {
  if @layer().nodes.get(path) is some(written) {
    return if @layer().hides(path, written.deletions_before) { none } else { written.properties }
  }

  if @layer().hides(path, 0) { return none }
  if @below is some(below) { below.node(path) } else { none }
}

// The property has a value, which this overlay set. An `unset` doesn't count.
pub spec fn Tree.is_set_by(self, overlay: Str, path: [Text], name: Str) -> Bool {
  @node(path) is some(properties)
    and properties.get(name) is some(state)
    and state.decision is :set(_)
    and state.decided_by.has(overlay)
}

// The author who last removed the node at `path`, if it's missing and was once there.
pub spec fn Tree.deleter(self, path: [Text]) -> Text? {
  claim result is none or @node(path) is none

  if @node(path) is not none { return none }
  if @has_written(path) { return @layer().author }
  below = try @below
  if below.node(path) is not none { @layer().author } else { below.deleter(path) }
}

// The node at `path` has the same properties in both trees, or is missing for the same reason.
pub spec fn Tree.agrees_at(self, other: Tree, path: [Text]) -> Bool {
  identical(@node(path), other.node(path)) and @deleter(path) == other.deleter(path)
}

// Returns a tree that has only a root.
pub fn Tree.new(author: Str) -> Tree {
  claim result.node([]) is some(properties) and properties.is_empty()
  claim every path: NodePath {
    path.is_empty() or (result.node(path) is none and result.deleter(path) is none)
  }

  var tree = Tree { top: :own(Layer { author }), below: none }
  tree.put([], Map())
  tree
}

// Returns a tree with the same contents as `below`, for `author` to change.
pub fn Tree.above(take below: Frozen<Tree>, author: Str) -> Tree {
  claim result.layer().author == author and result.layer().deletes_nothing()
  claim every path: NodePath {
    result.agrees_at((old below).value, path) and not result.has_written(path)
  }

  Tree { top: :own(Layer { author }), below }
}

// It has the nodes of `layer`, and is otherwise the same as `below`.
pub spec fn Tree.is_made_of(self, layer: Layer, below: Tree) -> Bool {
  every path: NodePath {
    if layer.written_at(path) is none {
      @agrees_at(below, path)
    } else {
      identical(@node(path), layer.written_at(path))
    }
  }
}

// Returns `below` with another tree's layer on top.
pub fn Tree.with_layer(take below: Frozen<Tree>, take layer: Frozen<Layer>) -> Tree {
  claim if (old layer).deletes_nothing() { result.is_made_of((old layer).value, (old below).value) }

  Tree { top: :shared(layer), below }
}

// Returns the top layer.
pub fn Tree.layer(self) -> read Layer {
  match @top {
    :own(layer) => layer
    :shared(layer) => layer.value
  }
}

fn Tree.own_layer(edit self) -> edit Layer {
  match edit @top {
    :own(layer) => layer
    :shared(_) => panic("a shared layer is never edited")
  }
}

// Gives up the top layer, for other trees to share.
pub fn Tree.into_layer(take self) -> Frozen<Layer> {
  claim identical(result.value, (old self).layer())

  match take @top {
    :own(layer) => Frozen.of(layer)
    :shared(layer) => layer
  }
}

pub fn Tree.find(self, path: [Text]) -> Lookup {
  claim (result is :present(_)) == (@node(path) is not none)
  claim if result is :present(properties) { identical(@node(path), some(properties)) }
  claim if result is :deleted(by) { @deleter(path) == by } else { @deleter(path) is none }

  layer = @layer()
  if layer.nodes.get(path) is some(written) {
    if layer.is_deleted(path, written.deletions_before) { return :deleted(layer.author) }
    return :present(written.properties)
  }

  below = @below else return :absent
  found = below.find(path)
  if found is :present(_) and layer.is_deleted(path, 0) { return :deleted(layer.author) }
  found
}

fn Layer.is_deleted(self, path: [Text], skipped: Size) -> Bool {
  claim result == @hides(path, skipped)

  if skipped >= @deletions { return false }
  for size in 0..path.size + 1 {
    if @deleted.get(path[..size]) is some(number) and number > skipped { return true }
  }

  false
}

// Returns the properties of the node at `path`, or none if there's no such node.
pub fn Tree.properties_at(self, path: [Text]) -> read Properties? {
  if @find(path) is :present(properties) { properties } else { none }
}

// Gives the node at `path` these properties in place of its own, and creates it if it's missing.
pub fn Tree.put(edit self, path: [Text], take properties: Properties) {
  claim identical(@node(path), some(old properties))
  claim every other: NodePath { other == path or @agrees_at(old self, other) }
  claim @has_written_also(path, old self)

  edit layer = @own_layer()
  layer.nodes[path] = Written { properties, deletions_before: layer.deletions }
}

// Removes the node at `top`, with all that's beneath it.
pub fn Tree.remove(edit self, top: [Text]) {
  claim @layer().author == old @layer().author
  claim every path: NodePath {
    if top.is_prefix_of(path) and (old self).node(path) is not none {
      @node(path) is none and @deleter(path) == @layer().author
    } else {
      @agrees_at(old self, path)
    }
  }

  edit layer = @own_layer()
  layer.deletions += 1
  layer.deleted[top] = layer.deletions
}

// The root counts as its own parent.
pub fn parent(path: [Text]) -> [Text] {
  if path.is_empty() { path } else { path[..path.size - 1] }
}

pub fn path_text(path: [Text]) -> Text { "/{path.join("/")}" }
