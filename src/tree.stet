// A hardware description: nodes, named by their paths, each with properties.
//
// A tree is a stack of layers, with the board at the bottom and a layer for each overlay. Only the
// top one can be edited, so starting from a stored tree copies nothing, and can't change it.

// The names on the way from the root to a node. The root's path is empty.
pub type NodePath = List<Text>

// A property's value, and the overlays that set it to that. There are none if it's the board's own.
pub data Setting { value: Text, set_by: List<Text> = [] }

pub type Properties = Map<Text, Setting>

// `nodes` has each node that this layer wrote. Its deletions are numbered from 1, and `deleted` has
// the latest for each path. One hides all that was written before it, at that path and beneath it.
pub type Tree {
  pub readonly author: Text,
  below: Frozen<Tree>?,
  nodes: Map<NodePath, Written> = Map(),
  deleted: Map<NodePath, Size> = Map(),
  deletions: Size = 0,
}
  claim every _, written in @nodes { written.deletions_before <= @deletions }
  claim every _, number in @deleted { number <= @deletions }

data Written { properties: Properties, deletions_before: Size }

// A node that's `absent` has never been there.
pub type Lookup = present(read Properties) | deleted(by: Str) | absent

// What the layers add up to: the properties of the node at `path`, if there's one.
pub spec fn Tree.node(self, path: [Text]) -> Properties? {
  if @nodes.get(path) is some(written) {
    return if @hides(path, written.deletions_before) { none } else { written.properties }
  }

  if @hides(path, 0) { return none }
  if @below is some(below) { below.node(path) } else { none }
}

// One of this layer's deletions, other than the first `skipped`, is of `path` or a node above it.
spec fn Tree.hides(self, path: [Text], skipped: Int) -> Bool {
  any top, number in @deleted { top.is_prefix_of(path) and number > skipped }
}

// The author who last removed the node at `path`, if it's missing and was once there.
pub spec fn Tree.deleter(self, path: [Text]) -> Text? {
  claim result is none or @node(path) is none

  if @node(path) is not none { return none }
  if @nodes.has(path) { return @author }
  below = try @below
  if below.node(path) is not none { @author } else { below.deleter(path) }
}

// The node at `path` has the same properties in both trees, or is missing for the same reason.
pub spec fn Tree.agrees_at(self, other: Tree, path: [Text]) -> Bool {
  identical(@node(path), other.node(path)) and @deleter(path) == other.deleter(path)
}

// Returns a tree that has only a root.
pub fn Tree.new(author: Str) -> Tree {
  claim result.node([]) is some(properties) and properties.is_empty()
  claim every path: NodePath {
    path.is_empty() or (result.node(path) is none and result.deleter(path) is none)
  }

  var tree = Tree { author, below: none }
  tree.put([], Map())
  tree
}

// Returns a tree with the same contents as `below`, for `author` to change.
pub fn Tree.above(take below: Frozen<Tree>, author: Str) -> Tree {
  claim result.author == author
  claim every path: NodePath { result.agrees_at((old below).value, path) }

  Tree { author, below }
}

pub fn Tree.find(self, path: [Text]) -> Lookup {
  claim (result is :present(_)) == (@node(path) is not none)
  claim if result is :present(properties) { identical(@node(path), some(properties)) }
  claim if result is :deleted(by) { @deleter(path) == by } else { @deleter(path) is none }

  if @nodes.get(path) is some(written) {
    if @is_deleted(path, written.deletions_before) { return :deleted(@author) }
    return :present(written.properties)
  }

  below = @below else return :absent
  found = below.find(path)
  if found is :present(_) and @is_deleted(path, 0) { return :deleted(@author) }
  found
}

fn Tree.is_deleted(self, path: [Text], skipped: Size) -> Bool {
  claim result == @hides(path, skipped)

  if skipped >= @deletions { return false }
  for size in 0..path.size + 1 {
    if @deleted.get(path[..size]) is some(number) and number > skipped { return true }
  }

  false
}

// Returns the properties of the node at `path`, or none if there's no such node.
pub fn Tree.properties_at(self, path: [Text]) -> read Properties? {
  if @find(path) is :present(properties) { properties } else { none }
}

// Gives the node at `path` these properties in place of its own, and creates it if it's missing.
pub fn Tree.put(edit self, path: [Text], take properties: Properties) {
  claim identical(@node(path), some(old properties))
  claim every other: NodePath { other == path or @agrees_at(old self, other) }

  @nodes[path] = Written { properties, deletions_before: @deletions }
}

// Removes the node at `top`, with all that's beneath it.
pub fn Tree.remove(edit self, top: [Text]) {
  claim every path: NodePath {
    if top.is_prefix_of(path) and (old self).node(path) is not none {
      @node(path) is none and @deleter(path) == @author
    } else {
      @agrees_at(old self, path)
    }
  }

  @deletions += 1
  @deleted[top] = @deletions
}

// The root counts as its own parent.
pub fn parent(path: [Text]) -> [Text] {
  if path.is_empty() { path } else { path[..path.size - 1] }
}

pub fn path_text(path: [Text]) -> Text { "/{path.join("/")}" }
