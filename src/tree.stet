// A hardware description: nodes, named by their paths, each with properties.
//
// A tree is a stack of layers, with the board at the bottom and a layer for each overlay. Only the
// top one can be edited, so starting from a stored tree copies nothing, and can't change it.
import ./path_index { PathIndex }

// The names on the way from the root to a node. The root's path is empty.
pub type NodePath = List<Text>

// A property's value, and the overlays that set it to that. There are none if it's the board's own.
pub data Setting { value: Text, set_by: List<Text> = [] }

pub type Properties = Map<Text, Setting>

// `nodes` has each node that this layer wrote. Its deletions are numbered from 1, and `deleted` has
// the latest for each path. One hides all that was written before it, at that path and beneath it.
// `valued` has each node where the author may set a value. It's the overlay's own, made just once.
pub type Tree {
  pub readonly author: Text,
  pub readonly valued: Frozen<PathIndex>,
  below: Frozen<Tree>?,
  nodes: Map<NodePath, Written> = Map(),
  deleted: Map<NodePath, Size> = Map(),
  deletions: Size = 0,
}
  claim every _, written in @nodes { written.deletions_before <= @deletions }
  claim every _, number in @deleted { number <= @deletions }

  // An overlay's value is either in this layer's index, or was carried up from the layer below.
  claim every path, written in @nodes {
    @hides(path, written.deletions_before) or every name, setting in written.properties {
      every overlay in setting.set_by {
        (overlay == @author and @valued.has(path))
          or (not @hides(path, 0)
            and @below is some(below)
            and below.is_set_by(overlay, path, name))
      }
    }
  }

data Written { properties: Properties, deletions_before: Size }

// A node that's `absent` has never been there.
pub type Lookup = present(read Properties) | deleted(by: Str) | absent

// What the layers add up to: the properties of the node at `path`, if there's one.
pub spec fn Tree.node(self, path: [Text]) -> Properties? {
  if @nodes.get(path) is some(written) {
    return if @hides(path, written.deletions_before) { none } else { written.properties }
  }

  if @hides(path, 0) { return none }
  if @below is some(below) { below.node(path) } else { none }
}

pub spec fn Tree.is_set_by(self, overlay: Str, path: [Text], name: Str) -> Bool {
  @node(path) is some(properties)
    and properties.get(name) is some(setting)
    and setting.set_by.has(overlay)
}

// One of this layer's deletions, other than the first `skipped`, is of `path` or a node above it.
spec fn Tree.hides(self, path: [Text], skipped: Int) -> Bool {
  any top, number in @deleted { top.is_prefix_of(path) and number > skipped }
}

// The author who last removed the node at `path`, if it's missing and was once there.
pub spec fn Tree.deleter(self, path: [Text]) -> Text? {
  claim result is none or @node(path) is none

  if @node(path) is not none { return none }
  if @nodes.has(path) { return @author }
  below = try @below
  if below.node(path) is not none { @author } else { below.deleter(path) }
}

// The node at `path` has the same properties in both trees, or is missing for the same reason.
pub spec fn Tree.agrees_at(self, other: Tree, path: [Text]) -> Bool {
  identical(@node(path), other.node(path)) and @deleter(path) == other.deleter(path)
}

// Returns a tree that has only a root.
pub fn Tree.new(author: Str) -> Tree {
  claim result.node([]) is some(properties) and properties.is_empty()
  claim every path: NodePath {
    path.is_empty() or (result.node(path) is none and result.deleter(path) is none)
  }

  var tree = Tree { author, valued: Frozen.of(PathIndex.new([])), below: none }
  tree.put([], Map())
  tree
}

// Returns a tree with the same contents as `below`, for `author` to change.
pub fn Tree.above(take below: Frozen<Tree>, author: Str, take valued: Frozen<PathIndex>) -> Tree {
  claim result.author == author and identical(result.valued, old valued)
  claim every path: NodePath { result.agrees_at((old below).value, path) }

  Tree { author, valued, below }
}

pub fn Tree.find(self, path: [Text]) -> Lookup {
  claim (result is :present(_)) == (@node(path) is not none)
  claim if result is :present(properties) { identical(@node(path), some(properties)) }
  claim if result is :deleted(by) { @deleter(path) == by } else { @deleter(path) is none }

  if @nodes.get(path) is some(written) {
    if @is_deleted(path, written.deletions_before) { return :deleted(@author) }
    return :present(written.properties)
  }

  below = @below else return :absent
  found = below.find(path)
  if found is :present(_) and @is_deleted(path, 0) { return :deleted(@author) }
  found
}

fn Tree.is_deleted(self, path: [Text], skipped: Size) -> Bool {
  claim result == @hides(path, skipped)

  if skipped >= @deletions { return false }
  for size in 0..path.size + 1 {
    if @deleted.get(path[..size]) is some(number) and number > skipped { return true }
  }

  false
}

// Returns the properties of the node at `path`, or none if there's no such node.
pub fn Tree.properties_at(self, path: [Text]) -> read Properties? {
  if @find(path) is :present(properties) { properties } else { none }
}

// An overlay is a stranger if it's neither the author nor one of those that the author `needs`.
pub fn Tree.is_stranger(self, overlay: Str, needs: [Text]) -> Bool {
  overlay != @author and not needs.has(overlay)
}

pub fn Tree.is_set_by_stranger(self, setting: Setting, needs: [Text]) -> Bool {
  setting.set_by.any(overlay => @is_stranger(overlay, needs))
}

pub fn Tree.has_strangers_value(self, path: [Text], needs: [Text]) -> Bool {
  @properties_at(path) is some(properties)
    and properties.any((_, setting) => @is_set_by_stranger(setting, needs))
}

// Returns the first node, at `top` or beneath it, that has a value that a stranger set. It looks
// only where strangers have set values, however many nodes the board and the others have there.
pub fn Tree.first_with_strangers_value(self, top: [Text], needs: [Text]) -> read NodePath? {
  claim if result is some(first) {
    top.is_prefix_of(first) and @has_strangers_value(first, needs)
  }

  claim every path: NodePath {
    if top.is_prefix_of(path) and @has_strangers_value(path, needs) {
      result is some(first) and first <= path
    }
  }

  var first: read NodePath? = none, layer: read Tree = self
  loop {
    paths = layer.valued.within(top)
    if not paths.is_empty()
        and @is_stranger(layer.author, needs)
        and paths.first_where(path => @has_strangers_value(path, needs)) is some(found)
        and not (first is some(earlier) and earlier <= found) {
      first = found
    }

    if layer.is_deleted(top, 0) { return first }
    below = layer.below else return first
    layer = below.value
  }
}

// Gives the node at `path` these properties in place of its own, and creates it if it's missing.
pub fn Tree.put(edit self, path: [Text], take properties: Properties) {
  proved require every name, setting in properties {
    every overlay in setting.set_by {
      (overlay == @author and @valued.has(path)) or @is_set_by(overlay, path, name)
    }
  }

  claim identical(@node(path), some(old properties))
  claim every other: NodePath { other == path or @agrees_at(old self, other) }

  @nodes[path] = Written { properties, deletions_before: @deletions }
}

// Removes the node at `top`, with all that's beneath it.
pub fn Tree.remove(edit self, top: [Text]) {
  claim every path: NodePath {
    if top.is_prefix_of(path) and (old self).node(path) is not none {
      @node(path) is none and @deleter(path) == @author
    } else {
      @agrees_at(old self, path)
    }
  }

  @deletions += 1
  @deleted[top] = @deletions
}

// The root counts as its own parent.
pub fn parent(path: [Text]) -> [Text] {
  if path.is_empty() { path } else { path[..path.size - 1] }
}

pub fn path_text(path: [Text]) -> Text { "/{path.join("/")}" }
