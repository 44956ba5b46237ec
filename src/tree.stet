// A hardware description: a tree of named nodes, each with properties.
//
// Copies of a tree share their nodes, and an edit copies only the nodes on the path that it
// changes. So it's cheap to start many combinations from one tree, and none can affect another.

// The names on the way from the root to a node. The root's path is empty.
pub type NodePath = List<Text>

// A property's value, and the overlays that set it to that. There are none if it's the board's own.
pub data Setting { value: Text, set_by: List<Text> = [] }

pub type Properties = Map<Text, Setting>

pub type Node {
  properties: Frozen<Properties> = Frozen.of(Map()),
  children: Map<Text, Frozen<Node>> = Map(),
}

pub fn Node.empty() -> Node { Node {} }

// Returns the properties of the node at `path`, or none if there's no such node.
pub fn Node.properties_at(self, path: [Text]) -> Frozen<Properties>? {
  if path.is_empty() { return @properties }
  child = try @children.get(path[0])
  child.properties_at(path[1..])
}

pub fn Node.has(self, path: [Text]) -> Bool { @properties_at(path) is not none }

// Gives the node at `path` these properties in place of its own, and creates it if it's missing.
pub fn Node.put(edit self, path: [Text], take properties: Frozen<Properties>) {
  if path.is_empty() {
    @properties = properties
    return
  }

  edit child = @children.get_or_insert_by(path[0], () => Frozen.of(Node {}))
  child.edit_value(node => node.put(path[1..], properties))
}

// Removes the node at `path` with all that's beneath it, and returns it if it was there.
pub fn Node.remove(edit self, path: [Text]) -> Frozen<Node>? {
  require not path.is_empty()

  if path.size == 1 { return @children.swap_remove(path[0]) }
  edit child = try @children.get(path[0])
  child.edit_value(node => node.remove(path[1..]))
}

// The root counts as its own parent.
pub fn parent(path: [Text]) -> [Text] {
  if path.is_empty() { path } else { path[..path.size - 1] }
}

pub fn path_text(path: [Text]) -> Text { "/{path.join("/")}" }
