// What an overlay does to a tree, and when it conflicts with the ones before it.
import ./tree { Node, NodePath, Properties, Setting }

pub data Overlay { name: Text, changes: List<Change> }

pub type Change =
  | add(path: NodePath, properties: List<Property>)    // The node's parent has to exist.
  | patch(path: NodePath, properties: List<Property>)  // The node itself has to exist.
  | delete(path: PathBelowRoot)

pub type PathBelowRoot = NodePath where not it.is_empty()

pub data Property { name: Text, value: Text }

// The first thing that `overlay` couldn't do. `property` is none for a change that sets nothing.
pub data Conflict { overlay: Text, path: NodePath, property: Text?, cause: Cause }

pub type Cause =
  | already_set(earlier: Setting, wanted: Text)
  | missing_node(needed: NodePath, deleted_by: Text?)

// A board, with some overlays applied. The deletions are kept, oldest first, to say whose fault a
// missing node is.
pub data Tree { root: Node, deletions: List<Frozen<Deletion>> = [] }

pub data Deletion { overlay: Text, path: NodePath, removed: Frozen<Node> }

pub type Outcome = applied(Frozen<Tree>) | conflict(Conflict)

// Returns the tree with the whole overlay applied, or else the overlay's first conflict.
pub fn Tree.with_overlay(self, overlay: Overlay) -> Outcome {
  var next = copy self
  for change in overlay.changes {
    next.apply(change, overlay.name) catch conflict { return :conflict(conflict) }
  }

  :applied(Frozen.of(next))
}

fn Tree.apply(edit self, change: Change, overlay: Str) {
  match change {
    :add(path, properties) => {
      @expect_node(tree.parent(path), path, properties, overlay)
      @set_all(path, properties, overlay)
    }
    :patch(path, properties) => {
      @expect_node(path, path, properties, overlay)
      @set_all(path, properties, overlay)
    }
    :delete(path) => if @root.remove(path) is some(removed) {
      @deletions.push(Frozen.of(Deletion { overlay, path, removed }))
    }
  }
}

// Fails unless there's a node at `needed`, which `overlay` needs to set `properties` at `path`.
fn Tree.expect_node(self, needed: [Text], path: [Text], properties: [Property], overlay: Str) {
  if @root.has(needed) { return }
  deletion = @deletions.last_where(deletion => deletion.took(needed))
  fail Conflict {
    overlay,
    path,
    property: properties.first()?.name,
    cause: :missing_node(needed, deletion?.overlay),
  }
}

fn Deletion.took(self, path: [Text]) -> Bool {
  path.size >= @path.size and path[..@path.size] == @path and @removed.has(path[@path.size..])
}

fn Tree.set_all(edit self, path: [Text], properties: [Property], overlay: Str) {
  var settings = if @root.properties_at(path) is some(had) { had.into_owned() } else { Map() }
  for property in properties {
    if set(edit settings, property, overlay) is some(earlier) {
      cause = Cause.already_set(earlier, property.value)
      fail Conflict { overlay, path, property: property.name, cause }
    }
  }

  @root.put(path, Frozen.of(settings))
}

// Sets a property, unless an overlay has given it another value, and then returns that setting.
fn set(edit settings: Properties, property: Property, overlay: Str) -> Setting? {
  edit setting = settings.get_or_insert_by(property.name, () => Setting { value: "" })
  if setting.set_by.is_empty() {
    setting.value = property.value
  } else if setting.value != property.value {
    return setting
  }

  setting.set_by.push_unique(overlay)
  none
}
