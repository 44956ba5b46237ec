// What an overlay does to a tree, and when it conflicts with the ones before it.
import ./tree { NodePath, Properties, Setting, Tree }

pub data Overlay { name: Text, changes: List<Change> }

pub type Change =
  | add(path: NodePath, properties: List<Property>)    // The node's parent has to exist.
  | patch(path: NodePath, properties: List<Property>)  // The node itself has to exist.
  | delete(path: PathBelowRoot)

pub type PathBelowRoot = NodePath where not it.is_empty()

pub data Property { name: Text, value: Text }

// The first thing that `overlay` couldn't do. `property` is none for a change that sets nothing.
pub data Conflict { overlay: Text, path: NodePath, property: Text?, cause: Cause }

pub type Cause =
  | already_set(earlier: Setting, wanted: Text)
  | missing_node(needed: NodePath, deleted_by: Text?)

pub type Outcome = applied(Frozen<Tree>) | conflict(Conflict)

// Returns `below` with the whole overlay applied, or else the overlay's first conflict.
pub fn Overlay.applied_to(self, below: Frozen<Tree>) -> Outcome {
  var next = Tree.above(below, @name)
  for change in @changes {
    apply(edit next, change) catch conflict { return :conflict(conflict) }
  }

  :applied(Frozen.of(next))
}

fn apply(edit next: Tree, change: Change) {
  match change {
    :add(path, properties) => write(edit next, path, properties, needed: tree.parent(path))
    :patch(path, properties) => write(edit next, path, properties, needed: path)
    :delete(path) => next.remove(path)
  }
}

// Sets the properties of the node at `path`, as long as there's a node at `needed`.
fn write(edit next: Tree, path: [Text], properties: [Property], needed: [Text]) {
  found = next.find(needed)
  if found is not :present(_) {
    cause = Cause.missing_node(needed, if found is :deleted(by) { by } else { none })
    fail Conflict { overlay: next.author, path, property: properties.first()?.name, cause }
  }

  var settings: Properties = if next.properties_at(path) is some(had) { had } else { Map() }
  for property in properties {
    if set(edit settings, property, next.author) is some(earlier) {
      cause = Cause.already_set(earlier, property.value)
      fail Conflict { overlay: next.author, path, property: property.name, cause }
    }
  }

  next.put(path, settings)
}

// Sets a property, unless an overlay has given it another value, and then returns that setting.
fn set(edit settings: Properties, property: Property, overlay: Str) -> Setting? {
  edit setting = settings.get_or_insert_by(property.name, () => Setting { value: "" })
  if setting.set_by.is_empty() {
    setting.value = property.value
  } else if setting.value != property.value {
    return setting
  }

  setting.set_by.push_unique(overlay)
  none
}
