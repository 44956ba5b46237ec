// An index of where overlays have set values in a tree, so that a deletion can find those in its
// way without going through the tree's nodes.
import ./path_index { PathIndex }
import ./tree { NodePath, PropertyState, Tree }

// An overlay, and the nodes where it sets values, less any that later overlays have deleted.
pub data Setter { name: Text, valued: PathIndex }

// The overlays that have applied, as a chain that starts at the latest. So the index for a
// combination shares that of its prefix.
pub type Setters { latest: Frozen<Link>? = none }

data Link { setter: Frozen<Setter>, earlier: Setters }

pub spec fn Setter.lists(self, overlay: Str, path: [Text]) -> Bool {
  @name == overlay and @valued.has(path)
}

pub spec fn Setters.list(self, overlay: Str, path: [Text]) -> Bool {
  link = @latest else return false
  link.setter.lists(overlay, path) or link.earlier.list(overlay, path)
}

// They list every value that an overlay has set in the tree.
pub spec fn Setters.cover(self, tree: Tree) -> Bool {
  every overlay: Text, path: NodePath, name: Text {
    if tree.is_set_by(overlay, path, name) { @list(overlay, path) }
  }
}

// They would, once `own` is added. That's the overlay that's being applied.
pub spec fn Setters.cover_with(self, own: Setter, tree: Tree) -> Bool {
  every overlay: Text, path: NodePath, name: Text {
    if tree.is_set_by(overlay, path, name) { @list(overlay, path) or own.lists(overlay, path) }
  }
}

pub fn Setters.new() -> Setters { Setters {} }

pub fn Setters.add(edit self, setter: Frozen<Setter>) {
  claim every tree: Tree {
    if (old self).cover_with(setter.value, tree) { @cover(tree) }
  }

  if setter.valued.is_empty() { return }
  earlier = Setters { latest: @latest.take() }
  @latest = Frozen.of(Link { setter, earlier })
}

// Takes a deleted node out of the index. That changes no answer, but otherwise each later deletion
// above it would go through all the values that are gone.
pub fn Setters.forget(edit self, top: [Text]) {
  claim every overlay: Text, path: NodePath {
    top.is_prefix_of(path) or @list(overlay, path) == (old self).list(overlay, path)
  }

  // Editing a shared link copies it, so go no further down the chain than is needed.
  if @links_before(top) is some(skipped) { @forget_from(skipped, top) }
}

// Returns how many links come before the first that has a value at `top` or beneath it.
fn Setters.links_before(self, top: [Text]) -> Size? {
  link = try @latest
  if link.setter.valued.has_any_within(top) { 0 } else { (try link.earlier.links_before(top)) + 1 }
}

fn Setters.forget_from(edit self, skipped: Size, top: [Text]) {
  claim every overlay: Text, path: NodePath {
    top.is_prefix_of(path) or @list(overlay, path) == (old self).list(overlay, path)
  }

  edit latest = @latest else return
  latest.edit_value(link => {
    if skipped > 0 {
      link.earlier.forget_from(skipped - 1, top)
    } else {
      link.setter.edit_value(it => it.valued.remove(top))
      link.earlier.forget(top)
    }
  })
}

// An overlay that deletes a node. It may remove its own values, and those of the overlays that it
// `needs`. Any other overlay is a stranger.
pub data Deleter { name: Str, needs: [Text] }

pub fn Deleter.is_stranger(self, overlay: Str) -> Bool {
  overlay != @name and not @needs.has(overlay)
}

pub fn Deleter.is_blocked_by(self, state: PropertyState) -> Bool {
  state.decision is :set(_) and state.decided_by.any(overlay => @is_stranger(overlay))
}

pub fn Deleter.is_blocked_at(self, tree: Tree, path: [Text]) -> Bool {
  tree.properties_at(path) is some(properties)
    and properties.any((_, state) => @is_blocked_by(state))
}

// Returns the first node, at `top` or beneath it, that has a value that a stranger set. It looks
// only where strangers have set values, however many nodes the board and the others have there.
pub fn Setters.first_blocking(self, deleter: Deleter, tree: Tree, top: [Text]) -> [Text]? {
  from self
  claim if result is some(first) {
    top.is_prefix_of(first) and deleter.is_blocked_at(tree, first)
  }

  claim every overlay: Text, path: NodePath {
    if @list(overlay, path)
        and deleter.is_stranger(overlay)
        and top.is_prefix_of(path)
        and deleter.is_blocked_at(tree, path) {
      result is some(first) and first <= path
    }
  }

  link = try @latest
  first = link.earlier.first_blocking(deleter, tree, top)
  valued = link.setter.valued
  if not valued.has_any_within(top) or not deleter.is_stranger(link.setter.name) { return first }
  found = valued.first_within(top, path => deleter.is_blocked_at(tree, path)) else return first
  if first is some(best) and best <= found { best } else { found }
}
