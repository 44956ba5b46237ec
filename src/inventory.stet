// A board's resources, numbered once, so that checking a combination looks up no names.
import ./descriptions { Node }
import ./ledger { Ledger }
import ./overlays { Overlay }
import ./resources { Holding, HoldingIndex }
import ./tree { NodePath, Tree }
import ./usage { Edit, Usage }

// `bare` has what the board holds before any overlay, and `edits` has a list for each overlay.
pub type Inventory {
  pub readonly index: HoldingIndex,
  pub readonly bare: Frozen<Ledger>,
  pub readonly edits: List<List<Edit>>,
}

// A `node` of the bare board uses this.
pub spec fn Inventory.declares(self, holding: Holding) -> Bool {
  any number, own in @index.holdings { own == holding and @bare.usage.is_used(number) }
}

// `nodes` and `tree` are the bare board's, and `overlays` are those that it allows.
pub fn Inventory.new(
  nodes: Map<NodePath, Node>,
  tree: Tree,
  overlays: [Frozen<Overlay>],
) -> Inventory {
  index = HoldingIndex.new(all_uses(nodes, overlays))
  bare = Frozen.of(Ledger.bare(bare_usage(index, nodes, tree)))
  edits = overlays.map(overlay => usage.edits_for(index, overlay.changes))
  Inventory { index, bare, edits }
}

fn all_uses(nodes: Map<NodePath, Node>, overlays: [Frozen<Overlay>]) -> List<Holding> {
  var all = List<Holding>()
  for path, node in nodes { all.append(resources.used_by(path, node.uses)) }
  for overlay in overlays {
    for change in overlay.changes {
      if change is :add(path, _, uses) | :patch(path, _, uses) {
        all.append(resources.used_by(path, uses))
      }
    }
  }

  all
}

fn bare_usage(index: HoldingIndex, nodes: Map<NodePath, Node>, tree: Tree) -> Usage {
  var bare = Usage.new()
  for path, node in nodes {
    is_disabled = tree.properties_at(path) is some(properties)
      and properties.get("status") is some(status)
      and usage.disables(status.value)
    bare.apply(Edit.write(index, path, node.uses, if is_disabled { true } else { none }))
  }

  bare
}

// Returns whether the bare board holds this, which one of its nodes has to use.
pub fn Inventory.bare_holds(self, holding: Holding) -> Bool {
  @bare.holds(@index.number_of(holding))
}
