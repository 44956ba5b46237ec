// A board's resources, numbered once, so that checking a combination looks up no names.
import ./descriptions { Node }
import ./holding_rules
import ./ledger { Ledger }
import ./overlays { Overlay }
import ./resources { Holding, HoldingIndex }
import ./steps
import ./tree { NodePath, Tree }
import ./usage { Edit, Usage }

// `bare` has what the board holds before any overlay, and `edits` has a list for each overlay.
pub type Inventory {
  pub readonly index: HoldingIndex,
  pub readonly bare: Frozen<Ledger>,
  pub readonly edits: List<List<Edit>>,
}

// A `node` of the bare board uses this.
pub spec fn Inventory.declares(self, holding: Holding) -> Bool {
  any number, own in @index.holdings { own == holding and @bare.usage.is_used(number) }
}

// It declares just the addresses of these nodes, and the names on their `uses` lines.
pub spec fn Inventory.declares_just(self, nodes: Map<NodePath, Node>) -> Bool {
  every holding: Holding { @declares(holding) == is_declared(holding, nodes) }
}

pub spec fn is_declared(holding: Holding, nodes: Map<NodePath, Node>) -> Bool {
  nodes.get(holding.path) is some(node)
    and holding_rules.is_listed(holding, holding.path, node.uses)
}

// No overlay has taken anything yet, and the nodes that are disabled are those in `tree`.
pub spec fn Inventory.starts_as(self, tree: Tree) -> Bool {
  every number, holding in @index.holdings {
    @bare.taker(number) is none and every depth: Size {
      @bare.usage.is_off(depth, number)
        == (depth <= holding.path.size and is_disabled_in(tree, holding.path[..depth]))
    }
  }
}

pub spec fn is_disabled_in(tree: Tree, path: [Text]) -> Bool {
  holding_rules.is_disabling(steps.held_in(tree, path, "status").value)
}

// `nodes` and `tree` are the bare board's, and `overlays` are those that it allows.
pub fn Inventory.new(
  nodes: Map<NodePath, Node>,
  tree: Tree,
  overlays: [Frozen<Overlay>],
) -> Inventory {
  proved require every path: NodePath { nodes.has(path) or not is_disabled_in(tree, path) }

  claim result.declares_just(nodes) and result.starts_as(tree)
  claim result.edits.size == overlays.size and every at, overlay in overlays {
    usage.act_as(result.edits[at], result.index, overlay.changes)
  }

  index = HoldingIndex.new(all_uses(nodes, overlays))
  bare = Frozen.of(Ledger.bare(bare_usage(index, nodes, tree)))
  edits = overlays.map(overlay => usage.edits_for(index, overlay.changes))
  Inventory { index, bare, edits }
}

fn all_uses(nodes: Map<NodePath, Node>, overlays: [Frozen<Overlay>]) -> List<Holding> {
  var all = List<Holding>()
  for path, node in nodes { all.append(resources.used_by(path, node.uses)) }
  for overlay in overlays {
    for change in overlay.changes {
      if change is :add(path, _, uses) | :patch(path, _, uses) {
        all.append(resources.used_by(path, uses))
      }
    }
  }

  all
}

spec fn is_among(path: [Text], nodes: Map<NodePath, Node>, done: Int) -> Bool {
  nodes.position(path) is some(at) and at < done
}

// `bare` has what the first `done` nodes use, and which of them are disabled.
spec fn is_usage_of(
  bare: Usage,
  index: HoldingIndex,
  nodes: Map<NodePath, Node>,
  done: Int,
  tree: Tree,
) -> Bool {
  (every number, holding in index.holdings {
    bare.is_used(number) == (is_among(holding.path, nodes, done) and is_declared(holding, nodes))
  })
    and (every number, holding in index.holdings {
      every depth: Size {
        bare.is_off(depth, number)
          == (depth <= holding.path.size
            and is_among(holding.path[..depth], nodes, done)
            and is_disabled_in(tree, holding.path[..depth]))
      }
    })
    and every holding: Holding {
      if is_among(holding.path, nodes, done) and is_declared(holding, nodes) {
        index.holdings.has(holding)
      }
    }
}

fn bare_usage(index: HoldingIndex, nodes: Map<NodePath, Node>, tree: Tree) -> Usage {
  claim is_usage_of(result, index, nodes, nodes.size, tree)

  var bare = Usage.new()
  for done in 0..nodes.size {
    invariant is_usage_of(bare, index, nodes, done, tree)

    path = nodes.key_at(done)
    node = nodes.value_at(done)
    is_disabled = tree.properties_at(path) is some(properties)
      and properties.get("status") is some(status)
      and usage.disables(status.decision)
    bare.apply(usage.edit_for_write(index, path, node.uses, if is_disabled { true } else { none }))
  }

  bare
}

// Returns whether the bare board holds this, which one of its nodes has to use.
pub fn Inventory.bare_holds(self, holding: Holding) -> Bool {
  @bare.holds(@index.number_of(holding))
}
