// Refuses a board that doesn't work even without an overlay.
import ./catalog
import ./combinations { Board }
import ./descriptions { BoardDescription, Description, Location, Mistake }
import ./holding_rules
import ./resources { Holding, Resource }
import ./states
import ./tree { NodePath, path_text }

// `boards` are those that were linked from `descriptions`, in the same order.
pub fn check_all(descriptions: [Description], boards: [Board]) {
  spec described_boards = catalog.boards_in(descriptions)
  proved require boards.size == described_boards.size
    and every at, board in boards { board.inventory.declares_just(described_boards[at].nodes) }

  claim succeeds == every board in boards { holding_rules.is_exclusive(board, []) }

  var done = 0
  for at, description in descriptions {
    invariant done == catalog.boards_in(descriptions[..at]).size
    invariant every seen, board in boards {
      if seen < done { holding_rules.is_exclusive(board, []) }
    }

    prove described_boards
      == catalog.boards_in(descriptions[..at + 1]) + catalog.boards_in(descriptions[at + 1..])
    :board(described) = description else continue
    check(described, boards[done])
    done += 1
  }
}

spec fn are_holders(holders: Map<Resource, NodePath>, board: Board) -> Bool {
  every resource, path in holders { holding_rules.holds(board, [], Holding { path, resource }) }
}

// Fails at the first `node` that holds what an earlier one does.
fn check(described: BoardDescription, board: Board) {
  proved require board.inventory.declares_just(described.nodes)

  claim succeeds == holding_rules.is_exclusive(board, [])

  proof states.bare_holds_agree(board)
  var holders = Map<Resource, NodePath>()
  for done in 0..described.nodes.size {
    invariant are_holders(holders, board)
    invariant every other: Holding {
      if holding_rules.holds(board, [], other)
          and described.nodes.position(other.path) is some(at)
          and at < done {
        holders.get(other.resource) == other.path
      }
    }

    path = described.nodes.key_at(done)
    node = described.nodes.value_at(done)
    used = resources.used_by(path, node.uses).sorted()
    spec before = holders
    for seen, holding in used {
      invariant are_holders(holders, board)
      invariant every resource, holder in before { holders.get(resource) == holder }
      invariant every other in used[..seen] {
        if holding_rules.holds(board, [], other) { holders.get(other.resource) == other.path }
      }

      if not board.inventory.bare_holds(holding) { continue }
      if holders.put(holding.resource, path) is some(earlier) and earlier != path {
        nodes = "{path_text(earlier)} and {path_text(path)}"
        fail Mistake {
          at: Location { file: described.title.at.file, line: node.line },
          message: "{nodes} both hold {holding.resource.label()}",
        }
      }
    }
  }
}
