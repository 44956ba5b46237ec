// Refuses a board that doesn't work even without an overlay.
import ./combinations { Board }
import ./descriptions { BoardDescription, Description, Location, Mistake }
import ./resources { Resource }
import ./tree { NodePath, path_text }

// `boards` are those that were linked from `descriptions`, in the same order.
pub fn check_all(descriptions: [Description], boards: [Board]) {
  var done = 0
  for description in descriptions {
    :board(described) = description else continue
    check(described, boards[done])
    done += 1
  }
}

// Fails at the first `node` that holds what an earlier one does.
fn check(described: BoardDescription, board: Board) {
  var holders = Map<Resource, NodePath>()
  for path, node in described.nodes {
    for holding in resources.used_by(path, node.uses).sorted() {
      if not board.inventory.bare_holds(holding) { continue }
      if holders.put(holding.resource, path) is some(earlier) and earlier != path {
        fail Mistake {
          at: Location { file: described.title.at.file, line: node.line },
          message: "{path_text(earlier)} and {path_text(path)} both hold {holding.resource.label()}",
        }
      }
    }
  }
}
