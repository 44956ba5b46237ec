// What it means for a linked board to say what the files said. This is only for claims.
part of catalog

// Each name is described once, and refers only to overlays that it may.
spec fn are_consistent(descriptions: [Description]) -> Bool {
  descriptions.all_distinct(description => name_of(description))
    and every description in descriptions { refers_rightly(description, descriptions) }
}

spec fn name_of(description: Description) -> Text {
  match description {
    :board(board) => board.title.name
    :overlay(overlay) => overlay.title.name
  }
}

spec fn refers_rightly(description: Description, descriptions: [Description]) -> Bool {
  match description {
    :overlay(overlay) => every other in overlay.needs + overlay.excludes {
      other.name != overlay.title.name and is_overlay(descriptions, other.name)
    }
    :board(board) => board.allowed.all_distinct(own => own.name)
      and every at, own in board.allowed {
        is_overlay(descriptions, own.name) and every other in descriptions {
          if other is :overlay(overlay) and overlay.title.name == own.name {
            every needed in overlay.needs { names(board.allowed[..at], needed.name) }
          }
        }
      }
  }
}

spec fn is_overlay(descriptions: [Description], name: Str) -> Bool {
  any description in descriptions { description is :overlay(_) and name_of(description) == name }
}

spec fn names(mentions: [Mention], name: Str) -> Bool {
  any mention in mentions { mention.name == name }
}

pub spec fn boards_in(descriptions: [Description]) -> [BoardDescription] {
  descriptions.flat_map(description => if description is :board(board) { [board] } else { [] })
}

spec fn is_as_described(
  linked: Board,
  board: BoardDescription,
  descriptions: [Description],
) -> Bool {
  linked.name == board.title.name
    and has_nodes(linked.bare.value, board)
    and steps.is_bare(linked.bare.value)
    and linked.inventory.declares_just(board.nodes)
    and has_overlays(linked, board, descriptions)
    and every picks: List<Size> {
      linked.permits(picks) == files_permit(board, descriptions, picks)
    }
}

// The choices are the overlays that the board allows, in its order, with their changes and needs.
spec fn has_overlays(linked: Board, board: BoardDescription, descriptions: [Description]) -> Bool {
  linked.choices.size == board.allowed.size and every at, choice in linked.choices {
    choice.overlay.name == board.allowed[at].name and any description in descriptions {
      description is :overlay(overlay)
        and overlay.title.name == choice.overlay.name
        and overlay.changes == choice.overlay.changes
        and overlay.needs.map(needed => needed.name) == choice.overlay.needs
    }
  }
}

// README.md's rules for a set of overlays, given as rising positions in the board's `allow` lines.
spec fn files_permit(board: BoardDescription, descriptions: [Description], picks: [Size]) -> Bool {
  are_rising_below(picks, board.allowed.size)
    and (if board.max_overlays is some(limit) { picks.size <= limit })
    and every description in descriptions {
      if description is :overlay(overlay) and is_picked(board, picks, overlay.title.name) {
        (every needed in overlay.needs { is_picked(board, picks, needed.name) })
          and every excluded in overlay.excludes { not is_picked(board, picks, excluded.name) }
      }
    }
}

spec fn are_rising_below(picks: [Size], end: Int) -> Bool {
  every at, pick in picks { pick < end and (at == 0 or picks[at - 1] < pick) }
}

spec fn is_picked(board: BoardDescription, picks: [Size], name: Str) -> Bool {
  any pick in picks {
    pick < board.allowed.size and board.allowed[pick].name == name
  }
}

// The node at `path` has just the properties that were declared there, and no overlay has set them.
spec fn has_declared(bare: Tree, path: [Text], declared: [Property]) -> Bool {
  bare.node(path) is some(properties)
    and (every property in declared { properties.has(property.name) })
    and every name, state in properties {
      state.decided_by.is_empty() and any property in declared {
        property.name == name and property.decision == state.decision
      }
    }
}

// The tree has the root and the nodes that were declared, and no others.
spec fn has_nodes(bare: Tree, board: BoardDescription) -> Bool {
  every path: NodePath {
    match board.nodes.get(path) {
      some(declared) => has_declared(bare, path, declared.properties)
      none => if path.is_empty() { has_declared(bare, path, []) } else { bare.node(path) is none }
    }
  }
}
