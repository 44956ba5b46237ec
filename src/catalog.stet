// Joins the descriptions from all the files into boards that are ready to check.
import ./combinations { Board, Choice }
import ./descriptions { BoardDescription, Description, Mention, Mistake, OverlayDescription }
import ./overlays { Overlay, Property }
import ./steps
import ./tree { NodePath, Setting, Tree }

data Entry { overlay: Frozen<Overlay>, needs: List<Mention>, excludes: List<Mention> }

pub fn link(descriptions: [Description]) -> List<Board> {
  var titles = Map<Text, Mention>(), entries = Map<Text, Entry>()
  for description in descriptions {
    title = match description {
      :board(board) => board.title
      :overlay(overlay) => overlay.title
    }

    if titles.put(title.name, title) is some(earlier) {
      fail mistake(title, "is already described at {earlier.at.file}:{earlier.at.line}")
    }

    if description is :overlay(overlay) { entries[title.name] = entry(overlay) }
  }

  var boards = List<Board>()
  for description in descriptions {
    match description {
      :board(board) => boards.push(link_board(board, entries))
      :overlay(overlay) => for other in overlay.needs + overlay.excludes {
        expect_overlay(other, entries)
        if other.name == overlay.title.name { fail mistake(other, "can't need or exclude itself") }
      }
    }
  }

  boards
}

fn entry(description: OverlayDescription) -> Entry {
  overlay = Overlay { name: description.title.name, changes: description.changes }
  Entry { overlay: Frozen.of(overlay), needs: description.needs, excludes: description.excludes }
}

fn expect_overlay(mention: Mention, entries: Map<Text, Entry>) {
  if not entries.has(mention.name) { fail mistake(mention, "isn't an overlay in these files") }
}

fn link_board(board: BoardDescription, entries: Map<Text, Entry>) -> Board {
  var choices = Map<Text, Choice>()
  for allowed in board.allowed {
    expect_overlay(allowed, entries)
    if choices.has(allowed.name) { fail mistake(allowed, "is allowed twice") }
    var choice = Choice { overlay: entries[allowed.name].overlay }
    for needed in entries[allowed.name].needs {
      expect_overlay(needed, entries)
      position = choices.position(needed.name)
        else fail mistake(allowed, "needs `{needed.name}`, which has to be allowed before it")
      choice.needs.push(position)
    }

    choices[allowed.name] = choice
  }

  // Either overlay of a pair may exclude the other, and the later choice records it.
  for position, allowed in board.allowed {
    for excluded in entries[allowed.name].excludes {
      other = choices.position(excluded.name) else continue
      choices.value_at(max(position, other)).excludes.push(min(position, other))
    }
  }

  Board {
    name: board.title.name,
    bare: Frozen.of(bare_tree(board)),
    choices: choices.values(),
    max_overlays: board.max_overlays else choices.size,
  }
}

// The node at `path` has just the properties that were declared there, and no overlay has set them.
spec fn has_declared(bare: Tree, path: [Text], declared: [Property]) -> Bool {
  bare.node(path) is some(properties)
    and (every property in declared { properties.has(property.name) })
    and every name, setting in properties {
      setting.set_by.is_empty()
        and any property in declared { property.name == name and property.value == setting.value }
    }
}

// The tree has the root and the nodes that were declared, and no others.
spec fn has_nodes(bare: Tree, board: BoardDescription) -> Bool {
  every path: NodePath {
    match board.nodes.get(path) {
      some(declared) => has_declared(bare, path, declared)
      none => if path.is_empty() { has_declared(bare, path, []) } else { bare.node(path) is none }
    }
  }
}

fn bare_tree(board: BoardDescription) -> Tree {
  claim has_nodes(result, board)
  claim steps.is_bare(result)

  var bare = Tree.new(board.title.name)
  for path, properties in board.nodes {
    invariant every other: NodePath {
      bare.deleter(other) is none
        and if board.nodes.get(other) is some(declared) and not _rest.has(other) {
          has_declared(bare, other, declared)
        } else if other.is_empty() {
          has_declared(bare, other, [])
        } else {
          bare.node(other) is none
        }
    }

    settings = Map.of(properties, property => (property.name, Setting { value: property.value }))
    bare.put(path, settings)
  }

  bare
}

fn mistake(subject: Mention, complaint: Str) -> Mistake {
  Mistake { at: subject.at, message: "`{subject.name}` {complaint}" }
}
