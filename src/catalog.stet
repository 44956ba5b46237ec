// Joins the descriptions from all the files into boards that are ready to check.
part linking, linking_proof

import ./combinations { Board, Choice }
import ./descriptions { BoardDescription, Description, Mention, Mistake, OverlayDescription }
import ./overlays { Overlay, Property }
import ./steps
import ./tree { NodePath, PropertyState, Tree }

data Entry { overlay: Frozen<Overlay>, needs: List<Mention>, excludes: List<Mention> }

pub fn link(descriptions: [Description]) -> List<Board> {
  claim succeeds == are_consistent(descriptions)

  // There's a board for each one that's described, in order, and it says just what the files said.
  claim if succeeds {
    result.size == boards_in(descriptions).size and every at, board in result {
      is_as_described(board, boards_in(descriptions)[at], descriptions)
    }
  }

  var titles = Map<Text, Mention>(), entries = Map<Text, Entry>()
  for done, description in descriptions {
    invariant are_entries_for(entries, descriptions[..done])
    invariant descriptions[..done].all_distinct(earlier => name_of(earlier))
    invariant every name: Text {
      titles.has(name) == any earlier in descriptions[..done] { name_of(earlier) == name }
    }

    title = match description {
      :board(board) => board.title
      :overlay(overlay) => overlay.title
    }

    if titles.put(title.name, title) is some(earlier) {
      fail mistake(title, "is already described at {earlier.at.file}:{earlier.at.line}")
    }

    if description is :overlay(overlay) { entries[title.name] = entry(overlay) }
  }

  var boards = List<Board>()
  for done, description in descriptions {
    invariant every earlier in descriptions[..done] { refers_rightly(earlier, descriptions) }
    invariant boards.size == boards_in(descriptions[..done]).size and every at, board in boards {
      is_linked(board, boards_in(descriptions[..done])[at], entries)
    }

    match description {
      :board(board) => boards.push(link_board(board, entries))
      :overlay(overlay) => for other in overlay.needs + overlay.excludes {
        expect_overlay(other, entries)
        if other.name == overlay.title.name { fail mistake(other, "can't need or exclude itself") }
      }
    }
  }

  prove every at, board in boards {
    is_as_described(board, boards_in(descriptions)[at], descriptions)
  } by {
    linked_as_described(board, boards_in(descriptions)[at], descriptions, entries)
  }

  boards
}

fn entry(description: OverlayDescription) -> Entry {
  overlay = Overlay.new(description.title.name, names_in(description.needs), description.changes)
  Entry { overlay: Frozen.of(overlay), needs: description.needs, excludes: description.excludes }
}

fn names_in(mentions: [Mention]) -> List<Text> { mentions.map(mention => mention.name) }

fn expect_overlay(mention: Mention, entries: Map<Text, Entry>) {
  if not entries.has(mention.name) { fail mistake(mention, "isn't an overlay in these files") }
}

fn link_board(board: BoardDescription, entries: Map<Text, Entry>) -> Board {
  claim succeeds == can_allow(board.allowed, entries)
  claim if succeeds { is_linked(result, board, entries) }

  var choices = choices_for(board.allowed, entries)
  add_exclusions(edit choices, board.allowed, entries)
  max_overlays = board.max_overlays else choices.size
  Board.new(
    board.title.name,
    board.nodes,
    Frozen.of(bare_tree(board)),
    choices.values(),
    max_overlays,
  )
}

fn choices_for(allowed: [Mention], entries: Map<Text, Entry>) -> Map<Text, Choice> {
  claim succeeds == can_allow(allowed, entries)
  claim if succeeds {
    are_choices_for(result, allowed, entries) and have_exclusions(result, allowed, 0, entries)
  }

  var choices = Map<Text, Choice>()
  for done, own in allowed {
    invariant are_choices_for(choices, allowed[..done], entries)

    expect_overlay(own, entries)
    if choices.has(own.name) { fail mistake(own, "is allowed twice") }
    entry = entries[own.name]
    var choice = Choice { overlay: entry.overlay }
    for found, needed in entry.needs {
      invariant are_positions(choice.needs, allowed[..done], entry.needs[..found])

      expect_overlay(needed, entries)
      position = choices.position(needed.name)
        else fail mistake(own, "needs `{needed.name}`, which has to be allowed before it")
      choice.needs.push(position)
    }

    choices[own.name] = choice
  }

  choices
}

// Either overlay of a pair may exclude the other, and the later choice records it.
fn add_exclusions(edit choices: Map<Text, Choice>, allowed: [Mention], entries: Map<Text, Entry>) {
  proved require are_choices_for(choices, allowed, entries),
    have_exclusions(choices, allowed, 0, entries)
  claim are_choices_for(choices, allowed, entries),
    have_exclusions(choices, allowed, allowed.size, entries)

  for position, own in allowed {
    invariant are_choices_for(choices, allowed, entries),
      have_exclusions(choices, allowed, position, entries)

    spec before = choices
    mentions = entries[own.name].excludes
    for found, excluded in mentions {
      invariant are_added(before, choices, position, mentions[..found])

      other = choices.position(excluded.name) else continue
      choices.value_at(max(position, other)).excludes.add(min(position, other))
    }
  }
}

fn bare_tree(board: BoardDescription) -> Tree {
  claim has_nodes(result, board)
  claim steps.is_bare(result)

  var bare = Tree.new(board.title.name)
  for path, node in board.nodes {
    invariant every other: NodePath {
      bare.deleter(other) is none
        and if board.nodes.get(other) is some(declared) and not _rest.has(other) {
          has_declared(bare, other, declared.properties)
        } else if other.is_empty() {
          has_declared(bare, other, [])
        } else {
          bare.node(other) is none
        }
    }

    states = Map.of(
      node.properties,
      property => (property.name, PropertyState { decision: property.decision }),
    )
    bare.put(path, states)
  }

  bare
}

fn mistake(subject: Mention, complaint: Str) -> Mistake {
  Mistake { at: subject.at, message: "`{subject.name}` {complaint}" }
}
