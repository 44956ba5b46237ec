// What it means for a linked board to say what the files said. This is only for claims.
part of catalog

// The node at `path` has just the properties that were declared there, and no overlay has set them.
spec fn has_declared(bare: Tree, path: [Text], declared: [Property]) -> Bool {
  bare.node(path) is some(properties)
    and (every property in declared { properties.has(property.name) })
    and every name, setting in properties {
      setting.set_by.is_empty()
        and any property in declared { property.name == name and property.value == setting.value }
    }
}

// The tree has the root and the nodes that were declared, and no others.
spec fn has_nodes(bare: Tree, board: BoardDescription) -> Bool {
  every path: NodePath {
    match board.nodes.get(path) {
      some(declared) => has_declared(bare, path, declared)
      none => if path.is_empty() { has_declared(bare, path, []) } else { bare.node(path) is none }
    }
  }
}

spec fn names(mentions: [Mention], name: Str) -> Bool {
  any mention in mentions { mention.name == name }
}

// These are the positions in `allowed` of all the mentioned overlays, and of no others.
spec fn are_positions(positions: [Size], allowed: [Mention], mentions: [Mention]) -> Bool {
  (every at in positions { at < allowed.size and names(mentions, allowed[at].name) })
    and every mention in mentions {
      any at in positions { at < allowed.size and allowed[at].name == mention.name }
    }
}

// There's a choice for each allowed overlay, in order, with what it needs from those before it.
spec fn are_choices_for(
  choices: Map<Text, Choice>,
  allowed: [Mention],
  entries: Map<Text, Entry>,
) -> Bool {
  choices.size == allowed.size and every at, own in allowed {
    choices.key_at(at) == own.name
      and entries.get(own.name) is some(entry)
      and identical(choices.value_at(at).overlay, entry.overlay)
      and are_positions(choices.value_at(at).needs, allowed[..at], entry.needs)
  }
}

// The overlay at `at` says that it excludes the one at `other`.
spec fn excludes(allowed: [Mention], at: Int, other: Int, entries: Map<Text, Entry>) -> Bool {
  allowed.get(at) is some(own)
    and allowed.get(other) is some(excluded)
    and entries.get(own.name) is some(entry)
    and names(entry.excludes, excluded.name)
}

// The choices record the exclusions that the first `done` overlays state, and no others.
spec fn have_exclusions(
  choices: Map<Text, Choice>,
  allowed: [Mention],
  done: Int,
  entries: Map<Text, Entry>,
) -> Bool {
  every at in 0..choices.size {
    every other: Size {
      choices.value_at(at).excludes.has(other)
        == (other <= at
          and ((at < done and excludes(allowed, at, other, entries))
            or (other < done and excludes(allowed, other, at, entries))))
    }
  }
}

// `after` has the exclusions in `before`, and those between `position` and each mentioned overlay.
spec fn are_added(
  before: Map<Text, Choice>,
  after: Map<Text, Choice>,
  position: Int,
  mentions: [Mention],
) -> Bool {
  before.size == after.size and every at in 0..after.size {
    every other: Size {
      after.value_at(at).excludes.has(other)
        == (before.value_at(at).excludes.has(other)
          or (other <= at
            and ((at == position and names(mentions, after.key_at(other)))
              or (other == position and names(mentions, after.key_at(at))))))
    }
  }
}
