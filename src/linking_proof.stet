// How the proof of `link` gets from the code to the terms in linking.stet.
part of catalog

spec fn is_entry_for(entry: Entry, overlay: OverlayDescription) -> Bool {
  entry.overlay.name == overlay.title.name
    and entry.overlay.changes == overlay.changes
    and entry.overlay.needs == overlay.needs.map(needed => needed.name)
    and entry.needs == overlay.needs
    and entry.excludes == overlay.excludes
}

spec fn are_entries_for(entries: Map<Text, Entry>, descriptions: [Description]) -> Bool {
  (every description in descriptions {
    if description is :overlay(overlay) {
      entries.get(overlay.title.name) is some(entry) and is_entry_for(entry, overlay)
    }
  })
    and every name, _ in entries {
      any description in descriptions {
        description is :overlay(overlay) and overlay.title.name == name
      }
    }
}

spec fn none_excludes_itself(descriptions: [Description]) -> Bool {
  every description in descriptions {
    if description is :overlay(overlay) { not names(overlay.excludes, overlay.title.name) }
  }
}

spec fn is_linked(linked: Board, board: BoardDescription, entries: Map<Text, Entry>) -> Bool {
  linked.name == board.title.name
    and has_nodes(linked.bare.value, board)
    and steps.is_bare(linked.bare.value)
    and linked.inventory.declares_just(board.nodes)
    and has_choices(linked, board, entries)
}

spec fn has_choices(linked: Board, board: BoardDescription, entries: Map<Text, Entry>) -> Bool {
  allowed = board.allowed
  linked.max_overlays == (board.max_overlays else allowed.size)
    and linked.choices.size == allowed.size
    and allowed.all_distinct(own => own.name)
    and every at, choice in linked.choices {
      entries.get(allowed[at].name) is some(entry)
        and identical(choice.overlay, entry.overlay)
        and are_positions(choice.needs, allowed[..at], entry.needs)
        and every other: Size {
          choice.excludes.has(other)
            == (other <= at
              and (excludes(allowed, at, other, entries) or excludes(allowed, other, at, entries)))
        }
    }
}

proof fn linked_as_described(
  linked: Board,
  board: BoardDescription,
  descriptions: [Description],
  entries: Map<Text, Entry>,
) {
  require is_linked(linked, board, entries)
  require are_entries_for(entries, descriptions), none_excludes_itself(descriptions)
  claim is_as_described(linked, board, descriptions)

  prove every picks: List<Size> {
    linked.permits(picks) == files_permit(board, descriptions, picks)
  } by {
    if linked.permits(picks) { files_permit_it(linked, board, descriptions, entries, picks) }
    if files_permit(board, descriptions, picks) {
      board_permits_it(linked, board, descriptions, entries, picks)
    }
  }
}

proof fn files_permit_it(
  linked: Board,
  board: BoardDescription,
  descriptions: [Description],
  entries: Map<Text, Entry>,
  picks: [Size],
) {
  require has_choices(linked, board, entries), linked.permits(picks)
  require are_entries_for(entries, descriptions), none_excludes_itself(descriptions)
  claim files_permit(board, descriptions, picks)

  rising_is_sorted(picks, board.allowed.size)
}

proof fn board_permits_it(
  linked: Board,
  board: BoardDescription,
  descriptions: [Description],
  entries: Map<Text, Entry>,
  picks: [Size],
) {
  require has_choices(linked, board, entries), files_permit(board, descriptions, picks)
  require are_entries_for(entries, descriptions)
  claim linked.permits(picks)

  rising_is_sorted(picks, board.allowed.size)

  // Without this step, the proof needs the longer search.
  prove every a in picks {
    every b in picks { not excludes(board.allowed, a, b, entries) }
  }
}

proof fn rising_is_sorted(picks: [Size], end: Int) {
  require are_rising_below(picks, end), end >= 0
  claim picks.size <= end
  claim every b in 0..picks.size {
    every a in 0..b { picks[a] < picks[b] }
  }

  if picks.last() is some(last) { rising_is_sorted(picks[..picks.size - 1], last) }
}

// Each is an overlay, is allowed once, and comes after all that it needs.
spec fn can_allow(allowed: [Mention], entries: Map<Text, Entry>) -> Bool {
  allowed.all_distinct(own => own.name) and every at, own in allowed {
    entries.get(own.name) is some(entry)
      and every needed in entry.needs { names(allowed[..at], needed.name) }
  }
}

// These are the positions in `allowed` of all the mentioned overlays, and of no others.
spec fn are_positions(positions: [Size], allowed: [Mention], mentions: [Mention]) -> Bool {
  (every at in positions { at < allowed.size and names(mentions, allowed[at].name) })
    and every mention in mentions {
      any at in positions { at < allowed.size and allowed[at].name == mention.name }
    }
}

// There's a choice for each allowed overlay, in order, with what it needs from those before it.
spec fn are_choices_for(
  choices: Map<Text, Choice>,
  allowed: [Mention],
  entries: Map<Text, Entry>,
) -> Bool {
  choices.size == allowed.size and every at, own in allowed {
    choices.key_at(at) == own.name
      and entries.get(own.name) is some(entry)
      and identical(choices.value_at(at).overlay, entry.overlay)
      and are_positions(choices.value_at(at).needs, allowed[..at], entry.needs)
  }
}

// The overlay at `at` says that it excludes the one at `other`.
spec fn excludes(allowed: [Mention], at: Int, other: Int, entries: Map<Text, Entry>) -> Bool {
  allowed.get(at) is some(own)
    and allowed.get(other) is some(excluded)
    and entries.get(own.name) is some(entry)
    and names(entry.excludes, excluded.name)
}

// The choices record the exclusions that the first `done` overlays state, and no others.
spec fn have_exclusions(
  choices: Map<Text, Choice>,
  allowed: [Mention],
  done: Int,
  entries: Map<Text, Entry>,
) -> Bool {
  every at in 0..choices.size {
    every other: Size {
      choices.value_at(at).excludes.has(other)
        == (other <= at
          and ((at < done and excludes(allowed, at, other, entries))
            or (other < done and excludes(allowed, other, at, entries))))
    }
  }
}

// `after` has the exclusions in `before`, and those between `position` and each mentioned overlay.
spec fn are_added(
  before: Map<Text, Choice>,
  after: Map<Text, Choice>,
  position: Int,
  mentions: [Mention],
) -> Bool {
  before.size == after.size and every at in 0..after.size {
    every other: Size {
      after.value_at(at).excludes.has(other)
        == (before.value_at(at).excludes.has(other)
          or (other <= at
            and ((at == position and names(mentions, after.key_at(other)))
              or (other == position and names(mentions, after.key_at(at))))))
    }
  }
}
