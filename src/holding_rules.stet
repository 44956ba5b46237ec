// What nodes hold after some overlays, and when an overlay conflicts over a resource. This is only
// for claims. Like steps.stet, it calls none of the code that it judges.
//
// `picks` are the overlays that have applied to `board`, and the last is the one being judged.
part holding_guarantees

import ./combinations { Board }
import ./overlays { Change, Conflict }
import ./resources { Holding }
import ./steps

// The text after the first `@` in the node's own name, which is empty if there's none.
pub spec fn address(path: [Text]) -> [u8] {
  name = path.last() else return []
  if name.bytes.find_where(byte => byte == '@') is some(at) { name.bytes[at + 1..] } else { [] }
}

// This is the address of the node at `path`, or one of the names on its `uses` lines.
pub spec fn is_listed(holding: Holding, path: [Text], names: [Text]) -> Bool {
  resource = holding.resource
  holding.path == path
    and if resource.is_name {
      names.has(resource.text) and resource.bus.is_empty()
    } else {
      not address(path).is_empty()
        and resource.text.bytes == address(path)
        and resource.bus == path[..max(path.size - 1, 0)]
    }
}

// Whether the node uses the resource after these changes, given whether it did before them.
pub spec fn uses_after(did: Bool, changes: [Change], holding: Holding) -> Bool {
  last = changes.last() else return did
  before = uses_after(did, changes[..changes.size - 1], holding)
  match last {
    :add(path, _, names) | :patch(path, _, names) => before or is_listed(holding, path, names)
    :delete(top) => before and not top.is_prefix_of(holding.path)
  }
}

pub spec fn earlier(picks: [Size]) -> [Size] { picks[..max(picks.size - 1, 0)] }

pub spec fn last_name(board: Board, picks: [Size]) -> Text? {
  choice = try board.choices.get(try picks.last())
  choice.overlay.name
}

pub spec fn last_needs(board: Board, picks: [Size], other: Str) -> Bool {
  picks.last() is some(pick)
    and board.choices.get(pick) is some(choice)
    and choice.overlay.needs.has(other)
}

pub spec fn uses(board: Board, picks: [Size], holding: Holding) -> Bool {
  pick = picks.last() else return board.inventory.declares(holding)
  did = uses(board, picks[..picks.size - 1], holding)
  if board.choices.get(pick) is some(choice) {
    uses_after(did, choice.overlay.changes, holding)
  } else {
    did
  }
}

pub spec fn is_disabling(status: Text?) -> Bool { status == "disabled" or status == `"disabled"` }

pub spec fn is_disabled(board: Board, picks: [Size], path: [Text]) -> Bool {
  is_disabling(steps.held(board.bare.value, steps.of_picks(board, picks), path, "status").value)
}

pub spec fn holds(board: Board, picks: [Size], holding: Holding) -> Bool {
  uses(board, picks, holding) and every depth in 0..holding.path.size + 1 {
    not is_disabled(board, picks, holding.path[..depth])
  }
}

pub spec fn took(board: Board, picks: [Size], holding: Holding) -> Bool {
  holds(board, picks, holding) and not holds(board, earlier(picks), holding)
}

pub spec fn freed(board: Board, picks: [Size], holding: Holding) -> Bool {
  holds(board, earlier(picks), holding) and not holds(board, picks, holding)
}

// The overlay that last took this, or none if only the board did.
pub spec fn taker(board: Board, picks: [Size], holding: Holding) -> Text? {
  if picks.is_empty() { return none }
  if took(board, picks, holding) { return last_name(board, picks) }
  taker(board, picks[..picks.size - 1], holding)
}

pub spec fn wrongly_freed(board: Board, picks: [Size], holding: Holding) -> Bool {
  freed(board, picks, holding)
    and taker(board, earlier(picks), holding) is some(other)
    and not last_needs(board, picks, other)
}

// `holding` is new, but `rival` has kept that resource, or has just taken it and comes first.
pub spec fn blocks(board: Board, picks: [Size], rival: Holding, holding: Holding) -> Bool {
  took(board, picks, holding)
    and rival.resource == holding.resource
    and holds(board, picks, rival)
    and (holds(board, earlier(picks), rival) or rival.path < holding.path)
}

// The last overlay frees and takes only what it may.
pub spec fn is_fair(board: Board, picks: [Size]) -> Bool {
  (every holding: Holding { not wrongly_freed(board, picks, holding) })
    and every rival: Holding, holding: Holding { not blocks(board, picks, rival, holding) }
}

// By path, then the address before the names, and then by name.
pub spec fn is_no_later(a: Holding, b: Holding) -> Bool {
  if a.path != b.path { return a.path < b.path }
  if a.resource.is_name != b.resource.is_name { return b.resource.is_name }
  a.resource.text <= b.resource.text
}

// `conflict` is the first thing that the last overlay wrongly freed, or else wrongly took.
pub spec fn reports(board: Board, picks: [Size], conflict: Conflict) -> Bool {
  last_name(board, picks) == conflict.overlay
    and conflict.property is none
    and match conflict.cause {
      :frees(resource, taken_by) => {
        first = Holding { path: conflict.path, resource }
        wrongly_freed(board, picks, first)
          and taker(board, earlier(picks), first) == taken_by
          and every other: Holding {
            if wrongly_freed(board, picks, other) { is_no_later(first, other) }
          }
      }
      :already_held(rival, taken_by) => {
        first = Holding { path: conflict.path, resource: rival.resource }
        blocks(board, picks, rival, first)
          and taker(board, picks, rival) == taken_by
          and (every other: Holding { not wrongly_freed(board, picks, other) })
          and every blocker: Holding, other: Holding {
            if blocks(board, picks, blocker, other) { is_no_later(first, other) }
          }
      }
      else => false
    }
}

// No line conflicts, and each overlay in turn frees and takes only what it may.
pub spec fn are_clean(board: Board, picks: [Size]) -> Bool {
  steps.are_clean(board.bare.value, steps.of_picks(board, picks))
    and (picks.is_empty() or (are_clean(board, picks[..picks.size - 1]) and is_fair(board, picks)))
}

// `conflict` is the first. An overlay's resources are judged only if none of its lines conflicts.
pub spec fn stop_at(board: Board, picks: [Size], conflict: Conflict) -> Bool {
  claim not (result and are_clean(board, picks))

  if picks.is_empty() { return false }
  before = picks[..picks.size - 1]
  if not are_clean(board, before) { return stop_at(board, before, conflict) }
  lines = steps.of_picks(board, picks)
  if steps.are_clean(board.bare.value, lines) {
    reports(board, picks, conflict)
  } else {
    steps.stop_at(board.bare.value, lines, conflict)
  }
}

// A later overlay can't repair a conflict.
pub proof fn conflict_stands(board: Board, picks: [Size], done: Int, conflict: Conflict) {
  require 0 <= done <= picks.size and stop_at(board, picks[..done], conflict)
  claim stop_at(board, picks, conflict)

  if done < picks.size {
    conflict_stands(board, picks[..picks.size - 1], done, conflict)
  }
}
