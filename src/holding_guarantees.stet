// What an engineer relies on in a clean combination's resources, said without looking at the rules
// for conflicts, so that a wrong rule would show up here.
part of holding_rules

// No two nodes hold one resource.
pub spec fn is_exclusive(board: Board, picks: [Size]) -> Bool {
  every a: Holding, b: Holding {
    if holds(board, picks, a) and holds(board, picks, b) and a.resource == b.resource {
      a.path == b.path
    }
  }
}

// If that's so of the bare board, it's so at the end of a clean combination.
pub proof fn nothing_is_held_twice(board: Board, picks: [Size]) {
  require is_exclusive(board, []) and are_clean(board, picks)
  claim is_exclusive(board, picks)

  if picks.size > 0 { nothing_is_held_twice(board, picks[..picks.size - 1]) }
}

// After the first `done` overlays, one that names `overlay` in `needs` freed this.
spec fn is_freed_on_purpose(
  board: Board,
  picks: [Size],
  done: Int,
  overlay: Str,
  holding: Holding,
) -> Bool {
  0 <= done and any later in done + 1..picks.size + 1 {
    freed(board, picks[..later], holding) and last_needs(board, picks[..later], overlay)
  }
}

// In a clean combination, what an overlay took is still that node's and that overlay's at the end,
// unless it was freed on purpose. The overlay is the last of the first `done`.
pub proof fn nothing_taken_is_lost(
  board: Board,
  picks: [Size],
  done: Int,
  overlay: Text,
  holding: Holding,
) {
  require are_clean(board, picks) and 0 < done <= picks.size
  require last_name(board, picks[..done]) == overlay and took(board, picks[..done], holding)
  claim is_freed_on_purpose(board, picks, done, overlay, holding)
    or (holds(board, picks, holding) and taker(board, picks, holding) == overlay)

  if done < picks.size {
    nothing_taken_is_lost(board, picks[..picks.size - 1], done, overlay, holding)

    // So if the last overlay frees it, that one needs its taker.
    prove not wrongly_freed(board, picks, holding)
  }
}
