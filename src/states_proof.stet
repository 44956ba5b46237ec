// How the proofs get from a ledger, which has numbers, to the terms in holding_rules.stet.
part of states

// The ledger says of each number what the rules say of its holding, and no other holding is used.
spec fn is_ledger_for(ledger: Ledger, board: Board, picks: [Size]) -> Bool {
  is_usage_for(ledger.usage, board, picks)
    and every number, holding in board.inventory.index.holdings {
      ledger.taker(number) == holding_rules.taker(board, picks, holding)
    }
}

spec fn is_usage_for(now: usage.Usage, board: Board, picks: [Size]) -> Bool {
  holdings = board.inventory.index.holdings
  (every number, holding in holdings { agrees_on(now, number, board, picks, holding) })
    and every holding: Holding {
      if holding_rules.uses(board, picks, holding) { holdings.has(holding) }
    }
}

spec fn agrees_on(
  now: usage.Usage,
  number: Size,
  board: Board,
  picks: [Size],
  holding: Holding,
) -> Bool {
  now.is_used(number) == holding_rules.uses(board, picks, holding) and every depth: Size {
    now.is_off(depth, number)
      == (depth <= holding.path.size
        and holding_rules.is_disabled(board, picks, holding.path[..depth]))
  }
}

spec fn are_ledgers_around(before: Ledger, after: Ledger, board: Board, picks: [Size]) -> Bool {
  is_ledger_for(before, board, holding_rules.earlier(picks)) and is_ledger_for(after, board, picks)
}

proof fn holds_agree(ledger: Ledger, board: Board, picks: [Size]) {
  require is_usage_for(ledger.usage, board, picks)

  spec holdings = board.inventory.index.holdings
  claim every number, holding in holdings {
    ledger.holds(number) == holding_rules.holds(board, picks, holding)
  }

  claim every holding: Holding {
    if holding_rules.holds(board, picks, holding) { holdings.has(holding) }
  }
}

proof fn bare_ledger_is_right(board: Board) {
  claim is_ledger_for(board.inventory.bare.value, board, [])

  resources.are_distinct(board.inventory.index)
}

pub proof fn bare_holds_agree(board: Board) {
  claim every number, holding in board.inventory.index.holdings {
    board.inventory.bare.holds(number) == holding_rules.holds(board, [], holding)
  }

  bare_ledger_is_right(board)
  holds_agree(board.inventory.bare.value, board, [])
}

proof fn usage_follows(before: usage.Usage, after: usage.Usage, board: Board, picks: [Size]) {
  require picks.last() is some(pick)
    and pick < board.choices.size
    and after.follows(before, board.inventory.edits[pick])
  require is_usage_for(before, board, holding_rules.earlier(picks))
  claim is_usage_for(after, board, picks)

  pick = picks[picks.size - 1]
  overlay = board.choices[pick].overlay
  earlier = holding_rules.earlier(picks)
  prove usage.act_as(board.inventory.edits[pick], board.inventory.index, overlay.changes)
  prove steps.of_picks(board, picks)
    == steps.of_picks(board, earlier) + steps.of_overlay(overlay.value)
  prove every number, holding in board.inventory.index.holdings {
    agrees_on(after, number, board, picks, holding)
  } by {
    prove usage.act_on(board.inventory.edits[pick], number, overlay.changes, holding)
    prove agrees_on(before, number, board, earlier, holding)
    prove every depth in 0..holding.path.size + 1 {
      holding_rules.is_disabled(board, picks, holding.path[..depth]) == usage.disabled_after(
        holding_rules.is_disabled(board, earlier, holding.path[..depth]),
        overlay.changes,
        holding.path[..depth],
      )
    } by {
      usage.status_follows(
        board.bare.value,
        steps.of_picks(board, earlier),
        overlay.name,
        overlay.needs,
        overlay.changes,
        holding.path[..depth],
      )
    }
  }
}

proof fn ledger_follows(before: Ledger, after: Ledger, board: Board, picks: [Size]) {
  require picks.last() is some(pick)
    and pick < board.choices.size
    and after.is_above(before, board.choices[pick].overlay.name, board.inventory.edits[pick])
  require is_ledger_for(before, board, holding_rules.earlier(picks))
  claim is_ledger_for(after, board, picks)

  usage_follows(before.usage, after.usage, board, picks)
  holds_agree(before, board, holding_rules.earlier(picks))
  holds_agree(after, board, picks)
}

// An overlay that has no edits leaves the ledger right, and frees and takes nothing.
proof fn nothing_changes(ledger: Ledger, board: Board, picks: [Size]) {
  require picks.last() is some(pick)
    and pick < board.choices.size
    and board.inventory.edits[pick].is_empty()
  require is_ledger_for(ledger, board, holding_rules.earlier(picks))
  claim is_ledger_for(ledger, board, picks) and holding_rules.is_fair(board, picks)

  ledger_follows(ledger, ledger, board, picks)
  holds_agree(ledger, board, holding_rules.earlier(picks))
  holds_agree(ledger, board, picks)
}

proof fn freed_first(
  before: Ledger,
  after: Ledger,
  board: Board,
  picks: [Size],
  needs: [Text],
  found: Size?,
) {
  require picks.last() is some(pick)
    and pick < board.choices.size
    and needs == board.choices[pick].overlay.needs
  require are_ledgers_around(before, after, board, picks)
  require if found is some(first) { before.is_wrongly_freed(after, needs, first) }
  require every number: Size {
    if before.is_wrongly_freed(after, needs, number) { found is some(first) and first <= number }
  }

  spec holdings = board.inventory.index.holdings
  claim if found is some(first) and first < holdings.size {
    holding_rules.wrongly_freed(board, picks, holdings[first])
  }

  claim every other: Holding {
    if holding_rules.wrongly_freed(board, picks, other) {
      found is some(first)
        and first < holdings.size
        and holding_rules.is_no_later(holdings[first], other)
    }
  } by {
    if holdings.find(other) is some(number) {
      prove before.is_wrongly_freed(after, needs, number)
      if found is some(first) {
        resources.numbers_are_in_order(board.inventory.index, first, number)
      }
    }
  }

  holds_agree(before, board, holding_rules.earlier(picks))
  holds_agree(after, board, picks)
}

proof fn clashes_agree(
  before: Ledger,
  after: Ledger,
  board: Board,
  picks: [Size],
  number: Size,
  rival: Size,
) {
  spec index = board.inventory.index

  require are_ledgers_around(before, after, board, picks)
  require number < index.holdings.size and rival < index.holdings.size

  claim before.is_clash(after, index, number, rival)
    == holding_rules.blocks(board, picks, index.holdings[rival], index.holdings[number])

  holds_agree(before, board, holding_rules.earlier(picks))
  holds_agree(after, board, picks)
  resources.numbers_are_in_order(index, min(number, rival), max(number, rival))
}

proof fn clashed_first(
  before: Ledger,
  after: Ledger,
  board: Board,
  picks: [Size],
  found: (Size, Size)?,
) {
  spec index = board.inventory.index

  require are_ledgers_around(before, after, board, picks)
  require if found is some((first, rival)) { before.is_clash(after, index, first, rival) }
  require every number: Size, rival: Size {
    if before.is_clash(after, index, number, rival) {
      found is some((first, _)) and first <= number
    }
  }

  claim if found is some((first, rival)) {
    holding_rules.blocks(board, picks, index.holdings[rival], index.holdings[first])
  }

  claim every blocker: Holding, other: Holding {
    if holding_rules.blocks(board, picks, blocker, other) {
      found is some((first, _)) and holding_rules.is_no_later(index.holdings[first], other)
    }
  } by {
    holds_agree(after, board, picks)
    if index.holdings.find(other) is some(number) and index.holdings.find(blocker) is some(rival) {
      clashes_agree(before, after, board, picks, number, rival)
      if found is some((first, _)) { resources.numbers_are_in_order(index, first, number) }
    }
  }

  if found is some((first, rival)) { clashes_agree(before, after, board, picks, first, rival) }
}
