// What the workers share: for each prefix, its partly applied tree with the ledger of its
// resources, or else its conflict.
import ./combinations { Board, Combination }
import ./holding_rules
import ./outcomes { Outcome }
import ./shared_stretches
import ./states { State }

pub locked port Prefixes = PrefixTable { get, publish, forget_passed }

// A prefix that conflicts leaves no tree, and all the combinations that begin with it share its
// conflict.
pub type PrefixTable { known: Map<Combination, Outcome<State>> = Map() }
  // A tree or a conflict never changes while it's in the table.
  claim every method {
    every prefix, outcome in old @known {
      if @known.get(prefix) is some(now) { identical(now, outcome) }
    }
  }

  // Only publishing a wrong outcome could put one in the table.
  claim every method except [publish] {
    every boards: List<Board> {
      if (old self).is_right(boards) { @is_right(boards) }
    }
  }

spec fn PrefixTable.is_right(self, boards: [Board]) -> Bool {
  every prefix, outcome in @known { Stage { prefix, outcome }.is_right(boards) }
}

// What a worker relies on. A proof can't follow the table through its port, so it's a condition of
// the workers' claims. It holds, since the table starts right, gives only right answers while it
// is, and stays so as long as all that's published is right, which those claims then show.
pub spec fn answers_were_right(boards: [Board]) -> Bool {
  shared_stretches.answers_were_right(boards)
    and every Prefixes.get(prefix) returned found {
      if found is some(outcome) { Stage { prefix, outcome }.is_right(boards) }
    }
}

pub fn PrefixTable.new() -> PrefixTable {
  claim every boards: List<Board> { result.is_right(boards) }

  PrefixTable {}
}

fn PrefixTable.get(self, prefix: Combination) -> Outcome<State>? {
  claim every boards: List<Board> {
    if @is_right(boards) and result is some(outcome) { Stage { prefix, outcome }.is_right(boards) }
  }

  @known.get(prefix)
}

// Two workers may finish the same prefix, and then the first one's outcome stays.
fn PrefixTable.publish(edit self, take prefix: Combination, take outcome: Outcome<State>) {
  claim identical(@get(prefix), some((old self).get(prefix) else old outcome))
  claim every other: Combination {
    other == prefix or identical(@get(other), (old self).get(other))
  }

  claim every boards: List<Board> {
    if (old self).is_right(boards)
        and Stage { prefix: old prefix, outcome: old outcome }.is_right(boards) {
      @is_right(boards)
    }
  }

  if not @known.has(prefix) { @known[prefix] = outcome }
}

// Drops the prefixes that are no use from `next` on, so that the table doesn't grow with the run.
fn PrefixTable.forget_passed(edit self, next: Combination) {
  claim every prefix: Combination {
    if prefix.is_passed_at(next) {
      @get(prefix) is none
    } else {
      identical(@get(prefix), (old self).get(prefix))
    }
  }

  @known.retain((prefix, _) => not prefix.is_passed_at(next))
}

pub data Stage { prefix: Combination, outcome: Outcome<State> }

// The whole prefix applies cleanly to its bare board and gives this tree and ledger, or else this
// is its first conflict.
pub spec fn Stage.is_right(self, boards: [Board]) -> Bool {
  boards.get(@prefix.board) is some(board) and match @outcome {
    :clean(state) => state.is_right(board, @prefix.picks)
    :conflict(conflict) => holding_rules.stop_at(board, @prefix.picks, conflict)
  }
}

// Returns the longest prefix of `combination` that's in the table. It holds the table throughout,
// or it could pass over a long prefix and then find a shorter one that was published later.
pub fn longest(combination: Combination) -> Stage? {
  claim if result is some(stage) { combination.begins_with(stage.prefix) }

  // The outcome is the table's own for that prefix.
  claim if result is some(stage) {
    any Prefixes.get(prefix) returned found {
      prefix == stage.prefix and identical(found, some(stage.outcome))
    }
  }

  // The table has no longer prefix.
  claim every size in 1..combination.picks.size + 1 {
    (result is some(stage) and size <= stage.prefix.picks.size)
      or Prefixes.get(combination.prefix(size)) returned none
  }

  atomic Prefixes {
    for size in reverse 1..combination.picks.size + 1 {
      prefix = combination.prefix(size)
      if Prefixes.get(prefix) is some(outcome) { return Stage { prefix, outcome } }
    }
  }

  none
}
