// The partly applied trees that the workers share, each with the ledger of its resources.
import ./combinations { Board, Combination }
import ./states { State }

pub locked port Prefixes = PrefixTable { get, publish, forget_passed }

// Each key is a combination that applied cleanly, and its value is the tree that it gave.
pub type PrefixTable { states: Map<Combination, State> = Map() }
  // A tree never changes while it's in the table.
  claim every method {
    every prefix, state in old @states {
      if @states.get(prefix) is some(now) { identical(now, state) }
    }
  }

  // Only publishing a wrong tree could put one in the table.
  claim every method except [publish] {
    every boards: List<Board> {
      if (old self).is_right(boards) { @is_right(boards) }
    }
  }

spec fn PrefixTable.is_right(self, boards: [Board]) -> Bool {
  every prefix, state in @states { Stage { prefix, state }.is_right(boards) }
}

// What a worker relies on. A proof can't follow the table through its port, so it's a condition of
// the workers' claims. It holds, since the table starts right, gives only right trees while it is,
// and stays so as long as the trees that are published are right, which those claims then show.
pub spec fn answers_were_right(boards: [Board]) -> Bool {
  every Prefixes.get(prefix) returned found {
    if found is some(state) { Stage { prefix, state }.is_right(boards) }
  }
}

pub fn PrefixTable.new() -> PrefixTable {
  claim every boards: List<Board> { result.is_right(boards) }

  PrefixTable {}
}

fn PrefixTable.get(self, prefix: Combination) -> State? {
  claim every boards: List<Board> {
    if @is_right(boards) and result is some(state) { Stage { prefix, state }.is_right(boards) }
  }

  @states.get(prefix)
}

// Two workers may finish the same prefix, and then the first one's tree stays.
fn PrefixTable.publish(edit self, take prefix: Combination, take state: State) {
  claim identical(@get(prefix), some((old self).get(prefix) else old state))
  claim every other: Combination {
    other == prefix or identical(@get(other), (old self).get(other))
  }

  claim every boards: List<Board> {
    if (old self).is_right(boards)
        and Stage { prefix: old prefix, state: old state }.is_right(boards) {
      @is_right(boards)
    }
  }

  if not @states.has(prefix) { @states[prefix] = state }
}

// Drops the trees that are no use from `next` on, so that the table doesn't grow with the run.
fn PrefixTable.forget_passed(edit self, next: Combination) {
  claim every prefix: Combination {
    if prefix.is_passed_at(next) {
      @get(prefix) is none
    } else {
      identical(@get(prefix), (old self).get(prefix))
    }
  }

  @states.retain((prefix, _) => not prefix.is_passed_at(next))
}

// A prefix that applied cleanly, and the tree that it gave.
pub data Stage { prefix: Combination, state: State }

// The whole prefix applies cleanly to its bare board, and gives this tree and ledger.
pub spec fn Stage.is_right(self, boards: [Board]) -> Bool {
  boards.get(@prefix.board) is some(board) and @state.is_right(board, @prefix.picks)
}

// Returns the longest prefix of `combination` that's in the table. It holds the table throughout,
// or it could pass over a long prefix and then find a shorter one that was published later.
pub fn longest(combination: Combination) -> Stage? {
  claim if result is some(stage) { combination.begins_with(stage.prefix) }

  // The tree is the table's own for that prefix.
  claim if result is some(stage) {
    any Prefixes.get(prefix) returned found {
      prefix == stage.prefix and identical(found, some(stage.state))
    }
  }

  // The table has no longer prefix.
  claim every size in 1..combination.picks.size + 1 {
    (result is some(stage) and size <= stage.prefix.picks.size)
      or Prefixes.get(combination.prefix(size)) returned none
  }

  atomic Prefixes {
    for size in reverse 1..combination.picks.size + 1 {
      prefix = combination.prefix(size)
      if Prefixes.get(prefix) is some(state) { return Stage { prefix, state } }
    }
  }

  none
}
