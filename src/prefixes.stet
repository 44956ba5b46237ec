// The partly applied trees that the workers share.
import ./combinations { Board, Combination }
import ./steps
import ./tree { Tree }

pub locked port Prefixes = PrefixTable { get, publish, forget_passed }

// Each key is a combination that applied cleanly, and its value is the tree that it gave.
pub type PrefixTable { trees: Map<Combination, Frozen<Tree>> = Map() }
  // A tree never changes while it's in the table.
  claim every method {
    every prefix, tree in old @trees {
      if @trees.get(prefix) is some(now) { identical(now, tree) }
    }
  }

  // Only publishing a wrong tree could put one in the table.
  claim every method except [publish] {
    every boards: List<Board> {
      if (old self).is_right(boards) { @is_right(boards) }
    }
  }

spec fn PrefixTable.is_right(self, boards: [Board]) -> Bool {
  every prefix, tree in @trees { Stage { prefix, tree }.is_right(boards) }
}

// What a worker relies on. A proof can't follow the table through its port, so it's a condition of
// the workers' claims. It holds, since the table starts right, gives only right trees while it is,
// and stays so as long as the trees that are published are right, which those claims then show.
pub spec fn answers_were_right(boards: [Board]) -> Bool {
  every Prefixes.get(prefix) returned found {
    if found is some(tree) { Stage { prefix, tree }.is_right(boards) }
  }
}

pub fn PrefixTable.new() -> PrefixTable {
  claim every boards: List<Board> { result.is_right(boards) }

  PrefixTable {}
}

fn PrefixTable.get(self, prefix: Combination) -> Frozen<Tree>? {
  claim every boards: List<Board> {
    if @is_right(boards) and result is some(tree) { Stage { prefix, tree }.is_right(boards) }
  }

  @trees.get(prefix)
}

// Two workers may finish the same prefix, and then the first one's tree stays.
fn PrefixTable.publish(edit self, take prefix: Combination, take tree: Frozen<Tree>) {
  claim identical(@get(prefix), some((old self).get(prefix) else old tree))
  claim every other: Combination {
    other == prefix or identical(@get(other), (old self).get(other))
  }

  claim every boards: List<Board> {
    if (old self).is_right(boards)
        and Stage { prefix: old prefix, tree: old tree }.is_right(boards) {
      @is_right(boards)
    }
  }

  if not @trees.has(prefix) { @trees[prefix] = tree }
}

// Drops the trees that are no use from `next` on, so that the table doesn't grow with the run.
fn PrefixTable.forget_passed(edit self, next: Combination) {
  claim every prefix: Combination {
    if prefix.is_passed_at(next) {
      @get(prefix) is none
    } else {
      identical(@get(prefix), (old self).get(prefix))
    }
  }

  @trees.retain((prefix, _) => not prefix.is_passed_at(next))
}

// A prefix that applied cleanly, and the tree that it gave.
pub data Stage { prefix: Combination, tree: Frozen<Tree> }

// The whole prefix applies cleanly to its bare board, and gives this tree.
pub spec fn Stage.is_right(self, boards: [Board]) -> Bool {
  boards.get(@prefix.board) is some(board)
    and steps.give(board.bare.value, steps.of_picks(board, @prefix.picks), @tree.value)
}

// Returns the longest prefix of `combination` that's in the table. It holds the table throughout,
// or it could pass over a long prefix and then find a shorter one that was published later.
pub fn longest(combination: Combination) -> Stage? {
  claim if result is some(stage) { combination.begins_with(stage.prefix) }

  // The tree is the table's own for that prefix.
  claim if result is some(stage) {
    any Prefixes.get(prefix) returned found {
      prefix == stage.prefix and identical(found, some(stage.tree))
    }
  }

  // The table has no longer prefix.
  claim every size in 1..combination.picks.size + 1 {
    (result is some(stage) and size <= stage.prefix.picks.size)
      or Prefixes.get(combination.prefix(size)) returned none
  }

  atomic Prefixes {
    for size in reverse 1..combination.picks.size + 1 {
      prefix = combination.prefix(size)
      if Prefixes.get(prefix) is some(tree) { return Stage { prefix, tree } }
    }
  }

  none
}
