// Finds the verdicts for one batch of combinations, reusing the trees of their prefixes.
import ./combinations { Board, Combination }
import ./overlays { Outcome }
import ./prefixes { Prefixes, Stage }
import ./verdicts { Verdict }

// `trail` has the trees on the way to the previous combination, shortest first. Most are no use to
// another batch, and the cores would spend their time waiting for the table if it held them all. So
// it only gets the prefixes of `last`, the end of this batch, where the next one carries on.
pub type Worker { last: Combination, trail: List<Stage> = [] }

pub fn Worker.new(take last: Combination) -> Worker { Worker { last } }

// What applying these picks in order to the bare board gives, with nothing shared.
spec fn in_sequence(board: Board, picks: [Size]) -> Outcome? {
  last = picks.last() else return :applied(board.bare)
  match try in_sequence(board, picks[..picks.size - 1]) {
    :applied(tree) => (try board.choices.get(last)).overlay.applied_to(tree)
    :conflict(conflict) => :conflict(conflict)
  }
}

proof fn first_conflict_stands(board: Board, picks: [Size], size: Int) {
  require 0 <= size <= picks.size
  require in_sequence(board, picks[..size]) is some(:conflict(_))
  claim identical(in_sequence(board, picks), in_sequence(board, picks[..size]))

  if size < picks.size { first_conflict_stands(board, picks[..picks.size - 1], size) }
}

// The stage's whole prefix applies cleanly, and gives its tree.
spec fn is_right(boards: [Board], stage: Stage) -> Bool {
  boards.get(stage.prefix.board) is some(board)
    and in_sequence(board, stage.prefix.picks) is some(:applied(tree))
    and identical(tree, stage.tree)
}

spec fn table_was_right(boards: [Board]) -> Bool {
  every prefixes.longest returned found {
    if found is some(stage) { is_right(boards, stage) }
  }
}

spec fn Worker.is_right(self, boards: [Board]) -> Bool {
  every stage in @trail { is_right(boards, stage) }
}

pub fn Worker.check(edit self, boards: [Board], combination: Combination) -> Verdict {
  claim result.combination == combination
  claim if (old self).is_right(boards) and table_was_right(boards) {
    @is_right(boards) and match in_sequence(boards[combination.board], combination.picks) {
      some(:applied(_)) => result.conflict is none
      some(:conflict(conflict)) => result.conflict == conflict
      none => false
    }
  }

  claim before Prefixes.publish(prefix, tree) {
    if (old self).is_right(boards) and table_was_right(boards) {
      is_right(boards, Stage { prefix, tree })
    }
  }

  board = boards[combination.board]
  start = @back_up_to(boards, combination)
  var tree = start.tree
  for done in start.prefix.picks.size..combination.picks.size {
    invariant if (old self).is_right(boards) and table_was_right(boards) {
      @is_right(boards) and is_right(boards, Stage { prefix: combination.prefix(done), tree })
    }

    match board.choices[combination.picks[done]].overlay.applied_to(tree) {
      :applied(next) => tree = next
      :conflict(conflict) => {
        prove if (old self).is_right(boards) and table_was_right(boards) {
          identical(in_sequence(board, combination.picks), some(Outcome.conflict(conflict)))
        } by {
          first_conflict_stands(board, combination.picks, done + 1)
        }

        return Verdict { combination, conflict }
      }
    }

    @keep(Stage { prefix: combination.prefix(done + 1), tree })
  }

  Verdict { combination, conflict: none }
}

// Returns the longest finished prefix of `combination`, and leaves it at the end of the trail. In a
// batch, each combination adds one pick to a prefix of the previous one. So if the trail has any
// prefix of it, it has all that applied before that last pick, and the table isn't needed.
fn Worker.back_up_to(edit self, boards: [Board], combination: Combination) -> Stage {
  claim combination.begins_with(result.prefix)
  claim if (old self).is_right(boards) and table_was_right(boards) {
    @is_right(boards) and is_right(boards, result)
  }

  while @trail.last() is some(stage) {
    if combination.begins_with(stage.prefix) { return stage }
    _ = @trail.pop()
  }

  stage = prefixes.longest(combination)
    else Stage { prefix: combination.prefix(0), tree: boards[combination.board].bare }
  @trail.push(stage)
  stage
}

fn Worker.keep(edit self, take stage: Stage) {
  if @last.begins_with(stage.prefix) { Prefixes.publish(stage.prefix, stage.tree) }
  @trail.push(stage)
}
