// Finds the verdicts for one batch of combinations, reusing the trees of their prefixes.
import ./combinations { Board, Combination }
import ./holding_rules
import ./overlays { Conflict }
import ./prefixes { Prefixes, Stage, answers_were_right }
import ./states { State }
import ./verdicts { Verdict }

// `trail` has the trees on the way to the previous combination, shortest first. Most are no use to
// another batch, and the cores would spend their time waiting for the table if it held them all. So
// it only gets the prefixes of `last`, the end of this batch, where the next one carries on.
pub type Worker { last: Combination, trail: List<Stage> = [], dead_end: DeadEnd? = none }

// A prefix that conflicts. The combinations that begin with it come next, and share its conflict.
data DeadEnd { prefix: Combination, conflict: Conflict }

spec fn DeadEnd.is_right(self, boards: [Board]) -> Bool {
  boards.get(@prefix.board) is some(board)
    and holding_rules.stop_at(board, @prefix.picks, @conflict)
}

pub fn Worker.new(take last: Combination) -> Worker { Worker { last } }

pub spec fn Worker.is_right(self, boards: [Board]) -> Bool {
  (every stage in @trail { stage.is_right(boards) })
    and if @dead_end is some(dead_end) { dead_end.is_right(boards) }
}

pub fn Worker.check(edit self, boards: [Board], combination: Combination) -> Verdict {
  claim result.combination == combination
  claim if (old self).is_right(boards) and answers_were_right(boards) {
    @is_right(boards) and result.is_right(boards)
  }

  claim before Prefixes.publish(prefix, state) {
    if (old self).is_right(boards) and answers_were_right(boards) {
      Stage { prefix, state }.is_right(boards)
    }
  }

  board = boards[combination.board]
  if @dead_end is some(dead_end) and combination.begins_with(dead_end.prefix) {
    return Verdict { combination, conflict: dead_end.conflict }
  }

  start = @back_up_to(boards, combination)
  var state = start.state
  for done in start.prefix.picks.size..combination.picks.size {
    invariant if (old self).is_right(boards) and answers_were_right(boards) {
      @is_right(boards) and Stage { prefix: combination.prefix(done), state }.is_right(boards)
    }

    state = state.after(board, combination.picks[..done + 1]) catch conflict {
      dead_end = DeadEnd { prefix: combination.prefix(done + 1), conflict }
      proof if (old self).is_right(boards) and answers_were_right(boards) {
        dead_end_stands(boards, dead_end, combination)
      }

      @dead_end = dead_end
      return Verdict { combination, conflict }
    }

    @keep(Stage { prefix: combination.prefix(done + 1), state })
  }

  Verdict { combination, conflict: none }
}

proof fn dead_end_stands(boards: [Board], dead_end: DeadEnd, combination: Combination) {
  require dead_end.is_right(boards) and combination.begins_with(dead_end.prefix)
  claim Verdict { combination, conflict: dead_end.conflict }.is_right(boards)

  board = boards[combination.board]
  holding_rules.conflict_stands(
    board, combination.picks, dead_end.prefix.picks.size, dead_end.conflict,
  )
}

// Returns the longest finished prefix of `combination`, and leaves it at the end of the trail. In a
// batch, each combination adds one pick to a prefix of the previous one. So if the trail has any
// prefix of it, it has all that applied before that last pick, and the table isn't needed.
fn Worker.back_up_to(edit self, boards: [Board], combination: Combination) -> Stage {
  claim combination.begins_with(result.prefix)
  claim if (old self).is_right(boards) and answers_were_right(boards) {
    @is_right(boards) and result.is_right(boards)
  }

  while @trail.last() is some(stage) {
    if combination.begins_with(stage.prefix) { return stage }
    _ = @trail.pop()
  }

  stage = prefixes.longest(combination)
    else Stage { prefix: combination.prefix(0), state: State.bare(boards[combination.board]) }
  @trail.push(stage)
  stage
}

fn Worker.keep(edit self, take stage: Stage) {
  if @last.begins_with(stage.prefix) { Prefixes.publish(stage.prefix, stage.state) }
  @trail.push(stage)
}
