// Finds the verdicts for one batch of combinations, reusing the trees of their prefixes.
import ./combinations { Board, Combination }
import ./prefixes { Prefixes, Stage }
import ./verdicts { Verdict }

// `trail` has the trees on the way to the previous combination, shortest first. Most are no use to
// another batch, and the cores would spend their time waiting for the table if it held them all. So
// it only gets the prefixes of `last`, the end of this batch, where the next one carries on.
pub type Worker { last: Combination, trail: List<Stage> = [] }

pub fn Worker.new(take last: Combination) -> Worker { Worker { last } }

pub fn Worker.check(edit self, boards: [Board], combination: Combination) -> Verdict {
  board = boards[combination.board]
  start = @back_up_to(combination, board)
  var tree = start.tree
  for done in start.prefix.picks.size..combination.picks.size {
    match board.choices[combination.picks[done]].overlay.applied_to(tree) {
      :applied(next) => tree = next
      :conflict(conflict) => return Verdict { combination, conflict }
    }

    @keep(Stage { prefix: combination.prefix(done + 1), tree })
  }

  Verdict { combination, conflict: none }
}

// Returns the longest finished prefix of `combination`, and leaves it at the end of the trail. In a
// batch, each combination adds one pick to a prefix of the previous one. So if the trail has any
// prefix of it, it has all that applied before that last pick, and the table isn't needed.
fn Worker.back_up_to(edit self, combination: Combination, board: Board) -> Stage {
  while @trail.last() is some(stage) {
    if combination.begins_with(stage.prefix) { return stage }
    _ = @trail.pop()
  }

  stage = prefixes.longest(combination)
    else Stage { prefix: combination.prefix(0), tree: board.bare }
  @trail.push(stage)
  stage
}

fn Worker.keep(edit self, take stage: Stage) {
  if @last.begins_with(stage.prefix) { Prefixes.publish(stage.prefix, stage.tree) }
  @trail.push(stage)
}
