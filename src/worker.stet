// Finds the verdicts for one batch of combinations, reusing the trees of their prefixes.
import ./combinations { Board, Combination }
import ./holding_rules
import ./outcomes
import ./prefixes { Prefixes, Stage, answers_were_right }
import ./shared_stretches { Stretches }
import ./states { State }
import ./verdicts { Verdict }

// `trail` has the stages on the way to the previous combination, shortest first. Most are no use to
// another batch, and the cores would spend their time waiting for the table if it held them all. So
// it only gets the prefixes of `last`, the end of this batch, where the next one carries on.
pub type Worker { last: Combination, trail: List<Stage> = [] }

pub fn Worker.new(take last: Combination) -> Worker { Worker { last } }

pub spec fn Worker.is_right(self, boards: [Board]) -> Bool {
  every stage in @trail { stage.is_right(boards) }
}

pub fn Worker.check(edit self, boards: [Board], combination: Combination) -> Verdict {
  claim result.combination == combination
  claim if (old self).is_right(boards) and answers_were_right(boards) {
    @is_right(boards) and result.is_right(boards)
  }

  claim before Prefixes.publish(prefix, outcome) {
    if (old self).is_right(boards) and answers_were_right(boards) {
      Stage { prefix, outcome }.is_right(boards)
    }
  }

  claim before Stretches.publish(occasion, outcome) {
    if (old self).is_right(boards) and answers_were_right(boards) {
      shared_stretches.is_right(outcome, boards, occasion)
    }
  }

  @back_up_to(boards, combination)
  loop {
    invariant @trail.last() is some(last) and combination.begins_with(last.prefix)
    invariant if (old self).is_right(boards) and answers_were_right(boards) { @is_right(boards) }

    stage = @trail[@trail.size - 1]
    done = stage.prefix.picks.size
    match stage.outcome {
      :conflict(conflict) => {
        proof if stage.is_right(boards) {
          holding_rules.conflict_stands(
            boards[combination.board],
            combination.picks,
            done,
            conflict,
          )
        }

        return Verdict { combination, conflict }
      }
      :clean(_) if done == combination.picks.size => return Verdict { combination, conflict: none }
      :clean(state) => @keep(next_stage(boards, state, combination.prefix(done + 1)))
    }
  }
}

// Applies the last pick of `prefix` to the state that the others gave.
fn next_stage(boards: [Board], state: State, take prefix: Combination) -> Stage {
  spec is_given = boards.get((old prefix).board) is some(board)
    and state.is_right(board, holding_rules.earlier((old prefix).picks))
  claim result.prefix == old prefix
  claim if is_given and shared_stretches.answers_were_right(boards) { result.is_right(boards) }
  claim before Stretches.publish(occasion, outcome) {
    if is_given and shared_stretches.answers_were_right(boards) {
      shared_stretches.is_right(outcome, boards, occasion)
    }
  }

  outcome = outcomes.of(() => state.after(boards, prefix))
  Stage { prefix, outcome }
}

// Leaves the longest finished prefix of `combination` at the end of the trail. In a batch, each
// combination adds one pick to a prefix of the previous one. So if the trail has any prefix of it,
// it has all that were applied before that last pick, and the table isn't needed.
fn Worker.back_up_to(edit self, boards: [Board], combination: Combination) {
  claim @trail.last() is some(last) and combination.begins_with(last.prefix)
  claim if (old self).is_right(boards) and answers_were_right(boards) { @is_right(boards) }

  while @trail.last() is some(stage) {
    if combination.begins_with(stage.prefix) { return }
    _ = @trail.pop()
  }

  stage = prefixes.longest(combination) else Stage {
    prefix: combination.prefix(0),
    outcome: :clean(State.bare(boards[combination.board])),
  }

  @trail.push(stage)
}

fn Worker.keep(edit self, take stage: Stage) {
  if @last.begins_with(stage.prefix) { Prefixes.publish(stage.prefix, stage.outcome) }
  @trail.push(stage)
}
