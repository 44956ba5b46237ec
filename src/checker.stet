// Checks every permitted combination, on several cores.
import cores
import io
import ./combinations { Board, Combination, Cursor }
import ./prefixes { PrefixTable, Prefixes, Start }
import ./verdicts { Verdict }

// Neighbors have the most in common, so a worker takes a run of them.
const usual_batch_size = 128

pub data Totals { combinations: Int = 0, conflicts: Int = 0 }

data BatchReport { lines: Text = "", totals: Totals = Totals {}, last: Combination }

// Prints a verdict for each combination, in order, as the batches finish.
pub fn check_all(boards: [Board], batch_size: Size = usual_batch_size) -> Totals {
  require batch_size > 0

  with Prefixes = PrefixTable.new() {
    (totals, _) = cores.fold_stream(
      Cursor.new(boards),
      cursor => cursor.next_batch(boards, batch_size),
      :in_order,
      Totals {},
      batch => check_batch(boards, batch),
      (edit sum, take report) => {
        io.write_stdout(report.lines)
        sum.combinations += report.totals.combinations
        sum.conflicts += report.totals.conflicts
        Prefixes.forget_passed(report.last)
      },
    )

    totals
  }
}

fn check_batch(boards: [Board], batch: [Combination]) -> BatchReport {
  var report = BatchReport { last: batch[batch.size - 1] }
  for combination in batch {
    verdict = check(boards, combination)
    report.lines.add(verdict.line(boards))
    report.totals.combinations += 1
    if verdict.conflict is not none { report.totals.conflicts += 1 }
  }

  report
}

// Starts from the longest prefix that any worker has finished, and publishes each longer one that
// another combination could start from.
fn check(boards: [Board], combination: Combination) -> Verdict {
  board = boards[combination.board]
  start = prefixes.longest(combination) else Start { applied: 0, tree: board.bare }
  var tree = start.tree
  for applied in start.applied..combination.picks.size {
    match board.choices[combination.picks[applied]].overlay.applied_to(tree) {
      :applied(next) => tree = next
      :conflict(conflict) => return Verdict { combination, conflict }
    }

    if board.has_room_after(combination.picks[..applied + 1]) {
      Prefixes.publish(combination.prefix(applied + 1), tree)
    }
  }

  Verdict { combination, conflict: none }
}
