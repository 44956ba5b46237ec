// Checks every permitted combination.
import io
import ./combinations { Board, Combination }
import ./prefixes { PrefixTable, Prefixes, Start }
import ./verdicts { Verdict }

pub data Totals { combinations: Int = 0, conflicts: Int = 0 }

// Prints a verdict for each combination, in order.
pub fn check_all(boards: [Board]) -> Totals {
  var totals = Totals {}, next = combinations.first(boards)
  with Prefixes = PrefixTable.new() {
    while next is some(combination) {
      verdict = check(boards, combination)
      io.write_stdout(verdict.line(boards))
      totals.combinations += 1
      if verdict.conflict is not none { totals.conflicts += 1 }
      next = combinations.after(boards, combination)
    }
  }

  totals
}

// Starts from the longest prefix that any worker has finished, and publishes each longer one.
fn check(boards: [Board], combination: Combination) -> Verdict {
  board = boards[combination.board]
  start = prefixes.longest(combination) else Start { applied: 0, tree: board.bare }
  var tree = start.tree
  for applied in start.applied..combination.picks.size {
    match tree.with_overlay(board.choices[combination.picks[applied]].overlay.value) {
      :applied(next) => tree = next
      :conflict(conflict) => return Verdict { combination, conflict }
    }

    Prefixes.publish(combination.prefix(applied + 1), tree)
  }

  Verdict { combination, conflict: none }
}
