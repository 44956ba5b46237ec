// Checks every permitted combination.
import io
import ./combinations { Board, Combination }
import ./verdicts { Verdict }

pub data Totals { combinations: Int = 0, conflicts: Int = 0 }

// Prints a verdict for each combination, in order.
pub fn check_all(boards: [Board]) -> Totals {
  var totals = Totals {}, next = combinations.first(boards)
  while next is some(combination) {
    verdict = check(boards, combination)
    io.write_stdout(verdict.line(boards))
    totals.combinations += 1
    if verdict.conflict is not none { totals.conflicts += 1 }
    next = combinations.after(boards, combination)
  }

  totals
}

fn check(boards: [Board], combination: Combination) -> Verdict {
  board = boards[combination.board]
  var tree = board.bare
  for pick in combination.picks {
    match tree.with_overlay(board.choices[pick].overlay.value) {
      :applied(next) => tree = next
      :conflict(conflict) => return Verdict { combination, conflict }
    }
  }

  Verdict { combination, conflict: none }
}
