// Checks every permitted combination, on several cores.
import cores
import io
import ./combinations { Allowance, Board, Combination, Cursor }
import ./prefixes { PrefixTable, Prefixes, Stage, answers_were_right }
import ./shared_stretches { StretchTable, Stretches }
import ./verdicts { Verdict }
import ./worker { Worker }

// Neighbors have the most in common, so a worker takes a run of them.
const usual_batch_size = 128

// `checked` has each overlay that's in one of its board's verdicts.
pub data Totals { combinations: Int = 0, conflicts: Int = 0, checked: Set<Allowance> = Set() }

data BatchReport { lines: Text = "", totals: Totals = Totals {}, last: Combination }

// Prints a verdict for each combination, in order, as the batches finish.
pub fn check_all(boards: [Board], batch_size: Size = usual_batch_size) -> Totals {
  require batch_size > 0
  claim never uses Prefixes.publish except [check_batch]
  claim never uses Stretches.publish except [check_batch]

  with Prefixes = PrefixTable.new(), Stretches = StretchTable.new() {
    check_batches(boards, batch_size)
  }
}

// All the batches share the caller's tables.
fn check_batches(boards: [Board], batch_size: Size) -> Totals {
  (totals, _) = cores.fold_stream(
    Cursor.new(boards),
    cursor => cursor.next_batch(boards, batch_size),
    :in_order,
    Totals {},
    batch => check_batch(boards, batch),
    (edit sum, take report) => {
      io.write_stdout(report.lines)
      sum.combinations += report.totals.combinations
      sum.conflicts += report.totals.conflicts
      sum.checked.add_all(report.totals.checked)
      Prefixes.forget_passed(report.last)
      Stretches.forget_passed(report.last.board)
    },
  )

  totals
}

fn check_batch(boards: [Board], batch: [Combination]) -> BatchReport {
  claim before Prefixes.publish(prefix, outcome) {
    if answers_were_right(boards) { Stage { prefix, outcome }.is_right(boards) }
  }

  claim before Stretches.publish(occasion, outcome) {
    if answers_were_right(boards) { shared_stretches.is_right(outcome, boards, occasion) }
  }

  // The report is one line for each combination, in order, each from the right verdict.
  claim Verdict.line.calls.size == batch.size
  claim result.lines == Verdict.line.calls.flat_map(call => (call.result else "").bytes)
  claim before Verdict.line(verdict, named_from) {
    batch.get(Verdict.line.calls.size) == verdict.combination
      and identical(named_from, boards)
      and if answers_were_right(boards) { verdict.is_right(boards) }
  }

  claim result.totals.combinations == batch.size
  claim result.totals.conflicts
    == Worker.check.calls.count(call => call.result?.conflict is not none)
  claim every allowance: Allowance {
    result.totals.checked.has(allowance)
      == any combination in batch { combination.ends_with(allowance) }
  }

  claim result.last == batch.last()

  last = batch[batch.size - 1]
  var worker = Worker.new(last), report = BatchReport { last }
  for combination in batch {
    invariant if answers_were_right(boards) { worker.is_right(boards) }

    verdict = worker.check(boards, combination)
    report.lines.add(verdict.line(boards))
    report.totals.combinations += 1
    if verdict.conflict is not none { report.totals.conflicts += 1 }

    // Each earlier pick is the last of a prefix, which gets its own verdict.
    if combination.picks.last() is some(pick) {
      report.totals.checked.add(Allowance { board: combination.board, pick })
    }
  }

  report
}
