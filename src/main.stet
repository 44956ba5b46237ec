// overlay-check [--jobs N] FILE...
//
// Exits with 0 if every combination is clean, 1 if any conflicts, 2 for a wrong command line or
// input, and 3 if output was lost.
import cli
import cores
import io
import system
import ./bare_boards
import ./catalog
import ./checker
import ./combinations { Board }
import ./descriptions { Description, Mistake }
import ./holding_rules
import ./warnings

// Checks every permitted combination of a board and its overlays, and prints a verdict for each.
data Options {
  files: Files,  // descriptions of boards and overlays
  jobs: Jobs?,   // use at most N workers, and not one for each core
}

type Jobs = Int where it >= 1
type Files = List<cli.File> where not it.is_empty()

Options is cli.Cli { files as "FILE", jobs as "-j --jobs N" }

fn load(files: [cli.File]) -> (List<Description>, List<Board>) {
  claim if succeeds {
    every board in result.1 { holding_rules.is_exclusive(board, []) }
  }

  var all = List<Description>()
  for file in files {
    all.append(descriptions.read(file.text(), io.read(file.path())))
  }

  boards = catalog.link(all)
  bare_boards.check_all(all, boards)
  (all, boards)
}

// Prints the message on standard error, with any control characters escaped, and returns the code.
fn report(exit_code: u8, message: Str) -> u8 {
  io.report(exit_code, "overlay-check: {system.unquoted_line(message)}")
}

fn main() -> u8 {
  options = cli.read<Options>("overlay-check") catch e { return cli.report(e) }
  if options.jobs is some(jobs) { cores.at_most(jobs) }
  (described, boards) = load(options.files) catch e {
    return match e {
      Mistake(mistake) => report(2, "{mistake.at.file}:{mistake.at.line}: {mistake.message}")
      io.Error(error) => report(2, error.unquoted())
    }
  }

  // Checking nothing mustn't look like a pass.
  if boards.is_empty() { return report(2, "these files describe no board") }

  totals = checker.check_all(boards) catch e { return report(3, "the output is incomplete: {e}") }
  for warning in warnings.all(described, boards, totals.checked) {
    Log.line("overlay-check: warning: {system.unquoted_line(warning)}")
  }

  checked = totals.combinations.with_noun("combination", "combinations")
  conflicts = totals.conflicts.with_noun("conflict", "conflicts")
  report(if totals.conflicts == 0 { 0 } else { 1 }, "{checked}, {conflicts}")
}
