import cores
import ./catalog
import ./descriptions { Description }
import ./model { World }
import ./prefixes { PrefixTable }
import ./samples { BatchSize, clashing, linked }
import ./shared_stretches { StretchTable }

with Stretches = StretchTable.new()

fn picking(take picks: List<Size>) -> Combination { Combination { board: 0, picks } }

// Checks a batch of one, which has only the table to start from.
fn check_alone(boards: [Board], combination: Combination) -> Verdict {
  var worker = Worker.new(combination)
  worker.check(boards, combination)
}

fn all_combinations(boards: [Board]) -> List<Combination> {
  var all = List<Combination>(), next = combinations.first(boards)
  while next is some(combination) {
    all.push(combination)
    next = combinations.after(boards, combination)
  }

  all
}

test "a prefix that conflicts leaves its conflict in the table, and no part of its tree" {
  boards = linked(clashing)
  with Prefixes = PrefixTable.new() {
    found = check_alone(boards, picking([0, 2, 3])).conflict else panic("expected a conflict")
    expect prefixes.longest(picking([0, 2, 3]))
      == Stage { prefix: picking([0, 2]), outcome: :conflict(found) }
    expect Prefixes.get(picking([0])) is some(:clean(state))
      and state.tree.find(["half"]) is :absent
  }
}

test "a stored prefix is used, and isn't applied again" {
  boards = linked(clashing)
  with Prefixes = PrefixTable.new() {
    // This isn't the tree that a gives, so the verdict shows where the check began.
    Prefixes.publish(picking([0]), :clean(State.bare(boards[0])))
    expect check_alone(boards, picking([0, 2])).conflict is none
  }
}

test "an overlay that conflicted isn't applied again for a longer combination" {
  with Prefixes = PrefixTable.new() {
    var worker = Worker.new(picking([0, 2, 3]))
    found = worker.check(linked(clashing), picking([0, 2])).conflict
    expect found is not none

    // Here b agrees with a, so the verdict shows whether it was applied again.
    agreeing = linked(clashing.replace("clock = 2", "clock = 1"))
    expect worker.check(agreeing, picking([0, 2, 3])).conflict == found
  }
}

// The boards, with a trap at the start of each overlay but the last of `combination`. A trap always
// conflicts, so a verdict shows whether one was applied.
fn with_traps(
  take described: List<Description>,
  boards: [Board],
  combination: Combination,
) -> List<Board> {
  spared =
    combination.picks.last().map(pick => "{boards[combination.board].choices[pick].overlay.name}")
  for edit description in described {
    if edit description is :overlay(overlay) and overlay.title.name != spared {
      overlay.changes.insert(0, :patch(["trap"], [], []))
    }
  }

  catalog.link(described)
}

fn expect_models_verdict(world: World, boards: [Board], verdict: Verdict) {
  picks = verdict.combination.picks.map(pick => Int(pick))
  expect verdict.line(boards) == world.line(verdict.combination.board, picks)
}

// Has the worker check each of `batch`, with traps in all but that combination's last overlay.
fn expect_no_trap_springs(edit worker: Worker, world: World, batch: [Combination]) {
  described = descriptions.read("in", world.description())
  boards = catalog.link(described)
  for combination in batch {
    verdict = worker.check(with_traps(described, boards, combination), combination)
    expect verdict.combination == combination
    expect_models_verdict(world, boards, verdict)
  }
}

test "after a batch's first combination, each applies at most its own last overlay" (
  world: World,
  start: u8,
) {
  boards = linked(world.description())
  all = all_combinations(boards)
  first = start % all.size
  with Prefixes = PrefixTable.new() {
    // Earlier batches have finished.
    for combination in all[..first] { _ = check_alone(boards, combination) }

    var worker = Worker.new(all[all.size - 1])
    _ = worker.check(boards, all[first])
    expect_no_trap_springs(edit worker, world, all[first + 1..])
  }
}

test "once the earlier batches have finished, each combination applies at most its own last overlay" (
  world: World,
  batch_size: BatchSize,
) {
  with Prefixes = PrefixTable.new() {
    for batch in all_combinations(linked(world.description())).chunks(batch_size) {
      last = batch[batch.size - 1]
      var worker = Worker.new(last)
      expect_no_trap_springs(edit worker, world, batch)
      Prefixes.forget_passed(last)
    }
  }
}

type Turns = List<u8> where it.size <= 6

test "workers that check combinations in any order get the model's verdicts" (
  world: World,
  a: Turns,
  b: Turns,
  c: Turns,
) {
  boards = linked(world.description())
  all = all_combinations(boards)
  with Prefixes = PrefixTable.new() {
    results =
      cores.map([a, b, c], turns => turns.map(turn => check_alone(boards, all[turn % all.size])))
    for verdict in results.flatten() { expect_models_verdict(world, boards, verdict) }
  }
}

test "a batch leaves the next one the prefixes of its last combination, and no others" {
  boards = linked(clashing)
  with Prefixes = PrefixTable.new() {
    var worker = Worker.new(picking([0, 2]))
    for picks in [picking([0]), picking([0, 1]), picking([0, 1, 2]), picking([0, 2])] {
      _ = worker.check(boards, picks)
    }

    expect prefixes.longest(picking([0, 1, 2]))?.prefix == picking([0])
  }
}
