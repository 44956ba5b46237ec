import system { FakeStdout }
import ./model { Step, World }
import ./samples { linked, rivals }

type BatchSize = Int where 1 <= it <= 5

// Small batches make workers meet in the table, and forget trees while others are at work.
test "however the batches overlap, the report is the model's" (world: World, batch_size: BatchSize)
    with Stdout = FakeStdout.new() {
  expected = world.report()
  totals = check_all(linked(world.description()), batch_size)
  expect Stdout.out.utf8() == expected
  expect totals
    == Totals { combinations: expected.count("\n"), conflicts: expected.count("conflict") }
}

const steps_that_meet: List<Step> = [
  :add(:a, :one(:p, :on)),
  :patch(:a, :one(:p, :off)),
  :add(:a_b, :one(:p, :on)),
  :patch(:a_b, :none_set),
  :delete(:a),
]

// Generated overlays seldom meet more than two at a time.
test "every run of four overlays on one node and its child gets the model's report"
    with Stdout = FakeStdout.new() {
  var world = World {
    board: model.Board { lacks: :a_b, max_overlays: none, leads: [], omits: none },
    other_board: none,
    overlays: [],
  }

  for _ in 0..4 {
    step = steps_that_meet[each(0..steps_that_meet.size)]
    world.overlays.push(model.Overlay { steps: [step], needs: [], excludes: [] })
  }

  _ = check_all(linked(world.description()), batch_size: 3)
  expect Stdout.out.utf8() == world.report()
}

test "in any order of the workers, the report is that of one worker alone" {
  boards = linked(rivals)
  var alone = FakeStdout.new()
  with Stdout = edit alone { _ = check_all(boards, batch_size: 16) }
  with Stdout = FakeStdout.new() {
    simulate(only: [], () => { _ = check_all(boards, batch_size: 1) })
    expect Stdout.out == alone.out
  }
}
