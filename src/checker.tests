import system { FakeStdout }
import ./model { World }
import ./samples { linked, rivals }

type BatchSize = Int where 1 <= it <= 5

// Small batches make workers meet in the table, and forget trees while others are at work.
test "however the batches overlap, the report is the model's" (world: World, batch_size: BatchSize)
    with Stdout = FakeStdout.new() {
  expected = world.report()
  totals = check_all(linked(world.description()), batch_size)
  expect Stdout.out.utf8() == expected
  expect totals
    == Totals { combinations: expected.count("\n"), conflicts: expected.count("conflict") }
}

test "in any order of the workers, the report is that of one worker alone" {
  boards = linked(rivals)
  var alone = FakeStdout.new()
  with Stdout = edit alone { _ = check_all(boards, batch_size: 16) }
  with Stdout = FakeStdout.new() {
    simulate(only: [], () => { _ = check_all(boards, batch_size: 1) })
    expect Stdout.out == alone.out
  }
}
