import cores
import system { FakeStdout }
import ./catalog
import ./descriptions
import ./model { World }

fn linked(text: Str) -> List<Board> { catalog.link(descriptions.read("in", text)) }

fn picking(take picks: List<Size>) -> Combination { Combination { board: 0, picks } }

// Overlay b changes something before it conflicts with a. With c between them, it doesn't conflict.
const rivals = """
  board x
    allow a c b d
  overlay a
    add /bus
      clock = 1
  overlay b
    add /half
    add /bus
      clock = 2
  overlay c
    delete /bus
  overlay d
    patch /half
  """

test "a prefix that conflicts isn't stored, in whole or in part" {
  boards = linked(rivals)
  with Prefixes = PrefixTable.new() {
    expect check(boards, picking([0, 2, 3])).conflict is not none
    expect prefixes.longest(picking([0, 2, 3])) is some(start)
      and start.applied == 1
      and start.tree.find(["half"]) is :absent
  }
}

test "a stored prefix is used, and isn't applied again" {
  boards = linked(rivals)
  with Prefixes = PrefixTable.new() {
    // This isn't the tree that a gives, so the verdict shows where the check began.
    Prefixes.publish(picking([0]), boards[0].bare)
    expect check(boards, picking([0, 2])).conflict is none
  }
}

type Turns = List<u8> where it.size <= 6

test "workers that check combinations in any order get the model's verdicts" (
  world: World,
  a: Turns,
  b: Turns,
  c: Turns,
) {
  boards = linked(world.description())
  var all = List<Combination>(), next = combinations.first(boards)
  while next is some(combination) {
    all.push(combination)
    next = combinations.after(boards, combination)
  }

  with Prefixes = PrefixTable.new() {
    results = cores.map([a, b, c], turns => turns.map(turn => check(boards, all[turn % all.size])))
    for verdict in results.flatten() {
      picks = verdict.combination.picks.map(pick => Int(pick))
      expect verdict.line(boards) == world.line(verdict.combination.board, picks)
    }
  }
}

type BatchSize = Int where 1 <= it <= 5

// Small batches make workers meet in the table, and forget trees while others are at work.
test "however the batches overlap, the report is the model's" (world: World, batch_size: BatchSize)
    with Stdout = FakeStdout.new() {
  expected = world.report()
  totals = check_all(linked(world.description()), batch_size)
  expect Stdout.out.utf8() == expected
  expect totals
    == Totals { combinations: expected.count("\n"), conflicts: expected.count("conflict") }
}

test "in any order of the workers, the report is that of one worker alone" {
  boards = linked(rivals)
  var alone = FakeStdout.new()
  with Stdout = edit alone { _ = check_all(boards, batch_size: 16) }
  with Stdout = FakeStdout.new() {
    simulate(only: [], () => { _ = check_all(boards, batch_size: 1) })
    expect Stdout.out == alone.out
  }
}
