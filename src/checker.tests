import random
import system { FakeStdout }
import ./model { Pin, Spot, Status, Step, Wiring, World }
import ./samples { BatchSize, clashing, linked }

with Stretches = StretchTable.new()

// Small batches make workers meet in the table, and forget trees while others are at work.
test "however the batches overlap, the report is the model's" (world: World, batch_size: BatchSize)
    with Stdout = FakeStdout.new() {
  expected = world.report()
  boards = linked(world.description())
  totals = check_all(boards, batch_size)
  expect Stdout.out.utf8() == expected
  expect totals.combinations == expected.count("\n")
  expect totals.conflicts == expected.count("conflict")

  // An overlay counts as checked on a board just if one of that board's verdicts names it.
  for number, board in boards {
    titles = expected.lines()
      .map(line => "{line.cut(':').0}")
      .filter(title => title.starts_with(board.name))
    for pick, choice in board.choices {
      expect totals.checked.has(Allowance { board: number, pick })
        == titles.any(title => title.words().has(choice.overlay.name))
    }
  }
}

const steps_that_meet: List<Step> = [
  :add(:a, :one(:p, :on)),
  :patch(:a, :one(:p, :off)),
  :add(:a_b, :one(:p, :on)),
  :patch(:a_b, :none_set),
  :delete(:a),
]

// Generated overlays seldom meet more than two at a time.
test "every run of four overlays on one node and its child gets the model's report"
    with Stdout = FakeStdout.new() {
  var world = World {
    board: model.Board { lacks: :a_b, max_overlays: none, leads: [], omits: none },
    other_board: none,
    overlays: [],
  }

  for _ in 0..4 {
    step = steps_that_meet[each(0..steps_that_meet.size)]
    world.overlays.push(model.Overlay { steps: [step], needs: [], excludes: [] })
  }

  _ = check_all(linked(world.description()), batch_size: 3)
  expect Stdout.out.utf8() == world.report()
}

// Generated overlays seldom need one that they meet, as they must to delete its values.
test "every run of three overlays that need any earlier ones, and a deletion, gets the model's report"
    with Stdout = FakeStdout.new() {
  var world = World {
    board: model.Board { lacks: none, max_overlays: none, leads: [], omits: none },
    other_board: none,
    overlays: [],
  }

  for index in 0..3 {
    steps: List<Step> = match each(0..3) {
      0 => [:patch(:a, :one(:q, :on))]
      1 => [:add(:a_b, :both(:q, :on, :off))]
      else => [:delete(:a_b), :add(:a_b, :one(:q, :off))]
    }

    world.overlays.push(model.Overlay { steps, needs: any_needs(index), excludes: [] })
  }

  world.overlays.push(model.Overlay { steps: [:delete(:a)], needs: any_needs(3), excludes: [] })
  _ = check_all(linked(world.description()), batch_size: 3)
  expect Stdout.out.utf8() == world.report()
}

fn any_needs(before: Int) -> List<model.Mention> {
  var needs = List<model.Mention>()
  for number in 0..before {
    if each(false, true) { needs.push(model.Mention { number, starts_line: false }) }
  }

  needs
}

fn any_wiring(edit rng: random.Rng) -> Wiring {
  var pins = List<Pin>()
  if rng.below(2) == 0 { pins.push(Pin.all[rng.below(Pin.all.size)]) }
  if rng.below(6) == 0 { pins.push(Pin.all[rng.below(Pin.all.size)]) }
  status: Status? = if rng.below(3) == 0 { Status.all[rng.below(Status.all.size)] } else { none }
  Wiring { spot: Spot.all[rng.below(Spot.all.size)], pins, status }
}

// Four overlays that do nothing but plug and unplug devices.
fn wired_world(edit rng: random.Rng) -> World {
  var board = model.Board { lacks: none, max_overlays: none, leads: [], omits: none }
  for _ in 0..4 { board.wirings.push(any_wiring(edit rng)) }
  var world = World { board, other_board: none, overlays: [] }
  for index in 0..4 {
    var overlay = model.Overlay { steps: [], needs: [], excludes: [] }
    for _ in 0..=rng.below(3) {
      wiring = any_wiring(edit rng)
      overlay.steps.push(if rng.below(4) == 0 { :unplug(wiring.spot) } else { :plug(wiring) })
    }

    for number in 0..index {
      if rng.below(4) == 0 {
        overlay.needs.push(model.Mention { number, starts_line: true })
      }
    }

    world.overlays.push(overlay)
  }

  world
}

// Generated overlays seldom meet over a resource.
test "overlays that compete for a few resources get the model's report" {
  var rng = random.new(each(0..4)), reports = ""
  for _ in 0..100 {
    world = wired_world(edit rng)
    expected = world.report()
    with Stdout = FakeStdout.new() {
      _ = check_all(linked(world.description()), batch_size: 3)
      expect Stdout.out.utf8() == expected
    }

    reports.add(expected)
  }

  for words in ["frees it", "the board took", "o0 took address 1 for", "o3: clean"] {
    expect reports.contains(words)
  }
}

// Returns the world's boards, with overlays that are long and late enough to have stretches. Each
// adds a node that's off, again and again, around its own lines. Four spare overlays come before
// them, of which only the first is ever permitted.
fn with_stretches(world: World) -> List<Board> {
  var text = "overlay spare\n"
  for number in 1..4 {
    text.add("overlay spare{number}\nneeds spare\nexcludes spare\n")
  }

  var padding = ""
  for line in world.description().lines() {
    if line.starts_with("overlay ") {
      text.add(padding)
      padding = "add /pad@{line.trim_prefix("overlay ")}\nstatus = disabled\n".repeat(8)
    }

    text.add("{line}\n")
    if line.starts_with("overlay ") { text.add(padding) }
    if line.starts_with("board ") { text.add("allow spare spare1 spare2 spare3\n") }
  }

  linked(text + padding)
}

fn expect_report_with_stretches(world: World, batch_size: Size) {
  with Stdout = FakeStdout.new() {
    _ = check_all(with_stretches(world), batch_size)
    lines = Stdout.out.utf8_lossy().lines().map(line => "{line}\n")
    expect lines.filter(line => not line.contains("spare")).join("") == world.report()
  }
}

test "overlays whose stretches are shared get the model's report" (
  world: World,
  batch_size: BatchSize,
) {
  expect_report_with_stretches(world, batch_size)
}

test "overlays whose stretches are shared, and that often meet, get the model's report" {
  var rng = random.new(each(0..4))
  for _ in 0..25 {
    var world = wired_world(edit rng)
    for edit overlay in world.overlays {
      step = steps_that_meet[rng.below(steps_that_meet.size)]
      if overlay.steps.size < 3 { overlay.steps.push(step) }
    }

    expect with_stretches(world)[0].stretches.any(own => not own.is_empty())
    expect_report_with_stretches(world, batch_size: 3)
  }
}

// Each of two boards ends with a long overlay, and only b bears on it.
fn late_boards() -> List<Board> {
  board = "allow a b c d long\nnode /n"
  long = "{"patch /n\n".repeat(8)}clock = 2"
  small = "overlay a\noverlay b\npatch /n\nclock = 1\noverlay c\noverlay d"
  linked("board x\n{board}\nboard y\n{board}\n{small}\noverlay long\n{long}")
}

test "a run applies a stretch once for each set of its influences, and forgets it with its board"
    with Stdout = FakeStdout.new(), Prefixes = PrefixTable.new() {
  cores.at_most(1)
  expect check_batches(late_boards(), batch_size: each(1, 5)).conflicts == 2 * 8
  published = Stretches.publish.calls.map(call => call.args.occasion)
  expect published.map(occasion => "{occasion.board} {occasion.influences}")
    == ["0 [1]", "0 []", "1 [1]", "1 []"]
  expect published.all(occasion => (Stretches.get(occasion) is none) == (occasion.board == 0))
}

test "in any order of the workers, the report is that of one worker alone" {
  boards = if each(false, true) { late_boards() } else { linked(clashing) }
  var alone = FakeStdout.new()
  with Stdout = edit alone { _ = check_all(boards, batch_size: 16) }
  with Stdout = FakeStdout.new() {
    simulate(only: [], () => { _ = check_all(boards, batch_size: 1) })
    expect Stdout.out == alone.out
  }
}

// Each of two boards has 64 combinations, which are all clean.
fn roomy_boards() -> List<Board> {
  names = ["a", "b", "c", "d", "e", "f"]
  allow = "allow {names.join(" ")}"
  linked("board x\n{allow}\nboard y\n{allow}\n{names.map(name => "overlay {name}\n").join("")}")
}

// A batch of one publishes every tree that it makes. So a tree is published twice if a batch didn't
// find it, or if it was forgotten too soon.
test "on one core, a run makes each tree once, and later batches start from it"
    with Stdout = FakeStdout.new(), Prefixes = PrefixTable.new() {
  cores.at_most(1)
  _ = check_batches(roomy_boards(), batch_size: 1)
  published = Prefixes.publish.calls.map(call => call.args.prefix)
  expect published.size == 2 * 63 and Set.of(published).size == published.size
}

test "a batch doesn't make a tree again for each of its combinations"
    with Stdout = FakeStdout.new(), Prefixes = PrefixTable.new() {
  cores.at_most(1)
  _ = check_batches(roomy_boards(), batch_size: each(3, 10, 128))
  published = Prefixes.publish.calls.map(call => call.args.prefix)
  expect not published.is_empty() and Set.of(published).size == published.size
}

test "on several cores, batches start from each other's trees"
    with Stdout = FakeStdout.new(), Prefixes = PrefixTable.new() {
  simulate(only: [], () => { _ = check_batches(roomy_boards(), batch_size: 3) })
  expect Prefixes.get returned some(_)
}

test "a run forgets trees as it goes, and ends with only those of its last combination"
    with Stdout = FakeStdout.new(), Prefixes = PrefixTable.new() {
  cores.at_most(4)  // Each core may be four batches ahead of the output.
  simulate(only: [], () => { _ = check_batches(roomy_boards(), batch_size: 1) })
  expect before Prefixes.publish(prefix, _) {
    prefix.board == 0 or Prefixes.forget_passed(Combination { board: 0, picks: [0] }) called
  }

  published = Set.of(Prefixes.publish.calls.map(call => call.args.prefix))
  expect published.keys().filter(prefix => Prefixes.get(prefix) is not none)
    == [Combination { board: 1, picks: [5] }]
}
