// These tests run the real main on a simulated machine. Those on a single subject are in
// end_to_end/, and use the helpers here.
import server/scenarios { CommandResult, run_command, start_command, write_file }
import ./model { World }

const example_boards: [u8] = embed "../example/boards.txt"
const example_overlays: [u8] = embed "../example/overlays.txt"
const example_resources: [u8] = embed "../example/resources.txt"

pub fn with_tool(scene: fn()) {
  scenarios.run(main, autostart: false, () => {
    write_file("boards", example_boards)
    write_file("overlays", example_overlays)
    scene()
  })
}

pub fn run_on(text: [u8]) -> CommandResult {
  write_file("in", text)
  run_command("in")
}

pub fn refused(message: Str) -> CommandResult {
  CommandResult { exit_code: 2, stderr: "overlay-check: {message}\n" }
}

pub fn expect_conflicts(text: Str, stdout: Str) {
  result = run_on(text)
  expect result.stdout == stdout
  expect result.exit_code == 1
}

pub fn warned(warnings: [Text], count: Str) -> Text {
  lines = warnings.map(warning => "overlay-check: warning: {warning}\n")
  "{lines.join("")}overlay-check: {count}\n"
}

test "the example has each kind of verdict, whichever file comes first" with scenarios {
  stdout = """
    sparrow: clean
    sparrow + sensor: clean
    sparrow + sensor + display: conflict at /i2c:clock: sensor set 100000, but display sets 400000
    sparrow + sensor + radio: clean
    sparrow + display: clean
    sparrow + display + radio: conflict at /spi/radio:band: display deleted /spi, but radio needs it
    sparrow + radio: clean
    wren: clean
    wren + radio: conflict at /spi/radio:band: the board has no /spi, but radio needs it

    """
  with_tool(() => {
    expect run_command(each("boards overlays", "overlays boards", "--jobs 1 boards overlays"))
      == CommandResult {
        exit_code: 1,
        stdout,
        stderr: "overlay-check: 9 combinations, 3 conflicts\n",
      }
  })
}

test "the example of shared pins has the verdicts that README.md shows" with scenarios {
  with_tool(() => {
    expect run_on(example_resources).stdout == """
      finch: clean
      finch + no-bt: clean
      finch + no-bt + gps: clean
      finch + gps: conflict at /uart: the board took gpio14 for /bluetooth, but gps needs it

      """
  })
}

test "it exits with 0 if all is clean" with scenarios {
  with_tool(() => {
    expect run_on("board a") == CommandResult {
      stdout: "a: clean\n",
      stderr: "overlay-check: 1 combination, 0 conflicts\n",
    }
  })
}

test "lost output isn't taken for a verdict" with scenarios {
  with_tool(() => {
    process = start_command("boards overlays")
    process.close_output()
    expect process.wait_for_exit(1m) == 3
  })
}

test "the verdicts and the warnings are the plain model's" (world: World) with scenarios {
  expected = world.report()
  checked = expected.count("\n").with_noun("combination", "combinations")
  conflicts = expected.count("conflict").with_noun("conflict", "conflicts")
  with_tool(() => {
    result = run_on(world.description())
    expect result.stdout == expected
    expect result.stderr == warned(world.warnings(), "{checked}, {conflicts}")
    expect result.exit_code == if expected.contains("conflict") { 1 } else { 0 }
  })
}
