// Which combinations get a verdict, and in what order.
import server/scenarios { CommandResult, run_command, write_file }
import ../main { refused, run_on, warned, with_tool }

test "every name on every `needs` line counts" with scenarios {
  needs = each("needs a b", "needs b a", "needs a\nneeds b", "needs b\npatch /\nneeds a a")
  with_tool(() => {
    expect run_on("board x\nallow a b c\noverlay a\noverlay b\noverlay c\n{needs}").stdout == """
      x: clean
      x + a: clean
      x + a + b: clean
      x + a + b + c: clean
      x + b: clean

      """
  })
}

test "every name on every `excludes` line counts, even after one that isn't allowed"
    with scenarios {
  excludes = each("excludes a c", "excludes a\nexcludes c", "excludes a spare c")
  others = "overlay a\noverlay c\noverlay spare"
  with_tool(() => {
    expect run_on("board x\nallow a b c\n{others}\noverlay b\n{excludes}").stdout == """
      x: clean
      x + a: clean
      x + a + c: clean
      x + b: clean
      x + c: clean

      """
  })
}

test "each board applies the overlays in its own order" with scenarios {
  boards = "board x\nallow a b\nboard y\nallow b a"
  with_tool(() => {
    expect run_on("{boards}\noverlay a\nadd /bus\noverlay b\npatch /bus").stdout == """
      x: clean
      x + a: clean
      x + a + b: clean
      x + b: conflict at /bus: the board has no /bus, but b needs it
      y: clean
      y + b: conflict at /bus: the board has no /bus, but b needs it
      y + b + a: conflict at /bus: the board has no /bus, but b needs it
      y + a: clean

      """
  })
}

test "boards come in the order of the files, which share one set of names" with scenarios {
  with_tool(() => {
    write_file("one", "board z\nboard a")
    write_file("two", "board m")
    write_file("three", "\noverlay a")
    expect run_command("one two").stdout == "z: clean\na: clean\nm: clean\n"
    expect run_command("two one").stdout == "m: clean\nz: clean\na: clean\n"
    expect run_command("one two three") == refused("three:2: `a` is already described at one:2")
  })
}

test "values compare as text, in each board's own order, across files and folders" with scenarios {
  overlays = """
    overlay slow
      patch /i2c
        clock = 0x10
    overlay fast
      patch /i2c
        clock = 16
    """
  boards = """
    board wren
      allow fast slow
      node /i2c
    board finch
      allow slow fast
      node /i2c
    """
  stdout = """
    wren: clean
    wren + fast: clean
    wren + fast + slow: conflict at /i2c:clock: fast set 16, but slow sets 0x10
    wren + slow: clean
    finch: clean
    finch + slow: clean
    finch + slow + fast: conflict at /i2c:clock: slow set 0x10, but fast sets 16
    finch + fast: clean

    """
  with_tool(() => {
    write_file("parts/overlays.txt", overlays)
    write_file("boards.txt", "\u{feff}{boards}")
    expect run_command("-j 1 parts/overlays.txt boards.txt")
      == CommandResult { exit_code: 1, stdout, stderr: warned([], "8 combinations, 2 conflicts") }
  })
}

test "a long overlay that's late in `allow` meets each of those before it" with scenarios {
  nodes = List.filled_by(8, number => "node /bus/d{number}\n").join("")
  patches = List.filled_by(8, number => "patch /bus/d{number}\nclock = 1\n").join("")
  ports = List.filled_by(8, number => "add /hub/p{number}\nspeed = 480\n").join("")
  text = """
    board b
      allow same fast keep no-hub hat strip
      max-overlays 2
      node /old
      node /hub
      node /bus
      {nodes}
    overlay same
      patch /bus/d7
        clock = 1
    overlay fast
      patch /bus/d3
        clock = 2
    overlay keep
      patch /old
        mode = 3
    overlay no-hub
      delete /hub
    overlay hat
      {patches}
      delete /old
      {ports}
    overlay strip
      delete /bus
    """
  stdout = """
    b: clean
    b + same: clean
    b + same + fast: clean
    b + same + keep: clean
    b + same + no-hub: clean
    b + same + hat: clean
    b + same + strip: conflict at /bus/d7:clock: same set 1, but strip deletes /bus
    b + fast: clean
    b + fast + keep: clean
    b + fast + no-hub: clean
    b + fast + hat: conflict at /bus/d3:clock: fast set 2, but hat sets 1
    b + fast + strip: conflict at /bus/d3:clock: fast set 2, but strip deletes /bus
    b + keep: clean
    b + keep + no-hub: clean
    b + keep + hat: conflict at /old:mode: keep set 3, but hat deletes /old
    b + keep + strip: clean
    b + no-hub: clean
    b + no-hub + hat: conflict at /hub/p0:speed: no-hub deleted /hub, but hat needs it
    b + no-hub + strip: clean
    b + hat: clean
    b + hat + strip: conflict at /bus/d0:clock: hat set 1, but strip deletes /bus
    b + strip: clean

    """
  with_tool(() => {
    write_file("in", text)
    expect run_command("--jobs 2 in")
      == CommandResult { exit_code: 1, stdout, stderr: warned([], "22 combinations, 6 conflicts") }
  })
}
