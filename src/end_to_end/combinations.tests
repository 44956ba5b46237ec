// Which combinations get a verdict, and in what order.
import server/scenarios { run_command, write_file }
import ../main { refused, run_on, with_tool }

test "every name on every `needs` line counts" with scenarios {
  needs = each("needs a b", "needs b a", "needs a\nneeds b", "needs b\npatch /\nneeds a a")
  with_tool(() => {
    expect run_on("board x\nallow a b c\noverlay a\noverlay b\noverlay c\n{needs}").stdout == """
      x: clean
      x + a: clean
      x + a + b: clean
      x + a + b + c: clean
      x + b: clean

      """
  })
}

test "every name on every `excludes` line counts, even after one that isn't allowed"
    with scenarios {
  excludes = each("excludes a c", "excludes a\nexcludes c", "excludes a spare c")
  others = "overlay a\noverlay c\noverlay spare"
  with_tool(() => {
    expect run_on("board x\nallow a b c\n{others}\noverlay b\n{excludes}").stdout == """
      x: clean
      x + a: clean
      x + a + c: clean
      x + b: clean
      x + c: clean

      """
  })
}

test "each board applies the overlays in its own order" with scenarios {
  boards = "board x\nallow a b\nboard y\nallow b a"
  with_tool(() => {
    expect run_on("{boards}\noverlay a\nadd /bus\noverlay b\npatch /bus").stdout == """
      x: clean
      x + a: clean
      x + a + b: clean
      x + b: conflict at /bus: the board has no /bus, but b needs it
      y: clean
      y + b: conflict at /bus: the board has no /bus, but b needs it
      y + b + a: conflict at /bus: the board has no /bus, but b needs it
      y + a: clean

      """
  })
}

test "boards come in the order of the files, which share one set of names" with scenarios {
  with_tool(() => {
    write_file("one", "board z\nboard a")
    write_file("two", "board m")
    write_file("three", "\noverlay a")
    expect run_command("one two").stdout == "z: clean\na: clean\nm: clean\n"
    expect run_command("two one").stdout == "m: clean\nz: clean\na: clean\n"
    expect run_command("one two three") == refused("three:2: `a` is already described at one:2")
  })
}
