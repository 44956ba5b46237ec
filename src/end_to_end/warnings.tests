// The warnings, and their order.
import server/scenarios { CommandResult, run_command, write_file }
import ../main { refused, run_on, warned, with_tool }

test "an overlay that no board allows gets a warning" with scenarios {
  text = """
    board wren
      node /board
        board-id = 7
    overlay camera
      patch /csi
        status = okay
    """
  with_tool(() => {
    expect run_on(text) == CommandResult {
      stdout: "wren: clean\n",
      stderr: warned(["no board allows camera"], "1 combination, 0 conflicts"),
    }
  })
}

test "an overlay that's allowed, but is in no combination, gets a warning" with scenarios {
  text = """
    board wren
      allow uart antenna gps
      max-overlays 2
    overlay uart
    overlay antenna
      needs uart
    overlay gps
      needs antenna
      patch /nowhere
    """
  with_tool(() => {
    expect run_on(text) == CommandResult {
      stdout: "wren: clean\nwren + uart: clean\nwren + uart + antenna: clean\n",
      stderr: warned(
        ["wren allows gps, but no permitted combination has it"],
        "3 combinations, 0 conflicts",
      ),
    }
  })
}

test "warnings come form by form and board by board, and a conflict counts as a check"
    with scenarios {
  text = """
    overlay a
      delete /sip
      patch /nowhere
    overlay b
      needs a
    overlay c
      needs b
      excludes a
    overlay d
    board y
      allow d a
      max-overlays 0
    board x
      allow a b c
    overlay spare
    """
  with_tool(() => {
    result = run_on(text)
    expect result.exit_code == 1
    expect result.stderr == warned(
      [
        "no board allows spare",
        "y allows d, but no permitted combination has it",
        "y allows a, but no permitted combination has it",
        "x allows c, but no permitted combination has it",
        "a deletes /sip, but nothing has that node",
      ],
      "4 combinations, 2 conflicts",
    )
  })
}

test "deleting a path that nothing has gets a warning, however long it is" with scenarios {
  path = each("/sip", "/spi".repeat(1000))
  with_tool(() => {
    expect run_on("board sparrow\nallow display\nnode /spi\noverlay display\ndelete {path}")
      == CommandResult {
        stdout: "sparrow: clean\nsparrow + display: clean\n",
        stderr: warned(
          ["display deletes {path}, but nothing has that node"],
          "2 combinations, 0 conflicts",
        ),
      }
  })
}

test "only a `node` or an `add` of that very path, in any file, makes it known" with scenarios {
  deleting = """
    overlay z
      delete /patched
      delete /declared
      delete /added/below
      delete /added
      delete /patched
      delete /declared/below
    """
  with_tool(() => {
    write_file("one", deleting)
    write_file("two", "board x\nnode /declared\noverlay a\ndelete /patched\nadd /added/below")
    write_file("three", "overlay m\npatch /patched")
    expect run_command("one two three").stderr == warned(
      [
        "no board allows z",
        "no board allows a",
        "no board allows m",
        "z deletes /patched, but nothing has that node",
        "z deletes /added, but nothing has that node",
        "z deletes /declared/below, but nothing has that node",
        "a deletes /patched, but nothing has that node",
      ],
      "1 combination, 0 conflicts",
    )
  })
}

test "files that are refused get no warnings" with scenarios {
  with_tool(() => {
    expect run_on("overlay a\ndelete /sip") == refused("these files describe no board")
    expect run_on("overlay a\ndelete /sip\nboard x\nallow b")
      == refused("in:4: `b` isn't an overlay in these files")
  })
}
