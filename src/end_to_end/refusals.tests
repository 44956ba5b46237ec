// Files that are refused, and which mistake is reported.
import server/scenarios { run_command, write_file }
import ../main { expect_conflicts, refused, run_on, with_tool }

test "wrong input gets no verdicts" with scenarios {
  with_tool(() => {
    expect run_command("boards gone") == refused("gone: no such file or folder")
    expect run_command("boards") == refused("boards:2: `sensor` isn't an overlay in these files")
    expect run_command("overlays") == refused("these files describe no board")
    expect run_on("board a\nnode a") == refused("in:2: a path has to begin with `/`")
    expect run_command("--jobs 0 boards overlays").exit_code == 2
    expect run_command("").exit_code == 2
    expect run_command("--help").stdout.contains("usage")
  })
}

test "a keyword with `=` after it isn't taken for a property" with scenarios {
  text = """
    board sparrow
      allow radio display
      node /i2c
    overlay radio
    overlay display
      patch /i2c
        status = okay
      excludes = radio
    """
  with_tool(() => {
    expect run_on(text) == refused("in:8: `excludes` is a keyword, so it can't name a property")
  })
}

test "`uses` can't name a property" with scenarios {
  with_tool(() => {
    expect run_on("board wren\n  allow fan\noverlay fan\n  add /fan\n    uses = gpio4\n")
      == refused("in:5: `uses` is a keyword, so it can't name a property")
  })
}

test "`unset` can't follow `node`, name a property twice or be a property" with scenarios {
  with_tool(() => {
    expect run_on("board sparrow\n  node /spi\n    mode = 0\n    unset dma\n")
      == refused("in:4: `unset` has to follow `add` or `patch`")
    expect run_on(
      "board sparrow\n  allow display\n  node /spi\noverlay display\n  patch /spi\n    unset dma\n    dma = 3\n"
    ) == refused("in:7: `dma` is both set and unset")
    expect run_on("board sparrow\n  node /spi\n    unset = 1\n")
      == refused("in:3: `unset` is a keyword, so it can't name a property")
  })
}

test "a list with commas doesn't pass for a list of other names" with scenarios {
  pins = """
    board finch
      allow gps led
    overlay gps
      add /gps
        uses gpio14, gpio15
    overlay led
      add /led
        uses gpio14
    """
  properties = """
    board finch
      allow display audio
      node /spi
    overlay display
      patch /spi
        unset dma, irq
    overlay audio
      patch /spi
        dma = 3
    """
  with_tool(() => {
    expect run_on(pins) == refused("in:5: `gpio14,` has a comma: names are separated by spaces")
    expect run_on(properties)
      == refused("in:6: `dma,` begins or ends with a comma: names are separated by spaces")
  })
}

test "a comma is fine inside a property's name, in a value and in a node's name" with scenarios {
  lines = [
    "board finch",
    "  allow display audio",
    "  node /spi",
    "    ti,dma = 1, 2",
    "  node /spi/flash@0,1",
    "\u{c}",
    "overlay display",
    "  patch /spi",
    "    unset ti,dma irq // not dma, yet",
    "overlay audio",
    "  patch /spi",
    "    dma = 3",
    "    ti,dma = 3,",
    "",
  ]
  with_tool(() => expect_conflicts(lines.join("\r\n"), """
    finch: clean
    finch + display: clean
    finch + display + audio: conflict at /spi:ti,dma: display unset it, but audio sets 3,
    finch + audio: clean

    """))
}

test "a `status` that's nearly `disabled` doesn't leave the node on" with scenarios {
  value = each(`"disabled";`, "disabled\u{a0}", "disabled\u{200b}")
  complaint =
    "`status` has to be exactly okay, ok, reserved, fail or disabled, bare or in double quotes"
  overlays = "overlay x\n  add /i2c/t@76\noverlay y\n  patch /i2c\n    status = {value}\n"
  with_tool(() => {
    expect run_on("board finch\n  allow x y\n  node /i2c\n{overlays}")
      == refused("in:8: {complaint}")
    expect run_on("board finch\n  node /uart\n    status = {value}\n    uses gpio14\n")
      == refused("in:3: {complaint}")
  })
}

test "a file can't carry on the previous file's board" with scenarios {
  with_tool(() => {
    write_file("more", "node /extra")
    expect run_command("boards more") == refused("more:1: expected `board` or `overlay` first")
  })
}

test "names are looked up only once every line is read, and each name is unique" with scenarios {
  start = "board x\nallow ghost\nallow spook"
  with_tool(() => {
    expect run_on("{start}\nboard x\nnode a\nnode b")
      == refused("in:5: a path has to begin with `/`")
    expect run_on("{start}\nboard x\nboard x") == refused("in:4: `x` is already described at in:1")
    expect run_on("board y\nnode /a@1\nnode /b@1\n{start}")
      == refused("in:5: `ghost` isn't an overlay in these files")
    expect run_on(start) == refused("in:2: `ghost` isn't an overlay in these files")
  })
}

test "an overlay can't have a board's name, and overlays alone aren't enough" with scenarios {
  with_tool(() => {
    write_file("a.txt", "board wren\n  allow radio\n")
    write_file("b.txt", "overlay radio\n\noverlay wren\n")
    expect run_command("a.txt b.txt") == refused("b.txt:3: `wren` is already described at a.txt:1")
    expect run_on("overlay radio\n  add /radio\n") == refused("these files describe no board")
  })
}
