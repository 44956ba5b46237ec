// These tests run the real main on a simulated machine.
import server/scenarios { CommandResult, run_command, start_command, write_file }
import ./model { World }

const example_boards: [u8] = embed "../example/boards.txt"
const example_overlays: [u8] = embed "../example/overlays.txt"
const example_resources: [u8] = embed "../example/resources.txt"

fn with_tool(scene: fn()) {
  scenarios.run(main, autostart: false, () => {
    write_file("boards", example_boards)
    write_file("overlays", example_overlays)
    scene()
  })
}

fn run_on(text: [u8]) -> CommandResult {
  write_file("in", text)
  run_command("in")
}

fn refused(message: Str) -> CommandResult {
  CommandResult { exit_code: 2, stderr: "overlay-check: {message}\n" }
}

fn expect_conflicts(text: Str, stdout: Str) {
  result = run_on(text)
  expect result.stdout == stdout
  expect result.exit_code == 1
}

fn warned(warnings: [Text], count: Str) -> Text {
  lines = warnings.map(warning => "overlay-check: warning: {warning}\n")
  "{lines.join("")}overlay-check: {count}\n"
}

test "the example has each kind of verdict, whichever file comes first" with scenarios {
  stdout = """
    sparrow: clean
    sparrow + sensor: clean
    sparrow + sensor + display: conflict at /i2c:clock: sensor set 100000, but display sets 400000
    sparrow + sensor + radio: clean
    sparrow + display: clean
    sparrow + display + radio: conflict at /spi/radio:band: display deleted /spi, but radio needs it
    sparrow + radio: clean
    wren: clean
    wren + radio: conflict at /spi/radio:band: the board has no /spi, but radio needs it

    """
  with_tool(() => {
    expect run_command(each("boards overlays", "overlays boards", "--jobs 1 boards overlays"))
      == CommandResult {
        exit_code: 1,
        stdout,
        stderr: "overlay-check: 9 combinations, 3 conflicts\n",
      }
  })
}

test "the example of shared pins has the verdicts that README.md shows" with scenarios {
  with_tool(() => {
    expect run_on(example_resources).stdout == """
      finch: clean
      finch + no-bt: clean
      finch + no-bt + gps: clean
      finch + gps: conflict at /uart: the board took gpio14 for /bluetooth, but gps needs it

      """
  })
}

test "it exits with 0 if all is clean" with scenarios {
  with_tool(() => {
    expect run_on("board a") == CommandResult {
      stdout: "a: clean\n",
      stderr: "overlay-check: 1 combination, 0 conflicts\n",
    }
  })
}

test "every name on every `needs` line counts" with scenarios {
  needs = each("needs a b", "needs b a", "needs a\nneeds b", "needs b\npatch /\nneeds a a")
  with_tool(() => {
    expect run_on("board x\nallow a b c\noverlay a\noverlay b\noverlay c\n{needs}").stdout == """
      x: clean
      x + a: clean
      x + a + b: clean
      x + a + b + c: clean
      x + b: clean

      """
  })
}

test "every name on every `excludes` line counts, even after one that isn't allowed"
    with scenarios {
  excludes = each("excludes a c", "excludes a\nexcludes c", "excludes a spare c")
  others = "overlay a\noverlay c\noverlay spare"
  with_tool(() => {
    expect run_on("board x\nallow a b c\n{others}\noverlay b\n{excludes}").stdout == """
      x: clean
      x + a: clean
      x + a + c: clean
      x + b: clean
      x + c: clean

      """
  })
}

test "each board applies the overlays in its own order" with scenarios {
  boards = "board x\nallow a b\nboard y\nallow b a"
  with_tool(() => {
    expect run_on("{boards}\noverlay a\nadd /bus\noverlay b\npatch /bus").stdout == """
      x: clean
      x + a: clean
      x + a + b: clean
      x + b: conflict at /bus: the board has no /bus, but b needs it
      y: clean
      y + b: conflict at /bus: the board has no /bus, but b needs it
      y + b + a: conflict at /bus: the board has no /bus, but b needs it
      y + a: clean

      """
  })
}

test "a conflict names each overlay that set the value, once and in order" with scenarios {
  text = """
    board x
      allow c a b d
    overlay a
      patch /
        mode = 1
      add /
        mode = 1
    overlay b
      patch /
        mode = 1
    overlay c
      patch /
        mode = 1
    overlay d
      patch /
        mode = 2
    """
  with_tool(() => {
    expect run_on(text).stdout
      .lines()
      .has("x + c + a + b + d: conflict at /:mode: c and a and b set 1, but d sets 2")
  })
}

test "deleting another overlay's value is a conflict" with scenarios {
  text = """
    board sparrow
      allow radio display
      node /spi
      node /spi/flash
        size = 16M
    overlay radio
      add /spi/radio
        band = 868MHz
    overlay display
      delete /spi
    """
  stdout = """
    sparrow: clean
    sparrow + radio: clean
    sparrow + radio + display: conflict at /spi/radio:band: radio set 868MHz, but display deletes /spi
    sparrow + display: clean

    """
  with_tool(() => expect_conflicts(text, stdout))
}

test "a shared value may go only if each overlay that set it is needed" with scenarios {
  text = """
    board b
      allow sensor logger rework
      node /i2c
        clock = 100000
    overlay sensor
      patch /i2c
        clock = 100000
    overlay logger
      patch /i2c
        clock = 100000
    overlay rework
      needs sensor
      delete /i2c
      add /i2c
        clock = 400000
    """
  stdout = """
    b: clean
    b + sensor: clean
    b + sensor + logger: clean
    b + sensor + logger + rework: conflict at /i2c:clock: logger set 100000, but rework deletes /i2c
    b + sensor + rework: clean
    b + logger: clean

    """
  with_tool(() => expect_conflicts(text, stdout))
}

test "a deletion reports its first value, by the parts of the path and then by name"
    with scenarios {
  text = """
    board b
      allow hat cape strip
      node /bus
    overlay hat
      add /bus/a-b
        irq = 4
      add /bus/a
      add /bus/a/z
        reg = 2
        mode = fast
    overlay cape
      add /bus/a
      add /bus/a/z
        mode = fast
    overlay strip
      delete /bus
      patch /bus
    """
  stdout = """
    b: clean
    b + hat: clean
    b + hat + cape: clean
    b + hat + cape + strip: conflict at /bus/a/z:mode: hat and cape set fast, but strip deletes /bus
    b + hat + strip: conflict at /bus/a/z:mode: hat set fast, but strip deletes /bus
    b + cape: clean
    b + cape + strip: conflict at /bus/a/z:mode: cape set fast, but strip deletes /bus
    b + strip: conflict at /bus: strip deleted /bus, but strip needs it

    """
  with_tool(() => expect_conflicts(text, stdout))
}

test "what a needed overlay needs in turn doesn't count, and nor does a value that's gone"
    with scenarios {
  text = """
    board b
      allow radio trim bare
      node /spi
      node /spi2
    overlay radio
      add /spi/radio
        band = 868MHz
      patch /spi2
        status = okay
    overlay trim
      needs radio
      delete /spi/radio
      add /spi/spare
    overlay bare
      needs trim
      patch /spi
        status = disabled
      delete /spi
      delete /spi2
    """
  stdout = """
    b: clean
    b + radio: clean
    b + radio + trim: clean
    b + radio + trim + bare: conflict at /spi2:status: radio set okay, but bare deletes /spi2

    """
  with_tool(() => expect_conflicts(text, stdout))
}

test "the first deleted value may be any overlay's, whichever came first" with scenarios {
  (early, late) = each(("/bus/b\nx = 1", "/bus/a\ny = 2"), ("/bus/a\ny = 2", "/bus/b\nx = 1"))
  overlays = "overlay a\nadd {early}\noverlay b\nadd {late}\noverlay c\ndelete /bus"
  setter = if early.starts_with("/bus/a") { "a" } else { "b" }
  with_tool(() => {
    expect run_on("board x\nallow a b c\nnode /bus\n{overlays}").stdout
      .lines()
      .has("x + a + b + c: conflict at /bus/a:y: {setter} set 2, but c deletes /bus")
  })
}

test "two devices on one bus can't have one address, as text" with scenarios {
  text = """
    board sparrow
      allow sensor weather probe
      node /i2c
      node /i2c2
    overlay sensor
      add /i2c/thermometer@76
    overlay weather
      add /i2c/barometer@76
    overlay probe
      add /i2c2/probe@76
      add /i2c/probe@0x76
    """
  stdout = """
    sparrow: clean
    sparrow + sensor: clean
    sparrow + sensor + weather: conflict at /i2c/barometer@76: sensor took address 76 for /i2c/thermometer@76, but weather needs it
    sparrow + sensor + weather + probe: conflict at /i2c/barometer@76: sensor took address 76 for /i2c/thermometer@76, but weather needs it
    sparrow + sensor + probe: clean
    sparrow + weather: clean
    sparrow + weather + probe: clean
    sparrow + probe: clean

    """
  with_tool(() => {
    expect run_on(text)
      == CommandResult { exit_code: 1, stdout, stderr: warned([], "8 combinations, 2 conflicts") }
  })
}

test "a disabled node holds nothing, and one overlay may move a pin with its lines in either order"
    with scenarios {
  text = """
    board sparrow
      allow no-bt gps swap
      node /bluetooth
        uses gpio14 gpio15
      node /uart
        uses gpio15 gpio14
        status = "disabled"
    overlay no-bt
      patch /bluetooth
        status = disabled
    overlay gps
      patch /uart
        status = okay
    overlay swap
      patch /uart
        status = okay
      patch /bluetooth
        status = disabled
    """
  stdout = """
    sparrow: clean
    sparrow + no-bt: clean
    sparrow + no-bt + gps: clean
    sparrow + no-bt + gps + swap: clean
    sparrow + no-bt + swap: clean
    sparrow + gps: conflict at /uart: the board took gpio14 for /bluetooth, but gps needs it
    sparrow + gps + swap: conflict at /uart: the board took gpio14 for /bluetooth, but gps needs it
    sparrow + swap: clean

    """
  with_tool(() => expect_conflicts(text, stdout))
}

test "switching a bus on takes what's beneath it, and may conflict with itself" with scenarios {
  text = """
    board b
      allow left right power
      node /spi
        status = disabled
    overlay left
      add /spi/radio@0
        status = okay
    overlay right
      add /spi/flash@0
    overlay power
      patch /spi
        status = okay
    """
  stdout = """
    b: clean
    b + left: clean
    b + left + right: clean
    b + left + right + power: conflict at /spi/radio@0: power took address 0 for /spi/flash@0, but power needs it
    b + left + power: clean
    b + right: clean
    b + right + power: clean
    b + power: clean

    """
  with_tool(() => expect_conflicts(text, stdout))
}

test "an overlay may free only what the board took, or an overlay that it needs" with scenarios {
  text = """
    board sparrow
      allow radio display rework
      node /spi
    overlay radio
      add /spi/radio
        uses gpio25
    overlay display
      patch /spi
        status = disabled
    overlay rework
      needs radio
      excludes display
      add /spi/lora
        uses gpio25
      delete /spi/radio
      add /spi/radio
    """
  stdout = """
    sparrow: clean
    sparrow + radio: clean
    sparrow + radio + display: conflict at /spi/radio: radio took gpio25, but display frees it
    sparrow + radio + rework: clean
    sparrow + display: clean

    """
  with_tool(() => expect_conflicts(text, stdout))
}

test "what's held before and after keeps its taker, and names go in ASCII order" with scenarios {
  text = """
    board b
      allow hat redo cape
      node /bus
    overlay hat
      add /bus/adc@48
        uses irq9 irq10
    overlay redo
      delete /bus/adc@48
      add /bus/adc@48
        uses irq10
        uses irq9 irq9
    overlay cape
      add /bus/dac@49
        uses irq9 irq10
    """
  stdout = """
    b: clean
    b + hat: clean
    b + hat + redo: clean
    b + hat + redo + cape: conflict at /bus/dac@49: hat took irq10 for /bus/adc@48, but cape needs it
    b + hat + cape: conflict at /bus/dac@49: hat took irq10 for /bus/adc@48, but cape needs it
    b + redo: clean
    b + redo + cape: conflict at /bus/dac@49: redo took irq10 for /bus/adc@48, but cape needs it
    b + cape: clean

    """
  with_tool(() => expect_conflicts(text, stdout))
}

test "a line's conflict comes first, then what's freed, and then what's taken" with scenarios {
  text = """
    board b
      allow hat swap late
      max-overlays 2
      node /a
        uses dma0
      node /bus
    overlay hat
      add /bus/adc@48
        uses A0
    overlay swap
      add /a/x
        uses dma0
      delete /bus
    overlay late
      patch /bus/adc@48
        uses dma0
        mode = fast
      patch /missing
        uses dma1
    """
  stdout = """
    b: clean
    b + hat: clean
    b + hat + swap: conflict at /bus/adc@48: hat took address 48, but swap frees it
    b + hat + late: conflict at /missing: the board has no /missing, but late needs it
    b + swap: conflict at /a/x: the board took dma0 for /a, but swap needs it
    b + swap + late: conflict at /a/x: the board took dma0 for /a, but swap needs it
    b + late: conflict at /bus/adc@48:mode: the board has no /bus/adc@48, but late needs it

    """
  with_tool(() => expect_conflicts(text, stdout))
}

test "a value conflicts with each overlay that unset the property, once and in order"
    with scenarios {
  text = """
    board sparrow
      allow display camera audio
      node /spi
        dma = 1
    overlay display
      patch /spi
        unset dma
    overlay camera
      add /spi
        unset dma
      patch /spi
        unset dma
    overlay audio
      patch /spi
        dma = 3
    """
  stdout = """
    sparrow: clean
    sparrow + display: clean
    sparrow + display + camera: clean
    sparrow + display + camera + audio: conflict at /spi:dma: display and camera unset it, but audio sets 3
    sparrow + display + audio: conflict at /spi:dma: display unset it, but audio sets 3
    sparrow + camera: clean
    sparrow + camera + audio: conflict at /spi:dma: camera unset it, but audio sets 3
    sparrow + audio: clean

    """
  with_tool(() => expect_conflicts(text, stdout))
}

test "unsetting `status` takes a node's pins, unless one above it is off" with scenarios {
  text = """
    board finch
      allow no-bt gps modem
      node /bluetooth
        uses gpio14
      node /uart
        status = disabled
        uses gpio14
      node /usb
        status = disabled
      node /usb/modem
        status = disabled
        uses gpio14
    overlay no-bt
      patch /bluetooth
        status = disabled
    overlay gps
      patch /uart
        unset status
    overlay modem
      patch /usb/modem
        unset status
    """
  stdout = """
    finch: clean
    finch + no-bt: clean
    finch + no-bt + gps: clean
    finch + no-bt + gps + modem: clean
    finch + no-bt + modem: clean
    finch + gps: conflict at /uart: the board took gpio14 for /bluetooth, but gps needs it
    finch + gps + modem: conflict at /uart: the board took gpio14 for /bluetooth, but gps needs it
    finch + modem: clean

    """
  with_tool(() => expect_conflicts(text, stdout))
}

test "unsetting what isn't there still counts, and may name a missing node's conflict"
    with scenarios {
  text = """
    board sparrow
      allow display audio
      node /spi
    board wren
      allow display
    overlay display
      patch /spi
        unset dma irq // neither is there
        mode = 0
    overlay audio
      patch /spi
        irq = 7
        dma = 3
    """
  stdout = """
    sparrow: clean
    sparrow + display: clean
    sparrow + display + audio: conflict at /spi:irq: display unset it, but audio sets 7
    sparrow + audio: clean
    wren: clean
    wren + display: conflict at /spi:dma: the board has no /spi, but display needs it

    """
  with_tool(() => expect_conflicts(text, stdout))
}

test "deleting a node forgets what was unset beneath it" with scenarios {
  text = """
    board sparrow
      allow display rewire audio
      node /soc
      node /soc/spi
        dma = 1
    overlay display
      patch /soc/spi
        unset dma
    overlay rewire
      delete /soc
      add /soc
      add /soc/spi
    overlay audio
      patch /soc/spi
        dma = 3
    """
  stdout = """
    sparrow: clean
    sparrow + display: clean
    sparrow + display + rewire: clean
    sparrow + display + rewire + audio: clean
    sparrow + display + audio: conflict at /soc/spi:dma: display unset it, but audio sets 3
    sparrow + rewire: clean
    sparrow + rewire + audio: clean
    sparrow + audio: clean

    """
  with_tool(() => expect_conflicts(text, stdout))
}

test "unsetting leaves all else alone, and binds the overlay itself" with scenarios {
  text = """
    board sparrow
      allow display storage
      node /spi
        dma = 1
        mode = 0
      node /spi/dma
        dma = 2
    board wren
      allow torn
      node /spi
    overlay display
      patch /spi
        unset dma
    overlay storage
      patch /spi
        mode = 3
      patch /spi/dma
        dma = 4
      add /spi/eeprom@
      add /spi/flash@
    overlay torn
      patch /spi
        unset dma
      patch /spi
        dma = 5
    """
  stdout = """
    sparrow: clean
    sparrow + display: clean
    sparrow + display + storage: clean
    sparrow + storage: clean
    wren: clean
    wren + torn: conflict at /spi:dma: torn unset it, but torn sets 5

    """
  with_tool(() => expect_conflicts(text, stdout))
}

test "a value that an overlay set can't be unset, even with `needs` or by that overlay"
    with scenarios {
  text = """
    board sparrow
      allow audio display rework torn
      max-overlays 2
      node /spi
        dma = 1
    overlay audio
      patch /spi
        dma = 1
    overlay display
      patch /spi
        unset dma
    overlay rework
      needs audio
      patch /spi
        unset dma
    overlay torn
      excludes audio display
      patch /spi
        dma = 5
      patch /spi
        unset dma
    """
  stdout = """
    sparrow: clean
    sparrow + audio: clean
    sparrow + audio + display: conflict at /spi:dma: audio set 1, but display unsets it
    sparrow + audio + rework: conflict at /spi:dma: audio set 1, but rework unsets it
    sparrow + display: clean
    sparrow + torn: conflict at /spi:dma: torn set 5, but torn unsets it

    """
  with_tool(() => expect_conflicts(text, stdout))
}

test "an overlay that no board allows gets a warning" with scenarios {
  text = """
    board wren
      node /board
        board-id = 7
    overlay camera
      patch /csi
        status = okay
    """
  with_tool(() => {
    expect run_on(text) == CommandResult {
      stdout: "wren: clean\n",
      stderr: warned(["no board allows camera"], "1 combination, 0 conflicts"),
    }
  })
}

test "an overlay that's allowed, but is in no combination, gets a warning" with scenarios {
  text = """
    board wren
      allow uart antenna gps
      max-overlays 2
    overlay uart
    overlay antenna
      needs uart
    overlay gps
      needs antenna
      patch /nowhere
    """
  with_tool(() => {
    expect run_on(text) == CommandResult {
      stdout: "wren: clean\nwren + uart: clean\nwren + uart + antenna: clean\n",
      stderr: warned(
        ["wren allows gps, but no permitted combination has it"],
        "3 combinations, 0 conflicts",
      ),
    }
  })
}

test "warnings come form by form and board by board, and a conflict counts as a check"
    with scenarios {
  text = """
    overlay a
      delete /sip
      patch /nowhere
    overlay b
      needs a
    overlay c
      needs b
      excludes a
    overlay d
    board y
      allow d a
      max-overlays 0
    board x
      allow a b c
    overlay spare
    """
  with_tool(() => {
    result = run_on(text)
    expect result.exit_code == 1
    expect result.stderr == warned(
      [
        "no board allows spare",
        "y allows d, but no permitted combination has it",
        "y allows a, but no permitted combination has it",
        "x allows c, but no permitted combination has it",
        "a deletes /sip, but nothing has that node",
      ],
      "4 combinations, 2 conflicts",
    )
  })
}

test "deleting a path that nothing has gets a warning, however long it is" with scenarios {
  path = each("/sip", "/spi".repeat(1000))
  with_tool(() => {
    expect run_on("board sparrow\nallow display\nnode /spi\noverlay display\ndelete {path}")
      == CommandResult {
        stdout: "sparrow: clean\nsparrow + display: clean\n",
        stderr: warned(
          ["display deletes {path}, but nothing has that node"],
          "2 combinations, 0 conflicts",
        ),
      }
  })
}

test "only a `node` or an `add` of that very path, in any file, makes it known" with scenarios {
  deleting = """
    overlay z
      delete /patched
      delete /declared
      delete /added/below
      delete /added
      delete /patched
      delete /declared/below
    """
  with_tool(() => {
    write_file("one", deleting)
    write_file("two", "board x\nnode /declared\noverlay a\ndelete /patched\nadd /added/below")
    write_file("three", "overlay m\npatch /patched")
    expect run_command("one two three").stderr == warned(
      [
        "no board allows z",
        "no board allows a",
        "no board allows m",
        "z deletes /patched, but nothing has that node",
        "z deletes /added, but nothing has that node",
        "z deletes /declared/below, but nothing has that node",
        "a deletes /patched, but nothing has that node",
      ],
      "1 combination, 0 conflicts",
    )
  })
}

test "files that are refused get no warnings" with scenarios {
  with_tool(() => {
    expect run_on("overlay a\ndelete /sip") == refused("these files describe no board")
    expect run_on("overlay a\ndelete /sip\nboard x\nallow b")
      == refused("in:4: `b` isn't an overlay in these files")
  })
}

test "wrong input gets no verdicts" with scenarios {
  with_tool(() => {
    expect run_command("boards gone") == refused("gone: no such file or folder")
    expect run_command("boards") == refused("boards:2: `sensor` isn't an overlay in these files")
    expect run_command("overlays") == refused("these files describe no board")
    expect run_on("board a\nnode a") == refused("in:2: a path has to begin with `/`")
    expect run_command("--jobs 0 boards overlays").exit_code == 2
    expect run_command("").exit_code == 2
    expect run_command("--help").stdout.contains("usage")
  })
}

test "a keyword with `=` after it isn't taken for a property" with scenarios {
  text = """
    board sparrow
      allow radio display
      node /i2c
    overlay radio
    overlay display
      patch /i2c
        status = okay
      excludes = radio
    """
  with_tool(() => {
    expect run_on(text) == refused("in:8: `excludes` is a keyword, so it can't name a property")
  })
}

test "`uses` can't name a property" with scenarios {
  with_tool(() => {
    expect run_on("board wren\n  allow fan\noverlay fan\n  add /fan\n    uses = gpio4\n")
      == refused("in:5: `uses` is a keyword, so it can't name a property")
  })
}

test "`unset` can't follow `node`, name a property twice or be a property" with scenarios {
  with_tool(() => {
    expect run_on("board sparrow\n  node /spi\n    mode = 0\n    unset dma\n")
      == refused("in:4: `unset` has to follow `add` or `patch`")
    expect run_on(
      "board sparrow\n  allow display\n  node /spi\noverlay display\n  patch /spi\n    unset dma\n    dma = 3\n"
    ) == refused("in:7: `dma` is both set and unset")
    expect run_on("board sparrow\n  node /spi\n    unset = 1\n")
      == refused("in:3: `unset` is a keyword, so it can't name a property")
  })
}

test "a list with commas doesn't pass for a list of other names" with scenarios {
  pins = """
    board finch
      allow gps led
    overlay gps
      add /gps
        uses gpio14, gpio15
    overlay led
      add /led
        uses gpio14
    """
  properties = """
    board finch
      allow display audio
      node /spi
    overlay display
      patch /spi
        unset dma, irq
    overlay audio
      patch /spi
        dma = 3
    """
  with_tool(() => {
    expect run_on(pins) == refused("in:5: `gpio14,` has a comma: names are separated by spaces")
    expect run_on(properties)
      == refused("in:6: `dma,` begins or ends with a comma: names are separated by spaces")
  })
}

test "a comma is fine inside a property's name, in a value and in a node's name" with scenarios {
  lines = [
    "board finch",
    "  allow display audio",
    "  node /spi",
    "    ti,dma = 1, 2",
    "  node /spi/flash@0,1",
    "\u{c}",
    "overlay display",
    "  patch /spi",
    "    unset ti,dma irq // not dma, yet",
    "overlay audio",
    "  patch /spi",
    "    dma = 3",
    "    ti,dma = 3,",
    "",
  ]
  with_tool(() => expect_conflicts(lines.join("\r\n"), """
    finch: clean
    finch + display: clean
    finch + display + audio: conflict at /spi:ti,dma: display unset it, but audio sets 3,
    finch + audio: clean

    """))
}

test "a `status` that's nearly `disabled` doesn't leave the node on" with scenarios {
  value = each(`"disabled";`, "disabled\u{a0}", "disabled\u{200b}")
  complaint =
    "`status` has to be exactly okay, ok, reserved, fail or disabled, bare or in double quotes"
  overlays = "overlay x\n  add /i2c/t@76\noverlay y\n  patch /i2c\n    status = {value}\n"
  with_tool(() => {
    expect run_on("board finch\n  allow x y\n  node /i2c\n{overlays}")
      == refused("in:8: {complaint}")
    expect run_on("board finch\n  node /uart\n    status = {value}\n    uses gpio14\n")
      == refused("in:3: {complaint}")
  })
}

test "a node that's reserved or has failed still holds its pins" with scenarios {
  text = """
    board finch
      allow gps modem off
      node /secure
        status = "reserved"
        uses gpio14
      node /broken
        status = fail // still wired
        uses gpio4
      node /uart
        status = "disabled"
        old-status = Disabled;
        uses gpio14
      max-overlays 1
    overlay gps
      patch /uart
        status = ok
    overlay modem
      add /modem
        status = "okay"
        uses gpio4
    overlay off
      patch /secure
        status = disabled
      patch /uart
        unset status
    """
  with_tool(() => expect_conflicts(text, """
    finch: clean
    finch + gps: conflict at /uart: the board took gpio14 for /secure, but gps needs it
    finch + modem: conflict at /modem: the board took gpio4 for /broken, but modem needs it
    finch + off: clean

    """))
}

test "a bare board in which two nodes hold one pin is refused" with scenarios {
  text = """
    board wren
      node /led
        uses gpio4
      node /buzzer
        uses gpio4
        status = disabled
      node /fan
        speed = 3
        uses gpio4
    """
  with_tool(() => {
    expect run_on(text) == refused("in:7: /led and /fan both hold gpio4")
  })
}

test "a bare board is refused at the first `node` that clashes, for its first resource"
    with scenarios {
  (nodes, message) = each(
    ("node /z@1\nuses a\nnode /y@1\nuses a\nnode /x@1", "5: /z@1 and /y@1 both hold address 1"),
    ("node /a\nuses irq9 irq10\nnode /b\nuses irq9 irq10", "5: /a and /b both hold irq10"),
    ("node /a\nuses p\nnode /\nuses p", "5: /a and / both hold p"),
  )
  with_tool(() => {
    write_file("more", "overlay spare\nboard x\n{nodes}")
    expect run_command("boards more overlays") == refused("more:{message}")
  })
}

test "a bare board may repeat a resource on one node, on two buses, or on a node that's off"
    with scenarios {
  nodes = each(
    "node /a\nuses p p\nuses p",
    "node /a\nnode /a/x@1\nnode /y@1\nuses 1",
    "node /a\nstatus = \"disabled\"\nnode /a/x@1\nuses p\nstatus = okay\nnode /a/y@1\nnode /b\nuses p",
    "node /x@1\nnode /y@1\nnode /\nstatus = disabled",
  )
  with_tool(() => {
    expect run_on("board x\n{nodes}\nboard y\n{nodes}").stdout == "x: clean\ny: clean\n"
  })
}

test "a file can't carry on the previous file's board" with scenarios {
  with_tool(() => {
    write_file("more", "node /extra")
    expect run_command("boards more") == refused("more:1: expected `board` or `overlay` first")
  })
}

test "a file whose lines end in CR isn't taken for one long comment" with scenarios {
  with_tool(() => {
    write_file("more", "// The new board.\rboard finch\rallow radio\r")
    expect run_command("boards overlays more")
      == refused("more:1: the comment has a line break in it: end lines with LF or CR LF")
  })
}

test "a lone CR or a form feed doesn't hide the next line" with scenarios {
  ending = each("\r", "\u{c}")
  complaint = "the line has a line break in it: end lines with LF or CR LF"
  start = "board finch\nallow x y\nnode /s\noverlay x\npatch /s\nuses g1{ending}"
  with_tool(() => {
    expect run_on("{start}{each("unset dma", "excludes y")}\noverlay y\npatch /s\ndma = 3\n")
      == refused("in:6: {complaint}")
    expect run_on("board finch\r\nallow x{ending}y\r\noverlay x\r\noverlay y\r\n")
      == refused("in:2: {complaint}")
  })
}

test "boards come in the order of the files, which share one set of names" with scenarios {
  with_tool(() => {
    write_file("one", "board z\nboard a")
    write_file("two", "board m")
    write_file("three", "\noverlay a")
    expect run_command("one two").stdout == "z: clean\na: clean\nm: clean\n"
    expect run_command("two one").stdout == "m: clean\nz: clean\na: clean\n"
    expect run_command("one two three") == refused("three:2: `a` is already described at one:2")
  })
}

test "names are looked up only once every line is read, and each name is unique" with scenarios {
  start = "board x\nallow ghost\nallow spook"
  with_tool(() => {
    expect run_on("{start}\nboard x\nnode a\nnode b")
      == refused("in:5: a path has to begin with `/`")
    expect run_on("{start}\nboard x\nboard x") == refused("in:4: `x` is already described at in:1")
    expect run_on("board y\nnode /a@1\nnode /b@1\n{start}")
      == refused("in:5: `ghost` isn't an overlay in these files")
    expect run_on(start) == refused("in:2: `ghost` isn't an overlay in these files")
  })
}

test "lost output isn't taken for a verdict" with scenarios {
  with_tool(() => {
    process = start_command("boards overlays")
    process.close_output()
    expect process.wait_for_exit(1m) == 3
  })
}

test "the verdicts and the warnings are the plain model's" (world: World) with scenarios {
  expected = world.report()
  checked = expected.count("\n").with_noun("combination", "combinations")
  conflicts = expected.count("conflict").with_noun("conflict", "conflicts")
  with_tool(() => {
    result = run_on(world.description())
    expect result.stdout == expected
    expect result.stderr == warned(world.warnings(), "{checked}, {conflicts}")
    expect result.exit_code == if expected.contains("conflict") { 1 } else { 0 }
  })
}

test "a bare board is refused just when the plain model's is" (board: model.Board) with scenarios {
  (text, complaint) = board.with_every_wiring()
  with_tool(() => {
    result = run_on(text)
    if complaint is some(words) {
      expect result == refused("in:{words}")
    } else {
      expect result.stdout == "b: clean\n"
    }
  })
}

// All that Unicode counts as the end of a line.
table LineEnding      | text: Str {
  lf                  | "\n"
  cr_lf               | "\r\n"
  cr                  | "\r"
  vertical_tab        | "\u{b}"
  form_feed           | "\u{c}"
  next_line           | "\u{85}"
  line_separator      | "\u{2028}"
  paragraph_separator | "\u{2029}"
}

const comments: List<Text> = ["//", "// a = \"b", "//\tboard é // c", "// \u{200f}\u{5d0}"]

test "a comment never hides the next line" (world: World, place: u8, ending: LineEnding)
    with scenarios {
  lines = world.description().lines().map(line => "{line}")
  changed = place % lines.size
  var text = ""
  for at, line in lines {
    text.add("{line} {comments[at % comments.size]}")
    text.add(if at == changed { ending.text } else { "\n" })
  }

  with_tool(() => {
    result = run_on("{text}board last")
    if ending is :lf | :cr_lf {
      expect result.stdout == "{world.report()}last: clean\n"
    } else {
      complaint = "the comment has a line break in it: end lines with LF or CR LF"
      expect result == refused("in:{changed + 1}: {complaint}")
    }
  })
}

// A line of each kind, in an order that's valid.
const every_statement: List<Text> = [
  "board b", "allow x y z", "max-overlays 2", "node /a", "label = \"a b\" c", "uses p q",
  "overlay x", "overlay y", "overlay z", "needs x", "excludes y", "add /a/b", "unset dma irq",
  "patch /a", "mode = 1 // why", "// why not", "delete /a/b",
]

test "no line is read from both sides of a line break, wherever that is" with scenarios {
  changed = each(0..every_statement.size)
  line = every_statement[changed]
  above = every_statement[..changed].map(earlier => "{earlier}\n").join("")
  with_tool(() => {
    for ending in LineEnding.all.filter(ending => ending is not :lf | :cr_lf) {
      var split = every_statement.map(next => "{line}{ending.text}{next}")
      split.push("\r{line} {ending.text}\t{ending.text} x\r")
      for at in 1..line.size { split.push("{line[..at]}{ending.text}{line[at..]}") }
      for text in split {
        result = run_on("{above}{text}\n")
        expect result.exit_code == 2 and result.stdout == ""
        expect result.stderr.starts_with("overlay-check: in:{changed + 1}: ")
      }
    }
  })
}

test "a CR or a form feed with only white space on one side changes nothing" with scenarios {
  blank = each("\r", "\u{c}", " \r\t\u{c}\r ")
  with_tool(() => {
    plain = run_on(every_statement.join("\n"))
    expect plain.exit_code == 0
    expect run_on(every_statement.map(line => "{blank}{line}{blank}\n{blank}\n").join("")) == plain
  })
}
