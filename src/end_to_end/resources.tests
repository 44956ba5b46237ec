// Pins and addresses: who holds them, and who may take or free them.
import server/scenarios { CommandResult, run_command, write_file }
import ../main { expect_conflicts, refused, run_on, warned, with_tool }
import ../model

test "two devices on one bus can't have one address, as text" with scenarios {
  text = """
    board sparrow
      allow sensor weather probe
      node /i2c
      node /i2c2
    overlay sensor
      add /i2c/thermometer@76
    overlay weather
      add /i2c/barometer@76
    overlay probe
      add /i2c2/probe@76
      add /i2c/probe@0x76
    """
  stdout = """
    sparrow: clean
    sparrow + sensor: clean
    sparrow + sensor + weather: conflict at /i2c/barometer@76: sensor took address 76 for /i2c/thermometer@76, but weather needs it
    sparrow + sensor + weather + probe: conflict at /i2c/barometer@76: sensor took address 76 for /i2c/thermometer@76, but weather needs it
    sparrow + sensor + probe: clean
    sparrow + weather: clean
    sparrow + weather + probe: clean
    sparrow + probe: clean

    """
  with_tool(() => {
    expect run_on(text)
      == CommandResult { exit_code: 1, stdout, stderr: warned([], "8 combinations, 2 conflicts") }
  })
}

test "a disabled node holds nothing, and one overlay may move a pin with its lines in either order"
    with scenarios {
  text = """
    board sparrow
      allow no-bt gps swap
      node /bluetooth
        uses gpio14 gpio15
      node /uart
        uses gpio15 gpio14
        status = "disabled"
    overlay no-bt
      patch /bluetooth
        status = disabled
    overlay gps
      patch /uart
        status = okay
    overlay swap
      patch /uart
        status = okay
      patch /bluetooth
        status = disabled
    """
  stdout = """
    sparrow: clean
    sparrow + no-bt: clean
    sparrow + no-bt + gps: clean
    sparrow + no-bt + gps + swap: clean
    sparrow + no-bt + swap: clean
    sparrow + gps: conflict at /uart: the board took gpio14 for /bluetooth, but gps needs it
    sparrow + gps + swap: conflict at /uart: the board took gpio14 for /bluetooth, but gps needs it
    sparrow + swap: clean

    """
  with_tool(() => expect_conflicts(text, stdout))
}

test "switching a bus on takes what's beneath it, and may conflict with itself" with scenarios {
  text = """
    board b
      allow left right power
      node /spi
        status = disabled
    overlay left
      add /spi/radio@0
        status = okay
    overlay right
      add /spi/flash@0
    overlay power
      patch /spi
        status = okay
    """
  stdout = """
    b: clean
    b + left: clean
    b + left + right: clean
    b + left + right + power: conflict at /spi/radio@0: power took address 0 for /spi/flash@0, but power needs it
    b + left + power: clean
    b + right: clean
    b + right + power: clean
    b + power: clean

    """
  with_tool(() => expect_conflicts(text, stdout))
}

test "an overlay may free only what the board took, or an overlay that it needs" with scenarios {
  text = """
    board sparrow
      allow radio display rework
      node /spi
    overlay radio
      add /spi/radio
        uses gpio25
    overlay display
      patch /spi
        status = disabled
    overlay rework
      needs radio
      excludes display
      add /spi/lora
        uses gpio25
      delete /spi/radio
      add /spi/radio
    """
  stdout = """
    sparrow: clean
    sparrow + radio: clean
    sparrow + radio + display: conflict at /spi/radio: radio took gpio25, but display frees it
    sparrow + radio + rework: clean
    sparrow + display: clean

    """
  with_tool(() => expect_conflicts(text, stdout))
}

test "what's held before and after keeps its taker, and names go in ASCII order" with scenarios {
  text = """
    board b
      allow hat redo cape
      node /bus
    overlay hat
      add /bus/adc@48
        uses irq9 irq10
    overlay redo
      delete /bus/adc@48
      add /bus/adc@48
        uses irq10
        uses irq9 irq9
    overlay cape
      add /bus/dac@49
        uses irq9 irq10
    """
  stdout = """
    b: clean
    b + hat: clean
    b + hat + redo: clean
    b + hat + redo + cape: conflict at /bus/dac@49: hat took irq10 for /bus/adc@48, but cape needs it
    b + hat + cape: conflict at /bus/dac@49: hat took irq10 for /bus/adc@48, but cape needs it
    b + redo: clean
    b + redo + cape: conflict at /bus/dac@49: redo took irq10 for /bus/adc@48, but cape needs it
    b + cape: clean

    """
  with_tool(() => expect_conflicts(text, stdout))
}

test "a line's conflict comes first, then what's freed, and then what's taken" with scenarios {
  text = """
    board b
      allow hat swap late
      max-overlays 2
      node /a
        uses dma0
      node /bus
    overlay hat
      add /bus/adc@48
        uses A0
    overlay swap
      add /a/x
        uses dma0
      delete /bus
    overlay late
      patch /bus/adc@48
        uses dma0
        mode = fast
      patch /missing
        uses dma1
    """
  stdout = """
    b: clean
    b + hat: clean
    b + hat + swap: conflict at /bus/adc@48: hat took address 48, but swap frees it
    b + hat + late: conflict at /missing: the board has no /missing, but late needs it
    b + swap: conflict at /a/x: the board took dma0 for /a, but swap needs it
    b + swap + late: conflict at /a/x: the board took dma0 for /a, but swap needs it
    b + late: conflict at /bus/adc@48:mode: the board has no /bus/adc@48, but late needs it

    """
  with_tool(() => expect_conflicts(text, stdout))
}

test "unsetting `status` takes a node's pins, unless one above it is off" with scenarios {
  text = """
    board finch
      allow no-bt gps modem
      node /bluetooth
        uses gpio14
      node /uart
        status = disabled
        uses gpio14
      node /usb
        status = disabled
      node /usb/modem
        status = disabled
        uses gpio14
    overlay no-bt
      patch /bluetooth
        status = disabled
    overlay gps
      patch /uart
        unset status
    overlay modem
      patch /usb/modem
        unset status
    """
  stdout = """
    finch: clean
    finch + no-bt: clean
    finch + no-bt + gps: clean
    finch + no-bt + gps + modem: clean
    finch + no-bt + modem: clean
    finch + gps: conflict at /uart: the board took gpio14 for /bluetooth, but gps needs it
    finch + gps + modem: conflict at /uart: the board took gpio14 for /bluetooth, but gps needs it
    finch + modem: clean

    """
  with_tool(() => expect_conflicts(text, stdout))
}

test "a node that's reserved or has failed still holds its pins" with scenarios {
  text = """
    board finch
      allow gps modem off
      node /secure
        status = "reserved"
        uses gpio14
      node /broken
        status = fail // still wired
        uses gpio4
      node /uart
        status = "disabled"
        old-status = Disabled;
        uses gpio14
      max-overlays 1
    overlay gps
      patch /uart
        status = ok
    overlay modem
      add /modem
        status = "okay"
        uses gpio4
    overlay off
      patch /secure
        status = disabled
      patch /uart
        unset status
    """
  with_tool(() => expect_conflicts(text, """
    finch: clean
    finch + gps: conflict at /uart: the board took gpio14 for /secure, but gps needs it
    finch + modem: conflict at /modem: the board took gpio4 for /broken, but modem needs it
    finch + off: clean

    """))
}

test "a bare board in which two nodes hold one pin is refused" with scenarios {
  text = """
    board wren
      node /led
        uses gpio4
      node /buzzer
        uses gpio4
        status = disabled
      node /fan
        speed = 3
        uses gpio4
    """
  with_tool(() => {
    expect run_on(text) == refused("in:7: /led and /fan both hold gpio4")
  })
}

test "a bare board is refused at the first `node` that clashes, for its first resource"
    with scenarios {
  (nodes, message) = each(
    ("node /z@1\nuses a\nnode /y@1\nuses a\nnode /x@1", "5: /z@1 and /y@1 both hold address 1"),
    ("node /a\nuses irq9 irq10\nnode /b\nuses irq9 irq10", "5: /a and /b both hold irq10"),
    ("node /a\nuses p\nnode /\nuses p", "5: /a and / both hold p"),
  )
  with_tool(() => {
    write_file("more", "overlay spare\nboard x\n{nodes}")
    expect run_command("boards more overlays") == refused("more:{message}")
  })
}

test "a bare board may repeat a resource on one node, on two buses, or on a node that's off"
    with scenarios {
  nodes = each(
    "node /a\nuses p p\nuses p",
    "node /a\nnode /a/x@1\nnode /y@1\nuses 1",
    "node /a\nstatus = \"disabled\"\nnode /a/x@1\nuses p\nstatus = okay\nnode /a/y@1\nnode /b\nuses p",
    "node /x@1\nnode /y@1\nnode /\nstatus = disabled",
  )
  with_tool(() => {
    expect run_on("board x\n{nodes}\nboard y\n{nodes}").stdout == "x: clean\ny: clean\n"
  })
}

test "a bare board is refused just when the plain model's is" (board: model.Board) with scenarios {
  (text, complaint) = board.with_every_wiring()
  with_tool(() => {
    result = run_on(text)
    if complaint is some(words) {
      expect result == refused("in:{words}")
    } else {
      expect result.stdout == "b: clean\n"
    }
  })
}

test "switching the root off frees all that's held" with scenarios {
  text = """
    board b
      allow led halt
      node /
        uses gpio0
    overlay led
      add /led
        uses gpio1
    overlay halt
      patch /
        status = disabled
      add /fan
        uses gpio0
    """
  stdout = """
    b: clean
    b + led: clean
    b + led + halt: conflict at /led: led took gpio1, but halt frees it
    b + halt: clean

    """
  with_tool(() => expect_conflicts(text, stdout))
}
