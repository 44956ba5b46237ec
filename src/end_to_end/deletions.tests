// Conflicts over deleting another overlay's value.
import server/scenarios
import ../main { expect_conflicts, run_on, with_tool }

test "deleting another overlay's value is a conflict" with scenarios {
  text = """
    board sparrow
      allow radio display
      node /spi
      node /spi/flash
        size = 16M
    overlay radio
      add /spi/radio
        band = 868MHz
    overlay display
      delete /spi
    """
  stdout = """
    sparrow: clean
    sparrow + radio: clean
    sparrow + radio + display: conflict at /spi/radio:band: radio set 868MHz, but display deletes /spi
    sparrow + display: clean

    """
  with_tool(() => expect_conflicts(text, stdout))
}

test "a shared value may go only if each overlay that set it is needed" with scenarios {
  text = """
    board b
      allow sensor logger rework
      node /i2c
        clock = 100000
    overlay sensor
      patch /i2c
        clock = 100000
    overlay logger
      patch /i2c
        clock = 100000
    overlay rework
      needs sensor
      delete /i2c
      add /i2c
        clock = 400000
    """
  stdout = """
    b: clean
    b + sensor: clean
    b + sensor + logger: clean
    b + sensor + logger + rework: conflict at /i2c:clock: logger set 100000, but rework deletes /i2c
    b + sensor + rework: clean
    b + logger: clean

    """
  with_tool(() => expect_conflicts(text, stdout))
}

test "a deletion reports its first value, by the parts of the path and then by name"
    with scenarios {
  text = """
    board b
      allow hat cape strip
      node /bus
    overlay hat
      add /bus/a-b
        irq = 4
      add /bus/a
      add /bus/a/z
        reg = 2
        mode = fast
    overlay cape
      add /bus/a
      add /bus/a/z
        mode = fast
    overlay strip
      delete /bus
      patch /bus
    """
  stdout = """
    b: clean
    b + hat: clean
    b + hat + cape: clean
    b + hat + cape + strip: conflict at /bus/a/z:mode: hat and cape set fast, but strip deletes /bus
    b + hat + strip: conflict at /bus/a/z:mode: hat set fast, but strip deletes /bus
    b + cape: clean
    b + cape + strip: conflict at /bus/a/z:mode: cape set fast, but strip deletes /bus
    b + strip: conflict at /bus: strip deleted /bus, but strip needs it

    """
  with_tool(() => expect_conflicts(text, stdout))
}

test "what a needed overlay needs in turn doesn't count, and nor does a value that's gone"
    with scenarios {
  text = """
    board b
      allow radio trim bare
      node /spi
      node /spi2
    overlay radio
      add /spi/radio
        band = 868MHz
      patch /spi2
        status = okay
    overlay trim
      needs radio
      delete /spi/radio
      add /spi/spare
    overlay bare
      needs trim
      patch /spi
        status = disabled
      delete /spi
      delete /spi2
    """
  stdout = """
    b: clean
    b + radio: clean
    b + radio + trim: clean
    b + radio + trim + bare: conflict at /spi2:status: radio set okay, but bare deletes /spi2

    """
  with_tool(() => expect_conflicts(text, stdout))
}

test "the first deleted value may be any overlay's, whichever came first" with scenarios {
  (early, late) = each(("/bus/b\nx = 1", "/bus/a\ny = 2"), ("/bus/a\ny = 2", "/bus/b\nx = 1"))
  overlays = "overlay a\nadd {early}\noverlay b\nadd {late}\noverlay c\ndelete /bus"
  setter = if early.starts_with("/bus/a") { "a" } else { "b" }
  with_tool(() => {
    expect run_on("board x\nallow a b c\nnode /bus\n{overlays}").stdout
      .lines()
      .has("x + a + b + c: conflict at /bus/a:y: {setter} set 2, but c deletes /bus")
  })
}
