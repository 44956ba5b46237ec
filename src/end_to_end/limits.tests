// What README.md says that the checker doesn't catch.
import server/scenarios { CommandResult }
import ../main { expect_conflicts, run_on, warned, with_tool }

fn expect_clean(text: Str, stdout: Str) {
  count = "{stdout.count("\n")} combinations, 0 conflicts"
  expect run_on(text) == CommandResult { stdout, stderr: warned([], count) }
}

test "`#` starts no comment" with scenarios {
  text = """
    board b
      allow led fan
    overlay led
      add /led
        uses g1 # LED
    overlay fan
      add /fan
        uses g2 # fan
    """
  stdout = """
    b: clean
    b + led: clean
    b + led + fan: conflict at /fan: led took # for /led, but fan needs it
    b + fan: clean

    """
  with_tool(() => expect_conflicts(text, stdout))
}

test "an address in capitals is another one, and a device on a bus that's off has none"
    with scenarios {
  text = """
    board on
      allow t u v
      node /i2c
    board off
      allow t v
      node /i2c
        status = disabled
    overlay t
      add /i2c/t@4a
    overlay u
      add /i2c/u@4A
    overlay v
      add /i2c/v@4a
        status = okay
    """
  stdout = """
    on: clean
    on + t: clean
    on + t + u: clean
    on + t + u + v: conflict at /i2c/v@4a: t took address 4a for /i2c/t@4a, but v needs it
    on + t + v: conflict at /i2c/v@4a: t took address 4a for /i2c/t@4a, but v needs it
    on + u: clean
    on + u + v: clean
    on + v: clean
    off: clean
    off + t: clean
    off + t + v: clean
    off + v: clean

    """
  with_tool(() => expect_conflicts(text, stdout))
}

test "if two overlays add one device, only the first takes its resources" with scenarios {
  text = """
    board b
      allow x y no-x no-y
      node /i2c
    overlay x
      add /i2c/rtc@68
        uses gpio4
    overlay y
      add /i2c/rtc@68
        uses gpio4
    overlay no-x
      needs x
      excludes no-y
      delete /i2c/rtc@68
    overlay no-y
      needs y
      delete /i2c/rtc@68
    """
  stdout = """
    b: clean
    b + x: clean
    b + x + y: clean
    b + x + y + no-x: clean
    b + x + y + no-y: conflict at /i2c/rtc@68: x took address 68, but no-y frees it
    b + x + no-x: clean
    b + y: clean
    b + y + no-y: clean

    """
  with_tool(() => expect_conflicts(text, stdout))
}

const both_clean = "b: clean\nb + x: clean\nb + x + y: clean\nb + y: clean\n"

test "a misspelled `unset` gets no warning, and nor does a device on a bus that's off"
    with scenarios {
  text = """
    board b
      allow x y
      node /spi
        status = disabled
        dma = 1
    overlay x
      patch /spi
        unset dam
    overlay y
      add /spi/radio@0
        status = okay
    """
  with_tool(() => expect_clean(text, both_clean))
}

test "a bus may be switched off above an overlay's `status`, if the board took the resources"
    with scenarios {
  text = """
    board b
      allow x y
      node /i2c
      node /i2c/rtc@68
        uses gpio4
    overlay x
      patch /i2c/rtc@68
        status = okay
    overlay y
      patch /i2c
        status = disabled
    """
  with_tool(() => expect_clean(text, both_clean))
}

test "any overlay may undo an `unset` by replacing the node" with scenarios {
  text = """
    board b
      allow x y
      node /spi
        dma = 1
    overlay x
      patch /spi
        unset dma
    overlay y
      delete /spi
      add /spi
        dma = 3
    """
  with_tool(() => expect_clean(text, both_clean))
}
