// Conflicts over a property that overlays set or unset.
import server/scenarios
import ../main { expect_conflicts, run_on, with_tool }

test "a conflict names each overlay that set the value, once and in order" with scenarios {
  text = """
    board x
      allow c a b d
    overlay a
      patch /
        mode = 1
      add /
        mode = 1
    overlay b
      patch /
        mode = 1
    overlay c
      patch /
        mode = 1
    overlay d
      patch /
        mode = 2
    """
  with_tool(() => {
    expect run_on(text).stdout
      .lines()
      .has("x + c + a + b + d: conflict at /:mode: c and a and b set 1, but d sets 2")
  })
}

test "a value conflicts with each overlay that unset the property, once and in order"
    with scenarios {
  text = """
    board sparrow
      allow display camera audio
      node /spi
        dma = 1
    overlay display
      patch /spi
        unset dma
    overlay camera
      add /spi
        unset dma
      patch /spi
        unset dma
    overlay audio
      patch /spi
        dma = 3
    """
  stdout = """
    sparrow: clean
    sparrow + display: clean
    sparrow + display + camera: clean
    sparrow + display + camera + audio: conflict at /spi:dma: display and camera unset it, but audio sets 3
    sparrow + display + audio: conflict at /spi:dma: display unset it, but audio sets 3
    sparrow + camera: clean
    sparrow + camera + audio: conflict at /spi:dma: camera unset it, but audio sets 3
    sparrow + audio: clean

    """
  with_tool(() => expect_conflicts(text, stdout))
}

test "unsetting what isn't there still counts, and may name a missing node's conflict"
    with scenarios {
  text = """
    board sparrow
      allow display audio
      node /spi
    board wren
      allow display
    overlay display
      patch /spi
        unset dma irq // neither is there
        mode = 0
    overlay audio
      patch /spi
        irq = 7
        dma = 3
    """
  stdout = """
    sparrow: clean
    sparrow + display: clean
    sparrow + display + audio: conflict at /spi:irq: display unset it, but audio sets 7
    sparrow + audio: clean
    wren: clean
    wren + display: conflict at /spi:dma: the board has no /spi, but display needs it

    """
  with_tool(() => expect_conflicts(text, stdout))
}

test "deleting a node forgets what was unset beneath it" with scenarios {
  text = """
    board sparrow
      allow display rewire audio
      node /soc
      node /soc/spi
        dma = 1
    overlay display
      patch /soc/spi
        unset dma
    overlay rewire
      delete /soc
      add /soc
      add /soc/spi
    overlay audio
      patch /soc/spi
        dma = 3
    """
  stdout = """
    sparrow: clean
    sparrow + display: clean
    sparrow + display + rewire: clean
    sparrow + display + rewire + audio: clean
    sparrow + display + audio: conflict at /soc/spi:dma: display unset it, but audio sets 3
    sparrow + rewire: clean
    sparrow + rewire + audio: clean
    sparrow + audio: clean

    """
  with_tool(() => expect_conflicts(text, stdout))
}

test "unsetting leaves all else alone, and binds the overlay itself" with scenarios {
  text = """
    board sparrow
      allow display storage
      node /spi
        dma = 1
        mode = 0
      node /spi/dma
        dma = 2
    board wren
      allow torn
      node /spi
    overlay display
      patch /spi
        unset dma
    overlay storage
      patch /spi
        mode = 3
      patch /spi/dma
        dma = 4
      add /spi/eeprom@
      add /spi/flash@
    overlay torn
      patch /spi
        unset dma
      patch /spi
        dma = 5
    """
  stdout = """
    sparrow: clean
    sparrow + display: clean
    sparrow + display + storage: clean
    sparrow + storage: clean
    wren: clean
    wren + torn: conflict at /spi:dma: torn unset it, but torn sets 5

    """
  with_tool(() => expect_conflicts(text, stdout))
}

test "a value that an overlay set can't be unset, even with `needs` or by that overlay"
    with scenarios {
  text = """
    board sparrow
      allow audio display rework torn
      max-overlays 2
      node /spi
        dma = 1
    overlay audio
      patch /spi
        dma = 1
    overlay display
      patch /spi
        unset dma
    overlay rework
      needs audio
      patch /spi
        unset dma
    overlay torn
      excludes audio display
      patch /spi
        dma = 5
      patch /spi
        unset dma
    """
  stdout = """
    sparrow: clean
    sparrow + audio: clean
    sparrow + audio + display: conflict at /spi:dma: audio set 1, but display unsets it
    sparrow + audio + rework: conflict at /spi:dma: audio set 1, but rework unsets it
    sparrow + display: clean
    sparrow + torn: conflict at /spi:dma: torn set 5, but torn unsets it

    """
  with_tool(() => expect_conflicts(text, stdout))
}
