board sparrow
  allow sensor display radio
  max-overlays 2
  node /i2c
    status = disabled
    clock = 100000
  node /spi
  node /spi/flash
    size = 16M

board wren  // This one has no SPI bus.
  allow radio
  node /i2c
