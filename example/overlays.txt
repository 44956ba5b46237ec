overlay sensor
  patch /i2c
    status = okay
    clock = 100000
  add /i2c/thermometer
    address = 0x76

overlay display
  patch /i2c
    status = okay
    clock = 400000
  delete /spi  // The display takes its pins.

overlay radio
  add /spi/radio
    band = 868MHz
