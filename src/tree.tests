fn status(value: Str) -> Frozen<Properties> {
  Frozen.of(Map.of_pairs([("status", Setting { value })]))
}

fn sample() -> Node {
  var root = Node.empty()
  root.put(["soc"], status("soc"))
  root.put(["soc", "i2c"], status("i2c"))
  root.put(["soc", "i2c", "sensor"], status("sensor"))
  root.put(["soc", "i2c1"], status("i2c1"))
  root
}

test "new properties leave a node's children in place" {
  var root = sample()
  root.put(["soc", "i2c"], status("off"))
  expect root.properties_at(["soc", "i2c"]) == status("off")
  expect root.properties_at(["soc", "i2c", "sensor"]) == status("sensor")
}

test "removing a node takes what's beneath it, but not a sibling whose name starts the same" {
  var root = sample()
  removed = root.remove(["soc", "i2c"])
  expect removed is some(node) and node.properties_at(["sensor"]) == status("sensor")
  expect not root.has(["soc", "i2c"]) and not root.has(["soc", "i2c", "sensor"])
  expect root.properties_at(["soc"]) == status("soc")
  expect root.properties_at(["soc", "i2c1"]) == status("i2c1")
}

test "removing a missing node changes nothing" {
  var root = sample()
  expect root.remove(["soc", "spi"]) is none
  expect root.remove(["leds", "red"]) is none
  expect root == sample()
}

test "editing a copy leaves the original alone" {
  original = sample()
  var edited = copy original
  edited.put(["soc", "i2c", "sensor"], status("off"))
  _ = edited.remove(["soc", "i2c1"])
  expect edited != original and original == sample()
}

expect path_text([]) == "/"
expect path_text(["soc", "i2c"]) == "/soc/i2c"
