fn status(value: Str) -> Properties {
  Map.of_pairs([("status", PropertyState { decision: :set(value) })])
}

fn board() -> Tree {
  var tree = Tree.new("board")
  tree.put(["soc"], status("soc"))
  tree.put(["soc", "i2c"], status("i2c"))
  tree.put(["soc", "i2c", "sensor"], status("sensor"))
  tree.put(["soc", "i2c1"], status("i2c1"))
  tree
}

fn layer_on(below: Frozen<Tree>) -> Tree { Tree.above(below, "overlay") }

// The same nodes, either in the top layer or below it.
fn sample() -> Tree {
  if each(true, false) { board() } else { layer_on(Frozen.of(board())) }
}

fn Tree.status_at(self, path: [Text]) -> Text? {
  if (try @properties_at(path))["status"].decision is :set(value) { value } else { none }
}

test "new properties leave a node's children in place" {
  var tree = sample()
  tree.put(["soc", "i2c"], status("off"))
  expect tree.status_at(["soc", "i2c"]) == "off"
  expect tree.status_at(["soc", "i2c", "sensor"]) == "sensor"
}

test "removing a node takes what's beneath it, but not a sibling whose name starts the same" {
  var tree = sample()
  tree.remove(["soc", "i2c"])
  expect tree.find(["soc", "i2c"]) == :deleted(tree.layer().author)
  expect tree.find(["soc", "i2c", "sensor"]) == :deleted(tree.layer().author)
  expect tree.status_at(["soc"]) == "soc" and tree.status_at(["soc", "i2c1"]) == "i2c1"
}

test "removing a missing node changes nothing" {
  var tree = sample()
  tree.remove(["soc", "spi"])
  tree.remove(["leds", "red"])
  expect tree.find(["soc", "spi"]) == :absent and tree.find(["leds"]) == :absent
  expect board().layer().nodes.keys().all(path => tree.find(path) == board().find(path))
}

test "editing a layer leaves the tree below it alone" {
  original = Frozen.of(board())
  var edited = layer_on(original)
  edited.put(["soc", "i2c", "sensor"], status("off"))
  edited.remove(["soc", "i2c1"])
  expect edited.status_at(["soc", "i2c", "sensor"]) == "off" and original.value == board()
}

expect path_text([]) == "/"
expect path_text(["soc", "i2c"]) == "/soc/i2c"
