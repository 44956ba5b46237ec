const bus: NodePath = ["bus"]
const chip: NodePath = ["bus", "chip"]

// A board with /bus, whose clock is "slow", and /bus/chip.
fn board() -> Tree {
  var tree = Tree.new("board")
  tree.put(bus, Map.of_pairs([("clock", PropertyState { decision: :set("slow") })]))
  tree.put(chip, Map.of_pairs([("address", PropertyState { decision: :set("7") })]))
  tree
}

fn clock(value: Str) -> List<Property> { [Property { name: "clock", decision: :set(value) }] }

const no_clock: List<Property> = [Property { name: "clock", decision: :unset }]

// Applies each change as an overlay of its own. They're named o0, o1 and so on, and each one needs
// those in `needs`.
fn applying(changes: [Change], needs: List<Text> = []) -> Tree {
  var current = board(), setters = Setters.new()
  for index, change in changes {
    overlay = Overlay.new("o{index}", needs, [change])
    current = overlay.applied_to(Frozen.of(current), edit setters, 0, 1)
    setters.add(overlay.setter)
  }

  current
}

fn Tree.clock_at(self, path: [Text]) -> PropertyState? {
  properties = try @properties_at(path)
  properties.get("clock")
}

test "an overlay may replace the board's value, and another may agree with it" {
  expect applying([:patch(bus, clock("fast"), []), :add(bus, clock("fast"), [])]).clock_at(bus)
    == PropertyState { decision: :set("fast"), decided_by: ["o0", "o1"] }
}

test "a different value conflicts with every overlay that set the first, even to the board's" {
  first = each("fast", "slow")
  expect applying([
    :patch(bus, clock(first), []),
    :patch(bus, clock(first), []),
    :patch(bus, clock("off"), []),
  ]) fails Conflict {
    overlay: "o2",
    path: ["bus"],
    property: some("clock"),
    cause: :already_decided(PropertyState { decided_by: ["o0", "o1"], .. }, :set("off")),
  }
}

test "a deleted node comes back empty, without the board's properties or an overlay's" {
  result =
    applying([:patch(bus, clock("fast"), []), :delete(bus), :add(bus, [], [])], needs: ["o0"])
  expect result.properties_at(bus) is some(properties) and properties.is_empty()
  expect result.properties_at(chip) is none
}

test "a deletion conflicts with just the setters that it doesn't need, even of the board's value" {
  set = Change.patch(bus, clock(each("fast", "slow")), [])
  expect applying([set, set, set, :delete(bus)], needs: ["o1"]) fails Conflict {
    overlay: "o3",
    path: ["bus"],
    property: some("clock"),
    cause: :deletes_value(_, ["o0", "o2"], ["bus"]),
  }

  expect applying([set, set, :delete(bus)], needs: ["o1", "o0"]) succeeds
}

test "a deletion may take the board's values, and a node on which an overlay set nothing" {
  expect applying([:patch(chip, [], []), :add(["bus", "new"], [], []), :delete(bus)]) succeeds
  expect applying([:patch(bus, clock("fast"), []), :delete(chip)]) succeeds
}

test "deleting a missing node is no conflict" {
  expect applying([:delete(bus), :delete(bus), :delete(chip)]) succeeds
}

test "a missing node is blamed on the overlay that last removed it" {
  expect applying([
    :delete(bus),
    :add(bus, [], []),
    :delete(bus),
    :patch(chip, clock("fast"), []),
  ]) fails Conflict { property: some("clock"), cause: :missing_node(_, some("o0")), .. }
  expect applying([
    :delete(bus),
    :add(bus, [], []),
    :delete(bus),
    :add(chip, [], []),
  ]) fails Conflict { property: none, cause: :missing_node(["bus"], some("o2")), .. }
}

test "a node that was never there is blamed on no overlay" {
  expect applying([:delete(bus), :patch(["bus", "other"], [], [])]) fails Conflict {
    cause: :missing_node(["bus", "other"], none),
    ..,
  }
}

test "unsetting takes just that property, and counts even if it isn't there" {
  result = applying([:patch(bus, no_clock, []), :add(chip, no_clock, [])])
  expect result.clock_at(bus) == PropertyState { decision: :unset, decided_by: ["o0"] }
  expect result.clock_at(chip) == PropertyState { decision: :unset, decided_by: ["o1"] }
  expect result.properties_at(chip) is some(properties)
    and properties["address"].decision == :set("7")
}

test "a value conflicts with every overlay that unset the property, even if it's the board's" {
  unset = Change.patch(bus, no_clock, [])
  expect applying([unset, unset, :patch(bus, clock(each("fast", "slow")), [])]) fails Conflict {
    overlay: "o2",
    property: some("clock"),
    cause: :already_decided(PropertyState { decision: :unset, decided_by: ["o0", "o1"] }, :set(_)),
    ..,
  }
}

test "an overlay's value can't be unset, even by one that needs it" {
  set = Change.patch(bus, clock(each("fast", "slow")), [])
  expect applying([set, :patch(bus, no_clock, [])], needs: ["o0"]) fails Conflict {
    overlay: "o1",
    property: some("clock"),
    cause: :already_decided(PropertyState { decision: :set(_), decided_by: ["o0"] }, :unset),
    ..,
  }
}

test "a deletion forgets what was unset, and conflicts only with a value beside it" {
  result = applying([:patch(bus, no_clock, []), :delete(bus), :add(bus, clock("fast"), [])])
  expect result.clock_at(bus) == PropertyState { decision: :set("fast"), decided_by: ["o2"] }

  both = no_clock + [Property { name: "mode", decision: :set("3") }]
  expect applying([:patch(chip, both, []), :delete(bus)]) fails Conflict {
    property: some("mode"),
    cause: :deletes_value(_, _, _),
    ..,
  }
}
