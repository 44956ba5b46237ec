import ./samples { split }

fn address_of(path: Str) -> Text? { used_by(split(path), []).first()?.resource.label() }

test address_of {
  "i2c/adc@48"   => "address 48"
  "i2c/adc@0x48" => "address 0x48"
  "adc@1@2"      => "address 1@2"
  "@7"           => "address 7"
  "adc@"         => none
  "i2c@1/adc"    => none
}

expect used_by([], []).is_empty()

fn sample() -> HoldingIndex {
  HoldingIndex.new(
    used_by(split("bus/a-b@1"), ["irq9", "1", "irq10", "irq9"])
      + used_by(split("bus2/c@1"), ["irq9"])
      + used_by(split("bus/a/z@1"), [])
      + used_by(split("bus/a"), ["A0"])
      + used_by(split("bus/d@1"), [])
      + used_by(split("bus/a"), ["A0"])
  )
}

fn Holding.words(self) -> Text { "{@path.join("/")} {@resource.label()}" }

test "holdings come once each, by the parts of the path, then the address, then the names" {
  index = sample()
  expect index.holdings.map(holding => holding.words()) == [
    "bus/a A0",
    "bus/a/z@1 address 1",
    "bus/a-b@1 address 1",
    "bus/a-b@1 1",
    "bus/a-b@1 irq10",
    "bus/a-b@1 irq9",
    "bus/d@1 address 1",
    "bus2/c@1 address 1",
    "bus2/c@1 irq9",
  ]

  for number, holding in index.holdings { expect index.number_of(holding) == number }
}

test "a node's span has those beneath it, but not a sibling whose name starts the same" {
  expect sample().within([]) == Span { start: 0, end: 9 }
  expect sample().within(["bus"]) == Span { start: 0, end: 7 }
  expect sample().within(["bus", "a"]) == Span { start: 0, end: 2 }
  expect sample().within(["bus", "b"]) == Span { start: 6, end: 6 }
}

test "a name is shared across the tree, and an address only among siblings" {
  expect sample().sharing(5) == [5, 8]
  expect sample().sharing(2) == [2, 6]
  for alone in [1, 3, 7] { expect sample().sharing(alone) == [alone] }
}
