import ./descriptions

// Returns what's held after these lines of an overlay, starting from nothing. A | starts another.
fn held_after(lines: Str) -> Text {
  overlays = lines.split('|').map(changes_in)
  index = HoldingIndex.new(overlays.flatten().flat_map(change => match change {
    :add(path, _, uses) | :patch(path, _, uses) => resources.used_by(path, uses)
    :delete(_) => []
  }))

  var usage = Usage.new()
  for changes in overlays {
    for next in edits_for(index, changes) { usage.apply(next) }
  }

  usage.held().list().map(number => index.holdings[number].resource.label()).join(", ")
}

fn changes_in(lines: Str) -> List<Change> {
  [:overlay(overlay)] = descriptions.read("in", "overlay o\n{lines.replace("; ", "\n")}")
    else panic("expected one overlay")
  overlay.changes
}

test "`uses` lines add up, beside the address" {
  expect held_after("add /a@1; uses q; patch /a@1; uses p q") == "address 1, p, q"
}

test "only the two spellings of a `status` of disabled switch a node off" {
  expect held_after("add /a@1; uses p; status = {each("disabled", `"disabled"`)}") == ""
  word = each("okay", "ok", "reserved", "fail")
  other = each("status = {word}", "status = \"{word}\"", "state = disabled")
  expect held_after("add /a@1; uses p; {other}") == "address 1, p"
}

const bus = "add /a; uses p; add /a/b; uses q; add /a/c; uses r; status = disabled; add /ab; uses s"

test "a node is off if it, or any node above it, is disabled" {
  expect held_after(bus) == "p, q, s"
  expect held_after("{bus}; patch /a; status = disabled; patch /a/c; status = okay") == "s"
  expect held_after("{bus}; patch /; status = disabled") == ""
}

test "switching a bus on leaves its disabled devices off" {
  expect held_after("{bus}; patch /a; status = disabled; patch /a; status = okay") == "p, q, s"
}

test "unsetting `status` switches a node on, unless one above it is off" {
  expect held_after("{bus}; patch /a/c; unset status") == "p, q, r, s"
  expect held_after("{bus}; patch /a/c; unset state; patch /a; unset status") == "p, q, s"
  expect held_after("{bus}; patch /a; status = disabled; patch /a/c; unset status") == "s"
}

test "a node that's added again has none of its names, and isn't disabled" {
  expect held_after("{bus}; delete /a; add /a; add /a/b; add /a/c") == "s"
  expect held_after(
    "{bus}; delete {each("/a", "/a/c")}; add /a; uses p; add /a/b; uses q; add /a/c; uses r"
  ) == "p, q, r, s"
}

test "a node that's added again beneath a disabled one is still off" {
  expect held_after("{bus}; patch /a; status = disabled; delete /a/b; add /a/b; uses q") == "s"
}

test "many edits, merged into one, do what they would one by one" {
  lines = [
    "patch /a; status = disabled",
    "patch /a; status = okay",
    "patch /a/b; status = disabled",
    "patch /a/c; unset status",
    "patch /a/c; uses t",
    "delete /a/c",
    "delete /a",
    "add /a/c; uses r",
  ]

  // The second overlay starts from what the first left, and is merged only if it's padded.
  start = "{bus}; {lines[each(0..8)]}"
  end = "{lines[each(0..8)]}; {lines[each(0..8)]}"
  expect held_after("{start} | {"patch /ab; ".repeat(8)}{end}") == held_after("{start} | {end}")
}

test "removing a span, short or long, takes just its numbers" {
  start = each(0, 63, 64, 500)
  end = start + each(0, 1, 7, 8, 130)
  var numbers = BitSet.new().complement(600)
  remove_span(edit numbers, Span { start, end })
  for number in 0..700 {
    expect numbers.has(number) == (number < start or end <= number < 600)
  }
}
