fn at(name: Str, line: Int) -> Mention { Mention { name, at: Location { file: "in", line } } }

test "statements go to the board or overlay above them" {
  text = """
    board sparrow
      allow sensor
      allow radio
      max-overlays 1
      node /soc
        status = fail

    overlay sensor
      needs radio
      excludes modem
      patch /soc
        // Comments don't end a block.
        status = ok
      add /soc/sensor
        status = ok
      delete /leds
    """
  ok: List<Property> = [Property { name: "status", decision: :set("ok") }]
  [:board(board), :overlay(overlay)] = read("in", text) else panic("expected one of each")
  expect board == BoardDescription {
    title: at("sparrow", 1),
    allowed: [at("sensor", 2), at("radio", 3)],
    max_overlays: 1,
    nodes: Map.of_pairs([
      (
        ["soc"],
        Node { line: 5, properties: [Property { name: "status", decision: :set("fail") }] },
      ),
    ]),
  }

  expect overlay == OverlayDescription {
    title: at("sensor", 8),
    needs: [at("radio", 9)],
    excludes: [at("modem", 10)],
    changes: [:patch(["soc"], ok, []), :add(["soc", "sensor"], ok, []), :delete(["leds"])],
  }
}

test "`uses` lines go anywhere among a block's properties, and add up" {
  block = "uses a b\nx = 1\nuses a\ny = 2\nuses c"
  text = "board one\nnode /n\n{block}\noverlay two\nadd /n\n{block}\npatch /n\n{block}"
  properties: List<Property> = [
    Property { name: "x", decision: :set("1") },
    Property { name: "y", decision: :set("2") },
  ]
  uses: List<Text> = ["a", "b", "a", "c"]
  [:board(board), :overlay(overlay)] = read("in", text) else panic("expected one of each")
  expect board.nodes.values() == [Node { line: 2, properties, uses }]
  expect overlay.changes == [:add(["n"], properties, uses), :patch(["n"], properties, uses)]
}

test "`uses` is refused outside a block" {
  start = each(
    "",
    "board a",
    "overlay a",
    "board a\nnode /a\nallow b",
    "board a\nnode /a\nboard b",
    "overlay a\nadd /a\nneeds b",
    "overlay a\nadd /a\ndelete /b",
  )
  expect mistake("{start}\nuses gpio4")
    == "{start.count("\n") + 2}: `uses` has to follow `node`, `add` or `patch`"
}

test "`unset` lines go anywhere among a change's properties, and keep their order" {
  block = "unset b a\nx = 1\nuses a\nunset c"
  properties: List<Property> = [
    Property { name: "b", decision: :unset },
    Property { name: "a", decision: :unset },
    Property { name: "x", decision: :set("1") },
    Property { name: "c", decision: :unset },
  ]
  [:overlay(overlay)] =
    read("in", "overlay o\nadd /n\n{block}\npatch /n\n{block}") else panic("expected one overlay")
  expect overlay.changes == [:add(["n"], properties, ["a"]), :patch(["n"], properties, ["a"])]
}

test "`unset` is refused outside an `add` or a `patch`" {
  start = each(
    "",
    "board a",
    "overlay a",
    "board a\nnode /a",
    "board a\nnode /a\ndma = 1",
    "overlay a\nadd /a\nboard b\nnode /a",
    "overlay a\nadd /a\noverlay b",
    "overlay a\nadd /a\nneeds b",
    "overlay a\nadd /a\ndelete /b",
  )
  expect mistake("{start}\nunset dma")
    == "{start.count("\n") + 2}: `unset` has to follow `add` or `patch`"
}

test "a file saved on Windows reads the same" {
  expect read("in", "\u{feff}board a\r\nnode /\r\nx = 1\r\n")
    == read("in", "board a\nnode /\nx = 1")
}

fn mistake(text: Str) -> Text? {
  _ = read("in", text) catch Mistake(found) { return "{found.at.line}: {found.message}" }
  none
}

test mistake {
  "\n\nboard"                               => "3: expected one word after `board`"
  "node /a"                                 => "1: expected `board` or `overlay` first"
  "board a\nx = 1"                          => "2: a property has to follow `node`, `add` or `patch`"
  "board a\nnode /a\nboard b\nx = 1"        => "4: a property has to follow `node`, `add` or `patch`"
  "overlay a\nadd /a\ndelete /b\nx = 1"     => "4: a property has to follow `node`, `add` or `patch`"
  "overlay a\nadd /a\nx = 1\nx = 1"         => "4: `x` is set twice"
  "overlay a\nadd /a\nx = 1\nuses b\nx = 1" => "5: `x` is set twice"
  "overlay a\nadd /a\nunset x y x"          => "3: `x` is unset twice"
  "overlay a\nadd /a\nunset x\nunset x"     => "4: `x` is unset twice"
  "overlay a\nadd /a\nx = 1\nunset y x"     => "4: `x` is both set and unset"
  "overlay a\nadd /a\nunset x\nx = 1"       => "4: `x` is both set and unset"
  "board a\nnode /a\nnode /a"               => "3: /a is declared twice"
  "board a\nnode /a/b"                      => "2: /a has to be declared first"
  "board a\nmax-overlays 1\nmax-overlays 2" => "3: `max-overlays` is given twice"
  "board a\npatch /a"                       => "2: a board takes `allow`, `max-overlays` and `node`"
  "overlay a\nnode /a"                      => "2: an overlay takes `needs`, `excludes`, `add`, `patch` and `delete`"
}

test "of two mistakes, the earlier line's is reported, and then the one about where it stands" {
  expect mistake("board a\nnode /a/b\nnonsense") == "2: /a has to be declared first"
  expect mistake("board a\nadd /a\nnonsense")
    == "2: a board takes `allow`, `max-overlays` and `node`"
  expect mistake("add /a\nx = 1\nx = 1") == "1: expected `board` or `overlay` first"
  expect mistake("board a\nnode /a\nx = 1\nunset x") == "4: `unset` has to follow `add` or `patch`"
  expect mistake("board a\nnode /a\n\n// why\nnode /a\n\n") == "5: /a is declared twice"
}
