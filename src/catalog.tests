import ./samples { linked }

test "a board's choices are in its own order, and an exclusion works in both directions" {
  [board] = linked("""
    overlay c
      needs a
    overlay a
      excludes b elsewhere
    board x
      allow a b c d
      node /soc
        status = fail
    overlay b
    overlay d
      excludes c
    overlay elsewhere
    """)
    else panic("expected one board")
  expect board.choices.map(
    choice => "{choice.overlay.name} {choice.needs} {choice.excludes.list()}"
  ) == ["a [] []", "b [] [0]", "c [0] []", "d [] [2]"]
  expect board.max_overlays == 4
  expect board.bare.properties_at(["soc"]) is some(properties)
    and properties.get("status") == PropertyState { decision: :set("fail") }
}

fn refusal(text: Str) -> Text? {
  _ = linked(text) catch Mistake(found) { return "{found.at.line}: {found.message}" }
  none
}

test refusal {
  "board a\nboard a"                                  => "2: `a` is already described at in:1"
  "overlay a\nboard a"                                => "2: `a` is already described at in:1"
  "board x\nallow x"                                  => "2: `x` isn't an overlay in these files"
  "overlay a\nexcludes b"                             => "2: `b` isn't an overlay in these files"
  "board x\nallow a\noverlay a\nneeds b"              => "4: `b` isn't an overlay in these files"
  "overlay a\nexcludes a"                             => "2: `a` can't need or exclude itself"
  "overlay a\nboard x\nallow a\nallow a"              => "4: `a` is allowed twice"
  "board x\nallow a b\noverlay a\nneeds b\noverlay b" => "2: `a` needs `b`, which has to be allowed before it"
}
