fn choice(needs: List<Size> = [], excludes: List<Size> = []) -> Choice {
  Choice { overlay: Frozen.of(Overlay.new("any", [], [])), needs, excludes: BitSet.of(excludes) }
}

fn board(take choices: List<Choice>, max_overlays: Size = 9) -> Board {
  Board.new("any", Map(), Frozen.of(Tree.new("any")), choices, max_overlays)
}

// Writes each combination as its board, a colon and its picks.
fn listing(boards: [Board]) -> Text {
  var words = List<Text>(), next = first(boards)
  while next is some(current) {
    words.push("{current.board}:{current.picks.map(pick => "{pick}").join("")}")
    next = after(boards, current)
  }

  words.join(" ")
}

test "every subset comes once, after its prefixes" {
  expect listing([board([choice(), choice(), choice()])]) == "0: 0:0 0:01 0:012 0:02 0:1 0:12 0:2"
}

test "each board comes bare, even if it allows nothing" {
  expect listing([]) == ""
  expect listing([board([]), board([choice()], 0), board([choice()])]) == "0: 1: 2: 2:0"
}

test "the limit, needs and exclusions each leave combinations out" {
  expect listing([board([choice(), choice(), choice()], 1)]) == "0: 0:0 0:1 0:2"
  expect listing([board([choice(), choice(), choice(needs: [0])])]) == "0: 0:0 0:01 0:012 0:02 0:1"
  expect listing([board([choice(), choice(), choice(excludes: [0])])]) == "0: 0:0 0:01 0:1 0:12 0:2"
}

test "an overlay that needs what it excludes is never picked" {
  expect listing([board([choice(), choice(needs: [0], excludes: [0])])]) == "0: 0:0"
}

test "a low limit on many choices doesn't go through every subset" {
  expect listing([board(List.filled(100, choice()), 2)]).words().count() == 1 + 100 + 4950
}
