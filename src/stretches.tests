import ./samples { linked }

// Returns `count` lines, with a number for each #.
fn numbered(line: Str, count: Size) -> Text {
  List.filled_by(count, number => line.replace("#", "{number}")).join("; ")
}

fn stretches_of_last(overlays: [Text], board: Str = "") -> Text {
  stretches_of(overlays.size - 1, overlays, board)
}

// Returns the stretches of one of these overlays, as `start..end [influences]`.
fn stretches_of(position: Int, overlays: [Text], board: Str = "") -> Text {
  var text = "board x\n{board}\nallow {numbered("o#", overlays.size).replace(";", "")}\n"
  for number, lines in overlays { text.add("overlay o{number}\n{lines}\n") }
  found = linked(text.replace("; ", "\n"))[0].stretches[position]
  found.map(stretch => "{stretch.start}..{stretch.end} {stretch.influences.sorted()}").join(", ")
}

fn ten_patches() -> Text { numbered("patch /bus/d#", 10) }

test "an overlay is an influence if it writes one of the stretch's nodes, or deletes it" {
  influence = each("add /bus/d3", "patch /bus/d9", "delete /bus/d0", "delete /bus")
  others = each("patch /bus", "add /bus", "add /bus/d3/port", "delete /bus/d3/port", "delete /b")
  expect stretches_of_last([others, influence, others, others, ten_patches()]) == "0..10 [1]"
}

test "adding the parent of an added node makes an influence, and patching it doesn't" {
  adds = numbered("add /bus/d#", 10)
  expect stretches_of_last(["patch /bus", "add /bus", "delete /bus", "add /", adds])
    == "0..10 [1, 2]"
}

test "a stretch leaves out a deletion, and a change that too many bear on" {
  common = "patch /aliases"
  last = "{ten_patches()}; {each(common, "delete /old")}; {ten_patches()}"
  expect stretches_of_last([common, common, common, common, last]) == "0..10 [], 11..21 []"
}

test "a stretch ends before it has too many influences" {
  earlier = [0, 5, 9, 12].map(number => "patch /d{number}")
  expect stretches_of_last(earlier + [numbered("patch /d#", 20)]) == "0..12 [0, 1, 2], 12..20 [3]"
}

test "only the longest stretches are kept, and only if they're half of the overlay" {
  short = "{numbered("patch /a#", 8)}; delete /old"
  long = "{ten_patches()}; delete /old"
  found = stretches_of_last(["", "", "", "", "{short}; {numbered(long, 16)}; {short}"])
  expect found.starts_with("9..19 [], 20..30 []") and found.count("[]") == 16
  expect stretches_of_last(["", "", "", "", numbered(long, 40)]) == ""
}

test "an overlay that's applied only a few times has no stretches" {
  expect stretches_of_last(["", "", "", ten_patches()]) == ""
  expect stretches_of_last(["", "", "", "", ten_patches()], "max-overlays 1") == ""
  expect stretches_of_last(["", "", "", "", "excludes o0; {ten_patches()}"]) == ""
  expect stretches_of_last(["", "needs o0", "", "", "", "needs o1; {ten_patches()}"]) == ""
}

// Returns whether `lines` are shared, when they're the fifth overlay and `count` of `later` follow.
fn is_shared_before(lines: Str, later: Str, count: Size, board: Str = "") -> Bool {
  overlays: List<Text> = ["", "", "", "", lines]
  stretches_of(4, overlays + List.filled(count, "{later}"), board) != ""
}

fn replacements() -> Text { numbered("delete /old; {ten_patches()}", 16) }

test "an overlay that many combinations build on isn't split into layers" {
  expect is_shared_before(replacements(), "patch /", each(0, 5))
  expect not is_shared_before(replacements(), "patch /", each(6, 16, 2000))
}

test "an overlay stays shared if that adds no layer, or if few combinations would search it" {
  expect is_shared_before(ten_patches(), "patch /", each(16, 2000))
  expect is_shared_before(replacements(), each("", "excludes o4; patch /"), 16)
  expect is_shared_before(replacements(), "patch /", 16, "max-overlays 2")
}
