// The line that's printed for a combination.
import ./combinations { Board, Combination }
import ./overlays { Conflict }
import ./tree { path_text }

// `conflict` is none if the combination is clean.
pub data Verdict { combination: Combination, conflict: Conflict? }

pub fn Verdict.line(self, boards: [Board]) -> Text {
  board = boards[@combination.board]
  var line = copy board.name
  for pick in @combination.picks { line.add(" + {board.choices[pick].overlay.name}") }
  line.add(if @conflict is some(conflict) { ": {describe(conflict)}\n" } else { ": clean\n" })
  line
}

fn describe(conflict: Conflict) -> Text {
  var place = path_text(conflict.path)
  if conflict.property is some(name) { place.add(":{name}") }
  reason = match conflict.cause {
    :already_set(earlier, wanted) =>
      "{earlier.set_by.join(" and ")} set {earlier.value}, but {conflict.overlay} sets {wanted}"
    :missing_node(needed, some(deleter)) =>
      "{deleter} deleted {path_text(needed)}, but {conflict.overlay} needs it"
    :missing_node(needed, none) =>
      "the board has no {path_text(needed)}, but {conflict.overlay} needs it"
  }

  "conflict at {place}: {reason}"
}
