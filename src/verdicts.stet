// The line that's printed for a combination.
import ./combinations { Board, Combination }
import ./overlays { Conflict }
import ./steps
import ./tree { Setting, path_text }

// `conflict` is none if the combination is clean.
pub data Verdict { combination: Combination, conflict: Conflict? }

// It's what applying the overlays in order to the bare board gives.
pub spec fn Verdict.is_right(self, boards: [Board]) -> Bool {
  board = boards.get(@combination.board) else return false
  taken = steps.of_picks(board, @combination.picks)
  match @conflict {
    none => steps.are_clean(board.bare.value, taken)
    some(conflict) => steps.stop_at(board.bare.value, taken, conflict)
  }
}

pub fn Verdict.line(self, boards: [Board]) -> Text {
  board = boards[@combination.board]
  var line = copy board.name
  for pick in @combination.picks { line.add(" + {board.choices[pick].overlay.name}") }
  line.add(if @conflict is some(conflict) { ": {describe(conflict)}\n" } else { ": clean\n" })
  line
}

fn describe(conflict: Conflict) -> Text {
  var place = path_text(conflict.path)
  if conflict.property is some(name) { place.add(":{name}") }
  reason = match conflict.cause {
    :already_set(earlier, wanted) => "{who_set(earlier)}, but {conflict.overlay} sets {wanted}"
    :missing_node(needed, some(deleter)) =>
      "{deleter} deleted {path_text(needed)}, but {conflict.overlay} needs it"
    :missing_node(needed, none) =>
      "the board has no {path_text(needed)}, but {conflict.overlay} needs it"
    :deletes_value(lost, top) => "{who_set(lost)}, but {conflict.overlay} deletes {path_text(top)}"
    :frees(resource, taker) => "{taker} took {resource.label()}, but {conflict.overlay} frees it"
    :already_held(holder, taker) => {
      taking = "{holder.resource.label()} for {path_text(holder.path)}"
      "{taker else "the board"} took {taking}, but {conflict.overlay} needs it"
    }
  }

  "conflict at {place}: {reason}"
}

fn who_set(setting: Setting) -> Text { "{setting.set_by.join(" and ")} set {setting.value}" }
