// The line that's printed for a combination.
import ./combinations { Board, Combination }
import ./holding_rules
import ./overlays { Conflict }
import ./tree { PropertyState, path_text }

// Most lines fit in this many bytes, and so needn't be moved as they grow.
const usual_line_size = 128

// `conflict` is none if the combination is clean.
pub data Verdict { combination: Combination, conflict: Conflict? }

// It's what applying the overlays in order to the bare board gives.
pub spec fn Verdict.is_right(self, boards: [Board]) -> Bool {
  board = boards.get(@combination.board) else return false
  match @conflict {
    none => holding_rules.are_clean(board, @combination.picks)
    some(conflict) => holding_rules.stop_at(board, @combination.picks, conflict)
  }
}

pub fn Verdict.line(self, boards: [Board]) -> Text {
  board = boards[@combination.board]
  var line = ""
  line.reserve(usual_line_size)
  line.add(board.name)
  for pick in @combination.picks { line.add(" + {board.choices[pick].overlay.name}") }
  line.add(if @conflict is some(conflict) { ": {describe(conflict)}\n" } else { ": clean\n" })
  line
}

fn describe(conflict: Conflict) -> Text {
  var place = path_text(conflict.path)
  if conflict.property is some(name) { place.add(":{name}") }
  reason = match conflict.cause {
    :already_decided(earlier, wanted) => {
      wish = if wanted is :set(value) { "sets {value}" } else { "unsets it" }
      "{who_decided(earlier)}, but {conflict.overlay} {wish}"
    }
    :missing_node(needed, some(deleter)) =>
      "{deleter} deleted {path_text(needed)}, but {conflict.overlay} needs it"
    :missing_node(needed, none) =>
      "the board has no {path_text(needed)}, but {conflict.overlay} needs it"
    :deletes_value(value, set_by, top) =>
      "{who_set(set_by, value)}, but {conflict.overlay} deletes {path_text(top)}"
    :frees(resource, taker) => "{taker} took {resource.label()}, but {conflict.overlay} frees it"
    :already_held(holder, taker) => {
      taking = "{holder.resource.label()} for {path_text(holder.path)}"
      "{taker else "the board"} took {taking}, but {conflict.overlay} needs it"
    }
  }

  "conflict at {place}: {reason}"
}

fn who_decided(state: PropertyState) -> Text {
  match state.decision {
    :set(value) => who_set(state.decided_by, value)
    :unset => "{state.decided_by.join(" and ")} unset it"
  }
}

fn who_set(overlays: [Text], value: Str) -> Text { "{overlays.join(" and ")} set {value}" }
