// Likely mistakes in the descriptions, which no verdict would show.
import ./combinations { Allowance, Board }
import ./descriptions { Description }
import ./tree { NodePath, path_text }

// `checked` has each overlay that's in one of its board's verdicts.
pub fn all(descriptions: [Description], boards: [Board], checked: Set<Allowance>) -> List<Text> {
  left_out = unchecked(boards, checked).map(allowance => {
    board = boards[allowance.board]
    overlay = board.choices[allowance.pick].overlay
    "{board.name} allows {overlay.name}, but no permitted combination has it"
  })

  never_allowed(descriptions) + left_out + unknown_deletions(descriptions)
}

fn never_allowed(descriptions: [Description]) -> List<Text> {
  var allowed = Set<Text>()
  for description in descriptions {
    :board(board) = description else continue
    for mention in board.allowed { allowed.add(mention.name) }
  }

  var warnings = List<Text>()
  for description in descriptions {
    if description is :overlay(overlay) and not allowed.has(overlay.title.name) {
      warnings.push("no board allows {overlay.title.name}")
    }
  }

  warnings
}

spec fn is_left_out(allowance: Allowance, boards: [Board], checked: Set<Allowance>) -> Bool {
  boards.get(allowance.board) is some(board)
    and allowance.pick < board.choices.size
    and not checked.has(allowance)
}

fn unchecked(boards: [Board], checked: Set<Allowance>) -> List<Allowance> {
  claim every allowance: Allowance {
    result.has(allowance) == is_left_out(allowance, boards, checked)
  }

  var missed = List<Allowance>()
  for number, board in boards {
    for pick in 0..board.choices.size {
      invariant every other: Allowance {
        missed.has(other)
          == ((other.board < number or (other.board == number and other.pick < pick))
            and is_left_out(other, boards, checked))
      }

      allowance = Allowance { board: number, pick }
      if not checked.has(allowance) { missed.push(allowance) }
    }
  }

  missed
}

fn unknown_deletions(descriptions: [Description]) -> List<Text> {
  known = known_paths(descriptions)
  var warnings = List<Text>()
  for description in descriptions {
    :overlay(overlay) = description else continue
    var reported = Set<NodePath>()
    for change in overlay.changes {
      if change is :delete(path) and not known.has(path) and reported.add(path) {
        warnings.push("{overlay.title.name} deletes {path_text(path)}, but nothing has that node")
      }
    }
  }

  warnings
}

// The path of every `node` and `add`. A `patch` doesn't count, since it creates no node.
fn known_paths(descriptions: [Description]) -> Set<[Text]> {
  var paths = Set<[Text]>()
  for description in descriptions {
    match description {
      :board(board) => for path, _ in board.nodes { paths.add(path) }
      :overlay(overlay) => for change in overlay.changes {
        if change is :add(path, _, _) { paths.add(path) }
      }
    }
  }

  paths
}
