// Likely mistakes in the descriptions, which no verdict would show.
import ./descriptions { Description }
import ./tree { NodePath, path_text }

pub fn all(descriptions: [Description]) -> List<Text> {
  never_allowed(descriptions) + unknown_deletions(descriptions)
}

fn never_allowed(descriptions: [Description]) -> List<Text> {
  var allowed = Set<Text>()
  for description in descriptions {
    :board(board) = description else continue
    for mention in board.allowed { allowed.add(mention.name) }
  }

  var warnings = List<Text>()
  for description in descriptions {
    if description is :overlay(overlay) and not allowed.has(overlay.title.name) {
      warnings.push("no board allows {overlay.title.name}")
    }
  }

  warnings
}

fn unknown_deletions(descriptions: [Description]) -> List<Text> {
  known = known_paths(descriptions)
  var warnings = List<Text>()
  for description in descriptions {
    :overlay(overlay) = description else continue
    var reported = Set<NodePath>()
    for change in overlay.changes {
      if change is :delete(path) and not known.has(path) and reported.add(path) {
        warnings.push("{overlay.title.name} deletes {path_text(path)}, but nothing has that node")
      }
    }
  }

  warnings
}

// The path of every `node` and `add`. A `patch` doesn't count, since it creates no node.
fn known_paths(descriptions: [Description]) -> Set<[Text]> {
  var paths = Set<[Text]>()
  for description in descriptions {
    match description {
      :board(board) => for path, _ in board.nodes { paths.add(path) }
      :overlay(overlay) => for change in overlay.changes {
        if change is :add(path, _) { paths.add(path) }
      }
    }
  }

  paths
}
