// Finds the long stretches of an overlay's changes that few of a board's earlier overlays bear on.
// Such a stretch does the same in all the combinations that agree on those few.
import ./combinations { Choice }
import ./overlays { Change }
import ./tree

// A shorter stretch is as quick to apply as to look up.
const min_changes = 8

// Each stretch adds to the layers that a search for a node goes through.
const max_stretches = 16

// The table keeps what a stretch does for each set of its rivals, so for eight at most.
const max_rivals = 3

// The changes from `start` up to `end`, none of which is a deletion. `rivals` has the positions of
// the earlier overlays that bear on any of them.
pub data Stretch { start: Size, end: Size, rivals: List<Size> }

fn Stretch.size(self) -> Int { @end - @start }

// Returns the stretches of each of a board's choices.
pub fn find_all(choices: [Choice], max_overlays: Size) -> List<List<Stretch>> {
  var found = List<List<Stretch>>(), authors = Authors {}, noted = 0
  for position, recurs in recurring(choices, max_overlays) {
    changes = choices[position].overlay.changes
    if not recurs or changes.size < min_changes {
      found.push([])
      continue
    }

    for earlier in noted..position { authors.note(earlier, choices[earlier].overlay.changes) }
    noted = position
    found.push(find(changes, authors))
  }

  found
}

// Guesses which choices follow so many others that their stretches would be used again.
fn recurring(choices: [Choice], max_overlays: Size) -> List<Bool> {
  var chains = List<Int>(), recurs = List<Bool>()
  for position, choice in choices {
    longest_chain = choice.needs.map(needed => chains[needed] + 1).max() else 0
    optional = position - longest_chain - choice.excludes.count()
    chains.push(longest_chain)
    recurs.push(optional > max_rivals and longest_chain + 1 < max_overlays)
  }

  recurs
}

fn find(changes: [Change], authors: Authors) -> List<Stretch> {
  var found = List<Stretch>(), start = 0
  while start < changes.size {
    stretch = longest_from(start, changes, authors)
    start = max(stretch.end, start + 1)
    if stretch.size() >= min_changes { found.push(stretch) }
  }

  found.sort_by(stretch => -stretch.size())
  found.truncate(max_stretches)
  found.sort_by(stretch => stretch.start)

  // Otherwise the rest of the overlay could lose more by the extra layers than these would save.
  if 2 * found.sum(stretch => stretch.size()) >= changes.size { found } else { [] }
}

fn longest_from(start: Size, changes: [Change], authors: Authors) -> Stretch {
  var stretch = Stretch { start, end: start, rivals: [] }
  while stretch.end < changes.size {
    stretch.rivals = authors.with_rivals_of(changes[stretch.end], stretch.rivals) else break
    stretch.end += 1
  }

  stretch
}

// The positions of the overlays that add, patch or delete each path.
type Authors {
  adding: Map<[Text], List<Size>> = Map(),
  patching: Map<[Text], List<Size>> = Map(),
  deleting: Map<[Text], List<Size>> = Map(),
}

fn Authors.note(edit self, position: Size, changes: [Change]) {
  from changes

  for change in changes {
    edit positions = match change {
      :add(path, _, _) => @adding.get_or_insert(path, [])
      :patch(path, _, _) => @patching.get_or_insert(path, [])
      :delete(top) => @deleting.get_or_insert(top, [])
    }

    if positions.last() != position { positions.push(position) }
  }
}

// Returns `known` with the overlays that bear on this change, or none if it can't be in a stretch.
fn Authors.with_rivals_of(self, change: Change, known: [Size]) -> List<Size>? {
  var rivals = copy known
  (:add(path, _, _) | :patch(path, _, _)) = change else return none
  if not (join(edit rivals, @adding, path) and join(edit rivals, @patching, path)) { return none }
  if change is :add(_, _, _) and not join(edit rivals, @adding, tree.parent(path)) { return none }
  if @deleting.is_empty() { return rivals }
  for size in 0..path.size + 1 {
    if not join(edit rivals, @deleting, path[..size]) { return none }
  }

  rivals
}

// Adds the authors at `path` to `rivals`, and returns false as soon as there are too many.
fn join(edit rivals: List<Size>, authors: Map<[Text], List<Size>>, path: [Text]) -> Bool {
  positions = authors.get(path) else return true
  for position in positions {
    rivals.push_unique(position)
    if rivals.size > max_rivals { return false }
  }

  true
}
