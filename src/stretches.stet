// Finds the long stretches of an overlay's changes that few of a board's earlier overlays bear on.
// Such a stretch does the same in all the combinations that agree on those few.
import ./combinations { Choice }
import ./overlays { Change, Overlay }
import ./tree { NodePath }

// A shorter stretch is as quick to apply as to look up.
const min_changes = 8

// Each stretch adds to the layers that a search for a node goes through.
const max_stretches = 16

// The table keeps what a stretch does for each set of its influences, so for eight at most.
const max_influences = 3

// Applying a line takes about as long as a search for a node takes to go through this many layers.
const layers_per_line = 8.0

// The changes from `start` up to `end`, none of which is a deletion. `influences` has the positions
// of the earlier overlays that bear on any of them.
pub data Stretch { start: Size, end: Size, influences: List<Size> }

// What `change` does, or whether it conflicts, may depend on whether `other` came before it. An
// `add` only needs its parent to be there, which a `patch` of that can't alter.
pub spec fn bears_on(other: Change, change: Change) -> Bool {
  (:add(path, _, _) | :patch(path, _, _)) = change else return true
  match other {
    :add(at, _, _) =>
      at == path or (change is :add(_, _, _) and at == path[..max(path.size - 1, 0)])
    :patch(at, _, _) => at == path
    :delete(top) => top.is_prefix_of(path)
  }
}

// It's no deletion, and of the first `count` choices, only `influences` bear on it.
pub spec fn has_only(influences: [Size], change: Change, choices: [Choice], count: Int) -> Bool {
  change is not :delete(_) and every position, choice in choices {
    position >= count
      or influences.has(position)
      or every other in choice.overlay.changes { not bears_on(other, change) }
  }
}

pub spec fn Stretch.is_in(self, overlay: Overlay) -> Bool {
  @start <= @end <= overlay.changes.size
    and every change in overlay.changes[@start..@end] { change is not :delete(_) }
}

pub spec fn Stretch.is_right(self, choices: [Choice], position: Int) -> Bool {
  choices.get(position) is some(choice)
    and @start <= @end <= choice.overlay.changes.size
    and every at in @start..@end {
      has_only(@influences, choice.overlay.changes[at], choices, position)
    }
}

pub spec fn are_right(found: [List<Stretch>], choices: [Choice]) -> Bool {
  every position, own in found {
    every stretch in own { stretch.is_right(choices, position) }
  }
}

// Returns those of the `earlier` picks that the stretch, which is in the choice at `position`, may
// depend on. Its influences were only sought among the choices before that one, so any other pick
// has to count too. No permitted combination has one, but this way the proofs needn't know that.
pub fn Stretch.influences_among(self, earlier: [Size], position: Size) -> List<Size> {
  earlier.filter(pick => pick >= position or @influences.has(pick))
}

fn Stretch.size(self) -> Int { @end - @start }

// Returns the stretches of each of a board's choices.
pub fn find_all(choices: [Choice], max_overlays: Size) -> List<List<Stretch>> {
  claim are_right(result, choices)

  var found = List<List<Stretch>>(), authors = Authors {}, noted = 0
  for position, recurs in recurring(choices, max_overlays) {
    invariant found.size == position and are_right(found, choices)

    // Choices are noted only once a later one needs them, so most boards note none.
    invariant 0 <= noted <= position and authors.cover(choices, noted)

    if not recurs or choices[position].overlay.changes.size < min_changes {
      found.push([])
      continue
    }

    for earlier in noted..position {
      invariant authors.cover(choices, earlier)

      authors.note(earlier, choices[earlier].overlay.changes)
    }

    noted = position
    found.push(find(choices, position, authors))
  }

  drop_costly(edit found, choices, max_overlays)
  found
}

// Sharing can split an overlay into many layers, which the overlays after it then search through.
// So one that's early in `allow`, where it's seldom applied and often built on, is best left whole.
//
// `searches` is how many of the combinations that extend a tree will search it. It's a low guess,
// as it leaves out the choices that need or exclude others, and is cut to the `most` that
// `max-overlays` surely leaves room for. So in doubt, an overlay stays shared.
fn drop_costly(edit found: List<List<Stretch>>, choices: [Choice], max_overlays: Size) {
  claim if are_right(old found, choices) { are_right(found, choices) }

  var searches = 0.0
  for position, choice in reverse choices {
    changes = choice.overlay.changes
    if not found[position].is_empty() {
      most = F64(2).pow(F64(max_overlays - (position + 1))) - 1.0
      cost = F64(extra_layers(found[position], changes)) * min(searches, most)
      if cost > layers_per_line * F64(lines_in(found[position], changes)) { found[position] = [] }
    }

    if choice.needs.is_empty() and choice.excludes.is_empty() {
      is_all_shared = found[position].sum(stretch => stretch.size()) == changes.size
      searches = 2.0 * searches + if is_all_shared { 0.0 } else { 1.0 }
    }
  }
}

// An overlay would be one layer, but each stretch gets its own, as do the changes between two.
fn extra_layers(own: [Stretch], changes: [Change]) -> Int {
  var layers = 0, done = 0
  for stretch in own {
    layers += if stretch.start == done { 1 } else { 2 }
    done = stretch.end
  }

  if done == changes.size { layers - 1 } else { layers }
}

fn lines_in(own: [Stretch], changes: [Change]) -> Int {
  own.sum(stretch => changes[stretch.start..stretch.end].sum(change => match change {
    :add(_, properties, _) | :patch(_, properties, _) => 1 + properties.size
    :delete(_) => 1
  }))
}

// Guesses which choices follow so many others that their stretches would be used again.
fn recurring(choices: [Choice], max_overlays: Size) -> List<Bool> {
  var chains = List<Int>(), recurs = List<Bool>()
  for position, choice in choices {
    longest_chain = choice.needs.map(needed => chains[needed] + 1).max() else 0
    optional = position - longest_chain - choice.excludes.count()
    chains.push(longest_chain)
    recurs.push(optional > max_influences and longest_chain + 1 < max_overlays)
  }

  recurs
}

fn find(choices: [Choice], position: Size, authors: Authors) -> List<Stretch> {
  claim if authors.cover(choices, position) {
    every stretch in result { stretch.is_right(choices, position) }
  }

  changes = choices[position].overlay.changes
  var found = List<Stretch>(), start = 0
  while start < changes.size {
    invariant if authors.cover(choices, position) {
      every seen in found { seen.is_right(choices, position) }
    }

    stretch = longest_from(start, changes, authors)
    start = max(stretch.end, start + 1)
    if stretch.size() >= min_changes { found.push(stretch) }
  }

  found.sort_by(stretch => -stretch.size())
  found.truncate(max_stretches)
  found.sort_by(stretch => stretch.start)

  // Otherwise the rest of the overlay could lose more by the extra layers than these would save.
  if 2 * found.sum(stretch => stretch.size()) >= changes.size { found } else { [] }
}

fn longest_from(start: Size, changes: [Change], authors: Authors) -> Stretch {
  proved require start <= changes.size

  claim result.start <= result.end <= changes.size
  claim every at in result.start..result.end { authors.name_only(result.influences, changes[at]) }

  var stretch = Stretch { start, end: start, influences: [] }
  while stretch.end < changes.size {
    stretch.influences =
      authors.with_influences_on(changes[stretch.end], stretch.influences) else break
    stretch.end += 1
  }

  stretch
}

// The positions of the overlays that add, patch or delete each path.
type Authors {
  adding: Map<[Text], List<Size>> = Map(),
  patching: Map<[Text], List<Size>> = Map(),
  deleting: Map<[Text], List<Size>> = Map(),
}

spec fn is_listed(authors: Map<[Text], List<Size>>, path: [Text], position: Int) -> Bool {
  authors.get(path) is some(positions) and positions.has(position)
}

spec fn Authors.have(self, position: Int, change: Change) -> Bool {
  match change {
    :add(path, _, _) => is_listed(@adding, path, position)
    :patch(path, _, _) => is_listed(@patching, path, position)
    :delete(top) => is_listed(@deleting, top, position)
  }
}

// They have every change of the first `count` choices.
spec fn Authors.cover(self, choices: [Choice], count: Int) -> Bool {
  every position, choice in choices {
    position >= count or every change in choice.overlay.changes { @have(position, change) }
  }
}

// It's no deletion, and of these authors, only `influences` bear on it.
spec fn Authors.name_only(self, influences: [Size], change: Change) -> Bool {
  change is not :delete(_) and every position: Size, other: Change {
    if @have(position, other) and bears_on(other, change) { influences.has(position) }
  }
}

fn Authors.note(edit self, position: Size, changes: [Change]) {
  from changes
  claim every change in changes { @have(position, change) }
  claim every author: Size, change: Change {
    if (old self).have(author, change) { @have(author, change) }
  }

  for change in changes {
    edit positions = match change {
      :add(path, _, _) => @adding.get_or_insert(path, [])
      :patch(path, _, _) => @patching.get_or_insert(path, [])
      :delete(top) => @deleting.get_or_insert(top, [])
    }

    if positions.last() != position { positions.push(position) }
  }
}

// Returns `known` with the overlays that bear on this change, or none if it can't be in a stretch.
fn Authors.with_influences_on(self, change: Change, known: [Size]) -> List<Size>? {
  claim if result is some(all) {
    @name_only(all, change) and every influence in known { all.has(influence) }
  }

  var influences = copy known
  (:add(path, _, _) | :patch(path, _, _)) = change else return none
  if not (join(edit influences, @adding, path) and join(edit influences, @patching, path)) {
    return none
  }

  if change is :add(_, _, _) and not join(edit influences, @adding, tree.parent(path)) {
    return none
  }

  if @deleting.is_empty() { return influences }

  for size in 0..path.size + 1 {
    invariant every position: Size, top: NodePath {
      if top.size < size and top.is_prefix_of(path) and is_listed(@deleting, top, position) {
        influences.has(position)
      }
    }

    if not join(edit influences, @deleting, path[..size]) { return none }
  }

  influences
}

// Adds the authors at `path` to `influences`, and returns false as soon as there are too many.
fn join(edit influences: List<Size>, authors: Map<[Text], List<Size>>, path: [Text]) -> Bool {
  claim every position: Size {
    if (old influences).has(position) or (result and is_listed(authors, path, position)) {
      influences.has(position)
    }
  }

  positions = authors.get(path) else return true
  for done, position in positions {
    invariant every other: Size {
      if (old influences).has(other) or positions[..done].has(other) { influences.has(other) }
    }

    influences.push_unique(position)
    if influences.size > max_influences { return false }
  }

  true
}
