// A set of paths, which quickly finds or removes those that are at a node or beneath it.
import bitset { BitSet }
import ./tree { NodePath }

// Paths compare part by part, so each is followed at once by all that are beneath it. `remaining`
// has the positions of those that haven't been removed, so a copy takes one bit for each path.
pub type PathIndex { paths: Frozen<List<NodePath>>, remaining: BitSet }
  claim are_in_order(@paths.value)
  claim every at: Size {
    if @remaining.has(at) { at < @paths.value.size }
  }

spec fn are_in_order(paths: [NodePath]) -> Bool {
  every later in 0..paths.size {
    every earlier in 0..later { paths[earlier] <= paths[later] }
  }
}

pub spec fn PathIndex.has(self, path: [Text]) -> Bool {
  any at, own in @paths.value { own == path and @remaining.has(at) }
}

pub fn PathIndex.new(take paths: List<NodePath>) -> PathIndex {
  claim every path in old paths { result.has(path) }

  paths.sort()
  remaining = BitSet.new().complement(paths.size)
  PathIndex { paths: Frozen.of(paths), remaining }
}

pub fn PathIndex.is_empty(self) -> Bool { @remaining.is_empty() }

// Returns the first path that begins with `top` and is wanted.
pub fn PathIndex.first_within(self, top: [Text], is_wanted: fn([Text]) -> Bool) -> [Text]? {
  from self
  claim if result is some(first) { top.is_prefix_of(first) and is_wanted(first) }
  claim every path: NodePath {
    if @has(path) and top.is_prefix_of(path) and is_wanted(path) {
      result is some(first) and first <= path
    }
  }

  paths = @paths.value
  var next = @start_of(top)
  while @remaining.first_from(next) is some(at) and paths[at].first_items(top.size) == top {
    invariant every done in 0..paths.size {
      if done < next {
        not (@remaining.has(done) and top.is_prefix_of(paths[done]) and is_wanted(paths[done]))
      } else {
        paths[done].first_items(top.size) >= top
      }
    }

    if is_wanted(paths[at]) { return paths[at] }
    next = at + 1
  }

  none
}

pub fn PathIndex.has_any_within(self, top: [Text]) -> Bool {
  claim every path: NodePath {
    if @has(path) and top.is_prefix_of(path) { result }
  }

  @first_within(top, _ => true) is not none
}

// Removes the paths that begin with `top`.
pub fn PathIndex.remove(edit self, top: [Text]) {
  claim every path: NodePath { top.is_prefix_of(path) or @has(path) == (old self).has(path) }

  @remaining.remove_all(positions(@start_of(top), @end_of(top)))
}

fn PathIndex.start_of(self, top: [Text]) -> Size {
  claim every at, path in @paths.value { (at < result) == (path.first_items(top.size) < top) }

  @paths.value.partition_point(path => path.first_items(top.size) < top)
}

fn PathIndex.end_of(self, top: [Text]) -> Size {
  claim every at, path in @paths.value { (at < result) == (path.first_items(top.size) <= top) }

  @paths.value.partition_point(path => path.first_items(top.size) <= top)
}

fn positions(start: Size, end: Size) -> BitSet {
  claim every at: Size {
    if result.has(at) { start <= at < end }
  }

  var range = BitSet.new()
  _ = range.add_range(start, end)
  range
}
