// A fixed list of paths, which quickly gives those that are at a node or beneath it.
import ./tree { NodePath }

// Paths compare part by part, so each is followed at once by all that are beneath it.
pub type PathIndex { paths: List<NodePath> }
  claim are_in_order(@paths)

pub spec fn are_in_order(paths: [NodePath]) -> Bool {
  every later in 0..paths.size {
    every earlier in 0..later { paths[earlier] <= paths[later] }
  }
}

pub spec fn PathIndex.has(self, path: [Text]) -> Bool {
  any own in @paths { own == path }
}

pub fn PathIndex.new(take paths: List<NodePath>) -> PathIndex {
  claim every path in old paths { result.has(path) }

  paths.sort()
  PathIndex { paths }
}

// Returns the paths that begin with `top`, in order.
pub fn PathIndex.within(self, top: [Text]) -> [NodePath] {
  claim every path in result { top.is_prefix_of(path) }
  claim every path: NodePath {
    if @has(path) and top.is_prefix_of(path) { result.has(path) }
  }

  claim are_in_order(result)

  start = @paths.partition_point(path => path.first_items(top.size) < top)
  end = @paths.partition_point(path => path.first_items(top.size) <= top)
  @paths[start..end]
}
