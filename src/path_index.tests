import ./samples { split }

fn sample() -> PathIndex {
  paths = ["bus/a-b", "bus2", "bus/a/z", "bus/a", "bu", "bus/a9", "bus/a10", "bus/Z", "bus/_"]
  PathIndex.new(paths.map(split))
}

fn PathIndex.all_within(self, top: Str) -> List<Text> {
  var found = List<Text>()
  while @first_within(split(top), path => not found.has(path.join("/"))) is some(next) {
    found.push(next.join("/"))
  }

  found
}

test "paths come part by part, in ASCII order" {
  expect sample().all_within("bus")
    == ["bus/Z", "bus/_", "bus/a", "bus/a/z", "bus/a-b", "bus/a10", "bus/a9"]
}

test "a node comes with those beneath it, but not a sibling whose name starts the same" {
  expect sample().all_within("bus/a") == ["bus/a", "bus/a/z"]
  expect sample().all_within("bus2") == ["bus2"]
  expect not sample().has_any_within(split(each("a", "b", "bus/a/z/deeper", "z")))
}

test "removing a node takes those beneath it, and no others" {
  var index = sample()
  index.remove(split("bus/a"))
  index.remove(split("bus/b"))
  expect index.all_within("bus") == ["bus/Z", "bus/_", "bus/a-b", "bus/a10", "bus/a9"]
  expect not index.has_any_within(split("bus/a"))
}
