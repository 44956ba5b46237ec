fn split(path: Str) -> NodePath { path.split('/').map(part => "{part}") }

fn found(top: Str) -> List<Text> {
  paths = ["bus/a-b", "bus2", "bus/a/z", "bus/a", "bu", "bus/a9", "bus/a10", "bus/Z", "bus/_"]
  PathIndex.new(paths.map(split)).within(split(top)).map(path => path.join("/"))
}

test "paths come part by part, in ASCII order" {
  expect found("bus") == ["bus/Z", "bus/_", "bus/a", "bus/a/z", "bus/a-b", "bus/a10", "bus/a9"]
}

test "a node comes with those beneath it, but not a sibling whose name starts the same" {
  expect found("bus/a") == ["bus/a", "bus/a/z"]
  expect found("bus2") == ["bus2"]
  expect found(each("a", "b", "bus/a/z/deeper", "z")).is_empty()
}
