// A slow, plain version of the whole checker, which calls none of its code. It keeps a tree as flat
// lists, tries every subset of the overlays, and applies each one from the bare board.

// There are few places, names and values, so that overlays often meet.
pub table Place | path: Str | parent: Str {
  a             | "/a"      | "/"
  a_b           | "/a/b"    | "/a"
  a_b_c         | "/a/b/c"  | "/a/b"
  ab            | "/ab"     | "/"
}

pub type Name = p | q
pub type Value = on | off
pub type Settings = none_set | one(Name, Value) | both(first: Name, Value, Value)
pub type Step = add(Place, Settings) | patch(Place, Settings) | delete(Place)
pub type Steps = List<Step> where it.size <= 3
pub type Number = Int where 0 <= it < 5

// `needs` only counts if it's an earlier overlay, and `excludes` if it's any other.
pub data Overlay { steps: Steps, needs: Number?, excludes: Number? }

// A board has every node but `lacks` and those beneath it, and each has `p = off`.
pub data Board { lacks: Place?, max_overlays: Number? }

// Overlay i is named oi, board i is named bi, and each board allows every overlay.
pub data World { board: Board, other_board: Board?, overlays: List<Overlay> }
  where overlays.size <= 5

data Fact { path: Text, name: Name, value: Value, overlay: Text? }
data Flat { nodes: List<Text>, facts: List<Fact>, last_deleter: Map<Text, Text> = Map() }
data Clash { text: Text }

pub fn World.boards(self) -> List<Board> {
  if @other_board is some(other) { [@board, other] } else { [@board] }
}

fn is_within(path: Str, top: Str) -> Bool { path == top or path.starts_with("{top}/") }

fn Board.nodes(self) -> List<Text> {
  places = Place.all.filter(place => not (@lacks is some(top) and is_within(place.path, top.path)))
  places.map(place => "{place.path}")
}

fn Settings.pairs(self) -> List<(Name, Value)> {
  match self {
    :none_set => []
    :one(name, value) => [(name, value)]
    :both(:p, first, second) => [(:p, first), (:q, second)]
    :both(:q, first, second) => [(:q, first), (:p, second)]
  }
}

fn Settings.lines(self) -> Text {
  @pairs().map(((name, value)) => "{name.name} = {value.name}\n").join("")
}

fn World.needed_by(self, index: Int) -> Int? {
  if @overlays[index].needs is some(other) and other < index { other } else { none }
}

fn World.excluded_by(self, index: Int) -> Int? {
  other = try @overlays[index].excludes
  if other != index and other < @overlays.size { other } else { none }
}

pub fn World.description(self) -> Text {
  var text = ""
  for index, board in @boards() {
    text.add("board b{index}\n")
    for allowed in 0..@overlays.size { text.add("allow o{allowed}\n") }
    if board.max_overlays is some(limit) { text.add("max-overlays {limit}\n") }
    for path in board.nodes() { text.add("node {path}\np = off\n") }
  }

  for index, overlay in @overlays {
    text.add("overlay o{index}\n")
    if @needed_by(index) is some(other) { text.add("needs o{other}\n") }
    if @excluded_by(index) is some(other) { text.add("excludes o{other}\n") }
    for step in overlay.steps {
      text.add(match step {
        :add(place, settings) => "add {place.path}\n{settings.lines()}"
        :patch(place, settings) => "patch {place.path}\n{settings.lines()}"
        :delete(place) => "delete {place.path}\n"
      })
    }
  }

  text
}

fn World.permits(self, board: Board, set: [Int]) -> Bool {
  if board.max_overlays is some(limit) and set.size > limit { return false }
  for index in set {
    if @needed_by(index) is some(other) and not set.has(other) { return false }
    if @excluded_by(index) is some(other) and set.has(other) { return false }
  }

  true
}

// All that the checker should print.
pub fn World.report(self) -> Text {
  var sets: List<List<Int>> = [[]], text = ""
  for index in 0..@overlays.size { sets.append(sets.map(set => set + [index])) }
  for number, board in @boards() {
    for set in sets.sorted() {
      if @permits(board, set) { text.add(@line(number, set)) }
    }
  }

  text
}

// The verdict on board `number` with the overlays in `set`.
pub fn World.line(self, number: Int, set: [Int]) -> Text {
  title = "b{number}{set.map(index => " + o{index}").join("")}"
  nodes = @boards()[number].nodes()
  facts = nodes.map(path => Fact { path, name: :p, value: :off, overlay: none })
  var flat = Flat { nodes, facts }
  for index in set {
    for step in @overlays[index].steps {
      flat.apply(step, "o{index}") catch clash { return "{title}: conflict at {clash.text}\n" }
    }
  }

  "{title}: clean\n"
}

fn Flat.apply(edit self, step: Step, overlay: Str) {
  match step {
    :add(place, settings) => @write(place.parent, place.path, settings, overlay)
    :patch(place, settings) => @write(place.path, place.path, settings, overlay)
    :delete(place) => {
      for path in @nodes {
        if is_within(path, place.path) { @last_deleter[path] = overlay }
      }

      @nodes.retain(path => not is_within(path, place.path))
      @facts.retain(fact => not is_within(fact.path, place.path))
    }
  }
}

fn Flat.write(edit self, needed: Str, path: Str, settings: Settings, overlay: Str) {
  if needed != "/" and not @nodes.has(needed) {
    property = if settings.pairs().first() is some((name, _)) { ":{name.name}" } else { "" }
    why = if @last_deleter.get(needed) is some(who) { "{who} deleted" } else { "the board has no" }
    fail Clash { text: "{path}{property}: {why} {needed}, but {overlay} needs it" }
  }

  @nodes.push_unique(path)
  for (name, value) in settings.pairs() {
    rivals = @facts.filter(
      fact => fact.path == path
        and fact.name == name
        and fact.value != value
        and fact.overlay is not none
    )
    if rivals.first() is some(rival) {
      earlier = "{rivals.filter_map(fact => fact.overlay).join(" and ")} set {rival.value.name}"
      fail Clash { text: "{path}:{name.name}: {earlier}, but {overlay} sets {value.name}" }
    }

    @facts.push_unique(Fact { path, name, value, overlay })
  }
}
