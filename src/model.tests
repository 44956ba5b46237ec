// A slow, plain version of the whole checker, which calls none of its code. It keeps a tree as flat
// lists, tries every subset of the overlays, and applies each one from the bare board.

// There are few places, names and values, so that overlays often meet.
pub table Place | path: Str | parent: Str {
  a             | "/a"      | "/"
  a_b           | "/a/b"    | "/a"
  a_b_c         | "/a/b/c"  | "/a/b"
  a_bc          | "/a/b-c"  | "/a"
  ab            | "/ab"     | "/"
}

pub type Name = p | q
pub type Value = on | off
pub type Settings = none_set | one(Name, Value) | both(first: Name, Value, Value)
pub type Step = add(Place, Settings) | patch(Place, Settings) | delete(Place)
pub type Steps = List<Step> where it.size <= 3
pub type Number = Int where 0 <= it < 5

// An overlay in a list of names, which may take several lines.
pub data Mention { number: Number, starts_line: Bool }
pub type Mentions = List<Mention> where it.size <= 3

// Only earlier overlays count in `needs`, and any others in `excludes`.
pub data Overlay { steps: Steps, needs: Mentions, excludes: Mentions }

// A board has every node but `lacks` and those beneath it, and each has `p = off`. It allows the
// overlays in `leads` first, and then the rest but `omits`. Whatever one needs is put before it.
pub data Board { lacks: Place?, max_overlays: Number?, leads: Mentions, omits: Number? }

// Overlay i is named oi, and board i is named bi.
pub data World { board: Board, other_board: Board?, overlays: List<Overlay> }
  where overlays.size <= 5

data Fact { path: Text, name: Name, value: Value, overlay: Text? }
data Flat { nodes: List<Text>, facts: List<Fact>, last_deleter: Map<Text, Text> = Map() }
data Clash { text: Text }

pub fn World.boards(self) -> List<Board> {
  if @other_board is some(other) { [@board, other] } else { [@board] }
}

fn is_within(path: Str, top: Str) -> Bool { path == top or path.starts_with("{top}/") }

fn Board.nodes(self) -> List<Text> {
  places = Place.all.filter(place => not (@lacks is some(top) and is_within(place.path, top.path)))
  places.map(place => "{place.path}")
}

fn Settings.pairs(self) -> List<(Name, Value)> {
  match self {
    :none_set => []
    :one(name, value) => [(name, value)]
    :both(:p, first, second) => [(:p, first), (:q, second)]
    :both(:q, first, second) => [(:q, first), (:p, second)]
  }
}

fn Settings.lines(self) -> Text {
  @pairs().map(((name, value)) => "{name.name} = {value.name}\n").join("")
}

fn World.needed_by(self, index: Int) -> List<Mention> {
  @overlays[index].needs.filter(other => other.number < index)
}

fn World.excluded_by(self, index: Int) -> List<Mention> {
  @overlays[index].excludes.filter(other => other.number != index and other.number < @overlays.size)
}

fn World.allowed_on(self, board: Board) -> List<Mention> {
  var allowed = List<Mention>()
  for lead in board.leads {
    if lead.number < @overlays.size { @allow(edit allowed, lead) }
  }

  for number in 0..@overlays.size {
    if number != board.omits { @allow(edit allowed, Mention { number, starts_line: true }) }
  }

  allowed
}

fn World.allow(self, edit allowed: List<Mention>, overlay: Mention) {
  if allowed.any(other => other.number == overlay.number) { return }
  for needed in @needed_by(overlay.number) { @allow(edit allowed, needed) }
  allowed.push(overlay)
}

fn listed(keyword: Str, mentions: [Mention]) -> Text {
  var text = ""
  for at, mention in mentions {
    if at == 0 or mention.starts_line { text.add("\n{keyword}") }
    text.add(" o{mention.number}")
  }

  "{text}\n"
}

pub fn World.description(self) -> Text {
  var text = ""
  for index, board in @boards() {
    text.add("board b{index}\n")
    text.add(listed("allow", @allowed_on(board)))
    if board.max_overlays is some(limit) { text.add("max-overlays {limit}\n") }
    for path in board.nodes() { text.add("node {path}\np = off\n") }
  }

  for index, overlay in @overlays {
    text.add("overlay o{index}\n")
    text.add(listed("needs", @needed_by(index)))
    text.add(listed("excludes", @excluded_by(index)))
    for step in overlay.steps {
      text.add(match step {
        :add(place, settings) => "add {place.path}\n{settings.lines()}"
        :patch(place, settings) => "patch {place.path}\n{settings.lines()}"
        :delete(place) => "delete {place.path}\n"
      })
    }
  }

  text
}

// The overlays at these positions in the board's list.
fn World.picked(self, board: Board, picks: [Int]) -> List<Int> {
  allowed = @allowed_on(board)
  picks.map(pick => Int(allowed[pick].number))
}

fn World.permits(self, board: Board, picks: [Int]) -> Bool {
  if board.max_overlays is some(limit) and picks.size > limit { return false }
  set = @picked(board, picks)
  set.all(
    index => @needed_by(index).all(other => set.has(other.number))
      and not @excluded_by(index).any(other => set.has(other.number))
  )
}

fn World.permitted_on(self, board: Board) -> List<List<Int>> {
  var subsets: List<List<Int>> = [[]]
  for pick in 0..@allowed_on(board).size { subsets.append(subsets.map(picks => picks + [pick])) }
  subsets.sorted().filter(picks => @permits(board, picks))
}

// All that the checker should print.
pub fn World.report(self) -> Text {
  var text = ""
  for number, board in @boards() {
    for picks in @permitted_on(board) { text.add(@line(number, picks)) }
  }

  text
}

// Some board has a `node` for this place, or some overlay has an `add`.
fn World.has(self, place: Place) -> Bool {
  @boards().any(board => board.nodes().has(place.path))
    or @overlays.any(
      overlay => overlay.steps.any(step => step is :add(added, _) and added == place)
    )
}

// All the warnings that the checker should give.
pub fn World.warnings(self) -> List<Text> {
  var warnings = List<Text>()
  for index in 0..@overlays.size {
    if not @boards().any(board => @allowed_on(board).any(own => own.number == index)) {
      warnings.push("no board allows o{index}")
    }
  }

  for number, board in @boards() {
    for pick, own in @allowed_on(board) {
      if not @permitted_on(board).any(picks => picks.has(pick)) {
        warnings.push("b{number} allows o{own.number}, but no permitted combination has it")
      }
    }
  }

  for index, overlay in @overlays {
    for step in overlay.steps {
      if step is :delete(place) and not @has(place) {
        warnings.push_unique("o{index} deletes {place.path}, but nothing has that node")
      }
    }
  }

  warnings
}

// The verdict on board `number` with the overlays at these positions in its list.
pub fn World.line(self, number: Int, picks: [Int]) -> Text {
  set = @picked(@boards()[number], picks)
  title = "b{number}{set.map(index => " + o{index}").join("")}"
  nodes = @boards()[number].nodes()
  facts = nodes.map(path => Fact { path, name: :p, value: :off, overlay: none })
  var flat = Flat { nodes, facts }
  for index in set {
    needs = @needed_by(index).map(needed => "o{needed.number}")
    for step in @overlays[index].steps {
      flat.apply(step, "o{index}", needs) catch clash {
        return "{title}: conflict at {clash.text}\n"
      }
    }
  }

  "{title}: clean\n"
}

fn Flat.apply(edit self, step: Step, overlay: Str, needs: [Text]) {
  match step {
    :add(place, settings) => @write(place.parent, place.path, settings, overlay)
    :patch(place, settings) => @write(place.path, place.path, settings, overlay)
    :delete(place) => {
      @check_deletion(place.path, overlay, needs)
      for path in @nodes {
        if is_within(path, place.path) { @last_deleter[path] = overlay }
      }

      @nodes.retain(path => not is_within(path, place.path))
      @facts.retain(fact => not is_within(fact.path, place.path))
    }
  }
}

fn Flat.check_deletion(self, top: Str, overlay: Str, needs: [Text]) {
  lost = @facts.filter(
    fact => is_within(fact.path, top)
      and fact.overlay is some(setter)
      and setter != overlay
      and not needs.has(setter)
  )

  // A space sorts before all that a name can hold, so these paths compare part by part.
  first = lost.min_by(fact => (fact.path.replace("/", " "), fact.name.name)) else return
  same = lost.filter(fact => fact.path == first.path and fact.name == first.name)
  earlier = "{same.filter_map(fact => fact.overlay).join(" and ")} set {first.value.name}"
  fail Clash { text: "{first.path}:{first.name.name}: {earlier}, but {overlay} deletes {top}" }
}

fn Flat.write(edit self, needed: Str, path: Str, settings: Settings, overlay: Str) {
  if needed != "/" and not @nodes.has(needed) {
    property = if settings.pairs().first() is some((name, _)) { ":{name.name}" } else { "" }
    why = if @last_deleter.get(needed) is some(who) { "{who} deleted" } else { "the board has no" }
    fail Clash { text: "{path}{property}: {why} {needed}, but {overlay} needs it" }
  }

  @nodes.push_unique(path)
  for (name, value) in settings.pairs() {
    rivals = @facts.filter(
      fact => fact.path == path
        and fact.name == name
        and fact.value != value
        and fact.overlay is not none
    )
    if rivals.first() is some(rival) {
      earlier = "{rivals.filter_map(fact => fact.overlay).join(" and ")} set {rival.value.name}"
      fail Clash { text: "{path}:{name.name}: {earlier}, but {overlay} sets {value.name}" }
    }

    @facts.push_unique(Fact { path, name, value, overlay })
  }
}
