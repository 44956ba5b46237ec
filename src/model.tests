// A slow, plain version of the whole checker, which calls none of its code. It keeps a tree as flat
// lists, tries every subset of the overlays, and applies each one from the bare board.

// There are few places, names and values, so that overlays often meet.
pub table Place | path: Str | parent: Str {
  a             | "/a"      | "/"
  a_b           | "/a/b"    | "/a"
  a_b_c         | "/a/b/c"  | "/a/b"
  a_bc          | "/a/b-c"  | "/a"
  ab            | "/ab"     | "/"
}

pub type Name = p | q
pub type Value = on | off | unset
pub type Settings = none_set | one(Name, Value) | both(first: Name, Value, Value)

// The nodes that may use resources. Only the two devices on /a compete for their address.
pub table Spot | path: Str       | parent: Str | address: Str {
  a            | "/a"            | "/"         | ""
  a_x          | "/a/x@1"        | "/a"        | "1"
  a_y          | "/a/b@1"        | "/a"        | "1"
  a_b          | "/a/b"          | "/a"        | ""
  ab_x         | "/ab/x@1"       | "/ab"       | "1"
  a_x_port     | "/a/x@1/port@1" | "/a/x@1"    | "1"
  root         | "/"             | "/"         | ""
}

pub table Pin | text: Str {
  irq9        | "irq9"
  irq10       | "irq10"
  one         | "1"
}

pub table Status | text: Str {
  okay           | "okay"
  disabled       | "disabled"
  quoted         | `"disabled"`
}

pub type Pins = List<Pin> where it.size <= 2
pub data Wiring { spot: Spot, pins: Pins, status: Status? }
pub type Wirings = List<Wiring> where it.size <= 4

pub type Step =
  | add(Place, Settings)
  | patch(Place, Settings)
  | delete(Place)
  | plug(Wiring)        // An `add`.
  | rewire(Wiring)      // A `patch`.
  | unset_status(Spot)  // A `patch`.
  | unplug(Spot)        // A `delete`, or nothing for the root.

pub type Steps = List<Step> where it.size <= 3
pub type Number = Int where 0 <= it < 5

// An overlay in a list of names, which may take several lines.
pub data Mention { number: Number, starts_line: Bool }
pub type Mentions = List<Mention> where it.size <= 3

// Only earlier overlays count in `needs`, and any others in `excludes`.
pub data Overlay { steps: Steps, needs: Mentions, excludes: Mentions }

// A board has every node but `lacks` and those beneath it, and each has `p = off`. It allows the
// overlays in `leads` first, and then the rest but `omits`. Whatever one needs is put before it.
// It also has each of its `wirings` that doesn't get it refused.
pub data Board {
  lacks: Place?,
  max_overlays: Number?,
  leads: Mentions,
  omits: Number?,
  wirings: Wirings = [],
}

// Overlay i is named oi, and board i is named bi.
pub data World { board: Board, other_board: Board?, overlays: List<Overlay> }
  where overlays.size <= 5

// A `node`, an `add` or a `patch`. A pair with no value is an `unset`.
data Block { path: Text, pairs: List<(Text, Text?)>, pins: List<Pin> = [] }
data Fact { path: Text, name: Text, value: Text, overlay: Text? }
data Unset { path: Text, name: Text, overlay: Text }

// A node and a resource, as it's printed. `bus` is the parent for an address, and empty for a name.
data Use { path: Text, resource: Text, bus: Text }

data Flat {
  nodes: List<Text> = [],
  facts: List<Fact> = [],
  unsets: List<Unset> = [],
  pins: List<(Text, Pin)> = [],
  last_deleter: Map<Text, Text> = Map(),
  takers: Map<Use, Text> = Map(),
}

data Clash { text: Text }

pub fn World.boards(self) -> List<Board> {
  if @other_board is some(other) { [@board, other] } else { [@board] }
}

fn is_within(path: Str, top: Str) -> Bool {
  top == "/" or path == top or path.starts_with("{top}/")
}

// The board's `node` blocks, if it had these wirings. One whose parent is missing is left out.
fn Board.blocks_with(self, wirings: [Wiring]) -> List<Block> {
  places = Place.all.filter(place => not (@lacks is some(top) and is_within(place.path, top.path)))
  var blocks = places.map(place => Settings.one(:p, :off).block(place))
  for wiring in wirings {
    wired = wiring.block()
    if edit blocks.first_where(block => block.path == wired.path) is some(block) {
      block.pins.extend(wired.pins)
      if not block.pairs.any(((name, _)) => name == "status") { block.pairs.extend(wired.pairs) }
    } else if wiring.spot is :root or blocks.any(block => block.path == wiring.spot.parent) {
      blocks.push(wired)
    }
  }

  blocks
}

fn Board.blocks(self) -> List<Block> {
  var kept = List<Wiring>()
  for wiring in @wirings {
    if refusal(@blocks_with(kept + [wiring])) is none { kept.push(wiring) }
  }

  @blocks_with(kept)
}

// Returns the position of the block at which a board is refused, and why.
fn refusal(blocks: [Block]) -> (Int, Text)? {
  held = bare(blocks).held()
  for at, block in blocks {
    for own in held.filter(use => use.path == block.path) {
      for earlier in blocks[..at] {
        if held.has(Use { ..own, path: earlier.path }) {
          return (at, "{earlier.path} and {own.path} both hold {own.resource}")
        }
      }
    }
  }

  none
}

// Returns a file with just this board and all its wirings, and the line and words of its refusal.
pub fn Board.with_every_wiring(self) -> (Text, Text?) {
  blocks = @blocks_with(@wirings)
  texts = blocks.map(block => block.lines("node"))
  complaint = refusal(blocks).map(((at, why)) => "{texts[..at].join("").count("\n") + 2}: {why}")
  ("board b\n{texts.join("")}", complaint)
}

fn Settings.pairs(self) -> List<(Name, Value)> {
  match self {
    :none_set => []
    :one(name, value) => [(name, value)]
    :both(:p, first, second) => [(:p, first), (:q, second)]
    :both(:q, first, second) => [(:q, first), (:p, second)]
  }
}

fn Value.text(self) -> Text? {
  if self is :unset { none } else { "{@name}" }
}

fn Settings.block(self, place: Place) -> Block {
  Block { path: place.path, pairs: @pairs().map(((name, value)) => ("{name.name}", value.text())) }
}

fn Wiring.block(self) -> Block {
  var block = Block { path: @spot.path, pairs: [], pins: @pins }
  if @status is some(status) { block.pairs.push(("status", status.text)) }
  block
}

fn Block.lines(self, keyword: Str) -> Text {
  properties = @pairs.map(((name, value)) => if value is some(text) {
    "{name} = {text}\n"
  } else {
    "unset {name}\n"
  })

  "{keyword} {@path}\n{@pins.map(pin => "uses {pin.text}\n").join("")}{properties.join("")}"
}

// What a step comes to. `needed` is the node that has to be there.
type Line = write(keyword: Text, needed: Text, Block) | delete(Text) | nothing

fn Step.line(self) -> Line {
  match self {
    :add(place, settings) => :write("add", place.parent, settings.block(place))
    :patch(place, settings) => :write("patch", place.path, settings.block(place))
    :delete(place) => :delete(place.path)
    :plug(wiring) => :write("add", wiring.spot.parent, wiring.block())
    :rewire(wiring) => :write("patch", wiring.spot.path, wiring.block())
    :unset_status(spot) =>
      :write("patch", spot.path, Block { path: spot.path, pairs: [("status", none)] })
    :unplug(:root) => :nothing
    :unplug(spot) => :delete(spot.path)
  }
}

fn World.needed_by(self, index: Int) -> List<Mention> {
  @overlays[index].needs.filter(other => other.number < index)
}

fn World.excluded_by(self, index: Int) -> List<Mention> {
  @overlays[index].excludes.filter(other => other.number != index and other.number < @overlays.size)
}

fn World.allowed_on(self, board: Board) -> List<Mention> {
  var allowed = List<Mention>()
  for lead in board.leads {
    if lead.number < @overlays.size { @allow(edit allowed, lead) }
  }

  for number in 0..@overlays.size {
    if number != board.omits { @allow(edit allowed, Mention { number, starts_line: true }) }
  }

  allowed
}

fn World.allow(self, edit allowed: List<Mention>, overlay: Mention) {
  if allowed.any(other => other.number == overlay.number) { return }
  for needed in @needed_by(overlay.number) { @allow(edit allowed, needed) }
  allowed.push(overlay)
}

fn listed(keyword: Str, mentions: [Mention]) -> Text {
  var text = ""
  for at, mention in mentions {
    if at == 0 or mention.starts_line { text.add("\n{keyword}") }
    text.add(" o{mention.number}")
  }

  "{text}\n"
}

pub fn World.description(self) -> Text {
  var text = ""
  for index, board in @boards() {
    text.add("board b{index}\n")
    text.add(listed("allow", @allowed_on(board)))
    if board.max_overlays is some(limit) { text.add("max-overlays {limit}\n") }
    for block in board.blocks() { text.add(block.lines("node")) }
  }

  for index, overlay in @overlays {
    text.add("overlay o{index}\n")
    text.add(listed("needs", @needed_by(index)))
    text.add(listed("excludes", @excluded_by(index)))
    for step in overlay.steps {
      text.add(match step.line() {
        :write(keyword, _, block) => block.lines(keyword)
        :delete(top) => "delete {top}\n"
        :nothing => ""
      })
    }
  }

  text
}

// The overlays at these positions in the board's list.
fn World.picked(self, board: Board, picks: [Int]) -> List<Int> {
  allowed = @allowed_on(board)
  picks.map(pick => Int(allowed[pick].number))
}

fn World.permits(self, board: Board, picks: [Int]) -> Bool {
  if board.max_overlays is some(limit) and picks.size > limit { return false }
  set = @picked(board, picks)
  set.all(
    index => @needed_by(index).all(other => set.has(other.number))
      and not @excluded_by(index).any(other => set.has(other.number))
  )
}

fn World.permitted_on(self, board: Board) -> List<List<Int>> {
  var subsets: List<List<Int>> = [[]]
  for pick in 0..@allowed_on(board).size { subsets.append(subsets.map(picks => picks + [pick])) }
  subsets.sorted().filter(picks => @permits(board, picks))
}

// All that the checker should print.
pub fn World.report(self) -> Text {
  var text = ""
  for number, board in @boards() {
    for picks in @permitted_on(board) { text.add(@line(number, picks)) }
  }

  text
}

// Some board has a `node` for this path, or some overlay has an `add`.
fn World.has(self, path: Str) -> Bool {
  @boards().any(board => board.blocks().any(block => block.path == path))
    or @overlays.any(
      overlay => overlay.steps.any(
        step => step.line() is :write("add", _, block) and block.path == path
      )
    )
}

// All the warnings that the checker should give.
pub fn World.warnings(self) -> List<Text> {
  var warnings = List<Text>()
  for index in 0..@overlays.size {
    if not @boards().any(board => @allowed_on(board).any(own => own.number == index)) {
      warnings.push("no board allows o{index}")
    }
  }

  for number, board in @boards() {
    for pick, own in @allowed_on(board) {
      if not @permitted_on(board).any(picks => picks.has(pick)) {
        warnings.push("b{number} allows o{own.number}, but no permitted combination has it")
      }
    }
  }

  for index, overlay in @overlays {
    for step in overlay.steps {
      if step.line() is :delete(top) and not @has(top) {
        warnings.push_unique("o{index} deletes {top}, but nothing has that node")
      }
    }
  }

  warnings
}

// The verdict on board `number` with the overlays at these positions in its list.
pub fn World.line(self, number: Int, picks: [Int]) -> Text {
  set = @picked(@boards()[number], picks)
  title = "b{number}{set.map(index => " + o{index}").join("")}"
  var flat = bare(@boards()[number].blocks())
  for index in set {
    needs = @needed_by(index).map(needed => "o{needed.number}")
    flat.apply(@overlays[index].steps, "o{index}", needs) catch clash {
      return "{title}: conflict at {clash.text}\n"
    }
  }

  "{title}: clean\n"
}

fn bare(blocks: [Block]) -> Flat {
  var flat = Flat {}
  for block in blocks {
    path = block.path
    flat.nodes.push(path)
    for (name, given) in block.pairs {
      value = given else panic("a board unsets nothing")
      flat.facts.push(Fact { path, name, value, overlay: none })
    }

    for pin in block.pins { flat.pins.push_unique((path, pin)) }
  }

  flat
}

fn Flat.apply(edit self, steps: [Step], overlay: Str, needs: [Text]) {
  before = @held()
  for step in steps {
    match step.line() {
      :write(_, needed, block) => @write(needed, block, overlay)
      :delete(top) => @delete(top, overlay, needs)
      :nothing => {}
    }
  }

  @judge(before, overlay, needs)
}

// Returns all that the nodes hold, in the order in which it's judged.
fn Flat.held(self) -> List<Use> {
  var uses = @pins.map(((path, pin)) => Use { path, resource: pin.text, bus: "" })
  for spot in Spot.all {
    if spot.address != "" and @nodes.has(spot.path) {
      uses.push(Use { path: spot.path, resource: "address {spot.address}", bus: spot.parent })
    }
  }

  uses
    .filter(use => not @is_off(use.path))
    .sorted_by(use => (use.path.replace("/", " "), use.bus == "", "{use.resource}"))
}

fn Flat.is_off(self, path: Str) -> Bool {
  @nodes.any(
    top => is_within(path, top)
      and @facts.last_where(fact => fact.path == top and fact.name == "status") is some(latest)
      and latest.value is "disabled" | `"disabled"`
  )
}

fn Flat.judge(edit self, before: [Use], overlay: Str, needs: [Text]) {
  now = @held()
  for freed in before.filter(use => not now.has(use)) {
    if @takers.swap_remove(freed) is some(taker) and not needs.has(taker) {
      fail Clash { text: "{freed.path}: {taker} took {freed.resource}, but {overlay} frees it" }
    }
  }

  var holders = before.filter(use => now.has(use))
  for taken in now.filter(use => not before.has(use)) {
    if holders.first_where(use => Use { ..use, path: taken.path } == taken) is some(rival) {
      earlier = "{@takers.get(rival) else "the board"} took {rival.resource} for {rival.path}"
      fail Clash { text: "{taken.path}: {earlier}, but {overlay} needs it" }
    }

    holders.push(taken)
    @takers[taken] = overlay
  }
}

fn Flat.delete(edit self, top: Str, overlay: Str, needs: [Text]) {
  @check_deletion(top, overlay, needs)
  for path in @nodes {
    if is_within(path, top) { @last_deleter[path] = overlay }
  }

  @nodes.retain(path => not is_within(path, top))
  @facts.retain(fact => not is_within(fact.path, top))
  @unsets.retain(unset => not is_within(unset.path, top))
  @pins.retain(((path, _)) => not is_within(path, top))
}

fn Flat.check_deletion(self, top: Str, overlay: Str, needs: [Text]) {
  lost = @facts.filter(
    fact => is_within(fact.path, top)
      and fact.overlay is some(setter)
      and setter != overlay
      and not needs.has(setter)
  )

  // A space sorts before all that a name can hold, so these paths compare part by part.
  first = lost.min_by(fact => (fact.path.replace("/", " "), "{fact.name}")) else return
  same = lost.filter(fact => fact.path == first.path and fact.name == first.name)
  earlier = "{same.filter_map(fact => fact.overlay).join(" and ")} set {first.value}"
  fail Clash { text: "{first.path}:{first.name}: {earlier}, but {overlay} deletes {top}" }
}

fn Flat.write(edit self, needed: Str, block: Block, overlay: Str) {
  path = block.path
  if needed != "/" and not @nodes.has(needed) {
    property = if block.pairs.first() is some((name, _)) { ":{name}" } else { "" }
    why = if @last_deleter.get(needed) is some(who) { "{who} deleted" } else { "the board has no" }
    fail Clash { text: "{path}{property}: {why} {needed}, but {overlay} needs it" }
  }

  @nodes.push_unique(path)
  for pin in block.pins { @pins.push_unique((path, pin)) }
  for (name, given) in block.pairs {
    if given is some(value) {
      @set(path, name, value, overlay)
    } else {
      @unset(path, name, overlay)
    }
  }
}

// The values that overlays have given this property.
fn Flat.overlays_facts(self, path: Str, name: Str) -> List<Fact> {
  @facts.filter(fact => fact.path == path and fact.name == name and fact.overlay is not none)
}

fn Flat.set(edit self, path: Str, name: Str, value: Str, overlay: Str) {
  unsets = @unsets.filter(unset => unset.path == path and unset.name == name)
  if not unsets.is_empty() {
    earlier = "{unsets.map(unset => unset.overlay).join(" and ")} unset it"
    fail Clash { text: "{path}:{name}: {earlier}, but {overlay} sets {value}" }
  }

  rivals = @overlays_facts(path, name).filter(fact => fact.value != value)
  if rivals.first() is some(rival) {
    earlier = "{rivals.filter_map(fact => fact.overlay).join(" and ")} set {rival.value}"
    fail Clash { text: "{path}:{name}: {earlier}, but {overlay} sets {value}" }
  }

  @facts.push_unique(Fact { path, name, value, overlay })
}

fn Flat.unset(edit self, path: Str, name: Str, overlay: Str) {
  rivals = @overlays_facts(path, name)
  if rivals.first() is some(rival) {
    earlier = "{rivals.filter_map(fact => fact.overlay).join(" and ")} set {rival.value}"
    fail Clash { text: "{path}:{name}: {earlier}, but {overlay} unsets it" }
  }

  @facts.retain(fact => not (fact.path == path and fact.name == name))
  @unsets.push_unique(Unset { path, name, overlay })
}
