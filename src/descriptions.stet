// Reads a file's statements into boards and overlays, whose names aren't looked up yet.
import ./overlays { Change, Property }
import ./statements { BadLine, Statement }
import ./tree { Decision, NodePath }

pub data Location { file: Text, line: Int }
pub data Mistake { at: Location, message: Text }

// A name, and where it's written.
pub data Mention { name: Text, at: Location }

pub type Description = board(BoardDescription) | overlay(OverlayDescription)

// The nodes are in the order that they were declared, so each comes after its parent.
pub data BoardDescription {
  title: Mention,
  allowed: List<Mention> = [],
  max_overlays: Size? = none,
  nodes: Map<NodePath, Node> = Map(),
}

// `line` is where it's declared, in the board's file.
pub data Node { line: Int, properties: List<Property> = [], uses: List<Text> = [] }

pub data OverlayDescription {
  title: Mention,
  needs: List<Mention> = [],
  excludes: List<Mention> = [],
  changes: List<Change> = [],
}

// The lines that follow a `node`, an `add` or a `patch`.
data Block { properties: List<Property>, uses: List<Text> }

// `rest` is what follows line number `line`, and is none at the end. `put_back` is that line's
// statement, if it ended a block and so is still to be read.
type Reader { file: Str, rest: [u8]?, line: Int = 0, put_back: Statement? = none }

pub fn read(file: Str, contents: [u8]) -> List<Description> {
  var reader = Reader { file, rest: contents.strip_prefix("\u{feff}") else contents }
  reader.read_all() catch BadLine(bad) {
    fail Mistake { at: reader.location(), message: bad.message }
  }
}

fn Reader.read_all(edit self) -> List<Description> {
  var all = List<Description>()
  while @next() is some(statement) {
    match take statement {
      :board(name) => all.push(:board(BoardDescription { title: @mention(name) }))
      :allow(names) => open_board(edit all).allowed.append(@mentions(names))
      :max_overlays(limit) => open_board(edit all).limit_overlays(limit)
      :node(path) => @read_node(edit open_board(edit all), path)
      :overlay(name) => all.push(:overlay(OverlayDescription { title: @mention(name) }))
      :needs(names) => open_overlay(edit all).needs.append(@mentions(names))
      :excludes(names) => open_overlay(edit all).excludes.append(@mentions(names))
      :add(path) => {
        edit overlay = open_overlay(edit all)
        Block { properties, uses } = @read_block(may_unset: true)
        overlay.changes.push(:add(path, properties, uses))
      }
      :patch(path) => {
        edit overlay = open_overlay(edit all)
        Block { properties, uses } = @read_block(may_unset: true)
        overlay.changes.push(:patch(path, properties, uses))
      }
      :delete(path) => open_overlay(edit all).changes.push(:delete(path))

      // A block would have read these, if they belonged in one.
      :set(_, _) => fail bad("a property has to follow `node`, `add` or `patch`")
      :unset(_) => fail bad("`unset` has to follow `add` or `patch`")
      :uses(_) => fail bad("`uses` has to follow `node`, `add` or `patch`")
    }
  }

  all
}

fn Reader.read_node(edit self, edit board: BoardDescription, take path: NodePath) {
  if board.nodes.has(path) { fail bad("{tree.path_text(path)} is declared twice") }
  parent = tree.parent(path)
  if not parent.is_empty() and not board.nodes.has(parent) {
    fail bad("{tree.path_text(parent)} has to be declared first")
  }

  line = @line
  Block { properties, uses } = @read_block(may_unset: false)
  board.nodes[path] = Node { line, properties, uses }
}

// Reads up to the first statement that doesn't belong in the block.
fn Reader.read_block(edit self, may_unset: Bool) -> Block {
  var decisions = Map<Text, Decision>(), uses = List<Text>()
  while @next() is some(statement) {
    match statement {
      :set(name, value) => decide_once(edit decisions, name, :set(value))
      :unset(names) if may_unset => for name in names { decide_once(edit decisions, name, :unset) }
      :uses(names) => uses.extend(names)
      else => {
        @put_back = statement
        break
      }
    }
  }

  Block { properties: decisions.map((name, decision) => Property { name, decision }), uses }
}

fn decide_once(edit decisions: Map<Text, Decision>, name: Str, take decision: Decision) {
  earlier = decisions.put(name, decision) else return
  fail bad(match (earlier, decisions[name]) {
    (:set(_), :set(_)) => "`{name}` is set twice"
    (:unset, :unset) => "`{name}` is unset twice"
    else => "`{name}` is both set and unset"
  })
}

fn Reader.next(edit self) -> Statement? {
  if @put_back is not none { return @put_back.take() }
  while @rest is some(text) {
    (line, rest) = text.cut('\n')
    @rest = rest
    @line += 1
    statement = statements.parse(line)
    if statement is not none { return statement }
  }

  none
}

// A statement goes to the latest description, which has to be of the right kind.
fn open_board(edit all: List<Description>) -> edit BoardDescription fails BadLine {
  match edit latest(edit all) {
    :board(board) => board
    :overlay(_) => fail bad("an overlay takes `needs`, `excludes`, `add`, `patch` and `delete`")
  }
}

fn open_overlay(edit all: List<Description>) -> edit OverlayDescription fails BadLine {
  match edit latest(edit all) {
    :board(_) => fail bad("a board takes `allow`, `max-overlays` and `node`")
    :overlay(overlay) => overlay
  }
}

fn latest(edit all: List<Description>) -> edit Description fails BadLine {
  all.last() else fail bad("expected `board` or `overlay` first")
}

fn BoardDescription.limit_overlays(edit self, limit: Size) {
  if @max_overlays is not none { fail bad("`max-overlays` is given twice") }
  @max_overlays = limit
}

fn Reader.location(self) -> Location { Location { file: @file, line: @line } }

fn Reader.mention(self, name: Str) -> Mention { Mention { name, at: @location() } }

fn Reader.mentions(self, names: [Text]) -> List<Mention> { names.map(name => @mention(name)) }

fn bad(message: Str) -> BadLine { BadLine { message } }
