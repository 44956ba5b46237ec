// Reads a file's statements into boards and overlays, whose names aren't looked up yet.
import ./overlays { Change, Property }
import ./statements { BadLine, Statement }
import ./tree { NodePath }

pub data Location { file: Text, line: Int }
pub data Mistake { at: Location, message: Text }

// A name, and where it's written.
pub data Mention { name: Text, at: Location }

pub type Description = board(BoardDescription) | overlay(OverlayDescription)

// The nodes are in the order that they were declared, so each comes after its parent.
pub data BoardDescription {
  title: Mention,
  allowed: List<Mention> = [],
  max_overlays: Size? = none,
  nodes: Map<NodePath, Node> = Map(),
}

// `line` is where it's declared, in the board's file.
pub data Node { line: Int, properties: List<Property> = [], uses: List<Text> = [] }

pub data OverlayDescription {
  title: Mention,
  needs: List<Mention> = [],
  excludes: List<Mention> = [],
  changes: List<Change> = [],
}

// `block_names` has the properties of the open `node`, `add` or `patch`, or is none outside one.
type Reader { descriptions: List<Description> = [], block_names: Map<Text, Verb>? = none }
type Verb = set | unset

pub fn read(file: Str, contents: [u8]) -> List<Description> {
  var reader = Reader {}, line_number = 0
  for line in (contents.strip_prefix("\u{feff}") else contents).split('\n') {
    line_number += 1
    at = Location { file, line: line_number }
    reader.read_line(line, at) catch BadLine(bad) { fail Mistake { at, message: bad.message } }
  }

  reader.descriptions
}

fn Reader.read_line(edit self, line: [u8], at: Location) {
  statement = statements.parse(line) else return
  if statement is :set(property, _) {
    edit names = @block_names else fail bad("a property has to follow `node`, `add` or `patch`")
    name_once(edit names, property, :set)
  } else if statement is :unset(properties) {
    if edit @block_names is some(names) and @descriptions.last() is some(:overlay(_)) {
      for name in properties { name_once(edit names, name, :unset) }
    } else {
      fail bad("`unset` has to follow `add` or `patch`")
    }
  } else if statement is :uses(_) {
    if @block_names is none { fail bad("`uses` has to follow `node`, `add` or `patch`") }
  } else {
    @block_names = if statement is :node(_) | :add(_) | :patch(_) { Map() } else { none }
  }

  match statement {
    :board(name) => @descriptions.push(:board(BoardDescription { title: Mention { name, at } }))
    :overlay(name) =>
      @descriptions.push(:overlay(OverlayDescription { title: Mention { name, at } }))
    else => {
      edit current = @descriptions.last() else fail bad("expected `board` or `overlay` first")
      match edit current {
        :board(board) => board.add(statement, at)
        :overlay(overlay) => overlay.add(statement, at)
      }
    }
  }
}

fn name_once(edit names: Map<Text, Verb>, name: Str, verb: Verb) {
  earlier = names.put(name, verb) else return
  if earlier == verb { fail bad("`{name}` is {verb.name} twice") }
  fail bad("`{name}` is both set and unset")
}

fn BoardDescription.add(edit self, statement: Statement, at: Location) {
  match statement {
    :allow(names) => @allowed.append(mentions(names, at))
    :max_overlays(limit) => {
      if @max_overlays is not none { fail bad("`max-overlays` is given twice") }
      @max_overlays = limit
    }
    :node(path) => {
      if @nodes.has(path) { fail bad("{tree.path_text(path)} is declared twice") }
      parent = tree.parent(path)
      if not parent.is_empty() and not @nodes.has(parent) {
        fail bad("{tree.path_text(parent)} has to be declared first")
      }

      @nodes[path] = Node { line: at.line }
    }
    :set(name, value) =>
      @nodes.value_at(@nodes.size - 1).properties.push(Property { name, decision: :set(value) })
    :uses(names) => @nodes.value_at(@nodes.size - 1).uses.extend(names)
    else => fail bad("a board takes `allow`, `max-overlays` and `node`")
  }
}

fn OverlayDescription.add(edit self, statement: Statement, at: Location) {
  match statement {
    :needs(names) => @needs.append(mentions(names, at))
    :excludes(names) => @excludes.append(mentions(names, at))
    :add(path) => @changes.push(:add(path, [], []))
    :patch(path) => @changes.push(:patch(path, [], []))
    :delete(path) => @changes.push(:delete(path))
    :set(name, value) => @add_property(Property { name, decision: :set(value) })
    :unset(names) => for name in names { @add_property(Property { name, decision: :unset }) }
    :uses(names) => match edit @changes[@changes.size - 1] {
      :add(_, _, uses) | :patch(_, _, uses) => uses.extend(names)
      :delete(_) => panic("a deletion opens no block of properties")
    }
    else => fail bad("an overlay takes `needs`, `excludes`, `add`, `patch` and `delete`")
  }
}

fn OverlayDescription.add_property(edit self, take property: Property) {
  match edit @changes[@changes.size - 1] {
    :add(_, properties, _) | :patch(_, properties, _) => properties.push(property)
    :delete(_) => panic("a deletion opens no block of properties")
  }
}

fn mentions(names: [Text], at: Location) -> List<Mention> {
  names.map(name => Mention { name, at })
}

fn bad(message: Str) -> BadLine { BadLine { message } }
