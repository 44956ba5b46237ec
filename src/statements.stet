// Reads one line of a description. README.md describes the format.
import unicode
import ./overlays { PathBelowRoot }
import ./tree { NodePath }

pub type Statement =
  | board(name: Text)
  | allow(overlays: List<Text>)
  | max_overlays(Size)
  | node(NodePath)
  | overlay(name: Text)
  | needs(overlays: List<Text>)
  | excludes(overlays: List<Text>)
  | add(NodePath)
  | patch(NodePath)
  | delete(PathBelowRoot)
  | set(property: Text, value: Text)
  | unset(properties: List<Text>)
  | uses(resources: List<Text>)

pub data BadLine { message: Text }

const name_punctuation = ascii_set("_-.,+@#?")
const ascii_breaks = ascii_set_where(byte => is_line_break(Char(byte)))

const keywords: List<Text> = [
  "board", "allow", "max-overlays", "node", "overlay", "needs", "excludes", "add", "patch",
  "delete", "unset", "uses",
]

// No name has a comma that was meant to separate it from another, and so names something else.
spec fn Statement.has_no_stray_comma(self) -> Bool {
  match self {
    :uses(resources) => every name in resources { not name.bytes.has(',') }
    :unset(properties) => every name in properties { has_no_outer_comma(name) }
    :set(property, _) => has_no_outer_comma(property)
    else => true
  }
}

spec fn has_no_outer_comma(name: Str) -> Bool {
  name.bytes.first() != ',' and name.bytes.last() != ','
}

// If it sets a `status`, there's no doubt whether that's meant to switch the node off.
spec fn Statement.has_no_unknown_status(self) -> Bool {
  :set(property, value) = self else return true
  property != "status"
    or value is ("okay" | "ok" | "reserved" | "fail" | "disabled" | `"okay"` | `"ok"` | `"reserved"`
      | `"fail"` | `"disabled"`)
}

// Returns none for a line that's blank, or only a comment.
pub fn parse(line: [u8]) -> Statement? {
  claim if succeeds and result is some(statement) { statement.has_no_stray_comma() }
  claim if succeeds and result is some(statement) { statement.has_no_unknown_status() }

  whole = line.utf8() else fail BadLine { message: "the line isn't UTF-8" }
  comment_at = comment_start(whole)
  refuse_line_breaks(whole, comment: whole[comment_at..])
  text = whole[..comment_at].trim()
  if text.cut('=') is (name, some(value)) { return set_statement(name.trim(), value.trim()) }

  words = text.words().list()
  keyword = try words.first()
  operands = words[1..]
  match keyword {
    "board" => :board(checked_name(only(operands, keyword)))
    "allow" => :allow(names(operands, keyword))
    "max-overlays" => :max_overlays(count(only(operands, keyword)))
    "node" => :node(path(only(operands, keyword)))
    "overlay" => :overlay(checked_name(only(operands, keyword)))
    "needs" => :needs(names(operands, keyword))
    "excludes" => :excludes(names(operands, keyword))
    "add" => :add(path(only(operands, keyword)))
    "patch" => :patch(path(only(operands, keyword)))
    "delete" => :delete(path_below_root(only(operands, keyword)))
    "unset" => :unset(property_names(operands, keyword))
    "uses" => :uses(at_least_one(operands, keyword).map(resource_name))
    else => fail BadLine { message: "`{keyword}` isn't a keyword, and the line has no `=`" }
  }
}

// A comment begins with `//` at the start of a word, outside double quotes. If there's none, this
// returns the end of the line.
fn comment_start(line: Str) -> Size {
  var is_quoted = false, is_escaped = false
  for at, byte in line.bytes {
    if is_escaped {
      is_escaped = false
    } else if byte == '"' {
      is_quoted = not is_quoted
    } else if is_quoted {
      is_escaped = byte == '\\'
    } else if line.bytes[at..].starts_with("//") and (at == 0 or line[at - 1].is_space()) {
      return at
    }
  }

  if is_quoted { fail BadLine { message: "a quote isn't closed" } }
  line.size
}

// An editor would show what follows a break as a line of its own. Here it would be skipped with the
// comment, or read as more words of the statement.
fn refuse_line_breaks(line: Str, comment: Str) {
  // Most lines needn't be decoded for this.
  if line.is_ascii() and line.trim().find_in(ascii_breaks) is none { return }

  advice = "end lines with LF or CR LF"
  if comment.trim().chars.any(is_line_break) {
    fail BadLine { message: "the comment has a line break in it: {advice}" }
  }

  if unicode.trim(line).chars.any(is_line_break) {
    fail BadLine { message: "the line has a line break in it: {advice}" }
  }
}

fn is_line_break(char: Char) -> Bool {
  char is '\r' | '\u{b}' | '\u{c}' | '\u{85}' | '\u{2028}' | '\u{2029}'
}

fn set_statement(name: Str, value: Str) -> Statement {
  // Otherwise a slip such as `excludes = radio` would silently change what's checked.
  refuse_keyword(name)

  if value.is_empty() { fail BadLine { message: "expected a value after `=`" } }

  // Verdicts quote values, and mustn't be able to drive a terminal or forge a line.
  if value.chars.any(char => char != '\t' and char.is_unsafe_to_print()) {
    fail BadLine { message: "the value has a control character" }
  }

  if name == "status" and unquoted(value) is not "okay" | "ok" | "reserved" | "fail" | "disabled" {
    allowed = "okay, ok, reserved, fail or disabled"
    fail BadLine { message: "`status` has to be exactly {allowed}, bare or in double quotes" }
  }

  :set(property_name(name), value)
}

fn unquoted(value: Str) -> Str { value.strip_prefix(`"`)?.strip_suffix(`"`) else value }

fn property_names(operands: [Str], keyword: Str) -> List<Text> {
  claim if succeeds {
    every name in result { has_no_outer_comma(name) }
  }

  for name in operands { refuse_keyword(name) }
  at_least_one(operands, keyword).map(property_name)
}

// A comma inside the name is fine, as in `ti,dma`.
fn property_name(word: Str) -> Text {
  claim if succeeds { has_no_outer_comma(result) }

  if word.starts_with(",") or word.ends_with(",") {
    fail BadLine { message: "`{word}` begins or ends with a comma: names are separated by spaces" }
  }

  checked_name(word)
}

fn resource_name(word: Str) -> Text {
  claim if succeeds { not result.bytes.has(',') }

  if word.has(',') {
    fail BadLine { message: "`{word}` has a comma: names are separated by spaces" }
  }

  checked_name(word)
}

fn refuse_keyword(name: Str) {
  if keywords.has(name) {
    fail BadLine { message: "`{name}` is a keyword, so it can't name a property" }
  }
}

fn only(operands: [Str], keyword: Str) -> Text {
  [operand] = operands else fail BadLine { message: "expected one word after `{keyword}`" }
  operand
}

fn at_least_one(operands: [Str], keyword: Str) -> [Str] {
  if operands.is_empty() {
    fail BadLine { message: "expected a name after `{keyword}`" }
  }

  operands
}

fn names(operands: [Str], keyword: Str) -> List<Text> {
  at_least_one(operands, keyword).map(checked_name)
}

fn checked_name(word: Str) -> Text {
  if word.is_empty() { fail BadLine { message: "a name is missing" } }
  if not word.bytes.all(byte => byte.is_letter() or byte.is_digit() or name_punctuation.has(byte)) {
    fail BadLine { message: "`{word}` isn't a name: use ASCII letters, digits and _-.,+@#?" }
  }

  word
}

fn count(word: Str) -> Size {
  if word.parse_digits(10) is some(number) and Size.of(number) is some(size) { return size }
  fail BadLine { message: "`{word}` isn't a number of overlays" }
}

fn path(word: Str) -> NodePath {
  below_root = word.strip_prefix("/") else fail BadLine { message: "a path has to begin with `/`" }
  if below_root.is_empty() { [] } else { below_root.split('/').map(checked_name) }
}

fn path_below_root(word: Str) -> PathBelowRoot {
  PathBelowRoot.of(path(word)) else fail BadLine { message: "the root can't be deleted" }
}
