// Boards, paths and sizes for the tests of several modules.
import ./catalog
import ./combinations { Board }
import ./descriptions
import ./tree { NodePath }

pub type BatchSize = Int where 1 <= it <= 5

pub fn split(path: Str) -> NodePath { path.split('/').map(part => "{part}") }

pub fn linked(text: Str) -> List<Board> { catalog.link(descriptions.read("in", text)) }

// Overlay b changes something before it conflicts with a. With c between them, it doesn't conflict.
pub const clashing = """
  board x
    allow a c b d
  overlay a
    add /bus
      clock = 1
  overlay b
    add /half
    add /bus
      clock = 2
  overlay c
    needs a
    delete /bus
  overlay d
    patch /half
  """
