// No statement is read from both sides of a line break.
import server/scenarios { run_command, write_file }
import ../main { refused, run_on, with_tool }
import ../model { World }

test "a file whose lines end in CR isn't taken for one long comment" with scenarios {
  with_tool(() => {
    write_file("more", "// The new board.\rboard finch\rallow radio\r")
    expect run_command("boards overlays more")
      == refused("more:1: the comment has a line break in it: end lines with LF or CR LF")
  })
}

test "a lone CR or a form feed doesn't hide the next line" with scenarios {
  ending = each("\r", "\u{c}")
  complaint = "the line has a line break in it: end lines with LF or CR LF"
  start = "board finch\nallow x y\nnode /s\noverlay x\npatch /s\nuses g1{ending}"
  with_tool(() => {
    expect run_on("{start}{each("unset dma", "excludes y")}\noverlay y\npatch /s\ndma = 3\n")
      == refused("in:6: {complaint}")
    expect run_on("board finch\r\nallow x{ending}y\r\noverlay x\r\noverlay y\r\n")
      == refused("in:2: {complaint}")
  })
}

// All that Unicode counts as the end of a line.
table LineEnding      | text: Str {
  lf                  | "\n"
  cr_lf               | "\r\n"
  cr                  | "\r"
  vertical_tab        | "\u{b}"
  form_feed           | "\u{c}"
  next_line           | "\u{85}"
  line_separator      | "\u{2028}"
  paragraph_separator | "\u{2029}"
}

const comments: List<Text> = ["//", "// a = \"b", "//\tboard é // c", "// \u{200f}\u{5d0}"]

test "a comment never hides the next line" (world: World, place: u8, ending: LineEnding)
    with scenarios {
  lines = world.description().lines().map(line => "{line}")
  changed = place % lines.size
  var text = ""
  for at, line in lines {
    text.add("{line} {comments[at % comments.size]}")
    text.add(if at == changed { ending.text } else { "\n" })
  }

  with_tool(() => {
    result = run_on("{text}board last")
    if ending is :lf | :cr_lf {
      expect result.stdout == "{world.report()}last: clean\n"
    } else {
      complaint = "the comment has a line break in it: end lines with LF or CR LF"
      expect result == refused("in:{changed + 1}: {complaint}")
    }
  })
}

// A line of each kind, in an order that's valid.
const every_statement: List<Text> = [
  "board b", "allow x y z", "max-overlays 2", "node /a", "label = \"a b\" c", "uses p q",
  "overlay x", "overlay y", "overlay z", "needs x", "excludes y", "add /a/b", "unset dma irq",
  "patch /a", "mode = 1 // why", "// why not", "delete /a/b",
]

test "no line is read from both sides of a line break, wherever that is" with scenarios {
  changed = each(0..every_statement.size)
  line = every_statement[changed]
  above = every_statement[..changed].map(earlier => "{earlier}\n").join("")
  with_tool(() => {
    for ending in LineEnding.all.filter(ending => ending is not :lf | :cr_lf) {
      var split = every_statement.map(next => "{line}{ending.text}{next}")
      split.push("\r{line} {ending.text}\t{ending.text} x\r")
      for at in 1..line.size { split.push("{line[..at]}{ending.text}{line[at..]}") }
      for text in split {
        result = run_on("{above}{text}\n")
        expect result.exit_code == 2 and result.stdout == ""
        expect result.stderr.starts_with("overlay-check: in:{changed + 1}: ")
      }
    }
  })
}

test "a CR or a form feed with only white space on one side changes nothing" with scenarios {
  blank = each("\r", "\u{c}", " \r\t\u{c}\r ")
  with_tool(() => {
    plain = run_on(every_statement.join("\n"))
    expect plain.exit_code == 0
    expect run_on(every_statement.map(line => "{blank}{line}{blank}\n{blank}\n").join("")) == plain
  })
}
