test parse {
  ""                           => none
  "  // a = \"comment"         => none
  "board sparrow-2 // the new" => :board("sparrow-2")
  "\tallow  sensor display"    => :allow(["sensor", "display"])
  "max-overlays 0"             => :max_overlays(0)
  "node /"                     => :node([])
  "overlay sensor"             => :overlay("sensor")
  "needs header"               => :needs(["header"])
  "excludes radio modem"       => :excludes(["radio", "modem"])
  "add /soc/i2c@7e80"          => :add(["soc", "i2c@7e80"])
  "patch /soc"                 => :patch(["soc"])
  "delete /soc"                => :delete(["soc"])
  "unset dma #cells // why"    => :unset(["dma", "#cells"])
  "uses gpio4 irq#9 // why"    => :uses(["gpio4", "irq#9"])
  "#size-cells=<0>"            => :set("#size-cells", "<0>")
  "board-id = a=b  c // why"   => :set("board-id", "a=b  c")
  "url = tftp://boot"          => :set("url", "tftp://boot")
  `label = "é \" // b" // c`   => :set("label", `"é \" // b"`)
}

fn refusal(line: [u8]) -> Text? {
  _ = parse(line) catch BadLine(bad) { return bad.message }
  none
}

test refusal {
  [0xff]                              => "the line isn't UTF-8"
  "status"                            => "`status` isn't a keyword, and the line has no `=`"
  "board"                             => "expected one word after `board`"
  "patch /a /b"                       => "expected one word after `patch`"
  "allow"                             => "expected a name after `allow`"
  "unset"                             => "expected a name after `unset`"
  "unset dma /a"                      => "`/a` isn't a name: use ASCII letters, digits and _-.,+@#?"
  "unset dma = 1"                     => "`unset dma` isn't a name: use ASCII letters, digits and _-.,+@#?"
  "uses"                              => "expected a name after `uses`"
  "uses gpio4 /a"                     => "`/a` isn't a name: use ASCII letters, digits and _-.,+@#?"
  "overlay a:b"                       => "`a:b` isn't a name: use ASCII letters, digits and _-.,+@#?"
  "max-overlays -1"                   => "`-1` isn't a number of overlays"
  "max-overlays 99999999999999999999" => "`99999999999999999999` isn't a number of overlays"
  "node soc"                          => "a path has to begin with `/`"
  "node /soc/"                        => "a name is missing"
  "node /soc//i2c"                    => "a name is missing"
  "delete /"                          => "the root can't be deleted"
  "= 1"                               => "a name is missing"
  "status = // none"                  => "expected a value after `=`"
  "label = \"open"                    => "a quote isn't closed"
  "label = a\u{1b}b"                  => "the value has a control character"
  "label = a\rb"                      => "the line has a line break in it: end lines with LF or CR LF"
}

test "a line break in a comment is reported first, then an open quote, and then any other break" {
  advice = "has a line break in it: end lines with LF or CR LF"
  expect refusal("uses a\rb // c\rd") == "the comment {advice}"
  expect refusal("uses a // c\u{85}") == "the comment {advice}"
  expect refusal("label = \"a\rb // c\rd") == "a quote isn't closed"
  expect refusal("nonsense\r// c") == "the line {advice}"
}

test "a keyword can't name a property, but may be part of its name, or name a node" {
  word = each(
    "board",
    "allow",
    "max-overlays",
    "node",
    "overlay",
    "needs",
    "excludes",
    "add",
    "patch",
    "delete",
    "unset",
    "uses",
  )
  for line in ["{word} = radio", "\t{word}=radio // why", "{word} =", "unset dma {word}"] {
    expect refusal(line) == "`{word}` is a keyword, so it can't name a property"
  }

  for name in ["{word}s", "#{word}", word.upper_ascii()] {
    expect parse("{name} = {word}") == :set(name, word)
    expect parse("unset {name}") == :unset([name])
  }

  expect parse("add /{word}") == :add([word])
}

test "a comma is refused in a resource's name, and at either end of a property's, and only there" {
  name = "{each("", ",", "ti", "ti,")}{each("dma", ",")}{each("", ",", ",1")}"
  list = each(name, "a {name}", "{name} a")
  expect (refusal("uses {list}") is not none) == name.contains(",")
  for line in ["unset {list}", "{name} = 1"] {
    expect (refusal(line) is not none) == (name.starts_with(",") or name.ends_with(","))
  }

  for start in ["board ", "overlay ", "allow ", "needs ", "excludes ", "node /", "add /", "x = "] {
    expect refusal("{start}{name}") is none
  }
}

test "a `status` is one of five words, bare or quoted, and any slip in one is refused" {
  word = each("okay", "ok", "reserved", "fail", "disabled")
  value = each(word, "\"{word}\"")
  expect parse("status = {value} // why") == :set("status", value)

  var slips = [
    value.upper_ascii(),
    "'{word}'",
    "\"{word} \"",
    "\"\"{word}\"\"",
    "{value} {value}",
  ].map(slip => "{slip}")
  for at in 0..=value.size {
    for stray in [";", ",", "s", "\u{a0}", "\u{200b}", "\u{feff}"] {
      slips.push("{value[..at]}{stray}{value[at..]}")
    }

    if at < value.size and value[at] != '"' { slips.push("{value[..at]}{value[at + 1..]}") }
  }

  for slip in slips {
    expect refusal("status = {slip}") is not none
    expect refusal("old-status = {slip}") is none
  }
}
