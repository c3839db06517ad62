import ./style { hash, markup, slash_star, slashes }

expect Marker.begin("body", 1, 0xab).comment(hash)
  == "# regen:begin body default=0000000000000001 above=00000000000000ab"

expect Marker.end("body").comment(markup) == "<!-- regen:end body -->"

test "a marker reads back, in any style" (name: Text, default: u64?, above: u64?) {
  for style in built_in {
    if not style.can_hold(name) { continue }
    begin = Marker.begin(name, default, above)
    for marker in [begin, :end(name), :seal(above)] {
      expect classify("\t {marker.comment(style)}\r\n", slashes) == :marker(marker)
    }

    expect classify(begin.comment(style, "{name} goes {name}"), slashes) == :marker(begin)
  }
}

test "a marker in a style of the generator's own is read only in that style" {
  expect classify("REM regen:end a", Style { open: "REM" }) == :marker(:end("a"))
  expect classify("REM regen:end a", hash) == :plain
}

test "a built-in style is read even if the file's own opens the same way" {
  boxed = Style { open: "#", close: "#" }
  expect classify(each("# regen:end a", "# regen:end a #"), boxed) == :marker(:end("a"))
  expect classify("/* regen:end a */", Style { open: "/*" }) == :marker(:end("a"))
  expect classify("# regen:end a # note", boxed) == :damaged
}

test "a formatter may change a marker's spacing" {
  expect classify(each("//regen:end a", "/*regen:end   a*/  "), slashes) == :marker(:end("a"))
}

test "a line that only mentions a marker is plain" {
  line = each(
    "// regen: run make",
    "// regen: begin here",
    "// regen:ending a",
    "// regen:",
    "// // regen:end a",
    "print(\"// regen:end a\")",
    "regen:end a",
  )

  expect classify(line, slashes) == :plain
}

test "a marker with something missing or added is damaged" {
  line = each(
    "// regen:begin",
    "// regen:begin a my note",
    "// regen:begin a default=12",
    "// regen:begin a default=000000000000000g",
    "// regen:end a my note",
    "// regen:seal note",
    "/* regen:end a",
    "/* regen:end a */ run();",
  )

  expect classify(line, slashes) == :damaged
}

const pinned = Marker.begin("a", none, none)

test "a marker reads back, even if its hint's words look like a marker's own" {
  hint = each("default=0000000000000001", "above=0000000000000001 x", "# regen:end a", "#")
  expect classify(pinned.comment(hash, hint), each(hash, Style { open: "#", close: "#" }))
    == :marker(pinned)
}

test "a formatter may change a hint's spacing" {
  line = pinned.comment(slash_star, "your own port")
  expect classify(each(line.replace(" ", " \t"), line.replace(" */", "*/")), hash)
    == :marker(pinned)
}

test "a marker is damaged if its hint was changed by hand" {
  line = pinned.comment(hash, "your own port")
  changed = each(
    "{line} or ask Kim",
    line.replace("your", "my"),
    line.replace("own port", "ownport"),
    line.replace(" hint=", " note hint="),
    line.replace(" port", ""),
    line.replace(" your own port", ""),
    "# regen:begin a your own port",
    line.replace("begin", "end"),
  )

  expect classify(changed, hash) == :damaged
}

test "a comment is a wrapped hint only if its first word is `hint=` and 16 hex digits" {
  word = "hint=381e2122656a6055"
  damaged = each("/* {word}", "/*{word}*/run();", "# {word}\r\r\n", "# hint=381E2122656A6055")
  expect classify(damaged, hash) == :damaged

  plain = each(
    word,
    "# hint=381e2122656a605",
    "# hint=381e2122656a605g",
    "# {word}0",
    "# {word},",
    "# {word}*/",
    "# see {word}",
    "# # {word}",
    "REM {word}",
  )

  expect classify(plain, hash) == :plain
}

test "a marker reads back, even if its style opens like a wrapped hint" {
  style = Style { open: each("#hint=381e2122656a6055", "hint=") }
  expect classify(pinned.comment(style, each("", "yours")), style) == :marker(pinned)
  expect classify("{style.open} hint=381e2122656a6055", style) == :damaged
  expect classify("{style.open} regen: run make", style) == :plain
}
