// Regenerates files far larger than real ones, where any work that grows faster than the file does
// would run out the script's time.

import regen { Description, Part, Style, generate, lines, regenerate, region }

const style = Style { open: "//" }

fn check(what: Str, is_right: Bool) {
  if not is_right { panic("wrong: {what}") }
}

fn wide(count: Int, prefix: Str, formerly: Str) -> Description {
  var parts = List<Part>()
  for n in 0..count {
    parts.push(lines("let value{n} = compute({n});\n".repeat(10)))
    parts.push(region("{prefix}{n}", [lines("// to do")], formerly: ["{formerly}{n}"]))
  }

  Description(style, parts)
}

fn many_regions(count: Int) {
  first = wide(count, "a", "z")
  file = generate(first).replace("// to do", "mine();")
  start = Clock.monotonic()
  check("unchanged", regenerate(first, file) == :clean(file))
  Console.print("{count} regions, {file.size} bytes: {Clock.monotonic() - start}")

  renamed = regenerate(wide(count, "b", "a"), file)
  check("renamed", renamed is :clean(text) and text.count("mine();") == count)
  dropped = regenerate(wide(count, "b", "z"), file)
  check("orphaned", dropped is :orphaned(_, orphans) and orphans.size == count)
  edited = regenerate(first, file.replace("compute", "guess"))
  check("conflicts", edited is :conflicts(conflicts) and conflicts.size == count)
}

// Anyone can edit a file, so the regions that they add mustn't decide how much stack is used.
fn deep_file(depth: Int) {
  description = Description(style, [region("top", [lines("// to do")])])
  var nested = ""
  for n in 0..depth { nested.add("// regen:begin r{n}\nmine();\n") }
  for n in reverse 0..depth { nested.add("// regen:end r{n}\n") }
  outcome = regenerate(description, generate(description).replace("// to do\n", nested))
  check("deep file", outcome is :orphaned(_, orphans) and orphans.size == depth)
}

// Described regions do use the stack, and someone could move each into the one before it.
fn nested_by_hand(depth: Int) {
  description = Description(style, [region("top", List.filled_by(depth, n => region("r{n}")))])
  fresh = generate(description)
  var file = "{fresh.cut('\n').0}\n"
  for n in 0..depth { file.add("// regen:begin r{n}\nmine();\n") }
  for n in reverse 0..depth { file.add("// regen:end r{n}\n") }
  file.add("// regen:end top\n{fresh.trim_end().cut_last('\n').1 else ""}\n")
  check("nested by hand", regenerate(description, file) == :clean(file))
}

fn deep_description(depth: Int) {
  var part = lines("// to do")
  for n in 0..depth { part = region("r{n}", [part]) }
  description = Description(style, [part])
  file = generate(description).replace("// to do", "mine();")
  check("deep description", regenerate(description, file) == :clean(file))
}

fn main() {
  many_regions(100_000)
  deep_file(200_000)
  nested_by_hand(100_000)
  deep_description(1000)
}
