// Regenerates files far larger than real ones, where any work that grows faster than the file does
// would run out the script's time.

import regen { Description, Part, Style, generate, lines, regenerate, regenerate_forced, region }
import regen { regenerate_with, survey }
import tasks

const style = Style { open: "//" }

fn check(what: Str, is_right: Bool) {
  if not is_right { panic("wrong: {what}") }
}

fn wide(
  count: Int,
  prefix: Str,
  formerly: Str,
  default: Str = "// to do",
  hint: Str = "",
) -> Description {
  var parts = List<Part>()
  for n in 0..count {
    parts.push(lines("let value{n} = compute({n});\n".repeat(10)))
    parts.push(region("{prefix}{n}", [lines(default)], formerly: ["{formerly}{n}"], hint: hint))
  }

  Description(style, parts)
}

fn many_regions(count: Int) {
  first = wide(count, "a", "z")
  file = generate(first).replace("// to do", "mine();")
  start = Clock.monotonic()
  check("unchanged", regenerate(first, file) == :clean(file))
  Console.print("{count} regions, {file.size} bytes: {Clock.monotonic() - start}")

  renamed = regenerate(wide(count, "b", "a"), file)
  check("renamed", renamed is :clean(text) and text.count("mine();") == count)
  dropped = regenerate(wide(count, "b", "z"), file)
  check("orphaned", dropped is :orphaned(_, orphans) and orphans.size == count)
  edited = regenerate(first, file.replace("compute", "guess"))
  check("conflicts", edited is :conflicts(conflicts) and conflicts.size == count)
}

fn many_choices(count: Int) {
  file = generate(wide(count, "a", "z")).replace("// to do", "mine();")
  names = List.filled_by(count, n => "b{n}")
  renamed = wide(count, "b", "a")
  start = Clock.monotonic()
  check("edited", survey(renamed, file).count(entry => entry.state is :edited) == count)
  Console.print("a survey of them: {Clock.monotonic() - start}")

  caught_up = wide(count, "b", "a", default: "mine();")
  fresh = generate(caught_up)
  check("behind", survey(caught_up, file).count(entry => entry.state is :behind) == count)
  check("accepted", regenerate_with(caught_up, file, accept: names) == :clean(fresh))
  reset = regenerate_with(caught_up, file, reset: names)
  check("reset", reset is :orphaned(text, orphans) and text == fresh and orphans.size == count)
}

fn many_hints(count: Int) {
  plain = wide(count, "a", "z")
  hinted = wide(count, "a", "z", hint: "Put your own code here")
  file = generate(plain).replace("// to do", "mine();")
  :clean(text) = regenerate(hinted, file) else panic("wrong: hints added")
  check("hints added", text.count(" Put your own code here\n") == count)
  start = Clock.monotonic()
  check("hints unchanged", regenerate(hinted, text) == :clean(text))
  Console.print("with a hint for each: {Clock.monotonic() - start}")

  check("hints surveyed", survey(hinted, text) == survey(plain, file))
  check("hints dropped", regenerate(plain, text) == :clean(file))
}

fn long_hint(words: Int) {
  hint = "\{%a ".repeat(words) + "end"
  description = Description(Style { open: "(*", close: "*)" }, [region("top", hint: hint)])
  file = generate(description)
  check("long hint", file.contains("{hint} *)") and regenerate(description, file) == :clean(file))
}

// Anyone can edit a file, so the regions that they add mustn't decide how much stack is used.
fn deep_file(depth: Int) {
  description = Description(style, [region("top", [lines("// to do")])])
  var nested = ""
  for n in 0..depth { nested.add("// regen:begin r{n}\nmine();\n") }
  for n in reverse 0..depth { nested.add("// regen:end r{n}\n") }
  outcome = regenerate(description, generate(description).replace("// to do\n", nested))
  check("deep file", outcome is :orphaned(_, orphans) and orphans.size == depth)
}

// The regions around a seal mustn't each search the rest of the file for their end.
fn deep_seal(depth: Int) {
  var file = ""
  for n in 0..depth { file.add("// regen:begin r{n}\n") }
  file.add("// regen:seal\n")
  for n in reverse 0..depth { file.add("// regen:end r{n}\n") }
  description = Description(style, [])
  limits = tasks.Limits { cpu: :total(10s) }
  outcome = tasks.isolated(limits: limits, () => regenerate(description, file))
  check("deep seal", outcome is :conflicts([conflict]) and conflict.line == depth + 1)
}

// Only the outermost region is edited, so the others mustn't each search outward for it.
fn deep_paste(depth: Int) {
  description = Description(style, [region("top", [lines("// to do")])])
  var nested = ""
  for n in 0..depth {
    var default: List<Part> = [lines("theirs();")]
    if n + 1 < depth { default.push(region("r{n + 1}")) }
    begin = generate(Description(style, [region("r{n}", default)])).cut('\n').0
    nested.add("{begin}\ntheirs();\n")
  }

  for n in reverse 0..depth { nested.add("// regen:end r{n}\n") }
  file = generate(description).replace("// to do\n", nested)
  limits = tasks.Limits { cpu: :total(10s) }
  outcome = tasks.isolated(limits: limits, () => regenerate(description, file))
  check("deep paste", outcome is :orphaned(_, orphans) and orphans.size == depth)
}

// Described regions do use the stack, and someone could move each into the one before it.
fn nested_by_hand(depth: Int) {
  description = Description(style, [region("top", List.filled_by(depth, n => region("r{n}")))])
  fresh = generate(description)
  var file = "{fresh.cut('\n').0}\n"
  for n in 0..depth { file.add("// regen:begin r{n}\nmine();\n") }
  for n in reverse 0..depth { file.add("// regen:end r{n}\n") }
  file.add("// regen:end top\n{fresh.trim_end().cut_last('\n').1 else ""}\n")
  check("nested by hand", regenerate(description, file) == :clean(file))
  check("nested survey", survey(description, file).count(entry => entry.state is :pinned) == depth)
  reset = regenerate_with(description, file, reset: List.filled_by(depth, n => "r{n}") + ["top"])
  check("nested reset", reset is :orphaned(text, _) and text == fresh)
}

fn deep_description(depth: Int) {
  var part = lines("// to do")
  for n in 0..depth { part = region("r{n}", [part]) }
  description = Description(style, [part])
  file = generate(description).replace("// to do", "mine();")
  check("deep description", regenerate(description, file) == :clean(file))
}

// The parts of a region that whoever edits a file can make as long as they like.
type Long = name | indent | spacing | line

// One long part mustn't be copied or read again for each of many regions, in it or after it.
fn long_and_many(long: Long, is_around: Bool, are_described: Bool) {
  count = 100_000
  padded = Padded(long, 4_000_000)
  inner = List.filled_by(count, n => region("r{n}"))
  description = Description(style, [region("top", if are_described { inner } else { [] })])
  many = List.filled_by(count, n => "// regen:begin r{n}\nmine();\n// regen:end r{n}\n").join("")
  file = generate(Description(style, [region("top", [lines("// to do")])])).replace(
    "// to do\n",
    if is_around { padded.start + many + padded.end } else { padded.start + padded.end + many },
  )

  // It takes a fraction of these. Doing 4 MB of work for each region takes many times as much.
  limits = tasks.Limits { cpu: :total(10s), memory: 500 << 20 }
  outcome = tasks.isolated(limits: limits, () => regenerate_forced(description, file))
  kept = if are_described and not is_around { count } else { 0 }
  check(
    "a long {long}",
    outcome is :orphaned(text, orphans)
      and text.count("mine();") == kept
      and orphans.size == 1 + count - kept,
  )
}

type Padded { start: Text, end: Text }

fn Padded.new(long: Long, size: Int) -> Padded {
  name = "n".repeat(if long is :name { size } else { 1 })
  indent = " ".repeat(if long is :indent { size } else { 1 })
  spacing = " ".repeat(if long is :spacing { size } else { 1 })
  line = "x".repeat(if long is :line { size } else { 1 })
  Padded { start: "{indent}// regen:begin{spacing}{name}\n{line}\n", end: "// regen:end {name}\n" }
}

fn main() {
  many_regions(100_000)
  many_choices(100_000)
  many_hints(100_000)
  long_hint(1_000_000)
  deep_file(200_000)
  deep_seal(200_000)
  deep_paste(200_000)
  nested_by_hand(100_000)
  deep_description(1000)
  for long in Long.all {
    for is_around in [false, true] {
      for are_described in [false, true] { long_and_many(long, is_around, are_described) }
    }
  }
}
