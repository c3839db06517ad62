// Random histories of edits and new descriptions, checked against a model of the rules. The model
// reads a file in its own simple way, and knows what was edited because it made the edits.

import random { Rng }
import regen { Orphan, Part, generate, lines, regenerate, regenerate_forced, region }
import ./helpers { block, describe }

// With so few names, they're often dropped, renamed, merged and used again.
const names: List<Text> = ["a", "b", "c", "d", "e", "f"]

// The model calls the text outside all regions "".
type Plan {
  parts: List<Part> = [],
  defaults: Map<Text, List<Text>> = Map(),
  parents: Map<Text, Text> = Map(),
  new_names: Map<Text, Text> = Map(),
}

fn random_plan(edit rng: Rng) -> Plan {
  var plan = Plan {}, unused = copy names
  rng.shuffle(edit unused)
  parts = random_parts("", edit plan, edit unused, edit rng)
  plan.parts = parts
  plan
}

fn random_parts(owner: Str, edit plan: Plan, edit unused: List<Text>, edit rng: Rng) -> List<Part> {
  var parts = List<Part>()
  plan.defaults[owner] = []
  for _ in 0..rng.below(if owner == "" { 7 } else { 4 }) {
    if rng.below(2) == 0 and unused.pop() is some(name) {
      var formerly = List<Text>()
      if rng.below(4) == 0 and unused.pop() is some(former) { formerly.push(former) }
      for known in formerly + [name] { plan.new_names[known] = name }
      plan.parents[name] = owner
      default = random_parts(name, edit plan, edit unused, edit rng)
      parts.push(region(name, default, formerly: formerly))
    } else {
      line = "generated{rng.below(2)}"
      plan.defaults[owner].push(line)
      parts.push(lines(line))
    }
  }

  parts
}

// Returns the innermost region that's open before each line, and after the last.
fn owners(file: Str) -> List<Text> {
  var open: List<Text> = [""], all: List<Text> = [""]
  for line in file.lines() {
    match line.words().list() {
      [_, "regen:begin", name, ..] => open.push(name)
      [_, "regen:end", _] => _ = open.pop()
      else => {}
    }

    all.push(open[open.size - 1])
  }

  all
}

fn own_lines(file: Str) -> Map<Text, List<Text>> {
  var own = Map<Text, List<Text>>()
  before = owners(file)
  for at, line in file.lines() {
    edit held = own.get_or_insert(before[at], [])
    if not line.starts_with("#") { held.push(line) }
  }

  own
}

type World { plan: Plan, file: Text, edited: Set<Text> = Set(), written: Int = 0 }

// Inserts a line that's like no other, and then `extra`, before the line at `at`.
fn World.write(edit self, at: Int, extra: Str = "") {
  @edited.add(owners(@file)[at])
  @written += 1
  all = @file.split_inclusive('\n')
  @file = all[..at].join("") + "mine{@written}\n{extra}" + all[at..].join("")
}

fn World.edit_inside(edit self, edit rng: Rng) {
  before = owners(@file)
  at = rng.below(before.size)
  if before[at] == "" { return }
  line = copy @file.lines()[at]
  if line.starts_with("generated") and rng.below(2) == 0 {
    all = @file.split_inclusive('\n')
    @file = all[..at].join("") + all[at + 1..].join("")
    @edited.add(before[at])
    return
  }

  @write(at)
  if line.words().list() is [_, "regen:begin", name, ..] and rng.below(2) == 0 {
    moved = block(@file, name)
    @file = @file.replace(moved, "")
    places = owners(@file)
    var to = rng.below(places.size)
    while places[to] == "" { to = rng.below(places.size) }
    @write(to, moved)
  }
}

fn World.has_edited_ancestor(self, name: Str) -> Bool {
  parent = @plan.parents.get(name) else return false
  @edited.any(old_name => @plan.new_names.get(old_name) == parent) or @has_edited_ancestor(parent)
}

fn World.regenerate(edit self) {
  description = describe(@plan.parts)
  plain = regenerate(description, @file)
  forced = regenerate_forced(description, @file)
  (text, orphans) = match forced {
    :clean(new) => (copy new, List<Orphan>())
    :orphaned(new, lost) => (copy new, copy lost)
    :conflicts(_) => panic("no marker was broken")
  }

  // Only text that was simply removed from the description can be orphaned without force.
  is_simple = orphans.all(orphan => orphan.region is some(name) and not @plan.new_names.has(name))
  expect if is_simple { plain == forced } else { plain is :conflicts(_) }
  expect @edited.has("") == orphans.any(orphan => orphan.region is none)
  expect regenerate(description, text) == :clean(text)

  // No handwritten line is lost or doubled.
  everything = text + orphans.map(orphan => orphan.text).join("")
  expect handwriting(everything) == handwriting(@file)

  @edited = @check_regions(own_lines(text), orphans)
  @file = text
}

fn handwriting(text: Str) -> List<Str> {
  text.lines().filter(line => line.starts_with("mine")).sorted()
}

// Returns the new names of the edited regions that were kept.
fn World.check_regions(self, after: Map<Text, List<Text>>, orphans: [Orphan]) -> Set<Text> {
  before = own_lines(@file)
  var kept = Set<Text>()
  for old_name in @edited {
    if old_name == "" { continue }
    if orphans.first_where(orphan => orphan.region == old_name) is some(orphan) {
      expect orphan.text.lines().map(line => copy line) == before[old_name]
      name = @plan.new_names.get(old_name) else continue
      is_merged = @edited.count(other => @plan.new_names.get(other) == name) > 1
      expect is_merged or @has_edited_ancestor(name)
    } else {
      name = @plan.new_names[old_name]
      expect after[name] == before[old_name] and kept.add(name)
    }
  }

  for name, held in after { expect kept.has(name) or held == @plan.defaults[name] }
  for name, _ in @plan.defaults { expect after.has(name) or @has_edited_ancestor(name) }
  kept
}

test "every history of edits and new descriptions follows the rules" (seed: u64) {
  var rng = random.new(seed)
  first = random_plan(edit rng)
  var world = World { file: generate(describe(first.parts)), plan: first }
  for _ in 0..12 {
    for _ in 0..rng.below(5) { world.edit_inside(edit rng) }
    expect regenerate(describe(world.plan.parts), world.file) == :clean(world.file)

    if rng.below(4) == 0 { world.write(rng.below(world.file.lines().size + 1)) }
    world.plan = random_plan(edit rng)
    world.regenerate()
  }
}

test "changing any one character of generated text or its markers is a conflict" {
  description =
    describe([lines("head"), region("a"), lines("middle\n\n"), region("b"), lines("tail")])
  file = generate(description)
  for at in 0..file.size {
    changed = file[..at] + "7" + file[at + 1..]

    // A different default fingerprint only makes its region count as edited.
    is_in_default = file[..at].cut_last_text("default=").1 is some(digits) and digits.size < 16
    if changed == file or is_in_default {
      expect regenerate(description, changed) == :clean(changed)
    } else {
      expect regenerate(description, changed) is :conflicts(_)
    }
  }
}

test "any generated text that's accepted reads back" (outside: Text, inside: Text, name: Text) {
  description = describe([lines(outside), region(name, [lines(inside)]), lines(outside)]) catch _ {
    return
  }

  expect regenerate(description, generate(description)) == :clean(generate(description))
}

test "any handwriting without markers is kept byte for byte" (mine: Text) {
  if mine.contains("regen:") { return }
  file = generate(describe([region("a", [lines("first default")])])).replace("first default", mine)
  :clean(text) = regenerate(describe([region("b", formerly: ["a"])]), file) else panic("not clean")

  // Typing the default again isn't an edit.
  held = if mine.trim_end_chars("\r") == "first default" { "" } else { "{mine}\n" }
  expect text.cut('\n').1 is some(rest) and rest.starts_with("{held}# regen:end b\n")
}
