// What people and their tools do to a file. The model knows what was edited because it made the
// edits.

import random { Rng }
import regen { Description, Part, generate, lines, region }
import ../helpers { known_styles, without_ending }
import ./files { contents, is_slot, kind, mark, owners, slot_name, split, without_endings }
import ./plans { Plan, common_lines, indents, pick, random_plan, some_hints }

pub data World {
  plan: Plan,
  file: List<Text>,
  has_mark: Bool = false,
  edited: Set<Text> = Set(),
  written: Int = 0,

  // The default that each region was last given, unless it's pinned.
  given: Map<Text, Given> = Map(),

  // The choices for the next run.
  reset: List<Text> = [],
  accept: List<Text> = [],
}

// `name` is what the region was called then.
pub data Given { name: Text, default: List<Text> }

pub fn World.new(edit rng: Rng) -> World {
  plan = random_plan(known_styles[0], edit rng)
  given = Map.of(plan.defaults.keys(), name => (name, Given { name, default: plan.defaults[name] }))
  World { file: split(generate(plan.description())), plan, given }
}

pub fn World.text(self) -> Text {
  (if @has_mark { mark } else { "" }) + @file.join("")
}

pub fn World.ending(self) -> Str {
  if @file[0].ends_with("\r\n") { "\r\n" } else { "\n" }
}

// Inserts a line that's like no other before the line at `at`, and maybe a common one after it.
pub fn World.write(edit self, at: Int, edit rng: Rng) {
  @edited.add(owners(@file)[at])
  @written += 1
  ending = if rng.below(4) == 0 { pick(["\n", "\r\n"], edit rng) } else { copy @ending() }
  if rng.below(2) == 0 { @file.insert(at, pick(common_lines, edit rng) + ending) }
  @file.insert(at, "mine{@written}{ending}")
}

pub fn World.end_of(self, name: Str) -> Int {
  @file.find_where(line => kind(line) == :end(name)) else panic("{name} has no end")
}

pub fn World.begin_of(self, name: Str) -> Int {
  @file.find_where(line => kind(line) == :begin(name)) else panic("{name} has no beginning")
}

// A change can undo an edit, by restoring the default that the region was last given.
fn World.note_change(edit self, name: Str) {
  default = without_endings(contents(@file)[name])
  if @given.get(name) == Given { name, default } {
    @edited.swap_remove(name)
  } else {
    @edited.add(name)
  }
}

pub fn World.edit_inside(edit self, edit rng: Rng) {
  before = owners(@file)
  at = rng.below(before.size)
  if before[at] == "" { return }
  if @file[at].starts_with("generated") and rng.below(2) == 0 {
    @file.remove(at)
    @note_change(before[at])
    return
  }

  if kind(@file[at]) is :begin(name) {
    match rng.below(3) {
      0 => @move(name, at, edit rng)
      1 => @delete_markers(name, at, edit rng)
      else => @write(at, edit rng)
    }
  } else {
    @write(at, edit rng)
  }
}

fn World.move(edit self, name: Str, at: Int, edit rng: Rng) {
  end = @end_of(name) + 1
  moved = copy @file[at..end]
  @file.remove_range(at, end)
  @write(at, edit rng)

  places = owners(@file)
  var to = rng.below(places.size)
  while places[to] == "" { to = rng.below(places.size) }
  @file = @file[..to] + moved + @file[to..]
  @write(to, edit rng)
}

// What the region held then belongs to the one around it.
fn World.delete_markers(edit self, name: Str, at: Int, edit rng: Rng) {
  @file.remove(@end_of(name))
  @file.remove(at)
  @edited.swap_remove(name)
  @write(at, edit rng)
}

// Inserts an untouched block from another generated file before the line at `at`.
pub fn World.paste(edit self, at: Int, edit rng: Rng) {
  @edited.add(owners(@file)[at])
  foreign = @foreign_region(edit rng)
  other = split(generate(Description(pick(known_styles, edit rng), [foreign])))
  block = other[..other.size - 1].map(line => without_ending(line) + @ending())
  @file = @file[..at] + block + @file[at..]
}

// No plan has its name. Its lines are like no others, so they're tracked as handwriting is.
fn World.foreign_region(edit self, edit rng: Rng) -> Part {
  var default = List<Part>()
  for _ in 0..rng.below(4) {
    @written += 1
    default.push(
      if rng.below(3) == 0 { @foreign_region(edit rng) } else { lines("mine{@written}") }
    )
  }

  @written += 1
  region("pasted{@written}", default, pick(indents, edit rng), hint: pick(some_hints, edit rng))
}

pub fn World.pin(edit self, name: Str) {
  at = @begin_of(name)
  word = @file[at].words().first_where(word => word.starts_with("default=")) else return
  @file[at] = @file[at].replace(" {word}", "")
  @given.swap_remove(name)
  @edited.add(name)
}

// Replaces a region's own lines with those of today's default, around the regions that it holds.
// Some of them get a CR too many.
pub fn World.type_default(edit self, name: Str, edit rng: Rng) {
  today = @plan.defaults[@plan.new_names.get(name) else return]
  var inner = contents(@file)[name].filter(item => is_slot(item)).reversed().map(slot => {
    copy @file[@begin_of(slot_name(slot))..=@end_of(slot_name(slot))]
  })

  var typed = List<Text>()
  for item in today {
    if is_slot(item) {
      typed += inner.pop() else []
    } else {
      typed.push(item + pick(["\n", "\n", "\r\n", "\r\n", "\r\r\n"], edit rng))
    }
  }

  while inner.pop() is some(rest) { typed += rest }
  @file = @file[..=@begin_of(name)] + typed + @file[@end_of(name)..]
  @note_change(name)
}

// None of this is an edit.
pub fn World.reformat(edit self, edit rng: Rng) {
  if rng.below(2) == 0 { @has_mark = not @has_mark }
  ending = pick(["\n", "\r\n"], edit rng)
  for edit line in @file {
    if kind(line) != :plain and rng.below(3) == 0 {
      line = pick(indents, edit rng) + line.words().list().join("  ") + " "
    }

    // A text that ends in a CR can only be followed by CR LF.
    if not line.ends_with("\r\r\n") { line = without_ending(line) + ending }
  }
}

// A bad merge or a slip in an editor can do this to any line, marker or not.
pub fn mangle(edit file: List<Text>, edit rng: Rng) {
  if file.is_empty() { return }
  at = rng.below(file.size)
  to = rng.below(file.size)
  match rng.below(5) {
    0 => file.remove_range(min(at, to), max(at, to))
    1 => file.truncate(at)
    2 => file.insert(to, copy file[at])
    3 => file.swap(at, to)
    else => file[at] = "{file[at].first_bytes(rng.below(file[at].size))}\n"
  }
}
