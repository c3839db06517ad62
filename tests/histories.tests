// Random histories of edits and new descriptions, checked against a model of the rules. The model
// reads a file in its own simple way, and knows what was edited because it made the edits.

import random { Rng }
import regen { Conflict, Description, Entry, InFile, Orphan, Outcome, State }
import regen { regenerate, regenerate_forced, regenerate_with, region, survey }
import ./helpers { refusal, text_and_orphans }
import ./model/files {
  contents, handwriting, is_slot, kind, mark, own_lines, owners, slot_name, split, without_endings,
}
import ./model/plans { Plan, random_hints, random_plan }
import ./model/edits { Given, World, mangle }

// ## What a regeneration has to do

fn World.is_reset(self, old_name: Str) -> Bool {
  @plan.new_names.get(old_name) is some(name) and @reset.has(name)
}

// Whether the region is to be written under some name, with its edits.
fn World.keeps_edits(self, old_name: Str) -> Bool {
  @edited.has(old_name) and @plan.new_names.has(old_name) and not @is_reset(old_name)
}

fn World.has_edited_ancestor(self, name: Str) -> Bool {
  parent = @plan.parents.get(name) else return false
  @edited.any(old_name => @keeps_edits(old_name) and @plan.new_names[old_name] == parent)
    or @has_edited_ancestor(parent)
}

fn World.outcome(self, is_forced: Bool) -> Outcome {
  description = @plan.description()
  if @reset.size + @accept.size > 0 {
    return regenerate_with(description, @text(), @reset, @accept, is_forced)
  }

  if is_forced { regenerate_forced(description, @text()) } else { regenerate(description, @text()) }
}

// No handwritten line is lost or doubled, and a second run changes nothing.
fn check_harmless(description: Description, file: Str, outcome: Outcome) {
  (text, orphans) = text_and_orphans(outcome)
  expect handwriting(text + orphans.map(orphan => orphan.text).join("")) == handwriting(file)
  expect regenerate(description, text) == :clean(text)
}

fn World.regenerate(edit self) {
  description = @plan.description()
  plain = @outcome(is_forced: false)
  forced = @outcome(is_forced: true)
  check_harmless(description, @text(), forced)
  (text, orphans) = text_and_orphans(forced)
  expect regenerate_with(description, text, @reset, @accept) == :clean(text)
  @check_survey()

  // Only text that's reset, or was removed from the description, can be orphaned without force.
  refused = orphans.filter(orphan => orphan.region is none or @keeps_edits(orphan.region else ""))
  emptied = @empty_edited_stretches()
  if refused.is_empty() and emptied.is_empty() {
    expect plain == forced
    @check_none_vanished(contents(split(text)))
  } else {
    expect plain is :conflicts(conflicts)
      and conflicts.map(conflict => conflict.line)
        == (refused.map(orphan => orphan.line) + emptied).sorted()
  }

  expect @edited.has("") == (orphans.any(orphan => orphan.region is none) or emptied.size > 0)
  expect text.starts_with(mark) == @has_mark

  expect orphans.filter(orphan => not @edited.has(orphan.region else "")) == @untouched_orphans()
  expect orphans.map(orphan => orphan.line).is_sorted()

  file = split(text)
  kept = @check_regions(contents(file), orphans)
  @given = @next_given(contents(file), kept)
  @edited = Set.of(kept.keys())
  @check_markers(file)
  @file = file
  @check_survey()
}

// Returns the default that each region of the new file was last given.
fn World.next_given(self, after: Map<Text, List<Text>>, kept: Map<Text, Text>) -> Map<Text, Given> {
  var all = Map<Text, Given>()
  for name, held in after {
    var given = Given { name, default: @plan.defaults[name] }
    if kept.get(name) is some(old_name) {
      last = @given.get(old_name) else continue
      if not @accept.has(name) { given = last }

      // If it would be taken for untouched, it's pinned.
      if given == Given { name, default: without_endings(held) } { continue }
    }

    all[name] = given
  }

  all
}

fn World.check_survey(self) {
  description = @plan.description()
  written = contents(split(text_and_orphans(regenerate_forced(description, @text())).0))
  before = contents(@file)
  expected = @plan.defaults.keys()[1..].map(name => {
    merged = before.keys().filter(old_name => @plan.new_names.get(old_name) == name)
    source = merged.first_where(old_name => @edited.has(old_name)) else merged.first()
    Entry {
      name,
      state: if written.has(name) { @state_of(name, source) } else { :left_out },
      in_file: source.map(old_name => {
        InFile { line: @begin_of(old_name) + 1, text: own_lines(before[old_name]).join("") }
      }),
      default: own_lines(@plan.defaults[name]).map(line => line + @ending()).join(""),
    }
  })

  expect survey(description, @text()) == expected
}

fn World.state_of(self, name: Str, source: Str?) -> State {
  old_name = source else return :new
  if not @edited.has(old_name) { return :untouched }
  given = @given.get(old_name) else return :pinned
  is_same = given.default == @plan.defaults[name] and @plan.new_names.get(given.name) == name
  if is_same { :edited } else { :behind }
}

// A block that's pasted right against an outermost marker leaves a stretch with no text, which is a
// conflict and never an orphan. Returns their lines.
fn World.empty_edited_stretches(self) -> List<Int> {
  var found = List<Int>()
  around = owners(@file)
  for at, line in @file {
    if kind(line) is :seal { break }
    if kind(line) is not :end(_) or around[at + 1] != "" { continue }
    next = @file[at + 1]
    if kind(next) != :plain and (line + next).contains("pasted") { found.push(at + 2) }
  }

  found
}

// Returns the orphans that a forced run makes of regions that weren't edited.
fn World.untouched_orphans(self) -> List<Orphan> {
  var around: List<Text> = [""], due = List<Orphan>()
  before = contents(@file)
  for at, line in @file {
    match kind(line) {
      :begin(name) => {
        text = own_lines(before[name]).join("")
        is_left_over = not @edited.has(name) and not @plan.new_names.has(name)
        if is_left_over and text != "" and around.any(outer => @edited.has(outer)) {
          due.push(Orphan { region: name, line: at + 1, text })
        }

        around.push(name)
      }
      :end(_) => _ = around.pop()
      :seal => break
      :plain => {}
    }
  }

  due
}

// Returns the old name of each region that's still edited, by its new name.
fn World.check_regions(self, after: Map<Text, List<Text>>, orphans: [Orphan]) -> Map<Text, Text> {
  before = contents(@file)
  var kept = Map<Text, Text>()
  for old_name in @edited {
    if old_name == "" { continue }
    if orphans.first_where(orphan => orphan.region == old_name) is some(orphan) {
      expect split(orphan.text) == own_lines(before[old_name])
      expect kind(@file[orphan.line - 1]) == :begin(old_name)
      name = @plan.new_names.get(old_name) else continue
      is_merged = @edited.count(other => @plan.new_names.get(other) == name) > 1
      expect is_merged or @has_edited_ancestor(name) or @is_reset(old_name)
    } else {
      expect not @is_reset(old_name)
      name = @plan.new_names[old_name]
      renamed = before[old_name].map(item => @renamed(item))
      today = @plan.defaults[name]
      if @accept.has(name) and @given.has(old_name) and without_endings(after[name]) == today {
        expect own_lines(without_endings(renamed)) == own_lines(today)
        expect is_subsequence(today, without_endings(renamed))
        continue
      }

      // The inner regions that are still there have the same lines around them.
      expect own_lines(after[name]) == own_lines(before[old_name])
        and kept.put(name, old_name) is none
      expect is_subsequence(after[name], renamed)
    }
  }

  for name, held in after {
    default = @plan.defaults[name].map(item => if is_slot(item) { item } else { item + @ending() })
    expect kept.has(name) or held == default
  }

  for name, _ in @plan.defaults { expect after.has(name) or @has_edited_ancestor(name) }
  kept
}

// A region that stands in handwritten text is in the new file too, if both are still described.
fn World.check_none_vanished(self, after: Map<Text, List<Text>>) {
  for old_name, held in contents(@file) {
    if not @keeps_edits(old_name) { continue }
    for slot in held.filter(item => is_slot(item)) {
      if @plan.new_names.get(slot_name(slot)) is some(inner) { expect after.has(inner) }
    }
  }
}

fn World.renamed(self, item: Str) -> Text {
  if not is_slot(item) { return item }
  "<{@plan.new_names.get(slot_name(item)) else ""}>"
}

fn is_subsequence(part: [Text], whole: [Text]) -> Bool {
  var found = 0
  for item in whole {
    if part.get(found) == item { found += 1 }
  }

  found == part.size
}

// Each marker has the new style and the file's line ending. It has the described indent too, unless
// it stands among handwritten lines. A begin marker ends with today's hint.
fn World.check_markers(self, file: [Text]) {
  around = owners(file)
  for at, line in file {
    (name, owner) = match kind(line) {
      :plain => continue
      :begin(name) => (copy name, copy around[at])
      :end(name) => (copy name, copy around[at + 1])
      :seal => ("", "")
    }

    comment = line.trim()
    expect comment.starts_with("{@plan.style.open} regen:") and comment.ends_with(@plan.style.close)
    expect line.ends_with(comment + @ending())
    expect @edited.has(owner) or line == (@plan.indents.get(name) else "") + comment + @ending()

    hint = if kind(line) is :begin(_) { copy @plan.hints[name] } else { "" }
    expect comment.contains(" hint=") == (hint != "")
    expect hint == "" or comment.ends_with(" {hint} {@plan.style.close}".trim_end())
  }
}

// Takes a world through some edits and new descriptions. `check` sees it after each round of edits.
fn live(seed: u64, rounds: Int, check: fn(World, edit Rng)) {
  var rng = random.new(seed)
  var world = World(edit rng)
  for _ in 0..rounds {
    for _ in 0..rng.below(5) { world.edit_inside(edit rng) }
    check(world, edit rng)

    while rng.below(4) == 0 { world.paste(rng.below(world.file.size + 1), edit rng) }
    if rng.below(3) == 0 { world.reformat(edit rng) }
    if rng.below(4) == 0 { world.write(rng.below(world.file.size + 1), edit rng) }
    world.plan = random_plan(world.plan.style, edit rng)
    world.regenerate()
  }
}

test "every history of edits and new descriptions follows the rules" (seed: u64) {
  live(seed, 12, (world, edit _) => {
    expect regenerate(world.plan.description(), world.text()) == :clean(world.text())
  })
}

test "every history of resets and accepts follows the rules" (seed: u64) {
  var rng = random.new(seed)
  var world = World(edit rng)
  for _ in 0..12 {
    world.plan = if rng.below(3) == 0 {
      random_plan(world.plan.style, edit rng)
    } else {
      Plan(world.plan.style, world.plan.seed, revision: rng.below(2), hints: random_hints(edit rng))
    }

    for name in contents(world.file).keys()[1..] {
      if rng.below(4) == 0 { world.type_default(name, edit rng) }
      if rng.below(12) == 0 { world.pin(name) }
    }

    for _ in 0..rng.below(4) { world.edit_inside(edit rng) }
    if rng.below(4) == 0 { world.paste(rng.below(world.file.size + 1), edit rng) }
    if rng.below(4) == 0 { world.reformat(edit rng) }
    described = world.plan.defaults.keys()[1..]
    world.reset = described.filter(_ => rng.below(5) == 0)
    world.accept = described.filter(name => not world.reset.has(name) and rng.below(2) == 0)
    world.check_accepting_moves_nothing()
    world.check_other_hints(random_hints(edit rng))
    world.regenerate()
  }
}

// Accepting changes no conflict, no orphan and no region's place, and no line but for its ending.
fn World.check_accepting_moves_nothing(self) {
  without = World { ..self, accept: [] }
  plain = without.outcome(is_forced: false)
  expect plain is not :conflicts(_) or plain == @outcome(is_forced: false)

  (text, orphans) = text_and_orphans(@outcome(is_forced: true))
  (other_text, other_orphans) = text_and_orphans(without.outcome(is_forced: true))
  expect orphans == other_orphans
  expect contents(without_endings(split(text))) == contents(without_endings(split(other_text)))
}

// Other hints change the begin markers of their regions, and nothing else in a run or a survey.
fn World.check_other_hints(self, other_hints: Map<Text, Text>) {
  other = World { ..self, plan: Plan(@plan.style, @plan.seed, @plan.revision, other_hints) }
  expect survey(other.plan.description(), @text()) == survey(@plan.description(), @text())
  plain = @outcome(is_forced: false)
  other_plain = other.outcome(is_forced: false)
  expect plain == other_plain or (plain is not :conflicts(_) and other_plain is not :conflicts(_))

  (text, orphans) = text_and_orphans(@outcome(is_forced: true))
  (other_text, other_orphans) = text_and_orphans(other.outcome(is_forced: true))
  expect orphans == other_orphans
  expect regenerate(other.plan.description(), text) == :clean(other_text)
  expect survey(other.plan.description(), other_text) == survey(@plan.description(), text)

  other_file = split(other_text)
  expect other_file.size == split(text).size
  for at, line in split(text) {
    if kind(line) is :begin(name) and other_hints[name] != @plan.hints[name] {
      expect other_file[at] != line and kind(other_file[at]) == :begin(name)
    } else {
      expect other_file[at] == line
    }
  }
}

test "with the same description, a pasted block is taken out and nothing else is" (seed: u64) {
  live(seed, 4, (world, edit rng) => {
    var pasted = copy world
    pasted.paste(rng.below(world.file.size + 1), edit rng)
    pasted.regenerate()
    expect contents(pasted.file) == contents(world.file)
  })
}

test "a marker that's damaged, doubled or deleted stops even a forced run" (seed: u64) {
  live(seed, 4, (world, edit rng) => {
    at = rng.below(world.file.size)
    if kind(world.file[at]) is :begin(_) | :end(_) { world.check_broken_marker(at) }
  })
}

fn World.check_broken_marker(self, at: Int) {
  description = @plan.description()
  line = @file[at]
  noted = @file[..at] + ["{line.trim_end()} mine\n"] + @file[at + 1..]
  expect refusal(description, noted.join("")) == Conflict { line: at + 1, problem: :damaged_marker }

  doubled = refusal(description, (@file[..=at] + @file[at..]).join(""))
  deleted = refusal(description, (@file[..at] + @file[at + 1..]).join(""))
  if kind(line) is :begin(name) {
    expect doubled == Conflict { line: at + 2, problem: :repeated(name) }
    expect deleted == Conflict { line: @end_of(name), problem: :never_begun(name) }
  } else if kind(line) is :end(name) {
    expect doubled == Conflict { line: at + 2, problem: :never_begun(name) }
    expect deleted == Conflict { line: @begin_of(name) + 1, problem: :never_ended(name) }
  }
}

test "a mangled file loses no handwriting" (seed: u64) {
  live(seed, 4, (world, edit rng) => {
    var pasted = copy world
    if rng.below(2) == 0 { pasted.paste(rng.below(world.file.size + 1), edit rng) }
    var file = take pasted.file
    for _ in 0..=rng.below(2) { mangle(edit file, edit rng) }
    text = file.join("")
    description = random_plan(world.plan.style, edit rng).description()
    forced = regenerate_forced(description, text)
    plain = regenerate(description, text)
    refused = refusal(description, text)
    if forced is :conflicts(conflicts) {
      expect plain == forced
      expect conflicts is [conflict] and file[conflict.line - 1].contains("regen:")
      expect refused == conflicts[0]
    } else {
      check_harmless(description, text, forced)
      expect plain == forced or plain is :conflicts(_)
      expect refused is none
    }
  })
}
