// Judges the package's runs and surveys by what the model expects of them.

import regen { Conflict, Description, Entry, InFile, Orphan, Outcome, State }
import regen { regenerate, regenerate_forced, regenerate_with, survey }
import ../helpers { refusal, text_and_orphans }
import ./edits { Given, World }
import ./files {
  contents, handwriting, is_slot, kind, mark, own_lines, owners, slot_name, split, without_endings,
}
import ./plans { Plan }

fn outcome(world: World, is_forced: Bool) -> Outcome {
  description = world.plan.description()
  if world.reset.size + world.accept.size > 0 {
    return regenerate_with(description, world.text(), world.reset, world.accept, is_forced)
  }

  if is_forced {
    regenerate_forced(description, world.text())
  } else {
    regenerate(description, world.text())
  }
}

// No handwritten line is lost or doubled, and a second run changes nothing.
pub fn check_harmless(description: Description, file: Str, outcome: Outcome) {
  (text, orphans) = text_and_orphans(outcome)
  expect handwriting(text + orphans.map(orphan => orphan.text).join("")) == handwriting(file)
  expect regenerate(description, text) == :clean(text)
}

// Regenerates the file, checks the run against the model, and goes on with the forced run's text.
pub fn check_and_advance(edit world: World) {
  description = world.plan.description()
  plain = outcome(world, is_forced: false)
  forced = outcome(world, is_forced: true)
  check_harmless(description, world.text(), forced)
  (text, orphans) = text_and_orphans(forced)
  expect regenerate_with(description, text, world.reset, world.accept) == :clean(text)
  check_survey(world)

  // Only text that's reset, or was removed from the description, can be orphaned without force.
  refused =
    orphans.filter(orphan => orphan.region is none or keeps_edits(world, orphan.region else ""))
  emptied = empty_edited_stretches(world)
  if refused.is_empty() and emptied.is_empty() {
    expect plain == forced
    check_none_vanished(world, contents(split(text)))
  } else {
    expect plain is :conflicts(conflicts)
      and conflicts.map(conflict => conflict.line)
        == (refused.map(orphan => orphan.line) + emptied).sorted()
  }

  expect world.edited.has("") == (orphans.any(orphan => orphan.region is none) or emptied.size > 0)
  expect text.starts_with(mark) == world.has_mark

  expect orphans.filter(orphan => not world.edited.has(orphan.region else ""))
    == untouched_orphans(world)
  expect orphans.map(orphan => orphan.line).is_sorted()

  file = split(text)
  kept = check_regions(world, contents(file), orphans)
  world.given = next_given(world, contents(file), kept)
  world.edited = Set.of(kept.keys())
  check_markers(world, file)
  world.file = file
  check_survey(world)
}

fn check_survey(world: World) {
  description = world.plan.description()
  written = contents(split(text_and_orphans(regenerate_forced(description, world.text())).0))
  before = contents(world.file)
  expected = world.plan.defaults.keys()[1..].map(name => {
    merged = before.keys().filter(old_name => world.plan.new_names.get(old_name) == name)
    source = merged.first_where(old_name => world.edited.has(old_name)) else merged.first()
    Entry {
      name,
      state: if written.has(name) { state_of(world, name, source) } else { :left_out },
      in_file: source.map(old_name => {
        InFile { line: world.begin_of(old_name) + 1, text: own_lines(before[old_name]).join("") }
      }),
      default: own_lines(world.plan.defaults[name]).map(line => line + world.ending()).join(""),
    }
  })

  expect survey(description, world.text()) == expected
}

// Returns the old name of each region that's still edited, by its new name.
fn check_regions(world: World, after: Map<Text, List<Text>>, orphans: [Orphan]) -> Map<Text, Text> {
  before = contents(world.file)
  var kept = Map<Text, Text>()
  for old_name in world.edited {
    if old_name == "" { continue }
    if orphans.first_where(orphan => orphan.region == old_name) is some(orphan) {
      expect split(orphan.text) == own_lines(before[old_name])
      expect kind(world.file[orphan.line - 1]) == :begin(old_name)
      name = world.plan.new_names.get(old_name) else continue
      is_merged = world.edited.count(other => world.plan.new_names.get(other) == name) > 1
      expect is_merged or has_edited_ancestor(world, name) or is_reset(world, old_name)
    } else {
      expect not is_reset(world, old_name)
      name = world.plan.new_names[old_name]
      renamed = before[old_name].map(item => renamed(world, item))
      today = world.plan.defaults[name]
      if world.accept.has(name)
          and world.given.has(old_name)
          and without_endings(after[name]) == today {
        expect own_lines(without_endings(renamed)) == own_lines(today)
        expect is_subsequence(today, without_endings(renamed))
        continue
      }

      // The inner regions that are still there have the same lines around them.
      expect own_lines(after[name]) == own_lines(before[old_name])
        and kept.put(name, old_name) is none
      expect is_subsequence(after[name], renamed)
    }
  }

  for name, held in after {
    default = world.plan.defaults[name].map(item => if is_slot(item) {
      item
    } else {
      item + world.ending()
    })

    expect kept.has(name) or held == default
  }

  for name, _ in world.plan.defaults { expect after.has(name) or has_edited_ancestor(world, name) }
  kept
}

// A region that stands in handwritten text is in the new file too, if both are still described.
fn check_none_vanished(world: World, after: Map<Text, List<Text>>) {
  for old_name, held in contents(world.file) {
    if not keeps_edits(world, old_name) { continue }
    for slot in held.filter(item => is_slot(item)) {
      if world.plan.new_names.get(slot_name(slot)) is some(inner) { expect after.has(inner) }
    }
  }
}

fn is_subsequence(part: [Text], whole: [Text]) -> Bool {
  var found = 0
  for item in whole {
    if part.get(found) == item { found += 1 }
  }

  found == part.size
}

// Each marker has the new style and the file's line ending. It has the described indent too, unless
// it stands among handwritten lines. A begin marker ends with today's hint.
fn check_markers(world: World, file: [Text]) {
  around = owners(file)
  for at, line in file {
    (name, owner) = match kind(line) {
      :plain => continue
      :begin(name) => (copy name, copy around[at])
      :end(name) => (copy name, copy around[at + 1])
      :seal => ("", "")
    }

    comment = line.trim()
    expect comment.starts_with("{world.plan.style.open} regen:")
      and comment.ends_with(world.plan.style.close)
    expect line.ends_with(comment + world.ending())
    expect world.edited.has(owner)
      or line == (world.plan.indents.get(name) else "") + comment + world.ending()

    hint = if kind(line) is :begin(_) { copy world.plan.hints[name] } else { "" }
    expect comment.contains(" hint=") == (hint != "")
    expect hint == "" or comment.ends_with(" {hint} {world.plan.style.close}".trim_end())
  }
}

// Accepting changes no conflict, no orphan and no region's place, and no line but for its ending.
pub fn check_accepting_moves_nothing(world: World) {
  without = World { ..world, accept: [] }
  plain = outcome(without, is_forced: false)
  expect plain is not :conflicts(_) or plain == outcome(world, is_forced: false)

  (text, orphans) = text_and_orphans(outcome(world, is_forced: true))
  (other_text, other_orphans) = text_and_orphans(outcome(without, is_forced: true))
  expect orphans == other_orphans
  expect contents(without_endings(split(text))) == contents(without_endings(split(other_text)))
}

// Other hints change the begin markers of their regions, and nothing else in a run or a survey.
pub fn check_other_hints(world: World, other_hints: Map<Text, Text>) {
  other = World {
    ..world,
    plan: Plan(world.plan.style, world.plan.seed, world.plan.revision, other_hints),
  }

  expect survey(other.plan.description(), world.text())
    == survey(world.plan.description(), world.text())
  plain = outcome(world, is_forced: false)
  other_plain = outcome(other, is_forced: false)
  expect plain == other_plain or (plain is not :conflicts(_) and other_plain is not :conflicts(_))

  (text, orphans) = text_and_orphans(outcome(world, is_forced: true))
  (other_text, other_orphans) = text_and_orphans(outcome(other, is_forced: true))
  expect orphans == other_orphans
  expect regenerate(other.plan.description(), text) == :clean(other_text)
  expect survey(other.plan.description(), other_text) == survey(world.plan.description(), text)

  other_file = split(other_text)
  expect other_file.size == split(text).size
  for at, line in split(text) {
    if kind(line) is :begin(name) and other_hints[name] != world.plan.hints[name] {
      expect other_file[at] != line and kind(other_file[at]) == :begin(name)
    } else {
      expect other_file[at] == line
    }
  }
}

// Damaging, doubling or deleting the marker at `at` is a conflict at the right line.
pub fn check_broken_marker(world: World, at: Int) {
  description = world.plan.description()
  line = world.file[at]
  noted = world.file[..at] + ["{line.trim_end()} mine\n"] + world.file[at + 1..]
  expect refusal(description, noted.join("")) == Conflict { line: at + 1, problem: :damaged_marker }

  doubled = refusal(description, (world.file[..=at] + world.file[at..]).join(""))
  deleted = refusal(description, (world.file[..at] + world.file[at + 1..]).join(""))
  if kind(line) is :begin(name) {
    expect doubled == Conflict { line: at + 2, problem: :repeated(name) }
    expect deleted == Conflict { line: world.end_of(name), problem: :never_begun(name) }
  } else if kind(line) is :end(name) {
    expect doubled == Conflict { line: at + 2, problem: :never_begun(name) }
    expect deleted == Conflict { line: world.begin_of(name) + 1, problem: :never_ended(name) }
  }
}

// ## What the model expects

fn is_reset(world: World, old_name: Str) -> Bool {
  world.plan.new_names.get(old_name) is some(name) and world.reset.has(name)
}

// Whether the region is to be written under some name, with its edits.
fn keeps_edits(world: World, old_name: Str) -> Bool {
  world.edited.has(old_name)
    and world.plan.new_names.has(old_name)
    and not is_reset(world, old_name)
}

fn has_edited_ancestor(world: World, name: Str) -> Bool {
  parent = world.plan.parents.get(name) else return false
  world.edited.any(
    old_name => keeps_edits(world, old_name) and world.plan.new_names[old_name] == parent
  ) or has_edited_ancestor(world, parent)
}

// Returns the default that each region of the new file was last given.
fn next_given(
  world: World,
  after: Map<Text, List<Text>>,
  kept: Map<Text, Text>,
) -> Map<Text, Given> {
  var all = Map<Text, Given>()
  for name, held in after {
    var given = Given { name, default: world.plan.defaults[name] }
    if kept.get(name) is some(old_name) {
      last = world.given.get(old_name) else continue
      if not world.accept.has(name) { given = last }

      // If it would be taken for untouched, it's pinned.
      if given == Given { name, default: without_endings(held) } { continue }
    }

    all[name] = given
  }

  all
}

fn state_of(world: World, name: Str, source: Str?) -> State {
  old_name = source else return :new
  if not world.edited.has(old_name) { return :untouched }
  given = world.given.get(old_name) else return :pinned
  is_same =
    given.default == world.plan.defaults[name] and world.plan.new_names.get(given.name) == name
  if is_same { :edited } else { :behind }
}

// A block that's pasted right against an outermost marker leaves a stretch with no text, which is a
// conflict and never an orphan. Returns their lines.
fn empty_edited_stretches(world: World) -> List<Int> {
  var found = List<Int>()
  around = owners(world.file)
  for at, line in world.file {
    if kind(line) is :seal { break }
    if kind(line) is not :end(_) or around[at + 1] != "" { continue }
    next = world.file[at + 1]
    if kind(next) != :plain and (line + next).contains("pasted") { found.push(at + 2) }
  }

  found
}

// Returns the orphans that a forced run makes of regions that weren't edited.
fn untouched_orphans(world: World) -> List<Orphan> {
  var around: List<Text> = [""], due = List<Orphan>()
  before = contents(world.file)
  for at, line in world.file {
    match kind(line) {
      :begin(name) => {
        text = own_lines(before[name]).join("")
        is_left_over = not world.edited.has(name) and not world.plan.new_names.has(name)
        if is_left_over and text != "" and around.any(outer => world.edited.has(outer)) {
          due.push(Orphan { region: name, line: at + 1, text })
        }

        around.push(name)
      }
      :end(_) => _ = around.pop()
      :seal => break
      :plain => {}
    }
  }

  due
}

fn renamed(world: World, item: Str) -> Text {
  if not is_slot(item) { return item }
  "<{world.plan.new_names.get(slot_name(item)) else ""}>"
}
