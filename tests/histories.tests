// Random histories of edits and new descriptions, checked against a model of the rules. The model
// is in model/.

import random { Rng }
import regen { regenerate, regenerate_forced }
import ./helpers { refusal }
import ./model/checks {
  check_accepting_moves_nothing, check_and_advance, check_broken_marker, check_harmless,
  check_other_hints,
}
import ./model/edits { World, mangle }
import ./model/files { contents, kind }
import ./model/plans { Plan, random_hints, random_plan }

// Takes a world through some edits and new descriptions. `check` sees it after each round of edits.
fn live(seed: u64, rounds: Int, check: fn(World, edit Rng)) {
  var rng = random.new(seed)
  var world = World(edit rng)
  for _ in 0..rounds {
    for _ in 0..rng.below(5) { world.edit_inside(edit rng) }
    check(world, edit rng)

    while rng.below(4) == 0 { world.paste(rng.below(world.file.size + 1), edit rng) }
    if rng.below(3) == 0 { world.reformat(edit rng) }
    if rng.below(4) == 0 { world.write(rng.below(world.file.size + 1), edit rng) }
    world.plan = random_plan(world.plan.style, edit rng)
    check_and_advance(edit world)
  }
}

test "every history of edits and new descriptions follows the rules" (seed: u64) {
  live(seed, 12, (world, edit _) => {
    expect regenerate(world.plan.description(), world.text()) == :clean(world.text())
  })
}

test "every history of resets and accepts follows the rules" (seed: u64) {
  var rng = random.new(seed)
  var world = World(edit rng)
  for _ in 0..12 {
    world.plan = if rng.below(3) == 0 {
      random_plan(world.plan.style, edit rng)
    } else {
      Plan(world.plan.style, world.plan.seed, revision: rng.below(2), hints: random_hints(edit rng))
    }

    for name in contents(world.file).keys()[1..] {
      if rng.below(4) == 0 { world.type_default(name, edit rng) }
      if rng.below(12) == 0 { world.pin(name) }
    }

    for _ in 0..rng.below(4) { world.edit_inside(edit rng) }
    if rng.below(4) == 0 { world.paste(rng.below(world.file.size + 1), edit rng) }
    if rng.below(4) == 0 { world.reformat(edit rng) }
    described = world.plan.defaults.keys()[1..]
    world.reset = described.filter(_ => rng.below(5) == 0)
    world.accept = described.filter(name => not world.reset.has(name) and rng.below(2) == 0)
    check_accepting_moves_nothing(world)
    check_other_hints(world, random_hints(edit rng))
    check_and_advance(edit world)
  }
}

test "with the same description, a pasted block is taken out and nothing else is" (seed: u64) {
  live(seed, 4, (world, edit rng) => {
    var pasted = copy world
    pasted.paste(rng.below(world.file.size + 1), edit rng)
    check_and_advance(edit pasted)
    expect contents(pasted.file) == contents(world.file)
  })
}

test "a marker that's damaged, doubled or deleted stops even a forced run" (seed: u64) {
  live(seed, 4, (world, edit rng) => {
    at = rng.below(world.file.size)
    if kind(world.file[at]) is :begin(_) | :end(_) { check_broken_marker(world, at) }
  })
}

test "a mangled file loses no handwriting" (seed: u64) {
  live(seed, 4, (world, edit rng) => {
    var pasted = copy world
    if rng.below(2) == 0 { pasted.paste(rng.below(world.file.size + 1), edit rng) }
    var file = take pasted.file
    for _ in 0..=rng.below(2) { mangle(edit file, edit rng) }
    text = file.join("")
    description = random_plan(world.plan.style, edit rng).description()
    forced = regenerate_forced(description, text)
    plain = regenerate(description, text)
    refused = refusal(description, text)
    if forced is :conflicts(conflicts) {
      expect plain == forced
      expect conflicts is [conflict] and file[conflict.line - 1].contains("regen:")
      expect refused == conflicts[0]
    } else {
      check_harmless(description, text, forced)
      expect plain == forced or plain is :conflicts(_)
      expect refused is none
    }
  })
}
