import regen { generate, lines, regenerate, region }
import tasks
import ./helpers { describe }

test "a long name around many regions doesn't use up the memory" {
  description = describe([region("top", [lines("to do")])])
  name = "n".repeat(100_000)
  var nested = "# regen:begin {name}\n"
  for n in 0..5000 { nested.add("# regen:begin r{n}\n# regen:end r{n}\n") }
  nested.add("# regen:end {name}\n")

  // The file is under 400 KB.
  file = generate(description).replace("to do\n", nested)
  outcome =
    tasks.isolated(limits: tasks.Limits { memory: 40 << 20 }, () => regenerate(description, file))
  expect outcome is :orphaned(_, orphans) and orphans.size == 5001
}
