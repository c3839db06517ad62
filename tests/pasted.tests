// Regions that aren't described, and whose own lines weren't edited.

import regen { Description, Orphan, Part, generate, lines, regenerate, regenerate_forced, region }
import ./helpers { block, clean, code, copied, describe, settle, states }

fn class_a() -> Description {
  describe([lines("class A:"), region("methods", [lines("pass")])])
}

fn with_methods(text: Str) -> Text { generate(class_a()).replace("pass\n", text) }

test "a block that's pasted into a region is taken out once, and returned" {
  file = with_methods("x = 1\n" + copied([lines("return True")]))
  kept = with_methods("x = 1\n")
  expect regenerate(class_a(), file)
    == :orphaned(kept, [Orphan { region: "check", line: 4, text: "return True\n" }])
  expect clean(class_a(), kept) == kept
}

test "a region whose only edit was a pasted block is pinned, until it's reset" {
  (pinned, _) = settle(class_a(), with_methods("pass\n" + copied([lines("return True")])))
  newer = describe([lines("class A:"), region("methods", [lines("...")])])
  expect states(newer, pinned) == "methods pinned" and clean(newer, pinned) == pinned
  expect settle(newer, pinned, reset: ["methods"]).0 == generate(newer)
}

test "each region of a pasted block is an orphan, if it has lines of its own" {
  pasted = copied([lines("one"), region("inner", [lines("two")]), region("blank")])
  expect regenerate(class_a(), with_methods("x = 1\n" + pasted))
    == :orphaned(with_methods("x = 1\n"), [
      Orphan { region: "check", line: 4, text: "one\n" },
      Orphan { region: "inner", line: 6, text: "two\n" },
    ])
}

test "a pasted blank line comes back byte for byte, from inside a region that has no lines" {
  pasted = copied([region("inner", [lines("\n")])]).replace("\n", "\r\n")
  expect regenerate(class_a(), with_methods(pasted))
    == :orphaned(with_methods(""), [Orphan { region: "inner", line: 4, text: "\r\n" }])
}

test "a block that's pasted outside the regions is a conflict, or with force an orphan" {
  first = generate(class_a())
  file = first.replace("class A:\n", "class A:\n" + copied([lines("return True")]))
  expect regenerate(class_a(), file) is :conflicts(conflicts)
    and conflicts.map(conflict => conflict.line) == [1, 5]
  expect regenerate_forced(class_a(), file) == :orphaned(first, [
    Orphan { region: none, line: 1, text: "class A:\n" },
    Orphan { region: "check", line: 2, text: "return True\n" },
  ])
}

test "force returns a block that's pasted over the seal" {
  first = generate(class_a())
  file = "class A:\n" + block(first, "methods") + copied([lines("return True")])
  expect regenerate_forced(class_a(), file)
    == :orphaned(first, [Orphan { region: "check", line: 5, text: "return True\n" }])
}

test "a pasted block follows the new default if its name is described, or is a former one" {
  file = with_methods("x = 1\n" + copied([lines("return True")]))
  known = each(region("check", [lines("new")]), region("rule", [lines("new")], formerly: ["check"]))
  expect code(clean(describe([region("methods", [known])]), file)) == "x = 1 new"
}

fn with_inner(inner: [Part]) -> Description {
  describe([region("o", [lines("top")] + inner), region("z", [lines("last")])])
}

fn file_with_i() -> Text { generate(with_inner([region("i", [lines("one")])])) }

test "a default that the generator drops from an edited region is an orphan" {
  file = file_with_i().replace("top\n", "mine\n")
  expect regenerate(with_inner([]), file) == :orphaned(file.replace(block(file, "i"), ""), [
    Orphan { region: "i", line: 3, text: "one\n" },
  ])
}

test "a default that the generator drops from an untouched region goes in silence" {
  file = file_with_i().replace("last\n", "mine\n")
  text = generate(with_inner([])).replace("last\n", "mine\n")
  expect regenerate(with_inner([]), file) == :clean(text)
  expect regenerate_forced(with_inner([]), file) == :clean(text)
}
