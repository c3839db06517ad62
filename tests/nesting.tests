import regen { Conflict, Description, Orphan, generate, lines, regenerate, region }
import ./helpers { bare, block, clean, code, describe }
import ./rearranged { three_edited, with_i_in_y }

fn version(n: Int) -> Description {
  describe([region("outer", [lines("up{n}"), region("inner", [lines("in{n}")]), lines("down{n}")])])
}

fn with_edit(line: Str) -> Text { generate(version(1)).replace("{line}\n", "mine\n") }

test "each region follows its default or not by its own lines" {
  expect code(clean(version(2), with_edit("in1"))) == "up2 mine down2"
  expect code(clean(version(2), with_edit("up1"))) == "mine in2 down1"
}

test "a region moves out of an edited one, and outlives a removed one" {
  file = with_edit("up1").replace("in1\n", "ours\n")
  expect code(clean(describe([region("inner"), region("outer")]), file)) == "ours mine down1"

  :orphaned(text, orphans) = regenerate(describe([region("inner")]), file) else panic("no orphans")
  expect code(text) == "ours"
  expect orphans == [Orphan { region: "outer", line: 1, text: "mine\ndown1\n" }]
}

test "a region that's removed from inside an edited one is an orphan" {
  file = with_edit("up1").replace("in1\n", "ours\n")
  :orphaned(text, orphans) = regenerate(describe([region("outer")]), file) else panic("no orphans")
  expect code(text) == "mine down1"
  expect orphans == [Orphan { region: "inner", line: 3, text: "ours\n" }]
}

test "an inner region that was deleted by hand doesn't come back" {
  file = generate(version(1))
  expect code(clean(version(2), file.replace(block(file, "inner"), ""))) == "up1 down1"
}

test "an inner region that was moved or indented by hand stays there" {
  description = describe([region("a", [region("inner", [lines("in1")])]), region("b")])
  first = generate(description)
  inner = block(first, "inner")
  indented = inner.replace("# regen:", "  # regen:")
  file = first.replace(inner, "").replace("# regen:end b", "{indented}# regen:end b")
  expect clean(description, file) == file
}

test "a region that the generator moves between two edited ones stays where it is" {
  only_i = describe([region("x"), region("y", [region("i", [lines("i1")])])])
  after = each(with_i_in_y(), only_i)
  file = three_edited().replace("mi\n", each("i1\n", "mi\n"))
  expect clean(after, file) == file
}

test "a new default isn't put among handwritten lines" {
  wrapped =
    describe([region("outer", [region("new", [lines("new"), region("inner", [lines("in2")])])])])
  expect code(clean(wrapped, with_edit("up1"))) == "mine in2 down1"
}

test "an edited region gets no new inner one, and the one it has follows its default" {
  before = describe([region("o", [lines("top"), region("i", [lines("one")])])])
  after = describe([region("o", [lines("top"), region("i", [lines("two")]), region("n")])])
  expect bare(clean(after, generate(before).replace("top\n", "mine\n")))
    == "# regen:begin o\nmine\n# regen:begin i\ntwo\n# regen:end i\n# regen:end o\n# regen:seal\n"
}

test "handwriting that has no place is a conflict, until it's moved by hand" {
  before = describe([region("a", [lines("a1")]), region("b", [region("inner", [lines("in1")])])])
  after = describe([region("a", [region("inner")]), region("b")])
  file = generate(before).replace("a1\n", "mine\n").replace("in1\n", "ours\n")
  expect regenerate(after, file) == :conflicts([Conflict { line: 5, problem: :no_place("inner") }])

  inner = block(file, "inner")
  moved = file.replace(inner, "").replace("mine\n", "{inner}mine\n")
  expect code(clean(after, moved)) == "ours mine"
}

test "a region stays edited when the slot that was its only edit is removed" {
  file =
    generate(version(1)).replace("up1\n", "up1\n# regen:begin extra\nmine\n# regen:end extra\n")
  :orphaned(text, orphans) = regenerate(version(2), file) else panic("no orphans")
  expect orphans == [Orphan { region: "extra", line: 3, text: "mine\n" }]
  expect code(text) == "up1 in2 down1" and clean(version(2), text) == text
}
