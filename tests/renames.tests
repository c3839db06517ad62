import regen { Conflict, Orphan, generate, lines, regenerate, region }
import ./helpers { bare, clean, code, describe }
import ./rearranged { two_regions }

test "handwriting follows a rename, from any of the former names" {
  renamed = describe([region("c", [lines("c2")], formerly: each(["a"], ["z", "a"], ["a", "z"]))])
  expect bare(clean(renamed, two_regions().replace("a1\n", "mine\n")))
    == "# regen:begin c\nmine\n# regen:end c\n# regen:seal\n"
}

test "an untouched region that's renamed follows its new default" {
  renamed = describe([region("c", [lines("c2")], formerly: ["a"])])
  expect clean(renamed, two_regions()) == generate(renamed)
}

test "a rename that isn't declared leaves an orphan" {
  renamed = describe([region("c")])
  expect regenerate(renamed, two_regions().replace("a1\n", "mine\n"))
    == :orphaned(generate(renamed), [Orphan { region: "a", line: 1, text: "mine\n" }])
}

test "a region is renamed in place inside an edited one, which is renamed too" {
  file = generate(describe([region("a", [region("b", [lines("b1")]), lines("a1")])]))
  renamed = describe([
    region("x", [lines("x2"), region("y", [lines("y2")], formerly: ["b"])], formerly: ["a"]),
  ])
  expect bare(clean(renamed, file.replace("a1\n", "mine\n")))
    == "# regen:begin x\n# regen:begin y\ny2\n# regen:end y\nmine\n# regen:end x\n# regen:seal\n"
}

test "two regions can become one, unless both were edited" {
  merged = describe([region("b", formerly: ["a"])])
  expect code(clean(merged, two_regions().replace(each("a1\n", "b1\n"), "mine\n"))) == "mine"
  expect regenerate(merged, two_regions().replace("a1\n", "mine\n").replace("b1\n", "ours\n"))
    == :conflicts([Conflict { line: 4, problem: :both_edited("b", "a") }])
}

test "a region that's merged into an inner one takes its markers, inside an edited one" {
  a = region("a", [lines("a1")])
  outer = region("outer", [lines("up"), region("b", [lines("b1")]), lines("down")])
  file = generate(describe(each([a, outer], [outer, a]))).replace("up\n", "mine\n")
  merged = describe([region("outer", [region("b", [lines("b2")], formerly: ["a"])])])
  expect code(clean(merged, file)) == "mine b2 down"
  expect code(clean(merged, file.replace(each("a1\n", "b1\n"), "ours\n"))) == "mine ours down"
}

test "merged regions keep the markers in their described parent, or else the edited one's" {
  before = describe([
    region("x", [
      lines("x1"),
      region("a", [lines("a1")]),
      lines("between"),
      region("b", [lines("b1")]),
    ]),
    region("y", [lines("y1"), region("c", [lines("c1")])]),
  ])

  file = generate(before).replace("x1\n", "X\n").replace("y1\n", "Y\n").replace("b1\n", "mine\n")
  merged = region("a", formerly: ["b", "c"])
  expect code(clean(describe([region("x", [merged]), region("y")]), file)) == "X between mine Y"
  expect code(clean(describe([region("x"), region("y", [merged])]), file)) == "X between Y mine"
}

test "a former name can't be in use, or lead to two regions" {
  expect describe([
    region("a", formerly: ["b"]),
    region("b", formerly: ["a"]),
  ]) fails :repeated_name("b")
  expect describe([region("a"), region("b", formerly: ["a"])]) fails :repeated_name("a")
  expect describe([
    region("a", formerly: ["z"]),
    region("b", formerly: ["z"]),
  ]) fails :repeated_name("z")
}
