import regen { Conflict, Description, Orphan, generate, lines, regenerate_forced, region }
import ./helpers { block, clean, code, describe }
import ./rearranged { two_regions }

fn sample() -> Description {
  describe([lines("head"), region("a", [lines("a1")]), lines("tail")])
}

test "edits outside the regions become orphans, and the regions are kept" {
  kept = generate(sample()).replace("a1\n", "mine\n")
  expect regenerate_forced(sample(), kept.replace("head\n", "head\nours\n") + "more")
    == :orphaned(kept, [
      Orphan { region: none, line: 1, text: "head\nours\n" },
      Orphan { region: none, line: 8, text: "more" },
    ])
}

test "deleted generated text just comes back" {
  file = generate(sample())
  expect regenerate_forced(sample(), file.replace("tail\n", "")) == :clean(file)
  expect regenerate_forced(sample(), block(file, "a")) == :clean(file)
}

test "a handwritten file is taken over, keeping any regions that were marked in it" {
  file = "old\n# regen:begin a\nmine\n# regen:end a\nrest"
  :orphaned(text, orphans) = regenerate_forced(sample(), file) else panic("no orphans")
  expect code(text) == "head mine tail" and clean(sample(), text) == text
  expect orphans.map(orphan => orphan.text) == ["old\n", "rest"]
}

test "a region with no place, or the second of two that became one, is an orphan" {
  file = two_regions().replace("a1\n", "mine\n").replace("b1\n", "ours\n")
  after = describe([each(region("a", [region("b")]), region("a", formerly: ["b"]))])
  :orphaned(text, orphans) = regenerate_forced(after, file) else panic("no orphans")
  expect code(text) == "mine"
  expect orphans == [Orphan { region: "b", line: 4, text: "ours\n" }]
}

test "a broken marker is still a conflict" {
  expect regenerate_forced(sample(), "# regen:end a\n")
    == :conflicts([Conflict { line: 1, problem: :never_begun("a") }])
}
