// Small files, and later descriptions that merge or move their regions.

import regen { Description, generate, lines, region }
import ./helpers { describe }

pub fn two_regions() -> Text {
  generate(describe([region("a", [lines("a1")]), region("b", [lines("b1")])]))
}

// That file with `x` in `a` and `y` in `b`, and a description that makes them one.
pub fn two_edited() -> Text { two_regions().replace("a1\n", "x\n").replace("b1\n", "y\n") }

pub fn both_as_one() -> Description { describe([region("c", [lines("c1")], formerly: ["a", "b"])]) }

// A file whose regions `x`, `i` in it, and `y` were all edited, and a description with `i` in `y`.
pub fn three_edited() -> Text {
  inner = region("i", [lines("i1")])
  generate(describe([region("x", [lines("x1"), inner]), region("y", [lines("y1")])]))
    .replace("x1\n", "mx\n")
    .replace("i1\n", "mi\n")
    .replace("y1\n", "my\n")
}

pub fn with_i_in_y() -> Description {
  describe([region("x", [lines("x1")]), region("y", [lines("y1"), region("i", [lines("i1")])])])
}
