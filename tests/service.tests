// Two releases of a generated configuration, and a file that was edited between them.

import regen { Description, Part, generate, lines, region }
import ./helpers { describe }

pub fn tls(verify: Str, name: Str = "tls", formerly: [Text] = []) -> Part {
  region(name, [lines("verify: {verify}\nport: 443")], formerly: formerly)
}

pub fn old_service(tls_region: Part = tls("false")) -> Description {
  describe([
    lines("service: api"),
    tls_region,
    region("limits", [lines("burst: 1"), region("read", [lines("read: 10")])]),
  ])
}

pub fn new_service(verify: Str = "true") -> Description {
  describe([
    lines("service: api"),
    tls(verify),
    region("limits", [
      lines("burst: 1"),
      region("read", [lines("read: 10")]),
      region("write", [lines("write: 10")]),
    ]),
    region("log", [lines("level: info")]),
  ])
}

// The old release, with `tls` renamed to `ssl`.
pub fn renamed_service() -> Description { old_service(tls("false", "ssl", ["tls"])) }

pub fn my_file() -> Text {
  generate(old_service()).replace("port: 443", "port: 8443").replace("burst: 1", "burst: 5")
}

// A file whose regions `a` and `b` hold `x` and `y`, and a description that makes them one.
pub fn two_edited() -> Text {
  generate(describe([region("a", [lines("a1")]), region("b", [lines("b1")])]))
    .replace("a1\n", "x\n")
    .replace("b1\n", "y\n")
}

pub fn both_as_one() -> Description { describe([region("c", [lines("c1")], formerly: ["a", "b"])]) }

// A file whose regions `x`, `i` in it, and `y` were all edited, and a description with `i` in `y`.
pub fn three_edited() -> Text {
  inner = region("i", [lines("i1")])
  generate(describe([region("x", [lines("x1"), inner]), region("y", [lines("y1")])]))
    .replace("x1\n", "mx\n")
    .replace("i1\n", "mi\n")
    .replace("y1\n", "my\n")
}

pub fn with_i_in_y() -> Description {
  describe([region("x", [lines("x1")]), region("y", [lines("y1"), region("i", [lines("i1")])])])
}
