// Two releases of a generated configuration, and a file that was edited between them.

import regen { Description, Part, Style, generate, lines, region }
import ./helpers { describe }

pub fn tls(verify: Str, name: Str = "tls", formerly: [Text] = [], hint: Str = "") -> Part {
  region(name, [lines("verify: {verify}\nport: 443")], formerly: formerly, hint: hint)
}

pub fn old_service(
  tls_region: Part = tls("false"),
  read_hint: Str = "",
  style: Style = Style { open: "#" },
) -> Description {
  Description(style, [
    lines("service: api"),
    tls_region,
    region("limits", [lines("burst: 1"), region("read", [lines("read: 10")], hint: read_hint)]),
  ])
}

pub fn new_service(verify: Str = "true") -> Description {
  describe([
    lines("service: api"),
    tls(verify),
    region("limits", [
      lines("burst: 1"),
      region("read", [lines("read: 10")]),
      region("write", [lines("write: 10")]),
    ]),
    region("log", [lines("level: info")]),
  ])
}

// The old release, with `tls` renamed to `ssl`.
pub fn renamed_service() -> Description { old_service(tls("false", "ssl", ["tls"])) }

pub fn my_file() -> Text {
  generate(old_service()).replace("port: 443", "port: 8443").replace("burst: 1", "burst: 5")
}
