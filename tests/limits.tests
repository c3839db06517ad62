// The limits that README.md gives. If one of these answers changes, so must its words there.

import regen { Description, Orphan, Part, Style, generate, lines, regenerate, regenerate_forced }
import regen { region }
import ./helpers { bare, block, clean, code, describe, pin, settle, states }
import ./service { old_service, tls }

test "a marker that's wrapped just before `default=` pins an inner region, with no conflict" {
  fresh = generate(old_service())
  file = fresh.replace("begin read default=", "begin read\n# default=")
  expect clean(old_service(), file) == file
  expect states(old_service(), file) == "tls untouched, limits untouched, read pinned"
  expect settle(old_service(), file, reset: ["read"])
    == (fresh, [Orphan { region: "read", line: 8, text: "# default=128683d8e5cad08f\nread: 10\n" }])
}

test "the `##` style accepts a hint that sets a Python file's encoding" {
  file = generate(Description(Style("##"), [region("a", hint: "coding: utf-8")]))
  expect file.lines()[0].ends_with(" coding: utf-8")
}

test "regions are new if their markers are in a style of its own that the generator gave up" {
  fresh = generate(old_service())
  file = fresh.replace("# regen:", "## regen:").replace("port: 443", "port: 8443")
  expect states(old_service(), file) == "tls new, limits new, read new"
  expect regenerate(old_service(), file) is :conflicts([conflict])
    and "{conflict}" == "line 1: no regen:seal follows, so the text from here on may be handwritten"
  expect regenerate_forced(old_service(), file)
    == :orphaned(fresh, [Orphan { region: none, line: 1, text: file }])
}

test "regions are new if their markers are below the seal" {
  fresh = generate(old_service())
  seal = "{fresh.lines()[11]}\n"
  expect states(old_service(), seal + fresh.replace(seal, "")) == "tls new, limits new, read new"
}

test "handwriting keeps its indent when its markers get a deeper one" {
  before = describe([lines("server:"), region("extra", indent: "  ")])
  after = describe([lines("app:\n  server:"), region("extra", indent: "    ")])
  file = generate(before).replace("  # regen:end", "  port: 8443\n  # regen:end")
  expect states(after, file) == "extra edited"
  expect bare(clean(after, file)) == """
    app:
      server:
        # regen:begin extra
      port: 8443
        # regen:end extra
    # regen:seal

    """
}

fn hosts(in_prod: [Part], in_dev: [Part]) -> Description {
  describe([
    region("prod", [lines("host: a")] + in_prod),
    region("dev", [lines("host: b")] + in_dev),
  ])
}

test "a region that stays in an edited one gets its new default there" {
  before = hosts([region("debug", [lines("debug: false")])], [])
  after = hosts([], [region("debug", [lines("debug: true")])])
  file = generate(before).replace("host: a", "host: x").replace("host: b", "host: y")
  expect states(after, file) == "prod behind, dev behind, debug untouched"

  text = clean(after, file)
  expect code(block(text, "prod")) == "host: x debug: true"
  expect code(block(text, "dev")) == "host: y"
}

fn nested_in_p(middle: Str, inner: Str) -> Description {
  nested = region(middle, [lines("{middle}1"), region(inner, [lines("{inner}1")])])
  describe([region("p", [lines("p1"), nested])])
}

test "swapping two nested regions inside an edited one can be a conflict" {
  file = generate(nested_in_p("b", "a")).replace("\np1\n", "\nmine\n").replace("\nb1\n", "\nours\n")
  swapped = nested_in_p("a", "b")
  expect regenerate(swapped, file) is :conflicts([conflict])
    and "{conflict}" == "line 3: region b now belongs in an edited region that has no place for it"

  (text, orphans) = settle(swapped, file, is_forced: true)
  expect bare(text) == "# regen:begin p\nmine\n# regen:end p\n# regen:seal\n"
  expect orphans == [Orphan { region: "b", line: 3, text: "ours\n" }]
}

test "markers that I quote in a code fence count as markers" {
  description = Description(Style("<!--", "-->"), [region("notes", [lines("To do")])])
  fresh = generate(description)
  file = fresh.replace("To do\n", "~~~\n# regen:begin demo\nx = 1\n# regen:end demo\n~~~\n")
  expect regenerate(description, file) == :orphaned(fresh.replace("To do\n", "~~~\n~~~\n"), [
    Orphan { region: "demo", line: 3, text: "x = 1\n" },
  ])
}

fn service_without_read(verify: Str) -> Description {
  describe([lines("service: api"), tls(verify), region("limits", [lines("burst: 1")])])
}

test "a region is pinned when the generator drops a block that I moved into it" {
  fresh = generate(old_service())
  moved = block(fresh, "read")
  without = fresh.replace(moved, "")
  file = without.replace("port: 443\n", "port: 443\n{moved}")
  text = pin(without, "tls")
  expect regenerate(service_without_read("false"), file)
    == :orphaned(text, [Orphan { region: "read", line: 5, text: "read: 10\n" }])
  expect clean(service_without_read("true"), text) == text
  expect states(service_without_read("true"), text) == "tls pinned, limits behind"
}
