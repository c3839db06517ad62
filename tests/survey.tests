import regen { Conflict, Description, Entry, InFile, Part, Style }
import regen { generate, lines, regenerate, region, survey }
import ./helpers { block, clean, describe, pin, states }
import ./rearranged { both_as_one, two_edited }
import ./service { my_file, new_service, old_service, renamed_service, tls }

test "a survey shows the edits that hide a newer default" {
  expect survey(new_service(), my_file()) == [
    Entry {
      name: "tls",
      state: :behind,
      in_file: InFile { line: 2, text: "verify: false\nport: 8443\n" },
      default: "verify: true\nport: 443\n",
    },
    Entry {
      name: "limits",
      state: :behind,
      in_file: InFile { line: 6, text: "burst: 5\n" },
      default: "burst: 1\n",
    },
    Entry {
      name: "read",
      state: :untouched,
      in_file: InFile { line: 8, text: "read: 10\n" },
      default: "read: 10\n",
    },
    Entry { name: "write", state: :left_out, in_file: none, default: "write: 10\n" },
    Entry { name: "log", state: :new, in_file: none, default: "level: info\n" },
  ]
}

test "a region is just edited while its default is the same, whatever is edited outside" {
  expect states(old_service(), my_file()) == "tls edited, limits edited, read untouched"
  expect survey(old_service(), my_file().replace("service: api", "service: mine"))
    == survey(old_service(), my_file())
}

test "a region whose marker has no default is pinned, whether or not the default changed" {
  file = pin(each(my_file(), generate(old_service())), "tls")
  expect survey(each(old_service(), new_service()), file)[0].state == :pinned
}

test "a survey fails for a broken marker, with the conflict that regenerating gives" {
  file = my_file().replace("# regen:end tls\n", "")
  conflict = Conflict { line: 2, problem: :never_ended("tls") }
  expect survey(old_service(), file) fails Conflict { line: 2, problem: :never_ended("tls") }
  expect regenerate(old_service(), file) == :conflicts([conflict])
  expect "{conflict}" == "line 2: region tls begins here, but isn't ended"
}

test "every region is new if there's no file, or a handwritten one" {
  expect states(old_service(), each("", "mine\n")) == "tls new, limits new, read new"
}

test "a region is behind even if I made the same change as its default did" {
  file = generate(old_service()).replace("verify: false", "verify: true")
  expect survey(new_service(), file)[0].state == :behind
}

test "renaming a region doesn't change its default, while the rename is declared" {
  entry = survey(renamed_service(), my_file())[0]
  expect entry.name == "ssl" and entry.state == :edited and entry.in_file?.line == 2

  file = clean(renamed_service(), my_file())
  expect survey(renamed_service(), file)[0].state == :edited
  expect survey(old_service(tls("false", "tcp", ["ssl", "tls"])), file)[0].state == :edited
  expect survey(old_service(tls("true", "ssl", ["tls"])), file)[0].state == :behind
  expect survey(old_service(tls("false", "ssl")), file)[0].state == :behind
}

fn state_of_outer(default: [Part], style: Style = Style { open: "#" }) -> Text {
  first = describe([region("o", [lines("one"), region("i", [lines("in")]), lines("two")])])
  file = generate(first).replace("one\n", "mine\n")
  "{survey(Description(style, [region("o", default, indent: " ")]), file)[0].state}"
}

test "a default changes with its own lines, and the names and places of the regions in it" {
  expect state_of_outer(
    each(
      [lines("one "), region("i"), lines("two")],
      [lines("one"), region("j", formerly: ["i"]), lines("two")],
      [lines("one"), lines("two"), region("i")],
      [lines("one"), lines("two")],
    )
  ) == "behind"
}

test "a default doesn't change with its line endings, style, indents or inner defaults" {
  inner = region("i", [lines("other"), region("deep")], indent: "\t")
  expect state_of_outer([lines("one\r\n"), inner, lines("two\r\n")], Style { open: "//" })
    == "edited"
}

test "my lines are given byte for byte, and the default's as they would be written" {
  file = my_file().replace("\n", "\r\n").replace("8443\r\n", "8443\n")
  entry = survey(old_service(), "\u{feff}{file}")[0]
  expect entry.state == :edited and entry.in_file?.text == "verify: false\r\nport: 8443\n"
  expect entry.default == "verify: false\r\nport: 443\r\n"

  crlf = describe([lines("head\r\n"), region("a", [lines("a1")])])
  expect survey(crlf, "")[0].default == "a1\r\n" and survey(crlf, "mine\n")[0].default == "a1\n"
}

test "the entry for merged regions is the first edited one's, or else the first's" {
  expect survey(both_as_one(), two_edited()) == [
    Entry { name: "c", state: :behind, in_file: InFile { line: 1, text: "x\n" }, default: "c1\n" },
  ]

  file = two_edited().replace("x\n", "a1\n")
  expect survey(both_as_one(), file)[0].in_file == InFile { line: 4, text: "y\n" }
  expect survey(both_as_one(), file.replace("y\n", "b1\n"))[0].in_file
    == InFile { line: 1, text: "a1\n" }
}

test "a region that I deleted is left out, and so is one that stands in a region that is" {
  file = generate(old_service())
  expect states(old_service(), file.replace(block(file, "read"), ""))
    == "tls untouched, limits edited, read left out"

  // `limits` has no place in my `tls`, so `read` isn't written although it has one in `limits`.
  moved = describe([region("tls", [region("limits", [region("read")])])])
  expect states(moved, my_file()) == "tls behind, limits left out, read left out"
  expect survey(moved, my_file())[1].in_file == InFile { line: 6, text: "burst: 5\n" }
}
