import regen { Conflict, Orphan, generate, lines, regenerate, regenerate_with, region, survey }
import ./helpers { bare, block, clean, code, copied, describe, pin, settle, states }
import ./rearranged { both_as_one, three_edited, two_edited }
import ./service { my_file, new_service, old_service, renamed_service, tls }

test "an accepted region keeps its lines, and isn't behind until its default changes again" {
  (text, orphans) = settle(new_service(), my_file(), accept: each(["tls"], ["tls", "tls"]))
  given = block(my_file(), "tls").words().get(3) else panic("it has a default")
  expect orphans == []
  expect text == clean(new_service(), my_file()).replace(given, "default=60a9ba2942ab337a")
  expect states(new_service(), text)
    == "tls edited, limits behind, read untouched, write left out, log untouched"
  expect survey(new_service("strict"), text)[0].state == :behind
}

test "an accepted region that holds just today's default is untouched again" {
  file =
    generate(old_service()).replace("verify: false\n", each("verify: true\n", "verify: true\r\n"))
  expect settle(new_service(), file, accept: ["tls"]) == (generate(new_service()), [])
}

test "it's judged after the regions in it are renamed, and whatever their markers' indent" {
  before = describe([region("o", [lines("one"), region("i", [lines("i1")])])])
  after = describe([region("o", [lines("two"), region("j", indent: "  ", formerly: ["i"])])])
  file = generate(before).replace("one\n", "two\n").replace("i1\n", "mine\n")
  (text, orphans) = settle(after, file, accept: ["o"])
  expect bare(text) == bare(generate(after)).replace("  # regen:end j", "mine\n  # regen:end j")
  expect orphans == [] and states(after, text) == "o untouched, j behind"
}

test "it's judged after a pasted block is taken out, which is still an orphan" {
  pasted = copied([lines("theirs")])
  file = generate(old_service()).replace("port: 443\n", "port: 443\n{pasted}")
  expect settle(old_service(), file, accept: ["tls"])
    == (generate(old_service()), [Orphan { region: "check", line: 5, text: "theirs\n" }])
}

test "an accepted region isn't given a new inner one, even if its lines are today's" {
  after = describe([region("o", [lines("two"), region("new")])])
  file = generate(describe([region("o", [lines("one")])])).replace("one\n", "two\n")
  expect states(after, settle(after, file, accept: ["o"]).0) == "o edited, new left out"
}

test "accepting a renamed region lets the rename's declaration be dropped" {
  (text, _) = settle(renamed_service(), my_file(), accept: ["ssl"])
  expect survey(old_service(tls("false", "ssl")), text)[0].state == :edited
}

test "accepting changes nothing for a region that's pinned, untouched, new or left out" {
  file = pin(each(my_file(), generate(old_service())), "tls")
  expect settle(old_service(), file, accept: ["tls"]) == (file, [])
  expect regenerate_with(new_service(), file, accept: ["tls", "read", "write", "log"])
    == regenerate(new_service(), file)
}

test "accepting doesn't resolve two edits that become one, even if one is today's default" {
  file = two_edited().replace("x\n", each("x\n", "c1\n"))
  expect regenerate_with(both_as_one(), file, accept: ["c"])
    == :conflicts([Conflict { line: 4, problem: :both_edited("b", "a") }])
  expect settle(both_as_one(), file, accept: ["c"], is_forced: true).1
    == [Orphan { region: "b", line: 4, text: "y\n" }]
}

test "accepting doesn't give a region a place, even if it holds today's default" {
  moved = describe([region("tls", [region("read", [lines("read: 99")])]), region("limits")])
  file = generate(old_service()).replace("443", "8443").replace("read: 10", "read: 99")
  expect regenerate_with(moved, file, accept: ["tls", "read"]) is :conflicts(conflicts)
    and conflicts.has(Conflict { line: 8, problem: :no_place("read") })
  expect settle(moved, file, accept: ["read"], is_forced: true).1.last()
    == Orphan { region: "read", line: 8, text: "read: 99\n" }
}

test "a region that was left out is accepted if a reset gives it a place" {
  file = three_edited().replace("mx\n", "x1\n")
  after = describe([region("x"), region("y", [lines("y1"), region("i", [lines("i2")])])])
  expect states(after, file) == "x untouched, y behind, i left out"

  (text, _) = settle(after, file, reset: ["y"], accept: ["i"])
  expect code(text) == "y1 mi" and states(after, text) == "x untouched, y untouched, i edited"
}

test "a name that isn't today's, or is in both lists, is a mistake, whatever the file holds" {
  file = each(my_file(), "", "# regen:end tls\n")
  expect regenerate_with(renamed_service(), file, accept: ["tls"]) fails :unknown_region("tls")
  expect regenerate_with(renamed_service(), file, reset: ["read", "ssl"], accept: [
    "ssl",
  ]) fails :reset_and_accepted("ssl")
}

test "the README's example settles the two regions that are behind" {
  file = my_file().replace("verify: false", "verify: true")
  (text, orphans) = settle(new_service(), file, reset: ["limits"], accept: ["tls"])
  expect orphans == [Orphan { region: "limits", line: 6, text: "burst: 5\n" }]
  expect states(new_service(), text)
    == "tls edited, limits untouched, read untouched, write untouched, log untouched"
  expect text == generate(new_service()).replace("port: 443", "port: 8443")
}
