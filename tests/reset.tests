import regen { Conflict, Orphan, generate, lines, regenerate, regenerate_forced, regenerate_with }
import regen { region }
import ./helpers { bare, block, clean, code, copied, pin, settle, states }
import ./rearranged { both_as_one, three_edited, two_edited, with_i_in_y }
import ./service { my_file, new_service, old_service, renamed_service }

test "a reset region gets today's default, and the regions in it are judged by their own lines" {
  file = my_file().replace("read: 10", "read: 99")
  (text, orphans) = settle(new_service(), file, reset: each(["limits"], ["limits", "limits"]))
  expect orphans == [Orphan { region: "limits", line: 6, text: "burst: 5\n" }]
  expect code(block(text, "limits")) == "burst: 1 read: 99 write: 10"
  expect states(new_service(), text)
    == "tls behind, limits untouched, read edited, write untouched, log untouched"
}

test "a reset region follows its default from then on, even if it was pinned" {
  (text, orphans) = settle(new_service(), each(my_file(), pin(my_file(), "tls")), reset: ["tls"])
  expect orphans == [Orphan { region: "tls", line: 2, text: "verify: false\nport: 8443\n" }]
  expect code(block(clean(new_service("strict"), text), "tls")) == "verify: strict port: 443"
}

test "a region that was only pinned, or emptied, is an orphan when it's reset" {
  fresh = generate(old_service())
  expect settle(old_service(), pin(fresh, "read"), reset: ["read"])
    == (fresh, [Orphan { region: "read", line: 8, text: "read: 10\n" }])
  expect settle(old_service(), fresh.replace("read: 10\n", ""), reset: ["read"])
    == (fresh, [Orphan { region: "read", line: 8, text: "" }])
}

test "resetting nothing, or only regions that weren't edited, is plain regenerating" {
  file = each(my_file(), my_file() + "mine\n", "")
  reset: List<Text> = each([], ["read", "write", "log"])
  expect regenerate_with(new_service(), file, reset: reset) == regenerate(new_service(), file)
  expect regenerate_with(new_service(), file, reset: reset, is_forced: true)
    == regenerate_forced(new_service(), file)
}

test "a renamed region is reset by today's name, and is an orphan under the file's" {
  expect settle(renamed_service(), my_file(), reset: ["ssl"]).1
    == [Orphan { region: "tls", line: 2, text: "verify: false\nport: 8443\n" }]
}

test "resetting any other name is a mistake, whatever the file holds" {
  file = each(my_file(), "", "# regen:end tls\n")
  expect regenerate_with(renamed_service(), file, reset: ["ssl", "tls"]) fails :unknown_region(
    "tls"
  )
  expect regenerate_with(renamed_service(), file, reset: [""]) fails :unknown_region("")
}

test "each edited region that's merged into a reset one is an orphan" {
  expect settle(both_as_one(), two_edited(), reset: ["c"])
    == (
      generate(both_as_one()),
      [Orphan { region: "a", line: 1, text: "x\n" }, Orphan { region: "b", line: 4, text: "y\n" }],
    )
}

test "a region loses its place when the edited one that it stands in is reset" {
  expect regenerate_with(with_i_in_y(), three_edited(), reset: ["x"]) is :conflicts([conflict])
    and "{conflict}" == "line 3: region i now belongs in an edited region that has no place for it"
  expect settle(with_i_in_y(), three_edited(), reset: ["x"], is_forced: true).1 == [
    Orphan { region: "x", line: 1, text: "mx\n" },
    Orphan { region: "i", line: 3, text: "mi\n" },
  ]
}

test "a region moves to its described place when the region there is reset" {
  (text, orphans) = settle(with_i_in_y(), three_edited(), reset: ["y"])
  expect orphans == [Orphan { region: "y", line: 7, text: "my\n" }]
  expect bare(block(text, "y"))
    == "# regen:begin y\ny1\n# regen:begin i\nmi\n# regen:end i\n# regen:end y\n"
}

test "a reset region that's left out is an orphan, and no conflict" {
  (text, orphans) = settle(with_i_in_y(), three_edited(), reset: ["x", "i"])
  expect code(text) == "x1 my"
  expect orphans.map(orphan => orphan.text) == ["mx\n", "mi\n"]
}

test "a block that I pasted into a reset region is still an orphan" {
  pasted = copied([lines("theirs")])
  file = generate(old_service()).replace("port: 443\n", "port: 443\n{pasted}")
  expect settle(old_service(), file, reset: ["tls"])
    == (
      generate(old_service()),
      [
        Orphan { region: "tls", line: 2, text: "verify: false\nport: 443\n" },
        Orphan { region: "check", line: 5, text: "theirs\n" },
      ],
    )
}

test "a reset doesn't get past an edit outside the regions" {
  file = my_file().replace("service: api", "service: mine")
  expect regenerate_with(old_service(), file, reset: ["tls"])
    == :conflicts([Conflict { line: 1, problem: :edited_outside(2) }])
}
