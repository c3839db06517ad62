import regen { Conflict, Description, Orphan, Style, generate, lines, regenerate, region }
import ./helpers { bare, clean, code, describe }

fn version(n: Int) -> Description {
  describe([lines("head{n}"), region("a", [lines("a{n}")]), region("b", [lines("b{n}")])])
}

test "no previous text gives a new file" { expect clean(version(1), "") == generate(version(1)) }

test "the same description changes nothing" {
  file = generate(version(1)).replace("a1\n", each("a1\n", "", "  mine \t\n\n"))
  expect clean(version(1), file) == file
}

test "an untouched default follows the new one, and an edited one is kept" {
  file = generate(version(1)).replace("a1\n", "mine\n")
  expect code(clean(version(2), file)) == "head2 mine b2"
  expect code(clean(version(3), clean(version(2), file))) == "head3 mine b3"
}

test "deleting a default is an edit, and so is a change of white space" {
  expect code(clean(version(2), generate(version(1)).replace("a1\n", ""))) == "head2 b2"
  expect code(clean(version(2), generate(version(1)).replace("a1\n", "a1 \n"))) == "head2 a1  b2"
}

test "handwriting isn't taken over by a default that once matched it" {
  file = clean(version(2), generate(version(1)).replace("a1\n", "a2\n"))
  expect code(clean(version(3), file)) == "head3 a2 b3"
}

test "undoing an edit makes the region follow its default again" {
  file = clean(version(2), generate(version(1)).replace("a1\n", "mine\n"))
  expect clean(version(3), file.replace("mine\n", "a1\n")) == generate(version(3))
}

test "deleting a marker's default fingerprint pins the region's text" {
  file = generate(version(1))
  field = file.words().first_where(word => word.starts_with("default=")) else panic("has one")
  expect code(clean(version(2), file.replace(" {field}", ""))) == "head2 a1 b2"
}

test "regions are matched by name, wherever they move" {
  file = generate(version(1)).replace("a1\n", "mine\n").replace("b1\n", "ours\n")
  moved = describe([region("b"), region("new", [lines("new"), region("a")])])
  expect code(clean(moved, file)) == "ours new mine"
}

test "an edited region that no longer exists is an orphan, and an untouched one just goes" {
  file = generate(version(1)).replace("b1\n", "mine\n\n")
  emptied = describe([lines("head")])
  expect regenerate(emptied, file)
    == :orphaned(generate(emptied), [Orphan { region: "b", line: 5, text: "mine\n\n" }])
}

test "an edit outside the regions is a conflict" {
  file = generate(version(1)).replace("head1", "mine") + "more\n"
  expect regenerate(version(each(1, 2)), file) == :conflicts([
    Conflict { line: 1, problem: :edited_outside(2) },
    Conflict { line: 9, problem: :edited_outside(9) },
  ])
}

test "a broken marker is a conflict" {
  file = generate(version(1)).replace("# regen:end a\n", "")
  expect regenerate(version(1), file)
    == :conflicts([Conflict { line: 2, problem: :never_ended("a") }])
}

test "a generator can change a file's comment style" {
  file = generate(version(1)).replace("a1\n", "mine\n")
  expect bare(clean(Description(Style { open: "/*", close: "*/" }, [region("a")]), file))
    == "/* regen:begin a */\nmine\n/* regen:end a */\n/* regen:seal */\n"
}
