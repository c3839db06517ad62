import regen { Conflict, Description, Orphan, generate, lines, regenerate, region }
import ./helpers { bare, clean, describe, settle, states, without_ending }

fn version(n: Int) -> Description {
  describe([region("a", [lines("a{n}")]), lines("text{n}"), region("b", [lines("b{n}")])])
}

fn crlf(text: Str) -> Text { text.replace("\n", "\r\n") }

test "a change of line endings isn't an edit, and the new ones are kept" {
  expect clean(version(2), crlf(generate(version(1)))) == crlf(generate(version(2)))
}

test "handwritten lines keep their own endings" {
  file = crlf(generate(version(1))).replace("a1\r\n", "mine\nours\r\r\n")
  expect clean(version(2), file).contains("\r\nmine\nours\r\r\n# regen:end a\r\n")
}

test "a byte order mark isn't an edit, and is kept" {
  expect clean(version(2), "\u{feff}" + generate(version(1))) == "\u{feff}" + generate(version(2))
}

test "a missing last line ending isn't an edit" {
  expect clean(version(1), generate(version(1)).trim_end()) == generate(version(1))
}

test "a new file takes its mark and line endings from the start of the generated text" {
  windows = describe([lines("\u{feff}"), lines("one"), lines("two\r\nthree\n"), region("a")])
  unix = describe([lines("one\ntwo\nthree"), region("a")])
  expect clean(windows, "") == "\u{feff}" + crlf(generate(unix))
  expect clean(windows, generate(unix)) == generate(unix)
}

test "a later line ending or mark in the generated text doesn't decide a new file's" {
  expect generate(describe([lines("one\n"), lines("two\r\n")]))
    == generate(describe([lines("one\ntwo")]))
  expect generate(describe([lines("one"), lines("\u{feff}two")])).starts_with("one\n\u{feff}two\n")
  expect generate(describe([region("a"), lines("\u{feff}two")])).contains("end a\n\u{feff}two\n")
}

test "text that starts with a mark is generated whole" {
  expect generate(describe([lines("\u{feff}one\ntwo")]))
    == "\u{feff}" + generate(describe([lines("one\ntwo")]))
}

test "stray CRs and marks in generated text read back" {
  text = each("a\n\r\nb\r", "a\rb", "\u{feff}\u{feff}a", "a\n\u{feff}b", "\r")
  description = describe([lines(text), region("a", [lines(text)])])
  expect clean(description, generate(description)) == generate(description)
}

test "a CR that I type before a line's ending is an edit of its region" {
  description = describe([region("mac", [lines(".DS_Store\nIcon\n")])])
  fresh = generate(description)
  file = fresh.replace("Icon\n", "Icon\r\r\n")
  expect states(description, file) == "mac edited"
  expect clean(description, file) == file
  expect settle(description, file, accept: ["mac"]) == (file, [])
  expect settle(description, file, reset: ["mac"])
    == (fresh, [Orphan { region: "mac", line: 1, text: ".DS_Store\nIcon\r\r\n" }])
  expect states(description, fresh.replace("Icon\n", "Icon\r\n")) == "mac untouched"
}

test "a CR that I type before a line's ending is a conflict outside the regions" {
  description = describe([lines("# mac\nIcon\n")])
  file = generate(description).replace("Icon\n", "Icon\r\r\n")
  expect regenerate(description, file)
    == :conflicts([Conflict { line: 1, problem: :edited_outside(3) }])
  expect settle(description, file, is_forced: true)
    == (generate(description), [Orphan { region: none, line: 1, text: "# mac\nIcon\r\r\n" }])
}

test "a generated line whose text ends in a CR is a mistake" {
  part = lines(each("# mac\nIcon\r\r\n", "Icon\r\r"))
  expect describe([each(part, region("mac", [part]))]) fails :ends_in_cr("Icon\r")
  expect describe([lines("a\n\r\r\nb\r")]) fails :ends_in_cr("\r")
}

test "a last line is judged as if it had an LF, and a CR inside a line is its text" {
  expect generate(describe([lines("a\nIcon\r")])) == generate(describe([lines("a\nIcon\n")]))
  expect bare(generate(describe([lines("a\nIcon[\r]\n")]))) == "a\nIcon[\r]\n# regen:seal\n"
}

// What a careless comparison might trim, or take for the end of a line.
const unseen: List<Text> = ["", "\r", " ", "\t", "\u{0}", "\u{c}", "\u{85}", "\u{2028}", "\u{feff}"]

test "whatever I type around a line is kept or reported, unless only its ending changes" {
  inner = region("b", [lines("inner\n\n")])
  description = describe([region("a", [lines("outer"), inner]), lines("outside")])
  ending = each("\n", "\r\n")
  fresh = generate(description).replace("\n", ending)
  text = each("outer", "inner", "", "outside")
  for added in unseen.flat_map(first => unseen.map(second => first + second)) {
    for typed in ["{added}{text}\n", "{text}{added}\n", "{text}{added}\r\n"] {
      file = fresh.replace("\n{text}{ending}", "\n{typed}")
      if without_ending(typed) == text {
        expect clean(description, file) == fresh
      } else if text == "outside" {
        expect regenerate(description, file) is :conflicts([_])
        expect settle(description, file, is_forced: true)
          == (fresh, [Orphan { region: none, line: 8, text: typed }])
      } else {
        expect settle(description, file, accept: ["a", "b"]) == (file, [])
      }
    }
  }
}

test "a generated line is written with all of its text, unless that ends in a CR" {
  given = each("", "a") + each(unseen) + each(unseen)
  text = without_ending("{given}\n")
  parts = [lines("head" + each("\n", "\r\n")), region("a", [lines("{given}\n")]), lines(given)]
  if text.ends_with("\r") {
    expect describe(parts[..2]) fails :ends_in_cr(text)
    expect describe([parts[0], parts[2]]) fails :ends_in_cr(text)
  } else {
    file = clean(describe(parts), "")
    expect file.lines()[2] == text and (given == "" or file.lines()[4] == text)
  }
}

test "a CR that I type on a marker isn't an edit" {
  file = generate(version(1))
  expect clean(version(1), file.replace("end a\n", "end a\r\r\n").trim_end() + "\r\r") == file
}
