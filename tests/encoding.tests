import regen { Description, generate, lines, region }
import ./helpers { clean, describe }

fn version(n: Int) -> Description {
  describe([region("a", [lines("a{n}")]), lines("text{n}"), region("b", [lines("b{n}")])])
}

fn crlf(text: Str) -> Text { text.replace("\n", "\r\n") }

test "a change of line endings isn't an edit, and the new ones are kept" {
  expect clean(version(2), crlf(generate(version(1)))) == crlf(generate(version(2)))
}

test "handwritten lines keep their own endings" {
  file = crlf(generate(version(1))).replace("a1\r\n", "mine\nours\r\r\n")
  expect clean(version(2), file).contains("\r\nmine\nours\r\r\n# regen:end a\r\n")
}

test "a byte order mark isn't an edit, and is kept" {
  expect clean(version(2), "\u{feff}" + generate(version(1))) == "\u{feff}" + generate(version(2))
}

test "a missing last line ending isn't an edit" {
  expect clean(version(1), generate(version(1)).trim_end()) == generate(version(1))
}

test "a new file takes its mark and line endings from the start of the generated text" {
  windows = describe([lines("\u{feff}"), lines("one"), lines("two\r\nthree\n"), region("a")])
  unix = describe([lines("one\ntwo\nthree"), region("a")])
  expect clean(windows, "") == "\u{feff}" + crlf(generate(unix))
  expect clean(windows, generate(unix)) == generate(unix)
}

test "a later line ending or mark in the generated text doesn't decide a new file's" {
  expect generate(describe([lines("one\n"), lines("two\r\n")]))
    == generate(describe([lines("one\ntwo")]))
  expect generate(describe([lines("one"), lines("\u{feff}two")])).starts_with("one\n\u{feff}two\n")
  expect generate(describe([region("a"), lines("\u{feff}two")])).contains("end a\n\u{feff}two\n")
}

test "text that starts with a mark is generated whole" {
  expect generate(describe([lines("\u{feff}one\ntwo")]))
    == "\u{feff}" + generate(describe([lines("one\ntwo")]))
}

test "stray CRs and marks in generated text read back" {
  text = each("a\n\r\r\nb\r", "a\rb", "\u{feff}\u{feff}a", "a\n\u{feff}b", "\r")
  description = describe([lines(text), region("a", [lines(text)])])
  expect clean(description, generate(description)) == generate(description)
}
