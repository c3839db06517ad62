// Regions that say on their begin markers what they're for.

import regen { Conflict, Description, InFile, Orphan, Style, generate, lines, region }
import regen { regenerate, regenerate_forced, survey }
import ./helpers {
  clean, describe, known_styles, own_styles, pin, refusal, settle, split_lines, states,
}
import ./service { my_file, old_service, tls }

const port_hint = "Set your own port here"

// The old release of the service, with a hint for `tls`.
fn hinted(hint: Str, style: Style = Style { open: "#" }) -> Description {
  old_service(tls("false", hint: hint), style: style)
}

fn line_at(file: Str, number: Int) -> Text { file.lines()[number - 1] }

// Returns the numbers of the lines that differ, between two files that have as many.
fn changed_lines(one: Str, other: Str) -> List<Int> {
  before = one.split('\n').list()
  after = other.split('\n').list()
  expect before.size == after.size
  List.filled_by(before.size, at => at + 1).filter(n => before[n - 1] != after[n - 1])
}

test "a hint ends its region's begin marker" {
  file = generate(hinted(port_hint))
  expect line_at(file, 2)
    == "# regen:begin tls default=3420e7eaa70f6aa1 above=e45502594b679435 "
      + "hint=381e2122656a6055 Set your own port here"
  expect changed_lines(generate(old_service()), file) == [2] and file.lines().size == 12
  expect clean(hinted(port_hint), file) == file
}

test "an edited region gets its hint, and is surveyed as before" {
  text = clean(hinted(port_hint), my_file())
  expect changed_lines(my_file(), text) == [2]
  expect line_at(text, 2) == line_at(generate(hinted(port_hint)), 2)

  entries = survey(hinted(port_hint), each(my_file(), text))
  expect entries == survey(old_service(), my_file()) and entries[0].state is :edited
  expect entries[0].in_file == InFile { line: 2, text: "verify: false\nport: 8443\n" }
}

test "the next run follows a hint that's reworded or dropped" {
  reworded = hinted("Ask before you turn on verify")
  text = clean(reworded, clean(hinted(port_hint), my_file()))
  expect line_at(text, 2).ends_with(" Ask before you turn on verify")
  expect not text.contains(port_hint) and survey(reworded, text)[0].state is :edited
  expect clean(each(old_service(), hinted("")), text) == my_file()
}

test "a region gets its hint inside an edited one" {
  description = old_service(read_hint: "Requests per second")
  text = clean(description, my_file())
  expect changed_lines(my_file(), text) == [8]
  expect line_at(text, 8).starts_with("# regen:begin read default=128683d8e5cad08f ")
  expect line_at(text, 8).ends_with(" Requests per second")
  expect states(description, text) == "tls edited, limits edited, read untouched"
}

test "a pinned region gets its hint, and one that has a hint can be pinned" {
  description = hinted(each(port_hint, "default=3420e7eaa70f6aa1 is its default"))
  text = clean(description, pin(my_file(), "tls"))
  expect text == clean(description, my_file()).replace("tls default=3420e7eaa70f6aa1", "tls")
  expect survey(description, text)[0].state is :pinned
}

test "a hint comes before the comment's close, and follows a change of style" {
  file = generate(hinted(port_hint, style: Style { open: "<!--", close: "-->" }))
  expect line_at(file, 2).starts_with("<!-- regen:begin tls ")
  expect line_at(file, 2).ends_with(" Set your own port here -->")
  expect clean(hinted(port_hint), file) == generate(hinted(port_hint))
}

test "a bad hint is a mistake that names its region" {
  bad = each("two\nlines", " port", "your  port", "see C:\\ports", "port ", " ", "a\tb", "a\u{a0}b")
  expect hinted(bad) fails :bad_hint("tls")
  expect old_service(read_hint: bad) fails :bad_hint("read")
  expect hinted("not */ here", style: Style { open: "/*", close: "*/" }) fails :bad_hint("tls")
  expect line_at(clean(hinted("not */ here"), my_file()), 2).ends_with(" not */ here")
}

test "a renamed region has its hint, which isn't in its orphan" {
  description = old_service(tls("false", "ssl", ["tls"], port_hint))
  text = clean(description, my_file())
  expect line_at(text, 2).starts_with("# regen:begin ssl ") and line_at(text, 4) == "port: 8443"
  expect line_at(text, 2).ends_with(" {port_hint}")

  (reset, orphans) = settle(description, text, reset: ["ssl"])
  expect orphans == [Orphan { region: "ssl", line: 2, text: "verify: false\nport: 8443\n" }]
  expect line_at(reset, 2).ends_with(" {port_hint}")
}

test "what I write in a hint is never written over" {
  mine = each("{port_hint} but ask Kim first", "Leave this port alone")
  file = generate(hinted(port_hint)).replace(port_hint, mine)
  description = hinted(each(port_hint, "Another hint", ""))
  expect regenerate(description, file)
    == :conflicts([Conflict { line: 2, problem: :damaged_marker }])
  expect regenerate_forced(description, file) == regenerate(description, file)
}

test "if I delete all of a hint, the next run puts it back" {
  file = generate(hinted(port_hint))
  expect clean(hinted(port_hint), file.replace("hint=381e2122656a6055 {port_hint}", "")) == file
}

const hint_word = "hint=381e2122656a6055"

test "a hint that's wrapped onto a line of its own is a damaged marker" {
  description = hinted(port_hint, style: Style("//"))
  fresh = generate(description)
  wrapped = each("// {hint_word} {port_hint}\n", "// {hint_word}\n")
  file = fresh.replace(" {hint_word} {port_hint}\n", "\n{wrapped}")
  expect refusal(description, file) == Conflict { line: 3, problem: :damaged_marker }
  expect clean(description, file.replace(wrapped, "")) == fresh
}

test "a copy of a hint that an earlier run left is a damaged marker" {
  file = generate(hinted(port_hint)).replace("port: 443\n", "# {hint_word} {port_hint}\n")
  expect refusal(hinted(each(port_hint, "")), file)
    == Conflict { line: 4, problem: :damaged_marker }
}

test "a generated line that looks like a wrapped hint is a mistake" {
  part = lines("a\n  // {hint_word} x\n")
  expect describe([each(part, region("a", [part]))]) fails :looks_like_marker("// {hint_word} x")
}

test "a line that only mentions a hint is an ordinary edit" {
  description = hinted(port_hint, style: Style("//"))
  mine = each("// hint=use the proxy", "x = 1 // {hint_word}")
  file = generate(description).replace("verify:", "{mine}\nverify:")
  expect clean(description, file) == file and survey(description, file)[0].state is :edited
}

test "wherever a formatter wraps a hint, in any style, no part of it becomes handwriting" {
  style = each(known_styles + own_styles)
  hint = each("Yours", port_hint, "regen:end tls comes next")
  description = old_service(tls("false", hint: hint), read_hint: hint, style: style)
  fresh = generate(description)
  for number in [2, 8] {
    line = line_at(fresh, number)
    words = line.trim_suffix(style.close).words().list()
    start = words.size - hint.words().count() - 1
    for at in start..words.size {
      for (indent, gap, ending) in [("", " ", "\n"), ("\t ", "", "\r\n"), ("  ", " \t", "\n")] {
        first = "{words[..at].join(" ")} {style.close}{ending}"
        second = "{indent}{style.open}{gap}{words[at..].join(" ")}{gap}{style.close}{ending}"
        expect refusal(description, fresh.replace("{line}\n", first + second)) == Conflict {
          line: if at == start { number + 1 } else { number },
          problem: :damaged_marker,
        }
      }
    }
  }
}

test "a wrapped hint counts in just the styles and places that a marker does" {
  own = each([Style("#")] + own_styles)
  style = each(known_styles + own_styles)
  description = old_service(style: own)
  file = split_lines(generate(description))
  for at in 0..=file.size {
    (above, below) = (file[..at].join(""), file[at..].join(""))
    expect refusal(description, "{above}{style.open} {hint_word} x {style.close}\n{below}")
      == refusal(description, "{above}{style.open} regen:seal x {style.close}\n{below}")
  }
}
