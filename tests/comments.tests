// A marker has to be just a comment to the file's own language, whatever its region's name and
// hint.

import regen { Description, Style, generate, region }
import ./helpers { bare, clean, describe }

fn style_of(path: Str) -> Style { Style.for_file(path) else panic("{path} is known") }

fn describe_for(path: Str, name: Str, hint: Str = "") -> Description {
  Description(style_of(path), [region(name, hint: hint)])
}

// Whether a region can have this name and hint. If not, it checks that one of them is blamed.
fn accepts(style: Style, name: Str, hint: Str = "") -> Bool {
  _ = Description(style, [region(name, hint: hint)]) catch mistake {
    expect mistake == :bad_name(name) or (hint != "" and mistake == :bad_hint(name))
    return false
  }

  true
}

test "a name that would make its comment swallow the next lines is refused" {
  expect describe_for("a.ml", each("pipe.3\"", "\{|", "\{sql|")) fails :bad_name(_)
  expect describe_for("a.c", "why??/") fails :bad_name(_)
}

test "a hint that would make its comment swallow the next lines is refused" {
  expect describe_for("a.ml", "a", each("a \"", "\{%sql |", "\{%sql id|")) fails :bad_hint("a")
  expect describe_for("a.c", "a", "but why??/") fails :bad_hint("a")
}

test "a name or a hint that would end a JSX comment is refused" {
  jsx = Style("\{/*", "*/}")
  hint = each("not */ here", "see /* this")
  expect Description(jsx, [region("a", hint: hint)]) fails :bad_hint("a")
  expect Description(jsx, [region("a*/b")]) fails :bad_name("a*/b")
  expect Description(jsx, [region("a", hint: "Your props here")]) succeeds
}

test "a name or a hint that would set a Python file's encoding is refused" {
  hint = each("Choose an encoding: see the docs", "Usual encoding: latin-1", "coding=latin-1")
  expect describe_for("a.py", "a", hint) fails :bad_hint("a")
  expect describe_for("a.py", "encoding:") fails :bad_name("encoding:")
  expect describe([region("a"), region("b", [region("c", hint: hint)])]) fails :bad_hint("c")
  expect describe_for("a.c", "encoding:", hint) succeeds
  expect describe_for(each("a.py", "a.c"), "a", "Choose an encoding") succeeds
}

test "a name that's refused may still be a former name" {
  file = generate(describe_for("a.c", "encoding:"))
    .replace("//", "#")
    .replace("# regen:end", "mine\n# regen:end")
  expect bare(clean(describe([region("charset", formerly: ["encoding:"])]), file))
    == "# regen:begin charset\nmine\n# regen:end charset\n# regen:seal\n"
}

// The characters that mean something in a comment of one of these languages, and one that doesn't.
const awkward = "a\"'\{|}()*/?\\-<!>"
const troubles: List<Text> = ["\\", "??/", "/*", "*/", "(*", "*)", "\"", "|", "--"]

fn short_names(max_size: Int) -> List<Text> {
  if max_size == 0 { return [""] }
  [""] + short_names(max_size - 1).flat_map(start => awkward.char_list().map(c => "{start}{c}"))
}

test "each marker is one whole comment, and a harmless name is accepted" {
  path = each("a.c", "a.css", "a.ml", "a.xml")
  for name in short_names(3) {
    description = describe_for(path, name) catch :bad_name(_) {
      expect name == "" or troubles.any(trouble => name.contains(trouble))
      continue
    }

    for line in generate(description).lines() { expect is_one_comment(path, line) }
  }
}

test "a marker with a hint is one whole comment, and each hint of names is accepted" {
  path = each("a.c", "a.css", "a.ml", "a.xml")
  for first in short_names(2) {
    for second in short_names(1) {
      for hint in ["{first} {second}", "{second} {first}"] {
        is_of_names = accepts(style_of(path), first) and accepts(style_of(path), second)
        description = describe_for(path, "a", hint) catch :bad_hint("a") {
          expect not is_of_names
          continue
        }

        written = generate(description).lines()
        expect is_of_names and written.size == 3 and is_one_comment(path, written[0])
      }
    }
  }
}

test "a hint is refused just if two of its words would start a string in OCaml" {
  first = each("\{%sql", "x\{%%Db.sql2'", "\{", "\{sql", "\{%", "\{%2", "\{%a.", "\{%a%}", "%a")
  hint = "use {first} {each("|", "my_id|x", "id", "Id|", "-|", "a |")}"
  expect accepts(style_of("a.ml"), first)
    and generate(describe_for("a.css", "a", hint)).contains(hint)
  if is_one_comment("a.ml", "(* {hint} *)") {
    expect generate(describe_for("a.ml", "a", hint)).contains(hint)
  } else {
    expect describe_for("a.ml", "a", hint) fails :bad_hint("a")
  }
}

test "a style that's built on a block comment accepts just the names and hints which that does" {
  inner = each(Style("/*", "*/"), Style("(*", "*)"), Style("<!--", "-->"))
  (before, after) = each(("\{", ""), ("", "*"), ("<%", "!"))
  outer = Style(before + inner.open + after, each(inner.close, after + inner.close + before))
  for name in short_names(2) + ["a<!--b", "a-->b", "\{sql|", "why??/"] {
    expect accepts(outer, name) == accepts(inner, name)
    for hint in ["{name} a", "\{%sql {name}"] {
      expect accepts(outer, "a", hint) == accepts(inner, "a", hint)
    }
  }
}

test "a style that has only half of a block comment has none of its rules" {
  expect accepts(each(Style("(*"), Style("(*", ")"), Style("<", "*)")), "a\"", "\{%sql id|")
}

fn phrases(max_parts: Int) -> List<Text> {
  if max_parts == 0 { return [""] }
  parts = ["coding", "en", ":", "=", " ", "latin-1"]
  [""] + phrases(max_parts - 1).flat_map(start => parts.map(next => start + next))
}

test "no marker sets a Python file's encoding, and a harmless name or hint is accepted" {
  for phrase in phrases(4) {
    for (name, hint) in [(phrase, ""), ("a", phrase), ("coding", phrase)] {
      is_harmless = not phrase.contains("coding:") and not phrase.contains("coding=")
      expect accepts(Style("#"), name, hint) == (is_harmless and accepts(Style("//"), name, hint))
      description = describe_for("a.py", name, hint) catch _ { continue }
      for line in generate(description).lines() { expect not sets_python_encoding(line) }
    }
  }
}

// These follow each language's own rules, and know nothing of the package's.
fn sets_python_encoding(comment: Str) -> Bool {
  rest = comment.cut_text("coding").1 else return false
  (rest.get(0) is some(':' | '=')
      and rest[1..].trim_start().get(0)
        is some('a'..='z' | 'A'..='Z' | '0'..='9' | '-' | '_' | '.'))
    or sets_python_encoding(rest)
}

fn is_one_comment(path: Str, line: Str) -> Bool {
  match path {
    "a.c" => line.starts_with("//") and not line.replace("??/", "\\").ends_with("\\")
    "a.css" => line.starts_with("/*") and line[2..].cut_text("*/").1 == ""
    "a.xml" => line.starts_with("<!--") and line[4..].cut_text("--").1 == ">"
    else => line.starts_with("(*") and after_ocaml_comment(line[2..]) == ""
  }
}

// Returns what follows the end of the comment that `text` is in. Comments nest, and hold strings.
fn after_ocaml_comment(text: Str) -> Str? {
  if text.is_empty() { return none }
  if text.starts_with("*)") { return text[2..] }
  (tag, quoted) = after_extension(text[1..]).cut('|')
  after_ocaml_comment(
    if text.starts_with("(*") {
      try after_ocaml_comment(text[2..])
    } else if text.starts_with("'\"'") {
      text[3..]
    } else if text.starts_with("\"") {
      try text[1..].cut('"').1
    } else if text.starts_with("\{")
        and tag.bytes.all(b => b is 'a'..='z' | '_')
        and quoted is some(rest) {
      try rest.cut_text("|{tag}}").1
    } else {
      text[1..]
    }
  )
}

const name_starts = ascii_set_where(c => c is 'a'..='z' | 'A'..='Z' | '_')
const name_bytes = ascii_set_where(c => c is 'a'..='z' | 'A'..='Z' | '_' | '0'..='9' | '\'')

// Skips the `%name.name ` that may follow the brace of a quoted string.
fn after_extension(text: Str) -> Str {
  var rest = (text.strip_prefix("%") else return text).trim_prefix("%")
  while rest.get(0) is some(first) and name_starts.has(first) {
    rest = rest.trim_start_chars(name_bytes)
    rest = rest.strip_prefix(".") else return rest.trim_start_chars(" ")
  }

  text
}
