// A marker has to be just a comment to the file's own language, whatever its region is called.

import regen { Description, Style, generate, region }

fn describe_for(path: Str, name: Str) -> Description {
  Description(Style.for_file(path) else panic("{path} is known"), [region(name)])
}

test "a name that would make its comment swallow the next lines is refused" {
  expect describe_for("a.ml", each("pipe.3\"", "\{|", "\{sql|")) fails :bad_name(_)
  expect describe_for("a.c", "why??/") fails :bad_name(_)
}

// The characters that mean something in a comment of one of these languages, and one that doesn't.
const awkward = "a\"'\{|}()*/?\\-<!>"
const troubles: List<Text> = ["\\", "??/", "/*", "*/", "(*", "*)", "\"", "|", "--"]

fn short_names(max_size: Int) -> List<Text> {
  if max_size == 0 { return [""] }
  [""] + short_names(max_size - 1).flat_map(start => awkward.char_list().map(c => "{start}{c}"))
}

test "each marker is one whole comment, and a harmless name is accepted" {
  path = each("a.c", "a.css", "a.ml", "a.xml")
  for name in short_names(3) {
    description = describe_for(path, name) catch :bad_name(_) {
      expect name == "" or troubles.any(trouble => name.contains(trouble))
      continue
    }

    for line in generate(description).lines() { expect is_one_comment(path, line) }
  }
}

// These follow each language's own rules, and know nothing of the package's.
fn is_one_comment(path: Str, line: Str) -> Bool {
  match path {
    "a.c" => line.starts_with("//") and not line.replace("??/", "\\").ends_with("\\")
    "a.css" => line.starts_with("/*") and line[2..].cut_text("*/").1 == ""
    "a.xml" => line.starts_with("<!--") and line[4..].cut_text("--").1 == ">"
    else => line.starts_with("(*") and after_ocaml_comment(line[2..]) == ""
  }
}

// Returns what follows the end of the comment that `text` is in. Comments nest, and hold strings.
fn after_ocaml_comment(text: Str) -> Str? {
  if text.is_empty() { return none }
  if text.starts_with("*)") { return text[2..] }
  (tag, quoted) = text[1..].cut('|')
  after_ocaml_comment(
    if text.starts_with("(*") {
      try after_ocaml_comment(text[2..])
    } else if text.starts_with("'\"'") {
      text[3..]
    } else if text.starts_with("\"") {
      try text[1..].cut('"').1
    } else if text.starts_with("\{")
        and tag.bytes.all(b => b is 'a'..='z')
        and quoted is some(rest) {
      try rest.cut_text("|{tag}}").1
    } else {
      text[1..]
    }
  )
}
