// The comment lines that mark out a generated file:
//
//     # regen:begin NAME default=FINGERPRINT above=FINGERPRINT
//     # regen:end NAME
//     # regen:seal above=FINGERPRINT
//
// `default` is the fingerprint of the default that the region was given. `above` is that of the
// generated text since the last region, so a nested region has none. The seal ends the file.

import codec
import ./style { Style, built_in }

pub type Marker =
  | begin(name: Text, default: u64?, above: u64?)
  | end(name: Text)
  | seal(above: u64?)

// A line is damaged if it starts as a marker does, but has something missing or added. It can't
// count as a marker, since rewriting it would lose what was added.
pub type Line = plain | marker(Marker) | damaged

pub const indentation = ascii_set(" \t")

const prefix = "regen:"

// Returns the marker as a comment, with no indentation or line ending.
pub fn Marker.comment(self, style: Style) -> Text {
  words = match self {
    :begin(name, default, above) => "begin {name}{field("default", default)}{field("above", above)}"
    :end(name) => "end {name}"
    :seal(above) => "seal{field("above", above)}"
  }

  "{style.open} {prefix}{words}{if style.close.is_empty() { "" } else { " " }}{style.close}"
}

fn field(label: Str, fingerprint: u64?) -> Text {
  if fingerprint is some(value) { " {label}={value.hex(16)}" } else { "" }
}

// Markers are recognized in every built-in style as well as the file's own, so that a generator can
// change a file's style.
pub fn classify(line: Str, own: Style) -> Line {
  (before, after) = line.cut_text(prefix)
  rest = after else return :plain
  open = before.trim_chars(indentation)
  in_own: Line = if open == own.open { classify_words(rest, own.close) } else { :plain }
  if in_own is :marker(_) { return in_own }

  // The file's own style may open as a built-in one does, and close differently.
  known = built_in.first_where(style => style.open == open) else return in_own
  in_known = classify_words(rest, known.close)
  if in_known is :plain { in_own } else { in_known }
}

// `rest` is what follows the prefix.
fn classify_words(rest: Str, close: Str) -> Line {
  inside = rest.trim_end().strip_suffix(close)
  words = (inside else rest).words().list()
  [keyword, ..] = words else return :plain
  if keyword is not "begin" | "end" | "seal" or not rest.starts_with(keyword) { return :plain }
  if inside is not none and parse(words) is some(marker) { :marker(marker) } else { :damaged }
}

fn parse(words: [Str]) -> Marker? {
  match words {
    ["begin", name] => :begin(name, none, none)
    ["begin", name, only] => if parse_field(only, "default=") is some(default) {
      :begin(name, default, none)
    } else {
      :begin(name, none, try parse_field(only, "above="))
    }
    ["begin", name, default, above] =>
      :begin(name, try parse_field(default, "default="), try parse_field(above, "above="))
    ["end", name] => :end(name)
    ["seal"] => :seal(none)
    ["seal", above] => :seal(try parse_field(above, "above="))
    else => none
  }
}

fn parse_field(word: Str, label: Str) -> u64? {
  digits = try word.strip_prefix(label)
  if digits.size == 16 { (try codec.from_hex(digits)).be64(0) } else { none }
}
