// The comment lines that mark out a generated file:
//
//     # regen:begin NAME default=FINGERPRINT above=FINGERPRINT hint=FINGERPRINT HINT
//     # regen:end NAME
//     # regen:seal above=FINGERPRINT
//
// `default` is the fingerprint of the default that the region was given. `above` is that of the
// generated text since the last region, so a nested region has none. The seal ends the file.
//
// Each run writes over a hint, so it comes with a fingerprint too, which tells it from words that
// someone typed there. It's checked against that, and never read. A region with no hint has
// neither.

part proofs/marker

import sha256 { Sha256 }
import ./encoding { byte_order_mark, ended, is_ending }
import ./lines { is_line, is_whole, lines_of }
import ./piece { Piece }
import ./style { Style, built_in, is_hint, is_readable, is_word }

pub type Marker =
  | begin(name: Text, default: u64?, above: u64?)
  | end(name: Text)
  | seal(above: u64?)

// A line is damaged if it starts as a marker does, but has something missing or added. It can't
// count as a marker, since rewriting it would lose what was added. A hint that was wrapped onto a
// line of its own is damaged too, or it would pass for handwriting.
pub type Line = plain | marker(Marker) | damaged

pub const indentation = ascii_set(" \t")

const prefix = "regen:"

// Returns the marker as a comment, with no indentation or line ending.
pub fn Marker.comment(self, style: Style, hint: Str = "") -> Text {
  claim result.bytes == comment_of(self, style, hint)

  words = match self {
    :begin(name, default, above) => "begin {name}{field("default", default)}{field("above", above)}"
    :end(name) => "end {name}"
    :seal(above) => "seal{field("above", above)}"
  }

  gap = if style.close.is_empty() { "" } else { " " }
  "{style.open} {prefix}{words}{hint_field(hint)}{gap}{style.close}"
}

fn hint_field(hint: Str) -> Text {
  claim result.bytes == hint_field_of(hint)

  if hint.is_empty() {
    ""
  } else {
    "{field("hint", hint_fingerprint(hint.words().list()))} {hint}"
  }
}

// Hashes each word with the digest of those before it, so a formatter may change the spacing
// between them.
fn hint_fingerprint(words: [Str]) -> u64 {
  claim result == hint_fingerprint_of(words)

  var digest: [u8; 32] = [0; 32]
  for at, word in words {
    invariant digest[..] == chained(words[..at])

    digest = digest_of_both(digest, word)
  }

  digest.load_be64(0)
}

// This builds no list, since claims about a file need `classify` to return for any line.
fn digest_of_both(first: [u8], second: [u8]) -> [u8; 32] {
  claim result == sha256.sha256_of(first + second)

  var hash = Sha256()
  hash.add(first)
  proof { hash.digest_after_matches_spec(first, second) }

  hash.digest_with(second)
}

fn field(label: Str, fingerprint: u64?) -> Text {
  claim result.bytes == field_of(label, fingerprint)

  value = fingerprint else return ""
  digits = value.hex(16)
  proof digits_are_unique(digits)
  " {label}={digits}"
}

// Markers are recognized in every built-in style as well as the file's own, so that a generator can
// change a file's style.
pub fn classify(line: Str, own: Style) -> Line {
  claim result == kind_of(line, own)

  classify_trimmed(line.trim_end(), own)
}

fn classify_trimmed(line: Str, own: Style) -> Line {
  claim never panics
  claim terminates

  // Markers are rewritten, so a line that has anything else on it is never taken for one.
  claim if not line.contains(prefix) {
    result is :plain or (result is :damaged and line.contains("hint="))
  }

  claim if result is :marker(found) {
    has_only(line, found, own) or any style in built_in { has_only(line, found, style) }
  }

  claim every marker: Marker, hint: Text {
    if is_writable(marker, hint)
        and line.bytes.trim_start_chars(indentation) == comment_of(marker, own, hint) {
      result == :marker(marker)
    }
  }

  (before, after) = line.cut_text(prefix)
  prove every marker: Marker, hint: Text {
    if line.bytes.trim_start_chars(indentation) == comment_of(marker, own, hint) {
      after is some(rest)
        and rest.bytes == spelled(marker, hint) + closing(own.close)
        and before.bytes.trim_chars(indentation) == own.open.bytes
    }
  } by {
    cuts_at_prefix(line, own, spelled(marker, hint) + closing(own.close))
  }

  // A comment that starts with the prefix is judged by its words alone. That comes first, since a
  // style's `open` may look like a wrapped hint.
  if after is some(rest) {
    open = before.trim_chars(indentation)
    if open == own.open { return classify_in_own(rest, own) }
    if built_in_with(open) is some(known) { return classify_words(rest, known.close) }
  }

  if is_wrapped_hint(line, own) { :damaged } else { :plain }
}

// The file's own style may open as a built-in one does, and close differently. Then a marker in
// either wins, the own style's first, and otherwise damage in either does.
fn classify_in_own(rest: Str, own: Style) -> Line {
  in_own = classify_words(rest, own.close)
  if in_own is :marker(_) { return in_own }
  known = built_in_with(own.open) else return in_own
  in_known = classify_words(rest, known.close)
  if in_known is :plain { in_own } else { in_known }
}

fn built_in_with(open: Str) -> read Style? { built_in.first_where(style => style.open == open) }

fn is_wrapped_hint(line: Str, own: Style) -> Bool {
  line.contains("hint=")
    and (opens_with_hint(line, own) or built_in.any(style => opens_with_hint(line, style)))
}

// Whether the line opens a comment whose first word is a hint's fingerprint. As in a marker, the
// word may touch the comment's `open` or `close`.
fn opens_with_hint(line: Str, style: Style) -> Bool {
  comment = line.trim_start_chars(indentation).strip_prefix(style.open) else return false
  word = comment.words().first() else return false
  parse_field(word, "hint=") is not none
    or (not style.close.is_empty()
      and parse_field(word.cut_text(style.close).0, "hint=") is not none)
}

// `rest` is what follows the prefix.
fn classify_words(rest: Str, close: Str) -> Line {
  claim if result is :marker(found) {
    rest.bytes.strip_suffix(close) is some(kept) and are_only(kept.word_list(), found)
  }

  claim every marker: Marker, hint: Text {
    if is_writable(marker, hint) and rest.bytes == spelled(marker, hint) + closing(close) {
      result == :marker(marker)
    }
  }

  prove every marker: Marker, hint: Text {
    if is_writable(marker, hint) and rest.bytes == spelled(marker, hint) + closing(close) {
      rest.bytes.strip_suffix(close) is some(kept)
        and kept.word_list() == words_of(marker) + hint_words(hint)
        and rest.bytes.starts_with(words_of(marker)[0])
    }
  } by {
    splits_into_words(marker, hint, close)
  }

  inside = rest.strip_suffix(close)
  words = (inside else rest).words().list()
  [keyword, ..] = words else return :plain
  if keyword is not "begin" | "end" | "seal" or not rest.starts_with(keyword) { return :plain }
  if inside is not none and parse(words) is some(marker) { :marker(marker) } else { :damaged }
}

fn parse(words: [Str]) -> Marker? {
  claim if result is some(found) { are_only(words, found) }
  claim every marker: Marker, hint: Text {
    if is_writable(marker, hint) and words == words_of(marker) + hint_words(hint) {
      result == marker
    }
  }

  match words {
    ["begin", name, ..] => {
      (default, after_default) = optional_field(words[2..], "default=")
      (above, rest) = optional_field(after_default, "above=")
      if rest.is_empty() or is_untouched_hint(rest) { :begin(name, default, above) } else { none }
    }
    ["end", name] => :end(name)
    ["seal"] => :seal(none)
    ["seal", above] => :seal(try parse_field(above, "above="))
    else => none
  }
}

// Returns the field, if the words start with it, and the words that are left.
fn optional_field(words: [Str], label: Str) -> (u64?, [Str]) {
  if words.first() is some(first) and parse_field(first, label) is some(value) {
    (value, words[1..])
  } else {
    (none, words)
  }
}

fn is_untouched_hint(words: [Str]) -> Bool {
  claim if result { are_only_hint(words) }
  claim every hint: Text {
    if hint.size > 0 and is_hint(hint) and words == hint_words(hint) { result }
  }

  words.size > 1 and parse_field(words[0], "hint=") == hint_fingerprint(words[1..])
}

fn parse_field(word: Str, label: Str) -> u64? {
  claim if result is some(value) {
    is_field(word, label) and value == value_of_digits(word.bytes[label.size..], 16)
  }

  claim every value: u64 {
    if word.bytes == label.bytes + hex_of(value) { result == value }
  }

  claim if not word.bytes.starts_with(label) { result is none }

  digits = try word.strip_prefix(label)
  if digits.size == 16 { digits.bytes.parse_digits_u64(16) } else { none }
}

// ## How claims see markers

pub const white_space = ascii_set(" \t\n\r\u{c}")

// What `classify` makes of a line, for any bytes.
pub spec fn kind_of(line: [u8], own: Style) -> Line {
  opaque
  trimmed = line.trim_end_chars(white_space)
  if trimmed.size <= 1 << 48 and is_utf8(trimmed) { classify_trimmed(trimmed, own) } else { :plain }
}

// A marker is read back as it was written, with any indent, style, hint and line ending.
pub proof fn marker_reads_back(
  line: Str,
  indent: [u8],
  marker: Marker,
  style: Style,
  hint: Text,
  ending: [u8],
) {
  require is_indent(indent), is_writable(marker, hint), is_ending(ending)
  require line.size <= Size.max_items(),
    line.bytes == indent + comment_of(marker, style, hint) + ending
  claim kind_of(line, style) == :marker(marker) and indent_of(line) == indent
  claim is_line(line) and ended(line, ending) == line.bytes
  claim not line.bytes.starts_with(byte_order_mark)

  comment = comment_of(marker, style, hint)
  is_readable(style)
  comment_is_one_line(marker, style, hint)
  prove line.bytes.skip(0, indentation) == indent.size
  prove (indent + comment).skip(0, indentation) == indent.size
}

pub proof fn ending_is_ignored(line: [u8], style: Style, ending: [u8]) {
  require is_ending(ending)
  claim kind_of(ended(line, ending), style) == kind_of(line, style)
}

pub spec fn is_indent(text: [u8]) -> Bool {
  every byte in text { indentation.has(byte) }
}

pub spec fn indent_of(line: [u8]) -> [u8] { line[..line.skip(0, indentation)] }

// Whether the piece can be written as it is, and read back as the same lines or slot.
pub spec fn is_sound(piece: Piece, style: Style) -> Bool {
  match piece {
    :lines(text) => is_whole(text) and is_plain(text, style)
    :slot(slot) => is_indent(slot.indent)
  }
}

pub spec fn is_plain(text: [u8], style: Style) -> Bool {
  every line in lines_of(text) { kind_of(line, style) is :plain }
}

pub spec fn is_writable(marker: Marker, hint: [u8]) -> Bool {
  match marker {
    :begin(name, _, _) => is_word(name) and is_hint(hint)
    :end(name) => is_word(name) and hint.size == 0
    :seal(_) => hint.size == 0
  }
}

pub spec fn comment_of(marker: Marker, style: Style, hint: [u8]) -> [u8] {
  style.open.bytes + " regen:" + spelled(marker, hint) + closing(style.close)
}

spec fn spelled(marker: Marker, hint: [u8]) -> [u8] { head_of(marker) + hint_field_of(hint) }

spec fn head_of(marker: Marker) -> [u8] {
  match marker {
    :begin(name, default, above) =>
      "begin ".bytes + name.bytes + field_of("default", default) + field_of("above", above)
    :end(name) => "end ".bytes + name.bytes
    :seal(above) => "seal".bytes + field_of("above", above)
  }
}

// Whether the line is a comment in this style, with the marker's words and no others, but for a
// hint that its fingerprint vouches for.
spec fn has_only(line: [u8], marker: Marker, style: Style) -> Bool {
  at = first_split_index(line, prefix, 0)
  at >= 0
    and line[..at].trim_chars(indentation) == style.open.bytes
    and line[at + prefix.size..].strip_suffix(style.close) is some(inside)
    and are_only(inside.word_list(), marker)
}

spec fn are_only(words: [[u8]], marker: Marker) -> Bool {
  expected = words_of(marker)
  words.size >= expected.size
    and (every i in 0..expected.size {
      words[i] == expected[i] or is_field(words[i], "default=") or is_field(words[i], "above=")
    })
    and (words.size == expected.size
      or (marker is :begin(..) and are_only_hint(words[expected.size..])))
}

spec fn are_only_hint(words: [[u8]]) -> Bool {
  words.size > 1
    and is_field(words[0], "hint=")
    and value_of_digits(words[0]["hint=".size..], 16) == hint_fingerprint_of(words[1..])
}

spec fn is_field(word: [u8], label: [u8]) -> Bool {
  word.strip_prefix(label) is some(digits)
    and digits.size == 16
    and every digit in digits { digit_of(digit) < 16 }
}

spec fn closing(close: [u8]) -> [u8] {
  if close.size == 0 { [] } else { [' '] + close }
}

spec fn hint_field_of(hint: [u8]) -> [u8] {
  if hint.size == 0 { return [] }
  field_of("hint", hint_fingerprint_of(hint.word_list())) + [' '] + hint
}

spec fn hint_fingerprint_of(words: [[u8]]) -> u64 {
  opaque
  chained(words).be64(0) else 0
}

spec fn chained(words: [[u8]]) -> [u8] {
  last = words.last() else return repeated_byte(0, 32)
  sha256.sha256_of(chained(words[..words.size - 1]) + last)
}

spec fn field_of(label: [u8], fingerprint: u64?) -> [u8] {
  if fingerprint is some(value) { [' '] + label + ['='] + hex_of(value) } else { [] }
}

spec fn hex_of(value: u64) -> [u8] {
  opaque

  claim result.size == 16 and value_of_digits(result, 16) == value
  claim every digit in result { digit_of(digit) < 16 }

  hex_digits(value, 16)
}

spec fn hex_digits(value: Int, count: Int) -> [u8] {
  require value >= 0, count >= 0
  decreases count
  claim result.size == count and every digit in result { digit_of(digit) < 16 }
  claim if value < 1 << (4 * count) { value_of_digits(result, 16) == value }

  if count == 0 {
    []
  } else {
    hex_digits(value / 16, count - 1) + ["0123456789abcdef".bytes[value % 16]]
  }
}
