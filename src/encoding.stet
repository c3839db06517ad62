// What an editor or a checkout may change in a file without anyone having edited it.

import ./lines { is_line, is_whole, joined, lines_are_as_split, lines_of, lines_of_joined }

pub const byte_order_mark = "\u{feff}"

pub data Encoding { has_mark: Bool, is_crlf: Bool }

// The first line's ending stands for the whole file's.
pub fn Encoding.of_file(file: Str) -> Encoding {
  claim result == encoding_of(file)

  Encoding { has_mark: file.starts_with(byte_order_mark), is_crlf: first_ends_in_crlf(file) }
}

pub fn first_ends_in_crlf(lines: Str) -> Bool { lines.cut('\n').0.ends_with("\r") }

pub fn Encoding.ending(self) -> Str {
  if @is_crlf { "\r\n" } else { "\n" }
}

// A line's ending is LF or one CR LF, and any further CR is its text. A last line with no LF is
// judged as if it had one.
pub fn without_ending(line: Str) -> Str {
  claim result.bytes == line_text(line)

  line.trim_suffix("\n").trim_suffix("\r")
}

// Gives every line this ending, in place of its own.
pub fn with_ending(lines: Str, ending: Str) -> Text {
  claim result.bytes == joined(ended_lines(lines, ending))
  claim if is_ending(ending) {
    is_whole(result) and lines_of(result) == ended_lines(lines, ending)
  }

  proof lines_are_as_split(lines)
  proof if is_ending(ending) { ended_lines_are_whole(lines, ending) }
  var out = ""
  for at, line in lines.split_inclusive('\n') {
    invariant out.bytes == joined(lines_of(lines)[..at].map(done => ended(done, ending)))

    out.add(without_ending(line))
    out.add(ending)
  }

  out
}

pub spec fn line_text(line: [u8]) -> [u8] {
  before_lf = line.strip_suffix("\n") else line
  before_lf.strip_suffix("\r") else before_lf
}

pub spec fn ended(line: [u8], ending: [u8]) -> [u8] { line_text(line) + ending }

pub spec fn ended_lines(text: [u8], ending: [u8]) -> [[u8]] {
  lines_of(text).map(line => ended(line, ending))
}

pub spec fn encoding_of(file: [u8]) -> Encoding {
  Encoding {
    has_mark: file.starts_with(byte_order_mark),
    is_crlf: file.cut('\n').0.ends_with("\r"),
  }
}

pub spec fn mark_of(encoding: Encoding) -> [u8] {
  if encoding.has_mark { byte_order_mark.bytes } else { [] }
}

pub spec fn is_ending(ending: [u8]) -> Bool { ending == "\n" or ending == "\r\n" }

// Fingerprints and rules overlook only what `ended` removes, and that's one LF or one CR LF.
pub proof fn changes_only_the_ending(text: [u8], ending: [u8]) {
  require not text.has('\n')
  claim ended(text + "\r\n", ending) == text + ending
  claim text.ends_with("\r") or ended(text + "\n", ending) == text + ending
  claim ended(text, ending) == ended(text + "\n", ending)
}

// Whether the line reads back with all of its text, once it's given this ending.
pub spec fn can_end(line: [u8], ending: [u8]) -> Bool {
  ending == "\r\n" or (ending == "\n" and not line_text(line).ends_with("\r"))
}

pub proof fn ends_again(line: [u8], first: [u8], second: [u8]) {
  require can_end(line, first)
  claim ended(ended(line, first), second) == ended(line, second)
}

pub proof fn ended_lines_are_whole(text: [u8], ending: [u8]) {
  require is_ending(ending)

  spec lines = ended_lines(text, ending)
  claim every line in lines { is_line(line) }
  claim is_whole(joined(lines)) and lines_of(joined(lines)) == lines

  lines_of_joined(lines)
}

pub proof fn has_only_lf(text: [u8]) {
  require is_whole(text), not text.has('\r')
  decreases text.size
  claim joined(ended_lines(text, "\n")) == text

  if text.size > 0 {
    end = text.find_or_end('\n') + 1
    prove ended(text[..end], "\n") == text[..end]
    has_only_lf(text[end..])
  }
}

// Whether a file that starts with this line is taken to have this line ending, and no mark.
pub spec fn can_start(line: [u8], ending: [u8]) -> Bool {
  not line.starts_with(byte_order_mark) and ended(line, ending) == line
}

pub proof fn ended_can_start(line: [u8], ending: [u8]) {
  require can_end(line, ending), not line.starts_with(byte_order_mark)
  claim can_start(ended(line, ending), ending)
}

pub proof fn encoding_reads_back(file: [u8], encoding: Encoding, first: [u8], rest: [u8]) {
  require file == mark_of(encoding) + first + rest,
    is_line(first),
    can_start(first, encoding.ending())
  claim encoding_of(file) == encoding
  claim file.starts_with(byte_order_mark) == encoding.has_mark
}
