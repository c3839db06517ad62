// What an editor or a checkout may change in a file without anyone having edited it.

import ./lines { is_whole, joined, lines_are_as_split, lines_of }

pub const byte_order_mark = "\u{feff}"

pub data Encoding { has_mark: Bool, is_crlf: Bool }

// The first line's ending stands for the whole file's.
pub fn Encoding.of_file(file: Str) -> Encoding {
  Encoding { has_mark: file.starts_with(byte_order_mark), is_crlf: first_ends_in_crlf(file) }
}

pub fn first_ends_in_crlf(lines: Str) -> Bool { lines.cut('\n').0.ends_with("\r") }

pub fn Encoding.ending(self) -> Str {
  if @is_crlf { "\r\n" } else { "\n" }
}

const line_breaks = ascii_set("\r\n")

// Gives every line this ending. All the CRs at its end go, or one that was left would be taken for
// part of the ending when the line is read again.
pub fn with_ending(lines: Str, ending: Str) -> Text {
  claim result.bytes == joined(lines_of(lines).map(line => ended(line, ending)))

  proof lines_are_as_split(lines)
  var out = ""
  for at, line in lines.split_inclusive('\n') {
    invariant out.bytes == joined(lines_of(lines)[..at].map(done => ended(done, ending)))

    out.add(line.trim_end_chars(line_breaks))
    out.add(ending)
  }

  out
}

pub spec fn ended(line: [u8], ending: [u8]) -> [u8] { line.trim_end_chars(line_breaks) + ending }

pub proof fn has_only_lf(text: [u8]) {
  require is_whole(text), not text.has('\r')
  decreases text.size
  claim joined(lines_of(text).map(line => ended(line, "\n"))) == text

  if text.size > 0 {
    end = text.find_or_end('\n') + 1
    prove ended(text[..end], "\n") == text[..end]
    has_only_lf(text[end..])
  }
}

pub spec fn is_ending(ending: [u8]) -> Bool { ending == "\n" or ending == "\r\n" }
