// What an editor or a checkout may change in a file without anyone having edited it.

pub const byte_order_mark = "\u{feff}"

pub data Encoding { has_mark: Bool, is_crlf: Bool }

// The first line's ending stands for the whole file's.
pub fn Encoding.of_file(file: Str) -> Encoding {
  Encoding { has_mark: file.starts_with(byte_order_mark), is_crlf: first_ends_in_crlf(file) }
}

pub fn first_ends_in_crlf(lines: Str) -> Bool { lines.cut('\n').0.ends_with("\r") }

// Ends every line with one LF. All the CRs before it go, or one that was left would be taken for
// part of the ending when the line is read again.
pub fn with_lf(lines: Str) -> Text {
  var out = ""
  for line in lines.split_inclusive('\n') {
    out.add(line.trim_end_chars(ascii_set("\r\n")))
    out.push('\n')
  }

  out
}
