// How a kind of file writes a comment on a line of its own.

import ./encoding { byte_order_mark }
import ./mistake { Mistake }
import ./wording { is_safe_hint, is_safe_name }

// `close` is empty for a comment that runs to the end of its line.
pub data Style { open: Text, close: Text = "" } where can_open(open) and is_one_word(close)

// Like `Style { open, close }`, but fails where that would panic. Use it for a user's settings.
pub fn Style.new(open: Str, close: Str = "") -> Style fails Mistake {
  claim never panics
  claim if succeeds { result.open == open and result.close == close }
  claim if fails {
    every style: Style { style.open != open or style.close != close }
  }

  if not can_open(open) { fail :bad_open(open) }
  if not is_one_word(close) { fail :bad_close(close) }
  Style { open, close }
}

// A marker may be a file's first line, where a byte order mark isn't read as part of it.
fn can_open(open: Str) -> Bool {
  not open.is_empty()
    and is_one_word(open)
    and not open.contains("regen:")
    and not open.starts_with(byte_order_mark)
}

pub const slashes = Style { open: "//" }
pub const hash = Style { open: "#" }
pub const dashes = Style { open: "--" }
pub const semicolon = Style { open: ";" }
pub const percent = Style { open: "%" }
pub const slash_star = Style { open: "/*", close: "*/" }
pub const paren_star = Style { open: "(*", close: "*)" }
pub const markup = Style { open: "<!--", close: "-->" }

pub const built_in: List<Style> = [
  slashes,
  hash,
  dashes,
  semicolon,
  percent,
  slash_star,
  paren_star,
  markup,
]

// Returns the style for a file's name or path, or none if its kind isn't known.
pub fn Style.for_file(path: Str) -> Style? {
  name = (path.split_in(ascii_set("/\\")).last() else path).lower_ascii()
  if name is "makefile" | "dockerfile" | "cmakelists.txt" { return hash }
  match try name.cut_last('.').1 {
    "c" | "h" | "cc" | "cpp" | "cxx" | "hpp" | "cs" | "java" | "kt" | "scala" | "swift" => slashes
    "go" | "rs" | "stet" | "zig" | "dart" | "proto" | "gradle" | "scss" | "jsonc" => slashes
    "js" | "mjs" | "cjs" | "jsx" | "ts" | "tsx" => slashes
    "py" | "rb" | "pl" | "sh" | "bash" | "ps1" | "r" | "ex" | "exs" | "nix" | "tf" => hash
    "yaml" | "yml" | "toml" | "properties" | "env" | "graphql" | "cmake" | "mk" => hash
    "gitignore" => hash
    "sql" | "lua" | "hs" | "elm" => dashes
    "ini" | "lisp" | "el" | "clj" | "scm" => semicolon
    "tex" | "erl" => percent
    "css" => slash_star
    "ml" | "mli" => paren_star
    "html" | "htm" | "xml" | "svg" | "md" => markup
    else => none
  }
}

// Whether a region's name can stand in a comment as one word, without moving the comment's end or
// giving it a meaning.
pub fn Style.can_hold(self, name: Str) -> Bool {
  claim if result { is_word(name) }

  is_safe_name(name, self)
}

// Whether a hint can stand at the end of a comment, and be read back from it.
pub fn Style.can_show(self, hint: Str) -> Bool {
  claim if result { is_hint(hint) }

  is_safe_hint(hint, self)
}

pub spec fn has_no_space(text: [u8]) -> Bool {
  every byte in text { byte is not ' ' | '\t' | '\n' | '\r' | 12 }
}

pub spec fn is_word(text: [u8]) -> Bool { text.size > 0 and has_no_space(text) }

// Whether the text is empty, or is words with spaces between them.
pub spec fn is_hint(text: [u8]) -> Bool {
  text.size == 0
    or (text[0] != ' '
      and text[text.size - 1] != ' '
      and every byte in text { byte is not '\t' | '\n' | '\r' | 12 })
}

pub proof fn is_readable(style: Style) {
  claim is_word(style.open) and has_no_space(style.close)
  claim not style.open.bytes.contains("regen:")
  claim not style.open.bytes.starts_with(byte_order_mark)
}

pub fn is_one_word(text: Str) -> Bool {
  claim if result { has_no_space(text) }

  text.chars.all(c => not c.is_space() and not c.is_unsafe_to_print())
}
