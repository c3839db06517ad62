// Which names and hints a marker can have, and still be just a comment to the file's language.

import ./style { Style, built_in, hash, is_hint, is_one_word, is_word, markup, paren_star, slashes }

// Whether the name is one word, which doesn't move the comment's end or give it a meaning.
pub fn is_safe_name(name: Str, style: Style) -> Bool {
  claim if result { is_word(name) }

  not name.is_empty()
    and is_one_word(name)
    and not continues_c_line(name, style)
    and not sets_python_encoding(name, style)
    and not breaks_xml_comment(name, style)
    and not starts_ocaml_string(name, style)
    and not opens_or_closes_block(name, style)
}

// Whether the hint is empty, or is safe names with one space between them that are safe together.
pub fn is_safe_hint(hint: Str, style: Style) -> Bool {
  claim if result { is_hint(hint) }

  if hint.is_empty() { return true }
  words = hint.split(' ').list()
  if not words.all(word => is_safe_name(word, style)) { return false }
  proof words_make_hint(hint.bytes.parts(' '))
  not words_start_ocaml_string(words, style)
}

// ## Block comments

// They nest in some languages, so opening one is as bad as closing it.
fn opens_or_closes_block(word: Str, style: Style) -> Bool {
  if style.close.is_empty() { return false }
  has_delimiter(word, style)
    or built_in.any(block => is_built_on(style, block) and has_delimiter(word, block))
}

fn has_delimiter(word: Str, block: Style) -> Bool {
  word.contains(block.open) or word.contains(block.close)
}

// Whether a comment in this style is also such a block comment, as `{/* */}` is a `/* */`.
fn is_built_on(style: Style, block: Style) -> Bool {
  not block.close.is_empty()
    and style.close.contains(block.close)
    and style.open.contains(block.open)
}

// ## Each language's own rules

// In C, a backslash or its trigraph at the end of a comment would swallow the next line. No style
// takes a backslash, wherever it stands.
fn continues_c_line(word: Str, style: Style) -> Bool {
  word.has('\\') or (style == slashes and word.ends_with("??/"))
}

// Python takes a file's encoding from such a comment, and any region could be moved to the top.
fn sets_python_encoding(word: Str, style: Style) -> Bool {
  style == hash and (word.contains("coding:") or word.contains("coding="))
}

fn breaks_xml_comment(word: Str, style: Style) -> Bool {
  is_built_on(style, markup) and word.contains("--")
}

// OCaml reads strings inside comments, and one that starts in a marker would run past its end.
fn starts_ocaml_string(word: Str, style: Style) -> Bool {
  is_built_on(style, paren_star) and (word.has('"') or (word.has('{') and word.has('|')))
}

fn words_start_ocaml_string(words: [Str], style: Style) -> Bool {
  if not is_built_on(style, paren_star) { return false }
  for at in 1..words.size {
    if pair_starts_ocaml_string(words[at - 1], words[at]) { return true }
  }

  false
}

// One kind of string in OCaml has a space in its opening, as in `{%sql id|`.
fn pair_starts_ocaml_string(word: Str, next: Str) -> Bool {
  extension = (word.cut_last_text("\{%").1 else return false).trim_prefix("%")
  (tag, quoted) = next.cut('|')
  quoted is not none
    and tag.bytes.all(b => b is 'a'..='z' | '_' | 0x80..)
    and extension.split('.').all(name => is_ocaml_name(name))
}

fn is_ocaml_name(name: [u8]) -> Bool {
  name.first() is some(first)
    and first is not '0'..='9' | '\''
    and name.all(b => b.is_letter() or b is '0'..='9' | '\'' | '_' | 0x80..)
}

proof fn words_make_hint(words: [[u8]]) {
  require every word in words { is_word(word) }
  decreases words.size
  claim is_hint(words.join(" ")) and (words.size == 0 or words.join(" ").size > 0)

  if words.size > 1 { words_make_hint(words[..words.size - 1]) }
}
