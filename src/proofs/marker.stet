part of marker

spec fn words_of(marker: Marker) -> [[u8]] {
  match marker {
    :begin(name, default, above) =>
      ["begin".bytes, name.bytes] + field_words("default", default) + field_words("above", above)
    :end(name) => ["end".bytes, name.bytes]
    :seal(above) => ["seal".bytes] + field_words("above", above)
  }
}

spec fn hint_words(hint: [u8]) -> [[u8]] {
  if hint.size == 0 { return [] }
  field_words("hint", hint_fingerprint_of(hint.word_list())) + hint.word_list()
}

spec fn field_words(label: [u8], fingerprint: u64?) -> [[u8]] {
  if fingerprint is some(value) { [label + ['='] + hex_of(value)] } else { [] }
}

proof fn one_word(word: [u8]) {
  require is_word(word)
  claim word.word_list() == [word]
}

proof fn words_of_both(left: [u8], right: [u8]) {
  decreases left.size
  claim (left + [' '] + right).word_list() == left.word_list() + right.word_list()

  start = left.word_start(0)
  if start < left.size {
    end = left.word_end(start + 1)
    words_of_both(left[end..], right)
  }
}

proof fn words_with_field(left: [u8], label: [u8], fingerprint: u64?) {
  require is_word(label)
  claim (left + field_of(label, fingerprint)).word_list()
    == left.word_list() + field_words(label, fingerprint)

  if fingerprint is some(value) { one_word(label + ['='] + hex_of(value)) }
}

proof fn words_with_hint(left: [u8], hint: [u8]) {
  claim (left + hint_field_of(hint)).word_list() == left.word_list() + hint_words(hint)

  if hint.size > 0 {
    fingerprint = hint_fingerprint_of(hint.word_list())
    words_with_field(left, "hint", fingerprint)
  }
}

proof fn head_words(marker: Marker) {
  require is_writable(marker, [])
  claim head_of(marker).word_list() == words_of(marker)

  if marker is :begin(name, default, above) {
    one_word(name)
    words_of_both("begin", name)
    words_with_field("begin ".bytes + name.bytes + field_of("default", default), "above", above)
  }
}

proof fn splits_into_words(marker: Marker, hint: [u8], close: [u8]) {
  spec text = spelled(marker, hint)

  require is_writable(marker, hint)

  claim (text + closing(close)).strip_suffix(close) is some(kept)
    and kept.word_list() == words_of(marker) + hint_words(hint)
  claim (text + closing(close)).starts_with(words_of(marker)[0])

  head_words(marker)
  words_with_hint(head_of(marker), hint)
  prove (text + closing(close)).strip_suffix(close)
    == some(if close.size == 0 { text } else { text + [' '] })
}

proof fn digits_are_unique(digits: [u8]) {
  require every digit in digits { digit is '0'..='9' | 'a'..='f' }
  decreases digits.size
  claim hex_digits(value_of_digits(digits, 16), digits.size) == digits

  if digits.size > 0 { digits_are_unique(digits[..digits.size - 1]) }
}

proof fn cuts_at_prefix(line: Str, style: Style, rest: [u8]) {
  require line.bytes.trim_start_chars(indentation) == style.open.bytes + " regen:" + rest

  spec at = line.bytes.skip(0, indentation) + style.open.size + 1
  claim first_split_index(line, prefix, 0) == at and line.bytes[at + 6..] == rest
  claim line.bytes[..at].trim_chars(indentation) == style.open.bytes

  start = line.bytes.skip(0, indentation)
  prove appears_at(line, prefix, at)
  prove every j in 0..at { not appears_at(line, prefix, j) } by {
    prove appears_at(style.open, prefix, j - start)
  }

  prove line.bytes[..at].skip_back(indentation) == at - 1
}

proof fn comment_is_one_line(marker: Marker, style: Style, hint: [u8]) {
  require is_writable(marker, hint)

  spec comment = comment_of(marker, style, hint)
  claim not comment.has('\n') and not white_space.has(comment[comment.size - 1])
}
