// How claims talk about the lines of a text. None of this is built.

// Each line keeps its ending, and only the last one can lack it.
pub spec fn lines_of(text: [u8]) -> [[u8]] {
  decreases text.size
  claim every line in result {
    line.size > 0 and every i in 0..line.size - 1 { line[i] != '\n' }
  }

  if text.size == 0 { return [] }
  end = min(text.find_or_end('\n') + 1, text.size)
  [text[..end]] + lines_of(text[end..])
}

pub spec fn joined(lines: [[u8]]) -> [u8] { lines.flat_map(line => line) }

// Whether whatever is added to the text will start a new line.
pub spec fn is_whole(text: [u8]) -> Bool { text.size == 0 or text[text.size - 1] == '\n' }

// Whether this is one line, with its ending.
pub spec fn is_line(line: [u8]) -> Bool {
  line.size > 0 and line[line.size - 1] == '\n' and every i in 0..line.size - 1 { line[i] != '\n' }
}

// A lemma that needs its text to be short enough for code has to say so. Our own proofs would infer
// that, but an importer's release may not.
pub proof fn lines_are_as_split(text: [u8]) {
  require text.size <= Size.max_items()
  decreases text.size
  claim lines_of(text) == text.split_inclusive('\n')

  if text.size > 0 {
    lines_are_as_split(text[min(text.find_or_end('\n') + 1, text.size)..])
  }
}

pub proof fn lines_rejoin(text: [u8]) {
  decreases text.size
  claim joined(lines_of(text)) == text

  if text.size > 0 {
    lines_rejoin(text[min(text.find_or_end('\n') + 1, text.size)..])
  }
}

pub proof fn lines_of_both(first: [u8], second: [u8]) {
  require is_whole(first)
  decreases first.size
  claim lines_of(first + second) == lines_of(first) + lines_of(second)

  if first.size > 0 {
    end = first.find_or_end('\n') + 1
    prove (first + second).find_or_end('\n') + 1 == end
    lines_of_both(first[end..], second)
  }
}

pub proof fn one_line(line: [u8]) {
  require line.size > 0, every i in 0..line.size - 1 { line[i] != '\n' }
  claim lines_of(line) == [line]
}

pub proof fn whole_lines(text: [u8]) {
  require is_whole(text)
  decreases text.size
  claim every line in lines_of(text) { is_line(line) }

  if text.size > 0 { whole_lines(text[text.find_or_end('\n') + 1..]) }
}

pub proof fn lines_of_joined(lines: [[u8]]) {
  require every line in lines { is_line(line) }
  decreases lines.size
  claim is_whole(joined(lines)) and lines_of(joined(lines)) == lines

  if lines.last() is some(last) {
    before = lines[..lines.size - 1]
    lines_of_joined(before)
    one_line(last)
    lines_of_both(joined(before), last)
  }
}
