// How the model reads a file, which it holds as lines with their endings. It shares no code with
// the package's reader.

import ../helpers { split_lines, without_ending }

pub const mark = "\u{feff}"

pub type Kind = plain | begin(Text) | end(Text) | seal

pub fn kind(line: Str) -> Kind {
  match line.words().list() {
    [_, "regen:begin", name, ..] => :begin(name)
    [_, "regen:end", name, ..] => :end(name)
    [_, "regen:seal", ..] => :seal
    else => :plain
  }
}

pub fn split(text: Str) -> List<Text> { split_lines(text.trim_prefix(mark)) }

// Returns the innermost region that's open before each line, and after the last. Markers after the
// seal are just text.
pub fn owners(file: [Text]) -> List<Text> {
  var open: List<Text> = [""], all: List<Text> = [""]
  for line in file {
    match kind(line) {
      :begin(name) => open.push(name)
      :end(_) => _ = open.pop()
      :seal => break
      :plain => {}
    }

    all.push(open[open.size - 1])
  }

  all.grow_to(file.size + 1, "")
  all
}

// Returns each region's own lines, with "<name>" where another region stands.
pub fn contents(file: [Text]) -> Map<Text, List<Text>> {
  var own = Map<Text, List<Text>>()
  before = owners(file)
  for at, line in file {
    edit held = own.get_or_insert(before[at], [])
    match kind(line) {
      :plain => held.push(line)
      :begin(name) => held.push("<{name}>")
      else => {}
    }
  }

  own
}

pub fn is_slot(item: Str) -> Bool { item.starts_with("<") }
pub fn slot_name(slot: Str) -> Str { slot[1..slot.size - 1] }
pub fn own_lines(held: [Text]) -> List<Text> { held.filter(item => not is_slot(item)) }

pub fn without_endings(held: [Text]) -> List<Text> { held.map(item => without_ending(item)) }

pub fn handwriting(text: Str) -> List<Text> {
  split(text).filter(line => line.starts_with("mine")).sorted()
}
