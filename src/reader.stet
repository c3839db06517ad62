// Reads a previous file: what its regions hold, and whether the text around them was edited.

import ./conflict { Conflict }
import ./encoding { byte_order_mark }
import ./marker { classify, indentation }
import ./piece { Piece, Slot, fingerprint, own_text }
import ./style { Style }

// A region as it stands in the file. `line` is that of its begin marker.
pub data Found { line: Int, parent: Text?, default: u64?, pieces: List<Piece>, is_edited: Bool }

// A stretch outside the regions that doesn't match its fingerprint.
pub data OutsideEdit { conflict: Conflict, text: Text }

// Both are in the file's order.
pub data Previous { regions: Map<Text, Found> = Map(), outside_edits: List<OutsideEdit> = [] }

// Fails at the first marker that's broken. Past it, handwritten text can't be told from the rest.
pub fn parse(whole_file: Str, style: Style) -> Previous fails Conflict {
  file = whole_file.trim_prefix(byte_order_mark)

  // There's nothing to lose in an empty file.
  if file.is_empty() { return Previous {} }

  var reader = Reader {}, at = 0, text_start = 0, line_number = 0
  while at < file.size {
    line_start = at
    at = min(at + file.bytes[at..].find_or_end('\n') + 1, file.size)
    line_number += 1
    line = file[line_start..at]
    marker = match classify(line, style) {
      :plain => continue
      :damaged => fail Conflict { line: line_number, problem: :damaged_marker }
      :marker(found) => found
    }

    reader.add(:lines(file[text_start..line_start]))
    text_start = at
    match marker {
      :begin(name, default, above) => {
        slot = Slot { name, indent: line[..line.bytes.skip(0, indentation)] }
        reader.begin(slot, default, above, line_number)
      }
      :end(name) => reader.end(name, line_number)
      :seal(above) => return reader.seal(above, file[at..], line_number)
    }
  }

  reader.expect_none_open()
  reader.add(:lines(file[text_start..]))
  reader.report(Conflict { line: min(reader.stretch_line, line_number), problem: :missing_seal })
  reader.previous
}

type Reader {
  previous: Previous = Previous {},

  // The regions that have begun and not ended, outermost first.
  open: List<Text> = [],

  // The last outermost region's slot and what has followed it, starting at `stretch_line`.
  stretch: List<Piece> = [],
  stretch_line: Int = 1,
}

fn Reader.add(edit self, take piece: Piece) {
  if @open.last() is some(name) {
    @previous.regions[name].pieces.push(piece)
  } else {
    @stretch.push(piece)
  }
}

fn Reader.begin(edit self, slot: Slot, default: u64?, above: u64?, line: Int) fails Conflict {
  if @previous.regions.has(slot.name) { fail Conflict { line, problem: :repeated(slot.name) } }
  @add(:slot(slot))
  if @open.is_empty() {
    @check_stretch(above, line)
    @stretch = [:slot(slot)]
  }

  found = Found { line, parent: @open.last(), default, pieces: [], is_edited: true }
  @previous.regions[slot.name] = found
  @open.push(slot.name)
}

fn Reader.end(edit self, name: Str, line: Int) fails Conflict {
  if @open.last() != name {
    if @open.has(name) { @expect_none_open() }
    fail Conflict { line, problem: :never_begun(name) }
  }

  _ = @open.pop()
  edit found = @previous.regions[name]
  found.is_edited = found.default != fingerprint(name, found.pieces)
  @stretch_line = line + 1
}

fn Reader.seal(take self, above: u64?, rest: Str, line: Int) -> Previous fails Conflict {
  @expect_none_open()
  @check_stretch(above, line)
  if not rest.is_empty() {
    last_line = line + rest.split_inclusive('\n').size
    conflict = Conflict { line: line + 1, problem: :edited_outside(last_line) }
    @previous.outside_edits.push(OutsideEdit { conflict, text: rest })
  }

  @previous
}

fn Reader.expect_none_open(self) fails Conflict {
  name = @open.last() else return
  fail Conflict { line: @previous.regions[name].line, problem: :never_ended(name) }
}

// `line` is that of the marker which ends the stretch and holds its fingerprint.
fn Reader.check_stretch(edit self, above: u64?, line: Int) {
  if above != fingerprint("", @stretch) {
    @report(Conflict { line: @stretch_line, problem: :edited_outside(line) })
  }
}

fn Reader.report(edit self, take conflict: Conflict) {
  @previous.outside_edits.push(OutsideEdit { conflict, text: own_text(@stretch) })
}
