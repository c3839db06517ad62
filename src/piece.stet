// What a file or a region is made of, and its fingerprint.

import sha256
import ./encoding { can_end, ended, has_only_lf, is_ending, with_ending }
import ./lines { joined, lines_are_as_split, lines_of }

// A nested region counts only as a slot, so that each region is judged by its own lines.
pub type Piece = lines(Text) | slot(Slot)

// Where a region stands. `indent` comes before its markers.
pub data Slot { name: Text, indent: Text }

// Returns the lines, without those of any nested region.
pub fn own_text(pieces: [Piece]) -> Text {
  claim result.bytes == text_of(items_of(pieces))

  var all = ""
  for at, piece in pieces {
    invariant all.bytes == text_of(items_of(pieces[..at]))

    if piece is :lines(text) {
      proof text_of_lines(text)
      all.add(text)
    }
  }

  all
}

// Covers the name of the pieces' region, which is empty outside any, their lines and the names in
// their slots. It ignores how the lines are split into pieces, how markers are indented, and
// whether lines end in LF or CR LF.
pub fn fingerprint(region: Str, pieces: [Piece]) -> u64 {
  claim result == fingerprint_of(region, items_of(pieces))

  var input = List<u8>()
  add_name(edit input, region)
  for at, piece in pieces {
    invariant input == hashed_name(region) + items_of(pieces[..at]).flat_map(hashed)

    match piece {
      :lines(text) => add_lines(edit input, text)
      :slot(slot) => add_name(edit input, slot.name)
    }
  }

  sha256.sha256(input).load_be64(0)
}

fn add_name(edit input: List<u8>, name: Str) {
  claim input == old input + hashed_name(name)

  input.push(0xff)
  input.extend(name)
  input.push(0xff)
}

fn add_lines(edit input: List<u8>, text: Str) {
  claim input == old input + line_items(lines_of(text)).flat_map(hashed)

  proof hashed_lines(lines_of(text))
  if text.ends_with("\n") and not text.has('\r') {
    proof has_only_lf(text)
    input.extend(text)
  } else {
    input.extend(with_ending(text, "\n"))
  }
}

// Whether the two differ only in what a fingerprint ignores.
pub fn are_alike(one: [Piece], other: [Piece]) -> Bool {
  claim result == (outline_of(items_of(one)) == outline_of(items_of(other)))

  outline(one) == outline(other)
}

// A line that ends in LF, or the name in a slot.
type Row = line(Text) | slot(Text)

fn outline(pieces: [Piece]) -> List<Row> {
  claim row_items(result) == outline_of(items_of(pieces))

  var rows = List<Row>()
  for at, piece in pieces {
    invariant row_items(rows) == outline_of(items_of(pieces[..at]))

    match piece {
      :lines(text) => rows += line_rows(text)
      :slot(slot) => rows.push(:slot(slot.name))
    }
  }

  rows
}

fn line_rows(text: Str) -> List<Row> {
  claim row_items(result) == outline_of(line_items(lines_of(text)))

  ended_text = with_ending(text, "\n")
  proof lines_are_as_split(ended_text)
  ended_text.split_inclusive('\n').map(line => Row.line(line))
}

// ## How claims see pieces

pub spec fn has_slot(pieces: [Piece], name: Str) -> Bool {
  any piece in pieces { piece is :slot(slot) and slot.name == name }
}

pub spec fn has_no_slot_twice(pieces: [Piece]) -> Bool {
  every j in 0..pieces.size {
    every i in 0..j {
      not (pieces[i] is :slot(a) and pieces[j] is :slot(b) and a.name == b.name)
    }
  }
}

// They take one line at a time, so that it doesn't matter how lines are split into pieces.
pub spec type Item = line([u8]) | slot(name: Text, indent: [u8])

pub spec fn items_of(pieces: [Piece]) -> [Item] { pieces.flat_map(items_in) }

pub spec fn items_in(piece: Piece) -> [Item] {
  match piece {
    :lines(text) => line_items(lines_of(text))
    :slot(slot) => [:slot(slot.name, slot.indent)]
  }
}

pub spec fn line_items(lines: [[u8]]) -> [Item] { lines.map(line => Item.line(line)) }

pub spec fn holds_slot(items: [Item], name: Text) -> Bool {
  any item in items { item is :slot(inner, _) and inner == name }
}

// The items as they're generated in a file that has this line ending.
pub spec fn ended_items(items: [Item], ending: [u8]) -> [Item] {
  items.map(item => if item is :line(line) { Item.line(ended(line, ending)) } else { item })
}

// The items' lines, in order and byte for byte.
pub spec fn text_of(items: [Item]) -> [u8] { items.flat_map(text_in) }

// The items' lines, whatever their endings.
pub spec fn lf_text_of(items: [Item]) -> [u8] { text_of(ended_items(items, "\n")) }

// The items, whatever their line endings and indents.
pub spec fn outline_of(items: [Item]) -> [Item] { items.map(outlined) }

spec fn outlined(item: Item) -> Item {
  match item {
    :line(line) => :line(ended(line, "\n"))
    :slot(name, _) => :slot(name, [])
  }
}

spec fn row_items(rows: [Row]) -> [Item] { rows.map(row_item) }

spec fn row_item(row: Row) -> Item {
  match row {
    :line(line) => :line(line.bytes)
    :slot(name) => :slot(name, [])
  }
}

spec fn text_in(item: Item) -> [u8] {
  if item is :line(line) { line } else { [] }
}

pub spec fn fingerprint_of(region: [u8], items: [Item]) -> u64 {
  opaque
  sha256.sha256_of(hashed_name(region) + items.flat_map(hashed)).be64(0) else 0
}

spec fn hashed(item: Item) -> [u8] {
  match item {
    :line(line) => ended(line, "\n")
    :slot(name, _) => hashed_name(name)
  }
}

// UTF-8 never has the byte 0xff, so no text can pass for a name.
spec fn hashed_name(name: [u8]) -> [u8] { [0xff] + name + [0xff] }

proof fn hashed_lines(lines: [[u8]]) {
  claim line_items(lines).flat_map(hashed) == joined(lines.map(line => ended(line, "\n")))
}

proof fn text_of_lines(text: [u8]) { claim text_of(line_items(lines_of(text))) == text }

pub spec fn can_all_end(items: [Item], ending: [u8]) -> Bool {
  every item in items {
    if item is :line(line) { can_end(line, ending) }
  }
}

// A change of line endings isn't an edit.
pub proof fn fingerprint_ignores_endings(region: [u8], items: [Item], ending: [u8]) {
  require can_all_end(items, ending)
  claim fingerprint_of(region, ended_items(items, ending)) == fingerprint_of(region, items)

  changed = ended_items(items, ending)

  flat_map_same(changed, hashed, items, hashed)
}

pub proof fn same_slots(pieces: [Piece], name: Text, ending: [u8]) {
  claim holds_slot(items_of(pieces), name) == has_slot(pieces, name)
  claim holds_slot(ended_items(items_of(pieces), ending), name) == has_slot(pieces, name)
}

// Items with one outline have the same lines, slots and fingerprint.
pub proof fn outlines_agree(region: [u8], one: [Item], other: [Item]) {
  require outline_of(one) == outline_of(other)
  claim lf_text_of(one) == lf_text_of(other)
  claim fingerprint_of(region, one) == fingerprint_of(region, other)
  claim every name: Text { holds_slot(one, name) == holds_slot(other, name) }

  flat_map_same(one, hashed, other, hashed)
  flat_map_same(ended_items(one, "\n"), text_in, ended_items(other, "\n"), text_in)
}
