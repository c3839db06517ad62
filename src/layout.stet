// The text that the package writes, given what each region is to hold. None of this is built.

import ./description { Description, Hints, hint_of }
import ./encoding { Encoding, ended_lines, mark_of }
import ./lines { joined }
import ./marker { Marker, comment_of }
import ./piece { Item, Piece, fingerprint_of, items_of }
import ./reading { Held, has_slots_of, is_closed }
import ./style { Style }

pub spec data Layout { regions: SpecMap<Text, Held>, hints: Hints, style: Style, ending: [u8] }

pub spec fn Layout.new(
  description: Description,
  encoding: Encoding,
  regions: SpecMap<Text, Held>,
) -> Layout {
  Layout { regions, hints: description.hints, style: description.style, ending: encoding.ending() }
}

pub spec fn file_of(
  description: Description,
  encoding: Encoding,
  regions: SpecMap<Text, Held>,
) -> [u8] {
  mark_of(encoding) + joined(file_lines(description, encoding, regions))
}

pub spec fn file_lines(
  description: Description,
  encoding: Encoding,
  regions: SpecMap<Text, Held>,
) -> [[u8]] {
  layout = Layout(description, encoding, regions)
  seal = layout.marker_line("", :seal(stretch_fingerprint(description.top)), "")
  layout.top_lines(description.top, description.regions.size) + [seal]
}

// Regions can't be nested deeper than their number, so `depth` only shows that this ends.
pub spec fn Layout.top_lines(self, pieces: [Piece], depth: Int) -> [[u8]] {
  last = pieces.last() else return []
  before = pieces[..pieces.size - 1]
  @top_lines(before, depth) + match last {
    :lines(text) => ended_lines(text, @ending)
    :slot(slot) => {
      above = fingerprint_of("", items_of(pieces[stretch_start(before)..]))
      @region_lines(slot.name, slot.indent, above, depth)
    }
  }
}

pub spec fn Layout.region_lines(self, name: Text, indent: [u8], above: u64?, depth: Int) -> [[u8]] {
  decreases (max(depth, 0), 0)

  if depth <= 0 or name.size > Size.max_items() { return [] }
  held = @regions.get(name) else return []
  [@marker_line(indent, :begin(name, held.default, above), hint_of(name, @hints))]
    + @inner_lines(held.items, depth - 1)
    + [@marker_line(indent, :end(name), "")]
}

pub spec fn Layout.inner_lines(self, items: [Item], depth: Int) -> [[u8]] {
  decreases (max(depth, 0), items.size + 1)

  last = items.last() else return []
  @inner_lines(items[..items.size - 1], depth) + match last {
    :line(line) => [line]
    :slot(name, indent) => @region_lines(name, indent, none, depth)
  }
}

pub spec fn Layout.marker_line(self, indent: [u8], marker: Marker, hint: [u8]) -> [u8] {
  indent + comment_of(marker, @style, hint) + @ending
}

// Where the last slot is, or else the start.
pub spec fn stretch_start(pieces: [Piece]) -> Int {
  claim 0 <= result <= pieces.size

  last = pieces.last() else return 0
  if last is :slot(_) { pieces.size - 1 } else { stretch_start(pieces[..pieces.size - 1]) }
}

pub spec fn stretch_fingerprint(pieces: [Piece]) -> u64 {
  fingerprint_of("", items_of(pieces[stretch_start(pieces)..]))
}

// ## The text depends only on the regions that are in it

pub spec fn agree(one: SpecMap<Text, Held>, other: SpecMap<Text, Held>) -> Bool {
  is_closed(one)
    and is_closed(other)
    and every name, held in one { other.get(name) is none or other.get(name) == held }
}

pub proof fn same_file(
  description: Description,
  encoding: Encoding,
  one: SpecMap<Text, Held>,
  other: SpecMap<Text, Held>,
) {
  require agree(one, other)
  require every piece in description.top {
    if piece is :slot(slot) { one.has(slot.name) and other.has(slot.name) }
  }

  claim file_of(description, encoding, one) == file_of(description, encoding, other)

  layout = Layout(description, encoding, one)
  same_top(layout, other, description.top, description.regions.size)
}

proof fn same_top(layout: Layout, other: SpecMap<Text, Held>, pieces: [Piece], depth: Int) {
  require agree(layout.regions, other)
  require every piece in pieces {
    if piece is :slot(slot) { layout.regions.has(slot.name) and other.has(slot.name) }
  }

  decreases pieces.size
  claim layout.top_lines(pieces, depth)
    == Layout { ..layout, regions: other }.top_lines(pieces, depth)

  if pieces.last() is some(last) {
    same_top(layout, other, pieces[..pieces.size - 1], depth)
    if last is :slot(slot) { same_inner(layout, other, other[slot.name].items, depth - 1) }
  }
}

proof fn same_inner(layout: Layout, other: SpecMap<Text, Held>, items: [Item], depth: Int) {
  require agree(layout.regions, other),
    has_slots_of(layout.regions, items),
    has_slots_of(other, items)
  decreases (max(depth, 0), items.size)
  claim layout.inner_lines(items, depth)
    == Layout { ..layout, regions: other }.inner_lines(items, depth)

  if items.last() is some(last) {
    same_inner(layout, other, items[..items.size - 1], depth)
    if depth > 0 and last is :slot(name, indent) {
      same_inner(layout, other, other[name].items, depth - 1)
    }
  }
}
