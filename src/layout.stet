// The text that the package writes, given what each region is to hold. None of this is built.

import ./description { Description }
import ./encoding { Encoding, ended_lines, mark_of }
import ./lines { joined }
import ./marker { Marker, comment_of }
import ./piece { Item, Piece, fingerprint_of, items_of }
import ./reading { Held }
import ./style { Style }

pub spec data Layout { regions: SpecMap<Text, Held>, style: Style, ending: [u8] }

pub spec fn file_of(
  description: Description,
  encoding: Encoding,
  regions: SpecMap<Text, Held>,
) -> [u8] {
  layout = Layout { regions, style: description.style, ending: encoding.ending() }
  seal = layout.marker_line("", :seal(stretch_fingerprint(description.top)))
  mark_of(encoding) + joined(layout.top_lines(description.top, description.regions.size) + [seal])
}

// Regions can't be nested deeper than their number, so `depth` only shows that this ends.
pub spec fn Layout.top_lines(self, pieces: [Piece], depth: Int) -> [[u8]] {
  last = pieces.last() else return []
  before = pieces[..pieces.size - 1]
  @top_lines(before, depth) + match last {
    :lines(text) => ended_lines(text, @ending)
    :slot(slot) => {
      above = fingerprint_of("", items_of(pieces[stretch_start(before)..]))
      @region_lines(slot.name, slot.indent, above, depth)
    }
  }
}

pub spec fn Layout.region_lines(self, name: Text, indent: [u8], above: u64?, depth: Int) -> [[u8]] {
  decreases (max(depth, 0), 0)

  if depth <= 0 or name.size > Size.max_items() { return [] }
  held = @regions.get(name) else return []
  [@marker_line(indent, :begin(name, held.default, above))]
    + @inner_lines(held.items, depth - 1)
    + [@marker_line(indent, :end(name))]
}

pub spec fn Layout.inner_lines(self, items: [Item], depth: Int) -> [[u8]] {
  decreases (max(depth, 0), items.size + 1)

  last = items.last() else return []
  @inner_lines(items[..items.size - 1], depth) + match last {
    :line(line) => [line]
    :slot(name, indent) => @region_lines(name, indent, none, depth)
  }
}

pub spec fn Layout.marker_line(self, indent: [u8], marker: Marker) -> [u8] {
  indent + comment_of(marker, @style) + @ending
}

// Where the last slot is, or else the start.
pub spec fn stretch_start(pieces: [Piece]) -> Int {
  claim 0 <= result <= pieces.size

  last = pieces.last() else return 0
  if last is :slot(_) { pieces.size - 1 } else { stretch_start(pieces[..pieces.size - 1]) }
}

pub spec fn stretch_fingerprint(pieces: [Piece]) -> u64 {
  fingerprint_of("", items_of(pieces[stretch_start(pieces)..]))
}
