// What other hints change in a file. None of this is built.

import ./description { Description, Hints, hint_of }
import ./encoding { encoding_of }
import ./layout { Layout, file_lines, file_of, stretch_start }
import ./marker { Marker }
import ./piece { Item, Piece, fingerprint_of, items_of }
import ./reading { reading_of }
import ./rules { is_up_to_date, reads_as_up_to_date }

pub spec fn are_alike_but_for_hints(one: Description, other: Description) -> Bool {
  one.style == other.style
    and identical(one.top, other.top)
    and identical(one.regions, other.regions)
}

// Whether the two texts have the same lines, but for begin markers whose hints have changed.
pub spec fn is_rehinted_file(file: [u8], text: [u8], one: Description, other: Description) -> Bool {
  encoding = encoding_of(file)
  regions = reading_of(file, one.style).regions
  file == file_of(one, encoding, regions)
    and text == file_of(other, encoding, regions)
    and are_rehinted(
      file_lines(one, encoding, regions),
      file_lines(other, encoding, regions),
      Layout(one, encoding, regions),
      other.hints,
    )
}

spec fn are_rehinted(before: [[u8]], after: [[u8]], layout: Layout, hints: Hints) -> Bool {
  before.size == after.size and every i in 0..before.size {
    before[i] == after[i] or is_rehinted(before[i], after[i], layout, hints)
  }
}

// Whether both lines are one begin marker, first with its region's old hint and then with its new.
spec fn is_rehinted(before: [u8], after: [u8], layout: Layout, hints: Hints) -> Bool {
  opaque
  any begin: Begin {
    before == begin.line(layout, layout.hints) and after == begin.line(layout, hints)
  }
}

spec data Begin { indent: [u8], marker: Marker }

spec fn Begin.line(self, layout: Layout, hints: Hints) -> [u8] {
  :begin(name, _, _) = @marker else return []
  layout.marker_line(@indent, @marker, hint_of(name, hints))
}

pub proof fn rehints_file(file: [u8], one: Description, other: Description) {
  spec regions = reading_of(file, one.style).regions

  require are_alike_but_for_hints(one, other)

  claim if is_up_to_date(one, file) {
    reads_as_up_to_date(other, file)
      and is_rehinted_file(file, file_of(other, encoding_of(file), regions), one, other)
  }

  unfold is_up_to_date(one, file)
  unfold reads_as_up_to_date(one, file)
  unfold reads_as_up_to_date(other, file)
  rehints_top(Layout(one, encoding_of(file), regions), other.hints, one.top, one.regions.size)
}

proof fn rehints_top(layout: Layout, hints: Hints, pieces: [Piece], depth: Int) {
  decreases pieces.size
  claim are_rehinted(
    layout.top_lines(pieces, depth),
    Layout { ..layout, hints }.top_lines(pieces, depth),
    layout,
    hints,
  )

  if pieces.last() is some(last) {
    before = pieces[..pieces.size - 1]
    rehints_top(layout, hints, before, depth)
    if last is :slot(slot) {
      above = fingerprint_of("", items_of(pieces[stretch_start(before)..]))
      rehints_region(layout, hints, slot.name, slot.indent, above, depth)
    }
  }
}

proof fn rehints_region(
  layout: Layout,
  hints: Hints,
  name: Text,
  indent: [u8],
  above: u64?,
  depth: Int,
) {
  decreases (max(depth, 0), 0)
  claim are_rehinted(
    layout.region_lines(name, indent, above, depth),
    Layout { ..layout, hints }.region_lines(name, indent, above, depth),
    layout,
    hints,
  )

  if depth > 0 and name.size <= Size.max_items() and layout.regions.get(name) is some(held) {
    rehints_inner(layout, hints, held.items, depth - 1)

    // This is the only one of the region's own lines that can differ.
    begin = Begin { indent, marker: :begin(name, held.default, above) }
    prove is_rehinted(begin.line(layout, layout.hints), begin.line(layout, hints), layout, hints)
  }
}

proof fn rehints_inner(layout: Layout, hints: Hints, items: [Item], depth: Int) {
  decreases (max(depth, 0), items.size + 1)
  claim are_rehinted(
    layout.inner_lines(items, depth),
    Layout { ..layout, hints }.inner_lines(items, depth),
    layout,
    hints,
  )

  if items.last() is some(last) {
    rehints_inner(layout, hints, items[..items.size - 1], depth)
    if last is :slot(name, indent) { rehints_region(layout, hints, name, indent, none, depth) }
  }
}
