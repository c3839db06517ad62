part of writer

spec fn held_by_some(
  names: [Text],
  contents: Map<Text, Content>,
  ending: [u8],
) -> SpecMap<Text, Held> {
  claim every name: Text {
    if names.has(name) and contents.get(name) is some(content) {
      result.get(name) == held_of(content, ending)
    } else {
      not result.has(name)
    }
  }

  last = names.last() else return SpecMap<Text, Held>()
  before = held_by_some(names[..names.size - 1], contents, ending)
  if contents.get(last) is some(content) {
    before.with_entry(last, held_of(content, ending))
  } else {
    before
  }
}

spec fn Output.layout(self) -> Layout {
  ending = @encoding.ending()
  Layout { regions: held_by(@all, ending), hints: @hints, style: @style, ending }
}

// ## Each region is written once

spec fn Output.keeps_up(self, unwritten: Map<Text, Content>) -> Bool {
  @seen.is_going() and is_rest(unwritten, @all) and has_written(@seen, @all, unwritten)
}

// Whether `unwritten` is what's left of `all`, and no region was written before its parent.
spec fn is_rest(unwritten: Map<Text, Content>, all: Map<Text, Content>) -> Bool {
  (every name, content in unwritten { identical(all.get(name), content) })
    and every name, content in all {
      if content.parent is some(parent) and unwritten.has(parent) { unwritten.has(name) }
    }
}

spec fn are_unwritten(pieces: [Piece], unwritten: Map<Text, Content>) -> Bool {
  every piece in pieces {
    if piece is :slot(slot) { unwritten.has(slot.name) }
  }
}

// Whether the regions that have left the map are `top` and those in it.
spec fn took_only(top: Text, before: Map<Text, Content>, after: Map<Text, Content>) -> Bool {
  not after.has(top)
    and (every name, _ in after { before.has(name) })
    and every name, content in before {
      after.has(name)
        or name == top
        or (content.parent is some(parent) and before.has(parent) and not after.has(parent))
    }
}

// ## What a reader makes of a region

// Whether, since its begin marker, the region has got `items` and whole regions have been read.
spec fn is_inside(
  begun: Reading,
  now: Reading,
  name: Text,
  items: [Item],
  wanted: SpecMap<Text, Held>,
) -> Bool {
  opaque
  now.is_going()
    and now.open == begun.open
    and now.open.last() == name
    and have_same_outside(now, begun)
    and (every other, _ in begun.regions { now.regions.has(other) })
    and every other, held in now.regions {
      if begun.regions.get(other) is some(was) {
        held == if other == name { Held { default: was.default, items } } else { was }
      } else {
        wanted.get(other) == held
      }
    }
}

spec fn have_same_outside(one: Reading, other: Reading) -> Bool {
  one.outside == other.outside
    and one.stretch == other.stretch
    and one.outside_edits == other.outside_edits
}

// Whether the region's slot was read, and every region that's new holds what it should.
spec fn has_read_region(
  before: Reading,
  now: Reading,
  slot: Slot,
  above: u64?,
  wanted: SpecMap<Text, Held>,
) -> Bool {
  opaque
  own = wanted.get(slot.name) else return false
  begun = before.begin(slot.name, slot.indent, own.default, above)
  now.is_going()
    and not before.regions.has(slot.name)
    and now.open == before.open
    and have_same_outside(now, begun)
    and (every name, _ in before.regions { now.regions.has(name) })
    and every name, held in now.regions {
      if before.regions.has(name) {
        begun.regions.get(name) == held
      } else {
        wanted.get(name) == held
      }
    }
}

proof fn reads_begin(
  before: Reading,
  slot: Slot,
  default: u64?,
  above: u64?,
  wanted: SpecMap<Text, Held>,
) {
  spec begun = before.begin(slot.name, slot.indent, default, above)

  require before.is_going(), not before.regions.has(slot.name)

  claim is_inside(begun, begun, slot.name, [], wanted) and begun.is_going()
  claim every name: Text {
    begun.regions.has(name) == (name == slot.name or before.regions.has(name))
  }
}

proof fn reads_lines(
  begun: Reading,
  before: Reading,
  name: Text,
  done: [Item],
  lines: [Item],
  wanted: SpecMap<Text, Held>,
) {
  require is_inside(begun, before, name, done, wanted)
  claim is_inside(begun, before.add(lines), name, done + lines, wanted)
  claim before.add(lines).is_going() and every other: Text {
    before.add(lines).regions.has(other) == before.regions.has(other)
  }
}

proof fn reads_inner(
  begun: Reading,
  before: Reading,
  now: Reading,
  name: Text,
  done: [Item],
  slot: Slot,
  wanted: SpecMap<Text, Held>,
) {
  spec items = done + [Item.slot(slot.name, slot.indent)]

  require is_inside(begun, before, name, done, wanted),
    has_read_region(before, now, slot, none, wanted)

  claim is_inside(begun, now, name, items, wanted)
}

proof fn reads_end(
  before: Reading,
  now: Reading,
  slot: Slot,
  above: u64?,
  wanted: SpecMap<Text, Held>,
) {
  require before.is_going(), not before.regions.has(slot.name), wanted.has(slot.name)

  spec held = wanted[slot.name]
  spec begun = before.begin(slot.name, slot.indent, held.default, above)

  require is_inside(begun, now, slot.name, held.items, wanted)

  claim has_read_region(before, now.end(slot.name), slot, above, wanted)
  claim now.end(slot.name).is_going() and identical(now.end(slot.name).regions, now.regions)
}

spec fn written_lines(text: [u8], is_handwritten: Bool, ending: [u8]) -> [[u8]] {
  if is_handwritten { lines_of(text) } else { ended_lines(text, ending) }
}

proof fn next_piece(layout: Layout, pieces: [Piece], at: Int, is_handwritten: Bool, depth: Int) {
  require 0 <= at < pieces.size

  spec done = written_items(pieces[..at], is_handwritten, layout.ending)
  spec next = written_items(pieces[..at + 1], is_handwritten, layout.ending)
  claim match pieces[at] {
    :lines(text) => next == done + line_items(written_lines(text, is_handwritten, layout.ending))
      and layout.inner_lines(next, depth)
        == layout.inner_lines(done, depth) + written_lines(text, is_handwritten, layout.ending)
    :slot(slot) => next == done + [Item.slot(slot.name, slot.indent)]
      and layout.inner_lines(next, depth)
        == layout.inner_lines(done, depth)
          + layout.region_lines(slot.name, slot.indent, none, depth)
  }

  prove items_of(pieces[..at + 1]) == items_of(pieces[..at]) + items_in(pieces[at])
  if pieces[at] is :lines(text) {
    lays_out_lines(layout, done, written_lines(text, is_handwritten, layout.ending), depth)
  }
}

proof fn lays_out_lines(layout: Layout, done: [Item], lines: [[u8]], depth: Int) {
  decreases lines.size
  claim layout.inner_lines(done + line_items(lines), depth)
    == layout.inner_lines(done, depth) + lines

  if lines.last() is some(last) {
    first = lines[..lines.size - 1]
    lays_out_lines(layout, done, first, depth)
  }
}

proof fn generated_is_plain(text: [u8], style: Style, ending: [u8]) {
  require is_plain(text, style), has_lf_endings(text), is_ending(ending)
  claim every line in ended_lines(text, ending) { kind_of(line, style) is :plain }
  claim ended_lines(text, "\n") == lines_of(text)

  prove every line in lines_of(text) { kind_of(ended(line, ending), style) is :plain }
}

// ## What a reader makes of the whole file

spec fn has_read_top(
  seen: Reading,
  done: [Piece],
  wanted: SpecMap<Text, Held>,
  ending: [u8],
) -> Bool {
  seen.is_going()
    and seen.open.size == 0
    and seen.outside_edits.size == 0
    and seen.outside == ended_items(items_of(done), ending)
    and seen.stretch == ended_items(items_of(done[stretch_start(done)..]), ending)
    and every name, held in seen.regions { wanted.get(name) == held }
}

proof fn reads_top_lines(
  before: Reading,
  done: [Piece],
  text: Text,
  wanted: SpecMap<Text, Held>,
  ending: [u8],
) {
  spec next = done + [Piece.lines(text)]

  require text.size <= Size.max_items(), has_read_top(before, done, wanted, ending)

  claim has_read_top(before.add(line_items(ended_lines(text, ending))), next, wanted, ending)
  claim stretch_start(next) == stretch_start(done)
    and items_of(next).size == items_of(done).size + lines_of(text).size

  start = stretch_start(done)
  added = items_in(:lines(text))
  prove ended_items(added, ending) == line_items(ended_lines(text, ending))
  prove stretch_start(next) == start and next[start..] == done[start..] + [Piece.lines(text)]
  prove items_of(next) == items_of(done) + added
  prove items_of(next[start..]) == items_of(done[start..]) + added
}

proof fn reads_top_slot(
  before: Reading,
  now: Reading,
  done: [Piece],
  slot: Slot,
  above: u64,
  wanted: SpecMap<Text, Held>,
  ending: [u8],
) {
  spec next = done + [Piece.slot(slot)]

  require has_read_top(before, done, wanted, ending),
    has_read_region(before, now, slot, above, wanted)
  require is_ending(ending), above == fingerprint_of("", items_of(next[stretch_start(done)..]))
  require can_all_end(items_of(next[stretch_start(done)..]), ending)

  claim has_read_top(now, next, wanted, ending)

  start = stretch_start(done)
  item = Item.slot(slot.name, slot.indent)
  unfold has_read_region(before, now, slot, above, wanted)
  prove next[start..] == done[start..] + [Piece.slot(slot)]
  prove ended_items(items_of(next[start..]), ending) == before.stretch + [item]
  fingerprint_ignores_endings("", items_of(next[start..]), ending)
  prove ended_items(items_of(next), ending) == before.outside + [item]
  prove next[stretch_start(next)..] == [Piece.slot(slot)]
}

proof fn starts_file(top: [Piece], at: Int, ending: [u8]) {
  require 0 <= at < top.size, is_ending(ending), if top[at] is :lines(text) { has_lf_endings(text) }
  require not starts_with_mark(items_of(top)), items_of(top[..at]).size == 0
  claim if top[at] is :lines(text) and ended_lines(text, ending).first() is some(first) {
    can_start(first, ending)
  }

  // If its text ended in a CR, the whole file would be taken to have CR LF endings.
  if top[at] is :lines(text) and lines_of(text).first() is some(line) {
    ended_can_start(line, ending)
  }
}

proof fn reads_as_seen(out: Output) {
  require out.lines.size > 0
  claim identical(reading_of(out.text, out.style), out.seen.finish())
  claim out.text.size > 0 and encoding_of(out.text) == out.encoding

  lines_of_joined(out.lines)
  encoding_reads_back(out.text, out.encoding, out.lines[0], joined(out.lines[1..]))
}

pub proof fn held_is_closed(
  top: [Piece],
  contents: Map<Text, Content>,
  style: Style,
  ending: [u8],
) {
  spec wanted = held_by(contents, ending)

  require is_tree(top, contents, style)

  claim is_closed(wanted)

  prove every name, held in wanted { has_slots_of(wanted, held.items) } by {
    prove every item in held.items {
      if item is :slot(inner, _) { wanted.has(inner) }
    } by {
      if item is :slot(inner, _) { same_slots(contents[name].pieces, inner, ending) }
    }
  }
}
