// What a file says, defined one line at a time. The claims about files are stated in these terms,
// and the reader is proved to find the same. None of this is built, and it should stay plain.

import ./encoding { byte_order_mark }
import ./lines { joined, lines_of }
import ./marker { Marker, indent_of, kind_of }
import ./piece { Item, fingerprint_of, holds_slot, line_items, text_of }
import ./style { Style }

// What stands between a region's markers, and the fingerprint that its begin marker has.
pub spec data Held { default: u64?, items: [Item] }

pub spec fn is_edited(name: Text, held: Held) -> Bool {
  held.default != fingerprint_of(name, held.items)
}

pub spec type Reading {
  pub readonly regions: SpecMap<Text, Held> = SpecMap<Text, Held>(),
  pub readonly outside: [Item] = [],

  // The text of each stretch outside the regions that no fingerprint vouches for.
  pub readonly outside_edits: [[u8]] = [],

  // A marker is damaged, unmatched or repeated. Nothing after it is read.
  pub readonly is_broken: Bool = false,
  pub readonly is_sealed: Bool = false,
  pub readonly after_seal: [u8] = [],
  pub readonly open: [Text] = [],
  pub readonly stretch: [Item] = [],
}
  // This can't be a `where`, which an importer's build takes for code, with guards it can't prove.
  claim every name in @open { @regions.has(name) }

// What has been said before the first line.
pub spec fn Reading.new() -> Reading { Reading {} }

pub spec fn reading_of(file: [u8], style: Style) -> Reading {
  opaque
  body = without_mark(file)
  if body.size == 0 { Reading {} } else { scan(lines_of(body), style).finish() }
}

// Whether all the markers match, and nothing outside the regions was edited.
pub spec fn Reading.is_intact(self) -> Bool { not @is_broken and @outside_edits.size == 0 }

// Whether an edited region is around this one, at most `depth` levels out. Regions can't be nested
// deeper than their number.
pub spec fn Reading.is_in_edited(self, name: Text, depth: Int) -> Bool {
  decreases max(depth, 0)

  depth > 0 and any outer, held in @regions {
    holds_slot(held.items, name) and (is_edited(outer, held) or @is_in_edited(outer, depth - 1))
  }
}

pub spec fn without_mark(file: [u8]) -> [u8] {
  if file.starts_with(byte_order_mark) { file[byte_order_mark.size..] } else { file }
}

pub spec fn scan(lines: [[u8]], style: Style) -> Reading {
  last = lines.last() else return Reading {}
  scan(lines[..lines.size - 1], style).step(last, style)
}

pub spec fn Reading.step(self, line: [u8], style: Style) -> Reading {
  if @is_broken { return self }
  if @is_sealed { return Reading { ..self, after_seal: @after_seal + line } }
  match kind_of(line, style) {
    :plain => @add([:line(line)])
    :damaged => @broken()
    :marker(marker) => @meet(marker, indent_of(line))
  }
}

pub spec fn Reading.meet(self, marker: Marker, indent: [u8]) -> Reading {
  match marker {
    :begin(name, default, above) => @begin(name, indent, default, above)
    :end(name) => @end(name)
    :seal(above) => @seal(above)
  }
}

// Whatever comes next belongs to the innermost region that's open.
pub spec fn Reading.add(self, items: [Item]) -> Reading {
  name = @open.last()
    else return Reading { ..self, outside: @outside + items, stretch: @stretch + items }

  held = @regions[name]
  Reading { ..self, regions: @regions.with_entry(name, Held { ..held, items: held.items + items }) }
}

pub spec fn Reading.begin(self, name: Text, indent: [u8], default: u64?, above: u64?) -> Reading {
  if @regions.has(name) { return @broken() }
  slot = Item.slot(name, indent)
  placed = @declare(name, default).add([slot])
  checked = if @open.size == 0 {
    Reading { ..placed.check(above), stretch: [slot] }
  } else {
    placed
  }

  Reading { ..checked, open: @open + [name] }
}

pub spec fn Reading.declare(self, name: Text, default: u64?) -> Reading {
  Reading { ..self, regions: @regions.with_entry(name, Held { default, items: [] }) }
}

pub spec fn Reading.end(self, name: Text) -> Reading {
  if @open.last() == name { Reading { ..self, open: @open[..@open.size - 1] } } else { @broken() }
}

pub spec fn Reading.seal(self, above: u64?) -> Reading {
  if @open.size == 0 { @check(above).sealed() } else { @broken() }
}

pub spec fn Reading.with_after_seal(self, text: [u8]) -> Reading {
  Reading { ..self, after_seal: text }
}

pub spec fn Reading.finish(self) -> Reading {
  if @is_broken or @open.size > 0 { return @broken() }
  if not @is_sealed { return @report(text_of(@stretch)) }
  if @after_seal.size > 0 { @report(@after_seal) } else { self }
}

pub spec fn Reading.check(self, above: u64?) -> Reading {
  if above == fingerprint_of("", @stretch) { self } else { @report(text_of(@stretch)) }
}

pub spec fn Reading.report(self, text: [u8]) -> Reading {
  Reading { ..self, outside_edits: @outside_edits + [text] }
}

pub spec fn Reading.sealed(self) -> Reading { Reading { ..self, is_sealed: true } }

spec fn Reading.broken(self) -> Reading { Reading { ..self, is_broken: true } }

pub spec fn Reading.is_going(self) -> Bool {
  not @is_broken and not @is_sealed and @after_seal.size == 0
}

pub proof fn scan_plain(before: [[u8]], lines: [[u8]], style: Style) {
  require scan(before, style).is_going(), every line in lines { kind_of(line, style) is :plain }
  decreases lines.size
  claim identical(scan(before + lines, style), scan(before, style).add(line_items(lines)))

  if lines.last() is some(last) {
    first = lines[..lines.size - 1]
    scan_plain(before, first, style)
    adds_join(scan(before, style), line_items(first), [:line(last)])
  } else {
    adds_nothing(scan(before, style))
  }
}

pub proof fn scan_one(before: [[u8]], line: [u8], style: Style) {
  claim identical(scan(before + [line], style), scan(before, style).step(line, style))
}

proof fn adds_nothing(reading: Reading) { claim identical(reading.add([]), reading) }

proof fn adds_join(reading: Reading, first: [Item], second: [Item]) {
  claim identical(reading.add(first).add(second), reading.add(first + second))
}

pub proof fn scan_stopped(before: [[u8]], lines: [[u8]], style: Style) {
  spec stopped = scan(before, style)

  require stopped.is_broken or stopped.is_sealed
  decreases lines.size

  claim identical(
    scan(before + lines, style),
    if stopped.is_broken {
      stopped
    } else {
      Reading { ..stopped, after_seal: stopped.after_seal + joined(lines) }
    },
  )

  if lines.last() is some(last) {
    first = lines[..lines.size - 1]
    scan_stopped(before, first, style)
  }
}

pub spec fn has_slots_of(regions: SpecMap<Text, Held>, items: [Item]) -> Bool {
  every item in items {
    if item is :slot(name, _) { regions.has(name) }
  }
}

// Whether each slot in these regions belongs to one of them.
pub spec fn is_closed(regions: SpecMap<Text, Held>) -> Bool {
  every _, held in regions { has_slots_of(regions, held.items) }
}

pub proof fn reading_is_closed(file: [u8], style: Style) {
  spec reading = reading_of(file, style)
  claim is_closed(reading.regions) and has_slots_of(reading.regions, reading.outside)

  scan_is_closed(lines_of(without_mark(file)), style)
}

proof fn scan_is_closed(lines: [[u8]], style: Style) {
  spec reading = scan(lines, style)

  decreases lines.size

  claim is_closed(reading.regions) and has_slots_of(reading.regions, reading.outside)

  if lines.last() is some(last) {
    before = scan(lines[..lines.size - 1], style)
    scan_is_closed(lines[..lines.size - 1], style)
    add_is_closed(before, [:line(last)])
    if kind_of(last, style) is :marker(:begin(name, default, _)) {
      add_is_closed(before.declare(name, default), [:slot(name, indent_of(last))])
    }
  }
}

proof fn add_is_closed(before: Reading, items: [Item]) {
  spec reading = before.add(items)

  require is_closed(before.regions),
    has_slots_of(before.regions, before.outside),
    has_slots_of(before.regions, items)

  claim is_closed(reading.regions) and has_slots_of(reading.regions, reading.outside)
}

// Whether `other` has each outermost region, and along with any region, those directly in it.
pub spec fn Reading.is_traced_by(self, other: SpecMap<Text, Held>) -> Bool {
  has_slots_of(other, @outside) and every name, held in @regions {
    if other.has(name) { has_slots_of(other, held.items) }
  }
}

// Every region of a file is reached by going inward from the outermost ones.
pub proof fn reading_is_connected(file: [u8], style: Style, other: SpecMap<Text, Held>) {
  require reading_of(file, style).is_traced_by(other)
  claim every name, _ in reading_of(file, style).regions { other.has(name) }

  if without_mark(file).size > 0 {
    scan_is_connected(lines_of(without_mark(file)), style, other)
  }
}

proof fn scan_is_connected(lines: [[u8]], style: Style, other: SpecMap<Text, Held>) {
  require scan(lines, style).is_traced_by(other)
  decreases lines.size
  claim every name, _ in scan(lines, style).regions { other.has(name) }

  if lines.last() is some(last) {
    before = scan(lines[..lines.size - 1], style)
    add_is_traced(before, [:line(last)], other)
    if kind_of(last, style) is :marker(:begin(name, default, _)) {
      add_is_traced(before.declare(name, default), [:slot(name, indent_of(last))], other)
    }

    scan_is_connected(lines[..lines.size - 1], style, other)
  }
}

proof fn add_is_traced(before: Reading, items: [Item], other: SpecMap<Text, Held>) {
  claim if before.add(items).is_traced_by(other) {
    before.is_traced_by(other)
      and (has_slots_of(other, items) or (before.open.last() is some(name) and not other.has(name)))
  }
}
