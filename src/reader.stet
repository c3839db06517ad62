// Reads a previous file: what its regions hold, and whether the text around them was edited.

part proofs/reader

import ./conflict { Conflict }
import ./encoding { byte_order_mark }
import ./lines { is_whole, lines_of, lines_of_both, lines_rejoin, one_line }
import ./marker { classify, indentation, is_indent, is_plain, is_sound, kind_of }
import ./piece {
  Piece, Slot, fingerprint, has_no_slot_twice, has_slot, holds_slot, items_of, line_items, own_text,
  same_slots,
}
import ./reading {
  Reading, is_edited, reading_of, scan, scan_one, scan_plain, scan_stopped, without_mark,
}
import ./style { Style }

// A region as it stands in the file. `line` is that of its begin marker.
pub data Found {
  line: Int,
  parent: ProofOnly<Text?>,
  default: u64?,
  pieces: List<Piece>,
  is_edited: Bool,
}

// A stretch outside the regions that doesn't match its fingerprint.
pub data OutsideEdit { conflict: Conflict, text: Text }

// Both are in the file's order.
pub data Previous { regions: Map<Text, Found> = Map(), outside_edits: List<OutsideEdit> = [] }

// Whether this has just the file's regions and outside edits, and knows which regions were edited.
pub spec fn Previous.agrees_with(self, reading: Reading) -> Bool {
  @outside_edits.map(outside => outside.text.bytes) == reading.outside_edits
    and @regions.size == reading.regions.size()
    and (every name, _ in reading.regions { @regions.has(name) })
    and every name, found in @regions {
      reading.regions.get(name) is some(held)
        and held.default == found.default
        and held.items == items_of(found.pieces)
        and (reading.open.has(name) or found.is_edited == is_edited(name, held))
    }
}

// Whether each inner region has one slot, in its parent, and every piece could be written again.
pub spec fn Previous.is_well_formed(self, style: Style) -> Bool {
  every name, found in @regions {
    (found.parent is none or @regions.has(found.parent else ""))
      and has_no_slot_twice(found.pieces)
      and every piece in found.pieces {
        is_sound(piece, style)
          and if piece is :slot(slot) {
            @regions.get(slot.name) is some(inner) and inner.parent == name
          }
      }
  }
}

// Whether each region comes before those that are nested in it.
pub spec fn Previous.is_outer_first(self) -> Bool {
  every name, found in @regions {
    every piece in found.pieces {
      if piece is :slot(slot) { @rank(name) < @rank(slot.name) }
    }
  }
}

pub spec fn Previous.rank(self, name: Text) -> Int { @regions.position(name) else 0 }

// Whether an edited region is around this one. The ranks are compared only to show that this ends.
pub spec fn Previous.is_in_edited(self, name: Text) -> Bool {
  decreases @rank(name)

  any outer, found in @regions {
    @rank(outer) < @rank(name)
      and has_slot(found.pieces, name)
      and (found.is_edited or @is_in_edited(outer))
  }
}

// Returns the regions that have an edited one around them, at any depth. One pass is enough, since
// outer regions come first.
pub fn Previous.regions_in_edited(self) -> Set<Text> {
  proved require @is_outer_first()
  claim every name, _ in @regions { result.has(name) == @is_in_edited(name) }

  var inside = Set<Text>()
  for at in 0..@regions.size {
    invariant every name, _ in @regions {
      inside.has(name) == any outer, done in @regions {
        @rank(outer) < at
          and has_slot(done.pieces, name)
          and (done.is_edited or @is_in_edited(outer))
      }
    }

    around = @regions.key_at(at)
    found = @regions.value_at(at)

    // The regions around this one have all been visited, so its answer is final.
    prove inside.has(around) == @is_in_edited(around)
    if not found.is_edited and not inside.has(around) { continue }
    spec before = inside
    for i, piece in found.pieces {
      invariant every name, _ in @regions {
        inside.has(name) == (before.has(name) or has_slot(found.pieces[..i], name))
      }

      if piece is :slot(slot) { inside.add(slot.name) }
    }
  }

  inside
}

// Fails at the first marker that's broken. Past it, handwritten text can't be told from the rest.
pub fn parse(whole_file: Str, style: Style) -> Previous fails Conflict {
  spec reading = reading_of(whole_file, style)
  claim never panics
  claim terminates
  claim fails == reading.is_broken
  claim if succeeds { result.agrees_with(reading) and reading.open.size == 0 }
  claim if succeeds { result.is_well_formed(style) and result.is_outer_first() }

  file = whole_file.trim_prefix(byte_order_mark)
  prove file.bytes == without_mark(whole_file)

  // There's nothing to lose in an empty file.
  if file.is_empty() { return Previous {} }

  var reader = Reader { style: proof_only(style) }, at = 0, text_start = 0, line_number = 0
  while at < file.size {
    invariant 0 <= text_start <= at <= file.size and 0 <= line_number <= at
    invariant is_line_start(file, text_start) and is_line_start(file, at)
    invariant identical(reader.seen, scan(lines_of(file.bytes[..text_start]), style))
    invariant text_start == file.size or is_whole(file.bytes[..text_start])
    invariant is_plain(file.bytes[text_start..at], style) and identical(reader.style, style)

    line_start = at
    at = min(at + file.bytes[at..].find_or_end('\n') + 1, file.size)
    line_number += 1
    proof next_line(file, text_start, line_start, at, style)
    line = file[line_start..at]
    marker = match classify(line, style) {
      :plain => continue
      :damaged => fail Conflict { line: line_number, problem: :damaged_marker }
      :marker(found) => found
    }

    reader.add_lines(file[text_start..line_start])
    text_start = at
    match marker {
      :begin(name, default, above) => {
        slot = Slot { name, indent: line[..line.bytes.skip(0, indentation)] }
        reader.begin(slot, default, above, line_number)
      }
      :end(name) => reader.end(name, line_number)
      :seal(above) => return reader.seal(above, file[at..], line_number, style)
    }
  }

  proof last_lines(file, text_start, style)
  if reader.open.first() is some(outermost) { fail reader.never_ended(outermost) }
  reader.add_lines(file[text_start..])
  conflict = Conflict { line: min(reader.stretch_line, line_number), problem: :missing_seal }
  var previous = take reader.previous
  previous.outside_edits.push(OutsideEdit { conflict, text: own_text(reader.stretch) })
  previous
}

type Reader {
  previous: Previous = Previous {},

  // The regions that have begun and not ended, outermost first. These are their positions, because
  // a name may be long, and looking it up for each inner region would take quadratic time.
  open: List<Int> = [],

  // The last outermost region's slot and what has followed it, starting at `stretch_line`.
  stretch: List<Piece> = [],
  stretch_line: Int = 1,

  // What the file has said so far.
  seen: ProofOnly<Reading> = proof_only(Reading()),
  style: ProofOnly<Style>,
}
  claim @previous.agrees_with(@seen)
  claim @previous.is_well_formed(@style) and @previous.is_outer_first()
  claim @seen.is_going() and @seen.stretch == items_of(@stretch)
  claim @seen.open.size == @open.size
    and every i, name in @seen.open { @previous.regions.position(name) == @open[i] }

fn Reader.add_lines(edit self, take text: Text) {
  proved require @open.is_empty() or is_sound(:lines(text), @style)
  claim identical(@seen, (old @seen).add(line_items(lines_of(old text))))
  claim identical(@style, old @style)

  @seen = proof_only(@seen.add(line_items(lines_of(text))))
  if @open.last() is some(at) {
    @previous.regions.value_at(at).pieces.push(:lines(text))
  } else {
    @stretch.push(:lines(text))
  }
}

fn Reader.begin(edit self, slot: Slot, default: u64?, above: u64?, line: Size) fails Conflict {
  spec next = (old @seen).begin(slot.name, slot.indent, default, above)
  proved require is_indent(slot.indent)
  claim if succeeds {
    identical(@seen, next) and identical(@style, old @style)
  } else {
    next.is_broken
  }

  if @previous.regions.has(slot.name) { fail Conflict { line, problem: :repeated(slot.name) } }
  found = Found {
    line,
    parent: proof_only(@seen.open.last()),
    default,
    pieces: [],
    is_edited: true,
  }

  @previous.regions[slot.name] = found
  if @open.last() is some(at) {
    @previous.regions.value_at(at).pieces.push(:slot(slot))
  } else {
    @stretch.push(:slot(slot))
    @previous.check_stretch(@stretch, above, @stretch_line, line)
    @stretch = [:slot(slot)]
  }

  @open.push(@previous.regions.size - 1)
  @seen = proof_only(@seen.begin(slot.name, slot.indent, default, above))
}

fn Reader.end(edit self, name: Str, line: Size) fails Conflict {
  spec next = (old @seen).end(name)
  claim if succeeds {
    identical(@seen, next) and identical(@style, old @style)
  } else {
    next.is_broken
  }

  at = @previous.regions.position(name) else fail Conflict { line, problem: :never_begun(name) }
  if @open.last() != at {
    if @open.find(at) is some(depth) { fail @never_ended(@open[depth + 1]) }
    fail Conflict { line, problem: :never_begun(name) }
  }

  _ = @open.pop()
  edit found = @previous.regions[name]
  found.is_edited = found.default != fingerprint(name, found.pieces)
  @stretch_line = line + 1
  @seen = proof_only(@seen.end(name))
}

fn Reader.seal(take self, above: u64?, rest: Str, line: Size, style: Style) -> Previous
    fails Conflict {
  spec last = (old @seen).seal(above).with_after_seal(rest).finish()
  claim fails == last.is_broken
  claim if succeeds {
    result.agrees_with(last) and result.is_well_formed(old @style) and result.is_outer_first()
  }

  if @open.last() is some(innermost) {
    // The seal is at fault only if the regions around it do end.
    ended = regions_ended_in(rest, style)
    for at in @open {
      if not ended.has(@previous.regions.key_at(at)) { fail @never_ended(at) }
    }

    fail Conflict { line, problem: :seal_inside(@previous.regions.key_at(innermost)) }
  }

  var previous = take @previous
  previous.check_stretch(@stretch, above, @stretch_line, line)
  if not rest.is_empty() {
    last_line = line + rest.split_inclusive('\n').size
    conflict = Conflict { line: line + 1, problem: :edited_outside(last_line) }
    previous.outside_edits.push(OutsideEdit { conflict, text: rest })
  }

  previous
}

// Returns the names that have a sound end marker in the text, whatever else it holds.
fn regions_ended_in(text: Str, style: Style) -> Set<Text> {
  var names = Set<Text>()
  for line in text.split('\n') {
    if classify(line, style) is :marker(:end(name)) { names.add(name) }
  }

  names
}

fn Reader.never_ended(self, at: Int) -> Conflict {
  proved require 0 <= at < @previous.regions.size

  name = @previous.regions.key_at(at)
  Conflict { line: @previous.regions.value_at(at).line, problem: :never_ended(name) }
}

// `last` is the line of the marker which ends the stretch and holds its fingerprint.
fn Previous.check_stretch(edit self, stretch: [Piece], above: u64?, first: Int, last: Int) {
  if above != fingerprint("", stretch) {
    conflict = Conflict { line: first, problem: :edited_outside(last) }
    @outside_edits.push(OutsideEdit { conflict, text: own_text(stretch) })
  }
}
