// Writes a file: its generated text, and each region's content between markers.

part proofs/writer

import ./description {
  Description, Hints, are_hints, generated_can_end, has_lf_endings, starts_with_mark,
}
import ./encoding {
  Encoding, byte_order_mark, can_start, ended, ended_can_start, ended_lines, encoding_of,
  encoding_reads_back, is_ending, mark_of, with_ending,
}
import ./layout { Layout, file_of, stretch_start }
import ./lines { is_line, is_whole, joined, lines_of, lines_of_joined, lines_rejoin, whole_lines }
import ./marker { Marker, is_indent, is_plain, is_sound, is_writable, kind_of, marker_reads_back }
import ./piece {
  Item, Piece, Slot, can_all_end, ended_items, fingerprint, fingerprint_ignores_endings,
  fingerprint_of, has_no_slot_twice, items_in, items_of, line_items, same_slots,
}
import ./reading { Held, Reading, has_slots_of, is_closed, reading_of, scan, scan_plain }
import ./style { Style, is_word }

// What goes in a region. `default` is the fingerprint for its marker, and `parent` is the region
// that has its slot.
pub data Content {
  pieces: List<Piece>,
  default: u64?,
  is_handwritten: Bool,
  parent: ProofOnly<Text?>,
}

// Takes each region that it writes out of `unwritten`.
pub fn write(
  description: Description,
  encoding: Encoding,
  edit unwritten: Map<Text, Content>,
) -> Text {
  spec wanted = held_by(old unwritten, encoding.ending())
  proved require is_tree(description.top, unwritten, description.style)
    and unwritten.size <= description.regions.size
  claim never panics except ["deep recursion"]
  claim is_written(result, description, encoding, old unwritten)
  claim has_written(reading_of(result, description.style), old unwritten, unwritten)

  var out = Output(description, encoding, proof_only(unwritten)), start = 0
  for at, piece in description.top {
    invariant out.keeps_up(unwritten)
      and are_unwritten(description.top[at..], unwritten)
      and unwritten.size <= description.regions.size
    invariant start == stretch_start(description.top[..at])
    invariant has_read_top(out.seen, description.top[..at], wanted, encoding.ending())
    invariant out.lines == out.layout().top_lines(description.top[..at], description.regions.size)

    spec before = out.seen
    match piece {
      :lines(text) => {
        proof if out.lines.size == 0 { starts_file(description.top, at, encoding.ending()) }
        out.add_generated(text)
        proof reads_top_lines(before, description.top[..at], text, wanted, encoding.ending())
      }
      :slot(slot) => {
        // With the slots on both sides in it, this also shows a region that's deleted or moved.
        above = fingerprint("", description.top[start..at + 1])
        out.add_region(slot, above, edit unwritten, proof_only(description.regions.size))
        proof generated_can_end(description.top[start..at + 1], encoding.ending())
        proof reads_top_slot(
          before,
          out.seen,
          description.top[..at],
          slot,
          above,
          wanted,
          encoding.ending(),
        )
        start = at
      }
    }
  }

  spec unsealed = out.seen
  out.add_marker("", :seal(fingerprint("", description.top[start..])))
  proof generated_can_end(description.top[start..], encoding.ending())
  proof fingerprint_ignores_endings("", items_of(description.top[start..]), encoding.ending())
  prove identical(out.seen.finish(), unsealed.sealed())
  proof reads_as_seen(out)
  out.text
}

type Output {
  style: Style,
  hints: Hints,
  encoding: Encoding,
  text: Text,

  // Every region's content, the lines that have been written, and what a reader makes of those.
  all: ProofOnly<Map<Text, Content>>,
  lines: ProofOnly<[[u8]]> = proof_only([]),
  seen: ProofOnly<Reading> = proof_only(Reading()),
}
  claim @text.bytes == mark_of(@encoding) + joined(@lines)
    and every line in @lines { is_line(line) }
  claim if @lines.first() is some(first) { can_start(first, @encoding.ending()) }
  claim identical(@seen, scan(@lines, @style)) and are_hints(@hints)

fn Output.new(
  description: Description,
  encoding: Encoding,
  all: ProofOnly<Map<Text, Content>>,
) -> Output {
  text: Text = if encoding.has_mark { byte_order_mark } else { "" }
  Output { style: description.style, hints: description.hints, encoding, text, all }
}

// allow(deep-input): only described regions are written, so their number limits the depth.
fn Output.add_region(
  edit self,
  slot: Slot,
  above: u64?,
  edit unwritten: Map<Text, Content>,
  depth: ProofOnly<Int>,
) {
  spec wanted = held_by(old @all, (old @encoding).ending())
  proved require is_tree([], @all, @style) and @keeps_up(unwritten) and unwritten.size <= depth
  proved require is_indent(slot.indent)
    and unwritten.get(slot.name) is some(content)
    and not (content.parent is some(parent) and unwritten.has(parent))
  claim terminates
  decreases unwritten.size
  claim unwritten.size < (old unwritten).size
  claim identical(@all, old @all) and identical(@style, old @style) and @encoding == old @encoding
  claim identical(@hints, old @hints)
  claim @keeps_up(unwritten) and took_only(slot.name, old unwritten, unwritten)
  claim @lines == old @lines + @layout().region_lines(slot.name, slot.indent, above, depth)
    and @lines.size > 0
  claim has_read_region(old @seen, @seen, slot, above, wanted)

  content = unwritten.swap_remove(slot.name) else panic("no region has two slots")
  spec ending = @encoding.ending()
  prove wanted.get(slot.name) == held_of(content, ending)
  @add_marker(slot.indent, :begin(slot.name, content.default, above), @hints.get(slot.name) else "")
  spec begun = @seen
  spec first_lines = @lines
  proof reads_begin(old @seen, slot, content.default, above, wanted)
  for at, piece in content.pieces {
    spec done = written_items(content.pieces[..at], content.is_handwritten, ending)

    invariant identical(@all, old @all)
      and identical(@style, old @style)
      and identical(@hints, old @hints)
      and @encoding == old @encoding
    invariant @keeps_up(unwritten) and took_only(slot.name, old unwritten, unwritten)
    invariant are_unwritten(content.pieces[at..], unwritten)
      and unwritten.size < (old unwritten).size
    invariant is_inside(begun, @seen, slot.name, done, wanted)
    invariant @lines == first_lines + @layout().inner_lines(done, depth - 1)

    spec before = @seen
    proof next_piece(@layout(), content.pieces, at, content.is_handwritten, depth - 1)
    match piece {
      :lines(text) => {
        if content.is_handwritten { @add(text) } else { @add_generated(text) }
        proof reads_lines(
          begun,
          before,
          slot.name,
          done,
          line_items(written_lines(text, content.is_handwritten, ending)),
          wanted,
        )
      }
      :slot(inner) => {
        @add_region(inner, none, edit unwritten, proof_only(depth - 1))
        proof reads_inner(begun, before, @seen, slot.name, done, inner, wanted)
      }
    }
  }

  prove content.pieces[..content.pieces.size] == content.pieces
  proof reads_end(old @seen, @seen, slot, above, wanted)
  @add_marker(slot.indent, :end(slot.name))
}

fn Output.add_marker(edit self, indent: Str, marker: Marker, hint: Str = "") {
  proved require is_indent(indent) and is_writable(marker, hint) and @seen.is_going()
  claim @lines == old @lines + [@layout().marker_line(indent, marker, hint)]
  claim identical(@seen, (old @seen).meet(marker, indent))

  line = "{indent}{marker.comment(@style, hint)}{@encoding.ending()}"
  proof marker_reads_back(line, indent, marker, @style, hint, @encoding.ending())
  @text.add(line)
  @lines = proof_only(@lines + [line.bytes])
  @seen = proof_only(@seen.step(line, @style))
}

fn Output.add_generated(edit self, lines: Str) {
  spec added = ended_lines(lines, (old @encoding).ending())
  proved require @seen.is_going()
    and is_whole(lines)
    and is_plain(lines, @style)
    and has_lf_endings(lines)
  proved require @lines.size > 0
    or if added.first() is some(first) { can_start(first, @encoding.ending()) }
  claim @lines == old @lines + added and identical(@seen, (old @seen).add(line_items(added)))

  proof generated_is_plain(lines, @style, @encoding.ending())
  if @encoding.is_crlf { @add(with_ending(lines, "\r\n")) } else { @add(lines) }
}

fn Output.add(edit self, lines: Str) {
  spec added = lines_of(lines)
  proved require @seen.is_going() and is_whole(lines) and is_plain(lines, @style)
  proved require @lines.size > 0
    or if added.first() is some(first) { can_start(first, @encoding.ending()) }
  claim @lines == old @lines + added and identical(@seen, (old @seen).add(line_items(added)))

  proof {
    whole_lines(lines)
    lines_rejoin(lines)
    scan_plain(@lines, added, @style)
  }

  @text.add(lines)
  @lines = proof_only(@lines + added)
  @seen = proof_only(@seen.add(line_items(added)))
}

// ## What the writer needs and promises

// Whether each slot has a content, no region has two slots, and all of it can be read back.
pub spec fn is_tree(top: [Piece], contents: Map<Text, Content>, style: Style) -> Bool {
  holds_children(top, none, contents, style) and every name, content in contents {
    is_word(name)
      and holds_children(content.pieces, name, contents, style)
      and (content.is_handwritten or every piece in content.pieces {
        if piece is :lines(text) { has_lf_endings(text) }
      })
  }
}

pub spec fn holds_children(
  pieces: [Piece],
  owner: Text?,
  contents: Map<Text, Content>,
  style: Style,
) -> Bool {
  has_no_slot_twice(pieces) and every piece in pieces {
    is_sound(piece, style)
      and if piece is :slot(slot) {
        contents.get(slot.name) is some(inner) and inner.parent == owner
      }
  }
}

// Whether the text is laid out as it should be, and reading it finds just what was written.
pub spec fn is_written(
  text: [u8],
  description: Description,
  encoding: Encoding,
  contents: Map<Text, Content>,
) -> Bool {
  wanted = held_by(contents, encoding.ending())
  reading = reading_of(text, description.style)
  text == file_of(description, encoding, wanted)
    and text.size > 0
    and encoding_of(text) == encoding
    and reading.is_intact()
    and reading.outside == ended_items(items_of(description.top), encoding.ending())
    and every name, held in reading.regions { wanted.get(name) == held }
}

// What each region will hold if it's written.
pub spec fn held_by(contents: Map<Text, Content>, ending: [u8]) -> SpecMap<Text, Held> {
  opaque

  claim every name: Text {
    if contents.get(name) is some(content) {
      result.get(name) == held_of(content, ending)
    } else {
      not result.has(name)
    }
  }

  held_by_some(contents.keys(), contents, ending)
}

pub spec fn held_of(content: Content, ending: [u8]) -> Held {
  Held {
    default: content.default,
    items: written_items(content.pieces, content.is_handwritten, ending),
  }
}

pub spec fn written_items(pieces: [Piece], is_handwritten: Bool, ending: [u8]) -> [Item] {
  if is_handwritten { items_of(pieces) } else { ended_items(items_of(pieces), ending) }
}

pub spec fn has_written(
  reading: Reading,
  all: Map<Text, Content>,
  unwritten: Map<Text, Content>,
) -> Bool {
  every name: Text {
    reading.regions.has(name) == (all.has(name) and not unwritten.has(name))
  }
}
