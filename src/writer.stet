// Writes a file: its generated text, and each region's content between markers.

import ./description { Description }
import ./encoding { Encoding, byte_order_mark }
import ./marker { Marker }
import ./piece { Piece, Slot, fingerprint, has_lines }
import ./style { Style }

// What goes in a region. `default` is the fingerprint for its marker.
pub data Content { pieces: List<Piece>, default: u64?, is_handwritten: Bool }

// Takes each region that it writes out of `unwritten`.
pub fn write(
  description: Description,
  encoding: Encoding,
  edit unwritten: Map<Text, Content>,
) -> Text {
  claim accounts_for(old unwritten, unwritten, result)

  var out = Output { style: description.style, is_crlf: encoding.is_crlf }, start = 0
  if encoding.has_mark { out.add(byte_order_mark) }
  for at, piece in description.top {
    invariant accounts_for(old unwritten, unwritten, out.text)

    match piece {
      :lines(text) => out.add_generated(text)
      :slot(slot) => {
        // With the slots on both sides in it, this also shows a region that's deleted or moved.
        above = fingerprint("", description.top[start..at + 1])
        start = at
        out.add_region(slot, above, edit unwritten)
      }
    }
  }

  out.add_marker("", :seal(fingerprint("", description.top[start..])))
  out.text
}

// Whether the handwriting of each region that has left the map is in the text.
pub spec fn accounts_for(
  before: Map<Text, Content>,
  after: Map<Text, Content>,
  text: [u8],
) -> Bool {
  (every name, content in after { before.get(name) == content }) and every name, content in before {
    if content.is_handwritten and not after.has(name) { has_lines(text, content.pieces) }
  }
}

type Output { style: Style, is_crlf: Bool, text: Text = "" }

// allow(deep-input): only described regions are written, so the generator sets the depth.
fn Output.add_region(edit self, slot: Slot, above: u64?, edit unwritten: Map<Text, Content>) {
  claim terminates
  decreases unwritten.size
  claim unwritten.size < (old unwritten).size
  claim loses_nothing(old @text, @text)
  claim accounts_for(old unwritten, unwritten, @text)

  content = unwritten.swap_remove(slot.name) else panic("no region has two slots")
  spec others = unwritten
  @add_marker(slot.indent, :begin(slot.name, content.default, above))
  for at, piece in content.pieces {
    invariant accounts_for(others, unwritten, @text)
    invariant if content.is_handwritten { has_lines(@text, content.pieces[..at]) }

    match piece {
      :lines(text) => if content.is_handwritten { @add(text) } else { @add_generated(text) }
      :slot(inner) => @add_region(inner, none, edit unwritten)
    }
  }

  @add_marker(slot.indent, :end(slot.name))
}

fn Output.add_marker(edit self, indent: Str, marker: Marker) {
  claim loses_nothing(old @text, @text)

  @add_generated("{indent}{marker.comment(@style)}\n")
}

fn Output.add_generated(edit self, lines: Str) {
  claim loses_nothing(old @text, @text)

  if @is_crlf { @add(lines.replace("\n", "\r\n")) } else { @add(lines) }
}

fn Output.add(edit self, lines: Str) {
  claim loses_nothing(old @text, @text) and @text.contains(lines)

  @text.add(lines)
}

spec fn loses_nothing(before: [u8], after: [u8]) -> Bool {
  every part: Text {
    if before.contains(part) { after.contains(part) }
  }
}
