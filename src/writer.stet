// Writes a file: its generated text, and each region's content between markers.

import ./description { Description }
import ./encoding { Encoding, byte_order_mark }
import ./marker { Marker }
import ./piece { Piece, Slot, fingerprint }
import ./style { Style }

// What goes in a region. `default` is the fingerprint for its marker.
pub data Content { pieces: List<Piece>, default: u64?, is_handwritten: Bool }

// Takes each region that it writes out of `unwritten`.
pub fn write(
  description: Description,
  encoding: Encoding,
  edit unwritten: Map<Text, Content>,
) -> Text {
  var out = Output { style: description.style, is_crlf: encoding.is_crlf }, start = 0
  if encoding.has_mark { out.text.add(byte_order_mark) }
  for at, piece in description.top {
    match piece {
      :lines(text) => out.add_generated(text)
      :slot(slot) => {
        // With the slots on both sides in it, this also shows a region that's deleted or moved.
        above = fingerprint("", description.top[start..at + 1])
        start = at
        out.add_region(slot, above, edit unwritten)
      }
    }
  }

  out.add_marker("", :seal(fingerprint("", description.top[start..])))
  out.text
}

type Output { style: Style, is_crlf: Bool, text: Text = "" }

fn Output.add_region(edit self, slot: Slot, above: u64?, edit unwritten: Map<Text, Content>) {
  content = unwritten.swap_remove(slot.name) else panic("no region has two slots")
  @add_marker(slot.indent, :begin(slot.name, content.default, above))
  for piece in content.pieces {
    match piece {
      :lines(text) => if content.is_handwritten { @text.add(text) } else { @add_generated(text) }
      :slot(inner) => @add_region(inner, none, edit unwritten)
    }
  }

  @add_marker(slot.indent, :end(slot.name))
}

fn Output.add_marker(edit self, indent: Str, marker: Marker) {
  @add_generated("{indent}{marker.comment(@style)}\n")
}

fn Output.add_generated(edit self, lines: Str) {
  if @is_crlf { @text.add(lines.replace("\n", "\r\n")) } else { @text.add(lines) }
}
