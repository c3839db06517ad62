// Writes a file: its generated text, and each region's content between markers.

import ./description { Description }
import ./marker { Marker }
import ./piece { Piece, Slot, fingerprint }
import ./style { Style }

// What goes in a region. `default` is the fingerprint for its marker.
pub data Content { pieces: List<Piece>, default: u64? }

// Takes each region that it writes out of `unwritten`.
pub fn write(description: Description, edit unwritten: Map<Text, Content>) -> Text {
  var out = Output { style: description.style }, start = 0
  for at, piece in description.top {
    match piece {
      :lines(text) => out.text.add(text)
      :slot(slot) => {
        // With the slots on both sides in it, this also shows a region that's deleted or moved.
        above = fingerprint("", description.top[start..at + 1])
        start = at
        out.add_region(slot, above, edit unwritten)
      }
    }
  }

  out.add_marker("", :seal(fingerprint("", description.top[start..])))
  out.text
}

type Output { style: Style, text: Text = "" }

fn Output.add_region(edit self, slot: Slot, above: u64?, edit unwritten: Map<Text, Content>) {
  content = unwritten.swap_remove(slot.name) else panic("no region has two slots")
  @add_marker(slot.indent, :begin(slot.name, content.default, above))
  for piece in content.pieces {
    match piece {
      :lines(text) => @text.add(text)
      :slot(inner) => @add_region(inner, none, edit unwritten)
    }
  }

  @add_marker(slot.indent, :end(slot.name))
}

fn Output.add_marker(edit self, indent: Str, marker: Marker) {
  @text.add("{indent}{marker.comment(@style)}\n")
}
