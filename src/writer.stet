// Writes a file: its generated text, and each region's content between markers.

import ./description { Description, has_lf_endings }
import ./encoding { Encoding, byte_order_mark }
import ./marker { Marker, is_sound }
import ./piece { Piece, Slot, fingerprint, has_lines, has_no_slot_twice }
import ./style { Style, is_word }

// What goes in a region. `default` is the fingerprint for its marker, and `parent` is the region
// that has its slot.
pub data Content {
  pieces: List<Piece>,
  default: u64?,
  is_handwritten: Bool,
  parent: ProofOnly<Text?>,
}

// Whether each slot has a content, no region has two slots, and all of it can be read back.
pub spec fn is_tree(top: [Piece], contents: Map<Text, Content>, style: Style) -> Bool {
  holds_children(top, none, contents, style) and every name, content in contents {
    is_word(name)
      and holds_children(content.pieces, name, contents, style)
      and (content.is_handwritten or every piece in content.pieces {
        if piece is :lines(text) { has_lf_endings(text) }
      })
  }
}

pub spec fn holds_children(
  pieces: [Piece],
  owner: Text?,
  contents: Map<Text, Content>,
  style: Style,
) -> Bool {
  has_no_slot_twice(pieces) and every piece in pieces {
    is_sound(piece, style)
      and if piece is :slot(slot) {
        contents.get(slot.name) is some(inner) and inner.parent == owner
      }
  }
}

// Whether `unwritten` is what's left of `all`, and no region was written before its parent.
spec fn is_rest(unwritten: Map<Text, Content>, all: Map<Text, Content>) -> Bool {
  (every name, content in unwritten { identical(all.get(name), content) })
    and every name, content in all {
      if content.parent is some(parent) and unwritten.has(parent) { unwritten.has(name) }
    }
}

spec fn are_unwritten(pieces: [Piece], unwritten: Map<Text, Content>) -> Bool {
  every piece in pieces {
    if piece is :slot(slot) { unwritten.has(slot.name) }
  }
}

// Whether the regions that have left the map are `top` and those in it.
spec fn took_only(top: Text, before: Map<Text, Content>, after: Map<Text, Content>) -> Bool {
  not after.has(top)
    and (every name, _ in after { before.has(name) })
    and every name, content in before {
      after.has(name)
        or name == top
        or (content.parent is some(parent) and before.has(parent) and not after.has(parent))
    }
}

// Takes each region that it writes out of `unwritten`.
pub fn write(
  description: Description,
  encoding: Encoding,
  edit unwritten: Map<Text, Content>,
) -> Text {
  proved require is_tree(description.top, unwritten, description.style)
  claim never panics except ["deep recursion"]
  claim accounts_for(old unwritten, unwritten, result)

  all: ProofOnly<Map<Text, Content>> = proof_only(unwritten)
  var out = Output { style: description.style, is_crlf: encoding.is_crlf, all }, start = 0
  if encoding.has_mark { out.add(byte_order_mark) }
  for at, piece in description.top {
    invariant accounts_for(old unwritten, unwritten, out.text)
    invariant is_rest(unwritten, all) and are_unwritten(description.top[at..], unwritten)
    invariant identical(out.all, all) and identical(out.style, description.style)

    match piece {
      :lines(text) => out.add_generated(text)
      :slot(slot) => {
        // With the slots on both sides in it, this also shows a region that's deleted or moved.
        above = fingerprint("", description.top[start..at + 1])
        start = at
        out.add_region(slot, above, edit unwritten)
      }
    }
  }

  out.add_marker("", :seal(fingerprint("", description.top[start..])))
  out.text
}

// Whether the handwriting of each region that has left the map is in the text.
pub spec fn accounts_for(
  before: Map<Text, Content>,
  after: Map<Text, Content>,
  text: [u8],
) -> Bool {
  (every name, content in after { identical(before.get(name), content) })
    and every name, content in before {
      if content.is_handwritten and not after.has(name) { has_lines(text, content.pieces) }
    }
}

type Output { style: Style, is_crlf: Bool, text: Text = "", all: ProofOnly<Map<Text, Content>> }

// allow(deep-input): only described regions are written, so the generator sets the depth.
fn Output.add_region(edit self, slot: Slot, above: u64?, edit unwritten: Map<Text, Content>) {
  proved require is_tree([], @all, @style) and is_rest(unwritten, @all)
  proved require unwritten.get(slot.name) is some(content)
    and not (content.parent is some(parent) and unwritten.has(parent))
  claim identical(@all, old @all) and identical(@style, old @style)
  claim is_rest(unwritten, @all) and took_only(slot.name, old unwritten, unwritten)
  claim terminates
  decreases unwritten.size
  claim unwritten.size < (old unwritten).size
  claim loses_nothing(old @text, @text)
  claim accounts_for(old unwritten, unwritten, @text)

  content = unwritten.swap_remove(slot.name) else panic("no region has two slots")
  spec others = unwritten
  @add_marker(slot.indent, :begin(slot.name, content.default, above))
  for at, piece in content.pieces {
    invariant identical(@all, old @all) and identical(@style, old @style)
    invariant is_rest(unwritten, @all) and took_only(slot.name, old unwritten, unwritten)
    invariant are_unwritten(content.pieces[at..], unwritten)
    invariant accounts_for(others, unwritten, @text)
    invariant if content.is_handwritten { has_lines(@text, content.pieces[..at]) }

    match piece {
      :lines(text) => if content.is_handwritten { @add(text) } else { @add_generated(text) }
      :slot(inner) => @add_region(inner, none, edit unwritten)
    }
  }

  @add_marker(slot.indent, :end(slot.name))
}

fn Output.add_marker(edit self, indent: Str, marker: Marker) {
  claim loses_nothing(old @text, @text)

  @add_generated("{indent}{marker.comment(@style)}\n")
}

fn Output.add_generated(edit self, lines: Str) {
  claim loses_nothing(old @text, @text)

  if @is_crlf { @add(lines.replace("\n", "\r\n")) } else { @add(lines) }
}

fn Output.add(edit self, lines: Str) {
  claim loses_nothing(old @text, @text) and @text.contains(lines)

  @text.add(lines)
}

spec fn loses_nothing(before: [u8], after: [u8]) -> Bool {
  every part: Text {
    if before.contains(part) { after.contains(part) }
  }
}
