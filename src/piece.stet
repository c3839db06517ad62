// What a file or a region is made of, and its fingerprint.

import sha256 { Sha256 }
import ./encoding { with_lf }

// A nested region counts only as a slot, so that each region is judged by its own lines.
pub type Piece = lines(Text) | slot(Slot)

// Where a region stands. `indent` comes before its markers.
pub data Slot { name: Text, indent: Text }

// Returns the lines, without those of any nested region.
pub fn own_text(pieces: [Piece]) -> Text {
  claim result.bytes == pieces.flat_map(own_bytes)

  var all = ""
  for piece in pieces {
    if piece is :lines(text) { all.add(text) }
  }

  all
}

spec fn own_bytes(piece: Piece) -> [u8] {
  if piece is :lines(text) { text.bytes } else { [] }
}

// Whether `whole` has each run of the pieces' own lines, byte for byte.
pub spec fn has_lines(whole: [u8], pieces: [Piece]) -> Bool {
  every piece in pieces {
    if piece is :lines(text) { whole.contains(text) }
  }
}

// Whether the two have the same lines in the same order, whatever slots are among them.
pub spec fn same_lines(a: [Piece], b: [Piece]) -> Bool {
  a.filter(piece => piece is :lines(_)) == b.filter(piece => piece is :lines(_))
}

// Covers the name of the pieces' region, which is empty outside any, their lines and the names in
// their slots. It ignores how the lines are split into pieces, how markers are indented, and
// whether lines end in LF or CR LF.
pub fn fingerprint(region: Str, pieces: [Piece]) -> u64 {
  var hash = Sha256.new()
  add_name(edit hash, region)
  for piece in pieces {
    match piece {
      :lines(text) => if text.has('\r') { hash.add(with_lf(text)) } else { hash.add(text) }
      :slot(slot) => add_name(edit hash, slot.name)
    }
  }

  hash.digest().be64(0) else panic("a digest has 32 bytes")
}

// UTF-8 never has the byte 0xff, so no text can pass for a name.
fn add_name(edit hash: Sha256, name: Str) {
  hash.add([0xff])
  hash.add(name)
  hash.add([0xff])
}
