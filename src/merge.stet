// Decides what goes in each region, and which regions stand inside handwritten text.

import ./description { Description }
import ./piece { Piece, fingerprint }
import ./reader { Found, Previous }
import ./writer { Content }

// Returns the content of every described region.
pub fn contents(description: Description, previous: Previous) -> Map<Text, Content> {
  staying = staying_in_handwriting(description, previous)
  var chosen = Map<Text, Content>()
  for name, declared in description.regions {
    chosen[name] = if previous.regions.get(name) is some(found) and found.is_edited {
      keep(name, found, staying)
    } else {
      Content { pieces: declared.default, default: fingerprint(name, declared.default) }
    }
  }

  chosen
}

// A region goes where the description puts it, if that's at the top or in a default which is in
// use. Otherwise it stays in the edited region where it stands now, if any. This returns those.
fn staying_in_handwriting(description: Description, previous: Previous) -> Set<Text> {
  var staying = Set<Text>(), defaults_in_use = Set<Text>()
  for name, declared in description.regions {
    if declared.parent is some(parent) and not defaults_in_use.has(parent) {
      around = previous.regions.get(name)?.parent else continue
      if not (description.regions.has(around) and is_edited(previous, around)) { continue }
      staying.add(name)
    }

    if not is_edited(previous, name) { defaults_in_use.add(name) }
  }

  staying
}

fn is_edited(previous: Previous, name: Str) -> Bool {
  previous.regions.get(name) is some(found) and found.is_edited
}

fn keep(name: Str, found: Found, staying: Set<Text>) -> Content {
  var pieces = List<Piece>()
  for piece in found.pieces {
    match piece {
      :lines(_) => pieces.push(piece)
      :slot(slot) => if staying.has(slot.name) { pieces.push(piece) }
    }
  }

  // The marker keeps the old default's fingerprint, so that a later default which happens to match
  // the handwriting doesn't take it over. If losing a slot made the two match, it gets none.
  looks_untouched = found.default == fingerprint(name, pieces)
  Content { pieces, default: if looks_untouched { none } else { found.default } }
}
