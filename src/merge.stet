// Decides what goes in each region, and which regions stand inside handwritten text.

import ./description { Description }
import ./piece { Piece, Slot, fingerprint, same_lines }
import ./reader { Found, Previous }
import ./writer { Content }

// For each described region that the previous file has, the name that it has there.
pub type Sources = Map<Text, Text>

// If renames bring several regions together, the first edited one is chosen, or else the first.
pub fn sources(description: Description, previous: Previous) -> Sources {
  claim every name, old_name in result {
    previous.regions.has(old_name) and description.current_names.get(old_name) == name
  }

  // A region is never passed over for one that's untouched.
  claim every old_name, found in previous.regions {
    if description.current_names.get(old_name) is some(name) {
      result.has(name) and (not found.is_edited or previous.regions[result[name]].is_edited)
    }
  }

  var chosen = Sources()
  for old_name, found in previous.regions {
    name = description.current_names.get(old_name) else continue
    if not chosen.has(name) or (found.is_edited and edited(name, chosen, previous) is none) {
      chosen[name] = old_name
    }
  }

  chosen
}

// Returns the content of every described region.
pub fn contents(
  description: Description,
  previous: Previous,
  sources: Sources,
) -> Map<Text, Content> {
  require every _, old_name in sources { previous.regions.has(old_name) }
  claim every name, declared in description.regions {
    result.get(name) is some(content)
      and if sources.get(name) is some(old_name) and previous.regions[old_name].is_edited {
        content.is_handwritten and same_lines(content.pieces, previous.regions[old_name].pieces)
      } else {
        not content.is_handwritten and content.pieces == declared.default
      }
  }

  staying = staying_in_handwriting(description, previous, sources)
  var chosen = Map<Text, Content>()
  for name, declared in description.regions {
    chosen[name] = if edited(name, sources, previous) is some(found) {
      keep(name, found, staying)
    } else {
      default = fingerprint(name, declared.default)
      Content { pieces: declared.default, default, is_handwritten: false }
    }
  }

  chosen
}

// Returns what a described region holds in the previous file, if that was edited.
fn edited(name: Str, sources: Sources, previous: Previous) -> read Found? {
  found = previous.regions[try sources.get(name)]
  if found.is_edited { found } else { none }
}

// A region goes where the description puts it, if that's at the top or in a default which is in
// use. Otherwise it stays in the edited region where it stands now, if any. This returns those that
// stay, as a map from their old names to their new ones.
fn staying_in_handwriting(
  description: Description,
  previous: Previous,
  sources: Sources,
) -> Map<Text, Text> {
  var staying = Map<Text, Text>(), defaults_in_use = Set<Text>()
  for name, declared in description.regions {
    if declared.parent is some(parent) and not defaults_in_use.has(parent) {
      old_name = sources.get(name) else continue
      around = previous.regions[old_name].parent else continue
      if not (description.current_names.has(around) and previous.regions[around].is_edited) {
        continue
      }

      staying[old_name] = name
    }

    if edited(name, sources, previous) is none { defaults_in_use.add(name) }
  }

  staying
}

fn keep(name: Str, found: Found, staying: Map<Text, Text>) -> Content {
  claim result.is_handwritten and same_lines(result.pieces, found.pieces)

  // It won't be taken for an untouched default the next time.
  claim result.default != fingerprint(name, result.pieces)

  var pieces = List<Piece>()
  for piece in found.pieces {
    match piece {
      :lines(_) => pieces.push(piece)
      :slot(slot) => if staying.get(slot.name) is some(new_name) {
        pieces.push(:slot(Slot { name: new_name, indent: slot.indent }))
      }
    }
  }

  // The marker keeps the old default's fingerprint, so that a later default which happens to match
  // the handwriting doesn't take it over. If a change of slots made the two match, it gets none.
  looks_untouched = found.default == fingerprint(name, pieces)
  Content {
    pieces,
    default: if looks_untouched { none } else { found.default },
    is_handwritten: true,
  }
}
