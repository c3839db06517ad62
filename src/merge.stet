// Decides what goes in each region, and which regions stand inside handwritten text.

part proofs/merge

import ./choices { Choices }
import ./description { Declared, Description, is_generated, rank }
import ./piece {
  Piece, Slot, are_alike, fingerprint, fingerprint_of, has_no_slot_twice, has_slot, items_of,
  lf_text_of, outline_of, outlines_agree, same_slots, text_of,
}
import ./reader { Found, Previous }
import ./writer { Content, holds_children, is_tree }

// Where a described region is in the previous file. It keeps its edits if it has any and isn't
// reset. Only a region that keeps its edits, and isn't pinned, can be accepted.
pub data Source { old_name: Text, keeps_edits: Bool, is_accepted: Bool }

// Each described region that the previous file has.
pub type Sources = Map<Text, Source>

// What's to be written. Each described region has a content, or else is unplaced, because neither a
// default that's in use nor any handwritten text has a slot for it.
pub data Merged { sources: Sources, contents: Map<Text, Content>, unplaced: Set<Text> }

pub fn merge(description: Description, previous: Previous, choices: Choices) -> Merged {
  proved require previous.is_well_formed(description.style)
  claim never panics
  claim follows_choices(result.sources, description, previous, choices)
  claim result.follows_from(description, previous)
  claim result.keeps_inner_regions(description, previous)
  claim result.adds_nothing(description, previous)
  claim result.contents.size <= description.regions.size
  claim is_tree(description.top, result.contents, description.style)

  sources = choose_sources(description, previous, choices)
  stands = choose_stands(description, previous, sources)
  placement = place(description, previous, sources, stands)
  var contents = Map<Text, Content>()
  for name, declared in description.regions {
    invariant contents.size + _rest.size() <= description.regions.size
    invariant every done, content in contents {
      description.regions.has(done)
        and not placement.unplaced.has(done)
        and is_content(done, content, description, previous, sources, stands, placement)
    }

    invariant every done, _ in description.regions {
      _rest.has(done) or placement.unplaced.has(done) or contents.has(done)
    }

    if placement.unplaced.has(name) { continue }
    parent: ProofOnly<Text?> =
      proof_only(new_parent(name, description, previous, sources, stands, placement))
    contents[name] = if kept_edits(name, sources, previous) is some(found) {
      keep(name, declared, found, sources[name].is_accepted, placement.staying, parent)
    } else {
      untouched(name, declared, parent)
    }
  }

  proof {
    work = Work { description, previous, sources, stands, placement, contents }
    contents_fit(work)
    keeps_inner_regions(work)
    adds_nothing(work)
  }

  Merged { sources, contents, unplaced: take placement.unplaced }
}

// If renames bring several regions together, the first that keeps its edits is chosen, or else the
// first.
fn choose_sources(description: Description, previous: Previous, choices: Choices) -> Sources {
  claim are_sources(result, description, previous)
  claim follows_choices(result, description, previous, choices)

  var chosen = Sources()
  for old_name, found in previous.regions {
    name = description.current_names.get(old_name) else continue
    keeps_edits = found.is_edited and not choices.reset.has(name)
    if chosen.get(name) is some(first) and (first.keeps_edits or not keeps_edits) { continue }
    is_accepted = keeps_edits and found.default is not none and choices.accept.has(name)
    chosen[name] = Source { old_name, keeps_edits, is_accepted }
  }

  chosen
}

// Returns what a described region holds in the previous file, if it keeps its edits.
fn kept_edits(name: Str, sources: Sources, previous: Previous) -> read Found? {
  source = try sources.get(name)
  if source.keeps_edits { previous.regions[source.old_name] } else { none }
}

// A region's markers in handwritten text. They're in the region that's now called `around`.
data Stand { old_name: Text, around: Text }

// For each described region that has markers in handwritten text, the ones that it would keep.
type Stands = Map<Text, Stand>

// If renames bring several regions together, the markers needn't be those of the one whose text is
// kept.
fn choose_stands(description: Description, previous: Previous, sources: Sources) -> Stands {
  proved require are_sources(sources, description, previous)
  claim are_stands(result, description, previous, sources)

  var chosen = Stands()
  for around, _ in description.regions {
    invariant are_in_handwriting(chosen, description, previous, sources)
    invariant every done, _ in description.regions {
      _rest.has(done)
        or has_weighed(chosen, done, kept_edits_of(done, sources, previous), description)
    }

    found = kept_edits(around, sources, previous) else continue
    spec before = chosen
    for at, piece in found.pieces {
      invariant are_in_handwriting(chosen, description, previous, sources)
      invariant has_weighed(chosen, around, found.pieces[..at], description)
      invariant every name, stand in before { has_as_good(chosen, name, stand.around, description) }

      :slot(slot) = piece else continue
      name = description.current_names.get(slot.name) else continue
      stand = Stand { old_name: slot.name, around }
      if chosen.get(name) is some(best)
          and best.merit(name, description, sources) >= stand.merit(name, description, sources) {
        continue
      }

      chosen[name] = stand
    }
  }

  chosen
}

// Markers in the described parent come first, and then those around the text that's kept.
fn Stand.merit(self, name: Str, description: Description, sources: Sources) -> (Bool, Bool) {
  (description.regions[name].parent == @around, sources.get(name)?.old_name == @old_name)
}

// `staying` leads from old names to new ones.
data Placement { staying: Map<Text, Text> = Map(), unplaced: Set<Text> = Set() }

// A region goes where the description puts it, if that's at the top or in a default which is in
// use. Otherwise it stays in the edited region where it stands now, or else it's unplaced.
fn place(
  description: Description,
  previous: Previous,
  sources: Sources,
  stands: Stands,
) -> Placement {
  proved require are_sources(sources, description, previous)
    and are_in_handwriting(stands, description, previous, sources)
  claim result.covers(description.regions.size, description, previous, sources, stands)

  var placement = Placement {}
  for at in 0..description.regions.size {
    invariant placement.covers(at, description, previous, sources, stands)

    name = description.regions.key_at(at)
    prove rank(name, description.regions) == at
    prove every other, _ in description.regions {
      other == name or rank(other, description.regions) != at
    }

    parent = description.regions.value_at(at).parent else continue
    prove rank(parent, description.regions) < at
    if not placement.unplaced.has(parent) and kept_edits(parent, sources, previous) is none {
      continue
    }

    if stands.get(name) is some(stand) {
      placement.staying[stand.old_name] = name
    } else {
      placement.unplaced.add(name)
    }
  }

  placement
}

fn untouched(name: Str, declared: Declared, parent: ProofOnly<Text?>) -> Content {
  default = fingerprint(name, declared.default)
  Content { pieces: declared.default, default, is_handwritten: false, parent }
}

fn keep(
  name: Str,
  declared: Declared,
  found: Found,
  is_accepted: Bool,
  staying: Map<Text, Text>,
  parent: ProofOnly<Text?>,
) -> Content {
  claim is_content_from_edits(name, result, declared, found, is_accepted, staying)
    and result.parent == parent

  var pieces = List<Piece>()
  for at, piece in found.pieces {
    invariant pieces == kept_pieces(found.pieces[..at], staying)

    match piece {
      :lines(_) => pieces.push(piece)
      :slot(slot) => if staying.get(slot.name) is some(new_name) {
        pieces.push(:slot(Slot { name: new_name, indent: slot.indent }))
      }
    }
  }

  // Until it's accepted, the marker keeps the old default's fingerprint, so that a later default
  // which happens to match the handwriting doesn't take it over.
  default: u64? = if is_accepted { fingerprint(name, declared.default) } else { found.default }
  looks_untouched = default == fingerprint(name, pieces)

  proof if outline_of(items_of(pieces)) == outline_of(items_of(declared.default)) {
    outlines_agree(name, items_of(pieces), items_of(declared.default))
  }

  // This replaces the handwriting and returns no orphan, so a fingerprint isn't evidence enough.
  if is_accepted and looks_untouched and are_alike(pieces, declared.default) {
    return untouched(name, declared, parent)
  }

  // If a change of slots made the two fingerprints match, the marker gets none.
  Content {
    pieces,
    default: if looks_untouched { none } else { default },
    is_handwritten: true,
    parent,
  }
}

// ## What a merge promises

pub spec fn Merged.follows_from(self, description: Description, previous: Previous) -> Bool {
  are_sources(@sources, description, previous)
    and (every name, _ in description.regions { @contents.has(name) != @unplaced.has(name) })
    and every name, content in @contents {
      description.regions.get(name) is some(declared)
        and (content.is_handwritten or is_default(name, content, declared))
        and if keeps_edits(name, @sources, previous) {
          found = previous.regions[@sources[name].old_name]
          is_made_of(name, content, declared, found, @sources[name].is_accepted)
        } else {
          not content.is_handwritten
        }
    }
}

pub spec fn is_default(name: Text, content: Content, declared: Declared) -> Bool {
  not content.is_handwritten
    and content.pieces == declared.default
    and content.default == fingerprint_of(name, items_of(declared.default))
}

// Whether the content has the edited region's lines. Only an accepted one can lose their endings.
pub spec fn is_made_of(
  name: Text,
  content: Content,
  declared: Declared,
  found: Found,
  is_accepted: Bool,
) -> Bool {
  if content.is_handwritten {
    text_of(items_of(content.pieces)) == text_of(items_of(found.pieces))
      and is_marked(name, content, declared, found, is_accepted)
  } else {
    is_accepted and lf_text_of(items_of(declared.default)) == lf_text_of(items_of(found.pieces))
  }
}

// Whether handwriting has the right fingerprint, and won't be taken for an untouched default the
// next time.
pub spec fn is_marked(
  name: Text,
  content: Content,
  declared: Declared,
  found: Found,
  is_accepted: Bool,
) -> Bool {
  items = items_of(content.pieces)
  today = items_of(declared.default)
  given: u64? = if is_accepted { fingerprint_of(name, today) } else { found.default }
  (if given == fingerprint_of(name, items) {
    content.default is none
  } else {
    content.default == given
  }) and not (is_accepted and outline_of(items) == outline_of(today))
}

// An edited region has slots only for regions that the description has no other place for. It has
// one for each that's described in it, and that it had markers for.
pub spec fn Merged.keeps_inner_regions(self, description: Description, previous: Previous) -> Bool {
  opaque
  every name, content in @contents {
    if content.is_handwritten {
      (every inner, _ in description.regions {
        if has_slot(content.pieces, inner) { @displaces(inner, description) }
      })
        and every old_inner, inner in description.current_names {
          if has_slot(kept_edits_of(name, @sources, previous), old_inner)
              and is_described_in(inner, name, description) {
            has_slot(content.pieces, inner)
          }
        }
    }
  }
}

// A displaced region isn't made anew. If nothing is renamed, an edited one whose inner regions all
// stay has the same pieces, unless it's accepted and they're today's default.
pub spec fn Merged.adds_nothing(self, description: Description, previous: Previous) -> Bool {
  opaque
  every name, content in @contents {
    (@sources.has(name) or not @displaces(name, description))
      and if keeps_edits(name, @sources, previous)
          and renames_nothing(description, previous)
          and previous.regions.get(name) is some(found)
          and @all_stay(found.pieces, description) {
            if content.is_handwritten {
              content.pieces == found.pieces
            } else {
              content.default == fingerprint_of(name, items_of(found.pieces))
            }
          }
  }
}

pub spec fn Merged.all_stay(self, pieces: [Piece], description: Description) -> Bool {
  every piece in pieces {
    if piece is :slot(slot) { @displaces(slot.name, description) }
  }
}

pub spec fn renames_nothing(description: Description, previous: Previous) -> Bool {
  every name, _ in previous.regions { description.current_names.get(name) == name }
}

// Whether the description puts the region in one that's unplaced, or whose edits are kept.
pub spec fn Merged.displaces(self, name: Text, description: Description) -> Bool {
  description.regions.get(name) is some(declared)
    and declared.parent is some(parent)
    and (not @contents.has(parent) or (@sources.get(parent) is some(source) and source.keeps_edits))
}

// A source has its region's name or a former one.
pub spec fn are_sources(sources: Sources, description: Description, previous: Previous) -> Bool {
  (every name, source in sources {
    previous.regions.has(source.old_name) and description.current_names.get(source.old_name) == name
  })
    and every old_name, _ in previous.regions {
      if description.current_names.get(old_name) is some(name) { sources.has(name) }
    }
}

// Unless the region is reset, an untouched source is never chosen over one that was edited.
pub spec fn follows_choices(
  sources: Sources,
  description: Description,
  previous: Previous,
  choices: Choices,
) -> Bool {
  (every name, source in sources { is_chosen(name, source, previous, choices) })
    and every old_name, found in previous.regions {
      if description.current_names.get(old_name) is some(name) and found.is_edited {
        choices.reset.has(name) or keeps_edits(name, sources, previous)
      }
    }
}

pub spec fn is_chosen(name: Text, source: Source, previous: Previous, choices: Choices) -> Bool {
  previous.regions.get(source.old_name) is some(found)
    and source.keeps_edits == (found.is_edited and not choices.reset.has(name))
    and source.is_accepted
      == (source.keeps_edits and found.default is not none and choices.accept.has(name))
}

pub spec fn keeps_edits(name: Text, sources: Sources, previous: Previous) -> Bool {
  sources.get(name) is some(source) and source.keeps_edits and previous.regions.has(source.old_name)
}

// What a described region holds in the previous file, if it keeps its edits.
pub spec fn kept_edits_of(name: Text, sources: Sources, previous: Previous) -> [Piece] {
  if keeps_edits(name, sources, previous) {
    previous.regions[sources[name].old_name].pieces
  } else {
    []
  }
}

pub spec fn is_described_in(name: Text, parent: Text, description: Description) -> Bool {
  description.regions.get(name) is some(declared) and declared.parent == parent
}
