part of merge

// Whether the default that the description puts the region in isn't in use.
spec fn is_displaced(
  name: Text,
  description: Description,
  previous: Previous,
  sources: Sources,
  unplaced: Set<Text>,
) -> Bool {
  description.regions.get(name) is some(declared)
    and declared.parent is some(parent)
    and (unplaced.has(parent) or keeps_edits(parent, sources, previous))
}

spec fn are_stands(
  stands: Stands,
  description: Description,
  previous: Previous,
  sources: Sources,
) -> Bool {
  are_in_handwriting(stands, description, previous, sources)
    and every around, _ in description.regions {
      has_weighed(stands, around, kept_edits_of(around, sources, previous), description)
    }
}

spec fn are_in_handwriting(
  stands: Stands,
  description: Description,
  previous: Previous,
  sources: Sources,
) -> Bool {
  every name, stand in stands {
    description.current_names.get(stand.old_name) == name
      and has_slot(kept_edits_of(stand.around, sources, previous), stand.old_name)
  }
}

// Whether each described region among these pieces of `around` has a stand that's as good.
spec fn has_weighed(
  stands: Stands,
  around: Text,
  pieces: [Piece],
  description: Description,
) -> Bool {
  every piece in pieces {
    if piece is :slot(slot) and description.current_names.get(slot.name) is some(name) {
      has_as_good(stands, name, around, description)
    }
  }
}

spec fn has_as_good(stands: Stands, name: Text, around: Text, description: Description) -> Bool {
  stands.get(name) is some(stand)
    and (stand.around == around or not is_described_in(name, around, description))
}

// Whether this is right for the first `count` regions, and says nothing of the others.
spec fn Placement.covers(
  self,
  count: Int,
  description: Description,
  previous: Previous,
  sources: Sources,
  stands: Stands,
) -> Bool {
  (every name in @unplaced {
    description.regions.has(name) and rank(name, description.regions) < count
  })
    and (every old_name, name in @staying {
      description.regions.has(name)
        and rank(name, description.regions) < count
        and stands.get(name) is some(stand)
        and stand.old_name == old_name
    })
    and every name, _ in description.regions {
      is_moved = is_displaced(name, description, previous, sources, @unplaced)
      can_stay = stands.has(name)
      if rank(name, description.regions) < count {
        @unplaced.has(name) == (is_moved and not can_stay)
          and (stands.get(name) is some(stand) and @staying.has(stand.old_name))
            == (is_moved and can_stay)
      }
    }
}

spec fn new_parent(
  name: Text,
  description: Description,
  previous: Previous,
  sources: Sources,
  stands: Stands,
  placement: Placement,
) -> Text? {
  if is_displaced(name, description, previous, sources, placement.unplaced) {
    (try stands.get(name)).around
  } else {
    (try description.regions.get(name)).parent
  }
}

spec fn kept_pieces(pieces: [Piece], staying: Map<Text, Text>) -> [Piece] {
  last = pieces.last() else return []
  before = kept_pieces(pieces[..pieces.size - 1], staying)
  :slot(slot) = last else return before + [last]
  new_name = staying.get(slot.name) else return before
  before + [Piece.slot(Slot { name: new_name, indent: slot.indent })]
}

spec fn is_content_from_edits(
  name: Text,
  content: Content,
  declared: Declared,
  found: Found,
  is_accepted: Bool,
  staying: Map<Text, Text>,
) -> Bool {
  pieces = kept_pieces(found.pieces, staying)
  if content.is_handwritten {
    content.pieces == pieces and is_marked(name, content, declared, found, is_accepted)
  } else {
    is_accepted
      and outline_of(items_of(pieces)) == outline_of(items_of(declared.default))
      and is_default(name, content, declared)
  }
}

spec fn is_content(
  name: Text,
  content: Content,
  description: Description,
  previous: Previous,
  sources: Sources,
  stands: Stands,
  placement: Placement,
) -> Bool {
  content.parent == new_parent(name, description, previous, sources, stands, placement)
    and description.regions.get(name) is some(declared)
    and if keeps_edits(name, sources, previous) {
      found = previous.regions[sources[name].old_name]
      is_content_from_edits(
        name,
        content,
        declared,
        found,
        sources[name].is_accepted,
        placement.staying,
      )
    } else {
      is_default(name, content, declared)
    }
}

proof fn keeps_lines(pieces: [Piece], staying: Map<Text, Text>) {
  decreases pieces.size
  claim text_of(items_of(kept_pieces(pieces, staying))) == text_of(items_of(pieces))
  claim lf_text_of(items_of(kept_pieces(pieces, staying))) == lf_text_of(items_of(pieces))

  if pieces.last() is some(last) {
    first = pieces[..pieces.size - 1]
    keeps_lines(first, staying)
    prove pieces == first + [last]
    lf_text_grows(first, last)
    if kept_pieces(pieces, staying).last() is some(kept) {
      lf_text_grows(kept_pieces(first, staying), kept)
    }
  }
}

proof fn lf_text_grows(pieces: [Piece], last: Piece) {
  claim lf_text_of(items_of(pieces + [last]))
    == lf_text_of(items_of(pieces))
      + if last is :slot(_) { [] } else { lf_text_of(items_of([last])) }
}

proof fn keeps_slots(pieces: [Piece], staying: Map<Text, Text>, stands: Stands) {
  require has_no_slot_twice(pieces),
    every old_name, name in staying {
      stands.get(name) is some(stand) and stand.old_name == old_name
    }

  spec kept = kept_pieces(pieces, staying)

  decreases pieces.size

  claim every piece in kept {
    match piece {
      :lines(_) => pieces.has(piece)
      :slot(slot) => stands.get(slot.name) is some(stand)
        and staying.get(stand.old_name) == slot.name
        and pieces.has(:slot(Slot { name: stand.old_name, indent: slot.indent }))
    }
  }

  claim has_no_slot_twice(kept)

  if pieces.size > 0 { keeps_slots(pieces[..pieces.size - 1], staying, stands) }
}

// Everything that `merge` works out.
spec data Work {
  description: Description,
  previous: Previous,
  sources: Sources,
  stands: Stands,
  placement: Placement,
  contents: Map<Text, Content>,
}

spec fn Work.is_done(self) -> Bool {
  @previous.is_well_formed(@description.style)
    and are_sources(@sources, @description, @previous)
    and are_stands(@stands, @description, @previous, @sources)
    and @placement.covers(@description.regions.size, @description, @previous, @sources, @stands)
    and (every name, content in @contents {
      @description.regions.has(name)
        and not @placement.unplaced.has(name)
        and is_content(name, content, @description, @previous, @sources, @stands, @placement)
    })
    and every name, _ in @description.regions {
      @placement.unplaced.has(name) or @contents.has(name)
    }
}

spec fn Work.merged(self) -> Merged {
  Merged { sources: @sources, contents: @contents, unplaced: @placement.unplaced }
}

proof fn is_placed_once(work: Work, name: Text) {
  spec description = work.description
  spec is_moved =
    is_displaced(name, description, work.previous, work.sources, work.placement.unplaced)
  spec around = work.stands.get(name)?.around

  require work.is_done(), description.regions.has(name)

  claim work.contents.has(name) == (not is_moved or around is not none)
  claim work.contents.has(name) != work.placement.unplaced.has(name)
  claim (work.stands.get(name) is some(stand) and work.placement.staying.has(stand.old_name))
    == (is_moved and around is not none)
  claim if work.contents.get(name) is some(content) {
    content.parent == (if is_moved { around } else { description.regions[name].parent })
  }
}

proof fn default_fits(work: Work, pieces: [Piece], owner: Text?) {
  require work.is_done(),
    is_generated(pieces, owner, work.description.regions, work.description.style)
  require if owner is some(name) {
    not work.placement.unplaced.has(name) and not keeps_edits(name, work.sources, work.previous)
  }

  claim holds_children(pieces, owner, work.contents, work.description.style)
}

proof fn handwriting_fits(work: Work, name: Text) {
  require work.is_done(), keeps_edits(name, work.sources, work.previous)

  spec pieces = work.previous.regions[work.sources[name].old_name].pieces
  spec kept = kept_pieces(pieces, work.placement.staying)
  claim holds_children(kept, name, work.contents, work.description.style)

  keeps_slots(pieces, work.placement.staying, work.stands)
  prove every piece in kept {
    if piece is :slot(slot) {
      work.contents.get(slot.name) is some(inner) and inner.parent == name
    }
  } by {
    if piece is :slot(slot) {
      is_placed_once(work, slot.name)
      stands_in(work, slot.name, name)
    }
  }
}

// An accepted region that's written as its default holds the regions that would have stayed in it.
proof fn accepted_default_fits(work: Work, name: Text) {
  spec description = work.description

  require work.is_done(), keeps_edits(name, work.sources, work.previous)
  require work.contents.get(name) is some(content) and not content.is_handwritten

  claim holds_children(description.regions[name].default, name, work.contents, description.style)

  default = description.regions[name].default
  kept = kept_pieces(kept_edits_of(name, work.sources, work.previous), work.placement.staying)
  handwriting_fits(work, name)
  outlines_agree(name, items_of(kept), items_of(default))
  prove every piece in default {
    if piece is :slot(slot) { has_slot(kept, slot.name) }
  } by {
    if piece is :slot(slot) {
      same_slots(default, slot.name, "")
      same_slots(kept, slot.name, "")
    }
  }
}

proof fn has_its_lines(work: Work, name: Text) {
  require work.is_done(), keeps_edits(name, work.sources, work.previous), work.contents.has(name)

  spec declared = work.description.regions[name]
  spec found = work.previous.regions[work.sources[name].old_name]
  claim is_made_of(name, work.contents[name], declared, found, work.sources[name].is_accepted)

  keeps_lines(found.pieces, work.placement.staying)
  if not work.contents[name].is_handwritten {
    kept = kept_pieces(found.pieces, work.placement.staying)
    outlines_agree(name, items_of(kept), items_of(declared.default))
  }
}

proof fn was_in_file(work: Work, name: Text) {
  require work.is_done(), work.stands.has(name)
  claim work.previous.regions.has(work.stands[name].old_name) and work.sources.has(name)
}

// Markers are in just one region.
proof fn stands_in(work: Work, name: Text, around: Text) {
  require work.is_done(), work.stands.has(name)
  require has_slot(kept_edits_of(around, work.sources, work.previous), work.stands[name].old_name)
  claim work.stands[name].around == around

  stand = work.stands[name]
  prove has_slot(kept_edits_of(stand.around, work.sources, work.previous), stand.old_name)

  // Both are the region's parent in the file.
  prove work.previous.regions[stand.old_name].parent == work.sources[around].old_name
  prove work.previous.regions[stand.old_name].parent == work.sources[stand.around].old_name
}

proof fn contents_fit(work: Work) {
  spec description = work.description

  require work.is_done()

  claim work.merged().follows_from(description, work.previous)
  claim is_tree(description.top, work.contents, description.style)

  prove every name, content in work.contents {
    if keeps_edits(name, work.sources, work.previous) {
      source = work.sources[name]
      found = work.previous.regions[source.old_name]
      is_made_of(name, content, description.regions[name], found, source.is_accepted)
    }
  } by {
    has_its_lines(work, name)
  }

  prove every name, content in work.contents {
    holds_children(content.pieces, name, work.contents, description.style)
  } by {
    if content.is_handwritten {
      handwriting_fits(work, name)
    } else if keeps_edits(name, work.sources, work.previous) {
      accepted_default_fits(work, name)
    } else {
      default_fits(work, content.pieces, name)
    }
  }
}

proof fn keeps_slot(pieces: [Piece], staying: Map<Text, Text>, old_name: Text) {
  require has_slot(pieces, old_name), staying.has(old_name)
  decreases pieces.size
  claim has_slot(kept_pieces(pieces, staying), staying[old_name])

  first = pieces[..pieces.size - 1]
  if has_slot(first, old_name) { keeps_slot(first, staying, old_name) }
}

proof fn is_displaced_alike(work: Work, name: Text) {
  require work.is_done(), work.description.regions.has(name)
  claim work.merged().displaces(name, work.description)
    == is_displaced(name, work.description, work.previous, work.sources, work.placement.unplaced)
}

proof fn keeps_only_displaced(work: Work, name: Text, inner: Text) {
  require work.is_done(), work.description.regions.has(inner)
  require work.contents.get(name) is some(content) and content.is_handwritten
  require has_slot(work.contents[name].pieces, inner)

  claim work.merged().displaces(inner, work.description)

  keeps_slots(kept_edits_of(name, work.sources, work.previous), work.placement.staying, work.stands)
}

proof fn keeps_inner_region(work: Work, name: Text, old_inner: Text, inner: Text) {
  spec pieces = kept_edits_of(name, work.sources, work.previous)

  require work.is_done(), work.contents.get(name) is some(content) and content.is_handwritten
  require has_slot(pieces, old_inner)
  require work.description.current_names.get(old_inner) == inner,
    is_described_in(inner, name, work.description)

  claim has_slot(work.contents[name].pieces, inner)

  prove has_as_good(work.stands, inner, name, work.description)
  is_placed_once(work, inner)
  keeps_slot(pieces, work.placement.staying, work.stands[inner].old_name)
}

proof fn keeps_inner_regions(work: Work) {
  require work.is_done()
  claim work.merged().keeps_inner_regions(work.description, work.previous)

  prove every name, content in work.contents {
    every inner, _ in work.description.regions {
      if content.is_handwritten and has_slot(content.pieces, inner) {
        work.merged().displaces(inner, work.description)
      }
    }
  } by {
    keeps_only_displaced(work, name, inner)
  }

  prove every name, content in work.contents {
    every old_inner, inner in work.description.current_names {
      if content.is_handwritten
          and has_slot(kept_edits_of(name, work.sources, work.previous), old_inner)
          and is_described_in(inner, name, work.description) {
        has_slot(content.pieces, inner)
      }
    }
  } by {
    keeps_inner_region(work, name, old_inner, inner)
  }

  unfold work.merged().keeps_inner_regions(work.description, work.previous)
}

proof fn keeps_all(pieces: [Piece], staying: Map<Text, Text>) {
  require every piece in pieces {
    if piece is :slot(slot) { staying.get(slot.name) == slot.name }
  }

  decreases pieces.size
  claim kept_pieces(pieces, staying) == pieces

  if pieces.size > 0 { keeps_all(pieces[..pieces.size - 1], staying) }
}

proof fn is_unchanged(work: Work, name: Text) {
  require work.is_done(),
    keeps_edits(name, work.sources, work.previous),
    renames_nothing(work.description, work.previous)

  spec pieces = work.previous.regions[name].pieces

  require work.merged().all_stay(pieces, work.description)

  claim kept_pieces(pieces, work.placement.staying) == pieces

  prove every piece in pieces {
    if piece is :slot(slot) { work.placement.staying.get(slot.name) == slot.name }
  } by {
    if piece is :slot(slot) {
      is_placed_once(work, slot.name)
      is_displaced_alike(work, slot.name)
      prove work.sources.get(name)?.old_name == name and work.previous.regions.has(slot.name)
      prove has_as_good(work.stands, slot.name, name, work.description)
      was_in_file(work, slot.name)
    }
  }

  keeps_all(pieces, work.placement.staying)
}

proof fn adds_nothing(work: Work) {
  require work.is_done()
  claim work.merged().adds_nothing(work.description, work.previous)

  prove every name, _ in work.contents {
    work.sources.has(name) or not work.merged().displaces(name, work.description)
  } by {
    is_displaced_alike(work, name)
    if work.stands.has(name) { was_in_file(work, name) }
  }

  prove every name, content in work.contents {
    if keeps_edits(name, work.sources, work.previous)
        and renames_nothing(work.description, work.previous)
        and work.previous.regions.get(name) is some(found)
        and work.merged().all_stay(found.pieces, work.description) {
      if content.is_handwritten {
        content.pieces == found.pieces
      } else {
        content.default == fingerprint_of(name, items_of(found.pieces))
      }
    }
  } by {
    is_unchanged(work, name)
    if not content.is_handwritten {
      outlines_agree(name, items_of(work.previous.regions[name].pieces), items_of(content.pieces))
    }
  }

  unfold work.merged().adds_nothing(work.description, work.previous)
}
