part of merge

// Whether the default that the description puts the region in isn't in use.
spec fn is_displaced(
  name: Text,
  description: Description,
  previous: Previous,
  sources: Sources,
  left_out: Set<Text>,
) -> Bool {
  description.regions.get(name) is some(declared)
    and declared.parent is some(parent)
    and (left_out.has(parent) or has_edits(parent, sources, previous))
}

// The new name of the edited region where this one stands now, if there is one.
spec fn edited_around(
  name: Text,
  description: Description,
  previous: Previous,
  sources: Sources,
) -> Text? {
  around = try (try previous.regions.get(try sources.get(name))).parent
  if (try previous.regions.get(around)).is_edited {
    description.current_names.get(around)
  } else {
    none
  }
}

// Whether this is right for the first `count` regions, and says nothing of the others.
spec fn Placement.covers(
  self,
  count: Int,
  description: Description,
  previous: Previous,
  sources: Sources,
) -> Bool {
  (every name in @left_out {
    description.regions.has(name) and rank(name, description.regions) < count
  })
    and (every old_name, name in @staying {
      description.regions.has(name)
        and rank(name, description.regions) < count
        and sources.get(name) == old_name
    })
    and every name, _ in description.regions {
      is_moved = is_displaced(name, description, previous, sources, @left_out)
      can_stay = edited_around(name, description, previous, sources) is not none
      if rank(name, description.regions) < count {
        @left_out.has(name) == (is_moved and not can_stay)
          and (sources.get(name) is some(old_name) and @staying.has(old_name))
            == (is_moved and can_stay)
      }
    }
}

spec fn new_parent(
  name: Text,
  description: Description,
  previous: Previous,
  sources: Sources,
  placement: Placement,
) -> Text? {
  if is_displaced(name, description, previous, sources, placement.left_out) {
    edited_around(name, description, previous, sources)
  } else {
    (try description.regions.get(name)).parent
  }
}

spec fn kept_pieces(pieces: [Piece], staying: Map<Text, Text>) -> [Piece] {
  last = pieces.last() else return []
  before = kept_pieces(pieces[..pieces.size - 1], staying)
  :slot(slot) = last else return before + [last]
  new_name = staying.get(slot.name) else return before
  before + [Piece.slot(Slot { name: new_name, indent: slot.indent })]
}

spec fn is_kept(name: Text, content: Content, found: Found, staying: Map<Text, Text>) -> Bool {
  looks_untouched = found.default == fingerprint_of(name, items_of(content.pieces))
  content.is_handwritten
    and content.pieces == kept_pieces(found.pieces, staying)
    and if looks_untouched { content.default is none } else { content.default == found.default }
}

spec fn is_content(
  name: Text,
  content: Content,
  description: Description,
  previous: Previous,
  sources: Sources,
  placement: Placement,
) -> Bool {
  content.parent == new_parent(name, description, previous, sources, placement)
    and if has_edits(name, sources, previous) {
      is_kept(name, content, previous.regions[sources[name]], placement.staying)
    } else {
      not content.is_handwritten
        and description.regions.get(name) is some(declared)
        and content.pieces == declared.default
        and content.default == fingerprint_of(name, items_of(declared.default))
    }
}

proof fn keeps_lines(pieces: [Piece], staying: Map<Text, Text>) {
  decreases pieces.size
  claim text_of(items_of(kept_pieces(pieces, staying))) == text_of(items_of(pieces))

  if pieces.last() is some(last) {
    first = pieces[..pieces.size - 1]
    keeps_lines(first, staying)
    prove pieces == first + [last]
  }
}

proof fn keeps_slots(pieces: [Piece], staying: Map<Text, Text>, sources: Sources) {
  require has_no_slot_twice(pieces),
    every old_name, name in staying { sources.get(name) == old_name }

  spec kept = kept_pieces(pieces, staying)

  decreases pieces.size

  claim every piece in kept {
    match piece {
      :lines(_) => pieces.has(piece)
      :slot(slot) => sources.get(slot.name) is some(old_name)
        and staying.get(old_name) == slot.name
        and pieces.has(:slot(Slot { name: old_name, indent: slot.indent }))
    }
  }

  claim has_no_slot_twice(kept)

  if pieces.size > 0 { keeps_slots(pieces[..pieces.size - 1], staying, sources) }
}

// Everything that `merge` works out.
spec data Work {
  description: Description,
  previous: Previous,
  sources: Sources,
  placement: Placement,
  contents: Map<Text, Content>,
}

spec fn Work.is_done(self) -> Bool {
  @previous.is_well_formed(@description.style)
    and are_sources(@sources, @description, @previous)
    and @placement.covers(@description.regions.size, @description, @previous, @sources)
    and (every name, content in @contents {
      @description.regions.has(name)
        and not @placement.left_out.has(name)
        and is_content(name, content, @description, @previous, @sources, @placement)
    })
    and every name, _ in @description.regions {
      @placement.left_out.has(name) or @contents.has(name)
    }
}

spec fn Work.merged(self) -> Merged {
  Merged { sources: @sources, contents: @contents, left_out: @placement.left_out }
}

proof fn is_placed_once(work: Work, name: Text) {
  spec description = work.description
  spec is_moved =
    is_displaced(name, description, work.previous, work.sources, work.placement.left_out)
  spec around = edited_around(name, description, work.previous, work.sources)

  require work.is_done(), description.regions.has(name)

  claim work.contents.has(name) == (not is_moved or around is not none)
  claim work.contents.has(name) != work.placement.left_out.has(name)
  claim (work.sources.get(name) is some(old_name) and work.placement.staying.has(old_name))
    == (is_moved and around is not none)
  claim if work.contents.get(name) is some(content) {
    content.parent == (if is_moved { around } else { description.regions[name].parent })
  }
}

proof fn default_fits(work: Work, pieces: [Piece], owner: Text?) {
  require work.is_done(),
    is_generated(pieces, owner, work.description.regions, work.description.style)
  require if owner is some(name) {
    not work.placement.left_out.has(name) and not has_edits(name, work.sources, work.previous)
  }

  claim holds_children(pieces, owner, work.contents, work.description.style)
}

proof fn handwriting_fits(work: Work, name: Text) {
  require work.is_done(), has_edits(name, work.sources, work.previous)

  spec pieces = work.previous.regions[work.sources[name]].pieces
  spec kept = kept_pieces(pieces, work.placement.staying)
  claim holds_children(kept, name, work.contents, work.description.style)

  keeps_slots(pieces, work.placement.staying, work.sources)
  prove every piece in kept {
    if piece is :slot(slot) {
      work.contents.get(slot.name) is some(inner) and inner.parent == name
    }
  } by {
    if piece is :slot(slot) { is_placed_once(work, slot.name) }
  }
}

proof fn contents_fit(work: Work) {
  spec description = work.description

  require work.is_done()

  claim work.merged().follows_from(description, work.previous)
  claim is_tree(description.top, work.contents, description.style)

  prove every name, content in work.contents {
    if content.is_handwritten {
      pieces = work.previous.regions[work.sources[name]].pieces
      text_of(items_of(content.pieces)) == text_of(items_of(pieces))
    }
  } by {
    keeps_lines(work.previous.regions[work.sources[name]].pieces, work.placement.staying)
  }

  prove every name, content in work.contents {
    holds_children(content.pieces, name, work.contents, description.style)
  } by {
    if content.is_handwritten {
      handwriting_fits(work, name)
    } else {
      default_fits(work, content.pieces, name)
    }
  }
}

proof fn keeps_slot(pieces: [Piece], staying: Map<Text, Text>, old_name: Text) {
  require has_slot(pieces, old_name), staying.has(old_name)
  decreases pieces.size
  claim has_slot(kept_pieces(pieces, staying), staying[old_name])

  first = pieces[..pieces.size - 1]
  if has_slot(first, old_name) { keeps_slot(first, staying, old_name) }
}

proof fn is_displaced_alike(work: Work, name: Text) {
  require work.is_done(), work.description.regions.has(name)
  claim work.merged().displaces(name, work.description)
    == is_displaced(name, work.description, work.previous, work.sources, work.placement.left_out)
}

proof fn keeps_inner_region(work: Work, name: Text, inner: Text) {
  require work.is_done(),
    has_edits(name, work.sources, work.previous),
    work.description.regions.has(inner)

  spec pieces = work.previous.regions[work.sources[name]].pieces
  claim has_slot(kept_pieces(pieces, work.placement.staying), inner)
    == (work.merged().displaces(inner, work.description)
      and work.sources.get(inner) is some(old_inner)
      and has_slot(pieces, old_inner))

  is_displaced_alike(work, inner)
  keeps_slots(pieces, work.placement.staying, work.sources)
  if work.sources.get(inner) is some(source)
      and has_slot(pieces, source)
      and work.merged().displaces(inner, work.description) {
    keeps_slot(pieces, work.placement.staying, source)
  }
}

proof fn keeps_inner_regions(work: Work) {
  require work.is_done()
  claim work.merged().keeps_inner_regions(work.description, work.previous)

  prove every name, content in work.contents {
    if content.is_handwritten {
      every inner, _ in work.description.regions {
        has_slot(content.pieces, inner)
          == (work.merged().displaces(inner, work.description)
            and work.sources.get(inner) is some(old_inner)
            and has_slot(work.previous.regions[work.sources[name]].pieces, old_inner))
      }
    }
  } by {
    prove every inner, _ in work.description.regions {
      has_slot(content.pieces, inner)
        == (work.merged().displaces(inner, work.description)
          and work.sources.get(inner) is some(old_inner)
          and has_slot(work.previous.regions[work.sources[name]].pieces, old_inner))
    } by {
      keeps_inner_region(work, name, inner)
    }
  }

  unfold work.merged().keeps_inner_regions(work.description, work.previous)
}

proof fn keeps_all(pieces: [Piece], staying: Map<Text, Text>) {
  require every piece in pieces {
    if piece is :slot(slot) { staying.get(slot.name) == slot.name }
  }

  decreases pieces.size
  claim kept_pieces(pieces, staying) == pieces

  if pieces.size > 0 { keeps_all(pieces[..pieces.size - 1], staying) }
}

proof fn is_unchanged(work: Work, name: Text) {
  require work.is_done(),
    has_edits(name, work.sources, work.previous),
    work.sources.get(name) == name

  spec pieces = work.previous.regions[name].pieces

  require work.merged().all_stay(pieces, work.description)

  claim kept_pieces(pieces, work.placement.staying) == pieces

  prove every piece in pieces {
    if piece is :slot(slot) { work.placement.staying.get(slot.name) == slot.name }
  } by {
    if piece is :slot(slot) {
      is_placed_once(work, slot.name)
      is_displaced_alike(work, slot.name)
      prove work.previous.regions.get(slot.name) is some(found) and found.parent == name
      prove edited_around(slot.name, work.description, work.previous, work.sources) == name
    }
  }

  keeps_all(pieces, work.placement.staying)
}

proof fn adds_nothing(work: Work) {
  require work.is_done()
  claim work.merged().adds_nothing(work.description, work.previous)

  prove every name, _ in work.contents {
    work.sources.has(name) or not work.merged().displaces(name, work.description)
  } by {
    is_displaced_alike(work, name)
  }

  prove every name, content in work.contents {
    if content.is_handwritten
        and work.sources.get(name) == name
        and work.merged().all_stay(work.previous.regions[name].pieces, work.description) {
      content.pieces == work.previous.regions[name].pieces
    }
  } by {
    is_unchanged(work, name)
  }

  unfold work.merged().adds_nothing(work.description, work.previous)
}
