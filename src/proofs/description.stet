part of description

// Whether everything that was declared before is as it was.
spec fn Builder.keeps(self, before: Builder) -> Bool {
  identical(@style, before.style)
    and (every name, declared in before.regions {
      identical(@regions.get(name), declared) and rank(name, @regions) == rank(name, before.regions)
    })
    and (every name, _ in @regions {
      before.regions.has(name) or rank(name, @regions) >= before.regions.size
    })
    and @regions.size >= before.regions.size
}

// Whether the new regions are complete, and each stands in `pieces` or in another new one.
spec fn Builder.has_added(self, before: Builder, pieces: [Piece], parent: Text?) -> Bool {
  @keeps(before)
    and names_agree(@regions, @current_names)
    and is_generated(pieces, parent, @regions, @style)
    and (every piece in pieces {
      if piece is :slot(slot) { not before.regions.has(slot.name) }
    })
    and (if before.is_at_start() {
      not starts_with_mark(items_of(pieces)) and (items_of(pieces).size > 0 or @is_at_start())
    })
    and every name, declared in @regions {
      if not before.regions.has(name) {
        is_generated(declared.default, name, @regions, @style)
          and ((declared.parent == parent and has_slot(pieces, name))
            or (is_in_parent(name, @regions) and not before.regions.has(declared.parent else "")))
      }
    }
}

proof fn stays_plain(text: [u8], style: Style) {
  require is_plain(text, style), every line in lines_of(text) { can_end(line, "\n") }
  claim every line in ended_lines(text, "\n") {
    kind_of(line, style) is :plain and ended(line, "\n") == line
  }

  prove every line in lines_of(text) {
    kind_of(ended(line, "\n"), style) is :plain
      and ended(ended(line, "\n"), "\n") == ended(line, "\n")
  } by {
    ending_is_ignored(line, style, "\n")
  }
}

// No generated line's text ends in a CR, so either ending suits it.
pub proof fn generated_can_end(pieces: [Piece], ending: [u8]) {
  require is_ending(ending),
    every piece in pieces {
      if piece is :lines(text) { has_lf_endings(text) }
    }

  decreases pieces.size
  claim can_all_end(items_of(pieces), ending)

  if pieces.last() is some(last) {
    generated_can_end(pieces[..pieces.size - 1], ending)
    prove can_all_end(items_of([last]), ending)
  }
}

proof fn stays_unmarked(text: [u8]) {
  require not text.starts_with(byte_order_mark)
  claim if ended_lines(text, "\n").first() is some(line) { not line.starts_with(byte_order_mark) }
}

// Whether the new regions are complete, and are `top` and those nested in it.
spec fn Builder.has_added_region(self, before: Builder, top: Text, parent: Text?) -> Bool {
  @keeps(before)
    and names_agree(@regions, @current_names)
    and not before.regions.has(top)
    and @regions.get(top) is some(added)
    and added.parent == parent
    and every name, declared in @regions {
      if not before.regions.has(name) {
        is_generated(declared.default, name, @regions, @style)
          and (name == top
            or (is_in_parent(name, @regions) and not before.regions.has(declared.parent else "")))
      }
    }
}

proof fn fills_region(
  first: Builder,
  declared: Builder,
  nested: Builder,
  last: Builder,
  top: Text,
  default: List<Piece>,
  parent: Text?,
) {
  require declared.keeps(first), not first.regions.has(top)
  require declared.regions.get(top) is some(added) and added.parent == parent
  require every name, _ in declared.regions { name == top or first.regions.has(name) }
  require nested.has_added(declared, default, top)
  require identical(last.style, nested.style), identical(last.current_names, nested.current_names)
  require last.regions.get(top) is some(filled)
    and filled.parent == parent
    and identical(filled.default, default)
  require last.regions.size == nested.regions.size
  require every name: Text {
    rank(name, last.regions) == rank(name, nested.regions)
      and (name == top or identical(last.regions.get(name), nested.regions.get(name)))
  }

  claim last.has_added_region(first, top, parent)

  prove last.keeps(first)
  prove is_generated(default, top, last.regions, last.style)
  prove every name, inner in last.regions {
    if not first.regions.has(name) and name != top {
      is_generated(inner.default, name, last.regions, last.style)
        and is_in_parent(name, last.regions)
        and not first.regions.has(inner.parent else "")
    }
  } by {
    prove not declared.regions.has(name) and identical(nested.regions.get(name), inner)
    prove is_generated(inner.default, name, nested.regions, nested.style)
    prove rank(top, nested.regions) < declared.regions.size
    cases inner.parent == top
  }
}

proof fn adds_region(
  first: Builder,
  before: Builder,
  last: Builder,
  pieces: [Piece],
  slot: Slot,
  parent: Text?,
) {
  require before.has_added(first, pieces, parent), last.has_added_region(before, slot.name, parent)
  require is_indent(slot.indent)
  claim last.has_added(first, pieces + [Piece.slot(slot)], parent)

  all = pieces + [Piece.slot(slot)]
  prove items_of(all) == items_of(pieces) + [Item.slot(slot.name, slot.indent)]
  prove every name: Text {
    if has_slot(pieces, name) { has_slot(all, name) }
  }

  prove has_slot(all, slot.name) by { prove all[pieces.size] == :slot(slot) }
  prove last.keeps(first)
  prove is_generated(all, parent, last.regions, last.style)
  prove every name, declared in before.regions {
    if not first.regions.has(name) {
      is_generated(declared.default, name, last.regions, last.style)
        and (not is_in_parent(name, before.regions) or is_in_parent(name, last.regions))
    }
  }
}

// ## The tables say what the parts did

// Whether the names that are new are just those of these regions.
spec fn Builder.has_named(self, before: Builder, added: [Region]) -> Bool {
  (every known, name in before.current_names { @current_names.get(known) == name })
    and (every region in added {
      every known in region.formerly { @current_names.get(known) == region.name }
    })
    and every known, _ in @current_names {
      before.current_names.has(known) or any region in added { goes_by(region, known) }
    }
}

// Whether these regions have their hints, and the earlier ones have kept theirs.
spec fn Builder.has_hinted(self, before: Builder, added: [Region]) -> Bool {
  (every name, _ in before.regions { hint_of(name, @hints) == hint_of(name, before.hints) })
    and every region in added { hint_of(region.name, @hints) == region.hint }
}

spec fn Builder.has_declared(self, before: Builder, added: [Region]) -> Bool {
  @has_named(before, added) and @has_hinted(before, added) and every region in added {
    not before.regions.has(region.name)
      and @regions.get(region.name) is some(declared)
      and is_made_from(declared.default, region.default, false)
  }
}

proof fn names_join(
  first: Builder,
  middle: Builder,
  last: Builder,
  one: [Region],
  other: [Region],
) {
  require middle.has_named(first, one), last.has_named(middle, other)
  claim last.has_named(first, one + other)
}

proof fn declares_next(first: Builder, before: Builder, last: Builder, parts: [Part], at: Int) {
  require 0 <= at < parts.size, before.keeps(first), last.keeps(before)
  require before.has_declared(first, regions_in(parts[..at]))

  require last.has_declared(before, regions_of(parts[at]))

  claim last.has_declared(first, regions_in(parts[..at + 1]))

  names_join(first, before, last, regions_in(parts[..at]), regions_of(parts[at]))
}

proof fn declares_region(
  first: Builder,
  declared: Builder,
  nested: Builder,
  last: Builder,
  region: Region,
) {
  require declared.keeps(first),
    not first.regions.has(region.name),
    declared.regions.has(region.name)
  require declared.has_named(first, [region]),
    nested.has_declared(declared, regions_in(region.default))
  require declared.has_hinted(first, [region]), identical(last.hints, nested.hints)
  require identical(last.current_names, nested.current_names)
  require last.regions.get(region.name) is some(filled)
    and is_made_from(filled.default, region.default, false)
  require every name: Text {
    name == region.name or identical(last.regions.get(name), nested.regions.get(name))
  }

  claim last.has_declared(first, [region] + regions_in(region.default))
}
