part of carry

// ## What `account` promises

spec fn accounts_for(
  outcome: Outcome,
  text: Text,
  description: Description,
  previous: Previous,
  rest: Merged,
  choices: Choices,
  is_forced: Bool,
) -> Bool {
  has_cause = not is_forced
    and (previous.outside_edits.size > 0 or any name, found in previous.regions {
      found.is_edited
        and needs_place(name, description, choices)
        and not is_carried(name, description, rest, choices)
    })

  if outcome is :conflicts(conflicts) {
    return has_cause
      and conflicts.size > 0
      and every outside in previous.outside_edits { conflicts.has(outside.conflict) }
  }

  orphans = outcome.orphans()
  not has_cause
    and outcome.text() == text
    and outcome is not :orphaned(_, [])
    and (every orphan in orphans {
      is_due(orphan, description, previous, rest, choices, is_forced)
    })
    and (every outside in previous.outside_edits { is_reported(outside, true, [], orphans) })
    and every name, found in previous.regions {
      if found.is_edited or may_be_pasted(name, description, previous, is_forced) {
        is_carried(name, description, rest, choices)
          or holds(orphans, name, text_of(items_of(found.pieces)))
      }
    }
}

// Whether the region is described, and isn't reset.
spec fn needs_place(old_name: Text, description: Description, choices: Choices) -> Bool {
  description.current_names.get(old_name) is some(name) and not choices.reset.has(name)
}

// Whether the region's content was chosen, and then written.
spec fn is_carried(
  old_name: Text,
  description: Description,
  rest: Merged,
  choices: Choices,
) -> Bool {
  description.current_names.get(old_name) is some(name)
    and not choices.reset.has(name)
    and rest.sources.get(name)?.old_name == old_name
    and not rest.left_out.has(name)
    and not rest.contents.has(name)
}

spec fn is_due(
  orphan: Orphan,
  description: Description,
  previous: Previous,
  rest: Merged,
  choices: Choices,
  is_forced: Bool,
) -> Bool {
  name = orphan.region else return is_forced and previous.outside_edits.size > 0
  previous.regions.get(name) is some(found)
    and (found.is_edited or may_be_pasted(name, description, previous, is_forced))
    and not is_carried(name, description, rest, choices)
    and (is_forced or not needs_place(name, description, choices))
}

spec fn may_be_pasted(
  name: Text,
  description: Description,
  previous: Previous,
  is_forced: Bool,
) -> Bool {
  previous.regions.get(name) is some(found)
    and not description.current_names.has(name)
    and text_of(items_of(found.pieces)).size > 0
    and (previous.is_in_edited(name) or (is_forced and previous.outside_edits.size > 0))
}

spec fn is_reported(
  outside: OutsideEdit,
  is_forced: Bool,
  conflicts: [Conflict],
  orphans: [Orphan],
) -> Bool {
  if is_forced {
    outside.text.is_empty() or holds(orphans, none, outside.text)
  } else {
    conflicts.has(outside.conflict)
  }
}

// ## From each step's promise to the rules

// Everything that `next_version` works out, if no marker is broken.
spec data Work { run: Run, previous: Previous, merged: Merged, rest: Merged, text: Text }

spec fn Work.is_done(self) -> Bool {
  description = @run.description
  is_drafted(description, @run.file, @run.choices, @previous, @merged, @rest, @text)
    and accounts_for(
      @run.outcome, @text, description, @previous, @rest, @run.choices, @run.is_forced,
    )
}

proof fn keeps_rules(work: Work) {
  require work.is_done()
  claim work.run.keeps_every_rule()

  // These two follow at once from what `account` and the writer promise.
  prove work.run.reports_outside_edits() and work.run.reads_back()

  keeps_handwriting(work)
  returns_pasted_regions(work)
  invents_nothing(work)
  follows_defaults(work)
  resets(work)
  remembers_defaults(work)
  prove every name, _ in work.run.description.regions {
    if work.run.has_place(name) {
      reading_of(work.text, work.run.description.style).regions.has(name)
    }
  } by {
    writes_region(work, name)
  }

  has_causes(work)
  writes_settled(work)
  meets_choices(work)
  if work.has_settled_file() { leaves_settled(work) }
}

proof fn keeps_handwriting(work: Work) {
  require work.is_done()
  claim work.run.keeps_handwriting()

  after = reading_of(work.text, work.run.description.style)
  prove every old_name, held in work.run.before().regions {
    if is_edited(old_name, held)
        and is_carried(old_name, work.run.description, work.rest, work.run.choices) {
      work.run.has_kept(after, old_name, held) or work.run.has_caught_up(after, old_name, held)
    }
  } by {
    name = work.run.description.current_names[old_name]
    prove work.previous.regions.get(old_name) is some(found) and found.is_edited
    writes_source(work, name)
  }
}

// A region whose edits are kept, and that's written, has its source's lines.
proof fn writes_source(work: Work, name: Text) {
  spec after = reading_of(work.text, work.run.description.style)

  require work.is_done(),
    has_edits(name, work.merged.sources, work.previous),
    after.regions.has(name)

  spec old_name = work.merged.sources[name].old_name
  claim work.run.description.current_names.get(old_name) == name
    and not work.run.choices.reset.has(name)
    and work.run.before().regions.get(old_name) is some(held)
    and is_edited(old_name, held)
    and if is_edited(name, after.regions[name]) {
      work.run.has_kept(after, old_name, held)
        and work.run.has_marked(name, held, after.regions[name])
    } else {
      work.run.has_caught_up(after, old_name, held)
    }

  reads_as_chosen(work, name)
  prove work.previous.regions.get(old_name) is some(found) and found.is_edited
  prove work.run.before().regions.has(old_name)
  prove work.merged.sources[name].is_accepted
    == work.run.accepts(name, work.run.before().regions[old_name])
}

proof fn resets(work: Work) {
  require work.is_done(), work.run.follows_defaults()
  claim work.run.resets()

  prove every old_name, held in work.run.before().regions {
    if work.run.outcome is not :conflicts(_)
        and is_edited(old_name, held)
        and work.run.is_reset(old_name) {
      holds(work.run.outcome.orphans(), old_name, text_of(held.items))
    }
  } by {
    prove work.previous.regions.get(old_name) is some(found) and found.is_edited
  }
}

proof fn remembers_defaults(work: Work) {
  require work.is_done()
  claim work.run.remembers_defaults()

  prove every name, kept in reading_of(work.text, work.run.description.style).regions {
    if is_edited(name, kept) {
      work.merged.sources.get(name) is some(source)
        and work.run.description.current_names.get(source.old_name) == name
        and work.run.before().regions.get(source.old_name) is some(held)
        and is_edited(source.old_name, held)
        and text_of(kept.items) == text_of(held.items)
        and work.run.has_marked(name, held, kept)
    }
  } by {
    reads_as_chosen(work, name)
    writes_source(work, name)
  }
}

proof fn returns_pasted_regions(work: Work) {
  require work.is_done()
  claim work.run.returns_pasted_regions()
  claim work.run.drops_only_generated_regions()

  finds_pasted(work)
}

proof fn finds_pasted(work: Work) {
  require work.is_done()
  claim every name, held in work.run.before().regions {
    work.run.may_be_pasted(name, held)
      == may_be_pasted(name, work.run.description, work.previous, work.run.is_forced)
  } by {
    nests_alike(work.previous, work.run.before(), name, work.run.before().regions.size())
  }
}

proof fn invents_nothing(work: Work) {
  require work.is_done()
  claim work.run.invents_nothing()

  after = reading_of(work.text, work.run.description.style)
  prove every name, _ in after.regions {
    if work.run.keeps_edits(name) {
      work.merged.sources.get(name)?.old_name is some(source)
        and work.run.before().regions.get(source) is some(held)
        and is_edited(source, held)
        and (work.run.has_kept(after, source, held) or work.run.has_caught_up(after, source, held))
    }
  } by {
    writes_source(work, name)
  }
}

proof fn follows_defaults(work: Work) {
  require work.is_done()
  claim work.run.follows_defaults()

  description = work.run.description
  prove every name, held in reading_of(work.text, description.style).regions {
    description.regions.has(name)
      and (work.run.keeps_edits(name)
        or (held == default_of(name, description, work.run.encoding())
          and not is_edited(name, held)))
  } by {
    prove work.merged.contents.has(name)
    if not has_edits(name, work.merged.sources, work.previous) {
      generated_can_end(description.regions[name].default, work.run.encoding().ending())
      fingerprint_ignores_endings(
        name,
        items_of(description.regions[name].default),
        work.run.encoding().ending(),
      )
    }
  }
}

proof fn has_causes(work: Work) {
  require work.is_done()
  claim work.run.orphans_only_with_cause()
  claim work.run.refuses_only_with_cause()

  finds_pasted(work)
  prove work.run.before().outside_edits.size == work.previous.outside_edits.size
  prove every old_name, found in work.previous.regions {
    if found.is_edited
        and needs_place(old_name, work.run.description, work.run.choices)
        and not is_carried(old_name, work.run.description, work.rest, work.run.choices) {
      work.run.is_stuck(old_name)
    }
  } by {
    is_carried_unless_stuck(work, old_name)
  }
}

proof fn is_carried_unless_stuck(work: Work, old_name: Text) {
  require work.is_done(), work.previous.regions.get(old_name) is some(found) and found.is_edited
  require needs_place(old_name, work.run.description, work.run.choices)
  claim is_carried(old_name, work.run.description, work.rest, work.run.choices)
    or work.run.is_stuck(old_name)

  name = work.run.description.current_names[old_name]
  source = work.merged.sources[name].old_name
  prove work.run.before().regions.get(source) is some(held) and is_edited(source, held)
  if work.run.has_place(name) { writes_region(work, name) }
}

proof fn writes_region(work: Work, name: Text) {
  spec description = work.run.description

  require work.is_done(), description.regions.has(name), work.run.has_place(name)
  decreases rank(name, description.regions)

  claim reading_of(work.text, description.style).regions.has(name)

  after = reading_of(work.text, description.style)
  ending = work.run.encoding().ending()
  reading_is_closed(work.text, description.style)
  if description.regions[name].parent is some(parent) {
    writes_region(work, parent)
    content = work.merged.contents[parent]
    if content.is_handwritten { stays_in_parent(work, name, parent) }
    same_slots(content.pieces, name, ending)
    prove holds_slot(after.regions[parent].items, name)
  } else {
    same_slots(description.top, name, ending)
  }
}

proof fn stays_in_parent(work: Work, name: Text, parent: Text) {
  spec description = work.run.description

  require work.is_done(), work.run.has_place(name)
  require description.regions.get(name) is some(declared) and declared.parent == parent
  require work.merged.contents.get(parent) is some(content) and content.is_handwritten

  claim has_slot(work.merged.contents[parent].pieces, name)

  old_parent = work.merged.sources[parent].old_name
  held = work.run.before().regions[old_parent]
  prove is_edited(old_parent, held) and description.current_names.get(old_parent) == parent
  prove any inner, _ in work.run.before().regions {
    holds_slot(held.items, inner) and description.current_names.get(inner) == name
  }

  pieces = work.previous.regions[old_parent].pieces
  prove every inner, _ in work.run.before().regions {
    holds_slot(held.items, inner) == has_slot(pieces, inner)
  } by {
    same_slots(pieces, inner, "")
  }

  prove pieces == kept_from(parent, work.merged.sources, work.previous)
}
