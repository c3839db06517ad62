part of carry

// ## What `account` promises

spec fn accounts_for(
  outcome: Outcome,
  draft: Draft,
  description: Description,
  choices: Choices,
  is_forced: Bool,
) -> Bool {
  previous = draft.previous
  has_cause = not is_forced
    and (previous.outside_edits.size > 0 or any name, found in previous.regions {
      found.is_edited
        and needs_place(name, description, choices)
        and not is_carried(name, draft, description, choices)
    })

  if outcome is :conflicts(conflicts) {
    return has_cause
      and conflicts.size > 0
      and every outside in previous.outside_edits { conflicts.has(outside.conflict) }
  }

  orphans = outcome.orphans()
  not has_cause
    and outcome.text() == draft.text
    and outcome is not :orphaned(_, [])
    and (every orphan in orphans { is_due(orphan, draft, description, choices, is_forced) })
    and (every outside in previous.outside_edits { is_reported(outside, true, [], orphans) })
    and every name, found in previous.regions {
      if found.is_edited or may_be_pasted(name, description, previous, is_forced) {
        is_carried(name, draft, description, choices)
          or holds(orphans, name, text_of(items_of(found.pieces)))
      }
    }
}

// Whether the report has these edits outside the regions, and says nothing of any region.
spec fn Report.has_just(self, edits: [OutsideEdit], is_forced: Bool) -> Bool {
  @conflicts.size == (if is_forced { 0 } else { edits.size })
    and (every outside in edits { is_reported(outside, is_forced, @conflicts, @orphans) })
    and every orphan in @orphans { orphan.region is none and is_forced and edits.size > 0 }
}

// Whether the report is right for the edits outside the regions, and for the first `count` regions.
spec fn Report.covers(
  self,
  count: Int,
  draft: Draft,
  description: Description,
  choices: Choices,
  is_forced: Bool,
) -> Bool {
  previous = draft.previous
  has_stuck = any name, found in previous.regions {
    previous.rank(name) < count
      and found.is_edited
      and needs_place(name, description, choices)
      and not is_carried(name, draft, description, choices)
  }

  (@conflicts.size > 0) == (not is_forced and (previous.outside_edits.size > 0 or has_stuck))
    and (every outside in previous.outside_edits {
      is_reported(outside, is_forced, @conflicts, @orphans)
    })
    and (every orphan in @orphans { is_due(orphan, draft, description, choices, is_forced) })
    and (@conflicts.size > 0 or every name, found in previous.regions {
      if previous.rank(name) < count
          and (found.is_edited or may_be_pasted(name, description, previous, is_forced)) {
        is_carried(name, draft, description, choices)
          or holds(@orphans, name, text_of(items_of(found.pieces)))
      }
    })
}

// Whether the region is described, and isn't reset.
spec fn needs_place(old_name: Text, description: Description, choices: Choices) -> Bool {
  description.current_names.get(old_name) is some(name) and not choices.reset.has(name)
}

// Whether the region's content was chosen, and then written.
spec fn is_carried(
  old_name: Text,
  draft: Draft,
  description: Description,
  choices: Choices,
) -> Bool {
  description.current_names.get(old_name) is some(name)
    and not choices.reset.has(name)
    and draft.sources.get(name)?.old_name == old_name
    and not draft.left_out.has(name)
}

spec fn is_due(
  orphan: Orphan,
  draft: Draft,
  description: Description,
  choices: Choices,
  is_forced: Bool,
) -> Bool {
  previous = draft.previous
  name = orphan.region else return is_forced and previous.outside_edits.size > 0
  previous.regions.get(name) is some(found)
    and (found.is_edited or may_be_pasted(name, description, previous, is_forced))
    and not is_carried(name, draft, description, choices)
    and (is_forced or not needs_place(name, description, choices))
}

spec fn may_be_pasted(
  name: Text,
  description: Description,
  previous: Previous,
  is_forced: Bool,
) -> Bool {
  previous.regions.get(name) is some(found)
    and not description.current_names.has(name)
    and text_of(items_of(found.pieces)).size > 0
    and (previous.is_in_edited(name) or (is_forced and previous.outside_edits.size > 0))
}

spec fn is_reported(
  outside: OutsideEdit,
  is_forced: Bool,
  conflicts: [Conflict],
  orphans: [Orphan],
) -> Bool {
  if is_forced {
    outside.text.is_empty() or holds(orphans, none, outside.text)
  } else {
    conflicts.has(outside.conflict)
  }
}

// ## From each step's promise to the rules

// Whether the run made this draft, and then accounted for it.
spec fn completes(run: Run, draft: Draft) -> Bool {
  draft.is_for(run.description, run.file, run.choices)
    and accounts_for(run.outcome, draft, run.description, run.choices, run.is_forced)
}

proof fn keeps_rules(run: Run, draft: Draft) {
  require completes(run, draft)
  claim run.keeps_every_rule()

  // These two follow at once from what `account` and the writer promise.
  prove run.reports_outside_edits() and run.reads_back()

  keeps_handwriting(run, draft)
  returns_pasted_regions(run, draft)
  invents_nothing(run, draft)
  follows_defaults(run, draft)
  resets(run, draft)
  remembers_defaults(run, draft)
  prove every name, _ in run.description.regions {
    if run.has_place(name) {
      reading_of(draft.text, run.description.style).regions.has(name)
    }
  } by {
    writes_region(run, draft, name)
  }

  has_causes(run, draft)
  writes_up_to_date(run, draft)
  meets_choices(run, draft)
  if has_nothing_to_do(run) { changes_no_region(run, draft) }
}

proof fn keeps_handwriting(run: Run, draft: Draft) {
  require completes(run, draft)
  claim run.keeps_handwriting()

  after = reading_of(draft.text, run.description.style)
  prove every old_name, held in run.before().regions {
    if is_edited(old_name, held) and is_carried(old_name, draft, run.description, run.choices) {
      run.has_kept(after, old_name, held) or run.has_caught_up(after, old_name, held)
    }
  } by {
    name = run.description.current_names[old_name]
    prove draft.previous.regions.get(old_name) is some(found) and found.is_edited
    writes_source(run, draft, name)
  }
}

// A region whose edits are kept, and that's written, has its source's lines.
proof fn writes_source(run: Run, draft: Draft, name: Text) {
  spec after = reading_of(draft.text, run.description.style)

  require completes(run, draft),
    keeps_edits(name, draft.sources, draft.previous),
    after.regions.has(name)

  spec old_name = draft.sources[name].old_name
  claim run.description.current_names.get(old_name) == name
    and not run.choices.reset.has(name)
    and run.before().regions.get(old_name) is some(held)
    and is_edited(old_name, held)
    and if is_edited(name, after.regions[name]) {
      run.has_kept(after, old_name, held) and run.has_marked(name, held, after.regions[name])
    } else {
      run.has_caught_up(after, old_name, held)
    }

  reads_as_chosen(run, draft, name)
  prove draft.previous.regions.get(old_name) is some(found) and found.is_edited
  prove run.before().regions.has(old_name)
  prove draft.sources[name].is_accepted == run.accepts(name, run.before().regions[old_name])
}

proof fn resets(run: Run, draft: Draft) {
  require completes(run, draft), run.follows_defaults()
  claim run.resets()

  prove every old_name, held in run.before().regions {
    if run.outcome is not :conflicts(_) and is_edited(old_name, held) and run.is_reset(old_name) {
      holds(run.outcome.orphans(), old_name, text_of(held.items))
    }
  } by {
    prove draft.previous.regions.get(old_name) is some(found) and found.is_edited
  }
}

proof fn remembers_defaults(run: Run, draft: Draft) {
  require completes(run, draft)
  claim run.remembers_defaults()

  prove every name, kept in reading_of(draft.text, run.description.style).regions {
    if is_edited(name, kept) {
      draft.sources.get(name) is some(source)
        and run.description.current_names.get(source.old_name) == name
        and run.before().regions.get(source.old_name) is some(held)
        and is_edited(source.old_name, held)
        and text_of(kept.items) == text_of(held.items)
        and run.has_marked(name, held, kept)
    }
  } by {
    reads_as_chosen(run, draft, name)
    writes_source(run, draft, name)
  }
}

proof fn returns_pasted_regions(run: Run, draft: Draft) {
  require completes(run, draft)
  claim run.returns_pasted_regions()
  claim run.drops_only_generated_regions()

  finds_pasted(run, draft)
}

proof fn finds_pasted(run: Run, draft: Draft) {
  require completes(run, draft)
  claim every name, held in run.before().regions {
    run.may_be_pasted(name, held)
      == may_be_pasted(name, run.description, draft.previous, run.is_forced)
  } by {
    nests_alike(draft.previous, run.before(), name, run.before().regions.size())
  }
}

proof fn invents_nothing(run: Run, draft: Draft) {
  require completes(run, draft)
  claim run.invents_nothing()

  after = reading_of(draft.text, run.description.style)
  prove every name, _ in after.regions {
    if run.keeps_edits(name) {
      draft.sources.get(name)?.old_name is some(source)
        and run.before().regions.get(source) is some(held)
        and is_edited(source, held)
        and (run.has_kept(after, source, held) or run.has_caught_up(after, source, held))
    }
  } by {
    writes_source(run, draft, name)
  }
}

proof fn follows_defaults(run: Run, draft: Draft) {
  require completes(run, draft)
  claim run.follows_defaults()

  description = run.description
  prove every name, held in reading_of(draft.text, description.style).regions {
    description.regions.has(name)
      and (run.keeps_edits(name)
        or (held == default_of(name, description, run.encoding()) and not is_edited(name, held)))
  } by {
    prove draft.merged.contents.has(name)
    if not keeps_edits(name, draft.sources, draft.previous) {
      generated_can_end(description.regions[name].default, run.encoding().ending())
      fingerprint_ignores_endings(
        name,
        items_of(description.regions[name].default),
        run.encoding().ending(),
      )
    }
  }
}

proof fn has_causes(run: Run, draft: Draft) {
  require completes(run, draft)
  claim run.orphans_only_with_cause()
  claim run.refuses_only_with_cause()

  finds_pasted(run, draft)
  prove run.before().outside_edits.size == draft.previous.outside_edits.size
  prove every old_name, found in draft.previous.regions {
    if found.is_edited
        and needs_place(old_name, run.description, run.choices)
        and not is_carried(old_name, draft, run.description, run.choices) {
      run.is_stuck(old_name)
    }
  } by {
    is_carried_unless_stuck(run, draft, old_name)
  }
}

proof fn is_carried_unless_stuck(run: Run, draft: Draft, old_name: Text) {
  require completes(run, draft),
    draft.previous.regions.get(old_name) is some(found) and found.is_edited
  require needs_place(old_name, run.description, run.choices)
  claim is_carried(old_name, draft, run.description, run.choices) or run.is_stuck(old_name)

  name = run.description.current_names[old_name]
  source = draft.sources[name].old_name
  prove run.before().regions.get(source) is some(held) and is_edited(source, held)
  if run.has_place(name) { writes_region(run, draft, name) }
}

proof fn writes_region(run: Run, draft: Draft, name: Text) {
  spec description = run.description

  require completes(run, draft), description.regions.has(name), run.has_place(name)
  decreases rank(name, description.regions)

  claim reading_of(draft.text, description.style).regions.has(name)

  after = reading_of(draft.text, description.style)
  ending = run.encoding().ending()
  reading_is_closed(draft.text, description.style)
  if description.regions[name].parent is some(parent) {
    writes_region(run, draft, parent)
    content = draft.merged.contents[parent]
    if content.is_handwritten { stays_in_parent(run, draft, name, parent) }
    same_slots(content.pieces, name, ending)
    prove holds_slot(after.regions[parent].items, name)
  } else {
    same_slots(description.top, name, ending)
  }
}

proof fn stays_in_parent(run: Run, draft: Draft, name: Text, parent: Text) {
  spec description = run.description

  require completes(run, draft), run.has_place(name)
  require description.regions.get(name) is some(declared) and declared.parent == parent
  require draft.merged.contents.get(parent) is some(content) and content.is_handwritten

  claim has_slot(draft.merged.contents[parent].pieces, name)

  old_parent = draft.sources[parent].old_name
  held = run.before().regions[old_parent]
  prove is_edited(old_parent, held) and description.current_names.get(old_parent) == parent
  prove any inner, _ in run.before().regions {
    holds_slot(held.items, inner) and description.current_names.get(inner) == name
  }

  pieces = draft.previous.regions[old_parent].pieces
  prove every inner, _ in run.before().regions {
    holds_slot(held.items, inner) == has_slot(pieces, inner)
  } by {
    same_slots(pieces, inner, "")
  }

  prove pieces == kept_edits_of(parent, draft.sources, draft.previous)
}
