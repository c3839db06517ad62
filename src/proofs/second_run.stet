part of carry

// Why a second run changes nothing: the new text is up to date, and such a file stays as it is.

// Any text whose regions agree with what was chosen is laid out as the new text is.
proof fn is_laid_out_alike(run: Run, draft: Draft, file: [u8]) {
  spec description = run.description
  spec ending = run.encoding().ending()
  spec reading = reading_of(file, description.style)
  spec wanted = held_by(draft.merged.contents, ending)

  require completes(run, draft), reading.outside == ended_items(items_of(description.top), ending)
  require every name, held in reading.regions {
    wanted.get(name) is none or wanted.get(name) == held
  }

  claim draft.text.bytes == file_of(description, run.encoding(), reading.regions)

  reading_is_closed(file, description.style)
  held_is_closed(description.top, draft.merged.contents, description.style, ending)
  prove every piece in description.top {
    if piece is :slot(slot) { reading.regions.has(slot.name) and wanted.has(slot.name) }
  } by {
    if piece is :slot(slot) { same_slots(description.top, slot.name, ending) }
  }

  same_file(description, run.encoding(), reading.regions, wanted)
}

proof fn writes_up_to_date(run: Run, draft: Draft) {
  require completes(run, draft)
  claim is_up_to_date(run.description, draft.text)

  description = run.description
  after = reading_of(draft.text, description.style)
  is_laid_out_alike(run, draft, draft.text)
  prove every name, held in after.regions {
    description.regions.has(name)
      and if is_edited(name, held) {
        every inner, _ in after.regions {
          if holds_slot(held.items, inner) { has_no_other_place(inner, description, after) }
        }
      } else {
        held == default_of(name, description, run.encoding())
      }
  } by {
    reads_as_chosen(run, draft, name)
    if is_edited(name, held) {
      prove every inner, _ in after.regions {
        if holds_slot(held.items, inner) { has_no_other_place(inner, description, after) }
      } by {
        stays_for_cause(run, draft, name, inner)
      }
    }
  }
}

proof fn reads_as_chosen(run: Run, draft: Draft, name: Text) {
  spec description = run.description
  spec after = reading_of(draft.text, description.style)

  require completes(run, draft), after.regions.has(name)

  claim description.regions.has(name) and draft.merged.contents.has(name)
  claim is_edited(name, after.regions[name]) == draft.merged.contents[name].is_handwritten
  claim is_edited(name, after.regions[name])
    or after.regions[name] == default_of(name, description, run.encoding())

  content = draft.merged.contents[name]
  if not content.is_handwritten {
    generated_can_end(content.pieces, run.encoding().ending())
    fingerprint_ignores_endings(name, items_of(content.pieces), run.encoding().ending())
  }
}

proof fn stays_for_cause(run: Run, draft: Draft, name: Text, inner: Text) {
  spec description = run.description
  spec after = reading_of(draft.text, description.style)

  require completes(run, draft), after.regions.has(inner)
  require after.regions.get(name) is some(held)
    and is_edited(name, held)
    and holds_slot(held.items, inner)

  claim has_no_other_place(inner, description, after)

  reads_as_chosen(run, draft, name)
  same_slots(draft.merged.contents[name].pieces, inner, "")
  prove has_slot(draft.merged.contents[name].pieces, inner)
  prove draft.merged.displaces(inner, description)

  if description.regions[inner].parent is some(parent) and after.regions.has(parent) {
    reads_as_chosen(run, draft, parent)

    // If the parent were written as its default, `inner` would have two slots.
    prove has_slot(description.regions[parent].default, inner)
    prove draft.merged.contents.get(inner) is some(content) and content.parent == name
  }
}

proof fn meets_choices(run: Run, draft: Draft) {
  require completes(run, draft)
  claim run.is_met_by(draft.text)

  prove every name, held in reading_of(draft.text, run.description.style).regions {
    if is_edited(name, held) {
      not run.choices.reset.has(name)
        and if run.accepts(name, held) {
          held.default == fingerprint_of(name, default_items(name, run.description))
        }
    }
  } by {
    reads_as_chosen(run, draft, name)
    writes_source(run, draft, name)
  }
}

spec fn has_nothing_to_do(run: Run) -> Bool {
  reads_as_up_to_date(run.description, run.file) and run.is_met_by(run.file)
}

proof fn changes_no_region(run: Run, draft: Draft) {
  spec description = run.description

  require completes(run, draft), has_nothing_to_do(run)

  claim run.outcome is :clean(text)
    and text.bytes == file_of(description, run.encoding(), run.before().regions)

  before = run.before()
  wanted = held_by(draft.merged.contents, run.encoding().ending())
  prove every name, held in before.regions {
    wanted.get(name) is none or wanted.get(name) == held
  } by {
    is_chosen_again(run, draft, name)
  }

  is_laid_out_alike(run, draft, run.file)
  after = reading_of(draft.text, description.style)
  reading_is_closed(draft.text, description.style)
  reading_is_connected(run.file, description.style, after.regions)
  prove draft.previous.outside_edits.size == before.outside_edits.size
  prove every name, found in draft.previous.regions {
    description.current_names.has(name)
      and (not found.is_edited or is_carried(name, draft, description, run.choices))
  } by {
    is_own_source(run, draft, name)
  }

  if run.outcome.orphans().first() is some(orphan) {
    prove is_due(orphan, draft, description, run.choices, run.is_forced)
  }
}

proof fn is_own_source(run: Run, draft: Draft, name: Text) {
  spec before = run.before()

  require completes(run, draft), has_nothing_to_do(run)

  claim renames_nothing(run.description, draft.previous)
  claim draft.sources.has(name) == before.regions.has(name)
  claim if before.regions.get(name) is some(held) {
    draft.sources.get(name)?.old_name == name
      and run.description.current_names.get(name) == name
      and keeps_edits(name, draft.sources, draft.previous) == is_edited(name, held)
  }

  prove every other, _ in before.regions { run.description.regions.has(other) }

  prove every other, _ in draft.previous.regions {
    run.description.current_names.get(other) == other
  }
}

// No region is added to a file that's up to date.
proof fn was_there(run: Run, draft: Draft, name: Text) {
  spec description = run.description

  require completes(run, draft), has_nothing_to_do(run), draft.merged.contents.has(name)
  decreases rank(name, description.regions)

  claim run.before().regions.has(name)

  before = run.before()
  ending = run.encoding().ending()
  reading_is_closed(run.file, description.style)
  unfold reads_as_up_to_date(description, run.file)
  if draft.merged.displaces(name, description) {
    prove draft.sources.has(name) by {
      unfold draft.merged.adds_nothing(description, draft.previous)
    }

    is_own_source(run, draft, name)
  } else if description.regions[name].parent is some(parent) {
    was_there(run, draft, parent)
    is_own_source(run, draft, parent)
    prove before.regions[parent] == default_of(parent, description, run.encoding())
    same_slots(description.regions[parent].default, name, ending)
    prove holds_slot(before.regions[parent].items, name)
  } else {
    same_slots(description.top, name, ending)
    prove holds_slot(before.outside, name)
  }
}

proof fn is_chosen_again(run: Run, draft: Draft, name: Text) {
  spec description = run.description

  require completes(run, draft), has_nothing_to_do(run), run.before().regions.has(name)

  claim if draft.merged.contents.get(name) is some(content) {
    held_of(content, run.encoding().ending()) == run.before().regions[name]
  }

  is_own_source(run, draft, name)
  if is_edited(name, run.before().regions[name]) {
    pieces = draft.previous.regions[name].pieces
    prove every piece in pieces {
      if piece is :slot(slot) { draft.merged.displaces(slot.name, description) }
    } by {
      if piece is :slot(slot) { stays_again(run, draft, name, slot.name) }
    }

    prove draft.merged.all_stay(pieces, description)
    unfold draft.merged.adds_nothing(description, draft.previous)
  } else {
    unfold reads_as_up_to_date(description, run.file)
  }
}

proof fn stays_again(run: Run, draft: Draft, name: Text, inner: Text) {
  spec description = run.description
  spec before = run.before()

  require completes(run, draft), has_nothing_to_do(run)
  require before.regions.get(name) is some(held)
    and is_edited(name, held)
    and has_slot(draft.previous.regions[name].pieces, inner)

  claim draft.merged.displaces(inner, description)

  same_slots(draft.previous.regions[name].pieces, inner, "")
  prove holds_slot(before.regions[name].items, inner) and before.regions.has(inner)
  prove has_no_other_place(inner, description, before)

  if description.regions[inner].parent is some(parent) and draft.merged.contents.has(parent) {
    was_there(run, draft, parent)
    is_own_source(run, draft, parent)
  }
}
