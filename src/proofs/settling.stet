part of carry

// Why a second run changes nothing: the new text is settled, and a settled file stays as it is.

// Any text whose regions agree with what was chosen is laid out as the new text is.
proof fn is_laid_out_alike(work: Work, file: [u8]) {
  spec description = work.run.description
  spec ending = work.run.encoding().ending()
  spec reading = reading_of(file, description.style)
  spec wanted = held_by(work.merged.contents, ending)

  require work.is_done(), reading.outside == ended_items(items_of(description.top), ending)
  require every name, held in reading.regions {
    wanted.get(name) is none or wanted.get(name) == held
  }

  claim work.text.bytes == file_of(description, work.run.encoding(), reading.regions)

  reading_is_closed(file, description.style)
  held_is_closed(description.top, work.merged.contents, description.style, ending)
  prove every piece in description.top {
    if piece is :slot(slot) { reading.regions.has(slot.name) and wanted.has(slot.name) }
  } by {
    if piece is :slot(slot) { same_slots(description.top, slot.name, ending) }
  }

  same_file(description, work.run.encoding(), reading.regions, wanted)
}

proof fn writes_settled(work: Work) {
  require work.is_done()
  claim is_settled(work.run.description, work.text)

  description = work.run.description
  after = reading_of(work.text, description.style)
  is_laid_out_alike(work, work.text)
  prove every name, held in after.regions {
    description.regions.has(name)
      and if is_edited(name, held) {
        every inner, _ in after.regions {
          if holds_slot(held.items, inner) { has_no_other_place(inner, description, after) }
        }
      } else {
        held == default_of(name, description, work.run.encoding())
      }
  } by {
    reads_as_chosen(work, name)
    if is_edited(name, held) {
      prove every inner, _ in after.regions {
        if holds_slot(held.items, inner) { has_no_other_place(inner, description, after) }
      } by {
        stays_for_cause(work, name, inner)
      }
    }
  }
}

proof fn reads_as_chosen(work: Work, name: Text) {
  spec description = work.run.description
  spec after = reading_of(work.text, description.style)

  require work.is_done(), after.regions.has(name)

  claim description.regions.has(name) and work.merged.contents.has(name)
  claim is_edited(name, after.regions[name]) == work.merged.contents[name].is_handwritten
  claim is_edited(name, after.regions[name])
    or after.regions[name] == default_of(name, description, work.run.encoding())

  content = work.merged.contents[name]
  if not content.is_handwritten {
    generated_can_end(content.pieces, work.run.encoding().ending())
    fingerprint_ignores_endings(name, items_of(content.pieces), work.run.encoding().ending())
  }
}

proof fn stays_for_cause(work: Work, name: Text, inner: Text) {
  spec description = work.run.description
  spec after = reading_of(work.text, description.style)

  require work.is_done(), after.regions.has(inner)
  require after.regions.get(name) is some(held)
    and is_edited(name, held)
    and holds_slot(held.items, inner)

  claim has_no_other_place(inner, description, after)

  reads_as_chosen(work, name)
  same_slots(work.merged.contents[name].pieces, inner, "")
  prove has_slot(work.merged.contents[name].pieces, inner)
  prove work.merged.displaces(inner, description)

  if description.regions[inner].parent is some(parent) and after.regions.has(parent) {
    reads_as_chosen(work, parent)

    // If the parent were written as its default, `inner` would have two slots.
    prove has_slot(description.regions[parent].default, inner)
    prove work.merged.contents.get(inner) is some(content) and content.parent == name
  }
}

proof fn meets_choices(work: Work) {
  require work.is_done()
  claim work.run.is_met_by(work.text)

  prove every name, held in reading_of(work.text, work.run.description.style).regions {
    if is_edited(name, held) {
      not work.run.choices.reset.has(name)
        and if work.run.accepts(name, held) {
          held.default == fingerprint_of(name, default_items(name, work.run.description))
        }
    }
  } by {
    reads_as_chosen(work, name)
    writes_source(work, name)
  }
}

spec fn Work.has_settled_file(self) -> Bool {
  reads_as_settled(@run.description, @run.file) and @run.is_met_by(@run.file)
}

proof fn leaves_settled(work: Work) {
  spec description = work.run.description

  require work.is_done(), work.has_settled_file()

  claim work.run.outcome is :clean(text)
    and text.bytes == file_of(description, work.run.encoding(), work.run.before().regions)

  before = work.run.before()
  wanted = held_by(work.merged.contents, work.run.encoding().ending())
  prove every name, held in before.regions {
    wanted.get(name) is none or wanted.get(name) == held
  } by {
    is_chosen_again(work, name)
  }

  is_laid_out_alike(work, work.run.file)
  after = reading_of(work.text, description.style)
  reading_is_closed(work.text, description.style)
  reading_is_connected(work.run.file, description.style, after.regions)
  prove work.previous.outside_edits.size == before.outside_edits.size
  prove every name, found in work.previous.regions {
    description.current_names.has(name)
      and (not found.is_edited or is_carried(name, description, work.rest, work.run.choices))
  } by {
    is_own_source(work, name)
  }

  if work.run.outcome.orphans().first() is some(orphan) {
    prove is_due(
      orphan, description, work.previous, work.rest, work.run.choices, work.run.is_forced,
    )
  }
}

proof fn is_own_source(work: Work, name: Text) {
  spec before = work.run.before()

  require work.is_done(), work.has_settled_file()

  claim renames_nothing(work.run.description, work.previous)
  claim work.merged.sources.has(name) == before.regions.has(name)
  claim if before.regions.get(name) is some(held) {
    work.merged.sources.get(name)?.old_name == name
      and work.run.description.current_names.get(name) == name
      and has_edits(name, work.merged.sources, work.previous) == is_edited(name, held)
  }

  prove every other, _ in before.regions { work.run.description.regions.has(other) }

  prove every other, _ in work.previous.regions {
    work.run.description.current_names.get(other) == other
  }
}

// No region is added to a settled file.
proof fn was_there(work: Work, name: Text) {
  spec description = work.run.description

  require work.is_done(), work.has_settled_file(), work.merged.contents.has(name)
  decreases rank(name, description.regions)

  claim work.run.before().regions.has(name)

  before = work.run.before()
  ending = work.run.encoding().ending()
  reading_is_closed(work.run.file, description.style)
  unfold reads_as_settled(description, work.run.file)
  if work.merged.displaces(name, description) {
    prove work.merged.sources.has(name) by {
      unfold work.merged.adds_nothing(description, work.previous)
    }

    is_own_source(work, name)
  } else if description.regions[name].parent is some(parent) {
    was_there(work, parent)
    is_own_source(work, parent)
    prove before.regions[parent] == default_of(parent, description, work.run.encoding())
    same_slots(description.regions[parent].default, name, ending)
    prove holds_slot(before.regions[parent].items, name)
  } else {
    same_slots(description.top, name, ending)
    prove holds_slot(before.outside, name)
  }
}

proof fn is_chosen_again(work: Work, name: Text) {
  spec description = work.run.description

  require work.is_done(), work.has_settled_file(), work.run.before().regions.has(name)

  claim if work.merged.contents.get(name) is some(content) {
    held_of(content, work.run.encoding().ending()) == work.run.before().regions[name]
  }

  is_own_source(work, name)
  if is_edited(name, work.run.before().regions[name]) {
    pieces = work.previous.regions[name].pieces
    prove every piece in pieces {
      if piece is :slot(slot) { work.merged.displaces(slot.name, description) }
    } by {
      if piece is :slot(slot) { stays_again(work, name, slot.name) }
    }

    prove work.merged.all_stay(pieces, description)
    unfold work.merged.adds_nothing(description, work.previous)
  } else {
    unfold reads_as_settled(description, work.run.file)
  }
}

proof fn stays_again(work: Work, name: Text, inner: Text) {
  spec description = work.run.description
  spec before = work.run.before()

  require work.is_done(), work.has_settled_file()
  require before.regions.get(name) is some(held)
    and is_edited(name, held)
    and has_slot(work.previous.regions[name].pieces, inner)

  claim work.merged.displaces(inner, description)

  same_slots(work.previous.regions[name].pieces, inner, "")
  prove holds_slot(before.regions[name].items, inner) and before.regions.has(inner)
  prove has_no_other_place(inner, description, before)

  if description.regions[inner].parent is some(parent) and work.merged.contents.has(parent) {
    was_there(work, parent)
    is_own_source(work, parent)
  }
}
