// The rules that a regeneration keeps, stated of the text that goes in and the text that comes out.
// None of this is built.

import ./carry { Orphan, Outcome }
import ./choices { Choices }
import ./description { Description, rank }
import ./encoding { Encoding, encoding_of, ended_lines }
import ./layout { file_of }
import ./lines { joined }
import ./piece {
  Item, ended_items, fingerprint_of, holds_slot, items_of, lf_text_of, outline_of, text_of,
}
import ./reading { Held, Reading, is_edited, reading_of }
import ./survey { Entry, State }

// One call.
pub spec data Run {
  description: Description,
  file: [u8],
  choices: Choices = Choices {},
  is_forced: Bool,
  outcome: Outcome,
}

// An edited region's lines are, in order and byte for byte, all the lines between the markers of
// its new name, where they still count as edited. Or else they're an orphan, or they were accepted
// and are today's default, or there's no new text.
pub spec fn Run.keeps_handwriting(self) -> Bool {
  after = @after() else return true
  every old_name, held in @before().regions {
    if is_edited(old_name, held) {
      @has_kept(after, old_name, held)
        or @has_caught_up(after, old_name, held)
        or holds(@outcome.orphans(), old_name, text_of(held.items))
    }
  }
}

// An untouched region that may have been pasted in is an orphan, with its own lines byte for byte.
pub spec fn Run.returns_pasted_regions(self) -> Bool {
  @outcome is :conflicts(_) or every name, held in @before().regions {
    if @may_be_pasted(name, held) { holds(@outcome.orphans(), name, text_of(held.items)) }
  }
}

// Whether the region has lines and isn't described, and stands where someone has been editing.
pub spec fn Run.may_be_pasted(self, name: Text, held: Held) -> Bool {
  before = @before()
  not @description.current_names.has(name)
    and text_of(held.items).size > 0
    and (before.is_in_edited(name, before.regions.size())
      or (@is_forced and before.outside_edits.size > 0))
}

// Adding a region changes the fingerprint of what it's added to. So an undescribed region's lines
// go unreturned only if the fingerprints show that the generator both wrote them and put them
// there.
pub spec fn Run.drops_only_generated_regions(self) -> Bool {
  before = @before()
  @outcome is :conflicts(_) or every name, held in before.regions {
    @description.current_names.has(name)
      or text_of(held.items).size == 0
      or holds(@outcome.orphans(), name, text_of(held.items))
      or (before.is_intact()
        and not is_edited(name, held)
        and every outer, around in before.regions {
          if holds_slot(around.items, name) { not is_edited(outer, around) }
        })
  }
}

// A region that was edited and isn't reset holds one edit's lines, even if force had to choose
// among several.
pub spec fn Run.invents_nothing(self) -> Bool {
  after = @after() else return true
  every name, _ in after.regions {
    if @keeps_edits(name) {
      any old_name, held in @before().regions {
        @description.current_names.get(old_name) == name
          and is_edited(old_name, held)
          and (@has_kept(after, old_name, held) or @has_caught_up(after, old_name, held))
      }
    }
  }
}

pub spec fn Run.has_kept(self, after: Reading, old_name: Text, held: Held) -> Bool {
  @description.current_names.get(old_name) is some(name)
    and after.regions.get(name) is some(kept)
    and text_of(kept.items) == text_of(held.items)
    and is_edited(name, kept)
}

// Whether the region was accepted, and is written as today's default, which has the same lines.
pub spec fn Run.has_caught_up(self, after: Reading, old_name: Text, held: Held) -> Bool {
  @description.current_names.get(old_name) is some(name)
    and @accepts(name, held)
    and after.regions.get(name) == default_of(name, @description, @encoding())
    and lf_text_of(default_items(name, @description)) == lf_text_of(held.items)
}

// Accepting a pinned region does nothing.
pub spec fn Run.accepts(self, name: Text, held: Held) -> Bool {
  @choices.accept.has(name) and held.default is not none
}

pub spec fn Run.is_reset(self, old_name: Text) -> Bool {
  @description.current_names.get(old_name) is some(name) and @choices.reset.has(name)
}

// Each edited region that's reset is an orphan, even if it's merged or left out. Wherever a reset
// region is written, it's just today's default.
pub spec fn Run.resets(self) -> Bool {
  after = @after() else return true
  (every old_name, held in @before().regions {
    if is_edited(old_name, held) and @is_reset(old_name) {
      holds(@outcome.orphans(), old_name, text_of(held.items))
    }
  })
    and every name, held in after.regions {
      if @choices.reset.has(name) {
        held == default_of(name, @description, @encoding()) and not is_edited(name, held)
      }
    }
}

// A region that's still edited has the marker that came with its lines.
pub spec fn Run.remembers_defaults(self) -> Bool {
  after = @after() else return true
  every name, kept in after.regions {
    if is_edited(name, kept) {
      any old_name, held in @before().regions {
        @description.current_names.get(old_name) == name
          and is_edited(old_name, held)
          and text_of(kept.items) == text_of(held.items)
          and @has_marked(name, held, kept)
      }
    }
  }
}

// The marker has the default that the region was last given, or today's if it's accepted, or else
// none if that would make it look untouched. An accepted one isn't edited if it's today's default.
pub spec fn Run.has_marked(self, name: Text, held: Held, kept: Held) -> Bool {
  today = default_items(name, @description)
  given: u64? = if @accepts(name, held) { fingerprint_of(name, today) } else { held.default }
  (if given == fingerprint_of(name, kept.items) {
    kept.default is none
  } else {
    kept.default == given
  }) and not (@accepts(name, held) and outline_of(kept.items) == outline_of(today))
}

pub spec fn holds(orphans: [Orphan], region: Text?, text: [u8]) -> Bool {
  any orphan in orphans { orphan.region == region and orphan.text.bytes == text }
}

// An edit outside the regions is a conflict, or with force an orphan. A broken marker is a
// conflict.
pub spec fn Run.reports_outside_edits(self) -> Bool {
  before = @before()
  if before.is_broken { return @outcome is :conflicts([_]) }
  if @is_forced {
    every text in before.outside_edits { text.size == 0 or holds(@outcome.orphans(), none, text) }
  } else {
    before.outside_edits.size == 0 or @outcome is :conflicts(_)
  }
}

// The new text has just the described lines and regions outside. Each region in it is described,
// and holds just its new default, unless it was edited under its name or a former one, and isn't
// reset.
pub spec fn Run.follows_defaults(self) -> Bool {
  after = @after() else return true
  after.outside == ended_items(items_of(@description.top), @encoding().ending())
    and every name, held in after.regions {
      @description.regions.has(name)
        and (@keeps_edits(name)
          or (held == default_of(name, @description, @encoding()) and not is_edited(name, held)))
    }
}

pub spec fn default_of(name: Text, description: Description, encoding: Encoding) -> Held {
  items = default_items(name, description)
  Held { default: fingerprint_of(name, items), items: ended_items(items, encoding.ending()) }
}

pub spec fn default_items(name: Text, description: Description) -> [Item] {
  items_of(if description.regions.get(name) is some(declared) { declared.default } else { [] })
}

pub spec fn Run.keeps_edits(self, name: Text) -> Bool {
  @was_edited(name) and not @choices.reset.has(name)
}

pub spec fn Run.was_edited(self, name: Text) -> Bool {
  any old_name, held in @before().regions {
    @description.current_names.get(old_name) == name and is_edited(old_name, held)
  }
}

// The new text has no broken marker and no edit outside its regions, and keeps the file's encoding.
pub spec fn Run.reads_back(self) -> Bool {
  text = @outcome.text() else return true
  text.size > 0
    and reading_of(text, @description.style).is_intact()
    and encoding_of(text) == @encoding()
}

// The new text is up to date and meets the choices, and such a file is returned as it is. So a
// second run changes nothing, with the same choices or none.
pub spec fn Run.brings_up_to_date(self) -> Bool {
  (if @outcome.text() is some(text) { is_up_to_date(@description, text) and @is_met_by(text) })
    and if is_up_to_date(@description, @file) and @is_met_by(@file) {
      @outcome is :clean(same) and same.bytes == @file
    }
}

// A file that's up to date but for its markers is laid out again with just the regions that it has.
pub spec fn Run.only_rewrites_markers(self) -> Bool {
  if reads_as_up_to_date(@description, @file) and @is_met_by(@file) {
    @outcome is :clean(text) and text.bytes == file_of(@description, @encoding(), @before().regions)
  }
}

// Whether the file has no edited region that the choices would reset, or give another default.
pub spec fn Run.is_met_by(self, file: [u8]) -> Bool {
  every name, held in reading_of(file, @description.style).regions {
    if is_edited(name, held) {
      not @choices.reset.has(name)
        and if @accepts(name, held) {
          held.default == fingerprint_of(name, default_items(name, @description))
        }
    }
  }
}

// Whether the file is just as the package would write it, whatever lines its edited regions have.
pub spec fn is_up_to_date(description: Description, file: [u8]) -> Bool {
  opaque
  reads_as_up_to_date(description, file)
    and file == file_of(description, encoding_of(file), reading_of(file, description.style).regions)
}

// The same, however its markers are spelled, and whatever hints they have.
pub spec fn reads_as_up_to_date(description: Description, file: [u8]) -> Bool {
  opaque
  reading = reading_of(file, description.style)
  encoding = encoding_of(file)
  file.size > 0
    and reading.is_intact()
    and reading.outside == ended_items(items_of(description.top), encoding.ending())
    and every name, held in reading.regions {
      description.regions.has(name)
        and if is_edited(name, held) {
          every inner, _ in reading.regions {
            if holds_slot(held.items, inner) { has_no_other_place(inner, description, reading) }
          }
        } else {
          held == default_of(name, description, encoding)
        }
    }
}

pub spec fn has_no_other_place(name: Text, description: Description, reading: Reading) -> Bool {
  description.regions.get(name) is some(declared)
    and declared.parent is some(parent)
    and not (reading.regions.get(parent) is some(held) and not is_edited(parent, held))
}

// Whatever is returned as an orphan was edited, or may have been pasted in. It's a region that
// isn't described or is reset, or with force, something that would have been a conflict.
pub spec fn Run.orphans_only_with_cause(self) -> Bool {
  before = @before()
  (@outcome is not :orphaned(_, [])) and every orphan in @outcome.orphans() {
    if orphan.region is some(old_name) {
      before.regions.get(old_name) is some(held)
        and if is_edited(old_name, held) {
          not @description.current_names.has(old_name)
            or @is_reset(old_name)
            or (@is_forced and @is_stuck(old_name))
        } else {
          @may_be_pasted(old_name, held)
        }
    } else {
      @is_forced and before.outside_edits.size > 0
    }
  }
}

// There are conflicts only for a broken marker or, without force, for an edit outside the regions
// or an edited region that's stuck.
pub spec fn Run.refuses_only_with_cause(self) -> Bool {
  :conflicts(conflicts) = @outcome else return true
  before = @before()
  if conflicts.size == 0 { return false }
  if before.is_broken { return true }
  not @is_forced
    and (before.outside_edits.size > 0
      or any old_name, held in before.regions { is_edited(old_name, held) and @is_stuck(old_name) })
}

// Whether the region is still described and isn't reset, but has no place, or becomes one with
// another edited one.
pub spec fn Run.is_stuck(self, old_name: Text) -> Bool {
  name = @description.current_names.get(old_name) else return false
  if @choices.reset.has(name) { return false }
  not @has_place(name) or any other, held in @before().regions {
    other != old_name and @description.current_names.get(other) == name and is_edited(other, held)
  }
}

// Whether each edited region that the description puts around this one, at any depth, already has
// markers for the next region on the way in, under its name or a former one. One that's reset
// doesn't count as edited.
pub spec fn Run.has_place(self, name: Text) -> Bool {
  decreases rank(name, @description.regions)

  declared = @description.regions.get(name) else return false
  parent = declared.parent else return true
  @has_place(parent) and every old_parent, held in @before().regions {
    if @description.current_names.get(old_parent) == parent
        and is_edited(old_parent, held)
        and not @choices.reset.has(parent) {
      any inner, _ in @before().regions {
        holds_slot(held.items, inner) and @description.current_names.get(inner) == name
      }
    }
  }
}

// A described region is left out of the new text only if it has no place.
pub spec fn Run.writes_regions(self) -> Bool {
  after = @after() else return true
  every name, _ in @description.regions {
    if @has_place(name) { after.regions.has(name) }
  }
}

pub spec fn Run.keeps_every_rule(self) -> Bool {
  @keeps_handwriting()
    and @returns_pasted_regions()
    and @drops_only_generated_regions()
    and @invents_nothing()
    and @resets()
    and @remembers_defaults()
    and @reports_outside_edits()
    and @follows_defaults()
    and @writes_regions()
    and @reads_back()
    and @brings_up_to_date()
    and @only_rewrites_markers()
    and @orphans_only_with_cause()
    and @refuses_only_with_cause()
}

pub spec fn Run.before(self) -> Reading { reading_of(@file, @description.style) }

pub spec fn Run.after(self) -> Reading? { reading_of(try @outcome.text(), @description.style) }

pub spec fn Run.encoding(self) -> Encoding { encoding_for(@description, @file) }

pub spec fn encoding_for(description: Description, file: [u8]) -> Encoding {
  if file.size == 0 { description.encoding } else { encoding_of(file) }
}

// ## A survey, judged by a forced run on the same file

// There's an entry for each described region, in the description's order.
pub spec fn Run.is_surveyed_by(self, entries: [Entry]) -> Bool {
  after = @after() else return false
  entries.size == @description.regions.size and every i, entry in entries {
    entry.name == @description.regions.key_at(i)
      and @is_told_by(entry, after)
      and @does_as_told(entry, after)
  }
}

// The entry has today's default, and the first state that fits. If the file has the region, it has
// its lines, which are edited ones if there are any.
pub spec fn Run.is_told_by(self, entry: Entry, after: Reading) -> Bool {
  name = entry.name
  default = text_of(default_items(name, @description))
  entry.default.bytes == joined(ended_lines(default, @encoding().ending()))
    and (entry.state is :left_out) == not after.regions.has(name)
    and if entry.in_file is some(in_file) {
      any old_name, held in @before().regions {
        @description.current_names.get(old_name) == name
          and in_file.text.bytes == text_of(held.items)
          and is_edited(old_name, held) == @was_edited(name)
          and (entry.state is :left_out or entry.state == @state_of(name, old_name, held))
      }
    } else {
      entry.state is :left_out | :new and every old_name, _ in @before().regions {
        @description.current_names.get(old_name) != name
      }
    }
}

pub spec fn Run.state_of(self, name: Text, old_name: Text, held: Held) -> State {
  if not is_edited(old_name, held) { return :untouched }
  if held.default is none { return :pinned }
  if is_todays(held.default, name, @description) { :edited } else { :behind }
}

// Whether this is the fingerprint of today's default, under the region's name or a former one.
pub spec fn is_todays(default: u64?, name: Text, description: Description) -> Bool {
  any known, current in description.current_names {
    current == name and default == fingerprint_of(known, default_items(name, description))
  }
}

// Whatever a survey says of a region, that's what the run writes in it.
pub spec fn Run.does_as_told(self, entry: Entry, after: Reading) -> Bool {
  written = after.regions.get(entry.name)
  match entry.state {
    :left_out => written is none
    :new | :untouched => written == default_of(entry.name, @description, @encoding())
    :pinned | :behind | :edited => written is some(kept)
      and is_edited(entry.name, kept)
      and entry.in_file is some(in_file)
      and text_of(kept.items) == in_file.text.bytes
  }
}
