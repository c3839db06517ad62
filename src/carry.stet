// Carries handwritten text into a file's next version, and accounts for any that's left over.

import ./conflict { Conflict, Problem }
import ./description { Description }
import ./encoding { Encoding }
import ./merge { Merged, are_sources }
import ./piece { has_lines, items_of, own_text, same_lines, text_of }
import ./reader { Found, OutsideEdit, Previous }
import ./writer

// Handwritten text that isn't in the new file. It's returned only this once, so save it before you
// replace the file. `line` is where it began in the previous file.
//
// A region's text leaves out its nested regions, which are carried or orphaned by themselves. If
// `region` is none, the text is a whole stretch between regions, with its generated lines too.
pub data Orphan { region: Text?, line: Int, text: Text }

pub type Outcome =
  // The new text holds everything that was handwritten.
  | clean(text: Text)
  // The new text holds everything but the orphans, of which there's at least one.
  | orphaned(text: Text, orphans: List<Orphan>)
  // There's no new text, and the file should be left alone. These are in order of their lines.
  | conflicts(List<Conflict>)

pub fn first_version(description: Description) -> Text {
  var contents = merge.merge(description, Previous {}).contents
  writer.write(description, description.encoding, edit contents)
}

// If `is_forced`, text that would be a conflict becomes an orphan, unless a marker is broken.
pub fn next_version(description: Description, file: Str, is_forced: Bool) -> Outcome {
  previous = reader.parse(file, description.style) catch e { return :conflicts([e]) }
  encoding = if file.is_empty() { description.encoding } else { Encoding.of_file(file) }
  carry_over(description, previous, encoding, is_forced)
}

fn carry_over(
  description: Description,
  previous: Previous,
  encoding: Encoding,
  is_forced: Bool,
) -> Outcome {
  proved require previous.is_well_formed(description.style)
  claim never panics except ["deep recursion"]

  // Handwritten text is never lost.
  claim every name, found in previous.regions {
    if found.is_edited {
      match result {
        :clean(text) => has_lines(text, found.pieces)
        :orphaned(text, orphans) => has_lines(text, found.pieces) or holds(orphans, name, found)
        :conflicts(conflicts) => conflicts.size > 0
      }
    }
  }

  // Nor is an edit outside the regions.
  claim every outside in previous.outside_edits {
    if is_forced {
      outside.text.is_empty()
        or (result is :orphaned(_, orphans)
          and any orphan in orphans { orphan.text == outside.text })
    } else {
      result is :conflicts(conflicts) and conflicts.has(outside.conflict)
    }
  }

  // Without force, the only orphans are regions that no longer exist by any name.
  claim if not is_forced and result is :orphaned(_, orphans) {
    every orphan in orphans { is_gone(orphan, description) }
  }

  // It doesn't refuse a forced run, or a file that nobody has edited.
  claim if is_forced { result is not :conflicts(_) }
  claim if previous.outside_edits.is_empty()
      and every _, found in previous.regions { not found.is_edited } {
    result is :clean(_)
  }

  var merged = merge.merge(description, previous)
  spec chosen = merged.contents
  text = writer.write(description, encoding, edit merged.contents)
  prove every old_name, found in previous.regions {
    if found.is_edited and is_carried(old_name, description, merged) {
      has_lines(text, found.pieces)
    }
  } by {
    name = description.current_names[old_name]
    prove has_lines(text, chosen[name].pieces) and same_lines(chosen[name].pieces, found.pieces)
  }

  outcome(text, description, previous, merged, is_forced)
}

// Reports whatever didn't get into `text`. `rest` has only the contents that weren't written.
fn outcome(
  take text: Text,
  description: Description,
  previous: Previous,
  rest: Merged,
  is_forced: Bool,
) -> Outcome {
  spec orphans = result.orphan_list()
  proved require are_sources(rest.sources, description, previous)
  claim match result {
    :clean(new) => new == old text
    :orphaned(new, _) => new == old text and orphans.size > 0
    :conflicts(conflicts) => conflicts.size > 0
  }

  claim (result is :conflicts(_))
    == (not is_forced
      and (previous.outside_edits.size > 0 or any name, found in previous.regions {
        found.is_edited
          and description.current_names.has(name)
          and not is_carried(name, description, rest)
      }))

  claim if result is not :conflicts(_) {
    (every name, found in previous.regions {
      if found.is_edited {
        is_carried(name, description, rest) or holds(orphans, name, found)
      }
    }) and every outside in previous.outside_edits { is_reported(outside, true, [], orphans) }
  }

  claim if result is :conflicts(conflicts) {
    every outside in previous.outside_edits { conflicts.has(outside.conflict) }
  }

  claim every orphan in orphans { is_due(orphan, description, previous, rest, is_forced) }

  var conflicts = List<Conflict>(), lost = List<Orphan>()
  for at, outside in previous.outside_edits {
    invariant conflicts.size == if is_forced { 0 } else { at }
    invariant every done in previous.outside_edits[..at] {
      is_reported(done, is_forced, conflicts, lost)
    }

    invariant every orphan in lost { is_due(orphan, description, previous, rest, is_forced) }

    if not is_forced {
      conflicts.push(outside.conflict)
    } else if not outside.text.is_empty() {
      lost.push(Orphan { region: none, line: outside.conflict.line, text: outside.text })
    }
  }

  for old_name, found in previous.regions {
    invariant (conflicts.size > 0)
      == (not is_forced
        and (previous.outside_edits.size > 0 or any done, held in previous.regions {
          not _rest.has(done)
            and held.is_edited
            and description.current_names.has(done)
            and not is_carried(done, description, rest)
        }))

    invariant every done in previous.outside_edits { is_reported(done, is_forced, conflicts, lost) }
    invariant every orphan in lost { is_due(orphan, description, previous, rest, is_forced) }
    invariant conflicts.size > 0 or every done, held in previous.regions {
      if held.is_edited and not _rest.has(done) {
        is_carried(done, description, rest) or holds(lost, done, held)
      }
    }

    if not found.is_edited { continue }
    if description.current_names.get(old_name) is some(name) {
      problem: Problem = if rest.sources[name] != old_name {
        :both_edited(old_name, rest.sources[name])
      } else if rest.left_out.has(name) or rest.contents.has(name) {
        :no_place(old_name)
      } else {
        continue
      }

      if not is_forced {
        conflicts.push(Conflict { line: found.line, problem })
        continue
      }
    }

    lost.push(Orphan { region: old_name, line: found.line, text: own_text(found.pieces) })
  }

  if not conflicts.is_empty() {
    return :conflicts(conflicts.sorted_by(conflict => conflict.line))
  }

  if lost.is_empty() { return :clean(text) }
  :orphaned(text, lost.sorted_by(orphan => orphan.line))
}

pub spec fn Outcome.orphan_list(self) -> [Orphan] {
  if self is :orphaned(_, orphans) { orphans } else { [] }
}

// Whether the region's content was chosen, and then written.
spec fn is_carried(old_name: Text, description: Description, rest: Merged) -> Bool {
  description.current_names.get(old_name) is some(name)
    and rest.sources.get(name) == old_name
    and not rest.left_out.has(name)
    and not rest.contents.has(name)
}

spec fn is_due(
  orphan: Orphan,
  description: Description,
  previous: Previous,
  rest: Merged,
  is_forced: Bool,
) -> Bool {
  name = orphan.region else return is_forced and previous.outside_edits.size > 0
  previous.regions.get(name) is some(found)
    and found.is_edited
    and not is_carried(name, description, rest)
    and (is_forced or not description.current_names.has(name))
}

spec fn holds(orphans: [Orphan], name: Str, found: Found) -> Bool {
  any orphan in orphans {
    orphan.region == name and orphan.text.bytes == text_of(items_of(found.pieces))
  }
}

spec fn is_gone(orphan: Orphan, description: Description) -> Bool {
  orphan.region is some(name) and not description.current_names.has(name)
}

spec fn is_reported(
  outside: OutsideEdit,
  is_forced: Bool,
  conflicts: [Conflict],
  orphans: [Orphan],
) -> Bool {
  if is_forced {
    outside.text.is_empty() or any orphan in orphans { orphan.text == outside.text }
  } else {
    conflicts.has(outside.conflict)
  }
}
