// Carries handwritten text into a file's next version, and accounts for any that's left over.

import ./conflict { Conflict, Problem }
import ./description { Description }
import ./encoding { Encoding }
import ./merge
import ./piece { has_lines, own_text }
import ./reader { Found, OutsideEdit, Previous }
import ./writer

// Handwritten text that isn't in the new file. It's returned only this once, so save it before you
// replace the file. `line` is where it began in the previous file.
//
// A region's text leaves out its nested regions, which are carried or orphaned by themselves. If
// `region` is none, the text is a whole stretch between regions, with its generated lines too.
pub data Orphan { region: Text?, line: Int, text: Text }

pub type Outcome =
  // The new text holds everything that was handwritten.
  | clean(text: Text)
  // The new text holds everything but the orphans, of which there's at least one.
  | orphaned(text: Text, orphans: List<Orphan>)
  // There's no new text, and the file should be left alone. These are in order of their lines.
  | conflicts(List<Conflict>)

pub fn first_version(description: Description) -> Text {
  var contents = merge.contents(description, Previous {}, Map())
  writer.write(description, description.encoding, edit contents)
}

// If `is_forced`, text that would be a conflict becomes an orphan, unless a marker is broken.
pub fn next_version(description: Description, file: Str, is_forced: Bool) -> Outcome {
  previous = reader.parse(file, description.style) catch e { return :conflicts([e]) }
  encoding = if file.is_empty() { description.encoding } else { Encoding.of_file(file) }
  carry_over(description, previous, encoding, is_forced)
}

fn carry_over(
  description: Description,
  previous: Previous,
  encoding: Encoding,
  is_forced: Bool,
) -> Outcome {
  // Handwritten text is never lost.
  claim every name, found in previous.regions {
    if found.is_edited {
      match result {
        :clean(text) => has_lines(text, found.pieces)
        :orphaned(text, orphans) => has_lines(text, found.pieces) or holds(orphans, name, found)
        :conflicts(conflicts) => conflicts.size > 0
      }
    }
  }

  // Nor is an edit outside the regions.
  claim every outside in previous.outside_edits {
    if is_forced {
      outside.text.is_empty()
        or (result is :orphaned(_, orphans)
          and any orphan in orphans { orphan.text == outside.text })
    } else {
      result is :conflicts(conflicts) and conflicts.has(outside.conflict)
    }
  }

  // Without force, the only orphans are regions that no longer exist by any name.
  claim if not is_forced and result is :orphaned(_, orphans) {
    every orphan in orphans { is_gone(orphan, description) }
  }

  // It doesn't refuse a forced run, or a file that nobody has edited.
  claim if is_forced { result is not :conflicts(_) }
  claim if previous.outside_edits.is_empty()
      and every _, found in previous.regions { not found.is_edited } {
    result is :clean(_)
  }

  sources = merge.sources(description, previous)
  var unwritten = merge.contents(description, previous, sources)
  text = writer.write(description, encoding, edit unwritten)

  var conflicts = List<Conflict>(), orphans = List<Orphan>()
  for at, outside in previous.outside_edits {
    invariant not is_forced or conflicts.is_empty()
    invariant every done in previous.outside_edits[..at] {
      is_reported(done, is_forced, conflicts, orphans)
    }

    if not is_forced {
      conflicts.push(outside.conflict)
    } else if not outside.text.is_empty() {
      orphans.push(Orphan { region: none, line: outside.conflict.line, text: outside.text })
    }
  }

  for old_name, found in previous.regions {
    invariant not is_forced or conflicts.is_empty()
    invariant every done in previous.outside_edits {
      is_reported(done, is_forced, conflicts, orphans)
    }

    invariant conflicts.size > 0 or every done, held in previous.regions {
      if held.is_edited and not _rest.has(done) {
        has_lines(text, held.pieces) or holds(orphans, done, held)
      }
    }

    if not found.is_edited { continue }
    if description.current_names.get(old_name) is some(name) {
      problem: Problem = if sources[name] != old_name {
        :both_edited(old_name, sources[name])
      } else if unwritten.has(name) {
        :no_place(old_name)
      } else {
        continue
      }

      if not is_forced {
        conflicts.push(Conflict { line: found.line, problem })
        continue
      }
    }

    orphans.push(Orphan { region: old_name, line: found.line, text: own_text(found.pieces) })
  }

  if not conflicts.is_empty() {
    return :conflicts(conflicts.sorted_by(conflict => conflict.line))
  }

  if orphans.is_empty() { return :clean(text) }
  :orphaned(text, orphans.sorted_by(orphan => orphan.line))
}

spec fn holds(orphans: [Orphan], name: Str, found: Found) -> Bool {
  any orphan in orphans {
    orphan.region == name and orphan.text == own_text(found.pieces)
  }
}

spec fn is_gone(orphan: Orphan, description: Description) -> Bool {
  orphan.region is some(name) and not description.current_names.has(name)
}

spec fn is_reported(
  outside: OutsideEdit,
  is_forced: Bool,
  conflicts: [Conflict],
  orphans: [Orphan],
) -> Bool {
  if is_forced {
    outside.text.is_empty() or any orphan in orphans { orphan.text == outside.text }
  } else {
    conflicts.has(outside.conflict)
  }
}
