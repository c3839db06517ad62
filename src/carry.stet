// Carries handwritten text into a file's next version, and accounts for any that's left over.

import ./conflict { Conflict, Problem }
import ./description { Description }
import ./encoding { Encoding }
import ./merge
import ./piece { own_text }
import ./reader { Previous }
import ./writer

// Handwritten text that isn't in the new file. It's returned only this once, so save it before you
// replace the file. `line` is where it began in the previous file.
//
// A region's text leaves out its nested regions, which are carried or orphaned by themselves. If
// `region` is none, the text is a whole stretch between regions, with its generated lines too.
pub data Orphan { region: Text?, line: Int, text: Text }

pub type Outcome =
  // The new text holds everything that was handwritten.
  | clean(text: Text)
  // The new text holds everything but the orphans, of which there's at least one.
  | orphaned(text: Text, orphans: List<Orphan>)
  // There's no new text, and the file should be left alone. These are in order of their lines.
  | conflicts(List<Conflict>)

pub fn first_version(description: Description) -> Text {
  var contents = merge.contents(description, Previous {}, Map())
  writer.write(description, description.encoding, edit contents)
}

// If `is_forced`, text that would be a conflict becomes an orphan, unless a marker is broken.
pub fn next_version(description: Description, file: Str, is_forced: Bool) -> Outcome {
  previous = reader.parse(file, description.style) catch e { return :conflicts([e]) }
  encoding = if file.is_empty() { description.encoding } else { Encoding.of_file(file) }
  carry_over(description, previous, encoding, is_forced)
}

fn carry_over(
  description: Description,
  previous: Previous,
  encoding: Encoding,
  is_forced: Bool,
) -> Outcome {
  sources = merge.sources(description, previous)
  var unwritten = merge.contents(description, previous, sources)
  text = writer.write(description, encoding, edit unwritten)

  var conflicts = List<Conflict>(), orphans = List<Orphan>()
  for outside in previous.outside_edits {
    if not is_forced {
      conflicts.push(outside.conflict)
    } else if not outside.text.is_empty() {
      orphans.push(Orphan { region: none, line: outside.conflict.line, text: outside.text })
    }
  }

  for old_name, found in previous.regions {
    if not found.is_edited { continue }
    if description.current_names.get(old_name) is some(name) {
      problem: Problem = if sources[name] != old_name {
        :both_edited(old_name, sources[name])
      } else if unwritten.has(name) {
        :no_place(old_name)
      } else {
        continue
      }

      if not is_forced {
        conflicts.push(Conflict { line: found.line, problem })
        continue
      }
    }

    orphans.push(Orphan { region: old_name, line: found.line, text: own_text(found.pieces) })
  }

  if not conflicts.is_empty() {
    return :conflicts(conflicts.sorted_by(conflict => conflict.line))
  }

  if orphans.is_empty() { return :clean(text) }
  :orphaned(text, orphans.sorted_by(orphan => orphan.line))
}
