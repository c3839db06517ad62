// Carries handwritten text into a file's next version, and accounts for any that's left over.

import ./conflict { Conflict }
import ./description { Description }
import ./encoding { Encoding }
import ./merge
import ./piece { own_text }
import ./reader { Previous }
import ./writer

// Handwritten text that isn't in the new file. It's returned only this once, so save it before you
// replace the file. `line` is where it began in the previous file.
pub data Orphan { region: Text, line: Int, text: Text }

pub type Outcome =
  // The new text holds everything that was handwritten.
  | clean(text: Text)
  // The new text holds everything but the orphans, of which there's at least one.
  | orphaned(text: Text, orphans: List<Orphan>)
  // There's no new text, and the file should be left alone. These are in order of their lines.
  | conflicts(List<Conflict>)

pub fn first_version(description: Description) -> Text {
  var contents = merge.contents(description, Previous {}, Map())
  writer.write(description, description.encoding, edit contents)
}

pub fn next_version(description: Description, file: Str) -> Outcome {
  previous = reader.parse(file, description.style) catch e { return :conflicts([e]) }
  sources = merge.sources(description, previous)
  var unwritten = merge.contents(description, previous, sources)
  encoding = if file.is_empty() { description.encoding } else { Encoding.of_file(file) }
  text = writer.write(description, encoding, edit unwritten)

  var conflicts = previous.outside_edits.map(outside => outside.conflict), orphans = List<Orphan>()
  for old_name, found in previous.regions {
    if not found.is_edited { continue }
    name = description.current_names.get(old_name) else {
      orphans.push(Orphan { region: old_name, line: found.line, text: own_text(found.pieces) })
      continue
    }

    if sources[name] != old_name {
      conflicts.push(Conflict { line: found.line, problem: :both_edited(old_name, sources[name]) })
    } else if unwritten.has(name) {
      conflicts.push(Conflict { line: found.line, problem: :no_place(old_name) })
    }
  }

  conflicts.sort_by(one => one.line)
  if not conflicts.is_empty() { return :conflicts(conflicts) }
  if orphans.is_empty() { :clean(text) } else { :orphaned(text, orphans) }
}
