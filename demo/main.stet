// A small generator that uses the package. It writes a Python class with a setter for each field,
// and leaves regions for imports, checks and methods.

import cli
import io
import regen { Description, Entry, Orphan, Part, Style, lines, region }

// Writes a Python class to FILE, keeping what was written by hand in its regions.
data Options {
  file: cli.File,
  fields: List<Text>,  // a name, or NEW=OLD to rename one
  force: Bool,         // move conflicting text to FILE.orphans
  reset: List<Text>,   // give this region today's default, and move its edits to FILE.orphans
  accept: List<Text>,  // keep this region's text, though its default has changed
  survey: Bool,        // only show how each region stands
}
  where not survey or (not force and reset.is_empty() and accept.is_empty()),
    "--survey changes nothing, so it can't go with --force, --reset or --accept"

Options is cli.Cli {
  file as "FILE", fields as "FIELD", reset as "--reset REGION", accept as "--accept REGION"
}

fn describe(fields: [Text]) -> Description {
  var parts: List<Part> = [
    lines("# Generated. Write only between a regen:begin and its regen:end."),
    region("imports", hint: "Put your own imports here"),
    lines("\nclass Record:"),
  ]

  for field in fields {
    (name, old_name) = field.cut('=')
    formerly: List<Text> = if old_name is some(was) { ["check.{was}"] } else { [] }
    parts += [
      lines("    def set_{name}(self, value):"),
      region("check.{name}", [lines("        assert value is not None")], "        ", formerly),
      lines("        self.{name} = value\n\n"),
    ]
  }

  parts.push(region("methods", [lines("    pass")], indent: "    "))
  Description(Style { open: "#" }, parts)
}

fn save_orphans(path: Path, orphans: [Orphan]) {
  report = orphans.map(orphan => {
    "# from line {orphan.line}, in {orphan.region else "generated text"}\n{orphan.text.trim_suffix("\n")}\n"
  })

  io.append_lines("{path}.orphans", report.join(""))
  Console.print("moved {orphans.size.with_noun("orphan", "orphans")} to {path}.orphans")
}

fn print_entry(entry: Entry) {
  place = if entry.in_file is some(in_file) { ", line {in_file.line}" } else { "" }
  Console.print("{entry.name}: {entry.state}{place}")
  if entry.state is :untouched { return }
  for line in (entry.in_file?.text else "").lines() { Console.print("  yours   | {line}") }
  for line in entry.default.lines() { Console.print("  default | {line}") }
}

// Says which of today's defaults the file doesn't have, unless someone chose that.
fn warnings(description: Description, text: Str) -> List<Text> {
  regen.survey(description, text).filter_map(entry => match entry.state {
    :behind => "region {entry.name} is behind: see --survey, then --reset or --accept it"
    :left_out => "region {entry.name} is left out: --reset the edited region around it"
    :new | :untouched | :pinned | :edited => none
  })
}

fn main() -> u8 {
  options = cli.read<Options>("demo") catch e { return cli.report(e) }
  path = options.file.path()
  description = describe(options.fields)
  previous = io.read_text(path) catch io.Error { reason: :missing, .. } { "" }
  if options.survey {
    entries = regen.survey(description, previous) catch conflict {
      io.print_error("{path}: {conflict}")
      return 1
    }

    for entry in entries { print_entry(entry) }
    return 0
  }

  outcome = regen.regenerate_with(
    description, previous, options.reset, options.accept, options.force,
  ) catch mistake {
    io.print_error("demo: {mistake}")
    return 2
  }

  new_text = match outcome {
    :clean(text) => text
    :orphaned(text, orphans) => {
      save_orphans(path, orphans)  // This comes first, so that a crash can't lose them.
      text
    }
    :conflicts(conflicts) => {
      for conflict in conflicts { io.print_error("{path}: {conflict}") }
      return 1
    }
  }

  if new_text != previous { io.save(path, new_text) }
  for warning in warnings(description, new_text) { io.print_error("{path}: {warning}") }
  0
}
