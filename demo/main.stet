// A small generator that uses the package. It writes a Python class with a setter for each field,
// and leaves regions for imports, checks and methods.

import cli
import io
import regen { Description, Orphan, Part, Style, lines, region }

// Writes a Python class to FILE, keeping what was written by hand in its regions.
data Options {
  file: cli.File,
  fields: List<Text>,  // a name, or NEW=OLD to rename one
  force: Bool,         // move conflicting text to FILE.orphans
}

Options is cli.Cli { file as "FILE", fields as "FIELD" }

fn describe(fields: [Text]) -> Description {
  var parts: List<Part> = [
    lines("# Generated. Write only between a regen:begin and its regen:end."),
    region("imports"),
    lines("\nclass Record:"),
  ]

  for field in fields {
    (name, old_name) = field.cut('=')
    formerly: List<Text> = if old_name is some(was) { ["check.{was}"] } else { [] }
    parts += [
      lines("    def set_{name}(self, value):"),
      region("check.{name}", [lines("        assert value is not None")], "        ", formerly),
      lines("        self.{name} = value\n\n"),
    ]
  }

  parts.push(region("methods", [lines("    pass")], indent: "    "))
  Description(Style { open: "#" }, parts)
}

fn save_orphans(path: Path, orphans: [Orphan]) {
  report = orphans.map(orphan => {
    "# from line {orphan.line}, in {orphan.region else "generated text"}\n{orphan.text.trim_suffix("\n")}\n"
  })

  io.append_lines("{path}.orphans", report.join(""))
  Console.print("moved {orphans.size.with_noun("orphan", "orphans")} to {path}.orphans")
}

fn main() -> u8 {
  options = cli.read<Options>("demo") catch e { return cli.report(e) }
  path = options.file.path()
  description = describe(options.fields)
  previous = io.read_text(path) catch io.Error { reason: :missing, .. } { "" }
  outcome = if options.force {
    regen.regenerate_forced(description, previous)
  } else {
    regen.regenerate(description, previous)
  }

  match outcome {
    :clean(text) => if text != previous { io.save(path, text) }
    :orphaned(text, orphans) => {
      save_orphans(path, orphans)  // This comes first, so that a crash can't lose them.
      io.save(path, text)
    }
    :conflicts(conflicts) => {
      for conflict in conflicts { io.print_error("{path}: {conflict}") }
      return 1
    }
  }

  0
}
