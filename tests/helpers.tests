import regen { Conflict, Description, Orphan, Outcome, Part, Style }
import regen { generate, regenerate, regenerate_forced, regenerate_with, region, survey }

pub const known_styles: List<Style> = [
  Style { open: "#" },
  Style { open: "//" },
  Style { open: "--" },
  Style { open: ";" },
  Style { open: "%" },
  Style { open: "/*", close: "*/" },
  Style { open: "(*", close: "*)" },
  Style { open: "<!--", close: "-->" },
]

// A file can change to one of these, but not back.
pub const own_styles: List<Style> = [
  Style { open: "REM" },
  Style { open: "#", close: "#" },
  Style { open: "\{#", close: "#}" },
]

pub fn describe(parts: [Part]) -> Description { Description(Style { open: "#" }, parts) }

// Leaves out the fingerprints, so that a test can spell out the rest of a file.
pub fn bare(file: Str) -> Text {
  file.split('\n')
    .map(line => {
      line.split(' ')
        .filter(word => not word.starts_with("default=") and not word.starts_with("above="))
        .join(" ")
    })
    .join("\n")
}

// Regenerates a file that should have no orphans or conflicts, and checks that it's then up to
// date.
pub fn clean(description: Description, file: Str) -> Text {
  outcome = regenerate(description, file)
  :clean(text) = outcome else panic("not clean: {outcome}")
  expect regenerate(description, text) == :clean(text)
  text
}

// Regenerates a file that should have no conflicts, and checks that the result stays as it is, with
// the same choices or none.
pub fn settle(
  description: Description,
  file: Str,
  reset: [Text] = [],
  accept: [Text] = [],
  is_forced: Bool = false,
) -> (Text, List<Orphan>) {
  (text, orphans) = text_and_orphans(regenerate_with(description, file, reset, accept, is_forced))
  expect regenerate_with(description, text, reset, accept, is_forced) == :clean(text)
  expect regenerate(description, text) == :clean(text)
  (text, orphans)
}

// Returns the broken marker that stops a survey, and checks that it stops a run, forced or not.
pub fn refusal(description: Description, file: Str) -> Conflict? {
  _ = survey(description, file) catch conflict {
    expect regenerate(description, file) == :conflicts([conflict])
    expect regenerate_forced(description, file) == :conflicts([conflict])
    return conflict
  }

  none
}

pub fn text_and_orphans(outcome: Outcome) -> (Text, List<Orphan>) {
  match outcome {
    :clean(text) => (copy text, List<Orphan>())
    :orphaned(text, orphans) => (copy text, copy orphans)
    :conflicts(conflicts) => panic("expected a new text, but got {conflicts}")
  }
}

// Returns the text's lines, each with its ending.
pub fn split_lines(text: Str) -> List<Text> { text.split_inclusive('\n').map(line => copy line) }

pub fn without_ending(line: Str) -> Text { line.strip_suffix("\r\n") else line.trim_suffix("\n") }

// Returns the lines that aren't markers, with a space between them.
pub fn code(file: Str) -> Text {
  file.lines().filter(line => not line.contains("regen:")).join(" ")
}

// Returns a region along with its markers.
pub fn block(file: Str, name: Str) -> Text {
  start = file.bytes.find_bytes("# regen:begin {name} ") else panic("no region {name}")
  last = "# regen:end {name}\n"
  file[start..(file.bytes.find_bytes(last) else panic("no end of {name}")) + last.size]
}

// Returns the region `check` with its markers, as it stands in another generated file.
pub fn copied(default: [Part]) -> Text {
  block(generate(describe([region("check", default)])), "check")
}

// Returns each region's name and state, as in "a new, b edited".
pub fn states(description: Description, file: Str) -> Text {
  survey(description, file).map(entry => "{entry.name} {entry.state}").join(", ")
}

// Deletes the `default=` word of a region's marker.
pub fn pin(file: Str, name: Str) -> Text {
  word = block(file, name).words().get(3) else panic("{name} has no default")
  file.replace(" {word}", "")
}
