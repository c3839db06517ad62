import regen { Description, Part, Style }

pub fn describe(parts: [Part]) -> Description { Description(Style { open: "#" }, parts) }

// Leaves out the fingerprints, so that a test can spell out the rest of a file.
pub fn bare(file: Str) -> Text {
  file.split('\n')
    .map(line => {
      line.split(' ')
        .filter(word => not word.starts_with("default=") and not word.starts_with("above="))
        .join(" ")
    })
    .join("\n")
}
