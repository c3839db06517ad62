// Why the package refuses what a generator gives it.

// A fault in the generator or its settings, and not in the file that's regenerated.
pub type Mistake =
  | bad_name(name: Text)
  | repeated_name(name: Text)
  | bad_indent(region: Text)
  | bad_hint(region: Text)
  | looks_like_marker(line: Text)
  | ends_in_cr(line: Text)
  | bad_open(open: Text)
  | bad_close(close: Text)
  | unknown_region(name: Text)
  | reset_and_accepted(name: Text)

Mistake is Shown {
  fn text(self) -> Text {
    match self {
      :bad_name(name) => "the name \"{name}\" can't stand in a comment as one word"
      :repeated_name(name) => "the name {name} is used twice"
      :bad_indent(region) => "region {region} has an indent that isn't all spaces and tabs"
      :bad_hint(region) => "region {region} has a hint that can't stand in its comment: use words "
        + "that could each name a region, with one space between them"
      :looks_like_marker(line) => "this generated line would be read as a marker: {line}"
      :ends_in_cr(line) =>
        "this generated line's text ends in a CR, which would be read as part of its ending: "
          + line.replace("\r", "\\r")
      :bad_open(open) => "a comment can't open with \"{open}\": use one or more characters, "
        + "with no spaces, control characters or regen: among them, and no byte order mark first"
      :bad_close(close) => "a comment can't close with \"{close}\": use text with no spaces or "
        + "control characters, or leave it empty if the comment runs to the end of its line"
      :unknown_region(name) => "no region is called {name} in today's description"
      :reset_and_accepted(name) => "region {name} can't be both reset and accepted"
    }
  }
}
