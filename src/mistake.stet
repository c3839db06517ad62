// Why the package refuses what a generator gives it.

// A fault in the generator, and not in anyone's file.
pub type Mistake =
  | bad_name(name: Text)
  | repeated_name(name: Text)
  | bad_indent(region: Text)
  | looks_like_marker(line: Text)

Mistake is Shown {
  fn text(self) -> Text {
    match self {
      :bad_name(name) => "the name \"{name}\" can't stand in a comment as one word"
      :repeated_name(name) => "the name {name} is used twice"
      :bad_indent(region) => "region {region} has an indent that isn't all spaces and tabs"
      :looks_like_marker(line) => "this generated line would be read as a marker: {line}"
    }
  }
}
