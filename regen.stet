// Emits generated files with named regions for handwritten text, carries those regions into each
// new version, and detects edits made outside them.

pub module

import ./src/style

// How a file writes a comment, as in `Style { open: "#" }` or `Style { open: "/*", close: "*/" }`.
// `Style.for_file("user.py")` knows the common kinds of file.
pub type Style = style.Style
