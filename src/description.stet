// What a generator wants a file to hold, checked so that it can be written and read back.

import ./encoding { Encoding, byte_order_mark, first_ends_in_crlf, with_ending }
import ./marker
import ./piece { Piece, Slot }
import ./style { Style }

pub type Part = lines(Text) | region(Region)
pub data Region { name: Text, default: List<Part>, indent: Text, formerly: List<Text> }

// A fault in the generator, and not in anyone's file.
pub type Mistake =
  | bad_name(name: Text)
  | repeated_name(name: Text)
  | bad_indent(region: Text)
  | looks_like_marker(line: Text)

Mistake is Shown {
  fn text(self) -> Text {
    match self {
      :bad_name(name) => "the name \"{name}\" can't stand in a comment as one word"
      :repeated_name(name) => "the name {name} is used twice"
      :bad_indent(region) => "region {region} has an indent that isn't all spaces and tabs"
      :looks_like_marker(line) => "this generated line would be read as a marker: {line}"
    }
  }
}

pub data Declared { parent: Text?, default: List<Piece> }

pub type Description {
  internal readonly style: Style,
  internal readonly top: List<Piece> = [],

  // A region comes before those that are nested in it.
  internal readonly regions: Map<Text, Declared> = Map(),

  // Leads from each region's name, and from each of its former names, to its name.
  internal readonly current_names: Map<Text, Text> = Map(),

  // For a new file. It's taken from the start of the generated text, and its first line ending.
  internal readonly encoding: Encoding = Encoding { has_mark: false, is_crlf: false },
  has_lines: Bool = false,
  has_line_ending: Bool = false,
}
  claim every _, name in @current_names { @regions.has(name) }

pub fn Description.new(take style: Style, parts: [Part]) -> Description fails Mistake {
  var description = Description { style }
  top = description.add_parts(parts, none)
  description.top = top
  description
}

fn Description.add_parts(edit self, parts: [Part], parent: Str?) -> List<Piece> fails Mistake {
  var pieces = List<Piece>()
  for part in parts {
    match part {
      :lines(text) => pieces.push(:lines(@checked_lines(text)))
      :region(region) => {
        @declare(region, parent)
        default = @add_parts(region.default, region.name)
        @regions[region.name].default = default
        pieces.push(:slot(Slot { name: region.name, indent: region.indent }))
      }
    }
  }

  pieces
}

fn Description.declare(edit self, region: Region, parent: Str?) fails Mistake {
  if not @style.can_hold(region.name) { fail :bad_name(region.name) }
  if not region.indent.trim_chars(marker.indentation).is_empty() { fail :bad_indent(region.name) }

  @regions[region.name] = Declared { parent, default: [] }

  // If a former name were still in use, each run would move that region's text again.
  for name in [region.name] + region.formerly {
    if @current_names.put(name, region.name) is not none { fail :repeated_name(name) }
  }
}

// Ends the last line too, so that a marker which follows has a line of its own.
fn Description.checked_lines(edit self, given: Str) -> Text fails Mistake {
  var text = given
  if not @has_lines and @regions.is_empty() {
    while text.strip_prefix(byte_order_mark) is some(rest) {
      @encoding.has_mark = true
      text = rest
    }
  }

  if not @has_line_ending and text.has('\n') {
    @encoding.is_crlf = first_ends_in_crlf(text)
    @has_line_ending = true
  }

  for line in text.split_inclusive('\n') {
    if marker.classify(line, @style) is not :plain { fail :looks_like_marker(line.trim()) }
    @has_lines = true
  }

  with_ending(text, "\n")
}
