// What a generator wants a file to hold, checked so that it can be written and read back.

part proofs/description

import ./encoding {
  Encoding, byte_order_mark, can_end, ended, ended_lines, first_ends_in_crlf, is_ending,
  with_ending, without_ending,
}
import ./lines { lines_are_as_split, lines_of }
import ./marker { ending_is_ignored, is_indent, is_plain, is_sound, kind_of }
import ./piece { Item, Piece, Slot, can_all_end, has_no_slot_twice, has_slot, items_of }
import ./style { Style, is_hint, is_word }
import ./mistake { Mistake }
import ./wording { is_safe_hint, is_safe_name }

pub type Part = lines(Text) | region(Region)

pub data Region {
  name: Text,
  default: List<Part>,
  indent: Text,
  formerly: List<Text>,
  hint: Text = "",
}

pub data Declared { parent: Text?, default: List<Piece> }

// The hint of each region that has one.
pub type Hints = Map<Text, Text>

pub type Description {
  internal readonly style: Style,
  internal readonly top: List<Piece>,

  // A region comes before those that are nested in it.
  internal readonly regions: Map<Text, Declared>,

  // Leads from each region's name, and from each of its former names, to its name.
  internal readonly current_names: Map<Text, Text>,

  // Only the writer looks at these, so they can't affect what a region holds.
  internal readonly hints: Hints,

  // For a new file. It's taken from the start of the generated text, and its first line ending.
  internal readonly encoding: Encoding,
}
  claim names_agree(@regions, @current_names) and are_hints(@hints)
  claim is_generated(@top, none, @regions, @style) and not starts_with_mark(items_of(@top))
  claim every name, declared in @regions {
    is_generated(declared.default, name, @regions, @style)
      and if declared.parent is none { has_slot(@top, name) } else { is_in_parent(name, @regions) }
  }

pub fn Description.new(take style: Style, parts: [Part]) -> Description fails Mistake {
  claim never panics except ["deep recursion"]
  claim if succeeds { result.says(parts) and result.style == old style }

  var builder = Builder { style }
  top = builder.add_parts(parts, none)
  Description {
    style: take builder.style,
    top,
    regions: take builder.regions,
    current_names: take builder.current_names,
    hints: take builder.hints,
    encoding: builder.encoding,
  }
}

type Builder {
  style: Style,
  regions: Map<Text, Declared> = Map(),
  current_names: Map<Text, Text> = Map(),
  hints: Hints = Map(),
  encoding: Encoding = Encoding { has_mark: false, is_crlf: false },
  has_lines: Bool = false,
  has_line_ending: Bool = false,
}
  claim are_hints(@hints) and every name, _ in @hints { @regions.has(name) }

fn Builder.add_parts(edit self, parts: [Part], parent: Str?) -> List<Piece> fails Mistake {
  proved require names_agree(@regions, @current_names)
  claim if succeeds { @has_added(old self, result, parent) }
  claim if succeeds {
    @has_declared(old self, regions_in(parts))
      and is_made_from(result, parts, (old self).is_at_start())
  }

  var pieces = List<Piece>()
  for at, part in parts {
    // These are the claims, for the parts so far.
    invariant @has_added(old self, pieces, parent)
    invariant @has_declared(old self, regions_in(parts[..at]))
    invariant (old self).is_at_start() or not @is_at_start()

    spec before = self
    match part {
      :lines(text) => pieces.push(:lines(@add_lines(text)))
      :region(region) => {
        @add_region(region, parent)
        slot = Slot { name: region.name, indent: region.indent }
        proof adds_region(old self, before, self, pieces, slot, parent)
        pieces.push(:slot(slot))
      }
    }

    proof declares_next(old self, before, self, parts, at)
  }

  pieces
}

fn Builder.add_region(edit self, region: Region, parent: Str?) fails Mistake {
  proved require names_agree(@regions, @current_names)
  claim if succeeds {
    is_indent(region.indent) and @has_added_region(old self, region.name, parent)
  }

  claim if succeeds {
    @has_declared(old self, [region] + regions_in(region.default))
  }

  @declare(region, parent)
  spec declared = self
  default = @add_parts(region.default, region.name)
  spec nested = self
  @regions[region.name].default = default
  proof fills_region(
    old self,
    declared,
    nested,
    self,
    region.name,
    @regions[region.name].default,
    parent,
  )
  proof declares_region(old self, declared, nested, self, region)
}

fn Builder.declare(edit self, region: Region, parent: Str?) fails Mistake {
  proved require names_agree(@regions, @current_names)
  claim if succeeds {
    is_indent(region.indent)
      and not (old @regions).has(region.name)
      and names_agree(@regions, @current_names)
      and @keeps(old self)
      and @regions.get(region.name) is some(declared)
      and declared.parent == parent
      and (every name, _ in @regions { name == region.name or (old @regions).has(name) })
  }

  claim if succeeds {
    @has_named(old self, [region]) and @has_hinted(old self, [region])
  }

  if not is_safe_name(region.name, @style) { fail :bad_name(region.name) }
  if not region.indent.trim_chars(marker.indentation).is_empty() { fail :bad_indent(region.name) }
  if not is_safe_hint(region.hint, @style) { fail :bad_hint(region.name) }

  // If a former name were still in use, each run would move that region's text again.
  for at, name in [region.name] + region.formerly {
    invariant every known, current in old @current_names { @current_names.get(known) == current }
    invariant every known, current in @current_names {
      (old @current_names).has(known) or current == region.name
    }

    invariant every known in ([region.name] + region.formerly)[..at] {
      @current_names.get(known) == region.name
    }

    invariant every known, _ in @current_names {
      (old @current_names).has(known) or goes_by(region, known)
    }

    invariant at == 0
      or (@current_names.get(region.name) == region.name
        and not (old @current_names).has(region.name))

    if @current_names.put(name, region.name) is not none { fail :repeated_name(name) }
  }

  @regions[region.name] = Declared { parent, default: [] }
  if not region.hint.is_empty() { @hints[region.name] = region.hint }
}

// Returns the text as it's stored: the file's encoding is noted and taken out, and every line ends
// in LF, so that a marker which follows the last has a line of its own.
fn Builder.add_lines(edit self, given: Str) -> Text fails Mistake {
  claim identical(@regions, old @regions) and identical(@current_names, old @current_names)
  claim identical(@hints, old @hints)
  claim identical(@style, old @style) and ((old self).is_at_start() or not @is_at_start())
  claim if succeeds { has_same_lines(result, given, (old self).is_at_start()) }
  claim if succeeds { is_sound(:lines(result), @style) and has_lf_endings(result) }
  claim if succeeds and (old self).is_at_start() {
    if lines_of(result).first() is some(line) {
      not line.starts_with(byte_order_mark)
    } else {
      @is_at_start()
    }
  }

  var text = given
  if @is_at_start() {
    text = without_marks(given)
    if text.size < given.size { @encoding.has_mark = true }
  }

  check_lines(text, @style)
  @note_line_ending(text)
  if not text.is_empty() { @has_lines = true }
  proof stays_plain(text, @style)
  proof if not text.bytes.starts_with(byte_order_mark) { stays_unmarked(text) }
  with_ending(text, "\n")
}

// Strips every byte order mark from the start, since a file's first line can't begin with one.
fn without_marks(given: Str) -> Str {
  claim not result.bytes.starts_with(byte_order_mark)
  claim result == given or given.bytes.starts_with(byte_order_mark)

  var text = given
  while text.strip_prefix(byte_order_mark) is some(rest) { text = rest }

  text
}

// Fails at the first line that wouldn't be read back as it was given.
fn check_lines(text: Str, style: Style) fails Mistake {
  claim if succeeds {
    is_plain(text, style) and every line in lines_of(text) { can_end(line, "\n") }
  }

  proof lines_are_as_split(text)
  for line in text.split_inclusive('\n') {
    if marker.classify(line, style) is not :plain { fail :looks_like_marker(line.trim()) }

    // In a file whose lines end in LF, that CR would be read back as part of the ending.
    if without_ending(line).ends_with("\r") { fail :ends_in_cr(without_ending(line)) }
  }
}

// A new file's lines end as the first line that was given an ending does.
fn Builder.note_line_ending(edit self, text: Str) {
  if @has_line_ending or not text.has('\n') { return }
  @encoding.is_crlf = first_ends_in_crlf(text)
  @has_line_ending = true
}

fn Builder.is_at_start(self) -> Bool { not @has_lines and @regions.is_empty() }

// ## What a Description promises

// Whether its tables have the lines, regions, hints and former names that the generator gave, and
// no others.
spec fn Description.says(self, parts: [Part]) -> Bool {
  is_made_from(@top, parts, true)
    and (every region in regions_in(parts) {
      @regions.get(region.name) is some(declared)
        and is_made_from(declared.default, region.default, false)
        and hint_of(region.name, @hints) == region.hint
        and every known in region.formerly { @current_names.get(known) == region.name }
    })
    and every known, _ in @current_names {
      any region in regions_in(parts) { goes_by(region, known) }
    }
}

spec fn regions_in(parts: [Part]) -> [Region] { parts.flat_map(part => regions_of(part)) }

spec fn regions_of(part: Part) -> [Region] {
  if part is :region(region) { [region] + regions_in(region.default) } else { [] }
}

spec fn goes_by(region: Region, name: Text) -> Bool {
  region.name == name or region.formerly.has(name)
}

spec fn is_made_from(pieces: [Piece], parts: [Part], is_top: Bool) -> Bool {
  pieces.size == parts.size and every i in 0..parts.size {
    match parts[i] {
      :lines(given) => pieces[i] is :lines(text) and has_same_lines(text, given, is_top)
      :region(region) =>
        pieces[i] is :slot(slot) and slot.name == region.name and slot.indent == region.indent
    }
  }
}

// This leaves out text that starts with a byte order mark outside the regions, which is only
// tested.
spec fn has_same_lines(text: [u8], given: [u8], is_top: Bool) -> Bool {
  lines_of(text) == ended_lines(given, "\n") or (is_top and given.starts_with(byte_order_mark))
}

spec fn names_agree(regions: Map<Text, Declared>, current_names: Map<Text, Text>) -> Bool {
  (every _, name in current_names { regions.has(name) })
    and every name, _ in regions { is_word(name) and current_names.get(name) == name }
}

pub spec fn are_hints(hints: Hints) -> Bool {
  every _, hint in hints { is_hint(hint) }
}

pub spec fn hint_of(name: Text, hints: Hints) -> Text { hints.get(name) else "" }

// Whether the pieces can be written and read back, and their slots are those of `owner`'s children.
pub spec fn is_generated(
  pieces: [Piece],
  owner: Text?,
  regions: Map<Text, Declared>,
  style: Style,
) -> Bool {
  has_no_slot_twice(pieces) and every piece in pieces {
    is_sound(piece, style) and match piece {
      :lines(text) => has_lf_endings(text)
      :slot(slot) => regions.get(slot.name) is some(inner) and inner.parent == owner
    }
  }
}

pub spec fn has_lf_endings(text: [u8]) -> Bool {
  every line in lines_of(text) { ended(line, "\n") == line }
}

pub spec fn starts_with_mark(items: [Item]) -> Bool {
  items.first() is some(:line(line)) and line.starts_with(byte_order_mark)
}

spec fn is_in_parent(name: Text, regions: Map<Text, Declared>) -> Bool {
  regions.get(name) is some(declared)
    and declared.parent is some(parent)
    and regions.get(parent) is some(outer)
    and has_slot(outer.default, name)
    and rank(parent, regions) < rank(name, regions)
}

pub spec fn rank(name: Text, regions: Map<Text, Declared>) -> Int { regions.position(name) else 0 }
