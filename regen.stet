// Emits generated files with named regions for handwritten text, carries those regions into each
// new version, and detects edits made outside them.

pub module

// It reads files that anyone may have edited.
must only panic explicitly

import ./src/carry
import ./src/choices { Choices, is_refused, names_refused }
import ./src/conflict
import ./src/description as described
import ./src/hinting { are_alike_but_for_hints, is_rehinted_file, rehints_file }
import ./src/rules { Run }
import ./src/style
import ./src/mistake
import ./src/survey as surveying

// How a file writes a comment, as in `Style { open: "#" }` or `Style { open: "/*", close: "*/" }`.
// `Style.for_file("user.py")` knows the common kinds of file. For text from a user's settings, call
// `Style(open, close)`, which fails with a Mistake where the braces would panic.
pub type Style = style.Style

// What a generator wants a file to hold. `Description(style, parts)` makes one, or fails with a
// Mistake.
pub type Description = described.Description
pub type Part = described.Part
pub type Region = described.Region
pub type Mistake = mistake.Mistake

// Generated text. Its last line is ended if it wasn't, so "\n" is a blank line and "" is nothing.
pub fn lines(take text: Text) -> Part { :lines(text) }

// A place for handwritten text. Its name is one word, which no other region of the file has.
// `default` may hold more regions. `indent` goes before the markers, and not before the default.
// `formerly` declares renames: list every name that a file may still have for this region.
// `hint` is shown on the begin marker. It's words that could be names, with one space between them.
pub fn region(
  take name: Text,
  take default: List<Part> = [],
  take indent: Text = "",
  take formerly: List<Text> = [],
  take hint: Text = "",
) -> Part {
  :region(Region { name, default, indent, formerly, hint })
}

pub type Outcome = carry.Outcome
pub type Orphan = carry.Orphan
pub type Conflict = conflict.Conflict
pub type Problem = conflict.Problem

// Returns the text of a file that doesn't exist yet.
pub fn generate(description: Description) -> Text {
  claim never panics except ["deep recursion"]
  claim terminates
  claim Run { description, file: "", is_forced: false, outcome: :clean(result) }.keeps_every_rule()

  carry.first_version(description)
}

// Returns the next version of a file whose text is `file`, or "" if there's none yet.
pub fn regenerate(description: Description, file: Str) -> Outcome {
  claim never panics except ["deep recursion"]
  claim terminates
  claim Run { description, file, is_forced: false, outcome: result }.keeps_every_rule()

  carry.next_version(description, file, Choices {}, is_forced: false)
}

// Like `regenerate`, but gets past conflicts by returning the text in question as orphans. Only a
// broken marker is still a conflict. It suits a --force option, or taking over a handwritten file.
pub fn regenerate_forced(description: Description, file: Str) -> Outcome {
  claim never panics except ["deep recursion"]
  claim terminates
  claim Run { description, file, is_forced: true, outcome: result }.keeps_every_rule()

  carry.next_version(description, file, Choices {}, is_forced: true)
}

// Like `regenerate`, or with `is_forced` like `regenerate_forced`, but settles the regions that are
// named. One that's reset gets today's default, and what was handwritten in it becomes an orphan.
// One that's accepted keeps its lines, and isn't behind until its default changes again. Use
// today's names. Any other, or one in both lists, is a Mistake, whatever the file holds.
pub fn regenerate_with(
  description: Description,
  file: Str,
  reset: [Text] = [],
  accept: [Text] = [],
  is_forced: Bool = false,
) -> Outcome fails Mistake {
  claim never panics except ["deep recursion"]
  claim terminates
  claim fails == any name in reset + accept { is_refused(name, description, reset, accept) }
  claim if fails mistake { names_refused(mistake, description, reset, accept) }
  claim if succeeds {
    choices = Choices { reset: Set.of(reset), accept: Set.of(accept) }
    Run { description, file, choices, is_forced, outcome: result }.keeps_every_rule()
  }

  carry.next_version(description, file, Choices(description, reset, accept), is_forced)
}

pub type Entry = surveying.Entry
pub type InFile = surveying.InFile
pub type State = surveying.State

// Lists every described region, outer before inner, and says how it stands in the file. Use it to
// find the edits that hide a newer default. It fails only for a broken marker.
pub fn survey(description: Description, file: Str) -> List<Entry> fails Conflict {
  claim never panics except ["deep recursion"]
  claim terminates
  claim if fails conflict {
    regenerate(description, file) == :conflicts([conflict])
      and regenerate_forced(description, file) == :conflicts([conflict])
  }

  claim if succeeds {
    outcome = regenerate_forced(description, file)
    Run { description, file, is_forced: true, outcome }.is_surveyed_by(result)
  }

  surveying.survey(description, file)
}

// Regenerating with the same description changes nothing, whatever the first run was given.
pub proof fn second_run_changes_nothing(description: Description, file: Str) {
  claim if regenerate(description, file) is :clean(text) | :orphaned(text, _) {
    regenerate(description, text) == :clean(text)
  }

  claim if regenerate_forced(description, file) is :clean(text) | :orphaned(text, _) {
    regenerate(description, text) == :clean(text)
  }

  claim regenerate(description, generate(description)) == :clean(generate(description))
}

// Nor does it after resetting or accepting, with the same choices or none, and forced or not.
pub proof fn settling_again_changes_nothing(
  description: Description,
  file: Str,
  reset: [Text],
  accept: [Text],
  is_forced: Bool,
  is_forced_again: Bool,
) {
  claim if regenerate_with(description, file, reset, accept, is_forced) returns outcome {
    if outcome is :clean(text) | :orphaned(text, _) {
      regenerate_with(description, text, reset, accept, is_forced_again) == :clean(text)
        and regenerate(description, text) == :clean(text)
        and regenerate_forced(description, text) == :clean(text)
    }
  }
}

// If a file is up to date, adding, rewording or dropping hints changes only the begin markers of
// their regions, with no conflict or orphan.
pub proof fn hints_change_only_their_markers(one: Description, other: Description, file: Str) {
  require are_alike_but_for_hints(one, other)
  claim if regenerate(one, file) is :clean(same) and same == file {
    regenerate(other, file) is :clean(text) and is_rehinted_file(file, text, one, other)
  }

  rehints_file(file, one, other)
}
