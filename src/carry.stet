// Carries handwritten text into a file's next version, and accounts for any that's left over.

part proofs/carry, proofs/second_run

import ./choices { Choices }
import ./conflict { Conflict, Problem }
import ./description { Description, generated_can_end, rank }
import ./draft { Draft }
import ./layout { file_of, same_file }
import ./merge { are_sources, keeps_edits, kept_edits_of, renames_nothing }
import ./piece {
  ended_items, fingerprint_ignores_endings, fingerprint_of, has_slot, holds_slot, items_of,
  own_text, same_slots, text_of,
}
import ./reader { Found, OutsideEdit, Previous, nests_alike }
import ./reading { is_edited, reading_is_closed, reading_is_connected, reading_of }
import ./rules {
  Run, default_items, default_of, has_no_other_place, holds, is_up_to_date, reads_as_up_to_date,
}
import ./writer { held_by, held_is_closed, held_of }

// Text that isn't in the new file, and was handwritten or may have been pasted in. It's returned
// only this once, so save it before you replace the file. `line` is where it began in the previous
// file.
//
// A region's text leaves out its nested regions, which are carried or orphaned by themselves. If
// `region` is none, the text is a whole stretch between regions, with its generated lines too.
pub data Orphan { region: Text?, line: Int, text: Text }

pub type Outcome =
  // The new text holds everything that was handwritten.
  | clean(text: Text)
  // The new text holds everything but the orphans, of which there's at least one.
  | orphaned(text: Text, orphans: List<Orphan>)
  // There's no new text, and the file should be left alone. These are in order of their lines.
  | conflicts(List<Conflict>)

pub spec fn Outcome.text(self) -> Text? {
  match self {
    :clean(text) | :orphaned(text, _) => text
    :conflicts(_) => none
  }
}

pub spec fn Outcome.orphans(self) -> [Orphan] {
  if self is :orphaned(_, orphans) { orphans } else { [] }
}

pub fn first_version(description: Description) -> Text {
  claim Run { description, file: "", is_forced: false, outcome: :clean(result) }.keeps_every_rule()

  proof unfold reading_of("", description.style)
  :clean(text) = next_version(description, "", Choices {}, is_forced: false)
    else panic("an empty file has no edits")
  text
}

// If `is_forced`, text that would be a conflict becomes an orphan, unless a marker is broken.
pub fn next_version(
  description: Description,
  file: Str,
  choices: Choices,
  is_forced: Bool,
) -> Outcome {
  claim never panics except ["deep recursion"]
  claim Run { description, file, choices, is_forced, outcome: result }.keeps_every_rule()

  // A survey relies on these, to agree with a run.
  claim if Draft(description, file, choices) fails conflict { result == :conflicts([conflict]) }
  claim if is_forced and Draft(description, file, choices) returns draft {
    result.text() == draft.text
  }

  draft = Draft(description, file, choices) catch broken { return :conflicts([broken]) }
  spec drafted = draft
  outcome = account(draft, description, choices, is_forced)
  proof keeps_rules(Run { description, file, choices, is_forced, outcome }, drafted)
  outcome
}

// Reports whatever didn't get into the draft's text.
fn account(
  take draft: Draft,
  description: Description,
  choices: Choices,
  is_forced: Bool,
) -> Outcome {
  proved require are_sources(draft.sources, description, draft.previous)
    and draft.previous.is_outer_first()
  claim accounts_for(result, old draft, description, choices, is_forced)

  var report = Report.of_outside_edits(draft.previous.outside_edits, is_forced)
  report.add_regions(draft, description, choices, is_forced)
  report.outcome(draft.text)
}

type Report { conflicts: List<Conflict> = [], orphans: List<Orphan> = [] }

// Each is a conflict, or with force an orphan, unless the stretch has no text left.
fn Report.of_outside_edits(edits: [OutsideEdit], is_forced: Bool) -> Report {
  claim result.has_just(edits, is_forced)

  var report = Report {}
  for outside in edits {
    if not is_forced {
      report.conflicts.push(outside.conflict)
    } else if not outside.text.is_empty() {
      report.orphans.push(Orphan { region: none, line: outside.conflict.line, text: outside.text })
    }
  }

  report
}

fn Report.add_regions(
  edit self,
  draft: Draft,
  description: Description,
  choices: Choices,
  is_forced: Bool,
) {
  proved require are_sources(draft.sources, description, draft.previous)
    and draft.previous.is_outer_first()
  proved require @has_just(draft.previous.outside_edits, is_forced)
  claim @covers(draft.previous.regions.size, draft, description, choices, is_forced)

  previous = draft.previous
  in_edited = previous.regions_in_edited()
  overwrites_outside = is_forced and not previous.outside_edits.is_empty()
  for at in 0..previous.regions.size {
    invariant @covers(at, draft, description, choices, is_forced)

    old_name = previous.regions.key_at(at)
    found = previous.regions.value_at(at)
    fate = if found.is_edited {
      fate_of_edited(old_name, draft, description, choices)
    } else {
      is_among_edits = overwrites_outside or in_edited.has(old_name)
      fate_of_untouched(old_name, found, description, is_among_edits)
    }

    match fate {
      :carried | :discarded => {}
      :stuck(problem) if not is_forced => @conflicts.push(Conflict { line: found.line, problem })
      :stuck(_) | :undescribed | :reset | :maybe_pasted =>
        @orphans.push(Orphan { region: old_name, line: found.line, text: own_text(found.pieces) })
    }
  }
}

// What became of the own lines of a region in the previous file.
type Fate =
  // They were edited, and are in the new text.
  | carried
  // They were edited, and the description has no such region, now or formerly.
  | undescribed
  // They were edited, and the run was asked to replace them.
  | reset
  // They were edited and belong in the new text, but couldn't be put there.
  | stuck(Problem)
  // They're an untouched default, but someone may have pasted them in.
  | maybe_pasted
  // They're an untouched default, which the generator is free to replace or drop.
  | discarded

fn fate_of_edited(old_name: Str, draft: Draft, description: Description, choices: Choices) -> Fate {
  proved require are_sources(draft.sources, description, draft.previous)
    and draft.previous.regions.has(old_name)

  name = description.current_names.get(old_name) else return :undescribed
  if choices.reset.has(name) { return :reset }
  chosen = draft.sources[name].old_name
  if chosen != old_name { return :stuck(:both_edited(old_name, chosen)) }
  if draft.left_out.has(name) { return :stuck(:no_place(old_name)) }
  :carried
}

// The file can't show who put a region there, so one among edits may have been pasted in.
fn fate_of_untouched(
  old_name: Str,
  found: Found,
  description: Description,
  is_among_edits: Bool,
) -> Fate {
  is_foreign = is_among_edits and not description.current_names.has(old_name)
  if is_foreign and not own_text(found.pieces).is_empty() { :maybe_pasted } else { :discarded }
}

fn Report.outcome(self, take text: Text) -> Outcome {
  if not @conflicts.is_empty() {
    return :conflicts(@conflicts.sorted_by(conflict => conflict.line))
  }

  if @orphans.is_empty() { return :clean(text) }
  :orphaned(text, @orphans.sorted_by(orphan => orphan.line))
}
