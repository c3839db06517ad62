// Carries handwritten text into a file's next version, and accounts for any that's left over.

part proofs/carry, proofs/settling

import ./choices { Choices }
import ./conflict { Conflict, Problem }
import ./description { Description, generated_can_end, rank }
import ./draft { Draft }
import ./layout { file_of, same_file }
import ./merge { Merged, are_sources, follows_choices, has_edits, kept_from, renames_nothing }
import ./piece {
  ended_items, fingerprint_ignores_endings, fingerprint_of, has_slot, holds_slot, items_of,
  own_text, same_slots, text_of,
}
import ./reader { OutsideEdit, Previous, nests_alike }
import ./reading { is_edited, reading_is_closed, reading_is_connected, reading_of }
import ./rules {
  Run, default_items, default_of, encoding_for, has_no_other_place, holds, is_settled,
  reads_as_settled,
}
import ./writer { held_by, held_is_closed, held_of, is_tree, is_written }

// Text that isn't in the new file, and was handwritten or may have been pasted in. It's returned
// only this once, so save it before you replace the file. `line` is where it began in the previous
// file.
//
// A region's text leaves out its nested regions, which are carried or orphaned by themselves. If
// `region` is none, the text is a whole stretch between regions, with its generated lines too.
pub data Orphan { region: Text?, line: Int, text: Text }

pub type Outcome =
  // The new text holds everything that was handwritten.
  | clean(text: Text)
  // The new text holds everything but the orphans, of which there's at least one.
  | orphaned(text: Text, orphans: List<Orphan>)
  // There's no new text, and the file should be left alone. These are in order of their lines.
  | conflicts(List<Conflict>)

pub spec fn Outcome.text(self) -> Text? {
  match self {
    :clean(text) | :orphaned(text, _) => text
    :conflicts(_) => none
  }
}

pub spec fn Outcome.orphans(self) -> [Orphan] {
  if self is :orphaned(_, orphans) { orphans } else { [] }
}

pub fn first_version(description: Description) -> Text {
  claim Run { description, file: "", is_forced: false, outcome: :clean(result) }.keeps_every_rule()

  proof unfold reading_of("", description.style)
  :clean(text) = next_version(description, "", Choices {}, is_forced: false)
    else panic("an empty file has no edits")
  text
}

// If `is_forced`, text that would be a conflict becomes an orphan, unless a marker is broken.
pub fn next_version(
  description: Description,
  file: Str,
  choices: Choices,
  is_forced: Bool,
) -> Outcome {
  claim never panics except ["deep recursion"]
  claim Run { description, file, choices, is_forced, outcome: result }.keeps_every_rule()

  // A survey relies on these, to agree with a run.
  claim if Draft(description, file, choices) fails conflict { result == :conflicts([conflict]) }
  claim if is_forced and Draft(description, file, choices) returns draft {
    result.text() == draft.text
  }

  draft = Draft(description, file, choices) catch broken { return :conflicts([broken]) }
  spec drafted = draft
  outcome = account(draft, description, choices, is_forced)
  proof keeps_rules(Run { description, file, choices, is_forced, outcome }, drafted)
  outcome
}

// Reports whatever didn't get into the draft's text.
fn account(
  take draft: Draft,
  description: Description,
  choices: Choices,
  is_forced: Bool,
) -> Outcome {
  proved require are_sources(draft.sources, description, draft.previous)
    and draft.previous.is_outer_first()
  claim accounts_for(result, old draft, description, choices, is_forced)

  previous = draft.previous
  var conflicts = List<Conflict>(), orphans = List<Orphan>()
  for at, outside in previous.outside_edits {
    invariant conflicts.size == if is_forced { 0 } else { at }
    invariant every done in previous.outside_edits[..at] {
      is_reported(done, is_forced, conflicts, orphans)
    }

    invariant every orphan in orphans { is_due(orphan, draft, description, choices, is_forced) }

    if not is_forced {
      conflicts.push(outside.conflict)
    } else if not outside.text.is_empty() {
      orphans.push(Orphan { region: none, line: outside.conflict.line, text: outside.text })
    }
  }

  in_edited = previous.regions_in_edited()
  overwrites_outside = is_forced and not previous.outside_edits.is_empty()
  for old_name, found in previous.regions {
    invariant (conflicts.size > 0)
      == (not is_forced
        and (previous.outside_edits.size > 0 or any done, held in previous.regions {
          not _rest.has(done)
            and held.is_edited
            and needs_place(done, description, choices)
            and not is_carried(done, draft, description, choices)
        }))

    invariant every done in previous.outside_edits {
      is_reported(done, is_forced, conflicts, orphans)
    }

    invariant every orphan in orphans { is_due(orphan, draft, description, choices, is_forced) }

    invariant conflicts.size > 0 or every done, held in previous.regions {
      if (held.is_edited or may_be_pasted(done, description, previous, is_forced))
          and not _rest.has(done) {
        is_carried(done, draft, description, choices)
          or holds(orphans, done, text_of(items_of(held.pieces)))
      }
    }

    if not found.is_edited {
      // The file can't show who put a region there, so one among edits may have been pasted in.
      is_among_edits = overwrites_outside or in_edited.has(old_name)
      if not is_among_edits
          or description.current_names.has(old_name)
          or own_text(found.pieces).is_empty() {
        continue
      }
    } else if description.current_names.get(old_name) is some(name)
        and not choices.reset.has(name) {
      problem: Problem = if draft.sources[name].old_name != old_name {
        :both_edited(old_name, draft.sources[name].old_name)
      } else if draft.left_out.has(name) {
        :no_place(old_name)
      } else {
        continue
      }

      if not is_forced {
        conflicts.push(Conflict { line: found.line, problem })
        continue
      }
    }

    orphans.push(Orphan { region: old_name, line: found.line, text: own_text(found.pieces) })
  }

  if not conflicts.is_empty() {
    return :conflicts(conflicts.sorted_by(conflict => conflict.line))
  }

  if orphans.is_empty() { return :clean(draft.text) }
  :orphaned(draft.text, orphans.sorted_by(orphan => orphan.line))
}
