// Says how each described region stands in a file, without changing anything.

part proofs/survey

import ./carry { next_version }
import ./choices { Choices }
import ./conflict { Conflict }
import ./description { Description }
import ./draft { Draft }
import ./encoding { ended_lines, with_ending }
import ./lines { joined }
import ./merge { are_sources, keeps_edits }
import ./piece { fingerprint, fingerprint_of, items_of, own_text, text_of }
import ./reader { Found }
import ./reading { is_edited, reading_of }
import ./rules { Run, default_items, is_todays }
import ./writer { held_of }

// `name` is the region's name today. `default` has the own lines of today's default, ended as they
// would be written. `in_file` is none if the file doesn't have the region under any name.
pub data Entry { name: Text, state: State, in_file: InFile?, default: Text }

// The line of a region's begin marker, and its own lines byte for byte. Where regions are merged,
// it's the first edited one, or else the first.
pub data InFile { line: Int, text: Text }

// A region has the first of these that fits.
pub type State =
  // A forced run wouldn't write it.
  | left_out
  // The file doesn't have it under any name.
  | new
  // It follows its default.
  | untouched
  // Its marker has no `default=`.
  | pinned
  // It's edited, and today's default isn't the one that it was last given.
  | behind
  // It's edited, and its default hasn't changed.
  | edited

State is Shown {
  fn text(self) -> Text { @name.replace("_", " ") }
}

pub fn survey(description: Description, file: Str) -> List<Entry> fails Conflict {
  spec outcome = next_version(description, file, Choices {}, is_forced: true)
  claim never panics except ["deep recursion"]
  claim if fails conflict { outcome == :conflicts([conflict]) }
  claim if succeeds {
    Run { description, file, is_forced: true, outcome }.is_surveyed_by(result)
  }

  draft = Draft(description, file, Choices {})
  all = entries(description, draft)
  proof surveys(Run { description, file, is_forced: true, outcome }, draft, all)
  all
}

fn entries(description: Description, draft: Draft) -> List<Entry> {
  proved require are_sources(draft.sources, description, draft.previous)
  claim result.size == description.regions.size
  claim every i, entry in result {
    entry.name == description.regions.key_at(i) and is_entry(entry, description, draft)
  }

  same_default = with_same_default(description, draft)
  var all = List<Entry>()
  for at in 0..description.regions.size {
    invariant all.size == at and every i, entry in all {
      entry.name == description.regions.key_at(i) and is_entry(entry, description, draft)
    }

    name = description.regions.key_at(at)
    var state = State.new, in_file: InFile? = none
    if source_of(name, draft) is some(found) {
      in_file = InFile { line: found.line, text: own_text(found.pieces) }
      state = state_in_file(found.is_edited, found.default is not none, same_default.has(name))
    }

    if draft.left_out.has(name) { state = :left_out }
    default = with_ending(own_text(description.regions[name].default), draft.encoding.ending())
    all.push(Entry { name, state, in_file, default })
  }

  all
}

// Returns what a described region holds in the previous file, under whichever name.
fn source_of(name: Str, draft: Draft) -> read Found? {
  proved require every _, source in draft.sources { draft.previous.regions.has(source.old_name) }

  draft.previous.regions[(try draft.sources.get(name)).old_name]
}

table state_in_file(is_edited: Bool, has_default: Bool, has_same_default: Bool) -> State {
  false | _     | _     => :untouched
  true  | false | _     => :pinned
  true  | true  | false => :behind
  true  | true  | true  => :edited
}

// Returns the edited regions that were last given today's default. A fingerprint covers the name
// that the region had then, and outlives a rename, so each former name is tried too.
fn with_same_default(description: Description, draft: Draft) -> Set<Text> {
  proved require are_sources(draft.sources, description, draft.previous)
  claim every name, source in draft.sources {
    found = draft.previous.regions[source.old_name]
    result.has(name) == (found.is_edited and is_todays(found.default, name, description))
  }

  var same = Set<Text>()
  for known, name in description.current_names {
    invariant every region, source in draft.sources {
      held = draft.previous.regions[source.old_name]
      same.has(region)
        == (held.is_edited and any done, current in description.current_names {
          not _rest.has(done)
            and current == region
            and held.default == fingerprint_of(done, default_items(region, description))
        })
    }

    found = source_of(name, draft) else continue
    if found.is_edited and found.default == fingerprint(known, description.regions[name].default) {
      same.add(name)
    }
  }

  same
}
