// Says how each described region stands in a file, without changing anything.

import ./carry { Draft }
import ./choices { Choices }
import ./conflict { Conflict }
import ./description { Description }
import ./encoding { with_ending }
import ./piece { fingerprint, own_text }
import ./reader { Found }

// `name` is the region's name today. `default` has the own lines of today's default, ended as they
// would be written. `in_file` is none if the file doesn't have the region under any name.
pub data Entry { name: Text, state: State, in_file: InFile?, default: Text }

// The line of a region's begin marker, and its own lines byte for byte. Where regions are merged,
// it's the first edited one, or else the first.
pub data InFile { line: Int, text: Text }

// A region has the first of these that fits.
pub type State =
  // A forced run wouldn't write it.
  | left_out
  // The file doesn't have it under any name.
  | new
  // It follows its default.
  | untouched
  // Its marker has no `default=`.
  | pinned
  // It's edited, and today's default isn't the one that it was last given.
  | behind
  // It's edited, and its default hasn't changed.
  | edited

State is Shown {
  fn text(self) -> Text { @name.replace("_", " ") }
}

pub fn survey(description: Description, file: Str) -> List<Entry> fails Conflict {
  entries(description, Draft(description, file, Choices {}))
}

fn entries(description: Description, draft: Draft) -> List<Entry> {
  up_to_date = with_same_default(description, draft)
  var all = List<Entry>()
  for name, declared in description.regions {
    var state = State.new, in_file: InFile? = none
    if source_of(name, draft) is some(found) {
      in_file = InFile { line: found.line, text: own_text(found.pieces) }
      state = state_in_file(found.is_edited, found.default is not none, up_to_date.has(name))
    }

    if draft.rest.leaves_out(name) { state = :left_out }
    default = with_ending(own_text(declared.default), draft.encoding.ending())
    all.push(Entry { name, state, in_file, default })
  }

  all
}

// Returns what a described region holds in the previous file, under whichever name.
fn source_of(name: Str, draft: Draft) -> read Found? {
  draft.previous.regions[(try draft.rest.sources.get(name)).old_name]
}

table state_in_file(is_edited: Bool, has_default: Bool, is_up_to_date: Bool) -> State {
  false | _     | _     => :untouched
  true  | false | _     => :pinned
  true  | true  | false => :behind
  true  | true  | true  => :edited
}

// Returns the edited regions that were last given today's default. A fingerprint covers the name
// that the region had then, and outlives a rename, so each former name is tried too.
fn with_same_default(description: Description, draft: Draft) -> Set<Text> {
  var same = Set<Text>()
  for known, name in description.current_names {
    found = source_of(name, draft) else continue
    if found.is_edited and found.default == fingerprint(known, description.regions[name].default) {
      same.add(name)
    }
  }

  same
}
