// The regions that a run is asked to settle, by resetting or accepting them.

import ./description { Description }
import ./mistake { Mistake }

// These are today's names.
pub data Choices { reset: Set<Text> = Set(), accept: Set<Text> = Set() }

pub fn Choices.new(description: Description, reset: [Text], accept: [Text]) -> Choices
    fails Mistake {
  claim if succeeds {
    identical(result, Choices { reset: Set.of(reset), accept: Set.of(accept) })
  }

  claim fails == any name in reset + accept { is_refused(name, description, reset, accept) }
  claim if fails mistake { names_refused(mistake, description, reset, accept) }

  choices = Choices { reset: described(reset, description), accept: described(accept, description) }
  for name in accept {
    if choices.reset.has(name) { fail :reset_and_accepted(name) }
  }

  choices
}

fn described(names: [Text], description: Description) -> Set<Text> fails Mistake {
  for name in names {
    if not description.regions.has(name) { fail :unknown_region(name) }
  }

  Set.of(names)
}

// Whether the name is chosen but isn't a region's name today, or is chosen both ways.
pub spec fn is_refused(
  name: Text,
  description: Description,
  reset: [Text],
  accept: [Text],
) -> Bool {
  if description.regions.has(name) {
    reset.has(name) and accept.has(name)
  } else {
    reset.has(name) or accept.has(name)
  }
}

pub spec fn names_refused(
  mistake: Mistake,
  description: Description,
  reset: [Text],
  accept: [Text],
) -> Bool {
  mistake is :unknown_region(name) | :reset_and_accepted(name)
    and is_refused(name, description, reset, accept)
}
