// The regions that a run is asked to settle.

import ./description { Description }
import ./mistake { Mistake }

// These are today's names.
pub data Choices { reset: Set<Text> = Set(), accept: Set<Text> = Set() }

pub fn Choices.new(description: Description, reset: [Text], accept: [Text]) -> Choices
    fails Mistake {
  claim if succeeds {
    identical(result, Choices { reset: Set.of(reset), accept: Set.of(accept) })
  }

  choices = Choices { reset: described(reset, description), accept: described(accept, description) }
  for name in accept {
    if choices.reset.has(name) { fail :reset_and_accepted(name) }
  }

  choices
}

fn described(names: [Text], description: Description) -> Set<Text> fails Mistake {
  for name in names {
    if not description.regions.has(name) { fail :unknown_region(name) }
  }

  Set.of(names)
}
