// The regions that a run is asked to settle.

import ./description { Description }
import ./mistake { Mistake }

// These are today's names.
pub data Choices { reset: Set<Text> = Set() }

pub fn Choices.new(description: Description, reset: [Text]) -> Choices fails Mistake {
  for name in reset {
    if not description.regions.has(name) { fail :unknown_region(name) }
  }

  Choices { reset: Set.of(reset) }
}
