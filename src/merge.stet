// Decides what goes in each region.

import ./description { Description }
import ./piece { fingerprint }
import ./writer { Content }

pub fn contents(description: Description) -> Map<Text, Content> {
  var chosen = Map<Text, Content>()
  for name, declared in description.regions {
    chosen[name] = Content {
      pieces: declared.default,
      default: fingerprint(name, declared.default),
    }
  }

  chosen
}
