// Reads the previous file, merges it with the description, and writes the next version's text.

import ./choices { Choices }
import ./conflict { Conflict }
import ./description { Description }
import ./encoding { Encoding }
import ./merge { Merged, Sources, follows_choices }
import ./reader { Previous }
import ./reading { reading_of }
import ./rules { encoding_for }
import ./writer { is_tree, is_written }

// The next version's text, before anything that's missing from it has been accounted for.
pub data Draft {
  previous: Previous,
  encoding: Encoding,
  sources: Sources,
  text: Text,

  // The described regions that aren't in `text`: those that are unplaced, and any that stand in
  // one of those.
  left_out: Set<Text>,

  // What `text` was written from.
  merged: ProofOnly<Merged>,
}

// Fails at the first marker that's broken.
pub fn Draft.new(description: Description, file: Str, choices: Choices) -> Draft fails Conflict {
  claim never panics except ["deep recursion"]
  claim fails == reading_of(file, description.style).is_broken
  claim if succeeds { result.is_for(description, file, choices) }

  previous = reader.parse(file, description.style)
  encoding = if file.is_empty() { description.encoding } else { Encoding.of_file(file) }
  merged = merge.merge(description, previous, choices)
  spec whole = merged
  Merged { sources, contents, unplaced } = take merged

  var unwritten = contents, left_out = unplaced
  text = writer.write(description, encoding, edit unwritten)
  left_out.extend(unwritten.keys())
  Draft { previous, encoding, sources, text, left_out, merged: proof_only(whole) }
}

// What the reader, the merge and the writer promise.
pub spec fn Draft.is_for(self, description: Description, file: [u8], choices: Choices) -> Bool {
  before = reading_of(file, description.style)
  after = reading_of(@text, description.style)
  not before.is_broken
    and before.open.size == 0
    and @previous.agrees_with(before)
    and @previous.is_outer_first()
    and @encoding == encoding_for(description, file)
    and identical(@sources, @merged.sources)
    and follows_choices(@sources, description, @previous, choices)
    and @merged.follows_from(description, @previous)
    and @merged.keeps_inner_regions(description, @previous)
    and @merged.adds_nothing(description, @previous)
    and is_tree(description.top, @merged.contents, description.style)
    and is_written(@text, description, @encoding, @merged.contents)
    and every name, _ in description.regions { @left_out.has(name) != after.regions.has(name) }
}
