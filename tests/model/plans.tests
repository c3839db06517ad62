// Random descriptions, along with what the model needs to know of them.

import random { Rng }
import regen { Description, Part, Style, lines, region }
import ../helpers { known_styles, own_styles }

// With so few names, they're often dropped, renamed, merged and used again.
const names: List<Text> = ["a", "b", "c", "d", "e", "f"]

// People write these too, so finding one in the new text doesn't show that it was kept.
pub const common_lines: List<Text> = ["pass", "}", "", "  return é", "# regen: run make"]

pub const indents: List<Text> = ["", "", "  ", "\t"]
pub const some_hints: List<Text> = ["", "", "Yours", "Put your é here", "up to regen:end a"]

pub fn pick<T: Copy>(choices: [T], edit rng: Rng) -> T { choices[rng.below(choices.size)] }

// The model calls the text outside all regions "".
pub data Plan {
  style: Style,
  seed: u64,
  revision: Int,
  hints: Map<Text, Text>,
  parts: List<Part> = [],

  // Each default's lines, with "<name>" where a region stands.
  defaults: Map<Text, List<Text>> = Map(),
  indents: Map<Text, Text> = Map(),
  parents: Map<Text, Text> = Map(),
  new_names: Map<Text, Text> = Map(),
}

pub fn random_plan(last_style: Style, edit rng: Rng) -> Plan {
  style = if own_styles.has(last_style) {
    last_style
  } else {
    pick(if rng.below(12) == 0 { own_styles } else { known_styles }, edit rng)
  }

  Plan(style, u64(rng.below(1 << 60)), revision: 0, hints: random_hints(edit rng))
}

pub fn random_hints(edit rng: Rng) -> Map<Text, Text> {
  Map.of(names, name => (name, pick(some_hints, edit rng)))
}

// Plans with one seed have the same regions, and their revisions differ in some generated lines.
pub fn Plan.new(style: Style, seed: u64, revision: Int, take hints: Map<Text, Text>) -> Plan {
  var plan = Plan { style, seed, revision, hints }, unused = copy names, rng = random.new(seed)
  rng.shuffle(edit unused)
  parts = random_parts("", edit plan, edit unused, edit rng)
  plan.parts = parts
  plan
}

fn random_parts(owner: Str, edit plan: Plan, edit unused: List<Text>, edit rng: Rng) -> List<Part> {
  var parts = List<Part>()
  plan.defaults[owner] = []
  for _ in 0..rng.below(if owner == "" { 7 } else { 4 }) {
    if rng.below(2) == 0 and unused.pop() is some(name) {
      var formerly = List<Text>()
      if rng.below(4) == 0 and unused.pop() is some(former) { formerly.push(former) }
      for known in formerly + [name] { plan.new_names[known] = name }
      indent = pick(indents, edit rng)
      plan.indents[name] = indent
      plan.parents[name] = owner
      plan.defaults[owner].push("<{name}>")
      default = random_parts(name, edit plan, edit unused, edit rng)
      parts.push(region(name, default, indent, formerly, plan.hints[name]))
    } else {
      line = if rng.below(2) == 0 {
        "generated{rng.below(2) + plan.revision}"
      } else {
        pick(common_lines, edit rng)
      }

      plan.defaults[owner].push(line)
      parts.push(lines(line + pick(["\n", "\r\n"], edit rng)))
    }
  }

  parts
}

pub fn Plan.description(self) -> Description { Description(@style, @parts) }
