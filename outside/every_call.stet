// Makes the calls that the README's example and the demo leave out, and rests a claim of its own on
// the package's. It prints the file that the README shows.

import regen { Description, Style, lines, region }

fn forced(description: Description, file: Str) -> Text? {
  claim if result is some(text) { regen.regenerate(description, text) == :clean(text) }

  // The claim holds without this, but citing it makes the release prove it.
  proof regen.second_run_changes_nothing(description, file)
  if regen.regenerate_forced(description, file) is :clean(text) { text } else { none }
}

fn accepted(description: Description, file: Str) -> Text? {
  claim if result is some(text) { regen.regenerate(description, text) == :clean(text) }

  // This too is cited so that the release proves it.
  proof regen.settling_again_changes_nothing(description, file, [], ["methods"], false, false)
  outcome = regen.regenerate_with(description, file, accept: ["methods"]) catch _ { return none }
  if outcome is :clean(text) { text } else { none }
}

fn from_settings(open: Str, close: Str) -> Style? {
  claim never panics

  Style(open, close) catch _ { return none }
}

fn main() {
  style = Style.for_file("user.py") else panic("Python's style is built in")
  if from_settings("#", "") != style or from_settings("# ", "") is not none { panic("wrong style") }
  description =
    Description(style, [lines("class User:"), region("methods", [lines("    pass")], "    ")])
  text = forced(description, regen.generate(description)) else panic("a new file has no edits")
  if accepted(description, text) != text { panic("accepting changed an untouched region") }
  if regen.survey(description, text)[0].state is not :untouched { panic("wrong state") }
  Console.print(text.trim_suffix("\n"))
}
