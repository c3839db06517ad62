// What holds of a single run, whatever text a description or a file has.

import regen { Description, generate, lines, regenerate, region }
import ./helpers { describe, known_styles, own_styles, split_lines, without_ending }

test "changing any one character of generated text or its markers is a conflict" {
  b = region("b", hint: each("", "Put it here"))
  description = describe([lines("head"), region("a"), lines("middle\n\n"), b, lines("tail")])
  file = generate(description)
  for at in 0..file.size {
    changed = file[..at] + "7" + file[at + 1..]

    // A different default fingerprint only makes its region count as edited.
    is_in_default = file[..at].cut_last_text("default=").1 is some(digits) and digits.size < 16
    if changed == file or is_in_default {
      expect regenerate(description, changed) == :clean(changed)
    } else {
      expect regenerate(description, changed) is :conflicts(_)
    }
  }
}

test "any generated text that's accepted reads back" (outside: Text, inside: Text, name: Text) {
  description = describe([lines(outside), region(name, [lines(inside)]), lines(outside)]) catch _ {
    return
  }

  expect regenerate(description, generate(description)) == :clean(generate(description))
}

test "any hint that's accepted reads back, and adds no line" (words: List<Text>) {
  hint = words.join(" ")
  style = each(known_styles + own_styles)
  description = Description(style, [region("a", hint: hint)]) catch :bad_hint("a") { return }
  file = generate(description)
  expect split_lines(file).size == 3 and split_lines(file)[0].contains(hint)
  expect regenerate(description, file) == :clean(file)
}

test "any handwriting without markers is kept byte for byte" (mine: Text) {
  if mine.contains("regen:") { return }
  file = generate(describe([region("a", [lines("first default")])])).replace("first default", mine)
  :clean(text) = regenerate(describe([region("b", formerly: ["a"])]), file) else panic("not clean")

  // Typing the default again isn't an edit.
  held = if without_ending("{mine}\n") == "first default" { "" } else { "{mine}\n" }
  expect text.cut('\n').1 is some(rest) and rest.starts_with("{held}# regen:end b\n")
}
