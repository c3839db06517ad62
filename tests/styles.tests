// Comment styles that come from outside the generator, such as from its user's settings.

import regen { Description, Style, generate, lines }

test "a style that's asked for is the same as one that's written outright" {
  expect Style("REM", "") == Style { open: "REM" } and Style("REM") == Style { open: "REM" }
  expect Style("\{#", "#}") == Style { open: "\{#", close: "#}" }
  expect generate(Description(Style("\{#", "#}"), [lines("a")]))
    == "a\n\{# regen:seal above=0b6ec6bb9d8cad2c #}\n"
}

test "a bad style is a mistake, and nothing is trimmed" {
  open = each("# ", " #", "", "#regen:", "#\n", "#\u{a0}", "#\u{1b}", "\u{feff}#")
  expect Style(open, "") fails :bad_open(open)

  close = each("* /", "*/ ", " ", "*/\n", "\u{202e}")
  expect Style("/*", close) fails :bad_close(close)
}

test "if both texts are bad, the mistake is about the one that opens the comment" {
  expect Style("/ *", "* /") fails :bad_open("/ *")
}

test "a generator can ask a style about a name or a hint" {
  css = Style("/*", "*/")
  expect css.can_hold("a") and not css.can_hold(each("", "a b", "a*/"))
  expect css.can_show(each("", "a b")) and not css.can_show("a */")
}
