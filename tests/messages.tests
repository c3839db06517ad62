import regen { Conflict, Mistake }

test "a mistake says what the generator got wrong" {
  expect "{Mistake.bad_name("a b")}" == "the name \"a b\" can't stand in a comment as one word"
  expect "{Mistake.repeated_name("a")}" == "the name a is used twice"
  expect "{Mistake.bad_indent("a")}" == "region a has an indent that isn't all spaces and tabs"
  expect "{Mistake.bad_hint("a")}"
    == "region a has a hint that can't stand in its comment: use words that could each name a "
      + "region, with one space between them"
  expect "{Mistake.looks_like_marker("# regen:seal")}"
    == "this generated line would be read as a marker: # regen:seal"
  expect "{Mistake.ends_in_cr("Icon\r")}"
    == "this generated line's text ends in a CR, which would be read as part of its ending: Icon\\r"
  expect "{Mistake.unknown_region("a")}" == "no region is called a in today's description"
  expect "{Mistake.reset_and_accepted("a")}" == "region a can't be both reset and accepted"
}

test "a mistake in a style quotes the text, and says what's allowed" {
  expect "{Mistake.bad_open("# ")}"
    == "a comment can't open with \"# \": use one or more characters, with no spaces, "
      + "control characters or regen: among them, and no byte order mark first"
  expect "{Mistake.bad_close("* /")}"
    == "a comment can't close with \"* /\": use text with no spaces or control characters, "
      + "or leave it empty if the comment runs to the end of its line"
}

test "a conflict between regions names them" {
  expect "{Conflict { line: 3, problem: :no_place("a") }}"
    == "line 3: region a now belongs in an edited region that has no place for it"
  expect "{Conflict { line: 3, problem: :both_edited("a", "b") }}"
    == "line 3: regions a and b are now one, but both were edited"
}
