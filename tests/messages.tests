import regen { Conflict, Mistake }

test "a mistake says what the generator got wrong" {
  expect "{Mistake.bad_name("a b")}" == "the name \"a b\" can't stand in a comment as one word"
  expect "{Mistake.repeated_name("a")}" == "the name a is used twice"
  expect "{Mistake.bad_indent("a")}" == "region a has an indent that isn't all spaces and tabs"
  expect "{Mistake.looks_like_marker("# regen:seal")}"
    == "this generated line would be read as a marker: # regen:seal"
}

test "a conflict between regions names them" {
  expect "{Conflict { line: 3, problem: :no_place("a") }}"
    == "line 3: region a now belongs in an edited region that has no place for it"
  expect "{Conflict { line: 3, problem: :both_edited("a", "b") }}"
    == "line 3: regions a and b are now one, but both were edited"
}
