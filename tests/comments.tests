// A marker has to be just a comment to the file's own language, whatever its region is called.

import regen { Description, Style, region }

fn describe_for(path: Str, name: Str) -> Description {
  Description(Style.for_file(path) else panic("{path} is known"), [region(name)])
}

test "a name that would make its comment swallow the next lines is refused" {
  expect describe_for("a.ml", each("pipe.3\"", "\{|", "\{sql|")) fails :bad_name(_)
  expect describe_for("a.c", "why??/") fails :bad_name(_)
}
