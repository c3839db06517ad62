test Style.for_file {
  "src/main.rs"        => slashes
  "models.gen.PY"      => hash
  "build.d/Makefile"   => hash
  ".gitignore"         => hash
  "db\\schema.sql"     => dashes
  "site.css"           => slash_star
  "index.html"         => markup
  "app.ts"             => slashes
  "ci.yml"             => hash
  "CMakeLists.txt"     => hash
  "setup.ini"          => semicolon
  "paper.tex"          => percent
  "types.ml"           => paren_star
  "bin/go"             => none
  "data.json"          => none
  "scripts.py/LICENSE" => none
  ""                   => none
}

test "a name can't break out of its comment" {
  expect built_in.all(style => style.can_hold("User::größe(int)/body"))
  expect not slashes.can_hold(each("", "a b", "a\nb", "a\u{2028}b", "a\\"))
  expect not slash_star.can_hold(each("a*/b", "a/*b"))
  expect not markup.can_hold("card--wide") and slash_star.can_hold("card--wide")
}

test "a style whose markers couldn't be read back is refused" {
  expect not can_open(each("", "a b", "#regen:", "\u{feff}#"))
}
