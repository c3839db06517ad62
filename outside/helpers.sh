# Uses the package from new programs outside this project, by the README's steps and no others.
# Stet checks a dependency differently, so the project's own proofs can't stand in for this.
# A script sources this from the project's top.

package=$PWD
work=$(mktemp -d)
trap 'rm -rf "$work"' EXIT

fail() {
  echo "$*"
  exit 1
}

# Prints the README's block of code in the language $1.
readme_block() {
  sed -n "/^\`\`\`$1\$/,/^\`\`\`\$/p" "$package/README.md" | sed '1d;$d'
}

# Adding the package proves much of it, which takes a minute, so the programs are copies of one.
add_package() {
  cd "$work"
  stet new app tool > /dev/null
  cd app
  stet add "$package" tools/regen > ../added 2>&1 || fail "can't be added: $(cat ../added)"
  if grep 'error:' ../added; then fail "adding the package reported an error"; fi
  rm -r src/* test
}

# Makes a program from the main file $1 and the limit $2, and goes to its folder.
new_program() {
  cd "$(mktemp -d "$work/XXXXXX")"
  cp -R ../app .
  cd app
  sed 's|^import regen|import tools/regen|' "$1" > src/main.stet
  awk -v limit="$2" '{ print } /^limits / { print "  " limit }' package.stet > ../package.stet
  mv ../package.stet .
}

new_readme_program() {
  readme_block stet > "$work/example.stet"
  new_program "$work/example.stet" "$(grep -o 'may edit [^`]*' "$package/README.md")"
}

# Checks that the README's example, built as $1, writes what the README shows and keeps an edit.
check_readme_program() {
  rm -f user.py
  "$1"
  readme_block python | diff - user.py

  sed 's/^    pass$/    x = 1/' user.py > edited.py
  grep -q 'x = 1' edited.py
  cp edited.py user.py
  "$1"
  cmp edited.py user.py
  [ ! -e user.py.orphans ] || fail "an edit that has a place became an orphan"
}

new_demo_program() { new_program "$package/demo/main.stet" "may edit anything"; }

# Checks that the demo, built as $1, takes over a handwritten file when it's forced to.
check_demo_program() {
  echo mine > record.py
  "$1" record.py name --force
  grep -q 'def set_name' record.py
  grep -qx mine record.py.orphans
}

new_every_call_program() { new_program "$package/outside/every_call.stet" "may edit nothing"; }

check_every_call_program() {
  "$1" > printed
  readme_block python | diff - printed
}
