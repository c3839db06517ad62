#!/bin/sh
# Checks that someone who follows the README in a new program gets a generator that works,
# whichever of the package's functions it calls.
set -eu
. outside/helpers.sh

add_package
for name in readme demo every_call; do
  "new_${name}_program"
  stet build
  "check_${name}_program" tmp/main
done

new_readme_program
stet release
check_readme_program out/main

# The example also suits a program that has to prove all of its guards.
{ printf 'must only panic explicitly\n\n'; readme_block stet; } > src/main.stet
stet release
check_readme_program out/main
