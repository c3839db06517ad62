#!/bin/sh
# Checks that someone who follows the README in a new program gets a generator that works.
set -eu
. test/outside/helpers.sh

new_readme_program
stet build
check_readme_program tmp/main
