#!/bin/sh
# Releases each outside program as on a machine that has never built or proved anything, so that no
# proof comes from a cache. It takes about seven minutes. Run it from the project's top.
set -eu

for name in readme demo every_call; do
  (
    . outside/helpers.sh
    export STET_CACHE="$work/cache"
    add_package
    "new_${name}_program"
    stet release
    "check_${name}_program" out/main
  )
done
