#!/bin/sh
# Adds the library to a new project, as README.md says to, and runs the example there.
set -eu

project=$(cd "$(dirname "$0")/.." && pwd)
stet new caller tool empty
cd caller
stet add "$project/src" ferry/fleet
sed 's|/src/fleet|ferry/fleet|; s|/src/|ferry/fleet/|' "$project/examples/first_day.stet" > src/main.stet

stet run src/main.stet > out
printf 'fire drill for Ann and Bo\nmay sail: true\n' | diff - out

# The command needs nothing that an outside caller can't have.
sed 's|^import \./fleet|import ferry/fleet|; s|^import \./|import ferry/fleet/|' \
  "$project/src/main.stet" > src/main.stet
sed -i 's|may run nothing|may read args|' package.stet
stet check
