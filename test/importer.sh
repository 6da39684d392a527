#!/bin/sh
# Runs the README's examples in a project of their own, which grants the package nothing. That project
# mustn't have to prove any of the package's claims. It would if a `pub` function had a
# `proved require`, so mark such a function `internal`.
set -eu
package=$PWD
folder=$(mktemp -d)
trap 'rm -rf "$folder"' EXIT

stet new "$folder/user" tool empty
cd "$folder/user"
stet add "$package" you/shapes
rm -f src/*.tests

# Takes an example's number, and what it should print.
try_example() {
  awk -v wanted="$1" '/^```/ { is_inside = ($0 == "```stet" && ++seen == wanted); next } is_inside' \
    "$package/README.md" > src/main.stet

  printed=$(stet run src/main.stet)
  [ "$printed" = "$2" ] || { echo "example $1 printed: $printed"; exit 1; }

  stet prove > report.txt 2>&1 || { cat report.txt; exit 1; }
  if grep '^Proved' report.txt; then
    echo "an importer has to prove some of the package's claims"
    exit 1
  fi
}

try_example 1 '["x"] needs 2 shapes'
try_example 2 'at most 21 pages piled up'
try_example 3 '["x", "y"]
0 names are left'
try_example 4 "woof
yip
an object can't inherit from itself"
try_example 5 '20 names are left'
