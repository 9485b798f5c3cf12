#!/bin/sh
# README.md's first example has to show its book whole, and its command has to print just its report.
set -eu

project=$(cd "$(dirname "$0")/.." && pwd)

# Prints the block of code in that language from README.md's first section.
block() {
  sed -n '/^## A first report$/,/^## /p' "$project/README.md" | sed -n '/^```'"$1"'$/,/^```$/p' | sed '1d;$d'
}

block json | diff - "$project/demo/small.json"
block text > expected.txt
(cd "$project" && eval "$(block sh)") > printed.txt
test -s expected.txt
diff expected.txt printed.txt
