#!/bin/sh
# Follows README.md's steps for the library in a new project, outside this one. Its example has to
# print just what README.md shows.
set -eu

project=$(cd "$(dirname "$0")/.." && pwd)

# Prints the block of code in that language from README.md's section on the library.
block() {
  sed -n '/^## The library$/,/^## /p' "$project/README.md" | sed -n '/^```'"$1"'$/,/^```$/p' | sed '1d;$d'
}

ln -s "$project" owed
eval "$(block sh)"
block stet > src/main.stet
block text > expected.txt
stet run > printed.txt
test -s expected.txt
diff expected.txt printed.txt
