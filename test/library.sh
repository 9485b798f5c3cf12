#!/bin/sh
# Adds the library to a new project, outside this one, and uses it there.
set -eu

project=$(cd "$(dirname "$0")/.." && pwd)
stet new billing tool empty
cd billing
stet add "$project" net/owed
