#!/bin/sh
# Runs README.md's commands as they're shown, with the built program, $PROGRAM. Each has to succeed,
# and each line that README.md shows between fences has to be one that they print.
set -e

project=$(dirname "$0")/..
mkdir tmp
cp "$PROGRAM" tmp/main
cp -r "$project/examples" .

grep '^    tmp/main ' "$project/README.md" > commands
sh -e commands > printed

awk '/^```/ { is_shown = !is_shown; next } is_shown' "$project/README.md" > shown
test -s shown
if grep -vxFf printed shown; then
  echo "README.md shows those lines, but they weren't printed"
  exit 1
fi
