#!/bin/sh
# Runs the commands in README.md on the built program, $PROGRAM, and checks that they print what's
# shown there.
set -eu

project=$(dirname "$0")/..

blocks() {
  awk -v opening="\`\`\`$1" '/^```/ { is_wanted = $0 == opening; next } is_wanted' "$project/README.md"
}

mkdir tmp
ln -s "$PROGRAM" tmp/release-notes
cp -R "$project/example" example

blocks sh | grep -v '^stet build' > commands
sh commands > out 2>&1
blocks text | diff - out
