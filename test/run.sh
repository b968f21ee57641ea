#!/bin/sh
# Tests the output and exit codes of the built program, $PROGRAM. It runs in an empty folder.
set -eu

# Runs a command, saves what it prints in the files out and err, and checks its exit code.
expect_exit() {
  expected_code=$1
  shift
  code=0
  "$@" > out 2> err || code=$?
  if [ "$code" != "$expected_code" ]; then
    echo "$*: expected exit code $expected_code, but got $code: $(cat err)"
    exit 1
  fi
}

expect_text() {
  grep -qF -- "$2" "$1" || { echo "expected '$2' in $1, but got: $(cat "$1")"; exit 1; }
}

printf '=== a\nfeat: Offline maps\n' > in
expect_exit 0 "$PROGRAM" in
expect_text out '- Offline maps'

printf '=== b\nfeat: Caf\351s\n' >> in
expect_exit 1 "$PROGRAM" in
expect_text out "bytes that aren't UTF-8"
expect_text err '1 message needs review'

if [ -w /dev/full ]; then
  expect_exit 3 sh -c '"$PROGRAM" in > /dev/full'
  expect_text err 'the output is incomplete'
fi

expect_exit 2 "$PROGRAM" missing
expect_text err 'no such file or folder'

printf '=== b\nfeat: Cafes\n=== a\nomit: Not yet\n' > ours
expect_exit 0 "$PROGRAM" --corrections ours < in
expect_text out '- Cafes'
expect_text out 'omitted: Not yet'

printf '=== a\nreword: Caf\351s\n' > ours
expect_exit 2 "$PROGRAM" --corrections ours in
expect_text err "line 1, id a: its text has control characters, or bytes that aren't UTF-8"

expect_exit 2 "$PROGRAM" --corrections missing in
expect_text err 'no such file or folder'

expect_exit 0 "$PROGRAM" --help
expect_text out usage
