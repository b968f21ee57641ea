#!/bin/sh
# Runs the built program, $PROGRAM, on a real repository's log, exported as README.md says.
set -eu

if ! command -v git > /dev/null; then
  echo "git isn't installed" > "$SKIP_FILE"
  exit 0
fi

exporter=$(dirname "$0")/../export.sh
export GIT_CONFIG_GLOBAL=/dev/null GIT_CONFIG_NOSYSTEM=1
git init -q -b main .
git config user.name Ann
git config user.email ann@example.com

change() {
  echo "$2" > "$1"
  git add "$1"
  git commit -q -m "$2" -m "${3-}"
}

change version 'release: 1.0'
change maps 'feat: Offline maps' '=== Not a marker'
change zoom 'fix: Maps zoom' "Fixes: $(git rev-parse --short HEAD)"
change search 'feat: Search'
git revert --no-edit HEAD > /dev/null
git revert --no-edit HEAD > /dev/null
change quotes 'feat: Quotes'
git revert --no-edit HEAD > /dev/null

sh "$exporter" > changes.txt
"$PROGRAM" --only public changes.txt > out
printf "What's new\n\nNew\n- Offline maps\n- Search\n" | diff - out

# A branch that's merged after a release isn't in it, even if it was brought up to date first.
git checkout -q -b widgets
change widgets 'feat: Widgets'
widgets=$(git rev-parse HEAD)
git checkout -q main
change version 'release: 1.1'
git checkout -q widgets
git merge -q --no-edit main
git checkout -q main
git merge -q --no-edit --no-ff widgets
change refresh 'fix: Widgets refresh' "Fixes: $widgets"

sh "$exporter" > changes.txt
"$PROGRAM" --only public changes.txt > out
printf "What's new\n\nNew\n- Widgets\n" | diff - out
