#!/bin/sh
# Prints the change file for the git repository that it's run in.
set -eu

git log --reverse --topo-order --no-merges --format='=== %H%n%w(0,2,2)%B'
