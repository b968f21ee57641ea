#!/bin/sh
# Exports generated repositories, and checks that the built program, $PROGRAM, counts a change as
# released just when git says that the release contains it.
set -eu

if ! command -v git > /dev/null; then
  echo "git isn't installed" > "$SKIP_FILE"
  exit 0
fi

exporter=$(dirname "$0")/../export.sh
export GIT_CONFIG_GLOBAL=/dev/null GIT_CONFIG_NOSYSTEM=1

# Prints a history for `git fast-import`, and lists its releases' marks in the file releases. Four
# branches fork, merge and fast-forward, on machines whose clocks disagree. Any of them may make a
# release, if it has the one before.
draw_history() {
  awk -v seed="$1" '
    function below(n) { return int(rand() * n) }
    function pick(choices, list) { return list[1 + below(split(choices, list, "|"))] }
    function commit(branch, message, merged) {
      printf "commit refs/heads/main\nmark :%d\n", ++count
      printf "committer Ann <ann@example.com> %d +0000\n", 1700000000 + below(1000)
      printf "data <<END\n%s\nEND\n", message
      if (count > 1) printf "from :%d\n", tip[branch]
      if (merged) printf "merge :%d\n", merged
      had[count] = had[merged] > had[tip[branch]] ? had[merged] : had[tip[branch]]
      tip[branch] = count
    }
    function release(branch) {
      commit(branch, pick("release: |Release:|RELEASE(app)!: |\n \302\240release: ") (count + 1))
      had[count] = last_release = count
      print count > "releases"
    }
    BEGIN {
      srand(seed)
      release(0)
      tip[1] = tip[2] = tip[3] = count
      while (count < 60) {
        branch = below(4)
        other = tip[below(4)]
        move = below(10)
        if (move == 0) tip[branch] = other
        else if (move < 4 && other != tip[branch]) commit(branch, "Merge", other)
        else if (move < 6 && had[tip[branch]] == last_release) release(branch)
        else commit(branch, pick("feat: Maps|chore(release): Tidy|fix: Zoom\n\nRelease: soon\nOK"))
      }
      commit(0, "Merge", last_release)
      for (branch = 1; branch < 4; branch++) commit(0, "Merge", tip[branch])
    }'
}

expect_same() {
  diff expected found || { echo "seed $seed: $1"; exit 1; }
}

for seed in $(seq 30); do
  export GIT_DIR="$seed.git"
  git init -q --bare -b main
  draw_history "$seed" | git fast-import --quiet --export-marks=marks
  sh "$exporter" > changes.txt

  git rev-list --no-merges main | sort > expected
  sed -n 's/^=== //p' changes.txt | sort > found
  expect_same "each change should be exported once"

  for mark in $(cat releases); do
    git rev-list --no-merges "$(sed -n "s/^:$mark //p" marks)" | sort > expected
    "$PROGRAM" --only testers --since "$mark" changes.txt > list
    sed -n '/^From earlier releases/,$s/^- \([^,]*\), .*/\1/p' list | sort > found
    expect_same "just what release $mark contains should count as released"
  done
done
