#!/bin/sh
# Exports generated repositories, and checks that the built program, $PROGRAM, counts a change as
# released just when git says that the release contains it.
set -eu

if ! command -v git > /dev/null; then
  echo "git isn't installed" > "$SKIP_FILE"
  exit 0
fi

exporter=$(dirname "$0")/../export.sh
export GIT_CONFIG_GLOBAL=/dev/null GIT_CONFIG_NOSYSTEM=1

# Prints a history for `git fast-import`, and lists its releases' marks in the file releases. Four
# branches fork, merge and fast-forward, on machines whose clocks disagree. Any of them may make a
# release, if it has the one before. The file entries gets corrections, with marks for their ids.
draw_history() {
  awk -v seed="$1" '
    function below(n) { return int(rand() * n) }
    function pick(choices, list) { return list[1 + below(split(choices, list, "|"))] }
    function commit(branch, message, merged) {
      printf "commit refs/heads/main\nmark :%d\n", ++count
      printf "committer Ann <ann@example.com> %d +0000\n", 1700000000 + below(1000)
      printf "data <<END\n%s\nEND\n", message
      if (count > 1) printf "from :%d\n", tip[branch]
      if (merged) printf "merge :%d\n", merged
      had[count] = had[merged] > had[tip[branch]] ? had[merged] : had[tip[branch]]
      has_child[merged] = has_child[tip[branch]] = 1
      tip[branch] = count
    }
    function correct(entry) { printf "=== :%d\n%s\n", count, entry > "entries" }
    function change(branch, message, mistake) {
      if (seed % 2 || below(3)) return commit(branch, message)
      commit(branch, mistake)
      correct(message)
    }
    function work(branch, message) {
      message = pick("feat: Maps|chore(release): Tidy|fix: Zoom\n\nRelease: soon\nWe hope.")
      change(branch, message, "release: Update the signing key")
      if (seed % 2 == 0 && message == "feat: Maps") correct(pick("omit: Staff|Reword: Atlas"))
    }
    function release(branch, heading) {
      heading = pick("release: |Release:|RELEASE(app)!: |\n \302\240release: ") (count + 1)
      change(branch, heading, "chore(release): Bump")
      had[count] = last_release = count
      print count > "releases"
    }
    BEGIN {
      srand(seed)
      release(0)
      tip[1] = tip[2] = tip[3] = count
      while (count < 60) {
        branch = below(4)
        other = tip[below(4)]
        move = below(10)
        if (move == 0) tip[branch] = other
        else if (move < 4 && other != tip[branch]) commit(branch, "Merge", other)
        else if (move < 6 && had[tip[branch]] == last_release) release(branch)
        else work(branch)
      }
      for (mark = count; mark > 0; mark--) {
        if (!has_child[mark] && mark != tip[0]) commit(0, "Merge", mark)
      }
    }'
}

expect_same() {
  diff expected found || { echo "seed $seed: $1"; exit 1; }
}

for seed in $(seq 60); do
  export GIT_DIR="$seed.git"
  git init -q --bare -b main
  : > entries
  draw_history "$seed" | git fast-import --quiet --export-marks=marks
  awk 'NR == FNR { hash[$1] = $2; next } /^===/ { $2 = substr(hash[$2], 1, 7 + NR % 34) } 1' \
    marks entries > corrections
  sh "$exporter" corrections > changes.txt

  git rev-list --no-merges main | sort > expected
  sed -n 's/^=== //p' changes.txt | sort > found
  expect_same "each change should be exported once"

  for mark in $(cat releases); do
    git rev-list --no-merges "$(sed -n "s/^:$mark //p" marks)" | sort > expected
    "$PROGRAM" --only testers --since "$mark" --corrections corrections changes.txt > list
    sed -n '/^From earlier releases/,$s/^- \([^,]*\), .*/\1/p' list | sort > found
    expect_same "just what release $mark contains should count as released"
  done
done
