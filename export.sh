#!/bin/sh
# Prints the change file for the git repository that it's run in. A change goes above a release just
# when that release's commit contains it, so long as each release contains the one before.
set -eu

# Messages are indented, so that none of their lines can pass for a marker.
message='%n%w(0,2,2)%B'
log=$(git log --topo-order --format="=== %H %P$message")

# A commit's age is the number of releases that contain it. The log has each commit above its
# parents, so one pass hands ages down. Ranges such as `v1..v2` won't do, since a wrong clock can
# make git put a commit in two of them.
ages=$(printf '%s\n' "$log" | LC_ALL=C awk '
  # These read a line as src/messages.stet does, for which any Unicode blank is a space.
  function trim(text) {
    gsub(/\302[\205\240]|\341\232\200|\342\200[\200-\212\250\251\257]/, " ", text)
    gsub(/\342\201\237|\343\200\200|[\t\v\f\r]/, " ", text)
    sub(/^ +/, "", text)
    sub(/ +$/, "", text)
    return text
  }
  function has_type(heading, type) { return tolower(heading) ~ ("^" type "([(][^)]*[)])?!?:") }

  /^=== / {
    hash = $2
    parent = $3
    for (n = 3; n <= NF; n++) if (age[$n] < age[hash]) age[$n] = age[hash]
    is_merge = NF > 3
    if (!is_merge) hashes[++count] = hash
    awaits_heading = !is_merge
    next
  }

  awaits_heading && trim($0) != "" {
    awaits_heading = 0
    if (has_type(trim($0), "release")) age[parent] = age[hash] = ++releases
  }

  END { for (n = 1; n <= count; n++) print age[hashes[n]] + 0, n, hashes[n] }
')

printf '%s\n' "$ages" | sort -k1,1nr -k2,2nr | cut -d ' ' -f 3 |
  git log --stdin --no-walk=unsorted --format="=== %H$message"
