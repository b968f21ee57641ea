#!/bin/sh
# Usage: export.sh [CORRECTIONS]
#
# Prints the change file for the git repository that it's run in. A change goes above a release just
# when that release's commit contains it, so long as each release contains the one before. The
# corrections are only read to see which commits are releases once they're rewritten.
set -eu

corrections=$(cat -- "${1-/dev/null}")

# Messages are indented, so that none of their lines can pass for a marker.
message='%n%w(0,2,2)%B'
log=$(git log --topo-order --format="=== %H %P$message")

# A commit's age is the number of releases that contain it. The log has each commit above its
# parents, so one pass hands ages down. Ranges such as `v1..v2` won't do, since a wrong clock can
# make git put a commit in two of them.
ages=$(printf '%s\n=== the log\n%s\n' "$corrections" "$log" | LC_ALL=C awk '
  # These two read a line as src/messages.stet does, for which any Unicode blank is a space.
  function trim(text) {
    gsub(/\302[\205\240]|\341\232\200|\342\200[\200-\212\250\251\257]/, " ", text)
    gsub(/\342\201\237|\343\200\200|[\t\v\f\r]/, " ", text)
    sub(/^ +/, "", text)
    sub(/ +$/, "", text)
    return text
  }
  function has_type(heading, type) { return tolower(heading) ~ ("^" type "([(][^)]*[)])?!?:") }

  function final_heading(hash, own, size) {
    for (size = 7; size <= length(hash); size++) {
      if (substr(hash, 1, size) in rewrites) return rewrites[substr(hash, 1, size)]
    }
    return own
  }

  NR == 1 { sub(/^\357\273\277/, "") }  # a byte-order mark
  $0 == "=== the log" { in_log = 1; next }

  !in_log && /^===[^=]/ {
    id = trim(substr($0, 4))
    awaits_heading = 1
    next
  }

  in_log && /^=== / {
    id = $2
    parent = $3
    for (n = 3; n <= NF; n++) if (age[$n] < age[id]) age[$n] = age[id]
    is_merge = NF > 3
    if (!is_merge) ids[++count] = id
    awaits_heading = !is_merge
    next
  }

  awaits_heading && (heading = trim($0)) != "" {
    awaits_heading = 0
    if (!in_log) {
      if (!has_type(heading, "(omit|reword)")) rewrites[id] = heading
    } else if (has_type(final_heading(id, heading), "release")) {
      age[parent] = age[id] = ++releases
    }
  }

  END { for (n = 1; n <= count; n++) print age[ids[n]] + 0, n, ids[n] }
')

printf '%s\n' "$ages" | sort -k1,1nr -k2,2nr | cut -d ' ' -f 3 |
  git log --stdin --no-walk=unsorted --format="=== %H$message"
