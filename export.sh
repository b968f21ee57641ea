#!/bin/sh
# Usage: export.sh [CORRECTIONS]
#
# Prints the change file for the git repository that it's run in. A change goes above a release just
# when that release's commit contains it, so long as each release contains the one before. The
# corrections are only read to see which commits are releases once they're rewritten.
#
# To find the releases, it repeats some of the program's rules, which have to be changed in both
# places. The comments below name the module that has each.
set -eu

corrections=$(cat -- "${1-/dev/null}")

# Messages are indented, so that none of their lines can pass for a marker.
message='%n%w(0,2,2)%B'
log=$(git log --topo-order --format="=== %H %P$message")

# A commit's age is the number of releases that contain it. The log has each commit above its
# parents, so one pass hands ages down. Ranges such as `v1..v2` won't do, since a wrong clock can
# make git put a commit in two of them.
#
# awk gets the corrections and then the log through one pipe, with "=== the log" between them. No
# entry that the program accepts can begin that way, since an id is one word.
ages=$(printf '%s\n=== the log\n%s\n' "$corrections" "$log" | LC_ALL=C awk '
  # As in src/messages.stet, any Unicode blank counts as a space.
  function trim(text) {
    gsub(/\302[\205\240]|\341\232\200|\342\200[\200-\212\250\251\257]/, " ", text)
    gsub(/\342\201\237|\343\200\200|[\t\v\f\r]/, " ", text)
    sub(/^ +/, "", text)
    sub(/ +$/, "", text)
    return text
  }

  # As in src/headings.stet, a type ignores case, and may have a scope and a "!".
  function has_type(heading, type) { return tolower(heading) ~ ("^" type "([(][^)]*[)])?!?:") }

  # As in src/index.stet, an entry may give just the first seven or more digits of a hash.
  function final_heading(hash, own, size) {
    for (size = 7; size <= length(hash); size++) {
      if (substr(hash, 1, size) in rewrites) return rewrites[substr(hash, 1, size)]
    }
    return own
  }

  NR == 1 { sub(/^\357\273\277/, "") }  # a byte-order mark
  $0 == "=== the log" { in_log = 1; next }

  # As in src/messages.stet, an entry begins with exactly three equals signs.
  !in_log && /^===[^=]/ {
    id = trim(substr($0, 4))
    awaits_heading = 1
    next
  }

  in_log && /^=== / {
    id = $2
    parent = $3
    for (n = 3; n <= NF; n++) if (age[$n] < age[id]) age[$n] = age[id]
    is_merge = NF > 3
    if (!is_merge) ids[++count] = id
    awaits_heading = !is_merge
    next
  }

  awaits_heading && (heading = trim($0)) != "" {
    awaits_heading = 0
    if (!in_log) {
      # As in src/corrections.stet, every other entry is a rewrite.
      if (!has_type(heading, "(omit|reword)")) rewrites[id] = heading
    } else if (has_type(final_heading(id, heading), "release")) {
      # Releases come newest first, so the nth is in n of them, counting itself. Its parent was
      # handed an age before this heading was read, and needs the new one. There is no second
      # parent, since the headings of merges are skipped, and no age so far is greater.
      age[parent] = age[id] = ++releases
    }
  }

  END { for (n = 1; n <= count; n++) print age[ids[n]] + 0, n, ids[n] }
')

# Each line has an age, a place in the log and a hash. The greatest age goes first, so that what a
# release contains is above all that it doesn't. Within an age the log is reversed, which puts each
# commit below its parents, and the release last.
printf '%s\n' "$ages" | sort -k1,1nr -k2,2nr | cut -d ' ' -f 3 |
  git log --stdin --no-walk=unsorted --format="=== %H$message"
