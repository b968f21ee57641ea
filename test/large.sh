#!/bin/sh
# Runs the built program, $PROGRAM, on far more history than an app would have. Each kind of link
# forms one long chain, so work that's quadratic or recursive would show.
set -eu

awk 'BEGIN {
  print "=== r0\nfeat: Often reverted\n=== f0\nfeat: Often fixed\n=== v\nrelease: 1.0"
  for (n = 1; n <= 50001; n++) {
    printf "=== r%d\nrevert: Again\nReverts: r%d\n", n, n - 1
    printf "=== f%d\nfix: Fix %d\nFixes: f%d\n", n, n, n - 1
    printf "=== %07x%033d\nfeat: Hidden %d\n\nSome prose.\n\nFeature: flag%d\n", n, 0, n, n
    printf "=== e%d\nenable: Launch\nFeature: flag%d\n", n, n
    if (n > 1) printf "=== u%d\nRevert \"Hidden\"\n\nThis reverts commit %07x.\n", n, n
  }
}' > in

cat > expected <<'END'
What's new

New
- Hidden 1

Fixed
- Fix 1

No longer available
- Often reverted
END

"$PROGRAM" --only public in > out
diff expected out

"$PROGRAM" --only testers in > out
sed -n 's/^=== //p' in | sort > expected
sed -n 's/^- \([^,]*\), line .*/\1/p' out | sort | cmp - expected

# Every change is taken out and landed again, half of them under one summary. Then the same history
# gets as many reversals that may affect anything.
awk 'BEGIN {
  for (n = 1; n <= 50000; n++) printf "=== a%d\nfeat: Again %d\n", n, n % 2 * n
  print "=== v\nrelease: 1.0\n=== new\nfeat: Search"
  for (n = 1; n <= 50000; n++) {
    printf "=== r%d\nrevert: Redo\nReverts: a%d\n", n, n
    printf "=== b%d\nfeat: Again %d\n", n, n % 2 * n
  }
}' > in

"$PROGRAM" --only public in > out
printf "What's new\n\nNew\n- Search\n" | diff - out

awk 'BEGIN { for (n = 1; n <= 50000; n++) printf "=== x%d\nrevert: Lost\nReverts: y%d\n", n, n }' >> in
code=0
"$PROGRAM" --only public in > out 2> err || code=$?
test "$code" = 1
printf "What's new\n\nNothing to announce.\n" | diff - out
echo 'release-notes: 50001 messages need review' | diff - err

# Each summary has two features, and users lose the first. As many fixes have a switch each.
awk 'BEGIN {
  for (n = 1; n <= 50000; n++) printf "=== a%d\nfeat: Twice %d\n", n, n
  for (n = 1; n <= 50000; n++) {
    printf "=== b%d\nfeat: Twice %d\n", n, n
    printf "=== f%d\nfix: Gated\nFeature: flag%d\n", n, n
  }
  print "=== v\nrelease: 1.0"
  for (n = 1; n <= 50000; n++) {
    printf "=== r%d\nrevert: One will do\nReverts: a%d\n", n, n
    printf "=== e%d\nenable: Launch\nFeature: flag%d\n", n, n
  }
}' > in

"$PROGRAM" --only public in > out
printf "What's new\n\nFixed\n- Gated\n" | diff - out

# Every feature is rewritten by a short hash, and is landed again under the same public words. One
# omit at the head of a chain of follow-ups keeps them all out.
awk 'BEGIN {
  for (n = 1; n <= 60000; n++) printf "=== %07x%033d\nAdd thing %d\n", n, 0, n
  print "=== f0\nfix: Secret"
  for (n = 1; n <= 60000; n++) printf "=== f%d\nfix: Secret %d\nFixes: f%d\n", n, n, n - 1
  print "=== v\nrelease: 1.0\n=== new\nfeat: fts5\n=== last\nfix: Secret\nFixes: f60000"
  for (n = 1; n <= 60000; n++) {
    printf "=== r%d\nrevert: Redo\nReverts: %07x\n", n, n
    printf "=== b%d\nfeat: Second try %d\n", n, n
  }
}' > in

awk 'BEGIN {
  print "=== new\nreword: Search\n=== f0\nomit: Security"
  for (n = 60000; n >= 1; n--) {
    printf "=== %07x\nreword: Thing %d\n=== %07x\nfeat: First try %d\n", n, n, n, n
    printf "=== b%d\nreword: Thing %d\n", n, n
  }
}' > corrections

"$PROGRAM" --only public --corrections corrections in > out
printf "What's new\n\nNew\n- Search\n" | diff - out
"$PROGRAM" --only testers --corrections corrections in > out
grep -qx '  omitted, as it follows up f60000' out

# Every feature is landed again under a new request number, and each fix has one of its own. One
# summary ends in a million numbers, and another only nearly does.
awk 'BEGIN {
  for (n = 1; n <= 60000; n++) printf "=== a%d\nfeat: Again %d (#%d)\n", n, n, n
  print "=== v\nrelease: 1.0"
  for (n = 1; n <= 60000; n++) {
    printf "=== r%d\nrevert: Redo\nReverts: a%d\n", n, n
    printf "=== b%d\nfeat: Again %d (#%d)\n", n, n, 60000 + n
    printf "=== f%d\nfix: Fewer crashes (#%d)\n", n, 120000 + n
  }
}' > in

numbers=$(awk 'BEGIN { for (n = 1; n <= 1000000; n++) printf " (#%d)", n }')
printf '=== x\nfeat: Search%s\n=== y\nfeat: Maps%s.\n' "$numbers" "$numbers" >> in

"$PROGRAM" --only public in > out
printf "What's new\n\nNew\n- Search\n- Maps%s.\n\nFixed\n- Fewer crashes\n" "$numbers" | cmp - out

"$PROGRAM" --only testers in > out
grep -v -e '^=== ' -e '^Reverts: ' in | sort > expected
sed -n 's/^- [^,]*, line [0-9]*: //p' out | sort | cmp - expected

# One reversal has a sentence for every feature, with each word on its own line. One label has a
# million unseen characters before its colon, and a subject that's a million brackets deep.
awk 'BEGIN {
  print "=== a\nfeat: Maps\n=== v\nrelease: 1.0"
  for (n = 1; n <= 100000; n++) printf "=== a%d\nfeat: Undone %d\n", n, n
  print "=== r\nrevert: All of them"
  for (n = 1; n <= 100000; n++) printf "This\nreverts\ncommit\na%d. ", n
  printf "\n=== f\nfix: Zoom\nFixes"
  for (n = 1; n <= 1000000; n++) printf "\342\200\213"
  printf ": a (\""
  for (n = 1; n <= 1000000; n++) printf "("
  for (n = 1; n <= 1000000; n++) printf ")"
  print "\")\nPlatform: ios"
}' > in

"$PROGRAM" --only public in > out
printf "What's new\n\nFixed\n- Zoom (iOS)\n" | diff - out
"$PROGRAM" --only testers in > out
grep -qx '  follows up a' out
