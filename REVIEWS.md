# Reviews

## 2027-01-07, at 38c347b
I ran the built program on about 140 small files: git's sentence and labels in many spellings, prose that resembles markers and labels, request numbers, emoji and other scripts, changes that are landed again, platforms that ship apart, `--since`, corrections, and the limits that README.md names. I also tried CR LF, CR and UTF-16 files, a file joined to itself, the program's own output, a real git log and test/large.sh. Nothing panicked or was slow, and I found no fault in dropping request numbers.

### Bugs, worst first
**1. An undone change is announced, with no warning, if git's sentence is wrapped or follows two spaces.**

    === 1
    feat: Maps
    === 2
    feat: Search
    === 3
    revert: Not ready

    This reverts commit 1. This
    reverts commit 2.

- Right answer: "Nothing to announce." SPEC.md says that a change made and undone within one release never reaches the public notes. NOTES.md asks only that git's words begin a sentence and aren't quoted, as here.
- What it did: it announced Search as new, with exit code 0 and nothing for review. With both sentences on one line and one space between them, it's right. Two sentences with whole hashes break just there when they're wrapped at 72 columns, and a real git log gave the same wrong answer.
- These bodies do the same, where ⏎ is a line break:
  - `This reverts commit 1.  This reverts commit 2.`, with two spaces
  - `This reverts commit 1.⏎This reverts commit⏎2.`
  - `This reverts commit 1.⏎Search crashed too! This reverts commit 2.`
  - `Reason: both crash. This reverts commit 2.⏎This reverts commit 1.`
- If both features had been released, the two-space form tells users only that Maps is gone.

**2. A label with a no-break space before its colon is ignored, with no warning.** French typing puts one there, and it looks like a plain space.

    printf '=== 1\nfeat: Dark mode\n\nFeature\302\240: dark\n' | tmp/main

- Right answer: Dark mode isn't announced, since its feature is off (NOTES.md, rule 4). Either the label counts, as it does with a plain space there or a no-break space after the colon, or the message needs review.
- What it did: it announced Dark mode as new, with exit code 0. U+202F does the same. Typed that way, `Platform : ios` gets a feature announced to Android, and `Fixes : 1` gets a fix to an unreleased feature announced.

**3. Testers are told that users never had a feature that they did have.**

    === 1
    feat: Maps
    Feature: m
    === 2
    enable: e
    Feature: m
    === v
    release: 1
    === 3
    revert: x
    Reverts: 1
    === 4
    fix: Zoom
    Feature: m

- Right answer: 4 isn't announced, because users lose Maps. README.md says that each message is given the true reason.
- What it did: it said "not announced, as users never had what it improves", while the same run announced Maps as no longer available. The public notes are right.

### For the owner to decide
Each of these could mislead users, but may be as intended. I saw each one. The exit code is 0 unless it's given.

**Not in README.md or NOTES.md**
- Any line that starts with exactly three `=` begins a message, even `=== BUILD TARGET App ===` in a pasted log, or `===` under a title. The labels below it are cut off from their message, so a `feat` that closes with `Feature: dark` is announced while it's off. Only the cut-off part goes to review (exit code 1). README.md's git command avoids this, as it indents the prose.
- With `--corrections A --corrections B`, A is ignored, so a change that A omits is published.
- An `omit:` line inside a rewrite is refused, unless its reason runs on to a second line. Then it's prose, and the change is published.
- If `Reverts: 1,` goes on with `2` on the next line, only 1 is held, and 2 is announced (exit code 1).
- A reversal of a release holds nothing, so fixes to what that release shipped are announced (exit code 1).

**Gaps that they name, or that follow from their rules**
- Near misses are prose, so a hidden or undone change is announced: `**Feature:** dark`, `Platform(s): ios`, `Feature flag: dark mode`, `Feature dark mode`, `platform iOS.`, `Feature-Flag: dark` with `Closes #12` below it, and "This also reverts commit 2." An unmarked `Feat: Maps` with prose below it is never announced or counted.
- git's list can end too soon or too late. `This reverts commit 1 ("Maps") and commit 2 ("Search").` leaves 2 announced. `This reverts commit 3, 2 days after it landed.` also undoes 2, and calls that released feature no longer available.
- Labels mean just the message that they name. So an omitted feature that's undone and landed again is announced. If `Sync (#117)` is also there as `Sync (#117) (#119)`, undoing one leaves it announced. If a released feature is landed again, that week's fixes to it aren't announced, and testers read that users never had it.
- A released `Sync (#117)` is announced again if it's picked as `Sync (#117) (#119)` with no reversal.
- Undoing a released `Fewer crashes (#1)` keeps a new `Fewer crashes (#2)` out of the notes. This is NOTES.md's open question.
- An `omit` doesn't pass to other changes with the same `Feature` label, so they can give the feature away.
- A fix with no labels is announced even if there's no release, and the feature that shares its scope is undone. So is a follow-up to unreleased work behind its own switch, and a fix whose `feat` has `Featrue: dark` (that one with exit code 1).
- `relaese: 4.1` gets released features announced again, and `revrt: No maps` leaves Maps announced (both exit code 1).
- An unclear reversal with `Platform: iphone` doesn't hold a fix that has just a `Feature` label (exit code 1). Once a release has gone out with that reversal, such a fix is announced with exit code 0.
- A change that's hidden in a switch can get a released feature announced again (exit code 1).
- A rewrite drops a reversal that's hidden in its message, so the undone change is announced.
- Of two messages with one id, the first is announced (exit code 1), and can't be omitted.
