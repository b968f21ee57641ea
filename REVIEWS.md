# Reviews

Five of the bugs in the two reviews of 2027-01-07 have been fixed, and so has the `omit:` line inside a rewrite. The owner has decided that feature names that aren't UTF-8, and the other gaps, stay as they are.

## 2027-01-07, at 38c347b
I ran the built program on about 140 small files: git's sentence and labels in many spellings, prose that resembles markers and labels, request numbers, emoji and other scripts, changes that are landed again, platforms that ship apart, `--since`, corrections, and the limits that README.md names. I also tried CR LF, CR and UTF-16 files, a file joined to itself, the program's own output, a real git log and test/large.sh. Nothing panicked or was slow, and I found no fault in dropping request numbers.

### Bugs, worst first
**1. An undone change is announced, with no warning, if git's sentence is wrapped or follows two spaces.**

    === 1
    feat: Maps
    === 2
    feat: Search
    === 3
    revert: Not ready

    This reverts commit 1. This
    reverts commit 2.

- Right answer: "Nothing to announce." SPEC.md says that a change made and undone within one release never reaches the public notes. NOTES.md asks only that git's words begin a sentence and aren't quoted, as here.
- What it did: it announced Search as new, with exit code 0 and nothing for review. With both sentences on one line and one space between them, it's right. Two sentences with whole hashes break just there when they're wrapped at 72 columns, and a real git log gave the same wrong answer.
- These bodies do the same, where ⏎ is a line break:
  - `This reverts commit 1.  This reverts commit 2.`, with two spaces
  - `This reverts commit 1.⏎This reverts commit⏎2.`
  - `This reverts commit 1.⏎Search crashed too! This reverts commit 2.`
  - `Reason: both crash. This reverts commit 2.⏎This reverts commit 1.`
- If both features had been released, the two-space form tells users only that Maps is gone.

**2. A label with a no-break space before its colon is ignored, with no warning.** French typing puts one there, and it looks like a plain space.

    printf '=== 1\nfeat: Dark mode\n\nFeature\302\240: dark\n' | tmp/main

- Right answer: Dark mode isn't announced, since its feature is off (NOTES.md, rule 4). Either the label counts, as it does with a plain space there or a no-break space after the colon, or the message needs review.
- What it did: it announced Dark mode as new, with exit code 0. U+202F does the same. Typed that way, `Platform : ios` gets a feature announced to Android, and `Fixes : 1` gets a fix to an unreleased feature announced.

**3. Testers are told that users never had a feature that they did have.**

    === 1
    feat: Maps
    Feature: m
    === 2
    enable: e
    Feature: m
    === v
    release: 1
    === 3
    revert: x
    Reverts: 1
    === 4
    fix: Zoom
    Feature: m

- Right answer: 4 isn't announced, because users lose Maps. README.md says that each message is given the true reason.
- What it did: it said "not announced, as users never had what it improves", while the same run announced Maps as no longer available. The public notes are right.

### For the owner to decide
Each of these could mislead users, but may be as intended. I saw each one. The exit code is 0 unless it's given.

**Not in README.md or NOTES.md**
- Any line that starts with exactly three `=` begins a message, even `=== BUILD TARGET App ===` in a pasted log, or `===` under a title. The labels below it are cut off from their message, so a `feat` that closes with `Feature: dark` is announced while it's off. Only the cut-off part goes to review (exit code 1). README.md's git command avoids this, as it indents the prose.
- With `--corrections A --corrections B`, A is ignored, so a change that A omits is published.
- An `omit:` line inside a rewrite is refused, unless its reason runs on to a second line. Then it's prose, and the change is published.
- If `Reverts: 1,` goes on with `2` on the next line, only 1 is held, and 2 is announced (exit code 1).
- A reversal of a release holds nothing, so fixes to what that release shipped are announced (exit code 1).

**Gaps that they name, or that follow from their rules**
- Near misses are prose, so a hidden or undone change is announced: `**Feature:** dark`, `Platform(s): ios`, `Feature flag: dark mode`, `Feature dark mode`, `platform iOS.`, `Feature-Flag: dark` with `Closes #12` below it, and "This also reverts commit 2." An unmarked `Feat: Maps` with prose below it is never announced or counted.
- git's list can end too soon or too late. `This reverts commit 1 ("Maps") and commit 2 ("Search").` leaves 2 announced. `This reverts commit 3, 2 days after it landed.` also undoes 2, and calls that released feature no longer available.
- Labels mean just the message that they name. So an omitted feature that's undone and landed again is announced. If `Sync (#117)` is also there as `Sync (#117) (#119)`, undoing one leaves it announced. If a released feature is landed again, that week's fixes to it aren't announced, and testers read that users never had it.
- A released `Sync (#117)` is announced again if it's picked as `Sync (#117) (#119)` with no reversal.
- Undoing a released `Fewer crashes (#1)` keeps a new `Fewer crashes (#2)` out of the notes. This is NOTES.md's open question.
- An `omit` doesn't pass to other changes with the same `Feature` label, so they can give the feature away.
- A fix with no labels is announced even if there's no release, and the feature that shares its scope is undone. So is a follow-up to unreleased work behind its own switch, and a fix whose `feat` has `Featrue: dark` (that one with exit code 1).
- `relaese: 4.1` gets released features announced again, and `revrt: No maps` leaves Maps announced (both exit code 1).
- An unclear reversal with `Platform: iphone` doesn't hold a fix that has just a `Feature` label (exit code 1). Once a release has gone out with that reversal, such a fix is announced with exit code 0.
- A change that's hidden in a switch can get a released feature announced again (exit code 1).
- A rewrite drops a reversal that's hidden in its message, so the undone change is announced.
- Of two messages with one id, the first is announced (exit code 1), and can't be omitted.

## 2027-01-07, at 2218737
I looked where the review above didn't, and don't repeat its findings. I tried real repositories with branches, merges, picks and repeated reversals, exported by README.md's command. I also tried unclear messages that a release went out with, invisible characters, an old encoding, repeated and odd options, and a full or closed output. On 6,000 damaged copies of the example, a third with damaged corrections, nothing panicked, and each tester's list had every message exactly once. Ten extreme shapes, such as one message that names 200,000 others, each took under a second.

### Bugs, worst first
**1. With README.md's git command, a branch that's merged after a release counts as released, if it was first brought up to date from main.** That's what "Update branch" on a pull request does.

    git init -q -b main
    c() { git commit -q --allow-empty -m "$1" -m "$2"; }
    c 'chore: Start'
    git checkout -q -b maps; c 'feat: Maps'; maps=$(git rev-parse HEAD)
    git checkout -q main; c 'release: 1.0'
    git checkout -q maps; git merge -q --no-edit main
    git checkout -q main; git merge -q --no-ff --no-edit maps
    c 'fix: Maps zoom' "Fixes: $maps"
    git log --reverse --topo-order --no-merges --format='=== %H%n%w(0,2,2)%B' > changes.txt

- Right answer: Maps is new, and the fix isn't announced, since 1.0 didn't have Maps (NOTES.md, rules 3 and 5). The program says just that if the branch isn't brought up to date.
- What it did: it announced only "Fixed: Maps zoom", with exit code 0. Maps is under "From earlier releases", though no release's notes had it. The exported file has Maps above the release, and README.md gives no warning about merges.
- With a `git revert` of Maps in place of the fix, users are told that Maps is no longer available, though they never had it (rule 1).
- A release that's made on its own branch and merged back does the same. What reached main in the meantime is never announced.

**2. A `Reverts` label loses its later ids, with no warning, if its subjects are quoted in two ways.**

    === 1
    feat: Maps
    === 2
    feat: Search
    === 3
    revert: Not ready

    Reverts: 1 ("Maps"), 2 (feat: "Search")

- Right answer: Search isn't announced (rule 1). Either both are undone, or the message needs review.
- What it did: it announced Search as new, with exit code 0. `2 (“Search")`, with one curly quote, does the same.

**3. In a file that isn't UTF-8, switching on one feature can announce another.** It takes names that differ only outside ASCII, and summaries in ASCII, so it should be rare.

    printf '=== 1\nfeat: Themes\nFeature: тема\n=== 2\nfeat: Chats\nFeature: чаты\n=== 3\nenable: Launch\nFeature: тема\n' | iconv -f UTF-8 -t CP1251 | tmp/main

- Right answer: Chats isn't announced, since its feature is off (rule 4). Either only Themes is, or the messages need review.
- What it did: it announced both as new, with exit code 0.

The first review's bug 2 also has more forms. A label is ignored in the same way if an invisible U+200B or U+200E begins its line, or U+200B comes before its colon.

### For the owner to decide
Each of these could mislead users, but may be as intended. I saw each one. The exit code is 0 unless it's given.

**Not in README.md or NOTES.md**
- README.md's git command drops merges' own messages. So a `release: 1.1` there is lost, and its features are announced again. A `Feature` label there is lost too, and the hidden change is announced.
- Undoing a merge with `git revert -m 1` holds all news (exit code 1), since the merge isn't in the file. Once a release has gone out with that reversal, a fix to the undone feature is announced.
- A git subject that's wrapped is cut at its first line. `feat: Photos are no longer⏎limited to ten (#12)` is published as "Photos are no longer".
- A file that's newest first isn't noticed, unless one message names another. Its oldest changes are announced, and this week's aren't.
- `--platform ios --platform android` writes Android's notes alone, with nothing to mark its own lines.
- A second label on a line isn't read as one. With `Refs: #12, Feature: dark`, the hidden change is announced. With `Feature: dark, Platform: ios`, it waits for a feature called "platform: ios".
- A change whose feature has no switch stays off, and never goes to review. So `Feature: N/A`, or a stray full stop in `Feature: dark.`, keeps it out of the notes for good.
- Testers read "iOS: dealt with in an earlier release" about an Android-only change, once iOS has had a release below it.

**Gaps that they name, or that follow from their rules**
- Undoing a reversal doesn't always bring the change back. If a feature is reverted, reapplied and reverted again, and `git revert` is then run on the first reversal, the app has the feature but it isn't announced. Nor is it if the reapplying message quotes "This reverts commit 1." by indenting it.
- "This reverts commit 1 on Android only." tells iOS users too that the feature is gone.
- A scope has no effect. So `feat(ios): Widget` is announced to Android, and `chore(release): 4.1`, which release tools write, gets that release's news announced again. But `release: Update the signing key` is a release, and drops all news above it.
- An unclear message that a release went out with can hide later news. If it's an `enable`, the feature counts as off, so its fixes and its removal aren't announced. If it's a `feat`, its removal by a `disable` isn't. If it's a `feat` with `Feature flag: dark`, it's neither announced nor reviewed at launch.
- A fix that names such a message goes to review (exit code 1), but the list doesn't say what's wrong with the older one.
- If a released feature is undone, and landed again in an unclear message, users are told that it's no longer available (exit code 1).
- If a launched feature gets a second `feat` that's undone in the same week, a fix to that part is still announced when it has just the `Feature` label. A fix that names one released change and one hidden one is announced too, and can give the hidden one away.
- A rewrite that only mends a typo in the heading drops the message's labels, so a hidden iOS feature is announced to everyone. The tester's list doesn't show that labels were dropped.
- Omitting a feature, even as too small to mention, omits its fixes in later releases too.
- A right-to-left mark, which is common in Hebrew and Arabic, sends a summary to review as damaged (exit code 1).
