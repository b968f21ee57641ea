# release-notes

This command writes a mobile app's release notes from its change messages. It works out what's really new for users since the last release, after reversals, follow-up fixes and features that are still switched off. It writes public notes, and a tester's list that says what became of every message.

Build it and try it from this folder:

```sh
stet build -o tmp/release-notes
tmp/release-notes --only public <<'END'
=== 1
feat: Search your saved articles
=== 2
fix: An empty search no longer crashes
Fixes: 1
=== 3
feat: Share a quote
=== 4
revert: Quotes aren't ready
Reverts: 3
END
```
```text
What's new

New
- Search your saved articles
```

The quotes are left out because they were undone, and the fix because users never had the search that crashed.

## A crew's week
**1. Export the messages.** Run [export.sh](export.sh) in the app's repository, as in `sh path/to/export.sh > changes.txt`. Unlike `git log`, it puts a change above a release just when that release contains it. If you keep corrections, give it that file as its argument, since they can change which commits are releases. The next steps use [example/changes.txt](example/changes.txt).

**2. Run the command,** and read the top of the tester's list. [example/notes.txt](example/notes.txt) has both documents in full.

```sh
tmp/release-notes example/changes.txt --only testers > tmp/testers.txt
head -n 7 tmp/testers.txt
```
```text
release-notes: 1 message needs review
Tester's list: 15 messages
iOS: changes since release 4.1
Android: changes since release 4.1

Needs review (1)
- 115, line 70: tweak spacing
  can't be classified: its heading isn't of the form "type: summary"
```

**3. Correct what's wrong** in a second file, which you keep from week to week. [example/corrections.txt](example/corrections.txt) rewrites message 115, gives it better words for users, and omits 111. Export again if a correction makes or unmakes a release.

**4. Publish the notes** for each store, once nothing needs review.

```sh
tmp/release-notes example/changes.txt --corrections example/corrections.txt --only public --platform ios
```
```text
What's new

New
- Search your saved articles
- Home screen widgets

Fixed
- Headlines no longer overlap
```

**5. Mark the release** in the app's repository, as in `git commit --allow-empty -m 'release: 4.2'`. Next week's notes start from there, unless you name an earlier release, as in `--since 4.1`.

With no file, the command reads standard input, and without `--only`, it writes both documents. The exit code is 0 if all is well, and 1 if the documents were written but some messages need review. It's 2 for a bad option, file, correction or release, 3 if output was lost, and 141 after a closed pipe.

## Writing messages
Messages go oldest first, and the old ones stay in the file, since later ones refer to them. Each has `===` and an id, a heading, any prose, and then any labels. The public notes use the heading's summary and never the prose. They drop request numbers, so `Faster sync (#117)` becomes `Faster sync`.

| Heading | Meaning |
|-|-|
| `feat:` | A feature is announced when users get it, and again if they lose it. |
| `fix:`, `perf:` | A fix or a speed-up is announced if users had and keep what it's about. That's what its `Fixes` label names, or else its features, or else the released app. |
| `revert:` | It undoes the messages in its `Reverts` label, which may be reversals themselves. git's own reversals and short hashes work too. |
| `enable:`, `disable:` | It switches the features in its `Feature` label on or off. They all start off. |
| `release: 4.1` | All that's above it went out as 4.1. |
| `build:` `chore:` `ci:` `docs:` `refactor:` `style:` `test:` | Only testers see it. |

| Label | Meaning |
|-|-|
| `Platform: ios` or `android` | The message is for that platform alone, even if it's a reversal, a switch or a release. |
| `Feature: NAME` | Users only get the change while that feature is switched on. |
| `Fixes: ID` | The change follows up that one, and comes and goes with it. |
| `Reverts: ID` | The reversal undoes that message. |

A label can be repeated, or list several values with commas. `Bug`, `Cc`, `Change-Id`, `Closes`, `Issue`, `Link`, `Note`, `Refs`, `Test`, `Ticket` and any `…-by` label are only passed on to testers.

A message with an unknown type, label, platform or id is *unclear*, and goes to **Needs review** with the reason. Any news that it may have been meant to undo or switch off is *held* there too. If it could affect anything, as an unclear release or a reversal of an unknown id could, all the news is held. [NOTES.md](NOTES.md) has the finer rules.

## Writing corrections
Entries come in any order. Each begins with `===` and a message's id, which can be a short git hash, and then has one of these:

| Entry | Meaning |
|-|-|
| A heading, any prose and any labels | This rewrites the whole message, even a released one. |
| `reword: WORDS` | The public notes show these words in place of the summary. |
| `omit: REASON` | The change stays out of the public notes, and so does any that follows it up through `Fixes` labels. |

If an entry is faulty, the command says which and why, and writes no documents.

## What's proved
These rules are proved for each platform, from the messages and corrections as they were read, up to what's chosen for printing. src/promises.stet states the main ones.

- A change that's made and undone since the last release isn't announced. Undoing the reversal brings it back, unless another reversal still stands.
- A feature is announced as new just when users get it, and as gone just when they lose it. A fix or a speed-up is announced just when users get it, and they had and keep what it's about. Users don't get a change that's switched off, or is for another platform.
- That news is left out in just three cases: it's omitted, it's held, or one change takes the place of another with the same type and the same summary or public words, as when it's landed again.
- An unclear message is never announced, and goes to review if it came after the release. While one since the release could affect anything, nothing is announced.
- A `Reverts` or `Fixes` id leads to just the message that it names, and one that doesn't mean exactly one earlier message makes its own unclear. A reversal's `Fixes` label is ignored.
- The notes start from the platform's last release that isn't unclear, or from the one that `--since` names.
- A rewrite replaces only its own message. Rewording or omitting never gets a change announced, and an omitted change and its follow-ups are never announced.
- A public line is the crew's rewording, or else the summary with just its request numbers dropped.
- Every message is put in exactly one section of the tester's list, with the true reason for what became of it.

## What's only tested
- Reading the headings, labels, git's "This reverts commit" and corrections is only tested, and so is finding the faults in them. If a label is mistaken for prose, an undone or switched-off change can be announced with no warning.
- The wording, order and layout of both documents are only tested, and so is which faulty correction is blamed.
- The options, the exit code and the export are only tested.
- Nothing proves that the program never panics or runs out of memory.

Each rule's tests are beside its module in src/. Generated histories are compared with a slow model (src/model.tests), and the export is compared with git on generated repositories. A script runs 250,000 messages, which take about a second and 350 MB. To check it all, run `stet prove --thorough` and then `stet test --thorough --scripts`.

## Limits
The likeliest come first, and most give no warning.

### Everyday messages
- A scope has no effect, as in `feat(ios)`, `chore(release)` or `omit(ios)`.
- A wrapped heading is cut at its first line, and a second label on a line isn't read.
- A feature with no switch stays off, with no review, so `Feature: N/A` keeps a change out for good.
- Labels and `omit` mean just the message that they name, and not one that's picked or landed again.
- Lines that read like prose have no effect, such as `Feature dark mode`, `platform iOS.`, "This also reverts commit 2.", and a misspelled label or an unmarked `Feat: Maps` with prose below it.
- git's list of ids after "This reverts commit" can end too soon or too late, and "on Android only" after it has no effect.
- Summaries that differ only in their request numbers match, so undoing a released `Fewer crashes (#1)` keeps a new `Fewer crashes (#2)` out of the notes.
- A follow-up behind a switch that only fixes and speed-ups have is announced, unless a `Fixes` label or another feature says what it's about.

### Corrections
- A rewrite drops the labels that it doesn't repeat.
- Only the last of a repeated option counts, so `--corrections A --corrections B` publishes what A omits.
- In a rewrite, a mistyped `omit : Secret` is prose if more prose follows it.
- A message with no id, or a repeated one, can't be corrected.

### The export and the file
- The export leaves out merges' own messages, so a release or a label that's only there is lost.
- If neither of two releases contains the other, even on different platforms, the export still puts one first, and all that it contains counts as being in the other too.
- A file that's newest first may not be noticed.
- A prose line that starts with exactly three `=` begins a message, and cuts off the labels below it. The export avoids this by indenting messages.
- Feature names that aren't UTF-8 can be confused, so switching one on can announce another.

### While a message is unclear
- A message whose type can't be read holds only what its labels name, so `relaese: 4.1` holds nothing.
- If a `feat` has `Featrue: dark` or `Feature flag: dark`, its fixes may seem to have that switch to themselves, and be announced when it's switched on.
- A feature that's landed again in an unclear message is called gone, with exit code 1.
- A fix with just a `Feature` label isn't held by an unclear message that may only take away that feature's released `feat`. It's announced, with exit code 1.
- An unclear message that a release went out with holds only what its labels name, so a later fix with just a `Feature` label can be announced for a feature that users lack.

### Messages that run together
A message whose `===` line is missing or mistyped runs into the one above. If its heading is recognized, the two go to review as one.
- The second message can't be corrected. A rewrite of the first drops it, even if it's a reversal, and ends any hold that it put on the news.
- A change that has run into a switch or a reversal doesn't count as having its feature. If no other change has it, a released switch that names it has no effect, and that switch's other features can be announced again. Only a mistyped `===` line since the release holds that news.
