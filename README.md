# release-notes

Reads a mobile app's change messages, and works out what's really new for users since the last release, after reversals, follow-up fixes and features that are still switched off. It writes public notes, and a tester's list that says what became of every message.

    stet build -o tmp/release-notes
    tmp/release-notes example/changes.txt                                # both documents
    tmp/release-notes example/changes.txt --only public --platform ios   # for one store
    tmp/release-notes example/changes.txt --only testers --since 4.1     # from a named release

The first prints [example/notes.txt](example/notes.txt). With no file, it reads standard input. The exit code is 0 if all is well, 1 if the documents were written but some messages need review (as one in the example does), 2 for a bad option, file or release, and 3 if output was lost.

## The file
Messages go oldest first. Keep the older ones in the file, since later ones refer to them. Each has `===` and an id, a heading, any prose, and then any labels:

    === 105
    fix(search): An empty search no longer crashes

    The query was null.

    Fixes: 104
    Platform: android

| Heading | Meaning |
|-|-|
| `feat:` | A feature. It's announced when users get it, and again if they lose it. |
| `fix:`, `perf:` | A fix or a speed-up. It's announced if users already had what it's about. |
| `revert:` | Undoes the messages in its `Reverts` label, which may be reversals themselves. |
| `enable:`, `disable:` | Switches the features in its `Feature` label on or off. They all start off. |
| `release: 4.1` | All that's above went out as 4.1. Add it after you've written that release's notes. |
| `build:` `chore:` `ci:` `docs:` `refactor:` `style:` `test:` | Only for the tester's list. |

| Label | Meaning |
|-|-|
| `Platform: ios` or `android` | The message is for that platform alone. This works on reversals, switches and releases too. |
| `Feature: NAME` | Users only get the change while that feature is switched on. |
| `Fixes: ID` | The earlier change that this one follows up. It comes and goes with that change. |
| `Reverts: ID` | What a reversal undoes. |

A label can be repeated, or list several values with commas. `Bug`, `Cc`, `Change-Id`, `Closes`, `Issue`, `Link`, `Note`, `Refs`, `Test`, `Ticket` and any `…-by` label are only passed on to testers.

The public notes use the heading's summary, and never the prose. If a platform's users lose a change, for any reason, and another of the same type with exactly the same summary would be announced to them, it takes the first one's place and neither is announced. A summary that's only used again, with nothing lost, is still announced.

git's own reversals and short hashes are understood, so the file can come from a repository:

    git log --reverse --topo-order --no-merges --format='=== %H%n%w(0,2,2)%B' > changes.txt

## Review
A message with an unknown type, label, platform or id goes to **Needs review**, with the reason. So does any news that its labels may have been meant to undo or switch off. Mend the message in the file, and run the command again.

These unclear messages may affect anything:
- a reversal that names no id, or any id that isn't in the file;
- a `disable` that names no feature, or any feature that no change has;
- a release, whatever is wrong with it.

If one comes after the release that a platform's notes start from, all of that platform's news is held for review, above it or below, whatever its own labels say. One from before that release holds back only what its labels name, as does every other unclear message.

So there's a limit: a message whose type can't be read holds back only what its labels name. `relaese: 4.1`, or `revrt: No quotes` with no label, goes to review and holds back nothing.

## What's proved
These hold on each platform, for any history, once its messages have been read and linked and the last release has been found. The terms are in src/rules.stet and src/outcomes.stet, and src/promises.stet has the spec's own wording.

- A change that's made since the last release, and undone by a reversal that still stands, isn't announced. Undoing that reversal brings it back, unless another still stands.
- A feature is announced as new just when users get it and didn't have it, and as gone just when they lose it. Users don't get a change that's switched off, or is for another platform.
- A fix or a speed-up is announced just when it's new to users, and they had and still have what its `Fixes` label names, or else its features. One with neither label counts as being about the released app.
- The last two have one exception. If a change would be announced while users lose one of the same type and summary, neither is announced or held, and each names its first match in the file. So nothing is both new and no longer available.
- News can be held for review in place of being announced, but only if some message can't be classified. Such a message is never announced itself, and goes to review if it came after the last release.
- Nothing is announced while a message since the last release is marked as one that may affect anything. Marking those messages is only tested.
- The lines that are chosen for the public notes are exactly those announcements, and the order that the tester's list is printed in has each message exactly once.

## What's only tested
Reading the text, matching ids, a fix's or a reversal's inherited platforms, finding the last release, which unclear messages may affect anything, which news the others hold for review, which line a held change points to, choosing a message's section, and printing both documents. Generated histories are run from text to output: the public notes are compared with a slow model's, and each message is counted in the tester's list. Scripts run the built program on a real git log, and on 250,000 messages, which take about a second and 320 MB.
