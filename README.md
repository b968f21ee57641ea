# release-notes

Reads a mobile app's change messages, and works out what's really new for users since the last release, after reversals, follow-up fixes and features that are still switched off. It writes public notes, and a tester's list that says what became of every message.

    stet build -o tmp/release-notes
    tmp/release-notes example/changes.txt                                # both documents
    tmp/release-notes example/changes.txt --only public --platform ios   # for one store
    tmp/release-notes example/changes.txt --only testers --since 4.1     # from a named release
    tmp/release-notes changes.txt --corrections corrections.txt          # with the crew's own edits

The first prints [example/notes.txt](example/notes.txt). With no file, it reads standard input. The exit code is 0 if all is well, 1 if the documents were written but some messages need review (as one in the example does), 2 for a bad option, file, correction or release, and 3 if output was lost. A closed pipe ends it quietly with 141.

## The file
Messages go oldest first. Keep the older ones in the file, since later ones refer to them. Each has `===` and an id, a heading, any prose, and then any labels:

    === 105
    fix(search): An empty search no longer crashes

    The query was null.

    Fixes: 104
    Platform: android

| Heading | Meaning |
|-|-|
| `feat:` | A feature. It's announced when users get it, and again if they lose it. |
| `fix:`, `perf:` | A fix or a speed-up. It's announced if users already had what it's about. |
| `revert:` | Undoes the messages in its `Reverts` label, which may be reversals themselves. |
| `enable:`, `disable:` | Switches the features in its `Feature` label on or off. They all start off. |
| `release: 4.1` | All that's above went out as 4.1. Add it after you've written that release's notes. |
| `build:` `chore:` `ci:` `docs:` `refactor:` `style:` `test:` | Only for the tester's list. |

| Label | Meaning |
|-|-|
| `Platform: ios` or `android` | The message is for that platform alone. This works on reversals, switches and releases too. |
| `Feature: NAME` | Users only get the change while that feature is switched on. |
| `Fixes: ID` | The earlier change that this one follows up. It comes and goes with that change. |
| `Reverts: ID` | What a reversal undoes. |

A label can be repeated, or list several values with commas. `Bug`, `Cc`, `Change-Id`, `Closes`, `Issue`, `Link`, `Note`, `Refs`, `Test`, `Ticket` and any `…-by` label are only passed on to testers. Before a label's name, and between the name and its colon, these count as a plain space: any Unicode blank, U+200B to U+200F, U+2060 and U+FEFF.

A fix or a speed-up is about what its `Fixes` label names, or else its features, or else the released app. But if every message with a certain feature is a fix or a speed-up, leaving aside switches and reversals, that feature only says when users get them. Every message in the file counts, on any platform, even one that's undone or needs review.

The public notes use the heading's summary, unless it's reworded, and never the prose. If a platform's users lose a change, for any reason, and another of the same type with exactly the same summary would be announced to them, it takes the first one's place and neither is announced. A summary that's only used again, with nothing lost, is still announced. A feature isn't announced as gone while that platform's users still have another with exactly the same summary.

The public notes drop a summary's request numbers, so `Faster sync (#117) (#119)` becomes `Faster sync`. A request number is one or more spaces, then `(#`, one or more of the digits 0 to 9 and `)`, at the very end of a summary. Anything else stays, such as `Maps(#12)` or `Maps (#12).`. Lines that then read the same share a line. Wherever two changes' summaries are compared, their request numbers are left out, so a change that's landed again under a new number isn't announced again. The tester's list shows each heading whole, and a release's version keeps its number, as in `--since '4.1 (#20)'`.

git's own reversals and short hashes are understood, so the file can come from a repository. Run [export.sh](export.sh) there:

    sh path/to/export.sh > changes.txt
    sh path/to/export.sh corrections.txt > changes.txt   # if you keep corrections

It puts a change above a release just when that release's commit contains it, however branches were merged or fast-forwarded. A plain `git log` doesn't, in any of its orders. A rewrite can change which commits are releases, so export again after you add one that does.

## Review
A message with an unknown type, label, platform or id goes to **Needs review**, with the reason. So does any news that its labels may have been meant to undo or switch off. Mend the message in the file, or rewrite it in the corrections, and run the command again.

A line that only looks like a label needs review too, such as `Feature flag: dark` or `- Feature: maps, tiles`. That's two words before a colon, one of which is `Feature`, `Platform`, `Fixes` or `Reverts`, and then single words with commas between them.

The ids in a `Reverts` or `Fixes` label can be followed by one quoted subject, as in `Fixes: 104 ("feat(search): Search")`. It ends where its opening bracket closes, counting the brackets inside it. If it never closes, anything follows it or it has a second `("`, the message needs review.

These unclear messages may affect anything:
- a reversal that names no id, or any id that isn't in the file;
- a `disable` that names no feature, or any feature that no change has;
- a reversal or a `disable` with an unknown closing label, a line that only looks like a label, or a label whose subject needs review, whatever else is wrong with it;
- a release, whatever is wrong with it;
- a message with a second heading just below a mistyped marker, such as `== 7`.

If one comes after the release that a platform's notes start from, all of that platform's news is held for review, above it or below, whatever its own labels say. One from before that release holds back only what its labels name, as does every other unclear message.

A message whose `===` line is missing or mistyped runs into the one above. If its heading is recognized, the two go to review as one, which has both their types and all their labels.

## Corrections
`--corrections FILE` reads a second file, which the crew keeps. Its entries come in any order, and aren't listed or counted as messages. Each begins with `===` and a message's id, which can be a short git hash:

    === 115
    fix: Tweak the spacing

    Platform: ios

    === 115
    reword: Headlines no longer overlap

    === 111
    omit: Only staff saw this

| Entry | Meaning |
|-|-|
| A heading, any prose and any labels | A rewrite. It replaces all of the message's own, as if typed there, even if it's been released. The message keeps its id, place and line number. |
| `reword: WORDS` | The public notes show these words in place of the summary, even if they end in a request number. Wherever one change can take another's place, two match if their summaries are equal, or the words that the public would see are. |
| `omit: REASON` | The change stays out of the public notes, under every heading. So does any change whose `Fixes` label names an omitted one, but a `Feature` label passes nothing on. Users still get it, so it can take another's place. |

The tester's list shows a rewritten message's new heading, and adds `rewritten from:` and `reworded as:` below the verdicts. Where an omitted change would be announced or held, it's under "In this release, but not announced", with its reason or the omitted change that it follows up. `reword` and `omit` ignore case, mend no unclear message, and are unknown types in the main file.

No documents are written, and the exit code is 2, if the corrections can't be read or have text above the first entry. The same goes for these faults, which are reported with one entry's line number and id:
- an id doesn't mean exactly one message;
- a rewritten message can't be classified, once all rewrites are made;
- a line below a rewrite's heading would read as a `reword` or an `omit` at the start of an entry, whatever follows it;
- a message has two rewrites, or two entries that aren't rewrites;
- a `reword` or an `omit` has empty or damaged text, or a further line that isn't blank, or its message isn't a `feat`, a `fix` or a `perf` after any rewrite.

## Limits
- If neither of two releases contains the other, even on different platforms, the export still has to put one first. All that it contains then counts as being in the other too.
- The export leaves out merges' own messages, so a release or a label that's only there is lost.
- Summaries that differ only in their request numbers match. So undoing a released `Fewer crashes (#1)` also keeps a new `Fewer crashes (#2)` out of the notes.
- Feature names that aren't UTF-8 can be confused, so switching one on can announce another.
- Only the last of a repeated option counts. With `--corrections A --corrections B`, a change that A omits is published.
- In a rewrite, a mistyped directive such as `omit : Secret` is prose if more prose follows it.
- A message with no id, or a repeated one, can't be corrected. Nor can one that's hidden in another.
- A rewrite replaces everything under its message's marker, even a message that's hidden there, and isn't refused for that. So a hidden reversal is dropped, and any hold that it put on the news ends.
- A message whose type can't be read holds back only what its labels name. `relaese: 4.1`, or `revrt: No quotes` with no label, goes to review and holds back nothing.
- Other lines that read like prose are prose, and neither need review nor have any effect: `Feature dark mode`, "This also reverts commit 2.", and a misspelled label or an unmarked `Feat: Maps` with prose below it.
- A line that starts with a small letter, has no colon and ends with punctuation is taken for the end of a sentence, so `platform iOS.` is prose.
- A fix with just a `Feature` label isn't held by an unclear message that may only take away that feature's released `feat`, such as its reversal with `Platform: iphone`. The fix is announced, with exit code 1. One with a `Fixes` label is held.
- A change that's hidden in a switch or a reversal doesn't count as having its feature. If no other change has it, a released switch that names it has no effect, and that switch's other features can be announced again. A mistyped marker since the release holds that news, but a missing or an older one doesn't.
- An unclear message that a release went out with holds back only what its labels name, and users count as having what it may have taken away. So until it's mended, a later fix with just a `Feature` label can be announced for a feature that they lack.
- A follow-up behind a switch that only fixes and speed-ups have is announced unless it has a `Fixes` label, or another feature that says what it's about.
- A misspelled `Feature` label doesn't count. If a `feat` has `Featrue: dark` or `Feature flag: dark`, its fixes may seem to have that switch to themselves, and be announced when it's switched on.

## What's proved
These rules hold on each platform, with or without `--since`. They're proved from the messages and corrections as they were read, up to what's chosen for printing. The reading and the printing are only tested. So if a label or git's "This reverts commit" is mistaken for prose, a hidden or undone change can still be announced with no warning. [REVIEWS.md](REVIEWS.md) has such cases.

The proofs say nothing of a run that panics or runs out of memory. The claims on `Report.new` join the stages, and src/promises.stet has the spec's own wording.

**Reading and linking** (src/messages.stet, src/index.stet, src/links.stet, src/releases.stet)
- Each line that starts with exactly three `=` begins a message, even if it was meant as prose. Any text above the first is one more, and they keep the file's order. One that can be classified has its marker's id, a known type, and the labels that its type needs.
- Linking keeps each message as it was read or rewritten, except that it may find a problem. It finds one just when an earlier message has the same id, a switch names a feature that no change has, a `Reverts` or `Fixes` id doesn't mean exactly one earlier message that's clear and of a suitable type, or no platform is left. A reversal's own `Fixes` label is ignored.
- `Reverts` and `Fixes` lead to just the messages with those ids, or else to the git hashes that they abbreviate. A fix or a reversal is only for the platforms of what it names.
- The messages that may affect anything are exactly those listed under Review.
- The notes start from the platform's last release that can be classified, or its last with the version that `--since` names. They're refused just when a platform has no such version.

**Corrections** (src/corrections.stet, src/omissions.stet)
- Once they're read, they're refused just for a bad id, a second entry of the same sort, a rewritten message that can't be classified, or a `reword` or an `omit` for the wrong type.
- A rewritten message is just what its entry says, with its own id, place and line number, and no other message changes. All the rules here then apply to it as to any other.
- Rewording and omitting never get a change announced that wouldn't be with the rewrites alone.
- A change with an `omit` is never announced or held, and nor is any that follows it up through `Fixes` labels. Omitting changes no other verdict.

**What's announced** (src/rules.stet, src/outcomes.stet, src/doubts.stet)
- A change that's made since the last release, and undone by a reversal that still stands, isn't announced. Undoing that reversal brings it back, unless another still stands.
- A feature is announced as new just when users get it and didn't have it, and as gone just when they lose it. Users don't get a change that's switched off, or is for another platform.
- A fix or a speed-up is announced just when it's new to users, and they had and still have what it's about:
  - With a `Fixes` label, that's any one of the changes that it names. If that one is itself a fix, a speed-up or a follow-up, users also need what it's about.
  - Otherwise it's each of its features, leaving out any that only fixes, speed-ups, switches and reversals have. Users need to keep a released `feat` with that label, or any released change with it if the file has no such `feat`.
  - With neither, it counts as being about the released app, even if the file has no release.
- Those rules have three exceptions, which apply in this order:
  - **Replaced.** Two changes match if they have the same type, and the same summary or public words. If one would be announced while users lose its match, neither is announced or held. Nor is a lost feature, if users keep its match. Testers are told the first match in the file, and a new one before one that's kept. So no feature is called no longer available while users have one that matches it.
  - **Omitted.** What's left is omitted just when it has an `omit` or follows up an omitted change. Testers are told its own reason, or else the first omitted change that it's linked to.
  - **Held.** Other news is held for review just when an unclear message leads to it, or one since the release may affect anything. Testers are told a message that leads to it, or else the first that may affect anything.
- An unclear message leads to what it reverts, on through chains of reversals. It leads to a feature's changes if it may switch that feature, or may undo its switch, and no later switch settles it. It also leads to fixes of any of those. Only a switch, a message of unknown type or one that hides another may switch a feature, so an unclear `feat` doesn't hold the rest of its feature.
- An unclear message is never announced. It goes to review just when it came after the release, or one of its features has been switched on since.
- The lines that are chosen for the public notes are exactly those announcements, each with its public words and its platforms.
- Unless a change is reworded, its public words are its summary with all the request numbers at its end dropped, and nothing else (src/request_numbers.stet, src/directives.stet).

**The tester's list** (src/snapshot.stet, src/outcomes.stet, src/tester_list.stet)
- Each message is given the true reason, such as undone, switched off, for another platform or dealt with earlier. The reason names the first reversal that stands, or the first feature that's off. The rules leave no choice of reason, except in which of several unclear messages a held change points to.
- A fix or a speed-up that's left out for what it's about gets one of two reasons. It's "taken back or replaced" just when users had that in the release, whether or not they keep it, and otherwise "users never had" it. For this alone, a change that takes another's place counts as one that they had.
- Each message, even an omitted one, is put in exactly one section, the first that fits it on any platform, and a section keeps the file's order.

## What's only tested
- Splitting the text into lines, which lines count as blank, and reading a message's heading, prose and labels, including which faults in them send it to review. That covers git's sentence, quoted subjects, unseen characters, labels with no colon or a word too many, and mistyped markers. A reversal or a `disable` is proved to hold all news once an unknown closing label is found in it, but finding that label is only tested. So is finding a heading below a mistyped marker.
- Reading the corrections: telling the three forms apart, and refusing text above the first entry, or a `reword` or an `omit` line that's faulty or is inside a rewrite. So it's only tested that rewrites give the same notes as editing the file's text by hand. So is which entry a refusal blames.
- That a `Fixes` label's links keep the label's order.
- The wording and layout of both documents, and the order of the public notes' lines. So it's only tested that the tester's list shows every heading in full.
- The options, the exit code and the export from git.
- That the program never panics. Indexes and arithmetic are checked as it runs.

Generated histories are run from text to output, and compared with a slow model (src/model.tests). They have up to two features on a message, repeated summaries, request numbers, rewordings, omissions and `--since`, for both platforms and for each alone. Both documents have to match the model's exactly. With unclear messages, the public notes, the review section's members and the exit code do. Other tests read messages in generated spellings, damaged labels and jumbles of lines, wrap and space git's sentence at random, try odd endings on summaries, break markers to see that no more is announced, and compare rewrites with files edited by hand. Scripts compare the export with what git says each release contains, on generated repositories, and run the built program on a real git log and on 250,000 messages, which take about a second and 350 MB, or 410 MB with 180,000 corrections.
