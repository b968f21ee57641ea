# Notes

## Rules that must always hold
1. A change that's made and undone within one release never reaches the public notes.
2. Undoing the reversal brings the change back.
3. A fix to something that users never had isn't announced.
4. Nothing is announced as new while its feature is switched off, or on a platform that doesn't get it.
5. Users hear about each feature that's new to them, unless the crew omits it, and never about one that they already have.
6. Every message is in the tester's list exactly once.
7. A message that can't be classified is never announced. If it came after the last release, it goes to review.
8. On one platform, the notes never call the same thing both new and no longer available. Nor do they call a feature no longer available while that platform's users have one with the same summary, request numbers aside, or the same public words.
9. While an unclear message since a platform's release may affect anything, that platform's notes announce nothing. A reversal or a `disable` with an unknown closing label is always such a message, and so is one with a second heading just below a mistyped marker.
10. With only rewrites, none refused, the public notes are exactly those of the file edited by hand.
11. Rewording or omitting never gets a change announced that wouldn't be with the rewrites alone.
12. An omitted change never reaches the public notes, and is still in the tester's list exactly once.
13. The public notes never show a summary's request number, and never lose any other part of it.
14. The tester's list shows every heading in full.
15. In a file that's exported as README.md says, a change counts as released just when the release contains it. README.md's limits give the two exceptions.
16. Wrapping or spacing git's sentence differently never changes what's undone, except that the rules for labels can send the message to review. As a closing label, `Reason: both crash. This reverts commit 2.` needs review and holds all news (rule 9).
17. No `omit` or `reword` line in the corrections is read as prose.

## Other rules
- The file's format is the one that README.md describes.
- "Every message" includes those from before the last release. They get one line each in the tester's list, unless something has happened to them since or they're still switched off.
- A feature that users have is announced as removed if it's undone or switched off, unless another takes its place. A fix or a speed-up that's taken back is only shown to testers.
- A change that's reversed twice stays out until both reversals are undone.
- A fix with no `Fixes` or `Feature` label is taken to fix something that users have, and is announced, even if the file has no release. A scope such as `fix(search)` links nothing.
- "Users had it" means in the platform's last release. A feature that comes back after a release without it is new again, and its fixes aren't announced.
- A change that takes another's place, and the one that it replaces, are listed under "In this release, but not announced". Each names its first match in the file, and neither is held for review. If several match on either side, none is announced.
- If users lose a feature, keep another that matches it and get no new one, the lost one is listed in the same way. It names the first in the file that they keep, whose own listing doesn't change.
- `Fixes` and `Reverts` mean just the message that they name, and not one that takes its place. So a fix that names a change that's landed again isn't announced, and testers read that what it improves has been taken back or replaced.
- A `feat` counts as its feature's even if it needs review, is hidden in another message, or is for the other platform. So a fix with just a `Feature` label isn't announced to users who only had that feature's upkeep or fixes.
- In deciding whether only fixes and speed-ups have a feature, a message counts as each type that's hidden in it too, and a `Feature` label counts even if it lacks its colon.
- A fix to an unreleased fix isn't announced. A fix that names several changes is announced if users had and keep any one of them.
- A change with several features waits for all of them. A feature's last switch that hasn't been undone decides whether it's on.
- A fix or a reversal is only for the platforms of what it names. If that leaves none, it needs review.
- A reversal's `Feature` and `Fixes` labels have no effect, though a faulty subject there needs review. A heading's scope or `!` has none either.
- Types, label names, platforms and features ignore case. Ids and versions don't. Only an id that's a whole git hash can be abbreviated, to seven digits or more.
- A tab in a summary counts as a space, so it can begin a request number. No other blank can, such as a no-break space.
- Announcements with the same public words, under the same heading, share a line. Lines keep the file's order.
- A message that fares differently on each platform is listed once, in the earliest section that fits, with a line for each platform.
- These need review too: a repeated id; a label that's followed by prose, lacks its colon or doesn't suit the type; a second heading in the prose; naming a later or an unclear message, or a release; fixing a reversal or a switch; and switching a feature that no change has.
- A line of prose counts as a second heading if it has a known type in small letters. Just below a mistyped marker, such as `== 7`, so does one with capitals, and so does git's heading for a reversal.
- Blank lines don't count between a mistyped marker and its heading. The marker may stand in the place of a message's own heading, or begin the file.
- An unknown label just above a second heading, or above its mistyped marker, counts as a closing one. The heading itself only counts as a label if it has no marker at all and is in a reversal or a `disable`, where `revert: 2` could be either.
- A line counts as a label with no colon if it has the label's name, then a space, `=`, `-` or `;`, and then single words with commas between them. It's prose if the value starts with `#`, or if the line starts with a small letter and ends with punctuation.
- A line that looks like a label is judged at its first colon. It's prose if it's quoted with `>`, if the value starts with `#`, or if it has no capital anywhere and ends with punctuation.
- The unseen characters that count as a space around a label's name do so too in a label with no colon, and in a line that only looks like a label.
- Only round brackets count in a quoted subject. A `Feature` or `Platform` label can end in one too. Its brackets needn't pair up there, but the message needs review if dropping it would drop a further value.
- A message with several faults is given the reason for the first.
- A message that needs review doesn't undo, switch or release anything. What its labels may undo is held back until it's mended, and a feature that they may switch is held back until then or until a later switch.
- A held change points to the unclear message whose labels lead to it. If there's none, it points to the first message since the release that may affect anything. With no release, that's the first in the file.
- git's "This reverts commit" has to begin a line, or follow `.`, `!` or `?` and a space. Any run of Unicode blanks and line breaks counts as one space. It counts on a label's line too, but not in a heading of a known type, in a label's quoted subject or on a line that's quoted with `>`. It never runs on into a closing label.
- That sentence may list more ids, joined by commas, "and" or "&". After the first, a word counts as an id if it has a digit or stands alone in the list, and anything else ends the list.
- A `Reverts` or `Feature` label names its values even if it lacks its colon or stands in the heading's place. But a reversal or a `disable` whose only such labels lack their colons counts as naming nothing.
- Only a `Reverts` label, or git's sentence, counts as naming an id for a reversal. An id that's repeated, comes later or fits several hashes still counts as being in the file.
- An unclear message from before the last release only comes up for review again when its feature is switched on.
- `--since` is refused if a platform that the notes are for never had that release.
- Control characters, and bytes that aren't UTF-8, are shown as U+FFFD in the tester's list. In a summary or an id, they make the message need review.

## Corrections
- An entry's `===` line holds one id and nothing else, so no list and no subject in brackets. It may name a release or an unclear message.
- `reword` and `omit` are read as a heading's type is, so a scope or a `!` has no effect, and a tab becomes a space.
- A change's public words are its `reword`, or else its summary without its request numbers, even if it's omitted. Summaries are only compared with summaries, and public words with public words. So `reword: Maps (#1)` doesn't match another change's summary `Maps (#1)`, which users read as `Maps`.
- A follow-up of an omitted change is omitted on every platform, even one that the omitted change isn't for.
- A refusal gives the id as the entry has it, and the line of its `===`. Of two entries that clash, it gives the later. Of several rewritten messages that can't be classified, it gives the first in the main file, since the others may only be unclear for naming it.
- If a rewritten message had no heading, `rewritten from:` has nothing after it.
