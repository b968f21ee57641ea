# Notes

## Rules that must always hold
1. A change that's made and undone within one release never reaches the public notes, and undoing the reversal brings it back.
2. A fix to something that users never had isn't announced.
3. Nothing is announced as new while its feature is switched off, or on a platform that doesn't get it.
4. Users hear about each feature that's new to them, unless the crew omits it, and never about one that they already have.
5. On one platform, the notes never call the same thing both new and no longer available. Nor do they call a feature no longer available while that platform's users have one with the same summary, request numbers aside, or the same public words.
6. Every message, even an omitted one, is in the tester's list exactly once, with its heading in full.
7. An unclear message is never announced. If it came after the last release, it goes to review.
8. While an unclear message since a platform's release may affect anything, that platform's notes announce nothing. A reversal or a `disable` with an unknown closing label is always such a message, and so is one with a second heading just below a mistyped marker.
9. Wrapping or spacing git's sentence differently never changes what's undone, except that the rules for labels can send the message to review. As a closing label, `Reason: both crash. This reverts commit 2.` needs review and holds all news.
10. The public notes never show a summary's request number, and never lose any other part of it.
11. With only rewrites, none refused, the public notes are exactly those of the file edited by hand.
12. An omitted change never reaches the public notes. Rewording or omitting never gets a change announced that wouldn't be with the rewrites alone.
13. No `omit` or `reword` line in the corrections is read as prose.
14. In an exported file, a change counts as released just when the release contains it. README.md's limits give the two exceptions.

## Other rules

### Messages and headings
- Any text above the first marker is one more message.
- Types, label names, platforms and features ignore case. Ids and versions don't. Only a whole git hash can be abbreviated, to seven digits or more. A heading's `!` has no effect.
- A line of prose is a second heading if it has a known type in small letters. Just below a mistyped marker, such as `== 7`, so is one with capitals, and so is git's heading for a reversal. The message then has both types and all the labels.
- Blank lines don't count between a mistyped marker and its heading. The marker may stand in the place of a message's own heading, or begin the file.
- A request number is one or more spaces or tabs, `(#`, one or more of the digits 0 to 9 and `)`, at the very end of a summary. Several in a row are all dropped. A release's version keeps its own, as in `--since '4.1 (#20)'`.

### Labels
- A label lacks its colon if it has the name, then a space, `=`, `-` or `;`, and then single words with commas between them. It's prose if the value starts with `#`, or if the line starts with a small letter and ends with punctuation.
- A lookalike, such as `Feature flag: dark`, has two words before its first colon, one of which is `Feature`, `Platform`, `Fixes` or `Reverts`, and then single words with commas between them. It's prose if it's quoted with `>`, if the value starts with `#`, or if it has no capital anywhere and ends with punctuation.
- Around the name in a label or in either of those, any Unicode blank, U+200B to U+200F, U+2060 and U+FEFF count as a space.
- A `Reverts` or `Feature` label names its values even if it lacks its colon or stands in the heading's place. But a reversal or a `disable` whose only such labels lack their colons names nothing.
- A label can end in one quoted subject, as in `Fixes: 104 ("feat(search): Search")`, which ends where its opening round bracket closes. After an id, it's faulty if it never closes, anything follows it or it has a second `("`. After a feature or a platform, it's only faulty if dropping it would drop a further value.
- A reversal's `Feature` and `Fixes` labels have no effect, though a faulty subject there needs review.

### git's sentence
- "This reverts commit" has to begin a line, or follow `.`, `!` or `?` and a space. Any run of Unicode blanks and line breaks counts as one space. It counts on a label's line too, but not in a heading of a known type, in a quoted subject or on a line that's quoted with `>`. It never runs on into a closing label.
- It may list more ids, joined by commas, "and" or "&". After the first, a word counts as an id if it has a digit or stands alone in the list, and anything else ends the list.

### What users get
- "Users had it" means in the platform's last release. A feature that comes back after a release without it is new again, and its fixes aren't announced.
- `--since` takes the last release with that version, and is refused if a platform that the notes are for never had it.
- A change with several features waits for all of them. A feature's last switch that hasn't been undone decides whether it's on.
- A fix or a reversal is only for the platforms of what it names.
- A fix or a speed-up that's taken back is only shown to testers.

### What a fix or a speed-up is about
- With a `Fixes` label, any one of the changes that it names will do. If that one is itself a fix, a speed-up or a follow-up, users need both it and what it's about.
- Otherwise users need each of its features, which means keeping a released `feat` with that label, or any released change with it if the file has no such `feat`. A feature that only fixes, speed-ups, switches and reversals have is left out, since it only says when users get them.
- In deciding which types have a feature, every message counts, even one that's undone, is unclear, is for the other platform or has run into another.
- A fix with neither label is announced even if the file has no release.
- If it's left out for what it's about, testers read that this was "taken back or replaced" just when users had it in the release, and otherwise that they "never had" it. For this alone, a change that takes another's place counts as one that they had.

### Taking another's place
- Two changes match if they have the same type, and exactly the same summary, request numbers aside, or public words. The public words are the `reword` as it's typed, or else the summary without its request numbers, even for an omitted change. Summaries are only compared with summaries, so `reword: Maps (#1)` doesn't match another's `Maps (#1)`.
- If a change would be announced while users lose its match, for any reason, neither is announced. Nor is a lost feature, while users keep its match. A summary that's only used again, with nothing lost, is still announced.
- Each is listed under "In this release, but not announced", and names its first match in the file, a new one before one that's kept. The listing of one that's kept doesn't change.
- This is settled first, then omitting, and then holding. So an omitted change can take another's place, and is never held.

### Review
- These make a message unclear too: a repeated id; a second heading; a lookalike; a label that's followed by prose, lacks its colon, has a faulty subject or doesn't suit the type; naming a later or an unclear message, or a release; fixing a reversal or a switch; sharing no platform with what it names; and switching a feature that no change has. It's given the reason for its first fault.
- Control characters, and bytes that aren't UTF-8, make a summary or an id unclear. The tester's list shows them as U+FFFD.
- An unclear message doesn't undo, switch or release anything. It holds what it reverts, on through chains of reversals. It holds a feature's changes if it may switch that feature or undo its switch, until a later switch settles it. It also holds the fixes of all those. Only a switch, a message of unknown type or one with a second heading may switch a feature.
- Besides those in rule 8, these unclear messages may affect anything: a release; a reversal or a `disable` with a lookalike or a faulty subject; a reversal that names no id, or one that isn't in the file; and a `disable` that names no feature, or one that no change has. Their own `Platform` labels don't narrow that.
- Only a `Reverts` label, or git's sentence, names an id for a reversal. An id that's repeated, comes later or fits several hashes still counts as being in the file.
- A held change points to an unclear message whose labels lead to it, or else to the first since the release, or the file's start, that may affect anything.
- An unclear message from before the last release only comes up for review again when one of its features is switched on.

### Corrections
- An entry's `===` line holds one id and nothing else. It may name a release or an unclear message. A rewritten message keeps its id, place and line number, and entries aren't counted as messages.
- `reword` and `omit` are read as a heading's type is, and a tab in their text becomes a space. They mend no unclear message, and are unknown types in the main file.
- A follow-up of an omitted change is omitted on every platform, even one that the omitted change isn't for. A `Feature` label passes no `omit` on.
- The corrections are refused if they can't be read, or have text above the first entry, or if:
  - an id doesn't mean exactly one message;
  - a message has two rewrites, or two entries that aren't rewrites;
  - a rewritten message is unclear, once all rewrites are made;
  - a line below a rewrite's heading would read as a `reword` or an `omit` at the start of an entry;
  - a `reword` or an `omit` has empty or damaged text or a further line that isn't blank, or its message isn't a `feat`, a `fix` or a `perf` after any rewrite.
- A refusal gives the id as the entry has it, and the line of its `===`. Of two entries that clash, it gives the later. Of several unclear rewrites, it gives the first in the main file.

### The documents
- Announcements with the same public words, under the same heading, share a line. Both documents keep the file's order within each section.
- Messages from before the last release get one line each in the tester's list, unless something has happened to them since or they're still switched off.
- A message that fares differently on each platform goes in the earliest section that fits, with a line for each platform.
- Testers see a rewritten message's new heading, with `rewritten from:` and `reworded as:` below the verdicts. If it had no heading, `rewritten from:` has nothing after it.
- An omitted change that would be announced or held is under "In this release, but not announced", with its own reason, or else the first omitted change that it follows up.
