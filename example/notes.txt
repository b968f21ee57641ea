What's new

New
- Dark mode (Android)
- Search your saved articles
- Home screen widgets (iOS)

Fixed
- Saved articles keep their order

------------------------------------------------------------

Tester's list: 15 messages
iOS: changes since release 4.1
Android: changes since release 4.1

Needs review (1)
- 115, line 70: tweak spacing
  can't be classified: its heading isn't of the form "type: summary"

In the public notes (4)
- 102, line 4: feat(theme): Dark mode
  iOS: users don't get this: dark-mode is switched off
  Android: announced as new
  > Follows the system's setting.
- 104, line 14: feat(search): Search your saved articles
  announced as new
- 106, line 22: feat(home): Home screen widgets
  iOS: announced as new
  Android: not for this platform
- 111, line 49: fix(library): Saved articles keep their order
  announced as a fix
  follows up 101
  > To test, save three articles and restart.

In this release, but not announced (1)
- 105, line 17: fix(search): An empty search no longer crashes
  not announced, as users never had what it improves
  follows up 104

Switched off (1)
- 113, line 62: feat(audio): Listen to articles
  users don't get this: audio is switched off

Undone (2)
- 107, line 27: revert: Take the widgets out
  iOS: users don't get this: undone by 108
  Android: not for this platform
  > They drained the battery.
- 109, line 41: feat(share): Share a quote as a picture
  users don't get this: undone by 110

Reversals and switches (3)
- 108, line 34: revert: Put the widgets back
  iOS: undoes 107
  Android: not for this platform
  > The drain came from the test phone.
- 110, line 44: revert: Quotes aren't ready
  undoes 109
- 112, line 56: enable: Launch dark mode on Android
  iOS: not for this platform
  Android: switches on dark-mode

Internal (1)
- 114, line 67: chore: Update the linter
  nothing for users to see

From earlier releases (2)
- 101, line 1: feat(library): Save articles for later
- 103, line 11: release: 4.1
