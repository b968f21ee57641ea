=== 101
feat(library): Save articles for later

=== 102
feat(theme): Dark mode

Follows the system's setting.

Feature: dark-mode

=== 103
release: 4.1

=== 104
feat(search): Search your saved articles

=== 105
fix(search): An empty search no longer crashes

Fixes: 104

=== 106
feat(home): Home screen widgets

Platform: ios

=== 107
revert: Take the widgets out

They drained the battery.

Reverts: 106

=== 108
revert: Put the widgets back

The drain came from the test phone.

Reverts: 107

=== 109
feat(share): Share a quote as a picture

=== 110
revert: Quotes aren't ready

Reverts: 109

=== 111
fix(library): Saved articles keep their order

To test, save three articles and restart.

Fixes: 101

=== 112
enable: Launch dark mode on Android

Feature: dark-mode
Platform: android

=== 113
feat(audio): Listen to articles

Feature: audio

=== 114
chore: Update the linter

=== 115
tweak spacing
