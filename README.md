# release-notes

Writes a mobile app's release notes from a text file of change messages.
