# Notes

## Open questions about the spec
- **The spec gives no file format.** We chose one, which README.md describes.
- **Does "every message" include those from before the last release?** We take it that it does. They get one line each, at the end of the tester's list.
- **What if a change that users already have is undone or switched off?** A feature is announced as removed. A fix or a speed-up that's taken back is only shown to testers.
- **What if a change is reversed twice, and only one reversal is undone?** It stays out until both are, since announcing something that isn't there is the worse mistake.

## Rules that must always hold
1. A change that's made and undone within one release never reaches the public notes.
2. Undoing the reversal brings the change back.
3. A fix to something that users never had isn't announced.
4. Nothing is announced as new while its feature is switched off, or on a platform that doesn't get it.
5. Users hear about each feature that's new to them, and never about one that they already have.
6. Every message is in the tester's list exactly once.
7. A message that can't be classified is never announced. It goes to review.
