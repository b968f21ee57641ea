// Tests of one change taking another's place.
import server/scenarios
import ./corrections { corrected }
import ./main { no_news, prints, run, run_corrected }
import ./public_notes
import ./shorthand { dark_feat, disable, enable, feat, fix, nameless, outcomes_on, release, undo }

test "a change that's landed again takes the place of the one that users lose" {
  change = each(feat, "fix: Crash", "perf: Quicker")
  expect outcomes_on(:ios, [change, release, undo(0), change])
    == [:replaced(3), :earlier, :reversal, :replaces(0)]
}

test "a change takes another's place however users lose that one, and whichever comes first" {
  expect outcomes_on(:ios, [
    "feat: Dark mode",
    undo(0),
    dark_feat,
    enable,
    release,
    disable,
    undo(1),
  ])[..3] == [:replaces(2), :out(:undone(6)), :replaced(0)]
  expect outcomes_on(:ios, [feat, fix(0), release, undo(0), "fix: Mend"])
    == [:removed(:undone(3)), :replaced(4), :earlier, :reversal, :replaces(1)]
}

test "if several changes match, none is announced, and each names the first" {
  expect outcomes_on(:ios, [feat, feat, feat, release, undo(2), undo(1), feat, feat]) == [
    :earlier,
    :replaced(6),
    :replaced(6),
    :earlier,
    :reversal,
    :reversal,
    :replaces(1),
    :replaces(1),
  ]
}

test "a summary has to match exactly" {
  outcomes = outcomes_on(:ios, [feat, release, undo(0), each("feat: maps", "feat: Maps.")])
  expect outcomes == [:removed(:undone(2)), :earlier, :reversal, :added]
}

test "a label still means the message that it names, and not one that's like it" {
  expect outcomes_on(:ios, [feat, release, undo(0), feat, fix(0), fix(3)])[4..]
    == [:out(:moot(2)), :orphaned]
  expect outcomes_on(:ios, [feat, release, undo(0), feat, undo(3)])[0] == :removed(:undone(2))
}

test "a replacement isn't held for review" {
  expect outcomes_on(:ios, [feat, release, undo(0), feat, "Oops; Reverts: 0, 3"])[..4]
    == [:replaced(3), :earlier, :reversal, :replaces(0)]
}

test "a feature that's taken out and landed again isn't announced" with scenarios {
  input = """
    === 1
    feat: Dark mode
    === 2
    release: 1.0
    === 3
    revert: Dark mode crashes
    Reverts: 1
    === 4
    feat(theme): Dark mode
    === 5
    feat: Search
    """
  expected = """
    What's new

    New
    - Search

    ------------------------------------------------------------

    Tester's list: 5 messages
    iOS: changes since release 1.0
    Android: changes since release 1.0

    In the public notes (1)
    - 5, line 10: feat: Search
      announced as new

    In this release, but not announced (2)
    - 1, line 1: feat: Dark mode
      not announced, as 4 takes its place
    - 4, line 8: feat(theme): Dark mode
      not announced, as it takes the place of 1

    Reversals and switches (1)
    - 3, line 5: revert: Dark mode crashes
      undoes 1

    From earlier releases (1)
    - 2, line 3: release: 1.0

    """
  expect run("", input) == prints(expected)
}

test "a change only takes another's place on a platform that loses that one" with scenarios {
  input = """
    === 1
    feat: Widgets
    Platform: ios
    === 2
    feat: Offline maps
    === 3
    release: 1.0
    === 4
    revert: Both are being rebuilt
    Reverts: 1, 2
    === 5
    feat: Widgets
    === 6
    feat: Offline maps
    Platform: ios
    """
  expected = """
    What's new

    New
    - Widgets (Android)

    No longer available
    - Offline maps (Android)

    """
  expect run("--only public", input) == prints(expected)
}

test "a change only takes the place of one of its own type" with scenarios {
  input = """
    === 1
    feat: New stickers
    === 2
    fix: Login no longer hangs
    === 3
    perf: Photos load well
    === 4
    release: 1.0
    === 5
    revert: Redo these
    Reverts: 2, 3
    === 6
    fix: Login no longer hangs
    === 7
    fix: Photos load well
    === 8
    feat: New stickers
    """
  expected = """
    What's new

    New
    - New stickers

    Fixed
    - Photos load well

    """
  expect run("--only public", input) == prints(expected)
}

test "a lost feature names the first like it that arrives, or else the first that users keep" {
  expect outcomes_on(:ios, [feat, feat, feat, release, undo(0)])[..3]
    == [:replaced(1), :earlier, :earlier]
  expect outcomes_on(:ios, [feat, feat, release, undo(1), feat])
    == [:earlier, :replaced(4), :earlier, :reversal, :replaces(1)]
}

test "a lost feature isn't held for review while users keep one like it" {
  unclear: Str = each("Oops; Reverts: 0, 1", nameless)
  expect outcomes_on(:ios, [feat, feat, release, undo(0), unclear])[..2] == [:replaced(1), :earlier]
}

test "a fix or a speed-up is taken back even if users keep one like it" {
  change = each("fix: Crash", "perf: Quicker")
  expect outcomes_on(:ios, [change, change, release, undo(0)])[0] == :taken_back(:undone(3))
}

test "a feature isn't called gone on a platform that keeps another with its summary"
    with scenarios {
  input = """
    === 1
    feat: Offline maps

    Feature: old-maps

    === 2
    feat: Offline maps

    Feature: new-maps
    Platform: ios

    === 3
    enable: Both kinds of map

    Feature: old-maps, new-maps

    === 4
    release: 1.0

    === 5
    disable: Retire the old maps

    Feature: old-maps
    """
  expected = """
    What's new

    No longer available
    - Offline maps (Android)

    ------------------------------------------------------------

    Tester's list: 5 messages
    iOS: changes since release 1.0
    Android: changes since release 1.0

    In the public notes (1)
    - 1, line 1: feat: Offline maps
      iOS: not announced, as 2 takes its place
      Android: announced as no longer available: old-maps is switched off

    Reversals and switches (1)
    - 5, line 20: disable: Retire the old maps
      switches off old-maps

    From earlier releases (3)
    - 2, line 6: feat: Offline maps
    - 3, line 12: enable: Both kinds of map
    - 4, line 17: release: 1.0

    """
  expect run("", input) == prints(expected)
}

test "only a feat that users still have keeps another from being called gone" with scenarios {
  input = """
    === 1
    feat: Widgets

    === 2
    feat: Widgets

    === 3
    feat: Search

    === 4
    feat: Search

    === 5
    feat: Night reading

    === 6
    fix: Night reading

    === 7
    feat: Stickers

    === 8
    feat: Stickers

    Feature: stickers

    === 9
    release: 1.0

    === 10
    revert: Clear these out

    Reverts: 1, 2, 4, 5, 7
    """
  expected = """
    What's new

    No longer available
    - Widgets
    - Night reading
    - Stickers

    """
  expect run("--only public", input) == prints(expected)
}

test "a change that's landed again matches, whatever request numbers the two have" {
  change = each(feat, "fix: Crash", "perf: Quicker")
  first = "{change}{each("", " (#1)")}"
  second = "{change}{each("", " (#2)", " (#1) (#2)")}"
  expect outcomes_on(:ios, [first, release, undo(0), second])
    == [:replaced(3), :earlier, :reversal, :replaces(0)]
}

test "a lost feature isn't called gone while users keep it under another request number" {
  expect outcomes_on(:ios, ["{feat} (#1)", "{feat} (#2)", release, undo(0)])[0] == :replaced(1)
}

test "a change takes another's place by its summary or by its public words" with scenarios {
  input = """
    === 1
    feat: add night palette
    === 2
    feat: tile cache v1
    === 3
    feat: old sticker picker
    === 4
    feat: Stickers
    === 5
    feat: add quote cards
    === 6
    fix: retry on 401
    === 7
    release: 1.0
    === 8
    revert: Clear these out
    Reverts: 1, 2, 3, 5, 6
    === 9
    feat: add night palette
    === 10
    feat: tile cache v2
    === 11
    feat: token refresh
    """
  entries = """
    === 1
    reword: Dark mode
    === 2
    reword: Offline maps
    === 10
    reword: Offline maps
    === 3
    reword: Stickers
    === 5
    reword: Share a quote
    === 6
    reword: Stay signed in
    === 11
    reword: Stay signed in
    """
  expected = """
    What's new

    New
    - Stay signed in

    No longer available
    - Share a quote

    """
  expect run_corrected("--only public", input, entries) == prints(expected)
}

const landed_again = """
  === a
  feat: Maps (#1)
  === v
  release: 1
  === r
  revert: No
  Reverts: a
  === b
  feat: Maps (#2)
  """

test "a reword doesn't get a change announced that was landed again under a new request number" {
  entries: Str = each("", "=== a\nreword: Atlas", "=== b\nreword: Atlas")
  expect public_notes.write(corrected(landed_again, entries)) == no_news
}

test "a reword is matched as it's typed, with a summary as users read it" {
  text = landed_again.replace("Maps (#2)", "Tiles (#2)")
  expect public_notes.write(corrected(text, "=== b\nreword: Maps")) == no_news
  expect public_notes.write(corrected(text, "=== b\nreword: Maps (#1)"))
    == "What's new\n\nNew\n- Maps (#1)\n\nNo longer available\n- Maps\n"
}

test "a change that's reworded isn't matched by its old summary in another's words" {
  text = "=== a\nfeat: Maps\n=== v\nrelease: 1\n=== r\nrevert: No\nReverts: a\n=== b\nfeat: Tiles"
  expect public_notes.write(corrected(text, "=== a\nreword: Atlas\n=== b\nreword: Maps"))
    == "What's new\n\nNew\n- Maps\n\nNo longer available\n- Atlas\n"
}
