// Tests of the changes that an `omit` keeps out of the public notes.
import random
import server/scenarios
import ./corrections { corrected }
import ./histories { corrections_of, history_with_follow_ups, spoil, text_of }
import ./main { prints, run_corrected }
import ./model
import ./platforms { Platform }
import ./public_notes
import ./report { Report }
import ./tester_list { expect_each_listed_once }

test "an omitted change stays out of the notes, and so do its follow-ups" with scenarios {
  input = """
    === 1
    feat: Staff tools
    Feature: staff
    === 2
    enable: Launch them
    Feature: staff
    === 3
    feat: Log scroll depth
    === 4
    fix: Tokens stay out of logs
    === 5
    feat: Search
    === 6
    release: 1.0
    === 7
    revert: Stop logging
    Reverts: 3
    === 8
    fix: Tokens stay out of crash reports
    Fixes: 5, 4
    === 9
    fix: Staff tools open again
    Feature: staff
    === 10
    feat: Hidden game
    Platform: ios
    === 11
    fix: The game keeps its score
    Fixes: 10
    """
  entries = """
    === 1
    omit: Only for staff
    === 3
    omit: Users never saw it
    === 4
    omit: Security
    === 10
    omit: A surprise
    """
  expected = """
    What's new

    Fixed
    - Staff tools open again

    ------------------------------------------------------------

    Tester's list: 11 messages
    iOS: changes since release 1.0
    Android: changes since release 1.0

    In the public notes (1)
    - 9, line 21: fix: Staff tools open again
      announced as a fix

    In this release, but not announced (4)
    - 3, line 7: feat: Log scroll depth
      omitted: Users never saw it
    - 8, line 18: fix: Tokens stay out of crash reports
      omitted, as it follows up 4
      follows up 5, 4
    - 10, line 24: feat: Hidden game
      iOS: omitted: A surprise
      Android: not for this platform
    - 11, line 27: fix: The game keeps its score
      iOS: not announced, as users never had what it improves
      Android: not for this platform
      follows up 10

    Reversals and switches (1)
    - 7, line 15: revert: Stop logging
      undoes 3

    From earlier releases (5)
    - 1, line 1: feat: Staff tools
    - 2, line 4: enable: Launch them
    - 4, line 9: fix: Tokens stay out of logs
    - 5, line 11: feat: Search
    - 6, line 13: release: 1.0

    """
  expect run_corrected("", input, entries) == prints(expected)
}

test "an omitted change can take another's place, and --since finds a rewritten release"
    with scenarios {
  input = """
    === 1
    feat: Dark mode
    === 2
    fix: Tokens stay out of logs
    === 3
    chore: Tidy the logger
    Fixes: 2
    === 4
    chore(release): 1.0
    === 5
    feat: Share a quote
    === 6
    revert: Quotes and dark mode aren't ready
    === 7
    feat: Dark mode
    === 8
    perf: The logger hides tokens faster
    Fixes: 3
    === 9
    feat: Search
    """
  entries = """
    === 4
    release: 1.0

    === 6
    revert: Quotes and dark mode aren't ready

    Reverts: 1, 5

    === 7
    omit: Nothing new

    === 2
    omit: Security
    """
  expected = """
    What's new

    New
    - Search

    """
  expect run_corrected("--only public --since 1.0", input, entries) == prints(expected)
}

test "an omitted change isn't held, but an unclear one still needs review" {
  text = "=== a\nfeat: Maps\n=== b\nfeat: Tiles\nPlatform: iphone\n=== r\nrevert: Undo"
  report = corrected(text, "=== a\nomit: Staff\n=== b\nomit: Staff")
  expect report.entries.map(entry => entry.needs_review()) == [false, true, true]
  expect tester_list.write(report).ends_with("- a, line 1: feat: Maps\n  omitted: Staff\n")
}

test "a follow-up gives the whole id, and is omitted on every platform whatever its words" {
  hash = "abcdef1{"0".repeat(33)}"
  text = "=== {hash}\nfix: Tokens\nPlatform: ios\n=== a\nfeat: Maps\n=== v\nrelease: 1\n"
    + "=== f\nfix: More\nFixes: a, abcdef1"
  list = tester_list.write(corrected(text, "=== abcdef1\nomit: Security\n=== f\nreword: Safer"))
  expect list.contains("""
    - f, line 8: fix: More
      omitted, as it follows up {hash}
      reworded as: Safer
      follows up a, abcdef1
    """)
}

test "an omitted change never reaches the public notes, and is listed once" (seed: u64) {
  var rng = random.new(seed)
  for _ in 0..10 {
    // Each change in these has its own summary, so its line can't be another's.
    var steps = history_with_follow_ups(edit rng)
    if rng.below(2) == 0 { spoil(edit rng, edit steps) }
    for edit step in steps {
      step.has_omit = step.kind is :feat | :fix | :perf and rng.below(4) == 0
    }

    report = Report(text_of(steps), Platform.all, none, corrections.parse(corrections_of(steps)))
    notes = public_notes.write(report).replace(" (", "\n")
    for at in 0..steps.size {
      if model.is_omitted(steps, at) { expect not notes.contains("- Change {at}\n") }
    }

    expect not notes.contains("Reason")
    expect_each_listed_once(report, steps.size)
  }
}
