// Tests of what a `reword` does, and what no directive can. corrections.tests covers reading them.
import random
import server/scenarios
import ./corrections
import ./histories {
  add_directives, add_request_numbers, corrections_of, history_with_repeats, spoil, text_of,
}
import ./main { prints, run_corrected }
import ./platforms { Platform }
import ./report { Report }
import ./tester_list { expect_each_listed_once }

test "a reword changes the public line, and mends no unclear message" with scenarios {
  input = """
    === a1b2c3d4a1b2c3d4a1b2c3d4a1b2c3d4a1b2c3d4
      feat(ios): add WidgetKit extension
      Platform: ios
    === b2c3d4e5b2c3d4e5b2c3d4e5b2c3d4e5b2c3d4e5
      feat(android): add Glance provider
      Platform: android
    === c3d4e5f6c3d4e5f6c3d4e5f6c3d4e5f6c3d4e5f6
      fix NPE in LoginViewModel
    === d4e5f6a7d4e5f6a7d4e5f6a7d4e5f6a7d4e5f6a7
      feat: TTS player
      Feature: audio
    === e5f6a7b8e5f6a7b8e5f6a7b8e5f6a7b8e5f6a7b8
      feat: map tiles
      Platform: iphone
    """
  entries = """
    === c3d4e5f
    reword: Signing in no longer crashes

    === a1b2c3d
    reword: Home screen widgets

    === b2c3d4e5b2c3d4e5b2c3d4e5b2c3d4e5b2c3d4e5
    Reword: Home screen widgets

    === c3d4e5f6c3
    fix: NPE in LoginViewModel

    === d4e5f6a
    reword: Listen to articles

    === e5f6a7b
    reword: Offline maps
    """
  expected = """
    What's new

    New
    - Home screen widgets

    Fixed
    - Signing in no longer crashes

    ------------------------------------------------------------

    Tester's list: 5 messages
    iOS: changes since the start
    Android: changes since the start

    Needs review (1)
    - e5f6a7b8e5f6a7b8e5f6a7b8e5f6a7b8e5f6a7b8, line 12: feat: map tiles
      can't be classified: "iphone" isn't a known platform
      reworded as: Offline maps

    In the public notes (3)
    - a1b2c3d4a1b2c3d4a1b2c3d4a1b2c3d4a1b2c3d4, line 1: feat(ios): add WidgetKit extension
      iOS: announced as new
      Android: not for this platform
      reworded as: Home screen widgets
    - b2c3d4e5b2c3d4e5b2c3d4e5b2c3d4e5b2c3d4e5, line 4: feat(android): add Glance provider
      iOS: not for this platform
      Android: announced as new
      reworded as: Home screen widgets
    - c3d4e5f6c3d4e5f6c3d4e5f6c3d4e5f6c3d4e5f6, line 7: fix: NPE in LoginViewModel
      announced as a fix
      rewritten from: fix NPE in LoginViewModel
      reworded as: Signing in no longer crashes

    Switched off (1)
    - d4e5f6a7d4e5f6a7d4e5f6a7d4e5f6a7d4e5f6a7, line 9: feat: TTS player
      users don't get this: audio is switched off
      reworded as: Listen to articles

    """
  expect run_corrected("", input, entries) == prints(expected, for_review: 1)
}

test "directives never get a change announced, even among unclear messages" (seed: u64) {
  var rng = random.new(seed)
  for _ in 0..10 {
    var steps = history_with_repeats(edit rng)
    spoil(edit rng, edit steps)
    if rng.below(2) == 0 { add_request_numbers(edit rng, edit steps) }
    add_directives(edit rng, edit steps)
    plain = Report(text_of(steps), Platform.all, none)
    report = Report(text_of(steps), Platform.all, none, corrections.parse(corrections_of(steps)))
    for at, entry in report.entries {
      for n, verdict in entry.verdicts {
        expect verdict.outcome.news() is none
          or verdict.outcome == plain.entries[at].verdicts[n].outcome
      }
    }

    expect_each_listed_once(report, steps.size)
  }
}
