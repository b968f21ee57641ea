// Tests of what a fix or a speed-up is about, and so of whether it's announced.
import random
import server/scenarios
import ./histories { text_of, well_formed_history }
import ./main { prints, run }
import ./model { Step, users_have }
import ./platforms { Platform }
import ./report { Report }
import ./shorthand { dark_feat, dark_fix, enable, feat, fix, off, outcomes_on, release, undo }

test "a fix is announced only if users had what it fixes" {
  expect outcomes_on(:ios, [feat, release, fix(0)])[2] == :fixed
  expect outcomes_on(:ios, [release, feat, fix(1)]) == [:earlier, :added, :folded]
  expect outcomes_on(:ios, ["refactor: Cache", release, fix(0)])[2] == :fixed
  expect outcomes_on(:ios, ["refactor: Cache", fix(0)])[1] == :folded
  expect outcomes_on(:ios, [feat, "perf: Quicker; Fixes: 0"])[1] == :folded
}

test "a fix to an unreleased fix isn't announced, but one to a released fix is" {
  expect outcomes_on(:ios, [feat, release, fix(0), fix(2)])[2..] == [:fixed, :folded]
  expect outcomes_on(:ios, [feat, fix(0), release, fix(1)])[3] == :fixed
}

test "fixes go out with their change, and come back with it unannounced" {
  expect outcomes_on(:ios, [feat, release, fix(0), fix(2), undo(0)])[2..4]
    == [:out(:moot(4)), :out(:moot(4))]
  expect outcomes_on(:ios, [feat, fix(0), undo(0), release, undo(2)])[..2] == [:added, :folded]
}

test "a fix to several changes is announced if users had one of them, and keep it" {
  both: Str = "fix: Mend; Fixes: 0, 2"
  expect outcomes_on(:ios, [feat, release, feat, both])[3] == :fixed
  expect outcomes_on(:ios, [feat, release, feat, both, undo(0)])[3] == :orphaned
}

test "a fix is announced on just the platform whose users had the change" {
  platform = each(Platform.all)
  outcomes = outcomes_on(platform, [feat, "release: 1.0; Platform: ios", fix(0)])
  expect outcomes[2] == if platform is :ios { :fixed } else { :folded }
}

test "once users have a feature, its additions and fixes are news" {
  expect outcomes_on(:ios, [dark_feat, enable, release, dark_feat, dark_fix])
    == [:earlier, :earlier, :earlier, :added, :fixed]
}

test "a switch that was on with nothing behind it gave users nothing to fix" {
  expect outcomes_on(:ios, [enable, release, dark_feat, dark_fix])[2..] == [:added, :folded]
}

test "other fixes and upkeep don't stand in for a feature that users never had" {
  other = each(dark_fix, "test: Colors; Feature: dark")
  for_ios = ["{dark_feat}; Platform: ios"[..], other, enable, release, dark_fix]
  expect outcomes_on(:ios, for_ios)[4] == :fixed and outcomes_on(:android, for_ios)[4] == :folded
  expect outcomes_on(:ios, [dark_feat, other, enable, undo(0), release, dark_fix])[5] == :folded
  expect outcomes_on(:ios, [other, enable, release, dark_feat, dark_fix])[3..] == [:added, :folded]
}

test "a fix for a feature that users never had doesn't count as something that they had" {
  lines = ["{dark_feat}; Platform: ios"[..], dark_fix, enable, release, fix(1)]
  expect outcomes_on(:ios, lines)[4] == :fixed and outcomes_on(:android, lines)[4] == :folded
}

test "upkeep doesn't stand in for a feat that's hidden by a broken marker" {
  lines: List<Str> = [
    "test: Colors; Feature: dark",
    enable,
    release,
    "ci: Tidy; == 9; feat: Dark mode; Feature: dark",
    enable,
    dark_fix,
  ]
  expect outcomes_on(:ios, lines)[5] == :folded
}

test "users can have work behind a switch that's no feat" {
  cache: Str = "refactor: Cache; Feature: dark"
  expect outcomes_on(:ios, [each(cache, dark_fix), enable, release, dark_fix])[3] == :fixed
  expect outcomes_on(:ios, [cache, enable, release, dark_feat, fix(0)])[4] == :fixed
}

test "a switched-off fix to something that users have is announced when it's switched on" {
  gated: Str = "fix: Mend; Fixes: 0; Feature: dark"
  expect outcomes_on(:ios, [feat, release, gated])[2] == off
  expect outcomes_on(:ios, [feat, gated, release, enable])[1] == :fixed
}

test "a fix with a switch to itself is announced, whatever reversals or misspelled labels name it" {
  other: Str = each(
    "perf: Quicker; Feature: dark; Platform: iphone",
    "revert: Undo; Reverts: 0; Feature: dark",
    "feat: Dark mode; Featrue: dark",
    "feat: Dark mode; Feature flag: dark",
  )
  expect outcomes_on(:ios, [feat, other, dark_fix, release, enable])[2] == :fixed
}

test "a feature is a fix's topic if anything but a fix, a speed-up, a switch or a reversal has it" {
  other: Str = each(
    dark_feat,
    "chore: Colors; Feature: dark",
    "feat: Dark mode; Feature: dark; Platform: android",
    "feat: Dark mode; Feature dark",
    "faet: Dark mode; Feature: dark",
    "release: 0.9; Feature: dark",
    "fix: Crash; == 9; feat: Dark mode; Feature: dark",
    "enable: Launch; chore: Colors; Feature: dark",
  )
  expect outcomes_on(:ios, [other, undo(0), dark_fix, release, enable])[2] == :folded
}

test "a follow-up with a switch to itself is announced unless it names what it fixes" {
  expect outcomes_on(:ios, [feat, dark_fix, "{dark_fix}; Fixes: 0", enable])
    == [:added, :fixed, :folded, :switch]
}

test "a speed-up behind its own switch is announced when that's switched on" with scenarios {
  input = """
    === 1
    perf: Syncing is faster

    Feature: new-sync

    === 2
    fix: Syncing keeps your drafts

    Fixes: 1

    === 3
    release: 1.0

    === 4
    enable: Roll out the new syncing

    Feature: new-sync
    Platform: android
    """
  expected = """
    What's new

    Improved
    - Syncing is faster (Android)

    ------------------------------------------------------------

    Tester's list: 4 messages
    iOS: changes since release 1.0
    Android: changes since release 1.0

    In the public notes (1)
    - 1, line 1: perf: Syncing is faster
      iOS: users don't get this: new-sync is switched off
      Android: announced as an improvement

    In this release, but not announced (1)
    - 2, line 6: fix: Syncing keeps your drafts
      iOS: users don't get this: new-sync is switched off
      Android: not announced, as users never had what it improves
      follows up 1

    Reversals and switches (1)
    - 4, line 14: enable: Roll out the new syncing
      iOS: not for this platform
      Android: switches on new-sync

    From earlier releases (1)
    - 3, line 11: release: 1.0

    """
  expect run("", input) == prints(expected)
}

test "a fix behind a switch that only fixes have is judged by its other features" with scenarios {
  input = """
    === 1
    feat: Dark mode

    Feature: dark

    === 2
    enable: Launch dark mode

    Feature: dark

    === 3
    release: 1.0

    === 4
    feat: Offline maps

    Feature: maps

    === 5
    refactor: A new player

    Feature: player

    === 6
    fix: Dark mode no longer flickers

    Feature: dark, redraw

    === 7
    fix: Maps no longer flicker

    Feature: maps, redraw

    === 8
    fix: The player no longer skips

    Feature: player

    === 9
    fix: Lists no longer flicker

    Feature: redraw

    === 10
    enable: Switch them all on

    Feature: maps, player, redraw
    """
  expected = """
    What's new

    New
    - Offline maps

    Fixed
    - Dark mode no longer flickers
    - Lists no longer flicker

    """
  expect run("--only public", input) == prints(expected)
}

test "testers are told if what a fix improves has been taken back or replaced" with scenarios {
  input = """
    === 1
    feat: Maps
    Feature: maps
    === 2
    enable: Launch maps
    Feature: maps
    === 3
    feat: Search
    === 4
    release: 1.0
    === 5
    revert: Both crash
    Reverts: 1, 3
    === 6
    fix: Maps zoom smoothly
    Feature: maps
    === 7
    feat: Search
    === 8
    perf: Faster search
    Fixes: 7
    === 9
    feat: Quotes
    === 10
    fix: Long quotes fit
    Fixes: 9
    """
  expected = """
    What's new

    New
    - Quotes

    No longer available
    - Maps

    ------------------------------------------------------------

    Tester's list: 10 messages
    iOS: changes since release 1.0
    Android: changes since release 1.0

    In the public notes (2)
    - 1, line 1: feat: Maps
      announced as no longer available: undone by 5
    - 9, line 22: feat: Quotes
      announced as new

    In this release, but not announced (5)
    - 3, line 7: feat: Search
      not announced, as 7 takes its place
    - 6, line 14: fix: Maps zoom smoothly
      not announced, as what it improves has been taken back or replaced
    - 7, line 17: feat: Search
      not announced, as it takes the place of 3
    - 8, line 19: perf: Faster search
      not announced, as what it improves has been taken back or replaced
      follows up 7
    - 10, line 24: fix: Long quotes fit
      not announced, as users never had what it improves
      follows up 9

    Reversals and switches (1)
    - 5, line 11: revert: Both crash
      undoes 1, 3

    From earlier releases (2)
    - 2, line 4: enable: Launch maps
    - 4, line 9: release: 1.0

    """
  expect run("", input) == prints(expected)
}

// Whether all that a fix follows up leads back to features of which users had no `feat`.
fn is_about_unseen_feature(steps: [Step], at: Int, released: [Step], platform: Platform) -> Bool {
  step = steps[at]
  if not step.targets.is_empty() {
    return step.targets.all(target => is_about_unseen_feature(steps, target, released, platform))
  }

  seen = List.filled_by(released.size, n => n).filter(n => users_have(released, n, platform))
  step.kind is :fix | :perf
    and step.flags.any(
      flag => not seen.any(n => steps[n].kind is :feat and steps[n].flags.has(flag))
    )
}

test "no fix is announced for a feature that users never saw, however it's linked" (seed: u64) {
  var rng = random.new(seed)
  for _ in 0..10 {
    // These histories end with a `feat` for each feature, which users haven't had yet.
    var steps = well_formed_history(edit rng)
    for at in steps.size - 2..steps.size { steps[at].kind = :feat }
    steps.insert(steps.size - 2, Step { kind: :enable, flags: [:dark, :maps] })
    steps.insert(steps.size - 2, Step { kind: :release })
    released = copy steps[..steps.size - 2]
    steps.push(Step { kind: :fix, flags: [:dark] })
    for target, step in released {
      if step.kind is :fix | :perf | :chore { steps.push(Step { kind: :fix, targets: [target] }) }
    }

    for at, entry in Report(text_of(steps), Platform.all, none).entries {
      for verdict in entry.verdicts {
        if verdict.outcome is :fixed | :improved {
          expect not is_about_unseen_feature(steps, at, released, verdict.platform)
        }
      }
    }
  }
}
