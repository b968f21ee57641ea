// Tests of a message that has run into another, and of which labels then count as closing ones.
import random
import server/scenarios
import ./draws { pick }
import ./histories { text_of, well_formed_history }
import ./main { no_news, prints, run }
import ./model { heading_for, start_of }
import ./platforms { Platform }
import ./report { Report }
import ./shorthand { dark_feat, disable, enable, feat, fix, nameless, outcomes_on, release }

test "a message with a broken marker doesn't pass for prose, however its heading is written" {
  heading = each("Feat: Search", "Disable: Pause", `Revert "feat: Maps"`)
  marker = each("== 1", "==== 1", " === 1", "\u{feff}=== 1")
  expect outcomes_on(:ios, ["chore: Tidy; {marker}; {heading}; Prose."])
    == [:unclear(:second_heading(heading))]
}

test "a switch with a broken marker holds its feature, whatever else is wrong above it" {
  above = each("chore: Tidy; Platform: ios", "chore:", "chore: Tidy; Platform ios")
  expect outcomes_on(:ios, [dark_feat, enable, "{above}; == 3; {disable}"])[0] == :held(2)
}

test "a release, or a reversal or a disable that names nothing, holds all news if it lacks a marker" {
  lost = each(release, nameless, "disable: Pause")
  expect outcomes_on(:ios, [feat, "chore: Tidy; {lost}"])[0] == :held(1)
}

test "any heading just below a mistyped marker holds all news" {
  joined: Str = each(
    "chore: Tidy; == 9; DISABLE: Pause; Feature: maps",
    "enable: Maps; == 9; feat: Maps; Feature: maps",
    "revert: Undo; Reverts: 0; == 9; chore: Tidy",
    "ci: Tidy; Platform: android; ==== 9; ; Docs: Guide",
    "== 9; chore: Tidy",
  )
  expect outcomes_on(:ios, [feat, joined, "feat: Search"])[2] == :held(1)
}

test "a mistyped marker with no heading just below it holds nothing" {
  stray: Str = each("chore: Tidy; == 9; Prose.", "chore: Tidy; == 9; Prose.; docs: Guide")
  expect outcomes_on(:ios, [feat, stray])[0] == :added
}

test "a heading just below a mistyped marker holds back all news" with scenarios {
  input = """
    === 1
    feat: Dark mode
    Feature: dark
    === 2
    enable: Launch it
    Feature: dark
    === 3
    release: 1.0
    === 4
    chore: Update the linter
    == 5
    revert: Dark mode crashes
    Reverts: 1
    === 6
    fix: Dark mode no longer flickers
    Feature: dark
    === 7
    feat: Search
    """
  expect run("--only public", input) == prints(no_news, for_review: 3)
}

test "a broken marker is noticed, and never lets out what the whole file wouldn't" (seed: u64) {
  var rng = random.new(seed)
  steps = well_formed_history(edit rng)
  starts = Platform.all.filter_map(platform => start_of(steps, platform, none))
  markers: List<Text> = ["== ", "= ", "==== ", " === ", "\u{feff}=== ", "=="]

  // From the last release on, since older mistakes don't come up for review.
  for at in max(1, max(starts[0].released, starts[1].released) - 1)..steps.size {
    word = steps[at].kind.name
    heading = if rng.below(2) == 0 { "{word}" } else { word.upper_ascii() }
    broken = "{pick(edit rng, markers)}m{at}\n{heading}"
    report = Report(text_of(steps).replace("=== m{at}\n{word}", broken), Platform.all, none)
    expect report.entries[at - 1].needs_review()
    for n, entry in report.entries {
      own = if n < at { n } else { n + 1 }
      for side, verdict in entry.verdicts {
        expect verdict.outcome.news() is none or heading_for(steps, own, starts[side]) is not none
      }
    }
  }
}

test "a reversal with a misspelled label holds everything, whatever else is wrong with it" {
  heading = each("revert: Undo", "revert:", "chore: Tidy; == 3; revert: Undo")
  label = each("Revert: 1", "revert: 1", "Also reverts: 1")
  ending = each("", "; Platform: iphone", "; == 4; feat: Tabs; Prose.")
  reversal = "{heading}; Reverts: 0; {label}{ending}"
  expect outcomes_on(:ios, [feat, "feat: Search", reversal])[..2] == [:held(2), :held(2)]
}

test "neither a hidden message's heading nor a line above prose is an unknown closing label" {
  reversal: Str =
    each("chore: Tidy; revert: Undo; Reverts: 0", "revert:; Why: slow; Prose.; Reverts: 0")
  expect outcomes_on(:ios, [feat, "feat: Search", reversal])[..2] == [:held(2), :added]
}

test "a heading below a mistyped marker is no label, and holds only by name once it's released" {
  reversal: Str = "revert: Undo; Reverts: 0; == 3; chore: Tidy"
  expect not messages.parse("=== a\n{reversal.replace("; ", "\n")}")[0].has_unreadable_label
  expect outcomes_on(:ios, [feat, reversal, release, fix(0), "feat: Search"])[3..]
    == [:held(1), :added]
}
