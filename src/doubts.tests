// Tests of the news that an unclear message holds back by its labels. Those of a message that may
// affect anything are in open_ended.tests.
import random
import server/scenarios
import ./histories {
  draw_since, history_with_repeats, marker_lines, spoil, text_of, well_formed_history,
}
import ./main { prints, run }
import ./model { Fault, expected_notes, heading_for, holders, is_up_for_review, start_of }
import ./public_notes
import ./report { Report }
import ./shorthand { dark_feat, dark_fix, enable, feat, fix, outcomes_on, release, undo }
import ./tester_list

test "a change isn't announced if an unclear message may have undone it" {
  unclear: Str = each(
    "revert: Undo; Reverts: 0, 99",
    "revert: Undo; Reverts: 0; Platform: iphone",
    "revert: Undo; Reverts: 0; More prose",
    "fix: Back it out; Reverts: 0",
    "Back it out; Reverts: 0",
  )
  expect outcomes_on(:ios, [feat, unclear])[0] == :held(1)
  expect outcomes_on(:ios, [feat, release, unclear, fix(0)])[3] == :held(2)
}

test "doubt follows a chain of reversals, but only holds back news" {
  expect outcomes_on(:ios, [feat, undo(0), undo(1), "Oops; Reverts: 2"])[..3]
    == [:held(3), :out(:undone(2)), :reversal]
}

test "a file that's newest first doesn't announce what was undone" {
  expect outcomes_on(:ios, [undo(1), feat]) == [:unclear(:later_reference("1")), :held(0)]
}

test "an unclear switch holds its feature back, until a later switch settles it" {
  unclear: Str = each(
    "disable: Pause; Feature: dark; Platform: iphone",
    "disabel: Pause; Feature: dark",
    "chore: Tidy; disable: Pause; Feature: dark",
    "Oops; Reverts: 1",
  )
  expect outcomes_on(:ios, [dark_feat, enable, unclear])[0] == :held(2)
  expect outcomes_on(:ios, [dark_feat, enable, unclear, enable])[0] == :added
}

test "a reversal of an id that's in the file holds only that, however unclear it is" {
  outcomes = outcomes_on(:ios, [feat, each(undo(1), undo(2), undo(3)), "Oops", "chore: Tidy"])
  expect outcomes[0] == :added and outcomes[1] is :unclear(_)
}

// README.md gives this as a limit.
test "a fix isn't held just because an unclear message may take away its feature's feat" {
  both: Str = "Feature: dark, maps"
  unclear: Str =
    each("chore: Tidy; disable: Pause; Feature: maps", "revert: Undo; Reverts: 0; Platform: iphone")
  expect outcomes_on(:ios, [
    "feat: Night maps; {both}",
    "enable: Launch; {both}",
    release,
    unclear,
    dark_fix,
  ])[4] == :fixed
}

// README.md gives this as a limit.
test "a released switch has no effect while the only change with one of its features is hidden" {
  lines: List<Str> = [
    dark_feat,
    "enable: Both; Feature: dark, maps",
    release,
    "enable: Maps; feat: Maps; Feature: maps",
    enable,
  ]
  expect outcomes_on(:ios, lines)[0] == :added
}

test "an unclear message that a release went out with holds only what it names" {
  unclear: Str = "revert: Undo; Reverts: 0; Oops: a label"
  expect outcomes_on(:ios, [dark_feat, enable, unclear, release, fix(0), dark_fix])[4..]
    == [:held(2), :fixed]
}

test "a released reversal, one with another fault and an enable hold only what they name"
    with scenarios {
  input = """
    === 1
    feat: Widgets

    === 2
    revert: Take the widgets out

    Reverts: 1
    Build: 4411

    === 3
    release: 1.0

    === 4
    feat: Search

    === 5
    feat: Share a quote

    === 6
    revert: Quotes aren't ready

    Reverts: 5
    Platform: windows
    Signed-off-by: Release crew

    === 7
    feat: Dark mode

    Feature: dark

    === 8
    enable: Launch it

    Feature: dark
    Build: 4412
    """
  expected = "What's new\n\nNew\n- Search\n"
  expect run("--only public", input) == prints(expected, for_review: 3)
}

test "a mistake in a reversal or a switch never announces a change that users don't get" (
  seed: u64,
  fault: Fault,
) {
  var rng = random.new(seed)
  steps = well_formed_history(edit rng)
  for at, step in steps {
    if step.kind is not :revert | :enable | :disable { continue }
    heading = ": Change {at}\n\nSecret prose.\n\n"
    text = text_of(steps).replace(heading, "{heading}{fault.line}\n")
    for other, entry in Report(text, Platform.all, none).entries {
      for verdict in entry.verdicts {
        if verdict.outcome is :added | :improved | :fixed {
          expect model.users_have(steps, other, verdict.platform)
        }
      }
    }
  }
}

// Returns the line that follows a message's own in the tester's list.
pub fn line_about(list: Str, at: Int) -> Str {
  (_, rest) = list.cut_text("\n- m{at}, ")
  (rest else panic("each message is listed")).split('\n').get(1) else panic("a line ends")
}

fn review_section(list: Str) -> Str {
  (list.cut_text("\nNeeds review (").1 else "").cut_text("\n\n").0
}

pub fn held_line(line_number: Int) -> Text {
  "  not announced until the message on line {line_number} is put right, as that may affect it"
}

test "an unclear message holds the news that its labels lead to, and no other" (seed: u64) {
  var rng = random.new(seed)
  for _ in 0..5 {
    var steps = history_with_repeats(edit rng)
    spoil(edit rng, edit steps)
    text = text_of(steps)
    line_numbers = marker_lines(text)
    since = draw_since(edit rng, steps)
    for platform in Platform.all {
      version = if start_of(steps, platform, since) is none { none } else { since }
      start = start_of(steps, platform, version) else panic("the platform had that release")
      report = Report(text, [platform], version)
      expect public_notes.write(report) == expected_notes(steps, [start])

      list = tester_list.write(report)
      for at in 0..steps.size {
        held_for = if heading_for(steps, at, start) is none {
          []
        } else {
          holders(steps, at, start)
        }

        is_in_review = not held_for.is_empty() or is_up_for_review(steps, at, start)
        expect review_section(list).contains("\n- m{at}, ") == is_in_review
        expect report.entries[at].needs_review() == is_in_review
        if not held_for.is_empty() {
          expect held_for.any(by => line_about(list, at) == held_line(line_numbers[by]))
        }
      }
    }
  }
}
