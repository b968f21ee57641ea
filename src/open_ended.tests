// Tests of the unclear messages that may affect anything, and so hold back all news. history.stet
// finds them, and doubts.stet holds the news.
import random
import server/scenarios
import ./doubts { held_line, line_about }
import ./draws { pick }
import ./histories { draw_since, history_with_repeats, text_of }
import ./main { no_news, prints, run }
import ./model { Step, heading_for, start_of }
import ./platforms { Platform }
import ./public_notes
import ./report { Report }
import ./shorthand { feat, fix, nameless, outcomes_on, release, undo }
import ./tester_list

test "a change that's held by name points to that message, and the rest to the first open one" {
  outcomes = outcomes_on(:ios, [
    nameless,
    feat,
    release,
    nameless,
    "Oops; Reverts: 6",
    "release:",
    feat,
    fix(6),
    "fix: Mend",
  ])
  expect outcomes[6..] == [:held(4), :folded, :held(3)]
}

test "a message that may affect anything holds a removal too, but no replacement" {
  expect outcomes_on(:ios, [feat, release, undo(0), nameless])[0] == :held(3)
  expect outcomes_on(:ios, [feat, release, undo(0), nameless, feat])
    == [:replaced(4), :earlier, :reversal, :unclear(:missing_label("Reverts")), :replaces(0)]
}

test "a reversal that names no id holds back all news" with scenarios {
  input = """
    === 1
    release: 1.0
    === 2
    feat: Share a quote
    === 3
    Revert "feat: Share a quote"
    === 4
    fix: Login no longer hangs
    === 5
    chore: Update the linter
    """
  expected = """
    What's new

    Nothing to announce.

    ------------------------------------------------------------

    Tester's list: 5 messages
    iOS: changes since release 1.0
    Android: changes since release 1.0

    Needs review (3)
    - 2, line 3: feat: Share a quote
      not announced until the message on line 5 is put right, as that may affect it
    - 3, line 5: Revert "feat: Share a quote"
      can't be classified: its type needs a "Reverts" label
    - 4, line 7: fix: Login no longer hangs
      not announced until the message on line 5 is put right, as that may affect it

    Internal (1)
    - 5, line 9: chore: Update the linter
      nothing for users to see

    From earlier releases (1)
    - 1, line 1: release: 1.0

    """
  expect run("", input) == prints(expected, for_review: 3)
}

test "a reversal of an unknown id holds back the news of each platform that hasn't released since"
    with scenarios {
  input = """
    === 101
    release: 1.0
    === 102
    feat: Share a quote
    === 103
    revert: Quotes aren't ready
    Reverts: 120
    === 104
    release: 1.1
    Platform: ios
    === 105
    feat: Search
    """
  expected = "What's new\n\nNew\n- Search (iOS)\n"
  expect run("--only public", input) == prints(expected, for_review: 3)
}

test "a disable of an unknown feature holds back all news" with scenarios {
  input = """
    === 1
    feat: Dark mode
    Feature: dark
    === 2
    enable: Launch it
    Feature: dark
    === 3
    disable: Not yet
    Feature: drak
    """
  expect run("--only public", input) == prints(no_news, for_review: 2)
}

test "an unclear release holds back all news" with scenarios {
  input = """
    === 1
    feat: Search
    === 2
    release: 1.0

    Build: 4411
    === 3
    feat: Dark mode
    """
  expect run("--only public", input) == prints(no_news, for_review: 3)
}

test "a reversal with any unknown label holds back all news" with scenarios {
  input = """
    === 1
    feat: Search
    === 2
    feat: Share a quote
    === 3
    revert: Quotes aren't ready
    Reverts: 2
    Oops: a label
    === 4
    tweak spacing
    """
  expect run("--only public", input) == prints(no_news, for_review: 4)
}

test "a reversal with a misspelled label holds back all news" with scenarios {
  input = """
    === 1
    feat: Share a quote

    === 2
    feat: Offline maps

    === 3
    fix: Login no longer hangs

    === 4
    revert: Neither is ready

    Reverts: 1
    Revert: 2
    """
  expected = """
    What's new

    Nothing to announce.

    ------------------------------------------------------------

    Tester's list: 4 messages
    iOS: changes since the start
    Android: changes since the start

    Needs review (4)
    - 1, line 1: feat: Share a quote
      not announced until the message on line 10 is put right, as that may affect it
    - 2, line 4: feat: Offline maps
      not announced until the message on line 10 is put right, as that may affect it
    - 3, line 7: fix: Login no longer hangs
      not announced until the message on line 10 is put right, as that may affect it
    - 4, line 10: revert: Neither is ready
      can't be classified: "Revert" isn't a known label
      > Revert: 2

    """
  expect run("", input) == prints(expected, for_review: 4)
}

test "a disable with a line that looks like a label holds back all news" with scenarios {
  input = """
    === 1
    feat: Dark mode

    Feature: dark

    === 2
    feat: Offline maps

    Feature: maps

    === 3
    enable: Launch both

    Feature: dark, maps

    === 4
    feat: Search

    === 5
    disable: Not yet

    Feature flag: maps
    Feature: dark
    """
  expect run("--only public", input) == prints(no_news, for_review: 4)
}

// A message that's slipped into a history, just above the step at `above`. Its labels name what's
// missing from the file, or else a spare change and feature that nothing depends on.
data Stray { above: Int, heading: Text, ids: List<Text>, features: List<Text>, ending: Text }

fn draw_names(edit rng: random.Rng, missing: Str) -> List<Text> {
  names: List<Text> = ["spare", missing]
  List.filled_by(rng.below(3), _ => pick(edit rng, names))
}

fn draw_stray(edit rng: random.Rng, above: Int, missing: Str) -> Stray {
  headings: List<Text> = [
    "revert: Undo",
    `Revert "Change"`,
    "disable: Pause",
    "enable: Launch",
    "release: 9",
    "release:",
    "chore: Tidy",
    "relaese: 9",
    "Undo it",
  ]
  endings: List<Text> = [
    "",
    "Oops: a label",
    "Platform: iphone",
    "Platform: ios\nOops: a label",
    "Platform: android\nProse",
    "Reverts:",
    "Feature spare",
    "Platform: iphone\nRevert: spare",
    "Platform: iphone\nSigned-off-by: Ann",
    "Feature flag: spare\nProse",
    "Platform: iphone\nOops: a label\nProse",
  ]
  heading = pick(edit rng, headings)

  // A release needs a fault, or it would change where the notes start.
  ending = pick(edit rng, endings)
  Stray {
    above,
    heading,
    ids: draw_names(edit rng, missing),
    features: draw_names(edit rng, missing),
    ending: if ending.is_empty() and heading == "release: 9" { "Build: 4411" } else { ending },
  }
}

fn text_with_strays(steps: [Step], strays: [Stray]) -> Text {
  var text =
    "=== spare\nchore: Spare\nFeature: spare\n{text_of(steps)}=== m{steps.size}\nci: Last\n"
  for n, stray in strays {
    var message = "=== s{n}\n{stray.heading}\n"
    for id in stray.ids { message.add("Reverts: {id}\n") }
    for feature in stray.features { message.add("Feature: {feature}\n") }
    marker = "=== m{stray.above}\n"
    text = text.replace(marker, "{message}{stray.ending}\n{marker}")
  }

  text
}

fn may_affect_anything(stray: Stray) -> Bool {
  has_odd_label = ["Oops: a label", "Revert: spare"].any(label => stray.ending.ends_with(label))
    or stray.ending.contains("Feature flag:")
  match stray.heading[..] {
    "revert: Undo" | `Revert "Change"` | "disable: Pause" if has_odd_label => true
    "revert: Undo" | `Revert "Change"` => stray.ids.is_empty() or stray.ids.any(id => id != "spare")
    "disable: Pause" => stray.features.is_empty() or stray.features.any(name => name != "spare")
    else => stray.heading.starts_with("release:")
  }
}

test "news is held just when a message since the release may affect anything" (seed: u64) {
  var rng = random.new(seed)
  for _ in 0..5 {
    steps = history_with_repeats(edit rng)
    places = List.filled_by(1 + rng.below(3), _ => rng.below(steps.size + 1)).sorted()
    strays = List.filled_by(places.size, n => draw_stray(edit rng, places[n], "missing{n}"))
    text = text_with_strays(steps, strays)
    since = draw_since(edit rng, steps)
    for platform in Platform.all {
      version = if start_of(steps, platform, since) is none { none } else { since }
      start = start_of(steps, platform, version) else panic("the platform had that release")
      report = Report(text, [platform], version)
      list = tester_list.write(report)
      holder =
        strays.find_where(stray => stray.above >= start.released and may_affect_anything(stray))
      if holder is not none { expect public_notes.write(report) == no_news }

      expect list.count("\n- ") == report.entries.size
      expect report.entries.size == steps.size + strays.size + 2
      for at in 0..steps.size {
        line = line_about(list, at)
        if heading_for(steps, at, start) is none {
          expect not line.starts_with("  announced") and not line.contains("is put right")
        } else if holder is some(n) {
          number = 1 + text.cut_text("=== s{n}\n").0.count("\n")
          expect line == held_line(number)
        } else {
          expect line.starts_with("  announced")
        }
      }
    }
  }
}
