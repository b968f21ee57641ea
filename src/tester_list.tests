import random
import server/scenarios
import ./draws { pick }
import ./histories { draw_step, text_of }
import ./main { prints, run }
import ./platforms { Platform }
import ./public_notes

fn list_for(text: Str) -> Text { write(Report(text, Platform.all, none)) }

test "messages are grouped by what became of them, with those for review first" {
  text = """
    === a1
    chore: Update the linter
    === a2
    fix(sync): Saved articles no longer vanish

    The cache was cleared too early.
    === a3
    Update things
    ===
    === a5
    feat: Search
    """
  expect list_for(text) == """
    Tester's list: 5 messages
    iOS: changes since the start
    Android: changes since the start

    Needs review (2)
    - a3, line 7: Update things
      can't be classified: its heading isn't of the form "type: summary"
    - (no id), line 9:
      can't be classified: it doesn't begin with a line such as "=== a1", which gives it a one-word id

    In the public notes (2)
    - a2, line 3: fix(sync): Saved articles no longer vanish
      announced as a fix
      > The cache was cleared too early.
    - a5, line 10: feat: Search
      announced as new

    Internal (1)
    - a1, line 1: chore: Update the linter
      nothing for users to see

    """
}

test "prose can't control the terminal" {
  list = list_for("=== a\nfeat: Maps\n\nOne\u{1b}[2J\ttwo\r- b")
  expect list.ends_with("  > One\u{fffd}[2J two\u{fffd}- b\n")
}

test "a message that fares differently on each platform is still listed once" {
  expect list_for("=== a\nfeat: Widgets\nPlatform: android") == """
    Tester's list: 1 message
    iOS: changes since the start
    Android: changes since the start

    In the public notes (1)
    - a, line 1: feat: Widgets
      iOS: not for this platform
      Android: announced as new

    """
}

test "messages from before the last release get a line each, and no review" {
  expect list_for("=== a\nfeat: Maps\nProse\n=== b\nOops\n=== r\nrelease: 1.0") == """
    Tester's list: 3 messages
    iOS: changes since release 1.0
    Android: changes since release 1.0

    From earlier releases (3)
    - a, line 1: feat: Maps
    - b, line 4: Oops
    - r, line 6: release: 1.0

    """
}

test "a change that's undone names its reversal, and the reversal names the change" {
  text = "=== a\nfeat: Maps\n=== b\nrevert: Not ready\nReverts: a"
  expect list_for(text).ends_with("""
    Undone (1)
    - a, line 1: feat: Maps
      users don't get this: undone by b

    Reversals and switches (1)
    - b, line 3: revert: Not ready
      undoes a

    """)
}

test "testers see a fix that users don't" {
  expect list_for("=== a\nfeat: Maps\n=== b\nfix: Zoom\nFixes: a").ends_with("""
    In this release, but not announced (1)
    - b, line 3: fix: Zoom
      not announced, as users never had what it improves
      follows up a

    """)
}

test "testers see what's behind a switch" {
  text = "=== a\nfeat: Dark mode\nFeature: dark\n=== b\ndisable: Not yet\nFeature: dark"
  expect list_for(text).ends_with("""
    Switched off (1)
    - a, line 1: feat: Dark mode
      users don't get this: dark is switched off

    Reversals and switches (1)
    - b, line 4: disable: Not yet
      switches off dark

    """)
}

test "a change that an unclear message may undo goes to review with it" {
  text = "=== a\nfeat: Maps\n=== b\nrevert: No\nReverts: a, z"
  expect list_for(text).ends_with("""
    Needs review (2)
    - a, line 1: feat: Maps
      not announced until the message on line 3 is put right, as that may affect it
    - b, line 3: revert: No
      can't be classified: it names "z", which isn't an id in this file

    """)
}

// Returns the reason that's given for a message that follows a feature, a release and a mistake.
fn reason_given(content: Str) -> Text {
  list = list_for(
    "=== a\nfeat: Maps\nPlatform: ios\n=== r\nrelease: 1\n=== x\nOops\n=== d\nci: A\n=== d\nci: B\n=== m\n{content}\n=== z\nci: Last"
  )
  rest = list.cut_text("\n- m, ").1 else panic("it's listed")
  rest.lines()[1].strip_prefix("  can't be classified: ") else panic("it's unclear")
}

test reason_given {
  ""                                       => "it has no heading"
  "wip: Zoom"                              => `"wip" isn't a known type`
  "fix:"                                   => "its heading has no summary"
  "fix: \u{1b}"                            => "its summary has control characters, or bytes that aren't UTF-8"
  "fix: Zoom\nfeat: Pan"                   => `"feat: Pan" looks like another message, with no "===" line`
  "fix: Zoom\nFixes: a\nProse"             => `prose follows its "Fixes" label, and labels have to come last`
  "fix: Zoom\nFixes a"                     => `"Fixes a" looks like a label, but has no colon`
  "fix: Zoom\nFxies: a"                    => `"Fxies" isn't a known label`
  "fix: Zoom\nFixes:"                      => `its "fixes" label lacks a value`
  "fix: Zoom\nPlatform: web"               => `"web" isn't a known platform`
  "feat: Zoom\nFixes: a"                   => `its type can't have a "Fixes" label`
  "fix: Zoom\nFixes: d"                    => "it names d, which could be more than one message"
  "fix: Zoom\nFixes: z"                    => "it names z, which doesn't come before it (the oldest goes first)"
  "fix: Zoom\nFixes: x"                    => "it names x, which can't be classified either"
  "fix: Zoom\nFixes: r"                    => "it names r, where it should name the change itself"
  "fix: Zoom\nFixes: a\nPlatform: android" => "it has no platform in common with what it names"
  "enable: Go\nFeature: zoom"              => `it switches "zoom", but no change has that feature`
}

test "a repeated id says where it was first used" {
  expect list_for("\n=== a\nfeat: Maps\n=== a\nfeat: Zoom")
    .contains("- a, line 4: feat: Zoom\n  can't be classified: its id was already used on line 2\n")
}

test "one reversal can undo a released feature, a released speed-up and a new feature"
    with scenarios {
  input = """
    === 1
    feat: Maps
    === 2
    perf: Faster sync
    === 3
    release: 1.0
    === 4
    fix: Maps zoom smoothly
    Fixes: 1
    === 5
    feat: Quotes
    === 6
    revert: None of these is ready
    Reverts: 1, 2, 5
    """
  expected = """
    What's new

    No longer available
    - Maps

    ------------------------------------------------------------

    Tester's list: 6 messages
    iOS: changes since release 1.0
    Android: changes since release 1.0

    In the public notes (1)
    - 1, line 1: feat: Maps
      announced as no longer available: undone by 6

    In this release, but not announced (1)
    - 2, line 3: perf: Faster sync
      users had this, and lose it: undone by 6

    Undone (2)
    - 4, line 7: fix: Maps zoom smoothly
      users don't get this: what it fixes was undone by 6
      follows up 1
    - 5, line 10: feat: Quotes
      users don't get this: undone by 6

    Reversals and switches (1)
    - 6, line 12: revert: None of these is ready
      undoes 1, 2, 5

    From earlier releases (1)
    - 3, line 5: release: 1.0

    """
  expect run("", input) == prints(expected)
}

test "a message with several faults is given the reason for the first" with scenarios {
  input = """
    === 1
    wip: Maps
    Platform: web
    === 2
    feat: Widgets
    Platform: ios
    Feature dark
    === 3
    feat: Themes
    Feature dark
    Oops: a label
    === 4
    feat: Quotes
    Platform:
    Oops: a label
    === 5
    chore: Tidy
    Oops: a label
    feat: Chats
    They are quick.
    === 6
    feat: Audio
    Feature flag: audio
    Platform ios
    === 7
    feat: Search
    """
  expected = """
    Tester's list: 7 messages
    iOS: changes since the start
    Android: changes since the start

    Needs review (6)
    - 1, line 1: wip: Maps
      can't be classified: "wip" isn't a known type
    - 2, line 4: feat: Widgets
      can't be classified: prose follows its "Platform" label, and labels have to come last
      > Feature dark
    - 3, line 8: feat: Themes
      can't be classified: "Feature dark" looks like a label, but has no colon
      > Feature dark
      > Oops: a label
    - 4, line 12: feat: Quotes
      can't be classified: its "platform" label lacks a value
      > Oops: a label
    - 5, line 16: chore: Tidy
      can't be classified: "feat: Chats" looks like another message, with no "===" line
      > Oops: a label
      > feat: Chats
      > They are quick.
    - 6, line 21: feat: Audio
      can't be classified: "Feature flag: audio" looks like a label, but isn't one
      > Feature flag: audio
      > Platform ios

    In the public notes (1)
    - 7, line 25: feat: Search
      announced as new

    """
  expect run("--only testers", input) == prints(expected, for_review: 6)
}

test "testers are told what's wrong with each link that can't be relied on" with scenarios {
  input = """
    === 1
    feat: Widgets
    Platform: ios
    === 2
    fix: Widgets refresh
    Fixes: 1
    Platform: android
    === 3
    fix: Widgets refresh sooner
    Fixes: 2
    === 4
    fix: Search finds more
    Fixes: 5
    === 5
    feat: Search
    === 6
    enable: Launch it
    Feature: dark
    === 6
    chore: Tidy
    """
  expected = """
    Tester's list: 7 messages
    iOS: changes since the start
    Android: changes since the start

    Needs review (5)
    - 2, line 4: fix: Widgets refresh
      can't be classified: it has no platform in common with what it names
      follows up 1
    - 3, line 8: fix: Widgets refresh sooner
      can't be classified: it names 2, which can't be classified either
      follows up 2
    - 4, line 11: fix: Search finds more
      can't be classified: it names 5, which doesn't come before it (the oldest goes first)
      follows up 5
    - 6, line 16: enable: Launch it
      can't be classified: it switches "dark", but no change has that feature
    - 6, line 19: chore: Tidy
      can't be classified: its id was already used on line 16

    In the public notes (2)
    - 1, line 1: feat: Widgets
      iOS: announced as new
      Android: not for this platform
    - 5, line 14: feat: Search
      announced as new

    """
  expect run("--only testers", input) == prints(expected, for_review: 5)
}

pub fn expect_each_listed_once(report: Report, count: Int) {
  items = write(report).lines().filter(line => line.starts_with("- ")).map(line => "{line}")
  expect items.size == count
  for at in 0..count {
    expect items.count(line => line.starts_with("- m{at}, ")) == 1
  }
}

test "each message is listed once, however tangled the links are" (seed: u64, only: Platform?) {
  var rng = random.new(seed)
  size = rng.below(30)
  steps = List.filled_by(size, _ => draw_step(edit rng, size + 1))
  platforms = Platform.all.filter(platform => (only else platform) == platform)
  expect_each_listed_once(Report(text_of(steps), platforms, none), size)
}

const sound_headings: List<Text> = [
  "feat: Maps", "fix: Maps", "perf(a)!: Maps", "revert: Undo", "release: 1", "enable: On",
  "disable: Off",
]

const scraps: List<Text> = [
  "=== a",
  "=== b",
  "=== c",
  "=== d",
  "===",
  "====",
  " === e",
  "",
  "\u{a0}",
  "\u{feff}",
  "feat: Maps",
  "chore:",
  "feat: \u{1b}[2J",
  "feat: Maps\r- Forged",
  "feat(",
  "Revert \"Maps\"",
  "Reverts: a",
  "Reverts: b, c",
  "Reverts a",
  "This reverts commit .",
  "Fixes: a",
  "Fixes: b,",
  "Feature: x",
  "Feature: \u{1b}",
  "Platform: ios",
  "Platform: android",
  "Secret",
  "- Secret",
]

test "a jumble of lines loses no message, and puts only summaries in the public notes" (seed: u64) {
  var rng = random.new(seed)
  var lines: List<Text> = ["=== a"]
  for _ in 0..rng.below(40) {
    scrap = pick(edit rng, scraps)
    lines.push(scrap)

    // With no sound headings, hardly anything would be announced.
    if scrap.starts_with("=== ") { lines.push(pick(edit rng, sound_headings)) }
  }

  report = Report(lines.join("\n"), Platform.all, none)
  list = write(report)
  markers = List
    .filled_by(lines.size, at => at)
    .filter(at => lines[at] == "===" or lines[at].starts_with("=== "))
  items = list.split('\n').filter(line => line.starts_with("- "))
  expect items.size == markers.size
  for at in markers {
    expect items.count(line => line.contains(", line {at + 1}:")) == 1
  }

  expect list.bytes.all(byte => byte == '\n' or byte >= ' ')

  for line in public_notes.write(report).lines() {
    expect line is "What's new" | "" | "Nothing to announce." | "New" | "Improved" | "Fixed"
      | "No longer available" | "- Maps" | "- Maps (iOS)" | "- Maps (Android)"
  }
}
