import ./platforms { Platform }

fn list_for(text: Str) -> Text { write(Report(text, Platform.all, none)) }

test "messages are grouped by what became of them, with those for review first" {
  text = """
    === a1
    chore: Update the linter
    === a2
    fix(sync): Saved articles no longer vanish

    The cache was cleared too early.
    === a3
    Update things
    ===
    === a5
    feat: Search
    """
  expect list_for(text) == """
    Tester's list: 5 messages
    iOS: changes since the start
    Android: changes since the start

    Needs review (2)
    - a3, line 7: Update things
      can't be classified: its heading isn't of the form "type: summary"
    - (no id), line 9:
      can't be classified: it doesn't begin with a line such as "=== a1", which gives it a one-word id

    In the public notes (2)
    - a2, line 3: fix(sync): Saved articles no longer vanish
      announced as a fix
      > The cache was cleared too early.
    - a5, line 10: feat: Search
      announced as new

    Internal (1)
    - a1, line 1: chore: Update the linter
      nothing for users to see

    """
}

test "prose can't control the terminal" {
  list = list_for("=== a\nfeat: Maps\n\nOne\u{1b}[2J\ttwo\r- b")
  expect list.ends_with("  > One\u{fffd}[2J two\u{fffd}- b\n")
}

test "a message that fares differently on each platform is still listed once" {
  expect list_for("=== a\nfeat: Widgets\nPlatform: android") == """
    Tester's list: 1 message
    iOS: changes since the start
    Android: changes since the start

    In the public notes (1)
    - a, line 1: feat: Widgets
      iOS: not for this platform
      Android: announced as new

    """
}

test "messages from before the last release get a line each, and no review" {
  expect list_for("=== a\nfeat: Maps\nProse\n=== b\nOops\n=== r\nrelease: 1.0") == """
    Tester's list: 3 messages
    iOS: changes since release 1.0
    Android: changes since release 1.0

    From earlier releases (3)
    - a, line 1: feat: Maps
    - b, line 4: Oops
    - r, line 6: release: 1.0

    """
}

test "a change that's undone names its reversal, and the reversal names the change" {
  text = "=== a\nfeat: Maps\n=== b\nrevert: Not ready\nReverts: a"
  expect list_for(text).ends_with("""
    Undone (1)
    - a, line 1: feat: Maps
      users don't get this: undone by b

    Reversals and switches (1)
    - b, line 3: revert: Not ready
      undoes a

    """)
}

test "testers see a fix that users don't" {
  expect list_for("=== a\nfeat: Maps\n=== b\nfix: Zoom\nFixes: a").ends_with("""
    In this release, but not announced (1)
    - b, line 3: fix: Zoom
      not announced, as users never had what it improves
      follows up a

    """)
}

test "testers see what's behind a switch" {
  text = "=== a\nfeat: Dark mode\nFeature: dark\n=== b\ndisable: Not yet\nFeature: dark"
  expect list_for(text).ends_with("""
    Switched off (1)
    - a, line 1: feat: Dark mode
      users don't get this: dark is switched off

    Reversals and switches (1)
    - b, line 4: disable: Not yet
      switches off dark

    """)
}

test "a change that an unclear message may undo goes to review with it" {
  text = "=== a\nfeat: Maps\n=== b\nrevert: No\nReverts: a, z"
  expect list_for(text).ends_with("""
    Needs review (2)
    - a, line 1: feat: Maps
      not announced until the message on line 3 is put right, as that may affect it
    - b, line 3: revert: No
      can't be classified: it names "z", which isn't an id in this file

    """)
}

// Returns the reason that's given for a message that follows a feature, a release and a mistake.
fn reason_given(content: Str) -> Text {
  list = list_for(
    "=== a\nfeat: Maps\nPlatform: ios\n=== r\nrelease: 1\n=== x\nOops\n=== d\nci: A\n=== d\nci: B\n=== m\n{content}\n=== z\nci: Last"
  )
  rest = list.cut_text("\n- m, ").1 else panic("it's listed")
  rest.lines()[1].strip_prefix("  can't be classified: ") else panic("it's unclear")
}

test reason_given {
  ""                                       => "it has no heading"
  "wip: Zoom"                              => `"wip" isn't a known type`
  "fix:"                                   => "its heading has no summary"
  "fix: \u{1b}"                            => "its summary has control characters, or bytes that aren't UTF-8"
  "fix: Zoom\nfeat: Pan"                   => `"feat: Pan" looks like another message, with no "===" line`
  "fix: Zoom\nFixes: a\nProse"             => `prose follows its "Fixes" label, and labels have to come last`
  "fix: Zoom\nFixes a"                     => `"Fixes a" looks like a label, but has no colon`
  "fix: Zoom\nFxies: a"                    => `"Fxies" isn't a known label`
  "fix: Zoom\nFixes:"                      => `its "fixes" label lacks a value`
  "fix: Zoom\nPlatform: web"               => `"web" isn't a known platform`
  "feat: Zoom\nFixes: a"                   => `its type can't have a "Fixes" label`
  "fix: Zoom\nFixes: d"                    => "it names d, which could be more than one message"
  "fix: Zoom\nFixes: z"                    => "it names z, which doesn't come before it (the oldest goes first)"
  "fix: Zoom\nFixes: x"                    => "it names x, which can't be classified either"
  "fix: Zoom\nFixes: r"                    => "it names r, where it should name the change itself"
  "fix: Zoom\nFixes: a\nPlatform: android" => "it has no platform in common with what it names"
  "enable: Go\nFeature: zoom"              => `it switches "zoom", but no change has that feature`
}

test "a repeated id says where it was first used" {
  expect list_for("\n=== a\nfeat: Maps\n=== a\nfeat: Zoom")
    .contains("- a, line 4: feat: Zoom\n  can't be classified: its id was already used on line 2\n")
}
