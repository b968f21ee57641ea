// Tests of dropping request numbers. Those of matching without them are in replacements.tests.
import random
import server/scenarios
import ./draws { pick }
import ./main { prints, run, run_corrected }
import ./platforms { Platform }
import ./public_notes { notes_for }
import ./report { Report }
import ./tester_list

test "request numbers are dropped under all four headings, and testers still see them"
    with scenarios {
  input = """
    === 1
    feat: Share to stories (#102)
    === 2
    release: 4.1
    === 3
    feat(maps): Offline maps (#110)
    === 4
    perf: Faster sync (#117) (#119)
    === 5
    fix: Photos no longer upload twice (#120)

    Platform: android
    === 6
    Revert "feat: Share to stories (#102)" (#121)

    This reverts commit 1.
    """
  expected = """
    What's new

    New
    - Offline maps

    Improved
    - Faster sync

    Fixed
    - Photos no longer upload twice (Android)

    No longer available
    - Share to stories

    ------------------------------------------------------------

    Tester's list: 6 messages
    iOS: changes since release 4.1
    Android: changes since release 4.1

    In the public notes (4)
    - 1, line 1: feat: Share to stories (#102)
      announced as no longer available: undone by 6
    - 3, line 5: feat(maps): Offline maps (#110)
      announced as new
    - 4, line 7: perf: Faster sync (#117) (#119)
      announced as an improvement
    - 5, line 9: fix: Photos no longer upload twice (#120)
      iOS: not for this platform
      Android: announced as a fix

    Reversals and switches (1)
    - 6, line 13: Revert "feat: Share to stories (#102)" (#121)
      undoes 1
      > This reverts commit 1.

    From earlier releases (1)
    - 2, line 3: release: 4.1

    """
  expect run("", input) == prints(expected)
}

test "what only looks like a request number stays" with scenarios {
  input = """
    === 1
    feat: Maps(#12)
    === 2
    feat: Maps (#12a)
    === 3
    feat: Maps (#12, #13)
    === 4
    feat: Maps (#12).
    === 5
    feat: Maps (#12) for walkers
    === 6
    feat: (#12)
    === 7
    feat: Maps (#)
    === 8
    feat: Maps (12)
    === 9
    feat: Maps #12
    === 10
    feat: Maps (# 12)
    === 11
    feat: Maps (#１２)
    """
  expected = """
    What's new

    New
    - Maps(#12)
    - Maps (#12a)
    - Maps (#12, #13)
    - Maps (#12).
    - Maps (#12) for walkers
    - (#12)
    - Maps (#)
    - Maps (12)
    - Maps #12
    - Maps (# 12)
    - Maps (#１２)

    """
  expect run("--only public", input) == prints(expected)
}

test "all the request numbers at a summary's end are dropped, with their spaces" with scenarios {
  input = """
    === 1
    feat: Wide gap   (#007)
    === 2
    feat: Three (#1)  (#2) (#3)
    === 3
    feat: Scanner (beta) (#4)
    === 4
    feat: Middle (#5) stays (#6)
    === 5
    feat: Joined (#7)(#8)
    === 6
    feat: (#9) (#10)
    === 7
    feat: Café 地図 (#123456789012345678901234567890)
    """
  expected = """
    What's new

    New
    - Wide gap
    - Three
    - Scanner (beta)
    - Middle (#5) stays
    - Joined (#7)(#8)
    - (#9)
    - Café 地図

    """
  expect run("--only public", input) == prints(expected)
}

test "a tab can begin a request number, but a no-break space can't" {
  text = "=== a\nfeat: Maps\t(#1) \r\n=== b\nfeat: Tiles\u{a0}(#2)\n=== c\nfeat:   (#3)"
  expect notes_for(text, [:ios]) == "What's new\n\nNew\n- Maps\n- Tiles\u{a0}(#2)\n- (#3)\n"
}

test "lines that read the same without their request numbers share a line" with scenarios {
  input = """
    === 1
    feat: Home screen widget (#110)

    Platform: ios
    === 2
    feat: Tablet layout (#111)

    Platform: android
    === 3
    feat: Home screen widget (#114)

    Platform: android
    === 4
    fix: Fewer crashes (#115)

    Platform: ios
    === 5
    fix: Fewer crashes

    Platform: ios
    === 6
    perf: Fewer crashes (#116)
    """
  expected = """
    What's new

    New
    - Home screen widget
    - Tablet layout (Android)

    Improved
    - Fewer crashes

    Fixed
    - Fewer crashes (iOS)

    """
  expect run("--only public", input) == prints(expected)
}

test "a rewritten summary loses its request number, and a reword keeps its own" with scenarios {
  input = """
    === 1
    Update search (#30)
    === 2
    fix: NPE in TileCache (#31)
    === 3
    fix: Wrong chart position (#32)
    === 4
    feat: Staff menu (#33)
    === 5
    fix: Maps no longer crash (#34)
    """
  entries = """
    === 1
    feat: Search by voice (#30)

    === 2
    reword: Maps no longer crash

    === 3
    reword: Charts show the top song (#1)

    === 4
    omit: Staff only (#33)
    """
  expected = """
    What's new

    New
    - Search by voice

    Fixed
    - Maps no longer crash
    - Charts show the top song (#1)

    ------------------------------------------------------------

    Tester's list: 5 messages
    iOS: changes since the start
    Android: changes since the start

    In the public notes (4)
    - 1, line 1: feat: Search by voice (#30)
      announced as new
      rewritten from: Update search (#30)
    - 2, line 3: fix: NPE in TileCache (#31)
      announced as a fix
      reworded as: Maps no longer crash
    - 3, line 5: fix: Wrong chart position (#32)
      announced as a fix
      reworded as: Charts show the top song (#1)
    - 5, line 9: fix: Maps no longer crash (#34)
      announced as a fix

    In this release, but not announced (1)
    - 4, line 7: feat: Staff menu (#33)
      omitted: Staff only (#33)

    """
  expect run_corrected("", input, entries) == prints(expected)
}

test "a release's version keeps its request number" with scenarios {
  input = """
    === 1
    release: 4.1 (#20)
    === 2
    feat: Offline maps (#21)
    === 3
    release: 4.2 (#22)
    """
  expected = """
    What's new

    New
    - Offline maps

    ------------------------------------------------------------

    Tester's list: 3 messages
    iOS: changes since release 4.1 (#20)

    In the public notes (1)
    - 2, line 3: feat: Offline maps (#21)
      announced as new

    Internal (1)
    - 3, line 5: release: 4.2 (#22)
      marks a release

    From earlier releases (1)
    - 1, line 1: release: 4.1 (#20)

    """
  expect run("--since '4.1 (#20)' --platform ios", input) == prints(expected)
}

const summary_scraps: List<Text> = [
  " (#1)",
  "  (#23)",
  "(#4)",
  " (#)",
  " (#",
  " (",
  " ",
  "(",
  "#",
  "5",
  ")",
  ".",
  "地",
  "２",
  "\u{a0}",
]

// Whether the text is just request numbers, or is empty. Unlike the program, this reads forward.
fn is_only_numbers(text: Str) -> Bool {
  if text.is_empty() { return true }
  (number, some(rest)) = text.cut(')') else return false
  (gap, some(numerals)) = number.cut_text("(#") else return false
  gap.size > 0
    and gap.bytes.all(byte => byte == ' ')
    and numerals.size > 0
    and numerals.bytes.all(byte => byte is '0'..='9')
    and is_only_numbers(rest)
}

fn expected_words(summary: Str) -> Str {
  for at in 0..summary.size {
    if summary.is_boundary(at) and is_only_numbers(summary[at..]) { return summary[..at] }
  }

  summary
}

test "users lose just a summary's request numbers, and testers nothing of its heading" (seed: u64) {
  var rng = random.new(seed)
  for _ in 0..20 {
    ending = List.filled_by(rng.below(7), _ => pick(edit rng, summary_scraps))
    summary =
      pick(edit rng, ["Maps", "(#6)", "é"]) + ending.join("") + pick(edit rng, [")", " (#7)"])
    report = Report("=== a\nfeat(maps)!: {summary}", Platform.all, none)
    expect public_notes.write(report) == "What's new\n\nNew\n- {expected_words(summary)}\n"
    expect tester_list.write(report)
      .ends_with("\n- a, line 1: feat(maps)!: {summary}\n  announced as new\n")
  }
}
