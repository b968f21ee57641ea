// These tests run the real main on a simulated machine, for its options, its input and its exit
// code. Each rule's tests are beside its own module, and use `run` from here to try the command.
import random
import server/scenarios { CommandResult, run_command, start_command, write_file }
import ./histories {
  add_directives, add_request_numbers, corrections_of, draw_since, history_with_repeats,
  marker_lines, spoil, text_of,
}
import ./model { expected_list, expected_notes, heading_for, holders, is_up_for_review, start_of }

const week = """
  === a1
  fix(sync): Saved articles no longer vanish

  The cache was cleared too early.

  === a2
  chore: Update the linter

  === a3
  feat: Search your saved articles

  === a4
  perf: The app starts sooner
  """

const week_notes = """
  What's new

  New
  - Search your saved articles

  Improved
  - The app starts sooner

  Fixed
  - Saved articles no longer vanish

  """

fn with_tool(scene: fn()) {
  scenarios.run(main, autostart: false, files: [("week", week)], scene)
}

pub fn run(options: Str, input: Str) -> CommandResult {
  var answer = CommandResult {}
  with_tool(() => { answer = run_command(options, input: input) })
  answer
}

pub fn run_corrected(options: Str, input: Str, entries: Str) -> CommandResult {
  var answer = CommandResult {}
  with_tool(() => {
    write_file("corrections.txt", entries)
    answer = run_command("--corrections corrections.txt {options}", input: input)
  })

  answer
}

// The result of a run that writes its documents, with this many messages for review.
pub fn prints(stdout: Str, for_review: Size = 0) -> CommandResult {
  stderr: Text = match for_review {
    0 => ""
    1 => "release-notes: 1 message needs review\n"
    else => "release-notes: {for_review} messages need review\n"
  }

  CommandResult { exit_code: min(for_review, 1), stdout, stderr }
}

pub fn refuses(why: Str) -> CommandResult {
  CommandResult { exit_code: 2, stderr: "release-notes: {why}\n" }
}

pub const no_news: Str = "What's new\n\nNothing to announce.\n"

test "it reads a file or standard input" with scenarios {
  with_tool(() => {
    expect run_command("--only public week") == prints(week_notes)
    expect run_command("--only public", input: week) == prints(week_notes)
    expect run_command("--only public -", input: week) == prints(week_notes)
  })
}

const example: [u8] = embed "../example/changes.txt"
const example_notes: [u8] = embed "../example/notes.txt"

test "the example gives the notes that are kept beside it" with scenarios {
  with_tool(() => {
    write_file("changes", example)
    expect run_command("changes") == prints(example_notes.utf8_lossy(), for_review: 1)
  })
}

test "an empty file has nothing to announce" with scenarios {
  expect run("--only public", "").stdout == no_news
  expect run("--only testers", "").stdout
    == "Tester's list: 0 messages\n"
      + "iOS: changes since the start\nAndroid: changes since the start\n"
}

test "by default it writes both documents" with scenarios {
  with_tool(() => {
    list = run_command("--only testers week").stdout
    expect list.starts_with("Tester's list: 4 messages\n")
    expect run_command("week") == prints("{week_notes}\n{"-".repeat(60)}\n\n{list}")
  })
}

test "messages that need review stay out of the notes, and the exit code is 1" with scenarios {
  expect run("--only public", "{week}\n=== b1\nfaet: Maps") == prints(week_notes, for_review: 1)
  expect run("", "===\n===").stderr == "release-notes: 2 messages need review\n"
}

test "--platform keeps the other platform's changes in the tester's list" with scenarios {
  with_tool(() => {
    output = run_command("--platform ios", input: "=== a\nfeat: Widgets\nPlatform: android").stdout
    expect output.starts_with(no_news)
    expect output.contains("For another platform (1)\n- a, line 1: feat: Widgets\n")
    expect run_command("--platform web week").exit_code == 2
  })
}

test "--platform leaves out the other platform's release, and the fixes to its changes"
    with scenarios {
  input = """
    === 1
    feat: Maps
    === 2
    release: 1.0
    Platform: ios
    === 3
    fix: Maps zoom smoothly
    Fixes: 1
    === 4
    feat: Widgets
    Platform: ios
    === 5
    fix: Widgets refresh
    Fixes: 4
    """
  expected = """
    What's new

    New
    - Maps

    ------------------------------------------------------------

    Tester's list: 5 messages
    Android: changes since the start

    In the public notes (1)
    - 1, line 1: feat: Maps
      announced as new

    In this release, but not announced (1)
    - 3, line 6: fix: Maps zoom smoothly
      not announced, as users never had what it improves
      follows up 1

    For another platform (3)
    - 2, line 3: release: 1.0
      not for this platform
    - 4, line 9: feat: Widgets
      not for this platform
    - 5, line 12: fix: Widgets refresh
      not for this platform
      follows up 4

    """
  expect run("--platform android", input) == prints(expected)
}

test "--since starts from an earlier release" with scenarios {
  input = "=== r1\nrelease: 1.0\n{week}\n=== r2\nrelease: 1.1"
  expect run("--only public", input).stdout.contains("Nothing to announce.")
  expect run("--only public --since 1.0", input).stdout == week_notes
  expect run("--since 0.9", input) == refuses("there's no release 0.9 for iOS")
}

test "--since brings back the hold of an unclear message that a later release had ended"
    with scenarios {
  input = "=== r1\nrelease: 1.0\n=== x\nrevert: Undo\n=== r2\nrelease: 1.1\n{week}"
  expect run("--only public", input) == prints(week_notes)
  expect run("--only public --since 1.0", input) == prints(no_news, for_review: 4)
}

test "a missing file or a wrong option exits with 2" with scenarios {
  with_tool(() => {
    expect run_command("x") == refuses("\"x\": no such file or folder")
    expect run_command("--loud week").exit_code == 2
  })
}

test "a reader that goes away ends the tool with 141" with scenarios {
  with_tool(() => {
    process = start_command("week")
    process.close_output()
    expect process.wait_for_exit(1m) == 141
  })
}

test "corrections that can't be read, or have text above the first entry, are refused"
    with scenarios {
  with_tool(() => {
    expect run_command("--corrections missing week")
      == refuses("\"missing\": no such file or folder")
  })

  expect run_corrected("", week, "Ours\n=== a2\nci: Tidy") == refuses(
    "corrections, line 1: there's text above the first entry, "
      + "which begins with a line such as \"=== a1\""
  )
}

test "empty corrections change nothing" with scenarios {
  entries: Str = each("", "\u{feff} \r\n\n")
  input = example.utf8_lossy()
  expect run_corrected("", input, entries) == run("", input)
}

test "both files can come from Windows, and a directive's case, scope and ! have no effect"
    with scenarios {
  input = """
    === 1
    feat: tile cache
    === 2
    Revert "feat: tile cache"

    This reverts commit 1.
    === 3
    Reapply "feat: tile cache"

    This reverts commit 2.
    === 4
    fix: Tokens stay out of logs

    """
  entries = "\u{feff}=== 1\r\nREWORD!: Offline\tmaps\r\n\r\n=== 4\r\nomit(ios): Security\r\n"
  with_tool(() => {
    write_file("changes.txt", "\u{feff}{input.replace("\n", "\r\n")}")
    write_file("corrections.txt", entries)
    expect run_command("changes.txt --corrections corrections.txt --only public")
      == prints("What's new\n\nNew\n- Offline maps\n")
  })
}

test "the options and the exit code agree with the model" (
  seed: u64,
  only: Platform?,
  is_spoiled: Bool,
  is_corrected: Bool,
  is_numbered: Bool,
) with scenarios {
  var rng = random.new(seed)
  var steps = history_with_repeats(edit rng)
  if is_spoiled { spoil(edit rng, edit steps) }
  if is_numbered { add_request_numbers(edit rng, edit steps) }
  if is_corrected { add_directives(edit rng, edit steps) }
  since = draw_since(edit rng, steps)
  platforms: List<Platform> = if only is some(platform) { [platform] } else { [:ios, :android] }
  starts = platforms.filter_map(platform => start_of(steps, platform, since))
  var options = "-"
  if only is some(platform) { options.add(" --platform {platform.name}") }
  if since is some(version) { options.add(" --since '{version}'") }
  if is_corrected { options.add(" --corrections ours") }

  with_tool(() => {
    write_file("ours", corrections_of(steps))
    input = text_of(steps)
    notes = run_command("{options} --only public", input: input)
    if starts.size < platforms.size {
      expect notes.exit_code == 2 and notes.stdout == ""
      return
    }

    count = List.filled_by(steps.size, at => at).count(at => starts.any(start => {
      is_held =
        heading_for(steps, at, start) is not none and not holders(steps, at, start).is_empty()
      is_held or is_up_for_review(steps, at, start)
    }))

    expect notes == prints(expected_notes(steps, starts), for_review: count)

    if not is_spoiled {
      expect run_command("{options} --only testers", input: input)
        == prints(expected_list(steps, starts, marker_lines(input)))
    }
  })
}
