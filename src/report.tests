// Compares the documents with the model, on generated histories.
import random
import ./histories {
  add_directives, add_late_fixes, add_request_numbers, corrections_of, draw_since,
  history_with_follow_ups, history_with_repeats, marker_lines, text_of, well_formed_history,
}
import ./model { Step, expected_list, expected_notes, start_of }
import ./public_notes
import ./releases { UnknownRelease }
import ./tester_list { expect_each_listed_once }

const platform_choices: List<List<Platform>> = [[:ios, :android], [:ios], [:android]]

fn expect_model_agrees(steps: [Step], platforms: [Platform], since: Str?) {
  text = text_of(steps)
  if platforms.first_where(platform => start_of(steps, platform, since) is none) is some(lacking) {
    refusal = UnknownRelease { platform: lacking, version: since else panic("one was named") }
    expect Report(text, platforms, since) fails UnknownRelease(found) and found == refusal
    return
  }

  starts = platforms.filter_map(platform => start_of(steps, platform, since))
  report = Report(text, platforms, since, corrections.parse(corrections_of(steps)))
  expect public_notes.write(report) == expected_notes(steps, starts)
  expect tester_list.write(report) == expected_list(steps, starts, marker_lines(text))
  expect not report.entries.any(entry => entry.needs_review())
  expect_each_listed_once(report, steps.size)
}

test "both documents match the model" (seed: u64) {
  var rng = random.new(seed)
  for n in 0..10 {
    steps = well_formed_history(edit rng)
    expect_model_agrees(steps, Platform.all, none)
    expect_model_agrees(steps, platform_choices[n % 3], draw_since(edit rng, steps))
  }
}

test "both documents match the model when summaries are used again" (seed: u64) {
  var rng = random.new(seed)
  for _ in 0..5 {
    steps = history_with_repeats(edit rng)
    since = draw_since(edit rng, steps)
    if since is not none { expect_model_agrees(steps, Platform.all, none) }
    for platforms in platform_choices { expect_model_agrees(steps, platforms, since) }
  }
}

test "both documents match the model when there are directives" (seed: u64) {
  var rng = random.new(seed)
  for n in 0..10 {
    var steps = if n < 7 {
      history_with_repeats(edit rng)
    } else {
      history_with_follow_ups(edit rng)
    }

    add_directives(edit rng, edit steps)
    expect_model_agrees(steps, platform_choices[n % 3], draw_since(edit rng, steps))
  }
}

test "both documents match the model when there are request numbers" (seed: u64) {
  var rng = random.new(seed)
  for n in 0..10 {
    var steps = history_with_repeats(edit rng)
    add_request_numbers(edit rng, edit steps)
    if n % 2 == 0 { add_directives(edit rng, edit steps) }
    expect_model_agrees(steps, platform_choices[n % 3], draw_since(edit rng, steps))
  }
}

test "both documents match the model when fixes follow what's undone or landed again" (seed: u64) {
  var rng = random.new(seed)
  for n in 0..6 {
    var steps = history_with_repeats(edit rng)
    add_late_fixes(edit rng, edit steps)
    if n % 2 == 0 { add_directives(edit rng, edit steps) }
    expect_model_agrees(steps, platform_choices[n % 3], none)
  }
}
