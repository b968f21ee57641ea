// Compares the documents with a slow model of the rules, on generated histories. The model calls
// nothing of the program's.
import random
import ./public_notes
import ./tester_list

type Type = feat | fix | perf | chore | revert | enable | disable | release
type Flag = dark | maps

// A message, whose id is its position. It reverts or fixes its targets.
data Step {
  kind: Type,
  only: Platform?,
  flag: Flag?,
  targets: List<Int>,
  named_after: Int? = none,  // the message whose summary it uses again
}

fn summary_of(steps: [Step], at: Int) -> Text { "Change {steps[at].named_after else at}" }

fn is_work(step: Step) -> Bool { step.kind is :feat | :fix | :perf | :chore }

fn text_of(steps: [Step]) -> Text {
  var text = ""
  for at, step in steps {
    text.add("=== m{at}\n{step.kind.name}: {summary_of(steps, at)}\n\nSecret prose.\n\n")
    if step.only is some(platform) { text.add("Platform: {platform.name}\n") }
    if step.flag is some(flag) { text.add("Feature: {flag.name}\n") }
    label = if step.kind is :revert { "Reverts" } else { "Fixes" }
    for target in step.targets { text.add("{label}: m{target}\n") }
  }

  text
}

fn is_for(steps: [Step], at: Int, platform: Platform) -> Bool {
  step = steps[at]
  (step.only is none or step.only == platform)
    and (step.targets.is_empty() or step.targets.any(target => is_for(steps, target, platform)))
}

fn stands(steps: [Step], at: Int, platform: Platform) -> Bool {
  for later in at + 1..steps.size {
    is_reversal = steps[later].kind is :revert and steps[later].targets.has(at)
    if is_reversal and stands(steps, later, platform) { return false }
  }

  is_for(steps, at, platform)
}

fn is_on(steps: [Step], flag: Flag, platform: Platform) -> Bool {
  for at, step in reverse steps {
    if step.kind is :enable | :disable and step.flag == flag and stands(steps, at, platform) {
      return step.kind is :enable
    }
  }

  false
}

fn users_have(steps: [Step], at: Int, platform: Platform) -> Bool {
  step = steps.get(at) else return false
  if step.flag is some(flag) and not is_on(steps, flag, platform) { return false }
  is_work(step)
    and stands(steps, at, platform)
    and (step.targets.is_empty() or step.targets.any(target => users_have(steps, target, platform)))
}

fn last_release(steps: [Step], platform: Platform) -> Int? {
  steps.find_last_where(step => step.kind is :release and (step.only else platform) == platform)
}

// Where a change would be announced, if no other had its summary.
fn own_heading(steps: [Step], at: Int, platform: Platform) -> Str? {
  released = steps[..last_release(steps, platform) else 0]
  step = steps[at]
  had = users_have(released, at, platform)
  if had == users_have(steps, at, platform) { return none }
  if step.kind is :feat {
    return if had { "No longer available" } else { "New" }
  }

  if had or step.kind is :chore { return none }

  var knows_subject = step.targets.is_empty() and step.flag is none
  for other, candidate in released {
    is_subject = if step.targets.is_empty() {
      candidate.flag == step.flag
    } else {
      step.targets.has(other)
    }

    if is_subject and users_have(released, other, platform) and users_have(steps, other, platform) {
      knows_subject = true
    }
  }

  if not knows_subject { none } else if step.kind is :fix { "Fixed" } else { "Improved" }
}

fn takes_place_of(steps: [Step], new: Int, lost: Int, platform: Platform) -> Bool {
  steps[new].kind == steps[lost].kind
    and summary_of(steps, new) == summary_of(steps, lost)
    and own_heading(steps, new, platform) is some("New" | "Fixed" | "Improved")
    and users_have(steps[..last_release(steps, platform) else 0], lost, platform)
    and not users_have(steps, lost, platform)
}

// What testers are told of a change that takes another's place, or gives up its own.
fn replacement_line(steps: [Step], at: Int, platform: Platform) -> Text? {
  for other in 0..steps.size {
    if takes_place_of(steps, at, other, platform) {
      return "  not announced, as it takes the place of m{other}"
    }

    if takes_place_of(steps, other, at, platform) {
      return "  not announced, as m{other} takes its place"
    }
  }

  none
}

fn heading_for(steps: [Step], at: Int, platform: Platform) -> Str? {
  heading = try own_heading(steps, at, platform)
  if replacement_line(steps, at, platform) is none { heading } else { none }
}

fn expected_notes(steps: [Step]) -> Text {
  var body = ""
  for heading in ["New", "Improved", "Fixed", "No longer available"] {
    var news = List<(Text, Platform)>(), summaries = List<Text>(), lines = ""
    for at in 0..steps.size {
      for platform in Platform.all {
        if heading_for(steps, at, platform) != heading { continue }
        news.push((summary_of(steps, at), platform))
        summaries.push_unique(summary_of(steps, at))
      }
    }

    for summary in summaries {
      match (news.has((summary, :ios)), news.has((summary, :android))) {
        (true, true) => lines.add("- {summary}\n")
        (true, false) => lines.add("- {summary} (iOS)\n")
        (false, _) => lines.add("- {summary} (Android)\n")
      }
    }

    if not lines.is_empty() { body.add("\n{heading}\n{lines}") }
  }

  "What's new\n" + if body.is_empty() { "\nNothing to announce.\n" } else { body[..] }
}

// This gives each type the labels that suit it, but its targets may make no sense.
fn draw_step(edit rng: random.Rng, at: Int) -> Step {
  kind = Type.all[rng.below(Type.all.size)]
  only: Platform? = if rng.below(4) == 0 { Platform.all[rng.below(2)] } else { none }
  has_flag = kind is :enable | :disable or (kind is not :release and rng.below(3) == 0)
  flag: Flag? = if has_flag { Flag.all[rng.below(2)] } else { none }
  count = match kind {
    :revert => 1 + rng.below(2)
    :fix | :perf | :chore => rng.below(3)
    else => 0
  }

  Step { kind, only, flag, targets: List.filled_by(count, _ => rng.below(max(at, 1))) }
}

fn is_last_well_formed(steps: [Step]) -> Bool {
  at = steps.size - 1
  step = steps[at]
  step.targets.all(target => {
    target < at
      and if step.kind is :revert {
        steps[target].kind is not :release
      } else {
        is_work(steps[target])
      }
  }) and Platform.all.any(platform => is_for(steps, at, platform))
}

fn well_formed_history(edit rng: random.Rng) -> List<Step> {
  var steps = List<Step>()
  for _ in 0..rng.below(30) {
    steps.push(draw_step(edit rng, steps.size))
    if not is_last_well_formed(steps) { _ = steps.pop() }
  }

  // A switch needs review unless some change has its feature.
  for flag in Flag.all {
    steps.push(Step { kind: :feat, only: none, flag, targets: [] })
  }

  steps
}

// Follows a history with a release, and then with a week in which a few changes are undone, are
// switched off or have their summaries used again.
fn history_with_repeats(edit rng: random.Rng) -> List<Step> {
  var steps = well_formed_history(edit rng)
  work = List.filled_by(steps.size, at => at).filter(at => is_work(steps[at]))
  chosen = List.filled_by(2, _ => work[rng.below(work.size)])
  release_at = rng.below(5)
  for n in 0..release_at + 1 + rng.below(10) {
    drawn = draw_step(edit rng, steps.size)
    original = chosen[rng.below(2)]
    step = match rng.below(6) {
      _ if n == release_at => Step { kind: :release, only: drawn.only, flag: none, targets: [] }
      0 | 1 => Step { kind: :revert, only: drawn.only, flag: none, targets: [original] }
      2 => Step { ..steps[original], named_after: original }
      3 => Step { ..steps[original], only: drawn.only, flag: none, named_after: original }
      else => Step { ..drawn, named_after: original }
    }

    steps.push(step)
    if not is_last_well_formed(steps) { _ = steps.pop() }
  }

  steps
}

// Returns the line that follows a message's own in the tester's list.
fn line_about(list: Str, at: Int) -> Str {
  (_, rest) = list.cut_text("\n- m{at}, ")
  (rest else panic("each message is listed")).split('\n').get(1) else panic("a line ends")
}

fn expect_each_listed_once(report: Report, count: Int) {
  items =
    tester_list.write(report).lines().filter(line => line.starts_with("- ")).map(line => "{line}")
  expect items.size == count
  for at in 0..count {
    expect items.count(line => line.starts_with("- m{at}, ")) == 1
  }
}

test "the public notes match the model" (seed: u64) {
  var rng = random.new(seed)
  for _ in 0..10 {
    steps = well_formed_history(edit rng)
    report = Report(text_of(steps), Platform.all, none)
    expect public_notes.write(report) == expected_notes(steps)
    expect not report.entries.any(entry => entry.needs_review())
    expect_each_listed_once(report, steps.size)
  }
}

test "both documents match the model when summaries are used again" (seed: u64) {
  var rng = random.new(seed)
  for _ in 0..5 {
    steps = history_with_repeats(edit rng)
    report = Report(text_of(steps), Platform.all, none)
    expect public_notes.write(report) == expected_notes(steps)
    expect not report.entries.any(entry => entry.needs_review())
    expect_each_listed_once(report, steps.size)
    for platform in Platform.all {
      list = tester_list.write(Report(text_of(steps), [platform], none))
      for at in 0..steps.size {
        line = line_about(list, at)
        expect (if line.contains(" place") { line } else { none })
          == replacement_line(steps, at, platform)
      }
    }
  }
}

test "each message is listed once, however tangled the links are" (seed: u64, only: Platform?) {
  var rng = random.new(seed)
  size = rng.below(30)
  steps = List.filled_by(size, _ => draw_step(edit rng, size + 1))
  platforms = Platform.all.filter(platform => (only else platform) == platform)
  expect_each_listed_once(Report(text_of(steps), platforms, none), size)
}

test "a mistake in a reversal or a switch never lets a hidden change out" (seed: u64) {
  var rng = random.new(seed)
  steps = well_formed_history(edit rng)
  for at, step in steps {
    if step.kind is not :revert | :enable | :disable { continue }
    heading = ": Change {at}\n\nSecret prose.\n\n"
    text = text_of(steps).replace(heading, "{heading}Oops: a label\n")
    for other, entry in Report(text, Platform.all, none).entries {
      for verdict in entry.verdicts {
        if verdict.outcome is :added | :improved | :fixed {
          expect users_have(steps, other, verdict.platform)
        }
      }
    }
  }
}

// A message that's slipped into a history, just above the step at `above`. Its labels name what's
// missing from the file, or else a spare change and feature that nothing depends on.
data Stray { above: Int, heading: Text, ids: List<Text>, features: List<Text>, ending: Text }

fn draw_names(edit rng: random.Rng, missing: Str) -> List<Text> {
  names: List<Text> = ["spare", missing]
  List.filled_by(rng.below(3), _ => names[rng.below(2)])
}

fn draw_stray(edit rng: random.Rng, above: Int, missing: Str) -> Stray {
  headings: List<Text> = [
    "revert: Undo",
    `Revert "Change"`,
    "disable: Pause",
    "enable: Launch",
    "release: 9",
    "release:",
    "chore: Tidy",
    "relaese: 9",
    "Undo it",
  ]
  endings: List<Text> = [
    "",
    "Oops: a label",
    "Platform: iphone",
    "Platform: ios\nOops: a label",
    "Platform: android\nProse",
    "Reverts:",
    "Feature spare",
  ]
  heading = headings[rng.below(headings.size)]

  // A release needs a fault, or it would change where the notes start.
  ending = endings[rng.below(endings.size)]
  Stray {
    above,
    heading,
    ids: draw_names(edit rng, missing),
    features: draw_names(edit rng, missing),
    ending: if ending.is_empty() and heading == "release: 9" { "Build: 4411" } else { ending },
  }
}

fn text_with_strays(steps: [Step], strays: [Stray]) -> Text {
  var text =
    "=== spare\nchore: Spare\nFeature: spare\n{text_of(steps)}=== m{steps.size}\nci: Last\n"
  for n, stray in strays {
    var message = "=== s{n}\n{stray.heading}\n"
    for id in stray.ids { message.add("Reverts: {id}\n") }
    for feature in stray.features { message.add("Feature: {feature}\n") }
    marker = "=== m{stray.above}\n"
    text = text.replace(marker, "{message}{stray.ending}\n{marker}")
  }

  text
}

fn may_affect_anything(stray: Stray) -> Bool {
  match stray.heading[..] {
    "revert: Undo" | `Revert "Change"` => stray.ids.is_empty() or stray.ids.any(id => id != "spare")
    "disable: Pause" => stray.features.is_empty() or stray.features.any(name => name != "spare")
    else => stray.heading.starts_with("release:")
  }
}

test "news is held just when a message since the release may affect anything" (seed: u64) {
  var rng = random.new(seed)
  for _ in 0..5 {
    steps = history_with_repeats(edit rng)
    places = List.filled_by(1 + rng.below(3), _ => rng.below(steps.size + 1)).sorted()
    strays = List.filled_by(places.size, n => draw_stray(edit rng, places[n], "missing{n}"))
    text = text_with_strays(steps, strays)
    for platform in Platform.all {
      report = Report(text, [platform], none)
      list = tester_list.write(report)
      release = last_release(steps, platform) else -1
      holder = strays.find_where(stray => stray.above > release and may_affect_anything(stray))
      if holder is not none {
        expect public_notes.write(report) == "What's new\n\nNothing to announce.\n"
      }

      expect list.count("\n- ") == report.entries.size
      expect report.entries.size == steps.size + strays.size + 2
      for at in 0..steps.size {
        line = line_about(list, at)
        if heading_for(steps, at, platform) is none {
          expect not line.starts_with("  announced") and not line.contains("is put right")
        } else if holder is some(n) {
          number = 1 + text.cut_text("=== s{n}\n").0.count("\n")
          expect line.starts_with("  not announced until the message on line {number} is put right")
        } else {
          expect line.starts_with("  announced")
        }
      }
    }
  }
}
