// Compares the documents with a slow model of the rules, on generated histories. The model calls
// nothing of the program's.
import random
import ./public_notes
import ./tester_list

type Type = feat | fix | perf | chore | revert | enable | disable | release
type Flag = dark | maps

// A message, whose id is its position. It reverts or fixes its targets.
data Step { kind: Type, only: Platform?, flag: Flag?, targets: List<Int> }

fn is_work(step: Step) -> Bool { step.kind is :feat | :fix | :perf | :chore }

fn text_of(steps: [Step]) -> Text {
  var text = ""
  for at, step in steps {
    text.add("=== m{at}\n{step.kind.name}: Change {at}\n\nSecret prose.\n\n")
    if step.only is some(platform) { text.add("Platform: {platform.name}\n") }
    if step.flag is some(flag) { text.add("Feature: {flag.name}\n") }
    label = if step.kind is :revert { "Reverts" } else { "Fixes" }
    for target in step.targets { text.add("{label}: m{target}\n") }
  }

  text
}

fn is_for(steps: [Step], at: Int, platform: Platform) -> Bool {
  step = steps[at]
  (step.only is none or step.only == platform)
    and (step.targets.is_empty() or step.targets.any(target => is_for(steps, target, platform)))
}

fn stands(steps: [Step], at: Int, platform: Platform) -> Bool {
  for later in at + 1..steps.size {
    is_reversal = steps[later].kind is :revert and steps[later].targets.has(at)
    if is_reversal and stands(steps, later, platform) { return false }
  }

  is_for(steps, at, platform)
}

fn is_on(steps: [Step], flag: Flag, platform: Platform) -> Bool {
  for at, step in reverse steps {
    if step.kind is :enable | :disable and step.flag == flag and stands(steps, at, platform) {
      return step.kind is :enable
    }
  }

  false
}

fn users_have(steps: [Step], at: Int, platform: Platform) -> Bool {
  step = steps.get(at) else return false
  if step.flag is some(flag) and not is_on(steps, flag, platform) { return false }
  is_work(step)
    and stands(steps, at, platform)
    and (step.targets.is_empty() or step.targets.any(target => users_have(steps, target, platform)))
}

fn heading_for(steps: [Step], at: Int, platform: Platform) -> Str? {
  last =
    steps.find_last_where(step => step.kind is :release and (step.only else platform) == platform)
  released = steps[..last else 0]
  step = steps[at]
  had = users_have(released, at, platform)
  if had == users_have(steps, at, platform) { return none }
  if step.kind is :feat {
    return if had { "No longer available" } else { "New" }
  }

  if had or step.kind is :chore { return none }

  var knows_subject = step.targets.is_empty() and step.flag is none
  for other, candidate in released {
    is_subject = if step.targets.is_empty() {
      candidate.flag == step.flag
    } else {
      step.targets.has(other)
    }

    if is_subject and users_have(released, other, platform) and users_have(steps, other, platform) {
      knows_subject = true
    }
  }

  if not knows_subject { none } else if step.kind is :fix { "Fixed" } else { "Improved" }
}

fn expected_notes(steps: [Step]) -> Text {
  var body = ""
  for heading in ["New", "Improved", "Fixed", "No longer available"] {
    var lines = ""
    for at in 0..steps.size {
      match (heading_for(steps, at, :ios) == heading, heading_for(steps, at, :android) == heading) {
        (true, true) => lines.add("- Change {at}\n")
        (true, false) => lines.add("- Change {at} (iOS)\n")
        (false, true) => lines.add("- Change {at} (Android)\n")
        (false, false) => {}
      }
    }

    if not lines.is_empty() { body.add("\n{heading}\n{lines}") }
  }

  "What's new\n" + if body.is_empty() { "\nNothing to announce.\n" } else { body[..] }
}

// This gives each type the labels that suit it, but its targets may make no sense.
fn draw_step(edit rng: random.Rng, at: Int) -> Step {
  kind = Type.all[rng.below(Type.all.size)]
  only: Platform? = if rng.below(4) == 0 { Platform.all[rng.below(2)] } else { none }
  has_flag = kind is :enable | :disable or (kind is not :release and rng.below(3) == 0)
  flag: Flag? = if has_flag { Flag.all[rng.below(2)] } else { none }
  count = match kind {
    :revert => 1 + rng.below(2)
    :fix | :perf | :chore => rng.below(3)
    else => 0
  }

  Step { kind, only, flag, targets: List.filled_by(count, _ => rng.below(max(at, 1))) }
}

fn is_last_well_formed(steps: [Step]) -> Bool {
  at = steps.size - 1
  step = steps[at]
  step.targets.all(target => {
    target < at
      and if step.kind is :revert {
        steps[target].kind is not :release
      } else {
        is_work(steps[target])
      }
  }) and Platform.all.any(platform => is_for(steps, at, platform))
}

fn well_formed_history(edit rng: random.Rng) -> List<Step> {
  var steps = List<Step>()
  for _ in 0..rng.below(30) {
    steps.push(draw_step(edit rng, steps.size))
    if not is_last_well_formed(steps) { _ = steps.pop() }
  }

  // A switch needs review unless some change has its feature.
  for flag in Flag.all {
    steps.push(Step { kind: :feat, only: none, flag, targets: [] })
  }

  steps
}

fn expect_each_listed_once(report: Report, count: Int) {
  items =
    tester_list.write(report).lines().filter(line => line.starts_with("- ")).map(line => "{line}")
  expect items.size == count
  for at in 0..count {
    expect items.count(line => line.starts_with("- m{at}, ")) == 1
  }
}

test "the public notes match the model" (seed: u64) {
  var rng = random.new(seed)
  for _ in 0..10 {
    steps = well_formed_history(edit rng)
    report = Report(text_of(steps), Platform.all, none)
    expect public_notes.write(report) == expected_notes(steps)
    expect not report.entries.any(entry => entry.needs_review())
    expect_each_listed_once(report, steps.size)
  }
}

test "each message is listed once, however tangled the links are" (seed: u64, only: Platform?) {
  var rng = random.new(seed)
  size = rng.below(30)
  steps = List.filled_by(size, _ => draw_step(edit rng, size + 1))
  platforms = Platform.all.filter(platform => (only else platform) == platform)
  expect_each_listed_once(Report(text_of(steps), platforms, none), size)
}

test "a mistake in a reversal or a switch never lets a hidden change out" (seed: u64) {
  var rng = random.new(seed)
  steps = well_formed_history(edit rng)
  for at, step in steps {
    if step.kind is not :revert | :enable | :disable { continue }
    heading = ": Change {at}\n\nSecret prose.\n\n"
    text = text_of(steps).replace(heading, "{heading}Oops: a label\n")
    for other, entry in Report(text, Platform.all, none).entries {
      for verdict in entry.verdicts {
        if verdict.outcome is :added | :improved | :fixed {
          expect users_have(steps, other, verdict.platform)
        }
      }
    }
  }
}
