// Draws histories for the model, and writes them out as change files.
import random
import ./draws { pick }
import ./model { Fault, Flag, Step, Type, is_for, is_work, summary_of, title_of }
import ./platforms { Platform }

fn labels(name: Str, values: [Text], is_repeated: Bool) -> Text {
  if values.is_empty() { return "" }
  separator = if is_repeated { "\n{name}: " } else { ", " }
  "{name}: {values.join(separator)}\n"
}

pub fn text_of(steps: [Step]) -> Text {
  var text = ""
  for at, step in steps {
    text.add("=== m{at}\n{step.kind.name}: {summary_of(steps, at)}\n\nSecret prose.\n\n")
    if step.only is some(platform) { text.add("Platform: {platform.name}\n") }
    label = if step.kind is :revert { "Reverts" } else { "Fixes" }
    text.add(labels("Feature", step.flags.map(flag => "{flag.name}"), is_repeated: at % 2 == 0))
    text.add(labels(label, step.targets.map(target => "m{target}"), is_repeated: at % 2 == 0))
    if step.fault is some(fault) { text.add("{fault.line}\n") }
  }

  text
}

// This gives each type the labels that suit it, but its targets may make no sense.
pub fn draw_step(edit rng: random.Rng, at: Int) -> Step {
  kind = pick(edit rng, Type.all)
  only: Platform? = if rng.below(4) == 0 { pick(edit rng, Platform.all) } else { none }
  has_flag = kind is :enable | :disable or (kind is not :release and rng.below(3) == 0)
  flag_count = if not has_flag { 0 } else if rng.below(2) == 0 { 1 } else { 2 }
  flags = List.filled_by(flag_count, _ => pick(edit rng, Flag.all))
  count = match kind {
    :revert => 1 + rng.below(2)
    :fix | :perf | :chore => rng.below(3)
    else => 0
  }

  Step { kind, only, flags, targets: List.filled_by(count, _ => rng.below(max(at, 1))) }
}

fn is_last_well_formed(steps: [Step]) -> Bool {
  at = steps.size - 1
  step = steps[at]
  step.targets.all(target => {
    target < at
      and if step.kind is :revert {
        steps[target].kind is not :release
      } else {
        is_work(steps[target])
      }
  }) and Platform.all.any(platform => is_for(steps, at, platform))
}

pub fn well_formed_history(edit rng: random.Rng) -> List<Step> {
  var steps = List<Step>()
  for _ in 0..rng.below(30) {
    steps.push(draw_step(edit rng, steps.size))
    if not is_last_well_formed(steps) { _ = steps.pop() }
  }

  // A switch needs review unless some change has its feature.
  kinds: List<Type> = [:feat, :feat, :fix, :perf]
  for flag in Flag.all {
    steps.push(Step { kind: pick(edit rng, kinds), flags: [flag] })
  }

  steps
}

// Follows a history with a release, and then with a week in which a few changes are undone, are
// switched off or have their summaries used again.
pub fn history_with_repeats(edit rng: random.Rng) -> List<Step> {
  var steps = well_formed_history(edit rng)
  work = List.filled_by(steps.size, at => at).filter(at => is_work(steps[at]))
  chosen = List.filled_by(2, _ => pick(edit rng, work))
  release_at = rng.below(5)
  for n in 0..release_at + 1 + rng.below(10) {
    drawn = draw_step(edit rng, steps.size)
    original = pick(edit rng, chosen)
    step = match rng.below(6) {
      _ if n == release_at => Step { kind: :release, only: drawn.only }
      0 | 1 => Step { kind: :revert, only: drawn.only, targets: [original] }
      2 => Step { ..steps[original], named_after: original }
      3 => Step { ..steps[original], only: drawn.only, flags: [], named_after: original }
      else => Step { ..drawn, named_after: original }
    }

    steps.push(step)
    if not is_last_well_formed(steps) { _ = steps.pop() }
  }

  steps
}

// Gives a few messages a bad label, which also makes those that name them unclear. Reversals and
// switches get most, since they're the ones that hold news back.
pub fn spoil(edit rng: random.Rng, edit steps: List<Step>) {
  for edit step in steps {
    odds = if step.kind is :revert | :enable | :disable { 5 } else { 25 }
    if rng.below(odds) != 0 { continue }

    // The other faults can hold all news, which would hide what's held by name.
    step.fault = if rng.below(2) == 0 { :unknown_platform } else { pick(edit rng, Fault.all) }
  }
}

// Follows a history with a release and with fixes, which often name several released changes.
pub fn history_with_follow_ups(edit rng: random.Rng) -> List<Step> {
  var steps = well_formed_history(edit rng)
  steps.push(Step { kind: :enable, flags: [:dark, :maps] })
  steps.push(Step { kind: :release })
  for _ in 0..6 {
    work = List.filled_by(steps.size, at => at).filter(at => is_work(steps[at]))
    targets = List.filled_by(1 + rng.below(3), _ => pick(edit rng, work))
    steps.push(Step { kind: :fix, targets })
  }

  steps
}

// Adds fixes for the latest changes and for each other, or else for a feature.
pub fn add_late_fixes(edit rng: random.Rng, edit steps: List<Step>) {
  for _ in 0..6 {
    work = List.filled_by(steps.size, at => at).filter(at => is_work(steps[at]))
    latest = work.last_items(8)
    targets = List.filled_by(rng.below(3), _ => pick(edit rng, latest))
    flags = Flag.all.filter(_ => targets.is_empty() and rng.below(3) > 0)
    steps.push(Step { kind: if rng.below(2) == 0 { :fix } else { :perf }, flags, targets })
  }
}

// There are few numbers to draw from, so that summaries often differ only in them, and sometimes
// don't differ at all.
pub fn add_request_numbers(edit rng: random.Rng, edit steps: List<Step>) {
  for edit step in steps {
    step.requests = List.filled_by(rng.below(3), _ => 9 + rng.below(2))
  }
}

// Rewords or omits some changes. The words are often another's summary or rewording, so that they
// match.
pub fn add_directives(edit rng: random.Rng, edit steps: List<Step>) {
  choices = [
    "Better words",
    title_of(steps, steps.size - 1),
    summary_of(steps, rng.below(steps.size)),
  ]
  for edit step in steps {
    if step.kind is not :feat | :fix | :perf { continue }
    match rng.below(5) {
      0 | 1 => step.reworded_as = pick(edit rng, choices)
      2 => step.has_omit = true
      else => {}
    }
  }
}

pub fn corrections_of(steps: [Step]) -> Text {
  var text = ""
  for at, step in reverse steps {
    if step.reworded_as is some(words) { text.add("=== m{at}\nreword: {words}\n") }
    if step.has_omit { text.add("=== m{at}\nomit: Reason {at}\n") }
  }

  text
}

// Draws a value for `--since`, or none. It's nearly always a version that some platform had.
pub fn draw_since(edit rng: random.Rng, steps: [Step]) -> Text? {
  releases = List.filled_by(steps.size, at => at).filter(at => steps[at].kind is :release)
  if rng.below(3) == 0 { return none }
  if rng.below(10) == 0 { return summary_of(steps, rng.below(steps.size)) }
  summary_of(steps, try rng.choice(releases))
}

// Returns the number of each line that begins a message.
pub fn marker_lines(text: Str) -> List<Int> {
  var numbers = List<Int>()
  for at, line in text.lines() {
    if line.starts_with("=== ") { numbers.push(at + 1) }
  }

  numbers
}
