// A slow model of the rules, for tests to compare with. It calls nothing of the program's.
import ./platforms { Platform }

pub type Type = feat | fix | perf | chore | revert | enable | disable | release
pub type Flag = dark | maps

// A message, whose id is its position. It reverts or fixes its targets.
pub data Step {
  kind: Type,
  only: Platform? = none,
  flags: List<Flag> = [],
  targets: List<Int> = [],
  named_after: Int? = none,  // the message whose summary it uses again
}

pub fn summary_of(steps: [Step], at: Int) -> Text { "Change {steps[at].named_after else at}" }

pub fn is_work(step: Step) -> Bool { step.kind is :feat | :fix | :perf | :chore }

pub fn is_for(steps: [Step], at: Int, platform: Platform) -> Bool {
  step = steps[at]
  (step.only is none or step.only == platform)
    and (step.targets.is_empty() or step.targets.any(target => is_for(steps, target, platform)))
}

fn stands(steps: [Step], at: Int, platform: Platform) -> Bool {
  for later in at + 1..steps.size {
    is_reversal = steps[later].kind is :revert and steps[later].targets.has(at)
    if is_reversal and stands(steps, later, platform) { return false }
  }

  is_for(steps, at, platform)
}

fn is_on(steps: [Step], flag: Flag, platform: Platform) -> Bool {
  for at, step in reverse steps {
    if step.kind is :enable | :disable and step.flags.has(flag) and stands(steps, at, platform) {
      return step.kind is :enable
    }
  }

  false
}

pub fn users_have(steps: [Step], at: Int, platform: Platform) -> Bool {
  step = steps.get(at) else return false
  if not step.flags.all(flag => is_on(steps, flag, platform)) { return false }
  is_work(step)
    and stands(steps, at, platform)
    and (step.targets.is_empty() or step.targets.any(target => users_have(steps, target, platform)))
}

pub fn last_release(steps: [Step], platform: Platform) -> Int? {
  steps.find_last_where(step => step.kind is :release and (step.only else platform) == platform)
}

// Where a change would be announced, if no other had its summary.
fn own_heading(steps: [Step], at: Int, platform: Platform) -> Str? {
  released = steps[..last_release(steps, platform) else 0]
  step = steps[at]
  had = users_have(released, at, platform)
  if had == users_have(steps, at, platform) { return none }
  if step.kind is :feat {
    return if had { "No longer available" } else { "New" }
  }

  if had or step.kind is :chore { return none }

  kept = List
    .filled_by(released.size, other => other)
    .filter(other => users_have(released, other, platform) and users_have(steps, other, platform))
  knows_subject = if step.targets.is_empty() {
    step.flags.all(flag => kept.any(other => steps[other].flags.has(flag)))
  } else {
    step.targets.any(target => kept.has(target))
  }

  if not knows_subject { none } else if step.kind is :fix { "Fixed" } else { "Improved" }
}

fn takes_place_of(steps: [Step], new: Int, lost: Int, platform: Platform) -> Bool {
  steps[new].kind == steps[lost].kind
    and summary_of(steps, new) == summary_of(steps, lost)
    and own_heading(steps, new, platform) is some("New" | "Fixed" | "Improved")
    and users_have(steps[..last_release(steps, platform) else 0], lost, platform)
    and not users_have(steps, lost, platform)
}

// What testers are told of a change that takes another's place, or gives up its own.
pub fn replacement_line(steps: [Step], at: Int, platform: Platform) -> Text? {
  for other in 0..steps.size {
    if takes_place_of(steps, at, other, platform) {
      return "  not announced, as it takes the place of m{other}"
    }

    if takes_place_of(steps, other, at, platform) {
      return "  not announced, as m{other} takes its place"
    }
  }

  none
}

pub fn heading_for(steps: [Step], at: Int, platform: Platform) -> Str? {
  heading = try own_heading(steps, at, platform)
  if replacement_line(steps, at, platform) is none { heading } else { none }
}

pub fn expected_notes(steps: [Step]) -> Text {
  var body = ""
  for heading in ["New", "Improved", "Fixed", "No longer available"] {
    var news = List<(Text, Platform)>(), summaries = List<Text>(), lines = ""
    for at in 0..steps.size {
      for platform in Platform.all {
        if heading_for(steps, at, platform) != heading { continue }
        news.push((summary_of(steps, at), platform))
        summaries.push_unique(summary_of(steps, at))
      }
    }

    for summary in summaries {
      match (news.has((summary, :ios)), news.has((summary, :android))) {
        (true, true) => lines.add("- {summary}\n")
        (true, false) => lines.add("- {summary} (iOS)\n")
        (false, _) => lines.add("- {summary} (Android)\n")
      }
    }

    if not lines.is_empty() { body.add("\n{heading}\n{lines}") }
  }

  "What's new\n" + if body.is_empty() { "\nNothing to announce.\n" } else { body[..] }
}
