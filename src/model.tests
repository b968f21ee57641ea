// A slow model of the rules, for tests to compare with. It calls nothing of the program's.
import ./platforms { Platform }

pub type Type = feat | fix | perf | chore | revert | enable | disable | release
pub type Flag = dark | maps

// A message, whose id is its position. It reverts or fixes its targets.
pub data Step {
  kind: Type,
  only: Platform? = none,
  flags: List<Flag> = [],
  targets: List<Int> = [],
  named_after: Int? = none,  // the message whose summary it uses again
}

pub fn summary_of(steps: [Step], at: Int) -> Text { "Change {steps[at].named_after else at}" }

pub fn is_work(step: Step) -> Bool { step.kind is :feat | :fix | :perf | :chore }

pub fn is_for(steps: [Step], at: Int, platform: Platform) -> Bool {
  step = steps[at]
  (step.only is none or step.only == platform)
    and (step.targets.is_empty() or step.targets.any(target => is_for(steps, target, platform)))
}

fn stands(steps: [Step], at: Int, platform: Platform) -> Bool {
  for later in at + 1..steps.size {
    is_reversal = steps[later].kind is :revert and steps[later].targets.has(at)
    if is_reversal and stands(steps, later, platform) { return false }
  }

  is_for(steps, at, platform)
}

fn is_on(steps: [Step], flag: Flag, platform: Platform) -> Bool {
  for at, step in reverse steps {
    if step.kind is :enable | :disable and step.flags.has(flag) and stands(steps, at, platform) {
      return step.kind is :enable
    }
  }

  false
}

pub fn users_have(steps: [Step], at: Int, platform: Platform) -> Bool {
  step = steps.get(at) else return false
  if not step.flags.all(flag => is_on(steps, flag, platform)) { return false }
  is_work(step)
    and stands(steps, at, platform)
    and (step.targets.is_empty() or step.targets.any(target => users_have(steps, target, platform)))
}

// Where a platform's notes start. Its users have the first `released` steps.
pub data Start { platform: Platform, released: Int }

// Returns none if a version is named and the platform never had it.
pub fn start_of(steps: [Step], platform: Platform, since: Str?) -> Start? {
  for at, step in reverse steps {
    is_wanted = since is none or since == summary_of(steps, at)
    if step.kind is :release and is_for(steps, at, platform) and is_wanted {
      return Start { platform, released: at + 1 }
    }
  }

  if since is none { Start { platform, released: 0 } } else { none }
}

fn users_had(steps: [Step], at: Int, start: Start) -> Bool {
  users_have(steps[..start.released], at, start.platform)
}

fn is_kept(steps: [Step], at: Int, start: Start) -> Bool {
  users_had(steps, at, start) and users_have(steps, at, start.platform)
}

// Where a change would be announced, if no other had its summary.
fn own_heading(steps: [Step], at: Int, start: Start) -> Str? {
  step = steps[at]
  had = users_had(steps, at, start)
  if had == users_have(steps, at, start.platform) { return none }
  if step.kind is :feat {
    return if had { "No longer available" } else { "New" }
  }

  if had or step.kind is :chore { return none }

  kept = List.filled_by(steps.size, other => other).filter(other => is_kept(steps, other, start))
  knows_subject = if step.targets.is_empty() {
    step.flags.all(flag => kept.any(other => steps[other].flags.has(flag)))
  } else {
    step.targets.any(target => kept.has(target))
  }

  if not knows_subject { none } else if step.kind is :fix { "Fixed" } else { "Improved" }
}

fn takes_place_of(steps: [Step], new: Int, lost: Int, start: Start) -> Bool {
  steps[new].kind == steps[lost].kind
    and (steps[new].named_after else new) == (steps[lost].named_after else lost)
    and own_heading(steps, new, start) is some("New" | "Fixed" | "Improved")
    and users_had(steps, lost, start)
    and not users_have(steps, lost, start.platform)
}

// What testers are told of a change that takes another's place, or gives up its own.
pub fn replacement_line(steps: [Step], at: Int, start: Start) -> Text? {
  for other in 0..steps.size {
    if takes_place_of(steps, at, other, start) {
      return "  not announced, as it takes the place of m{other}"
    }

    if takes_place_of(steps, other, at, start) {
      return "  not announced, as m{other} takes its place"
    }
  }

  none
}

pub fn heading_for(steps: [Step], at: Int, start: Start) -> Str? {
  heading = try own_heading(steps, at, start)
  if replacement_line(steps, at, start) is none { heading } else { none }
}

pub fn expected_notes(steps: [Step], starts: [Start]) -> Text {
  headings =
    starts.map(start => List.filled_by(steps.size, at => "{heading_for(steps, at, start) else ""}"))
  var body = ""
  for heading in ["New", "Improved", "Fixed", "No longer available"] {
    var news = List<(Text, Platform)>(), summaries = List<Text>(), lines = ""
    for at in 0..steps.size {
      for n, start in starts {
        if headings[n][at] != heading { continue }
        news.push((summary_of(steps, at), start.platform))
        summaries.push_unique(summary_of(steps, at))
      }
    }

    for summary in summaries {
      match (news.has((summary, :ios)), news.has((summary, :android))) {
        (true, false) if starts.size == 2 => lines.add("- {summary} (iOS)\n")
        (false, true) if starts.size == 2 => lines.add("- {summary} (Android)\n")
        else => lines.add("- {summary}\n")
      }
    }

    if not lines.is_empty() { body.add("\n{heading}\n{lines}") }
  }

  "What's new\n" + if body.is_empty() { "\nNothing to announce.\n" } else { body[..] }
}
