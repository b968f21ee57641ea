// A slow model of the rules, for tests to compare with. It calls nothing of the program's.
import ./platforms { Platform }

pub type Type = feat | fix | perf | chore | revert | enable | disable | release
pub type Flag = dark | maps

// A last line that makes a message unclear.
pub table Fault    | line: Str {
  unknown_platform | "Platform: iphone"
  unknown_label    | "Oops: a label"
  lookalike_label  | "Feature flag: dark"
}

// A message, whose id is its position. It reverts or fixes its targets.
pub data Step {
  kind: Type,
  only: Platform? = none,
  flags: List<Flag> = [],
  targets: List<Int> = [],
  named_after: Int? = none,  // the message whose summary it uses again
  requests: List<Int> = [],  // the request numbers that its summary ends in
  fault: Fault? = none,
  reworded_as: Text? = none,
  has_omit: Bool = false,
}

// A summary, up to its request numbers.
pub fn title_of(steps: [Step], at: Int) -> Text { "Change {steps[at].named_after else at}" }

pub fn summary_of(steps: [Step], at: Int) -> Text {
  title_of(steps, at) + steps[at].requests.map(number => " (#{number})").join("")
}

fn words_of(steps: [Step], at: Int) -> Text { steps[at].reworded_as else title_of(steps, at) }

fn are_alike(steps: [Step], at: Int, other: Int) -> Bool {
  steps[at].kind == steps[other].kind
    and (title_of(steps, at) == title_of(steps, other)
      or words_of(steps, at) == words_of(steps, other))
}

pub fn is_work(step: Step) -> Bool { step.kind is :feat | :fix | :perf | :chore }

pub fn is_unclear(steps: [Step], at: Int) -> Bool {
  steps[at].fault is not none or steps[at].targets.any(target => is_unclear(steps, target))
}

pub fn is_for(steps: [Step], at: Int, platform: Platform) -> Bool {
  step = steps[at]
  not is_unclear(steps, at)
    and (step.only is none or step.only == platform)
    and (step.targets.is_empty() or step.targets.any(target => is_for(steps, target, platform)))
}

fn stands(steps: [Step], at: Int, platform: Platform) -> Bool {
  for later in at + 1..steps.size {
    is_reversal = steps[later].kind is :revert and steps[later].targets.has(at)
    if is_reversal and stands(steps, later, platform) { return false }
  }

  is_for(steps, at, platform)
}

fn is_on(steps: [Step], flag: Flag, platform: Platform) -> Bool {
  for at, step in reverse steps {
    if step.kind is :enable | :disable and step.flags.has(flag) and stands(steps, at, platform) {
      return step.kind is :enable
    }
  }

  false
}

pub fn users_have(steps: [Step], at: Int, platform: Platform) -> Bool {
  step = steps.get(at) else return false
  if not step.flags.all(flag => is_on(steps, flag, platform)) { return false }
  is_work(step)
    and stands(steps, at, platform)
    and (step.targets.is_empty() or step.targets.any(target => users_have(steps, target, platform)))
}

// Where a platform's notes start. Its users have the first `released` steps.
pub data Start { platform: Platform, released: Int }

// Returns none if a version is named and the platform never had it.
pub fn start_of(steps: [Step], platform: Platform, since: Str?) -> Start? {
  for at, step in reverse steps {
    is_wanted = since is none or since == summary_of(steps, at)
    if step.kind is :release and is_for(steps, at, platform) and is_wanted {
      return Start { platform, released: at + 1 }
    }
  }

  if since is none { Start { platform, released: 0 } } else { none }
}

fn users_had(steps: [Step], at: Int, start: Start) -> Bool {
  users_have(steps[..start.released], at, start.platform)
}

fn is_kept(steps: [Step], at: Int, start: Start) -> Bool {
  users_had(steps, at, start) and users_have(steps, at, start.platform)
}

// Where a change would be announced, if no other had its summary.
fn own_heading(steps: [Step], at: Int, start: Start) -> Str? {
  step = steps[at]
  had = users_had(steps, at, start)
  if had == users_have(steps, at, start.platform) { return none }
  if step.kind is :feat {
    return if had { "No longer available" } else { "New" }
  }

  if had or step.kind is :chore { return none }

  if not knows_topic(steps, at, start, :kept) { return none }
  if step.kind is :fix { "Fixed" } else { "Improved" }
}

// Which changes count as ones that users know.
type Known = kept | once_had

fn is_known(steps: [Step], at: Int, start: Start, known: Known) -> Bool {
  match known {
    :kept => is_kept(steps, at, start)
    :once_had => users_had(steps, at, start)
      or List.filled_by(steps.size, n => n).any(lost => takes_place_of(steps, at, lost, start))
  }
}

fn knows_flag(steps: [Step], flag: Flag, start: Start, known: Known) -> Bool {
  flagged = List.filled_by(steps.size, at => at).filter(at => steps[at].flags.has(flag))
  counted = flagged.filter(at => steps[at].kind is not :enable | :disable | :revert)
  if counted.all(at => steps[at].kind is :fix | :perf) { return true }
  feats = flagged.filter(at => steps[at].kind is :feat)
  (if feats.is_empty() { flagged } else { feats }).any(at => is_known(steps, at, start, known))
}

fn knows_topic(steps: [Step], at: Int, start: Start, known: Known) -> Bool {
  step = steps[at]
  if step.targets.is_empty() {
    return step.flags.all(flag => knows_flag(steps, flag, start, known))
  }

  step.targets.any(target => {
    is_follow_up = steps[target].kind is :fix | :perf or not steps[target].targets.is_empty()
    is_known(steps, target, start, known)
      and (not is_follow_up or knows_topic(steps, target, start, known))
  })
}

fn takes_place_of(steps: [Step], new: Int, lost: Int, start: Start) -> Bool {
  are_alike(steps, new, lost)
    and own_heading(steps, new, start) is some("New" | "Fixed" | "Improved")
    and users_had(steps, lost, start)
    and not users_have(steps, lost, start.platform)
}

// What testers are told of a change that takes another's place, or gives up its own.
fn replacement_line(steps: [Step], at: Int, start: Start) -> Text? {
  for other in 0..steps.size {
    if takes_place_of(steps, at, other, start) {
      return "not announced, as it takes the place of m{other}"
    }

    if takes_place_of(steps, other, at, start) {
      return "not announced, as m{other} takes its place"
    }
  }

  if own_heading(steps, at, start) != "No longer available" { return none }
  for other in 0..steps.size {
    if are_alike(steps, other, at) and users_have(steps, other, start.platform) {
      return "not announced, as m{other} takes its place"
    }
  }

  none
}

pub fn is_omitted(steps: [Step], at: Int) -> Bool {
  step = steps[at]
  step.has_omit or (is_work(step) and step.targets.any(target => is_omitted(steps, target)))
}

// What testers are told of an omitted change that would otherwise be announced.
fn omission_line(steps: [Step], at: Int, start: Start) -> Text? {
  if not is_omitted(steps, at) or own_heading(steps, at, start) is none { return none }
  if steps[at].has_omit { return "omitted: Reason {at}" }
  "omitted, as it follows up m{steps[at].targets.filter(target => is_omitted(steps, target))[0]}"
}

pub fn heading_for(steps: [Step], at: Int, start: Start) -> Str? {
  heading = try own_heading(steps, at, start)
  if replacement_line(steps, at, start) is none and not is_omitted(steps, at) {
    heading
  } else {
    none
  }
}

// The unclear messages that are this one, or reach it through a chain of reversals.
fn undoers(steps: [Step], at: Int) -> List<Int> {
  var found: List<Int> = if is_unclear(steps, at) { [at] } else { [] }
  for later, step in steps {
    if step.kind is :revert and step.targets.has(at) { found.extend(undoers(steps, later)) }
  }

  found
}

// The unclear messages that leave it open whether a flag is on.
fn switchers(steps: [Step], flag: Flag, platform: Platform) -> List<Int> {
  var found = List<Int>()
  for at, step in reverse steps {
    if step.kind is not :enable | :disable or not step.flags.has(flag) { continue }
    own = undoers(steps, at)
    if own.is_empty() and stands(steps, at, platform) { break }
    found.extend(own)
  }

  found
}

fn holders_by_name(steps: [Step], at: Int, platform: Platform) -> List<Int> {
  undoers(steps, at)
    + steps[at].flags.flat_map(flag => switchers(steps, flag, platform))
    + steps[at].targets.flat_map(target => holders_by_name(steps, target, platform))
}

// A history's reversals and switches always name something, and only what's there.
fn may_affect_anything(step: Step) -> Bool {
  match step.kind {
    :release => step.fault is not none
    :revert | :disable => step.fault is some(:unknown_label | :lookalike_label)
    else => false
  }
}

// The messages that a change may be held for, if it's news.
pub fn holders(steps: [Step], at: Int, start: Start) -> List<Int> {
  by_name = holders_by_name(steps, at, start.platform)
  if not by_name.is_empty() { return by_name }
  for other in start.released..steps.size {
    if may_affect_anything(steps[other]) { return [other] }
  }

  []
}

// An old unclear message only comes up again when one of its flags is switched on.
pub fn is_up_for_review(steps: [Step], at: Int, start: Start) -> Bool {
  is_unclear(steps, at)
    and (at >= start.released or steps[at].flags.any(flag => {
      is_on(steps, flag, start.platform)
        and not is_on(steps[..start.released], flag, start.platform)
    }))
}

pub fn expected_notes(steps: [Step], starts: [Start]) -> Text {
  headings =
    starts.map(start => List.filled_by(steps.size, at => "{heading_for(steps, at, start) else ""}"))
  var body = ""
  for heading in ["New", "Improved", "Fixed", "No longer available"] {
    var news = List<(Text, Platform)>(), summaries = List<Text>(), lines = ""
    for at in 0..steps.size {
      for n, start in starts {
        if headings[n][at] != heading or not holders(steps, at, start).is_empty() { continue }
        news.push((words_of(steps, at), start.platform))
        summaries.push_unique(words_of(steps, at))
      }
    }

    for summary in summaries {
      match (news.has((summary, :ios)), news.has((summary, :android))) {
        (true, false) if starts.size == 2 => lines.add("- {summary} (iOS)\n")
        (false, true) if starts.size == 2 => lines.add("- {summary} (Android)\n")
        else => lines.add("- {summary}\n")
      }
    }

    if not lines.is_empty() { body.add("\n{heading}\n{lines}") }
  }

  "What's new\n" + if body.is_empty() { "\nNothing to announce.\n" } else { body[..] }
}

// Why users don't have a change that's for their platform.
data Obstacle { is_switch: Bool, reason: Text }

fn obstacle_to(
  steps: [Step],
  at: Int,
  platform: Platform,
  is_inherited: Bool = false,
) -> Obstacle? {
  for later, step in steps {
    if step.kind is :revert and step.targets.has(at) and stands(steps, later, platform) {
      opening = if is_inherited { "what it fixes was " } else { "" }
      return Obstacle { is_switch: false, reason: "{opening}undone by m{later}" }
    }
  }

  if not is_work(steps[at]) or users_have(steps, at, platform) { return none }
  if steps[at].flags.first_where(flag => not is_on(steps, flag, platform)) is some(flag) {
    return Obstacle { is_switch: true, reason: "{flag.name} is switched off" }
  }

  fixed = steps[at].targets.first_where(target => is_for(steps, target, platform))
  obstacle_to(steps, fixed else panic("nothing else keeps it out"), platform, is_inherited: true)
}

table Section    | title: Str {
  announced      | "In the public notes"
  unannounced    | "In this release, but not announced"
  hidden         | "Switched off"
  undone         | "Undone"
  controls       | "Reversals and switches"
  internal_work  | "Internal"
  earlier        | "From earlier releases"
  other_platform | "For another platform"
}

// What testers are told of a message, on one platform.
data Fate { section: Section, line: Text }

fn fate(section: Section, line: Str) -> Fate { Fate { section, line } }

fn fate_of(steps: [Step], at: Int, start: Start) -> Fate {
  earlier = fate(:earlier, "dealt with in an earlier release")
  is_old = at < start.released
  if not is_for(steps, at, start.platform) {
    return if is_old { earlier } else { fate(:other_platform, "not for this platform") }
  }

  if replacement_line(steps, at, start) is some(line) { return fate(:unannounced, line) }
  if omission_line(steps, at, start) is some(line) { return fate(:unannounced, line) }
  before = if is_old { obstacle_to(steps[..start.released], at, start.platform) } else { none }
  had = is_old and before is none
  now = obstacle_to(steps, at, start.platform) else {
    return if had { earlier } else { fate_on_arrival(steps, at, start) }
  }

  if before is some(then) and not then.is_switch and not now.is_switch { return earlier }
  match steps[at].kind {
    :feat if had => fate(:announced, "announced as no longer available: {now.reason}")
    :fix | :perf if had => fate(:unannounced, "users had this, and lose it: {now.reason}")
    else =>
      fate(if now.is_switch { :hidden } else { :undone }, "users don't get this: {now.reason}")
  }
}

fn fate_on_arrival(steps: [Step], at: Int, start: Start) -> Fate {
  step = steps[at]
  flags = step.flags.map(flag => flag.name).join(", ")
  match step.kind {
    :feat => fate(:announced, "announced as new")
    :fix | :perf if not knows_topic(steps, at, start, :once_had) =>
      fate(:unannounced, "not announced, as users never had what it improves")
    :fix | :perf if own_heading(steps, at, start) is none =>
      fate(:unannounced, "not announced, as what it improves has been taken back or replaced")
    :fix => fate(:announced, "announced as a fix")
    :perf => fate(:announced, "announced as an improvement")
    :chore => fate(:internal_work, "nothing for users to see")
    :revert => fate(:controls, "undoes {target_ids(step)}")
    :enable => fate(:controls, "switches on {flags}")
    :disable => fate(:controls, "switches off {flags}")
    :release => fate(:internal_work, "marks a release")
  }
}

fn target_ids(step: Step) -> Text { step.targets.map(target => "m{target}").join(", ") }

// `line_numbers` has the line that each message starts on.
pub fn expected_list(steps: [Step], starts: [Start], line_numbers: [Int]) -> Text {
  var list = "Tester's list: {steps.size} messages\n"
  for start in starts {
    since = if start.released == 0 {
      "the start"
    } else {
      "release {summary_of(steps, start.released - 1)}"
    }

    list.add("{name_of(start.platform)}: changes since {since}\n")
  }

  var items = Map<Section, List<Text>>()
  for at, step in steps {
    fates = starts.map(start => fate_of(steps, at, start))
    section = Section.all.first_where(each => fates.any(own => own.section == each))
      else panic("there's a platform")
    var item = "- m{at}, line {line_numbers[at]}: {step.kind.name}: {summary_of(steps, at)}\n"
    if section is not :earlier { item.add(details(step, starts, fates)) }
    items.get_or_insert(section, []).push(item)
  }

  for section in Section.all {
    own = items.get(section) else continue
    list.add("\n{section.title} ({own.size})\n{own.join("")}")
  }

  list
}

fn name_of(platform: Platform) -> Str {
  if platform is :ios { "iOS" } else { "Android" }
}

fn details(step: Step, starts: [Start], fates: [Fate]) -> Text {
  var lines = ""
  if fates.all(own => own == fates[0]) {
    lines.add("  {fates[0].line}\n")
  } else {
    for n, start in starts { lines.add("  {name_of(start.platform)}: {fates[n].line}\n") }
  }

  if step.reworded_as is some(words) { lines.add("  reworded as: {words}\n") }
  if is_work(step) and not step.targets.is_empty() {
    lines.add("  follows up {target_ids(step)}\n")
  }

  lines + "  > Secret prose.\n"
}
