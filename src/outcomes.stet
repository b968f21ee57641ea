// Decides what each message means for a platform's users, by comparing what they got in the last
// release with what they're about to get.
import ./directives { Directives }
import ./doubts { is_beyond_doubt, is_doubted_by }
import ./history { Change }
import ./messages { Kind }
import ./omissions { Omission, is_omission, is_omitted }
import ./platforms { Platform }
import ./problems { Problem }
import ./releases { Baseline }
import ./replacements { Side, are_alike }
import ./rules { is_for, is_kept, is_linked, is_on, source_of, stands, users_had, users_have }
import ./snapshot { Cause, Presence, Snapshot, is_cause }
import ./topics { counts_as_had, had_topic, keeps_topic }

pub type Outcome =
  | unclear(Problem)
  | held(by: Size)     // It would be announced, but an unclear message may be meant to change that.
  | omitted(Omission)  // It would be announced or held, but the crew leaves it out.
  | added
  | improved
  | fixed
  | folded                // a fix or a speed-up for something that users never had
  | orphaned              // one for something that they had, but that's been taken back or replaced
  | removed(Cause)        // a feature that users had
  | taken_back(Cause)     // a fix or a speed-up that users had
  | replaces(lost: Size)  // It would be announced, but users lose one that's just like it.
  | replaced(by: Size)    // Users lose it, but get or keep one that's just like it.
  | out(Cause)
  | reversal
  | switch
  | upkeep
  | release
  | earlier
  | other_platform

pub type News = added | improved | fixed | removed

// Only an outcome that has news reaches the public notes.
pub fn Outcome.news(self) -> News? {
  // The claims on `judge` and on the public notes meet here, so a slip would get past both.
  claim (result == :added) == (self is :added) and (result == :removed) == (self is :removed(_))
  claim (result == :fixed) == (self is :fixed) and (result == :improved) == (self is :improved)

  match self {
    :added => :added
    :improved => :improved
    :fixed => :fixed
    :removed(_) => :removed
    :unclear(_) | :taken_back(_) | :out(_) | :reversal | :switch | :upkeep | :release => none
    :held(_) | :folded | :replaces(_) | :replaced(_) | :earlier | :other_platform => none
    :orphaned | :omitted(_) => none
  }
}

// What becomes of a change, and the reason that testers are given.
pub spec fn is_right(
  outcome: Outcome,
  changes: [Change],
  directives: Directives,
  baseline: Baseline,
  at: Int,
) -> Bool {
  if not 0 <= at < changes.size { return false }
  if outcome.news() is not none and not is_beyond_doubt(changes, baseline, at) { return false }
  may_go_out = outcome.news() is not none or outcome is :held(_)
  if may_go_out and is_omitted(changes, directives, at) { return false }
  is_paired = any other in 0..changes.size {
    takes_place_of(changes, directives, baseline, at, other)
      or takes_place_of(changes, directives, baseline, other, at)
      or outlasts(changes, directives, baseline, other, at)
  }

  match outcome {
    :replaces(lost) => takes_place_of(changes, directives, baseline, at, lost)
      and every other in 0..lost { not takes_place_of(changes, directives, baseline, at, other) }
    :replaced(by)
      if outlasts(changes, directives, baseline, by, at) => (every other in 0..changes.size {
        not takes_place_of(changes, directives, baseline, other, at)
      }) and every other in 0..by { not outlasts(changes, directives, baseline, other, at) }
    :replaced(by) => takes_place_of(changes, directives, baseline, by, at)
      and every other in 0..by { not takes_place_of(changes, directives, baseline, other, at) }
    :held(by) =>
      not is_paired and is_doubted_by(changes, baseline, by, at) and is_news(changes, baseline, at)
    :omitted(omission) => not is_paired
      and is_omission(omission, changes, directives, at)
      and is_news(changes, baseline, at)
    else => not is_paired and is_right_alone(outcome, changes, directives, baseline, at)
  }
}

// The change is announced unless it's held, is omitted or has a part in a replacement.
spec fn is_news(changes: [Change], baseline: Baseline, at: Int) -> Bool {
  change = changes.get(at) else return false
  arrives(changes, baseline, at)
    or (is_lost(changes, baseline, at) and change.message.kind is :feat)
}

// What becomes of a change, if it isn't held or omitted and has no part in a replacement.
spec fn is_right_alone(
  outcome: Outcome,
  changes: [Change],
  directives: Directives,
  baseline: Baseline,
  at: Int,
) -> Bool {
  change = changes.get(at) else return false
  kind = change.message.kind
  if change.message.problem is some(problem) {
    if not is_up_for_review(changes, baseline, at) { return outcome is :earlier }
    return outcome is :unclear(given) and given == problem
  }

  platform = baseline.platform
  is_new =
    users_have(changes, platform, at) and not users_had(changes, platform, baseline.released, at)
  lacks_topic = kind is :fix | :perf and is_new and not keeps_topic(changes, baseline, at)
  match outcome {
    :added => kind is :feat and arrives(changes, baseline, at)
    :fixed => kind is :fix and arrives(changes, baseline, at)
    :improved => kind is :perf and arrives(changes, baseline, at)
    :folded => lacks_topic and not had_topic(changes, directives, baseline, at)
    :orphaned => lacks_topic and had_topic(changes, directives, baseline, at)
    :removed(cause) =>
      kind is :feat and is_lost(changes, baseline, at) and is_cause(cause, changes, platform, at)
    :taken_back(cause) => kind is :fix | :perf
      and is_lost(changes, baseline, at)
      and is_cause(cause, changes, platform, at)
    :out(cause) => is_for(changes, platform, at)
      and not users_have(changes, platform, at)
      and is_cause(cause, changes, platform, at)
      and not stays_undone(changes, baseline, at)
      and not (kind is :feat | :fix | :perf and is_lost(changes, baseline, at))
    :reversal => kind is :revert and is_new
    :switch => kind is :enable | :disable and is_new
    :upkeep => kind is :upkeep and is_new
    :release => kind is :release and is_new
    :earlier => at < baseline.released
      and (not is_for(changes, platform, at)
        or is_kept(changes, baseline, at)
        or stays_undone(changes, baseline, at))
    :other_platform => at >= baseline.released and not is_for(changes, platform, at)
    :unclear(_) | :held(_) | :omitted(_) | :replaces(_) | :replaced(_) => false
  }
}

// An unclear message from before the release only comes up again when its feature is switched on.
pub spec fn is_up_for_review(changes: [Change], baseline: Baseline, at: Int) -> Bool {
  change = changes.get(at) else return false
  at >= baseline.released
    or (baseline.released <= changes.size and any feature in change.message.features {
      is_on(changes, baseline.platform, feature, changes.size)
        and not is_on(changes[..baseline.released], baseline.platform, feature, baseline.released)
    })
}

// Users lack the change because it, or what it fixes, is undone.
pub spec fn is_undone(changes: [Change], platform: Platform, at: Int) -> Bool {
  is_for(changes, platform, at)
    and not users_have(changes, platform, at)
    and not stands(changes, platform, source_of(changes, platform, at))
}

pub spec fn stays_undone(changes: [Change], baseline: Baseline, at: Int) -> Bool {
  baseline.released <= changes.size
    and is_undone(changes[..baseline.released], baseline.platform, at)
    and is_undone(changes, baseline.platform, at)
}

// Users get a feature that they didn't have, or a fix or a speed-up for something that they did.
pub spec fn arrives(changes: [Change], baseline: Baseline, at: Int) -> Bool {
  change = changes.get(at) else return false
  kind = change.message.kind
  users_have(changes, baseline.platform, at)
    and not users_had(changes, baseline.platform, baseline.released, at)
    and (kind is :feat or (kind is :fix | :perf and keeps_topic(changes, baseline, at)))
}

pub spec fn is_lost(changes: [Change], baseline: Baseline, at: Int) -> Bool {
  users_had(changes, baseline.platform, baseline.released, at)
    and not users_have(changes, baseline.platform, at)
}

// One change arrives, and users lose another that's like it.
pub spec fn takes_place_of(
  changes: [Change],
  directives: Directives,
  baseline: Baseline,
  new: Int,
  lost: Int,
) -> Bool {
  are_alike(changes, directives, new, lost)
    and arrives(changes, baseline, new)
    and is_lost(changes, baseline, lost)
}

// Users keep one feature, and lose another that's like it.
pub spec fn outlasts(
  changes: [Change],
  directives: Directives,
  baseline: Baseline,
  kept: Int,
  lost: Int,
) -> Bool {
  are_alike(changes, directives, kept, lost)
    and changes[kept].message.kind is :feat
    and is_kept(changes, baseline, kept)
    and is_lost(changes, baseline, lost)
}

// Returns each change's outcome on the baseline's platform.
pub fn judge(changes: [Change], directives: Directives, baseline: Baseline) -> List<Outcome> {
  proved require is_linked(changes)
  claim result.size == changes.size
  claim every at in 0..changes.size { is_right(result[at], changes, directives, baseline, at) }

  before = Snapshot(changes[..baseline.released], baseline.platform)
  now = Snapshot(changes, baseline.platform)
  kept = List.filled_by(changes.size, at => before.is_live(at) and now.is_live(at))
  is_topic_kept = topics.find_known(changes, kept)

  // Replacements are settled first. They aren't news to omit or hold, and users count as having had
  // a change that takes another's place.
  sides = List.filled_by(changes.size, at => {
    side_of(changes[at].message.kind, before.is_live(at), now.is_live(at), is_topic_kept[at])
  })

  prove every at in 0..changes.size { is_topic_kept[at] == keeps_topic(changes, baseline, at) }
  prove every at in 0..changes.size {
    (sides[at] == :arriving) == arrives(changes, baseline, at)
      and (sides[at] == :leaving)
        == (is_lost(changes, baseline, at) and changes[at].message.kind is :feat | :fix | :perf)
  }

  matches = replacements.find(changes, directives, sides)
  had = List.filled_by(changes.size, at => {
    before.is_live(at) or (sides[at] == :arriving and matches[at] is not none)
  })

  prove every at in 0..changes.size { had[at] == counts_as_had(changes, directives, baseline, at) }
  prove had == List.filled_by(changes.size, n => counts_as_had(changes, directives, baseline, n))
  was_topic_had = topics.find_known(changes, had)
  var outcomes = List<Outcome>()
  for at, change in changes {
    invariant outcomes.size == at
    invariant every done in 0..at {
      is_right_alone(outcomes[done], changes, directives, baseline, done)
    }

    outcome: Outcome = if change.message.problem is some(problem) {
      if at >= baseline.released or is_launching(change, before, now) {
        :unclear(problem)
      } else {
        :earlier
      }
    } else {
      topic = topics.fate(is_topic_kept[at], was_topic_had[at])
      compare(change.message.kind, before.presences.get(at), now.presences[at], topic)
    }

    outcomes.push(outcome)
  }

  omitted = omissions.find(changes, directives)
  doubted_by = doubts.find(changes, baseline, now.presences)
  List.filled_by(changes.size, at => {
    outcome = unless_matched(outcomes[at], sides[at], matches[at])
    unless_doubted(unless_omitted(outcome, omitted[at]), doubted_by[at])
  })
}

fn is_launching(change: Change, before: Snapshot, now: Snapshot) -> Bool {
  change.message.features.any(
    name => now.features_on.has(name) and not before.features_on.has(name)
  )
}

table side_of(kind: Kind, was_live: Bool, is_live: Bool, is_topic_kept: Bool) -> Side? {
  :feat                  | false | true  | _    => :arriving
  :fix or :perf          | false | true  | true => :arriving
  :feat or :fix or :perf | true  | false | _    => :leaving
  :feat                  | true  | true  | _    => :staying
  _                      | _     | _     | _    => none
}

fn unless_matched(take outcome: Outcome, side: Side?, first_match: Size?) -> Outcome {
  other = first_match else return outcome
  if side == :arriving { :replaces(other) } else { :replaced(other) }
}

fn unless_omitted(take outcome: Outcome, omission: Omission?) -> Outcome {
  if omission is some(why) and outcome.news() is not none { :omitted(why) } else { outcome }
}

fn unless_doubted(take outcome: Outcome, doubted_by: Size?) -> Outcome {
  if doubted_by is some(by) and outcome.news() is not none { :held(by) } else { outcome }
}

// `before` is none for a change that came after the last release.
fn compare(kind: Kind, before: Presence?, now: Presence, topic: topics.Fate) -> Outcome {
  match (before, now) {
    (none, :absent) => :other_platform
    (some(_), :absent) | (some(:live), :live) => :earlier
    (some(:out(:undone(_) | :moot(_))), :out(:undone(_) | :moot(_))) => :earlier
    (_, :live) => arrival(kind, topic)
    (some(:live), :out(cause)) => departure(kind, cause)
    (_, :out(cause)) => :out(cause)
  }
}

fn arrival(kind: Kind, topic: topics.Fate) -> Outcome {
  match kind {
    :feat => :added
    :fix | :perf if topic is :never_had => :folded
    :fix | :perf if topic is :lost => :orphaned
    :perf => :improved
    :fix => :fixed
    :upkeep => :upkeep
    :revert => :reversal
    :enable | :disable => :switch
    :release => :release
    :unknown => panic("a message of unknown kind has a problem")
  }
}

fn departure(kind: Kind, cause: Cause) -> Outcome {
  if kind is :feat { return :removed(cause) }
  if kind is :fix | :perf { :taken_back(cause) } else { :out(cause) }
}
