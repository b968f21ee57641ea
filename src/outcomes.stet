// Decides what each message means for a platform's users, by comparing what they got in the last
// release with what they're about to get.
import ./directives { Directives }
import ./doubts { is_beyond_doubt, is_doubted_by }
import ./history { Change }
import ./messages { Kind }
import ./omissions { Omission, is_omission, is_omitted }
import ./problems { Problem }
import ./releases { Baseline }
import ./replacements { Side, are_alike }
import ./rules { is_for, is_linked, is_on, source_of, stands, users_had, users_have }
import ./snapshot { Cause, Presence, Snapshot, is_cause }
import ./platforms { Platform }

pub type Outcome =
  | unclear(Problem)
  | held(by: Size)     // It would be announced, but an unclear message may be meant to change that.
  | omitted(Omission)  // It would be announced or held, but the crew leaves it out.
  | added
  | improved
  | fixed
  | folded                // a fix or a speed-up for something that users never had
  | orphaned              // one for something that they had, but that's been taken back or replaced
  | removed(Cause)        // a feature that users had
  | taken_back(Cause)     // a fix or a speed-up that users had
  | replaces(lost: Size)  // It would be announced, but users lose one that's just like it.
  | replaced(by: Size)    // Users lose it, but get or keep one that's just like it.
  | out(Cause)
  | reversal
  | switch
  | upkeep
  | release
  | earlier
  | other_platform

pub type News = added | improved | fixed | removed

// Only an outcome that has news reaches the public notes.
pub fn Outcome.news(self) -> News? {
  // The claims on `judge` and on the public notes meet here, so a slip would get past both.
  claim (result == :added) == (self is :added) and (result == :removed) == (self is :removed(_))
  claim (result == :fixed) == (self is :fixed) and (result == :improved) == (self is :improved)

  match self {
    :added => :added
    :improved => :improved
    :fixed => :fixed
    :removed(_) => :removed
    :unclear(_) | :taken_back(_) | :out(_) | :reversal | :switch | :upkeep | :release => none
    :held(_) | :folded | :replaces(_) | :replaced(_) | :earlier | :other_platform => none
    :orphaned | :omitted(_) => none
  }
}

// What becomes of a change, and the reason that testers are given.
pub spec fn is_right(
  outcome: Outcome,
  changes: [Change],
  directives: Directives,
  baseline: Baseline,
  at: Int,
) -> Bool {
  if not 0 <= at < changes.size { return false }
  if outcome.news() is not none and not is_beyond_doubt(changes, baseline, at) { return false }
  may_go_out = outcome.news() is not none or outcome is :held(_)
  if may_go_out and is_omitted(changes, directives, at) { return false }
  is_paired = any other in 0..changes.size {
    takes_place_of(changes, directives, baseline, at, other)
      or takes_place_of(changes, directives, baseline, other, at)
      or outlasts(changes, directives, baseline, other, at)
  }

  match outcome {
    :replaces(lost) => takes_place_of(changes, directives, baseline, at, lost)
      and every other in 0..lost { not takes_place_of(changes, directives, baseline, at, other) }
    :replaced(by)
      if outlasts(changes, directives, baseline, by, at) => (every other in 0..changes.size {
        not takes_place_of(changes, directives, baseline, other, at)
      }) and every other in 0..by { not outlasts(changes, directives, baseline, other, at) }
    :replaced(by) => takes_place_of(changes, directives, baseline, by, at)
      and every other in 0..by { not takes_place_of(changes, directives, baseline, other, at) }
    :held(by) =>
      not is_paired and is_doubted_by(changes, baseline, by, at) and is_news(changes, baseline, at)
    :omitted(omission) => not is_paired
      and is_omission(omission, changes, directives, at)
      and is_news(changes, baseline, at)
    :folded | :orphaned => is_right_alone(:folded, changes, baseline, at)
      and (outcome is :orphaned) == once_had_subject(changes, directives, baseline, at)
    else => not is_paired and is_right_alone(outcome, changes, baseline, at)
  }
}

// The change is announced unless it's held, is omitted or has a part in a replacement.
spec fn is_news(changes: [Change], baseline: Baseline, at: Int) -> Bool {
  change = changes.get(at) else return false
  arrives(changes, baseline, at)
    or (is_lost(changes, baseline, at) and change.message.kind is :feat)
}

// What becomes of a change, if it isn't held or omitted and has no part in a replacement. An
// orphaned one counts as folded here, since telling them apart takes the replacements.
spec fn is_right_alone(outcome: Outcome, changes: [Change], baseline: Baseline, at: Int) -> Bool {
  change = changes.get(at) else return false
  kind = change.message.kind
  if change.message.problem is some(problem) {
    if not is_up_for_review(changes, baseline, at) { return outcome is :earlier }
    return outcome is :unclear(given) and given == problem
  }

  platform = baseline.platform
  is_new =
    users_have(changes, platform, at) and not users_had(changes, platform, baseline.released, at)
  match outcome {
    :added => kind is :feat and arrives(changes, baseline, at)
    :fixed => kind is :fix and arrives(changes, baseline, at)
    :improved => kind is :perf and arrives(changes, baseline, at)
    :folded => kind is :fix | :perf and is_new and not had_subject(changes, baseline, at)
    :removed(cause) =>
      kind is :feat and is_lost(changes, baseline, at) and is_cause(cause, changes, platform, at)
    :taken_back(cause) => kind is :fix | :perf
      and is_lost(changes, baseline, at)
      and is_cause(cause, changes, platform, at)
    :out(cause) => is_for(changes, platform, at)
      and not users_have(changes, platform, at)
      and is_cause(cause, changes, platform, at)
      and not stays_undone(changes, baseline, at)
      and not (kind is :feat | :fix | :perf and is_lost(changes, baseline, at))
    :reversal => kind is :revert and is_new
    :switch => kind is :enable | :disable and is_new
    :upkeep => kind is :upkeep and is_new
    :release => kind is :release and is_new
    :earlier => at < baseline.released
      and (not is_for(changes, platform, at)
        or is_kept(changes, baseline, at)
        or stays_undone(changes, baseline, at))
    :other_platform => at >= baseline.released and not is_for(changes, platform, at)
    :unclear(_) | :held(_) | :omitted(_) | :orphaned | :replaces(_) | :replaced(_) => false
  }
}

// An unclear message from before the release only comes up again when its feature is switched on.
pub spec fn is_up_for_review(changes: [Change], baseline: Baseline, at: Int) -> Bool {
  change = changes.get(at) else return false
  at >= baseline.released
    or (baseline.released <= changes.size and any feature in change.message.features {
      is_on(changes, baseline.platform, feature, changes.size)
        and not is_on(changes[..baseline.released], baseline.platform, feature, baseline.released)
    })
}

// Users lack the change because it, or what it fixes, is undone.
pub spec fn is_undone(changes: [Change], platform: Platform, at: Int) -> Bool {
  is_for(changes, platform, at)
    and not users_have(changes, platform, at)
    and not stands(changes, platform, source_of(changes, platform, at))
}

pub spec fn stays_undone(changes: [Change], baseline: Baseline, at: Int) -> Bool {
  baseline.released <= changes.size
    and is_undone(changes[..baseline.released], baseline.platform, at)
    and is_undone(changes, baseline.platform, at)
}

// Users get a feature that they didn't have, or a fix or a speed-up for something that they did.
pub spec fn arrives(changes: [Change], baseline: Baseline, at: Int) -> Bool {
  change = changes.get(at) else return false
  kind = change.message.kind
  users_have(changes, baseline.platform, at)
    and not users_had(changes, baseline.platform, baseline.released, at)
    and (kind is :feat or (kind is :fix | :perf and had_subject(changes, baseline, at)))
}

pub spec fn is_lost(changes: [Change], baseline: Baseline, at: Int) -> Bool {
  users_had(changes, baseline.platform, baseline.released, at)
    and not users_have(changes, baseline.platform, at)
}

// One change arrives, and users lose another that's like it.
pub spec fn takes_place_of(
  changes: [Change],
  directives: Directives,
  baseline: Baseline,
  new: Int,
  lost: Int,
) -> Bool {
  are_alike(changes, directives, new, lost)
    and arrives(changes, baseline, new)
    and is_lost(changes, baseline, lost)
}

// Users keep one feature, and lose another that's like it.
pub spec fn outlasts(
  changes: [Change],
  directives: Directives,
  baseline: Baseline,
  kept: Int,
  lost: Int,
) -> Bool {
  are_alike(changes, directives, kept, lost)
    and changes[kept].message.kind is :feat
    and is_kept(changes, baseline, kept)
    and is_lost(changes, baseline, lost)
}

// Users had, and still have, what the change is about.
pub spec fn had_subject(changes: [Change], baseline: Baseline, at: Int) -> Bool {
  knows_subject(changes, List.filled_by(changes.size, n => is_kept(changes, baseline, n)), at)
}

// Users had what the change is about, whether or not they keep it.
spec fn once_had_subject(
  changes: [Change],
  directives: Directives,
  baseline: Baseline,
  at: Int,
) -> Bool {
  had = List.filled_by(changes.size, n => counts_as_had(changes, directives, baseline, n))
  knows_subject(changes, had, at)
}

spec fn counts_as_had(
  changes: [Change],
  directives: Directives,
  baseline: Baseline,
  at: Int,
) -> Bool {
  users_had(changes, baseline.platform, baseline.released, at)
    or any lost in 0..changes.size { takes_place_of(changes, directives, baseline, at, lost) }
}

// Users know a change that this one fixes, and whatever that's about in turn. If it names none,
// they know each of its features that's more than a switch.
spec fn knows_subject(changes: [Change], is_known: [Bool], at: Int) -> Bool {
  decreases at

  change = changes.get(at) else return false
  if change.message.problem is not none { return false }
  if change.fixes.size == 0 {
    return every feature in change.message.features {
      is_only_a_switch(changes, feature) or knows_feature(changes, is_known, feature)
    }
  }

  any target in change.fixes {
    target < at
      and is_known.get(target) == true
      and ((changes[target].message.kind is :feat | :upkeep and changes[target].fixes.size == 0)
        or knows_subject(changes, is_known, target))
  }
}

// Apart from switches and reversals, only fixes and speed-ups have the feature. So it says when
// users get them, and not what they're about.
spec fn is_only_a_switch(changes: [Change], feature: Text) -> Bool {
  every change in changes {
    if change.message.features.has(feature) {
      change.message.kind is :fix | :perf | :enable | :disable | :revert
        and every kind in change.message.hidden_kinds {
          kind is :fix | :perf | :enable | :disable | :revert
        }
    }
  }
}

// Users know a `feat` with the feature. If the file has none, other work will do.
spec fn knows_feature(changes: [Change], is_known: [Bool], feature: Text) -> Bool {
  any at in 0..changes.size { is_known.get(at) == true and embodies(changes, at, feature) }
}

spec fn embodies(changes: [Change], at: Int, feature: Text) -> Bool {
  message = changes.get(at)?.message else return false
  message.features.has(feature)
    and (message.kind is :feat
      or (message.kind is :fix | :perf | :upkeep and not has_feat(changes, feature)))
}

spec fn has_feat(changes: [Change], feature: Text) -> Bool {
  any change in changes {
    change.message.may_be(:feat) and change.message.features.has(feature)
  }
}

pub spec fn is_kept(changes: [Change], baseline: Baseline, at: Int) -> Bool {
  users_had(changes, baseline.platform, baseline.released, at)
    and users_have(changes, baseline.platform, at)
}

// Returns each change's outcome on the baseline's platform.
pub fn judge(changes: [Change], directives: Directives, baseline: Baseline) -> List<Outcome> {
  proved require is_linked(changes)
  claim result.size == changes.size
  claim every at in 0..changes.size { is_right(result[at], changes, directives, baseline, at) }

  before = Snapshot(changes[..baseline.released], baseline.platform)
  now = Snapshot(changes, baseline.platform)
  is_retained = List.filled_by(
    changes.size,
    at => before.presences.get(at) is some(:live) and now.presences[at] is :live,
  )
  is_familiar = familiarity(changes, is_retained)
  var outcomes = List<Outcome>()
  for at, change in changes {
    invariant outcomes.size == at
    invariant every done in 0..at { is_right_alone(outcomes[done], changes, baseline, done) }

    outcome: Outcome = if change.message.problem is some(problem) {
      if at >= baseline.released or is_launching(change, before, now) {
        :unclear(problem)
      } else {
        :earlier
      }
    } else {
      compare(change.message.kind, before.presences.get(at), now.presences[at], is_familiar[at])
    }

    outcomes.push(outcome)
  }

  // A replacement isn't news, so it has to be settled before any news is omitted or held.
  sides = List.filled_by(changes.size, at => {
    if is_retained[at] and changes[at].message.kind is :feat {
      some(Side.staying)
    } else {
      side_of(outcomes[at])
    }
  })

  matches = replacements.find(changes, directives, sides)
  was_had = List.filled_by(changes.size, at => {
    before.presences.get(at) is some(:live) or (sides[at] == :arriving and matches[at] is not none)
  })

  prove every at in 0..changes.size {
    was_had[at] == counts_as_had(changes, directives, baseline, at)
  }

  prove was_had
    == List.filled_by(changes.size, n => counts_as_had(changes, directives, baseline, n))
  was_familiar = familiarity(changes, was_had)
  omitted = omissions.find(changes, directives)
  doubted_by = doubts.find(changes, baseline, now.presences)
  List.filled_by(changes.size, at => {
    if outcomes[at] is :folded and was_familiar[at] { return :orphaned }
    outcome = unless_matched(outcomes[at], matches[at])
    unless_doubted(unless_omitted(outcome, omitted[at]), doubted_by[at])
  })
}

fn is_launching(change: Change, before: Snapshot, now: Snapshot) -> Bool {
  change.message.features.any(
    name => now.features_on.has(name) and not before.features_on.has(name)
  )
}

fn side_of(outcome: Outcome) -> Side? {
  match outcome {
    :added | :improved | :fixed => :arriving
    :removed(_) | :taken_back(_) => :leaving
    else => none
  }
}

fn unless_matched(take outcome: Outcome, first_match: Size?) -> Outcome {
  other = first_match else return outcome
  if side_of(outcome) == :arriving { :replaces(other) } else { :replaced(other) }
}

fn unless_omitted(take outcome: Outcome, omission: Omission?) -> Outcome {
  if omission is some(why) and outcome.news() is not none { :omitted(why) } else { outcome }
}

fn unless_doubted(take outcome: Outcome, doubted_by: Size?) -> Outcome {
  if doubted_by is some(by) and outcome.news() is not none { :held(by) } else { outcome }
}

// Returns the features that users know. A feature is its `feat` changes, since its fixes and upkeep
// can go out without them.
fn familiar_features(changes: [Change], is_known: [Bool]) -> Set<Text> {
  proved require is_known.size == changes.size
  claim every feature: Text {
    result.has(feature)
      == any at in 0..changes.size { is_known[at] and embodies(changes, at, feature) }
  }

  with_feat = features_with_feat(changes)
  var found = Set<Text>()
  for at, change in changes {
    invariant every feature: Text {
      found.has(feature)
        == any done in 0..at { is_known[done] and embodies(changes, done, feature) }
    }

    message = change.message
    if not is_known[at] or not message.kind.is_work() { continue }
    found.extend(message.features.filter(name => message.kind is :feat or not with_feat.has(name)))
  }

  found
}

fn features_with_feat(changes: [Change]) -> Set<Text> {
  claim every feature: Text { result.has(feature) == has_feat(changes, feature) }

  var found = Set<Text>()
  for change in changes {
    if change.message.may_be(:feat) { found.extend(change.message.features) }
  }

  found
}

// Returns the features that a fix can be about. Every message counts, whether or not it stands.
fn subject_features(changes: [Change]) -> Set<Text> {
  claim every feature: Text { result.has(feature) != is_only_a_switch(changes, feature) }

  var found = Set<Text>()
  for change in changes {
    message = change.message
    if can_be_subject(message.kind) or message.hidden_kinds.any(kind => can_be_subject(kind)) {
      found.extend(message.features)
    }
  }

  found
}

fn can_be_subject(kind: Kind) -> Bool { kind is :feat | :upkeep | :release | :unknown }

// Returns whether users know what each change is about. That's the changes that it names, or else
// those of its features that a fix can be about. With neither, it's the app as users know it.
fn familiarity(changes: [Change], is_known: [Bool]) -> List<Bool> {
  proved require is_linked(changes) and is_known.size == changes.size
  claim result.size == changes.size
  claim every at in 0..changes.size { result[at] == knows_subject(changes, is_known, at) }

  subjects = subject_features(changes)
  features = familiar_features(changes, is_known)
  var found = List<Bool>()
  for at, change in changes {
    invariant every done in 0..at { found[done] == knows_subject(changes, is_known, done) }

    is_familiar = change.is_clear()
      and if change.fixes.is_empty() {
        change.message.features.all(feature => not subjects.has(feature) or features.has(feature))
      } else {
        change.fixes.any(
          target => is_known[target] and (is_original(changes[target]) or found[target])
        )
      }

    found.push(is_familiar)
  }

  found
}

// Whether a change is something in itself, and doesn't just mend or follow up something else.
fn is_original(change: Change) -> Bool {
  change.message.kind is :feat | :upkeep and change.fixes.is_empty()
}

// `before` is none for a change that came after the last release.
fn compare(kind: Kind, before: Presence?, now: Presence, is_familiar: Bool) -> Outcome {
  match (before, now) {
    (none, :absent) => :other_platform
    (some(_), :absent) | (some(:live), :live) => :earlier
    (some(:out(:undone(_) | :moot(_))), :out(:undone(_) | :moot(_))) => :earlier
    (_, :live) => arrival(kind, is_familiar)
    (some(:live), :out(cause)) => departure(kind, cause)
    (_, :out(cause)) => :out(cause)
  }
}

fn arrival(kind: Kind, is_familiar: Bool) -> Outcome {
  match kind {
    :feat => :added
    :perf => if is_familiar { :improved } else { :folded }
    :fix => if is_familiar { :fixed } else { :folded }
    :upkeep => :upkeep
    :revert => :reversal
    :enable | :disable => :switch
    :release => :release
    :unknown => panic("a message of unknown kind has a problem")
  }
}

fn departure(kind: Kind, cause: Cause) -> Outcome {
  if kind is :feat { return :removed(cause) }
  if kind is :fix | :perf { :taken_back(cause) } else { :out(cause) }
}
