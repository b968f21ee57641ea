// A fix's or a speed-up's topic is what it's about. That's the changes that it names, or else its
// features, or else the released app. It's only announced if users had its topic, and keep it.
import ./directives { Directives }
import ./history { Change }
import ./messages { Kind }
import ./outcomes { takes_place_of }
import ./releases { Baseline }
import ./rules { is_kept, is_linked, users_had }

// What has become of a topic. A lost one has been taken back or replaced since the release.
pub type Fate = kept | lost | never_had

pub fn fate(is_still_had: Bool, was_had: Bool) -> Fate {
  if is_still_had { :kept } else if was_had { :lost } else { :never_had }
}

// Users had, and still have, what the change is about.
pub spec fn keeps_topic(changes: [Change], baseline: Baseline, at: Int) -> Bool {
  knows_topic(changes, List.filled_by(changes.size, n => is_kept(changes, baseline, n)), at)
}

// Users had what the change is about, whether or not they keep it.
pub spec fn had_topic(
  changes: [Change],
  directives: Directives,
  baseline: Baseline,
  at: Int,
) -> Bool {
  had = List.filled_by(changes.size, n => counts_as_had(changes, directives, baseline, n))
  knows_topic(changes, had, at)
}

// A change that takes another's place counts as one that users had.
pub spec fn counts_as_had(
  changes: [Change],
  directives: Directives,
  baseline: Baseline,
  at: Int,
) -> Bool {
  users_had(changes, baseline.platform, baseline.released, at)
    or any lost in 0..changes.size { takes_place_of(changes, directives, baseline, at, lost) }
}

// Users know a change that this one fixes, and whatever that's about in turn. If it names none,
// they know each of its features that's more than a switch.
pub spec fn knows_topic(changes: [Change], is_known: [Bool], at: Int) -> Bool {
  decreases at

  change = changes.get(at) else return false
  if change.message.problem is not none { return false }
  if change.fixes.size == 0 {
    return every feature in change.message.features {
      is_only_a_switch(changes, feature) or knows_feature(changes, is_known, feature)
    }
  }

  any target in change.fixes {
    target < at
      and is_known.get(target) == true
      and ((changes[target].message.kind is :feat | :upkeep and changes[target].fixes.size == 0)
        or knows_topic(changes, is_known, target))
  }
}

// Apart from switches and reversals, only fixes and speed-ups have the feature. So it says when
// users get them, and not what they're about.
spec fn is_only_a_switch(changes: [Change], feature: Text) -> Bool {
  every change in changes {
    if change.message.features.has(feature) {
      change.message.kind is :fix | :perf | :enable | :disable | :revert
        and every kind in change.message.hidden_kinds {
          kind is :fix | :perf | :enable | :disable | :revert
        }
    }
  }
}

// Users know a `feat` with the feature. If the file has none, other work will do.
spec fn knows_feature(changes: [Change], is_known: [Bool], feature: Text) -> Bool {
  any at in 0..changes.size { is_known.get(at) == true and embodies(changes, at, feature) }
}

spec fn embodies(changes: [Change], at: Int, feature: Text) -> Bool {
  message = changes.get(at)?.message else return false
  message.features.has(feature)
    and (message.kind is :feat
      or (message.kind is :fix | :perf | :upkeep and not has_feat(changes, feature)))
}

spec fn has_feat(changes: [Change], feature: Text) -> Bool {
  any change in changes {
    change.message.may_be(:feat) and change.message.features.has(feature)
  }
}

// Returns whether users know each change's topic, given which changes they know.
pub fn find_known(changes: [Change], is_known: [Bool]) -> List<Bool> {
  proved require is_linked(changes) and is_known.size == changes.size
  claim result.size == changes.size
  claim every at in 0..changes.size { result[at] == knows_topic(changes, is_known, at) }

  possible_topics = topic_features(changes)
  features = known_features(changes, is_known)
  var found = List<Bool>()
  for at, change in changes {
    invariant every done in 0..at { found[done] == knows_topic(changes, is_known, done) }

    is_topic_known = change.is_clear()
      and if change.fixes.is_empty() {
        change.message.features.all(
          feature => not possible_topics.has(feature) or features.has(feature)
        )
      } else {
        change.fixes.any(
          target => is_known[target] and (is_original(changes[target]) or found[target])
        )
      }

    found.push(is_topic_known)
  }

  found
}

// Whether a change is something in itself, and doesn't just mend or follow up something else.
fn is_original(change: Change) -> Bool {
  change.message.kind is :feat | :upkeep and change.fixes.is_empty()
}

// Returns the features that a fix can be about. Every message counts, whether or not it stands.
fn topic_features(changes: [Change]) -> Set<Text> {
  claim every feature: Text { result.has(feature) != is_only_a_switch(changes, feature) }

  var found = Set<Text>()
  for change in changes {
    message = change.message
    if can_be_topic(message.kind) or message.hidden_kinds.any(kind => can_be_topic(kind)) {
      found.extend(message.features)
    }
  }

  found
}

fn can_be_topic(kind: Kind) -> Bool { kind is :feat | :upkeep | :release | :unknown }

// Returns the features that users know. A feature is its `feat` changes, since its fixes and upkeep
// can go out without them.
fn known_features(changes: [Change], is_known: [Bool]) -> Set<Text> {
  proved require is_known.size == changes.size
  claim every feature: Text {
    result.has(feature)
      == any at in 0..changes.size { is_known[at] and embodies(changes, at, feature) }
  }

  with_feat = features_with_feat(changes)
  var found = Set<Text>()
  for at, change in changes {
    invariant every feature: Text {
      found.has(feature)
        == any done in 0..at { is_known[done] and embodies(changes, done, feature) }
    }

    message = change.message
    if not is_known[at] or not message.kind.is_work() { continue }
    found.extend(message.features.filter(name => message.kind is :feat or not with_feat.has(name)))
  }

  found
}

fn features_with_feat(changes: [Change]) -> Set<Text> {
  claim every feature: Text { result.has(feature) == has_feat(changes, feature) }

  var found = Set<Text>()
  for change in changes {
    if change.message.may_be(:feat) { found.extend(change.message.features) }
  }

  found
}
