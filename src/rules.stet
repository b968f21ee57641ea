// The terms that the claims are stated in. They say what the rules mean, slowly and plainly, and
// are never run. `changes` is the history so far, and `at` is a position in it.
import ./history { Change }
import ./platforms { Platform }
import ./releases { Baseline }

// A change that can be classified only names earlier ones, and says what it affects.
pub spec fn is_linked(changes: [Change]) -> Bool {
  every at in 0..changes.size {
    if changes[at].message.problem is none {
      not changes[at].may_affect_anything
        and (every target in changes[at].reverts { target < at })
        and every target in changes[at].fixes { target < at }
    }
  }
}

// A change stands if it can be classified, is for the platform, and no reversal of it stands.
pub spec fn stands(changes: [Change], platform: Platform, at: Int) -> Bool {
  decreases changes.size - at

  0 <= at < changes.size
    and changes[at].message.problem is none
    and changes[at].platforms.has(platform)
    and every later in at + 1..changes.size {
      if changes[later].reverts.has(at) { not stands(changes, platform, later) }
    }
}

// Among the first `count` changes, the last switch of the feature that stands is an `enable`.
pub spec fn is_on(changes: [Change], platform: Platform, feature: Text, count: Int) -> Bool {
  if not 0 < count <= changes.size { return false }
  last = changes[count - 1].message
  if last.kind is :enable | :disable
      and last.features.has(feature)
      and stands(changes, platform, count - 1) {
    return last.kind is :enable
  }

  is_on(changes, platform, feature, count - 1)
}

// Users have a change if it stands, its features are on, and they have something that it fixes.
pub spec fn users_have(changes: [Change], platform: Platform, at: Int) -> Bool {
  decreases at

  if not 0 <= at < changes.size or not stands(changes, platform, at) { return false }
  change = changes[at]
  if change.message.kind is not :feat | :fix | :perf | :upkeep { return true }
  (every feature in change.message.features { is_on(changes, platform, feature, changes.size) })
    and (change.fixes.size == 0
      or any target in change.fixes { target < at and users_have(changes, platform, target) })
}

// Users had the change in the release that holds the first `released` changes.
pub spec fn users_had(changes: [Change], platform: Platform, released: Int, at: Int) -> Bool {
  0 <= released <= changes.size and users_have(changes[..released], platform, at)
}

pub spec fn is_kept(changes: [Change], baseline: Baseline, at: Int) -> Bool {
  users_had(changes, baseline.platform, baseline.released, at)
    and users_have(changes, baseline.platform, at)
}

// The change can be classified and is for the platform, whether or not it stands.
pub spec fn is_for(changes: [Change], platform: Platform, at: Int) -> Bool {
  changes.get(at) is some(change)
    and change.message.problem is none
    and change.platforms.has(platform)
}

// `by` is the first reversal of the change that stands.
pub spec fn undoes(changes: [Change], platform: Platform, by: Int, at: Int) -> Bool {
  0 <= at < by
    and stands(changes, platform, by)
    and changes[by].reverts.has(at)
    and every other in at + 1..by {
      if changes[other].reverts.has(at) { not stands(changes, platform, other) }
    }
}

// The first of a change's features that's off.
pub spec fn awaited_feature(changes: [Change], platform: Platform, at: Int) -> Text? {
  change = try changes.get(at)
  change.message.features.first_where(
    feature => not is_on(changes, platform, feature, changes.size)
  )
}

// Where to look for the reason that users don't have a change. If nothing keeps it out directly,
// that's wherever it is for the first change on this platform that it fixes.
pub spec fn source_of(changes: [Change], platform: Platform, at: Int) -> Int {
  decreases at
  claim result <= at

  if not stands(changes, platform, at) or awaited_feature(changes, platform, at) is not none {
    return at
  }

  fixed = changes[at].fixes.first_where(target => is_for(changes, platform, target)) else return at
  if fixed < at { source_of(changes, platform, fixed) } else { at }
}
