// A message that can't be classified has no effect, but it may have been meant to undo a change or
// to switch one off. This finds those changes, so that they aren't announced until someone has
// looked.
import ./history { Change }
import ./messages { Message }
import ./platforms { Platform }
import ./releases { Baseline }
import ./rules { is_linked, stands, users_have }
import ./snapshot { Presence }

pub spec fn is_unclear(changes: [Change], at: Int) -> Bool {
  0 <= at < changes.size and changes[at].message.problem is not none
}

// `by` is unclear. It's the change itself, or its `Reverts` label names the change, or names the
// first in a chain of reversals that ends there.
pub spec fn may_undo(changes: [Change], by: Int, at: Int) -> Bool {
  decreases changes.size - at

  0 <= at < changes.size
    and is_unclear(changes, by)
    and (by == at or changes[by].reverts.has(at) or any later in at + 1..changes.size {
      not is_unclear(changes, later)
        and changes[later].reverts.has(at)
        and may_undo(changes, by, later)
    })
}

pub spec fn is_beyond_undoing(changes: [Change], at: Int) -> Bool {
  every by in 0..changes.size { not may_undo(changes, by, at) }
}

// A message may be a switch if its type can't be read, or if it hides a second message.
pub spec fn may_switch(message: Message, feature: Text) -> Bool {
  message.features.has(feature)
    and (message.kind is :enable | :disable | :unknown
      or (message.problem is not none and message.hidden_kinds.size > 0))
}

// A switch settles its feature if it stands, and no unclear message may undo it.
pub spec fn settles(changes: [Change], platform: Platform, feature: Text, at: Int) -> Bool {
  stands(changes, platform, at)
    and may_switch(changes[at].message, feature)
    and is_beyond_undoing(changes, at)
}

// Among the first `count` changes, `by` is or may undo a switch of the feature, which no later one
// settles.
pub spec fn unsettles(
  changes: [Change],
  platform: Platform,
  by: Int,
  feature: Text,
  count: Int,
) -> Bool {
  0 < count <= changes.size
    and ((may_switch(changes[count - 1].message, feature) and may_undo(changes, by, count - 1))
      or (not settles(changes, platform, feature, count - 1)
        and unsettles(changes, platform, by, feature, count - 1)))
}

// The labels of the unclear message `by` lead to the change, to one of its features, or to
// something that it fixes.
pub spec fn leads_to(changes: [Change], platform: Platform, by: Int, at: Int) -> Bool {
  decreases at

  if not 0 <= at < changes.size { return false }
  may_undo(changes, by, at)
    or (any feature in changes[at].message.features {
      unsettles(changes, platform, by, feature, changes.size)
    })
    or any target in changes[at].fixes { target < at and leads_to(changes, platform, by, target) }
}

pub spec fn is_named_by_none(changes: [Change], platform: Platform, at: Int) -> Bool {
  every by in 0..changes.size { not leads_to(changes, platform, by, at) }
}

// A message that may affect anything comes after the first `released`.
pub spec fn is_all_in_doubt(changes: [Change], released: Int) -> Bool {
  any at in 0..changes.size { at >= released and changes[at].may_affect_anything }
}

pub spec fn is_beyond_doubt(changes: [Change], baseline: Baseline, at: Int) -> Bool {
  is_named_by_none(changes, baseline.platform, at)
    and not is_all_in_doubt(changes, baseline.released)
}

// A change in doubt points to a message whose labels lead to it. If there's none, it points to the
// first since the release that may affect anything.
pub spec fn is_doubted_by(changes: [Change], baseline: Baseline, by: Int, at: Int) -> Bool {
  is_unclear(changes, by)
    and (leads_to(changes, baseline.platform, by, at)
      or (is_named_by_none(changes, baseline.platform, at)
        and by >= baseline.released
        and changes[by].may_affect_anything
        and every other in baseline.released..by { not changes[other].may_affect_anything }))
}

spec fn are_presences(now: [Presence], changes: [Change], platform: Platform) -> Bool {
  now.size == changes.size
    and every at in 0..changes.size { (now[at] is :live) == users_have(changes, platform, at) }
}

// Returns, for each change, the position of an unclear message that puts it in doubt.
pub fn find(changes: [Change], baseline: Baseline, now: [Presence]) -> List<Size?> {
  proved require is_linked(changes) and are_presences(now, changes, baseline.platform)
  claim result.size == changes.size
  claim every at in 0..changes.size {
    match result[at] {
      some(by) => is_doubted_by(changes, baseline, by, at)
      none => is_beyond_doubt(changes, baseline, at)
    }
  }

  // A message that leads to the change by name is the more useful one to point to.
  doubts = by_name(changes, baseline.platform, now)
  released = baseline.released
  offset = changes[released..].find_where(change => change.may_affect_anything) else return doubts
  doubts.map(doubt => some(doubt else (released + offset)))
}

spec fn is_doubt_by_name(doubt: Size?, changes: [Change], platform: Platform, at: Int) -> Bool {
  match doubt {
    some(by) => is_unclear(changes, by) and leads_to(changes, platform, by, at)
    none => is_named_by_none(changes, platform, at)
  }
}

fn by_name(changes: [Change], platform: Platform, now: [Presence]) -> List<Size?> {
  proved require is_linked(changes) and are_presences(now, changes, platform)
  claim result.size == changes.size
  claim every at in 0..changes.size { is_doubt_by_name(result[at], changes, platform, at) }

  var doubts = through_reversals(changes)
  features = doubted_features(changes, platform, now, doubts)
  for at, change in changes {
    invariant doubts.size == changes.size
    invariant every done in 0..at { is_doubt_by_name(doubts[done], changes, platform, done) }
    invariant every left in at..changes.size { is_undoer(doubts[left], changes, left) }

    if doubts[at] is not none or not change.is_clear() { continue }
    by_feature = change.message.features.filter_map(feature => features.get(feature))
    by_fix = change.fixes.filter_map(target => doubts[target])
    doubts[at] = by_feature.first() else by_fix.first()
  }

  doubts
}

spec fn is_undoer(doubt: Size?, changes: [Change], at: Int) -> Bool {
  match doubt {
    some(by) => may_undo(changes, by, at)
    none => is_beyond_undoing(changes, at)
  }
}

// None of the first `count` changes is unclear and either is the target or reverts it.
spec fn is_untouched(changes: [Change], target: Int, count: Int) -> Bool {
  every by in 0..count {
    if is_unclear(changes, by) { by != target and not changes[by].reverts.has(target) }
  }
}

// An unclear message is in doubt itself, and so is all that a doubted message reverts.
fn through_reversals(changes: [Change]) -> List<Size?> {
  proved require is_linked(changes)
  claim result.size == changes.size
  claim every at in 0..changes.size { is_undoer(result[at], changes, at) }

  var doubts: List<Size?> = List.filled(changes.size, none)

  // These go first, as they may name later messages, in a file that's out of order.
  for at, change in changes {
    invariant doubts.size == changes.size
    invariant every target in 0..changes.size {
      match doubts[target] {
        some(by) => may_undo(changes, by, target)
        none => is_untouched(changes, target, at)
      }
    }

    if change.is_clear() { continue }
    doubts[at] = at
    put_in_doubt(edit doubts, change.reverts, at)
  }

  for at, change in reverse changes {
    invariant doubts.size == changes.size
    invariant every target in 0..changes.size {
      match doubts[target] {
        some(by) => may_undo(changes, by, target)
        none => is_untouched(changes, target, changes.size) and every later in at..changes.size {
          if changes[later].reverts.has(target) { is_beyond_undoing(changes, later) }
        }
      }
    }

    if not change.is_clear() { continue }
    prove is_undoer(doubts[at], changes, at)
    doubt = doubts[at] else continue
    put_in_doubt(edit doubts, change.reverts, doubt)
  }

  doubts
}

fn put_in_doubt(edit doubts: [Size?], targets: [Size], by: Size) {
  claim every at in 0..doubts.size {
    if targets.has(at) { doubts[at] == by } else { doubts[at] == (old doubts)[at] }
  }

  for target in targets { doubts[target] = by }
}

spec fn is_unsettler(
  doubt: Size?,
  changes: [Change],
  platform: Platform,
  feature: Text,
  count: Int,
) -> Bool {
  match doubt {
    some(by) => is_unclear(changes, by) and unsettles(changes, platform, by, feature, count)
    none => every by in 0..changes.size { not unsettles(changes, platform, by, feature, count) }
  }
}

// A doubted switch puts its features in doubt, until a later switch settles them.
fn doubted_features(
  changes: [Change],
  platform: Platform,
  now: [Presence],
  doubts: [Size?],
) -> Map<Text, Size> {
  proved require are_presences(now, changes, platform) and doubts.size == changes.size
  proved require every at in 0..changes.size { is_undoer(doubts[at], changes, at) }
  claim every feature: Text {
    is_unsettler(result.get(feature), changes, platform, feature, changes.size)
  }

  var features = Map<Text, Size>()
  for at, change in changes {
    invariant every feature: Text {
      is_unsettler(features.get(feature), changes, platform, feature, at)
    }

    message = change.message
    is_possible_switch = message.kind.is_switch()
      or message.kind is :unknown
      or (not change.is_clear() and not message.hidden_kinds.is_empty())
    if not is_possible_switch { continue }
    for n, feature in message.features {
      invariant every name: Text {
        is_unsettler(
          features.get(name),
          changes,
          platform,
          name,
          if message.features[..n].has(name) { at + 1 } else { at },
        )
      }

      if doubts[at] is some(doubt) {
        features[feature] = doubt
      } else if now[at] is :live {
        _ = features.swap_remove(feature)
      }
    }
  }

  features
}
