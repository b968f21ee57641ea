// A message that can't be classified has no effect, but it may have been meant to undo a change or
// to switch one off. This finds those changes, so that they aren't announced until someone has
// looked.
import ./history { Change }
import ./rules { is_linked }
import ./snapshot { Presence }

pub spec fn is_unclear(changes: [Change], at: Int) -> Bool {
  0 <= at < changes.size and changes[at].message.problem is not none
}

pub spec fn are_founded(doubts: [Size?], changes: [Change]) -> Bool {
  every doubt in doubts {
    if doubt is some(by) { is_unclear(changes, by) }
  }
}

// A message that may affect anything comes after the first `released`.
pub spec fn is_all_in_doubt(changes: [Change], released: Int) -> Bool {
  any at in 0..changes.size { at >= released and changes[at].may_affect_anything }
}

// Returns, for each change, the position of an unclear message that puts it in doubt.
pub fn find(changes: [Change], released: Size, now: [Presence]) -> List<Size?> {
  proved require is_linked(changes)
  claim result.size == changes.size and are_founded(result, changes)
  claim if is_all_in_doubt(changes, released) {
    every doubt in result { doubt is not none }
  }

  var doubts = through_reversals(changes)
  features = doubted_features(changes, now, doubts)
  for at, change in changes {
    if doubts[at] is not none or not change.is_clear() { continue }
    by_feature = change.message.features.filter_map(feature => features.get(feature))
    by_fix = change.fixes.filter_map(target => doubts[target])
    doubts[at] = by_feature.first() else by_fix.first()
  }

  // A message that leads to the change by name is the more useful one to point to.
  offset = changes[released..].find_where(change => change.may_affect_anything) else return doubts
  doubts.map(doubt => some(doubt else (released + offset)))
}

// An unclear message is in doubt itself, and so is all that a doubted message reverts.
fn through_reversals(changes: [Change]) -> List<Size?> {
  claim result.size == changes.size and are_founded(result, changes)

  var doubts: List<Size?> = List.filled(changes.size, none)

  // These go first, as they may name later messages, in a file that's out of order.
  for at, change in changes {
    if change.is_clear() { continue }
    doubts[at] = at
    for target in change.reverts { doubts[target] = at }
  }

  for at, change in reverse changes {
    if not change.is_clear() { continue }
    doubt = doubts[at] else continue
    for target in change.reverts { doubts[target] = doubt }
  }

  doubts
}

// A doubted switch puts its features in doubt, until a later switch settles them.
fn doubted_features(changes: [Change], now: [Presence], doubts: [Size?]) -> Map<Text, Size> {
  proved require are_founded(doubts, changes)
  claim every _, by in result { is_unclear(changes, by) }

  var features = Map<Text, Size>()
  for at, change in changes {
    message = change.message
    may_switch = message.kind.is_switch()
      or message.kind is :unknown
      or message.problem is some(:second_heading(_))
    if not may_switch { continue }
    for feature in message.features {
      if doubts[at] is some(doubt) {
        features[feature] = doubt
      } else if now[at] is :live {
        _ = features.swap_remove(feature)
      }
    }
  }

  features
}
