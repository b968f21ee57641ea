// Works out which changes a platform's users would have, if the app were built after a list of
// them.
import ./history { Change }
import ./platforms { Platform }
import ./rules { awaited_feature, is_for, is_linked, is_on, source_of, stands, undoes, users_have }

// Why users don't have a change.
pub type Cause =
  | undone(by: Size)
  | moot(by: Size)  // What it fixes was undone.
  | switched_off(feature: Text)

pub type Presence =
  | live
  | out(Cause)
  | absent  // It's for another platform, or can't be classified.

// The cause is the true reason why users don't have the change.
pub spec fn is_cause(cause: Cause, changes: [Change], platform: Platform, at: Int) -> Bool {
  source = source_of(changes, platform, at)
  match cause {
    :undone(by) => source == at and undoes(changes, platform, by, at)
    :moot(by) => source < at and undoes(changes, platform, by, source)
    :switched_off(feature) =>
      stands(changes, platform, source) and awaited_feature(changes, platform, source) == feature
  }
}

pub spec fn is_presence(found: Presence, changes: [Change], platform: Platform, at: Int) -> Bool {
  (found is :absent) != is_for(changes, platform, at)
    and (found is :live) == users_have(changes, platform, at)
    and if found is :out(cause) { is_cause(cause, changes, platform, at) } else { true }
}

pub data Snapshot { presences: List<Presence>, features_on: Set<Text> }

pub fn Snapshot.new(changes: [Change], platform: Platform) -> Snapshot {
  proved require is_linked(changes)
  claim result.presences.size == changes.size
  claim every at in 0..changes.size { is_presence(result.presences[at], changes, platform, at) }
  claim every feature: Text {
    result.features_on.has(feature) == is_on(changes, platform, feature, changes.size)
  }

  undone_by = reversals(changes, platform)
  features_on = switched_on(changes, platform, undone_by)
  var found = List<Presence>()
  for at, change in changes {
    invariant found.size == at
    invariant every done in 0..at { is_presence(found[done], changes, platform, done) }

    own = presence(change, platform, undone_by[at], features_on, found)
    prove change.message.features.first_where(feature => not features_on.has(feature))
      == awaited_feature(changes, platform, at)
    prove is_presence(own, changes, platform, at)
    found.push(own)
  }

  Snapshot { presences: found, features_on }
}

// A change that came after the snapshot isn't live in it.
pub fn Snapshot.is_live(self, at: Size) -> Bool { @presences.get(at) is some(:live) }

fn applies(change: Change, platform: Platform) -> Bool {
  change.is_clear() and change.platforms.has(platform)
}

// `found` is the first reversal of the target that stands, among the changes from `start` on.
spec fn is_first_from(
  start: Int,
  found: Size?,
  changes: [Change],
  platform: Platform,
  target: Int,
) -> Bool {
  if start < 0 { return false }
  if found is some(by)
      and not (start <= by
        and target < by
        and stands(changes, platform, by)
        and changes[by].reverts.has(target)) {
    return false
  }

  every later in start..(found else changes.size) {
    if changes[later].reverts.has(target) { not stands(changes, platform, later) }
  }
}

// Returns, for each change, the first reversal of it that hasn't been undone itself. Reversals only
// name earlier changes, so going backward settles each one before it's applied.
fn reversals(changes: [Change], platform: Platform) -> List<Size?> {
  proved require is_linked(changes)
  claim result.size == changes.size
  claim every at in 0..changes.size {
    stands(changes, platform, at) == (applies(changes[at], platform) and result[at] is none)
  }

  claim every at in 0..changes.size {
    if result[at] is some(by) { undoes(changes, platform, by, at) }
  }

  var undone_by: List<Size?> = List.filled(changes.size, none)
  for at, change in reverse changes {
    invariant every target in 0..changes.size {
      is_first_from(at, undone_by[target], changes, platform, target)
    }

    if not applies(change, platform) or undone_by[at] is not none { continue }

    spec before = undone_by
    for n, target in change.reverts {
      invariant every other in 0..changes.size {
        if change.reverts[..n].has(other) {
          undone_by[other] == at
        } else {
          undone_by[other] == before[other]
        }
      }

      undone_by[target] = at
    }
  }

  undone_by
}

// A feature is off at first. After that, the last of its switches that hasn't been undone decides.
fn switched_on(changes: [Change], platform: Platform, undone_by: [Size?]) -> Set<Text> {
  proved require undone_by.size == changes.size
  proved require every at in 0..changes.size {
    stands(changes, platform, at) == (applies(changes[at], platform) and undone_by[at] is none)
  }

  claim every feature: Text {
    result.has(feature) == is_on(changes, platform, feature, changes.size)
  }

  var features = Set<Text>()
  for at, change in changes {
    if not applies(change, platform) or undone_by[at] is not none { continue }
    for feature in change.message.features {
      if change.message.kind is :enable { features.add(feature) }
      if change.message.kind is :disable { _ = features.swap_remove(feature) }
    }
  }

  features
}

fn presence(
  change: Change,
  platform: Platform,
  undone_by: Size?,
  features_on: Set<Text>,
  earlier: [Presence],
) -> Presence {
  if not applies(change, platform) { return :absent }
  if undone_by is some(by) { return :out(:undone(by)) }
  if not change.message.kind.is_work() { return :live }
  if change.message.features.first_where(feature => not features_on.has(feature)) is some(feature) {
    return :out(:switched_off(feature))
  }

  if change.fixes.is_empty() or change.fixes.any(target => earlier[target] is :live) {
    return :live
  }

  // A fix comes and goes with what it fixes.
  causes = change.fixes.filter_map(target => inherited_cause(earlier[target]))
  :out(causes.first() else panic("a fix is only for platforms that have something it names"))
}

fn inherited_cause(fixed: Presence) -> Cause? {
  match fixed {
    :out(:undone(by)) | :out(:moot(by)) => :moot(by)
    :out(:switched_off(feature)) => :switched_off(feature)
    :live | :absent => none
  }
}
