// Works out which changes a platform's users would have, if the app were built after a list of
// them.
import ./history { Change }
import ./platforms { Platform }

// Why users don't have a change.
pub type Cause =
  | undone(by: Size)
  | moot(by: Size)  // What it fixes was undone.

pub type Presence =
  | live
  | out(Cause)
  | absent  // It's for another platform, or can't be classified.

pub fn presences(changes: [Change], platform: Platform) -> List<Presence> {
  undone_by = reversals(changes, platform)
  var found = List<Presence>()
  for at, change in changes { found.push(presence(change, platform, undone_by[at], found)) }
  found
}

fn applies(change: Change, platform: Platform) -> Bool {
  change.is_clear() and change.platforms.has(platform)
}

// Returns, for each change, the first reversal of it that hasn't been undone itself. Reversals only
// name earlier changes, so going backward settles each one before it's applied.
fn reversals(changes: [Change], platform: Platform) -> List<Size?> {
  var undone_by: List<Size?> = List.filled(changes.size, none)
  for at, change in reverse changes {
    if not applies(change, platform) or undone_by[at] is not none { continue }
    for target in change.reverts { undone_by[target] = at }
  }

  undone_by
}

fn presence(change: Change, platform: Platform, undone_by: Size?, earlier: [Presence]) -> Presence {
  if not applies(change, platform) { return :absent }
  if undone_by is some(by) { return :out(:undone(by)) }
  if change.fixes.is_empty() or change.fixes.any(target => earlier[target] is :live) {
    return :live
  }

  // A fix comes and goes with what it fixes.
  causes = change.fixes.filter_map(target => inherited_cause(earlier[target]))
  :out(causes.first() else panic("a fix is only for platforms that have something it names"))
}

fn inherited_cause(fixed: Presence) -> Cause? {
  match fixed {
    :out(:undone(by)) | :out(:moot(by)) => :moot(by)
    :live | :absent => none
  }
}
