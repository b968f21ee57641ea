// Finds the changes that the crew keeps out of the public notes. A follow-up would give such a
// change away, so it's kept out too.
import ./directives { Directives }
import ./history { Change }

pub type Omission = asked(reason: Text) | follows_up(omitted: Size)

// The change has an `omit`, or its `Fixes` label names one that's omitted.
pub spec fn is_omitted(changes: [Change], directives: Directives, at: Int) -> Bool {
  decreases at

  if not 0 <= at < changes.size { return false }
  directives.get(at) is some(:omit(_))
    or any target in changes[at].fixes { target < at and is_omitted(changes, directives, target) }
}

// Testers are given the change's own reason, or else the first omitted change in its label.
pub spec fn is_omission(
  omission: Omission,
  changes: [Change],
  directives: Directives,
  at: Int,
) -> Bool {
  change = changes.get(at) else return false
  match omission {
    :asked(reason) => directives.get(at) is some(:omit(given)) and given == reason
    :follows_up(first) => directives.get(at) is not some(:omit(_))
      and change.fixes.first_where(
        target => target < at and is_omitted(changes, directives, target)
      ) == first
  }
}

pub spec fn is_found(found: Omission?, changes: [Change], directives: Directives, at: Int) -> Bool {
  (found is not none) == is_omitted(changes, directives, at)
    and if found is some(omission) { is_omission(omission, changes, directives, at) } else { true }
}

// Returns, for each change, why it's omitted.
pub fn find(changes: [Change], directives: Directives) -> List<Omission?> {
  claim result.size == changes.size
  claim every at in 0..changes.size { is_found(result[at], changes, directives, at) }

  var found = List<Omission?>()
  for at, change in changes {
    invariant found.size == at
    invariant every done in 0..at { is_found(found[done], changes, directives, done) }

    // Only an unclear change can name a later one, and it's never announced.
    omitted = change.fixes.first_where(target => target < at and found[target] is not none)
    found.push(match directives.get(at) {
      some(:omit(reason)) => some(:asked(reason))
      some(:reword(_)) | none => omitted.map(target => Omission.follows_up(target))
    })
  }

  found
}
