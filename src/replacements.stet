// A change can be taken out and landed again under a new id, or users can lose one of two features
// that are alike, and they then see no difference. This finds such changes, by their type and their
// summary.
import ./history { Change }
import ./messages { Kind }

// Whether a change would be announced as users get it, is one that they lose, or is a feature that
// they keep.
pub type Side = arriving | leaving | staying

// The other change is on this side, and has the same type and summary.
pub spec fn is_match(changes: [Change], sides: [Side?], side: Side, at: Int, other: Int) -> Bool {
  0 <= at < changes.size
    and 0 <= other < changes.size
    and changes[at].message.kind == changes[other].message.kind
    and changes[at].message.summary == changes[other].message.summary
    and sides.get(other) is some(some(theirs))
    and theirs == side
}

pub spec fn is_first_match(
  found: Size?,
  changes: [Change],
  sides: [Side?],
  side: Side,
  at: Int,
) -> Bool {
  if found is some(first) and not is_match(changes, sides, side, at, first) { return false }
  every other in 0..(found else changes.size) { not is_match(changes, sides, side, at, other) }
}

// Returns, for each change that arrives, the position of the first like it that leaves. For one
// that leaves, it's the first that arrives, or else the first that stays.
pub fn find(changes: [Change], sides: [Side?]) -> List<Size?> {
  proved require sides.size == changes.size
  claim result.size == changes.size
  claim every at in 0..changes.size {
    match sides[at] {
      some(:arriving) => is_first_match(result[at], changes, sides, :leaving, at)
      some(:leaving) if is_first_match(none, changes, sides, :arriving, at) =>
        is_first_match(result[at], changes, sides, :staying, at)
      some(:leaving) => is_first_match(result[at], changes, sides, :arriving, at)
      some(:staying) | none => result[at] is none
    }
  }

  arrivals = first_of_each(changes, sides, :arriving)
  losses = first_of_each(changes, sides, :leaving)
  kept = first_of_each(changes, sides, :staying)
  List.filled_by(changes.size, at => match sides[at] {
    some(:arriving) => losses.get(likeness(changes[at]))
    some(:leaving) => arrivals.get(likeness(changes[at])) else kept.get(likeness(changes[at]))
    some(:staying) | none => none
  })
}

data Likeness { kind: Kind, summary: Text }

fn likeness(change: Change) -> Likeness {
  Likeness { kind: change.message.kind, summary: change.message.summary }
}

// Returns the position of the first change on this side with each type and summary.
fn first_of_each(changes: [Change], sides: [Side?], side: Side) -> Map<Likeness, Size> {
  proved require sides.size == changes.size
  claim every key, first in result {
    first < changes.size and sides[first] == side and likeness(changes[first]) == key
  }

  claim every at in 0..changes.size {
    if sides[at] == side {
      result.get(likeness(changes[at])) is some(first) and first <= at
    }
  }

  var firsts = Map<Likeness, Size>()
  for at, change in changes {
    if sides[at] == side { _ = firsts.get_or_insert(likeness(change), at) }
  }

  firsts
}
