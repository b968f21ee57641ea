// A change can be taken out and landed again under a new id, and users then see no difference. This
// finds such changes, by their type and their summary.
import ./history { Change }
import ./messages { Kind }

// Whether a change would be announced as users get it, or is one that they lose.
pub type Side = arriving | leaving

// The two changes are on opposite sides, and have the same type and summary.
pub spec fn is_match(changes: [Change], sides: [Side?], at: Int, other: Int) -> Bool {
  0 <= at < changes.size
    and 0 <= other < changes.size
    and changes[at].message.kind == changes[other].message.kind
    and changes[at].message.summary == changes[other].message.summary
    and sides.get(at) is some(some(own))
    and sides.get(other) is some(some(theirs))
    and own != theirs
}

// Returns, for each change, the position of its first match.
pub fn find(changes: [Change], sides: [Side?]) -> List<Size?> {
  proved require sides.size == changes.size
  claim result.size == changes.size
  claim every at in 0..changes.size {
    if result[at] is some(first) { is_match(changes, sides, at, first) }
  }

  claim every at in 0..changes.size, other in 0..changes.size {
    if is_match(changes, sides, at, other) { result[at] is some(first) and first <= other }
  }

  arrivals = first_of_each(changes, sides, :arriving)
  losses = first_of_each(changes, sides, :leaving)
  List.filled_by(changes.size, at => match sides[at] {
    some(:arriving) => losses.get(likeness(changes[at]))
    some(:leaving) => arrivals.get(likeness(changes[at]))
    none => none
  })
}

data Likeness { kind: Kind, summary: Text }

fn likeness(change: Change) -> Likeness {
  Likeness { kind: change.message.kind, summary: change.message.summary }
}

// Returns the position of the first change on this side with each type and summary.
fn first_of_each(changes: [Change], sides: [Side?], side: Side) -> Map<Likeness, Size> {
  proved require sides.size == changes.size
  claim every key, first in result {
    first < changes.size and sides[first] == side and likeness(changes[first]) == key
  }

  claim every at in 0..changes.size {
    if sides[at] == side {
      result.get(likeness(changes[at])) is some(first) and first <= at
    }
  }

  var firsts = Map<Likeness, Size>()
  for at, change in changes {
    if sides[at] == side { _ = firsts.get_or_insert(likeness(change), at) }
  }

  firsts
}
