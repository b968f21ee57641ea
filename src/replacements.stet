// A change can be taken out and landed again under a new id, or users can lose one of two features
// that are alike, and they then see no difference. This finds such changes, by their type and
// either their summary or their public words. A change that's landed again gets a new request
// number, so summaries are compared without them.
import ./directives { Directive, Directives, public_words, words_for }
import ./history { Change }
import ./messages { Kind }
import ./request_numbers { without_numbers }

// Whether a change would be announced as users get it, is one that they lose, or is a feature that
// they keep.
pub type Side = arriving | leaving | staying

// The two have the same type, and either the same summary or the same public words.
pub spec fn are_alike(changes: [Change], directives: Directives, at: Int, other: Int) -> Bool {
  if not (0 <= at < changes.size and 0 <= other < changes.size) { return false }
  ours = changes[at].message
  theirs = changes[other].message
  ours.kind == theirs.kind
    and (without_numbers(ours.summary) == without_numbers(theirs.summary)
      or words_for(ours, directives.get(at)) == words_for(theirs, directives.get(other)))
}

// The other change is on this side, and is like this one.
pub spec fn is_match(
  changes: [Change],
  directives: Directives,
  sides: [Side?],
  side: Side,
  at: Int,
  other: Int,
) -> Bool {
  are_alike(changes, directives, at, other)
    and sides.get(other) is some(some(theirs))
    and theirs == side
}

pub spec fn is_first_match(
  found: Size?,
  changes: [Change],
  directives: Directives,
  sides: [Side?],
  side: Side,
  at: Int,
) -> Bool {
  if found is some(first) and not is_match(changes, directives, sides, side, at, first) {
    return false
  }

  every other in 0..(found else changes.size) {
    not is_match(changes, directives, sides, side, at, other)
  }
}

// Returns, for each change that arrives, the position of the first like it that leaves. For one
// that leaves, it's the first that arrives, or else the first that stays.
pub fn find(changes: [Change], directives: Directives, sides: [Side?]) -> List<Size?> {
  proved require sides.size == changes.size
  claim result.size == changes.size
  claim every at in 0..changes.size {
    match sides[at] {
      some(:arriving) => is_first_match(result[at], changes, directives, sides, :leaving, at)
      some(:leaving) if is_first_match(none, changes, directives, sides, :arriving, at) =>
        is_first_match(result[at], changes, directives, sides, :staying, at)
      some(:leaving) => is_first_match(result[at], changes, directives, sides, :arriving, at)
      some(:staying) | none => result[at] is none
    }
  }

  // With no directives, the public words are the summaries as they're compared, so one search
  // covers both.
  by_words = first_of_each(changes, directives, sides)
  by_summary: Map<Likeness, Size> = if directives.is_empty() {
    Map()
  } else {
    first_of_each(changes, Map(), sides)
  }

  List.filled_by(changes.size, at => match sides[at] {
    some(:arriving) => first_on(:leaving, changes, directives, by_summary, by_words, at)
    some(:leaving) => first_on(:arriving, changes, directives, by_summary, by_words, at)
      else first_on(:staying, changes, directives, by_summary, by_words, at)
    some(:staying) | none => none
  })
}

data Likeness { side: Side, kind: Kind, words: Text }

fn likeness(side: Side, change: Change, directive: Directive?) -> Likeness {
  Likeness { side, kind: change.message.kind, words: public_words(change.message, directive) }
}

fn first_on(
  side: Side,
  changes: [Change],
  directives: Directives,
  by_summary: Map<Likeness, Size>,
  by_words: Map<Likeness, Size>,
  at: Size,
) -> Size? {
  same_words = by_words.get(likeness(side, changes[at], directives.get(at)))
  same_summary = by_summary.get(likeness(side, changes[at], none)) else return same_words
  min(same_summary, same_words else same_summary)
}

// Returns the position of the first change with each side, type and public words.
fn first_of_each(changes: [Change], directives: Directives, sides: [Side?]) -> Map<Likeness, Size> {
  proved require sides.size == changes.size
  claim every key, first in result {
    first < changes.size
      and sides[first] == key.side
      and likeness(key.side, changes[first], directives.get(first)) == key
  }

  claim every at in 0..changes.size {
    if sides[at] is some(side) {
      result.get(likeness(side, changes[at], directives.get(at))) is some(first) and first <= at
    }
  }

  var firsts = Map<Likeness, Size>()
  for at, change in changes {
    if sides[at] is some(side) {
      _ = firsts.get_or_insert(likeness(side, change, directives.get(at)), at)
    }
  }

  firsts
}
