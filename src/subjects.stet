// A label's list can be followed by a quoted subject, as in `Fixes: 1a2b3c4 ("Add maps, at last")`.
// The subject is dropped, so its message needs review if a value could be lost with it.
import ./labels { Label }
import ./messages { Kind }

// What follows the bracket that closes a subject's opening one.
type Ending = nothing | text | further_value | unclosed

pub type Subject { ending: Ending, is_dropped: Bool }

// Splits a label's value into its list and its subject. The subject stays in the list unless it's
// the only one, and the value ends as a subject does.
pub fn split(value: Str) -> (Str, Subject?) {
  space = value.find_bytes(" (\"") else return (value, none)
  is_dropped = value.count("(\"") == 1 and value.ends_with("\")")
  list = if is_dropped { value[..space] } else { value }
  (list, Subject { ending: ending_of(value[space + 1..]), is_dropped })
}

// The text begins with a subject's opening bracket.
fn ending_of(text: Str) -> Ending {
  var depth = 0
  for at, byte in text.bytes {
    if byte == '(' { depth += 1 }
    if byte == ')' { depth -= 1 }
    if depth > 0 { continue }
    rest = text[at + 1..]
    return if rest.is_empty() { :nothing } else if rest.has(',') { :further_value } else { :text }
  }

  :unclosed
}

// A subject that stays in its list is judged as part of a value, except in a reversal's `Fixes`
// label, which is never linked. Otherwise an id's subject has to close, and to end the label. Any
// other only mustn't hide a further value.
table needs_review(label: Label, kind: Kind, is_dropped: Bool, ending: Ending) -> Bool {
  _                     | _       | _     | :nothing           => false
  :fixes                | :revert | _     | _                  => true
  _                     | _       | false | _                  => false
  :reverts or :fixes    | _       | true  | _                  => true
  :feature or :platform | _       | true  | :further_value     => true
  :feature or :platform | _       | true  | :text or :unclosed => false
}

// Whether the subject sends a message of this kind to review.
pub fn Subject.is_faulty(self, label: Label, kind: Kind) -> Bool {
  needs_review(label, kind, @is_dropped, @ending)
}

// The same for a label that lacks its colon, whose subject always counts as dropped.
pub fn Subject.is_faulty_if_dropped(self, label: Label, kind: Kind) -> Bool {
  needs_review(label, kind, true, @ending)
}
