// The reasons why a message can't be classified.
pub type Problem =
  | no_id
  | no_heading
  | untyped_heading
  | unknown_type(Text)
  | no_summary
  | damaged_summary
  | second_heading(Text)
  | misplaced_label(Text)
  | missing_colon(Text)
  | lookalike_label(Text)
  | unknown_label(Text)
  | empty_label(Text)
  | faulty_subject(Text)
  | unknown_platform(Text)
  | missing_label(Text)
  | unsuitable_label(Text)
  | repeated_id(first_line: Int)
  | unknown_reference(Text)
  | ambiguous_reference(Text)
  | later_reference(Text)
  | unclear_reference(Text)
  | not_a_change(Text)
  | no_shared_platform
  | unknown_feature(Text)

pub fn Problem.explanation(self) -> Text {
  match self {
    :no_id => "it doesn't begin with a line such as \"=== a1\", which gives it a one-word id"
    :no_heading => "it has no heading"
    :untyped_heading => "its heading isn't of the form \"type: summary\""
    :unknown_type(word) => "\"{word}\" isn't a known type"
    :no_summary => "its heading has no summary"
    :damaged_summary => "its summary has control characters, or bytes that aren't UTF-8"
    :second_heading(line) => "\"{line}\" looks like another message, with no \"===\" line"
    :misplaced_label(name) => "prose follows its \"{name}\" label, and labels have to come last"
    :missing_colon(line) => "\"{line}\" looks like a label, but has no colon"
    :lookalike_label(line) => "\"{line}\" looks like a label, but isn't one"
    :unknown_label(name) => "\"{name}\" isn't a known label"
    :empty_label(name) => "its \"{name}\" label lacks a value"
    :faulty_subject(name) =>
      "the subject in its \"{name}\" label never closes, or has more after it"
    :unknown_platform(name) => "\"{name}\" isn't a known platform"
    :missing_label(name) => "its type needs a \"{name}\" label"
    :unsuitable_label(name) => "its type can't have a \"{name}\" label"
    :repeated_id(first_line) => "its id was already used on line {first_line}"
    :unknown_reference(id) => "it names \"{id}\", which isn't an id in this file"
    :ambiguous_reference(id) => "it names {id}, which could be more than one message"
    :later_reference(id) => "it names {id}, which doesn't come before it (the oldest goes first)"
    :unclear_reference(id) => "it names {id}, which can't be classified either"
    :not_a_change(id) => "it names {id}, where it should name the change itself"
    :no_shared_platform => "it has no platform in common with what it names"
    :unknown_feature(name) => "it switches \"{name}\", but no change has that feature"
  }
}
