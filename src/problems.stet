// The reasons why a message can't be classified.
pub type Problem =
  | no_id
  | no_heading
  | untyped_heading
  | unknown_type(Text)
  | no_summary
  | damaged_summary
  | second_heading(Text)
