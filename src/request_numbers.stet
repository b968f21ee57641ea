// Merging a pull request adds its number to the heading, as in "Offline maps (#101)". Testers use
// these numbers, but they mean nothing to users.

const digits = ascii_set_where(c => c is '0'..='9')

// A change that's been picked onto another branch can end in several.
pub fn without_numbers(summary: Str) -> Str {
  var rest = summary
  while before_last_number(rest) is some(shorter) { rest = shorter }
  rest
}

// Returns none unless the text ends in a request number.
fn before_last_number(text: Str) -> Str? {
  with_digits = try text.strip_suffix(")")
  without_digits = with_digits.trim_end_chars(digits)
  if without_digits.size == with_digits.size { return none }
  (try without_digits.strip_suffix(" (#")).trim_end_chars(" ")
}
