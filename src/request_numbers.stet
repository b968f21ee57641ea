// Merging a pull request adds its number to the heading, as in "Offline maps (#101)". Testers use
// these numbers, but they mean nothing to users.

const digits = ascii_set_where(c => c is '0'..='9')

// `text[from..to]` is one or more spaces, then "(#" at `open`, one or more digits and ")".
spec fn is_number(text: [u8], from: Int, open: Int, to: Int) -> Bool {
  0 <= from < open
    and open + 3 < to <= text.size
    and (every at in from..open { text[at] == ' ' })
    and text[open] == '('
    and text[open + 1] == '#'
    and (every at in open + 2..to - 1 { '0' <= text[at] <= '9' })
    and text[to - 1] == ')'
}

spec fn ends_in_number(text: [u8]) -> Bool {
  any from in 0..text.size, open in 0..text.size { is_number(text, from, open, text.size) }
}

// There's nothing but request numbers in `text[from..]`.
spec fn has_only_numbers(text: [u8], from: Int) -> Bool {
  decreases text.size - from

  from == text.size or any open in from..text.size, to in from + 1..text.size + 1 {
    is_number(text, from, open, to) and has_only_numbers(text, to)
  }
}

// A change that's been picked onto another branch can end in several.
pub fn without_numbers(summary: Str) -> Str {
  // Nothing else is lost.
  claim summary.starts_with(result) and has_only_numbers(summary, result.size)

  // No number is left, and nor are its spaces.
  claim not ends_in_number(result)
  claim result == summary or not result.ends_with(" ")

  var rest = summary
  while before_last_number(rest) is some(shorter) {
    decreases rest.size

    rest = shorter
  }

  rest
}

fn before_last_number(text: Str) -> Str? {
  claim (result is not none) == ends_in_number(text)
  claim if result is some(rest) {
    text.starts_with(rest)
      and not rest.ends_with(" ")
      and any open in 0..text.size { is_number(text, rest.size, open, text.size) }
  }

  with_digits = try text.strip_suffix(")")
  without_digits = with_digits.trim_end_chars(digits)
  if without_digits.size == with_digits.size { return none }
  (try without_digits.strip_suffix(" (#")).trim_end_chars(" ")
}
