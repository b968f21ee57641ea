// Tells a label from prose and from a line that's nearly a label, and reads its values.
import unicode
import ./git_sentence
import ./messages { Message }
import ./platforms { Platform }
import ./subjects { Subject }

const label_letters = ascii_set_where(c => c is 'a'..='z' | 'A'..='Z' | '0'..='9' | '-' | '_')
const closing_marks = ascii_set(".,;:!?)\"")

// The labels that affect the notes.
pub type Label = platform | feature | reverts | fixes

fn label_named(name: Str) -> Label? {
  Label.all.first_where(label => name.equals_no_case_ascii(label.name))
}

// Labels that are only for people, as is any whose name ends in "-by". The rest need review, since
// a misspelled label could otherwise put a change in notes where it doesn't belong.
const remarks: List<Text> = [
  "bug", "cc", "change-id", "closes", "issue", "link", "note", "refs", "test", "ticket",
]

fn is_remark(name: Str) -> Bool {
  remarks.any(remark => name.equals_no_case_ascii(remark))
    or name.last_bytes(3).equals_no_case_ascii("-by")
}

// The name is as it was typed.
pub data KnownLabel { label: Label, name: Str, list: Str, subject: Subject? }

// How a line is written. The first three are all `Name: value`.
pub type Form =
  | known(KnownLabel)
  | remark
  | unknown(name: Str)
  | lookalike  // It has a word too many.
  | colonless(label: Label, subject: Subject?)
  | prose

pub fn Form.is_label(self) -> Bool { self is :known(_) | :remark | :unknown(_) }

pub fn form_at(lines: [Str], at: Size) -> Form {
  line = lines[at]
  if split_label(line) is some((name, value)) { return form_of_label(name, value) }
  if is_lookalike(line) { return :lookalike }
  (label, _) = colonless_at(lines, at) else return :prose
  :colonless(label, subjects.split(line).1)
}

fn form_of_label(name: Str, value: Str) -> Form {
  if label_named(name) is some(label) {
    (list, subject) = subjects.split(value)
    return :known(KnownLabel { label, name, list, subject })
  }

  if is_remark(name) { :remark } else { :unknown(name) }
}

// Returns the label that the line has, with or without its colon.
pub fn label_of(line: Str) -> Label? {
  (name, _) = split_label(line) else return split_colonless(line)?.0
  label_named(name)
}

// Around a label's name, a character that can't be seen counts as a space.
fn is_unseen(c: Char) -> Bool {
  c.is_space() or c is '\u{200b}'..='\u{200f}' | '\u{2060}' | '\u{feff}'
}

fn skip_unseen(text: Str) -> Str { unicode.split_prefix_where(text, c => is_unseen(c)).1 }

// Splits a line into what would be a label's name, and the rest.
fn split_name(line: Str) -> (Str, Str) {
  text = skip_unseen(line)
  name_end = text.bytes.skip(0, label_letters)
  (text[..name_end], text[name_end..])
}

// Splits `Name: value` into its name and its value. A URL isn't a label.
fn split_label(line: Str) -> (Str, Str)? {
  (name, rest) = split_name(line)
  value = try skip_unseen(rest).strip_prefix(":")
  if name.is_empty() or not name[0].is_letter() or value.starts_with("//") { return none }
  (name, unicode.trim(value))
}

// Splits a label that lacks its colon. "Feature dark, maps" would otherwise pass for prose, and its
// change would be announced. Each value has to be one word, and "Fixes #12" is about a ticket.
fn split_colonless(line: Str) -> (Label, Str)? {
  (name, after_name) = split_name(line)
  label = try label_named(name)
  (gap, rest) =
    unicode.split_prefix_where(after_name, c => is_unseen(c) or c is '=' | '-' | ';' | '：')
  (list, _) = subjects.split(rest)
  if gap.is_empty() or list.is_empty() or list.starts_with("#") { return none }

  // The last line of a wrapped sentence has no capital, and ends with punctuation.
  values = list.trim_end_chars(closing_marks)
  if name[0] is 'a'..='z' and values != list { return none }
  if is_word_list(list) { (label, values) } else { none }
}

// Wrapping git's sentence can leave "reverts commit" on a line by itself, and that's no label.
pub fn colonless_at(lines: [Str], at: Size) -> (Label, Str)? {
  found = try split_colonless(lines[at])
  if at > 0 and git_sentence.runs_on(lines[at - 1], lines[at]) { none } else { found }
}

// Whether the line is a label but for a second word before its colon, as in "Feature flag: dark".
fn is_lookalike(line: Str) -> Bool {
  (name, some(rest)) = line.cut(':') else return false
  words = unicode.split_where(name, c => is_unseen(c)).filter(word => not word.is_empty())
  list = unicode.trim(rest)
  if words.size != 2 or list.is_empty() { return false }

  ends_sentence = line == unicode.lower(line) and line.trim_end_chars(closing_marks) != line
  if words[0].starts_with(">") or list.starts_with("#") or ends_sentence { return false }
  words.any(word => label_named(word) is not none) and is_word_list(list)
}

fn is_word_list(list: Str) -> Bool { list.split(',').all(item => unicode.words(item).size <= 1) }

pub fn read_into(edit message: Message, label: Label, list: Str) {
  for item in list.split(',') { read_value(edit message, label, unicode.trim(item)) }
}

fn read_value(edit message: Message, label: Label, value: Str) {
  if value.is_empty() { return message.object(:empty_label(label.name)) }
  match label {
    :platform => {
      platform =
        Platform.from_name(value.lower_ascii()) else return message.object(:unknown_platform(value))
      message.platforms.push_unique(platform)
    }
    :feature => message.features.push(unicode.lower(value))
    :reverts => message.reverts.push(value)
    :fixes => message.fixes.push(value)
  }
}

// Checks that the labels suit the heading's type.
pub fn check(edit message: Message) {
  if message.kind is :revert and message.reverts.is_empty() {
    message.object(:missing_label("Reverts"))
  }

  if message.kind is not :revert and not message.reverts.is_empty() {
    message.object(:unsuitable_label("Reverts"))
  }

  can_fix = message.kind is :fix | :perf | :upkeep | :revert
  if not can_fix and not message.fixes.is_empty() { message.object(:unsuitable_label("Fixes")) }
  if message.kind.is_switch() and message.features.is_empty() {
    message.object(:missing_label("Feature"))
  }

  if message.kind is :release and not message.features.is_empty() {
    message.object(:unsuitable_label("Feature"))
  }
}
