// Reads a message's heading, and recognizes a second one in its body.
import unicode
import ./messages { Kind, Message, is_damaged }

const type_letters = ascii_set_where(c => c is 'a'..='z' | 'A'..='Z')

// export.sh also knows the word for a release.
table kind_of_type(word: Str) -> Kind {
  "feat"    => :feat
  "fix"     => :fix
  "perf"    => :perf
  "enable"  => :enable
  "disable" => :disable
  "release" => :release
  "revert"  => :revert
  "build" or "chore" or "ci" or "docs" or "refactor" or "style" or "test" => :upkeep
  else      => :unknown
}

// Splits `type(scope)!: summary` into its type and its summary. The scope and the `!` are optional.
// export.sh repeats this rule to find releases, and ignores a type's case too, so change both.
pub fn split(line: Str) -> (Str, Str)? {
  type_end = line.bytes.skip(0, type_letters)
  var rest = line[type_end..]
  if rest.starts_with("(") { rest = try rest.cut(')').1 }
  summary = try rest.trim_prefix("!").strip_prefix(":")
  if type_end == 0 { none } else { (line[..type_end], unicode.trim(summary)) }
}

fn is_git_reversal(heading: Str) -> Bool {
  heading.starts_with("Revert \"") or heading.starts_with("Reapply \"")
}

pub fn read_into(edit message: Message, line: Str) {
  claim if message.problem is none {
    old message.problem is none
      and message.kind is not :unknown
      and (message.kind is :revert or message.summary.size > 0)
  }

  message.heading = line
  if is_git_reversal(line) {
    message.kind = :revert
    return
  }

  (word, summary) = split(line) else return message.object(:untyped_heading)
  message.kind = kind_of_type(word.lower_ascii())
  message.summary = summary.replace("\t", " ")
  if message.kind is :unknown { message.object(:unknown_type(word)) }
  if message.summary.is_empty() { message.object(:no_summary) }
  if is_damaged(message.summary) { message.object(:damaged_summary) }
}

// A missing or broken marker hides a whole message in another's prose. Returns its kind, if this
// line is its heading. With no marker at all, a capital marks a sentence, as in "Fix: wait for it".
pub fn hidden_kind(line: Str, is_marked: Bool) -> Kind? {
  if is_marked and is_git_reversal(line) { return :revert }
  (word, _) = try split(line)
  kind = if is_marked { kind_of_type(word.lower_ascii()) } else { kind_of_type(word) }
  if kind is :unknown { none } else { kind }
}
