// Reads the text of a change file into messages. Each is read by itself, and reading never fails:
// a message that makes no sense comes back with its problem.
import unicode
import ./problems { Problem }

// What a heading's type makes of a message. Upkeep is work that users don't see.
pub type Kind = feat | fix | perf | upkeep | unknown

pub data Message {
  id: Text = "",  // This is empty if the message has no usable id.
  line_number: Int = 1,
  heading: Text = "",
  kind: Kind = :unknown,
  summary: Text = "",
  prose: List<Text> = [],
  problem: Problem? = none,
}

const type_letters = ascii_set_where(c => c is 'a'..='z' | 'A'..='Z')

table kind_of_type(word: Str) -> Kind {
  "feat" => :feat
  "fix"  => :fix
  "perf" => :perf
  "build" or "chore" or "ci" or "docs" or "refactor" or "style" or "test" => :upkeep
  else   => :unknown
}

pub fn parse(text: Str) -> List<Message> {
  lines = text.trim_prefix("\u{feff}").lines()
  var messages = List<Message>(), start = 0
  for end in 1..=lines.size {
    if end < lines.size and marker_text(lines[end]) is none { continue }
    if parse_message(lines[start..end], start + 1) is some(message) { messages.push(message) }
    start = end
  }

  messages
}

// Returns what follows the `===` that begins a message. A longer row of equals signs is prose.
fn marker_text(line: Str) -> Str? {
  rest = try line.strip_prefix("===")
  if rest.starts_with("=") { none } else { unicode.trim(rest) }
}

// Only the file's first lines can lack a marker. Returns none if they're blank.
fn parse_message(lines: [Str], first_line_number: Int) -> Message? {
  start = try lines.find_where(line => not unicode.trim(line).is_empty())
  var message = Message { line_number: first_line_number + start }
  marker = marker_text(lines[start])
  if marker is some(id) and is_id(id) { message.id = id } else { message.object(:no_id) }

  content = lines[if marker is none { start } else { start + 1 }..].map(line => unicode.trim(line))
  heading_at = content.find_where(line => not line.is_empty()) else {
    message.object(:no_heading)
    return message
  }

  message.read_heading(content[heading_at])
  message.read_prose(content[heading_at + 1..])
  message
}

fn is_id(text: Str) -> Bool {
  not text.is_empty() and text.char_list().all(c => not c.is_space() and c != ',' and is_legible(c))
}

// U+FFFD stands for bytes that weren't UTF-8.
fn is_legible(c: Char) -> Bool { c != '\u{fffd}' and not c.is_unsafe_to_print() }

// Records a problem, unless the message already has one.
pub fn Message.object(edit self, take problem: Problem) {
  if @problem is none { @problem = problem }
}

// Splits `type(scope)!: summary` into its type and its summary. The scope and the `!` are optional.
fn split_heading(line: Str) -> (Str, Str)? {
  type_end = line.bytes.skip(0, type_letters)
  var rest = line[type_end..]
  if rest.starts_with("(") { rest = try rest.cut(')').1 }
  summary = try rest.trim_prefix("!").strip_prefix(":")
  if type_end == 0 { none } else { (line[..type_end], unicode.trim(summary)) }
}

fn Message.read_heading(edit self, line: Str) {
  @heading = line
  (word, summary) = split_heading(line) else return @object(:untyped_heading)
  @kind = kind_of_type(word.lower_ascii())
  @summary = summary.replace("\t", " ")
  if @kind is :unknown { @object(:unknown_type(word)) }
  if @summary.is_empty() { @object(:no_summary) }
  if not @summary.char_list().all(c => is_legible(c)) { @object(:damaged_summary) }
}

fn Message.read_prose(edit self, lines: [Str]) {
  for line in lines {
    if line.is_empty() { continue }
    @prose.push(line)

    // A forgotten marker would hide a whole message in another's prose. A capital, as in
    // "Fix: wait for the lock", marks a sentence.
    if split_heading(line) is some((word, _)) and kind_of_type(word) is not :unknown {
      @object(:second_heading(line))
    }
  }
}
