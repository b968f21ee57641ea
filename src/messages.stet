// Splits the text of a change file into messages, whose parts headings.stet and bodies.stet read.
// Each is read by itself, and reading never fails: a message that makes no sense comes back with
// its problem.
import unicode
import ./bodies
import ./git_sentence
import ./headings
import ./labels
import ./platforms { Platform }
import ./problems { Problem }

// What a heading's type makes of a message. Upkeep is work that users don't see.
pub type Kind = feat | fix | perf | upkeep | revert | enable | disable | release | unknown

// Whether it changes the app directly, and not by way of other messages.
pub fn Kind.is_work(self) -> Bool { self is :feat | :fix | :perf | :upkeep }

pub fn Kind.is_switch(self) -> Bool { self is :enable | :disable }

pub data Message {
  id: Text = "",  // This is empty if the message has no usable id.
  line_number: Int = 1,
  heading: Text = "",
  kind: Kind = :unknown,
  summary: Text = "",
  prose: List<Text> = [],
  platforms: List<Platform> = [],  // With no label, this is empty, which means all of them.
  features: List<Text> = [],       // in lower case
  reverts: List<Text> = [],
  fixes: List<Text> = [],
  hidden_kinds: List<Kind> = [],  // those of any messages that ran into it for lack of a marker
  // A label may name something that wasn't read. It's an unknown closing label, a lookalike, or one
  // with a faulty subject.
  has_unreadable_label: Bool = false,
  has_broken_marker: Bool = false,  // with a second heading just below it
  problem: Problem? = none,
  rewritten_from: Text? = none,  // its own heading, if a correction has replaced it
}

// Whether the message is of this kind, or hides one that is.
pub fn Message.may_be(self, kind: Kind) -> Bool { @kind == kind or @hidden_kinds.has(kind) }

pub spec fn is_marker(line: [u8]) -> Bool {
  line.starts_with("===") and not line.starts_with("====")
}

// A message begins at each marker, and at the first line that isn't blank.
pub spec fn begins_message(lines: [Str], at: Int) -> Bool {
  0 <= at < lines.size
    and (is_marker(lines[at])
      or (not is_blank(lines[at]) and every above in 0..at { is_blank(lines[above]) }))
}

// There's one message for each line that begins one among the first `count`, in the same order.
pub spec fn is_split(messages: [Message], lines: [Str], count: Int) -> Bool {
  (every message in messages {
    0 < message.line_number <= count and begins_message(lines, message.line_number - 1)
  })
    and (every n in 0..messages.size, m in 0..n {
      messages[m].line_number < messages[n].line_number
    })
    and every at in 0..count {
      if begins_message(lines, at) {
        any message in messages { message.line_number == at + 1 }
      }
    }
}

// A message that can be classified has the id from its marker, a known type, and labels that suit
// that type.
pub spec fn is_well_read(message: Message, first_line: Str) -> Bool {
  if message.problem is not none { return true }
  is_marker(first_line)
    and message.id == unicode.trim(first_line[3..])
    and message.id.size > 0
    and message.kind is not :unknown
    and not message.has_unreadable_label
    and not message.has_broken_marker
    and (message.kind is :revert) == (message.reverts.size > 0)
    and (message.kind is :revert or message.summary.size > 0)
    and (message.kind is :fix | :perf | :upkeep | :revert or message.fixes.size == 0)
    and (message.kind is not :enable | :disable or message.features.size > 0)
}

pub fn lines_of(text: Str) -> List<Str> { text.trim_prefix("\u{feff}").lines() }

pub fn is_blank(line: Str) -> Bool { unicode.trim(line).is_empty() }

pub fn parse(text: Str) -> List<Message> {
  claim is_split(result, lines_of(text), lines_of(text).size)
  claim every message in result {
    is_well_read(message, lines_of(text)[message.line_number - 1])
  }

  lines = lines_of(text)
  var messages = List<Message>(), start = 0
  for end in 1..lines.size + 1 {
    invariant start < end and is_split(messages, lines, start)
    invariant every message in messages { is_well_read(message, lines[message.line_number - 1]) }
    invariant end <= lines.size or start == lines.size
    invariant start == 0 or start == lines.size or is_marker(lines[start])
    invariant every at in start + 1..min(end, lines.size) { not is_marker(lines[at]) }

    if end < lines.size and marker_text(lines[end]) is none { continue }
    if parse_message(lines[start..end], start + 1) is some(message) { messages.push(message) }
    start = end
  }

  messages
}

// Returns what follows the `===` that begins a message. A longer row of equals signs is prose.
// export.sh repeats this rule to read the corrections, and trims the same blanks, so change both.
pub fn marker_text(line: Str) -> Str? {
  claim (result is not none) == is_marker(line)
  claim if result is some(rest) { rest == unicode.trim(line[3..]) }

  rest = try line.strip_prefix("===")
  if rest.starts_with("=") { none } else { unicode.trim(rest) }
}

// Only the file's first lines can lack a marker. Returns none if they're blank.
fn parse_message(lines: [Str], first_line_number: Int) -> Message? {
  claim (result is none) == every line in lines { is_blank(line) }
  claim if result is some(message) {
    lines.find_where(line => not is_blank(line)) == message.line_number - first_line_number
      and is_well_read(message, lines[message.line_number - first_line_number])
  }

  start = try lines.find_where(line => not is_blank(line))
  var message = Message { line_number: first_line_number + start }
  marker = marker_text(lines[start])
  if marker is some(id) and is_id(id) { message.id = id } else { message.object(:no_id) }

  var content =
    lines[if marker is none { start } else { start + 1 }..].map(line => unicode.trim(line))
  content.retain(line => not line.is_empty())
  heading = content.first() else {
    message.object(:no_heading)
    return message
  }

  headings.read_into(edit message, heading)

  // If the heading is missing, or was typed on the marker's line, a label may stand in its place.
  is_headless = message.kind is :unknown and names_target(content)
  body = content[if is_headless { 0 } else { 1 }..]
  bodies.read_into(edit message, body)
  labels.check(edit message)
  if message.problem is not none { bodies.read_colonless_labels(edit message, body) }
  message
}

pub fn is_id(text: Str) -> Bool {
  not text.is_empty() and text.char_list().all(c => not c.is_space() and c != ',' and is_legible(c))
}

pub fn is_damaged(text: Str) -> Bool { not text.char_list().all(c => is_legible(c)) }

// U+FFFD stands for bytes that weren't UTF-8.
fn is_legible(c: Char) -> Bool { c != '\u{fffd}' and not c.is_unsafe_to_print() }

// Records a problem, unless the message already has one.
pub fn Message.object(edit self, take problem: Problem) {
  if @problem is none { @problem = problem }
}

// Whether the first line says what a message undoes or switches, or begins a sentence that does.
fn names_target(lines: [Str]) -> Bool {
  labels.label_of(lines[0]) is some(:reverts | :feature)
    or git_sentence.reverted_ids(lines) != git_sentence.reverted_ids(lines[1..])
}

pub fn Message.is_for(self, platform: Platform) -> Bool {
  @platforms.is_empty() or @platforms.has(platform)
}
