// Reads the lines below a message's heading. It first decides what each line is, and then what they
// make of the message.
import unicode
import ./git_sentence
import ./headings
import ./labels { Form }
import ./messages { Kind, Message, is_id }
import ./subjects

data Line {
  text: Str,
  form: Form,
  hidden_kind: Kind?,  // if it's the heading of a message that has run into this one
  is_marked: Bool,     // It's just below a broken marker.
}

// `texts` are the lines that aren't blank, trimmed.
pub fn read_into(edit message: Message, texts: [Str]) {
  claim if message.problem is none {
    old message.problem is none
      and not message.has_unreadable_label
      and not message.has_broken_marker
  }

  lines = classify(texts, message.heading, message.kind)

  // The closing labels are all that follows the last line that isn't a label.
  closing_at = (lines.find_last_where(line => not line.form.is_label()) else -1) + 1
  message.reverts.extend(ids_in_sentences(texts[..closing_at], lines[closing_at..]))
  for at, line in lines {
    invariant if message.problem is none {
      old message.problem is none
        and every done in 0..at { is_faultless(lines[done], message.kind, done >= closing_at) }
    }

    read_line(edit message, line, is_closing: at >= closing_at)
  }

  message.has_broken_marker = lines.any(line => line.is_marked and line.hidden_kind is not none)
  message.has_unreadable_label = lines.any(line => may_lose_value(line.form, message.kind))
    or lines[closing_at..].any(line => line.form is :unknown(_))
    or has_unknown_label_above_heading(lines)
}

fn classify(texts: [Str], heading: Str, kind: Kind) -> List<Line> {
  from texts

  var lines = List<Line>(), may_take_away = kind is :revert | :disable
  lines.reserve(texts.size)
  for at, text in texts {
    is_marked = is_broken_marker(if at > 0 { texts[at - 1] } else { heading })
    hidden_kind = headings.hidden_kind(text, is_marked)
    var form = labels.form_at(texts, at)

    // A heading has an unknown label's form too, but counts for no more than a remark. Only in a
    // reversal or a `disable` could an unmarked one, such as "revert: 2", be either.
    if hidden_kind is not none and form is :unknown(_) and (is_marked or not may_take_away) {
      form = :remark
    }

    lines.push(Line { text, form, hidden_kind, is_marked })
    if hidden_kind is some(:revert | :disable) { may_take_away = true }
  }

  lines
}

// An id after the wrong number of equals signs, or after a marker that doesn't begin its line.
fn is_broken_marker(line: Str) -> Bool {
  rest = line.trim_prefix("\u{feff}")
  rest.starts_with("=") and is_id(unicode.trim(rest.trim_start_chars("=")))
}

// git's sentence can't run on into a closing label, but it can stand in one. In a quoted subject,
// it's about some other message.
fn ids_in_sentences(prose: [Str], closing: [Line]) -> List<Text> {
  var ids = git_sentence.reverted_ids(prose)
  for line in closing {
    if not git_sentence.may_be_in(line.text) { continue }
    own = if line.form is :known(_) { subjects.split(line.text).0 } else { line.text }
    ids.extend(git_sentence.reverted_ids([own]))
  }

  ids
}

spec fn is_faultless(line: Line, kind: Kind, is_closing: Bool) -> Bool {
  line.hidden_kind is none
    and not may_lose_value(line.form, kind)
    and not (is_closing and line.form is :unknown(_))
}

fn read_line(edit message: Message, line: Line, is_closing: Bool) {
  claim if message.problem is none {
    old message.problem is none and is_faultless(line, message.kind, is_closing)
  }

  if line.hidden_kind is some(kind) {
    message.hidden_kinds.push_unique(kind)
    message.object(:second_heading(line.text))
  }

  if line.form is not :known(_) { message.prose.push(line.text) }
  match line.form {
    :known(known) => {
      if not is_closing { message.object(:misplaced_label(known.name)) }
      labels.read_into(edit message, known.label, known.list)
      if may_lose_value(line.form, message.kind) { message.object(:faulty_subject(known.name)) }
    }
    :unknown(name) => if is_closing { message.object(:unknown_label(name)) }
    :lookalike => message.object(:lookalike_label(line.text))
    :colonless(_, _) => message.object(:missing_colon(line.text))
    :remark | :prose => {}
  }
}

// Whether a line that's meant as a known label may name something that's never read.
fn may_lose_value(form: Form, kind: Kind) -> Bool {
  match form {
    :known(known) => known.subject is some(subject) and subject.is_faulty(known.label, kind)
    :colonless(label, some(subject)) => subject.is_faulty_if_dropped(label, kind)
    :lookalike => true
    :colonless(_, none) | :unknown(_) | :remark | :prose => false
  }
}

// The labels just above a hidden heading, or above its broken marker, close the message before it.
fn has_unknown_label_above_heading(lines: [Line]) -> Bool {
  for at, line in lines {
    if line.hidden_kind is none { continue }
    if lines[..at].last_where(above => not is_passed_over(above))?.form is some(:unknown(_)) {
      return true
    }
  }

  false
}

// The search for such a label stops at the heading before, so that it looks at each line once.
fn is_passed_over(line: Line) -> Bool {
  line.hidden_kind is none and (line.form is :known(_) | :remark or is_broken_marker(line.text))
}

// What a label with no colon names has to be held back too. But a reversal or a `disable` that has
// no sound label holds back everything, and a guess at its meaning mustn't narrow that.
pub fn read_colonless_labels(edit message: Message, texts: [Str]) {
  claim if old message.problem is not none { message.problem is not none }

  if message.may_be(:revert) and message.reverts.is_empty() { return }
  if message.may_be(:disable) and message.features.is_empty() { return }
  for at in 0..texts.size {
    if labels.colonless_at(texts, at) is some((label, list)) and label is :reverts | :feature {
      labels.read_into(edit message, label, list)
    }
  }
}
