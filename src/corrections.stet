// The crew can't edit a file that's exported from git, so they keep corrections in a second one.
// This reads them and applies them. One faulty entry refuses them all.
import unicode
import ./directives { Directive, Directives }
import ./headings
import ./history { Change }
import ./index { Index, is_used_again, may_mean }
import ./messages { Message, is_blank, is_damaged, lines_of, marker_text }
import ./problems { Problem }

pub type Form = rewrite(Message) | directive(Directive)

// An entry, with the id as it's written on its `===` line.
pub data Correction { line_number: Int, id: Text, form: Form }

fn Correction.is_rewrite(self) -> Bool { @form is :rewrite(_) }

pub type Reason =
  | no_entry
  | unknown_id
  | ambiguous_id
  | second_rewrite(first_line: Int)
  | second_directive(first_line: Int)
  | unclear(Problem)
  | empty_text
  | damaged_text
  | further_line
  | hidden_directive
  | unsuitable_type

pub fn Reason.explanation(self) -> Text {
  match self {
    :no_entry => "there's text above the first entry, which begins with a line such as \"=== a1\""
    :unknown_id => "no message has that id"
    :ambiguous_id => "that id could be more than one message"
    :second_rewrite(first_line) => "its message already has a rewrite, on line {first_line}"
    :second_directive(first_line) =>
      "its message already has a reword or an omit, on line {first_line}"
    :unclear(problem) => "the rewritten message can't be classified: {problem.explanation()}"
    :empty_text => "it has no text after its colon"
    :damaged_text => "its text has control characters, or bytes that aren't UTF-8"
    :further_line => "a reword or an omit has to be one line, with nothing below it"
    :hidden_directive =>
      "it has a reword or an omit below its heading, which needs a \"===\" line of its own"
    :unsuitable_type => "only a feat, a fix or a perf can be reworded or omitted"
  }
}

// Text above the first entry has no id.
pub data Refusal { line_number: Int, id: Text?, reason: Reason }

fn Correction.refusal(self, take reason: Reason) -> Refusal {
  Refusal { line_number: @line_number, id: @id, reason }
}

// Entries are read just as messages are, so that a rewrite means what it would in the main file.
pub fn parse(text: Str) -> List<Correction> {
  lines = lines_of(text)
  entries = messages.parse(text)
  List.filled_by(entries.size, n => {
    end = if entries.get(n + 1) is some(next) { next.line_number - 1 } else { lines.size }
    read_entry(entries[n], lines[entries[n].line_number - 1..end])
  })
}

// `lines` are the entry's own, from its marker on.
fn read_entry(entry: Message, lines: [Str]) -> Correction {
  line_number = entry.line_number
  id = marker_text(lines[0]) else fail Refusal { line_number, id: none, reason: :no_entry }
  directive = directive_in(entry.heading) else {
    if lines.any(line => directive_in(line) is not none) {
      fail Refusal { line_number, id, reason: :hidden_directive }
    }

    return Correction { line_number, id, form: :rewrite(entry) }
  }

  correction = Correction { line_number, id, form: :directive(directive) }
  if directive.text().is_empty() { fail correction.refusal(:empty_text) }
  if is_damaged(directive.text()) { fail correction.refusal(:damaged_text) }
  if lines[1..].count(line => not is_blank(line)) > 1 { fail correction.refusal(:further_line) }
  correction
}

// export.sh repeats these two words to tell which entries are rewrites, so change both.
fn directive_in(line: Str) -> Directive? {
  (word, typed) = try headings.split(unicode.trim(line))
  text = typed.replace("\t", " ")
  match word.lower_ascii()[..] {
    "reword" => :reword(text)
    "omit" => :omit(text)
    else => none
  }
}

// The id means the message at this position and no other, as a `Reverts` label has to.
pub spec fn means_only(parsed: [Message], id: Text, at: Int) -> Bool {
  may_mean(parsed, id, at)
    and not is_used_again(parsed, at)
    and every other in 0..parsed.size { other == at or not may_mean(parsed, id, other) }
}

// A correction, and the position of its message.
pub data Located { correction: read Correction, at: Size }

// No message has two rewrites, or two directives.
pub spec fn are_distinct(located: [Located]) -> Bool {
  every n in 0..located.size, m in 0..n {
    located[m].at != located[n].at
      or located[m].correction.is_rewrite() != located[n].correction.is_rewrite()
  }
}

// They're just these corrections, each with the message that it names.
pub spec fn are_located(located: [Located], parsed: [Message], corrections: [Correction]) -> Bool {
  located.size == corrections.size and are_distinct(located) and every n in 0..located.size {
    located[n].correction == corrections[n] and means_only(parsed, corrections[n].id, located[n].at)
  }
}

// The correction doesn't name exactly one message, or one of its own form above it names the same.
pub spec fn is_misplaced(parsed: [Message], corrections: [Correction], n: Int) -> Bool {
  correction = corrections.get(n) else return false
  every at in 0..parsed.size {
    if means_only(parsed, correction.id, at) {
      any m in 0..n {
        means_only(parsed, corrections[m].id, at)
          and corrections[m].is_rewrite() == correction.is_rewrite()
      }
    }
  }
}

// Finds each correction's message.
pub fn locate(parsed: [Message], corrections: [Correction]) -> List<Located> {
  from corrections
  claim if succeeds { are_located(result, parsed, corrections) }
  claim if fails {
    any n in 0..corrections.size { is_misplaced(parsed, corrections, n) }
  }

  if corrections.is_empty() { return [] }
  index = Index(parsed)
  var located = List<Located>(), firsts = Map<(Size, Bool), Size>()
  for n, correction in corrections {
    invariant are_located(located, parsed, corrections[..n])
    invariant every key, m in firsts {
      m < n and key == (located[m].at, corrections[m].is_rewrite())
    }

    invariant every m in 0..n { firsts.has((located[m].at, corrections[m].is_rewrite())) }

    uses = index.look_up(correction.id)
    use = uses.first() else fail correction.refusal(:unknown_id)
    if uses.size > 1 or use.is_repeated { fail correction.refusal(:ambiguous_id) }
    first = firsts.get_or_insert((use.at, correction.is_rewrite()), n)
    if first != n {
      line = corrections[first].line_number
      fail correction.refusal(
        if correction.is_rewrite() { :second_rewrite(line) } else { :second_directive(line) }
      )
    }

    located.push(Located { correction, at: use.at })
  }

  located
}

// The message is just what the entry says, apart from its id and its line number.
pub spec fn is_typed_over(message: Message, original: Message, typed: Message) -> Bool {
  message.id == original.id
    and message.line_number == original.line_number
    and message.rewritten_from == original.heading
    and typed == Message {
      ..message,
      id: typed.id,
      line_number: typed.line_number,
      rewritten_from: typed.rewritten_from,
    }
}

// Each rewrite is made, and nothing else is changed.
pub spec fn are_rewritten(found: [Message], parsed: [Message], located: [Located]) -> Bool {
  found.size == parsed.size
    and (every entry in located {
      if entry.correction.form is :rewrite(typed) {
        entry.at < parsed.size and is_typed_over(found[entry.at], parsed[entry.at], typed)
      }
    })
    and every at in 0..parsed.size {
      found[at] == parsed[at]
        or any entry in located { entry.at == at and entry.correction.is_rewrite() }
    }
}

// Replaces each message that has a rewrite.
pub fn rewrite(take parsed: List<Message>, located: [Located]) -> List<Message> {
  proved require are_distinct(located) and every entry in located { entry.at < parsed.size }
  claim are_rewritten(result, old parsed, located)
  claim every at in 0..result.size { result[at].line_number == (old parsed)[at].line_number }

  for Located { correction, at } in located {
    :rewrite(typed) = correction.form else continue
    edit message = parsed[at]
    message = Message {
      ..typed,
      id: message.id,
      line_number: message.line_number,
      rewritten_from: message.heading,
    }
  }

  parsed
}

// Fails if a rewritten message can't be classified. It blames the first in the main file, since the
// others may only be unclear for naming that one.
pub fn check_rewrites(changes: [Change], located: [Located]) {
  proved require every entry in located { entry.at < changes.size }
  claim fails == any entry in located {
    entry.correction.is_rewrite() and changes[entry.at].message.problem is not none
  }

  for Located { correction, at } in located.sorted_by(entry => entry.at) {
    if correction.is_rewrite() and changes[at].message.problem is some(problem) {
      fail correction.refusal(:unclear(problem))
    }
  }
}

// They're just the directives among the corrections, each under its own message.
pub spec fn are_directives(found: Directives, located: [Located]) -> Bool {
  (every entry in located {
    if entry.correction.form is :directive(directive) { found.get(entry.at) == directive }
  })
    and every at, _ in found {
      any entry in located { entry.at == at and not entry.correction.is_rewrite() }
    }
}

// Gathers the directives, and fails if one is for a type of message that's never announced.
pub fn directives_for(changes: [Change], located: [Located]) -> Directives {
  proved require are_distinct(located) and every entry in located { entry.at < changes.size }
  claim if succeeds { are_directives(result, located) }

  claim fails == any entry in located {
    not entry.correction.is_rewrite() and changes[entry.at].message.kind is not :feat | :fix | :perf
  }

  var found = Map<Int, Directive>()
  for Located { correction, at } in located {
    :directive(directive) = correction.form else continue
    if changes[at].message.kind is not :feat | :fix | :perf {
      fail correction.refusal(:unsuitable_type)
    }

    found[at] = directive
  }

  found
}
