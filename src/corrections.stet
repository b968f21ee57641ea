// The crew can't edit a file that's exported from git, so they keep corrections in a second one.
// This reads them and applies them. One faulty entry refuses them all.
import ./history { Change }
import ./index { Index, is_used_again, may_mean }
import ./messages { Message, lines_of, marker_text }
import ./problems { Problem }

pub type Form = rewrite(Message)

// An entry, with the id as it's written on its `===` line.
pub data Correction { line_number: Int, id: Text, form: Form }

pub type Reason =
  | no_entry
  | unknown_id
  | ambiguous_id
  | repeated(first_line: Int)
  | unclear(Problem)

pub fn Reason.explanation(self) -> Text {
  match self {
    :no_entry => "there's text above the first entry, which begins with a line such as \"=== a1\""
    :unknown_id => "no message has that id"
    :ambiguous_id => "that id could be more than one message"
    :repeated(first_line) => "its message already has such an entry, on line {first_line}"
    :unclear(problem) => "the rewritten message can't be classified: {problem.explanation()}"
  }
}

// Text above the first entry has no id.
pub data Refusal { line_number: Int, id: Text?, reason: Reason }

fn Correction.refusal(self, take reason: Reason) -> Refusal {
  Refusal { line_number: @line_number, id: @id, reason }
}

// Entries are read just as messages are, so that a rewrite means what it would in the main file.
pub fn parse(text: Str) -> List<Correction> {
  lines = lines_of(text)
  messages.parse(text).map(entry => {
    line_number = entry.line_number
    id = marker_text(lines[line_number - 1])
      else fail Refusal { line_number, id: none, reason: :no_entry }
    Correction { line_number, id, form: :rewrite(entry) }
  })
}

// The id means the message at this position and no other, as a `Reverts` label has to.
pub spec fn means_only(parsed: [Message], id: Text, at: Int) -> Bool {
  may_mean(parsed, id, at)
    and not is_used_again(parsed, at)
    and every other in 0..parsed.size { other == at or not may_mean(parsed, id, other) }
}

// Each correction names the message at its position, and no message is rewritten twice.
pub spec fn are_positions(positions: [Size], parsed: [Message], corrections: [Correction]) -> Bool {
  positions.size == corrections.size
    and (every n in 0..positions.size { means_only(parsed, corrections[n].id, positions[n]) })
    and every n in 0..positions.size, m in 0..n { positions[m] != positions[n] }
}

// Returns the position of each correction's message.
pub fn locate(parsed: [Message], corrections: [Correction]) -> List<Size> {
  claim if succeeds { are_positions(result, parsed, corrections) }

  if corrections.is_empty() { return [] }
  index = Index(parsed)
  var positions = List<Size>(), firsts = Map<Size, Size>()
  for n, correction in corrections {
    uses = index.look_up(correction.id)
    use = uses.first() else fail correction.refusal(:unknown_id)
    if uses.size > 1 or use.is_repeated { fail correction.refusal(:ambiguous_id) }
    first = firsts.get_or_insert(use.at, n)
    if first != n {
      fail correction.refusal(:repeated(corrections[first].line_number))
    }

    positions.push(use.at)
  }

  positions
}

// Replaces each message that has a rewrite.
pub fn rewrite(
  take parsed: List<Message>,
  corrections: [Correction],
  positions: [Size],
) -> List<Message> {
  for n, correction in corrections {
    :rewrite(typed) = correction.form
    edit message = parsed[positions[n]]
    message = Message {
      ..typed,
      id: message.id,
      line_number: message.line_number,
      rewritten_from: message.heading,
    }
  }

  parsed
}

// Fails if a rewritten message can't be classified. It blames the first in the main file, since the
// others may only be unclear for naming that one.
pub fn check_rewrites(changes: [Change], corrections: [Correction], positions: [Size]) {
  for n in List.filled_by(corrections.size, n => n).sorted_by(n => positions[n]) {
    if changes[positions[n]].message.problem is some(problem) {
      fail corrections[n].refusal(:unclear(problem))
    }
  }
}
