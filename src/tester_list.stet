// Writes the tester's list, which says what became of each message, and why.
import printf
import ./outcomes { Entry, Outcome, Report }

// The sections are printed in this order. If a message fares differently on each platform, it goes
// in the first that fits.
table Section    | title: Str {
  review         | "Needs review"
  announced      | "In the public notes"
  upkeep         | "Internal"
  earlier        | "From earlier releases"
  other_platform | "For another platform"
}

table section_for(outcome: Outcome) -> Section {
  :unclear(_)     => :review
  :announced(_)   => :announced
  :upkeep         => :upkeep
  :release        => :upkeep
  :earlier        => :earlier
  :other_platform => :other_platform
}

fn section_of(entry: Entry) -> Section {
  sections = entry.verdicts.map(verdict => section_for(verdict.outcome))
  sections.min_by(section => Int(section)) else panic("notes are for at least one platform")
}

// Returns the entries' positions in the order that they're listed.
fn listing_order(entries: [Entry]) -> List<Int> {
  List.filled_by(entries.size, at => at).sorted_by(at => Int(section_of(entries[at])))
}

pub fn write(report: Report) -> Text {
  entries = report.entries
  var out = "Tester's list: {entries.size.with_noun("message", "messages")}\n"
  for baseline in report.baselines {
    start = if baseline.version is some(version) { "release {version}" } else { "the start" }
    out.add("{baseline.platform.title}: changes since {start}\n")
  }

  order = listing_order(entries)
  for group in order.chunks_by(at => section_of(entries[at])) {
    out.add("\n{section_of(entries[group[0]]).title} ({group.size})\n")
    for at in group { write_entry(edit out, entries[at]) }
  }

  out
}

fn write_entry(edit out: Text, entry: Entry) {
  message = entry.message
  id = if message.id.is_empty() { "(no id)" } else { message.id[..] }
  write_line(edit out, "- {id}, line {message.line_number}: {message.heading}")
  if section_of(entry) is :earlier { return }

  first = entry.verdicts[0].outcome
  if entry.verdicts.all(verdict => verdict.outcome == first) {
    write_line(edit out, "  {explanation(first)}")
  } else {
    for verdict in entry.verdicts {
      write_line(edit out, "  {verdict.platform.title}: {explanation(verdict.outcome)}")
    }
  }

  for line in message.prose { write_line(edit out, "  > {line}") }
}

// Messages are other people's text, which mustn't be able to control a terminal or forge a line.
fn write_line(edit out: Text, line: Str) {
  out.add(printf.replace_control_chars(line.replace("\t", " ").trim_end()))
  out.push('\n')
}

fn explanation(outcome: Outcome) -> Text {
  match outcome {
    :unclear(problem) => "can't be classified: {problem.explanation()}"
    :announced(:added) => "announced as new"
    :announced(:improved) => "announced as an improvement"
    :announced(:fixed) => "announced as a fix"
    :upkeep => "nothing for users to see"
    :release => "marks a release"
    :earlier => "dealt with in an earlier release"
    :other_platform => "not for this platform"
  }
}
