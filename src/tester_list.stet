// Writes the tester's list, which says what became of each message, and why.
import printf
import ./history { Change }
import ./outcomes { Outcome }
import ./report { Entry, Report }
import ./snapshot { Cause }

// The sections are printed in this order. If a message fares differently on each platform, it goes
// in the first that fits.
table Section    | title: Str {
  review         | "Needs review"
  announced      | "In the public notes"
  unannounced    | "In this release, but not announced"
  hidden         | "Switched off"
  undone         | "Undone"
  controls       | "Reversals and switches"
  upkeep         | "Internal"
  earlier        | "From earlier releases"
  other_platform | "For another platform"
}

fn section_for(outcome: Outcome) -> Section {
  claim every section: Section { fits(section, outcome) == (section == result) }

  match outcome {
    :unclear(_) | :held(_) => :review
    :added | :improved | :fixed | :removed(_) => :announced
    :folded | :orphaned | :taken_back(_) | :replaces(_) | :replaced(_) | :omitted(_) => :unannounced
    :out(:switched_off(_)) => :hidden
    :out(_) => :undone
    :reversal | :switch => :controls
    :upkeep | :release => :upkeep
    :earlier => :earlier
    :other_platform => :other_platform
  }
}

// What each section's title tells a tester about the messages under it.
spec fn fits(section: Section, outcome: Outcome) -> Bool {
  match section {
    :review => outcome is :unclear(_) | :held(_)
    :announced => outcome.news() is not none
    :unannounced =>
      outcome is :folded | :orphaned | :taken_back(_) | :replaces(_) | :replaced(_) | :omitted(_)
    :hidden => outcome is :out(:switched_off(_))
    :undone => outcome is :out(:undone(_) | :moot(_))
    :controls => outcome is :reversal | :switch
    :upkeep => outcome is :upkeep | :release
    :earlier => outcome is :earlier
    :other_platform => outcome is :other_platform
  }
}

// It's the first section that fits the message on any platform.
spec fn belongs_in(entry: Entry, section: Section) -> Bool {
  (any verdict in entry.verdicts { fits(section, verdict.outcome) })
    and every verdict in entry.verdicts, other in Section.all {
      if fits(other, verdict.outcome) { Int(section) <= Int(other) }
    }
}

fn section_of(entry: Entry) -> Section {
  claim belongs_in(entry, result)

  // The exit code never disagrees with the list, and no news is filed where testers won't look.
  claim (result is :review) == entry.needs_review()
  claim every verdict in entry.verdicts {
    if verdict.outcome.news() is not none { result is :review | :announced }
  }

  sections = entry.verdicts.map(verdict => section_for(verdict.outcome))
  sections.min_by(section => Int(section)) else panic("notes are for at least one platform")
}

// Returns, for each section, the positions of its entries in the file's order.
fn listing(entries: [Entry]) -> List<List<Size>> {
  claim result.size == Section.all.size
  claim every at in 0..entries.size, section in Section.all {
    result[Int(section)].has(at) == belongs_in(entries[at], section)
  }

  claim every group in result {
    every n in 0..group.size {
      group[n] < entries.size and every m in 0..n { group[m] < group[n] }
    }
  }

  // Every message is listed exactly once.
  claim every at in 0..entries.size { result.sum(group => group.count_of(at)) == 1 }

  var groups = List.filled(Section.all.size, List<Size>())
  for at, entry in entries {
    invariant every group in groups {
      every n in 0..group.size {
        group[n] < at and every m in 0..n { group[m] < group[n] }
      }
    }

    invariant every done in 0..at, section in Section.all {
      groups[Int(section)].has(done) == belongs_in(entries[done], section)
    }

    invariant every other in 0..entries.size {
      groups.sum(group => group.count_of(other)) == if other < at { 1 } else { 0 }
    }

    groups[Int(section_of(entry))].push(at)
  }

  groups
}

pub fn write(report: Report) -> Text {
  entries = report.entries
  var out = "Tester's list: {entries.size.with_noun("message", "messages")}\n"
  for baseline in report.baselines {
    start = if baseline.version is some(version) { "release {version}" } else { "the start" }
    out.add("{baseline.platform.title}: changes since {start}\n")
  }

  for n, group in listing(entries) {
    if not group.is_empty() { out.add("\n{Section.all[n].title} ({group.size})\n") }
    for at in group { write_entry(edit out, entries[at], entries) }
  }

  out
}

fn write_entry(edit out: Text, entry: Entry, entries: [Entry]) {
  message = entry.change.message
  id = if message.id.is_empty() { "(no id)" } else { message.id[..] }
  write_line(edit out, "- {id}, line {message.line_number}: {message.heading}")
  if section_of(entry) is :earlier { return }

  first = entry.verdicts[0].outcome
  if entry.verdicts.all(verdict => verdict.outcome == first) {
    write_line(edit out, "  {explanation(first, entry.change, entries)}")
  } else {
    for verdict in entry.verdicts {
      why = explanation(verdict.outcome, entry.change, entries)
      write_line(edit out, "  {verdict.platform.title}: {why}")
    }
  }

  if message.rewritten_from is some(heading) { write_line(edit out, "  rewritten from: {heading}") }
  if entry.directive is some(:reword(words)) { write_line(edit out, "  reworded as: {words}") }
  if not message.fixes.is_empty() {
    write_line(edit out, "  follows up {message.fixes.join(", ")}")
  }

  for line in message.prose { write_line(edit out, "  > {line}") }
}

// Messages are other people's text, which mustn't be able to control a terminal or forge a line.
fn write_line(edit out: Text, line: Str) {
  out.add(printf.replace_control_chars(line.replace("\t", " ").trim_end()))
  out.push('\n')
}

fn explanation(outcome: Outcome, change: Change, entries: [Entry]) -> Text {
  match outcome {
    :unclear(problem) => "can't be classified: {problem.explanation()}"
    :held(by) => {
      line_number = entries[by].change.message.line_number
      "not announced until the message on line {line_number} is put right, as that may affect it"
    }
    :omitted(:asked(why)) => "omitted: {why}"
    :omitted(:follows_up(at)) => "omitted, as it follows up {entries[at].change.message.id}"
    :added => "announced as new"
    :improved => "announced as an improvement"
    :fixed => "announced as a fix"
    :folded => "not announced, as users never had what it improves"
    :orphaned => "not announced, as what it improves has been taken back or replaced"
    :removed(cause) => "announced as no longer available: {reason(cause, entries)}"
    :taken_back(cause) => "users had this, and lose it: {reason(cause, entries)}"
    :replaces(lost) => "not announced, as it takes the place of {entries[lost].change.message.id}"
    :replaced(by) => "not announced, as {entries[by].change.message.id} takes its place"
    :out(cause) => "users don't get this: {reason(cause, entries)}"
    :reversal => "undoes {change.message.reverts.join(", ")}"
    :switch => {
      position = if change.message.kind is :enable { "on" } else { "off" }
      "switches {position} {change.message.features.join(", ")}"
    }
    :upkeep => "nothing for users to see"
    :release => "marks a release"
    :earlier => "dealt with in an earlier release"
    :other_platform => "not for this platform"
  }
}

fn reason(cause: Cause, entries: [Entry]) -> Text {
  match cause {
    :undone(by) => "undone by {entries[by].change.message.id}"
    :switched_off(feature) => "{feature} is switched off"
    :moot(by) => "what it fixes was undone by {entries[by].change.message.id}"
  }
}
