// Gathers each message's outcomes on all platforms. Both documents are written from a Report.
import ./corrections { Correction }
import ./directives { Directive, Directives }
import ./history { Change }
import ./index { may_mean }
import ./links { are_links }
import ./messages { Message, is_split, lines_of }
import ./outcomes { Outcome, is_right }
import ./platforms { Platform }
import ./releases { Baseline, can_start_from, is_baseline }
import ./rules { is_linked }

pub data Verdict { platform: Platform, outcome: Outcome }

// A change, with a verdict for each platform that the notes are for.
pub data Entry { change: Change, directive: Directive?, verdicts: List<Verdict> }

// There's an entry for each message, in the file's order.
pub data Report { baselines: List<Baseline>, entries: List<Entry> }

// This joins the claims of each stage, so that none can be skipped or given the wrong input.
spec fn is_report_on(
  report: Report,
  parsed: [Message],
  directives: Directives,
  platforms: [Platform],
  since: Str?,
) -> Bool {
  changes = report.entries.map(entry => entry.change)
  changes.size == parsed.size
    and are_links(changes, parsed)
    and report.baselines.map(baseline => baseline.platform) == platforms
    and (every baseline in report.baselines { is_baseline(baseline, changes, since) })
    and every at in 0..changes.size {
      is_entry_for(report.entries[at], changes, directives, report.baselines, at)
    }
}

spec fn is_heeded(correction: Correction, entry: Entry) -> Bool {
  match correction.form {
    :rewrite(_) => entry.change.message.problem is none
    :directive(directive) => entry.directive == directive
      and (directive is :reword(_)
        or every verdict in entry.verdicts { verdict.outcome.news() is none })
  }
}

// The report starts from the release named `since`, or else from the last one.
pub fn Report.new(
  text: Str,
  platforms: [Platform],
  since: Str?,
  given: [Correction] = [],
) -> Report {
  claim if succeeds {
    corrections.locate(messages.parse(text), given) returns located
      and corrections.directives_for(
        result.entries.map(entry => entry.change),
        located,
      ) returns directives
      and is_report_on(
        result,
        corrections.rewrite(messages.parse(text), located),
        directives,
        platforms,
        since,
      )
  }

  // Whatever message an entry's id means, a rewrite leaves it clear, and an `omit` unannounced.
  claim if succeeds {
    every correction in given, at in 0..result.entries.size {
      if may_mean(messages.parse(text), correction.id, at) {
        is_heeded(correction, result.entries[at])
      }
    }
  }

  // Each message in the text has one entry.
  claim if succeeds {
    is_split(result.entries.map(entry => entry.change.message), lines_of(text), lines_of(text).size)
  }

  claim if messages.parse(text) returns parsed
      and corrections.locate(parsed, given) returns located
      and history.link(corrections.rewrite(parsed, located)) returns linked
      and corrections.check_rewrites(linked, located) returns _
      and corrections.directives_for(linked, located) returns _ {
    fails
      == (since is not none and any platform in platforms {
        every change in linked { not can_start_from(change, platform, since) }
      })
  }

  parsed = messages.parse(text)
  located = corrections.locate(parsed, given)
  changes = history.link(corrections.rewrite(parsed, located))
  corrections.check_rewrites(changes, located)
  directives = corrections.directives_for(changes, located)
  baselines = platforms.map(platform => releases.baseline(changes, platform, since))
  entries = entries_for(changes, directives, baselines)
  prove entries.map(entry => entry.change) == changes
  Report { baselines, entries }
}

spec fn is_entry_for(
  entry: Entry,
  changes: [Change],
  directives: Directives,
  baselines: [Baseline],
  at: Int,
) -> Bool {
  changes.get(at) == entry.change
    and directives.get(at) == entry.directive
    and entry.verdicts.size == baselines.size
    and every n in 0..baselines.size {
      entry.verdicts[n].platform == baselines[n].platform
        and is_right(entry.verdicts[n].outcome, changes, directives, baselines[n], at)
    }
}

fn entries_for(changes: [Change], directives: Directives, baselines: [Baseline]) -> List<Entry> {
  proved require is_linked(changes)
  claim result.size == changes.size
  claim every at in 0..changes.size { is_entry_for(result[at], changes, directives, baselines, at) }

  judged = baselines.map(baseline => outcomes.judge(changes, directives, baseline))
  var entries = List<Entry>()
  for at, change in changes {
    invariant every done in 0..at {
      is_entry_for(entries[done], changes, directives, baselines, done)
    }

    verdicts = List.filled_by(baselines.size, n => Verdict {
      platform: baselines[n].platform,
      outcome: judged[n][at],
    })

    entries.push(Entry { change, directive: directives.get(at), verdicts })
  }

  entries
}

pub fn Entry.needs_review(self) -> Bool {
  @verdicts.any(verdict => verdict.outcome is :unclear(_) | :held(_))
}
