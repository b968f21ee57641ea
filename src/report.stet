// Gathers each message's outcomes on all platforms. Both documents are written from a Report.
import ./history { Change }
import ./messages
import ./outcomes { Outcome, is_right }
import ./platforms { Platform }
import ./releases { Baseline }
import ./rules { is_linked }

pub data Verdict { platform: Platform, outcome: Outcome }

// A change, with a verdict for each platform that the notes are for.
pub data Entry { change: Change, verdicts: List<Verdict> }

// There's an entry for each message, in the file's order.
pub data Report { baselines: List<Baseline>, entries: List<Entry> }

// The report starts from the release named `since`, or else from the last one.
pub fn Report.new(text: Str, platforms: [Platform], since: Str?) -> Report {
  changes = history.link(messages.parse(text))
  baselines = platforms.map(platform => releases.baseline(changes, platform, since))
  Report { baselines, entries: entries_for(changes, baselines) }
}

spec fn is_entry_for(entry: Entry, changes: [Change], baselines: [Baseline], at: Int) -> Bool {
  changes.get(at) == entry.change
    and entry.verdicts.size == baselines.size
    and every n in 0..baselines.size {
      entry.verdicts[n].platform == baselines[n].platform
        and is_right(entry.verdicts[n].outcome, changes, baselines[n], at)
    }
}

fn entries_for(changes: [Change], baselines: [Baseline]) -> List<Entry> {
  proved require is_linked(changes)
  claim result.size == changes.size
  claim every at in 0..changes.size { is_entry_for(result[at], changes, baselines, at) }

  judged = baselines.map(baseline => outcomes.judge(changes, baseline))
  var entries = List<Entry>()
  for at, change in changes {
    invariant every done in 0..at { is_entry_for(entries[done], changes, baselines, done) }

    verdicts = List.filled_by(baselines.size, n => Verdict {
      platform: baselines[n].platform,
      outcome: judged[n][at],
    })

    entries.push(Entry { change, verdicts })
  }

  entries
}

pub fn Entry.needs_review(self) -> Bool {
  @verdicts.any(verdict => verdict.outcome is :unclear(_) | :held(_))
}
