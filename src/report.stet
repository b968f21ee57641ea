// Gathers each message's outcomes on all platforms. Both documents are written from a Report.
import ./history { Change }
import ./messages
import ./outcomes { Outcome }
import ./platforms { Platform }
import ./releases { Baseline }

pub data Verdict { platform: Platform, outcome: Outcome }

// A change, with a verdict for each platform that the notes are for.
pub data Entry { change: Change, verdicts: List<Verdict> }

// There's an entry for each message, in the file's order.
pub data Report { baselines: List<Baseline>, entries: List<Entry> }

// The report starts from the release named `since`, or else from the last one.
pub fn Report.new(text: Str, platforms: [Platform], since: Str?) -> Report {
  changes = history.link(messages.parse(text))
  baselines = platforms.map(platform => releases.baseline(changes, platform, since))
  judged = baselines.map(baseline => outcomes.judge(changes, baseline))
  var entries = List<Entry>()
  for at, change in take changes {
    verdicts = List.filled_by(platforms.size, n => Verdict {
      platform: platforms[n],
      outcome: judged[n][at],
    })

    entries.push(Entry { change, verdicts })
  }

  Report { baselines, entries }
}

pub fn Entry.needs_review(self) -> Bool {
  @verdicts.any(verdict => verdict.outcome is :unclear(_) | :held(_))
}
