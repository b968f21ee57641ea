// Decides what each message means for users. Both documents are written from these decisions.
import ./history
import ./messages { Message }
import ./platforms { Platform }
import ./problems { Problem }
import ./releases { Baseline }

pub type News = added | improved | fixed

pub type Outcome = unclear(Problem) | announced(News) | upkeep | release | earlier | other_platform

pub data Verdict { platform: Platform, outcome: Outcome }

// A message, with a verdict for each platform that the notes are for.
pub data Entry { message: Message, verdicts: List<Verdict> }

pub data Report { baselines: List<Baseline>, entries: List<Entry> }

// The report starts from the release named `since`, or else from the last one.
pub fn report(messages: [Message], platforms: [Platform], since: Str?) -> Report {
  changes = history.link(messages)
  var entries = changes.map(change => Entry { message: change.message, verdicts: [] })
  baselines = platforms.map(platform => releases.baseline(changes, platform, since))
  for baseline in baselines {
    for at, outcome in judge(changes.map(change => change.message), baseline) {
      entries[at].verdicts.push(Verdict { platform: baseline.platform, outcome })
    }
  }

  Report { baselines, entries }
}

// Returns each message's outcome on one platform.
fn judge(messages: [Message], baseline: Baseline) -> List<Outcome> {
  List.filled_by(
    messages.size,
    at => outcome_of(messages[at], baseline.platform, at < baseline.released),
  )
}

pub fn Entry.needs_review(self) -> Bool { @verdicts.any(verdict => verdict.outcome is :unclear(_)) }

fn outcome_of(message: Message, platform: Platform, is_old: Bool) -> Outcome {
  if is_old { return :earlier }
  if message.problem is some(problem) { return :unclear(problem) }
  if not message.is_for(platform) { return :other_platform }
  match message.kind {
    :feat => :announced(:added)
    :perf => :announced(:improved)
    :fix => :announced(:fixed)
    :upkeep | :revert => :upkeep
    :release => :release
    :unknown => panic("a message of unknown kind has a problem")
  }
}
