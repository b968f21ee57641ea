// Decides what each message means for users. Both documents are written from these decisions.
import ./messages { Message }
import ./platforms { Platform }
import ./problems { Problem }

pub type News = added | improved | fixed

pub type Outcome = unclear(Problem) | announced(News) | upkeep | other_platform

pub data Verdict { platform: Platform, outcome: Outcome }

// A message, with a verdict for each platform that the notes are for.
pub data Entry { message: Message, verdicts: List<Verdict> }

pub fn judge(messages: [Message], platforms: [Platform]) -> List<Entry> {
  messages.map(message => Entry {
    message,
    verdicts: platforms.map(platform => Verdict {
      platform,
      outcome: outcome_of(message, platform),
    }),
  })
}

pub fn Entry.needs_review(self) -> Bool { @verdicts.any(verdict => verdict.outcome is :unclear(_)) }

fn outcome_of(message: Message, platform: Platform) -> Outcome {
  if message.problem is some(problem) { return :unclear(problem) }
  if not message.is_for(platform) { return :other_platform }
  match message.kind {
    :feat => :announced(:added)
    :perf => :announced(:improved)
    :fix => :announced(:fixed)
    :upkeep => :upkeep
    :unknown => panic("a message of unknown kind has a problem")
  }
}
