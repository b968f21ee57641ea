// Decides what each message means for users. Both documents are written from these decisions.
import ./messages { Message }
import ./problems { Problem }

pub type News = added | improved | fixed

pub type Outcome = unclear(Problem) | announced(News) | upkeep

pub data Entry { message: Message, outcome: Outcome }

pub fn judge(messages: [Message]) -> List<Entry> {
  messages.map(message => Entry { message, outcome: outcome_of(message) })
}

pub fn Entry.needs_review(self) -> Bool { @outcome is :unclear(_) }

fn outcome_of(message: Message) -> Outcome {
  if message.problem is some(problem) { return :unclear(problem) }
  match message.kind {
    :feat => :announced(:added)
    :perf => :announced(:improved)
    :fix => :announced(:fixed)
    :upkeep => :upkeep
    :unknown => panic("a message of unknown kind has a problem")
  }
}
