// Decides what each message means for a platform's users, by comparing what they got in the last
// release with what they're about to get.
import ./history { Change }
import ./messages { Kind }
import ./problems { Problem }
import ./releases { Baseline }
import ./snapshot { Cause, Presence }

pub type Outcome =
  | unclear(Problem)
  | added
  | improved
  | fixed
  | folded             // a fix or a speed-up for something that users never had
  | removed(Cause)     // a feature that users had
  | taken_back(Cause)  // a fix or a speed-up that users had
  | out(Cause)
  | reversal
  | upkeep
  | release
  | earlier
  | other_platform

pub type News = added | improved | fixed | removed

// Only an outcome that has news reaches the public notes.
pub fn Outcome.news(self) -> News? {
  match self {
    :added => :added
    :improved => :improved
    :fixed => :fixed
    :removed(_) => :removed
    :unclear(_) | :taken_back(_) | :out(_) | :reversal | :upkeep | :release => none
    :folded | :earlier | :other_platform => none
  }
}

// Returns each change's outcome on the baseline's platform.
pub fn judge(changes: [Change], baseline: Baseline) -> List<Outcome> {
  before = snapshot.presences(changes[..baseline.released], baseline.platform)
  now = snapshot.presences(changes, baseline.platform)
  List.filled_by(changes.size, at => {
    compare(changes[at], before.get(at), now[at], is_about_the_familiar(changes[at], before, now))
  })
}

// Whether a fix or a speed-up concerns something that users had, and still have. One that names
// nothing is taken to concern the app as they know it.
fn is_about_the_familiar(change: Change, before: [Presence], now: [Presence]) -> Bool {
  change.fixes.is_empty()
    or change.fixes.any(target => before.get(target) is some(:live) and now[target] is :live)
}

// `before` is none for a change that came after the last release.
fn compare(change: Change, before: Presence?, now: Presence, is_familiar: Bool) -> Outcome {
  kind = change.message.kind
  if change.message.problem is some(problem) {
    return if before is none { :unclear(problem) } else { :earlier }
  }

  match (before, now) {
    (none, :absent) => :other_platform
    (some(_), :absent) | (some(:live), :live) | (some(:out(_)), :out(_)) => :earlier
    (_, :live) => arrival(kind, is_familiar)
    (some(:live), :out(cause)) => departure(kind, cause)
    (_, :out(cause)) => :out(cause)
  }
}

fn arrival(kind: Kind, is_familiar: Bool) -> Outcome {
  match kind {
    :feat => :added
    :perf => if is_familiar { :improved } else { :folded }
    :fix => if is_familiar { :fixed } else { :folded }
    :upkeep => :upkeep
    :revert => :reversal
    :release => :release
    :unknown => panic("a message of unknown kind has a problem")
  }
}

fn departure(kind: Kind, cause: Cause) -> Outcome {
  if kind is :feat { return :removed(cause) }
  if kind is :fix | :perf { :taken_back(cause) } else { :out(cause) }
}
