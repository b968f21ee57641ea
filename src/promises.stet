// The spec's promises, in its own terms and without those of rules.stet. Each is proved of any
// outcome that `judge` can give, so they'd catch a mistake that the code and the rules shared.
import ./history { Change }
import ./outcomes { Outcome, is_right }
import ./platforms { Platform }
import ./releases { Baseline }

// `reversal` is a sound reversal of `target` on this platform, and nothing reverts it in turn.
pub spec fn has_last_word(
  changes: [Change],
  platform: Platform,
  reversal: Int,
  target: Int,
) -> Bool {
  0 <= target < reversal < changes.size
    and changes[reversal].message.problem is none
    and changes[reversal].platforms.has(platform)
    and changes[reversal].reverts.has(target)
    and every change in changes { not change.reverts.has(reversal) }
}

// The rules leave no choice, except in which of several unclear messages a held change points to.
pub proof fn only_one_outcome_is_right(
  changes: [Change],
  baseline: Baseline,
  at: Size,
  one: Outcome,
  other: Outcome,
) {
  require is_right(one, changes, baseline, at), is_right(other, changes, baseline, at)
  claim one == other or (one is :held(_) and other is :held(_))
}

pub proof fn undone_change_is_not_announced(
  changes: [Change],
  baseline: Baseline,
  at: Size,
  outcome: Outcome,
  reversal: Size,
) {
  require is_right(outcome, changes, baseline, at), at >= baseline.released
  require has_last_word(changes, baseline.platform, reversal, at)
  claim outcome.news() is none
}

pub proof fn undoing_the_reversal_brings_it_back(
  changes: [Change],
  baseline: Baseline,
  at: Size,
  outcome: Outcome,
  reversal: Size,
  restoration: Size,
) {
  require is_right(outcome, changes, baseline, at), baseline.released <= at < changes.size
  require every change in changes { change.message.problem is none }
  require changes[at].message.kind is :feat, changes[at].platforms.has(baseline.platform)
  require changes[at].message.features.is_empty(), changes[at].fixes.is_empty()
  require every other in 0..changes.size { changes[other].reverts.has(at) == (other == reversal) }
  require has_last_word(changes, baseline.platform, restoration, reversal)
  claim outcome is :added | :replaces(_)
  claim if outcome is :replaces(lost) {
    lost < baseline.released and changes[lost].message.summary == changes[at].message.summary
  }
}

pub proof fn fix_to_unreleased_work_is_not_announced(
  changes: [Change],
  baseline: Baseline,
  at: Size,
  outcome: Outcome,
) {
  require is_right(outcome, changes, baseline, at), at < changes.size
  require changes[at].message.kind is :fix, not changes[at].fixes.is_empty()
  require every target in changes[at].fixes { target >= baseline.released }
  claim outcome.news() is none
}

pub proof fn feature_that_was_never_on_is_not_announced(
  changes: [Change],
  baseline: Baseline,
  at: Size,
  outcome: Outcome,
  feature: Text,
) {
  require is_right(outcome, changes, baseline, at), at < changes.size
  require changes[at].message.features.has(feature)
  require every change in changes {
    not (change.message.kind is :enable and change.message.features.has(feature))
  }

  claim outcome.news() is none
}

pub proof fn other_platform_is_not_announced(
  changes: [Change],
  baseline: Baseline,
  at: Size,
  outcome: Outcome,
) {
  require is_right(outcome, changes, baseline, at), at < changes.size
  require not changes[at].platforms.has(baseline.platform)
  claim outcome.news() is none
}

pub proof fn nothing_is_both_new_and_gone(
  changes: [Change],
  baseline: Baseline,
  at: Size,
  outcome: Outcome,
  other: Size,
  other_outcome: Outcome,
) {
  require is_right(outcome, changes, baseline, at), at < changes.size
  require is_right(other_outcome, changes, baseline, other), other < changes.size
  require changes[at].message.summary == changes[other].message.summary
  claim not (outcome.news() == :added and other_outcome.news() == :removed)
}

pub proof fn nothing_is_announced_while_a_message_may_affect_anything(
  changes: [Change],
  baseline: Baseline,
  at: Size,
  outcome: Outcome,
  unclear: Size,
) {
  require is_right(outcome, changes, baseline, at)
  require baseline.released <= unclear < changes.size, changes[unclear].may_affect_anything
  claim outcome.news() is none
}
