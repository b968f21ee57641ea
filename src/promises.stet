// The spec's promises, in its own terms and with hardly any of rules.stet's. Each is proved of any
// outcome that `judge` can give, so they'd catch a mistake that the code and the rules shared.
import ./directives { Directives, words_for }
import ./doubts { is_unclear, leads_to, may_undo, settles, unsettles }
import ./history { Change }
import ./links { are_links, is_link }
import ./messages { Kind, Message, is_well_read }
import ./omissions { is_omitted }
import ./outcomes { Outcome, is_right }
import ./platforms { Platform }
import ./releases { Baseline, is_baseline }
import ./replacements { are_alike }
import ./request_numbers { without_numbers }
import ./rules { users_had, users_have }

// `reversal` is a sound reversal of `target` on this platform, and nothing reverts it in turn.
pub spec fn has_last_word(
  changes: [Change],
  platform: Platform,
  reversal: Int,
  target: Int,
) -> Bool {
  0 <= target < reversal < changes.size
    and changes[reversal].message.problem is none
    and changes[reversal].platforms.has(platform)
    and changes[reversal].reverts.has(target)
    and every change in changes { not change.reverts.has(reversal) }
}

// The two changes have the same summary, request numbers aside, or would have the same line in the
// public notes.
pub spec fn read_alike(changes: [Change], directives: Directives, at: Int, other: Int) -> Bool {
  one = changes.get(at)?.message else return false
  two = changes.get(other)?.message else return false
  without_numbers(one.summary) == without_numbers(two.summary)
    or words_for(one, directives.get(at)) == words_for(two, directives.get(other))
}

// The rules leave no choice, except in which of several unclear messages a held change points to.
pub proof fn only_one_outcome_is_right(
  changes: [Change],
  directives: Directives,
  baseline: Baseline,
  at: Size,
  one: Outcome,
  other: Outcome,
) {
  require is_right(one, changes, directives, baseline, at),
    is_right(other, changes, directives, baseline, at)
  claim one == other or (one is :held(_) and other is :held(_))
}

pub proof fn undone_change_is_not_announced(
  changes: [Change],
  directives: Directives,
  baseline: Baseline,
  at: Size,
  outcome: Outcome,
  reversal: Size,
) {
  require is_right(outcome, changes, directives, baseline, at), at >= baseline.released
  require has_last_word(changes, baseline.platform, reversal, at)
  claim outcome.news() is none
}

pub proof fn undoing_the_reversal_brings_it_back(
  changes: [Change],
  directives: Directives,
  baseline: Baseline,
  at: Size,
  outcome: Outcome,
  reversal: Size,
  restoration: Size,
) {
  require is_right(outcome, changes, directives, baseline, at),
    baseline.released <= at < changes.size
  require every change in changes { change.message.problem is none }
  require changes[at].message.kind is :feat, changes[at].platforms.has(baseline.platform)
  require changes[at].message.features.is_empty(), changes[at].fixes.is_empty()
  require every other in 0..changes.size { changes[other].reverts.has(at) == (other == reversal) }
  require has_last_word(changes, baseline.platform, restoration, reversal)
  claim outcome is :added | :replaces(_)
    or (outcome is :omitted(_) and directives.get(at) is some(:omit(_)))
  claim if outcome is :replaces(lost) {
    lost < baseline.released and read_alike(changes, directives, lost, at)
  }
}

pub proof fn fix_to_unreleased_work_is_not_announced(
  changes: [Change],
  directives: Directives,
  baseline: Baseline,
  at: Size,
  outcome: Outcome,
) {
  require is_right(outcome, changes, directives, baseline, at), at < changes.size
  require changes[at].message.kind is :fix, not changes[at].fixes.is_empty()
  require every target in changes[at].fixes { target >= baseline.released }
  claim outcome.news() is none
}

// Some `feat` has the feature, and each that does is hidden in another message, is unreleased, is
// for another platform or is undone. It doesn't matter what else has gone out with that label.
pub proof fn fix_to_feature_that_users_lack_is_not_announced(
  changes: [Change],
  directives: Directives,
  baseline: Baseline,
  at: Size,
  outcome: Outcome,
  feature: Text,
) {
  require is_right(outcome, changes, directives, baseline, at), at < changes.size
  require changes[at].message.kind is :fix | :perf
  require changes[at].fixes.is_empty(), changes[at].message.features.has(feature)
  require any change in changes {
    change.message.may_be(:feat) and change.message.features.has(feature)
  }

  require every other in 0..changes.size {
    if changes[other].message.kind is :feat and changes[other].message.features.has(feature) {
      other >= baseline.released
        or not changes[other].platforms.has(baseline.platform)
        or any by in 0..changes.size { has_last_word(changes, baseline.platform, by, other) }
    }
  }

  claim outcome.news() is none
}

// Nothing with the feature has been released, and a message that has it is or may be more than a
// fix. That one may need review, or be hidden in another.
pub proof fn fix_to_unreleased_feature_is_not_announced(
  changes: [Change],
  directives: Directives,
  baseline: Baseline,
  at: Size,
  outcome: Outcome,
  feature: Text,
  kind: Kind,
) {
  require is_right(outcome, changes, directives, baseline, at), at < changes.size
  require changes[at].message.kind is :fix | :perf
  require changes[at].fixes.is_empty(), changes[at].message.features.has(feature)
  require kind is :feat | :upkeep | :unknown
  require any change in changes {
    change.message.may_be(kind) and change.message.features.has(feature)
  }

  require every other in 0..changes.size {
    if changes[other].message.features.has(feature) { other >= baseline.released }
  }

  claim outcome.news() is none
}

// If the file has nothing that a fix could be about, it's never left out as being about something
// that users lack.
pub proof fn fix_behind_its_own_switch_is_not_missed(
  changes: [Change],
  directives: Directives,
  baseline: Baseline,
  at: Size,
  outcome: Outcome,
) {
  require is_right(outcome, changes, directives, baseline, at),
    at < changes.size,
    changes[at].fixes.is_empty()
  require every change in changes, feature in changes[at].message.features {
    if change.message.features.has(feature) {
      change.message.kind is :fix | :perf | :enable | :disable | :revert
        and change.message.hidden_kinds.is_empty()
    }
  }

  claim outcome is not :folded | :orphaned
}

// Users had a `feat` that the fix names, or that has all its features if it names nothing. It
// doesn't matter what has become of that `feat` since.
pub proof fn testers_are_not_told_that_users_never_had_what_they_did(
  changes: [Change],
  directives: Directives,
  baseline: Baseline,
  at: Size,
  outcome: Outcome,
  feat: Size,
) {
  require is_right(outcome, changes, directives, baseline, at), feat < at < changes.size
  require changes[feat].message.kind is :feat, changes[feat].fixes.is_empty()
  require users_had(changes, baseline.platform, baseline.released, feat)
  require changes[at].fixes.has(feat)
    or (changes[at].fixes.is_empty() and every feature in changes[at].message.features {
      changes[feat].message.features.has(feature)
    })

  claim outcome is not :folded
}

pub proof fn feature_that_was_never_on_is_not_announced(
  changes: [Change],
  directives: Directives,
  baseline: Baseline,
  at: Size,
  outcome: Outcome,
  feature: Text,
) {
  require is_right(outcome, changes, directives, baseline, at), at < changes.size
  require changes[at].message.features.has(feature)
  require every change in changes {
    not (change.message.kind is :enable and change.message.features.has(feature))
  }

  claim outcome.news() is none
}

pub proof fn other_platform_is_not_announced(
  changes: [Change],
  directives: Directives,
  baseline: Baseline,
  at: Size,
  outcome: Outcome,
) {
  require is_right(outcome, changes, directives, baseline, at), at < changes.size
  require not changes[at].platforms.has(baseline.platform)
  claim outcome.news() is none
}

pub proof fn nothing_is_both_new_and_gone(
  changes: [Change],
  directives: Directives,
  baseline: Baseline,
  at: Size,
  outcome: Outcome,
  other: Size,
  other_outcome: Outcome,
) {
  require is_right(outcome, changes, directives, baseline, at), at < changes.size
  require is_right(other_outcome, changes, directives, baseline, other), other < changes.size
  require read_alike(changes, directives, at, other)
  claim not (outcome.news() == :added and other_outcome.news() == :removed)
}

pub proof fn feature_that_users_have_is_not_called_gone(
  changes: [Change],
  directives: Directives,
  baseline: Baseline,
  at: Size,
  outcome: Outcome,
  other: Size,
) {
  require is_right(outcome, changes, directives, baseline, at),
    at < changes.size,
    other < changes.size
  require changes[other].message.kind is :feat, users_have(changes, baseline.platform, other)
  require read_alike(changes, directives, at, other)
  claim outcome.news() != :removed
}

pub proof fn nothing_is_announced_while_a_message_may_affect_anything(
  changes: [Change],
  directives: Directives,
  baseline: Baseline,
  at: Size,
  outcome: Outcome,
  unclear: Size,
) {
  require is_right(outcome, changes, directives, baseline, at)
  require baseline.released <= unclear < changes.size, changes[unclear].may_affect_anything
  claim outcome.news() is none
}

// `plain` is what becomes of the change when nothing is reworded or omitted.
pub proof fn directives_never_get_a_change_announced(
  changes: [Change],
  directives: Directives,
  no_directives: Directives,
  baseline: Baseline,
  at: Size,
  outcome: Outcome,
  plain: Outcome,
) {
  require is_right(outcome, changes, directives, baseline, at)
  require is_right(plain, changes, no_directives, baseline, at), no_directives.is_empty()
  claim outcome.news() is none or outcome == plain

  nothing_is_omitted(changes, no_directives, at)
}

// The change has an `omit`, or is reached from one through the `Fixes` labels of those in `chain`.
pub spec fn descends_from_omit(
  changes: [Change],
  directives: Directives,
  chain: [Size],
  at: Int,
) -> Bool {
  if not 0 <= at < changes.size { return false }
  fixed = chain.last() else return directives.get(at) is some(:omit(_))
  fixed < at
    and changes[at].fixes.has(fixed)
    and descends_from_omit(changes, directives, chain[..chain.size - 1], fixed)
}

pub proof fn omitted_change_and_its_follow_ups_are_not_announced(
  changes: [Change],
  directives: Directives,
  baseline: Baseline,
  at: Size,
  outcome: Outcome,
  chain: [Size],
) {
  require is_right(outcome, changes, directives, baseline, at)
  require descends_from_omit(changes, directives, chain, at)
  claim outcome.news() is none and outcome is not :held(_)

  descendant_is_omitted(changes, directives, chain, at)
}

proof fn descendant_is_omitted(changes: [Change], directives: Directives, chain: [Size], at: Int) {
  require descends_from_omit(changes, directives, chain, at)
  claim is_omitted(changes, directives, at)

  fixed = chain.last() else return
  descendant_is_omitted(changes, directives, chain[..chain.size - 1], fixed)
}

// Users still get an omitted change, so no other verdict depends on an `omit`.
pub proof fn omitting_only_changes_what_would_be_announced_or_held(
  changes: [Change],
  directives: Directives,
  rewordings: Directives,
  baseline: Baseline,
  at: Size,
  outcome: Outcome,
  plain: Outcome,
) {
  require every other: Int {
    rewordings.get(other)
      == if directives.get(other) is some(:omit(_)) { none } else { directives.get(other) }
  }

  require is_right(outcome, changes, directives, baseline, at)
  require is_right(plain, changes, rewordings, baseline, at)
  claim outcome == plain
    or (outcome is :held(_) and plain is :held(_))
    or (outcome is :omitted(_) and (plain.news() is not none or plain is :held(_)))

  nothing_is_omitted(changes, rewordings, at)
  prove every one in 0..changes.size, two in 0..changes.size {
    are_alike(changes, directives, one, two) == are_alike(changes, rewordings, one, two)
  }
}

proof fn nothing_is_omitted(changes: [Change], directives: Directives, at: Int) {
  require every other: Int { directives.get(other) is not some(:omit(_)) }
  claim not is_omitted(changes, directives, at)
  decreases at

  if not 0 <= at < changes.size { return }
  prove every target in changes[at].fixes {
    if target < at { not is_omitted(changes, directives, target) }
  } by {
    nothing_is_omitted(changes, directives, target)
  }
}

// The rest start from the messages as they're written, and so cover linking and the last release.

// The outcome is one that the report can give the message, with no `--since`.
pub spec fn is_outcome(
  outcome: Outcome,
  messages: [Message],
  changes: [Change],
  directives: Directives,
  baseline: Baseline,
  at: Int,
) -> Bool {
  changes.size == messages.size
    and are_links(changes, messages)
    and is_baseline(baseline, changes, none)
    and is_right(outcome, changes, directives, baseline, at)
}

// This holds whether or not the reversal can be classified. It's the file's last message, so that
// nothing undoes it.
pub proof fn change_that_a_reversal_names_is_not_announced(
  messages: [Message],
  changes: [Change],
  directives: Directives,
  baseline: Baseline,
  at: Size,
  outcome: Outcome,
  reversal: Message,
) {
  require is_outcome(outcome, messages, changes, directives, baseline, at),
    baseline.released <= at < messages.size
  require messages.last() == reversal, reversal.kind is :revert, reversal.platforms.is_empty()
  require messages[at].id.size > 0, reversal.reverts.has(messages[at].id)
  claim outcome.news() is none
}

pub proof fn change_that_an_unclear_message_names_is_not_announced(
  messages: [Message],
  changes: [Change],
  directives: Directives,
  baseline: Baseline,
  at: Size,
  outcome: Outcome,
  unclear: Size,
) {
  require is_outcome(outcome, messages, changes, directives, baseline, at), at < messages.size
  require unclear < messages.size, messages[unclear].problem is not none
  require messages[at].id.size > 0, messages[unclear].reverts.has(messages[at].id)
  claim outcome.news() is none

  if is_unclear(changes, at) { return }
  prove leads_to(changes, baseline.platform, unclear, at)
}

pub proof fn feature_that_an_unclear_disable_names_is_not_announced(
  messages: [Message],
  changes: [Change],
  directives: Directives,
  baseline: Baseline,
  at: Size,
  outcome: Outcome,
  unclear: Size,
  feature: Text,
) {
  require is_outcome(outcome, messages, changes, directives, baseline, at), at < messages.size
  require unclear < messages.size,
    messages[unclear].problem is not none,
    messages[unclear].kind is :disable or messages[unclear].hidden_kinds.has(:disable)
  require messages[unclear].features.has(feature), messages[at].features.has(feature)
  require every later in unclear + 1..messages.size {
    messages[later].kind is :feat | :fix | :perf | :upkeep
      or not messages[later].features.has(feature)
  }

  claim outcome.news() is none

  prove is_link(changes[at], messages, changes[..at])
  prove is_link(changes[unclear], messages, changes[..unclear])
  prove every later in unclear + 1..changes.size {
    not settles(changes, baseline.platform, feature, later)
  }

  prove leads_to(changes, baseline.platform, unclear, at)
}

pub proof fn unclear_release_or_nameless_reversal_holds_all_news(
  messages: [Message],
  changes: [Change],
  directives: Directives,
  baseline: Baseline,
  at: Size,
  outcome: Outcome,
  unclear: Size,
) {
  require is_outcome(outcome, messages, changes, directives, baseline, at)
  require baseline.released <= unclear < messages.size, messages[unclear].problem is not none
  require messages[unclear].kind is :release
    or messages[unclear].hidden_kinds.has(:release)
    or (messages[unclear].kind is :revert and messages[unclear].reverts.is_empty())
  claim outcome.news() is none
}

// It doesn't matter what the message names, which platform it's for, or what its first problem is.
pub proof fn reversal_or_disable_with_unreadable_label_holds_all_news(
  messages: [Message],
  changes: [Change],
  directives: Directives,
  baseline: Baseline,
  at: Size,
  outcome: Outcome,
  unclear: Size,
  first_line: Str,
) {
  require is_outcome(outcome, messages, changes, directives, baseline, at)
  require baseline.released <= unclear < messages.size, is_well_read(messages[unclear], first_line)
  require messages[unclear].kind is :revert | :disable
    or any kind in messages[unclear].hidden_kinds { kind is :revert | :disable }
  require messages[unclear].has_unreadable_label
  claim outcome.news() is none
}

// It doesn't matter what either of the joined messages is, or what their labels name.
pub proof fn broken_marker_holds_all_news(
  messages: [Message],
  changes: [Change],
  directives: Directives,
  baseline: Baseline,
  at: Size,
  outcome: Outcome,
  unclear: Size,
  first_line: Str,
) {
  require is_outcome(outcome, messages, changes, directives, baseline, at)
  require baseline.released <= unclear < messages.size, is_well_read(messages[unclear], first_line)
  require messages[unclear].has_broken_marker
  claim outcome.news() is none
}

// A stray line such as "tweak spacing" can't keep the notes from going out.
pub proof fn unclear_message_with_no_labels_holds_nothing(
  messages: [Message],
  changes: [Change],
  directives: Directives,
  baseline: Baseline,
  at: Size,
  outcome: Outcome,
  unclear: Size,
) {
  require is_outcome(outcome, messages, changes, directives, baseline, at), unclear < messages.size
  require messages[unclear].kind is not :revert | :disable | :release
  require every kind in messages[unclear].hidden_kinds { kind is not :revert | :disable | :release }
  require messages[unclear].reverts.is_empty(), messages[unclear].features.is_empty()
  require not messages[unclear].has_broken_marker
  claim outcome != :held(unclear)

  prove is_link(changes[unclear], messages, changes[..unclear])

  leads_nowhere(changes, baseline.platform, unclear, at)
}

// The release is the file's last message, so users have all that they're going to get.
pub proof fn nothing_is_announced_again_after_a_release(
  messages: [Message],
  changes: [Change],
  directives: Directives,
  baseline: Baseline,
  at: Size,
  outcome: Outcome,
  release: Message,
) {
  require is_outcome(outcome, messages, changes, directives, baseline, at)
  require messages.last() == release, release.kind is :release, release.problem is none
  require release.platforms.is_empty() or release.platforms.has(baseline.platform)
  require release.reverts.is_empty(), release.fixes.is_empty()
  require every message in messages[..messages.size - 1] { message.id != release.id }
  claim outcome.news() is none
}

// These lemmas follow a message with no labels along each route that a doubt can take.

proof fn leads_nowhere(changes: [Change], platform: Platform, by: Int, at: Int) {
  require 0 <= by < changes.size,
    changes[by].reverts.size == 0,
    changes[by].message.features.size == 0
  require every other in 0..changes.size {
    is_unclear(changes, other)
      or every target in changes[other].fixes { not is_unclear(changes, target) }
  }

  claim is_unclear(changes, at) or not leads_to(changes, platform, by, at)
  decreases at

  if not 0 <= at < changes.size { return }
  undoes_only_itself(changes, by, at)
  prove every feature in changes[at].message.features {
    not unsettles(changes, platform, by, feature, changes.size)
  } by {
    unsettles_nothing(changes, platform, by, feature, changes.size)
  }

  prove every target in changes[at].fixes {
    if target < at {
      is_unclear(changes, target) or not leads_to(changes, platform, by, target)
    }
  } by {
    leads_nowhere(changes, platform, by, target)
  }
}

proof fn undoes_only_itself(changes: [Change], by: Int, at: Int) {
  require 0 <= by < changes.size, changes[by].reverts.size == 0
  claim if may_undo(changes, by, at) { at == by }
  decreases changes.size - at

  if not 0 <= at < changes.size { return }
  prove every later in at + 1..changes.size { later == by or not may_undo(changes, by, later) } by {
    undoes_only_itself(changes, by, later)
  }
}

proof fn unsettles_nothing(
  changes: [Change],
  platform: Platform,
  by: Int,
  feature: Text,
  count: Int,
) {
  require 0 <= by < changes.size,
    changes[by].reverts.size == 0,
    changes[by].message.features.size == 0
  claim not unsettles(changes, platform, by, feature, count)

  if count <= 0 { return }
  undoes_only_itself(changes, by, count - 1)
  unsettles_nothing(changes, platform, by, feature, count - 1)
}
