// The terms that the claims about linking are stated in. Like those in rules.stet, they're never
// run. `earlier` is the changes above the one in question, which are linked already.
import ./history { Change }
import ./index { is_first_use, is_known_feature, is_used_again, may_mean }
import ./messages { Kind, Message }
import ./platforms { Platform }

// Linking changes nothing in a message, except that it may give it a problem if it had none.
pub spec fn is_kept_in(linked: Message, message: Message) -> Bool {
  linked == Message { ..message, problem: linked.problem }
    and (message.problem is none or linked.problem == message.problem)
}

pub spec fn names(messages: [Message], ids: [Text], at: Int) -> Bool {
  any id in ids { may_mean(messages, id, at) }
}

// The targets are just the messages that the ids may mean.
pub spec fn are_targets(targets: [Size], messages: [Message], ids: [Text]) -> Bool {
  (every target in targets { names(messages, ids, target) })
    and every at in 0..messages.size { not names(messages, ids, at) or targets.has(at) }
}

// The id means one message and no other. That one comes earlier, can be classified, and is of a
// kind that can be reverted or fixed.
pub spec fn is_sound(messages: [Message], earlier: [Change], kind: Kind, id: Text) -> Bool {
  any at in 0..earlier.size {
    may_mean(messages, id, at)
      and not is_used_again(messages, at)
      and (every other in 0..messages.size { other == at or not may_mean(messages, id, other) })
      and earlier[at].message.problem is none
      and if kind is :revert {
        earlier[at].message.kind is not :release
      } else {
        earlier[at].message.kind is :feat | :fix | :perf | :upkeep
      }
  }
}

// The ids name nothing, or something that's for this platform.
pub spec fn reach(messages: [Message], earlier: [Change], ids: [Text], platform: Platform) -> Bool {
  ids.size == 0 or any at in 0..earlier.size {
    names(messages, ids, at) and earlier[at].platforms.has(platform)
  }
}

// A reversal's `Fixes` label has no effect.
pub spec fn fixed_ids(message: Message) -> [Text] {
  if message.kind is :revert { [] } else { message.fixes }
}

// A message is for the platforms that its label allows, and that have something that it names.
pub spec fn is_meant_for(
  message: Message,
  messages: [Message],
  earlier: [Change],
  platform: Platform,
) -> Bool {
  (message.platforms.size == 0 or message.platforms.has(platform))
    and reach(messages, earlier, message.reverts, platform)
    and reach(messages, earlier, fixed_ids(message), platform)
}

pub spec fn can_be_classified(message: Message, messages: [Message], earlier: [Change]) -> Bool {
  message.problem is none
    and (message.id.size == 0 or is_first_use(messages, earlier.size))
    and (message.kind is not :enable | :disable
      or every name in message.features { is_known_feature(messages, name) })
    and (every id in message.reverts { is_sound(messages, earlier, message.kind, id) })
    and (every id in fixed_ids(message) { is_sound(messages, earlier, message.kind, id) })
    and (is_meant_for(message, messages, earlier, :ios)
      or is_meant_for(message, messages, earlier, :android))
}

// A release, or a reversal or a `disable` that has an unreadable label, names nothing, or names
// anything that the file lacks. It may be the message itself, or one that's hidden in it. Any
// message with a second heading just below a mistyped marker counts too.
pub spec fn leaves_open_what_it_affects(message: Message, messages: [Message]) -> Bool {
  message.has_broken_marker
    or is_open_as(message.kind, message, messages)
    or any kind in message.hidden_kinds { is_open_as(kind, message, messages) }
}

spec fn is_open_as(kind: Kind, message: Message, messages: [Message]) -> Bool {
  match kind {
    :release => true
    :revert => message.has_unreadable_label
      or message.reverts.size == 0
      or any id in message.reverts {
        every at in 0..messages.size { not may_mean(messages, id, at) }
      }
    :disable => message.has_unreadable_label
      or message.features.size == 0
      or any name in message.features { not is_known_feature(messages, name) }
    :feat | :fix | :perf | :upkeep | :enable | :unknown => false
  }
}

// The change is what becomes of the message that follows `earlier`.
pub spec fn is_link(change: Change, messages: [Message], earlier: [Change]) -> Bool {
  message = messages.get(earlier.size) else return false
  is_clear = change.message.problem is none
  is_kept_in(change.message, message)
    and is_clear == can_be_classified(message, messages, earlier)
    and change.may_affect_anything
      == (not is_clear and leaves_open_what_it_affects(message, messages))
    and are_targets(change.reverts, messages, message.reverts)
    and are_targets(change.fixes, messages, fixed_ids(message))
    and (not is_clear or every platform: Platform {
      change.platforms.has(platform) == is_meant_for(message, messages, earlier, platform)
    })
}

pub spec fn are_links(changes: [Change], messages: [Message]) -> Bool {
  every at in 0..changes.size { is_link(changes[at], messages, changes[..at]) }
}
