// Links each message to those that it names. A message whose links make no sense gets a problem.
import ./index { Index, Use }
import ./links {
  are_links, are_targets, is_kept_in, is_link, is_sound, leaves_open_what_it_affects, reach,
}
import ./messages { Kind, Message }
import ./platforms { Platform }
import ./problems { Problem }
import ./rules { is_linked }

pub data Change {
  message: Message,
  // The platforms that it's for, leaving out any that have none of the changes that it names.
  platforms: List<Platform>,
  // The positions of the changes that it names. They're all earlier, unless it has a problem.
  reverts: List<Size> = [],
  fixes: List<Size> = [],
  // It can't be classified, and the file can't tell which changes it was meant for.
  may_affect_anything: Bool = false,
}

pub fn Change.is_clear(self) -> Bool { @message.problem is none }

// Whether a message, if it's unclear, leaves open what it affects. This goes by its labels and
// not by its problem, which is only the first that was found.
fn is_open_ended(message: Message, index: Index) -> Bool {
  claim result == leaves_open_what_it_affects(message, index.messages)

  is_open_reversal = message.may_be(:revert)
    and (message.has_unreadable_label
      or message.reverts.is_empty()
      or message.reverts.any(id => index.look_up(id).is_empty()))
  is_open_switch = message.may_be(:disable)
    and (message.has_unreadable_label
      or message.features.is_empty()
      or message.features.any(name => not index.has_feature(name)))
  message.has_broken_marker or message.may_be(:release) or is_open_reversal or is_open_switch
}

pub fn link(messages: [Message]) -> List<Change> {
  claim result.size == messages.size and are_links(result, messages)
  claim is_linked(result)

  index = Index(messages)
  var changes = List<Change>()
  for at in 0..messages.size {
    invariant changes.size == at and are_links(changes, messages)

    changes.push(link_next(messages, index, changes))
  }

  changes
}

// Links the message that follows those that are linked already.
fn link_next(messages: [Message], index: Index, earlier: [Change]) -> Change {
  proved require index.messages == messages and earlier.size < messages.size
  claim is_link(result, messages, earlier)
  claim if result.is_clear() {
    not result.may_affect_anything
      and (every target in result.reverts { target < earlier.size })
      and every target in result.fixes { target < earlier.size }
  }

  message = messages[earlier.size]
  platforms = Platform.all.filter(platform => message.is_for(platform))
  var change = Change { message, platforms }
  if index.first_use(message.id) is some(first) and first != earlier.size {
    change.message.object(:repeated_id(messages[first].line_number))
  }

  if message.kind.is_switch()
      and message.features.first_where(name => not index.has_feature(name)) is some(name) {
    change.message.object(:unknown_feature(name))
  }

  change.reverts = change.follow(message.reverts, index, earlier)

  // A reversal takes effect whatever it's said to fix.
  if message.kind is not :revert { change.fixes = change.follow(message.fixes, index, earlier) }
  change.may_affect_anything = not change.is_clear() and is_open_ended(message, index)
  change
}

// Returns the positions of the messages with these ids, and checks that each can be relied on.
fn Change.follow(edit self, ids: [Text], index: Index, earlier: [Change]) -> List<Size> {
  claim if @is_clear() {
    (old self).is_clear() and every target in result { target < earlier.size }
  }

  claim @reverts == old @reverts and @fixes == old @fixes and is_kept_in(@message, old @message)
  claim are_targets(result, index.messages, ids)
  claim @is_clear()
    == ((old self).is_clear()
      and (every id in ids { is_sound(index.messages, earlier, @message.kind, id) })
      and (ids.size == 0
        or any platform in old @platforms { reach(index.messages, earlier, ids, platform) }))
  claim if @is_clear() {
    every platform: Platform {
      @platforms.has(platform)
        == ((old @platforms).has(platform) and reach(index.messages, earlier, ids, platform))
    }
  }

  var targets = List<Size>()
  for n, id in ids {
    invariant are_targets(targets, index.messages, ids[..n])
    invariant @is_clear()
      == ((old self).is_clear()
        and every done in ids[..n] { is_sound(index.messages, earlier, @message.kind, done) })

    uses = index.look_up(id)
    for use in uses { targets.push(use.at) }
    if reference_problem(@message.kind, id, uses, earlier) is some(problem) {
      @message.object(problem)
    }
  }

  if @is_clear() and not targets.is_empty() {
    @platforms.retain(platform => targets.any(target => earlier[target].platforms.has(platform)))
    if @platforms.is_empty() { @message.object(:no_shared_platform) }
  }

  targets
}

fn reference_problem(kind: Kind, id: Str, uses: [Use], earlier: [Change]) -> Problem? {
  use = uses.first() else return :unknown_reference(id)
  if uses.size > 1 or use.is_repeated { return :ambiguous_reference(id) }
  target = earlier.get(use.at) else return :later_reference(id)
  if not target.is_clear() { return :unclear_reference(id) }
  if can_name(kind, target.message.kind) { none } else { :not_a_change(id) }
}

// A fix to a reversal or a switch wouldn't say which change it repairs, and so whether users had
// it.
fn can_name(kind: Kind, target: Kind) -> Bool {
  if kind is :revert { target is not :release } else { target.is_work() }
}
