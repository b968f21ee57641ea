// Links each message to those that it names. A message whose links make no sense gets a problem.
import ./index { Index, Use }
import ./messages { Kind, Message }
import ./platforms { Platform }
import ./problems { Problem }
import ./rules { is_linked }

pub data Change {
  message: Message,
  // The platforms that it's for, leaving out any that have none of the changes that it names.
  platforms: List<Platform>,
  // The positions of the changes that it names. They're all earlier, unless it has a problem.
  reverts: List<Size> = [],
  fixes: List<Size> = [],
  // It can't be classified, and the file can't tell which changes it was meant for.
  may_affect_anything: Bool = false,
}

pub fn Change.is_clear(self) -> Bool { @message.problem is none }

// Whether a message, if it's unclear, leaves open what it affects. This goes by what it names and
// not by its problem, which is only the first that was found.
fn is_open_ended(message: Message, index: Index) -> Bool {
  match message.kind {
    :revert => message.reverts.is_empty() or message.reverts.any(id => index.look_up(id).is_empty())
    :disable =>
      message.features.is_empty() or message.features.any(name => not index.has_feature(name))
    :release => true
    :feat | :fix | :perf | :upkeep | :enable | :unknown => false
  }
}

pub fn link(messages: [Message]) -> List<Change> {
  claim result.size == messages.size
  claim is_linked(result)

  index = Index(messages)
  var changes = List<Change>()
  for at, message in messages {
    platforms = Platform.all.filter(platform => message.is_for(platform))
    var change = Change { message, platforms }
    if index.first_use(message.id) is some(first) and first != at {
      change.message.object(:repeated_id(messages[first].line_number))
    }

    if message.kind.is_switch()
        and message.features.first_where(name => not index.has_feature(name)) is some(name) {
      change.message.object(:unknown_feature(name))
    }

    change.reverts = change.follow(message.reverts, index, changes)

    // A reversal takes effect whatever it's said to fix.
    if message.kind is not :revert { change.fixes = change.follow(message.fixes, index, changes) }
    change.may_affect_anything = not change.is_clear() and is_open_ended(message, index)
    changes.push(change)
  }

  changes
}

// Returns the positions of the messages with these ids, and checks that each can be relied on.
fn Change.follow(edit self, ids: [Text], index: Index, earlier: [Change]) -> List<Size> {
  claim if @is_clear() {
    (old self).is_clear() and every target in result { target < earlier.size }
  }

  claim @reverts == old @reverts

  var targets = List<Size>()
  for id in ids {
    uses = index.look_up(id)
    for use in uses { targets.push(use.at) }
    if reference_problem(@message.kind, id, uses, earlier) is some(problem) {
      @message.object(problem)
    }
  }

  if @is_clear() and not targets.is_empty() {
    @platforms.retain(platform => targets.any(target => earlier[target].platforms.has(platform)))
    if @platforms.is_empty() { @message.object(:no_shared_platform) }
  }

  targets
}

fn reference_problem(kind: Kind, id: Str, uses: [Use], earlier: [Change]) -> Problem? {
  use = uses.first() else return :unknown_reference(id)
  if uses.size > 1 or use.is_repeated { return :ambiguous_reference(id) }
  target = earlier.get(use.at) else return :later_reference(id)
  if not target.is_clear() { return :unclear_reference(id) }
  if can_name(kind, target.message.kind) { none } else { :not_a_change(id) }
}

// A fix to a reversal or a switch wouldn't say which change it repairs, and so whether users had
// it.
fn can_name(kind: Kind, target: Kind) -> Bool {
  if kind is :revert { target is not :release } else { target.is_work() }
}
