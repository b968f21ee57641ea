// Finds the messages that an id means, and the features that the file's changes have.
import ./messages { Message }

// The message has an id, and none above it has the same.
pub spec fn is_first_use(messages: [Message], at: Int) -> Bool {
  0 <= at < messages.size
    and messages[at].id.size > 0
    and every above in 0..at { messages[above].id != messages[at].id }
}

pub spec fn is_used_again(messages: [Message], at: Int) -> Bool {
  0 <= at < messages.size
    and any below in at + 1..messages.size { messages[below].id == messages[at].id }
}

pub spec fn is_git_hash(id: [u8]) -> Bool {
  (id.size == 40 or id.size == 64) and every digit in id { digit is '0'..='9' | 'a'..='f' }
}

// A label's `id` means the first message with that id. If there's none, seven digits or more may
// mean any git hash that starts with them.
pub spec fn may_mean(messages: [Message], id: [u8], at: Int) -> Bool {
  if not is_first_use(messages, at) { return false }
  own = messages[at].id
  own == id
    or (id.size >= 7
      and is_git_hash(own)
      and own.starts_with(id)
      and every message in messages { message.id != id })
}

pub spec fn is_known_feature(messages: [Message], name: Text) -> Bool {
  any message in messages {
    message.kind is :feat | :fix | :perf | :upkeep and message.features.has(name)
  }
}

// Where an id is first used, and whether it's used again.
pub data Use { at: Size, is_repeated: Bool = false }

pub spec fn is_use(use: Use, messages: [Message]) -> Bool {
  is_first_use(messages, use.at) and use.is_repeated == is_used_again(messages, use.at)
}

spec fn are_uses(uses: Map<Text, Use>, messages: [Message]) -> Bool {
  (every id, use in uses { is_use(use, messages) and messages[use.at].id == id })
    and every message in messages { message.id.size == 0 or uses.has(message.id) }
}

spec fn is_ascending(hashes: [Text]) -> Bool {
  every n in 0..hashes.size, m in 0..n { hashes[m] < hashes[n] }
}

pub type Index {
  pub readonly messages: ProofOnly<List<Message>>,
  uses: Map<Text, Use>,
  hashes: List<Text>,
  features: Set<Text>,
}
  claim are_uses(@uses, @messages)
  claim is_ascending(@hashes)
  claim every hash in @hashes { @uses.has(hash) and is_git_hash(hash) }
  claim every id, _ in @uses { not is_git_hash(id) or @hashes.has(id) }
  claim every name: Text { @features.has(name) == is_known_feature(@messages, name) }

const hex_digits = ascii_set("0123456789abcdef")
const shortest_hash = 7  // as git abbreviates them, and as in export.sh

fn is_whole_hash(id: Str) -> Bool {
  claim result == is_git_hash(id)

  id.size is 40 | 64 and id.bytes.all(digit => hex_digits.has(digit))
}

pub fn Index.new(messages: [Message]) -> Index {
  claim result.messages == messages

  var uses = Map<Text, Use>(), features = Set<Text>()
  for at, message in messages {
    invariant every id, use in uses {
      use.at < at
        and is_first_use(messages, use.at)
        and messages[use.at].id == id
        and use.is_repeated == any below in use.at + 1..at { messages[below].id == id }
    }

    invariant every above in 0..at { messages[above].id.size == 0 or uses.has(messages[above].id) }
    invariant every name: Text { features.has(name) == is_known_feature(messages[..at], name) }

    if message.kind.is_work() { features.extend(message.features) }
    if message.id.is_empty() { continue }
    edit use = uses.get_or_insert(message.id, Use { at })
    if use.at != at { use.is_repeated = true }
  }

  hashes = uses.keys().filter(id => is_whole_hash(id)).sorted()
  Index { messages: proof_only(messages), uses, hashes, features }
}

pub fn Index.has_feature(self, name: Text) -> Bool {
  claim result == is_known_feature(@messages, name)

  @features.has(name)
}

// Returns the position of the first message with exactly this id.
pub fn Index.first_use(self, id: Str) -> Size? {
  claim if result is some(at) { is_first_use(@messages, at) and @messages[at].id == id }
  claim if result is none {
    id.size == 0 or every message in @messages { message.id != id }
  }

  @uses.get(id)?.at
}

// Returns the ids that a reference could mean. Only a git hash can be abbreviated. export.sh
// repeats this rule and `shortest_hash` to find what a rewrite is for, so change both.
pub fn Index.look_up(self, id: Str) -> List<Use> {
  claim every use in result { may_mean(@messages, id, use.at) and is_use(use, @messages) }
  claim every at in 0..@messages.size {
    if may_mean(@messages, id, at) {
      any use in result { use.at == at }
    }
  }

  claim if result.size > 1 { result[0].at != result[1].at }

  if @uses.get(id) is some(use) { return [use] }
  if id.size < shortest_hash { return [] }
  starting_with(@hashes, id).map(hash => @uses[hash])
}

fn starting_with(hashes: [Text], prefix: Str) -> [Text] {
  proved require is_ascending(hashes)
  claim is_ascending(result)
  claim every hash in result { hashes.has(hash) and hash.starts_with(prefix) }
  claim every hash in hashes { not hash.starts_with(prefix) or result.has(hash) }

  rest = hashes[hashes.partition_point(hash => hash < prefix)..]

  prove every n in 0..rest.size, m in 0..n {
    rest[m].starts_with(prefix) or not rest[n].starts_with(prefix)
  } by {
    prefixed_texts_are_adjacent(prefix, rest[m], rest[n])
  }

  rest[..rest.partition_point(hash => hash.starts_with(prefix))]
}

// A text that's between a prefix and one that starts with it has that prefix too.
proof fn prefixed_texts_are_adjacent(prefix: [u8], between: [u8], text: [u8]) {
  claim if text.starts_with(prefix) and not between.less(prefix) and between.less(text) {
    between.starts_with(prefix)
  }
}
