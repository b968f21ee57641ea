// Finds the release that the notes start from. Each platform has its own, as they can ship apart.
import ./messages { Message }
import ./platforms { Platform }

// A platform's users have the app as it stood after the first `released` messages.
pub data Baseline { platform: Platform, released: Size, version: Text? }

pub data UnknownRelease { platform: Platform, version: Text }

// Returns the platform's last release, or its last with this version if one is given.
pub fn baseline(messages: [Message], platform: Platform, version: Str?) -> Baseline {
  found = messages.find_last_where(message => is_release(message, platform, version))
  if found is some(at) {
    return Baseline { platform, released: at + 1, version: messages[at].summary }
  }

  if version is some(wanted) { fail UnknownRelease { platform, version: wanted } }
  Baseline { platform, released: 0, version: none }
}

fn is_release(message: Message, platform: Platform, version: Str?) -> Bool {
  message.kind is :release
    and message.problem is none
    and message.is_for(platform)
    and (version is none or version == message.summary)
}
