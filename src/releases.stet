// Finds the release that the notes start from. Each platform has its own, as they can ship apart.
import ./history { Change }
import ./platforms { Platform }

// A platform's users have the app as it stood after the first `released` messages.
pub data Baseline { platform: Platform, released: Size, version: Text? }

pub data UnknownRelease { platform: Platform, version: Text }

// Returns the platform's last release, or its last with this version if one is given.
pub fn baseline(changes: [Change], platform: Platform, version: Str?) -> Baseline {
  found = changes.find_last_where(change => is_release(change, platform, version))
  if found is some(at) {
    return Baseline { platform, released: at + 1, version: changes[at].message.summary }
  }

  if version is some(wanted) { fail UnknownRelease { platform, version: wanted } }
  Baseline { platform, released: 0, version: none }
}

fn is_release(change: Change, platform: Platform, version: Str?) -> Bool {
  change.message.kind is :release
    and change.is_clear()
    and change.platforms.has(platform)
    and (version is none or version == change.message.summary)
}
