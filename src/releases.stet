// Finds the release that the notes start from. Each platform has its own, as they can ship apart.
import ./history { Change }
import ./platforms { Platform }

// A platform's users have the app as it stood after the first `released` messages.
pub data Baseline { platform: Platform, released: Size, version: Text? }

pub data UnknownRelease { platform: Platform, version: Text }

// The change is a release that can be classified, that the platform had, and that has the version
// if one is named.
pub spec fn can_start_from(change: Change, platform: Platform, version: Str?) -> Bool {
  if version is some(wanted) and change.message.summary != wanted { return false }
  change.message.kind is :release
    and change.message.problem is none
    and change.platforms.has(platform)
}

// The baseline ends with the last such release. If there's none, users have nothing yet.
pub spec fn is_baseline(found: Baseline, changes: [Change], version: Str?) -> Bool {
  if found.released > changes.size { return false }
  is_last = every later in found.released..changes.size {
    not can_start_from(changes[later], found.platform, version)
  }

  if found.released == 0 { return is_last and version is none and found.version is none }
  release = changes[found.released - 1]
  is_last
    and can_start_from(release, found.platform, version)
    and found.version == release.message.summary
}

// Returns the platform's last release, or its last with this version if one is given.
pub fn baseline(changes: [Change], platform: Platform, version: Str?) -> Baseline {
  claim if succeeds {
    result.platform == platform and is_baseline(result, changes, version)
  }

  claim fails
    == (version is not none
      and every change in changes { not can_start_from(change, platform, version) })

  found = changes.find_last_where(change => is_release(change, platform, version))
  if found is some(at) {
    return Baseline { platform, released: at + 1, version: changes[at].message.summary }
  }

  if version is some(wanted) { fail UnknownRelease { platform, version: wanted } }
  Baseline { platform, released: 0, version: none }
}

fn is_release(change: Change, platform: Platform, version: Str?) -> Bool {
  change.message.kind is :release
    and change.is_clear()
    and change.platforms.has(platform)
    and (version is none or version == change.message.summary)
}
