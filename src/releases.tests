import ./history
import ./messages

const text = """
  === r1
  release: 1.0
  === a
  feat: Maps
  === r2
  release: 1.1
  Platform: ios
  === r3
  release: 1.2
  Platform: palm
  """

test "each platform starts from its own last release" {
  all = history.link(messages.parse(text))
  expect baseline(all, :ios, none) == Baseline { platform: :ios, released: 3, version: "1.1" }
  expect baseline(all, :android, none)
    == Baseline { platform: :android, released: 1, version: "1.0" }
}

test "an earlier release can be chosen, if the platform had it" {
  all = history.link(messages.parse(text))
  expect baseline(all, :ios, "1.0").released == 1
  expect baseline(all, :android, "1.1") fails UnknownRelease { platform: :android, .. }
}

test "with no release, every message is new" {
  expect baseline(history.link(messages.parse("=== a\nfeat: Maps")), :ios, none).released == 0
}
