pub fn notes_for(text: Str, platforms: [Platform]) -> Text { write(Report(text, platforms, none)) }

const week = """
  === a1
  feat: Widgets
  Platform: ios
  === a2
  feat: Offline maps
  Platform: android
  === a3
  feat: Offline maps
  Platform: ios
  === a4
  fix: The back button works
  Platform: android
  """

test "notes for both platforms mark what only one gets, and say each thing once" {
  expect notes_for(week, Platform.all) == """
    What's new

    New
    - Widgets (iOS)
    - Offline maps

    Fixed
    - The back button works (Android)

    """
}

test "notes for one platform leave the other out" {
  expect notes_for(week, [:ios]) == "What's new\n\nNew\n- Widgets\n- Offline maps\n"
}

test "a platform that missed a release still hears of its changes" {
  text = "=== a\nfeat: Maps\n=== r\nrelease: 1.1\nPlatform: ios\n=== b\nfeat: Search"
  expect notes_for(text, Platform.all) == "What's new\n\nNew\n- Maps (Android)\n- Search\n"
}

test "a feature that users lose is announced in its own words" {
  text = "=== a\nfeat: Maps\n=== r\nrelease: 1.0\n=== b\nrevert: It crashes\nReverts: a"
  expect notes_for(text, Platform.all) == "What's new\n\nNo longer available\n- Maps\n"
}
