import ./messages
import ./outcomes

fn notes_for(text: Str, platforms: [Platform]) -> Text {
  write(outcomes.judge(messages.parse(text), platforms), platforms)
}

const week = """
  === a1
  feat: Widgets
  Platform: ios
  === a2
  feat: Offline maps
  Platform: android
  === a3
  feat: Offline maps
  Platform: ios
  === a4
  fix: The back button works
  Platform: android
  """

test "notes for both platforms mark what only one gets, and say each thing once" {
  expect notes_for(week, Platform.all) == """
    What's new

    New
    - Widgets (iOS)
    - Offline maps

    Fixed
    - The back button works (Android)

    """
}

test "notes for one platform leave the other out" {
  expect notes_for(week, [:ios]) == "What's new\n\nNew\n- Widgets\n- Offline maps\n"
}
