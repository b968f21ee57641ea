// Short ways to write a history, for the tests of what becomes of its messages.
import ./history
import ./messages
import ./outcomes { Outcome, judge }
import ./platforms { Platform }
import ./releases

// Each message is on one line, with "; " for a line break, and its id is its position.
pub fn outcomes_on(platform: Platform, lines: [Str]) -> List<Outcome> {
  var text = ""
  for at, line in lines { text.add("=== {at}\n{line.replace("; ", "\n")}\n") }
  changes = history.link(messages.parse(text))
  judge(changes, Map(), releases.baseline(changes, platform, none))
}

pub const feat: Str = "feat: Maps"
pub const release: Str = "release: 1.0"
pub const nameless: Str = "revert: Undo"

pub const dark_feat: Str = "feat: Dark mode; Feature: dark"
pub const dark_fix: Str = "fix: Contrast; Feature: dark"
pub const enable: Str = "enable: Launch; Feature: dark"
pub const disable: Str = "disable: Pause; Feature: dark"
pub const off: Outcome = :out(:switched_off("dark"))

pub fn undo(at: Int) -> Text { "revert: Undo; Reverts: {at}" }

pub fn fix(at: Int) -> Text { "fix: Mend; Fixes: {at}" }
