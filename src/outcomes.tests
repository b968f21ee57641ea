import ./shorthand {
  dark_feat, dark_fix, disable, enable, feat, fix, off, outcomes_on, release, undo,
}

test "a change that's made and undone within one release has no news" {
  change = each(feat, "fix: Crash", "perf: Quicker")
  expect outcomes_on(:ios, [change, undo(0)]) == [:out(:undone(1)), :reversal]
}

test "undoing the reversal brings the change back, and undoing that takes it out again" {
  expect outcomes_on(:ios, [feat, undo(0), undo(1)]) == [:added, :out(:undone(2)), :reversal]
  expect outcomes_on(:ios, [feat, undo(0), undo(1), undo(2)])[0] == :out(:undone(1))
  expect outcomes_on(:ios, [feat, undo(0), undo(1), undo(0)])[0] == :out(:undone(3))
}

test "a change that's reversed twice stays out until both reversals are undone" {
  expect outcomes_on(:ios, [feat, undo(0), undo(0), undo(1)])[0] == :out(:undone(2))
  expect outcomes_on(:ios, [feat, undo(0), undo(0), undo(1), undo(2)])[0] == :added
}

test "undoing a released feature is news, and undoing a released fix isn't" {
  expect outcomes_on(:ios, [feat, release, undo(0)])[0] == :removed(:undone(2))
  expect outcomes_on(:ios, ["fix: Crash", release, undo(0)])[0] == :taken_back(:undone(2))
}

test "a released feature that's undone and restored isn't announced again" {
  expect outcomes_on(:ios, [feat, release, undo(0), undo(2)])[0] == :earlier
}

test "a feature that was undone before the last release is new when it's restored" {
  expect outcomes_on(:ios, [feat, undo(0), release])[0] == :earlier
  expect outcomes_on(:ios, [feat, undo(0), release, undo(1)])[0] == :added
}

test "a reversal can be for one platform" {
  lines = [feat, "revert: Undo; Reverts: 0; Platform: android"]
  expect outcomes_on(:ios, lines) == [:added, :other_platform]
  expect outcomes_on(:android, lines) == [:out(:undone(1)), :reversal]
}

test "a switched-off feature and its fixes wait, from one release to the next" {
  expect outcomes_on(:ios, [dark_feat, release, dark_fix, fix(0)]) == [off, :earlier, off, off]
}

test "a feature is announced in the release that switches it on, without its fixes" {
  expect outcomes_on(:ios, [dark_feat, dark_fix, release, fix(0), enable])
    == [:added, :folded, :earlier, :folded, :switch]
}

test "the last switch that hasn't been undone decides" {
  expect outcomes_on(:ios, [dark_feat, enable, disable])[0] == off
  expect outcomes_on(:ios, [dark_feat, enable, undo(1)])[0] == off
  expect outcomes_on(:ios, [dark_feat, enable, disable, undo(2)])[0] == :added
  expect outcomes_on(:ios, [dark_feat, enable, release, disable])[0]
    == :removed(:switched_off("dark"))
  expect outcomes_on(:ios, [dark_feat, enable, release, disable, enable])[0] == :earlier
}

test "a switch can be for one platform" {
  lines = [dark_feat, "enable: Launch; Feature: dark; Platform: ios"]
  expect outcomes_on(:ios, lines)[0] == :added and outcomes_on(:android, lines)[0] == off
}

test "a change with two features waits for both" {
  expect outcomes_on(:ios, ["feat: Night maps; Feature: dark, maps", enable])[0]
    == :out(:switched_off("maps"))
}

test "a switched-off change that's undone doesn't launch with its feature" {
  expect outcomes_on(:ios, [dark_feat, release, undo(0), enable])[0] == :out(:undone(2))
}

test "an old unclear message comes up for review when its feature launches" {
  unclear: Str = "feat: Dark icons; Feature: dark; Platform: iphone"
  expect outcomes_on(:ios, [dark_feat, unclear, release])[1] == :earlier
  expect outcomes_on(:ios, [dark_feat, unclear, release, enable])[..2]
    == [:added, :unclear(:unknown_platform("iphone"))]
  expect outcomes_on(:ios, [dark_feat, unclear, enable, release])[1] == :earlier
}
