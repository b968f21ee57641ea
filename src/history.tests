import ./messages

fn last_change(text: Str) -> Change { link(messages.parse(text)).last() else panic("a message") }

fn last_problem(text: Str) -> Problem? { last_change(text).message.problem }

const maps = "=== a\nfeat: Maps\nPlatform: ios\n"

test "a reversal is linked to what it names, and is only for those changes' platforms" {
  one = last_change("{maps}=== r\nrevert: No maps\nReverts: a")
  expect one.is_clear() and one.reverts == [0] and one.platforms == [:ios]
  both = last_change("{maps}=== b\nfeat: Search\n=== r\nrevert: Neither\nReverts: b, a")
  expect both.is_clear() and both.reverts == [1, 0] and both.platforms == [:ios, :android]
}

test "a link that can't be relied on is a problem" {
  reversal = "=== r\nrevert: No maps\nReverts: a\n"
  expect last_problem(reversal) == :unknown_reference("a")
  expect last_problem("{maps}{maps}") == :repeated_id(1)
  expect last_problem("{maps}{maps}{reversal}") == :ambiguous_reference("a")
  expect last_problem("=== a\nOops\n{reversal}") == :unclear_reference("a")
  expect last_problem("=== a\nrelease: 1.0\n{reversal}") == :not_a_change("a")
  expect last_problem("{maps}{reversal}Platform: android") == :no_shared_platform
  expect last_problem("=== r\nrevert: Myself\nReverts: r") == :later_reference("r")
  expect link(messages.parse("{reversal}{maps}"))[0].message.problem == :later_reference("a")
}

test "a fix takes its platforms from what it fixes, which has to be a change" {
  fix = last_change("{maps}=== f\nfix: Zoom\nFixes: a")
  expect fix.is_clear() and fix.fixes == [0] and fix.platforms == [:ios]
  expect last_problem("=== f\nfix: Zoom\nFixes: #12") == :unknown_reference("#12")
  expect last_problem("{maps}=== r\nrevert: No\nReverts: a\n=== f\nfix: Zoom\nFixes: r")
    == :not_a_change("r")
}

test "a switch has to name a feature that some change has" {
  hidden = "{maps}Feature: Maps\n"
  switch = "=== s\nenable: Launch\nFeature: MAPS\n"
  expect last_problem("{hidden}{switch}") is none
  expect link(messages.parse("{switch}{hidden}"))[0].is_clear()
  expect last_problem("{maps}{switch}") == :unknown_feature("maps")
  expect last_problem("{hidden}{switch}=== f\nfix: Zoom\nFixes: s") == :not_a_change("s")
}

test "a git hash can be abbreviated, as long as only one fits" {
  zeros = "0".repeat(each(32, 56))
  text =
    "=== abcdef12{zeros}\nfeat: Maps\n=== abcdef13{zeros}\nfeat: Search\n=== 12345678\nfeat: Tabs\n"
      + "=== r\nrevert: Undo\nReverts: "
  expect last_change("{text}abcdef13").reverts == [1] and last_problem("{text}abcdef13") is none
  expect last_change("{text}abcdef1").reverts == [0, 1]
  expect last_problem("{text}abcdef1") == :ambiguous_reference("abcdef1")
  expect not last_change("{text}abcdef1").may_affect_anything
  unknown = each("abcdef", "abcdef14", "1234567")
  expect last_problem("{text}{unknown}") == :unknown_reference(unknown)
  expect last_change("{text}{unknown}").may_affect_anything
}
