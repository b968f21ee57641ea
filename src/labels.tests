// Tests of labels, and of lines that are nearly labels.
import random
import server/scenarios
import ./draws { draw_values, in_any_case, pick }
import ./main { prints, run }
import ./messages { parse, problem_of }
import ./shorthand { dark_feat, enable, feat, outcomes_on }

test "closing labels are read, and remarks are kept as prose" {
  [message] = parse("""
    === a
    feat: Widgets

    Why: people asked.
    https://example.com/widgets

    PLATFORM : iOS
    Ticket: 12

    Signed-off-by: Ann
    """)
    else panic("one message")
  expect message.problem is none and message.platforms == [:ios]
  expect message.prose
    == ["Why: people asked.", "https://example.com/widgets", "Ticket: 12", "Signed-off-by: Ann"]
}

test "a label can be repeated, or hold a list" {
  labels = each("Platform: ios, android", "Platform:ios\nPlatform: android, ios")
  expect parse("=== a\nfeat: Maps\n{labels}")[0].platforms == [:ios, :android]
}

test "a doubtful label is a problem" {
  expect problem_of("feat: Maps\nPlatfrom: ios") == :unknown_label("Platfrom")
  expect problem_of("feat: Maps\nPlatform: ios\nMore prose") == :misplaced_label("Platform")
  expect problem_of("feat: Maps\nPlatform: {each("", "ios,")}") == :empty_label("platform")
  expect problem_of("feat: Maps\nPlatform: ios, web") == :unknown_platform("web")
}

test "the labels have to suit the type" {
  expect problem_of("revert: No maps\nReverts: a, b") is none
  expect problem_of("revert: No maps") == :missing_label("Reverts")
  expect problem_of("fix: Crash\nReverts: a") == :unsuitable_label("Reverts")
  expect problem_of("{each("fix", "perf", "test")}: Mend\nFixes: a") is none
  expect problem_of("feat: Maps\nFixes: a") == :unsuitable_label("Fixes")
  expect problem_of("{each("enable", "disable")}: Maps") == :missing_label("Feature")
  expect problem_of("release: 1.0\nFeature: maps") == :unsuitable_label("Feature")
}

test "a label with no colon doesn't pass for prose" {
  label = each("Feature dark-mode", "Fixes a1", "Platform ios")
  expect problem_of("fix: Zoom\n{label}") == :missing_colon(label)
  expect problem_of("fix: Zoom\n{each("Fixes the zoom.", "feature flags.", "Fixes #12")}") is none
}

test "a label with no colon is noticed with a list, a subject, another separator or no capital" {
  label = each("Feature dark, maps", `Fixes a1 ("Maps")`, "Platform = ios", "feature dark-mode")
  expect problem_of("fix: Zoom\n{label}") == :missing_colon(label)
}

// Writes a label in any way that it can be read, but with its colon missing or mistyped.
fn draw_faulty_label(edit rng: random.Rng, name: Str, values: [Text]) -> Text {
  gap = pick(edit rng, [" ", "\t", "\u{a0}", "  ", "=", " = ", " - ", "; ", "："])
  list = values.join(pick(edit rng, [",", ", ", " , "]))
  "{in_any_case(edit rng, name)}{gap}{list}{pick(edit rng, ["", ` ("Maps, at last")`])}"
}

test "any label that loses its colon sends its message to review" (seed: u64) {
  var rng = random.new(seed)
  name = pick(edit rng, ["Platform", "Feature", "Reverts", "Fixes"])
  values = draw_values(edit rng, ["ios", "dark-mode", "7", "1a2b3c4", "v1.2"], 1)
  label = draw_faulty_label(edit rng, name, values)
  ending = pick(edit rng, ["", "\nBug: 7", "\nMore prose"])
  expect problem_of("fix: Zoom\n{label}{ending}") == :missing_colon(label)
}

test "a message names the same things if it loses its heading, or any colon but one" (seed: u64) {
  var rng = random.new(seed)
  is_reversal = rng.below(2) == 0
  name: Str = if is_reversal { "Reverts" } else { "Feature" }
  groups = List.filled_by(1 + rng.below(3), _ => draw_values(edit rng, ["a", "7", "dark-mode"], 1))
  var lines = groups.map(values => draw_faulty_label(edit rng, name, values))
  whole_at = rng.below(lines.size)
  lines[whole_at] = "{name}: {groups[whole_at].join(", ")}"
  heading: Str = if is_reversal { "revert: Undo" } else { "disable: Pause" }
  start = pick(edit rng, ["=== x\n{heading}", "=== x {heading}", "=== x"])

  message = parse("{start}\n{lines.join("\n")}")[0]
  named = if is_reversal { message.reverts } else { message.features }
  expect named.sorted() == groups.flat_map(values => values).sorted()
}

test "a label with no colon holds what it names" {
  reversal = "revert: Undo; Reverts: 0; Reverts {each("1", "1.", "0, 1")}"
  expect outcomes_on(:ios, [feat, "feat: Search", "feat: Pan", reversal])[..3]
    == [:held(3), :held(3), :added]
  expect outcomes_on(:ios, [dark_feat, enable, "disabel: Pause; Feature dark"])[0] == :held(2)
}

test "a reversal whose only label has no colon still holds everything" {
  expect outcomes_on(:ios, [feat, "feat: Search", "revert: Undo; Reverts 0"])[..2]
    == [:held(2), :held(2)]
}

test "a label in the heading's place holds what it names" {
  headless = each("Reverts: 0", "Reverts 0", "This reverts commit 0.")
  expect outcomes_on(:ios, [feat, "feat: Search", headless])[..2] == [:held(2), :added]
  expect outcomes_on(:ios, [dark_feat, enable, "Feature: dark"])[0] == :held(2)
}

test "a label with a word too many needs review, and prose that's like one doesn't" with scenarios {
  input = """
    === 1
    feat: Dark mode

    Feature flag: dark

    === 2
    feat: Widgets

    Target platform: ios
    They need the new system.

    === 3
    feat: Offline maps

    - Feature: maps, tiles

    === 4
    feat: Search

    Feature request: many users asked for it
    Also fixes: #12
    > Feature: search
    We were told to keep
    this feature: simple.
    """
  expected = """
    What's new

    New
    - Search

    ------------------------------------------------------------

    Tester's list: 4 messages
    iOS: changes since the start
    Android: changes since the start

    Needs review (3)
    - 1, line 1: feat: Dark mode
      can't be classified: "Feature flag: dark" looks like a label, but isn't one
      > Feature flag: dark
    - 2, line 6: feat: Widgets
      can't be classified: "Target platform: ios" looks like a label, but isn't one
      > Target platform: ios
      > They need the new system.
    - 3, line 12: feat: Offline maps
      can't be classified: "- Feature: maps, tiles" looks like a label, but isn't one
      > - Feature: maps, tiles

    In the public notes (1)
    - 4, line 17: feat: Search
      announced as new
      > Feature request: many users asked for it
      > Also fixes: #12
      > > Feature: search
      > We were told to keep
      > this feature: simple.

    """
  expect run("", input) == prints(expected, for_review: 3)
}

// Writes a label's name with another word or a bullet on either side, and then a colon.
fn draw_two_word_name(edit rng: random.Rng) -> Text {
  var words = [
    in_any_case(edit rng, pick(edit rng, ["Platform", "Feature", "Reverts", "Fixes"])),
    pick(edit rng, ["flag", "Also", "feature", "(new)", "-", "*", "•", "1."]),
  ]
  rng.shuffle(edit words)
  words.join(pick(edit rng, [" ", "  ", "\t", "\u{a0}"])) + pick(edit rng, [": ", ":", " : "])
}

fn draw_list(edit rng: random.Rng) -> Text {
  values = draw_values(edit rng, ["iOS", "dark-mode", "7", "1a2b3c4", "v1.2", "ui:maps"], 1)
  values.join(pick(edit rng, [",", ", ", " , "]))
}

test "any label that gains a word sends its message to review, and stays in the prose" (seed: u64) {
  var rng = random.new(seed)
  var line = draw_two_word_name(edit rng) + draw_list(edit rng)
  if line != line.lower_ascii() { line.add(pick(edit rng, ["", ".", ","])) }
  ending = pick(edit rng, ["", "\nBug: 7", "\nPlatform: ios", "\nMore prose"])
  message = parse("=== a\nfix: Zoom\n{line}{ending}")[0]
  expect message.problem?.explanation() == "\"{line}\" looks like a label, but isn't one"
  expect message.prose[0] == line
}

test "a lookalike is prose if it's quoted, has more words, names a ticket or ends a sentence" (
  seed: u64,
) {
  var rng = random.new(seed)
  name = draw_two_word_name(edit rng)
  list = draw_list(edit rng)
  lines: List<Text> = [
    ">{name} {list}",
    "> Feature: {list}",
    "Features flagged: {list}",
    "The {name} {list}",
    "{name} {list} and more",
    "{name} #{list}",
    "{name} {list}.".lower_ascii(),
    "Bug fixes:",
  ]
  for line in lines { expect problem_of("fix: Zoom\n{line}") is none }
}

test "a line that reads like prose is prose, though it's nearly a label or a heading" {
  lines = each(
    "platform iOS.",
    "Feature dark mode",
    "This also reverts commit 2.",
    "Revert: 2\nMore prose",
    "Feat: Maps\nMore prose",
  )
  message = parse("=== a\nrevert: Undo\n{lines}\nReverts: 1")[0]
  expect message.problem is none and message.reverts == ["1"] and message.features.is_empty()
}

test "a label counts with unseen characters around its name" with scenarios {
  input = """
    === 1
    feat: Dark mode

    Feature\u{a0}: dark
    === 2
    feat: Widgets

    Platform\u{202f}: ios
    === 3
    fix: Widgets refresh

    \u{200b}Fixes: 2
    === 4
    feat: Audio

    \u{200e}Feature\u{200b}: audio
    === 5
    feat: Back gesture

    \u{feff}Platform\u{2060} : android
    """
  expect run("--only public", input)
    == prints("What's new\n\nNew\n- Widgets (iOS)\n- Back gesture (Android)\n")
}

// Unicode's blanks, apart from the line feed, and then the characters that have no width.
const unseen: Str = "\t\u{b}\u{c}\r \u{85}\u{a0}\u{1680}\u{2000}\u{2001}\u{2002}\u{2003}\u{2004}"
  + "\u{2005}\u{2006}\u{2007}\u{2008}\u{2009}\u{200a}\u{2028}\u{2029}\u{202f}\u{205f}\u{3000}"
  + "\u{200b}\u{200c}\u{200d}\u{200e}\u{200f}\u{2060}\u{feff}"

// What's made of a message, apart from how the line is quoted for testers.
fn reading_of(heading: Str, line: Str, ending: Str) -> (Message, Text?) {
  message = parse("=== a\n{heading}\n{line}\n{ending}")[0]
  why = message.problem.map(problem => problem.explanation().replace(unicode.trim(line), "…"))
  (Message { ..message, heading: "", summary: "", prose: [], problem: none }, why)
}

test "any unseen characters around any label's name read as a plain space does" (seed: u64) {
  var rng = random.new(seed)
  all = unseen.char_list()
  for c in all {
    gap = "{c}{pick(edit rng, ["", "{pick(edit rng, all)}"])}"
    name = pick(edit rng, ["Platform", "Feature", "Reverts", "Fixes", "Bug", "Acked-by", "Oops"])

    // A gap goes at each underscore. The label may lack its colon, or have a word too many.
    form = pick(edit rng, ["_N:", "N_:", "_N_:", "_N", "N_", "N_=", "_N flag_:", "N_flag:", "-_N:"])
    line = "{form.replace("N", in_any_case(edit rng, name))} ios{pick(edit rng, ["", "", "."])}"
    heading = pick(edit rng, ["fix: Zoom", "revert: Undo\nReverts: b", "disable: Pause", ""])
    ending = pick(edit rng, ["", "Feature: dark", "More prose"])
    (message, why) = reading_of(heading, line.replace("_", gap), ending)
    (plain, plain_why) = reading_of(heading, line.replace("_", " "), ending)
    expect message == plain

    // With no heading, the line is blamed for not being one, in words that go by how it's typed.
    if heading.is_empty() { expect why is not none } else { expect why == plain_why }
  }
}

test "a line of nothing but unseen characters is no label" {
  expect problem_of("fix: Zoom\n\u{200b}{each("", ":", " \u{feff}: ios")}") is none
}
