import random
import ./draws { draw_values, in_any_case, pick }

pub fn problem_of(content: Str) -> Problem? { parse("=== a\n{content}")[0].problem }

test "a message has an id, a heading and prose" {
  text = "\n=== a1\nfeat(search)!: Find: anything\n\n  It's quick.\n=====\n\n===b2\n\nFix:Mend it"
  expect parse(text) == [
    Message {
      id: "a1",
      line_number: 2,
      heading: "feat(search)!: Find: anything",
      kind: :feat,
      summary: "Find: anything",
      prose: ["It's quick.", "====="],
    },
    Message { id: "b2", line_number: 8, heading: "Fix:Mend it", kind: :fix, summary: "Mend it" },
  ]
}

test "a file from Windows reads the same" {
  expect parse("\u{feff}=== a\r\nfeat: Maps\r\n\r\nProse\r\n")
    == parse("=== a\nfeat: Maps\n\nProse")
}

test "a blank file has no messages" { expect parse(each("", "\n", " \n\t\n")).is_empty() }

test "the types that users don't see are upkeep" {
  word = each("build", "chore", "ci", "docs", "refactor", "style", "test")
  expect parse("=== a\n{word}: Tidy")[0].kind == :upkeep
}

test "text with no usable id is a message with a problem" {
  start = each("", "===\n", "=== two words\n", "=== a,b\n", "=== a\u{1b}\n")
  messages = parse("{start}feat: Maps\n=== b\nfeat: Search")
  expect messages.map(message => message.summary) == ["Maps", "Search"]
  expect messages[0].problem == :no_id and messages[1].problem is none
}

test problem_of {
  ""                             => :no_heading
  "Update things"                => :untyped_heading
  ": Maps"                       => :untyped_heading
  "feat(maps: Zoom"              => :untyped_heading
  "wip: Maps"                    => :unknown_type("wip")
  "feat: "                       => :no_summary
  "feat: Caf\u{fffd}s"           => :damaged_summary
  "feat: \u{1b}[2J"              => :damaged_summary
  "feat: Cafés\tand 地図"        => none
  "feat: Maps\n== b\nfix: Crash" => :second_heading("fix: Crash")
  "fix: Crash\nFix: wait.\nDone" => none
}

test "closing labels are read, and remarks are kept as prose" {
  [message] = parse("""
    === a
    feat: Widgets

    Why: people asked.
    https://example.com/widgets

    PLATFORM : iOS
    Ticket: 12

    Signed-off-by: Ann
    """)
    else panic("one message")
  expect message.problem is none and message.platforms == [:ios]
  expect message.prose
    == ["Why: people asked.", "https://example.com/widgets", "Ticket: 12", "Signed-off-by: Ann"]
}

test "a label can be repeated, or hold a list" {
  labels = each("Platform: ios, android", "Platform:ios\nPlatform: android, ios")
  expect parse("=== a\nfeat: Maps\n{labels}")[0].platforms == [:ios, :android]
}

test "a doubtful label is a problem" {
  expect problem_of("feat: Maps\nPlatfrom: ios") == :unknown_label("Platfrom")
  expect problem_of("feat: Maps\nPlatform: ios\nMore prose") == :misplaced_label("Platform")
  expect problem_of("feat: Maps\nPlatform: {each("", "ios,")}") == :empty_label("platform")
  expect problem_of("feat: Maps\nPlatform: ios, web") == :unknown_platform("web")
}

test "the labels have to suit the type" {
  expect problem_of("revert: No maps\nReverts: a, b") is none
  expect problem_of("revert: No maps") == :missing_label("Reverts")
  expect problem_of("fix: Crash\nReverts: a") == :unsuitable_label("Reverts")
  expect problem_of("{each("fix", "perf", "test")}: Mend\nFixes: a") is none
  expect problem_of("feat: Maps\nFixes: a") == :unsuitable_label("Fixes")
  expect problem_of("{each("enable", "disable")}: Maps") == :missing_label("Feature")
  expect problem_of("release: 1.0\nFeature: maps") == :unsuitable_label("Feature")
}

test "a label with no colon doesn't pass for prose" {
  label = each("Feature dark-mode", "Fixes a1", "Platform ios")
  expect problem_of("fix: Zoom\n{label}") == :missing_colon(label)
  expect problem_of("fix: Zoom\n{each("Fixes the zoom.", "feature flags.", "Fixes #12")}") is none
}

test "a label with no colon is noticed with a list, a subject, another separator or no capital" {
  label = each("Feature dark, maps", `Fixes a1 ("Maps")`, "Platform = ios", "feature dark-mode")
  expect problem_of("fix: Zoom\n{label}") == :missing_colon(label)
}

// Writes the values as one label or as several, with any spacing.
fn spell_label(edit rng: random.Rng, name: Str, values: [Text]) -> List<Text> {
  var lines = List<Text>()
  for value in values {
    gap = pick(edit rng, ["", " ", "\t", "\u{a0}"])
    if lines.is_empty() or rng.below(2) == 0 {
      lines.push("{in_any_case(edit rng, name)}{pick(edit rng, ["", " "])}:{gap}{value}")
    } else {
      lines[lines.size - 1].add(",{gap}{value}")
    }
  }

  lines
}

// Draws a message that can be classified, and one of the ways to write it below its marker.
fn draw_message(edit rng: random.Rng) -> (Message, List<Text>) {
  kind = pick(edit rng, Kind.all.filter(kind => kind is not :unknown))
  word = if kind is :upkeep { pick(edit rng, ["chore", "ci", "test"]) } else { "{kind.name}" }
  summary = pick(edit rng, ["Maps", "4.1", "Find: anything (at last)!", "Cafés, 地図", "=== b"])
  scope = pick(edit rng, [": ", ":", "(a b): ", "(a:b)!:  ", "!: "])
  ids = ["a", "B2", "#12", "1a2b3c4"]
  can_fix = kind is :fix | :perf | :upkeep | :revert
  var message = Message {
    heading: "{in_any_case(edit rng, word)}{scope}{summary}",
    kind,
    summary,
    prose: draw_values(edit rng, ["Fixes the zoom.", "====", "https://example.com", "Bug: 7"], 0),
    platforms: Platform.all.filter(_ => rng.below(3) == 0),
    features: if kind is :release {
      []
    } else {
      draw_values(edit rng, ["dark", "new maps"], if kind.is_switch() { 1 } else { 0 })
    },
    reverts: if kind is :revert { draw_values(edit rng, ids, 1) } else { [] },
    fixes: if can_fix { draw_values(edit rng, ids, 0) } else { [] },
  }

  var groups = [
    spell_label(
      edit rng,
      "Platform",
      message.platforms.map(own => in_any_case(edit rng, own.name)),
    ),
    spell_label(edit rng, "Feature", message.features.map(name => in_any_case(edit rng, name))),
    spell_label(edit rng, "Reverts", message.reverts),
    spell_label(edit rng, "Fixes", message.fixes),
  ]
  rng.shuffle(edit groups)
  var lines = [message.heading] + message.prose + groups.flat_map(group => group)
  if rng.below(2) == 0 {
    message.prose.push("Reviewed-by: Ann")
    lines.push("Reviewed-by: Ann")
  }

  (message, lines)
}

test "messages read the same, however they're spelled and spaced" (seed: u64) {
  var rng = random.new(seed)
  var expected = List<Message>(), text = ""
  ending = pick(edit rng, ["\n", "\r\n"])
  for n in 0..rng.below(5) {
    (message, lines) = draw_message(edit rng)
    expected.push(Message { ..message, id: "Id{n}", line_number: text.count("\n") + 1 })
    text.add("==={pick(edit rng, ["", " ", "\t"])}Id{n}{ending}")
    for line in lines {
      text.add(pick(edit rng, ["", "  ", ending, " {ending}\t"]))
      text.add("{line}{pick(edit rng, ["", " "])}{ending}")
    }
  }

  expect parse(text) == expected
}

// Writes a label in any way that it can be read, but with its colon missing or mistyped.
fn draw_faulty_label(edit rng: random.Rng, name: Str, values: [Text]) -> Text {
  gap = pick(edit rng, [" ", "\t", "\u{a0}", "  ", "=", " = ", " - ", "; ", "："])
  list = values.join(pick(edit rng, [",", ", ", " , "]))
  "{in_any_case(edit rng, name)}{gap}{list}{pick(edit rng, ["", ` ("Maps, at last")`])}"
}

test "any label that loses its colon sends its message to review" (seed: u64) {
  var rng = random.new(seed)
  name = pick(edit rng, ["Platform", "Feature", "Reverts", "Fixes"])
  values = draw_values(edit rng, ["ios", "dark-mode", "7", "1a2b3c4", "v1.2"], 1)
  label = draw_faulty_label(edit rng, name, values)
  ending = pick(edit rng, ["", "\nBug: 7", "\nMore prose"])
  expect problem_of("fix: Zoom\n{label}{ending}") == :missing_colon(label)
}

// Writes a label's name with another word or a bullet on either side, and then a colon.
fn draw_two_word_name(edit rng: random.Rng) -> Text {
  var words = [
    in_any_case(edit rng, pick(edit rng, ["Platform", "Feature", "Reverts", "Fixes"])),
    pick(edit rng, ["flag", "Also", "feature", "(new)", "-", "*", "•", "1."]),
  ]
  rng.shuffle(edit words)
  words.join(pick(edit rng, [" ", "  ", "\t", "\u{a0}"])) + pick(edit rng, [": ", ":", " : "])
}

fn draw_list(edit rng: random.Rng) -> Text {
  values = draw_values(edit rng, ["iOS", "dark-mode", "7", "1a2b3c4", "v1.2", "ui:maps"], 1)
  values.join(pick(edit rng, [",", ", ", " , "]))
}

test "any label that gains a word sends its message to review, and stays in the prose" (seed: u64) {
  var rng = random.new(seed)
  var line = draw_two_word_name(edit rng) + draw_list(edit rng)
  if line != line.lower_ascii() { line.add(pick(edit rng, ["", ".", ","])) }
  ending = pick(edit rng, ["", "\nBug: 7", "\nPlatform: ios", "\nMore prose"])
  message = parse("=== a\nfix: Zoom\n{line}{ending}")[0]
  expect message.problem?.explanation() == "\"{line}\" looks like a label, but isn't one"
  expect message.prose[0] == line
}

test "a lookalike is prose if it's quoted, has more words, names a ticket or ends a sentence" (
  seed: u64,
) {
  var rng = random.new(seed)
  name = draw_two_word_name(edit rng)
  list = draw_list(edit rng)
  lines: List<Text> = [
    ">{name} {list}",
    "> Feature: {list}",
    "Features flagged: {list}",
    "The {name} {list}",
    "{name} {list} and more",
    "{name} #{list}",
    "{name} {list}.".lower_ascii(),
    "Bug fixes:",
  ]
  for line in lines { expect problem_of("fix: Zoom\n{line}") is none }
}

// Unicode's blanks, apart from the line feed, and then the characters that have no width.
const unseen: Str = "\t\u{b}\u{c}\r \u{85}\u{a0}\u{1680}\u{2000}\u{2001}\u{2002}\u{2003}\u{2004}"
  + "\u{2005}\u{2006}\u{2007}\u{2008}\u{2009}\u{200a}\u{2028}\u{2029}\u{202f}\u{205f}\u{3000}"
  + "\u{200b}\u{200c}\u{200d}\u{200e}\u{200f}\u{2060}\u{feff}"

// What's made of a message, apart from how the line is quoted for testers.
fn reading_of(heading: Str, line: Str, ending: Str) -> (Message, Text?) {
  message = parse("=== a\n{heading}\n{line}\n{ending}")[0]
  why = message.problem.map(problem => problem.explanation().replace(unicode.trim(line), "…"))
  (Message { ..message, heading: "", summary: "", prose: [], problem: none }, why)
}

test "any unseen characters around any label's name read as a plain space does" (seed: u64) {
  var rng = random.new(seed)
  all = unseen.char_list()
  for c in all {
    gap = "{c}{pick(edit rng, ["", "{pick(edit rng, all)}"])}"
    name = pick(edit rng, ["Platform", "Feature", "Reverts", "Fixes", "Bug", "Acked-by", "Oops"])

    // A gap goes at each underscore. The label may lack its colon, or have a word too many.
    form = pick(edit rng, ["_N:", "N_:", "_N_:", "_N", "N_", "N_=", "_N flag_:", "N_flag:", "-_N:"])
    line = "{form.replace("N", in_any_case(edit rng, name))} ios{pick(edit rng, ["", "", "."])}"
    heading = pick(edit rng, ["fix: Zoom", "revert: Undo\nReverts: b", "disable: Pause", ""])
    ending = pick(edit rng, ["", "Feature: dark", "More prose"])
    (message, why) = reading_of(heading, line.replace("_", gap), ending)
    (plain, plain_why) = reading_of(heading, line.replace("_", " "), ending)
    expect message == plain

    // With no heading, the line is blamed for not being one, in words that go by how it's typed.
    if heading.is_empty() { expect why is not none } else { expect why == plain_why }
  }
}

test "a line of nothing but unseen characters is no label" {
  expect problem_of("fix: Zoom\n\u{200b}{each("", ":", " \u{feff}: ios")}") is none
}

test "a message names the same things if it loses its heading, or any colon but one" (seed: u64) {
  var rng = random.new(seed)
  is_reversal = rng.below(2) == 0
  name: Str = if is_reversal { "Reverts" } else { "Feature" }
  groups = List.filled_by(1 + rng.below(3), _ => draw_values(edit rng, ["a", "7", "dark-mode"], 1))
  var lines = groups.map(values => draw_faulty_label(edit rng, name, values))
  whole_at = rng.below(lines.size)
  lines[whole_at] = "{name}: {groups[whole_at].join(", ")}"
  heading: Str = if is_reversal { "revert: Undo" } else { "disable: Pause" }
  start = pick(edit rng, ["=== x\n{heading}", "=== x {heading}", "=== x"])

  message = parse("{start}\n{lines.join("\n")}")[0]
  named = if is_reversal { message.reverts } else { message.features }
  expect named.sorted() == groups.flat_map(values => values).sorted()
}

test "a line that reads like prose is prose, though it's nearly a label or a heading" {
  lines = each(
    "platform iOS.",
    "Feature dark mode",
    "This also reverts commit 2.",
    "Revert: 2\nMore prose",
    "Feat: Maps\nMore prose",
  )
  message = parse("=== a\nrevert: Undo\n{lines}\nReverts: 1")[0]
  expect message.problem is none and message.reverts == ["1"] and message.features.is_empty()
}
