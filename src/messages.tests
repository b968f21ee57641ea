import random
import ./draws { draw_values, in_any_case, pick }

pub fn problem_of(content: Str) -> Problem? { parse("=== a\n{content}")[0].problem }

test "a message has an id, a heading and prose" {
  text = "\n=== a1\nfeat(search)!: Find: anything\n\n  It's quick.\n=====\n\n===b2\n\nFix:Mend it"
  expect parse(text) == [
    Message {
      id: "a1",
      line_number: 2,
      heading: "feat(search)!: Find: anything",
      kind: :feat,
      summary: "Find: anything",
      prose: ["It's quick.", "====="],
    },
    Message { id: "b2", line_number: 8, heading: "Fix:Mend it", kind: :fix, summary: "Mend it" },
  ]
}

test "a file from Windows reads the same" {
  expect parse("\u{feff}=== a\r\nfeat: Maps\r\n\r\nProse\r\n")
    == parse("=== a\nfeat: Maps\n\nProse")
}

test "a blank file has no messages" { expect parse(each("", "\n", " \n\t\n")).is_empty() }

test "the types that users don't see are upkeep" {
  word = each("build", "chore", "ci", "docs", "refactor", "style", "test")
  expect parse("=== a\n{word}: Tidy")[0].kind == :upkeep
}

test "text with no usable id is a message with a problem" {
  start = each("", "===\n", "=== two words\n", "=== a,b\n", "=== a\u{1b}\n")
  messages = parse("{start}feat: Maps\n=== b\nfeat: Search")
  expect messages.map(message => message.summary) == ["Maps", "Search"]
  expect messages[0].problem == :no_id and messages[1].problem is none
}

test problem_of {
  ""                             => :no_heading
  "Update things"                => :untyped_heading
  ": Maps"                       => :untyped_heading
  "feat(maps: Zoom"              => :untyped_heading
  "wip: Maps"                    => :unknown_type("wip")
  "feat: "                       => :no_summary
  "feat: Caf\u{fffd}s"           => :damaged_summary
  "feat: \u{1b}[2J"              => :damaged_summary
  "feat: Cafés\tand 地図"        => none
  "feat: Maps\n== b\nfix: Crash" => :second_heading("fix: Crash")
  "fix: Crash\nFix: wait.\nDone" => none
}

// Writes the values as one label or as several, with any spacing.
fn spell_label(edit rng: random.Rng, name: Str, values: [Text]) -> List<Text> {
  var lines = List<Text>()
  for value in values {
    gap = pick(edit rng, ["", " ", "\t", "\u{a0}"])
    if lines.is_empty() or rng.below(2) == 0 {
      lines.push("{in_any_case(edit rng, name)}{pick(edit rng, ["", " "])}:{gap}{value}")
    } else {
      lines[lines.size - 1].add(",{gap}{value}")
    }
  }

  lines
}

// Draws a message that can be classified, and one of the ways to write it below its marker.
fn draw_message(edit rng: random.Rng) -> (Message, List<Text>) {
  kind = pick(edit rng, Kind.all.filter(kind => kind is not :unknown))
  word = if kind is :upkeep { pick(edit rng, ["chore", "ci", "test"]) } else { "{kind.name}" }
  summary = pick(edit rng, ["Maps", "4.1", "Find: anything (at last)!", "Cafés, 地図", "=== b"])
  scope = pick(edit rng, [": ", ":", "(a b): ", "(a:b)!:  ", "!: "])
  ids = ["a", "B2", "#12", "1a2b3c4"]
  can_fix = kind is :fix | :perf | :upkeep | :revert
  var message = Message {
    heading: "{in_any_case(edit rng, word)}{scope}{summary}",
    kind,
    summary,
    prose: draw_values(edit rng, ["Fixes the zoom.", "====", "https://example.com", "Bug: 7"], 0),
    platforms: Platform.all.filter(_ => rng.below(3) == 0),
    features: if kind is :release {
      []
    } else {
      draw_values(edit rng, ["dark", "new maps"], if kind.is_switch() { 1 } else { 0 })
    },
    reverts: if kind is :revert { draw_values(edit rng, ids, 1) } else { [] },
    fixes: if can_fix { draw_values(edit rng, ids, 0) } else { [] },
  }

  var groups = [
    spell_label(
      edit rng,
      "Platform",
      message.platforms.map(own => in_any_case(edit rng, own.name)),
    ),
    spell_label(edit rng, "Feature", message.features.map(name => in_any_case(edit rng, name))),
    spell_label(edit rng, "Reverts", message.reverts),
    spell_label(edit rng, "Fixes", message.fixes),
  ]
  rng.shuffle(edit groups)
  var lines = [message.heading] + message.prose + groups.flat_map(group => group)
  if rng.below(2) == 0 {
    message.prose.push("Reviewed-by: Ann")
    lines.push("Reviewed-by: Ann")
  }

  (message, lines)
}

test "messages read the same, however they're spelled and spaced" (seed: u64) {
  var rng = random.new(seed)
  var expected = List<Message>(), text = ""
  ending = pick(edit rng, ["\n", "\r\n"])
  for n in 0..rng.below(5) {
    (message, lines) = draw_message(edit rng)
    expected.push(Message { ..message, id: "Id{n}", line_number: text.count("\n") + 1 })
    text.add("==={pick(edit rng, ["", " ", "\t"])}Id{n}{ending}")
    for line in lines {
      text.add(pick(edit rng, ["", "  ", ending, " {ending}\t"]))
      text.add("{line}{pick(edit rng, ["", " "])}{ending}")
    }
  }

  expect parse(text) == expected
}
