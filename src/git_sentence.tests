// Tests of git's "This reverts commit".
import random
import server/scenarios
import ./draws { draw_hash, pick }
import ./main { prints, run }
import ./messages { parse, problem_of }
import ./shorthand { feat, outcomes_on }

test "git's own reversals are understood" {
  heading = each(`Revert "feat: Maps"`, `Reapply "feat: Maps"`, "revert: No maps")
  ending = each(".", ", reversing", " (feat: Maps, 2027-01-04).")
  message = parse("=== b\n{heading}\n\nThis reverts commit 1a2b3c4{ending}")[0]
  expect message.problem is none and message.kind == :revert and message.reverts == ["1a2b3c4"]
  expect problem_of(heading) == :missing_label("Reverts")
}

test "a word that stands alone in git's list is taken for an id" {
  expect parse("=== d\nrevert: Undo\nThis reverts commit a, b and c.")[0].reverts == ["a", "b", "c"]
}

fn reverted_by(body: Str) -> Text {
  message = parse("=== z\nrevert: Undo\n{body}")[0]
  message.problem?.explanation() else message.reverts.join(" ")
}

test reverted_by {
  "This\nreverts commit\na."                           => "a"
  "Note: slow. This reverts commit a."                 => "a"
  "Reason: slow. This reverts commit a."               => `"Reason" isn't a known label`
  "This reverts commit a and b\nPlatform: ios"         => "a b"
  "This reverts commit a and b\nThis reverts commit c" => "a b c"
  "This reverts commit\nReverts: a"                    => "a"
  "It says This reverts commit b.\nReverts: a"         => "a"
  `Reverts: a ("Oops. This reverts commit b for now")` => "a"
  "This also\nreverts commit\nb.\nReverts: a"          => `"reverts commit" looks like a label, but has no colon`
}

test "quotes in a remark don't hide git's sentence" {
  expect reverted_by(`Note: Maps ("beta") crash. This reverts commit a (feat: "Maps")`) == "a"
}

test "git's sentence can name several ids" {
  ids = each("0, 1.", "0 and 1.", "0 and; commit 1, which broke", "0. This reverts commit 1.")
  expect outcomes_on(:ios, [feat, "feat: Search", "revert: Undo; This reverts commit {ids}"])
    == [:out(:undone(2)), :out(:undone(2)), :reversal]
}

test "git's sentence counts however it's wrapped or spaced, unless it's quoted" with scenarios {
  input = """
    === 1
    feat: Maps
    === 2
    feat: Search
    === 3
    feat: Quotes
    === 4
    feat: Widgets
    === 5
    feat: Themes
    === 6
    feat: Chats
    === 7
    feat: Audio
    === 8
    revert: Not ready

    This reverts commit 1. This
    reverts commit 2.
    === 9
    revert: Too slow

    This reverts commit 3.  This reverts  commit 4.
    === 10
    revert: Too big

    This reverts commit 5.
    This reverts commit
    6.

    > It broke!  This reverts commit 7.
    """
  expect run("--only public", input) == prints("What's new\n\nNew\n- Audio\n")
}

test "git's sentence can follow any other, even on a line like a label" with scenarios {
  input = """
    === 1
    feat: Maps
    === 2
    feat: Search
    === 3
    feat: Quotes
    === 4
    feat: Widgets
    === 5
    feat: Themes
    === 6
    release: 1.0
    === 7
    revert: Crashes

    Reason: both crash. This reverts commit 2.
    This reverts commit 1.
    Quotes crashed too! This reverts commit 3.
    Who uses widgets? This reverts
    commit 4.
    """
  expect run("--only public", input)
    == prints("What's new\n\nNo longer available\n- Maps\n- Search\n- Quotes\n- Widgets\n")
}

test "git's sentence in an unknown closing label needs review, and holds all news" with scenarios {
  input = """
    === 1
    feat: Maps
    === 2
    feat: Search
    === 3
    revert: Not ready

    Reason: both crash. This reverts commit 2.
    """
  expected = """
    What's new

    Nothing to announce.

    ------------------------------------------------------------

    Tester's list: 3 messages
    iOS: changes since the start
    Android: changes since the start

    Needs review (3)
    - 1, line 1: feat: Maps
      not announced until the message on line 5 is put right, as that may affect it
    - 2, line 3: feat: Search
      not announced until the message on line 5 is put right, as that may affect it
    - 3, line 5: revert: Not ready
      can't be classified: "Reason" isn't a known label
      > Reason: both crash. This reverts commit 2.

    """
  expect run("", input) == prints(expected, for_review: 3)
}

// Writes git's sentence as a person might extend it, and wraps it anywhere after the first id.
fn draw_sentence(edit rng: random.Rng, ids: [Text]) -> Text {
  var rest = ""
  for id in ids[1..] {
    rest.add(pick(edit rng, [", ", " and ", ", and ", " & ", " and commit ", ", commit "]))
    rest.add(id)
  }

  rest.add(pick(edit rng, [
    "",
    ".",
    ". 2 tests failed.",
    ", which broke 2 tests.",
    " because iOS 17 crashes.",
    " and adds a test.",
    ", reversing changes made to 9f8e7d6.",
    " (fix: Steps 1) and 2), 2027-01-04).",
  ]))

  var sentence = "{pick(edit rng, ["", "It broke. "])}This reverts commit {ids[0]}"
  for c in rest.chars {
    sentence.push_char(if c == ' ' and rng.below(3) == 0 { '\n' } else { c })
  }

  sentence
}

test "git's sentences name just the ids that they list, however they're worded" (seed: u64) {
  var rng = random.new(seed)
  var text = "=== a\nrevert: Undo\n", expected = List<Text>()
  for _ in 0..1 + rng.below(3) {
    ids = List.filled_by(1 + rng.below(3), _ => draw_hash(edit rng))
    text.add("{draw_sentence(edit rng, ids)}\n")
    if rng.below(3) == 0 { text.add("> It was slow. This reverts commit 7654321.\n") }
    expected.extend(ids)
  }

  message = parse(text)[0]
  expect message.problem is none and message.reverts == expected
}

// Puts any run of blanks and line breaks between the text's words.
fn respace(edit rng: random.Rng, text: Str) -> Text {
  gaps = [" ", " ", "\n", "\n", "\r\n", "\t", "\u{a0}", "\u{202f}", "\u{3000}"]
  var spaced = ""
  for word in text.words() {
    spaced.add(word)
    for _ in 0..1 + rng.below(2) { spaced.add(pick(edit rng, gaps)) }
  }

  spaced
}

test "wrapping or spacing git's sentences never changes what's undone" (seed: u64) {
  var rng = random.new(seed)
  for _ in 0..10 {
    var prose = "", expected = List<Text>()
    for _ in 0..1 + rng.below(3) {
      ids = List.filled_by(1 + rng.below(2), _ => draw_hash(edit rng))
      lead = pick(edit rng, ["", "Who uses it?", "Too slow!", "Reason: both crash.", "Note: slow."])
      prose.add("{lead} {draw_sentence(edit rng, ids).trim_suffix(".")}. ")
      expected.extend(ids)
    }

    body = "{respace(edit rng, prose)}\n> Sorry!  This reverts commit 7654321."
    message = parse("=== a\nrevert: Undo\n{body}")[0]
    expect message.reverts == expected and message.problem is none

    // An unclear message has to name the same ids, so that they're held.
    for heading in ["revert:", ""] {
      expect parse("=== a\n{heading}\n{body}")[0].reverts == expected
    }
  }
}
