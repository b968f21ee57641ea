import random
import server/scenarios
import ./draws { pick }
import ./histories { history_with_repeats, spoil, text_of }
import ./main { prints, refuses, run_corrected }
import ./platforms { Platform }
import ./public_notes
import ./report { Report }
import ./tester_list

pub fn corrected(text: Str, entries: Str) -> Report {
  Report(text, Platform.all, none, parse(entries))
}

const week = """
  === a
  feat: Maps
  === abcdef1200000000000000000000000000000000
  Add search
  === abcdef1300000000000000000000000000000000
  fix: Crash
  === twice
  ci: One
  === twice
  ci: Two
  === v
  release: 1.0
  """

fn refusal_of(entries: Str) -> Text? {
  _ = corrected(week, entries) catch Refusal(e) {
    return "{e.line_number}, {e.id else "no id"}: {e.reason.explanation()}"
  }

  none
}

test refusal_of {
  "\n=== a\nfeat: Zoom"  => none
  "=== abcdef12\nci: A"  => none
  "=== v\nrelease: 1.1"  => none
  "\nOurs\n=== a\nci: A" => `2, no id: there's text above the first entry, which begins with a line such as "=== a1"`
  "\n=== A\nci: A"       => "2, A: no message has that id"
  "=== abcdef\nci: A"    => "1, abcdef: no message has that id"
  "=== a, v\nci: A"      => "1, a, v: no message has that id"
  "===\nci: A"           => "1, : no message has that id"
  "=== abcdef1\nci: A"   => "1, abcdef1: that id could be more than one message"
  "=== twice\nci: A"     => "1, twice: that id could be more than one message"
  "=== a"                => "1, a: the rewritten message can't be classified: it has no heading"
}

test "a message can't have two rewrites, however its id is written" {
  expect refusal_of("=== abcdef12\nci: A\n=== abcdef120\nci: A")
    == "3, abcdef120: its message already has a rewrite, on line 1"
}

test "a rewrite is judged once all are made, and the one at fault is blamed" {
  fix: Str = "=== abcdef13\nfix: Crash\nFixes: abcdef12\n"
  unclear: Str = "the rewritten message can't be classified"
  expect refusal_of("{fix}=== abcdef12\nfeat: Search") is none
  expect refusal_of(fix)
    == "1, abcdef13: {unclear}: it names abcdef12, which can't be classified either"
  expect refusal_of("{fix}=== abcdef12\nfaet: Search")
    == "4, abcdef12: {unclear}: \"faet\" isn't a known type"
}

test "a rewrite may leave another message unclear, which goes to review" {
  report = corrected("=== a\nfeat: Maps\n=== b\nfix: Zoom\nFixes: a", "=== a\nrelease: 1.0")
  expect report.entries.map(entry => entry.needs_review()) == [false, true]
}

test "a rewrite replaces all that's hidden in its message too" {
  text = "=== a\nfeat: Maps\n=== b\nci: Tidy\n== c\nrevert: No maps\nReverts: a"
  expect public_notes.write(corrected(text, "=== b\nci: Tidy")) == "What's new\n\nNew\n- Maps\n"
}

test "an old heading is shown safely, even if there was none" {
  list = tester_list.write(corrected("=== a\n=== b\nOops\u{1b}", "=== a\nci: A\n=== b\nci: B"))
  expect list.ends_with("""
    - a, line 1: ci: A
      nothing for users to see
      rewritten from:
    - b, line 2: ci: B
      nothing for users to see
      rewritten from: Oops\u{fffd}

    """)
}

test "a directive has one line of legible text" {
  start = "=== a\n{each("reword", "REWORD", "omit", "Omit")}:"
  expect refusal_of("{start} Offline\tmaps\n \n\n=== v\nrelease: 2") is none
  expect refusal_of("{start} \u{a0}") == "1, a: it has no text after its colon"
  expect refusal_of("{start} Caf{each("\u{fffd}", "\u{1b}", "\r")}s")
    == "1, a: its text has control characters, or bytes that aren't UTF-8"
  expect refusal_of("{start} Maps\n\n{each("Prose", "Platform:", "== v", "omit: No")}")
    == "1, a: a reword or an omit has to be one line, with nothing below it"
}

test "a directive is for a feat, a fix or a perf, going by any rewrite" {
  directive: Str = each("reword: Words", "omit: Security")
  unsuitable: Str = "only a feat, a fix or a perf can be reworded or omitted"
  expect refusal_of("=== v\n{directive}") == "1, v: {unsuitable}"
  expect refusal_of("=== abcdef12\n{directive}") == "1, abcdef12: {unsuitable}"
  expect refusal_of("=== a\n{directive}\n=== a\nchore: Maps") == "1, a: {unsuitable}"
  expect refusal_of("=== v\n{directive}\n=== v\n{each("feat", "fix", "perf")}: Search") is none
}

test "a message can't have two directives" {
  expect refusal_of(
    "=== a\n{each("reword", "omit")}: One\n=== a\nfeat: Maps\n=== a\n{each("reword", "omit")}: Two"
  ) == "5, a: its message already has a reword or an omit, on line 1"
}

fn draw_lines(edit rng: random.Rng) -> Text {
  lines = ["", "Some prose", "== v", " === v", "Bug: 7", "https://example.com"]
  List.filled_by(rng.below(3), _ => "{pick(edit rng, lines)}\n").join("")
}

// Whether an entry that starts with this line is a directive, even if it's a faulty one.
fn starts_directive(line: Str) -> Bool {
  entries = parse("=== a\n{line}") catch e { return e.reason is :empty_text | :damaged_text }
  not entries[0].is_rewrite()
}

test "no line that would start a directive is read as part of a rewrite" (seed: u64) {
  var rng = random.new(seed)
  for _ in 0..20 {
    line = pick(edit rng, ["", "", " \t", "\u{a0}", "> ", "We "])
      + pick(edit rng, ["omit", "OMIT", "reword", "Reword", "omitted"])
      + pick(edit rng, [":", ":", "!:", "(a b):", "(a)!:", " :", ""])
      + pick(edit rng, [" Keep quiet", "quiet", "", "//quiet", " \u{1b}", " Quiet\r"])
    entries =
      "=== v\nrelease: 2\n=== a\nfeat: Maps\n{draw_lines(edit rng)}{line}\n{draw_lines(edit rng)}"
    if starts_directive(line) {
      expect parse(entries) fails Refusal(e) and e.line_number == 3 and e.id == "a"
    } else {
      expect parse(entries).map(entry => entry.is_rewrite()) == [true, true]
    }
  }
}

test "a directive is an unknown type in the main file" {
  word: Str = each("reword", "omit")
  expect messages.parse("=== a\n{word}: Maps")[0].problem == :unknown_type(word)
}

// Returns each message's lines below its marker.
fn bodies_of(text: Str) -> List<Text> {
  text.split_text("=== m")[1..].map(message => "{message.cut('\n').1 else ""}")
}

const odd_bodies: List<Text> = [
  "",
  "Tweak spacing\n",
  "feat: Change 1\r\n\r\n  Platform: ios\r\n",
  "Revert \"Change\"\nThis reverts commit m1.\n",
  "ci: Tidy\n== 9\nrevert: Undo\nReverts: m0\n",
  "release: Change 2\n",
  "reword: Other words\nfeat: Hidden\nFeature: dark\n",
]

fn draw_body(edit rng: random.Rng, bodies: [Text]) -> Text {
  if rng.below(2) == 0 { pick(edit rng, bodies) } else { pick(edit rng, odd_bodies) }
}

test "rewrites give the notes of the file edited by hand, unless one is unclear there" (seed: u64) {
  var rng = random.new(seed)
  for _ in 0..5 {
    var steps = history_with_repeats(edit rng)
    if rng.below(3) == 0 { spoil(edit rng, edit steps) }
    bodies = bodies_of(text_of(steps))
    var exported = "", edited = "", entries = List<Text>(), rewritten = List<Int>()
    for at, body in bodies {
      is_rewritten = rng.below(5) == 0
      before = if is_rewritten { draw_body(edit rng, bodies) } else { body }
      after = if is_rewritten and rng.below(8) == 0 { draw_body(edit rng, bodies) } else { body }
      exported.add("=== m{at}\n{before}")
      edited.add("=== m{at}\n{after}")
      if not is_rewritten { continue }
      entries.push("=== m{at}\n{after}")
      rewritten.push(at)
    }

    rng.shuffle(edit entries)
    by_hand = Report(edited, Platform.all, none)
    if rewritten.any(at => not by_hand.entries[at].change.is_clear()) {
      expect corrected(exported, entries.join("")) fails Refusal(_)
      continue
    }

    report = corrected(exported, entries.join(""))
    expect public_notes.write(report) == public_notes.write(by_hand)
    expect report.entries.map(entry => entry.needs_review())
      == by_hand.entries.map(entry => entry.needs_review())
  }
}

test "a rewrite replaces a message, even a released one" with scenarios {
  input = """
    === 1
    Add offline reading
    === 2
    release: 1.0
    === 3
    fix: Offline articles keep their pictures
    Fixes: 1
    === 4
    feat: Listen to articles
    Still rough.
    Featrue: audio
    === 5
    feat: Search
    Platform: ios
    === 6
    fix(search): An empty search no longer crashes
    === 7
    Bump the linter
    """
  entries = """
    === 7
    chore: Bump the linter

    === 1
    feat: Read offline

    === 4
    feat: Listen to articles

    Try it with headphones.

    Feature: audio

    === 5
    feat: Search

    === 6
    fix(search): An empty search no longer crashes

    Fixes: 5
    """
  expected = """
    What's new

    New
    - Search

    Fixed
    - Offline articles keep their pictures

    ------------------------------------------------------------

    Tester's list: 7 messages
    iOS: changes since release 1.0
    Android: changes since release 1.0

    In the public notes (2)
    - 3, line 5: fix: Offline articles keep their pictures
      announced as a fix
      follows up 1
    - 5, line 12: feat: Search
      announced as new
      rewritten from: feat: Search

    In this release, but not announced (1)
    - 6, line 15: fix(search): An empty search no longer crashes
      not announced, as users never had what it improves
      rewritten from: fix(search): An empty search no longer crashes
      follows up 5

    Switched off (1)
    - 4, line 8: feat: Listen to articles
      users don't get this: audio is switched off
      rewritten from: feat: Listen to articles
      > Try it with headphones.

    Internal (1)
    - 7, line 17: chore: Bump the linter
      nothing for users to see
      rewritten from: Bump the linter

    From earlier releases (2)
    - 1, line 1: feat: Read offline
    - 2, line 3: release: 1.0

    """
  expect run_corrected("", input, entries) == prints(expected)
}

test "a rewrite that can't be classified is refused, even for a released message" with scenarios {
  input = """
    === widgets
    Add widgets
    === 2
    release: 1.0
    === 3
    feat: Search
    """
  entries = """
    === widgets
    feat: Widgets

    Platform: iphone
    """
  expect run_corrected("", input, entries) == refuses(
    "corrections, line 1, id widgets: "
      + "the rewritten message can't be classified: \"iphone\" isn't a known platform"
  )
}

test "of two unclear rewrites, the refusal blames the first in the main file" with scenarios {
  input = "=== maps7\nAdd maps\n=== zoom8\nMend the zoom\n"
  entries = "=== zoom8\nfix: Maps zoom smoothly\nFixes: maps7\n\n=== maps7\nfaet: Maps\n"
  expect run_corrected("", input, entries) == refuses(
    "corrections, line 5, id maps7: "
      + "the rewritten message can't be classified: \"faet\" isn't a known type"
  )
}

test "a rewrite is refused if an omit or a reword has run into it" with scenarios {
  input = "=== maps7\nAdd maps\n=== 2\nfix: Tokens stay out of logs\n"
  entries: Str = each(
    "=== maps7\nfeat: Maps\n\n== 2\nomit: Keep this quiet\nuntil everyone has updated\n",
    "=== maps7\nfeat: Tile cache\n\nReword: Maps now work\nwithout a connection\n",
  )
  expect run_corrected("", input, entries) == refuses(
    "corrections, line 1, id maps7: "
      + "it has a reword or an omit below its heading, which needs a \"===\" line of its own"
  )
}

test "one entry that names no message refuses all the corrections" with scenarios {
  input = """
    === 1
    feat: Search
    === 2
    fix: Tokens stay out of logs
    """
  entries = """
    === 1
    reword: Search your articles

    === nowhere
    omit: Security
    """
  expect run_corrected("", input, entries)
    == refuses("corrections, line 4, id nowhere: no message has that id")
}
