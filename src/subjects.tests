// Tests of the quoted subject that can follow a label's list.
import random
import server/scenarios
import ./draws { draw_hash, pick }
import ./main { no_news, prints, run }
import ./messages { parse }
import ./platforms { Platform }
import ./report { Report }
import ./shorthand { feat, outcomes_on }

test "a hash can be followed by its subject" {
  expect parse("=== b\nfix: Zoom\n" + `Fixes: 1a2b3c4 ("Maps, at last")`)[0].fixes == ["1a2b3c4"]
  expect parse("=== b\nfix: Zoom\n" + `Fixes: a ("Maps"), b`)[0].fixes == [`a ("Maps")`, "b"]
}

test "a label's subjects never hide one of its ids" (seed: u64) {
  var rng = random.new(seed)
  ids = List.filled_by(1 + rng.below(3), _ => draw_hash(edit rng))
  items = ids.map(id => id + pick(edit rng, ["", ` ("Maps")`, `("Maps")`, `  ("Maps, at last")`]))
  message = parse("=== a\nrevert: Undo\nReverts: {items.join(pick(edit rng, [", ", " "]))}")[0]

  // A value that's more than an id names nothing in the file, and so holds back all news.
  for id in ids { expect message.reverts.any(value => value.contains(id)) }
}

test "an id between two subjects isn't dropped" {
  reversal: Str = `revert: Undo; Reverts: 0 ("Maps"), 1("Search")`
  expect outcomes_on(:ios, [feat, "feat: Search", reversal])[..2] == [:held(2), :held(2)]
}

// Draws what goes between a subject's quotes. Its brackets pair up.
fn draw_subject(edit rng: random.Rng) -> Text {
  var text = "Maps"
  for _ in 0..rng.below(4) {
    text = pick(edit rng, ["feat({text}): A", "{text} (#12)", "{text}, 2", "Revert \"{text}\""])
  }

  text
}

// Has 1 and 2, and the features dark and maps, above a last message with this label.
fn report_with_label(start: Str, value: Str) -> Report {
  Report(
    "=== 1\nfeat: Maps\n=== 2\nfeat: Search\n=== 3\nci: Flags\nFeature: dark, maps\n"
      + "=== 4\n{start} {value}",
    Platform.all,
    none,
  )
}

test "nothing that's listed after a label's subject is lost without a warning" (seed: u64) {
  var rng = random.new(seed)
  cases = [
    ("revert: Undo\nReverts:", "1", "2"),
    ("fix: Zoom\nFixes:", "1", "2"),
    ("feat: Tiles\nFeature:", "dark", "maps"),
    ("disable: Pause\nFeature:", "dark", "maps"),
    ("feat: Tiles\nPlatform:", "ios", "android"),
  ]
  for (start, first, second) in cases {
    whole = "{first} (\"{draw_subject(edit rng)}\")"
    expect not report_with_label(start, whole).entries[3].needs_review()

    other = pick(edit rng, ["", ` ("B")`, ` (feat: "B")`, ` (“B")`, ` ( "B")`, ` "B")`])
    entry = report_with_label(start, "{whole}, {second}{other}").entries[3]

    // A feature's name can have several words, so its change may just wait for both.
    expect entry.needs_review()
      or entry.change.message.features.any(name => name.starts_with(second))
  }
}

test "an id's subject has to close, and to end its label" (seed: u64) {
  var rng = random.new(seed)
  subject = draw_subject(edit rng)
  for ending in [` :( A")`, ` :) A")`, `"`, `").`, `") and 2 (feat: "B")`, `"), 2 (feat: "B")`] {
    value = "1 (\"{subject}{ending}"
    expect report_with_label("revert: Undo\nReverts:", value).entries[1].needs_review()
    for start in ["fix: Zoom\nFixes:", "revert: Undo\nReverts: 1\nFixes:"] {
      expect report_with_label(start, value).entries[3].needs_review()
    }

    // A label with no colon is only noticed if it ends as a subject does.
    if not ending.ends_with(`")`) { continue }
    expect report_with_label("revert: Undo\nReverts: 3\nReverts", value).entries[1].needs_review()
  }
}

test "a subject with a second one inside it needs review, though its brackets pair up" {
  expect report_with_label("fix: Zoom\nFixes:", `1 ("Call log("a")")`).entries[3].needs_review()
}

test "the brackets in a feature's or a platform's subject needn't pair up" {
  start: Str = each("feat: Tiles\nFeature: dark", "feat: Tiles\nPlatform: ios")
  expect not report_with_label(start, each(`("A :)")`, `("A :( B")`)).entries[3].needs_review()
}

test "a reversal holds all news if an id follows its label's subject" with scenarios {
  input = """
    === 1
    feat: Maps
    === 2
    feat: Search
    === 3
    feat: Quotes
    === 4
    revert: Not ready

    Reverts: 1 ("Maps"), 2 (feat: "Search")
    """
  expect run("--only public", input) == prints(no_news, for_review: 4)
}

test "a fix needs review if an id follows its label's subject" with scenarios {
  input = """
    === 1
    feat: Maps
    === 2
    feat: Search
    === 3
    release: 1.0
    === 4
    fix: Places are found again

    Fixes: 1 ("Maps"), 2 (“Search")
    === 5
    fix: Maps zoom smoothly

    Fixes: 1 ("feat(maps): Maps, at last (#12)")
    """
  expect run("--only public", input)
    == prints("What's new\n\nFixed\n- Maps zoom smoothly\n", for_review: 1)
}

test "testers are told whether a faulty subject was dropped, or was taken for part of an id"
    with scenarios {
  input = """
    === 1
    feat: Maps
    === 2
    release: 1.0
    === 3
    fix: Zoom
    Fixes: 1 ("Maps :( again")
    === 4
    fix: Pan
    Fixes: 1 ("Maps").
    === 5
    fix: Tilt
    Fixes: 1 ("feat(maps): Maps, at last")
    Platform: ios ("Phones :( only")
    === 6
    feat: Widgets
    Platform: ios ("Phones"), android (and "Tablets")
    """
  expected = """
    Tester's list: 6 messages
    iOS: changes since release 1.0

    Needs review (3)
    - 3, line 5: fix: Zoom
      can't be classified: the subject in its "Fixes" label never closes, or has more after it
      follows up 1
    - 4, line 8: fix: Pan
      can't be classified: it names "1 ("Maps").", which isn't an id in this file
      follows up 1 ("Maps").
    - 6, line 15: feat: Widgets
      can't be classified: the subject in its "Platform" label never closes, or has more after it

    In the public notes (1)
    - 5, line 11: fix: Tilt
      announced as a fix
      follows up 1

    From earlier releases (2)
    - 1, line 1: feat: Maps
    - 2, line 3: release: 1.0

    """
  expect run("--only testers --platform ios", input) == prints(expected, for_review: 3)
}
