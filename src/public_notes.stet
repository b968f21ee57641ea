// Writes the notes that users read. They hold summaries without their request numbers, or the
// crew's words for them, and nothing else from any message.
import ./directives { public_words, words_for }
import ./outcomes { News }
import ./platforms { Platform }
import ./report { Entry, Report, Verdict }

table title(news: News) -> Str {
  :added    => "New"
  :improved => "Improved"
  :fixed    => "Fixed"
  :removed  => "No longer available"
}

spec fn has_news(verdicts: [Verdict], news: News, platform: Platform) -> Bool {
  any verdict in verdicts {
    verdict.platform == platform and verdict.outcome.news() == news
  }
}

spec fn announces(entry: Entry, news: News, words: Text, platform: Platform) -> Bool {
  words_for(entry.change.message, entry.directive) == words
    and has_news(entry.verdicts, news, platform)
}

spec fn lists(lines: Map<Text, Set<Platform>>, words: Text, platform: Platform) -> Bool {
  lines.get(words) is some(own) and own.has(platform)
}

// Returns the platforms for each line that's announced as this kind of news. Changes with the
// same words share a line, since a feature is often built once for each platform.
fn announcements(entries: [Entry], news: News) -> Map<Text, Set<Platform>> {
  claim every words: Text, platform: Platform {
    lists(result, words, platform)
      == any entry in entries { announces(entry, news, words, platform) }
  }

  claim every _, own in result { own.size > 0 }

  var found = Map<Text, Set<Platform>>()
  for at, entry in entries {
    invariant every words: Text, platform: Platform {
      lists(found, words, platform)
        == any done in entries[..at] { announces(done, news, words, platform) }
    }

    spec before = found
    for n, verdict in entry.verdicts {
      invariant every words: Text, platform: Platform {
        lists(found, words, platform)
          == (lists(before, words, platform)
            or (words_for(entry.change.message, entry.directive) == words
              and has_news(entry.verdicts[..n], news, platform)))
      }

      if verdict.outcome.news() == news {
        found.get_or_insert(public_words(entry.change.message, entry.directive), Set())
          .add(verdict.platform)
      }
    }
  }

  found
}

// A line names its platforms if it isn't for all of those in the report.
pub fn write(report: Report) -> Text {
  var body = ""
  for news in News.all {
    lines = announcements(report.entries, news)
    if not lines.is_empty() { body.add("\n{title(news)}\n") }
    for words, own in lines {
      names = own.map(platform => platform.title).join(", ")
      is_for_all = own.size == report.baselines.size
      body.add(if is_for_all { "- {words}\n" } else { "- {words} ({names})\n" })
    }
  }

  if body.is_empty() { "What's new\n\nNothing to announce.\n" } else { "What's new\n{body}" }
}
