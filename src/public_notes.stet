// Writes the notes that users read. They hold summaries, and nothing else from any message.
import ./outcomes { News }
import ./platforms { Platform }
import ./report { Entry, Report }

table title(news: News) -> Str {
  :added    => "New"
  :improved => "Improved"
  :fixed    => "Fixed"
  :removed  => "No longer available"
}

// Returns the platforms for each summary that's announced as this kind of news. Changes with the
// same summary share a line, since a feature is often built once for each platform.
fn announcements(entries: [Entry], news: News) -> Map<Text, Set<Platform>> {
  var found = Map<Text, Set<Platform>>()
  for entry in entries {
    for verdict in entry.verdicts {
      if verdict.outcome.news() == news {
        found.get_or_insert(entry.change.message.summary, Set()).add(verdict.platform)
      }
    }
  }

  found
}

// A line names its platforms if it isn't for all of those in the report.
pub fn write(report: Report) -> Text {
  var body = ""
  for news in News.all {
    lines = announcements(report.entries, news)
    if not lines.is_empty() { body.add("\n{title(news)}\n") }
    for summary, own in lines {
      names = own.map(platform => platform.title).join(", ")
      is_for_all = own.size == report.baselines.size
      body.add(if is_for_all { "- {summary}\n" } else { "- {summary} ({names})\n" })
    }
  }

  if body.is_empty() { "What's new\n\nNothing to announce.\n" } else { "What's new\n{body}" }
}
