// Writes the notes that users read. They hold summaries, and nothing else from any message.
import ./outcomes { Entry, News }
import ./platforms { Platform }

table title(news: News) -> Str {
  :added    => "New"
  :improved => "Improved"
  :fixed    => "Fixed"
}

// Returns the platforms for each summary that's announced as this kind of news. Changes with the
// same summary share a line, since a feature is often built once for each platform.
fn announcements(entries: [Entry], news: News) -> Map<Text, Set<Platform>> {
  var found = Map<Text, Set<Platform>>()
  for entry in entries {
    for verdict in entry.verdicts {
      if verdict.outcome == :announced(news) {
        found.get_or_insert(entry.message.summary, Set()).add(verdict.platform)
      }
    }
  }

  found
}

// `platforms` are those that the notes are for. A line names its own if it isn't for all of them.
pub fn write(entries: [Entry], platforms: [Platform]) -> Text {
  var body = ""
  for news in News.all {
    lines = announcements(entries, news)
    if not lines.is_empty() { body.add("\n{title(news)}\n") }
    for summary, own in lines {
      names = own.map(platform => platform.title).join(", ")
      body.add(if own.size == platforms.size { "- {summary}\n" } else { "- {summary} ({names})\n" })
    }
  }

  if body.is_empty() { "What's new\n\nNothing to announce.\n" } else { "What's new\n{body}" }
}
