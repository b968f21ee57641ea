// Writes the notes that users read. They hold summaries, and nothing else from any message.
import ./outcomes { Entry, News }

table title(news: News) -> Str {
  :added    => "New"
  :improved => "Improved"
  :fixed    => "Fixed"
}

pub fn write(entries: [Entry]) -> Text {
  var body = ""
  for news in News.all {
    announced = entries.filter(entry => entry.outcome == :announced(news))
    if not announced.is_empty() { body.add("\n{title(news)}\n") }
    for entry in announced { body.add("- {entry.message.summary}\n") }
  }

  if body.is_empty() { "What's new\n\nNothing to announce.\n" } else { "What's new\n{body}" }
}
