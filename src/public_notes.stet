// Writes the notes that users read. They hold summaries, and nothing else from any message.
import ./messages { Kind, Message }

table Section | title: Str | kind: Kind {
  added       | "New"      | :feat
  improved    | "Improved" | :perf
  fixed       | "Fixed"    | :fix
}

pub fn write(messages: [Message]) -> Text {
  var body = ""
  for section in Section.all {
    news = messages.filter(message => message.kind == section.kind and message.problem is none)
    if not news.is_empty() { body.add("\n{section.title}\n") }
    for message in news { body.add("- {message.summary}\n") }
  }

  if body.is_empty() { "What's new\n\nNothing to announce.\n" } else { "What's new\n{body}" }
}
