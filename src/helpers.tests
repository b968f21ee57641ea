import ./messages
import ./outcomes { Report }
import ./platforms { Platform }

pub fn report_for(text: Str, platforms: [Platform]) -> Report {
  outcomes.report(messages.parse(text), platforms, none)
}
