// A directive is a correction that only says how a change appears in the public notes. Directives
// are kept apart from the messages, so they can't affect what users get or what's in doubt.
import ./messages { Message }
import ./request_numbers { without_numbers }

pub type Directive = reword(words: Text) | omit(reason: Text)

// What follows its colon.
pub fn Directive.text(self) -> Str {
  match self {
    :reword(words) => words
    :omit(reason) => reason
  }
}

// Each is filed under its message's position.
pub type Directives = Map<Int, Directive>

// The words that the public would see, if the change were announced.
pub spec fn words_for(message: Message, directive: Directive?) -> Text {
  if directive is some(:reword(words)) { words } else { without_numbers(message.summary) }
}

pub fn public_words(message: Message, directive: Directive?) -> Text {
  claim result == words_for(message, directive)

  if directive is some(:reword(words)) { words } else { without_numbers(message.summary) }
}
