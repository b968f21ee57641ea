// git names what it reverted in a sentence, and not in a label. People add to that sentence when
// they join several reversals into one.
import unicode

const opening_size = 3  // the words of "This reverts commit"
const punctuation = ascii_set(".,")

// Returns the ids that these lines of prose say are reverted. It goes by their words, so the blanks
// and line breaks within a sentence make no difference.
pub fn reverted_ids(prose: [Str]) -> List<Text> {
  if not prose.any(line => may_be_in(line)) { return [] }

  var words = List<Str>(), sentence_starts = List<Size>()
  for line in prose {
    if is_quoted(line) { continue }
    var may_start = true
    for word in unicode.words(line) {
      if may_start { sentence_starts.push(words.size) }
      words.push(word)
      may_start = word.bytes.last() is some('.' | '!' | '?')
    }
  }

  starts = sentence_starts.filter(at => has_opening(words[at..]))
  var ids = List<Text>()
  for n, start in starts {
    ids.extend(listed_ids(words[start + opening_size..(starts.get(n + 1) else words.size)]))
  }

  ids
}

// A quick test, which spares most lines from being split.
pub fn may_be_in(line: Str) -> Bool { line.contains("reverts") }

// Whether the line goes on with git's words, from a "This" that ends the one above.
pub fn runs_on(above: Str, line: Str) -> Bool {
  last_word = unicode.words(above).last() else return false
  not is_quoted(above) and has_opening([last_word] + unicode.words(line))
}

// A quoted sentence is about some other message.
fn is_quoted(line: Str) -> Bool { line.starts_with(">") }

fn has_opening(words: [Str]) -> Bool { words is ["This", "reverts", "commit", ..] }

// Reads the list that the words begin with, as in "1, 2 and commit 3, which broke the build".
fn listed_ids(words: [Str]) -> List<Text> {
  var ids = List<Text>(), is_joined = true
  for at, word in words {
    if at > 0 and (word is "and" | "&" or (word == "commit" and is_joined)) {
      is_joined = true
      continue
    }

    if not is_joined or (at > 0 and not may_be_id(word, words.get(at + 1))) { break }
    ids.push(word.trim_end_chars(punctuation))
    if word.ends_with(".") { break }
    is_joined = word.ends_with(",")
  }

  ids
}

// Tells a later id from the start of a clause. git itself goes on with ", reversing changes".
fn may_be_id(word: Str, next: Str?) -> Bool {
  stands_alone = word.trim_end_chars(punctuation) != word or next is none | some("and" | "&")
  word != "reversing" and (stands_alone or word.bytes.any(byte => byte.is_digit()))
}
