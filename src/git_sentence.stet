// git names what it reverted in a sentence, and not in a label. People add to that sentence when
// they join several reversals into one.
const opening: Str = "This reverts commit "
const punctuation = ascii_set(".,")

// Returns the ids that these lines of prose say are reverted.
pub fn reverted_ids(prose: [Str]) -> List<Text> {
  // A quoted sentence is about some other message.
  own = prose.filter(line => not line.starts_with(">"))
  text = "\n{own.join("\n")}".replace(". {opening}", ".\n{opening}")
  text.split_text("\n{opening}")[1..].flat_map(rest => listed_ids(rest.words().list()))
}

// Reads the list that the words begin with, as in "1, 2 and commit 3, which broke the build".
fn listed_ids(words: [Str]) -> List<Text> {
  var ids = List<Text>(), is_joined = true
  for at, word in words {
    if at > 0 and (word is "and" | "&" or (word == "commit" and is_joined)) {
      is_joined = true
      continue
    }

    if not is_joined or (at > 0 and not may_be_id(word, words.get(at + 1))) { break }
    ids.push(word.trim_end_chars(punctuation))
    if word.ends_with(".") { break }
    is_joined = word.ends_with(",")
  }

  ids
}

// Tells a later id from the start of a clause. git itself goes on with ", reversing changes".
fn may_be_id(word: Str, next: Str?) -> Bool {
  stands_alone = word.trim_end_chars(punctuation) != word or next is none | some("and" | "&")
  word != "reversing" and (stands_alone or word.bytes.any(byte => byte.is_digit()))
}
