// Finds the letters that have some words together and in order.
import ./words { Words }

// Two phrases have the same `key` just if they have the same words.
pub type Phrase { pub readonly key: Text }

pub fn Phrase.new(text: Str) -> Phrase { Phrase { key: joined_words(text) } }

// A phrase without words is in no letter. Searching a text takes linear time, where comparing lists
// of words at each position would be slow for a long phrase and a repetitive letter.
pub fn Phrase.is_in(self, letter: Str) -> Bool {
  not @key.is_empty() and joined_words(letter).contains(@key)
}

// Each word is between two newlines. Spaces wouldn't do, since a ligature's key may have some.
fn joined_words(text: Str) -> Text {
  words = Words(text)
  if words.keys.is_empty() { "" } else { "\n{words.keys.join("\n")}\n" }
}
