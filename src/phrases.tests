fn has_phrase(letter: Str, phrase: Str) -> Bool { Phrase(phrase).is_in(letter) }

test has_phrase {
  "Please stop the Gull Island ferry.", "STOP, the Gull" => true
  "Please stop.\n\nThe ferry is loud.", "stop the ferry" => true
  "Don't cut Québec's ferry.", "dont cut QUE\u{301}BECS" => true
  "我的养老金没了", "养老金"              => true
  "Don't cut Québec's ferry.", "Quebec's" => false
  "My pension stopped.", "stop"           => false
  "It runs nonstop.", "stop"              => false
  "Please stop the ferry.", "stop ferry"  => false
  "Please stop the ferry.", "the stop"    => false
  "Why?", "?"                             => false
  "?", "?"                                => false
  "Why?", ""                              => false
}

// Each of these is part of another, or is two others joined.
type Word = a | b | ab
type FewWords = List<Word> where 1 <= it.size <= 3

fn written(words: [Word]) -> Text { words.map(word => word.name).join(" ") }

test "a letter has a phrase just if it has those words together and in order" (
  letter: List<Word>,
  phrase: FewWords,
) {
  passages = List.filled_by(letter.size, i => written(letter[i..].first_items(phrase.size)))
  expect has_phrase(written(letter), written(phrase)) == passages.has(written(phrase))
}
