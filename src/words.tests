fn Words.written(self, index: Size) -> Str { @passage(Range { start: index, end: index + 1 }) }

test "case, spacing and punctuation make no difference" {
  expect Words("  Dear Minister,\n> DON’T cut $1.5 million!").keys
    == ["dear", "minister", "dont", "cut", "1", "5", "million"]
  expect Words("don't").keys == Words("dont").keys
  expect Words("?! -- ...").keys.is_empty()
}

// What keyboards, word processors and scanners put for an apostrophe.
const apostrophes: List<Text> = ["'", "’", "‘", "‛", "ʼ", "´", "`", "′", "＇"]

test "an apostrophe makes no difference, however it's typed and wherever it is" (
  before: Text,
  after: Text,
) {
  (mark, (left, right)) = (apostrophes[each(0..apostrophes.size)], each(("", ""), ("n", "t")))
  expect Words("{before}{left}{mark}{right}{after}").keys
    == Words("{before}{left}'{right}{after}").keys
}

test "an accent counts, but not the way that it was typed" {
  expect Words("QUE\u{301}BEC\u{a0}re\u{ad}forme").keys == ["québec", "reforme"]
  expect Words("où").keys != Words("ou").keys
}

test "each emoji is a word, and so is each character of a script that has no spaces" {
  expect Words("my 养老金。ok🙏🙏").keys == ["my", "养", "老", "金", "ok", "🙏", "🙏"]
}

table Emoji | written: Str {
  plain     | "🙏"
  selected  | "❤️"
  skin_tone | "👍🏽"
  country   | "🇨🇦"
  region    | "🏴\u{e0067}\u{e0062}\u{e0077}\u{e006c}\u{e0073}\u{e007f}"
  family    | "👨\u{200d}👩\u{200d}👧"
  nurse     | "👩🏾\u{200d}⚕️"
}

test "an emoji is one whole word, however it's made and whatever is beside it" (
  emoji: List<Emoji>,
  is_spaced: Bool,
) {
  parts = ["a"] + emoji.map(each => each.written) + ["z"]
  words = Words(parts.join(if is_spaced { " " } else { "" }))
  expect emoji.is_empty() or List.filled_by(words.keys.size, i => words.written(i)) == parts
}

test "a passage is never one long word in a living script that has no spaces" {
  letter = each(
    "养",  // Chinese
    "ㄅ",  // Bopomofo
    "か",  // Hiragana
    "カ",  // Katakana
    "ꆈ",  // Yi
    "ก",   // Thai
    "ກ",   // Lao
    "ក",   // Khmer
    "က",   // Burmese
    "ᨠ",   // Tai Tham
    "ᥐ",   // Tai Le
    "ᦂ",   // New Tai Lue
    "ꪀ",   // Tai Viet
    "ꦏ",   // Javanese
    "ᬓ",   // Balinese
    "ᨀ",   // Buginese
    "ᯂ",   // Batak
  )
  expect Words(letter.repeat(20)).keys.size == 20
}

test "a passage keeps the punctuation that touches it" {
  words = Words("Well -- is it \"only\n$5\"? No.")
  expect words.passage(Range { start: 1, end: 5 }) == "is it \"only\n$5\"?"
  expect words.passage(Range { start: 2, end: 2 }) == ""
  expect words.offset(1) == 8 and words.offset(6) == words.text.size
}

test "a sentence ends at a stop or a blank line, and not where a line was wrapped" {
  words = Words("Dear Minister,\r\n\r\nwhy\nnot ? \"Help us.\" 好。Now")
  ends = List.filled_by(words.keys.size, i => i).filter(i => words.ends_sentence(i))
  expect ends.map(i => words.keys[i]) == ["minister", "not", "us", "好"]
}

test "each word's passage is that word" (text: Text) {
  words = Words(text)
  for i, key in words.keys { expect Words(words.written(i)).keys == [key] }
}

// Characters that join their neighbors, or are split from them, in unusual ways.
const awkward: List<Text> = [
  "a",
  "b",
  " ",
  "\n",
  "-",
  "'",
  "\u{301}",
  "\u{200d}",
  "\u{fe0f}",
  "养",
  "ก",
  "\u{e33}",
  "🇨",
  "👩",
  "🏽",
]

test "an excerpt has just the words that were kept" (
  text: Text,
  picks: List<u8>,
  choices: List<Bool>,
) {
  words = Words(picks.map(pick => awkward[pick % awkward.size]).join("") + text)
  is_kept = List.filled_by(words.keys.size, i => choices.get(i) else (i % 2 == 0))
  positions = List.filled_by(words.keys.size, i => i).filter(i => is_kept[i])
  expect Words(words.excerpt(is_kept)).keys == positions.map(i => words.keys[i])
}
