// Splits a text into the words that letters are compared by. Case, spacing and punctuation make no
// difference to a word.
import unicode

// Some saved data is made from words. Before you change any text's keys, read upgrade.stet.
pub const version = 2

// The positions of a passage's words, from the first to just past the last.
pub data Range { start: Size, end: Size }

pub fn Range.is_empty(self) -> Bool { @start == @end }

pub fn Range.size(self) -> Int { @end - @start }

// Where a word is in its text, in bytes, with the punctuation that touches it.
data Span { start: Size, end: Size }

pub type Words {
  pub readonly text: Text,
  pub readonly keys: List<Text>,  // Two words are the same if their keys are.
  spans: List<Span>,
}

type CharKind =
  | letter      // It begins a word or continues one.
  | whole_word  // It's a word by itself.
  | symbol      // So is this, with whatever is joined to it, as in a flag.
  | silent      // It's left out, and doesn't end a word, as in "don't".
  | punctuation
  | space

pub fn Words.new(text: Str) -> Words {
  var keys = List<Text>(), spans = List<Span>()
  var in_word = false, touches_word = false, next_start: Size = 0, emoji_end: Size = 0
  for (at, c) in unicode.char_indices(text) {
    end = at + c.utf8_size()
    kind = kind_of(c)
    in_emoji = at < emoji_end
    if not in_emoji and (kind is :whole_word | :symbol or (kind is :letter and not in_word)) {
      keys.push("")
      spans.push(Span { start: next_start, end })
      touches_word = true
      if kind is :symbol { emoji_end = at + unicode.first_graphemes(text[at..], 1).size }
    }

    if kind is :letter | :whole_word | :symbol { keys[keys.size - 1].push_char(c.lower_ascii()) }
    if kind is not :silent { in_word = kind is :letter and not in_emoji }
    if kind is :space { touches_word = false }
    if touches_word { spans[spans.size - 1].end = end }
    if touches_word or kind is :space { next_start = end }
  }

  for edit key in keys {
    if not key.is_ascii() { key = unicode.name_key(key) }
  }

  Words { text, keys, spans }
}

// The byte at which a word starts, or the end of the text if `index` is just past the last word.
pub fn Words.offset(self, index: Size) -> Size {
  if index == @spans.size { @text.size } else { @spans[index].start }
}

// Those words, as they were written.
pub fn Words.passage(self, range: Range) -> Str {
  if range.is_empty() { "" } else { @text[@spans[range.start].start..@spans[range.end - 1].end] }
}

// The words that are kept, as they were written, with a space for each gap between them.
pub fn Words.excerpt(self, is_kept: [Bool]) -> Text {
  var passages = List<Str>(), start: Size = 0
  for chunk in is_kept.chunks_by(each => each) {
    if chunk[0] {
      passages.push(@passage(Range { start, end: start + chunk.size }))
    }

    start += chunk.size
  }

  passages.join(" ")
}

// Whether a full stop, a question mark, an exclamation mark or a blank line follows the word.
pub fn Words.ends_sentence(self, index: Size) -> Bool {
  written = @text[@offset(index)..@offset(index + 1)]
  written.count("\n") >= 2
    or written.chars.any(c => c is '.' | '?' | '!' | '。' | '？' | '！' | '؟' | '।')
}

fn kind_of(c: Char) -> CharKind {
  if c is 'a'..='z' | 'A'..='Z' | '0'..='9' { return :letter }
  if apostrophe_since(c) is not none { return :silent }
  if c.is_space() { return :space }
  if Int(c) < 128 { return :punctuation }
  if unicode.is_default_ignorable(c) { return :silent }

  match unicode.category(c).label[0] {
    'L' | 'M' | 'N' => if is_written_without_spaces(c) { :whole_word } else { :letter }
    'Z' => :space
    else => if unicode.category(c) is :other_symbol { :symbol } else { :punctuation }
  }
}

// The version from which the character has been an apostrophe, if it's one.
pub fn apostrophe_since(c: Char) -> Int? {
  match c {
    '\'' | '’' | 'ʼ' => 1
    '‘' | '‛' | '´' | '`' | '′' | '＇' => 2
    else => none
  }
}

// If a whole sentence in such a script were one word, it would never be over the threshold.
fn is_written_without_spaces(c: Char) -> Bool {
  match unicode.script(c) {
    :han | :bopomofo | :hiragana | :katakana | :yi => true
    :thai | :lao | :khmer | :myanmar | :tai_tham | :tai_le | :new_tai_lue | :tai_viet => true
    :javanese | :balinese | :buginese | :batak => true
    else => false
  }
}
