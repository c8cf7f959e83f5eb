import ./passages
import ./samples { ferry, numbered, parks, pension, visa }

// The letters' consensus is this text, and each of them is a close match for it.
fn expect_text(letters: [Text], text: Str) {
  expect consensus(letters) == Consensus { text, is_close: List.filled(letters.size, true) }
}

test "a personal addition is left out, even if it came first" {
  expect_text(["{ferry} {pension}", ferry], ferry)
  expect_text(["{pension} {ferry}", "{ferry} {visa}"], ferry)
}

test "it's left out of the middle too, when every letter has one there" {
  letters = [pension, visa].map(addition => ferry.replace("Please", "{addition} Please"))
  expect_text(letters, ferry)
}

test "most of the letters decide, and a tie leaves a passage out" {
  edited = ferry.replace("winter", "January")
  expect_text([edited, ferry, ferry], ferry)
  expect_text([edited, ferry], ferry.replace("winter\n", ""))
}

test "signatures are left out" {
  letters = ["Ann Lee", "Bo Roy", "Cy Fox"].map(name => "{ferry}\nSincerely, {name}")
  expect_text(letters, "{ferry}\nSincerely,")
}

test "what one writer quotes from the campaign isn't added to it again" {
  longer = "{visa} {pension} {ferry}"
  for letter in [
    "{ferry} My son needs the ferry to Gull Island for dialysis.",
    "{ferry} What else is in the spring budget.",
    "Dear Minister, where is my pension? {ferry}",
    ferry.replace("Please", "Who will visit our elders? Please"),
    "{ferry} {ferry}",
  ] {
    expect_text([letter, longer], ferry)
  }
}

test "a passage that the campaign itself repeats is kept" {
  refrain = "Keep the ferry running, and keep our island alive."
  letters = ["Ann Lee", "Bo Roy"].map(name => "{refrain} {ferry} {name}. {refrain} {name}")
  expect_text(letters, "{refrain} {ferry} {refrain}")
}

type Position = Size where it <= 60
type Length = Size where it <= 6
type Piece = own | quote(Position, Length)
type Pieces = List<Piece> where it.size <= 4

// The other writer adds more, so the text is written as in the letter that quotes.
fn counts_in_full(pieces: [Piece], at: Position, other_at: Position) -> Bool {
  body = List.filled_by(60, i => "c{i}")
  addition = pieces.flat_map(piece => match piece {
    :own => [Text("own")]
    :quote(start, length) => copy body[start..].first_items(length)
  })

  letter = (body[..at] + addition + body[at..]).join(" ")
  other = (body[..other_at] + [numbered("other", 25)] + body[other_at..]).join(" ")
  Consensus { text, is_close } = consensus([letter, other]) else panic("there are letters")
  expect not is_close.has(false)
  passages.added_words(Words(text), Words(letter)) >= addition.size
}

test "an addition counts in full, whatever it quotes and wherever it is" (
  pieces: Pieces,
  at: Position,
  other_at: Position,
) {
  expect counts_in_full(pieces, at, other_at)
}

test "it does even if it quotes the words on both sides of itself, out of order" {
  expect counts_in_full([:quote(10, 3), :quote(6, 6)], 11, 0)
  expect counts_in_full([:quote(1, 3), :quote(0, 3)], 2, 0)
}

// Writers who have never met still use the same everyday phrases.
table Phrase | words: Str {
  nothing    | ""
  me         | "me"
  please     | "please"
  tell_me    | "can you tell me"
  to_know    | "I would like to know"
}

type Place = first | middle | last
data Question { opening: Phrase, middle: Phrase, closing: Phrase, place: Place }
type Questions = List<Question?> where 2 <= it.size <= 5

// More than half of its words are in nobody else's letter.
fn Question.text(self, writer: Int) -> Text {
  (start, end) = (numbered("w{writer}a", 8), numbered("w{writer}z", 8))
  "{@opening.words} {start} {@middle.words} {end} {@closing.words}".trim() + "?"
}

fn Question.letter(self, writer: Int) -> Text {
  match @place {
    :first => "{@text(writer)} {ferry}"
    :middle => ferry.replace("Please", "{@text(writer)} Please")
    :last => "{ferry} {@text(writer)}"
  }
}

test "no part of a personal question passes for the campaign's, whatever others ask" (
  questions: Questions,
) {
  letters = List.filled_by(questions.size, i => questions[i]?.letter(i) else ferry)
  Consensus { text, is_close } = consensus(letters) else panic("there are letters")
  expect not is_close.has(false) and Words(text).keys == Words(ferry).keys
  for i, question in questions {
    if question is some(asked) {
      expect passages.added_words(Words(text), Words(letters[i])) == Words(asked.text(i)).keys.size
    }
  }
}

test "a short question doesn't lend its words to a long one" {
  long = "I would like to know why my late husband's pension stopped in May this year."
  expect_text(["{ferry} I would like to know more.", "{ferry} {long}"], ferry)
}

test "a form's blanks are left out, and its long prompts are kept once the panel is full" {
  letters = List.filled_by(panel_size, i => {
    "My name is n{i} and I live in t{i}. {ferry} I care because {numbered("w{i}x", 9)}."
  })

  expect_text(letters[..2], "My name is and I live in {ferry}")
  expect_text(letters, "My name is and I live in {ferry} I care because")
}

test "a consensus says which letters aren't a close match for it, and needs at least one letter" {
  expect consensus([ferry, ferry, parks])?.is_close == [true, true, false]
  expect consensus([ferry, "{ferry} {numbered("a", 200)}"])?.is_close == [true, false]
  expect consensus([]) is none
}

test "letters have a consensus however little they have in common" {
  expect consensus([ferry, parks, ferry])
    == Consensus { text: ferry, is_close: [true, false, true] }
  expect consensus([numbered("a", 9), numbered("b", 9)])
    == Consensus { text: "", is_close: [false, false] }
}

test "a text is refined only if each letter that matched it still does" {
  expect refined_text(ferry, [ferry, parks, ferry]) == ferry
  expect refined_text("{ferry} {parks}", [ferry, parks, ferry]) is none
}
