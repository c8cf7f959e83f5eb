// Which words get into a campaign's text. outline.tests has their order.
import random
import ./desk { Desk }
import ./passages
import ./samples { ferry, has_in_order, keep, numbered, parks, pension, visa }
import ./state { Receipt }

// The letters' consensus is this text, and each of them is a close match for it.
fn expect_text(letters: [Text], text: Str) {
  expect consensus(letters) == Consensus { text, is_close: List.filled(letters.size, true) }
}

test "a personal addition is left out, even if it came first" {
  expect_text(["{ferry} {pension}", ferry], ferry)
  expect_text(["{pension} {ferry}", "{ferry} {visa}"], ferry)
}

test "it's left out of the middle too, when every letter has one there" {
  letters = [pension, visa].map(addition => ferry.replace("Please", "{addition} Please"))
  expect_text(letters, ferry)
}

test "most of the letters decide, and a tie leaves a passage out" {
  edited = ferry.replace("winter", "January")
  expect_text([edited, ferry, ferry], ferry)
  expect_text([edited, ferry], ferry.replace("winter\n", ""))
}

test "signatures are left out" {
  letters = ["Ann Lee", "Bo Roy", "Cy Fox"].map(name => "{ferry}\nSincerely, {name}")
  expect_text(letters, "{ferry}\nSincerely,")
}

test "a passage is written as in the shortest letter that has it" {
  var desk = Desk {}
  desk.submit_all(["Ann", "Bo", "Cy", "Di", "Ed"].map(name => "{keep} {name}"))
  desk.submit_all([keep.upper_ascii()])
  handout = desk.collect("dana")
  expect handout.representative == keep.upper_ascii()
  expect handout.added_words.values() == [1, 1, 1, 1, 1, 0]
}

test "a consensus says which letters aren't a close match for it, and needs at least one letter" {
  expect consensus([ferry, ferry, parks])?.is_close == [true, true, false]
  expect consensus([ferry, "{ferry} {numbered("a", 200)}"])?.is_close == [true, false]
  expect consensus([]) is none
}

test "letters have a consensus however little they have in common" {
  expect consensus([ferry, parks, ferry])
    == Consensus { text: ferry, is_close: [true, false, true] }
  expect consensus([numbered("a", 9), numbered("b", 9)])
    == Consensus { text: "", is_close: [false, false] }
}

test "a text is refined only if each letter that matched it still does" {
  expect refined_text(ferry, [ferry, parks, ferry]) == ferry
  expect refined_text("{ferry} {parks}", [ferry, parks, ferry]) is none
}

// ## Quotations and refrains

test "what one writer quotes from the campaign isn't added to it again" {
  longer = "{visa} {pension} {ferry}"
  for letter in [
    "{ferry} My son needs the ferry to Gull Island for dialysis.",
    "{ferry} What else is in the spring budget.",
    "Dear Minister, where is my pension? {ferry}",
    ferry.replace("Please", "Who will visit our elders? Please"),
    "{ferry} {ferry}",
  ] {
    expect_text([letter, longer], ferry)
  }
}

test "a passage that the campaign itself repeats is kept" {
  refrain = "Keep the ferry running, and keep our island alive."
  letters = ["Ann Lee", "Bo Roy"].map(name => "{refrain} {ferry} {name}. {refrain} {name}")
  expect_text(letters, "{refrain} {ferry} {refrain}")
}

type Position = Size where it <= 60
type Length = Size where it <= 6
type Piece = own | quote(Position, Length)
type Pieces = List<Piece> where it.size <= 4

// The other writer adds more, so the text is written as in the letter that quotes.
fn counts_in_full(pieces: [Piece], at: Position, other_at: Position) -> Bool {
  body = List.filled_by(60, i => "c{i}")
  addition = pieces.flat_map(piece => match piece {
    :own => [Text("own")]
    :quote(start, length) => copy body[start..].first_items(length)
  })

  letter = (body[..at] + addition + body[at..]).join(" ")
  other = (body[..other_at] + [numbered("other", 25)] + body[other_at..]).join(" ")
  Consensus { text, is_close } = consensus([letter, other]) else panic("there are letters")
  expect not is_close.has(false)
  passages.added_words(Words(text), Words(letter)) >= addition.size
}

test "an addition counts in full, whatever it quotes and wherever it is" (
  pieces: Pieces,
  at: Position,
  other_at: Position,
) {
  expect counts_in_full(pieces, at, other_at)
}

test "it does even if it quotes the words on both sides of itself, out of order" {
  expect counts_in_full([:quote(10, 3), :quote(6, 6)], 11, 0)
  expect counts_in_full([:quote(1, 3), :quote(0, 3)], 2, 0)
}

// ## Phrases that a few writers share by chance

// Writers who have never met still use the same everyday phrases.
table Phrase | words: Str {
  nothing    | ""
  me         | "me"
  please     | "please"
  tell_me    | "can you tell me"
  to_know    | "I would like to know"
}

type Place = first | middle | last
data Question { opening: Phrase, middle: Phrase, closing: Phrase, place: Place }
type Questions = List<Question?> where 2 <= it.size <= 5

// More than half of its words are in nobody else's letter.
fn Question.text(self, writer: Int) -> Text {
  (start, end) = (numbered("w{writer}a", 8), numbered("w{writer}z", 8))
  "{@opening.words} {start} {@middle.words} {end} {@closing.words}".trim() + "?"
}

fn Question.letter(self, writer: Int) -> Text {
  match @place {
    :first => "{@text(writer)} {ferry}"
    :middle => ferry.replace("Please", "{@text(writer)} Please")
    :last => "{ferry} {@text(writer)}"
  }
}

test "no part of a personal question passes for the campaign's, whatever others ask" (
  questions: Questions,
) {
  letters = List.filled_by(questions.size, i => questions[i]?.letter(i) else ferry)
  Consensus { text, is_close } = consensus(letters) else panic("there are letters")
  expect not is_close.has(false) and Words(text).keys == Words(ferry).keys
  for i, question in questions {
    if question is some(asked) {
      expect passages.added_words(Words(text), Words(letters[i])) == Words(asked.text(i)).keys.size
    }
  }
}

test "a short question doesn't lend its words to a long one" {
  long = "I would like to know why my late husband's pension stopped in May this year."
  expect_text(["{ferry} I would like to know more.", "{ferry} {long}"], ferry)
}

test "a form's blanks are left out, and its long prompts are kept once the panel is full" {
  letters = List.filled_by(panel_size, i => {
    "My name is n{i} and I live in t{i}. {ferry} I care because {numbered("w{i}x", 9)}."
  })

  expect_text(letters[..2], "My name is and I live in {ferry}")
  expect_text(letters, "My name is and I live in {ferry} I care because")
}

// ## A panel with no whole copy

const protest = """
  Please do not close the Gull Island ferry this winter. It is our only link to the mainland, and
  our children ride it to school.
  """

const reworded: List<Text> = [
  protest.replace("ferry", "boat"),
  protest.replace("winter", "season"),
  protest.replace("link", "road"),
  protest.replace("children", "kids"),
  protest.replace("school", "class"),
]

const opposite: Text = protest.replace("not ", "")

test "a word that one writer leaves out stays in the text, though the others each change one" {
  var desk = Desk {}
  desk.submit_all(reworded + [opposite])
  handout = desk.collect("dana")
  expect handout.representative == protest
  expect handout.added_words.values() == [1, 1, 1, 1, 1, 0]

  marks = desk.differences(handout, handout.added_words.key_at(5))
  expect marks.map(each => "-{each.omitted} +{each.added}") == ["-not +"]
}

test "it stays once the panel is full, so later whole copies add nothing" {
  var desk = Desk {}
  desk.submit_all(reworded + [opposite] + reworded + reworded[..4])
  desk.submit_copies(100, protest)
  handout = desk.collect("dana")
  expect handout.representative == protest
  expect handout.added_words.values()[15..] == List.filled(100, 0)
  expect desk.reply(handout, review_over: 0) == Receipt { messages: 115, closed: 101, reviews: 14 }
}

test "the text has every sentence, though each writer on the panel cut one" {
  var desk = Desk {}
  sentences = List.filled_by(7, s => List.filled_by(15, w => "s{s + 1}w{w + 1}").join(" ") + ".")
  whole = sentences.join(" ")
  desk.submit_all(List.filled_by(15, i => whole.replace("{sentences[1 + i % 5]} ", "")))
  desk.submit_copies(100, whole)
  handout = desk.collect("dana")
  expect handout.representative == whole and handout.added_words.values() == List.filled(115, 0)
  expect desk.reply(handout) == Receipt { messages: 115, closed: 115, reviews: 0 }
}

// ## Any full panel

// `place` is the word's position in the campaign's letter, or none if the writer put it in.
data Word { key: Text, place: Int? = none, sentence: Int? = none }

// Real campaigns open several sentences in the same way, and keep naming their subject.
fn random_campaign(edit rng: random.Rng) -> List<Word> {
  var campaign = List<Word>()
  for sentence in 0..7 {
    opening = if rng.chance(0.4) { "we ask that you" } else { "" }
    subject = if rng.chance(0.4) { "the gull island ferry" } else { "" }
    (start, end) = (numbered("s{sentence}a", 2), numbered("s{sentence}z", 1 + rng.below(5)))
    for key in "{opening} {start} {subject} {end}".words() {
      campaign.push(Word { key, place: campaign.size, sentence })
    }
  }

  campaign
}

type Change = cut_sentence | move_sentence | cut_words | reword | add | quote

fn random_copy(edit rng: random.Rng, campaign: [Word], writer: Int) -> List<Word> {
  var letter = copy campaign
  own = Word { key: "own{writer}" }
  for _ in 0..=rng.below(2) {
    (at, size, sentence) = (rng.below(letter.size), 1 + rng.below(6), rng.below(7))
    match Change.all[rng.below(Change.all.size)] {
      :cut_sentence => letter.retain(word => word.sentence != sentence)
      :move_sentence => {
        letter = letter[..at].filter(word => word.sentence != sentence)
          + letter.filter(word => word.sentence == sentence)
          + letter[at..].filter(word => word.sentence != sentence)
      }
      :cut_words => letter.remove_range(at, min(at + size, letter.size))
      :reword => letter[at] = own
      :add => letter = letter[..at] + List.filled(size, own) + letter[at..]
      :quote => {
        quoted = campaign[rng.below(campaign.size)..].first_items(size)
        addition = [own] + quoted.map(word => Word { key: word.key }) + [own]
        letter = letter[..at] + addition + letter[at..]
      }
    }
  }

  letter
}

// The campaign's words that are in a passage of three which most of the letters left whole.
fn left_whole_by_most(campaign: [Word], letters: [List<Word>]) -> List<Text> {
  var is_kept = List.filled(campaign.size, false)
  for start in 0..campaign.size - 2 {
    passage = campaign[start..start + 3]
    votes = letters.count(letter => {
      letter.find(passage[0]) is some(at) and letter[at..].first_items(3) == passage
    })

    if 2 * votes > letters.size {
      for i in start..start + 3 { is_kept[i] = true }
    }
  }

  List.filled_by(campaign.size, i => i).filter(i => is_kept[i]).map(i => campaign[i].key)
}

test "a full panel's text has what most of it have, in order, whatever each writer changed" {
  var rng = random.new(each(0..300))
  campaign = random_campaign(edit rng)
  letters = List.filled_by(panel_size, writer => random_copy(edit rng, campaign, writer))
  found = consensus(letters.map(letter => letter.map(word => word.key).join(" ")))
  text = Words(found?.text else panic("the panel isn't empty")).keys
  expect has_in_order(text, left_whole_by_most(campaign, letters))
  expect has_in_order(campaign.map(word => word.key), text)
  for key in text {
    expect 2 * letters.count(letter => letter.any(word => word.key == key)) > panel_size
  }
}

// These repeat, end sentences, and meet with no space between them.
table Fragment | written: Str {
  a            | "a "
  b            | "B-"
  stop         | "c. "
  quoted       | "(d) "
  han          | "养"
  flag         | "🇨🇦"
  dash         | " -- "
}

type Fragments = List<Fragment> where it.size <= 30
type Panel = List<Fragments> where 1 <= it.size <= panel_size

test "a text has no word that only half of the panel have, however odd their letters are" (
  panel: Panel,
) {
  letters = panel.map(fragments => fragments.map(each => each.written).join(""))
  for key in Words(consensus(letters)?.text else panic("the panel isn't empty")).keys {
    expect 2 * letters.count(letter => Words(letter).keys.has(key)) > letters.size
  }
}
