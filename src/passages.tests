import ./desk { Desk }
import ./samples { clinic, ferry, keep, numbered, pension, visa }
import ./state { Receipt }

fn marks(original: Str, letter: Str) -> List<Text> {
  differences(Words(original), Words(letter)).map(each => "-{each.omitted} +{each.added}")
}

fn count(original: Str, letter: Str) -> Int { added_words(Words(original), Words(letter)) }

test "a copy that's only laid out differently has no differences" {
  expect marks(ferry, ferry.upper_ascii().replace(",", "").replace("\n", " ")).is_empty()
}

test "each addition is marked where it was made, and they're counted together" {
  letter = "{ferry.replace("Please", "{pension} Please")}\n\n{visa}"
  expect differences(Words(ferry), Words(letter)) == [
    Difference { at: ferry.cut_text("Please").0.size, omitted: "", added: pension },
    Difference { at: ferry.size, omitted: "", added: visa },
  ]
  expect count(ferry, letter) == 28
}

test "a changed word is marked, even next to the start or the end" {
  letter = ferry.replace("Minister", "Premier").replace("spring", "fall").replace(" only", "")
  expect marks(ferry, letter) == ["-Minister, +Premier,", "-only +", "-spring +fall"]
}

test "swapping two words is marked, though it makes no new run" {
  expect marks(
    "As I said I support the first bill. As I said I oppose the first tax.",
    "As I said I oppose the first bill. As I said I support the first tax.",
  ) == ["-support +oppose", "-oppose +support"]
}

test "a rewritten sentence counts in full, though it has some of the same small words" {
  replaced = "Cutting the winter\nsailings would strand our students, our nurses and our elders."
  own = "When will the clinic in our town get a doctor and a dentist?"
  expect marks(ferry, ferry.replace(replaced, own)) == ["-{replaced} +{own}"]
  expect count(ferry, ferry.replace(replaced, own)) == 13
}

test "a very long addition is counted exactly" {
  (start, end) = (numbered("a", 2_000), numbered("z", 2_000))
  expect count("x {start} {end} x", "y {start} {numbered("b", 3_000)} {end} y") == 3_002
}

type Word = red | green | blue | black

test "the differences turn one text into the other, and no new word goes uncounted" (
  a: List<Word>,
  b: List<Word>,
) {
  original = a.map(word => word.name).join(" ")
  letter = b.map(word => word.name).join(" ")
  var rebuilt = "", at: Size = 0, added = 0
  for each in differences(Words(original), Words(letter)) {
    expect original[each.at..].starts_with(each.omitted)
    rebuilt.add("{original[at..each.at]} {each.added} ")
    at = each.at + each.omitted.size
    added += each.added.words().count()
  }

  expect "{rebuilt}{original[at..]}".words().list() == letter.words().list()
  expect count(original, letter) == added
  expect added >= b.count(word => not a.has(word))
}

// ## Additions that borrow the campaign's words

test "an opening question is marked in one piece, and nothing is marked as omitted" {
  var desk = Desk {}
  desk.submit_copies(6, keep)
  _ = desk.submit("zoe", "{clinic} {keep}")
  handout = desk.collect("dana")
  expect handout.added_words["zoe"] == 12
  expect desk.differences(handout, "zoe") == [Difference { at: 0, omitted: "", added: clinic }]
  expect desk.reply(handout) == Receipt { messages: 7, closed: 7, reviews: 0 }
}

test "it's in one piece in a signed copy too, even if it quotes the opening words" {
  asked = each(clinic, "Will you please keep the Gull Island clinic?")
  expect marks(keep, "{asked} {keep} Ann Lee") == ["- +{asked}", "- +Ann Lee"]
}

fn expect_only_added(original: [Text], letter: [Text]) {
  (text, written) = (Words(original.join(" ")), Words(letter.join(" ")))
  expect added_words(text, written) == letter.size - original.size
  expect differences(text, written).all(each => each.omitted.is_empty())

  // The other way around, the same words are cut.
  expect added_words(written, text) == 0
}

// With so few different words, a passage nearly always borrows from its text.
type Passage = List<Word> where it.size <= 30

test "one passage counts just its own words, whatever they are and wherever it's put" (
  before: Passage,
  passage: Passage,
  after: Passage,
) {
  times = each(1, 200)  // The library's diff takes shortcuts above 500 changes.
  expect_only_added(
    (before + after).map(word => Text(word.name)),
    (before + List.filled(times, passage).flat_map(each => each) + after).map(
      word => Text(word.name)
    ),
  )
}

// It's three words or more from each end, since fewer between two changes count as added.
type Place = Size where 3 <= it <= 13
type Position = Size where it <= 16
type Length = Size where it <= 5
type Quotations = List<(Position, Length)> where it.size <= 4

test "so does a question that quotes the campaign, in a copy that's also greeted or signed" (
  quotations: Quotations,
  at: Place,
) {
  body = List.filled_by(16, i => "c{i}")
  greeting = List.filled(each(0, 2), Text("hello"))
  signature = List.filled(each(0, 3), Text("ann"))
  asked = quotations.flat_map(((start, size)) => body[start..].first_items(size) + ["why"])
  expect_only_added(body, greeting + body[..at] + asked + body[at..] + signature)
  expect_only_added(body, greeting + asked + body + signature)
  expect_only_added(body, greeting + body + asked + signature)
}
