// What a writer adds counts for just its own words, even if it borrows the campaign's.
import ./desk { Desk }
import ./passages { Difference }
import ./samples { keep }
import ./state { Receipt }
import ./words { Words }

const question = "Can you please tell me who will keep the Gull Island clinic?"

test "an opening question is marked in one piece, and nothing is marked as omitted" {
  var desk = Desk {}
  desk.submit_copies(6, keep)
  _ = desk.submit("zoe", "{question} {keep}")
  handout = desk.collect("dana")
  expect handout.added_words["zoe"] == 12
  expect desk.differences(handout, "zoe") == [Difference { at: 0, omitted: "", added: question }]
  expect desk.reply(handout) == Receipt { messages: 7, closed: 7, reviews: 0 }
}

test "it's in one piece in a signed copy too, even if it quotes the opening words" {
  asked = each(question, "Will you please keep the Gull Island clinic?")
  marks = passages.differences(Words(keep), Words("{asked} {keep} Ann Lee"))
  expect marks.map(mark => "-{mark.omitted} +{mark.added}") == ["- +{asked}", "- +Ann Lee"]
}

test "it takes no word from a few writers' text" {
  var desk = Desk {}
  desk.submit_copies(4, keep)
  _ = desk.submit("zoe", "{question} {keep}")
  handout = desk.collect("dana")
  expect handout.representative == keep and handout.added_words.values() == [0, 0, 0, 0, 12]
  expect desk.reply(handout, review_over: 0) == Receipt { messages: 5, closed: 4, reviews: 1 }
}

// ## Any addition

fn expect_only_added(original: [Text], letter: [Text]) {
  (text, written) = (Words(original.join(" ")), Words(letter.join(" ")))
  expect passages.added_words(text, written) == letter.size - original.size
  expect passages.differences(text, written).all(each => each.omitted.is_empty())

  // The other way around, the same words are cut.
  expect passages.added_words(written, text) == 0
}

// With so few words, a passage nearly always borrows from its text.
type Word = red | green | blue | black
type Passage = List<Word> where it.size <= 30

test "one passage counts just its own words, whatever they are and wherever it's put" (
  before: Passage,
  passage: Passage,
  after: Passage,
) {
  times = each(1, 200)  // The library's diff takes shortcuts above 500 changes.
  expect_only_added(
    (before + after).map(word => Text(word.name)),
    (before + List.filled(times, passage).flat_map(each => each) + after).map(
      word => Text(word.name)
    ),
  )
}

// It's three words or more from each end, since fewer between two changes count as added.
type Place = Size where 3 <= it <= 13
type Position = Size where it <= 16
type Length = Size where it <= 5
type Quotations = List<(Position, Length)> where it.size <= 4

test "so does a question that quotes the campaign, in a copy that's also greeted or signed" (
  quotations: Quotations,
  at: Place,
) {
  body = List.filled_by(16, i => "c{i}")
  greeting = List.filled(each(0, 2), Text("hello"))
  signature = List.filled(each(0, 3), Text("ann"))
  asked = quotations.flat_map(((start, size)) => body[start..].first_items(size) + ["why"])
  expect_only_added(body, greeting + body[..at] + asked + body[at..] + signature)
  expect_only_added(body, greeting + asked + body + signature)
  expect_only_added(body, greeting + body + asked + signature)
}
