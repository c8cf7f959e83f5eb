// A campaign's text has what most of its panel have, even if none of them sent a whole copy.
import ./desk { Desk }
import ./state { Receipt }

const protest = """
  Please do not close the Gull Island ferry this winter. It is our only link to the mainland, and
  our children ride it to school.
  """

const reworded: List<Text> = [
  protest.replace("ferry", "boat"),
  protest.replace("winter", "season"),
  protest.replace("link", "road"),
  protest.replace("children", "kids"),
  protest.replace("school", "class"),
]

const opposite: Text = protest.replace("not ", "")

test "a word that one writer leaves out stays in the text, though the others each change one" {
  var desk = Desk {}
  desk.submit_all(reworded + [opposite])
  handout = desk.collect("dana")
  expect handout.representative == protest
  expect handout.added_words.values() == [1, 1, 1, 1, 1, 0]

  marks = desk.differences(handout, handout.added_words.key_at(5))
  expect marks.map(each => "-{each.omitted} +{each.added}") == ["-not +"]
}

test "it stays once the panel is full, so later whole copies add nothing" {
  var desk = Desk {}
  desk.submit_all(reworded + [opposite] + reworded + reworded[..4])
  desk.submit_copies(100, protest)
  handout = desk.collect("dana")
  expect handout.representative == protest
  expect handout.added_words.values()[15..] == List.filled(100, 0)
  expect desk.reply(handout, review_over: 0) == Receipt { messages: 115, closed: 101, reviews: 14 }
}

test "the text has every sentence, though each writer on the panel cut one" {
  var desk = Desk {}
  sentences = List.filled_by(7, s => List.filled_by(15, w => "s{s + 1}w{w + 1}").join(" ") + ".")
  whole = sentences.join(" ")
  desk.submit_all(List.filled_by(15, i => whole.replace("{sentences[1 + i % 5]} ", "")))
  desk.submit_copies(100, whole)
  handout = desk.collect("dana")
  expect handout.representative == whole and handout.added_words.values() == List.filled(115, 0)
  expect desk.reply(handout) == Receipt { messages: 115, closed: 115, reviews: 0 }
}
