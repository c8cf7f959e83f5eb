// What a writer adds counts for just its own words, even if it borrows the campaign's.
import ./desk { Desk }
import ./passages { Difference }
import ./state { Receipt }

const plain: Text =
  "Please keep the Gull Island ferry running all winter. It is our only link to the mainland."

const question = "Can you please tell me who will keep the Gull Island clinic?"

test "an opening question is marked in one piece, and nothing is marked as omitted" {
  var desk = Desk {}
  desk.submit_copies(6, plain)
  _ = desk.submit("zoe", "{question} {plain}")
  handout = desk.collect("dana")
  expect handout.added_words["zoe"] == 12
  expect desk.differences(handout, "zoe") == [Difference { at: 0, omitted: "", added: question }]
  expect desk.reply(handout) == Receipt { messages: 7, closed: 7, reviews: 0 }
}

test "it takes no word from a few writers' text" {
  var desk = Desk {}
  desk.submit_copies(4, plain)
  _ = desk.submit("zoe", "{question} {plain}")
  handout = desk.collect("dana")
  expect handout.representative == plain and handout.added_words.values() == [0, 0, 0, 0, 12]
  expect desk.reply(handout, review_over: 0) == Receipt { messages: 5, closed: 4, reviews: 1 }
}
