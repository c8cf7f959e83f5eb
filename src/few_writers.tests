// While a campaign has five writers or fewer, its handouts have a shortened representative text.
import ./briefs
import ./desk { day, Desk }
import ./handouts
import ./passages { Difference }
import ./samples { pension }
import ./state { Handout, Receipt }
import ./words { Words }

const plain =
  "Please keep the Gull Island ferry running all winter. It is our only link to the mainland."

const asking: Text = "{plain} {pension}"

// A new desk with these letters, each received a day after the one before.
fn desk_with(letters: [(Str, Str)]) -> Desk {
  var desk = Desk {}
  for i, (reference, text) in letters { _ = desk.submit(reference, text, received: i) }
  desk
}

fn differences(desk: Desk, handout: Handout, reference: Str) -> List<Difference> {
  briefs.mark(desk.state, handout, Words(handout.representative), reference).differences
}

test "a question that two of three writers share is reviewed, in any order of arrival" {
  var letters: List<(Str, Str)> = [("a", asking)]
  letters.insert(each(0..2), ("b", asking))
  letters.insert(each(0..3), ("c", plain))
  var desk = desk_with(letters)
  handout = desk.collect("dana")
  expect handout.representative == plain
  expect ["a", "b", "c"].map(name => handout.added_words[name]) == [14, 14, 0]
  expect desk.reply(handout) == Receipt { messages: 3, closed: 1, reviews: 2 }

  question = Difference { at: plain.size, omitted: "", added: pension }
  for i, (name, _) in letters {
    if name == "c" { continue }
    expect differences(desk, handout, name) == [question]
    letter = desk.state.letter(name)
    expect letter.stage is :in_review(_) and letter.due == day(i + 30)
  }
}

test "so are two questions that differ only in their last word" {
  opening = "{plain} I would like to know why nobody has answered me about my"
  var desk = desk_with([("a", plain), ("b", "{opening} pension."), ("c", "{opening} passport.")])
  handout = desk.collect("dana")
  expect handout.representative == plain and handout.added_words.values() == [0, 13, 13]
  expect desk.reply(handout) == Receipt { messages: 3, closed: 1, reviews: 2 }
}

test "so is a lone writer's question, if they also send a plain copy" {
  var desk = desk_with([("a", asking), ("a.2", plain)])
  handout = desk.collect("dana")
  expect handout.representative == plain and handout.added_words.values() == [14, 0]
  expect desk.reply(handout) == Receipt { messages: 1, closed: 1, reviews: 1 }
}

test "a first letter that's already closed still shortens the text, which the reviews keep" {
  var desk = desk_with([("c", plain)])
  expect desk.reply(desk.collect("dana")).closed == 1
  for name in ["a", "b"] { _ = desk.submit(name, asking) }
  handout = desk.collect("dana")
  expect handout.representative == plain and handout.added_words.values() == [14, 14]
  expect desk.reply(handout) == Receipt { messages: 2, closed: 0, reviews: 2 }

  review = desk.collect("dana")
  expect desk.state.letter(review.added_words.key_at(0)).stage is :in_review(_)
  expect review.representative == plain and review.added_words.values() == [14]
}

test "a word that one writer changed is left out, and counts as added in every letter" {
  var desk = desk_with([("a", plain), ("b", plain), ("c", plain.replace("winter", "January"))])
  handout = desk.collect("dana")
  expect handout.representative == plain.replace("winter. ", "")
  expect handout.added_words.values() == [1, 1, 1]
  expect desk.reply(handout) == Receipt { messages: 3, closed: 3, reviews: 0 }
}

test "a handout that's already out keeps its text and counts" {
  var desk = desk_with([("a", asking), ("b", asking)])
  handout = desk.collect("dana")
  expect handout.representative == asking and handout.added_words.values() == [0, 0]
  _ = desk.submit("c", plain)
  expect desk.collect("dana") == handout
  expect desk.reply(handout) == Receipt { messages: 2, closed: 2, reviews: 0 }
  expect desk.state.letter("c").stage is :bundled
}

test "the text is shortened for five writers, and not for six" {
  var desk = desk_with([("a", plain), ("b", asking), ("c", asking), ("d", asking), ("e", asking)])
  first = desk.collect("dana")
  expect first.representative == plain and first.added_words.values() == [0, 14, 14, 14, 14]
  handouts.release(edit desk.state, "dana", first.id)

  _ = desk.submit("f", plain)
  second = desk.collect("dana")
  expect second.representative == asking and second.added_words.values() == [0, 0, 0, 0, 0, 0]
  expect desk.reply(second) == Receipt { messages: 6, closed: 6, reviews: 0 }
}
