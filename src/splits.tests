import ./briefs
import ./desk { day, Desk }
import ./samples { asking, keep, numbered, stop }
import ./state { Receipt }

// Each task's number and how many letters it has, in the order of the queue.
fn queue(desk: Desk) -> List<(Int, Int)> {
  schedule.list(desk.state).tasks.map(each => (Int(each.task), Int(each.letters)))
}

fn panel(desk: Desk, task: Int) -> Text {
  campaign = desk.state.campaigns.get(TaskId(task)) else panic("the task isn't a campaign's")
  campaign.panel.map(reference => Text(reference)).join(" ")
}

test "copies that say the opposite get their own bundle and reply, and later copies follow" {
  var desk = Desk {}
  desk.submit_as("a b c d e f g h", keep)
  desk.submit_as("i j k l m n", stop, received: -4)
  whole = desk.collect("dana")
  expect desk.split_by(whole, "STOP, the Gull")
    == SplitReceipt { task: TaskId(2), due: day(26), letters: 6 }
  expect queue(desk) == [(2, 6), (1, 8)] and schedule.list(desk.state).tasks[1].due == day(30)
  expect desk.state.outbox.size() == 0
  expect desk.state.letter("i").stage is :bundled and desk.state.letter("i").task == TaskId(2)

  rest = desk.collect("dana")
  expect rest == Handout { ..whole, added_words: rest.added_words }
  expect rest.added_words.keys() == ["a", "b", "c", "d", "e", "f", "g", "h"]
  expect briefs.cover(desk.state, TaskId(1), rest).due == day(30)

  moved = desk.collect("eli")
  expect moved.representative == stop and moved.added_words.values() == List.filled(6, 0)
  expect desk.reply(rest, review: ["i"]) fails Refusal.not_in_handout
  expect desk.reply(rest) == Receipt { messages: 8, closed: 8, reviews: 0 }
  expect desk.reply(moved) == Receipt { messages: 6, closed: 6, reviews: 0 }
  expect desk.submit("o", stop).task == TaskId(2) and desk.submit("p", keep).task == TaskId(1)
}

test "a paragraph that the organizers added needs no reviews, and an emptied handout ends" {
  var desk = Desk {}
  longer: Text = "{keep} We also ask you to hold a public hearing here before any decision is made."
  desk.submit_as(numbered("early", 20), keep)
  _ = desk.reply(desk.collect("dana"))
  desk.submit_as(numbered("late", 200), longer)
  whole = desk.collect("dana")
  expect whole.added_words.values() == List.filled(200, 15)
  expect desk.split_by(whole, "public hearing").letters == 200
  expect queue(desk) == [(2, 200)]
  expect desk.reply(whole) fails Refusal.not_held

  moved = desk.collect("dana")
  expect moved.representative == longer and moved.added_words.values() == List.filled(200, 0)
  expect desk.reply(moved) == Receipt { messages: 200, closed: 200, reviews: 0 }
}

test "a handout keeps its text and counts, though its campaign's text is worked out afresh" {
  var desk = Desk {}
  desk.submit_as(numbered("s", 15), stop)
  desk.submit_as("a b c d e f", keep)
  expect desk.split_by(desk.collect("dana"), "stop").letters == 15
  rest = desk.collect("dana")
  expect rest.representative == stop and rest.added_words.values() == List.filled(6, 1)

  handouts.release(edit desk.state, "dana", rest.id)
  next = desk.collect("dana")
  expect desk.state.handouts.get(TaskId(1)) == next
  expect next.representative == keep and next.added_words.values() == List.filled(6, 0)
}

test "a handout can be split twice, and a late letter stays where it is" {
  var desk = Desk {}
  desk.submit_as("a b c d", keep)
  desk.submit_as("e f", stop)
  handout = desk.collect("dana")
  desk.submit_as("g", stop)
  expect desk.split(handout, ["e", "g"]) fails Refusal.not_in_handout
  expect desk.split_by(handout, "stop").letters == 2
  expect desk.split(handout, ["d"]) == SplitReceipt { task: TaskId(3), due: day(30), letters: 1 }
  expect desk.reply(handout) == Receipt { messages: 3, closed: 3, reviews: 0 }
  expect desk.split(handout, ["a"]) fails Refusal.not_held
  expect queue(desk) == [(1, 1), (2, 2), (3, 1)]
}

test "a split that's refused gets the first reason that applies, and changes nothing" {
  var desk = Desk {}
  desk.submit_as("a", keep)
  desk.submit_as("b", asking)
  handout = desk.collect("dana")
  expect desk.split(Handout { ..handout, drafter: "eli" }, [each("b", "z")]) fails Refusal.not_held
  expect desk.split(handout, ["a", "b", "z"]) fails Refusal.not_in_handout
  expect desk.split(handout, []) fails Refusal.cannot_split
  expect desk.split_by(handout, each("stop", "?", "")) fails Refusal.cannot_split
  expect desk.split(handout, ["a", "b"]) fails Refusal.cannot_split
  expect panel(desk, 1) == "a b"
  expect desk.reply(handout) == Receipt { messages: 2, closed: 1, reviews: 1 }

  review = desk.collect("dana")
  expect desk.split(review, ["a"]) fails Refusal.not_in_handout
  expect desk.split(review, ["b"]) fails Refusal.cannot_split
  expect desk.split(review, []) fails Refusal.cannot_split
  expect desk.split_by(review, each("pension", "visa")) fails Refusal.cannot_split
  expect queue(desk) == [(2, 1)]
}

test "each panel is filled in the handout's order, with one letter for each writer" {
  var desk = Desk {}
  desk.submit_as("a b c d e f g h i j k l", keep)
  _ = desk.reply(desk.collect("dana"))
  desk.submit_as("m n o", stop)
  desk.submit_as("o.2 a.2", stop, received: -1)
  desk.submit_as("b.2 z z.2", keep, received: -1)
  desk.submit_as("m.2 p q", keep)
  handout = desk.collect("dana")
  desk.submit_as("late", keep, received: -4)
  _ = desk.split(handout, ["n", "o", "m", "o.2", "a.2"])
  expect panel(desk, 1) == "a b c d e f g h i j k l z m.2 p"
  expect panel(desk, 2) == "a.2 o.2 m n"

  desk.submit_as("a.3 r", stop)
  expect panel(desk, 2) == "a.2 o.2 m n r"
}

test "a split doesn't renew a lease, and is accepted until another drafter collects the task" {
  var desk = Desk {}
  desk.submit_as("a b c", keep)
  handout = desk.collect("dana")
  desk.now += 2h
  _ = desk.split(handout, ["c"])
  expect desk.collect("eli").added_words.keys() == ["a", "b"]
  expect desk.split(handout, ["b"]) fails Refusal.not_held
}

test "a repeated split gets its first response and changes nothing, even after its handout ends" {
  var desk = Desk {}
  desk.submit_as("a b c d", keep)
  desk.submit_as("e f", stop)
  handout = desk.collect("dana")
  (by_phrase, by_letters) = (desk.split_by(handout, "stop the"), desk.split(handout, ["c", "d"]))
  desk.submit_as("older", stop, received: -4)
  if each(false, true) { _ = desk.reply(handout) }

  before = schedule.list(desk.state)
  expect desk.split_by(handout, each("stop the", " STOP, the")) == by_phrase
  expect desk.split(handout, ["d", "c", "d"]) == by_letters
  expect desk.split(Handout { ..handout, drafter: "eli" }, ["c", "d"]) fails Refusal.not_held
  expect schedule.list(desk.state) == before and desk.state.task_count == 3
}

test "a split isn't a repeat if it chooses in another way, or is of another handout" {
  var desk = Desk {}
  desk.submit_as("a b c", keep)
  desk.submit_as("stop", stop)
  handout = desk.collect("dana")
  desk.submit_as("late late.2", stop)
  _ = desk.split_by(handout, "stop")
  _ = desk.split(handout, ["b", "c"])
  expect desk.split(handout, [each("stop", "b")]) fails Refusal.not_in_handout
  expect desk.split_by(handout, "stop the") fails Refusal.cannot_split

  _ = desk.reply(handout)
  expect desk.split_by(desk.collect("dana"), "stop")
    == SplitReceipt { task: TaskId(4), due: day(30), letters: 2 }
}

// ## Few writers

test "a question that two writers share is still reviewed when they're split off" {
  var desk = Desk {}
  desk.submit_as("a b c d e f", keep)
  desk.submit_as("g h", asking)
  expect desk.split(desk.collect("dana"), ["h", "g", "g"])
    == SplitReceipt { task: TaskId(2), due: day(30), letters: 2 }
  moved = desk.collect("eli")
  expect moved.representative == keep and moved.added_words.values() == [14, 14]
  expect desk.reply(moved) == Receipt { messages: 2, closed: 0, reviews: 2 }
}

test "it's still counted when everyone else is split off" {
  var desk = Desk {}
  desk.submit_as("a b c d e f", keep)
  desk.submit_as("g h", asking)
  whole = desk.collect("dana")
  _ = desk.split(whole, ["a", "b", "c", "d", "e", "f"])
  handouts.release(edit desk.state, "dana", whole.id)
  rest = desk.collect("dana")
  expect desk.state.handouts.get(TaskId(1)) == rest and rest.added_words.keys() == ["g", "h"]
  expect rest.representative == keep and rest.added_words.values() == [14, 14]
}

test "the split handout's text shortens a new one until a sixth writer joins" {
  var desk = Desk {}
  desk.submit_as("a b c d e f", keep)
  desk.submit_as("g", asking)
  _ = desk.split(desk.collect("dana"), ["g"])
  writers = each(1, 5, 6)
  desk.submit_as(numbered("later", writers - 1), asking)
  moved = desk.collect("eli")
  expect moved.added_words.values() == List.filled(writers, if writers <= 5 { 14 } else { 0 })
}

test "only a campaign's latest split shortens its text" {
  var desk = Desk {}
  desk.submit_as(numbered("plain", 15), keep)
  desk.submit_as("a b c d e f", asking)
  _ = desk.split_by(desk.collect("dana"), "pension")
  moved = desk.collect("eli")
  _ = desk.split(moved, ["a", "b", "c"])
  handouts.release(edit desk.state, "eli", moved.id)
  for drafter in ["eli", "fay"] { expect desk.collect(drafter).representative == asking }
}

// ## Later letters

test "a copy joins its campaign, though a split put a letter that doesn't match on the panel" {
  var desk = Desk {}
  longer: Text = "{numbered("c", 40)} {numbered("p", 60)}"
  desk.submit_as(numbered("plain", 15), numbered("c", 40))
  desk.submit_as("a b", longer)
  desk.submit_as("brief", numbered("c", 20))
  _ = desk.split(desk.collect("dana"), ["a", "b", "brief"])
  expect desk.state.representative(TaskId(2)) == longer
  expect desk.submit("c", longer).task == TaskId(2)
  expect panel(desk, 2) == "a b brief c"
}

test "letters that have nothing in common can be split off together, and count in full" {
  var desk = Desk {}
  (start, end) = (numbered("a", 20), numbered("z", 20))
  desk.submit_as(numbered("plain", 15), "{start} {end}")
  desk.submit_as("a", start)
  desk.submit_as("b", end)
  _ = desk.split(desk.collect("dana"), ["a", "b"])
  moved = desk.collect("eli")
  expect moved.representative == "" and moved.added_words.values() == [20, 20]
  expect desk.submit("c", start).task == TaskId(1)
}

test "a signed copy of a very long letter joins its own side of a split" {
  var desk = Desk {}
  (body, signature) = (numbered("w", 8_000), "Ann Smith, 12 Harbour Road")
  desk.submit_copies(15, "{keep} {body}")
  desk.submit_copies(15, "{stop} {body}")
  whole = desk.collect("dana")
  _ = desk.split_by(whole, "stop the Gull")
  _ = desk.reply(whole)

  expect desk.submit("against", "{stop} {body} {signature}").task == TaskId(2)
  expect desk.submit("for", "{keep} {body} {signature}").task == TaskId(1)
  expect desk.collect("dana").added_words["for"] == 5
  expect desk.collect("eli").added_words["against"] == 5
}

// The texts are long and differ in one word, so most of their sketches are the same.
test "a copy joins the closest of the many campaigns that were split from one" {
  var desk = Desk {}
  texts = List.filled_by(32, i => "{numbered("a", 100)} town{i} {numbered("z", 100)}")
  desk.submit_as(numbered("plain", 15), texts[0])
  for i in 1..texts.size { desk.submit_as("first{i}", texts[i]) }
  handout = desk.collect("dana")
  for i in 1..texts.size { _ = desk.split(handout, ["first{i}"]) }
  for i, text in texts {
    expect desk.submit("later{i}", "{text} Ann Lee").task == TaskId(i + 1)
  }
}
