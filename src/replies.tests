import ./briefs
import ./desk { day, Desk, desk_with }
import ./outbox
import ./samples { asking, ferry, keep, numbered, pension, short_question, visa }
import ./words { Words }

fn stage(desk: Desk, reference: Str) -> Text { desk.state.letter(reference).stage.label() }

test "a letter that arrives after the handout stays open, even if it's the oldest" {
  var desk = desk_with([("ann", ferry), ("bo", ferry)])
  handout = desk.collect("dana")
  late = desk.submit("cy", ferry, received: -5)
  expect desk.reply(handout) == Receipt { messages: 2, closed: 2, reviews: 0 }
  expect desk.state.outbox.all().keys().map(key => key.1) == ["ann", "bo"]
  expect stage(desk, "cy") == "bundled"
  expect desk.state.tasks.get(late.task)?.due == day(25)
  expect desk.collect("dana").added_words.keys() == ["cy"]
}

test "a bundle's due date moves on when its oldest letters are answered" {
  var desk = desk_with([("ann", ferry)])
  handout = desk.collect("dana")
  late = desk.submit("bo", ferry, received: 9)
  _ = desk.reply(handout)
  expect desk.state.tasks.get(late.task)?.due == day(39)
}

test "only an addition that's above the threshold goes to review" {
  var desk = desk_with([
    ("ann", ferry),
    ("bo", "{ferry} {numbered("b", 12)}"),
    ("cy", "{ferry} {numbered("c", 13)}"),
    ("di", "{numbered("d", 6)} {ferry} {numbered("e", 7)}"),
  ])
  expect desk.reply(desk.collect("dana")) == Receipt { messages: 4, closed: 2, reviews: 2 }
  expect ["bo", "cy", "di"].map(name => stage(desk, name)) == ["closed", "review", "review"]
}

test "a signature isn't reviewed for ending in a flag" {
  signature = "Sincerely, Bo Roy, 12 Main Street, Gull Island, Nova Scotia, Canada 🇨🇦"
  var desk = desk_with([("ann", ferry), ("bo", "{ferry} {signature}")])
  expect desk.reply(desk.collect("dana")) == Receipt { messages: 2, closed: 2, reviews: 0 }
}

test "a review is a task of its own with the original due date, and its reply closes the letter" {
  var desk = desk_with([("ann", ferry), ("bo", "{ferry} {pension}"), ("cy", "{ferry} {visa}")])
  _ = desk.reply(desk.collect("dana"))
  expect schedule.list(desk.state).tasks.map(task => task.due) == [day(31), day(32)]

  review = desk.collect("dana")
  expect review.added_words.keys() == ["bo"] and review.representative == ferry
  expect desk.reply(review) == Receipt { messages: 1, closed: 1, reviews: 0 }
  expect ["bo", "cy"].map(name => stage(desk, name)) == ["closed", "review"]
}

test "the first writer's question is reviewed too" {
  var desk = Desk {}
  _ = desk.submit("ann", "{ferry} {pension}")
  _ = desk.submit("bo", ferry)
  _ = desk.reply(desk.collect("dana"))
  expect ["ann", "bo"].map(name => stage(desk, name)) == ["review", "closed"]
}

test "so is one that borrows a phrase from the campaign" {
  var desk = Desk {}
  question = "My son needs the ferry to Gull Island for dialysis, so who pays now?"
  _ = desk.submit("ann", "{ferry} {question}")
  _ = desk.submit("bo", "{ferry} {visa}")
  handout = desk.collect("dana")
  expect handout.representative == ferry and handout.added_words.values() == [14, 14]
  expect desk.reply(handout).reviews == 2
}

test "so are two different questions that happen to have some of the same words" {
  (first, second) = each(
    (
      "I would like to know why my late husband's pension stopped in May this year.",
      "I would like to know when our daughter's visa will be ready for her.",
    ),
    (
      "My pension stopped in May and nobody there will explain it to me.",
      "Could your office find my daughter's visa application and then please call me?",
    ),
  )
  var desk = desk_with([("ann", ferry), ("bo", "{ferry} {first}"), ("cy", "{ferry} {second}")])
  handout = desk.collect("dana")
  expect desk.reply(handout) == Receipt { messages: 3, closed: 1, reviews: 2 }
  expect handout.representative == ferry
}

test "so is one in Yi, which has no spaces" {
  var desk = desk_with([
    ("ann", ferry),
    ("bo", "{ferry} ꆈꌠꉙꃅꄷꀉꂿꇬꄉꉉꇬꉢꆏꈍꇈꀕꑌꌊꆹꅉꄮꉆꑟꐥꀋꐥ？"),
  ])
  expect desk.reply(desk.collect("dana")) == Receipt { messages: 2, closed: 1, reviews: 1 }
}

test "so is one that arrives alone, after its campaign was answered" {
  var desk = desk_with([("ann", ferry)])
  _ = desk.reply(desk.collect("dana"))
  _ = desk.submit("bo", "{ferry} {pension}")
  expect desk.reply(desk.collect("dana")) == Receipt { messages: 1, closed: 0, reviews: 1 }
}

test "a drafter can send a letter to review for a short change" {
  var desk = desk_with([("ann", ferry), ("bo", ferry.replace("Please keep", "Please do not keep"))])
  handout = desk.collect("dana")
  _ = desk.submit("cy", ferry)
  expect desk.reply(handout, review: ["cy"]) fails Refusal.not_in_handout
  expect desk.reply(handout, review: ["bo", "bo"]) == Receipt { messages: 2, closed: 1, reviews: 1 }
  expect desk.reply(handout) fails Refusal.already_answered
  expect stage(desk, "bo") == "review"
}

test "a review can be kept open, after a reply that doesn't settle it" {
  var desk = desk_with([("ann", ferry), ("bo", "{ferry} {pension}")])
  _ = desk.reply(desk.collect("dana"))
  expect desk.reply(desk.collect("dana"), "We're looking into it.", ["bo"]).reviews == 1
  expect schedule.list(desk.state).tasks.map(task => task.due) == [day(31)]
  expect desk.reply(desk.collect("dana")).closed == 1
}

test "a writer with two letters in a bundle gets one message" {
  var desk = desk_with([("ann", ferry), ("ann.2", ferry)])
  expect desk.reply(desk.collect("dana")) == Receipt { messages: 1, closed: 2, reviews: 0 }
  expect desk.state.outbox.all().values() == [Message { letters: ["ann", "ann.2"] }]
}

test "a repeated reply does nothing more, and a different one is refused" {
  var desk = desk_with([("ann", ferry)])
  handout = desk.collect("dana")
  receipt = desk.reply(handout)
  _ = desk.submit("bo", ferry)
  expect desk.reply(handout) == receipt
  expect desk.reply(handout, "On second thought, no.") fails Refusal.already_answered
  expect desk.reply(Handout { ..handout, drafter: "eli" }) fails Refusal.already_answered
  expect desk.state.outbox.size() == 1 and stage(desk, "bo") == "bundled"
}

test "a late reply is accepted only until another drafter collects the task" {
  var desk = desk_with([("ann", ferry)])
  first = desk.collect("dana")
  desk.now += 2h
  second = desk.collect("eli")
  desk.now += 2h
  expect desk.reply(first) fails Refusal.not_held
  expect desk.reply(Handout { ..second, drafter: "dana" }) fails Refusal.not_held
  expect desk.reply(second).closed == 1
}

// A letter that made `collect` panic would stay at the head of the queue, and block the rest.
test "any letters at all can be collected, marked and closed" (letters: List<(Body, Bool)>) {
  var desk = Desk {}
  for i, (text, is_copy) in letters {
    _ = desk.submit("w{i}", if is_copy { "{ferry}{text.first_bytes(100)}" } else { text })
  }

  while desk.state.tasks.size() > 0 {
    handout = desk.collect("dana")
    for reference, added_words in handout.added_words {
      marked = briefs.mark(desk.state, handout, Words(handout.representative), reference)
      expect (added_words > 0) == marked.differences.any(each => not each.added.is_empty())
    }

    _ = desk.reply(handout)
  }

  expect desk.state.letters.all().values().all(letter => letter.stage is :closed)
}

// ## A reply's own line for review

// These add 0, 0, 0, 2, 7 and 14 words.
fn six_letters() -> Desk {
  var desk = Desk {}
  desk.submit_as("a b c", keep)
  _ = desk.submit("d", "{keep} Thank you.")
  _ = desk.submit("e", "{keep} {short_question}")
  _ = desk.submit("f", asking)
  desk
}

// Each letter that's in review, and its task's number.
fn in_review(desk: Desk) -> List<(Text, Int)> {
  reviewed = desk.state.letters.all().keys().filter(name => stage(desk, name) == "review")
  reviewed.map(name => (Text(name), Int(desk.state.letter(name).task)))
}

test "a letter that adds more than review_over gets an ordinary review, which that can't reopen" {
  var desk = six_letters()
  bundle = desk.collect("dana")
  expect bundle.added_words.values() == [0, 0, 0, 2, 7, 14]
  expect desk.reply(bundle, "It stays.", review_over: 2)
    == Receipt { messages: 6, closed: 4, reviews: 2 }
  expect stage(desk, "d") == "closed" and in_review(desk) == [("e", 2), ("f", 3)]
  expect schedule.list(desk.state).tasks.map(task => task.due) == [day(30), day(30)]

  review = desk.collect("dana")
  expect review.added_words.keys() == ["e"]
  expect briefs.cover(desk.state, TaskId(2), review).earlier_reply == "It stays."
  expect desk.reply(review, review_over: 0) == Receipt { messages: 1, closed: 1, reviews: 0 }
  expect desk.reply(desk.collect("dana"), review: ["f"], review_over: 99).reviews == 1
}

test "a letter that adds exactly review_over is closed" {
  var desk = six_letters()
  cases: List<(Threshold?, Int, Int)> = [(0, 3, 3), (6, 4, 2), (7, 5, 1), (none, 5, 1)]
  (review_over, closed, reviews) = cases[each(0..4)]
  expect desk.reply(desk.collect("dana"), review_over: review_over)
    == Receipt { messages: 6, closed, reviews }
}

test "review_over can't close a letter that's above the office's threshold" {
  var desk = six_letters()
  receipt = desk.reply(desk.collect("dana"), review_over: each(12, 13, 14, Int.max_value()))
  expect receipt == Receipt { messages: 6, closed: 5, reviews: 1 }
  expect in_review(desk) == [("f", 2)]
}

test "listed letters and those above review_over get one review each, in the handout's order" {
  var desk = six_letters()
  review: List<Reference> = if each(true, false) { ["a", "e"] } else { ["e", "a"] }
  receipt = desk.reply(desk.collect("dana"), review: review, review_over: 2)
  expect receipt == Receipt { messages: 6, closed: 3, reviews: 3 }
  expect in_review(desk) == [("a", 2), ("e", 3), ("f", 4)]
}

test "a repeat has to have the same review_over, even where another would do the same" {
  var desk = six_letters()
  choices: List<Threshold?> = [none, 0, 1, 12, 13]
  (first, second) = (choices[each(0..5)], choices[each(0..5)])
  if each(true, false) { _ = desk.reply(desk.collect("dana")) }  // The next handout is a review.
  handout = desk.collect("dana")
  receipt = desk.reply(handout, review_over: first)
  if first == second {
    expect desk.reply(handout, review_over: second) == receipt
  } else {
    expect desk.reply(handout, review_over: second) fails Refusal.already_answered
  }
}

test "review_over doesn't reach a letter that was split off" {
  var desk = six_letters()
  bundle = desk.collect("dana")
  _ = desk.split(bundle, ["e"])
  expect desk.reply(bundle, review_over: 0) == Receipt { messages: 5, closed: 3, reviews: 2 }
  expect stage(desk, "e") == "bundled" and desk.state.letter("e").task == TaskId(2)

  moved = desk.collect("dana")
  expect moved.added_words.values() == [7]
  expect desk.reply(moved) == Receipt { messages: 1, closed: 1, reviews: 0 }
}

test "nor does it reach the bundle's next handout" {
  var desk = Desk {}
  desk.office.handout_letters = 2
  for i, name in ["a", "b", "c", "d"] {
    _ = desk.submit(name, if i % 2 == 0 { keep } else { "{keep} {short_question}" })
  }

  first = desk.collect("dana")
  expect first.added_words.keys() == ["a", "b"]
  expect desk.reply(first, review_over: 0) == Receipt { messages: 2, closed: 1, reviews: 1 }

  second = desk.collect("dana")
  expect second.added_words.keys() == ["c", "d"]
  expect desk.reply(second) == Receipt { messages: 2, closed: 2, reviews: 0 }
}

test "a reply makes the same messages with any review_over as without" (review_over: Threshold) {
  var desk = six_letters()
  _ = desk.submit("a.2", "{keep} {short_question}", received: -1)
  _ = desk.submit("e.2", keep, received: -1)
  bundle = desk.collect("dana")
  var without = copy desk
  _ = desk.reply(bundle, review_over: review_over)
  _ = without.reply(bundle)
  expect outgoing(desk) == outgoing(without) and outgoing(desk).size == 6
}

fn outgoing(desk: Desk) -> List<outbox.Outgoing> {
  outbox.page(desk.state, none).map(key => outbox.outgoing(desk.state, key))
}
