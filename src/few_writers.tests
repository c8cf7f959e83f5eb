// While a campaign has five writers or fewer, its handouts have a shortened representative text.
import clock { FakeClock }
import ./desk { day, Desk, desk_with }
import ./handouts
import ./letters { TaskId }
import ./passages { Difference }
import ./samples { asking, clinic, ferry, has_in_order, keep, numbered, pension, visa }
import ./state { Handout, Receipt }
import ./words { Words }

test "a question that two of three writers share is reviewed, in any order of arrival" {
  var letters: List<(Str, Str)> = [("a", asking)]
  letters.insert(each(0..2), ("b", asking))
  letters.insert(each(0..3), ("c", keep))
  var desk = desk_with(letters)
  handout = desk.collect("dana")
  expect handout.representative == keep
  expect ["a", "b", "c"].map(name => handout.added_words[name]) == [14, 14, 0]
  expect desk.reply(handout) == Receipt { messages: 3, closed: 1, reviews: 2 }

  question = Difference { at: keep.size, omitted: "", added: pension }
  for i, (name, _) in letters {
    if name == "c" { continue }
    expect desk.differences(handout, name) == [question]
    letter = desk.state.letter(name)
    expect letter.stage is :in_review(_) and letter.due == day(i + 30)
  }
}

test "so are two questions that differ only in their last word" {
  opening = "{keep} I would like to know why nobody has answered me about my"
  var desk = desk_with([("a", keep), ("b", "{opening} pension."), ("c", "{opening} passport.")])
  handout = desk.collect("dana")
  expect handout.representative == keep and handout.added_words.values() == [0, 13, 13]
  expect desk.reply(handout) == Receipt { messages: 3, closed: 1, reviews: 2 }
}

test "so is a lone writer's question, if they also send a plain copy" {
  var desk = desk_with([("a", asking), ("a.2", keep)])
  handout = desk.collect("dana")
  expect handout.representative == keep and handout.added_words.values() == [14, 0]
  expect desk.reply(handout) == Receipt { messages: 1, closed: 1, reviews: 1 }
}

test "a first letter that's already closed still shortens the text, which the reviews keep" {
  var desk = desk_with([("c", keep)])
  expect desk.reply(desk.collect("dana")).closed == 1
  desk.submit_as("a b", asking)
  handout = desk.collect("dana")
  expect handout.representative == keep and handout.added_words.values() == [14, 14]
  expect desk.reply(handout) == Receipt { messages: 2, closed: 0, reviews: 2 }

  review = desk.collect("dana")
  expect desk.state.letter(review.added_words.key_at(0)).stage is :in_review(_)
  expect review.representative == keep and review.added_words.values() == [14]
}

test "a word that one writer changed is left out, and counts as added in every letter" {
  var desk = desk_with([("a", keep), ("b", keep), ("c", keep.replace("winter", "January"))])
  handout = desk.collect("dana")
  expect handout.representative == keep.replace("winter. ", "")
  expect handout.added_words.values() == [1, 1, 1]
  expect desk.reply(handout) == Receipt { messages: 3, closed: 3, reviews: 0 }
}

test "an opening question that borrows the campaign's words takes none from the text" {
  var desk = Desk {}
  desk.submit_copies(4, keep)
  _ = desk.submit("zoe", "{clinic} {keep}")
  handout = desk.collect("dana")
  expect handout.representative == keep and handout.added_words.values() == [0, 0, 0, 0, 12]
  expect desk.reply(handout, review_over: 0) == Receipt { messages: 5, closed: 4, reviews: 1 }
}

test "a handout that's already out keeps its text and counts" {
  var desk = desk_with([("a", asking), ("b", asking)])
  handout = desk.collect("dana")
  expect handout.representative == asking and handout.added_words.values() == [0, 0]
  _ = desk.submit("c", keep)
  expect desk.collect("dana") == handout
  expect desk.reply(handout) == Receipt { messages: 2, closed: 2, reviews: 0 }
  expect desk.state.letter("c").stage is :bundled
}

test "the text is shortened for five writers, and not for six" {
  var desk = desk_with([("a", keep), ("b", asking), ("c", asking), ("d", asking), ("e", asking)])
  first = desk.collect("dana")
  expect first.representative == keep and first.added_words.values() == [0, 14, 14, 14, 14]
  handouts.release(edit desk.state, "dana", first.id)

  _ = desk.submit("f", keep)
  second = desk.collect("dana")
  expect second.representative == asking and second.added_words.values() == [0, 0, 0, 0, 0, 0]
  expect desk.reply(second) == Receipt { messages: 6, closed: 6, reviews: 0 }
}

test "a writer's later letter shortens the text only if it's in the handout" {
  var desk = desk_with([("a", asking), ("b", asking), ("a.2", keep)])
  desk.office.handout_letters = 2
  expect desk.collect("dana").representative == asking
}

// Each look at this clock takes a millisecond, and letter i lacks word 5 * i.
test "whenever time runs out, the text is shortened by just the letters that went out"
    with Clock = FakeClock { step: 1 } {
  var desk = Desk {}, expected = numbered("c", 60)
  _ = desk.submit("a", expected)
  for i in 1..10 {
    _ = desk.submit("a.{i}", expected.replace(" c{5 * i} ", " "), received: i)
  }

  (started, limit) = (Clock.monotonic(), 1ms * each(0..=40))
  (_, handout) = handouts.collect(edit desk.state, "dana", desk.office, desk.now, "h1", limit)
  expect Clock.monotonic() - started <= limit + 4ms

  size = handout.added_words.size
  for i in 1..size { expected = expected.replace(" c{5 * i} ", " ") }
  expect handout.representative == expected
  expect handout.added_words.values() == [size - 1] + List.filled(size - 1, size - 2)
  if limit == 0ms { expect size == 1 }
  if limit == 40ms { expect size == 10 }
}

test "the text is empty if no word is in every letter, and later copies still join the campaign" {
  (start, middle, end) = (numbered("a", 10), numbered("m", 10), numbered("z", 10))
  whole: Text = "{start} {middle} {end}"
  var desk = desk_with([
    ("a", whole),
    ("a.2", "{middle} {end}"),
    ("a.3", "{start} {end}"),
    ("a.4", "{start} {middle}"),
  ])
  handout = desk.collect("dana")
  expect handout.representative == "" and handout.added_words.values() == [30, 20, 20, 20]
  expect desk.differences(handout, "a") == [Difference { at: 0, omitted: "", added: whole }]
  expect desk.reply(handout) == Receipt { messages: 1, closed: 0, reviews: 4 }
  expect desk.collect("dana").representative == ""
  expect desk.submit("b", whole).task == TaskId(1)
}

test "a text that loses no word is shown just as it was written" {
  text = each("???", "-- Please fix the bridge !\n")
  var desk = desk_with([("a", text)])
  expect desk.collect("dana").representative == text
}

// ## Any letters

type Name = a | b | c | d | e | f
type Position = Size where it <= 44
type Length = Size where 1 <= it <= 8

// What a writer does to their copy. There are only two questions, so writers often share one.
type Change =
  | ask_pension
  | ask_visa(Position)
  | cut(Position, Length)
  | quote(Position, Length, Position)

type Changes = List<Change> where it.size <= 3
type Step = send(Name, Changes) | send_the_same(Name) | answer
type Steps = List<Step> where it.size <= 12

fn changed_copy(changes: [Change]) -> Text {
  var parts = ferry.words().map(word => Text(word))
  for change in changes {
    match change {
      :ask_pension => parts.push(pension)
      :ask_visa(at) => parts.insert(min(at, parts.size), visa)
      :cut(at, length) => parts.remove_range(min(at, parts.size), min(at + length, parts.size))
      :quote(from, length, at) => {
        quotation = parts[min(from, parts.size)..].first_items(length).join(" ")
        parts.insert(min(at, parts.size), quotation)
      }
    }
  }

  parts.join(" ")
}

// The words of the text that aren't in a passage that any of the letters is marked as omitting.
fn never_omitted(text: Words, letters: [Words]) -> List<Text> {
  marks = letters.flat_map(letter => passages.differences(text, letter))
  List
    .filled_by(text.keys.size, i => i)
    .filter(i => not marks.any(mark => mark.at <= text.offset(i) < mark.at + mark.omitted.size))
    .map(i => text.keys[i])
}

// Checks a bundle's new handout and its reply. `sent` has the campaign's letters, as they arrived.
fn check_and_answer(edit desk: Desk, handout: Handout, sent: [Text]) {
  lent = handout.added_words.map((reference, _) => Text(reference))
  task = desk.state.letter(lent[0]).task
  whole = Words(desk.state.representative(task))
  by_writer = sent.group_by(reference => desk.state.letter(reference).writer)
  if by_writer.size > 5 {
    expect handout.representative == whole.text
    _ = desk.reply(handout)
    return
  }

  first_letters = by_writer.map((_, references) => references[0])
  letters = (lent + first_letters).map(reference => Words(desk.state.text(reference)))
  shown = Words(handout.representative)
  expect letters.all(letter => has_in_order(letter.keys, shown.keys))
  expect shown.keys == never_omitted(whole, letters)

  _ = desk.reply(handout)
  for i, reference in lent {
    // Shortening never lowers a count, so it can't take a review away.
    expect handout.added_words[reference] >= passages.added_words(whole, letters[i])
    if letters.any(other => letters[i].keys.count(word => not other.keys.has(word)) > 12) {
      expect desk.state.letter(reference).stage is :in_review(_)
    }
  }
}

fn answer_next(edit desk: Desk, sent: Map<TaskId, List<Text>>) {
  handout = desk.collect("dana")
  letter = desk.state.letter(handout.added_words.key_at(0))
  if letter.stage is :in_review(earlier) {
    expect handout.representative == desk.state.reply(earlier).representative
    _ = desk.reply(handout)
  } else {
    check_and_answer(edit desk, handout, sent[letter.task])
  }
}

test "with few writers, words pass for the campaign's only if all of their letters have them" (
  steps: Steps,
  has_small_handouts: Bool,
) {
  var desk = Desk {}, sent = Map<TaskId, List<Text>>(), text: Text = "{ferry} {pension}"
  if has_small_handouts { desk.office.handout_letters = 3 }
  for i, step in steps {
    if step is :send(_, changes) { text = changed_copy(changes) }
    match step {
      :send(writer, _) | :send_the_same(writer) => {
        reference: Text = "{writer}.{i}"
        task = desk.submit(reference, text, received: i % 4).task
        sent.get_or_insert(task, []).push(reference)
      }
      :answer => if desk.state.tasks.size() > 0 { answer_next(edit desk, sent) }
    }
  }

  while desk.state.tasks.size() > 0 { answer_next(edit desk, sent) }
}

// Several writers send the same letter, and a split either moves them all or leaves them.
data Group { writers: Length, changes: Changes, is_moved: Bool }
type Groups = List<Group> where 2 <= it.size <= 4

test "after a split, a few writers' text has only words that the split handout's had" (
  groups: Groups,
) {
  var desk = Desk {}, chosen = List<Text>()
  for i, group in groups {
    for reference in numbered("g{i}w", group.writers).words() {
      _ = desk.submit(reference, changed_copy(group.changes))
      if group.is_moved { chosen.push(reference) }
    }
  }

  whole = desk.collect("dana")
  moved = whole.added_words.keys().filter(reference => chosen.has(reference))
  if moved.is_empty() or moved.size == whole.added_words.size { return }
  new_task = desk.split(whole, moved).task
  handouts.release(edit desk.state, "dana", whole.id)

  for i in 0..desk.state.tasks.size() { _ = desk.collect("drafter{i}") }
  for task in [TaskId(1), new_task] {
    handout = desk.state.handouts.get(task) else panic("every task is held")
    if handout.added_words.size > 5 { continue }
    shown = Words(handout.representative).keys
    expect has_in_order(Words(whole.representative).keys, shown)
    for reference, _ in handout.added_words {
      expect has_in_order(Words(desk.state.text(reference)).keys, shown)
    }
  }
}
