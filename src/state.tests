// These tests break each rule in `State.rules` on purpose, which the requests never do.
import ./desk { day, Desk }
import ./refusal { Refusal }
import ./replies
import ./samples { ferry, pension }
import ./schedule
import ./splits { SplitRequest }

fn is_allowed(before: State, make_edit: fn(edit State) fails Refusal) -> Bool {
  var after = copy before, tx = saved_state.fake_tx("", Moment.epoch())
  make_edit(edit after)
  saved_state.run_rules(before, after, edit tx)
  tx.broken_rule is none
}

fn two_letters() -> Desk {
  var desk = Desk {}
  _ = desk.submit("ann", ferry, received: 0)
  _ = desk.submit("bo", "{ferry} {pension}", received: 5)
  desk
}

test "a letter can't be removed or given more time" {
  before = two_letters().state
  expect is_allowed(before, _ => {})
  expect not is_allowed(before, state => state.letters.remove("bo"))
  expect not is_allowed(before, state => {
    _ = state.letters.update("bo", letter => { letter.due = day(99) })
  })
}

test "a bundle has to be due with its oldest letter" {
  before = two_letters().state
  older = Letter { ..before.letter("ann"), due: day(1) }
  expect not is_allowed(before, state => state.tasks.put(older.task, Task {
    kind: :bundle,
    due: day(35),
  }))

  expect not is_allowed(before, state => state.tasks.remove(older.task))
  expect not is_allowed(before, state => state.letters.insert("cy", older))
  expect is_allowed(before, state => {
    state.letters.insert("cy", older)
    schedule.reschedule(edit state, older.task)
  })
}

// Whether the rules allow a reply to Ann and Bo, followed by this edit. Cy wrote after the handout.
fn is_allowed_with_reply(make_edit: fn(edit State, Handout)) -> Bool {
  var desk = two_letters()
  handout = desk.collect("dana")
  _ = desk.submit("cy", ferry, received: 9)
  is_allowed(desk.state, state => {
    _ = replies.acknowledge(edit state, "dana", replies.Acknowledgment {
      handout: handout.id,
      text: "It stays.",
    })

    make_edit(edit state, handout)
  })
}

fn close(edit state: State, reference: Reference) {
  letter = state.letter(reference)
  state.letters.put(reference, Letter { ..letter, stage: :closed })
  schedule.reschedule(edit state, letter.task)
}

test "a reply can't close a late letter, skip a review or leave out a message" {
  expect is_allowed_with_reply((_, _) => {})
  expect not is_allowed_with_reply((state, handout) => {
    state.outbox.insert((handout.id, "cy"), Message { letters: ["cy"] })
    close(edit state, "cy")
  })

  expect not is_allowed_with_reply((state, _) => close(edit state, "bo"))
  expect not is_allowed_with_reply((state, handout) => state.outbox.remove((handout.id, "ann")))
}

test "a handout can't gain a letter, or be taken over during its lease" {
  var desk = two_letters()
  handout = desk.collect("dana")
  renewed = Handout { ..handout, expires: handout.expires + 1h }
  var larger = copy handout
  larger.added_words["cy"] = 0
  taken = Handout { ..handout, id: "other", drafter: "eli" }
  expect is_allowed(desk.state, state => state.handouts.put(TaskId(1), renewed))
  expect not is_allowed(desk.state, state => state.handouts.put(TaskId(1), larger))
  expect not is_allowed(desk.state, state => state.handouts.put(TaskId(1), taken))
}

// Whether the rules allow a split that moves Bo, followed by this edit. Cy wrote after the handout.
fn is_allowed_with_split(make_edit: fn(edit State, Handout)) -> Bool {
  var desk = two_letters()
  handout = desk.collect("dana")
  _ = desk.submit("cy", ferry, received: 9)
  is_allowed(desk.state, state => {
    _ = splits.split(edit state, "dana", SplitRequest { handout: handout.id, phrase: "pension" })
    make_edit(edit state, handout)
  })
}

test "a split can't close a letter, move a late one, leave one in its handout or change a count" {
  expect is_allowed_with_split((_, _) => {})
  expect not is_allowed_with_split((state, _) => close(edit state, "bo"))
  expect not is_allowed_with_split((state, _) => {
    _ = state.letters.update("cy", letter => { letter.task = TaskId(2) })
  })

  expect not is_allowed_with_split((state, handout) => state.handouts.put(TaskId(1), handout))
  expect not is_allowed_with_split((state, _) => {
    _ = state.handouts.update(TaskId(1), handout => { handout.added_words["ann"] = 1 })
  })
}
