// These tests break each rule in `State.rules` on purpose, which the requests never do.
import ./desk { day, Desk }
import ./samples { ferry }
import ./schedule

fn is_allowed(before: State, make_edit: fn(edit State)) -> Bool {
  var after = copy before, tx = saved_state.fake_tx("", Moment.epoch())
  make_edit(edit after)
  saved_state.run_rules(before, after, edit tx)
  tx.broken_rule is none
}

fn two_letters() -> Desk {
  var desk = Desk {}
  _ = desk.submit("ann", ferry, received: 0)
  _ = desk.submit("bo", ferry, received: 5)
  desk
}

test "a letter can't be removed or given more time" {
  before = two_letters().state
  expect is_allowed(before, _ => {})
  expect not is_allowed(before, state => state.letters.remove("bo"))
  expect not is_allowed(before, state => {
    _ = state.letters.update("bo", letter => { letter.due = day(99) })
  })
}

test "a bundle has to be due with its oldest letter" {
  before = two_letters().state
  older = Letter { ..before.letter("ann"), due: day(1) }
  expect not is_allowed(before, state => state.tasks.put(older.task, Task {
    kind: :bundle,
    due: day(35),
  }))

  expect not is_allowed(before, state => state.tasks.remove(older.task))
  expect not is_allowed(before, state => state.letters.insert("cy", older))
  expect is_allowed(before, state => {
    state.letters.insert("cy", older)
    schedule.reschedule(edit state, older.task)
  })
}
