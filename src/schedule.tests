import ./desk { day, Desk }
import ./samples { ferry, numbered, parks }

fn summary(desk: Desk) -> List<(Int, time.Date, Int)> {
  list(desk.state).tasks.map(task => (Int(task.task), task.due, task.letters))
}

test "a bundle is due with its oldest letter, whichever order they arrive in" {
  var desk = Desk {}
  _ = desk.submit("ann", ferry, received: 10)
  _ = desk.submit("bo", parks, received: 5)
  _ = desk.submit("cy", ferry, received: 20)
  expect summary(desk) == [(2, day(35), 1), (1, day(40), 2)]

  _ = desk.submit("di", ferry, received: 0)
  expect summary(desk) == [(1, day(30), 3), (2, day(35), 1)]
}

test "if the office shortens its time to answer, a newer letter can make a bundle due sooner" {
  var desk = Desk {}
  _ = desk.submit("ann", ferry, received: 0)
  desk.office.answer_days = 5
  _ = desk.submit("bo", ferry, received: 10)
  expect summary(desk) == [(1, day(15), 2)]
}

test "the first 100 tasks are listed, and the older of two that are due together comes first" {
  var desk = Desk {}
  for i in 0..101 { _ = desk.submit("w{i}", numbered("w{i}x", 5)) }
  expect list(desk.state).total == 101
  expect summary(desk) == List.filled_by(100, i => (i + 1, day(30), 1))
}
