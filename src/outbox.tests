import ./desk { Desk }
import ./samples { ferry }

test "the outbox is read in pages, so a message that can't be sent holds up no others" {
  var desk = Desk {}
  for i in 100..=200 { _ = desk.submit("w{i}", ferry) }
  handout = desk.collect("dana")
  _ = desk.reply(handout)

  expect page(desk.state, none).map(key => key.1) == List.filled_by(100, i => "w{100 + i}")
  last = MessageId { handout: handout.id, writer: "w199" }
  expect page(desk.state, last).map(key => key.1) == ["w200"]
}

test "repeating a reply doesn't bring back a message that was sent" {
  var desk = Desk {}
  _ = desk.submit("ann", ferry)
  handout = desk.collect("dana")
  _ = desk.reply(handout)
  expect mark_sent(edit desk.state, MessageId { handout: handout.id, writer: "ann" })
  _ = desk.reply(handout)
  expect page(desk.state, none).is_empty()
}
