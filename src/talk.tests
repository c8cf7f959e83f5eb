import ./intake { Submission }
import ./letters { Body, Reference, Writer }
import ./office { HandoutLetters }
import ./replies { Acknowledgment }

// Each part is as large as its type allows, and is made of what JSON spends the most on.
test "every request that's within the limits on its parts fits in a line" {
  (text, writer, reference) = ("\u{1}".repeat(65_536), "\u{1}".repeat(320), "\"".repeat(64))
  (handout, letters) = ("\u{1}".repeat(64), 10_000)
  expect Body.of("{text}x") is none and Writer.of("{writer}x") is none
  expect Reference.of("{reference}x") is none and HandoutLetters.of(letters + 1) is none

  request: Request = each(
    Request.submit(Submission { reference, writer, text, received: time.date(Moment.epoch()) }),
    Request.reply(Acknowledgment {
      handout,
      text,
      review: List.filled(letters, reference),
      review_over: Int.max_value(),
    }),
    Request.split(splits.SplitRequest { handout, letters: List.filled(letters, reference) }),
    Request.split(splits.SplitRequest { handout, phrase: text }),
    Request.outbox(protocol.OutboxRequest { after: MessageId { handout, writer } }),
  )
  expect to_line(request).size <= max_line_size
}
