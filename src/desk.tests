// Runs requests on a plain State, with no disk and no server.
import time
import ./briefs
import ./handouts
import ./intake { Submission }
import ./letters { Letter, Reference }
import ./office { Office, Threshold }
import ./passages { Difference }
import ./replies
import ./splits { SplitRequest }
import ./state { Handout, Receipt, SplitReceipt, State }
import ./words { Words }

pub data Desk {
  state: State = State.new(),
  office: Office = Office { answer_days: 30, threshold: 12, lease: 1h, handout_letters: 10_000 },
  now: Moment = Moment.epoch(),
  id_count: Int = 0,
}

// A date in the tests, by its number of days from the start of 2020.
pub fn day(number: Int) -> time.Date {
  time.Date { year: 2020, month: 1, day: 1 }.plus_days(number) else panic("no such date")
}

// A new desk with these references and texts, each received a day after the one before.
pub fn desk_with(letters: [(Str, Str)]) -> Desk {
  var desk = Desk {}
  for i, (reference, text) in letters { _ = desk.submit(reference, text, received: i) }
  desk
}

// The writer is the part of the reference before any dot, so "ann.2" is a second letter from Ann.
pub fn Desk.submit(edit self, reference: Str, text: Str, received: Int = 0) -> Letter {
  submission = Submission { reference, writer: reference.cut('.').0, text, received: day(received) }
  intake.submit(edit @state, submission, @office, day(1_000))
}

// Submits the text under each of the references, which have spaces between them.
pub fn Desk.submit_as(edit self, references: Str, text: Str, received: Int = 0) {
  for reference in references.words() { _ = @submit(reference, text, received) }
}

// Each text is from a new writer, and a handout lists them in this order.
pub fn Desk.submit_all(edit self, texts: [Text]) {
  for text in texts { _ = @submit("n{@state.letters.size().zero_pad(4)}", text) }
}

pub fn Desk.submit_copies(edit self, count: Size, text: Text) {
  @submit_all(List.filled(count, text))
}

pub fn Desk.collect(edit self, drafter: Str) -> Handout {
  @id_count += 1
  handouts.collect(edit @state, drafter, @office, @now, "h{@id_count.zero_pad(4)}").1
}

pub fn Desk.differences(self, handout: Handout, reference: Str) -> List<Difference> {
  briefs.mark(@state, handout, Words(handout.representative), reference).differences
}

pub fn Desk.reply(
  edit self,
  handout: Handout,
  text: Str = "Thank you for writing.",
  review: List<Reference> = [],
  review_over: Threshold? = none,
) -> Receipt {
  replies.acknowledge(edit @state, handout.drafter, replies.Acknowledgment {
    handout: handout.id,
    text,
    review,
    review_over,
  })
}

pub fn Desk.split(edit self, handout: Handout, chosen: List<Reference>) -> SplitReceipt {
  splits.split(edit @state, handout.drafter, SplitRequest { handout: handout.id, letters: chosen })
}

pub fn Desk.split_by(edit self, handout: Handout, phrase: Str) -> SplitReceipt {
  splits.split(edit @state, handout.drafter, SplitRequest { handout: handout.id, phrase })
}
