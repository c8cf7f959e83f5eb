// Takes in letters from the mailroom.
import json { Json }
import time
import ./campaigns
import ./letters { Body, Letter, Reference, Writer }
import ./office { Office }
import ./refusal { Refusal }
import ./schedule
import ./state { State }

pub data Submission is Json {
  reference: Reference,
  writer: Writer,
  text: Body,
  received: time.Date?,  // This is today if it's left out.
}

// Puts a letter in its campaign's bundle. Submitting the same one again changes nothing, so a
// client can safely retry.
pub fn submit(
  edit state: State,
  submission: Submission,
  office: Office,
  today: time.Date,
) -> Letter {
  // What's stored is what the mailroom sent.
  claim if succeeds {
    state.letters.row(submission.reference) == result
      and result.writer == submission.writer
      and state.texts.row(submission.reference) == submission.text
  }

  claim if (old state).delays_no_letter() { state.delays_no_letter() }
  claim if (old state).hurries_no_task() { state.hurries_no_task() }
  claim if (old state).keeps_reviews_apart() { state.keeps_reviews_apart() }
  claim identical(state.outbox, (old state).outbox)

  Submission { reference, writer, text, .. } = submission
  if state.letters.get(reference) is some(known) {
    is_repeat = known.writer == writer
      and state.text(reference) == text
      and (submission.received else known.received) == known.received
    if not is_repeat { fail Refusal.reference_taken }
    return known
  }

  // `today` is in UTC, so it may already be tomorrow at the office.
  received = submission.received else today
  if time.days_between(today, received) > 1 { fail Refusal.future_date }
  due = received.plus_days(office.answer_days) else panic("the clock is far from the year 9999")

  task = campaigns.join_or_begin(edit state, reference, writer, text)
  letter = Letter { writer, received, due, task, stage: :bundled }
  state.letters.insert(reference, letter)
  state.texts.insert(reference, text)
  schedule.reschedule(edit state, task)
  letter
}
