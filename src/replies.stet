// Acknowledges a handout with a reply. That makes a message for each writer, and either closes each
// letter or returns it to the queue for individual review.
import json { Json }
import ./handouts
import ./letters { Body, HandoutId, Reference, Writer }
import ./refusal { Refusal }
import ./schedule
import ./state { Handout, Message, Receipt, Reply, State }

pub data Acknowledgment is Json {
  handout: HandoutId,
  text: Body,

  // Letters that the drafter wants reviewed, however few words they add. Just a "not" can reverse
  // what a letter asks for.
  review: List<Reference> = [],
}

// Sending the same reply again changes nothing, so a client can safely retry.
pub fn acknowledge(edit state: State, drafter: Str, acknowledgment: Acknowledgment) -> Receipt {
  Acknowledgment { handout: id, text, review } = acknowledgment
  if state.replies.get(id) is some(earlier) {
    is_repeat = earlier.drafter == drafter and earlier.text == text and earlier.flagged == review
    if not is_repeat { fail Refusal.already_answered }
    return earlier.receipt
  }

  (task, handout) = handouts.held_by(state, drafter, id)
  if not review.all(reference => handout.added_words.has(reference)) { fail Refusal.not_in_handout }

  messages = queue_messages(edit state, handout)
  reviews = settle_letters(edit state, handout, Set.of(review))
  state.handouts.remove(task)
  schedule.reschedule(edit state, task)

  receipt = Receipt { messages, closed: handout.added_words.size - reviews, reviews }
  state.replies.insert(id, Reply {
    drafter,
    text,
    flagged: review,
    representative: handout.representative,
    receipt,
  })

  receipt
}

// A writer who has several letters in the handout gets one message. Returns the number of writers.
fn queue_messages(edit state: State, handout: Handout) -> Size {
  var by_writer = Map<Writer, List<Reference>>()
  for reference, _ in handout.added_words {
    by_writer.get_or_insert(state.letter(reference).writer, []).push(reference)
  }

  for writer, references in by_writer {
    state.outbox.insert((handout.id, writer), Message { letters: references })
  }

  by_writer.size
}

// Returns the number of letters that went to review.
fn settle_letters(edit state: State, handout: Handout, flagged: Set<Reference>) -> Int {
  var reviews = 0
  for reference, added_words in handout.added_words {
    var letter = state.letter(reference)
    is_above_threshold = letter.stage is :bundled and added_words > handout.threshold
    if is_above_threshold or flagged.has(reference) {
      letter.stage = :in_review(handout.id)
      letter.task = state.new_task_id()
      state.letters.put(reference, letter)
      schedule.reschedule(edit state, letter.task)
      reviews += 1
    } else {
      letter.stage = :closed
      state.letters.put(reference, letter)
    }
  }

  reviews
}
