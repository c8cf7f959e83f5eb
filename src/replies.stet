// Acknowledges a handout with a reply. That makes a message for each writer, and either closes each
// letter or returns it to the queue for individual review.
import json { Json }
import ./handouts
import ./letters { Body, HandoutId, Reference, TaskId, Writer }
import ./office { Threshold }
import ./refusal { Refusal }
import ./schedule
import ./state { Handout, Message, MessageKey, Receipt, Reply, State }

pub data Acknowledgment is Json {
  handout: HandoutId,
  text: Body,

  // Letters that the drafter wants reviewed, however few words they add. Just a "not" can reverse
  // what a letter asks for.
  review: List<Reference> = [],

  // A bundle's letters are also reviewed if they add more words than this.
  review_over: Threshold? = none,
}

// Sending the same reply again changes nothing, so a client can safely retry.
pub fn acknowledge(edit state: State, drafter: Str, acknowledgment: Acknowledgment) -> Receipt {
  spec before = old state

  // **Who may reply.** A first reply is accepted just if it's from the handout's drafter, and flags
  // only that handout's letters.
  claim if before.replies.row(acknowledgment.handout) is none {
    succeeds == any task: TaskId {
      before.handouts.row(task) is some(lent)
        and lent.id == acknowledgment.handout
        and lent.drafter == drafter
        and every reference in acknowledgment.review { lent.added_words.has(reference) }
    }
  }

  // **Late letters.** A letter that wasn't in the handout is left exactly as it was.
  claim every reference: Reference {
    state.letters.row(reference) == before.letters.row(reference) or any task: TaskId {
      before.handouts.row(task) is some(lent)
        and lent.id == acknowledgment.handout
        and lent.added_words.has(reference)
    }
  }

  // **Reviews and messages.** A first reply settles each letter that was, and tells its writer.
  claim if succeeds and before.replies.row(acknowledgment.handout) is none {
    every task: TaskId {
      if before.handouts.row(task) is some(lent) and lent.id == acknowledgment.handout {
        every reference, _ in lent.added_words {
          is_settled(
            before,
            state,
            lent,
            reference,
            acknowledgment.review.has(reference),
            acknowledgment.review_over,
          ) and has_message(before, state, lent, reference)
        }
      }
    }
  }

  // **The drafter's line.** No letter is closed from its bundle if its own text adds more words
  // than `review_over` to the text that the drafter saw.
  claim if before.has_true_counts() and acknowledgment.review_over is some(limit) {
    every reference: Reference {
      if before.letters.row(reference) is some(was)
          and was.stage is :bundled
          and state.letters.row(reference)?.stage == some(:closed) {
        before.handouts.row(was.task) is some(lent)
          and before.is_counted(lent)
          and lent.added_words.get(reference) is some(added)
          and added <= limit
      }
    }
  }

  // **Nobody else.** Each new message is for a writer in the handout, and lists only their letters.
  // Every message that was already in the outbox stays as it was.
  claim every key: MessageKey {
    state.outbox.row(key) == before.outbox.row(key) or any task: TaskId {
      before.handouts.row(task) is some(lent)
        and lent.id == acknowledgment.handout
        and is_new_message(before, state, lent, key)
    }
  }

  // **Retries.** A handout that already has a reply changes nothing, and nor does a refusal.
  claim if fails or before.replies.row(acknowledgment.handout) is not none {
    identical(state, before)
  }

  claim if succeeds {
    state.replies.row(acknowledgment.handout) is some(saved)
      and saved.text == acknowledgment.text
      and saved.review_over == acknowledgment.review_over
  }

  // **Due dates.** The reviews, and the letters that stay in the bundle, are queued in time.
  claim if before.delays_no_letter() { state.delays_no_letter() }
  claim if before.hurries_no_task() and before.has_true_counts() { state.hurries_no_task() }

  // **Counts.** The counts that decide a review are those of the letters' own texts.
  claim if before.has_true_counts() { state.has_true_counts() }

  // **Tasks.** Each review has one to itself.
  claim if before.keeps_reviews_apart() { state.keeps_reviews_apart() }

  Acknowledgment { handout: id, text, review, review_over } = acknowledgment
  if state.replies.get(id) is some(earlier) {
    is_repeat = earlier.drafter == drafter
      and earlier.text == text
      and earlier.flagged == review
      and earlier.review_over == review_over
    if not is_repeat { fail Refusal.already_answered }
    return earlier.receipt
  }

  (task, handout) = handouts.held_by(state, drafter, id)
  if not review.all(reference => handout.added_words.has(reference)) { fail Refusal.not_in_handout }

  messages = queue_messages(edit state, handout)
  reviews = settle_letters(edit state, handout, Set.of(review), review_over)
  state.handouts.remove(task)
  schedule.reschedule(edit state, task)

  receipt = Receipt { messages, closed: handout.added_words.size - reviews, reviews }
  state.replies.insert(id, Reply {
    drafter,
    text,
    flagged: review,
    representative: handout.representative,
    receipt,
    review_over,
  })

  receipt
}

// A writer who has several letters in the handout gets one message. Returns the number of writers.
fn queue_messages(edit state: State, handout: Handout) -> Size {
  claim every reference, _ in handout.added_words {
    has_message(old state, state, handout, reference)
  }

  claim every key: MessageKey {
    state.outbox.row(key) == (old state).outbox.row(key)
      or is_new_message(old state, state, handout, key)
  }

  var by_writer = Map<Writer, List<Reference>>()
  for reference, _ in handout.added_words {
    invariant every done, _ in handout.added_words {
      _rest.has(done)
        or (state.letters.row(done) is some(letter)
          and by_writer.get(letter.writer) is some(listed)
          and listed.has(done))
    }

    invariant every writer, listed in by_writer {
      state.are_own_letters(handout, writer, listed)
        and every done in listed { not _rest.has(done) }
    }

    by_writer.get_or_insert(state.letter(reference).writer, []).push(reference)
  }

  for writer, references in by_writer {
    invariant every done, listed in by_writer {
      _rest.has(done)
        or (state.outbox.row((handout.id, done)) is some(message) and message.letters == listed)
    }

    invariant every key: MessageKey {
      state.outbox.row(key) == (old state).outbox.row(key)
        or is_new_message(old state, state, handout, key)
    }

    state.outbox.insert((handout.id, writer), Message { letters: references })
  }

  by_writer.size
}

// Returns the number of letters that went to review.
fn settle_letters(
  edit state: State,
  handout: Handout,
  flagged: Set<Reference>,
  review_over: Threshold?,
) -> Int {
  claim every reference: Reference {
    if handout.added_words.has(reference) {
      is_settled(old state, state, handout, reference, flagged.has(reference), review_over)
    } else {
      state.letters.row(reference) == (old state).letters.row(reference)
    }
  }

  claim if (old state).delays_no_letter() { state.delays_no_letter() }
  claim if (old state).keeps_reviews_apart() { state.keeps_reviews_apart() }
  claim every task: TaskId {
    if (old state).hurries_no_task() and (old state).are_open_in(task, handout.added_words) {
      every other: TaskId { other == task or state.is_due_with_a_letter(other) }
    }
  }

  // A drafter can lower the line but can't raise it, since a letter that's above the office's
  // threshold always gets individual review.
  threshold = min(handout.threshold, review_over else handout.threshold)

  var reviews = 0
  for reference, added_words in handout.added_words {
    invariant every other: Reference {
      if handout.added_words.has(other) and not _rest.has(other) {
        is_settled(old state, state, handout, other, flagged.has(other), review_over)
      } else {
        state.letters.row(other) == (old state).letters.row(other)
      }
    }

    invariant if (old state).keeps_reviews_apart() { state.keeps_reviews_apart() }

    var letter = state.letter(reference)
    is_above_threshold = letter.stage is :bundled and added_words > threshold
    if is_above_threshold or flagged.has(reference) {
      letter.stage = :in_review(handout.id)
      letter.task = state.new_task_id()
      state.letters.put(reference, letter)
      schedule.reschedule(edit state, letter.task)
      reviews += 1
    } else {
      letter.stage = :closed
      state.letters.put(reference, letter)
    }
  }

  reviews
}

// ## Terms for the claims

// The letter keeps its due date. It's in review if the drafter flagged it, or if it was in a bundle
// and added more than the threshold or the reply's `review_over`. Otherwise it's closed.
spec fn is_settled(
  before: State,
  after: State,
  lent: Handout,
  reference: Reference,
  is_flagged: Bool,
  review_over: Threshold?,
) -> Bool {
  was = before.letters.row(reference) else return false
  now = after.letters.row(reference) else return false
  added = lent.added_words.get(reference) else return false
  adds_too_much = added > lent.threshold or (review_over is some(limit) and added > limit)
  needs_review = is_flagged or (was.stage is :bundled and adds_too_much)
  now.due == was.due
    and if needs_review { now.stage == :in_review(lent.id) } else { now.stage is :closed }
}

spec fn has_message(before: State, after: State, lent: Handout, reference: Reference) -> Bool {
  letter = before.letters.row(reference) else return false
  after.outbox.row((lent.id, letter.writer)) is some(message) and message.letters.has(reference)
}

spec fn is_new_message(before: State, after: State, lent: Handout, key: MessageKey) -> Bool {
  key.0 == lent.id
    and before.outbox.row(key) is none
    and after.outbox.row(key) is some(message)
    and before.are_own_letters(lent, key.1, message.letters)
}
