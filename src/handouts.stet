// Lends tasks to drafters. A handout records just what its drafter was shown.
import ./comparisons { Comparison }
import ./letters { HandoutId, Letter, Reference, TaskId }
import ./office { Office }
import ./refusal { Refusal }
import ./state { Handout, State }

// Hands out the most urgent task that nobody holds. A drafter who already has one gets it again
// with a new lease, so a client can safely retry.
pub fn collect(
  edit state: State,
  drafter: Str,
  office: Office,
  now: Moment,
  new_id: HandoutId,
  time_limit: Duration = comparisons.usual_time_limit,
) -> (TaskId, Handout) {
  spec before = old state

  // The task that's due first goes out first, unless another drafter still has a lease on it.
  claim if succeeds {
    is_renewal(before, result.0, result.1) or is_next(before, result.0, now)
  }

  claim if succeeds {
    result.1.drafter == drafter and result.1.expires == now + office.lease
  }

  // No letter is left waiting in a free task if it's due before all of those that went out.
  claim if succeeds and before.delays_no_letter() and before.hurries_no_task() {
    is_renewal(before, result.0, result.1) or any reference, _ in result.1.added_words {
      before.letters.row(reference) is some(first) and is_most_urgent(before, first, now)
    }
  }

  // A drafter is only turned away if no task is free, so one whose lease has run out comes back.
  claim if fails {
    every task: TaskId { not is_free(before, task, now) }
  }

  // A handout has only letters that were open in its task when it was first collected.
  claim if succeeds {
    is_renewal(before, result.0, result.1) or before.are_open_in(result.0, result.1.added_words)
  }

  // Each count is for that letter's text, against the text that the drafter is shown.
  claim if succeeds {
    is_renewal(before, result.0, result.1) or before.is_counted(result.1)
  }

  claim if succeeds {
    is_renewal(before, result.0, result.1) or result.1.threshold == office.threshold
  }

  claim if succeeds {
    state.handouts.row(result.0) == result.1
      and state.handouts.differs_only_at(before.handouts, result.0)
  }

  // A letter in review is handed out by itself.
  claim if succeeds and before.has_true_counts() and before.keeps_reviews_apart() {
    every reference, _ in result.1.added_words {
      if before.letters.row(reference) is some(letter) and letter.stage is :in_review(_) {
        every other, _ in result.1.added_words { other == reference }
      }
    }
  }

  claim if before.has_true_counts() { state.has_true_counts() }
  claim identical(state.outbox, before.outbox)

  expires = now + office.lease
  if state.handouts.find(it => it.drafter, drafter) is some((task, held)) {
    renewed = Handout { ..held, expires }
    state.handouts.put(task, renewed)
    return (task, renewed)
  }

  task = most_urgent_free_task(state, now) else fail Refusal.no_work
  Comparison { representative, added_words } =
    comparisons.compare_letters(state, task, office.handout_letters, time_limit)
  handout = Handout {
    id: new_id,
    drafter,
    expires,
    representative,
    threshold: office.threshold,
    added_words,
  }

  state.handouts.put(task, handout)  // This ends any handout whose lease has run out.
  (task, handout)
}

// Gives a task back unanswered.
pub fn release(edit state: State, drafter: Str, id: HandoutId) {
  // It ends only that drafter's own handout.
  claim every task: TaskId {
    state.handouts.row(task) == (old state).handouts.row(task)
      or ((old state).handouts.row(task) is some(lent)
        and lent.id == id
        and lent.drafter == drafter)
  }

  claim identical(state.outbox, (old state).outbox)

  (task, _) = held_by(state, drafter, id)
  state.handouts.remove(task)
}

// A handout is still good after its lease has run out, until another drafter collects the task.
pub fn held_by(state: State, drafter: Str, id: HandoutId) -> (TaskId, Handout) {
  (task, handout) = state.handouts.find(it => it.id, id) else fail Refusal.not_held
  if handout.drafter != drafter { fail Refusal.not_held }
  (task, handout)
}

fn most_urgent_free_task(state: State, now: Moment) -> TaskId? {
  claim if result is some(task) { is_next(state, task, now) }
  claim if result is none {
    every task: TaskId { not is_free(state, task, now) }
  }

  // A proof knows the order of an index's `keys`, but not of a loop over its rows. Only a few tasks
  // are held at once, so this reads a few, and then more if it has to.
  var count = 1
  loop {
    first = state.tasks.all_by(it => it.due).limit(count).keys()
    for i, task in first {
      invariant every held in first[..i] { not is_free(state, held, now) }

      is_held = state.handouts.read(task, handout => now < handout.expires) else false
      if not is_held { return task }
    }

    if first.size < count { return none }
    count *= 2
  }
}

// ## Terms for the claims

spec fn is_renewal(before: State, task: TaskId, handout: Handout) -> Bool {
  before.handouts.row(task) is some(earlier)
    and handout == Handout { ..earlier, expires: handout.expires }
}

// The task is in the queue, and nobody has a lease on it.
spec fn is_free(state: State, task: TaskId, now: Moment) -> Bool {
  state.tasks.row(task) is not none
    and if state.handouts.row(task) is some(lent) { lent.expires <= now }
}

// It's free, and no free task is due before it.
spec fn is_next(state: State, task: TaskId, now: Moment) -> Bool {
  chosen = state.tasks.row(task) else return false
  is_free(state, task, now) and every other: TaskId {
    if is_free(state, other, now) and state.tasks.row(other) is some(waiting) {
      chosen.due <= waiting.due
    }
  }
}

spec fn is_most_urgent(state: State, first: Letter, now: Moment) -> Bool {
  every reference: Reference {
    if state.letters.row(reference) is some(letter)
        and letter.stage is not :closed
        and is_free(state, letter.task, now) {
      first.due <= letter.due
    }
  }
}
