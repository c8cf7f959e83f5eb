// What's true of the stored data, and of each change to it. `State.rules` has every request prove
// these, so none of them runs. Each fact about a state is also proved of a new server's.
part of state

// ## Due dates

// Every open letter's task is in the queue, and is due no later than the letter.
pub spec fn State.delays_no_letter(self) -> Bool {
  every reference: Reference {
    if @letters.row(reference) is some(letter) and letter.stage is not :closed {
      @tasks.row(letter.task) is some(task) and task.due <= letter.due
    }
  }
}

pub proof fn new_state_delays_no_letter() { claim State {}.delays_no_letter() }

// Each task has an open letter that's due on its day. So it's due with its oldest, and no sooner.
pub spec fn State.hurries_no_task(self) -> Bool {
  every id: TaskId { @is_due_with_a_letter(id) }
}

pub proof fn new_state_hurries_no_task() { claim State {}.hurries_no_task() }

pub spec fn State.is_due_with_a_letter(self, id: TaskId) -> Bool {
  if @tasks.row(id) is some(task) {
    any reference: Reference {
      @letters.row(reference) is some(letter) and letter.is_open_in(id) and letter.due == task.due
    }
  }
}

// ## Individual review

// Each letter in a handout is still open in that task. Its count is the one for its own text,
// against that handout's representative text.
pub spec fn State.has_true_counts(self) -> Bool {
  every task: TaskId {
    if @handouts.row(task) is some(lent) {
      @are_open_in(task, lent.added_words) and @is_counted(lent)
    }
  }
}

pub proof fn new_state_has_true_counts() { claim State {}.has_true_counts() }

pub spec fn State.are_open_in(self, task: TaskId, added_words: Map<Reference, Int>) -> Bool {
  every reference, _ in added_words {
    @letters.row(reference) is some(letter) and letter.is_open_in(task)
  }
}

pub spec fn State.is_counted(self, lent: Handout) -> Bool {
  every reference, added in lent.added_words {
    @texts.row(reference) is some(text) and is_count_of(lent.representative, text, added)
  }
}

// The conditions only say that the counting returns, as it did when the handout was collected.
pub spec fn is_count_of(representative: Text, text: Text, added: Int) -> Bool {
  if max(representative.size, text.size) <= Size.max_items()
      and count_of(representative, text) returns count {
    count == added
  }
}

fn count_of(representative: Str, text: Str) -> Int {
  passages.added_words(Words(representative), Words(text))
}

// A letter is closed straight from its bundle only if it was in that bundle's handout, and its text
// adds no more than the threshold to the representative text that the drafter saw.
spec fn skips_no_review(before: State, after: State) -> Bool {
  every reference: Reference {
    if before.letters.row(reference) is some(was)
        and was.stage is :bundled
        and after.letters.row(reference)?.stage == some(:closed) {
      before.handouts.row(was.task) is some(lent)
        and lent.added_words.get(reference) is some(added)
        and before.texts.row(reference) is some(text)
        and is_count_of(lent.representative, text, added)
        and added <= lent.threshold
    }
  }
}

// A letter arrives in a bundle, and keeps its writer and its text. So it can't get past the rule
// above by being closed from the start, or by losing its addition.
spec fn keeps_letters(before: State, after: State) -> Bool {
  every reference: Reference {
    if after.letters.row(reference) is some(now) {
      if before.letters.row(reference) is some(was) {
        now.writer == was.writer and after.texts.row(reference) == before.texts.row(reference)
      } else {
        now.stage is :bundled
      }
    }
  }
}

// ## A task for each review

// No other letter is in a review's task, and no campaign has its number, so no later copy can join.
pub spec fn State.keeps_reviews_apart(self) -> Bool {
  @has_known_task_ids() and every reference: Reference {
    if @letters.row(reference) is some(letter) and letter.stage is :in_review(_) {
      @campaigns.row(letter.task) is none and @is_alone(reference, letter.task)
    }
  }
}

pub proof fn new_state_keeps_reviews_apart() { claim State {}.keeps_reviews_apart() }

pub spec fn State.is_alone(self, reference: Reference, task: TaskId) -> Bool {
  every other: Reference {
    if @letters.row(other) is some(letter) and letter.task == task { other == reference }
  }
}

// So `new_task_id` never gives a number that's in use.
spec fn State.has_known_task_ids(self) -> Bool {
  (every reference: Reference {
    if @letters.row(reference) is some(letter) { Int(letter.task) <= @task_count }
  })
    and every id: TaskId {
      if @campaigns.row(id) is not none { Int(id) <= @task_count }
    }
}

// ## One message for each writer

// A message is never edited, and is only made along with its handout's first reply. That reply is
// kept as it is, so a message that has been sent can't be made again.
spec fn sends_only_answers(before: State, after: State) -> Bool {
  every key: MessageKey {
    if after.outbox.row(key) is some(message) and before.outbox.row(key) != message {
      before.outbox.row(key) is none
        and before.replies.row(key.0) is none
        and after.replies.row(key.0) is not none
        and any task: TaskId {
          before.handouts.row(task) is some(lent)
            and lent.id == key.0
            and before.are_own_letters(lent, key.1, message.letters)
        }
    }
  }
}

spec fn keeps_replies(before: State, after: State) -> Bool {
  every id: HandoutId {
    if before.replies.row(id) is some(reply) { after.replies.row(id) == reply }
  }
}

// The list isn't empty, has no letter twice, and has only this writer's letters from the handout.
pub spec fn State.are_own_letters(
  self,
  lent: Handout,
  writer: Writer,
  listed: [Reference],
) -> Bool {
  listed.size > 0 and listed.all_distinct(each => each) and every reference in listed {
    lent.added_words.has(reference)
      and @letters.row(reference) is some(letter)
      and letter.writer == writer
  }
}
