// What `State.rules` checks after every change. Each check reads only around the rows that changed.
part of state

// ## Due dates

fn dates_are_fixed(before: State, after: State) -> Bool {
  after.letters.all_changes(before.letters, (_, was, now) => was is none or now?.due == was?.due)
}

fn tasks_are_on_time(before: State, after: State) -> Bool {
  after.tasks.all_changes(before.tasks, (id, _, _) => after.is_on_time(id))
    and after.letters.all_changes(before.letters, (_, was, now) => {
      (was is not some(earlier) or after.is_on_time(earlier.task))
        and (now is not some(later) or after.is_on_time(later.task))
    })
}

fn State.is_on_time(self, id: TaskId) -> Bool {
  @tasks.get(id)?.due == @most_urgent_letter(id)?.due
}

// ## Late letters

fn only_lent_letters_change(before: State, after: State) -> Bool {
  after.letters.all_changes(before.letters, (reference, was, _) => {
    was is not some(letter)
      or is_answered(before, after, reference, letter)
      or is_split_off(before, after, reference, letter)
  })
}

// Whether the letter was in a handout, and this change left a message about that for its writer.
fn is_answered(before: State, after: State, reference: Reference, letter: Letter) -> Bool {
  before.handouts.read(letter.task, handout => {
    handout.added_words.has(reference) and after.outbox.has((handout.id, letter.writer))
  }) == true
}

// Whether the letter left its handout for a new bundle, and is otherwise as it was.
fn is_split_off(before: State, after: State, reference: Reference, letter: Letter) -> Bool {
  moved = after.letters.get(reference) else return false
  letter.stage is :bundled
    and moved == Letter { ..letter, task: moved.task }
    and Int(moved.task) > before.task_count
    and before.is_lent(letter.task, reference)
    and not after.is_lent(letter.task, reference)
}

fn State.is_lent(self, task: TaskId, reference: Reference) -> Bool {
  @handouts.read(task, handout => handout.added_words.has(reference)) == true
}

// ## Individual review

fn additions_are_reviewed(before: State, after: State) -> Bool {
  after.letters.all_changes(before.letters, (reference, was, now) => {
    was is not some(letter)
      or not before.needs_review(reference, letter)
      or now?.stage is some(:in_review(_))
      or is_split_off(before, after, reference, letter)  // Its next handout counts it again.
  })
}

fn State.needs_review(self, reference: Reference, letter: Letter) -> Bool {
  letter.stage is :bundled
    and @handouts.read(letter.task, handout => {
      handout.added_words.get(reference) is some(added) and added > handout.threshold
    }) == true
}

// ## Handouts

fn handouts_are_fixed(before: State, after: State, changed_at: Moment) -> Bool {
  after.handouts.all_changes(before.handouts, (task, was, now) => {
    match (was, now) {
      (some(first), some(second)) => if first.id == second.id {
        second == Handout { ..first, expires: second.expires }
          or second == after.without_moved(task, first)
      } else {
        first.expires <= changed_at
      }
      else => true
    }
  })
}

// The handout, with just those of its letters that are still in its task.
fn State.without_moved(self, task: TaskId, handout: Handout) -> Handout {
  left = handout.added_words.filter((reference, _) => @letters.get(reference)?.task == task)
  Handout { ..handout, added_words: left }
}
